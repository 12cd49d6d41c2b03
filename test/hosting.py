#!/usr/bin/env python3
"""Checks how the built server treats its machine: its files, its address and its descriptors."""
import contextlib
import os
import resource
import socket
import subprocess
import tempfile
import time
from pathlib import Path

ADDRESS = ("127.0.0.1", int(os.environ["PORT"]))
FULL = "The server is full. Try again later.\n"


def server_command(folder):
    return [os.environ["PROGRAM"], "--listen", "%s:%d" % ADDRESS, "--data", folder]


@contextlib.contextmanager
def running_server(folder, **settings):
    with subprocess.Popen(server_command(folder), stdout=subprocess.PIPE, **settings) as server:
        try:
            assert server.stdout.readline().startswith(b"listening on")
            yield
        finally:
            server.kill()


def connect():
    with socket.create_connection(ADDRESS, timeout=60) as connection:
        return connection.makefile("rw")  # This keeps the connection open until it's closed too.


def is_welcomed(client):
    """Reads the welcome, or else the news that the server is full and the connection's end."""
    first_line = client.readline()
    if first_line == FULL:
        assert client.read() == ""
        return False
    assert first_line.startswith("Welcome") and client.readline(), first_line
    return True


def ask(client, line):
    client.write(f"{line}\n")
    client.flush()
    return client.readline()


def check_that_only_its_owner_can_read_the_data(folder):
    with running_server(folder, umask=0o022), connect() as client:
        assert is_welcomed(client) and "Your key is" in ask(client, "register ann")
        files = list(folder.rglob("*"))
        assert files
        for path in [folder, *files]:
            assert path.stat().st_mode & 0o077 == 0, f"others have access to {path.name}"


def check_that_a_second_server_cant_take_the_address(folder, second_folder):
    with running_server(folder):
        second = subprocess.run(server_command(second_folder), capture_output=True, timeout=60)
        assert (second.returncode, second.stdout) == (1, b""), second
        with connect() as client:
            assert is_welcomed(client) and ask(client, "best bo") == "bo has no rounds yet.\n"


def allow_64_descriptors():
    resource.setrlimit(resource.RLIMIT_NOFILE, (64, 64))


def check_that_a_full_server_says_so_until_someone_leaves(folder):
    with running_server(folder, preexec_fn=allow_64_descriptors), contextlib.ExitStack() as stack:
        staying = []
        while is_welcomed(client := stack.enter_context(connect())):
            assert ask(client, "best bo") == "bo has no rounds yet.\n"
            staying.append(client)
            assert len(staying) < 63, "nobody before the 64th was turned away"

        with staying.pop() as leaver:
            assert ask(leaver, "quit") == "Clear skies!\n" and leaver.read() == ""

        # The place is free once the server has seen that connection close.
        time.sleep(1)
        assert is_welcomed(stack.enter_context(connect()))


with tempfile.TemporaryDirectory() as top:
    check_that_only_its_owner_can_read_the_data(Path(top, "private"))
    check_that_a_second_server_cant_take_the_address(Path(top, "first"), Path(top, "second"))
    check_that_a_full_server_says_so_until_someone_leaves(Path(top, "full"))

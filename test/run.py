#!/usr/bin/env python3
"""Tries the built server over real sockets. PROGRAM is its path, and PORT is a free port."""
import contextlib
import os
import socket
import subprocess

PORT = int(os.environ["PORT"])


@contextlib.contextmanager
def running_server():
    command = [os.environ["PROGRAM"], "--listen", f"127.0.0.1:{PORT}"]
    server = subprocess.Popen(command, stdout=subprocess.PIPE, text=True)
    try:
        assert server.stdout.readline().startswith("listening on")
        yield
        server.terminate()
        assert server.wait(10) == 0, "the server didn't stop cleanly"
    finally:
        server.kill()


def converse(lines):
    """Sends the lines on a new connection, and returns all that the server says."""
    with socket.create_connection(("127.0.0.1", PORT), timeout=60) as client:
        client.sendall("".join(f"{line}\n" for line in [*lines, "quit"]).encode())
        return client.makefile().read()


with running_server():
    assert converse(["best ann"]).endswith("ann has no rounds yet.\nClear skies!\n")

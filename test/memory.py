#!/usr/bin/env python3
"""Checks that clients who never read their replies can't use up the built server's memory."""
import contextlib
import os
import socket
import subprocess
import tempfile
import time

ADDRESS = ("127.0.0.1", int(os.environ["PORT"]))


def connect_without_reading(key, line):
    hog = socket.socket()
    hog.setsockopt(socket.SOL_SOCKET, socket.SO_RCVBUF, 2048)
    hog.connect(ADDRESS)
    hog.setblocking(False)
    with contextlib.suppress(ConnectionError):  # A full server may already have turned it away.
        hog.send(f"login straggler {key}\n".encode() + f"{line}\n".encode() * 30_000)
    return hog


def play_round(player, name, guess="12:00"):
    player.write(f"play {name}\n{guess}\n")
    player.flush()
    last_line = [player.readline() for _ in range(15)][-1]
    assert last_line.startswith("That's your best round yet!"), last_line


def check_flood_of(line):
    with contextlib.ExitStack() as stack:
        folder = stack.enter_context(tempfile.TemporaryDirectory())
        log = stack.enter_context(tempfile.TemporaryFile("w+"))
        command = [os.environ["PROGRAM"], "--listen", "%s:%d" % ADDRESS, "--data", folder]
        settings = {**os.environ, "STET_MEMORY": "24M"}
        server = subprocess.Popen(command, env=settings, stdout=subprocess.PIPE, stderr=log)
        stack.callback(server.wait)
        stack.callback(server.kill)
        assert server.stdout.readline().startswith(b"listening on")

        # Ten leaders, and an asker who's behind them, make the reply to 'top' as long as it gets.
        player = stack.enter_context(socket.create_connection(ADDRESS, timeout=60)).makefile("rw")
        assert player.readline().startswith("Welcome") and player.readline()
        for number in range(10):
            play_round(player, f"leader-{number}")
        play_round(player, "straggler", "day 9999 00:00")
        player.write("register straggler\n")
        player.flush()
        key = [player.readline() for _ in range(2)][0].split()[-1]

        with contextlib.ExitStack() as hogs:
            for batch in range(20):
                for _ in range(25):
                    hogs.enter_context(connect_without_reading(key, line))
                time.sleep(0.15)
                play_round(player, f"player-{batch}")

        server.terminate()
        assert server.wait(30) == 0, "the server didn't stop cleanly"
        log.seek(0)
        complaints = [entry for entry in log if "task stopped" in entry or "is short" in entry]
        assert not complaints, f"{line}: {complaints[0].strip()}"


# There's a line for each kind of reply.
for line in ["top", "help", "play hog", "12:00", "best leader-0", "hlep"]:
    check_flood_of(line)
for line in ["register straggler", "contest", "results"]:
    check_flood_of(line)

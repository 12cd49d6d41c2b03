#!/usr/bin/env python3
"""Holds a contest of 100,000 entrants on the built server. It waits for two real closing times,
so it takes about five minutes: PROGRAM=tmp/main PORT=7000 slow/full_contest.py"""
import contextlib
import os
import re
import socket
import statistics
import subprocess
import tempfile
import time
from concurrent.futures import ThreadPoolExecutor

PORT = int(os.environ["PORT"])
ADDRESS_COUNT, NAMES_EACH = 200, 500
CONTEST_SECONDS = 120


@contextlib.contextmanager
def running_server(folder):
    command = [os.environ["PROGRAM"], "--listen", f"127.0.0.1:{PORT}", "--data", folder]
    command += ["--contest-minutes", str(CONTEST_SECONDS // 60)]
    began = time.monotonic()
    with subprocess.Popen(command, stdout=subprocess.PIPE, text=True) as server:
        try:
            assert server.stdout.readline().startswith("listening on")
            print(f"started in {time.monotonic() - began:.1f} s")
            yield
        finally:
            server.kill()


def talk(lines, source="127.0.0.1"):
    """Sends the lines on a new connection, and returns their replies."""
    with socket.create_connection(("127.0.0.1", PORT), 60, (source, 0)) as connection:
        with connection.makefile() as replies, ThreadPoolExecutor(1) as sender:
            sender.submit(connection.sendall, "\n".join([*lines, "quit\n"]).encode())
            return replies.read().split("\n", 2)[2].removesuffix("Clear skies!\n")


def register_names(address):
    names = [f"entrant-{address:03}-{number:03}".ljust(20, "x") for number in range(NAMES_EACH)]
    reply = talk([f"register {name}" for name in names], f"127.0.1.{address + 1}")
    return dict(zip(names, re.findall(r"Your key is (\w+)", reply), strict=True))


def guess_all(keys, cutoffs):
    lines = []
    for index, (name, key) in enumerate(keys.items()):
        lines.append(f"login {name} {key}")
        for cutoff in cutoffs:
            lines += ["contest", show(cutoff + 60 * index)]
    assert talk(lines).count(" is in: ") == 5 * len(keys)


def show(seconds):
    return f"day {seconds // 86400 + 1} {time.strftime('%H:%M:%S', time.gmtime(seconds))}"


def times_after(words, reply):
    found = re.findall(words + r" day (\d+) (\d+):(\d+):(\d+)", reply)
    return [
        ((int(day) - 1) * 24 + int(hours)) * 3600 + int(minutes) * 60 + int(seconds)
        for day, hours, minutes, seconds in found
    ]


def ask_through_closing_time():
    """Keeps asking for the results until the open contest has closed. None may take long."""
    end = (time.time() // CONTEST_SECONDS + 1) * CONTEST_SECONDS + 1
    longest = 0
    while time.time() < end:
        began = time.monotonic()
        talk(["results"])
        longest = max(longest, time.monotonic() - began)
        time.sleep(0.02)
    print(f"the longest wait around the closing time was {longest:.3f} s")
    assert longest < 1


def score(guess, rise):
    return 10_000 // (10 + (abs(guess - rise) + 30) // 60)


def check_results(groups, cutoffs):
    rises = times_after("rose on", talk(["results"]))
    totals = [
        sum(score(cutoff + 60 * index, rise) for cutoff, rise in zip(cutoffs, rises))
        for index in range(NAMES_EACH)
    ]
    waits = []
    for total, name in zip(totals, groups[-1]):
        began = time.monotonic()
        reply = talk([f"login {name} {groups[-1][name]}", "results"])
        waits.append(time.monotonic() - began)
        place = 1 + ADDRESS_COUNT * sum(other > total for other in totals)
        assert re.search(rf" {place}\. {name} +{total}\n", reply), reply
    print(f"connecting for the results typically took {statistics.median(waits) * 1000:.2f} ms")
    assert statistics.median(waits) < 0.01


with tempfile.TemporaryDirectory() as folder, ThreadPoolExecutor(ADDRESS_COUNT) as pool:
    with running_server(folder):
        groups = list(pool.map(register_names, range(ADDRESS_COUNT)))
        assert "no room for new players" in talk(["register one-too-many"])
        ask_through_closing_time()

        name, key = next(iter(groups[0].items()))
        puzzles = talk([f"login {name} {key}"] + [f"contest {number}" for number in range(1, 6)])
        cutoffs = times_after("The cutoff is", puzzles)
        began = time.monotonic()
        list(pool.map(lambda keys: guess_all(keys, cutoffs), groups))
        print(f"500,000 guesses took {time.monotonic() - began:.0f} s")

        ask_through_closing_time()
        check_results(groups, cutoffs)

    with running_server(folder):
        check_results(groups, cutoffs)

#!/usr/bin/env python3
"""Holds three contests of 100,000 entrants on the built server. It waits for four real closing
times, so it takes about eight minutes: PROGRAM=tmp/main PORT=7000 slow/full_contest.py"""
import contextlib
import os
import re
import socket
import statistics
import subprocess
import tempfile
import time
from concurrent.futures import ThreadPoolExecutor

PORT = int(os.environ["PORT"])
ADDRESS_COUNT, NAMES_EACH = 200, 500
CONTEST_SECONDS = 120


@contextlib.contextmanager
def running_server(folder):
    command = [os.environ["PROGRAM"], "--listen", f"127.0.0.1:{PORT}", "--data", folder]
    command += ["--contest-minutes", str(CONTEST_SECONDS // 60)]
    began = time.monotonic()
    with subprocess.Popen(command, stdout=subprocess.PIPE, text=True) as server:
        try:
            assert server.stdout.readline().startswith("listening on")
            print(f"started in {time.monotonic() - began:.1f} s")
            yield
        finally:
            server.kill()


def talk(lines, source="127.0.0.1"):
    """Sends the lines on a new connection, and returns their replies."""
    with socket.create_connection(("127.0.0.1", PORT), 60, (source, 0)) as connection:
        with connection.makefile() as replies, ThreadPoolExecutor(1) as sender:
            sender.submit(connection.sendall, "\n".join([*lines, "quit\n"]).encode())
            return replies.read().split("\n", 2)[2].removesuffix("Clear skies!\n")


def register_names(address):
    names = [f"entrant-{address:03}-{number:03}".ljust(20, "x") for number in range(NAMES_EACH)]
    reply = talk([f"register {name}" for name in names], f"127.0.1.{address + 1}")
    return dict(zip(names, re.findall(r"Your key is (\w+)", reply), strict=True))


def guess_all(keys, cutoffs):
    lines = []
    for index, (name, key) in enumerate(keys.items()):
        lines.append(f"login {name} {key}")
        for cutoff in cutoffs:
            lines += ["contest", show(cutoff + 60 * index)]
    assert talk(lines).count(" is in: ") == 5 * len(keys)


def guess_hopelessly(keys):
    """Makes the latest guess that could be right, which is hours after any real rise."""
    logins = [f"login {name} {key}" for name, key in keys.items()]
    [cutoff] = times_after("The cutoff is", talk([logins[0], "contest"]))
    lines = [f"{login}\ncontest\n{show(cutoff + 86_399)}" for login in logins]
    assert talk(lines).count(" is in: ") == len(keys)


def show(seconds):
    return f"day {seconds // 86400 + 1} {time.strftime('%H:%M:%S', time.gmtime(seconds))}"


def times_after(words, reply):
    found = re.findall(words + r" day (\d+) (\d+):(\d+):(\d+)", reply)
    return [
        ((int(day) - 1) * 24 + int(hours)) * 3600 + int(minutes) * 60 + int(seconds)
        for day, hours, minutes, seconds in found
    ]


def ask_through_closing_time(line):
    """Keeps sending a line until the open contest has closed. No reply may take long."""
    end = (time.time() // CONTEST_SECONDS + 1) * CONTEST_SECONDS + 1
    longest = 0
    while time.time() < end:
        began = time.monotonic()
        talk([line])
        longest = max(longest, time.monotonic() - began)
        time.sleep(0.02)
    print(f"the longest wait for {line.split()[0]} around the closing time was {longest:.3f} s")
    assert longest < 1


def score(guess, rise):
    return 10_000 // (10 + (abs(guess - rise) + 30) // 60)


def check_results(groups, cutoffs):
    """Returns the closing time, and the totals that each group's names scored."""
    results = talk(["results"])
    rises = times_after("rose on", results)
    totals = [
        sum(score(cutoff + 60 * index, rise) for cutoff, rise in zip(cutoffs, rises))
        for index in range(NAMES_EACH)
    ]
    waits = []
    for total, name in zip(totals, groups[-1]):
        began = time.monotonic()
        reply = talk([f"login {name} {groups[-1][name]}", "results"])
        waits.append(time.monotonic() - began)
        place = 1 + ADDRESS_COUNT * sum(other > total for other in totals)
        assert re.search(rf" {place}\. {name} +{total}\n", reply), reply
    print(f"connecting for the results typically took {statistics.median(waits) * 1000:.2f} ms")
    assert statistics.median(waits) < 0.01
    return re.search(r"closed at (.+ UTC):", results)[1], totals


def check_best_totals(groups, closed_at, totals):
    began = time.monotonic()
    for keys in groups:
        assert talk([f"best {name}" for name in keys]) == "".join(
            f"{name} has no rounds yet.\nBest contest total: {total} ({closed_at}).\n"
            for name, total in zip(keys, totals, strict=True)
        )
    elapsed = time.monotonic() - began
    print(f"best for all 100,000 entrants took {elapsed:.1f} s")
    assert elapsed < 30


with tempfile.TemporaryDirectory() as folder, ThreadPoolExecutor(ADDRESS_COUNT) as pool:
    with running_server(folder):
        groups = list(pool.map(register_names, range(ADDRESS_COUNT)))
        assert "no room for new players" in talk(["register one-too-many"])
        ask_through_closing_time("results")

        name, key = next(iter(groups[0].items()))
        puzzles = talk([f"login {name} {key}"] + [f"contest {number}" for number in range(1, 6)])
        cutoffs = times_after("The cutoff is", puzzles)
        began = time.monotonic()
        list(pool.map(lambda keys: guess_all(keys, cutoffs), groups))
        print(f"500,000 guesses took {time.monotonic() - began:.0f} s")

        ask_through_closing_time("results")
        check_results(groups, cutoffs)

    with running_server(folder):
        closed_at, totals = check_results(groups, cutoffs)
        check_best_totals(groups, closed_at, totals)

        # Two worse contests leave every player with as many entries as are ever kept.
        for _ in range(2):
            list(pool.map(guess_hopelessly, groups))
            ask_through_closing_time(f"best {name}")

    with running_server(folder):
        check_best_totals(groups, closed_at, totals)

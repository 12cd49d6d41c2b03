#!/usr/bin/env python3
"""Tries the built server over real sockets. PROGRAM is its path, and PORT is a free port."""
import contextlib
import os
import re
import socket
import statistics
import subprocess
import time
from concurrent.futures import ThreadPoolExecutor

PORT = int(os.environ["PORT"])

# A round's replies have to match these in full, which leaves no room for an orbital element.
TIME = r"day (\d+) (\d\d):(\d\d):(\d\d)"
SIGHTINGS = (
    rf"Its last 10 rises were:\n +{TIME}\n"
    rf"( +{TIME} +\d+h \d\dm \d\ds later\n){{9}}"
    rf"The cutoff is {TIME}\. When does it next rise\? \(HH:MM\)\n"
)
PUZZLE = re.compile(f"A new satellite! {SIGHTINGS}")
CONTEST_PUZZLE = re.compile(
    rf"Contest satellite [1-5] of 5\. Entries close at \d{{4}}-\d\d-\d\d 00:00 UTC\.\n{SIGHTINGS}"
)
VERDICT = re.compile(
    rf"It rose on {TIME}, and you said {TIME}\.\n"
    r"(Spot on:|You were) (?P<error>\d+) minutes? (off|early|late), "
    r"for a score of (?P<score>\d+)\.\n"
    r"(That's your best round yet!|That's number [2-5] among your best rounds\."
    r"|That isn't among your best 5 rounds\.) Type 'play' for another satellite\.\n"
)


@contextlib.contextmanager
def running_server():
    command = [os.environ["PROGRAM"], "--listen", f"127.0.0.1:{PORT}"]
    server = subprocess.Popen(command, stdout=subprocess.PIPE, text=True)
    try:
        assert server.stdout.readline().startswith("listening on")
        yield
        server.terminate()
        assert server.wait(10) == 0, "the server didn't stop cleanly"
    finally:
        server.kill()


class Client(contextlib.AbstractContextManager):
    def __init__(self, source="127.0.0.1"):
        self.socket = socket.create_connection(("127.0.0.1", PORT), 60, (source, 0))
        self.replies = self.socket.makefile()
        assert self.read(2).startswith("Welcome")

    def __exit__(self, *_):
        self.replies.close()
        self.socket.close()

    def read(self, line_count):
        return "".join(self.replies.readline() for _ in range(line_count))

    def ask(self, line, line_count):
        self.socket.sendall(f"{line}\n".encode())
        return self.read(line_count)


def times_in(reply):
    return [
        ((int(day) - 1) * 24 + int(hours)) * 3600 + int(minutes) * 60 + int(seconds)
        for day, hours, minutes, seconds in re.findall(TIME, reply)
    ]


def play_round(client, name):
    """Guesses that the usual gap will repeat, checks the replies, and returns the score."""
    puzzle = client.ask(f"play {name}", 12)
    assert PUZZLE.fullmatch(puzzle), puzzle
    *sightings, cutoff = times = times_in(puzzle)
    assert times == sorted(set(times)), puzzle

    gap = statistics.median_low(b - a for a, b in zip(sightings, sightings[1:]))
    guess = sightings[-1] + ((cutoff - sightings[-1]) // gap + 1) * gap
    verdict = client.ask(time.strftime("%H:%M:%S", time.gmtime(guess)), 3)
    fields = VERDICT.fullmatch(verdict)
    assert fields, verdict
    rise, said = times_in(verdict)
    assert rise >= cutoff and said == guess, verdict

    minutes, seconds = divmod(abs(rise - guess), 60)
    assert int(fields["error"]) == minutes + (seconds >= 30), verdict
    return int(fields["score"])


def play_rounds(name):
    with Client() as client:
        return [play_round(client, name) for _ in range(20)]


def check_leaders(scores_by_name):
    totals = {name: sum(sorted(scores)[-5:]) for name, scores in scores_by_name.items()}
    with Client() as client:
        rows = [line.split() for line in client.ask("top", 11).splitlines()[1:]]
    assert [int(total) for _, _, total in rows] == sorted(totals.values(), reverse=True)[:10]
    assert all(totals[name] == int(total) for _, name, total in rows)


def check_that_a_flood_of_rounds_holds_nobody_up():
    rounds = 5_000
    with Client() as greedy, Client() as polite, ThreadPoolExecutor() as pool:
        flood = pool.submit(greedy.ask, "\n".join(["play greedy"] * rounds), 12 * rounds)
        waits = []
        began = time.monotonic()
        while not flood.done():
            asked = time.monotonic()
            assert polite.ask("best nobody", 1) == "nobody has no rounds yet.\n"
            waits.append(time.monotonic() - asked)
        elapsed = time.monotonic() - began
        assert flood.result().count("A new satellite!") == rounds
    print(f"{rounds} rounds took {elapsed:.2f} s, and the longest wait was {max(waits):.3f} s")
    assert max(waits) < elapsed / 4


def is_added(name, source):
    with Client(source) as client:
        return "your best round yet" in client.ask(f"play {name}\nday 1 00:00", 15)


def check_that_each_address_has_its_own_names():
    assert [n for n in range(502) if not is_added(f"pupil-{n}", "127.0.0.2")] == [500, 501]
    assert is_added("pupil-500", "127.0.0.3")


def is_registered(name, source):
    with Client(source) as client:
        reply = client.ask(f"register {name}", 1)
    assert re.search(r"Your key is [a-z0-9]{16}$|too many names", reply), reply
    return "Your key is" in reply


def check_that_each_address_can_register_500_names():
    assert [n for n in range(501) if not is_registered(f"member-{n}", "127.0.0.4")] == [500]
    assert is_registered("member-500", "127.0.0.5")


def check_that_a_contest_shows_only_its_puzzles():
    with Client() as client:
        assert "Your key is" in client.ask("register entrant", 2)
        for number in range(1, 6):
            puzzle = client.ask(f"contest {number}", 13)
            assert CONTEST_PUZZLE.fullmatch(puzzle), puzzle


def check_that_a_contest_takes_just_the_day_after_the_cutoff():
    with Client() as client:
        assert "Your key is" in client.ask("register slipper", 2)
        cutoff = times_in(client.ask("contest 4", 13))[-1]
        for slip in ["4 16:15", "day 9999 23:59:59"]:
            refusal = client.ask(slip, 1)
            assert refusal.startswith("That can't be right") and times_in(refusal) == [cutoff]
        assert " is in: " in client.ask("16:15", 1)


def check_that_a_flood_of_options_holds_nobody_up():
    options = b"".join(bytes([255, 251 + option % 4, option]) for option in range(256)) * 40_000
    with Client() as greedy, Client() as polite, ThreadPoolExecutor() as pool:
        flood = pool.submit(greedy.socket.sendall, options)
        while not flood.done():
            asked = time.monotonic()
            assert polite.ask("best nobody", 1) == "nobody has no rounds yet.\n"
            assert time.monotonic() - asked < 2
        flood.result()
        assert PUZZLE.fullmatch(greedy.ask("\ufeffplay greedy", 12))


def check_that_a_browser_runs_nothing():
    for path in ["/", "/".ljust(2_000, "a")]:
        with Client() as browser, contextlib.suppress(ConnectionResetError):
            browser.socket.sendall(f"POST {path} HTTP/1.1\r\n\r\nregister web\r\n".encode())
            assert browser.replies.read() in ["", "That line is too long. Goodbye.\n"]
    assert is_registered("web", "127.0.0.6")


with running_server():
    names = [f"player-{number}" for number in range(100)]
    with ThreadPoolExecutor(len(names)) as players:
        results = dict(zip(names, players.map(play_rounds, names)))
    check_leaders(results)

    # A blind guess scores under 100, so this shows that studying the rhythm pays.
    typical = statistics.median(score for scores in results.values() for score in scores)
    print(f"following the rhythm typically scores {typical}")
    assert typical > 300

    check_that_a_flood_of_rounds_holds_nobody_up()
    check_that_each_address_has_its_own_names()
    check_that_each_address_can_register_500_names()
    check_that_a_contest_shows_only_its_puzzles()
    check_that_a_contest_takes_just_the_day_after_the_cutoff()
    check_that_a_flood_of_options_holds_nobody_up()
    check_that_a_browser_runs_nothing()

with running_server():
    check_leaders(results)

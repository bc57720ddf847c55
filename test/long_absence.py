#!/usr/bin/env python3
"""Leaves the built program, $PROGRAM, closed for a week, and checks its log against a sieve."""
import datetime
import fcntl
import json
import os
import pty
import select
import struct
import subprocess
import termios
import time

SAVE_FILE = "trek/expedition.json"
HOURS_IN_A_WEEK_AWAY = 7 * 24 * 60 * 60 * 4


def play(until):
    """Runs the game until it has drawn these bytes, and then quits."""
    keyboard, terminal = pty.openpty()
    fcntl.ioctl(terminal, termios.TIOCSWINSZ, struct.pack("4H", 24, 80, 0, 0))
    game = subprocess.Popen([os.environ["PROGRAM"], "trek"], stdin=terminal, stdout=terminal)
    os.close(terminal)
    try:
        drawn, deadline = b"", time.monotonic() + 100
        while until not in drawn:
            assert time.monotonic() < deadline, f"it never drew {until}"
            if select.select([keyboard], [], [], 1)[0]:
                drawn += os.read(keyboard, 65536)

        os.write(keyboard, b"q")
        try:
            while os.read(keyboard, 65536):
                pass
        except OSError:
            pass  # This is how Linux says that the game has closed its terminal.
        assert game.wait() == 0
    finally:
        game.kill()

    with open(SAVE_FILE) as file:
        return json.load(file)


def primes_up_to(limit):
    is_prime = bytearray([1]) * (limit + 1)
    for n in range(2, int(limit**0.5) + 1):
        is_prime[n * n :: n] = bytes(len(range(n * n, limit + 1, n)))
    return [n for n in range(2, limit + 1) if is_prime[n]]


# Give a new expedition large saddles, so that it gets a long way by itself.
saved = play(until=b"carry")
saved["expedition"]["crossing"]["capacity"] = 60
week_ago = datetime.datetime.now(datetime.timezone.utc) - datetime.timedelta(days=7)
saved["played_to"] = week_ago.strftime("%Y-%m-%dT%H:%M:%SZ")
with open(SAVE_FILE, "w") as file:
    json.dump(saved, file)

expedition = play(until=b"While")["expedition"]
assert 0 <= expedition["hour"] - HOURS_IN_A_WEEK_AWAY < 500, expedition["hour"]

camp = expedition["crossing"]["gap"]
wells = primes_up_to(camp)
assert camp > 2_010_733 and wells[-1] == camp, camp
assert expedition["wells_reached"] == len(wells)

records, widest = [], 0
for start, end in zip(wells, wells[1:]):
    if end - start > widest:
        records.append(start)
        widest = end - start
assert [record["gap"] for record in expedition["log"]] == records, expedition["log"]

# Reading the file checks that log against two million miles of road.
assert play(until=b"Primes")["expedition"]["log"] == expedition["log"]

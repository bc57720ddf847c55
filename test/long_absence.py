#!/usr/bin/env python3
"""Leaves the built program, $PROGRAM, closed for a week, and checks its log against a sieve."""
import sys
from datetime import timedelta

sys.dont_write_bytecode = True
from terminal_game import Game, leave, new_save, read_save

HOURS_IN_A_WEEK_AWAY = 7 * 24 * 60 * 60 * 4


def play(folder, until):
    """Runs the game until it shows this text, and returns the expedition that it then saves."""
    with Game(folder) as game:
        game.wait_for(until, seconds=100)
        game.quit()
    return read_save(folder)["expedition"]


def primes_up_to(limit):
    is_prime = bytearray([1]) * (limit + 1)
    for n in range(2, int(limit**0.5) + 1):
        is_prime[n * n :: n] = bytes(len(range(n * n, limit + 1, n)))
    return [n for n in range(2, limit + 1) if is_prime[n]]


# Give a new expedition large saddles, so that it gets a long way by itself.
folder = new_save()
crossing = read_save(folder)["expedition"]["crossing"]
leave(folder, timedelta(weeks=1), crossing={**crossing, "capacity": 60})

expedition = play(folder, until="While you were away")
assert 0 <= expedition["hour"] - HOURS_IN_A_WEEK_AWAY < 500, expedition["hour"]

camp = expedition["crossing"]["gap"]
wells = primes_up_to(camp)
assert camp > 2_010_733 and wells[-1] == camp, camp
assert expedition["wells_reached"] == len(wells)

records, widest = [], 0
for start, end in zip(wells, wells[1:]):
    if end - start > widest:
        records.append(start)
        widest = end - start
assert [record["gap"] for record in expedition["log"]] == records, expedition["log"]

# Reading the file checks that log against two million miles of road.
assert play(folder, until="Wells at the Primes")["log"] == expedition["log"]

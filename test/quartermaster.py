#!/usr/bin/env python3
"""Times the quartermaster's work in the built program, $PROGRAM, early and late in a game."""
import os
import sys
from datetime import timedelta

sys.dont_write_bytecode = True
from terminal_game import Game, leave, old_save, read_save


def cpu_seconds(game):
    """The time that the game has spent working, which a busy machine doesn't add to."""
    with open(f"/proc/{game.process.pid}/stat") as file:
        user, system = file.read().rsplit(")")[-1].split()[11:13]
    return (int(user) + int(system)) / os.sysconf("SC_CLK_TCK")


def day_away(folder):
    """Turns both duties on and leaves for a day. Returns the expedition after it."""
    with Game(folder) as game:
        game.wait_for("quartermaster: 5,000")
        game.press("phbd")
        game.wait_for("buying on  [d] drafting on")
        game.quit()

    leave(folder, timedelta(days=1))
    with Game(folder) as game:
        game.wait_for("The quartermaster bought")
        assert cpu_seconds(game) < 2, cpu_seconds(game)
        game.quit()
    return read_save(folder)["expedition"]


early = day_away(old_save(113, width=14, camels=3, capacity=8, coins=5012))
assert 275_000 <= early["crossing"]["gap"] <= 283_000, early["crossing"]["gap"]
assert (len(early["plan"]["routes"]), early["crossing"]["capacity"]) == (28, 32)

# In this day he buys a camel, and looks for a record that's 12 million miles on.
late = day_away(old_save(4_652_353, width=154, camels=35, capacity=42, coins=35_000_000))
assert late["crossing"]["gap"] > 4_652_507 and late["plan"]["depots"][-1] > 120, late["plan"]

# That search is made once, and not at each key.
folder = old_save(4_652_507, width=6, camels=35, capacity=42, coins=5000)
with Game(folder) as game:
    game.wait_for("quartermaster: 5,000")
    game.press("ph" + "du" * 100 + "b")
    game.wait_for("buying on")
    assert cpu_seconds(game) < 3, cpu_seconds(game)

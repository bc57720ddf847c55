#!/usr/bin/env python3
"""Times the quartermaster's work in the built program, $PROGRAM, early and late in a game."""
import datetime
import json
import os
import sys

sys.dont_write_bytecode = True
from terminal_game import Game, new_folder, read_save

# The wells at which the record gaps start, from a published table (OEIS A002386).
RECORD_WELLS = [
    2, 3, 7, 23, 89, 113, 523, 887, 1129, 1327, 9551, 15_683, 19_609, 31_397, 155_921, 360_653,
    370_261, 492_113, 1_349_533, 1_357_201, 2_010_733, 4_652_353,
]


def write_save(folder, expedition, hours_ago=0):
    played_to = datetime.datetime.now(datetime.timezone.utc) - datetime.timedelta(hours=hours_ago)
    saved = {"played_to": played_to.strftime("%Y-%m-%dT%H:%M:%S.%fZ"), "expedition": expedition}
    with open(f"{folder}/expedition.json", "w") as file:
        json.dump(saved, file)


def old_save(well, width, camels, capacity, coins):
    """Returns a folder with a save from before the quartermaster. One camel is nearly home."""
    last_mile = {"mile": 1, "water": 1, "stops": [{"mile": 0, "arrives_with": 0, "leaves_with": 0}]}
    figures = {"jars_spent": 500, "jars_abandoned": 0, "camels": 3, "hours": 500}
    folder = new_folder()
    write_save(folder, {
        "crossing": {
            "gap": well,
            "capacity": capacity,
            "camels": [{"mile": 0}] * (camels - 1) + [last_mile],
            "piles": [{}] * (width + 1),
            "drawn": 2,
            "drunk": 1,
        },
        "plan": {"routes": [None] * camels},
        "guide": {"stride": capacity // 3},
        "hour": 1,
        "coins": coins,
        "log": [{"gap": earlier, **figures} for earlier in RECORD_WELLS if earlier < well],
    })
    return folder


def cpu_seconds(game):
    """The time that the game has spent working, which a busy machine doesn't add to."""
    with open(f"/proc/{game.process.pid}/stat") as file:
        user, system = file.read().rsplit(")")[-1].split()[11:13]
    return (int(user) + int(system)) / os.sysconf("SC_CLK_TCK")


def day_away(folder):
    """Turns both duties on and leaves for a day. Returns the expedition after it."""
    with Game(folder) as game:
        game.wait_for("quartermaster: 5,000")
        game.press("phbd")
        game.wait_for("buying on  [d] drafting on")
        game.quit()

    write_save(folder, read_save(folder)["expedition"], hours_ago=24)
    with Game(folder) as game:
        game.wait_for("The quartermaster bought")
        assert cpu_seconds(game) < 2, cpu_seconds(game)
        game.quit()
    return read_save(folder)["expedition"]


early = day_away(old_save(113, width=14, camels=3, capacity=8, coins=5012))
assert 275_000 <= early["crossing"]["gap"] <= 283_000, early["crossing"]["gap"]
assert (len(early["plan"]["routes"]), early["crossing"]["capacity"]) == (28, 32)

# In this day he buys a camel, and looks for a record that's 12 million miles on.
late = day_away(old_save(4_652_353, width=154, camels=35, capacity=42, coins=35_000_000))
assert late["crossing"]["gap"] > 4_652_507 and late["plan"]["depots"][-1] > 120, late["plan"]

# That search is made once, and not at each key.
folder = old_save(4_652_507, width=6, camels=35, capacity=42, coins=5000)
with Game(folder) as game:
    game.wait_for("quartermaster: 5,000")
    game.press("ph" + "du" * 100 + "b")
    game.wait_for("buying on")
    assert cpu_seconds(game) < 3, cpu_seconds(game)

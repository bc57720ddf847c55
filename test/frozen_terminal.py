#!/usr/bin/env python3
"""Checks what the built program saves when its terminal freezes, which no fake terminal does."""
import shutil
import sys
import time
import traceback
from concurrent.futures import ThreadPoolExecutor
from signal import SIGHUP, SIGTERM

sys.dont_write_bytecode = True
from terminal_game import ENTER, RIGHT, UP, Game, folder_at_mile_113, new_folder, read_save


def expect_at_next_start(folder, *texts):
    with Game(folder) as game:
        for text in texts:
            game.wait_for(text)


def close_help(game):
    game.wait_for("carry on")
    game.press(ENTER)
    game.wait_for("3 of 3 camels spare")


def a_camel_is_kept():
    folder = folder_at_mile_113()
    with Game(folder) as game:
        game.wait_for("512 coins")
        game.press("c")
        game.wait_for("432 coins")
        game.freeze()
        time.sleep(0.5)
        game.end_by(SIGTERM)
    expect_at_next_start(folder, "of 4 camels", "432 coins", "camel: 120")


def saddles_are_kept():
    folder = folder_at_mile_113()
    with Game(folder) as game:
        game.wait_for("512 coins")
        game.press("s")
        game.wait_for("112 coins")
        game.freeze()
        time.sleep(0.5)
        game.end_by(SIGHUP)
    expect_at_next_start(folder, "112 coins", "saddles, 10→12 jars: 800")


def a_plan_is_kept():
    folder = new_folder()
    with Game(folder) as game:
        close_help(game)
        game.press(UP + UP + RIGHT + RIGHT + UP)
        game.wait_for("0 of 3 camels spare")
        game.freeze()
        game.end_by(SIGTERM)
    assert read_save(folder)["expedition"]["plan"] == {"depots": [2, 4], "routes": [2, 2, 4]}
    expect_at_next_start(folder, "136 jars, 46+ h")


def a_refused_order_stays_refused():
    folder = new_folder()
    with Game(folder) as game:
        close_help(game)
        game.press("c")
        game.wait_for("can't afford")
        game.freeze()
        game.end_by(SIGTERM)
    expect_at_next_start(folder, "of 3 camels")


def time_passes_during_a_freeze():
    folder = new_folder()
    with Game(folder) as game:
        game.wait_for("carry on")
        before_start = time.monotonic()
        close_help(game)
        game.freeze()
        time.sleep(10)
        game.thaw()
        game.quit()
        seconds = time.monotonic() - before_start

    # Any time since the last frame is left for the next start.
    saved = read_save(folder)
    assert 38 <= saved["expedition"]["hour"] <= 4 * seconds + 1, (saved, seconds)


def a_burst_of_orders_is_quick():
    folder = new_folder()
    with Game(folder) as game:
        close_help(game)
        game.press(" " * 201 + "q")
        assert game.wait_for_exit(1) == 0
    assert read_save(folder)["expedition"]["plan"]["depots"] == [2]


def a_removed_folder_is_reported():
    folder = new_folder()
    with Game(folder) as game:
        close_help(game)
        shutil.rmtree(folder)
        game.press(UP)
        game.wait_for("Not saved", seconds=3)
        game.wait_for("2 of 3 camels spare")
        game.press(UP)
        game.wait_for("1 of 3 camels spare")


CASES = [
    (a_camel_is_kept,),
    (saddles_are_kept,),
    (a_plan_is_kept,),
    (a_refused_order_stays_refused,),
    (time_passes_during_a_freeze,),
    (a_burst_of_orders_is_quick,),
    (a_removed_folder_is_reported,),
]


def passes(check, *arguments):
    try:
        check(*arguments)
        return True
    except Exception:
        print(f"FAILED {check.__name__}{arguments}\n{traceback.format_exc()}")
        return False


# The cases spend most of their time waiting, so they overlap, but they don't all start at once.
with ThreadPoolExecutor(len(CASES)) as pool:
    runs = []
    for case in CASES:
        runs.append(pool.submit(passes, *case))
        time.sleep(0.25)

failures = sum(not run.result() for run in runs)
sys.exit(f"{failures} of {len(runs)} cases failed" if failures else 0)

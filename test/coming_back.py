#!/usr/bin/env python3
"""Comes back to the built program, $PROGRAM, after long absences, where frames take real time."""
import re
import sys
import time
from concurrent.futures import ThreadPoolExecutor
from datetime import datetime, timedelta
from signal import SIGHUP

sys.dont_write_bytecode = True
from terminal_game import ENTER, ESCAPE, Game, leave, old_save, read_save, screen


def busy_game_after(days):
    folder = old_save(113, width=14, camels=3, capacity=8, coins=24)
    leave(folder, timedelta(days=days), quartermaster={"is_buying": True, "is_drafting": True})
    return folder


def a_report_has_what_was_played_before_i_quit():
    folder = busy_game_after(days=10)
    with Game(folder) as game:
        game.wait_for("Catching up: 2,", seconds=60, is_catching_up=True)
        game.quit()

    with Game(folder) as game:
        game.wait_for("The quartermaster bought", seconds=60)
        shown = screen(game.output)
        game.quit()
    miles = int(re.search(r"([\d,]+) miles gained", shown)[1].replace(",", ""))
    assert 2_720_000 < miles < 2_730_000 and "16 record gaps" in shown, shown
    assert "bought 31 camels and 16 saddles" in shown, shown

    with Game(folder) as game:
        game.wait_for("buying on")
        game.watch(0.5)
        shown = screen(game.output)
    assert "bought" not in shown and "16 record gaps" not in shown, shown


def a_report_is_told_once_after_a_freeze(end):
    """`end` ends the frozen game, and returns the screen that the player had time to read."""
    folder = busy_game_after(days=3)
    with Game(folder) as game:
        game.wait_for("hours to go", is_catching_up=True)
        game.freeze()
        deadline = time.monotonic() + 60
        while read_save(folder)["expedition"]["hour"] < 3 * 345_600:
            assert time.monotonic() < deadline, "it didn't catch up"
            time.sleep(0.2)
        shown = end(game)

    with Game(folder) as game:
        game.wait_for("buying on")
        shown += screen(game.output)
    assert shown.count("bought 28 camels and 14 saddles") == 1, (end.__name__, shown)


def hang_up(game):
    game.end_by(SIGHUP)
    return ""


def quit_and_thaw(game):
    game.press("q")
    time.sleep(1)
    game.thaw()
    assert game.wait_for_exit(10) == 0
    return ""


def thaw_late_and_quit(game):
    time.sleep(6)
    game.thaw()
    game.wait_for("The quartermaster bought")
    shown = screen(game.output)
    game.quit()
    return shown


def ctrl_z_is_an_absence():
    folder = old_save(127, width=4, camels=3, capacity=8, coins=42)
    leave(folder, quartermaster={"is_buying": True})
    with Game(folder, ["bash", "-mc", '"$0" "$1"; echo suspended; read; fg']) as game:
        game.wait_for("buying on")
        game.press("\x1a")
        game.wait_for("suspended")
        time.sleep(20)
        game.output = ""
        game.press(ENTER)
        game.wait_for("The quartermaster bought 2 camels and 0 saddles.")
        game.wait_for("miles gained, 0 record gaps crossed.")
        game.quit()


def esc_and_q_both_act_between_slow_frames(seconds_apart):
    folder = old_save(155_921, width=86, camels=27, capacity=14, coins=0)
    leave(folder, quartermaster={})
    with Game(folder) as game:
        game.wait_for("drafting off")
        game.press("d")
        game.wait_for("drafting on")
        game.quit()

    leave(folder, timedelta(days=30))
    with Game(folder) as game:
        game.wait_for("hours to go", is_catching_up=True)
        game.watch(0.3)
        game.press(ESCAPE)
        game.watch(seconds_apart)
        game.quit()

    saved = read_save(folder)
    assert saved["expedition"]["hour"] < 1_000_000, saved["expedition"]["hour"]
    assert time.time() - datetime.fromisoformat(saved["played_to"]).timestamp() < 15, saved


# The cases that mostly wait run beside the others.
with ThreadPoolExecutor(2) as pool:
    runs = [pool.submit(ctrl_z_is_an_absence)]
    for end in [hang_up, quit_and_thaw, thaw_late_and_quit]:
        runs.append(pool.submit(a_report_is_told_once_after_a_freeze, end))

    a_report_has_what_was_played_before_i_quit()
    for seconds in [0.1, 0.3] * 10:
        esc_and_q_both_act_between_slow_frames(seconds)
    for run in runs:
        run.result()

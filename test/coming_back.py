#!/usr/bin/env python3
"""Comes back to the built program, $PROGRAM, where frames take real time."""
import sys
import time
from datetime import datetime

sys.dont_write_bytecode = True
from terminal_game import ESCAPE, Game, old_save, read_save, write_save


def leave(folder, days, quartermaster):
    expedition = {**read_save(folder)["expedition"], "quartermaster": quartermaster}
    write_save(folder, expedition, hours_ago=24 * days)


def esc_and_q_both_act_between_slow_frames(seconds_apart):
    folder = old_save(155_921, width=86, camels=27, capacity=14, coins=0)
    leave(folder, days=0, quartermaster={})
    with Game(folder) as game:
        game.wait_for("drafting off")
        game.press("d")
        game.wait_for("drafting on")
        game.quit()

    write_save(folder, read_save(folder)["expedition"], hours_ago=24 * 30)
    with Game(folder) as game:
        game.wait_for("hours to go", is_catching_up=True)
        game.watch(0.3)
        game.press(ESCAPE)
        game.watch(seconds_apart)
        game.quit()

    saved = read_save(folder)
    assert saved["expedition"]["hour"] < 1_000_000, saved["expedition"]["hour"]
    assert time.time() - datetime.fromisoformat(saved["played_to"]).timestamp() < 15, saved


for seconds in [0.1, 0.3] * 10:
    esc_and_q_both_act_between_slow_frames(seconds)

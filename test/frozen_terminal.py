#!/usr/bin/env python3
"""Checks what the built program saves when its terminal freezes, which no fake terminal does."""
import datetime
import itertools
import shutil
import sys
import time
import traceback
from concurrent.futures import ThreadPoolExecutor
from signal import SIGCONT, SIGHUP, SIGINT, SIGQUIT, SIGTERM, SIGWINCH

sys.dont_write_bytecode = True
from terminal_game import DOWN, ENTER, RIGHT, UP, Game, folder_at_mile_113, new_folder, read_save


def expect_at_next_start(folder, *texts):
    with Game(folder) as game:
        for text in texts:
            game.wait_for(text)


def close_help(game):
    game.wait_for("carry on")
    game.press(ENTER)
    game.wait_for("3 of 3 camels spare")


def a_camel_is_kept():
    folder = folder_at_mile_113()
    with Game(folder) as game:
        game.wait_for("512 coins")
        game.press("c")
        game.wait_for("432 coins")
        game.freeze()
        time.sleep(0.5)
        game.end_by(SIGTERM)
    expect_at_next_start(folder, "of 4 camels", "432 coins", "camel: 120")


def saddles_are_kept():
    folder = folder_at_mile_113()
    with Game(folder) as game:
        game.wait_for("512 coins")
        game.press("s")
        game.wait_for("112 coins")
        game.freeze()
        time.sleep(0.5)
        game.end_by(SIGHUP)
    expect_at_next_start(folder, "112 coins", "saddles, 10→12 jars: 800")


def a_plan_is_kept():
    folder = new_folder()
    with Game(folder) as game:
        close_help(game)
        game.press(UP + UP + RIGHT + RIGHT + UP)
        game.wait_for("0 of 3 camels spare")
        game.freeze()
        game.end_by(SIGTERM)
    assert read_save(folder)["expedition"]["plan"] == {"depots": [2, 4], "routes": [2, 2, 4]}
    expect_at_next_start(folder, "136 jars, 46+ h")


def a_refused_order_stays_refused():
    folder = new_folder()
    with Game(folder) as game:
        close_help(game)
        game.press("c")
        game.wait_for("can't afford")
        game.freeze()
        game.end_by(SIGTERM)
    expect_at_next_start(folder, "of 3 camels")


def time_passes_during_a_freeze():
    folder = new_folder()
    with Game(folder) as game:
        game.wait_for("carry on")
        before_start = time.monotonic()
        close_help(game)
        game.freeze()
        time.sleep(10)
        game.thaw()
        game.quit()
        seconds = time.monotonic() - before_start

    # Any time since the last frame is left for the next start.
    saved = read_save(folder)
    assert 38 <= saved["expedition"]["hour"] <= 4 * seconds + 1, (saved, seconds)


def a_burst_of_orders_is_quick():
    folder = new_folder()
    with Game(folder) as game:
        close_help(game)
        game.press(" " * 201 + "q")
        assert game.wait_for_exit(1) == 0
    assert read_save(folder)["expedition"]["plan"]["depots"] == [2]


def a_removed_folder_is_reported():
    folder = new_folder()
    with Game(folder) as game:
        close_help(game)
        shutil.rmtree(folder)
        game.press(UP)
        game.wait_for("Not saved", seconds=3)
        game.wait_for("2 of 3 camels spare")
        game.press(UP)
        game.wait_for("1 of 3 camels spare")


# The key for each kind of order, and the depots, routes and saddles that it leaves. Before it, there
# are routes to miles 2 and 3, and the cursor is at mile 3.
ORDERS = {
    "c": ([2, 3], [2, 3, None, None], 8),
    "s": ([2, 3], [2, 3, None], 10),
    " ": ([2], [2, None, None], 8),
    UP: ([2, 3], [2, 3, 3], 8),
    DOWN: ([2, 3], [2, None, None], 8),
}

# All that makes the game write to the terminal, apart from its ordinary frames.
WRITES = {
    "nothing": lambda game: None,
    "q": lambda game: game.press("q"),
    "Ctrl-C": lambda game: game.press("\x03"),
    "Ctrl-L": lambda game: game.press("\x0c"),
    "Ctrl-Z": lambda game: game.press("\x1a"),
    "SIGCONT": lambda game: game.process.send_signal(SIGCONT),
    "SIGWINCH": lambda game: game.process.send_signal(SIGWINCH),
}

SIGNALS = [SIGTERM, SIGHUP, SIGINT, SIGQUIT]


def expect_order_kept(key, signal, give_and_freeze):
    folder = folder_at_mile_113()
    with Game(folder) as game:
        # A paused game has no frame to send, so it still reads a key once it's frozen.
        game.wait_for("512 coins")
        game.press("p" + UP + RIGHT + UP)
        game.wait_for("1 of 3 camels spare")
        give_and_freeze(game)
        time.sleep(0.2)
        game.end_by(signal)

    expedition = read_save(folder)["expedition"]
    plan, capacity = expedition["plan"], expedition["crossing"]["capacity"]
    assert (plan["depots"], plan["routes"], capacity) == ORDERS[key], (plan, capacity)
    expect_at_next_start(folder, f"of {len(plan['routes'])} camels", f"saddles, {capacity}→")


def a_shown_order_is_kept(key, signal, write):
    def give_and_freeze(game):
        game.press(key + "l")  # The log opens once the order has been carried out.
        game.wait_for("carry on")
        game.freeze()
        WRITES[write](game)

    expect_order_kept(key, signal, give_and_freeze)


def an_unshown_order_is_kept(key, signal):
    def give_and_freeze(game):
        game.freeze()
        game.press(key)
        game.wait_until_keys_are_read()

    expect_order_kept(key, signal, give_and_freeze)


def an_order_is_kept_if_half_a_frame_is_sent(key, signal):
    def give_and_freeze(game):
        game.press(key)
        game.wait_until_keys_are_read()

        # Nothing reads the output, and this frame is larger than the terminal's buffer.
        game.resize(1000, 200)
        game.process.send_signal(SIGWINCH)

    expect_order_kept(key, signal, give_and_freeze)


def time_at_hour_zero(folder):
    saved = read_save(folder)
    played_to = datetime.datetime.fromisoformat(saved["played_to"])
    return played_to - datetime.timedelta(seconds=saved["expedition"]["hour"] / 4)


def no_time_is_lost_or_played_twice(seconds_frozen):
    folder = folder_at_mile_113()
    start = time_at_hour_zero(folder)
    with Game(folder) as game:
        game.wait_for("512 coins")
        game.freeze()
        time.sleep(seconds_frozen)
        game.end_by(SIGTERM)
    assert read_save(folder)["expedition"]["hour"] >= 111, "it wasn't saved"
    assert time_at_hour_zero(folder) == start


LEAVE_SCREEN = "\x1b[?1049l"


def a_terminal_that_thaws_is_put_back(signal, seconds_frozen):
    with Game(new_folder()) as game:
        game.wait_for("carry on")
        game.freeze()
        if signal:
            game.process.send_signal(signal)
        else:
            game.press("q")
        time.sleep(seconds_frozen)
        game.thaw()
        assert game.wait_for_exit(5) == (-signal if signal else 0)
        game.read_output()
        assert game.output.endswith(LEAVE_SCREEN), repr(game.output[-200:])


def ctrl_z_leaves_the_screen_before_it_suspends():
    with Game(new_folder(), ["bash", "-mc", '"$0" "$1"; echo suspended; read; fg']) as game:
        close_help(game)
        game.press("\x1a")
        game.wait_for("suspended")
        assert LEAVE_SCREEN in game.output
        game.output = ""
        game.press(ENTER)
        game.wait_for("3 of 3 camels spare")
        game.quit()


# Each way to freeze gets every signal, and the kinds of order take turns.
keys = itertools.cycle(ORDERS)
CASES = [
    (a_camel_is_kept,),
    (saddles_are_kept,),
    (a_plan_is_kept,),
    (a_refused_order_stays_refused,),
    (time_passes_during_a_freeze,),
    (a_burst_of_orders_is_quick,),
    (a_removed_folder_is_reported,),
    *((a_shown_order_is_kept, next(keys), signal, write) for write in WRITES for signal in SIGNALS),
    *((an_unshown_order_is_kept, key, signal) for key in ORDERS for signal in SIGNALS),
    *((an_order_is_kept_if_half_a_frame_is_sent, next(keys), signal) for signal in SIGNALS),
    *((no_time_is_lost_or_played_twice, seconds) for seconds in [0, 0.7, 3]),
    (a_terminal_that_thaws_is_put_back, SIGTERM, 1),
    (a_terminal_that_thaws_is_put_back, None, 6),
    (ctrl_z_leaves_the_screen_before_it_suspends,),
]


def passes(check, *arguments):
    try:
        check(*arguments)
        return True
    except Exception:
        print(f"FAILED {check.__name__}{arguments}\n{traceback.format_exc()}")
        return False


# The cases spend most of their time waiting, so they overlap, but they don't all start at once.
with ThreadPoolExecutor(len(CASES)) as pool:
    runs = []
    for case in CASES:
        runs.append(pool.submit(passes, *case))
        time.sleep(0.25)

failures = sum(not run.result() for run in runs)
sys.exit(f"{failures} of {len(runs)} cases failed" if failures else 0)

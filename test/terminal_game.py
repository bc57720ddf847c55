"""Runs the built program, $PROGRAM, on a terminal that a test can freeze."""
import codecs
import collections
import fcntl
import json
import os
import pty
import re
import select
import struct
import subprocess
import tempfile
import termios
import time
from datetime import datetime, timedelta, timezone

ENTER, ESCAPE, UP, DOWN, RIGHT = "\r", "\x1b", "\x1b[A", "\x1b[B", "\x1b[C"

# After a signal the game has 5 s to stop. If it doesn't, the runtime tries for 5 s more to say so
# on the terminal. The rest is for a busy machine.
SECONDS_TO_END = 12

# The wells at which the record gaps start, from a published table (OEIS A002386).
RECORD_WELLS = [
    2, 3, 7, 23, 89, 113, 523, 887, 1129, 1327, 9551, 15_683, 19_609, 31_397, 155_921, 360_653,
    370_261, 492_113, 1_349_533, 1_357_201, 2_010_733, 4_652_353,
]


class Game:
    def __init__(self, folder, launcher=()):
        self.keyboard, self.terminal = pty.openpty()
        self.resize(80, 24)
        self.output = ""
        self.decoder = codecs.getincrementaldecoder("utf-8")()
        self.process = subprocess.Popen(
            [*launcher, os.environ["PROGRAM"], folder],
            stdin=self.terminal,
            stdout=self.terminal,
            stderr=self.terminal,
            start_new_session=True,
        )

    def __enter__(self):
        return self

    def __exit__(self, *_):
        self.process.kill()
        self.process.wait()
        os.close(self.keyboard)
        os.close(self.terminal)

    def resize(self, columns, rows):
        fcntl.ioctl(self.terminal, termios.TIOCSWINSZ, struct.pack("4H", rows, columns, 0, 0))

    def freeze(self):
        termios.tcflow(self.terminal, termios.TCOOFF)

    def thaw(self):
        termios.tcflow(self.terminal, termios.TCOON)

    def press(self, keys):
        os.write(self.keyboard, keys.encode())

    def wait_until_keys_are_read(self):
        deadline = time.monotonic() + 10
        while True:
            time.sleep(0.05)  # A key takes a moment to reach the terminal's input.
            if not select.select([self.terminal], [], [], 0)[0]:
                return
            assert time.monotonic() < deadline, "it didn't read the keys"

    def read_output(self):
        if select.select([self.keyboard], [], [], 0.02)[0]:
            self.output += self.decoder.decode(os.read(self.keyboard, 65536))

    def watch(self, seconds):
        deadline = time.monotonic() + seconds
        while time.monotonic() < deadline:
            self.read_output()

    def wait_for(self, text, seconds=10, is_catching_up=False):
        """Waits until the game has caught up, or is catching up, and shows this text."""
        deadline = time.monotonic() + seconds
        while True:
            shown = screen(self.output)
            if text in shown and ("Catching up" in shown) == is_catching_up:
                return
            assert time.monotonic() < deadline, f"it didn't show {text!r}, but\n{shown}"
            self.read_output()

    def wait_for_exit(self, seconds):
        deadline = time.monotonic() + seconds
        while self.process.poll() is None:
            assert time.monotonic() < deadline, f"it didn't end within {seconds} s"
            self.read_output()
        return self.process.returncode

    def quit(self):
        self.press("q")
        assert self.wait_for_exit(10) == 0

    def end_by(self, signal):
        self.process.send_signal(signal)
        assert self.process.wait(SECONDS_TO_END) == -signal, self.process.returncode


def screen(output):
    """The text that this output leaves on a terminal of 80 by 24."""
    rows, row, column = collections.defaultdict(lambda: " " * 80), 0, 0
    for numbers, command, text in re.findall(r"\x1b\[([?\d;]*)([A-Za-z])|([^\x1b]+)", output):
        if text:
            rows[row] = rows[row][:column] + text + rows[row][column + len(text) :]
            column += len(text)
        elif command == "H":
            row, column = (int(number) - 1 for number in (numbers or "1;1").split(";"))
        elif command == "K":
            rows[row] = ("" if numbers == "2" else rows[row][:column]).ljust(80)
        elif command == "J":
            rows.clear()
    return "\n".join(rows[row] for row in range(24))


def new_folder():
    return tempfile.mkdtemp(dir=".")


def read_save(folder):
    with open(f"{folder}/expedition.json") as file:
        return json.load(file)


def write_save(folder, expedition, absence=timedelta()):
    played_to = datetime.now(timezone.utc) - absence
    saved = {"played_to": played_to.strftime("%Y-%m-%dT%H:%M:%S.%fZ"), "expedition": expedition}
    with open(f"{folder}/expedition.json", "w") as file:
        json.dump(saved, file)


def leave(folder, absence=timedelta(), **changes):
    """Dates the folder's save this long ago, and changes these fields of its expedition."""
    write_save(folder, {**read_save(folder)["expedition"], **changes}, absence)


def old_save(well, width, camels, capacity, coins):
    """Returns a folder with a save from before the quartermaster. One camel is nearly home."""
    last_mile = {"mile": 1, "water": 1, "stops": [{"mile": 0, "arrives_with": 0, "leaves_with": 0}]}
    figures = {"jars_spent": 500, "jars_abandoned": 0, "camels": 3, "hours": 500}
    folder = new_folder()
    write_save(folder, {
        "crossing": {
            "gap": well,
            "capacity": capacity,
            "camels": [{"mile": 0}] * (camels - 1) + [last_mile],
            "piles": [{}] * (width + 1),
            "drawn": 2,
            "drunk": 1,
        },
        "plan": {"routes": [None] * camels},
        "guide": {"stride": capacity // 3},
        "hour": 1,
        "coins": coins,
        "log": [{"gap": earlier, **figures} for earlier in RECORD_WELLS if earlier < well],
    })
    return folder


def new_save():
    """Returns a folder in which the game has saved an expedition that hasn't set out."""
    folder = new_folder()
    with Game(folder) as game:
        game.wait_for("carry on")
        game.quit()
    return folder


def folder_at_mile_113():
    """Its expedition opens in the gap at mile 113, with 3 camels and 512 coins."""
    folder = new_save()

    # It takes 111 hours to get there, at 4 a second, in which each camel earns 111 coins.
    leave(folder, timedelta(seconds=111 / 4), coins=512 - 3 * 111)
    return folder

"""Runs the built program, $PROGRAM, on a terminal that a test can freeze."""
import codecs
import collections
import datetime
import fcntl
import json
import os
import pty
import re
import select
import struct
import subprocess
import tempfile
import termios
import time

ENTER, UP, DOWN, RIGHT = "\r", "\x1b[A", "\x1b[B", "\x1b[C"

# After a signal the game has 5 s to stop. If it doesn't, the runtime tries for 5 s more to say so
# on the terminal. The rest is for a busy machine.
SECONDS_TO_END = 12


class Game:
    def __init__(self, folder, launcher=()):
        self.keyboard, self.terminal = pty.openpty()
        self.resize(80, 24)
        self.output = ""
        self.decoder = codecs.getincrementaldecoder("utf-8")()
        self.process = subprocess.Popen(
            [*launcher, os.environ["PROGRAM"], folder],
            stdin=self.terminal,
            stdout=self.terminal,
            stderr=self.terminal,
            start_new_session=True,
        )

    def __enter__(self):
        return self

    def __exit__(self, *_):
        self.process.kill()
        self.process.wait()
        os.close(self.keyboard)
        os.close(self.terminal)

    def resize(self, columns, rows):
        fcntl.ioctl(self.terminal, termios.TIOCSWINSZ, struct.pack("4H", rows, columns, 0, 0))

    def freeze(self):
        termios.tcflow(self.terminal, termios.TCOOFF)

    def thaw(self):
        termios.tcflow(self.terminal, termios.TCOON)

    def press(self, keys):
        os.write(self.keyboard, keys.encode())

    def wait_until_keys_are_read(self):
        deadline = time.monotonic() + 10
        while True:
            time.sleep(0.05)  # A key takes a moment to reach the terminal's input.
            if not select.select([self.terminal], [], [], 0)[0]:
                return
            assert time.monotonic() < deadline, "it didn't read the keys"

    def read_output(self):
        if select.select([self.keyboard], [], [], 0.02)[0]:
            self.output += self.decoder.decode(os.read(self.keyboard, 65536))

    def wait_for(self, text, seconds=10):
        """Waits until the game has caught up, and shows this text."""
        deadline = time.monotonic() + seconds
        while text not in (shown := screen(self.output)) or "Catching up" in shown:
            assert time.monotonic() < deadline, f"it didn't show {text!r}, but\n{shown}"
            self.read_output()

    def wait_for_exit(self, seconds):
        deadline = time.monotonic() + seconds
        while self.process.poll() is None:
            assert time.monotonic() < deadline, f"it didn't end within {seconds} s"
            self.read_output()
        return self.process.returncode

    def quit(self):
        self.press("q")
        assert self.wait_for_exit(10) == 0

    def end_by(self, signal):
        self.process.send_signal(signal)
        assert self.process.wait(SECONDS_TO_END) == -signal, self.process.returncode


def screen(output):
    """The text that this output leaves on a terminal of 80 by 24."""
    rows, row, column = collections.defaultdict(lambda: " " * 80), 0, 0
    for numbers, command, text in re.findall(r"\x1b\[([?\d;]*)([A-Za-z])|([^\x1b]+)", output):
        if text:
            rows[row] = rows[row][:column] + text + rows[row][column + len(text) :]
            column += len(text)
        elif command == "H":
            row, column = (int(number) - 1 for number in (numbers or "1;1").split(";"))
        elif command == "K":
            rows[row] = ("" if numbers == "2" else rows[row][:column]).ljust(80)
        elif command == "J":
            rows.clear()
    return "\n".join(rows[row] for row in range(24))


def new_folder():
    return tempfile.mkdtemp(dir=".")


def read_save(folder):
    with open(f"{folder}/expedition.json") as file:
        return json.load(file)


def folder_at_mile_113():
    """Its expedition opens in the gap at mile 113, with 3 camels and 512 coins."""
    folder = new_folder()
    with Game(folder) as game:
        game.wait_for("carry on")
        game.quit()

    # It takes 111 hours to get there, in which each camel earns 111 coins.
    saved = read_save(folder)
    saved["expedition"]["coins"] = 512 - 3 * 111
    start = datetime.datetime.now(datetime.timezone.utc) - datetime.timedelta(seconds=111 / 4)
    saved["played_to"] = start.strftime("%Y-%m-%dT%H:%M:%S.%fZ")
    with open(f"{folder}/expedition.json", "w") as file:
        json.dump(saved, file)
    return folder

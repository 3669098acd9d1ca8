"""Runs the built program, $PROGRAM, on a terminal of its own, for the Python scripts here and in slow/."""
import codecs
import fcntl
import os
import pty
import re
import select
import struct
import subprocess
import termios
import time
from pathlib import Path

EXPORT, SAVE, QUIT = "\x05", "\x13", "\x11"
ENTER, UP, LEFT, HELP = "\r", "\x1b[A", "\x1b[D", "\x1bOP"
LEAVE_FULL_SCREEN = "\x1b[?1049l"
OTHER_TEXT = "the export file has other"
CHANGED = "something else changed the file"

# Exporting this takes about 20 seconds.
SLOW = Path(__file__).with_name("slow.txt").read_text()
HARBOR = (Path(__file__).parent.parent / "examples/harbor.txt").read_text()


class Editor:
    """Opens the text as NAME.txt, at 80 by 24. Use it in a `with`. A wait fails after `patience` seconds."""

    def __init__(self, name, text, patience=200):
        self.patience = patience
        self.file, self.export = Path(f"{name}.txt"), Path(f"{name}.export.txt")
        self.file.write_text(text)
        self.keyboard, self.terminal = pty.openpty()
        fcntl.ioctl(self.terminal, termios.TIOCSWINSZ, struct.pack("4H", 24, 80, 0, 0))
        self.output, self.decoder = "", codecs.getincrementaldecoder("utf-8")()

        # As under a shell, closing the terminal sends SIGHUP.
        self.program = subprocess.Popen(
            [os.environ["PROGRAM"], self.file], stdin=self.terminal, stdout=self.terminal,
            start_new_session=True, preexec_fn=lambda: fcntl.ioctl(0, termios.TIOCSCTTY, 0))

    def __enter__(self):
        self.wait_for("quit")
        return self

    def __exit__(self, *_):
        self.program.kill()
        self.program.wait()

    def press(self, keys):
        os.write(self.keyboard, keys.encode())

    def paste(self, text):
        self.press(f"\x1b[200~{text}\x1b[201~")

    def screen(self):
        while select.select([self.keyboard], [], [], 0)[0]:
            self.output += self.decoder.decode(os.read(self.keyboard, 65536))
        cells, row, column = [[" "] * 81 for _ in range(24)], 0, 0
        for numbers, command, char in re.findall(r"\x1b\[([?\d;]*)(\w)|(.)", self.output):
            if char:
                cells[row][min(column, 80)] = char
                column += 1
            elif command == "H":
                row, column = (int(number) - 1 for number in numbers.split(";"))
            elif command == "K":
                cells[row][column:] = " " * (81 - column)
        return "\n".join("".join(line) for line in cells)

    def wait_for(self, text):
        self._wait_until(lambda screen: text in screen, f"show {text!r}")

    def quit(self):
        self.press(QUIT)
        self._wait_until(lambda _: LEAVE_FULL_SCREEN in self.output, "put the terminal back")
        assert self.program.wait(10) == 0

    def _wait_until(self, is_done, what):
        deadline = time.time() + self.patience
        while not is_done(self.screen()):
            assert time.time() < deadline, f"{self.file} didn't {what}:\n{self.screen()}"
            time.sleep(0.01)

    def add_line_elsewhere(self):
        """Changes the puzzle's file as another program would, and returns its new text."""
        text = self.file.read_text() + "\n# theirs\n"
        self.file.write_text(text)
        return text

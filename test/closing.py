#!/usr/bin/env python3
"""Stops the built program while it's busy, which a simulation can't do, and looks for the text."""
import os
import signal
import sys
import time
from concurrent.futures import ProcessPoolExecutor
from itertools import product
from multiprocessing import get_context
from pathlib import Path

sys.dont_write_bytecode = True
from editor import EXPORT, HELP, LEFT, SLOW, Editor

*OTHERS, LAST_CLUE = SLOW.splitlines(keepends=True)


def stop(editor, way):
    if way == "close":
        os.close(editor.keyboard)
    else:
        editor.program.send_signal(way)
    assert editor.program.wait(200) == -(signal.SIGHUP if way == "close" else way)


def expect_kept(editor, text, theirs):
    rescued = Path(f"{editor.file}.unsaved-1")
    if theirs:
        assert editor.file.read_text() == theirs and rescued.read_text() == text, "the text was lost"
    else:
        assert editor.file.read_text() == text and not rescued.exists(), "the text was lost"


# Each of these leaves the editor busy, and returns the text that it has been given.
def exporting(editor):
    editor.paste(LAST_CLUE)
    editor.wait_for("Finished")
    editor.press(EXPORT)
    return SLOW


def typing_during_export(editor):
    exporting(editor)
    time.sleep(0.5)

    # Ctrl-E doesn't move the caret, and the help keeps keys from the text.
    editor.press(f"# on{LEFT}{EXPORT}w{HELP}xyz{HELP}")
    return SLOW + "# own"


def typing_between_exports(editor):
    exporting(editor)
    editor.press(f"# one{EXPORT}")
    time.sleep(0.5)
    editor.paste(" two")
    return SLOW + "# one two"


# Solving these takes about ten seconds.
def solving(editor):
    clues = "".join(SLOW.splitlines(keepends=True)[5:]) * 40
    editor.paste(clues)
    return "".join(OTHERS) + clues


def check(work, way, is_changed):
    with Editor(f"{work.__name__}-{way}-{is_changed}", "".join(OTHERS)) as editor:
        theirs = is_changed and editor.add_line_elsewhere()
        text = work(editor)
        time.sleep(3 if work is exporting else 1)
        stop(editor, way)
        expect_kept(editor, text, theirs)
        assert not editor.export.exists() or "ANSWER" in editor.export.read_text()


cases = [(solving, "close", False), (solving, signal.SIGTERM, True)]
cases += product([exporting, typing_during_export], ["close", signal.SIGTERM], [False, True])
cases += [(typing_between_exports, signal.SIGINT, False)]
with ProcessPoolExecutor(3, get_context("fork")) as pool:
    results = [(case, pool.submit(check, *case)) for case in cases]
failures = [(work.__name__, *rest, done.exception()) for (work, *rest), done in results if done.exception()]
assert not failures, "\n".join(map(str, failures))

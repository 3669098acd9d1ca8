#!/usr/bin/env python3
"""Answers warnings where a simulation can't: behind a stalled terminal, and about a real pipe."""
import os
import sys
import termios
import time

sys.dont_write_bytecode = True
from editor import CHANGED, EXPORT, HARBOR, OTHER_TEXT, SAVE, Editor

# A warning isn't on the screen until the terminal has taken it.
with Editor("stalled", HARBOR) as editor:
    theirs = editor.add_line_elsewhere()
    termios.tcflow(editor.terminal, termios.TCOOFF)
    editor.press(SAVE)
    time.sleep(2)
    editor.press(SAVE)
    time.sleep(1)
    termios.tcflow(editor.terminal, termios.TCOON)
    editor.wait_for(CHANGED)
    time.sleep(2)
    assert editor.file.read_text() == theirs
    editor.press(SAVE)
    editor.wait_for("Saved.")
    assert editor.file.read_text() == HARBOR

# Agreeing to replace a pipe, which nobody will ever read, doesn't hang.
with Editor("pipe", HARBOR) as editor:
    os.mkfifo(editor.export)
    editor.press(EXPORT)
    editor.wait_for(OTHER_TEXT)
    time.sleep(2)
    editor.press(EXPORT)
    editor.wait_for('Not exported: "pipe.export.txt"')

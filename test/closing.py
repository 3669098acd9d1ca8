#!/usr/bin/env python3
"""Stops the built program while it's busy, which a simulation can't do, and looks for the text."""
import os
import signal
import sys
import time
from pathlib import Path

sys.dont_write_bytecode = True
from editor import EXPORT, SLOW, Editor

*OTHERS, LAST_CLUE = SLOW.splitlines(keepends=True)


def stop(editor, way):
    if way == "close":
        os.close(editor.keyboard)
    else:
        editor.program.send_signal(way)
    assert editor.program.wait(200) == -(signal.SIGHUP if way == "close" else way)


def expect_kept(editor, text, theirs):
    rescued = Path(f"{editor.file}.unsaved-1")
    if theirs:
        assert editor.file.read_text() == theirs and rescued.read_text() == text
    else:
        assert editor.file.read_text() == text and not rescued.exists()


for way in ["close", signal.SIGTERM]:
    for is_changed in [False, True]:
        with Editor(f"export-{way}-{is_changed}", "".join(OTHERS)) as editor:
            theirs = is_changed and editor.add_line_elsewhere()
            editor.paste(LAST_CLUE)
            editor.wait_for("Finished")
            editor.press(EXPORT)
            time.sleep(3)
            stop(editor, way)
            expect_kept(editor, SLOW, theirs)
            assert not editor.export.exists() or "ANSWER" in editor.export.read_text()

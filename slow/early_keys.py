#!/usr/bin/env python3
"""Presses Ctrl-E and Ctrl-S during slow exports. Run it in an empty folder, with PROGRAM set."""
import sys
import time
from pathlib import Path

sys.dont_write_bytecode = True
sys.path.insert(0, str(Path(__file__).parent.parent / "test"))
from editor import CHANGED, EXPORT, OTHER_TEXT, SAVE, SLOW, Editor

with Editor("changed", SLOW) as editor:
    editor.press("# mine")
    while "# mine" not in editor.file.read_text():
        time.sleep(0.1)
    editor.press(EXPORT)
    time.sleep(1)
    theirs = editor.add_line_elsewhere()
    editor.press(SAVE)
    while not editor.export.exists():
        time.sleep(0.1)
    time.sleep(2)
    assert editor.file.read_text() == theirs and CHANGED in editor.screen()
    editor.press(SAVE)
    editor.wait_for("Saved.")
    assert editor.file.read_text() == SLOW + "# mine"

with Editor("handout", SLOW) as editor:
    editor.export.write_text("my handout")
    started = time.time()
    for _ in range(3):
        editor.press(EXPORT)
        time.sleep(1)
    editor.wait_for(OTHER_TEXT)

    # This is long enough for another export.
    time.sleep(1.5 * (time.time() - started))
    assert editor.export.read_text() == "my handout" and OTHER_TEXT in editor.screen()
    editor.press(EXPORT)
    editor.wait_for("Exported")
    assert "CLUES" in editor.export.read_text()

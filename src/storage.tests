// Reading and writing the puzzle's file, whatever it holds and whatever fails.
import tasks
import extra/tui
import server/scenarios {
  main_host, read_file, read_file_bytes, remove_file, run_command, start_command, write_file,
}
import ./key_codes { cut, pasted, quit, save_now, undo, up }
import ./machine { open_puzzle, press, screen_of, with_files, with_puzzle }
import ./samples

fn row_enders() -> List<Char> {
  List
    .filled_by(0x10000, code => Char.of(u32(code)))
    .filter_map(char => char)
    .filter(char => tui.wrap([tui.Run { text: "a{char}b", style: tui.Style {} }], 80).size > 1)
}

// A save can fail after its text has reached the file, as when the folder can't be synced.
fn fail_one_change(after_changes: Int) {
  main_host().edit_disk(disk => disk.failing_changes = [after_changes])
}

// A file that's new, or only looked at

test "a new file isn't made until it's edited" with scenarios {
  with_files([], () => {
    process = open_puzzle()
    _ = tasks.sleep(3s)
    expect read_file("elm.txt") is none
    process.type_text("Ann{quit}")
    expect process.wait_for_exit(3s) == 0
    expect read_file("elm.txt") is some(text)
      and text.contains("People:")
      and text.ends_with("\nAnn")
  })
}

test "Ctrl-S makes a new file, even if it wasn't edited" with scenarios {
  with_files([], () => {
    press(open_puzzle(), save_now, "Saved.")
    expect read_file("elm.txt") is some(text) and text.contains("People:")
  })
}

test "a file that was only looked at may be changed or removed by anyone" with scenarios {
  with_puzzle(samples.lists, () => {
    process = open_puzzle()
    theirs: Text? = each(some("theirs"), none)
    if theirs is some(text) { write_file("elm.txt", text) } else { remove_file("elm.txt") }
    _ = tasks.sleep(3s)
    process.type_text(quit)
    expect process.wait_for_exit(3s) == 0 and read_file("elm.txt") == theirs
  })
}

// What a file holds

test "a file that isn't text is left alone" with scenarios {
  with_puzzle("", () => {
    bytes: List<u8> = [0xff, 0xfe]
    write_file("elm.txt", bytes)
    ended = run_command("elm.txt")
    expect ended.exit_code == 1 and ended.stderr.contains("UTF-8")
    expect read_file_bytes("elm.txt") == bytes
  })
}

test "a file from Windows is read, and isn't rewritten for being looked at" with scenarios {
  original = "\u{feff}{samples.finished.replace("\n", "\r\n")}"
  with_puzzle(original, () => {
    process = open_puzzle()
    press(process, "", "Finished")
    process.type_text(quit)
    expect process.wait_for_exit(3s) == 0 and read_file("elm.txt") == original
  })
}

test "a file from Windows is saved with LF and no byte-order mark" with scenarios {
  with_puzzle("\u{feff}{samples.lists.replace("\n", "\r\n")}", () => {
    press(open_puzzle(), "Ann{save_now}", "Saved.")
    expect read_file("elm.txt") == "{samples.lists}Ann"
  })
}

test "a clue that's pasted below a comment from a word processor is read" with scenarios {
  with_puzzle(samples.finished, () => {
    press(open_puzzle(), pasted("# One more\u{2028}Bob owns the cat."), "Conflict")
  })
}

test "whatever ends a row on the screen ends a line, however it arrives" with scenarios {
  ender = each(row_enders())
  more = "# One more{ender}Bob owns the dog."

  // A control character that's typed is a command.
  typed = if Int(ender) < 0xa0 { pasted(more) } else { more }
  (in_file, keys) = each((copy more, Text()), (Text(), pasted(more)), (Text(), typed))
  with_puzzle("{samples.finished}{in_file}", () => {
    press(open_puzzle(), keys, "13 ~ Bob owns the dog.")
  })
}

// Saves that fail

test "whatever fails, the file has the old text or the new" with scenarios {
  with_puzzle(samples.lists, () => {
    code = simulate(() => {
      process = start_command("elm.txt", has_terminal: true)
      _ = tasks.sleep(100ms)
      process.type_text("Ann owns the cat{quit}")
      process.wait_for_exit(1m)
    })

    saved = read_file("elm.txt")
    expect saved == "{samples.lists}Ann owns the cat" or code != 0 and saved == samples.lists
  })
}

test "a cut that's undone stays undone, wherever its save failed" with scenarios {
  with_puzzle(samples.finished, () => {
    process = open_puzzle()
    fail_one_change(each(0..10))
    press(process, "{up}{cut}{save_now}", "Too weak")
    press(process, undo, "Finished")
    process.type_text(quit)
    code = process.wait_for_exit(3s)
    expect read_file(if code == 0 { "elm.txt" } else { "elm.txt.unsaved-1" }) == samples.finished
  })
}

test "saving goes on after a save fails, wherever it failed" with scenarios {
  with_puzzle(samples.lists, () => {
    process = open_puzzle()
    fail_one_change(each(0..10))
    press(process, "Ann{save_now}", " 5 ? Ann")
    press(process, " owns the cat", "Settles")
    _ = tasks.sleep(3s)
    expect read_file("elm.txt") == "{samples.lists}Ann owns the cat"
    expect not screen_of(process).contains("Not saved")
  })
}

test "saving goes on after two saves of different texts fail" with scenarios {
  with_puzzle(samples.lists, () => {
    process = open_puzzle()
    for keys in ["Ann", " owns"] {
      fail_one_change(each(2..7))
      process.type_text("{keys}{save_now}")
      _ = tasks.sleep(100ms)
    }

    process.type_text(" the cat{save_now}{quit}")
    expect process.wait_for_exit(3s) == 0
    expect read_file("elm.txt") == "{samples.lists}Ann owns the cat"
  })
}

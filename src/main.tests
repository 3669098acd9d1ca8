// These tests run the real main on a simulated machine, where waiting takes no time.
import file_details
import sim
import tasks
import extra/tui
import server/scenarios {
  HostProcess, becomes_true, main_host, read_file, read_file_bytes, remove_file, run_command,
  start_command, write_file,
}
import ./handout
import ./key_codes {
  backspace, ctrl_g, cut, enter, export_now, f5, help_key, interrupt, left, page_down, paste_cut,
  pasted, quit, redo, redraw, right, save_now, tab, to_line_end, to_top, undo, up,
}
import ./samples
import ./screen as reading { Screen }

const leave_full_screen = "\x1b[?1049l"

fn with_puzzle(text: Str, story: fn()) {
  scenarios.run(main, autostart: false, files: [("elm.txt", text)], story)
}

fn frame_of(process: HostProcess) -> tui.Frame {
  var pane = tui.Pane.new(80, 24, 0)
  _ = pane.push(process.terminal_output().bytes)
  pane.frame(0)
}

fn screen(process: HostProcess) -> Text { frame_of(process).text() }

// Types the keys, and waits for the screen to show the text.
fn press(process: HostProcess, keys: Str, expected: Str) {
  process.type_text(keys)
  expect becomes_true(3s, () => screen(process).contains(expected))
}

fn read_warning() { _ = tasks.sleep(600ms) }

fn open_puzzle(file: Str = "elm.txt") -> HostProcess {
  process = start_command(file, has_terminal: true)
  press(process, "", "Known by line")
  process
}

test "however it's stopped, it saves and puts the terminal back" with scenarios {
  with_puzzle(samples.lists, () => {
    process = open_puzzle()
    press(process, "Ann owns the cat", "Settles")
    (keys, code) = each((quit, 0), (interrupt, 130), ("", 143))
    if keys.is_empty() { process.signal(:term) } else { process.type_text(keys) }
    expect process.wait_for_exit(10s) == code
    expect process.terminal_output().contains(leave_full_screen)
    expect read_file("elm.txt") == "{samples.lists}Ann owns the cat"
  })
}

test "it says so if there's no terminal" with scenarios {
  with_puzzle(samples.lists, () => {
    ended = run_command("elm.txt")
    expect ended.exit_code == 1 and ended.stderr.contains("can't use the terminal")
  })
}

test "a new file isn't made until it's edited" with scenarios {
  scenarios.run(main, autostart: false, () => {
    process = open_puzzle()
    _ = tasks.sleep(3s)
    expect read_file("elm.txt") is none
    process.type_text("Ann{quit}")
    expect process.wait_for_exit(3s) == 0
    expect read_file("elm.txt") is some(text)
      and text.contains("People:")
      and text.ends_with("\nAnn")
  })
}

test "a file from Windows is read, and isn't rewritten for being looked at" with scenarios {
  original = "\u{feff}{samples.finished.replace("\n", "\r\n")}"
  with_puzzle(original, () => {
    process = open_puzzle()
    press(process, "", "Finished")
    process.type_text(quit)
    expect process.wait_for_exit(3s) == 0 and read_file("elm.txt") == original
  })
}

test "a file that was only looked at may be changed or removed by anyone" with scenarios {
  with_puzzle(samples.lists, () => {
    process = open_puzzle()
    theirs: Text? = each(some("theirs"), none)
    if theirs is some(text) { write_file("elm.txt", text) } else { remove_file("elm.txt") }
    _ = tasks.sleep(3s)
    process.type_text(quit)
    expect process.wait_for_exit(3s) == 0 and read_file("elm.txt") == theirs
  })
}

test "a file from Windows is saved with LF and no byte-order mark" with scenarios {
  with_puzzle("\u{feff}{samples.lists.replace("\n", "\r\n")}", () => {
    press(open_puzzle(), "Ann{save_now}", "Saved.")
    expect read_file("elm.txt") == "{samples.lists}Ann"
  })
}

test "a clue that's pasted below a comment from a word processor is read" with scenarios {
  with_puzzle(samples.finished, () => {
    press(open_puzzle(), pasted("# One more\u{2028}Bob owns the cat."), "Conflict")
  })
}

fn row_enders() -> List<Char> {
  List
    .filled_by(0x10000, code => Char.of(u32(code)))
    .filter_map(char => char)
    .filter(char => tui.wrap([tui.Run { text: "a{char}b", style: tui.Style {} }], 80).size > 1)
}

test "whatever ends a row on the screen ends a line, however it arrives" with scenarios {
  ender = each(row_enders())
  more = "# One more{ender}Bob owns the dog."

  // A control character that's typed is a command.
  typed = if Int(ender) < 0xa0 { pasted(more) } else { more }
  (in_file, keys) = each((copy more, Text()), (Text(), pasted(more)), (Text(), typed))
  with_puzzle("{samples.finished}{in_file}", () => {
    press(open_puzzle(), keys, "13 ~ Bob owns the dog.")
  })
}

test "a file that isn't text is left alone" with scenarios {
  with_puzzle("", () => {
    bytes: List<u8> = [0xff, 0xfe]
    write_file("elm.txt", bytes)
    ended = run_command("elm.txt")
    expect ended.exit_code == 1 and ended.stderr.contains("UTF-8")
    expect read_file_bytes("elm.txt") == bytes
  })
}

test "a puzzle that can't be saved anywhere is printed at the end" with scenarios {
  with_puzzle(samples.lists, () => {
    process = open_puzzle()
    main_host().edit_disk(disk => disk.free_bytes = 0)
    press(process, "Ann owns the cat", "Not saved")
    process.type_text(quit)
    expect process.wait_for_exit(3s) == 1
    expect process.terminal_output().cut_text(leave_full_screen).1 is some(after)
      and after.contains("Ann owns the cat")
  })
}

test "two copies on one file lose nothing, unless one is told to overwrite" with scenarios {
  with_puzzle(samples.lists, () => {
    write_file("elm.txt.unsaved-1", "old")
    first = open_puzzle()
    second = open_puzzle()
    press(first, "Ann owns the cat{save_now}", "Saved.")
    press(second, "Bob owns the dog{save_now}", "Not saved")
    expect not screen(second).contains("Saved.")
    expect read_file("elm.txt") == "{samples.lists}Ann owns the cat"

    read_warning()
    press(second, save_now, "Saved.")
    first.type_text(".{quit}")
    expect first.wait_for_exit(3s) == 1
    expect read_file("elm.txt") == "{samples.lists}Bob owns the dog"
    expect read_file("elm.txt.unsaved-2") == "{samples.lists}Ann owns the cat."
    expect read_file("elm.txt.unsaved-1") == "old"
  })
}

test "what was typed a moment ago survives a kill" with scenarios {
  with_puzzle(samples.lists, () => {
    process = open_puzzle()
    process.type_text("Ann owns the cat")
    _ = tasks.sleep(1500ms)
    process.signal(:kill)
    expect screen(open_puzzle()).contains("Ann owns the cat")
  })
}

test "whatever fails, the file has the old text or the new" with scenarios {
  with_puzzle(samples.lists, () => {
    code = simulate(() => {
      process = start_command("elm.txt", has_terminal: true)
      _ = tasks.sleep(100ms)
      process.type_text("Ann owns the cat{quit}")
      process.wait_for_exit(1m)
    })

    saved = read_file("elm.txt")
    expect saved == "{samples.lists}Ann owns the cat" or code != 0 and saved == samples.lists
  })
}

// A save can fail after its text has reached the file, as when the folder can't be synced.
fn fail_one_change(after_changes: Int) {
  main_host().edit_disk(disk => disk.failing_changes = [after_changes])
}

test "a cut that's undone stays undone, wherever its save failed" with scenarios {
  with_puzzle(samples.finished, () => {
    process = open_puzzle()
    fail_one_change(each(0..10))
    press(process, "{up}{cut}{save_now}", "Too weak")
    press(process, undo, "Finished")
    process.type_text(quit)
    code = process.wait_for_exit(3s)
    expect read_file(if code == 0 { "elm.txt" } else { "elm.txt.unsaved-1" }) == samples.finished
  })
}

test "saving goes on after a save fails, wherever it failed" with scenarios {
  with_puzzle(samples.lists, () => {
    process = open_puzzle()
    fail_one_change(each(0..10))
    press(process, "Ann{save_now}", " 5 ? Ann")
    press(process, " owns the cat", "Settles")
    _ = tasks.sleep(3s)
    expect read_file("elm.txt") == "{samples.lists}Ann owns the cat"
    expect not screen(process).contains("Not saved")
  })
}

test "saving goes on after two saves of different texts fail" with scenarios {
  with_puzzle(samples.lists, () => {
    process = open_puzzle()
    for keys in ["Ann", " owns"] {
      fail_one_change(each(2..7))
      process.type_text("{keys}{save_now}")
      _ = tasks.sleep(100ms)
    }

    process.type_text(" the cat{save_now}{quit}")
    expect process.wait_for_exit(3s) == 0
    expect read_file("elm.txt") == "{samples.lists}Ann owns the cat"
  })
}

test "it saves while the help is open, and quits from there" with scenarios {
  with_puzzle(samples.lists, () => {
    process = open_puzzle()
    press(process, "Ann{help_key}", "Help (Esc")
    _ = tasks.sleep(1500ms)
    expect read_file("elm.txt") == "{samples.lists}Ann"
    process.type_text(quit)
    expect process.wait_for_exit(3s) == 0
  })
}

test "it saves if its terminal is closed" with scenarios {
  with_puzzle(samples.lists, () => {
    process = open_puzzle()
    press(process, "Ann owns the cat", "Settles")
    process.signal(:hup)
    expect process.wait_for_exit(10s) == 129
    expect read_file("elm.txt") == "{samples.lists}Ann owns the cat"
  })
}

test "another program's change is kept, however long the warning is ignored" with scenarios {
  with_puzzle(samples.lists, () => {
    process = open_puzzle()
    write_file("elm.txt", "theirs")
    press(process, "Ann", "something else changed the file")
    _ = tasks.sleep(5s)
    process.type_text(quit)
    expect process.wait_for_exit(3s) == 1 and read_file("elm.txt") == "theirs"
    expect read_file("elm.txt.unsaved-1") == "{samples.lists}Ann"
  })
}

test "each change by another program gets its own warning" with scenarios {
  with_puzzle(samples.lists, () => {
    process = open_puzzle()
    for theirs in ["first", "second"] {
      write_file("elm.txt", theirs)
      press(process, "x{save_now}", "something else changed the file")
      expect read_file("elm.txt") == theirs
      read_warning()
      press(process, save_now, "Saved.")
    }
  })
}

test "what was saved isn't lost if another program then puts an older text back" with scenarios {
  with_puzzle(samples.lists, () => {
    process = open_puzzle()
    press(process, "Ann owns the cat{save_now}", "Saved.")
    write_file("elm.txt", samples.lists)
    press(process, save_now, "something else changed the file")
    expect not screen(process).contains("Saved.")
    process.type_text(quit)
    expect process.wait_for_exit(3s) == 1 and read_file("elm.txt") == samples.lists
    expect read_file("elm.txt.unsaved-1") == "{samples.lists}Ann owns the cat"
  })
}

test "Ctrl-S makes a new file, even if it wasn't edited" with scenarios {
  scenarios.run(main, autostart: false, () => {
    press(open_puzzle(), save_now, "Saved.")
    expect read_file("elm.txt") is some(text) and text.contains("People:")
  })
}

test "there's no warning if another program saved the same text" with scenarios {
  with_puzzle(samples.lists, () => {
    process = open_puzzle()
    write_file("elm.txt", "{samples.lists}Ann")
    press(process, "Ann{save_now}", "Saved.")
  })
}

type Happening = types | waits | saves | other_replaces | other_removes

const warning = "something else changed the file"

test "whatever happens to the file, the screen is truthful and no text is lost" with scenarios {
  set_time_limit(120s)
  happenings = List.filled_by(4, _ => each(Happening.all))
  with_puzzle(samples.lists, () => {
    process = open_puzzle()
    var mine: Text = samples.lists, theirs: Text? = none
    for at, happening in happenings {
      match happening {
        :types => {
          mine.add("x")
          process.type_text("x")
        }
        :waits => _ = tasks.sleep(1100ms)
        :saves => {
          if screen(process).contains(warning) {
            read_warning()
            theirs = none
          }

          process.type_text(save_now)
        }
        :other_replaces => {
          write_file("elm.txt", "theirs {at}")
          theirs = "theirs {at}"
        }
        :other_removes => {
          remove_file("elm.txt")
          theirs = none
        }
      }

      _ = tasks.sleep(70ms)
      if happening is :saves or (happening is :waits and mine != samples.lists) {
        expect read_file("elm.txt") == (theirs else mine)
        expect screen(process).contains(warning) == (theirs is not none)
      }

      if happening is :saves {
        expect screen(process).contains("Saved.") == (theirs is none)
      }
    }

    process.type_text(quit)
    code = process.wait_for_exit(3s)
    if theirs is not none { expect read_file("elm.txt") == theirs }
    if mine != samples.lists {
      expect code == if theirs is none { 0 } else { 1 }
      expect read_file(if theirs is none { "elm.txt" } else { "elm.txt.unsaved-1" }) == mine
    }
  })
}

test "two copies that save at the same moment both keep their text" with scenarios {
  with_puzzle(samples.lists, () => {
    copies = [open_puzzle(), open_puzzle()]
    simulate(only: [], () => {
      copies[0].type_text("Ann{quit}")
      copies[1].type_text("Bob{quit}")
      for process in copies { _ = process.wait_for_exit(1m) }
    })

    kept = [read_file("elm.txt"), read_file("elm.txt.unsaved-1")]
    expect kept.has("{samples.lists}Ann") and kept.has("{samples.lists}Bob")
  })
}

test "Ctrl-E exports a puzzle beside its file, once it's finished" with scenarios {
  with_puzzle(samples.lists, () => {
    process = open_puzzle()
    press(process, export_now, "Only a finished puzzle")
    expect read_file("elm.export.txt") is none

    press(process, "{samples.clues.replace("\n", enter)}{export_now}", "Exported to elm.export.txt")
    expect read_file("elm.export.txt") == handout.of(App(samples.finished))?.text

    main_host().edit_disk(disk => disk.free_bytes = 0)
    press(process, export_now, "Not exported")
  })
}

test "an export doesn't replace the puzzle, if one of their names is a link" with scenarios {
  is_puzzle_a_link = each(false, true)
  file = if is_puzzle_a_link { "elm.export.txt" } else { "elm.txt" }
  scenarios.run(main, autostart: false, files: [(file, samples.finished)], () => {
    main_host().edit_disk(disk => with Fs, Disk, FileInfo, FileControl = edit disk {
      if is_puzzle_a_link {
        file_details.make_symlink("elm.export.txt", "elm.txt")
      } else {
        file_details.make_symlink("elm.txt", "elm.export.txt")
      }
    })

    process = open_puzzle()
    press(process, export_now, "xported")
    expect read_file(file) == samples.finished and screen(process).contains("Not exported")
    for _ in 0..3 {
      expect note_after(process, export_now).ends_with("the puzzle's own file.")
    }

    expect read_file(file) == samples.finished
  })
}

const exported = "Exported to elm.export.txt"
const has_other_text = "Not exported: the export file has other text. Ctrl-E again replaces it."

// Types the keys, and returns the note below the text, as one line.
fn note_after(process: HostProcess, keys: Str) -> Text {
  process.type_text(keys)
  _ = tasks.sleep(70ms)
  Screen(frame_of(process)).note()
}

fn close(process: HostProcess) {
  process.type_text(quit)
  expect process.wait_for_exit(3s) == 0
}

test "an export is written at once if there's none, or it's this run's, or the same"
    with scenarios {
  with_puzzle(samples.harbor(), () => {
    process = open_puzzle()
    expect note_after(process, export_now) == exported
    expect note_after(
      process,
      "{to_top}{to_line_end}{backspace}{backspace}{backspace}{backspace}Way{export_now}",
    ) == exported
    expect read_file("elm.export.txt") is some(text) and text.starts_with("Harbor Way\n")
    close(process)
    expect note_after(open_puzzle(), export_now) == exported
  })
}

test "what was added to an export by hand is only replaced by a second Ctrl-E" with scenarios {
  with_puzzle(samples.harbor(), () => {
    process = open_puzzle()
    expect note_after(process, export_now) == exported
    plain = read_file("elm.export.txt") else panic("there's no export")
    write_file("elm.export.txt", "{plain}Thanks for playing.")
    for keys in ["", left] {
      expect note_after(process, "{keys}{export_now}") == has_other_text
      expect read_file("elm.export.txt") == "{plain}Thanks for playing."
    }

    read_warning()
    expect note_after(process, export_now) == exported and read_file("elm.export.txt") == plain
  })
}

test "the notice counts the clues that were left out, and the puzzle keeps them" with scenarios {
  (text, plain, ending) = each(
    (samples.harbor(), samples.harbor(), ""),
    (samples.harbor_with_spares(), samples.harbor(), ", leaving out 2 clues"),
    (samples.zebra_with_spare(), samples.zebra(), ", leaving out 1 clue"),
    // Two are dimmed here, but one of them has to stay.
    ("{samples.harbor()}Ada lives in the middle house.", samples.harbor(), ", leaving out 1 clue"),
  )
  with_puzzle(text, () => {
    process = open_puzzle()
    expect note_after(process, export_now) == "{exported}{ending}"
    expect read_file("elm.export.txt") == handout.of(App(plain))?.text
    expect note_after(process, save_now) == "Saved." and read_file("elm.txt") == text
  })
}

const spare = "Dara is not the pilot."

test "a new dimmed clue stays in the text, and leaves an earlier run's export the same"
    with scenarios {
  with_puzzle(samples.harbor(), () => {
    first = open_puzzle()
    expect note_after(first, export_now) == exported
    close(first)
    plain = read_file("elm.export.txt")

    second = open_puzzle()
    press(second, spare, "17 ~ {spare}")
    expect note_after(second, export_now) == "{exported}, leaving out 1 clue"
    expect screen(second).contains("17 ~ {spare}") and screen(second).count("~") == 1
    close(second)
    expect read_file("elm.export.txt") == plain
    expect read_file("elm.txt") == "{samples.harbor()}{spare}"
  })
}

test "an export that leaves out clues still asks before it replaces other text" with scenarios {
  with_puzzle(samples.harbor_with_spares(), () => {
    write_file("elm.export.txt", "theirs")
    process = open_puzzle()
    expect note_after(process, export_now) == has_other_text
    expect read_file("elm.export.txt") == "theirs"
    read_warning()
    expect note_after(process, export_now) == "{exported}, leaving out 2 clues"
  })
}

test "a puzzle that's too weak isn't exported, though it has a dimmed clue" with scenarios {
  with_puzzle(samples.harbor().replace("Bram lives next to Ada.", spare), () => {
    process = open_puzzle()
    expect screen(process).contains("Too weak") and screen(process).contains("16 ~ {spare}")
    expect note_after(process, export_now) == "Only a finished puzzle can be exported."
    expect read_file("elm.export.txt") is none
  })
}

test "a puzzle isn't exported while a clue could be about a person or a house" with scenarios {
  with_puzzle("{samples.green}Green is next to the baker.", () => {
    expect note_after(open_puzzle(), export_now) == "Only a finished puzzle can be exported."
    expect read_file("elm.export.txt") is none
  })
}

fn titled(title: Str) -> Text { "Title: {title}\n{samples.finished}" }

test "one Ctrl-E in elm.2 leaves the export of elm.1" with scenarios {
  scenarios.run(
    main,
    autostart: false,
    files: [("elm.1", titled("One")), ("elm.2", titled("Two"))],
    () => {
      for (file, note) in [("elm.1", exported), ("elm.2", has_other_text)] {
        process = open_puzzle(file)
        expect note_after(process, export_now) == note
        expect read_file("elm.export.txt") == handout.of(App(titled("One")))?.text
        close(process)
      }

      expect read_file("elm.export.txt") == handout.of(App(titled("One")))?.text
    },
  )
}

// These leave the text as it is. Some go to the editor, some to the screen, and some to nothing.
const interruptions: List<Text> = [
  "{right}{left}",
  tab,
  save_now,
  "{help_key}{help_key}",
  redraw,
  ctrl_g,
  f5,
  redo,  // There's nothing to redo.
  pasted(""),
]

type Move = exports | retitles | moves | other_adds | other_restores | other_removes | reopens

test "whatever happens, an export replaces other text only when it's asked twice" (
  moves: List<(Move, Bool)>,
) with scenarios {
  handouts = ["A", "AB"].map(title => handout.of(App(titled(title)))?.text)
  with_puzzle(titled("A"), () => {
    var process = open_puzzle(), version = 0, is_told = false
    var held: Text? = none, ours: Text? = none
    for (move, then_exports) in moves.first_items(10) {
      match move {
        :exports => {}
        :retitles => {
          process.type_text("{to_top}{to_line_end}{if version == 0 { "B" } else { backspace }}")
          version = 1 - version
        }
        :moves => process.type_text(left)
        :other_adds => held = "{held else ""}Thanks."
        :other_restores => held = handouts[0]
        :other_removes => held = none
        :reopens => {
          close(process)
          (process, ours) = (open_puzzle(), none)
        }
      }

      if move is :retitles | :moves | :reopens { is_told = false }
      if move is :other_adds | :other_restores | :other_removes {
        if held is some(text) {
          write_file("elm.export.txt", text)
        } else {
          remove_file("elm.export.txt")
        }
      }

      if then_exports or move is :exports {
        if is_told { read_warning() }
        is_told = not (is_told or held is none or held == ours or held == handouts[version])
        if not is_told { (held, ours) = (handouts[version], handouts[version]) }
        expect note_after(process, export_now) == if is_told { has_other_text } else { exported }
      }

      expect read_file("elm.export.txt") == held
    }
  })
}

test "any key or paste withdraws the offer to replace an export, but waiting doesn't"
    with scenarios {
  between = each(interruptions)
  with_puzzle(samples.finished, () => {
    write_file("elm.export.txt", "theirs")
    process = open_puzzle()
    expect note_after(process, export_now) == has_other_text
    expect note_after(process, between) != has_other_text
    expect note_after(process, export_now) == has_other_text
    _ = tasks.sleep(3s)
    expect read_file("elm.export.txt") == "theirs"
    expect note_after(process, export_now) == exported
  })
}

test "an export file that's empty, or isn't text, or can't be read, has other text" with scenarios {
  with_puzzle(samples.finished, () => {
    kind = each("empty", "binary", "write-only", "folder", "loop", "pipe")
    match kind {
      "empty" => write_file("elm.export.txt", "")
      "binary" => write_file("elm.export.txt", [0xff])
      "write-only" => write_file("elm.export.txt", "theirs")
      "folder" => write_file("elm.export.txt/notes", "theirs")
      else => {}
    }

    main_host().edit_disk(disk => with Fs, Disk, FileInfo, FileControl = edit disk {
      if kind == "write-only" { file_details.chmod("elm.export.txt", 0o200) }
      if kind == "pipe" { file_details.make_pipe("elm.export.txt", 0o644) }
      if kind == "loop" {
        file_details.make_symlink("elm.export.txt", "elm.export.txt")
      }
    })

    process = open_puzzle()
    expect note_after(process, export_now) == has_other_text
    read_warning()
    second = note_after(process, export_now)
    if kind is "folder" | "loop" | "pipe" {
      expect second.starts_with("Not exported: \"elm.export.txt\"")
    } else {
      expect second == exported
    }
  })
}

test "of two puzzles that are exported to one name at once, only one is written" with scenarios {
  scenarios.run(
    main,
    autostart: false,
    files: [("elm.1", titled("One")), ("elm.2", titled("Two"))],
    () => {
      copies = [open_puzzle("elm.1"), open_puzzle("elm.2")]
      simulate(only: [], () => {
        for process in copies { process.type_text(export_now) }
        expect becomes_true(1m, () => copies.all(process => screen(process).contains("xported")))
      })

      notes = copies.map(process => note_after(process, ""))
      expect notes.sorted() == [exported, has_other_text]
      expect read_file("elm.export.txt")
        == handout.of(App(titled(if notes[0] == exported { "One" } else { "Two" })))?.text
    },
  )
}

test "whatever fails, one Ctrl-E leaves other text alone" with scenarios {
  with_puzzle(samples.finished, () => {
    write_file("elm.export.txt", "theirs")
    process = open_puzzle()
    main_host().edit_disk(disk => disk.failing_calls = [each(0..12)])
    note = note_after(process, export_now)
    expect note == has_other_text or note.starts_with("Not exported: \"elm.txt\"")
    expect read_file("elm.export.txt") == "theirs"
  })
}

test "an unfinished puzzle isn't exported, however often it's asked" with scenarios {
  with_puzzle(samples.lists, () => {
    write_file("elm.export.txt", "theirs")
    process = open_puzzle()
    for _ in 0..3 {
      expect note_after(process, export_now) == "Only a finished puzzle can be exported."
    }

    expect read_file("elm.export.txt") == "theirs"
  })
}

test "saving or exporting between two cuts starts the second afresh" with scenarios {
  with_puzzle("one\ntwo\n{samples.lists}", () => {
    process = open_puzzle()
    process.type_text("{to_top}{cut}{cut}{each(save_now, export_now, redraw)}{cut}{paste_cut}")
    close(process)
    expect read_file("elm.txt") == "two\n{samples.lists}"
  })
}

test "two presses of Ctrl-E together leave other text, and a later one replaces it" with scenarios {
  with_puzzle(samples.harbor(), () => {
    write_file("elm.export.txt", "my handout")
    process = open_puzzle()
    expect note_after(process, export_now.repeat(2)) == has_other_text
    _ = tasks.sleep(1s)
    expect read_file("elm.export.txt") == "my handout"
    expect note_after(process, export_now) == exported
  })
}

test "a Ctrl-S just after the warning appears leaves the file and the warning" with scenarios {
  with_puzzle(samples.harbor(), () => {
    process = open_puzzle()
    write_file("elm.txt", "theirs")
    process.type_text("#")
    while not screen(process).contains(warning) { _ = tasks.sleep(10ms) }
    _ = tasks.sleep(100ms)
    process.type_text(save_now)
    _ = tasks.sleep(1s)
    expect read_file("elm.txt") == "theirs" and screen(process).contains(warning)
    expect note_after(process, save_now) == "Saved."
    expect read_file("elm.txt") == "{samples.harbor()}#"
  })
}

type Act = waits | answers | answers_twice | answers_while_frozen | moves | switches_help

const glance = 70ms

test "whenever keys come, other text is only lost to one that's half a second after its warning" (
  acts: List<(Act, u8)>,
) with scenarios {
  set_time_limit(120s)
  (file, key, words) =
    each(("elm.txt", save_now, warning), ("elm.export.txt", export_now, "file has other"))
  with_puzzle(samples.finished, () => {
    process = open_puzzle()
    write_file(file, "theirs")
    process.type_text("#")

    // The warning has been on the screen for no longer than this.
    var shown_for = 0s
    for (act, glances) in acts.first_items(8) {
      may_overwrite =
        act is :answers | :answers_twice | :answers_while_frozen and shown_for >= 500ms
      if act is :answers_while_frozen { main_host().pause(9 * glance) }
      process.type_text(match act {
        :waits => Text()
        :answers | :answers_while_frozen => key
        :answers_twice => key.repeat(2)
        :moves => left
        :switches_help => help_key
      })

      for _ in 0..(if act is :answers_while_frozen { 10 } else { 1 + glances % 10 }) {
        _ = tasks.sleep(glance)
        shown_for = if screen(process).contains(words) { shown_for + glance } else { 0s }
      }

      if read_file(file) != "theirs" {
        expect may_overwrite
        return
      }
    }
  })
}

test "early presses leave the warning up, and don't put off the time to answer it" with scenarios {
  sim.set_max_delay(0ms)
  (file, key, words) =
    each(("elm.txt", save_now, warning), ("elm.export.txt", export_now, "file has other"))
  with_puzzle(samples.finished, () => {
    process = open_puzzle()
    write_file(file, "theirs")
    for _ in 0..17 {
      process.type_text(key)
      _ = tasks.sleep(31ms)
      expect read_file(file) == "theirs" and screen(process).contains(words)
    }

    // The last of those came 496 ms after the first, and this comes after 527.
    _ = note_after(process, key)
    expect read_file(file) != "theirs" and not screen(process).contains(words)
  })
}

test "a warning that came up behind the help can be answered once it has been seen" with scenarios {
  with_puzzle(samples.lists, () => {
    process = open_puzzle()
    write_file("elm.txt", "theirs")
    press(process, "#{help_key}", "Help (Esc")
    _ = tasks.sleep(3s)
    press(process, "{help_key}{save_now}", warning)
    read_warning()
    expect read_file("elm.txt") == "theirs" and note_after(process, save_now) == "Saved."
  })
}

// Leaves the warning about the puzzle's file and the one about the export's, both long enough to
// read.
fn with_both_warnings(story: fn(HostProcess, Str)) {
  with_puzzle(samples.harbor(), () => {
    write_file("elm.export.txt", "my handout")
    process = open_puzzle()
    theirs = "{samples.harbor()}# theirs\n"
    write_file("elm.txt", theirs)
    press(process, "#", warning)
    expect note_after(process, export_now) == has_other_text and screen(process).contains(warning)
    _ = tasks.sleep(1s)
    story(process, theirs)
  })
}

test "with both warnings up, Ctrl-E only agrees to the one about the export" with scenarios {
  with_both_warnings((process, theirs) => {
    expect note_after(process, export_now) == exported and screen(process).contains(warning)
    expect read_file("elm.export.txt") == handout.of(App(samples.harbor()))?.text
    expect read_file("elm.txt") == theirs
  })
}

test "with both warnings up, Ctrl-S agrees to its own and withdraws the other" with scenarios {
  with_both_warnings((process, _) => {
    expect note_after(process, save_now) == "Saved." and not screen(process).contains(warning)
    expect read_file("elm.txt") == "{samples.harbor()}#"
    _ = tasks.sleep(1s)
    expect note_after(process, export_now) == has_other_text
    expect read_file("elm.export.txt") == "my handout"
  })
}

test "Ctrl-E behind the help saves at once, and exports nothing" with scenarios {
  with_puzzle(samples.finished, () => {
    process = open_puzzle()
    press(process, "#{help_key}{export_now}", "Help (Esc")
    _ = tasks.sleep(70ms)
    expect read_file("elm.txt") == "{samples.finished}#" and read_file("elm.export.txt") is none
  })
}

test "a puzzle with no extension and a blank title is exported as a logic puzzle" with scenarios {
  text = samples.harbor().replace("Title: Harbor Lane", "Title:")
  scenarios.run(main, autostart: false, files: [("harbor", text)], () => {
    process = open_puzzle("harbor")
    press(process, "{to_top}{page_down}", "Known by line 11:")
    expect note_after(process, export_now) == "Exported to harbor.export.txt"
    expect read_file("harbor.export.txt") is some(export) and export.starts_with("Logic puzzle\n")
  })
}

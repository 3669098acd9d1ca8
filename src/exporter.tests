// An export only replaces other text when it's asked twice, and never replaces the puzzle.
import file_details
import server/scenarios { becomes_true, main_host, read_file, remove_file, write_file }
import ./app { App }
import ./handout
import ./key_codes { backspace, export_now, left, to_line_end, to_top }
import ./machine {
  close, exported, has_other_text, note_after, open_puzzle, press, read_warning, screen_of,
  with_files, with_puzzle,
}
import ./samples

type Move = exports | retitles | moves | other_adds | other_restores | other_removes | reopens

fn titled(title: Str) -> Text { "Title: {title}\n{samples.finished}" }

test "an export is written at once if there's none, or it's this run's, or the same"
    with scenarios {
  with_puzzle(samples.harbor(), () => {
    process = open_puzzle()
    expect note_after(process, export_now) == exported
    expect note_after(
      process,
      "{to_top}{to_line_end}{backspace}{backspace}{backspace}{backspace}Way{export_now}",
    ) == exported
    expect read_file("elm.export.txt") is some(text) and text.starts_with("Harbor Way\n")
    close(process)
    expect note_after(open_puzzle(), export_now) == exported
  })
}

test "what was added to an export by hand is only replaced by a second Ctrl-E" with scenarios {
  with_puzzle(samples.harbor(), () => {
    process = open_puzzle()
    expect note_after(process, export_now) == exported
    plain = read_file("elm.export.txt") else panic("there's no export")
    write_file("elm.export.txt", "{plain}Thanks for playing.")
    for keys in ["", left] {
      expect note_after(process, "{keys}{export_now}") == has_other_text
      expect read_file("elm.export.txt") == "{plain}Thanks for playing."
    }

    read_warning()
    expect note_after(process, export_now) == exported and read_file("elm.export.txt") == plain
  })
}

test "an export that leaves out clues still asks before it replaces other text" with scenarios {
  with_puzzle(samples.harbor_with_spares(), () => {
    write_file("elm.export.txt", "theirs")
    process = open_puzzle()
    expect note_after(process, export_now) == has_other_text
    expect read_file("elm.export.txt") == "theirs"
    read_warning()
    expect note_after(process, export_now) == "{exported}, leaving out 2 clues"
  })
}

test "an export file that's empty, or isn't text, or can't be read, has other text" with scenarios {
  with_puzzle(samples.finished, () => {
    kind = each("empty", "binary", "write-only", "folder", "loop", "pipe")
    match kind {
      "empty" => write_file("elm.export.txt", "")
      "binary" => write_file("elm.export.txt", [0xff])
      "write-only" => write_file("elm.export.txt", "theirs")
      "folder" => write_file("elm.export.txt/notes", "theirs")
      else => {}
    }

    main_host().edit_disk(disk => with Fs, Disk, FileInfo, FileControl = edit disk {
      if kind == "write-only" { file_details.chmod("elm.export.txt", 0o200) }
      if kind == "pipe" { file_details.make_pipe("elm.export.txt", 0o644) }
      if kind == "loop" {
        file_details.make_symlink("elm.export.txt", "elm.export.txt")
      }
    })

    process = open_puzzle()
    expect note_after(process, export_now) == has_other_text
    read_warning()
    second = note_after(process, export_now)
    if kind is "folder" | "loop" | "pipe" {
      expect second.starts_with("Not exported: \"elm.export.txt\"")
    } else {
      expect second == exported
    }
  })
}

test "an export doesn't replace the puzzle, if one of their names is a link" with scenarios {
  is_puzzle_a_link = each(false, true)
  file = if is_puzzle_a_link { "elm.export.txt" } else { "elm.txt" }
  with_files([(file, samples.finished)], () => {
    main_host().edit_disk(disk => with Fs, Disk, FileInfo, FileControl = edit disk {
      if is_puzzle_a_link {
        file_details.make_symlink("elm.export.txt", "elm.txt")
      } else {
        file_details.make_symlink("elm.txt", "elm.export.txt")
      }
    })

    process = open_puzzle()
    press(process, export_now, "xported")
    expect read_file(file) == samples.finished and screen_of(process).contains("Not exported")
    for _ in 0..3 {
      expect note_after(process, export_now).ends_with("the puzzle's own file.")
    }

    expect read_file(file) == samples.finished
  })
}

test "one Ctrl-E in elm.2 leaves the export of elm.1" with scenarios {
  with_files([("elm.1", titled("One")), ("elm.2", titled("Two"))], () => {
    for (file, note) in [("elm.1", exported), ("elm.2", has_other_text)] {
      process = open_puzzle(file)
      expect note_after(process, export_now) == note
      expect read_file("elm.export.txt") == handout.of(App(titled("One")))?.text
      close(process)
    }

    expect read_file("elm.export.txt") == handout.of(App(titled("One")))?.text
  })
}

test "of two puzzles that are exported to one name at once, only one is written" with scenarios {
  with_files([("elm.1", titled("One")), ("elm.2", titled("Two"))], () => {
    copies = [open_puzzle("elm.1"), open_puzzle("elm.2")]
    simulate(only: [], () => {
      for process in copies { process.type_text(export_now) }
      expect becomes_true(1m, () => copies.all(process => screen_of(process).contains("xported")))
    })

    notes = copies.map(process => note_after(process, ""))
    expect notes.sorted() == [exported, has_other_text]
    expect read_file("elm.export.txt")
      == handout.of(App(titled(if notes[0] == exported { "One" } else { "Two" })))?.text
  })
}

test "whatever fails, one Ctrl-E leaves other text alone" with scenarios {
  with_puzzle(samples.finished, () => {
    write_file("elm.export.txt", "theirs")
    process = open_puzzle()
    main_host().edit_disk(disk => disk.failing_calls = [each(0..12)])
    note = note_after(process, export_now)
    expect note == has_other_text or note.starts_with("Not exported: \"elm.txt\"")
    expect read_file("elm.export.txt") == "theirs"
  })
}

test "whatever happens, an export replaces other text only when it's asked twice" (
  moves: List<(Move, Bool)>,
) with scenarios {
  handouts = ["A", "AB"].map(title => handout.of(App(titled(title)))?.text)
  with_puzzle(titled("A"), () => {
    var process = open_puzzle(), version = 0, is_told = false
    var held: Text? = none, ours: Text? = none
    for (move, then_exports) in moves.first_items(10) {
      match move {
        :exports => {}
        :retitles => {
          process.type_text("{to_top}{to_line_end}{if version == 0 { "B" } else { backspace }}")
          version = 1 - version
        }
        :moves => process.type_text(left)
        :other_adds => held = "{held else ""}Thanks."
        :other_restores => held = handouts[0]
        :other_removes => held = none
        :reopens => {
          close(process)
          (process, ours) = (open_puzzle(), none)
        }
      }

      if move is :retitles | :moves | :reopens { is_told = false }
      if move is :other_adds | :other_restores | :other_removes {
        if held is some(text) {
          write_file("elm.export.txt", text)
        } else {
          remove_file("elm.export.txt")
        }
      }

      if then_exports or move is :exports {
        if is_told { read_warning() }
        is_told = not (is_told or held is none or held == ours or held == handouts[version])
        if not is_told { (held, ours) = (handouts[version], handouts[version]) }
        expect note_after(process, export_now) == if is_told { has_other_text } else { exported }
      }

      expect read_file("elm.export.txt") == held
    }
  })
}

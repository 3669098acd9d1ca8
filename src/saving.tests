// When the puzzle is saved, and that a save keeps another program's change.
import tasks
import server/scenarios { read_file, remove_file, write_file }
import ./key_codes { export_now, help_key, quit, save_now }
import ./machine { changed_elsewhere, open_puzzle, press, read_warning, screen_of, with_puzzle }
import ./samples

type Happening = types | waits | saves | other_replaces | other_removes

// With the help open

test "it saves while the help is open, and quits from there" with scenarios {
  with_puzzle(samples.lists, () => {
    process = open_puzzle()
    press(process, "Ann{help_key}", "Help (Esc")
    _ = tasks.sleep(1500ms)
    expect read_file("elm.txt") == "{samples.lists}Ann"
    process.type_text(quit)
    expect process.wait_for_exit(3s) == 0
  })
}

test "Ctrl-E behind the help saves at once, and exports nothing" with scenarios {
  with_puzzle(samples.finished, () => {
    process = open_puzzle()
    press(process, "#{help_key}{export_now}", "Help (Esc")
    _ = tasks.sleep(70ms)
    expect read_file("elm.txt") == "{samples.finished}#" and read_file("elm.export.txt") is none
  })
}

// Another program's change

test "another program's change is kept, however long the warning is ignored" with scenarios {
  with_puzzle(samples.lists, () => {
    process = open_puzzle()
    write_file("elm.txt", "theirs")
    press(process, "Ann", changed_elsewhere)
    _ = tasks.sleep(5s)
    process.type_text(quit)
    expect process.wait_for_exit(3s) == 1 and read_file("elm.txt") == "theirs"
    expect read_file("elm.txt.unsaved-1") == "{samples.lists}Ann"
  })
}

test "each change by another program gets its own warning" with scenarios {
  with_puzzle(samples.lists, () => {
    process = open_puzzle()
    for theirs in ["first", "second"] {
      write_file("elm.txt", theirs)
      press(process, "x{save_now}", changed_elsewhere)
      expect read_file("elm.txt") == theirs
      read_warning()
      press(process, save_now, "Saved.")
    }
  })
}

test "what was saved isn't lost if another program then puts an older text back" with scenarios {
  with_puzzle(samples.lists, () => {
    process = open_puzzle()
    press(process, "Ann owns the cat{save_now}", "Saved.")
    write_file("elm.txt", samples.lists)
    press(process, save_now, changed_elsewhere)
    expect not screen_of(process).contains("Saved.")
    process.type_text(quit)
    expect process.wait_for_exit(3s) == 1 and read_file("elm.txt") == samples.lists
    expect read_file("elm.txt.unsaved-1") == "{samples.lists}Ann owns the cat"
  })
}

test "there's no warning if another program saved the same text" with scenarios {
  with_puzzle(samples.lists, () => {
    process = open_puzzle()
    write_file("elm.txt", "{samples.lists}Ann")
    press(process, "Ann{save_now}", "Saved.")
  })
}

test "whatever happens to the file, the screen is truthful and no text is lost" with scenarios {
  set_time_limit(120s)
  happenings = List.filled_by(4, _ => each(Happening.all))
  with_puzzle(samples.lists, () => {
    process = open_puzzle()
    var mine: Text = samples.lists, theirs: Text? = none
    for at, happening in happenings {
      match happening {
        :types => {
          mine.add("x")
          process.type_text("x")
        }
        :waits => _ = tasks.sleep(1100ms)
        :saves => {
          if screen_of(process).contains(changed_elsewhere) {
            read_warning()
            theirs = none
          }

          process.type_text(save_now)
        }
        :other_replaces => {
          write_file("elm.txt", "theirs {at}")
          theirs = "theirs {at}"
        }
        :other_removes => {
          remove_file("elm.txt")
          theirs = none
        }
      }

      _ = tasks.sleep(70ms)
      if happening is :saves or (happening is :waits and mine != samples.lists) {
        expect read_file("elm.txt") == (theirs else mine)
        expect screen_of(process).contains(changed_elsewhere) == (theirs is not none)
      }

      if happening is :saves {
        expect screen_of(process).contains("Saved.") == (theirs is none)
      }
    }

    process.type_text(quit)
    code = process.wait_for_exit(3s)
    if theirs is not none { expect read_file("elm.txt") == theirs }
    if mine != samples.lists {
      expect code == if theirs is none { 0 } else { 1 }
      expect read_file(if theirs is none { "elm.txt" } else { "elm.txt.unsaved-1" }) == mine
    }
  })
}

// Two copies of the editor

test "two copies on one file lose nothing, unless one is told to overwrite" with scenarios {
  with_puzzle(samples.lists, () => {
    write_file("elm.txt.unsaved-1", "old")
    first = open_puzzle()
    second = open_puzzle()
    press(first, "Ann owns the cat{save_now}", "Saved.")
    press(second, "Bob owns the dog{save_now}", "Not saved")
    expect not screen_of(second).contains("Saved.")
    expect read_file("elm.txt") == "{samples.lists}Ann owns the cat"

    read_warning()
    press(second, save_now, "Saved.")
    first.type_text(".{quit}")
    expect first.wait_for_exit(3s) == 1
    expect read_file("elm.txt") == "{samples.lists}Bob owns the dog"
    expect read_file("elm.txt.unsaved-2") == "{samples.lists}Ann owns the cat."
    expect read_file("elm.txt.unsaved-1") == "old"
  })
}

test "two copies that save at the same moment both keep their text" with scenarios {
  with_puzzle(samples.lists, () => {
    copies = [open_puzzle(), open_puzzle()]
    simulate(only: [], () => {
      copies[0].type_text("Ann{quit}")
      copies[1].type_text("Bob{quit}")
      for process in copies { _ = process.wait_for_exit(1m) }
    })

    kept = [read_file("elm.txt"), read_file("elm.txt.unsaved-1")]
    expect kept.has("{samples.lists}Ann") and kept.has("{samples.lists}Bob")
  })
}

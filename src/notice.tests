// A key only agrees to its own warning, while that's up, and after half a second to read it.
import sim
import tasks
import server/scenarios { HostProcess, main_host, read_file, write_file }
import ./app { App }
import ./handout
import ./key_codes {
  ctrl_g, export_now, f5, help_key, left, pasted, redo, redraw, right, save_now, tab,
}
import ./machine {
  changed_elsewhere, exported, has_other_text, note_after, open_puzzle, press, read_warning,
  screen_of, with_puzzle,
}
import ./samples

const glance = 70ms

// These leave the text as it is. Some go to the editor, some to the screen, and some to nothing.
const interruptions: List<Text> = [
  "{right}{left}",
  tab,
  save_now,
  "{help_key}{help_key}",
  redraw,
  ctrl_g,
  f5,
  redo,  // There's nothing to redo.
  pasted(""),
]

type Act = waits | answers | answers_twice | answers_while_frozen | moves | switches_help

// Leaves the warning about the puzzle's file and the one about the export's, both long enough to
// read.
fn with_both_warnings(story: fn(HostProcess, Str)) {
  with_puzzle(samples.harbor(), () => {
    write_file("elm.export.txt", "my handout")
    process = open_puzzle()
    theirs = "{samples.harbor()}# theirs\n"
    write_file("elm.txt", theirs)
    press(process, "#", changed_elsewhere)
    expect note_after(process, export_now) == has_other_text
      and screen_of(process).contains(changed_elsewhere)
    _ = tasks.sleep(1s)
    story(process, theirs)
  })
}

// The time to read a warning

test "two presses of Ctrl-E together leave other text, and a later one replaces it" with scenarios {
  with_puzzle(samples.harbor(), () => {
    write_file("elm.export.txt", "my handout")
    process = open_puzzle()
    expect note_after(process, export_now.repeat(2)) == has_other_text
    _ = tasks.sleep(1s)
    expect read_file("elm.export.txt") == "my handout"
    expect note_after(process, export_now) == exported
  })
}

test "a Ctrl-S just after the warning appears leaves the file and the warning" with scenarios {
  with_puzzle(samples.harbor(), () => {
    process = open_puzzle()
    write_file("elm.txt", "theirs")
    process.type_text("#")
    while not screen_of(process).contains(changed_elsewhere) { _ = tasks.sleep(10ms) }
    _ = tasks.sleep(100ms)
    process.type_text(save_now)
    _ = tasks.sleep(1s)
    expect read_file("elm.txt") == "theirs" and screen_of(process).contains(changed_elsewhere)
    expect note_after(process, save_now) == "Saved."
    expect read_file("elm.txt") == "{samples.harbor()}#"
  })
}

test "early presses leave the warning up, and don't put off the time to answer it" with scenarios {
  sim.set_max_delay(0ms)
  (file, key, words) =
    each(("elm.txt", save_now, changed_elsewhere), ("elm.export.txt", export_now, "file has other"))
  with_puzzle(samples.finished, () => {
    process = open_puzzle()
    write_file(file, "theirs")
    for _ in 0..17 {
      process.type_text(key)
      _ = tasks.sleep(31ms)
      expect read_file(file) == "theirs" and screen_of(process).contains(words)
    }

    // The last of those came 496 ms after the first, and this comes after 527.
    _ = note_after(process, key)
    expect read_file(file) != "theirs" and not screen_of(process).contains(words)
  })
}

test "a warning that came up behind the help can be answered once it has been seen" with scenarios {
  with_puzzle(samples.lists, () => {
    process = open_puzzle()
    write_file("elm.txt", "theirs")
    press(process, "#{help_key}", "Help (Esc")
    _ = tasks.sleep(3s)
    press(process, "{help_key}{save_now}", changed_elsewhere)
    read_warning()
    expect read_file("elm.txt") == "theirs" and note_after(process, save_now) == "Saved."
  })
}

test "whenever keys come, other text is only lost to one that's half a second after its warning" (
  acts: List<(Act, u8)>,
) with scenarios {
  set_time_limit(120s)
  (file, key, words) =
    each(("elm.txt", save_now, changed_elsewhere), ("elm.export.txt", export_now, "file has other"))
  with_puzzle(samples.finished, () => {
    process = open_puzzle()
    write_file(file, "theirs")
    process.type_text("#")

    // The warning has been on the screen for no longer than this.
    var shown_for = 0s
    for (act, glances) in acts.first_items(8) {
      may_overwrite =
        act is :answers | :answers_twice | :answers_while_frozen and shown_for >= 500ms
      if act is :answers_while_frozen { main_host().pause(9 * glance) }
      process.type_text(match act {
        :waits => Text()
        :answers | :answers_while_frozen => key
        :answers_twice => key.repeat(2)
        :moves => left
        :switches_help => help_key
      })

      for _ in 0..(if act is :answers_while_frozen { 10 } else { 1 + glances % 10 }) {
        _ = tasks.sleep(glance)
        shown_for = if screen_of(process).contains(words) { shown_for + glance } else { 0s }
      }

      if read_file(file) != "theirs" {
        expect may_overwrite
        return
      }
    }
  })
}

// What other keys do to it

test "any key or paste withdraws the offer to replace an export, but waiting doesn't"
    with scenarios {
  between = each(interruptions)
  with_puzzle(samples.finished, () => {
    write_file("elm.export.txt", "theirs")
    process = open_puzzle()
    expect note_after(process, export_now) == has_other_text
    expect note_after(process, between) != has_other_text
    expect note_after(process, export_now) == has_other_text
    _ = tasks.sleep(3s)
    expect read_file("elm.export.txt") == "theirs"
    expect note_after(process, export_now) == exported
  })
}

test "with both warnings up, Ctrl-E only agrees to the one about the export" with scenarios {
  with_both_warnings((process, theirs) => {
    expect note_after(process, export_now) == exported
      and screen_of(process).contains(changed_elsewhere)
    expect read_file("elm.export.txt") == handout.of(App(samples.harbor()))?.text
    expect read_file("elm.txt") == theirs
  })
}

test "with both warnings up, Ctrl-S agrees to its own and withdraws the other" with scenarios {
  with_both_warnings((process, _) => {
    expect note_after(process, save_now) == "Saved."
      and not screen_of(process).contains(changed_elsewhere)
    expect read_file("elm.txt") == "{samples.harbor()}#"
    _ = tasks.sleep(1s)
    expect note_after(process, export_now) == has_other_text
    expect read_file("elm.export.txt") == "my handout"
  })
}

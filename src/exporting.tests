// What Ctrl-E exports, and what it then says. exporter.tests has what it may replace.
import server/scenarios { main_host, read_file, write_file }
import ./app { App }
import ./handout
import ./key_codes { cut, enter, export_now, page_down, paste_cut, redraw, save_now, to_top }
import ./machine {
  close, exported, note_after, open_puzzle, press, screen_of, with_files, with_puzzle,
}
import ./samples

const spare = "Dara is not the pilot."

// A finished puzzle

test "Ctrl-E exports a puzzle beside its file, once it's finished" with scenarios {
  with_puzzle(samples.lists, () => {
    process = open_puzzle()
    press(process, export_now, "Only a finished puzzle")
    expect read_file("elm.export.txt") is none

    press(process, "{samples.clues.replace("\n", enter)}{export_now}", "Exported to elm.export.txt")
    expect read_file("elm.export.txt") == handout.of(App(samples.finished))?.text

    main_host().edit_disk(disk => disk.free_bytes = 0)
    press(process, export_now, "Not exported")
  })
}

test "a puzzle with no extension and a blank title is exported as a logic puzzle" with scenarios {
  text = samples.harbor().replace("Title: Harbor Lane", "Title:")
  with_files([("harbor", text)], () => {
    process = open_puzzle("harbor")
    press(process, "{to_top}{page_down}", "Known by line 11:")
    expect note_after(process, export_now) == "Exported to harbor.export.txt"
    expect read_file("harbor.export.txt") is some(export) and export.starts_with("Logic puzzle\n")
  })
}

test "the notice counts the clues that were left out, and the puzzle keeps them" with scenarios {
  (text, plain, ending) = each(
    (samples.harbor(), samples.harbor(), ""),
    (samples.harbor_with_spares(), samples.harbor(), ", leaving out 2 clues"),
    (samples.zebra_with_spare(), samples.zebra(), ", leaving out 1 clue"),
    // Two are dimmed here, but one of them has to stay.
    ("{samples.harbor()}Ada lives in the middle house.", samples.harbor(), ", leaving out 1 clue"),
  )
  with_puzzle(text, () => {
    process = open_puzzle()
    expect note_after(process, export_now) == "{exported}{ending}"
    expect read_file("elm.export.txt") == handout.of(App(plain))?.text
    expect note_after(process, save_now) == "Saved." and read_file("elm.txt") == text
  })
}

test "a new dimmed clue stays in the text, and leaves an earlier run's export the same"
    with scenarios {
  with_puzzle(samples.harbor(), () => {
    first = open_puzzle()
    expect note_after(first, export_now) == exported
    close(first)
    plain = read_file("elm.export.txt")

    second = open_puzzle()
    press(second, spare, "17 ~ {spare}")
    expect note_after(second, export_now) == "{exported}, leaving out 1 clue"
    expect screen_of(second).contains("17 ~ {spare}") and screen_of(second).count("~") == 1
    close(second)
    expect read_file("elm.export.txt") == plain
    expect read_file("elm.txt") == "{samples.harbor()}{spare}"
  })
}

// One that isn't finished

test "an unfinished puzzle isn't exported, however often it's asked" with scenarios {
  with_puzzle(samples.lists, () => {
    write_file("elm.export.txt", "theirs")
    process = open_puzzle()
    for _ in 0..3 {
      expect note_after(process, export_now) == "Only a finished puzzle can be exported."
    }

    expect read_file("elm.export.txt") == "theirs"
  })
}

test "a puzzle that's too weak isn't exported, though it has a dimmed clue" with scenarios {
  with_puzzle(samples.harbor().replace("Bram lives next to Ada.", spare), () => {
    process = open_puzzle()
    expect screen_of(process).contains("Too weak") and screen_of(process).contains("16 ~ {spare}")
    expect note_after(process, export_now) == "Only a finished puzzle can be exported."
    expect read_file("elm.export.txt") is none
  })
}

test "a puzzle isn't exported while a clue could be about a person or a house" with scenarios {
  with_puzzle("{samples.green}Green is next to the baker.", () => {
    expect note_after(open_puzzle(), export_now) == "Only a finished puzzle can be exported."
    expect read_file("elm.export.txt") is none
  })
}

// The key itself

test "saving or exporting between two cuts starts the second afresh" with scenarios {
  with_puzzle("one\ntwo\n{samples.lists}", () => {
    process = open_puzzle()
    process.type_text("{to_top}{cut}{cut}{each(save_now, export_now, redraw)}{cut}{paste_cut}")
    close(process)
    expect read_file("elm.txt") == "two\n{samples.lists}"
  })
}

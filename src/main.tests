// Starting and stopping, and where the text is afterwards.
import tasks
import server/scenarios { main_host, read_file, run_command }
import ./key_codes { interrupt, quit }
import ./machine { open_puzzle, press, screen_of, with_puzzle }
import ./samples

const leave_full_screen = "\x1b[?1049l"

test "it says so if there's no terminal" with scenarios {
  with_puzzle(samples.lists, () => {
    ended = run_command("elm.txt")
    expect ended.exit_code == 1 and ended.stderr.contains("can't use the terminal")
  })
}

test "however it's stopped, it saves and puts the terminal back" with scenarios {
  with_puzzle(samples.lists, () => {
    process = open_puzzle()
    press(process, "Ann owns the cat", "Settles")
    (keys, code) = each((quit, 0), (interrupt, 130), ("", 143))
    if keys.is_empty() { process.signal(:term) } else { process.type_text(keys) }
    expect process.wait_for_exit(10s) == code
    expect process.terminal_output().contains(leave_full_screen)
    expect read_file("elm.txt") == "{samples.lists}Ann owns the cat"
  })
}

test "it saves if its terminal is closed" with scenarios {
  with_puzzle(samples.lists, () => {
    process = open_puzzle()
    press(process, "Ann owns the cat", "Settles")
    process.signal(:hup)
    expect process.wait_for_exit(10s) == 129
    expect read_file("elm.txt") == "{samples.lists}Ann owns the cat"
  })
}

test "a puzzle that can't be saved anywhere is printed at the end" with scenarios {
  with_puzzle(samples.lists, () => {
    process = open_puzzle()
    main_host().edit_disk(disk => disk.free_bytes = 0)
    press(process, "Ann owns the cat", "Not saved")
    process.type_text(quit)
    expect process.wait_for_exit(3s) == 1
    expect process.terminal_output().cut_text(leave_full_screen).1 is some(after)
      and after.contains("Ann owns the cat")
  })
}

test "what was typed a moment ago survives a kill" with scenarios {
  with_puzzle(samples.lists, () => {
    process = open_puzzle()
    process.type_text("Ann owns the cat")
    _ = tasks.sleep(1500ms)
    process.signal(:kill)
    expect screen_of(open_puzzle()).contains("Ann owns the cat")
  })
}

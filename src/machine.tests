// Runs the real main on a simulated machine, where waiting takes no time.
import tasks
import extra/tui
import server/scenarios { HostProcess, becomes_true, start_command }
import ./key_codes { quit }
import ./main
import ./screen { Screen }

pub const changed_elsewhere = "something else changed the file"
pub const exported = "Exported to elm.export.txt"
pub const has_other_text = "Not exported: the export file has other text. Ctrl-E again replaces it."

pub fn with_files(files: [(Str, [u8])], story: fn()) {
  scenarios.run(main.main, autostart: false, files: files, story)
}

pub fn with_puzzle(text: Str, story: fn()) { with_files([("elm.txt", text)], story) }

pub fn open_puzzle(file: Str = "elm.txt") -> HostProcess {
  process = start_command(file, has_terminal: true)
  press(process, "", "Known by line")
  process
}

pub fn close(process: HostProcess) {
  process.type_text(quit)
  expect process.wait_for_exit(3s) == 0
}

fn frame_of(process: HostProcess) -> tui.Frame {
  var pane = tui.Pane.new(80, 24, 0)
  _ = pane.push(process.terminal_output().bytes)
  pane.frame(0)
}

pub fn screen_of(process: HostProcess) -> Text { frame_of(process).text() }

// Types the keys, and waits for the screen to show the text.
pub fn press(process: HostProcess, keys: Str, expected: Str) {
  process.type_text(keys)
  expect becomes_true(3s, () => screen_of(process).contains(expected))
}

// Types the keys, and returns the note below the text, as one line.
pub fn note_after(process: HostProcess, keys: Str) -> Text {
  process.type_text(keys)
  _ = tasks.sleep(70ms)
  Screen(frame_of(process)).note()
}

pub fn read_warning() { _ = tasks.sleep(600ms) }

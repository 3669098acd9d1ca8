// A Session runs the view with no terminal.
import extra/tui { Frame }

const up = "\x1b[A"
const page_up = "\x1b[5~"
const to_top = "\x1b[1;5H"
const undo = "\x1a"
const redo = "\x12"

fn render(edit session: ui.Session, edit app: App) -> Frame {
  session.render((edit provider) => with ui.View = edit provider { show(edit app) })
}

// Returns the screen after the keys are typed at the end of the text.
fn frame_after(text: Str, keys: Str, size: (Int, Int) = (80, 24)) -> Frame {
  var app = App.new(text), session = ui.Session.new(size)
  session.send_keys(keys)
  render(edit session, edit app)
}

fn screen_after(text: Str, keys: Str, size: (Int, Int) = (80, 24)) -> Text {
  frame_after(text, keys, size).text()
}

test "what's typed appears on numbered lines" {
  frame = frame_after("", "one\rtwo{up}!")
  expect frame.text().contains(" 1 one!") and frame.text().contains(" 2 two")
  expect frame.cursor == (7, 0)
}

test "an edit can be undone and redone" {
  expect not screen_after("cat", "fish{undo}").contains("catfish")
  expect screen_after("cat", "fish{undo}{redo}").contains("catfish")
}

test "a long line wraps, and the caret follows it" {
  frame = frame_after("", "{"word ".repeat(3)}猫猫", (20, 10))
  expect frame.text().contains("\n   猫猫") and frame.cursor == (7, 1)
}

test "a long text scrolls to keep the caret in view" {
  text = List.filled_by(100, line => "line {line + 1}.").join("\n")
  expect screen_after(text, "").contains("line 100.")
  expect screen_after(text, page_up.repeat(5)).contains("line 50.")
  expect screen_after(text, to_top).contains("line 1.")
}

test "any text can be drawn at any size" (text: Text, columns: u8, rows: u8) {
  expect frame_after(text, up, (columns, rows)).rows == rows
}

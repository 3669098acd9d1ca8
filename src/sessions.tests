// Runs the view with no terminal and no files.
import extra/term_ui as ui
import extra/tui { Frame }
import ./app { App }
import ./key_codes { up }
import ./screen { Screen }
import ./view

const standard_size = (80, 24)

pub fn render(edit session: ui.Session, edit app: App) -> Frame {
  session.render((edit provider) => with ui.View = edit provider { view.show(edit app) })
}

// Opens the text, and types the keys at its end.
fn after(text: Str, keys: Str, size: (Int, Int)) -> (App, Frame) {
  var app = App(text), session = ui.Session.new(size)
  session.send_keys(keys)
  frame = render(edit session, edit app)
  (app, frame)
}

pub fn app_after(text: Str, keys: Str) -> App { after(text, keys, standard_size).0 }

pub fn frame_after(text: Str, keys: Str, size: (Int, Int) = standard_size) -> Frame {
  after(text, keys, size).1
}

pub fn screen_after(text: Str, keys: Str, size: (Int, Int) = standard_size) -> Text {
  frame_after(text, keys, size).text()
}

pub fn read_after(text: Str, keys: Str, size: (Int, Int) = standard_size) -> Screen {
  Screen(frame_after(text, keys, size))
}

// Reads a screen on which nothing is wrapped or cut, with the caret this far above the last line.
pub fn read_lines(lines: [Text], lines_up: Size) -> Screen {
  read_after(lines.join("\n"), up.repeat(lines_up), screen.roomy_size)
}

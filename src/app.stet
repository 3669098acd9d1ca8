// The state of the workshop, and what each editing key does to it. This module knows nothing about
// the screen or about files.
import extra/tui { Editor, Event }

const lines_per_page = 10

pub type App { pub readonly editor: Editor }

// The caret starts at the end, where the next clue goes.
pub fn App.new(text: Str) -> App { App { editor: Editor.with_text(text, []) } }

// Lines are counted from 0 everywhere but in what the designer reads.
pub fn App.caret_line(self) -> Size { @editor.before_cursor.count("\n") }

// How many bytes of its line come before the caret.
pub fn App.caret_offset(self) -> Size {
  (first, last) = @editor.before_cursor.cut_last('\n')
  (last else first).size
}

// Returns false if the event isn't one that edits or moves.
pub fn App.handle(edit self, event: Event) -> Bool { apply(edit @editor, event) }

// Adds the keys that a whole document needs to those of the library's line editor.
fn apply(edit editor: Editor, event: Event) -> Bool {
  match event {
    :key(:enter, :plain) => _ = editor.handle_event(:paste("\n"))
    :key(:char('z'), :ctrl) => _ = editor.undo()
    :key(:char('r'), :ctrl) => _ = editor.redo()
    :key(:home, :ctrl) => editor.set_cursor(0)
    :key(:end, :ctrl) => editor.set_cursor(editor.text().size)
    :key(:page_up, :plain) => move_by_page(edit editor, :up)
    :key(:page_down, :plain) => move_by_page(edit editor, :down)
    else => return editor.handle_event(event)
  }

  true
}

fn move_by_page(edit editor: Editor, arrow: tui.Key) {
  for _ in 0..lines_per_page { _ = editor.handle_event(:key(arrow, :plain)) }
}

// Makes presses of Ctrl-K in a row add up, since the library's editor only keeps its last cut.
import extra/tui { Editor, Event }

pub type Clipboard {
  // What Ctrl-K cut. It's none if another key made the last cut, since the editor has that.
  text: Text?,
  // Where that was cut from, until some other key is pressed. This isn't always the caret, which
  // moves past an accent that a cut leaves after a letter.
  gap: Size?,
}

pub fn Clipboard.new() -> Clipboard { Clipboard { text: none, gap: none } }

// This has to see every key and paste, even one that never gets to the editor.
pub fn Clipboard.watch(edit self, event: Event) {
  if event is not :key(:char('k' | 'y'), :ctrl) { @gap = none }
}

// Applies an event to the editor, and returns false if it isn't one that edits or moves.
pub fn Clipboard.handle(edit self, edit editor: Editor, event: Event) -> Bool {
  match event {
    :key(:char('k'), :ctrl) => @cut(edit editor)
    :key(:char('y'), :ctrl) if @text is some(cut) => {
      (text, at) = (editor.text(), @gap.take() else editor.before_cursor.size)
      editor.set_text("{text[..at]}{cut}", text[at..])
    }
    :key(:char('u' | 'w') | :backspace, :ctrl) | :key(:char('d') | :backspace, :alt) => {
      before = editor.text()
      _ = editor.handle_event(event)
      if editor.text() != before { @text = none }
    }
    else => return editor.handle_event(event)
  }

  true
}

// Cuts the rest of the line, or else its line break.
fn Clipboard.cut(edit self, edit editor: Editor) {
  (text, at) = (editor.text(), @gap else editor.before_cursor.size)
  if at == text.size { return editor.end_undo_step() }

  end = at + max(text[at..].find_or_end('\n'), 1)
  earlier = if @gap is not none and @text is some(cut) { cut } else { "" }
  self = Clipboard { text: "{earlier}{text[at..end]}", gap: at }
  editor.set_text(text[..at], text[end..])
}

// The state of the workshop, and what each editing key does to it. This module knows nothing about
// the screen or about files.
import extra/tui { Editor, Event }
import ./clipboard { Clipboard }
import ./draft
import ./insight { Insight }
import ./notice { Notice }
import ./review { Review }

const lines_per_page = 10

// A small screen has room for the answers, the rest of the grid or the grid's positions, but only
// for one.
pub type Page = answers | grid | positions

pub type App {
  pub readonly editor: Editor,
  clipboard: Clipboard = Clipboard(),
  pub readonly review: Review,
  pub readonly insight: Insight,
  pub page: Page = :answers,
  pub shows_help: Bool = false,
  // How the last command went. This takes the note's place until the next edit or move.
  pub notice: Notice? = none,
  // Why the text isn't being saved.
  pub save_problem: Notice? = none,
}
  // The verdict and the marks are never those of an earlier text.
  claim @review.draft == draft.parse(@editor.text())

  // What's shown as known is never that of another text, or of another line.
  claim @insight == insight.at_line(@review, caret_line_of(@editor))

// The caret starts at the end, where the next clue goes.
pub fn App.new(text: Str) -> App {
  editor = Editor.with_text(text, [])
  review = Review(draft.parse(editor.text()))
  App { insight: insight.at_line(review, caret_line_of(editor)), editor, review }
}

pub fn App.is_order_hidden(self) -> Bool { @review.draft.cast?.row.order == :hidden }

// Lines are counted from 0 everywhere but in what the designer reads.
pub fn App.caret_line(self) -> Size { caret_line_of(@editor) }

fn caret_line_of(editor: Editor) -> Size { editor.before_cursor.count("\n") }

// How many bytes of its line come before the caret.
pub fn App.caret_offset(self) -> Size {
  (first, last) = @editor.before_cursor.cut_last('\n')
  (last else first).size
}

// Every key and paste comes here first, whatever then handles it.
pub fn App.watch(edit self, event: Event) { @clipboard.watch(event) }

// Returns false if the event isn't one that edits or moves.
pub fn App.handle(edit self, event: Event) -> Bool {
  line_before = @caret_line()
  is_handled = apply(edit @editor, edit @clipboard, event)
  if is_handled { @notice = none }

  // Most keys leave a half-written sentence half-written, and then there's nothing new to solve.
  read = draft.parse(@editor.text())
  is_changed = read != @review.draft
  if is_changed { @review = Review(read) }

  line = caret_line_of(@editor)
  if is_changed or line != line_before { @insight = insight.at_line(@review, line) }
  is_handled
}

// Adds the keys that a whole document needs to those of the library's line editor.
fn apply(edit editor: Editor, edit cuts: Clipboard, event: Event) -> Bool {
  match event {
    :key(:enter | :char('\u{2028}' | '\u{2029}'), :plain) => _ = editor.handle_event(:paste("\n"))
    :paste(text) => return editor.handle_event(:paste(draft.with_plain_breaks(text)))
    :key(:char('z'), :ctrl) => _ = editor.undo()
    :key(:char('r'), :ctrl) => _ = editor.redo()
    :key(:home, :ctrl) => editor.set_cursor(0)
    :key(:end, :ctrl) => editor.set_cursor(editor.text().size)
    :key(:page_up, :plain) => move_by_page(edit editor, :up)
    :key(:page_down, :plain) => move_by_page(edit editor, :down)
    else => return cuts.handle(edit editor, event)
  }

  true
}

fn move_by_page(edit editor: Editor, arrow: tui.Key) {
  for _ in 0..lines_per_page { _ = editor.handle_event(:key(arrow, :plain)) }
}

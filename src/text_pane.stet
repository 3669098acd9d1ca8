// Draws the puzzle's text, with a number and a mark beside each line.
import extra/tui { Frame, Run, Style }
import ./app { App }
import ./review { Mark }

// Each mark has a sign too, so that it shows without color.
table look(mark: Mark) -> (Str, Style) {
  :unmarked     => (" ", Style {})
  :unrecognized => ("?", Style { color: :yellow, underline: true })
  :redundant    => ("~", Style { dim: true })
  :conflicting  => ("!", Style { color: :red, bold: true })
}

// One row of the screen. A long line takes several.
type Row { line: Size, is_first: Bool, runs: List<Run> }

pub fn draw(edit frame: Frame, app: App) {
  text = app.editor.text()
  lines = text.split('\n').list()
  caret_line = app.caret_line()
  number_width = max("{lines.size}".size, 2)
  margin = number_width + 3

  // The last column is left for the caret.
  columns = max(frame.columns - margin - 1, 1)

  // No line that's further than this from the caret can be in view.
  var rows = List<Row>(), caret = (0, 0)
  for line in max(caret_line - frame.rows, 0)..min(caret_line + frame.rows + 1, lines.size) {
    wrapped = wrap(lines[line], style_of(app, line), columns)
    if line == caret_line {
      (column, row) = position_in(wrapped, app.caret_offset())
      caret = (min(column, columns), rows.size + row)
    }

    for at, runs in wrapped { rows.push(Row { line, is_first: at == 0, runs }) }
  }

  // The caret stays in the middle, except near either end of the text.
  top = (caret.1 - frame.rows / 2).clamp(0, max(rows.size - frame.rows, 0))
  for at, row in rows[top..].first_items(frame.rows) {
    if row.is_first {
      style = Style { bold: row.line == caret_line, dim: row.line != caret_line }
      frame.put(0, at, "{row.line + 1}".pad_start(number_width), style)
      (sign, sign_style) = look(app.review.marks[row.line])
      frame.put(number_width + 1, at, sign, Style { ..sign_style, underline: false })
    }

    frame.put_row(margin, at, row.runs)
  }

  frame.cursor = (margin + caret.0, caret.1 - top)
}

fn style_of(app: App, line: Size) -> Style {
  match app.review.draft.lines[line] {
    :blank => Style { italic: true }
    :title | :order | :list => Style { color: :cyan }
    :clue(_) | :unrecognized(_) => look(app.review.marks[line]).1
  }
}

// Even an empty line has a row.
fn wrap(line: Str, style: Style, columns: Size) -> List<List<Run>> {
  rows = tui.wrap([Run { text: line, style }], columns)
  if rows.is_empty() { [[]] } else { rows }
}

// Returns the column and the row of a byte in a wrapped line.
fn position_in(rows: [List<Run>], offset: Size) -> (Int, Int) {
  var left = offset
  for at, runs in rows {
    text = runs.map(run => run.text).join("")
    if left < text.size or at == rows.size - 1 {
      return (tui.display_width(text.first_bytes(left)), at)
    }

    left -= text.size
  }

  panic("a line has at least one row")
}

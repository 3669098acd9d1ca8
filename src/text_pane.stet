// Draws the puzzle's text, with a number beside each line.
import extra/tui { Frame, Run, Style }
import ./app { App }

// One row of the screen. A long line takes several.
type Row { line: Size, is_first: Bool, runs: List<Run> }

pub fn draw(edit frame: Frame, app: App) {
  text = app.editor.text()
  lines = text.split('\n').list()
  caret_line = app.caret_line()
  number_width = max("{lines.size}".size, 2)
  margin = number_width + 1

  // The last column is left for the caret.
  columns = max(frame.columns - margin - 1, 1)

  // No line that's further than this from the caret can be in view.
  var rows = List<Row>(), caret = (0, 0)
  for line in max(caret_line - frame.rows, 0)..min(caret_line + frame.rows + 1, lines.size) {
    wrapped = wrap(lines[line], Style {}, columns)
    if line == caret_line {
      (column, row) = position_in(wrapped, app.caret_offset())
      caret = (min(column, columns), rows.size + row)
    }

    for at, runs in wrapped { rows.push(Row { line, is_first: at == 0, runs }) }
  }

  // The caret stays in the middle, except near either end of the text.
  top = (caret.1 - frame.rows / 2).clamp(0, max(rows.size - frame.rows, 0))
  for at, row in rows[top..].first_items(frame.rows) {
    if row.is_first {
      style = Style { bold: row.line == caret_line, dim: row.line != caret_line }
      frame.put(0, at, "{row.line + 1}".pad_start(number_width), style)
    }

    frame.put_row(margin, at, row.runs)
  }

  frame.cursor = (margin + caret.0, caret.1 - top)
}

// Even an empty line has a row.
fn wrap(line: Str, style: Style, columns: Size) -> List<List<Run>> {
  rows = tui.wrap([Run { text: line, style }], columns)
  if rows.is_empty() { [[]] } else { rows }
}

// Returns the column and the row of a byte in a wrapped line.
fn position_in(rows: [List<Run>], offset: Size) -> (Int, Int) {
  var left = offset
  for at, runs in rows {
    text = runs.map(run => run.text).join("")
    if left < text.size or at == rows.size - 1 {
      return (tui.display_width(text.first_bytes(left)), at)
    }

    left -= text.size
  }

  panic("a line has at least one row")
}

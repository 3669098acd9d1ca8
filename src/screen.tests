// Reads a screen back as the designer would.
import unicode
import extra/tui { Frame, Style }
import ./english
import ./puzzle { Arrangement, Clue, HouseCount, Thing }

// This has room for the longest made-up sentence on one row, the whole grid and two answers.
pub const roomy_size = (260, 60)

// This follows a wide character, which takes two cells.
const filler = '\0'

data Cell { char: Char, style: Style }

pub type Screen { pub readonly text: Text, rows: List<List<Cell>>, is_standard: Bool }

pub fn Screen.new(frame: Frame) -> Screen {
  rows = frame.runs().map(runs => {
    var cells = List<Cell>()
    for run in runs {
      for char in run.text.chars {
        cells.push(Cell { char, style: run.style })
        if unicode.char_width(char) == 2 { cells.push(Cell { char: filler, style: run.style }) }
      }
    }

    cells.grow_to(frame.columns, Cell { char: ' ', style: Style {} })
    cells
  })

  Screen { text: frame.text(), rows, is_standard: frame.columns == 80 }
}

fn text_of(cells: [Cell]) -> Text {
  var text = ""
  for cell in cells {
    if cell.char != filler { text.push_char(cell.char) }
  }

  text.trim()
}

fn find_char(cells: [Cell], char: Char) -> Size? { cells.find_where(cell => cell.char == char) }

pub fn Screen.verdict(self) -> Text { text_of(@rows[0]) }

// Returns the sign beside a line that doesn't wrap, and whether its text is dimmed.
pub fn Screen.mark(self, line: Size) -> (Char, Bool) {
  row = @rows[line + 1]
  expect text_of(row[..2]) == "{line + 1}"
  (row[3].char, row[5].style.dim)
}

// The row and the width of the rule between the text and the note.
fn Screen.note_rule(self) -> (Size, Size) {
  at = @rows.find_where(row => row[0].char == '─') else panic("there's no note")
  (at, find_char(@rows[at], ' ') else panic("nothing is beside the note"))
}

// Returns the note as one line.
pub fn Screen.note(self) -> Text {
  (rule, width) = @note_rule()
  @rows[rule + 1..rule + 4].map(row => text_of(row[..width])).join(" ").words().list().join(" ")
}

// The column where the grid and the answers start.
pub fn Screen.findings_edge(self) -> Size { @note_rule().1 + 2 }

fn Screen.findings(self) -> List<List<Cell>> {
  edge = @findings_edge()
  @rows[1..].map(row => copy row[edge..])
}

// `rule` is the row below the headings, and `edge` is the column after the labels.
type Grid { rows: List<List<Cell>>, rule: Size, edge: Size }

fn Grid.new(take rows: List<List<Cell>>) -> Grid {
  rule = rows.find_where(row => find_char(row, '┼') is not none) else panic("there's no grid")
  Grid { edge: find_char(rows[rule], '┼') else panic("the rule has one"), rule, rows }
}

fn Grid.heading(self, column: Size) -> Text { text_of(@rows[1..@rule].map(row => row[column])) }

fn Grid.labeled_rows(self) -> List<(Text, List<Cell>)> {
  @rows.filter(row => find_char(row, '│') is not none).map(row => (text_of(row[..@edge]), row))
}

// The grid's headings, from left to right.
pub fn Screen.headings(self) -> List<Text> {
  grid = Grid(@findings())
  count = text_of(grid.rows[grid.rule][grid.edge..]).char_count() / 2
  List.filled_by(count, at => grid.heading(grid.edge + 1 + 2 * at))
}

// The grid's labels, from top to bottom.
pub fn Screen.labels(self) -> List<Text> { Grid(@findings()).labeled_rows().map(row => row.0) }

// The rows of the answer that has this title, if it's shown.
fn Screen.find_answer(self, title: Str, house_count: Size) -> List<Text>? {
  lines = @findings().map(row => text_of(row))
  top = try lines.find_where(line => line.starts_with("{title} ─"))
  copy lines[top + 1..top + 1 + house_count]
}

pub fn Screen.answer(self, title: Str, house_count: Size) -> List<Text> {
  @find_answer(title, house_count) else panic("there's no such answer")
}

// The names in a row of an answer, and whether each is starred.
pub fn names_in(row: Str) -> List<(Text, Bool)> {
  parts = row.replace(" *", "  *").split_text("  ").map(part => copy part.trim())
  parts.filter(part => part != "").map(part => (copy part.trim_prefix("*"), part.starts_with("*")))
}

// The rest turns names into things, for comparing with the model. It needs english's plain lists.

const positions: List<Text> = ["1st", "2nd", "3rd", "4th", "5th"]

fn Screen.thing_named(self, name: Str, house_count: HouseCount) -> Thing {
  if positions.find_where(each => each == name) is some(at) { return 20 + at }
  for kind, names in english.plain_lists(house_count) {
    if names.find_where(each => @can_show(each, name)) is some(at) { return 5 * kind + at }
  }

  panic("nothing is called {name}")
}

// Names are only cut short on a standard screen.
fn Screen.can_show(self, name: Str, shown: Str) -> Bool {
  name == shown or @is_standard and shown.size >= 3 and name.starts_with(shown.trim_suffix("…"))
}

pub data Square { pairing: Clue, sign: Char, is_highlighted: Bool }

pub fn Screen.squares(self, house_count: HouseCount) -> List<Square> {
  @squares_in(Grid(@findings()), house_count)
}

// Reads both halves of a standard screen's page of positions.
pub fn Screen.position_squares(self, house_count: HouseCount) -> List<Square> {
  @squares_in(Grid(@findings().map(row => copy row[..19])), house_count)
    + @squares_in(Grid(@findings().map(row => copy row[19..])), house_count)
}

// Finds what each square is about from the names that are drawn beside it and above it.
fn Screen.squares_in(self, grid: Grid, house_count: HouseCount) -> List<Square> {
  var squares = List<Square>()
  for (label, row) in grid.labeled_rows() {
    subject = @thing_named(label, house_count)
    for column, cell in row {
      if cell.char is not '●' | '×' | '·' { continue }
      pairing = Clue(subject, :same_house, @thing_named(grid.heading(column), house_count))
      squares.push(Square { pairing, sign: cell.char, is_highlighted: cell.style.reverse })
    }
  }

  squares
}

// A row has a person's house, pet, job and any position, and says whether each is starred.
pub type Table { rows: List<List<(Thing, Bool)>> }

pub fn Screen.table(self, title: Str, house_count: HouseCount) -> Table? {
  rows = (try @find_answer(title, house_count)).map(row => {
    names_in(row).map(((name, is_starred)) => (@thing_named(name, house_count), is_starred))
  })

  Table { rows }
}

pub fn Table.arrangement(self) -> Arrangement {
  var found = Arrangement { places: [4; 25] }
  for place in 0..5 { found.places[20 + place] = place }
  for row in @rows {
    place = if row.size == 5 { row[4].0 - 20 } else { row[1].0 - 5 }
    for (thing, _) in row { found.places[thing] = place }
  }

  found
}

pub fn Table.stars_differences_from(self, other: Table) -> Bool {
  for at, row in @rows {
    for column, (thing, is_starred) in row {
      if is_starred != (thing != other.rows[at][column].0) { return false }
    }
  }

  true
}

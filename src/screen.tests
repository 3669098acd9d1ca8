// Reads a whole screen back as the designer would, so that tests can compare it with the model.
import extra/tui { Frame, Style }
import ./english
import ./puzzle { Arrangement, Clue, Thing }

// This has room for the longest made-up sentence on one row, the whole grid and two answers.
pub const size = (260, 60)

const positions: List<Text> = ["1st", "2nd", "3rd", "4th", "5th"]

data Cell { char: Char, style: Style }

pub type Screen { rows: List<List<Cell>>, house_count: Size, is_standard: Bool }

pub fn Screen.new(frame: Frame, house_count: Size) -> Screen {
  rows = frame.runs().map(runs => {
    var cells =
      runs.flat_map(run => run.text.char_list().map(char => Cell { char, style: run.style }))
    cells.grow_to(size.0, Cell { char: ' ', style: Style {} })
    cells
  })

  Screen { rows, house_count, is_standard: frame.columns == 80 }
}

fn text_of(cells: [Cell]) -> Text { cells.map(cell => "{cell.char}").join("").trim() }

pub fn Screen.verdict(self) -> Text { text_of(@rows[0]) }

// Returns the sign beside a line that doesn't wrap, and whether its text is dimmed.
pub fn Screen.mark(self, line: Size) -> (Char, Bool) {
  row = @rows[line + 1]
  expect text_of(row[..2]) == "{line + 1}"
  (row[3].char, row[5].style.dim)
}

fn Screen.thing_named(self, name: Str) -> Thing {
  if positions.find_where(each => each == name) is some(at) { return 20 + at }
  for kind, names in english.plain_lists(@house_count) {
    if names.find_where(each => @can_show(each, name)) is some(at) { return 5 * kind + at }
  }

  panic("nothing is called {name}")
}

// Names are only cut short on a standard screen.
fn Screen.can_show(self, name: Str, shown: Str) -> Bool {
  name == shown or @is_standard and shown.size >= 3 and name.starts_with(shown.trim_suffix("…"))
}

fn Screen.findings(self) -> List<List<Cell>> {
  @rows[1..].map(row => copy row[if @is_standard { 42 } else { 200 }..])
}

pub data Square { pairing: Clue, sign: Char, is_highlighted: Bool }

pub fn Screen.squares(self) -> List<Square> { @squares_in(@findings()) }

// Reads both halves of a standard screen's page of positions.
pub fn Screen.position_squares(self) -> List<Square> {
  @squares_in(@findings().map(row => copy row[..19]))
    + @squares_in(@findings().map(row => copy row[19..]))
}

// Finds what each square is about from the names that are drawn beside it and above it.
fn Screen.squares_in(self, rows: [List<Cell>]) -> List<Square> {
  first_rule = rows.find_where(row => row.any(cell => cell.char == '┼')) else return []
  var squares = List<Square>()
  for row in rows {
    label_width = row.find_where(cell => cell.char == '│') else continue
    for column, cell in row {
      if cell.char is not '●' | '×' | '·' { continue }
      subject = @thing_named(text_of(row[..label_width]))
      object = @thing_named(text_of(rows[1..first_rule].map(above => above[column])))
      pairing = Clue(subject, :same_house, object)
      squares.push(Square { pairing, sign: cell.char, is_highlighted: cell.style.reverse })
    }
  }

  squares
}

// A row has a person's house, pet, job and any position, and says whether each is starred.
pub type Table { rows: List<List<(Thing, Bool)>> }

pub fn Screen.table(self, title: Str) -> Table? {
  lines = @findings().map(row => text_of(row))
  top = try lines.find_where(line => line.starts_with("{title} ─"))
  rows = lines[top + 1..top + 1 + @house_count].map(line => {
    names = line.replace(" *", "  *").split_text("  ").map(part => part.trim())
    names
      .filter(name => not name.is_empty())
      .map(name => (@thing_named(name.trim_prefix("*")), name.starts_with("*")))
  })

  Table { rows }
}

pub fn Table.arrangement(self) -> Arrangement {
  var found = Arrangement { places: [4; 25] }
  for place in 0..5 { found.places[20 + place] = place }
  for row in @rows {
    place = if row.size == 5 { row[4].0 - 20 } else { row[1].0 - 5 }
    for (thing, _) in row { found.places[thing] = place }
  }

  found
}

pub fn Table.stars_differences_from(self, other: Table) -> Bool {
  for at, row in @rows {
    for column, (thing, is_starred) in row {
      if is_starred != (thing != other.rows[at][column].0) { return false }
    }
  }

  true
}

// Draws what's known as a solver's grid, with a square for each pair of things.
import unicode
import extra/tui { Frame, Style }
import ./cast { Cast }
import ./insight { Insight }
import ./puzzle { Clue, HouseCount, Kind, Order, things_of }
import ./short_name

// Names run down the top of the columns, cut to at least this many letters.
const min_heading_rows = 3

// The positions only get columns of their own if that leaves this much room for the names.
const min_label_width = 6

const faint = Style { dim: true }

// A band is the rows for one kind, with a rule above them.
pub fn rows_needed(house_count: HouseCount, bands: Size) -> Int {
  min_heading_rows + bands * (house_count + 1)
}

pub fn draw(edit frame: Frame, names: Cast, found: Insight) {
  width = 2 * names.row.house_count * Kind.person.partners(names.row.order).size
  order = if frame.columns - width >= min_label_width { names.row.order } else { Order.listed }
  draw_bands(edit frame, names, found, puzzle.subject_kinds(order), kind => kind.partners(order))
}

// Draws just the positions' squares, in two halves, so that a small screen has room for them all.
pub fn draw_positions(edit frame: Frame, names: Cast, found: Insight) {
  width = frame.columns / 2
  for at, kinds in [[Kind.person, :pet], [Kind.house, :job]] {
    var half = Frame.new((max(width - 1, 0), frame.rows))
    draw_bands(edit half, names, found, kinds, _ => [:position])
    frame.put_frame(at * width, 0, half)
  }
}

// Draws as many bands as fit. The first is always drawn, and its partners head the columns.
fn draw_bands(
  edit frame: Frame,
  names: Cast,
  found: Insight,
  kinds: [Kind],
  partners: fn(Kind) -> List<Kind>,
) {
  headed = partners(kinds[0])
  count = names.row.house_count
  bands = ((frame.rows - min_heading_rows) / (count + 1)).clamp(1, kinds.size)
  spare_rows = max(frame.rows - rows_needed(count, bands), 0)
  columns = things_of(headed, count)
  heading_rows = min(min_heading_rows + spare_rows, widest(names, headed))

  block_width = 2 * count

  // A wide letter in the last heading reaches past the grid.
  last_name = names.name(columns[columns.size - 1])
  overhang = if unicode.graphemes(last_name).any(letter => tui.display_width(letter) > 1) {
    1
  } else {
    0
  }

  room = max(frame.columns - headed.size * block_width - overhang, 0)
  label_width = min(widest(names, kinds) + 1, room)
  for at, thing in columns {
    heading = short_name.of(names, thing, heading_rows, :down)
    draw_heading(edit frame, label_width + 1 + 2 * at, heading_rows, heading)
  }

  for band, kind in kinds[..bands] {
    top = heading_rows + band * (count + 1)
    blocks = "┼{"─".repeat(block_width - 1)}".repeat(partners(kind).size)
    frame.put(0, top, "{"─".repeat(label_width)}{blocks}", faint)
    for at, subject in kind.things(count) {
      row = top + 1 + at
      frame.put(0, row, short_name.of(names, subject, label_width, :across), Style {})
      for position, object in things_of(partners(kind), count) {
        column = label_width + 2 * position
        if position % count == 0 { frame.put(column, row, "│", faint) }
        (sign, style) = square(found, Clue(subject, :same_house, object))
        frame.put(column + 1, row, sign, style)
      }
    }
  }
}

fn widest(names: Cast, kinds: [Kind]) -> Int { kinds.map(kind => names.widest(kind)).max() else 0 }

fn draw_heading(edit frame: Frame, column: Int, rows: Int, name: Str) {
  letters = unicode.graphemes(name).list()
  for at, letter in letters {
    frame.put(column, rows - letters.size + at, letter, Style {})
  }
}

// The squares that the caret's line settles stand out.
fn square(found: Insight, pairing: Clue) -> (Str, Style) {
  is_new = found.gained.has(pairing) or found.gained.has(pairing.opposite())
  if found.knows(pairing) {
    return ("●", Style { color: :green, bold: true, reverse: is_new })
  }

  if found.knows(pairing.opposite()) { return ("×", Style { color: :red, reverse: is_new }) }
  ("·", faint)
}

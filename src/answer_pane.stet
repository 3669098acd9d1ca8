// Draws an answer as a table, with a row for each person. A hidden order adds their positions.
import extra/tui { Frame, Style }
import ./cast { Cast }
import ./puzzle { Arrangement, HouseCount, Kind }
import ./short_name

const gap = 2

// A star shows a difference without color.
const differs = Style { color: :yellow, bold: true }

// An answer has a title, and then its table.
pub fn rows_needed(house_count: HouseCount) -> Size { house_count + 1 }

// Marks each cell that isn't the same in `other`.
pub fn draw(edit frame: Frame, title: Str, names: Cast, answer: Arrangement, other: Arrangement) {
  frame.put(0, 0, "─".repeat(frame.columns), Style { dim: true })
  frame.put(0, 0, "{title} ", Style { bold: true })
  kinds = if names.row.order is :hidden { copy Kind.all[..] } else { puzzle.named_kinds }
  widths = column_widths(names, kinds, frame.columns)
  for row, person in Kind.person.things(names.row.house_count) {
    var column = 0
    for at, kind in kinds {
      thing = answer.housemate(person, kind)
      is_different = thing != other.housemate(person, kind)
      style = if is_different { differs } else { Style {} }
      if is_different { frame.put(column - 1, row + 1, "*", style) }
      frame.put(column, row + 1, short_name.of(names, thing, widths[at], :across), style)
      column += widths[at] + gap
    }
  }
}

// Takes room from the widest columns until they all fit.
fn column_widths(names: Cast, kinds: [Kind], room: Size) -> List<Size> {
  var widths = kinds.map(kind => Size(min(names.widest(kind), room)))
  while widths.sum() + gap * (widths.size - 1) > room
      and widths.find_max_by(width => width) is some(widest)
      and widths[widest] > 0 {
    widths[widest] -= 1
  }

  widths
}

// Draws what's known as a solver's grid, with a square for each pair of things.
import unicode
import extra/tui { Frame, Style }
import ./cast { Cast }
import ./insight { Insight }
import ./puzzle { Clue, HouseCount, Kind, Thing, things_of }
import ./short_name

// Names run down the top of the columns, cut to at least this many letters.
const min_heading_rows = 3

// The positions only get columns of their own if that leaves this much room for the names.
const min_label_width = 6

const faint = Style { dim: true }

// The rows for one kind, below a rule. They have a block of squares for each of its partners.
data Band { kind: Kind, partners: List<Kind> }

// What there's room for. The labels are on the left, and the headings are above the first band.
data Layout { band_count: Size, heading_rows: Size, label_width: Size }

pub fn draw(edit frame: Frame, names: Cast, found: Insight) {
  order = names.row.order
  var bands = puzzle.subject_kinds(order).map(kind => Band { kind, partners: kind.partners(order) })
  if frame.columns - bands[0].width(names) < min_label_width { drop_positions(edit bands) }
  draw_grid(edit frame, names, found, bands)
}

// The houses' band goes too, since it has no other partner.
fn drop_positions(edit bands: List<Band>) {
  for edit band in bands { band.partners.retain(kind => kind is not :position) }
  bands.retain(band => not band.partners.is_empty())
}

// Draws just the positions' squares, in two halves, so that a small screen has room for them all.
pub fn draw_positions(edit frame: Frame, names: Cast, found: Insight) {
  width = frame.columns / 2
  for at, kinds in [[Kind.person, :pet], [Kind.house, :job]] {
    var half = Frame.new((max(width - 1, 0), frame.rows))
    draw_grid(edit half, names, found, kinds.map(kind => Band { kind, partners: [:position] }))
    frame.put_frame(at * width, 0, half)
  }
}

// Draws as many bands as fit. The first is always drawn, and its partners head the columns.
fn draw_grid(edit frame: Frame, names: Cast, found: Insight, bands: [Band]) {
  layout = Layout(frame.columns, frame.rows, names, bands)
  draw_headings(edit frame, layout, names, bands[0].columns(names))
  for at, band in bands[..layout.band_count] {
    top = layout.heading_rows + at * band_height(names.row.house_count)
    draw_band(edit frame, layout, top, names, found, band)
  }
}

// Bands get the rows first and squares get the columns first. The names get what's left.
fn Layout.new(columns: Size, rows: Size, names: Cast, bands: [Band]) -> Layout {
  (first, height) = (bands[0], band_height(names.row.house_count))
  band_count = ((rows - min_heading_rows) / height).clamp(1, bands.size)
  heading_room = max(rows - band_count * height, min_heading_rows)
  label_room = max(columns - first.width(names) - first.overhang(names), 0)
  Layout {
    band_count,
    heading_rows: min(widest(names, first.partners), heading_room),
    label_width: min(widest(names, bands.map(band => band.kind)) + 1, label_room),
  }
}

// Each square takes two columns: a gap or a rule, and then its sign.
fn Layout.sign_column(self, square_number: Size) -> Int { @label_width + 2 * square_number + 1 }

fn block_width(house_count: HouseCount) -> Size { 2 * house_count }

fn band_height(house_count: HouseCount) -> Size { house_count + 1 }

fn widest(names: Cast, kinds: [Kind]) -> Int { kinds.map(kind => names.widest(kind)).max() else 0 }

fn Band.columns(self, names: Cast) -> List<Thing> { things_of(@partners, names.row.house_count) }

fn Band.width(self, names: Cast) -> Int { @partners.size * block_width(names.row.house_count) }

// A wide letter in the last heading reaches one column past the grid.
fn Band.overhang(self, names: Cast) -> Int {
  last = @partners[@partners.size - 1].thing(names.row.house_count - 1)
  if unicode.graphemes(names.name(last)).any(letter => tui.display_width(letter) > 1) {
    1
  } else {
    0
  }
}

// Each name runs down, and ends just above the first band.
fn draw_headings(edit frame: Frame, layout: Layout, names: Cast, things: [Thing]) {
  for at, thing in things {
    heading = short_name.of(names, thing, layout.heading_rows, :down)
    letters = unicode.graphemes(heading).list()
    top = layout.heading_rows - letters.size
    for down, letter in letters {
      frame.put(layout.sign_column(at), top + down, letter, Style {})
    }
  }
}

fn draw_band(edit frame: Frame, layout: Layout, top: Int, names: Cast, found: Insight, band: Band) {
  count = names.row.house_count
  blocks = "┼{"─".repeat(block_width(count) - 1)}".repeat(band.partners.size)
  frame.put(0, top, "{"─".repeat(layout.label_width)}{blocks}", faint)

  objects = band.columns(names)
  for down, subject in band.kind.things(count) {
    row = top + 1 + down
    frame.put(0, row, short_name.of(names, subject, layout.label_width, :across), Style {})
    for at, object in objects {
      if at % count == 0 { frame.put(layout.sign_column(at) - 1, row, "│", faint) }
      (sign, style) = square(found, Clue(subject, :same_house, object))
      frame.put(layout.sign_column(at), row, sign, style)
    }
  }
}

// The squares that the caret's line settles stand out.
fn square(found: Insight, pairing: Clue) -> (Str, Style) {
  is_new = found.gained.has(pairing) or found.gained.has(pairing.opposite())
  if found.knows(pairing) {
    return ("●", Style { color: :green, bold: true, reverse: is_new })
  }

  if found.knows(pairing.opposite()) { return ("×", Style { color: :red, reverse: is_new }) }
  ("·", faint)
}

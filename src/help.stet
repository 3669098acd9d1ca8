// The page that lists the clue patterns and the keys.
import extra/term_ui as ui
import extra/tui { Style }

// These use the names that a new file starts with.
const patterns: List<Text> = [
  "Ann owns the cat.",
  "Ann is the baker.",
  "Ann lives in the red house.",
  "Ann lives at one end.",
  "Ann lives next to Bob.",
  "Ann lives left of Bob.",
  "Ann lives directly right of Bob.",
  "Ann owns the cat or the dog.",
  "Ann does not own the cat.",
  "The baker is not the cat owner.",
  "The person in the red house is Bob.",
  "Ann lives in the first house.",
  "The red house is left of Ann.",
  "The red house is at one end.",
  "The red house is the last house.",
]

const keys: List<Text> = [
  "Ctrl-Z, Ctrl-R  undo, redo",
  "Ctrl-K, Ctrl-Y  cut to end, paste",
  "Tab             more of the grid",
  "Ctrl-S          save now",
  "Ctrl-E          export",
  "Ctrl-Q          save and quit",
]

const marks: List<Text> = [
  "? unrecognized   ● go together",
  "~ adds nothing   × don't",
  "! conflicts      * answers differ",
]

const remarks = """
  Any verb can be denied, and can take two objects joined by "or".
  Houses are listed from left to right, unless a line says "Order: hidden".
  Positions are first to fifth, last and middle, counted from the left.
  "Left of" means at any distance. A line that starts with # is a comment.
  """

// Returns true when the page is dismissed.
pub fn show() -> Bool {
  var is_dismissed = false
  ui.dialog("help", "Help (Esc closes this)", width: :fixed(78), gap: 1, () => {
    ui.row(gap: 2, () => {
      section("Clues", patterns)
      ui.column(gap: 1, () => {
        section("Keys", keys)
        section("Signs", marks)
      })
    })

    ui.text(remarks)
    is_dismissed = ui.is_pressed(:escape) or ui.is_pressed(:function(1))
    if ui.is_pressed(:char('q'), mods: :ctrl) { ui.quit() }
  })

  is_dismissed
}

fn section(title: Str, lines: [Text]) {
  ui.column(() => {
    ui.label(title, style: Style { bold: true })
    for line in lines { ui.label(line) }
  })
}

// What the grid says, and how it fits on the screen.
import extra/term_ui as ui
import ./english
import ./key_codes { enter, tab, to_top, up }
import ./model { Idea }
import ./puzzle { Arrangement, Clue }
import ./samples
import ./sessions { frame_after, read_after, read_lines, screen_after }

fn sign_for(pairing: Clue, answers: [Arrangement]) -> Char {
  if answers.all(answer => model.is_so(pairing, answer)) { return '●' }
  if answers.any(answer => model.is_so(pairing, answer)) { '·' } else { '×' }
}

// What it says

test "the grid shows what's known by the caret's line" {
  at_end = screen_after(samples.finished, "")
  expect at_end.contains("Known by line 12: 96 of 96")
  expect at_end.contains("Ann     │× ● × ×│● × × ×│× × × ●")
  expect at_end.contains("pilot   │● × × ×│× × ● ×")

  at_first_clue = screen_after(samples.finished, up.repeat(7))
  expect at_first_clue.contains("Known by line 5: 7 of 96")
  expect at_first_clue.contains("Ann     │· · · ·│● × × ×│· · · ·")
  expect at_first_clue.contains("Settles 7 squares. Ann owns the cat.")
  expect screen_after(samples.finished, to_top).contains("Known by line 1: 0 of 96")
}

test "only the squares that the caret's line settles are highlighted" {
  frame = frame_after(samples.lists, "Ann owns the cat{enter}Bob is not the pilot")
  expect ui.highlighted_text(frame).count("×") == 1 and not ui.highlighted_text(frame).contains("●")
  expect frame.text().contains("Settles 1 square. Bob is not the")
}

test "what's known above a conflict is still shown" {
  expect screen_after(samples.finished, "Ann is the pilot")
    .contains("Nothing fits the clues up to line 12")
  expect screen_after(samples.finished, "Ann is the pilot{up}").contains("96 of 96")
  expect screen_after(samples.finished, "Ann is the pilot{enter}Bob owns the dog")
    .contains("The clues above already conflict.")
}

test "a hidden order adds a square for each thing and position" {
  for at, known in [150, 158, 202, 250] {
    shown = screen_after(samples.hidden_harbor(), up.repeat(4 - at))
    expect shown.contains("Known by line {17 + at}: {known} of 250 squares")
  }

  expect screen_after("{samples.harbor()}Order: listed", "").contains("150 of 150 squares")
  expect screen_after(samples.hidden_lists, "The red house is left of the green house.")
    .contains(": 2 of 160")
  expect screen_after(samples.hidden_lists, "The green house is the first house.")
    .contains(": 7 of 160")
}

test "each square of the grid says what the model knows by the caret's line" (
  ideas: List<Idea?>,
  seed: u32,
  caret_choice: u8,
) {
  row = each(model.rows)
  size = row.house_count
  made_up = model.clues_from(row, ideas.first_items(12), seed, false) + [none]
  clues = model.head_start(row, seed) + made_up
  lines_up = caret_choice % made_up.size
  caret = clues.size - 1 - lines_up
  before = model.answers(row, clues[..caret])
  after = before.filter(answer => model.fits(clues[caret..caret + 1], answer))

  squares = read_lines(english.write_out(row, clues, seed), lines_up).squares(size)
  expect Set.of(squares.map(square => (square.pairing.subject, square.pairing.object))).size
    == size * size * (if row.order is :hidden { 10 } else { 6 })
  for square in squares {
    expect square.sign == sign_for(square.pairing, after)
    expect square.is_highlighted == (square.sign != sign_for(square.pairing, before))
  }
}

// How it fits

test "a puzzle of five fits a standard screen, and Tab shows its whole grid" {
  both = screen_after(samples.five, "")
  expect both.contains("Evangel…│· · · · ·│· · · · ·│· · · · ·") and both.count("Evangel") == 4
  expect both.contains("Another answer")

  grid = screen_after(samples.five, tab)
  expect grid.count("·") == 150 and not grid.contains("Another answer")
}

test "the last heading keeps its wide letters at the edge of the screen" {
  text = samples.five.replace("teacher, vet", "A, A医")
  expect read_after(text, "").headings()[13..] == ["A", "A医"]
}

test "the positions get columns of their own once the screen is wide enough" {
  wide = read_after(samples.zebra(), "", (115, 40))
  headings = wide.headings()
  expect headings.size == 20 and headings[..5] == ["1st", "2nd", "3rd", "4th", "5th"]

  narrow = read_after(samples.zebra(), "", (114, 40))
  expect narrow.headings() == headings[5..]
  expect wide.text.contains("250 of 250 squares") and narrow.text.contains("250 of 250 squares")
}

test "at 80 by 24, Tab brings every square of a hidden puzzle into view" (
  ideas: List<Idea?>,
  seed: u32,
) {
  row = each(model.hidden_four, model.hidden_five)
  clues = model.clues_from(row, ideas.first_items(12), seed, false)
  text = english.write_out(row, clues, seed).join("\n")
  grid = read_after(text, tab).squares(row.house_count)
  positions = read_after(text, tab.repeat(2)).position_squares(row.house_count)

  // These are compared with the model above.
  all = read_lines(text.lines().map(line => copy line), 0).squares(row.house_count)
  expect all.size == 10 * row.house_count * row.house_count
  expect Set.of(grid + positions) == Set.of(all)
}

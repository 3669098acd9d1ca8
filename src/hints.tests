import ./draft
import ./model { Idea }
import ./samples

test "the hints start with what one clue gives, and build on each other" {
  clues = draft.parse(samples.finished).clues()
  hints = suggest(model.listed_four, clues, model.answers(model.listed_four, clues)[0])
  expect hints[0].fact == clues[4] and deduce.lines_of(hints[0].from_clues) == [4]
  expect hints.any(hint => not deduce.lines_of(hint.from_hints).is_empty())
}

test "each hint is news, follows from what it cites, and leads to the answer" (
  ideas: List<Idea?>,
  seed: u32,
) {
  // The model has 120 times as much to try in a hidden row of five.
  set_time_limit(120s)
  row = each(model.rows)
  clues = model.finished(row, ideas.first_items(20), seed)
  answer = model.intended(row, seed)
  var given = List<Clue?>()
  for hint in suggest(row, clues, answer) {
    denial: List<Clue?> = [hint.fact.opposite()]
    expect not model.has_answer(row, denial + hint.from_hints + hint.from_clues)
    expect model.has_answer(row, denial + given)
    given.push(hint.fact)
  }

  expect model.answers(row, given, limit: 2) == [answer]
}

import ./draft
import ./model { Idea }
import ./samples

test "the hints start with what one clue gives, and build on each other" {
  clues = draft.parse(samples.finished).clues()
  hints = suggest(4, clues, model.answers(4, clues)[0])
  expect hints[0].fact == clues[4] and deduce.lines_of(hints[0].from_clues) == [4]
  expect hints.any(hint => not deduce.lines_of(hint.from_hints).is_empty())
}

test "each hint is news, follows from what it cites, and leads to the answer" (
  ideas: List<Idea?>,
  seed: u32,
) {
  size: HouseCount = each(4, 5)
  clues = model.finished(size, ideas.first_items(20), seed)
  answer = model.intended(size, seed)
  var given = List<Clue?>()
  for hint in suggest(size, clues, answer) {
    denial: List<Clue?> = [hint.fact.opposite()]
    expect not model.has_answer(size, denial + hint.from_hints + hint.from_clues)
    expect model.has_answer(size, denial + given)
    given.push(hint.fact)
  }

  expect model.answers(size, given, limit: 2) == [answer]
}

import ./draft
import ./model { Idea }
import ./samples

test "the hints start with what one clue gives, and build on each other" {
  clues = draft.parse(samples.finished).clues()
  hints = suggest(4, clues, model.answers(clues)[0])
  expect hints[0].fact == clues[4] and deduce.lines_of(hints[0].from_clues) == [4]
  expect hints.any(hint => not deduce.lines_of(hint.from_hints).is_empty())
}

test "each hint is news, follows from what it cites, and leads to the answer" (
  ideas: List<Idea?>,
  seed: u16,
) {
  // More clues are added until the puzzle is finished.
  var clues = model.clues_from(ideas.first_items(20), seed, false)
  while deduce.answers(4, clues) is :several(first, second) {
    clues.push(
      puzzle.pairings(4)
        .first_where(fact => model.is_so(fact, first) and not model.is_so(fact, second))
    )
  }

  [answer] = model.answers(clues) else panic("it isn't finished")
  var left = model.answers([])
  for hint in suggest(4, clues, answer) {
    expect model.answers(hint.from_hints + hint.from_clues)
      .all(other => model.is_so(hint.fact, other))
    expect left.any(other => not model.is_so(hint.fact, other))
    left.retain(other => model.is_so(hint.fact, other))
  }

  expect left == [answer]
}

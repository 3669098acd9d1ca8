import ./model { Idea }

test "it counts answers as trying them all does" (
  ideas: List<Idea?>,
  seed: u16,
  allows_lies: Bool,
) {
  clues = model.clues_from(ideas, seed, allows_lies)
  all = model.answers(clues)
  match answers(4, clues) {
    :no_answer => expect all.is_empty()
    :one(answer) => expect all == [answer]
    :several(first, second) => expect first != second and all.has(first) and all.has(second)
  }
}

test "a clue is redundant just when it rules nothing out" (ideas: List<Idea?>, seed: u16) {
  clues = model.clues_from(ideas.first_items(12), seed, false)
  count = model.answers(clues).size
  for line in lines_of(clues) {
    others = clues[..line] + clues[line + 1..]
    expect is_redundant(4, clues, line) == (model.answers(others).size == count)
  }
}

test "a conflict has no answer, and needs each of its clues" (ideas: List<Idea?>, seed: u16) {
  clues = model.clues_from(ideas, seed, true)
  if answers(4, clues) is not :no_answer { return }

  kept = conflict(4, clues)
  expect model.answers(kept).is_empty()
  for line in lines_of(kept) {
    expect not model.answers(kept[..line] + kept[line + 1..]).is_empty()
  }
}

fn lives_in(person: puzzle.Place, house: puzzle.Place) -> Clue {
  Clue(Kind.person.thing(person), :same_house, Kind.house.thing(house))
}

test "of two conflicts, the one that ends first is kept" {
  clues: List<Clue?> = [lives_in(0, 0), lives_in(1, 1), none, lives_in(2, 1), lives_in(3, 0)]
  expect lines_of(conflict(5, clues)) == [1, 3]
}

test "a fact's reasons are the earliest clues that show it" {
  clues: List<Clue?> = [lives_in(0, 0), lives_in(1, 1), lives_in(2, 2), lives_in(1, 1)]
  expect reasons(4, clues, lives_in(3, 3)).map(lines_of) == [0, 1, 2]
  expect reasons(5, clues, lives_in(3, 3)) is none
}

test "a fact is known just when every answer agrees on it" (ideas: List<Idea?>, seed: u16) {
  clues = model.clues_from(ideas, seed, false)
  all = model.answers(clues)
  facts = known_facts(4, clues) else panic("true clues have an answer")
  for pairing in puzzle.pairings(4) {
    expect facts.has(pairing) == all.all(answer => model.is_so(pairing, answer))
    expect facts.has(pairing.opposite()) == not all.any(answer => model.is_so(pairing, answer))
  }
}

test "each two things of different kinds are paired once" {
  pairs =
    puzzle.pairings(5).map(clue => (min(clue.subject, clue.object), max(clue.subject, clue.object)))
  expect pairs.size == 150 and Set.of(pairs).size == 150
  expect pairs.all(((a, b)) => a / 5 != b / 5)
}

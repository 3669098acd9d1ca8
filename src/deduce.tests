import ./model { Idea }

test "it counts answers as trying them all does" (
  ideas: List<Idea?>,
  seed: u32,
  allows_lies: Bool,
) {
  row = each(model.rows)
  clues = model.head_start(row, seed) + model.clues_from(row, ideas, seed, allows_lies)
  all = model.answers(row, clues)
  match answers(row, clues) {
    :no_answer => expect all.is_empty()
    :one(answer) => expect all == [answer]
    :several(first, second) => expect first != second and all.has(first) and all.has(second)
  }
}

test "a clue is redundant just when it rules nothing out" (ideas: List<Idea?>, seed: u32) {
  row = each(model.rows)
  clues = model.head_start(row, seed) + model.clues_from(row, ideas.first_items(12), seed, false)
  count = model.answers(row, clues).size
  for line in lines_of(clues) {
    others = clues[..line] + clues[line + 1..]
    expect is_redundant(row, clues, line)
      == (model.answers(row, others, limit: count + 1).size == count)
  }
}

test "without its spares, a puzzle has the same answers and needs each clue" (
  ideas: List<Idea?>,
  seed: u32,
) {
  row = each(model.rows)
  clues = model.head_start(row, seed) + model.clues_from(row, ideas.first_items(12), seed, false)
  all = model.answers(row, clues)
  kept = without_spares(row, clues)
  expect model.answers(row, kept, limit: all.size + 1) == all
  for line in lines_of(kept) {
    expect kept[line] == clues[line]
    expect model.answers(row, kept[..line] + kept[line + 1..], limit: all.size + 1).size > all.size
  }
}

test "a conflict has no answer, and needs each of its clues" (ideas: List<Idea?>, seed: u32) {
  row = each(model.rows)
  clues = model.clues_from(row, ideas, seed, true)
  if answers(row, clues) is not :no_answer { return }

  kept = conflict(row, clues)
  expect not model.has_answer(row, kept)
  for line in lines_of(kept) {
    expect model.has_answer(row, kept[..line] + kept[line + 1..])
  }
}

fn lives_in(person: puzzle.Place, house: puzzle.Place) -> Clue {
  Clue(Kind.person.thing(person), :same_house, Kind.house.thing(house))
}

test "of two conflicts, the one that ends first is kept" {
  clues: List<Clue?> = [lives_in(0, 0), lives_in(1, 1), none, lives_in(2, 1), lives_in(3, 0)]
  expect lines_of(conflict(model.listed_five, clues)) == [1, 3]
}

test "of clues that are only redundant because of each other, the earliest are kept" {
  copies: List<Clue?> = [lives_in(0, 0), none, lives_in(1, 1), lives_in(0, 0), lives_in(0, 0)]
  expect lines_of(without_spares(model.listed_four, copies)) == [0, 2]

  // Any three of these give the fourth.
  everyone: List<Clue?> = [lives_in(0, 0), lives_in(1, 1), lives_in(2, 2), lives_in(3, 3)]
  expect lines_of(without_spares(model.listed_four, everyone)) == [0, 1, 2]
}

test "a fact's reasons are the earliest clues that show it" {
  clues: List<Clue?> = [lives_in(0, 0), lives_in(1, 1), lives_in(2, 2), lives_in(1, 1)]
  expect reasons(model.listed_four, clues, lives_in(3, 3)).map(lines_of) == [0, 1, 2]
  expect reasons(model.listed_five, clues, lives_in(3, 3)) is none
}

test "a fact is known just when every answer agrees on it" (ideas: List<Idea?>, seed: u32) {
  row = each(model.rows)
  clues = model.head_start(row, seed) + model.clues_from(row, ideas, seed, false)
  all = model.answers(row, clues)
  facts = known_facts(row, clues) else panic("true clues have an answer")
  for pairing in puzzle.pairings(row) {
    expect facts.has(pairing) == all.all(answer => model.is_so(pairing, answer))
    expect facts.has(pairing.opposite()) == not all.any(answer => model.is_so(pairing, answer))
  }
}

test "each two things of different kinds are paired once" {
  (row, count) = each(
    (model.listed_four, 96),
    (model.listed_five, 150),
    (model.hidden_four, 160),
    (model.hidden_five, 250),
  )
  pairs = puzzle.pairings(row)
    .map(clue => (min(clue.subject, clue.object), max(clue.subject, clue.object)))
  expect pairs.size == count and Set.of(pairs).size == count
  expect pairs.all(((a, b)) => a / 5 != b / 5)
}

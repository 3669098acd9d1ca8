// The questions that a designer asks about her clues. Each comes down to asking the solver whether
// some list of clues has an answer.
import ./puzzle { Arrangement, Clue, Kind, Row, is_answer, is_true, thing_count }
import ./solver

pub type Answers = no_answer | one(Arrangement) | several(Arrangement, Arrangement)

pub spec fn has_answer(row: Row, clues: [Clue?]) -> Bool {
  any arrangement: Arrangement { is_answer(row, clues, arrangement) }
}

pub spec fn is_only_answer(row: Row, clues: [Clue?], answer: Arrangement) -> Bool {
  is_answer(row, clues, answer) and every other: Arrangement {
    if is_answer(row, clues, other) { other == answer }
  }
}

pub spec fn is_implied(row: Row, clues: [Clue?], fact: Clue) -> Bool {
  every arrangement: Arrangement {
    if is_answer(row, clues, arrangement) { is_true(fact, arrangement) }
  }
}

// Without any one of the clues, the fact wouldn't follow.
pub spec fn needs_each(row: Row, clues: [Clue?], fact: Clue) -> Bool {
  every line in 0..clues.size {
    if clues[line] is not none { not is_implied(row, clues.with_item_at(line, none), fact) }
  }
}

// Removing the line leaves the same answers.
pub spec fn adds_nothing(row: Row, clues: [Clue?], line: Int) -> Bool {
  0 <= line < clues.size and every arrangement: Arrangement {
    is_answer(row, clues.with_item_at(line, none), arrangement)
      == is_answer(row, clues, arrangement)
  }
}

spec fn has_same_answers(row: Row, clues: [Clue?], others: [Clue?]) -> Bool {
  every arrangement: Arrangement {
    is_answer(row, clues, arrangement) == is_answer(row, others, arrangement)
  }
}

// `some_clues` is `clues` with some lines blanked out.
pub spec fn is_part_of(some_clues: [Clue?], clues: [Clue?]) -> Bool {
  some_clues.size == clues.size
    and every line in 0..clues.size { some_clues[line] is none or some_clues[line] == clues[line] }
}

// `kept` is `clues` with some lines blanked out, each of which adds nothing to the rest of `clues`.
pub spec fn only_lacks_spares(row: Row, kept: [Clue?], clues: [Clue?]) -> Bool {
  is_part_of(kept, clues)
    and every line in 0..clues.size { kept[line] == clues[line] or adds_nothing(row, clues, line) }
}

// Removing any one of the clues changes the answers.
pub spec fn needs_all(row: Row, clues: [Clue?]) -> Bool {
  every line in 0..clues.size { clues[line] is none or not adds_nothing(row, clues, line) }
}

pub fn answers(row: Row, clues: [Clue?]) -> Answers {
  claim match result {
    :no_answer => not has_answer(row, clues)
    :one(answer) => is_only_answer(row, clues, answer)
    :several(first, second) =>
      first != second and is_answer(row, clues, first) and is_answer(row, clues, second)
  }

  first = solver.find(row, clues) else return :no_answer

  // Any other answer has some thing in another house.
  for thing in 0..thing_count {
    stays = Clue(thing, :same_house, Kind.position.thing(first.places[thing]))
    if counterexample(row, clues, stays) is some(second) { return :several(first, second) }
  }

  :one(first)
}

// Returns an answer in which the fact is false.
fn counterexample(row: Row, clues: [Clue?], fact: Clue) -> Arrangement? {
  claim if result is some(found) { is_answer(row, clues, found) and not is_true(fact, found) }

  claim if result is none { is_implied(row, clues, fact) }

  solver.find(row, supposing_not(clues, fact))
}

fn supposing_not(clues: [Clue?], fact: Clue) -> List<Clue?> {
  claim result == clues + [some(fact.opposite())]

  var all = copy clues
  all.push(fact.opposite())
  all
}

pub fn follows(row: Row, clues: [Clue?], fact: Clue) -> Bool {
  claim result == is_implied(row, clues, fact)

  counterexample(row, clues, fact) is none
}

// Returns each pairing that's true in every answer, and the opposite of each that's true in none.
pub fn known_facts(row: Row, clues: [Clue?]) -> List<Clue>? {
  claim (result is not none) == has_answer(row, clues)
  claim if result is some(facts) {
    every fact in facts { is_implied(row, clues, fact) }
  }

  claim if result is some(facts) {
    every pairing in puzzle.pairings(row) {
      (if is_implied(row, clues, pairing) { facts.has(pairing) })
        and (if is_implied(row, clues, pairing.opposite()) { facts.has(pairing.opposite()) })
    }
  }

  example = try solver.find(row, clues)
  var facts = List<Clue>()
  for pairing in puzzle.pairings(row) {
    fact = if solver.holds(pairing, example) { pairing } else { pairing.opposite() }
    if follows(row, clues, fact) { facts.push(fact) }
  }

  facts
}

pub fn without_line(clues: [Clue?], line: Size) -> List<Clue?> {
  require line < clues.size
  claim result == clues.with_item_at(line, none)

  var others = copy clues
  others[line] = none
  others
}

pub fn is_redundant(row: Row, clues: [Clue?], line: Size) -> Bool {
  require line < clues.size
  claim result == (clues[line] is not none and adds_nothing(row, clues, line))

  clues[line] is some(clue) and follows(row, without_line(clues, line), clue)
}

// Blanks out the redundant clues. They may only be redundant because of each other, so they go one
// at a time, keeping earlier ones where there's a choice.
pub fn without_spares(row: Row, clues: [Clue?]) -> List<Clue?> {
  claim terminates
  claim has_same_answers(row, result, clues)
  claim only_lacks_spares(row, result, clues) and needs_all(row, result)

  var kept = copy clues
  for line in reverse 0..clues.size {
    if is_redundant(row, kept, line) { kept[line] = none }
  }

  kept
}

// Blanks out every clue that a conflict doesn't need. Of several conflicts, this keeps the one that
// ends first.
pub fn conflict(row: Row, clues: [Clue?]) -> List<Clue?> {
  proved require not has_answer(row, clues)
  claim is_part_of(result, clues) and not has_answer(row, result)
  claim every line in 0..result.size {
    if result[line] is not none { has_answer(row, result.with_item_at(line, none)) }
  }

  // There's no conflict among the clues above any line that's kept.
  claim every line in 0..result.size {
    if result[line] is not none { has_answer(row, clues[..line]) }
  }

  var kept = copy clues
  for line in reverse 0..clues.size {
    // One pass is enough, since a clue that was needed is still needed after others have gone.
    invariant every done in line..kept.size {
      if kept[done] is not none { has_answer(row, kept.with_item_at(done, none)) }
    }

    if kept[line] is none { continue }
    fewer = without_line(kept, line)
    if solver.find(row, fewer) is none { kept = fewer }
  }

  kept
}

// Blanks out every clue that isn't needed to show the fact, keeping earlier ones where there's a
// choice. Returns none if the fact doesn't follow.
pub fn reasons(row: Row, clues: [Clue?], fact: Clue) -> List<Clue?>? {
  claim (result is not none) == is_implied(row, clues, fact)
  claim if result is some(kept) { is_part_of(kept, clues) and is_implied(row, kept, fact) }

  // Clues that conflict imply anything, and no caller asks about those.
  claim if result is some(kept) and has_answer(row, clues) { needs_each(row, kept, fact) }

  if not follows(row, clues, fact) { return none }
  kept = conflict(row, supposing_not(clues, fact))
  copy kept[..clues.size]
}

// The lines that have a clue, in order.
pub fn lines_of(clues: [Clue?]) -> List<Size> {
  claim result.size == clues.count(clue => clue is not none)
  claim every at in 1..result.size { result[at - 1] < result[at] }
  claim every line in result { line < clues.size and clues[line] is not none }
  claim every line in 0..clues.size {
    if clues[line] is not none { result.has(line) }
  }

  var lines = List<Size>()
  for line, clue in clues {
    if clue is not none { lines.push(line) }
  }

  lines
}

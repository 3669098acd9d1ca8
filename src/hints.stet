// Suggests an order in which to give away a finished puzzle's answer.
import ./deduce { is_implied, is_part_of }
import ./puzzle { Arrangement, Clue, HouseCount, is_true }
import ./solver

// The two lists are the earlier hints' facts and the puzzle's clues, each with those that this hint
// doesn't need blanked out.
pub data Hint { fact: Clue, from_hints: List<Clue?>, from_clues: List<Clue?> }

spec fn is_sound(hint: Hint, house_count: Int, earlier: [Clue?], clues: [Clue?]) -> Bool {
  is_part_of(hint.from_hints, earlier)
    and is_part_of(hint.from_clues, clues)
    and is_implied(house_count, hint.from_hints + hint.from_clues, hint.fact)
}

// Each hint is a match that the earlier ones don't give away. They stop when the rest of the answer
// follows from them by elimination.
pub fn suggest(house_count: HouseCount, clues: [Clue?], answer: Arrangement) -> List<Hint> {
  claim every at, hint in result {
    is_true(hint.fact, answer)
      and is_sound(hint, house_count, result[..at].map(earlier => some(earlier.fact)), clues)
  }

  matches = puzzle.pairings(house_count).filter(pairing => solver.holds(pairing, answer))
  var hints = List<Hint>()
  while easiest(house_count, matches, hints.map(earlier => some(earlier.fact)), clues)
      is some(hint) {
    hints.push(hint)
  }

  hints
}

// Picks the new fact that takes the fewest clues, and then the fewest earlier hints.
fn easiest(house_count: HouseCount, facts: [Clue], earlier: [Clue?], clues: [Clue?]) -> Hint? {
  claim if result is some(hint) {
    facts.has(hint.fact) and is_sound(hint, house_count, earlier, clues)
  }

  facts
    .filter_map(fact => hint_for(house_count, fact, earlier, clues))
    .min_by(hint => (deduce.lines_of(hint.from_clues).size, deduce.lines_of(hint.from_hints).size))
}

fn hint_for(house_count: HouseCount, fact: Clue, earlier: [Clue?], clues: [Clue?]) -> Hint? {
  claim if result is some(hint) {
    hint.fact == fact and is_sound(hint, house_count, earlier, clues)
  }

  if deduce.follows(house_count, earlier, fact) { return none }

  // The hints come first, so that they're used in place of the clues that led to them.
  kept = try deduce.reasons(house_count, earlier + clues, fact)
  Hint { fact, from_hints: copy kept[..earlier.size], from_clues: copy kept[earlier.size..] }
}

// Suggests an order in which to give away a finished puzzle's answer.
import ./deduce { is_implied, is_only_answer, is_part_of, needs_each }
import ./puzzle { Arrangement, Clue, Row, is_true }
import ./solver

// The two lists are the earlier hints' facts and the puzzle's clues, each with those that this hint
// doesn't need blanked out.
pub data Hint { fact: Clue, from_hints: List<Clue?>, from_clues: List<Clue?> }

// The hint is news, it follows from what it cites, and none of that can be left out.
spec fn is_sound(hint: Hint, row: Row, earlier: [Clue?], clues: [Clue?]) -> Bool {
  is_part_of(hint.from_hints, earlier)
    and is_part_of(hint.from_clues, clues)
    and not is_implied(row, earlier, hint.fact)
    and is_implied(row, hint.from_hints + hint.from_clues, hint.fact)
    and needs_each(row, hint.from_hints + hint.from_clues, hint.fact)
}

fn cited(lines: [Clue?]) -> Size { lines.count(line => line is not none) }

spec fn is_as_easy(hint: Hint, other: Hint) -> Bool {
  cited(hint.from_clues) < cited(other.from_clues)
    or cited(hint.from_clues) == cited(other.from_clues)
      and cited(hint.from_hints) <= cited(other.from_hints)
}

// Each hint is a match that the earlier ones don't give away.
pub fn suggest(row: Row, clues: [Clue?], answer: Arrangement) -> List<Hint> {
  proved require is_only_answer(row, clues, answer)
  claim terminates
  claim every at, hint in result {
    is_true(hint.fact, answer)
      and is_sound(hint, row, result[..at].map(earlier => some(earlier.fact)), clues)
  }

  // The rest follows by elimination: the hints leave one answer, without the help of any clue.
  claim is_only_answer(row, result.map(hint => some(hint.fact)), answer)

  matches = matches_in(row, answer)
  var hints = List<Hint>()
  while easiest(row, matches, hints.map(earlier => some(earlier.fact)), clues) is some(hint) {
    decreases untold(matches, hints)

    // A hint is news, so no match is told twice.
    prove every earlier in hints { earlier.fact != hint.fact }

    // That leaves one fewer to tell.
    proof one_more_told(matches, hints, hint)
    hints.push(hint)
  }

  hints
}

spec fn untold(facts: [Clue], hints: [Hint]) -> Int {
  facts.count(fact => not hints.any(hint => hint.fact == fact))
}

proof fn one_more_told(facts: [Clue], hints: [Hint], hint: Hint) {
  require every earlier in hints { earlier.fact != hint.fact }
  claim untold(facts, hints + [hint]) <= untold(facts, hints)
  claim if facts.has(hint.fact) { untold(facts, hints + [hint]) < untold(facts, hints) }

  if facts.size > 0 { one_more_told(facts[..facts.size - 1], hints, hint) }
}

// The pairings that are true of the answer. No other arrangement has them all.
fn matches_in(row: Row, answer: Arrangement) -> List<Clue> {
  proved require puzzle.is_proper(row, answer)
  claim every fact in result { is_true(fact, answer) }
  claim every other: Arrangement {
    if puzzle.is_proper(row, other) and every fact in result { is_true(fact, other) } {
      other == answer
    }
  }

  all = puzzle.pairings(row)
  matches = all.filter(pairing => solver.holds(pairing, answer))
  spec fixed_kind = if row.order is :listed { puzzle.Kind.house } else { puzzle.Kind.position }
  prove every thing: puzzle.Thing {
    if puzzle.is_listed(row.house_count, thing)
        and puzzle.kind_of(thing) != fixed_kind
        and puzzle.kind_of(thing) is not :position {
      matches.has(Clue(thing, :same_house, fixed_kind.thing(answer.places[thing])))
    }
  }

  prove every other: Arrangement {
    if puzzle.is_proper(row, other) and every fact in matches { is_true(fact, other) } {
      every thing in 0..puzzle.thing_count { other.places[thing] == answer.places[thing] }
    }
  }

  matches
}

// Picks the new fact that takes the fewest clues, and then the fewest earlier hints.
fn easiest(row: Row, facts: [Clue], earlier: [Clue?], clues: [Clue?]) -> Hint? {
  proved require deduce.has_answer(row, earlier + clues)
  proved require every fact in facts { is_implied(row, clues, fact) }
  claim if result is some(hint) {
    facts.has(hint.fact) and is_sound(hint, row, earlier, clues)
  } else {
    every fact in facts { is_implied(row, earlier, fact) }
  }

  claim every fact in facts {
    if result is some(hint) and hint_for(row, fact, earlier, clues) returns some(other) {
      is_as_easy(hint, other)
    }
  }

  candidates = facts.filter_map(fact => hint_for(row, fact, earlier, clues))
  prove every hint in candidates { facts.has(hint.fact) }
  prove every fact in facts {
    if hint_for(row, fact, earlier, clues) returns some(other) { candidates.has(other) }
  }

  least_effort(candidates)
}

fn least_effort(hints: [Hint]) -> Hint? {
  claim if result is some(best) {
    hints.has(best) and every other in hints { is_as_easy(best, other) }
  } else {
    hints.is_empty()
  }

  hints.min_by(hint => (cited(hint.from_clues), cited(hint.from_hints)))
}

fn hint_for(row: Row, fact: Clue, earlier: [Clue?], clues: [Clue?]) -> Hint? {
  proved require deduce.has_answer(row, earlier + clues)
  proved require is_implied(row, clues, fact)
  claim if result is some(hint) {
    hint.fact == fact and is_sound(hint, row, earlier, clues)
  } else {
    is_implied(row, earlier, fact)
  }

  if deduce.follows(row, earlier, fact) { return none }

  // The hints come first, so that they're used in place of the clues that led to them.
  kept = try deduce.reasons(row, earlier + clues, fact)
  Hint { fact, from_hints: copy kept[..earlier.size], from_clues: copy kept[earlier.size..] }
}

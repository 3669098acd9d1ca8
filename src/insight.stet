// What's known by the caret's line, and what that line adds.
import ./deduce
import ./puzzle { Clue }
import ./review { Review }

pub data Insight {
  // The pairings that the clues so far confirm, and the opposites of those that they rule out. This
  // is none if the lists aren't right, or if those clues conflict.
  known: List<Clue>? = none,
  // The known facts that the lines above didn't give.
  gained: List<Clue> = [],
  // For a redundant clue, the lines that it follows from.
  reasons: List<Size> = [],
}

pub fn Insight.knows(self, fact: Clue) -> Bool { @known is some(facts) and facts.has(fact) }

pub fn at_line(reviewed: Review, line: Size) -> Insight {
  claim terminates
  claim if reviewed.draft.cast is some(names) {
    result.known == deduce.known_facts(names.row, reviewed.draft.clues()[..line + 1])
  } else {
    result.known is none
  }

  // What's highlighted is just what's known now, and didn't follow from the lines above.
  claim if reviewed.draft.cast is some(names) and result.known is some(facts) {
    every fact: Clue {
      result.gained.has(fact)
        == (facts.has(fact)
          and not deduce.is_implied(names.row, reviewed.draft.clues()[..line], fact))
    }
  }

  // A dimmed clue follows from the lines that its note names, which don't include its own.
  claim if reviewed.marks.get(line) is some(:redundant)
      and reviewed.draft.cast is some(names)
      and reviewed.draft.clues()[line] is some(clue) {
    not result.reasons.has(line) and every arrangement: puzzle.Arrangement {
      if puzzle.is_proper(names.row, arrangement) and every cited in result.reasons {
        reviewed.draft.lines.get(cited) is some(:clue(reason))
          and puzzle.is_true(reason, arrangement)
      } {
        puzzle.is_true(clue, arrangement)
      }
    }
  }

  names = reviewed.draft.cast else return Insight {}
  clues = reviewed.draft.clues()
  known = deduce.known_facts(names.row, clues[..line + 1])
  clue = clues[line] else return Insight { known }

  var found = Insight { known }
  if known is some(facts) {
    found.gained = facts.filter(fact => not deduce.follows(names.row, clues[..line], fact))
  }

  if reviewed.marks[line] is :redundant {
    kept = deduce.reasons(names.row, deduce.without_line(clues, line), clue)
      else panic("a redundant clue follows from the others")
    found.reasons = deduce.lines_of(kept)
  }

  found
}

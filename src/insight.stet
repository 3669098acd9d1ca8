// What there is to say about the caret's line.
import ./deduce
import ./review { Review }

pub data Insight {
  // For a redundant clue, the lines that it follows from.
  reasons: List<Size> = [],
}

pub fn at_line(reviewed: Review, line: Size) -> Insight {
  names = reviewed.draft.cast else return Insight {}
  clues = reviewed.draft.clues()
  if reviewed.marks[line] is :redundant and clues[line] is some(clue) {
    kept = deduce.reasons(names.house_count, deduce.without_line(clues, line), clue)
      else panic("a redundant clue follows from the others")
    return Insight { reasons: deduce.lines_of(kept) }
  }

  Insight {}
}

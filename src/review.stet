// The verdict on a draft, and the mark beside each of its lines.
import ./deduce { adds_nothing, has_answer, is_only_answer }
import ./draft { Draft }
import ./puzzle { Arrangement, Clue, Row, is_answer }

pub type Verdict =
  | needs_lists
  // This has the clues that conflict, with the other lines blanked out.
  | conflicting(List<Clue?>)
  | too_weak(Arrangement, Arrangement)
  // The clues that were read have one answer, but some line wasn't read.
  | unconfirmed
  | finished(Arrangement)

pub type Mark = unmarked | unrecognized | redundant | conflicting

spec fn is_all_read(lines: [draft.Line]) -> Bool {
  every line in lines { line is not :unrecognized(_) }
}

// What a verdict tells the designer. Only one kind can be right for a draft.
spec fn is_right(verdict: Verdict, row: Row, clues: [Clue?], is_read: Bool) -> Bool {
  match verdict {
    :needs_lists => false
    :conflicting(culprits) => deduce.is_part_of(culprits, clues)
      and not has_answer(row, culprits)
      and every line in 0..culprits.size {
        if culprits[line] is not none {
          has_answer(row, culprits.with_item_at(line, none)) and has_answer(row, clues[..line])
        }
      }
    :too_weak(first, second) =>
      first != second and is_answer(row, clues, first) and is_answer(row, clues, second)
    :unconfirmed => not is_read and any answer: Arrangement { is_only_answer(row, clues, answer) }
    :finished(answer) => is_read and is_only_answer(row, clues, answer)
  }
}

pub fn verdict_on(read: Draft) -> Verdict {
  claim if read.cast is some(names) {
    is_right(result, names.row, read.clues(), is_all_read(read.lines))
  } else {
    result is :needs_lists
  }

  // Nobody who solves a finished puzzle finds its answer at odds with one of its lines.
  claim if result is :finished(answer) {
    every line in read.lines {
      line is not :unrecognized(_) and if line is :clue(clue) { puzzle.is_true(clue, answer) }
    }
  }

  names = read.cast else return :needs_lists
  clues = read.clues()
  match deduce.answers(names.row, clues) {
    :no_answer => :conflicting(deduce.conflict(names.row, clues))
    :several(first, second) => :too_weak(first, second)
    :one(_) if read.lines.any(line => line is :unrecognized(_)) => :unconfirmed
    :one(answer) => :finished(answer)
  }
}

fn mark_of(read: Draft, verdict: Verdict, line: Size) -> Mark {
  require line < read.lines.size
  claim (result is :unrecognized) == (read.lines[line] is :unrecognized(_))
  claim (result is :conflicting)
    == (read.lines[line] is :clue(_)
      and verdict is :conflicting(culprits)
      and culprits.get(line) is some(some(_)))
  claim (result is :redundant)
    == (read.lines[line] is :clue(_)
      and verdict is not :conflicting(_)
      and read.cast is some(names)
      and adds_nothing(names.row, read.clues(), line))

  if read.lines[line] is :unrecognized(_) { return :unrecognized }
  if read.lines[line] is not :clue(_) { return :unmarked }
  if verdict is :conflicting(culprits) {
    return if culprits.get(line) is some(some(_)) { :conflicting } else { :unmarked }
  }

  names = read.cast else return :unmarked
  if deduce.is_redundant(names.row, read.clues(), line) { :redundant } else { :unmarked }
}

pub type Review {
  pub readonly draft: Draft,
  pub readonly verdict: Verdict,
  pub readonly marks: List<Mark>,
}
  claim @verdict == verdict_on(@draft)
  claim @marks.size == @draft.lines.size
  claim every line in 0..@marks.size { @marks[line] == mark_of(@draft, @verdict, line) }

pub fn Review.new(take read: Draft) -> Review {
  claim result.draft == read
  claim terminates

  verdict = verdict_on(read)
  var marks = List<Mark>()
  for line in 0..read.lines.size { marks.push(mark_of(read, verdict, line)) }
  Review { draft: read, verdict, marks }
}

pub fn Review.lines_marked(self, mark: Mark) -> List<Size> {
  claim every line in result { line < @marks.size and @marks[line] == mark }
  claim every line, found in @marks {
    if found == mark { result.has(line) }
  }

  var lines = List<Size>()
  for line, found in @marks {
    if found == mark { lines.push(line) }
  }

  lines
}

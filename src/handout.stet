// Writes a finished puzzle out for its solvers: the clues, then the hints, and last the answer.
import unicode
import ./app { App }
import ./cast { Cast }
import ./deduce
import ./draft
import ./hints { Hint }
import ./puzzle { Arrangement, Clue, Kind }
import ./wording { numbered }

// The count is of the designer's clues that the text doesn't have.
pub data Handout { text: Text, left_out_count: Size }

pub fn of(state: App) -> Handout? {
  claim (result is not none) == (state.review.verdict is :finished(_))

  // The table that's written is of the puzzle's one answer.
  claim before answer_table(names, answer) {
    deduce.is_only_answer(names.row, state.review.draft.clues(), answer)
  }

  // Solvers get enough clues to find that answer, and no more. The hints come from just those.
  claim before clue_list(_, printed) {
    state.review.draft.cast is some(names)
      and state.review.verdict is :finished(answer)
      and deduce.is_only_answer(names.row, printed, answer)
      and deduce.needs_all(names.row, printed)
      and hints.suggest(_, printed, _) returned _
  }

  // Each is the designer's own, and she only loses clues that add nothing, which are dimmed.
  claim before clue_list(_, printed) {
    state.review.draft.cast is some(names)
      and deduce.only_lacks_spares(names.row, printed, state.review.draft.clues())
  }

  :finished(answer) = state.review.verdict else return none
  names = state.review.draft.cast else panic("a finished puzzle has its lists")
  text = state.editor.text()
  sources = text.split('\n').list()
  written = state.review.draft.clues()
  clues = deduce.without_spares(names.row, written)
  clue_lines = deduce.lines_of(clues)
  steps = hints.suggest(names.row, clues, answer)

  sections: List<Text> = [
    title(state.review.draft, sources),
    introduction(names),
    "CLUES\n{clue_list(sources, clues)}",
    "HINTS\n{hint_list(names, steps, clue_lines, answer)}",
    "ANSWER\n{answer_table(names, answer)}",
  ]
  Handout {
    text: "{sections.join("\n\n")}\n",
    left_out_count: deduce.lines_of(written).size - clue_lines.size,
  }
}

fn title(read: draft.Draft, sources: [Str]) -> Text {
  if read.lines.find(:title) is some(line)
      and sources[line].cut(':').1 is some(rest)
      and not unicode.trim(rest).is_empty() {
    return unicode.trim(rest)
  }

  "Logic puzzle"
}

fn introduction(names: Cast) -> Text {
  about_order = match names.row.order {
    :listed => "which are listed from left to right."
    :hidden => "whose order you must work out.\nThe first house is on the left."
  }

  var text = """
    {if names.row.house_count == 4 { "Four" } else { "Five" }} people live in a row of houses, {about_order}
    Each person has a different house, pet and job. "Left of" and "right of" mean
    at any distance, unless a clue says "directly".
    "Or" means at least one of the two, and perhaps both. With "not", it means neither.

    """
  for kind in puzzle.named_kinds {
    text.add("\n{cast.heading(kind)}: {names.public_list(kind).join(", ")}")
  }

  text
}

fn numbered_list(items: [Text]) -> Text {
  var lines = List<Text>()
  for at, item in items { lines.push("{"{at + 1}".pad_start(2)}. {item}") }
  lines.join("\n")
}

fn clue_list(sources: [Str], clues: [Clue?]) -> Text {
  numbered_list(deduce.lines_of(clues).map(line => copy unicode.trim(sources[line])))
}

fn hint_list(names: Cast, steps: [Hint], clue_lines: [Size], answer: Arrangement) -> Text {
  // The closing sentence is only true of hints that leave one answer.
  proved require deduce.is_only_answer(names.row, steps.map(hint => some(hint.fact)), answer)

  "{numbered_list(steps.map(hint => hint_text(names, hint, clue_lines)))}\nThe rest follows by elimination."
}

fn hint_text(names: Cast, hint: Hint, clue_lines: [Size]) -> Text {
  clue_numbers = numbers_of(hint.from_clues, clue_lines)
  hint_numbers = deduce.lines_of(hint.from_hints)
  with_hints = if hint_numbers.is_empty() { "" } else { ", with {numbered("hint", hint_numbers)}" }
  "From {numbered("clue", clue_numbers)}{with_hints}: {wording.fact(names, hint.fact)}"
}

// Solvers know a clue by its number in the handout, and not by its line in the designer's text.
fn numbers_of(cited: [Clue?], clue_lines: [Size]) -> List<Size> {
  claim every number, line in clue_lines { result.has(number) == (cited[line] is not none) }
  claim every number in result { number < clue_lines.size }

  deduce.lines_of(clue_lines.map(line => cited[line]))
}

fn answer_table(names: Cast, answer: Arrangement) -> Text {
  var rows: List<List<Text>> = [["House", "Person", "Pet", "Job"]]
  for position in Kind.position.things(names.row.house_count) {
    rows.push(
      [Kind.house, :person, :pet, :job].map(
        kind => copy names.name(answer.housemate(position, kind))
      )
    )
  }

  if names.row.order is :hidden {
    for at, edit cells in rows {
      cells.insert(0, if at == 0 { "Position" } else { "{at}" })
    }
  }

  unicode.format_table(rows, rows[0].map(_ => unicode.Align.left)).trim_end()
}

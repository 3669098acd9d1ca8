// The screen as a whole. Each pane has tests of its own.
import ./english
import ./key_codes { backspace, tab, up }
import ./model { Idea }
import ./puzzle { Clue, Row }
import ./samples
import ./screen as reading { Screen }
import ./sessions { frame_after, read_after, read_lines, screen_after }

// The lines of the four lists come before a made-up puzzle's clues.
const list_lines = 4

fn expect_marks(shown: Screen, row: Row, clues: [Clue?], has_conflict: Bool) {
  first_clue = if row.order is :hidden { list_lines + 1 } else { list_lines }
  var culprits = List<Clue?>()
  for at, line in clues {
    mark = shown.mark(first_clue + at)
    if mark == ('!', false) {
      culprits.push(line)
      continue
    }

    adds_nothing = not has_conflict
      and line is some(clue)
      and not model.has_answer(row, [some(clue.opposite())] + clues[..at] + clues[at + 1..])
    expect mark == if adds_nothing { ('~', true) } else { (' ', false) }
  }

  expect if has_conflict { not model.has_answer(row, culprits) } else { culprits.is_empty() }
}

test "the verdict, the marks and the answers on the screen are the model's" (
  ideas: List<Idea?>,
  seed: u32,
  is_completed: Bool,
  has_nonsense: Bool,
  joint_choice: u8,
) {
  row = each(model.rows)
  size = row.house_count
  clues = if is_completed {
    model.finished(row, ideas.first_items(12), seed)
  } else {
    model.clues_from(row, ideas.first_items(12), seed, true)
  }

  var lines = english.write_out(row, clues, seed)
  for edit line in lines[..list_lines] {
    (others, some(last)) = line.cut_last(',') else panic("a list has commas")
    line = "{others}{[",", ", and", " and"][joint_choice % 3]}{last}"
  }

  if has_nonsense { lines.push("Ann likes jam.") }
  shown = read_lines(lines, 0)
  answers = model.answers(row, clues, limit: 2)
  expect shown.verdict().starts_with(match answers.size {
    0 => "Conflict:"
    1 if has_nonsense => "Not finished:"
    1 => "Finished:"
    else => "Too weak:"
  })

  if has_nonsense { expect shown.mark(lines.size - 1) == ('?', false) }
  expect_marks(shown, row, clues, answers.is_empty())

  only = shown.table("The answer", size)?.arrangement()
  expect only == if answers.size == 1 and not has_nonsense { answers.first() } else { none }
  if (shown.table("One answer", size), shown.table("Another answer", size))
      is (some(one), some(other)) {
    expect one.arrangement() != other.arrangement()
    expect model.fits(clues, one.arrangement()) and model.fits(clues, other.arrangement())
    expect one.stars_differences_from(other) and other.stars_differences_from(one)
  } else {
    expect answers.size < 2
  }
}

test "the findings start where the text's side of the screen ends" {
  expect read_after(samples.finished, "").findings_edge() == 42
  expect read_after(samples.finished, "", reading.roomy_size).findings_edge() == 200
}

test "Tab goes through the pages, and only has one for positions while the order is hidden" {
  for tabs, label in ["more grid", "positions", "answers", "more grid"] {
    shown = screen_after(samples.hidden_harbor(), tab.repeat(tabs))
    expect shown.lines()[23].contains(label) and shown.contains("The answer") == (tabs % 3 == 0)
  }

  expect screen_after(samples.five, "{tab}{tab}") == screen_after(samples.five, "")
  expect screen_after("{samples.five}\nOrder: hidden", "{tab}{tab}{backspace}").count("·") == 150
}

test "any text can be drawn at any size" (text: Text, columns: u8, rows: u8) {
  expect frame_after(text, up, (columns, rows)).rows == rows
}

test "a puzzle can be drawn at any size" (columns: u8, rows: u8, is_finished: Bool) {
  expect frame_after(
    if is_finished { samples.finished } else { samples.five },
    up,
    (columns, rows),
  ).rows == rows
}

test "any key that shows more can be pressed at any size" (columns: u8, rows: u8, tabs: u8) {
  expect frame_after(samples.hidden_harbor(), tab.repeat(tabs % 3), (columns, rows)).rows == rows
}

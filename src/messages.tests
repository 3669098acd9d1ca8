// The verdict, and the mark and the note that each kind of line gets.
import extra/tui { Frame, Style }
import ./key_codes { enter, undo, up }
import ./samples
import ./sessions { frame_after, screen_after }

// Returns the style that some text on the screen is drawn in.
fn style_of(frame: Frame, text: Str) -> Style? {
  frame.runs().flat_map(row => row).first_where(run => run.text.contains(text))?.style
}

test "the verdict follows each change" {
  expect screen_after("", "").contains("Not started")
  expect screen_after(samples.lists, "").contains("Too weak")
  expect screen_after(samples.lists, samples.clues.replace("\n", enter)).contains("Finished")
  expect screen_after(samples.finished, "Bob").contains("Not finished: can't read line 12")
  expect screen_after(samples.finished, "Bob{undo}").contains("Finished")
}

test "an unrecognized sentence is marked, and the note says why" {
  screen = screen_after(samples.lists, "Ann likes cats")
  expect screen.contains(" 5 ? Ann likes cats") and screen.contains("fits none of the clue")
  expect screen.contains("Too weak: more than one answer fits; can't read line 5")
}

test "a list that's wrong is marked, and the note says why" {
  (line, note) = each(
    ("Pets: cat, dog", "A list needs four or five names"),
    ("Pets: a, b, c, d, e", "needs as many names as"),
    ("Jobs: a, b, c, d", "An earlier line has this heading"),
  )
  shown = screen_after("{samples.lists.replace("Pets: cat, dog, fish, parrot", "")}{line}", "")
  expect shown.contains(" 5 ? {line}") and shown.contains(note) and shown.contains("Not started")
}

test "a list that could be split at either \"and\" is marked, and the note asks for a comma" {
  line = "Houses: red, green, black and white and blue"
  shown = screen_after("{samples.lists.replace("Houses: red, green, blue, white", "")}{line}", "")
  expect shown.contains(" 5 ? Houses:") and shown.contains("Not started")
  expect shown.contains("a comma before the last name")
}

test "a wrong position or order is marked, and the note says why" {
  (line, note) = each(
    ("Ann lives in the middle house.", "A row of four has no fifth house"),
    ("Ann lives in the fifth house.", "A row of four has no fifth house"),
    ("The red house owns the cat.", "This doesn't start with a listed person"),
    ("Order: random", "The order must be hidden or listed."),
  )
  shown = screen_after(samples.lists, line)
  expect shown.contains(" 5 ? {line}") and shown.contains(note)
}

test "a redundant clue is dimmed, and the note says what it follows from" {
  frame = frame_after(samples.finished, "Ann is not the pilot")
  expect frame.text().contains("12 ~ Ann is not the pilot")
  expect frame.text().contains("follows from lines 5")
  expect style_of(frame, "Ann is not the pilot")?.dim == true
  expect style_of(frame, "Bob is the doctor")?.dim == false
  expect screen_after(samples.lists, "Ann is not Bob").contains("true of every")
}

test "the note names every line that a redundant clue follows from" {
  clues = "Ann owns the cat\nBob is the pilot\nBob owns the dog\nCara owns the fish\n"
  expect screen_after("{samples.lists}{clues}", "Dev owns the parrot", (140, 24))
    .contains("follows from lines 5, 7 and 8.")
}

test "conflicting clues are marked, and the note names the others" {
  screen = screen_after(samples.finished, "Ann is the pilot")
  expect screen.contains("Conflict: nothing fits lines 5, 9 and 12")
  expect screen.contains(" 5 ! Ann owns the cat") and screen.contains("can't be true along with")
  expect screen_after(samples.lists, "Ann is Bob").contains("isn't true of any")
}

test "the note words a position as a clue" {
  clues =
    "Ann lives at one end.\nThe person in the first house owns the cat.\nAnn does not own the cat."
  first = screen_after("{samples.hidden_lists}{clues}", up.repeat(2), (260, 24))
  expect first.contains(": 2 of 160")
  expect first.contains(
    "Ann does not live in the second house. Ann does not live in the third house."
  )

  last = screen_after("{samples.hidden_lists}{clues}", "", (260, 24))
  expect last.contains(": 15 of 160") and last.contains("Ann lives in the fourth house.")
}

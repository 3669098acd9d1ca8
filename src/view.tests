import random { Rng }
import unicode
import extra/tui { Frame }
import ./cast
import ./english
import ./insight
import ./key_codes {
  backspace, ctrl_g, cut, down, enter, f5, help_key, left, page_up, paste_cut, pasted, redo, right,
  tab, to_end, to_top, undo, up,
}
import ./model { Idea }
import ./puzzle { Clue, HouseCount, Kind, Row }
import ./samples
import ./screen as reading { Screen }
import ./sessions { app_after, frame_after, read_after, render, screen_after }

test "what's typed appears on numbered lines" {
  frame = frame_after("", "one{enter}two{up}!")
  expect frame.text().contains(" 1 ? one!") and frame.text().contains(" 2 ? two")
  expect frame.cursor == (9, 1)
}

test "an edit can be undone and redone" {
  expect not screen_after("cat", "fish{undo}").contains("catfish")
  expect screen_after("cat", "fish{undo}{redo}").contains("catfish")
}

test "a long line wraps, and the caret follows it" {
  frame = frame_after("", "{"word ".repeat(3)}猫猫", (48, 10))
  expect frame.text().contains("\n     猫猫") and frame.cursor == (9, 2)
}

test "a long text scrolls to keep the caret in view" {
  text = List.filled_by(100, line => "line {line + 1}.").join("\n")
  expect screen_after(text, "").contains("line 100.")
  expect screen_after(text, page_up.repeat(5)).contains("line 50.")
  expect screen_after(text, to_top).contains("line 1.")
}

test "any text is opened as it is, so that saving it loses nothing" (text: Text) {
  expect App(text).editor.text() == text
}

test "any text can be drawn at any size" (text: Text, columns: u8, rows: u8) {
  expect frame_after(text, up, (columns, rows)).rows == rows
}

// Returns the style that some text on the screen is drawn in.
fn style_of(frame: Frame, text: Str) -> Style? {
  frame.runs().flat_map(row => row).first_where(run => run.text.contains(text))?.style
}

test "the verdict follows each change" {
  expect screen_after("", "").contains("Not started")
  expect screen_after(samples.lists, "").contains("Too weak")
  expect screen_after(samples.lists, samples.clues.replace("\n", enter)).contains("Finished")
  expect screen_after(samples.finished, "Bob").contains("Not finished: can't read line 12")
  expect screen_after(samples.finished, "Bob{undo}").contains("Finished")
}

test "an unrecognized sentence is marked, and the note says why" {
  screen = screen_after(samples.lists, "Ann likes cats")
  expect screen.contains(" 5 ? Ann likes cats") and screen.contains("fits none of the clue")
  expect screen.contains("Too weak: more than one answer fits; can't read line 5")
}

test "a redundant clue is dimmed, and the note says what it follows from" {
  frame = frame_after(samples.finished, "Ann is not the pilot")
  expect frame.text().contains("12 ~ Ann is not the pilot")
  expect frame.text().contains("follows from lines 5")
  expect style_of(frame, "Ann is not the pilot")?.dim == true
  expect style_of(frame, "Bob is the doctor")?.dim == false
  expect screen_after(samples.lists, "Ann is not Bob").contains("true of every")
}

test "the note names every line that a redundant clue follows from" {
  clues = "Ann owns the cat\nBob is the pilot\nBob owns the dog\nCara owns the fish\n"
  expect screen_after("{samples.lists}{clues}", "Dev owns the parrot", (140, 24))
    .contains("follows from lines 5, 7 and 8.")
}

test "marks stay beside their lines when the text scrolls" {
  text = "{samples.finished}{"\n".repeat(60)}Ann is not Bob\nHello\n# Fine"
  screen = screen_after(text, "")
  expect screen.contains("72 ~ Ann is not Bob") and screen.contains("73 ? Hello")
  expect screen.contains("74   # Fine")
}

test "conflicting clues are marked, and the note names the others" {
  screen = screen_after(samples.finished, "Ann is the pilot")
  expect screen.contains("Conflict: nothing fits lines 5, 9 and 12")
  expect screen.contains(" 5 ! Ann owns the cat") and screen.contains("can't be true along with")
  expect screen_after(samples.lists, "Ann is Bob").contains("isn't true of any")
}

test "the grid shows what's known by the caret's line" {
  at_end = screen_after(samples.finished, "")
  expect at_end.contains("Known by line 12: 96 of 96")
  expect at_end.contains("Ann     │× ● × ×│● × × ×│× × × ●")
  expect at_end.contains("pilot   │● × × ×│× × ● ×")

  at_first_clue = screen_after(samples.finished, up.repeat(7))
  expect at_first_clue.contains("Known by line 5: 7 of 96")
  expect at_first_clue.contains("Ann     │· · · ·│● × × ×│· · · ·")
  expect at_first_clue.contains("Settles 7 squares. Ann owns the cat.")
  expect screen_after(samples.finished, to_top).contains("Known by line 1: 0 of 96")
}

test "only the squares that the caret's line settles are highlighted" {
  frame = frame_after(samples.lists, "Ann owns the cat{enter}Bob is not the pilot")
  expect ui.highlighted_text(frame).count("×") == 1 and not ui.highlighted_text(frame).contains("●")
  expect frame.text().contains("Settles 1 square. Bob is not the")
}

test "what's known above a conflict is still shown" {
  expect screen_after(samples.finished, "Ann is the pilot")
    .contains("Nothing fits the clues up to line 12")
  expect screen_after(samples.finished, "Ann is the pilot{up}").contains("96 of 96")
  expect screen_after(samples.finished, "Ann is the pilot{enter}Bob owns the dog")
    .contains("The clues above already conflict.")
}

test "a weak puzzle shows two answers, with their differences starred" {
  screen = screen_after(samples.finished.replace("Ann is not the baker.", ""), "")
  (_, some(answers)) = screen.cut_text("One answer") else panic("there's no answer")
  expect answers.contains("Another answer")
  expect answers.contains("Ann  *green  cat    *teacher")
    and answers.contains("Ann  *blue   cat    *baker")
}

test "a finished puzzle shows its answer" {
  screen = screen_after(samples.finished, "")
  expect screen.contains("The answer") and screen.contains("Dev   blue   parrot  baker")
  expect not screen.contains("*") and not screen.contains("Another answer")
}

const five = """
  People: Ann, Bob, Cara, Dev, Evangelina Montgomery
  Houses: red, green, blue, white, yellow
  Pets: cat, dog, fish, parrot, guinea pig
  Jobs: baker, doctor, pilot, teacher, vet
  """

test "a puzzle of five fits a standard screen, and Tab shows its whole grid" {
  both = screen_after(five, "")
  expect both.contains("Evangel…│· · · · ·│· · · · ·│· · · · ·") and both.count("Evangel") == 4
  expect both.contains("Another answer")

  grid = screen_after(five, tab)
  expect grid.count("·") == 150 and not grid.contains("Another answer")
}

test "two answers don't look the same when their names are cut short" {
  lists = """
    People: Annabelle, Robert, Caroline, Devendra
    Houses: light green, light grey, dark blue, dark brown
    Pets: golden retriever, golden hamster, tortoise, parrot
    Jobs: police officer, police chief, bus driver, teacher
    """
  screen = read_after(lists, "")
  expect screen.answer("One answer", 4) != screen.answer("Another answer", 4)
  expect screen.text.contains("Robert   *light …2 *golden…2 *police…2")
}

fn digits_in(text: Str) -> Text {
  text.char_list().filter(char => unicode.is_digit(char)).map(char => "{char}").join("")
}

fn harbor_with_houses(houses: Str) -> Text {
  samples.harbor().replace("red, green, blue, white, yellow", houses)
}

test "a house isn't headed with another's number" {
  headings = read_after(harbor_with_houses("101, 102, 102A, 102B, 103"), "").headings()
  expect [headings[0], headings[1], headings[4]] == ["101", "102", "103"]
  expect Set.of(headings[..5]).size == 5
  for heading in headings[2..4] {
    expect not heading.contains("3") and not heading.contains("4")
  }
}

test "Apartment 4 is shown with no digit but 4, wherever it's listed" {
  houses = "Apartment 5, Apartment 4, Apartment 3, Apartment 2, Apartment 1"
  clues = """
    Order: hidden
    Apartment 5 is the first house.
    Apartment 4 is the second house.
    Apartment 3 is the third house.
    Apartment 2 is the fourth house.
    """
  shown = read_after("{harbor_with_houses(houses)}{clues}", "")
  bram = shown.answer("The answer", 5)[1].words().list()
  expect bram[0] == "Bram" and digits_in(bram[1]) == "4"
  expect digits_in(shown.headings()[1]) == "4"
}

test "no two names in a list look the same anywhere, however long they start alike" {
  (size, columns, shared_letters) = (each(4, 5), each(80, 120, 200), each(0..30))
  lists = ["p", "h", "t", "j"].map(letter => {
    List.filled_by(size, at => "{letter.repeat(shared_letters)}{"vwxyz"[at..at + 1]}")
  })

  text = english.headed(lists).join("\n")
  table = read_after(text, "", (columns, 24)).answer("One answer", size)
  cells = table.map(row => reading.names_in(row))
  for kind in 0..4 { expect Set.of(cells.map(row => row[kind].0)).size == size }

  grid = read_after(text, tab, (columns, 24))
  (headings, labels) = (grid.headings(), grid.labels())
  expect labels.size == 3 * size and headings.size == 3 * size
  for names in (labels + headings).chunks(size) { expect Set.of(names).size == size }
}

const name_pieces: List<Text> = [
  "1", "10", "2", "٣", "A", "a", "n", "Ann", " ", ".", "Apartment ", "é", "猫", "…", "†",
]

fn is_list(names: [Text]) -> Bool {
  (cast.parse_list(names.join(", ")) == names) catch _ { false }
}

// These are made of just a few pieces, so that they're much alike.
fn alike_names(edit rng: Rng, size: Size) -> List<Text> {
  loop {
    few = rng.sample(name_pieces, 4)
    names = List.filled_by(size, _ => {
      parts = List.filled_by(1 + rng.below(6), _ => english.pick(edit rng, few))
      parts.join("").words().list().join(" ")
    })

    if is_list(names) { return names }
  }
}

// Each way that a list is shown on any page, with its number among the lists.
fn lists_shown(text: Str, size: (Int, Int)) -> List<(Size, List<Text>)> {
  read = App(text).review
  (some(names), :too_weak(answer, _)) =
    (read.draft.cast, read.verdict) else panic("it has no clues")
  count = names.row.house_count
  var found = List<(Size, List<Text>)>()
  for page in ["", tab] {
    grid = read_after(text, page, size)
    (headings, labels) = (grid.headings(), grid.labels())
    for at, list in headings.last_items(3 * count).chunks(count).list() {
      found.push((at + 1, copy list))
    }

    for at, list in labels.chunks(count).list() { found.push(([0, 3, 2, 1][at], copy list)) }
  }

  rows = read_after(text, "", size).answer("One answer", count).map(row => reading.names_in(row))
  for at, kind in puzzle.named_kinds {
    found.push((at, kind.things(count).map(thing => rows[answer.housemate(thing, :person)][at].0)))
  }

  found
}

// Nobody tells two names apart by their case or their periods.
fn look_of(name: Str) -> Text {
  unicode.lower(name).replace(".", "").words().list().join(" ")
}

fn expect_no_false_name(names: [Text], shown: [Text]) {
  expect Set.of(shown.map(name => look_of(name))).size == names.size
  has_digit = digits_in(names.join("")) != ""
  for at, name in names {
    if shown[at] == name { continue }
    expect tui.display_width(name) > 3
    for other in names.filter(each => each != name) {
      expect look_of(shown[at]) != look_of(other)
      expect look_of(shown[at].replace("…", "")) != look_of(other)
    }

    if has_digit {
      expect digits_in(shown[at]).char_list().all(digit => name.char_list().has(digit))
    }
  }
}

test "no name on the screen passes for another, even one that's copied from the screen" (
  seed: u64,
) {
  var rng = random.new(seed)
  count = english.pick(edit rng, [4, 5])
  size = english.pick(edit rng, [(80, 24), (80, 24), (110, 30), (200, 50)])
  order = english.pick(edit rng, ["listed", "hidden"])
  var lists = List.filled_by(4, _ => alike_names(edit rng, count))
  for _ in 0..3 {
    found = lists_shown("{english.headed(lists).join("\n")}\nOrder: {order}", size)
    for (kind, shown) in found { expect_no_false_name(lists[kind], shown) }
    for (kind, shown) in rng.sample(found, 4) {
      var changed = lists[kind]
      changed[rng.below(count)] = english.pick(edit rng, shown)
      if is_list(changed) { lists[kind] = changed }
    }
  }
}

test "a cut name takes the first of README.md's forms that tells it apart" {
  (houses, expected) = each(
    ("green, grey, Ann, anna, yellow", "gr1 gr2 Ann an4 yel"),
    ("101, 102, 102A, 102B, Lodge", "101 102 …2A …2B Lod"),
    ("Flat 4, Flat 5, Flat 16, Flat 26, 7", "F…4 F…5 …16 …26 7"),
    ("Flat 2 East, Flat 1 East, 3, 4, 5", "F…† F…‡ 3 4 5"),
    ("Flat 2 East, Flat 1 East, 3†, 4, 5", "F…‡ F…§ 3† 4 5"),
  )
  expect read_after(harbor_with_houses(houses), "").headings()[..5].join(" ") == expected
}

test "the last heading keeps its wide letters at the edge of the screen" {
  text = five.replace("teacher, vet", "A, A医")
  expect read_after(text, "").headings()[13..] == ["A", "A医"]
}

test "a puzzle can be drawn at any size" (columns: u8, rows: u8, is_finished: Bool) {
  expect frame_after(if is_finished { samples.finished } else { five }, up, (columns, rows)).rows
    == rows
}

test "F1 shows the help, which keeps keys from the text until it's closed" {
  expect screen_after(samples.lists, help_key).contains("is a comment.")
  closed = screen_after(samples.lists, "{help_key}xyz{help_key}Ann")
  expect closed.contains(" 5 ? Ann") and not closed.contains("is a comment.")
}

test "the help fits a standard screen, with the heading and the clues about positions" {
  shown = screen_after(samples.lists, help_key)
  for part in [
    "Help (Esc closes this)",
    "Ann owns the cat.",
    "The red house is the last house.",
    "Order: hidden",
    "more of the grid",
    "is a comment.",
  ] {
    expect shown.contains(part)
  }

  expect not shown.contains("…")
    and shown.cut_text("is a comment.").1 is some(rest)
    and rest.contains("──────")
}

type Step = key(tui.Key, tui.Mods) | paste(Text) | clue(u8) | take_back | arrow(Bool)

test "after any keys, the findings are those of the text as it stands" (steps: List<Step>) {
  var app = App(samples.finished), session = ui.Session.new((80, 24))
  clues = samples.clues.lines() + ["Ann is the pilot", "Dev lives at one end"]
  for step in steps.first_items(40) {
    match step {
      :key(key, mods) => session.send_event(:key(key, mods))
      :paste(text) => session.send_event(:paste(text))
      :clue(choice) => session.send_event(:paste("\n{clues[choice % clues.size]}\n"))
      :take_back => session.send_keys(undo)
      :arrow(is_up) => session.send_event(:key(if is_up { :up } else { :down }, :plain))
    }

    _ = render(edit session, edit app)
    fresh = App(app.editor.text()).review
    expect app.review.verdict == fresh.verdict and app.review.marks == fresh.marks
    expect app.insight == insight.at_line(fresh, app.caret_line())
  }
}

// The lines of the four lists come before a made-up puzzle's clues.
const list_lines = 4

fn screen_of(lines: [Text], lines_up: Size) -> Screen {
  read_after(lines.join("\n"), up.repeat(lines_up), reading.roomy_size)
}

test "the findings start where the text's side of the screen ends" {
  expect read_after(samples.finished, "").findings_edge() == 42
  expect read_after(samples.finished, "", reading.roomy_size).findings_edge() == 200
}

test "the verdict, the marks and the answers on the screen are the model's" (
  ideas: List<Idea?>,
  seed: u32,
  is_completed: Bool,
  has_nonsense: Bool,
  joint_choice: u8,
) {
  row = each(model.rows)
  size = row.house_count
  clues = if is_completed {
    model.finished(row, ideas.first_items(12), seed)
  } else {
    model.clues_from(row, ideas.first_items(12), seed, true)
  }

  var lines = english.write_out(row, clues, seed)
  for edit line in lines[..list_lines] {
    (others, some(last)) = line.cut_last(',') else panic("a list has commas")
    line = "{others}{[",", ", and", " and"][joint_choice % 3]}{last}"
  }

  if has_nonsense { lines.push("Ann likes jam.") }
  shown = screen_of(lines, 0)
  answers = model.answers(row, clues, limit: 2)
  expect shown.verdict().starts_with(match answers.size {
    0 => "Conflict:"
    1 if has_nonsense => "Not finished:"
    1 => "Finished:"
    else => "Too weak:"
  })

  if has_nonsense { expect shown.mark(lines.size - 1) == ('?', false) }
  expect_marks(shown, row, clues, answers.is_empty())

  only = shown.table("The answer", size)?.arrangement()
  expect only == if answers.size == 1 and not has_nonsense { answers.first() } else { none }
  if (shown.table("One answer", size), shown.table("Another answer", size))
      is (some(one), some(other)) {
    expect one.arrangement() != other.arrangement()
    expect model.fits(clues, one.arrangement()) and model.fits(clues, other.arrangement())
    expect one.stars_differences_from(other) and other.stars_differences_from(one)
  } else {
    expect answers.size < 2
  }
}

fn expect_marks(shown: Screen, row: Row, clues: [Clue?], has_conflict: Bool) {
  first_clue = if row.order is :hidden { list_lines + 1 } else { list_lines }
  var culprits = List<Clue?>()
  for at, line in clues {
    mark = shown.mark(first_clue + at)
    if mark == ('!', false) {
      culprits.push(line)
      continue
    }

    adds_nothing = not has_conflict
      and line is some(clue)
      and not model.has_answer(row, [some(clue.opposite())] + clues[..at] + clues[at + 1..])
    expect mark == if adds_nothing { ('~', true) } else { (' ', false) }
  }

  expect if has_conflict { not model.has_answer(row, culprits) } else { culprits.is_empty() }
}

test "each square of the grid says what the model knows by the caret's line" (
  ideas: List<Idea?>,
  seed: u32,
  caret_choice: u8,
) {
  row = each(model.rows)
  size = row.house_count
  made_up = model.clues_from(row, ideas.first_items(12), seed, false) + [none]
  clues = model.head_start(row, seed) + made_up
  lines_up = caret_choice % made_up.size
  caret = clues.size - 1 - lines_up
  before = model.answers(row, clues[..caret])
  after = before.filter(answer => model.fits(clues[caret..caret + 1], answer))

  squares = screen_of(english.write_out(row, clues, seed), lines_up).squares(size)
  expect Set.of(squares.map(square => (square.pairing.subject, square.pairing.object))).size
    == size * size * (if row.order is :hidden { 10 } else { 6 })
  for square in squares {
    expect square.sign == sign_for(square.pairing, after)
    expect square.is_highlighted == (square.sign != sign_for(square.pairing, before))
  }
}

fn sign_for(pairing: Clue, answers: [Arrangement]) -> Char {
  if answers.all(answer => model.is_so(pairing, answer)) { return '●' }
  if answers.any(answer => model.is_so(pairing, answer)) { '·' } else { '×' }
}

test "a list that's wrong is marked, and the note says why" {
  (line, note) = each(
    ("Pets: cat, dog", "A list needs four or five names"),
    ("Pets: a, b, c, d, e", "needs as many names as"),
    ("Jobs: a, b, c, d", "An earlier line has this heading"),
  )
  shown = screen_after("{samples.lists.replace("Pets: cat, dog, fish, parrot", "")}{line}", "")
  expect shown.contains(" 5 ? {line}") and shown.contains(note) and shown.contains("Not started")
}

test "lists that end like \"Dev and Eve\" make a puzzle of five" {
  text = """
    People: Ann, Bob, Cara, Dev and Eve
    Houses: red, green, blue, white and yellow
    Pets: cat, dog, fish, owl and rabbit
    Jobs: baker, doctor, pilot, vet and teacher
    Ann lives in the red house.
    Ann owns the cat.
    Ann is the baker.
    Bob lives in the green house.
    Bob owns the dog.
    Bob is the doctor.
    Cara lives in the blue house.
    Cara owns the fish.
    Cara is the pilot.
    """
  expect screen_after(text, "").lines()[0].trim() == "Too weak: more than one answer fits"

  shown = read_after(
    text,
    "{enter}Dev lives in the white house.{enter}Dev owns the owl.{enter}Dev is the vet.",
  )
  expect shown.text.contains("Finished")
  expect shown.answer("The answer", 5)[4].words().list() == ["Eve", "yellow", "rabbit", "teacher"]
}

test "a list that could be split at either \"and\" is marked, and the note asks for a comma" {
  line = "Houses: red, green, black and white and blue"
  shown = screen_after("{samples.lists.replace("Houses: red, green, blue, white", "")}{line}", "")
  expect shown.contains(" 5 ? Houses:") and shown.contains("Not started")
  expect shown.contains("a comma before the last name")
}

test "cuts in a row are pasted together, in order" {
  app = app_after(samples.harbor(), "{to_top}{down.repeat(6)}{cut.repeat(4)}{to_end}{paste_cut}")
  expect app.editor.text().lines()[14..] == [
    "The pilot lives directly right of the dog owner.",
    "The fish owner lives directly right of Emil.",
  ]
  expect app.review.verdict is :finished(_)
}

test "a cut after another key starts afresh, and one of nothing changes nothing" {
  app = app_after(
    samples.harbor(),
    "{to_top}{down.repeat(6)}{cut}{down}{cut}{to_end}{cut}{paste_cut}",
  )
  lines = app.editor.text().lines()
  expect lines[6..8] == ["", ""] and lines[16..] == ["The fish owner lives directly right of Emil."]
}

// Some of these join into one character when a line break between them is cut.
const pieces: List<Text> = ["\n", "\n", "e", "a b", "\u{301}", "🇫", "👩\u{200d}", "👧", "\t"]

test "Ctrl-Y straight after any cuts in a row gives the text back" (choices: List<u8>, lefts: u8) {
  text = choices.first_items(12).map(choice => pieces[choice % pieces.size]).join("")
  to_start = left.repeat(lefts % 12 + 1)
  cuts = cut.repeat(each(1..6))
  expect app_after(text, "{to_start}{cuts}{paste_cut}").editor.text() == text

  // Pasted anywhere else, it's all that went missing.
  kept = app_after(text, to_start).editor.before_cursor
  rest = app_after(text, "{to_start}{cuts}").editor.text()
  moved = app_after(text, "{to_start}{cuts}{to_end}{paste_cut}").editor.text()[rest.size..]
  expect "{kept}{moved}{rest[kept.size..]}" == text
}

test "a line that starts with an accent is put back as it was" {
  expect app_after("e\n\u{301}x", "{to_top}{right}{cut.repeat(each(1..4))}{paste_cut}").editor
      .text()
    == "e\n\u{301}x"
}

test "any other key or paste ends a run of cuts, wherever it goes" {
  other = each(
    tab,
    "{help_key}{help_key}",
    "{help_key}{cut}{help_key}",
    ctrl_g,
    f5,
    redo,
    "{right}{left}",
    pasted(""),
    "x{backspace}",
  )
  app = app_after("one\ntwo\n", "{to_top}{cut}{cut}{other}{cut}{to_end}{paste_cut}")
  expect app.editor.text() == "\ntwo"
}

// Checks the text and the caret after each key against those of the library's editor.
fn expect_same_as_library(keys: [(tui.Key, tui.Mods)]) {
  text = "one two\nthree four\n\nfive"
  var app = App(text), session = ui.Session.new((20, 5)), plain = tui.Editor.with_text(text, [])
  for (key, mods) in keys {
    if not plain.handle_event(:key(key, mods)) { continue }
    session.send_event(:key(key, mods))
    _ = render(edit session, edit app)
    expect app.editor.before_cursor == plain.before_cursor
    expect app.editor.after_cursor == plain.after_cursor
  }
}

fn with_ctrl(letters: Str) -> List<(tui.Key, tui.Mods)> {
  letters.char_list().map(letter => (tui.Key.char(letter), tui.Mods.ctrl))
}

test "Ctrl-Y pastes the latest cut, whichever key made it" {
  letters = "abcdefghijklmnopqrstuvwxyz".char_list().map(letter => tui.Key.char(letter))
  key = each(letters + [:backspace, :delete])
  for mods in tui.Mods.all {
    expect_same_as_library(with_ctrl("akpp") + [(:right, :ctrl), (key, mods)] + with_ctrl("y"))
  }
}

test "cuts that aren't in a row are pasted and undone as the library does it" (choices: List<u8>) {
  // These move, cut, paste, type, undo and redo.
  keys = with_ctrl("apnbkkuwyyj_?") + [(:char('x'), :plain), (:char('d'), :alt)]
  var picked = choices.first_items(30).map(choice => keys[choice % keys.size])
  picked.dedup()
  expect_same_as_library(picked)
}

test "a hidden order adds a square for each thing and position" {
  for at, known in [150, 158, 202, 250] {
    shown = screen_after(samples.hidden_harbor(), up.repeat(4 - at))
    expect shown.contains("Known by line {17 + at}: {known} of 250 squares")
  }

  expect screen_after("{samples.harbor()}Order: listed", "").contains("150 of 150 squares")
  expect screen_after(samples.hidden_lists, "The red house is left of the green house.")
    .contains(": 2 of 160")
  expect screen_after(samples.hidden_lists, "The green house is the first house.")
    .contains(": 7 of 160")
}

test "the note words a position as a clue" {
  clues =
    "Ann lives at one end.\nThe person in the first house owns the cat.\nAnn does not own the cat."
  first = screen_after("{samples.hidden_lists}{clues}", up.repeat(2), (260, 24))
  expect first.contains(": 2 of 160")
  expect first.contains(
    "Ann does not live in the second house. Ann does not live in the third house."
  )

  last = screen_after("{samples.hidden_lists}{clues}", "", (260, 24))
  expect last.contains(": 15 of 160") and last.contains("Ann lives in the fourth house.")
}

test "a wrong position or order is marked, and the note says why" {
  (line, note) = each(
    ("Ann lives in the middle house.", "A row of four has no fifth house"),
    ("Ann lives in the fifth house.", "A row of four has no fifth house"),
    ("The red house owns the cat.", "This doesn't start with a listed person"),
    ("Order: random", "The order must be hidden or listed."),
  )
  shown = screen_after(samples.lists, line)
  expect shown.contains(" 5 ? {line}") and shown.contains(note)
}

test "a house named first wins over the position, until the order is hidden" {
  text = "{samples.lists.replace("red, green, blue, white", "last, first, red, blue")}Ann lives in the first house."
  expect screen_after(text, "").contains("Ann     │× ● × ×│")

  both = screen_after(text, "{enter}Ann lives in the second house.")
  expect both.contains(" 5 ~ Ann") and both.contains(" 6 ~ Ann")

  hidden =
    screen_after("{text}\nAnn lives in the second house.", "{enter}Order: hidden{to_top}{down}")
  expect hidden.contains(" 2 ? Houses:") and hidden.contains("Not started")
  expect hidden.contains("With a hidden order, no house can be")
}

test "any key that shows more can be pressed at any size" (columns: u8, rows: u8, tabs: u8) {
  expect frame_after(samples.hidden_harbor(), tab.repeat(tabs % 3), (columns, rows)).rows == rows
}

test "mirror images are different answers, with just their positions starred" {
  var text: Text = samples.hidden_lists
  for (person, house, pet, job) in [
    ("Ann", "red", "cat", "baker"),
    ("Bob", "green", "dog", "doctor"),
    ("Cara", "blue", "fish", "pilot"),
  ] {
    text.add(
      "{person} lives in the {house} house.\n{person} owns the {pet}.\n{person} is the {job}.\n"
    )
  }

  text.add("Ann lives next to Bob.\nBob lives next to Cara.\nAnn lives at one end.\n")
  weak = read_after(text, "")
  expect weak.text.contains("Too weak")
    and weak.text.contains("128 of 160")
    and weak.text.count("*") == 8
  expect weak.answer("One answer", 4) == [
    "Ann   red    cat     baker  *1st",
    "Bob   green  dog     doctor *2nd",
    "Cara  blue   fish    pilot  *3rd",
    "Dev   white  parrot  vet    *4th",
  ]
  expect weak.answer("Another answer", 4).map(row => copy row.last_bytes(4))
    == ["*4th", "*3rd", "*2nd", "*1st"]

  finished = read_after(text, "The white house is left of the green house.")
  expect finished.text.contains("Finished")
  expect finished.answer("The answer", 4).map(row => copy row.last_bytes(4))
    == [" 4th", " 3rd", " 2nd", " 1st"]
}

test "Tab goes through the pages, and only has one for positions while the order is hidden" {
  for tabs, label in ["more grid", "positions", "answers", "more grid"] {
    shown = screen_after(samples.hidden_harbor(), tab.repeat(tabs))
    expect shown.lines()[23].contains(label) and shown.contains("The answer") == (tabs % 3 == 0)
  }

  expect screen_after(five, "{tab}{tab}") == screen_after(five, "")
  expect screen_after("{five}\nOrder: hidden", "{tab}{tab}{backspace}").count("·") == 150
}

test "at 80 by 24, Tab brings every square of a hidden puzzle into view" (
  ideas: List<Idea?>,
  seed: u32,
) {
  row = each(model.hidden_four, model.hidden_five)
  clues = model.clues_from(row, ideas.first_items(12), seed, false)
  text = english.write_out(row, clues, seed).join("\n")
  grid = read_after(text, tab).squares(row.house_count)
  positions = read_after(text, tab.repeat(2)).position_squares(row.house_count)

  // These are compared with the model above.
  all = screen_of(text.lines().map(line => copy line), 0).squares(row.house_count)
  expect all.size == 10 * row.house_count * row.house_count
  expect Set.of(grid + positions) == Set.of(all)
}

test "a sentence about where Green is gets marked, if that's a person and a house" {
  line = each(
    "Green is next to the baker.",
    "Green is at one end.",
    "Green is not next to the vet.",
    "Green is directly left of the vet.",
  )
  shown = screen_after("{samples.green}{line}\n{each("", "Order: hidden")}", up)
  expect shown.contains("13 ? {line}") and shown.contains("This could mean two things.")
  expect shown.contains("Too weak")
}

test "a sentence can say which Green it means, and needn't if there's only one" {
  (text, baker) = each(
    ("{samples.green}Green lives next to the baker.", "Dev"),
    ("{samples.green}The green house is next to the baker.", "Ann"),
    ("{samples.green.replace("Green", "Cara")}Green is next to the baker.", "Ann"),
  )
  shown = read_after(text, "")
  expect shown.text.contains("Finished")
  expect shown.answer("The answer", 4).any(row => row.starts_with(baker) and row.ends_with("baker"))
}

test "a second choice is marked if it could be a person, or a job that shares the first's article" {
  (lines, marked, verdict) = each(
    ("Baker is the mason or cook.", "13 ? Baker", "Too weak"),
    ("Baker is a mason or cook.", "13 ? Baker", "Too weak"),
    ("The cook lives next to the smith or baker.", "13 ? The cook", "Too weak"),
    (
      "Baker is the cook.\nThe cat owner is neither the smith nor cook.",
      "14 ? The cat",
      "Not finished",
    ),
  )
  shown = screen_after("{samples.cook}{lines}", "")
  expect shown.contains(marked) and shown.contains("This could mean two things.")
  expect shown.contains(verdict)
}

test "other choices are read, though people are named for jobs" {
  line = each("Baker is the mason or the cook.", "Baker owns the cat or dog.")
  weak = screen_after("{samples.cook}{line}", "")
  expect weak.contains("13 ~ {line}") and weak.contains("Too weak")

  finished = read_after("{samples.cook}The cook is Baker or Mason.", "")
  expect finished.text.contains("Finished")
  expect finished.answer("The answer", 4)[0].words().list() == ["Baker", "red", "cat", "cook"]
}

test "a sentence that can't be read keeps its own note, though it has a shared name" {
  wrong_object = "What follows the verb isn't a listed name of the right kind."
  (text, line, note) = each(
    (
      samples.green,
      "Green is next to the fifth house.",
      "A row of four has no fifth house, and no middle one.",
    ),
    (samples.green, "Green is next to the plumber.", wrong_object),
    (samples.cook, "Baker is the plumber or cook.", wrong_object),
  )
  shown = screen_after("{text}{line}", "", (140, 24))
  expect shown.contains("13 ? {line}") and shown.contains(note)
}

test "a second choice that's a job and a house, but nobody's name, is the house" {
  text = """
    People: Ann, Bob, Cara, Dev
    Houses: red, green, pilot, white
    Pets: cat, dog, fish, parrot
    Jobs: baker, doctor, pilot, vet
    Ann is the baker.

    """
  bare = screen_after(text, "Ann lives next to the baker or pilot.")
  expect bare.contains(" 5   Ann") and bare.contains(" 6   Ann") and not bare.contains("?")
  expect bare.contains("Ann    │× · × ·│")

  either = screen_after(text, "Ann lives next to the baker or the pilot.")
  expect either.contains(" 6 ? Ann") and either.contains("This could mean two things.")
}

test "the positions get columns of their own once the screen is wide enough" {
  wide = read_after(samples.zebra(), "", (115, 40))
  headings = wide.headings()
  expect headings.size == 20 and headings[..5] == ["1st", "2nd", "3rd", "4th", "5th"]

  narrow = read_after(samples.zebra(), "", (114, 40))
  expect narrow.headings() == headings[5..]
  expect wide.text.contains("250 of 250 squares") and narrow.text.contains("250 of 250 squares")
}

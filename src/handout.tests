import random
import ./english { English }
import ./insight
import ./messages
import ./model { Idea }
import ./puzzle { Clue, Row }
import ./review
import ./samples

fn text_of(source: Str) -> Text { of(App(source))?.text else panic("it isn't finished") }

test "a puzzle that isn't finished has no handout" {
  text = each("", samples.lists, "{samples.finished}Ann is Bob", "{samples.finished}Hello")
  expect of(App(text)) is none
}

expect text_of(samples.finished).starts_with("Logic puzzle\n")

test "a title can have a colon in it" {
  expect text_of("Title: Elm Row: Part 2\n{samples.finished}").starts_with("Elm Row: Part 2\n")
}

test "a handout has the clues without the comments, then the hints and the answer" {
  expect text_of("Title: Elm Row\n# Too easy?\n{samples.finished}") == """
    Elm Row

    Four people live in a row of houses, which are listed from left to right.
    Each person has a different house, pet and job. "Left of" and "right of" mean
    at any distance, unless a clue says "directly".
    "Or" means at least one of the two, and perhaps both. With "not", it means neither.

    People: Ann, Bob, Cara, Dev
    Houses: red, green, blue, white
    Pets: cat, dog, fish, parrot
    Jobs: baker, doctor, pilot, teacher

    CLUES
     1. Ann owns the cat.
     2. The baker lives in the blue house.
     3. Cara lives directly left of Ann.
     4. The dog owner lives right of the baker.
     5. The pilot owns the fish.
     6. Bob is the doctor.
     7. Ann is not the baker.

    HINTS
     1. From clue 1: Ann owns the cat.
     2. From clue 6: Bob is the doctor.
     3. From clue 2: The baker lives in the blue house.
     4. From clue 5: The pilot owns the fish.
     5. From clue 4, with hint 3: The dog owner lives in the white house.
     6. From clue 7, with hints 1, 2 and 4: Ann is the teacher.
     7. From clue 3, with hints 1, 3, 5 and 6: Ann lives in the green house.
     8. From clue 3, with hints 1, 3, 5 and 6: Cara lives in the red house.
    The rest follows by elimination.

    ANSWER
    House  Person  Pet     Job
    red    Cara    fish    pilot
    green  Ann     cat     teacher
    blue   Dev     parrot  baker
    white  Bob     dog     doctor

    """
}

// Takes the lines of a list that's numbered from 1, and returns them without their numbers.
fn unnumbered(lines: [Str]) -> List<Text> {
  List.filled_by(lines.size, at => {
    copy (lines[at].trim().strip_prefix("{at + 1}. ") else panic("a number is wrong"))
  })
}

// The items whose numbers appear in the words.
fn cited(words: Str, items: [Clue?]) -> List<Clue?> {
  words.replace(",", "").words().filter_map(word => word.to_int()).map(number => items[number - 1])
}

// Checks each hint as a solver would, and returns what they say.
fn follow_hints(row: Row, clues: [Clue?], lines: [Text]) -> List<Clue?> {
  reader = English(english.plain_lists(row.house_count), row.order)
  var given = List<Clue?>()
  for line in lines {
    (citation, some(said)) = line.cut_text(": ") else panic("a hint cites nothing")
    [fact] = reader.meanings(said.lower_ascii().trim_suffix(".")) else panic("a hint is unclear")
    (clue_part, hint_part) = citation.cut_text(", with hint")
    expect clue_part.starts_with("From clue")

    grounds = cited(clue_part, clues) + cited(hint_part else "", given)
    denial: List<Clue?> = [fact.opposite()]
    expect not model.has_answer(row, denial + grounds)
    for at in 0..grounds.size {
      expect model.has_answer(row, denial + grounds[..at] + grounds[at + 1..])
    }

    given.push(fact)
  }

  given
}

test "someone with only the handout can follow its hints to its answer" (
  ideas: List<Idea?>,
  seed: u32,
) {
  // The model has 120 times as much to try in a hidden row of five.
  set_time_limit(120s)
  row = each(model.rows)
  size = row.house_count
  count_word = if size == 4 { "Four" } else { "Five" }
  by_line = model.finished(row, ideas.first_items(12), seed)
  lines = english.write_out(row, by_line, seed)
  Handout { text, left_out_count } = of(App(lines.join("\n"))) else panic("it isn't finished")
  [_, opening, lists, clue_part, hint_part, answer_part] =
    text.split_text("\n\n").list() else panic("a section is missing")
  is_hidden = row.order is :hidden
  var given_lists = english.plain_lists(size)
  if is_hidden { given_lists[1].sort() }
  expect opening.starts_with("{count_word} people")
    and lists == english.headed(given_lists).join("\n")

  kept = model.exported(row, by_line)
  sentences = lines[if is_hidden { 5 } else { 4 }..]
  expect unnumbered(clue_part.lines()[1..]) == deduce.lines_of(kept).map(line => sentences[line])
  expect left_out_count == by_line.count(line => line is not none) - clue_part.lines()[1..].size

  hint_lines = hint_part.trim_suffix("\nThe rest follows by elimination.").lines()[1..]
  given = follow_hints(row, kept.filter(line => line is not none), unnumbered(hint_lines))
  answer = model.intended(row, seed)
  expect model.answers(row, given, limit: 2) == [answer]

  rows = answer_part.lines()[2..]
  expect rows.size == size
  for place, line in rows {
    [person, house, pet, job] = english.household(size, answer, place) else panic("it's not proper")
    position = if is_hidden { "{place + 1} " } else { "" }
    expect line.words().list().join(" ") == "{position}{house} {person} {pet} {job}"
  }
}

test "the example of five is exported with all twelve of its hints" {
  text = text_of(samples.harbor())
  expect text.starts_with("Harbor Lane\n\nFive people live in a row")
  expect text.lines()[4..6] == [
    "at any distance, unless a clue says \"directly\".",
    "\"Or\" means at least one of the two, and perhaps both. With \"not\", it means neither.",
  ]
  expect text.cut_text("\nHINTS\n").1 == """
     1. From clue 9: The baker owns the dog.
     2. From clue 7: The pilot owns the rabbit.
     3. From clues 1, 2, 3, 5 and 10, with hint 2: Ada owns the dog.
     4. From clue 8, with hints 1 and 3: Dara is the doctor.
     5. From clues 1, 3, 5 and 10, with hints 2 and 3: Bram owns the fish.
     6. From clues 1, 2 and 3, with hints 3, 4 and 5: Cleo is the pilot.
     7. From clues 2, 3 and 6, with hints 1, 4, 5 and 6: Bram lives in the green house.
     8. From clue 2, with hints 5 and 7: Emil lives in the red house.
     9. From clue 5, with hints 3, 5, 7 and 8: Ada lives in the blue house.
    10. From clue 1, with hints 3 and 9: The pilot lives in the white house.
    11. From clue 4, with hints 2, 3, 5, 7, 9 and 10: The cat owner lives in the yellow house.
    12. From clue 4, with hints 1, 2, 3, 5, 6, 7 and 8: Bram is the teacher.
    The rest follows by elimination.

    ANSWER
    House   Person  Pet     Job
    red     Emil    owl     vet
    green   Bram    fish    teacher
    blue    Ada     dog     baker
    white   Cleo    rabbit  pilot
    yellow  Dara    cat     doctor

    """
}

fn clues_in(text: Str) -> List<Text> {
  section = text.cut_text("\nCLUES\n").1 else panic("it has no clues")
  unnumbered(section.cut_text("\n\n").0.lines())
}

test "a puzzle with nothing dimmed is exported whole" {
  expect clues_in(text_of(samples.harbor())) == samples.harbor().lines()[6..].map(line => copy line)
}

test "dimmed clues are left out wherever they are, and the rest are numbered with no gaps" {
  text = text_of(each("{samples.harbor()}Dara is not the pilot.", samples.harbor_with_spares()))
  expect text == text_of(samples.harbor())
  expect text.contains("\n 1. The pilot lives directly right of the dog owner.\n")
    and text.contains("\n 6. The vet lives at one end.\n")
}

test "the hints cite clues by their numbers in the export" {
  spare = "The red house is left of the green house."
  text =
    text_of("Title: Elm Row\n{samples.lists.replace("teacher", "vet")}\n{spare}\n{samples.clues}")
  expect clues_in(text) == samples.clues.lines().map(line => copy line)
  expect text.contains("\nHINTS\n 1. From clue 1: Ann owns the cat.\n")
}

test "a dimmed clue is left out with a hidden order too" {
  text = text_of(samples.zebra_with_spare())
  expect text == text_of(samples.zebra()) and clues_in(text).size == 12
}

test "of two dimmed clues that the puzzle needs one of, the first is exported" {
  (plain, again) = each(
    (samples.finished, "The cat owner is Ann."),
    (samples.harbor(), "Ada lives in the middle house."),
    (samples.zebra(), "The dog owner is Ines."),
  )
  expect App(plain + again).review.lines_marked(:redundant).size == 2
  expect text_of(plain + again) == text_of(plain)
}

test "a puzzle whose clues are all dimmed is still exported with enough of them" {
  twice = samples.finished + samples.clues
  expect App(twice).review.lines_marked(:redundant).size == 14
  expect text_of(twice) == text_of(samples.finished)
}

test "an export is that of the text with some dimmed lines deleted, and none still dimmed" (
  row: Row,
  ideas: List<Idea?>,
  seed: u32,
) {
  lines = english.write_out(row, model.finished(row, ideas.first_items(12), seed), seed)
  reviewed = App(lines.join("\n")).review
  text = text_of(lines.join("\n"))
  var unmatched = clues_in(text), remaining = List<Text>()
  for at, line in lines {
    if unmatched.first() == line {
      remaining.push(unmatched.remove(0))
    } else if reviewed.marks[at] is not :redundant {
      expect reviewed.draft.lines[at] is not :clue(_)
      remaining.push(line)
    }
  }

  expect unmatched.is_empty() and text_of(remaining.join("\n")) == text
  expect App(remaining.join("\n")).review.lines_marked(:redundant).is_empty()
}

test "saying that the order is listed changes nothing" {
  expect of(App("{samples.harbor()}Order: listed")) == of(App(samples.harbor()))
}

// Returns what's above the hints, and the answer.
fn without_hints(text: Str) -> (Text, Text?) {
  whole = text_of(text)
  (copy whole.cut_text("HINTS\n").0, whole.cut_text("\nANSWER\n").1.map(table => copy table))
}

test "a hidden order is only given away by the hints and the answer" {
  (top, table) = without_hints(samples.hidden_harbor())
  expect top.starts_with("""
    Harbor Lane

    Five people live in a row of houses, whose order you must work out.
    The first house is on the left.
    Each person has a different house, pet and job. "Left of" and "right of" mean
    """)
  expect top.contains("\nHouses: blue, green, red, white, yellow\n")
  expect table == """
    Position  House   Person  Pet     Job
    1         white   Emil    owl     vet
    2         green   Bram    fish    teacher
    3         yellow  Ada     dog     baker
    4         red     Cleo    rabbit  pilot
    5         blue    Dara    cat     doctor

    """
  in_order = samples.hidden_harbor()
    .replace("red, green, blue, white, yellow", "white, green, yellow, red, blue")
  expect without_hints(in_order) == (top, table)
}

test "hidden houses are alphabetical, whatever their case and accents" {
  houses = each("Zinc, écru, ecru, Fawn, amber", "amber, Fawn, ecru, écru, Zinc")
  text = samples.hidden_harbor().replace("red, green, blue, white, yellow", houses)
  names = draft.parse(text).cast else panic("a list is wrong")
  expect introduction(names).contains("Houses: amber, ecru, écru, Fawn, Zinc\n")
}

// All that the designer is told about her clues, in words that don't depend on the lists' order.
fn findings(text: Str, line: Size) -> (Text, List<review.Mark>, List<Text>?, List<Text>) {
  reviewed = App(text).review
  names = reviewed.draft.cast else panic("a list is wrong")
  found = insight.at_line(reviewed, line)
  known = found.known.map(facts => facts.map(fact => wording.fact(names, fact)).sorted())
  gained = found.gained.map(fact => wording.fact(names, fact)).sorted()
  (messages.verdict(reviewed), reviewed.marks, known, gained)
}

test "rearranging hidden houses changes no finding, and nothing above the hints" (
  ideas: List<Idea?>,
  seed: u32,
  is_completed: Bool,
  allows_lies: Bool,
) {
  row = each(model.hidden_four, model.hidden_five)
  var rng = random.new(seed)
  clues = if is_completed {
    model.finished(row, ideas.first_items(12), seed)
  } else {
    // These needn't be few enough for the model, so any of them may go.
    model.clues_from(row, ideas.first_items(12), seed, allows_lies).filter(_ => rng.below(3) > 0)
  }

  var lines = english.write_out(row, clues, seed), lists = english.plain_lists(row.house_count)
  lines.push("{english.pick(edit rng, ["", "# "])}The red house is at one end.")
  text = lines.join("\n")
  rng.shuffle(edit lists[1])
  lines[1] = english.headed(lists)[1]
  rearranged = lines.join("\n")

  line = rng.below(lines.size)
  expect findings(rearranged, line) == findings(text, line)
  if App(text).review.verdict is :finished(_) {
    expect without_hints(rearranged) == without_hints(text)
  }
}

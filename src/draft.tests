import random
import ./english { English }
import ./samples

const ann_owns_cat = Line.clue(Clue(0, :same_house, 10))

test "each line is a title, a list, a clue, blank or unrecognized" {
  draft = parse("Title: Elm Row\n{samples.lists}\n  # Pets: later\nAnn owns the cat.\nHello: there")
  expect draft.cast?.row.house_count == 4
  expect draft.lines == [
    :title,
    :list,
    :list,
    :list,
    :list,
    :blank,
    :blank,
    ann_owns_cat,
    :unrecognized(:sentence(:no_verb)),
  ]
}

test "the lists can come in any order, even after the clues" {
  draft = parse("Ann owns the cat\n{samples.lists.lines().reversed().join("\n").upper_ascii()}")
  expect draft.lines == [ann_owns_cat, :list, :list, :list, :list]
}

test "a list that's missing or wrong leaves the clues unread" {
  (pets, line) = each(
    ("", Line.blank),
    ("Pets: cat, dog", Line.unrecognized(:list(:wrong_count))),
    ("Pets: cat, dog, fish, parrot, owl", Line.unrecognized(:uneven_list)),
  )
  draft = parse(samples.finished.replace("Pets: cat, dog, fish, parrot", pets))
  expect draft.cast is none and draft.lines[2] == line
  expect draft.lines[4] == :unrecognized(:needs_lists)
}

test "a list of four is marked if there are five people" {
  lines = parse(samples.lists.replace("Dev", "Dev, Eve")).lines
  expect lines[0] == :list and lines[1..4].all(line => line == :unrecognized(:uneven_list))
}

test "a sentence that only looks like a heading is marked" {
  line = each("Title holder: Ann", "The title: Ann", "Title", "Clue: Ann owns the cat")
  expect parse("{samples.lists}{line}").lines[4] is :unrecognized(:sentence(_))
}

test "a sentence about someone called #1 isn't a comment" {
  lists = samples.lists.replace("Ann", "#1")
  expect parse("{lists}#1 owns the cat.").lines[4] == ann_owns_cat
  expect parse("{lists} #1's pet is the cat.").lines[4] is :unrecognized(_)
  expect parse("{lists}{each("# #1 owns the cat.", "#2 is too easy", "#")}").lines[4] == :blank
}

test "whatever sign the names start with, every sentence about them is read" {
  sign = Char(u8(each(33..127)))
  if sign == ',' { return }  // It separates names.

  lists = english.plain_lists(5).map(names => names.map(name => "{sign}{name}"))
  model = English(lists)
  var rng = random.new(1)
  sentences = List.filled_by(100, _ => model.any_sentence(edit rng))
  lines = english.headed(lists) + sentences.map(sentence => sentence.0)
  expect parse(lines.join("\n")).lines[4..] == sentences.map(sentence => Line.clue(sentence.1))
}

test "a second list of one kind is marked" {
  expect parse("{samples.lists}Pets: a, b, c, d").lines[4] == :unrecognized(:repeated_heading)
}

test "no line of any text is passed over, unless it's empty or a comment" (rest: List<Text>) {
  text = "{samples.lists}{rest.join("\n")}"
  lines = parse(text).lines
  expect lines.size == text.count("\n") + 1
  for at, source in text.split('\n').list() {
    first = unicode.words(source).first() else "#"
    expect (lines[at] is :blank) == first.starts_with("#")
  }
}

test "the order is listed unless a line says that it's hidden" {
  (heading, line, order) = each(
    ("", Line.blank, Order.listed),
    ("Order: listed", Line.order, Order.listed),
    (" oRDER :  HIDDEN. ", Line.order, Order.hidden),
    ("Order: random", Line.unrecognized(:unknown_order), Order.listed),
    ("Order: not hidden", Line.unrecognized(:unknown_order), Order.listed),
    ("Order:", Line.unrecognized(:unknown_order), Order.listed),
  )
  (text, at) = each(("{heading}\n{samples.finished}", 0), ("{samples.finished}{heading}", 11))
  draft = parse(text)
  expect draft.lines[at] == line and draft.cast?.row.order == order
  expect draft.lines.has(ann_owns_cat)
}

test "a second Order line is marked, and changes nothing" {
  (first, order) =
    each(("hidden", Order.hidden), ("listed", Order.listed), ("random", Order.listed))
  draft = parse("{samples.lists}Order: {first}\nOrder: {each("hidden", "listed")}")
  expect draft.lines[5] == :unrecognized(:repeated_heading) and draft.cast?.row.order == order
}

test "with a hidden order, no house can be named for a position" {
  word = each("first", "Second", "third", "fourth", "fifth", "LAST", "middle")
  name = each("_", "The _", "_ house", "the  _ House").replace("_", word)
  draft = parse(samples.hidden_lists.replace("green", name))
  expect draft.lines[1] == :unrecognized(:list(:like_position)) and draft.cast is none
  expect parse(samples.lists.replace("green", name)).cast is not none
}

test "any other name is allowed with a hidden order" {
  (name, other) = each(("green", "first aid"), ("green", "1"), ("Ann", "First"), ("cat", "last"))
  expect parse(samples.hidden_lists.replace(name, other)).cast is not none
}

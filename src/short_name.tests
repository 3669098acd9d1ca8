// No name that has been cut short passes for another, anywhere on the screen.
import random { Rng }
import unicode
import extra/tui
import ./app { App }
import ./cast
import ./english
import ./key_codes { tab }
import ./puzzle
import ./samples
import ./screen as reading
import ./sessions { read_after }

const name_pieces: List<Text> = [
  "1", "10", "2", "٣", "A", "a", "n", "Ann", " ", ".", "Apartment ", "é", "猫", "…", "†",
]

fn harbor_with_houses(houses: Str) -> Text {
  samples.harbor().replace("red, green, blue, white, yellow", houses)
}

fn digits_in(text: Str) -> Text {
  text.char_list().filter(char => unicode.is_digit(char)).map(char => "{char}").join("")
}

// Nobody tells two names apart by their case or their periods.
fn look_of(name: Str) -> Text {
  unicode.lower(name).replace(".", "").words().list().join(" ")
}

fn is_list(names: [Text]) -> Bool {
  (cast.parse_list(names.join(", ")) == names) catch _ { false }
}

// These are made of just a few pieces, so that they're much alike.
fn alike_names(edit rng: Rng, size: Size) -> List<Text> {
  loop {
    few = rng.sample(name_pieces, 4)
    names = List.filled_by(size, _ => {
      parts = List.filled_by(1 + rng.below(6), _ => english.pick(edit rng, few))
      parts.join("").words().list().join(" ")
    })

    if is_list(names) { return names }
  }
}

// Each way that a list is shown on any page, with its number among the lists.
fn lists_shown(text: Str, size: (Int, Int)) -> List<(Size, List<Text>)> {
  read = App(text).review
  (some(names), :too_weak(answer, _)) =
    (read.draft.cast, read.verdict) else panic("it has no clues")
  count = names.row.house_count
  var found = List<(Size, List<Text>)>()
  for page in ["", tab] {
    grid = read_after(text, page, size)
    (headings, labels) = (grid.headings(), grid.labels())
    for at, list in headings.last_items(3 * count).chunks(count).list() {
      found.push((at + 1, copy list))
    }

    for at, list in labels.chunks(count).list() { found.push(([0, 3, 2, 1][at], copy list)) }
  }

  rows = read_after(text, "", size).answer("One answer", count).map(row => reading.names_in(row))
  for at, kind in puzzle.named_kinds {
    found.push((at, kind.things(count).map(thing => rows[answer.housemate(thing, :person)][at].0)))
  }

  found
}

fn expect_no_false_name(names: [Text], shown: [Text]) {
  expect Set.of(shown.map(name => look_of(name))).size == names.size
  has_digit = digits_in(names.join("")) != ""
  for at, name in names {
    if shown[at] == name { continue }
    expect tui.display_width(name) > 3
    for other in names.filter(each => each != name) {
      expect look_of(shown[at]) != look_of(other)
      expect look_of(shown[at].replace("…", "")) != look_of(other)
    }

    if has_digit {
      expect digits_in(shown[at]).char_list().all(digit => name.char_list().has(digit))
    }
  }
}

test "a cut name takes the first of README.md's forms that tells it apart" {
  (houses, expected) = each(
    ("green, grey, Ann, anna, yellow", "gr1 gr2 Ann an4 yel"),
    ("101, 102, 102A, 102B, Lodge", "101 102 …2A …2B Lod"),
    ("Flat 4, Flat 5, Flat 16, Flat 26, 7", "F…4 F…5 …16 …26 7"),
    ("Flat 2 East, Flat 1 East, 3, 4, 5", "F…† F…‡ 3 4 5"),
    ("Flat 2 East, Flat 1 East, 3†, 4, 5", "F…‡ F…§ 3† 4 5"),
  )
  expect read_after(harbor_with_houses(houses), "").headings()[..5].join(" ") == expected
}

test "a house isn't headed with another's number" {
  headings = read_after(harbor_with_houses("101, 102, 102A, 102B, 103"), "").headings()
  expect [headings[0], headings[1], headings[4]] == ["101", "102", "103"]
  expect Set.of(headings[..5]).size == 5
  for heading in headings[2..4] {
    expect not heading.contains("3") and not heading.contains("4")
  }
}

test "Apartment 4 is shown with no digit but 4, wherever it's listed" {
  houses = "Apartment 5, Apartment 4, Apartment 3, Apartment 2, Apartment 1"
  clues = """
    Order: hidden
    Apartment 5 is the first house.
    Apartment 4 is the second house.
    Apartment 3 is the third house.
    Apartment 2 is the fourth house.
    """
  shown = read_after("{harbor_with_houses(houses)}{clues}", "")
  bram = shown.answer("The answer", 5)[1].words().list()
  expect bram[0] == "Bram" and digits_in(bram[1]) == "4"
  expect digits_in(shown.headings()[1]) == "4"
}

test "two answers don't look the same when their names are cut short" {
  lists = """
    People: Annabelle, Robert, Caroline, Devendra
    Houses: light green, light grey, dark blue, dark brown
    Pets: golden retriever, golden hamster, tortoise, parrot
    Jobs: police officer, police chief, bus driver, teacher
    """
  screen = read_after(lists, "")
  expect screen.answer("One answer", 4) != screen.answer("Another answer", 4)
  expect screen.text.contains("Robert   *light …2 *golden…2 *police…2")
}

test "no two names in a list look the same anywhere, however long they start alike" {
  (size, columns, shared_letters) = (each(4, 5), each(80, 120, 200), each(0..30))
  lists = ["p", "h", "t", "j"].map(letter => {
    List.filled_by(size, at => "{letter.repeat(shared_letters)}{"vwxyz"[at..at + 1]}")
  })

  text = english.headed(lists).join("\n")
  table = read_after(text, "", (columns, 24)).answer("One answer", size)
  cells = table.map(row => reading.names_in(row))
  for kind in 0..4 { expect Set.of(cells.map(row => row[kind].0)).size == size }

  grid = read_after(text, tab, (columns, 24))
  (headings, labels) = (grid.headings(), grid.labels())
  expect labels.size == 3 * size and headings.size == 3 * size
  for names in (labels + headings).chunks(size) { expect Set.of(names).size == size }
}

test "no name on the screen passes for another, even one that's copied from the screen" (
  seed: u64,
) {
  var rng = random.new(seed)
  count = english.pick(edit rng, [4, 5])
  size = english.pick(edit rng, [(80, 24), (80, 24), (110, 30), (200, 50)])
  order = english.pick(edit rng, ["listed", "hidden"])
  var lists = List.filled_by(4, _ => alike_names(edit rng, count))
  for _ in 0..3 {
    found = lists_shown("{english.headed(lists).join("\n")}\nOrder: {order}", size)
    for (kind, shown) in found { expect_no_false_name(lists[kind], shown) }
    for (kind, shown) in rng.sample(found, 4) {
      var changed = lists[kind]
      changed[rng.below(count)] = english.pick(edit rng, shown)
      if is_list(changed) { lists[kind] = changed }
    }
  }
}

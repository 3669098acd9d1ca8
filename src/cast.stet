// The names of a puzzle's people, houses, pets and jobs.
import text_search
import unicode
import ./puzzle { HouseCount, Kind, Order, Row, Thing }

pub table heading(kind: Kind) -> Str {
  :person   => "People"
  :house    => "Houses"
  :pet      => "Pets"
  :job      => "Jobs"
  :position => "Positions"
}

pub table ListProblem | message: Str {
  wrong_count         | "A list needs four or five names, with commas between them."
  blank_name          | "One of these names is blank."
  repeated_name       | "Two of these names are the same."
  unclear_and         | "Put a comma before the last name, since it could start at more than one \"and\"."
  like_position       | "With a hidden order, no house can be named for a position, such as first, middle or last."
}

// How a clue names the positions, and how the screen labels them.
pub const ordinals: List<Text> = ["first", "second", "third", "fourth", "fifth"]
const position_names: List<Text> = ["1st", "2nd", "3rd", "4th", "5th"]

// `lists` is in the order of the kinds.
pub type Cast { pub readonly row: Row, lists: List<List<Text>> }

// Returns none unless there's a list for each named kind, and all are as long.
pub fn Cast.of(take lists: List<List<Text>>, order: Order) -> Cast? {
  if lists.size != puzzle.named_kinds.size { return none }
  house_count = try HouseCount.of(lists[0].size)
  if lists.any(names => names.size != house_count) { return none }
  lists.push(copy position_names[..house_count])
  Cast { row: Row { house_count, order }, lists }
}

pub fn Cast.name(self, thing: Thing) -> Str {
  @lists[Int(puzzle.kind_of(thing))][puzzle.index_of(thing)]
}

// A list as solvers are given it. Hidden houses are alphabetical, since the designer may have
// listed them in the answer's order.
pub fn Cast.public_list(self, kind: Kind) -> List<Text> {
  names = @lists[Int(kind)]
  if kind is not :house or @row.order is :listed { return names }

  // No two names have the same key, so the designer's order never breaks a tie.
  names.sorted_by(name => (text_search.fold(key(name)), key(name)))
}

// How many columns the longest name of this kind takes.
pub fn Cast.widest(self, kind: Kind) -> Int {
  @lists[Int(kind)].map(name => unicode.display_width(name)).max() else panic("no list is empty")
}

// Words are compared by their keys, which ignore case, spacing, periods and the style of
// apostrophe.
pub fn key(words: Str) -> Text {
  plain = unicode.name_key(words).replace("’", "'").replace(".", "")
  unicode.words(plain).join(" ")
}

// Whether a name comes with its own article, as "The Oaks" and "a cat" do.
pub fn has_article(name: Str) -> Bool {
  ["the ", "a ", "an "].any(article => name.lower_ascii().starts_with(article))
}

// Reads what follows a heading, such as "cat, dog, fish, and guinea pig."
pub fn parse_list(text: Str) -> List<Text> {
  (earlier, some(last)) =
    unicode.trim(text).trim_suffix(".").cut_last(',') else fail ListProblem.wrong_count
  var names =
    earlier.split(',').map(part => unicode.words(unicode.trim(part).trim_prefix("and ")).join(" "))
  names.append(last_names(unicode.words(last), has_room: names.size + 1 < 5))
  if HouseCount.of(names.size) is none { fail ListProblem.wrong_count }
  keys = names.map(name => key(name))
  if keys.has("") { fail ListProblem.blank_name }
  if Set.of(keys).size < keys.size { fail ListProblem.repeated_name }
  names
}

// Reads the words after a list's last comma. It `has_room` if its commas give fewer than five
// names.
fn last_names(words: [Str], has_room: Bool) -> List<Text> {
  at = words.find_where(word => is_and(word)) else return [words.join(" ")]
  (before, after) = (words[..at], words[at + 1..])
  if before.is_empty() { return [after.join(" ")] }
  if not has_room { return [words.join(" ")] }
  if after.any(word => is_and(word)) { fail ListProblem.unclear_and }
  [before.join(" "), after.join(" ")]
}

fn is_and(word: Str) -> Bool { word.equals_no_case_ascii("and") }

expect key("  Dr.  O’Hara ") == "dr o'hara"
expect parse_list(" cat,dog , fish, and guinea  pig.") == ["cat", "dog", "fish", "guinea pig"]
expect parse_list("a, b, c") fails ListProblem.wrong_count
expect parse_list("a, b, c, d, e, f") fails ListProblem.wrong_count
expect parse_list("a, b, c, d,") fails ListProblem.blank_name
expect parse_list("Zoë, b, c, ZOË") fails ListProblem.repeated_name
expect parse_list(each("a, b, c and", "a, b, c, and.")) fails ListProblem.blank_name
expect parse_list("a and b and c and d") fails ListProblem.wrong_count
expect parse_list("a, and b, and c, and d") == ["a", "b", "c", "d"]

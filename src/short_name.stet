// Fits a name into its room on the screen, in a form that can't pass for another in its list.
import unicode
import extra/tui
import ./cast { Cast, key }
import ./puzzle { Place, Thing }

// A name that runs down has a letter on each row.
pub type Direction = across | down

// These number the names of a list that has digits. Each name can rule one out, so there are ten.
const signs: List<Text> = ["†", "‡", "§", "¶", "◊", "¢", "£", "¥", "¤", "¬"]

// A name that's too long for its room, with the list that it has to stand out from.
data LongName {
  name: Str,
  room: Size,
  direction: Direction,
  place: Place,
  list: List<Str>,
  other_keys: List<Text>,
}

// Takes the first form that will do, in the order of README.md's table.
pub fn of(names: Cast, thing: Thing, room: Size, direction: Direction) -> Text {
  name = names.name(thing)
  if direction.size_of(name) <= room { return name }
  if room == 0 { return "" }

  list = puzzle.kind_of(thing).things(names.row.house_count).map(each => names.name(each))
  other_keys = list.filter(other => other != name).map(other => key(other))
  long = LongName { name, room, direction, place: puzzle.index_of(thing), list, other_keys }
  if long.start() is some(start) { return start }
  if not list.any(each => each.char_list().any(is_digit)) { return long.start_and_number() }
  long.start_and_end() else long.start_and_sign()
}

// As in "Evangel…". It's none if another name starts that way.
fn LongName.start(self) -> Text? {
  ellipsis = @direction.ellipsis()
  start = @direction.start_of(@name, @room - ellipsis.char_count())
  if @tells_apart(start, "") { "{start}{ellipsis}" } else { none }
}

// As in "light …2".
fn LongName.start_and_number(self) -> Text {
  "{@direction.clip(@name, @room - 1, @direction.ellipsis())}{@place + 1}"
}

// As in "Apartmen…4". It's none if no end that fits tells the name apart.
fn LongName.start_and_end(self) -> Text? {
  // The whole of a short last word is kept, as that's usually the number.
  last_word = @name.cut_last(' ').1 else @name
  for end_room in min(@direction.size_of(last_word), (@room + 1) / 2)..@room {
    start = @direction.start_of(@name, @room - 1 - end_room)
    end = @direction.end_of(@name, end_room)
    if @tells_apart(start, end) { return "{start}…{end}" }
  }

  none
}

// As in "F…‡".
fn LongName.start_and_sign(self) -> Text {
  free_signs = signs.filter(sign => not @list.any(each => key(each).ends_with(sign)))
  "{@direction.clip(@name, @room - 1, "…")}{free_signs[@place]}"
}

// Whether no other name starts and ends like this. A name's own ellipsis could pass for a cut.
fn LongName.tells_apart(self, start: Str, end: Str) -> Bool {
  not "{start}{end}".contains("…")
    and not @other_keys.any(other => other.starts_with(key(start)) and other.ends_with(key(end)))
}

fn is_digit(char: Char) -> Bool { unicode.category(char) is :decimal_number | :other_number }

// A heading is too short to spare a row for an ellipsis that it can do without.
fn Direction.ellipsis(self) -> Str {
  if self is :across { "…" } else { "" }
}

fn Direction.size_of(self, text: Str) -> Int {
  match self {
    :across => tui.display_width(text)
    :down => unicode.grapheme_count(text)
  }
}

fn Direction.clip(self, name: Str, room: Int, ellipsis: Str) -> Text {
  if room == 0 { "" } else { "{@start_of(name, room - ellipsis.char_count())}{ellipsis}" }
}

fn Direction.start_of(self, name: Str, room: Int) -> Text {
  @that_fit(unicode.graphemes(name).list(), room).join("")
}

fn Direction.end_of(self, name: Str, room: Int) -> Text {
  @that_fit(unicode.graphemes(name).list().reversed(), room).reversed().join("")
}

fn Direction.that_fit(self, letters: [Str], room: Int) -> List<Text> {
  var kept = List<Text>(), left = room
  for letter in letters {
    left -= @size_of(letter)
    if left < 0 { break }
    kept.push(letter)
  }

  kept
}

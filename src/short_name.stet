// Fits a name into its room on the screen, in a form that can't pass for another in its list.
import unicode
import extra/tui
import ./cast { Cast, key }
import ./puzzle { Thing }

// A name that runs down has a letter on each row.
pub type Direction = across | down

// These number the names of a list that has digits. Each name can rule one out, so there are ten.
const signs: List<Text> = ["†", "‡", "§", "¶", "◊", "¢", "£", "¥", "¤", "¬"]

pub fn of(names: Cast, thing: Thing, room: Size, direction: Direction) -> Text {
  name = names.name(thing)
  if direction.size_of(name) <= room { return name }
  if room == 0 { return "" }

  list = puzzle.kind_of(thing).things(names.row.house_count).map(each => names.name(each))
  others = list.filter(other => other != name).map(other => key(other))

  // A heading is too short to spare a row for an ellipsis.
  ellipsis = if direction is :across { "…" } else { "" }
  start = direction.start_of(name, room - ellipsis.char_count())
  if tells_apart(start, "", others) { return "{start}{ellipsis}" }

  place = puzzle.index_of(thing)
  if not list.any(each => each.char_list().any(is_digit)) {
    return "{direction.clip(name, room - 1, ellipsis)}{place + 1}"
  }

  // The whole of a short last word is kept, as that's usually the number.
  last_word = name.cut_last(' ').1 else name
  for end_room in min(direction.size_of(last_word), (room + 1) / 2)..room {
    (head, tail) = (direction.start_of(name, room - 1 - end_room), direction.end_of(name, end_room))
    if tells_apart(head, tail, others) { return "{head}…{tail}" }
  }

  free_signs = signs.filter(sign => not list.any(each => key(each).ends_with(sign)))
  "{direction.clip(name, room - 1, "…")}{free_signs[place]}"
}

// Whether no other name starts and ends like this. A name's own ellipsis could pass for a cut.
fn tells_apart(start: Str, end: Str, other_keys: [Text]) -> Bool {
  not "{start}{end}".contains("…")
    and not other_keys.any(other => other.starts_with(key(start)) and other.ends_with(key(end)))
}

fn is_digit(char: Char) -> Bool { unicode.category(char) is :decimal_number | :other_number }

fn Direction.size_of(self, text: Str) -> Int {
  match self {
    :across => tui.display_width(text)
    :down => unicode.grapheme_count(text)
  }
}

fn Direction.clip(self, name: Str, room: Int, ellipsis: Str) -> Text {
  if room == 0 { "" } else { "{@start_of(name, room - ellipsis.char_count())}{ellipsis}" }
}

fn Direction.start_of(self, name: Str, room: Int) -> Text {
  @that_fit(unicode.graphemes(name).list(), room).join("")
}

fn Direction.end_of(self, name: Str, room: Int) -> Text {
  @that_fit(unicode.graphemes(name).list().reversed(), room).reversed().join("")
}

fn Direction.that_fit(self, letters: [Str], room: Int) -> List<Text> {
  var kept = List<Text>(), left = room
  for letter in letters {
    left -= @size_of(letter)
    if left < 0 { break }
    kept.push(letter)
  }

  kept
}

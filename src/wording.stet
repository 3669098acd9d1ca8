// Puts findings into English.
import ./cast { Cast }
import ./puzzle { Clue, Thing }

// Words a pairing or its opposite as a clue that could be typed in.
pub fn fact(names: Cast, clue: Clue) -> Text {
  require clue.relation is :same_house and clue.object == clue.alternative

  (affirmed, denied) = match puzzle.kind_of(clue.object) {
    :position if puzzle.kind_of(clue.subject) is :house => ("is", "is not")
    :house | :position => ("lives in", "does not live in")
    :pet => ("owns", "does not own")
    :person | :job => ("is", "is not")
  }

  subject = match puzzle.kind_of(clue.subject) {
    :person => "{names.name(clue.subject)}"
    :job | :house | :position => capitalized(object(names, clue.subject))
    :pet if cast.has_article(names.name(clue.subject)) => "The owner of {names.name(clue.subject)}"
    :pet => "The {names.name(clue.subject)} owner"
  }

  "{subject} {if clue.is_denied { denied } else { affirmed }} {object(names, clue.object)}."
}

// The phrase starts with an article, or with "house".
fn capitalized(phrase: Str) -> Text { "{phrase[..1].upper_ascii()}{phrase[1..]}" }

fn object(names: Cast, thing: Thing) -> Text {
  name = names.name(thing)
  match puzzle.kind_of(thing) {
    :position => "the {cast.ordinals[puzzle.index_of(thing)]} house"
    :person => name
    :house | :pet | :job if cast.has_article(name) => name
    :house if name.to_int() is not none => "house {name}"
    :house if not name.lower_ascii().ends_with("house") => "the {name} house"
    :house | :pet | :job => "the {name}"
  }
}

// Takes positions that count from 0, and returns "line 3" or "lines 3, 5 and 8".
pub fn numbered(noun: Str, positions: [Size]) -> Text {
  "{noun}{if positions.size == 1 { "" } else { "s" }} {listed(positions.map(at => "{at + 1}"))}"
}

pub fn listed(items: [Text]) -> Text {
  if items.size < 2 { return items.join("") }
  "{items[..items.size - 1].join(", ")} and {items[items.size - 1]}"
}

// Puts findings into English.

// Takes positions that count from 0, and returns "line 3" or "lines 3, 5 and 8".
pub fn numbered(noun: Str, positions: [Size]) -> Text {
  "{noun}{if positions.size == 1 { "" } else { "s" }} {listed(positions.map(at => "{at + 1}"))}"
}

pub fn listed(items: [Text]) -> Text {
  if items.size < 2 { return items.join("") }
  "{items[..items.size - 1].join(", ")} and {items[items.size - 1]}"
}

expect numbered("line", [2]) == "line 3"
expect numbered("clue", [2, 4, 7]) == "clues 3, 5 and 8"

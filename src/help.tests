import ./draft
import ./key_codes { help_key }
import ./samples
import ./sessions { screen_after }

test "every pattern on the page is read as a clue" {
  expect draft.parse("{samples.lists}{patterns.join("\n")}").lines[4..]
    .all(line => line is :clue(_))
}

test "F1 shows the help, which keeps keys from the text until it's closed" {
  expect screen_after(samples.lists, help_key).contains("is a comment.")
  closed = screen_after(samples.lists, "{help_key}xyz{help_key}Ann")
  expect closed.contains(" 5 ? Ann") and not closed.contains("is a comment.")
}

test "the help fits a standard screen, with the heading and the clues about positions" {
  shown = screen_after(samples.lists, help_key)
  for part in [
    "Help (Esc closes this)",
    "Ann owns the cat.",
    "The red house is the last house.",
    "Order: hidden",
    "more of the grid",
    "is a comment.",
  ] {
    expect shown.contains(part)
  }

  expect not shown.contains("…")
    and shown.cut_text("is a comment.").1 is some(rest)
    and rest.contains("──────")
}

// The text on the screen, with its numbers and marks.
import ./key_codes { enter, page_up, to_top, up }
import ./samples
import ./sessions { frame_after, screen_after }

test "what's typed appears on numbered lines" {
  frame = frame_after("", "one{enter}two{up}!")
  expect frame.text().contains(" 1 ? one!") and frame.text().contains(" 2 ? two")
  expect frame.cursor == (9, 1)
}

test "a long line wraps, and the caret follows it" {
  frame = frame_after("", "{"word ".repeat(3)}猫猫", (48, 10))
  expect frame.text().contains("\n     猫猫") and frame.cursor == (9, 2)
}

test "a long text scrolls to keep the caret in view" {
  text = List.filled_by(100, line => "line {line + 1}.").join("\n")
  expect screen_after(text, "").contains("line 100.")
  expect screen_after(text, page_up.repeat(5)).contains("line 50.")
  expect screen_after(text, to_top).contains("line 1.")
}

test "marks stay beside their lines when the text scrolls" {
  text = "{samples.finished}{"\n".repeat(60)}Ann is not Bob\nHello\n# Fine"
  screen = screen_after(text, "")
  expect screen.contains("72 ~ Ann is not Bob") and screen.contains("73 ? Hello")
  expect screen.contains("74   # Fine")
}

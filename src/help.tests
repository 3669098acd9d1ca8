import ./draft
import ./samples

test "every pattern on the page is read as a clue" {
  expect draft.parse("{samples.lists}{patterns.join("\n")}").lines[4..]
    .all(line => line is :clue(_))
}

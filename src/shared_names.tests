// What the designer sees when a name has two meanings. grammar.tests tries made-up lists of them.
import ./key_codes { down, enter, right, to_top, up }
import ./samples
import ./sessions { read_after, screen_after }

// A person and a house

test "a sentence about where Green is gets marked, if that's a person and a house" {
  line = each(
    "Green is next to the baker.",
    "Green is at one end.",
    "Green is not next to the vet.",
    "Green is directly left of the vet.",
  )
  shown = screen_after("{samples.green}{line}\n{each("", "Order: hidden")}", up)
  expect shown.contains("13 ? {line}") and shown.contains("This could mean two things.")
  expect shown.contains("Too weak")
}

test "a sentence can say which Green it means, and needn't if there's only one" {
  (text, baker) = each(
    ("{samples.green}Green lives next to the baker.", "Dev"),
    ("{samples.green}The green house is next to the baker.", "Ann"),
    ("{samples.green.replace("Green", "Cara")}Green is next to the baker.", "Ann"),
  )
  shown = read_after(text, "")
  expect shown.text.contains("Finished")
  expect shown.answer("The answer", 4).any(row => row.starts_with(baker) and row.ends_with("baker"))
}

// A person and a job

test "a second choice is marked if it could be a person, or a job that shares the first's article" {
  (lines, marked, verdict) = each(
    ("Baker is the mason or cook.", "13 ? Baker", "Too weak"),
    ("Baker is a mason or cook.", "13 ? Baker", "Too weak"),
    ("The cook lives next to the smith or baker.", "13 ? The cook", "Too weak"),
    (
      "Baker is the cook.\nThe cat owner is neither the smith nor cook.",
      "14 ? The cat",
      "Not finished",
    ),
  )
  shown = screen_after("{samples.cook}{lines}", "")
  expect shown.contains(marked) and shown.contains("This could mean two things.")
  expect shown.contains(verdict)
}

test "other choices are read, though people are named for jobs" {
  line = each("Baker is the mason or the cook.", "Baker owns the cat or dog.")
  weak = screen_after("{samples.cook}{line}", "")
  expect weak.contains("13 ~ {line}") and weak.contains("Too weak")

  finished = read_after("{samples.cook}The cook is Baker or Mason.", "")
  expect finished.text.contains("Finished")
  expect finished.answer("The answer", 4)[0].words().list() == ["Baker", "red", "cat", "cook"]
}

// Other cases

test "a sentence that can't be read keeps its own note, though it has a shared name" {
  wrong_object = "What follows the verb isn't a listed name of the right kind."
  (text, line, note) = each(
    (
      samples.green,
      "Green is next to the fifth house.",
      "A row of four has no fifth house, and no middle one.",
    ),
    (samples.green, "Green is next to the plumber.", wrong_object),
    (samples.cook, "Baker is the plumber or cook.", wrong_object),
  )
  shown = screen_after("{text}{line}", "", (140, 24))
  expect shown.contains("13 ? {line}") and shown.contains(note)
}

test "a second choice that's a job and a house, but nobody's name, is the house" {
  text = """
    People: Ann, Bob, Cara, Dev
    Houses: red, green, pilot, white
    Pets: cat, dog, fish, parrot
    Jobs: baker, doctor, pilot, vet
    Ann is the baker.

    """
  bare = screen_after(text, "Ann lives next to the baker or pilot.")
  expect bare.contains(" 5   Ann") and bare.contains(" 6   Ann") and not bare.contains("?")
  expect bare.contains("Ann    │× · × ·│")

  either = screen_after(text, "Ann lives next to the baker or the pilot.")
  expect either.contains(" 6 ? Ann") and either.contains("This could mean two things.")
}

test "a house named first wins over the position, until the order is hidden" {
  text = "{samples.lists.replace("red, green, blue, white", "last, first, red, blue")}Ann lives in the first house."
  expect screen_after(text, "").contains("Ann     │× ● × ×│")

  both = screen_after(text, "{enter}Ann lives in the second house.")
  expect both.contains(" 5 ~ Ann") and both.contains(" 6 ~ Ann")

  hidden =
    screen_after("{text}\nAnn lives in the second house.", "{enter}Order: hidden{to_top}{down}")
  expect hidden.contains(" 2 ? Houses:") and hidden.contains("Not started")
  expect hidden.contains("With a hidden order, no house can be")
}

import ./key_codes { enter }
import ./sessions { read_after, screen_after }

test "an \"and\" after the last comma separates two names, where a list has room for them" {
  cases: List<(Str, List<Text>)> = [
    ("Ann, Bob, Sandy AND Dev", ["Ann", "Bob", "Sandy", "Dev"]),
    ("red, green, blue, and black and white", ["red", "green", "blue", "black and white"]),
    ("black and white, red, green, blue", ["black and white", "red", "green", "blue"]),
    ("red, green, blue, tan, black and white", ["red", "green", "blue", "tan", "black and white"]),
  ]
  for (text, names) in cases { expect parse_list(text) == names }
}

// Each has this many of the word "and" in it.
const shapes: List<(Text, Size)> = [
  ("Andy # Sand", 0),
  ("rock-and-roll #", 0),
  ("black And white #", 1),
  ("this and that and #", 2),
]

test "a list in ordinary English is read as the names that were meant, or else is marked" {
  picked = List.filled_by(each(4, 5), _ => each(shapes))
  names = List.filled_by(picked.size, at => picked[at].0.replace("#", "{at}"))
  last = names.size - 1
  for joint in [", and ", ",AND\u{a0}", " and ", "  And\t", ", "] {
    text = " {names[..last].join(", ")}{joint}{names[last]}."
    is_clear = match joint {
      ", and " | ",AND\u{a0}" => true
      ", " => names.size == 5 or picked[last].1 == 0
      else => picked[last - 1].1 == 0 and picked[last].1 == 0
    }

    if is_clear {
      expect parse_list(text) == names
    } else if joint == ", " and picked[last].1 == 1 {
      // This is just how a list of five is written.
      expect parse_list(text) == names[..last] + ["black", "white {last}"]
    } else {
      note = { parse_list(text).join("|") } catch problem { copy problem.message }
      expect note.contains("a comma before the last name")
    }
  }
}

test "lists that end like \"Dev and Eve\" make a puzzle of five" {
  text = """
    People: Ann, Bob, Cara, Dev and Eve
    Houses: red, green, blue, white and yellow
    Pets: cat, dog, fish, owl and rabbit
    Jobs: baker, doctor, pilot, vet and teacher
    Ann lives in the red house.
    Ann owns the cat.
    Ann is the baker.
    Bob lives in the green house.
    Bob owns the dog.
    Bob is the doctor.
    Cara lives in the blue house.
    Cara owns the fish.
    Cara is the pilot.
    """
  expect screen_after(text, "").lines()[0].trim() == "Too weak: more than one answer fits"

  shown = read_after(
    text,
    "{enter}Dev lives in the white house.{enter}Dev owns the owl.{enter}Dev is the vet.",
  )
  expect shown.text.contains("Finished")
  expect shown.answer("The answer", 5)[4].words().list() == ["Eve", "yellow", "rabbit", "teacher"]
}

// The answers below the grid.
import ./samples
import ./sessions { read_after, screen_after }

test "a finished puzzle shows its answer" {
  screen = screen_after(samples.finished, "")
  expect screen.contains("The answer") and screen.contains("Dev   blue   parrot  baker")
  expect not screen.contains("*") and not screen.contains("Another answer")
}

test "a weak puzzle shows two answers, with their differences starred" {
  screen = screen_after(samples.finished.replace("Ann is not the baker.", ""), "")
  (_, some(answers)) = screen.cut_text("One answer") else panic("there's no answer")
  expect answers.contains("Another answer")
  expect answers.contains("Ann  *green  cat    *teacher")
    and answers.contains("Ann  *blue   cat    *baker")
}

test "mirror images are different answers, with just their positions starred" {
  var text: Text = samples.hidden_lists
  for (person, house, pet, job) in [
    ("Ann", "red", "cat", "baker"),
    ("Bob", "green", "dog", "doctor"),
    ("Cara", "blue", "fish", "pilot"),
  ] {
    text.add(
      "{person} lives in the {house} house.\n{person} owns the {pet}.\n{person} is the {job}.\n"
    )
  }

  text.add("Ann lives next to Bob.\nBob lives next to Cara.\nAnn lives at one end.\n")
  weak = read_after(text, "")
  expect weak.text.contains("Too weak")
    and weak.text.contains("128 of 160")
    and weak.text.count("*") == 8
  expect weak.answer("One answer", 4) == [
    "Ann   red    cat     baker  *1st",
    "Bob   green  dog     doctor *2nd",
    "Cara  blue   fish    pilot  *3rd",
    "Dev   white  parrot  vet    *4th",
  ]
  expect weak.answer("Another answer", 4).map(row => copy row.last_bytes(4))
    == ["*4th", "*3rd", "*2nd", "*1st"]

  finished = read_after(text, "The white house is left of the green house.")
  expect finished.text.contains("Finished")
  expect finished.answer("The answer", 4).map(row => copy row.last_bytes(4))
    == [" 4th", " 3rd", " 2nd", " 1st"]
}

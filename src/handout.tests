import ./samples

test "a puzzle that isn't finished has no handout" {
  text = each("", samples.lists, "{samples.finished}Ann is Bob", "{samples.finished}Hello")
  expect of(App(text)) is none
}

expect of(App(samples.finished)) is some(text) and text.starts_with("Logic puzzle\n")

test "a handout has the clues without the comments, then the hints and the answer" {
  expect of(App("Title: Elm Row\n# Too easy?\n{samples.finished}")) == """
    Elm Row

    Four people live in a row of houses, which are listed from left to right.
    Each person has a different house, pet and job. "Left of" and "right of" mean
    at any distance, unless a clue says "directly".

    People: Ann, Bob, Cara, Dev
    Houses: red, green, blue, white
    Pets: cat, dog, fish, parrot
    Jobs: baker, doctor, pilot, teacher

    CLUES
     1. Ann owns the cat.
     2. The baker lives in the blue house.
     3. Cara lives directly left of Ann.
     4. The dog owner lives right of the baker.
     5. The pilot owns the fish.
     6. Bob is the doctor.
     7. Ann is not the baker.

    HINTS
     1. From clue 1: Ann owns the cat.
     2. From clue 6: Bob is the doctor.
     3. From clue 2: The baker lives in the blue house.
     4. From clue 5: The pilot owns the fish.
     5. From clue 4, with hint 3: The dog owner lives in the white house.
     6. From clue 7, with hints 1, 2 and 4: Ann is the teacher.
     7. From clue 3, with hints 1, 3, 5 and 6: Ann lives in the green house.
     8. From clue 3, with hints 1, 3, 5 and 6: Cara lives in the red house.
    The rest follows by elimination.

    ANSWER
    House  Person  Pet     Job
    red    Cara    fish    pilot
    green  Ann     cat     teacher
    blue   Dev     parrot  baker
    white  Bob     dog     doctor

    """
}

// Puzzles that several modules' tests use.

// These take lines 1 to 4, so the first clue after them is on line 5.
pub const lists = """
  People: Ann, Bob, Cara, Dev
  Houses: red, green, blue, white
  Pets: cat, dog, fish, parrot
  Jobs: baker, doctor, pilot, teacher

  """

// Every one of these is needed. The answer, from left to right, is:
//   Cara red fish pilot, Ann green cat teacher, Dev blue parrot baker, Bob white dog doctor
pub const clues = """
  Ann owns the cat.
  The baker lives in the blue house.
  Cara lives directly left of Ann.
  The dog owner lives right of the baker.
  The pilot owns the fish.
  Bob is the doctor.
  Ann is not the baker.

  """

pub const finished = "{lists}{clues}"

// Lists of five, with a name that's too long for a standard screen.
pub const five = """
  People: Ann, Bob, Cara, Dev, Evangelina Montgomery
  Houses: red, green, blue, white, yellow
  Pets: cat, dog, fish, parrot, guinea pig
  Jobs: baker, doctor, pilot, teacher, vet
  """

const harbor_bytes: [u8] = embed "../examples/harbor.txt"

// A finished puzzle of five, whose clues are on lines 7 to 16.
pub fn harbor() -> Text { harbor_bytes.utf8_lossy() }

// The same, with two dimmed clues among the others.
pub fn harbor_with_spares() -> Text {
  harbor()
    .replace("The pilot lives", "Dara is not the pilot.\nThe pilot lives")
    .replace("The vet lives", "# spare\nThe pilot does not own the cat.\nThe vet lives")
}

const zebra_bytes: [u8] = embed "../examples/zebra.txt"

// A finished puzzle of five, whose order is hidden.
pub fn zebra() -> Text { zebra_bytes.utf8_lossy() }

pub fn zebra_with_spare() -> Text {
  zebra().replace("Kofi lives", "Lena lives at one end.\nKofi lives")
}

// The heading is on line 5, so the first clue after it is on line 6.
pub const hidden_lists = """
  People: Ann, Bob, Cara, Dev
  Houses: red, green, blue, white
  Pets: cat, dog, fish, parrot
  Jobs: baker, doctor, pilot, vet
  Order: hidden

  """

// This is finished too. The heading is on line 17, and three more clues follow it.
pub fn hidden_harbor() -> Text {
  """
    {harbor()}ORDER: Hidden
    The green house is directly right of the white house.
    Ada lives in the yellow house.
    The cat owner lives next to the red house.

    """
}

// A person and a house are both called Green. Only the baker and the vet are left to settle.
pub const green = """
  People: Ann, Bob, Green, Dev
  Houses: red, green, blue, white
  Pets: cat, dog, fish, parrot
  Jobs: baker, doctor, pilot, vet
  Ann lives in the red house.
  Bob lives in the green house.
  Dev lives in the white house.
  Ann owns the cat.
  Bob owns the dog.
  Dev owns the fish.
  Bob is the doctor.
  Green is the pilot.

  """

// Each person shares a name with a job. Baker is the cook or the mason.
pub const cook = """
  People: Baker, Cook, Mason, Smith
  Houses: red, green, blue, white
  Pets: cat, dog, fish, parrot
  Jobs: baker, cook, mason, smith
  Baker lives in the red house.
  Cook lives in the green house.
  Mason lives in the blue house.
  Baker owns the cat.
  Cook owns the dog.
  Mason owns the fish.
  Mason is the baker.
  Cook is the smith.

  """

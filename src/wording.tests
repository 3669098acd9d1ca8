import ./draft
import ./grammar { Grammar }
import ./samples

expect numbered("line", [2]) == "line 3"
expect numbered("clue", [2, 4, 7]) == "clues 3, 5 and 8"

fn cast_with_houses(houses: Str) -> Cast {
  draft.parse(samples.lists.replace("red, green, blue, white", houses)).cast
    else panic("a list is wrong")
}

const odd_houses = "red, 2, lighthouse, Manor House"

test "a house is worded to suit its name" {
  names = cast_with_houses(odd_houses)
  expect fact(names, Clue(0, :same_house, 5)) == "Ann lives in the red house."
  expect fact(names, Clue(15, :same_house, 6)) == "The baker lives in house 2."
  expect fact(names, Clue(10, :same_house, 7).opposite())
    == "The cat owner does not live in the lighthouse."
}

test "every fact reads back as itself" {
  names = cast_with_houses(odd_houses)
  reader = Grammar(names)
  for pairing in puzzle.pairings(4) {
    for clue in [pairing, pairing.opposite()] { expect reader.parse(fact(names, clue)) == clue }
  }
}

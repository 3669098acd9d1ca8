import ./draft
import ./english
import ./grammar { Grammar }
import ./samples

expect numbered("line", [2]) == "line 3"
expect numbered("clue", [2, 4, 7]) == "clues 3, 5 and 8"

fn cast_with_houses(houses: Str, lists: Str = samples.lists) -> Cast {
  draft.parse(lists.replace("red, green, blue, white", houses)).cast else panic("a list is wrong")
}

const odd_houses = "red, 2, lighthouse, Manor House"

test "a house is worded to suit its name" {
  names = cast_with_houses(odd_houses)
  expect fact(names, Clue(0, :same_house, 5)) == "Ann lives in the red house."
  expect fact(names, Clue(15, :same_house, 6)) == "The baker lives in house 2."
  expect fact(names, Clue(10, :same_house, 7).opposite())
    == "The cat owner does not live in the lighthouse."
}

test "a position is worded as a house" {
  names = cast_with_houses(odd_houses, samples.hidden_lists)
  expect fact(names, Clue(0, :same_house, 23)) == "Ann lives in the fourth house."
  expect fact(names, Clue(5, :same_house, 21)) == "The red house is the second house."
  expect fact(names, Clue(6, :same_house, 20).opposite()) == "House 2 is not the first house."
}

test "a name that has its own article gets no other" {
  lists = """
    People: Ann, Bob, Cara, Dev
    Houses: The Oaks, the red house, Theatre, Annex
    Pets: a cat, an owl, ant, dog
    Jobs: the baker, an artist, actor, vet
    """
  names = draft.parse(lists).cast else panic("a list is wrong")
  expect fact(names, Clue(0, :same_house, 5)) == "Ann lives in The Oaks."
  expect fact(names, Clue(15, :same_house, 10)) == "The baker owns a cat."
  expect fact(names, Clue(11, :same_house, 6)) == "The owner of an owl lives in the red house."
  expect fact(names, Clue(16, :same_house, 12)) == "An artist owns the ant."
  expect fact(names, Clue(17, :same_house, 7)) == "The actor lives in the Theatre house."
  expect Grammar(names).parse("Ann is the baker.") == Clue(0, :same_house, 15)
}

test "every fact reads back as itself" {
  names = cast_with_houses(odd_houses, each(samples.lists, samples.hidden_lists))
  reader = Grammar(names)
  for pairing in puzzle.pairings(names.row) {
    for clue in [pairing, pairing.opposite()] { expect reader.parse(fact(names, clue)) == clue }
  }
}

const articles: List<Text> = ["the", "a", "an"]

test "however the names are listed, a fact has no two articles in a row, and reads back" {
  before = each("", "the ", "The ", "THE ", "a ", "A ", "an ", "An ", "the", "an")
  after = each("", " house")
  lists = english.plain_lists(5).map(names => names.map(name => "{before}{name}{after}"))
  names = Cast.of(lists, each(puzzle.Order.all)) else panic("a list is wrong")
  reader = Grammar(names)
  for pairing in puzzle.pairings(names.row) {
    said = fact(names, pairing)
    words = said.lower_ascii().words().map(word => copy word)
    for at in 1..words.size {
      expect not (articles.has(words[at - 1]) and articles.has(words[at]))
    }

    expect reader.parse(said) == pairing
  }
}

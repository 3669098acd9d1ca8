const ann: Thing = 0
const mary_jane: Thing = 1
const red: Thing = 5
const blue: Thing = 6
const white: Thing = 8
const cat: Thing = 10
const guinea_pig: Thing = 11
const baker: Thing = 15
const artist: Thing = 16

fn grammar_of(lists: [Str]) -> Grammar {
  Grammar(Cast.of(lists.map(list => cast.parse_list(list))) else panic("the lists differ in size"))
}

fn read(sentence: Str) -> Clue {
  grammar_of([
    "Ann, Mary Jane, Baker, Zoë",
    "red, blue, green, white",
    "cat, guinea pig, dog, owl",
    "baker, artist, vet, pilot",
  ]).parse(sentence)
}

fn either(subject: Thing, relation: Relation, object: Thing, alternative: Thing) -> Clue {
  Clue { subject, relation, object, alternative, is_denied: false }
}

test "each verb has its relation, and its denial" {
  cases: List<(Str, Str, Relation, Thing)> = [
    ("owns the cat", "does not own the cat", :same_house, cat),
    ("has a guinea pig", "doesn't have a guinea pig", :same_house, guinea_pig),
    ("keeps the cat", "doesn’t keep the cat", :same_house, cat),
    ("is the baker", "is not the baker", :same_house, baker),
    ("is an artist", "isn't an artist", :same_house, artist),
    ("lives in the red house", "does not live in the red house", :same_house, red),
    ("lives next to Mary Jane", "doesn't live next to Mary Jane", :next_to, mary_jane),
    ("lives next to the red house", "doesn't live next to the red house", :next_to, red),
    ("lives left of the baker", "does not live left of the baker", :left_of, baker),
    (
      "lives somewhere right of the baker",
      "does not live to the right of the baker",
      :right_of,
      baker,
    ),
    (
      "lives directly left of the baker",
      "doesn't live directly left of the baker",
      :just_left_of,
      baker,
    ),
    (
      "lives directly to the right of a baker",
      "doesn't live directly right of a baker",
      :just_right_of,
      baker,
    ),
  ]
  for (affirmed, denied, relation, object) in cases {
    expect read("Ann {affirmed}.") == Clue(ann, relation, object)
    expect read("Ann {denied}.") == Clue { ..Clue(ann, relation, object), is_denied: true }
  }
}

test "someone can be named by a pet, a house or a job" {
  owner = each("The cat owner", "The owner of the cat", "The person who owns the cat")
  expect read("{owner} is the baker.") == Clue(cat, :same_house, baker)
  expect read("The person in the red house is the cat owner.") == Clue(red, :same_house, cat)
  expect read("The baker is Baker.") == Clue(baker, :same_house, 2)
}

test "a clue can offer two objects, or deny both" {
  pets = either(ann, :same_house, cat, guinea_pig)
  expect read("Ann owns the cat or the guinea pig.") == pets
  expect read("Ann owns either the cat or the guinea pig.") == pets
  expect read("Ann does not own the cat or the guinea pig.") == pets.opposite()
  expect read("Ann owns neither the cat nor the guinea pig.") == pets.opposite()
  expect read("Ann lives in the red or blue house.") == either(ann, :same_house, red, blue)
  expect read("Ann lives at one end.") == either(ann, :same_house, red, white)
  expect read("Ann doesn't live at either end.") == either(ann, :same_house, red, white).opposite()
}

expect read("  ZOË   owns the CAT") == Clue(3, :same_house, cat)
expect read("Ann likes the cat.") fails SentenceProblem.no_verb
expect read("Zed owns the cat.") fails SentenceProblem.unknown_subject
expect read("The cat is the baker.") fails SentenceProblem.unknown_subject
expect read("Ann never owns the cat.") fails SentenceProblem.unknown_subject

test "no word of a sentence is ignored" {
  rest = each(
    "owns the baker",
    "owns the cat?",
    "owns no cat",
    "owns the cat and the dog",
    "owns the cat or the dog or the owl",
    "owns the cat. Baker owns the dog.",
    "does not own neither the cat nor the dog",
    "is not not the baker",
    "lives next to the cat",
  )
  expect read("Ann {rest}") fails SentenceProblem.unknown_object
}

test "a sentence with two meanings is refused, and other odd names work" {
  grammar =
    grammar_of(["A, Is, Not A, D", "1, 2, 3, 4", "cat, dog, cat or dog, owl", "w, x, y, cat owner"])
  expect grammar.parse("Is is a w") == Clue(1, :same_house, 15)
  expect grammar.parse("A lives in house 2") == Clue(0, :same_house, 6)
  expect grammar.parse(
    each("D is not A", "A owns the cat or dog", "A is the cat owner")
  ) fails SentenceProblem.ambiguous
}

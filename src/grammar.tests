import random { Rng }
import ./english { English, Lists, pick }

const ann: Thing = 0
const mary_jane: Thing = 1
const red: Thing = 5
const blue: Thing = 6
const white: Thing = 8
const cat: Thing = 10
const guinea_pig: Thing = 11
const baker: Thing = 15
const artist: Thing = 16
const first: Thing = 20
const second: Thing = 21
const third: Thing = 22
const fourth: Thing = 23
const fifth: Thing = 24

fn grammar_of(lists: [Str]) -> Grammar {
  Grammar(
    Cast.of(lists.map(list => cast.parse_list(list)), :listed)
      else panic("the lists differ in size")
  )
}

fn read(sentence: Str) -> Clue {
  grammar_of([
    "Ann, Mary Jane, Baker, Zoë",
    "red, blue, green, white",
    "cat, guinea pig, dog, owl",
    "baker, artist, vet, pilot",
  ]).parse(sentence)
}

fn either(subject: Thing, relation: Relation, object: Thing, alternative: Thing) -> Clue {
  Clue { subject, relation, object, alternative, is_denied: false }
}

test "each verb has its relation, and its denial" {
  cases: List<(Str, Str, Relation, Thing)> = [
    ("owns the cat", "does not own the cat", :same_house, cat),
    ("has a guinea pig", "doesn't have a guinea pig", :same_house, guinea_pig),
    ("keeps the cat", "doesn’t keep the cat", :same_house, cat),
    ("is the baker", "is not the baker", :same_house, baker),
    ("is an artist", "isn't an artist", :same_house, artist),
    ("lives in the red house", "does not live in the red house", :same_house, red),
    ("lives next to Mary Jane", "doesn't live next to Mary Jane", :next_to, mary_jane),
    ("lives next to the red house", "doesn't live next to the red house", :next_to, red),
    ("lives left of the baker", "does not live left of the baker", :left_of, baker),
    (
      "lives somewhere right of the baker",
      "does not live to the right of the baker",
      :right_of,
      baker,
    ),
    (
      "lives directly left of the baker",
      "doesn't live directly left of the baker",
      :just_left_of,
      baker,
    ),
    (
      "lives directly to the right of a baker",
      "doesn't live directly right of a baker",
      :just_right_of,
      baker,
    ),
  ]
  for (affirmed, denied, relation, object) in cases {
    expect read("Ann {affirmed}.") == Clue(ann, relation, object)
    expect read("Ann {denied}.") == Clue { ..Clue(ann, relation, object), is_denied: true }
  }
}

test "someone can be named by a pet, a house or a job" {
  owner = each("The cat owner", "The owner of the cat", "The person who owns the cat")
  expect read("{owner} is the baker.") == Clue(cat, :same_house, baker)
  expect read("The person in the red house is the cat owner.") == Clue(red, :same_house, cat)
  expect read("The baker is Baker.") == Clue(baker, :same_house, 2)
}

test "a clue can offer two objects, or deny both" {
  pets = either(ann, :same_house, cat, guinea_pig)
  expect read("Ann owns the cat or the guinea pig.") == pets
  expect read("Ann owns either the cat or the guinea pig.") == pets
  expect read("Ann does not own the cat or the guinea pig.") == pets.opposite()
  expect read("Ann owns neither the cat nor the guinea pig.") == pets.opposite()
  expect read("Ann lives in the red or blue house.") == either(ann, :same_house, red, blue)
  expect read("Ann lives at one end.") == either(ann, :same_house, red, white)
  expect read("Ann doesn't live at either end.") == either(ann, :same_house, red, white).opposite()
}

expect read("  ZOË   owns the CAT") == Clue(3, :same_house, cat)
expect read("Ann likes the cat.") fails SentenceProblem.no_verb
expect read("Zed owns the cat.") fails SentenceProblem.unknown_subject
expect read("The cat is the baker.") fails SentenceProblem.unknown_subject
expect read("Ann never owns the cat.") fails SentenceProblem.unknown_subject

test "no word of a sentence is ignored" {
  rest = each(
    "owns the baker",
    "owns the cat?",
    "owns no cat",
    "owns the cat and the dog",
    "owns the cat or the dog or the owl",
    "owns the cat. Baker owns the dog.",
    "does not own neither the cat nor the dog",
    "is not not the baker",
    "lives next to the cat",
  )
  expect read("Ann {rest}") fails SentenceProblem.unknown_object
}

test "a sentence with two meanings is refused, and other odd names work" {
  grammar =
    grammar_of(["A, Is, Not A, D", "1, 2, 3, 4", "cat, dog, cat or dog, owl", "w, x, y, cat owner"])
  expect grammar.parse("Is is a w") == Clue(1, :same_house, 15)
  expect grammar.parse("A lives in house 2") == Clue(0, :same_house, 6)
  expect grammar.parse(
    each("D is not A", "A owns the cat or dog", "A is the cat owner")
  ) fails SentenceProblem.ambiguous
}

test "a name can start with the word either" {
  grammar =
    grammar_of(["A, B, C, D", "1, 2, 3, 4", "cat, either cat, either dog, owl", "w, x, y, z"])
  expect grammar.parse("A owns either cat or owl") fails SentenceProblem.ambiguous
  expect grammar.parse("A owns either dog or owl") == either(0, :same_house, 12, 13)
}

test "the ends of a row of five are its first and fifth houses" {
  expect reader_of(english.plain_lists(5)).parse("Ann lives at one end.")
    == either(ann, :same_house, 5, 9)
}

test "a position can stand wherever a house can" {
  expect read("Ann lives in the first house.") == Clue(ann, :same_house, first)
  expect read("The person in the last house owns the cat.") == Clue(fourth, :same_house, cat)
  expect read("Ann lives left of the third house.") == Clue(ann, :left_of, third)
  expect read("Ann lives in the first house or the red house.")
    == either(ann, :same_house, first, red)
  expect read("Ann lives in the first or second house.") == either(ann, :same_house, first, second)
  expect reader_of(english.plain_lists(5)).parse("Ann lives in the middle house or the last house.")
    == either(ann, :same_house, third, fifth)
}

test "a row of four has no fifth or middle house" {
  sentence =
    each("Ann lives in _", "The person in _ is Ann", "Ann lives next to the red house or _")
  expect read(
    sentence.replace("_", each("the fifth house", "the middle house"))
  ) fails SentenceProblem.no_such_position
}

test "a house that's named for a position wins over it, beside other positions too" {
  houses = "last, {each("first", "The First", "first house")}, middle, blue"
  grammar = grammar_of(["Ann, B, C, D", houses, "cat, dog, fish, owl", "w, x, y, z"])
  expect grammar.parse("Ann lives in the first house") == Clue(ann, :same_house, 6)
  expect grammar.parse("Ann lives in the middle house") == Clue(ann, :same_house, 7)
  expect grammar.parse("Ann lives in the first house or the third house")
    == either(ann, :same_house, 6, third)
}

test "other names that look like positions keep their meaning" {
  grammar = grammar_of(["Ann, Last, C, D", "1, 2, 3, 4", "cat, first, fish, owl", "w, fifth, y, z"])
  expect grammar.parse("Ann lives next to Last") == Clue(ann, :next_to, 1)
  expect grammar.parse("Ann is the owner of the first") == Clue(ann, :same_house, 11)
  expect grammar.parse("Ann lives left of the fifth") == Clue(ann, :left_of, 16)
  expect grammar.parse("Last lives in the last house") == Clue(1, :same_house, fourth)
}

test "a house or a position can be the subject" {
  expect read("The red house is directly right of the white house.")
    == Clue(red, :just_right_of, white)
  expect read("The last house isn't next to the cat owner.")
    == Clue(fourth, :next_to, cat).opposite()
  expect read("The blue house is at one end.") == either(blue, :same_house, red, white)
  expect read("The red house is the second house.") == Clue(red, :same_house, second)
  expect read("The red house is neither the first house nor the last house.")
    == either(red, :same_house, first, fourth).opposite()
}

test "a house isn't someone, and someone isn't a house" {
  expect read(
    each("The red house owns the cat", "The red house lives next to Ann")
  ) fails SentenceProblem.unknown_subject
  expect read("The purple house is next to Ann") fails SentenceProblem.unknown_house
  expect read(
    each(
      "The red house is the baker",
      "The red house is at the first house",
      "The red house is one end",
      "Ann is the first house",
      "Ann is next to the baker",
    )
  ) fails SentenceProblem.unknown_object
}

test "people who share their names with houses are still the ones meant" {
  grammar =
    grammar_of(["Red, Green, C, D", "red, green, 3, 4", "cat, dog, fish, owl", "w, x, y, z"])
  expect grammar.parse("Red is not Green") == Clue(0, :same_house, 1).opposite()
  expect grammar.parse("The red house is not green") == Clue(5, :same_house, 6).opposite()
}

fn reader_of(lists: Lists, order: puzzle.Order = :listed) -> Grammar {
  Grammar(Cast.of(lists, order) else panic("a list is wrong"))
}

test "every way to name a thing names that thing, wherever it can stand" {
  lists = english.plain_lists(each(4, 5))
  (reader, model) = (reader_of(lists), English(lists))
  (subject, takes) = each(Set.of(english.verbs.map(verb => (verb.subject, verb.takes))).keys())
  verb = english.verbs.first_where(each => each.subject == subject and each.takes == takes)
    else panic("no verb takes that")
  (subjects, objects) = (model.phrases(subject), model.phrases(takes))
  for at in 0..max(subjects.size, objects.size) {
    for ending in model.endings(
      verb,
      objects[at % objects.size],
      objects[(at + 7) % objects.size],
    ) {
      (words, clue) = english.sentence(subjects[at % subjects.size], verb, ending)
      expect reader.parse(words) == clue
    }
  }
}

test "every verb means what it says, with every ending" {
  lists = english.plain_lists(each(4, 5))
  order = each(puzzle.Order.all)
  (reader, model) = (reader_of(lists, order), English(lists, order))
  for at, verb in english.verbs {
    objects = model.phrases(verb.takes)
    for ending in model.endings(verb, objects[0], objects[objects.size - 1]) {
      subjects = model.phrases(verb.subject)
      (words, clue) = english.sentence(subjects[at % subjects.size], verb, ending)
      expect reader.parse(words) == clue
    }
  }
}

test "there's no verb that the model lacks" {
  expect verbs.map(verb => copy verb.words.trim()).sorted()
    == english.verbs.map(verb => verb.words).sorted()
}

test "no mark but a period is ignored" {
  reader = reader_of(english.plain_lists(4))
  for byte in u8(33)..127 {
    if byte == '.' { continue }
    expect reader.parse("Ann owns the cat{Char(byte)}") fails SentenceProblem.unknown_object
    expect reader.parse("{Char(byte)}Ann owns the cat") fails SentenceProblem.unknown_subject
  }
}

fn expect_same_reading(reader: Grammar, model: English, words: Str) {
  meanings = model.meanings(words)
  is_unclear = meanings.size > 1 or model.could_mislead(words)
  found = some(reader.parse(words)) catch problem {
    expect (problem is :ambiguous) == is_unclear
    none
  }

  expect found == if meanings is [only] and not is_unclear { some(only) } else { none }
}

const stray_words: List<Text> = [
  "not", "never", "no", "or", "nor", "and", "either", "neither", "the", "directly", "owner", "?",
  "first", "middle", "fifth",
]

// Drops, adds, changes or moves a word, or leaves the sentence alone.
fn garbled(edit rng: Rng, sentence: Str, others: [Text]) -> Text {
  var words = sentence.words().map(word => copy word)
  (at, other) = (rng.below(words.size), rng.below(words.size))
  match rng.below(5) {
    0 => _ = words.remove(at)
    1 => words.insert(rng.below(words.size + 1), pick(edit rng, others))
    2 => words[at] = pick(edit rng, others)
    3 => words.swap(at, other)
    else => {}
  }

  words.join(" ")
}

test "a garbled sentence is refused, unless it's another clue" (is_five: Bool, seed: u64) {
  lists = english.plain_lists(if is_five { 5 } else { 4 })
  (reader, model) = (reader_of(lists), English(lists))
  others = stray_words + english.plain_lists(5).flat_map(names => names)
  var rng = random.new(seed)
  for _ in 0..30 {
    (words, _) = model.any_sentence(edit rng)
    expect_same_reading(reader, model, garbled(edit rng, words, others))
  }
}

// Each of these is, or has, a word of the patterns.
const awkward_names: List<Text> = [
  "x", "y", "is", "not x", "either x", "neither x", "x or y", "x nor y", "the x", "x owner",
  "x house", "one end", "x is y", "x owns", "first", "the last", "middle house", "next to x",
]

test "whatever the names, a sentence is read just when it has one meaning" (
  is_five: Bool,
  seed: u64,
) {
  var rng = random.new(seed)
  lists = List.filled_by(4, _ => rng.sample(awkward_names, if is_five { 5 } else { 4 }))
  order = each(puzzle.Order.all)
  (reader, model) = (reader_of(lists, order), English(lists, order))
  for _ in 0..20 {
    expect_same_reading(reader, model, model.any_sentence(edit rng).0)
  }
}

// Any two lists can share any of these, which are also the words for positions and the like.
const shared_names: List<Text> = ["green", "cook", "ann", "last", "the oaks", "cook house", "oaks"]

fn sharing_lists(edit rng: Rng) -> Lists {
  size = pick(edit rng, [4, 5])
  List.filled_by(4, _ => rng.sample(shared_names, size))
}

test "whatever names are shared, a sentence is read just when it can't mislead" (seed: u64) {
  var rng = random.new(seed)
  (lists, order) = (sharing_lists(edit rng), each(puzzle.Order.all))
  (reader, model) = (reader_of(lists, order), English(lists, order))
  for _ in 0..20 {
    expect_same_reading(reader, model, model.any_sentence(edit rng).0)
  }
}

test "a clue about where a house is can't be taken for one about where someone lives" (seed: u64) {
  var rng = random.new(seed)
  (lists, order) = (sharing_lists(edit rng), each(puzzle.Order.all))
  (reader, model) = (reader_of(lists, order), English(lists, order))
  for verb in english.verbs.filter(
    each => each.subject is :a_house and each.takes is not :a_house
  ) {
    subject = pick(edit rng, model.phrases(:a_house)).words
    object = if verb.takes is :an_end { "one end" } else { "the {lists[2][0]} owner" }
    _ = reader.parse("{subject} {verb.words} {object}") catch _ { continue }
    expect reader.parse("{subject} lives at one end") fails SentenceProblem.unknown_subject
  }
}

test "a person who's the second choice can't be taken for a job that shares the first's article" (
  seed: u64,
) {
  var rng = random.new(seed)
  (lists, order) = (sharing_lists(edit rng), each(puzzle.Order.all))
  reader = reader_of(lists, order)
  for verb in english.verbs.filter(
    each => each.subject is :someone and each.takes is :someone | :someone_or_a_house
  ) {
    article = pick(edit rng, ["the", "a", "an"])
    (opening, joiner) = pick(edit rng, [("", "or"), ("either ", "or"), ("neither ", "nor")])
    start =
      "the {lists[2][0]} owner {verb.words} {opening}{article} {pick(edit rng, lists[3])} {joiner}"
    person = pick(edit rng, lists[0])
    _ = reader.parse("{start} {person}") catch _ { continue }
    long = reader.parse("{start} {article} {person}") catch _ { continue }
    expect puzzle.kind_of(long.alternative) is not :job
  }
}

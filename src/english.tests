// A slow, plain account of the clue patterns, which writes out every way to say each thing. It
// shares nothing with the real grammar, and takes its words in lower case, with single spaces.
import random { Rng }
import ./puzzle { Clue, Order, Relation, Thing }

// The people, the houses, the pets and the jobs.
pub type Lists = List<List<Text>>

pub fn plain_lists(size: Size) -> Lists {
  all: Lists = [
    ["ann", "mary jane", "cara", "dev", "zoë"],
    ["red", "blue", "light green", "7", "white"],
    ["cat", "guinea pig", "dog", "owl", "fish"],
    ["baker", "artist", "vet", "bus driver", "pilot"],
  ]
  all.map(names => copy names[..size])
}

pub data Phrase { words: Text, thing: Thing }

pub data Verb {
  words: Text,
  relation: Relation,
  is_denied: Bool,
  takes: Takes,
  subject: Takes = :someone,
}

pub type Takes = someone | a_pet | a_house | someone_or_a_house | an_end

// What follows a verb.
pub data Ending {
  words: Text,
  object: Thing,
  alternative: Thing,
  // The words on each side of an "or" or a "nor".
  choices: (Text, Text)? = none,
  is_neither: Bool = false,
}

pub const verbs: List<Verb> = all_verbs()

fn all_verbs() -> List<Verb> {
  rows: List<(Str, Str, Relation, Takes)> = [
    ("owns", "own", :same_house, :a_pet),
    ("has", "have", :same_house, :a_pet),
    ("keeps", "keep", :same_house, :a_pet),
    ("lives in", "live in", :same_house, :a_house),
    ("lives at", "live at", :same_house, :a_house),
  ]
  neighbors: List<(Str, Relation)> = [
    ("next to", :next_to),
    ("left of", :left_of),
    ("to the left of", :left_of),
    ("somewhere left of", :left_of),
    ("somewhere to the left of", :left_of),
    ("directly left of", :just_left_of),
    ("directly to the left of", :just_left_of),
    ("right of", :right_of),
    ("to the right of", :right_of),
    ("somewhere right of", :right_of),
    ("somewhere to the right of", :right_of),
    ("directly right of", :just_right_of),
    ("directly to the right of", :just_right_of),
  ]

  var all = three_forms(["is", "is not", "isn't"], :same_house, :someone)
  for (affirmed, base, relation, takes) in rows {
    all += three_forms([affirmed, "does not {base}", "doesn't {base}"], relation, takes)
  }

  for (place, relation) in neighbors {
    forms: List<Text> = ["lives {place}", "does not live {place}", "doesn't live {place}"]
    all += three_forms(forms, relation, :someone_or_a_house)
    all += about_houses(
      ["is {place}", "is not {place}", "isn't {place}"],
      relation,
      :someone_or_a_house,
    )
  }

  all += about_houses(["is", "is not", "isn't"], :same_house, :a_house)
  all += about_houses(["is at", "is not at", "isn't at"], :same_house, :an_end)
  all
}

fn three_forms(forms: [Text], relation: Relation, takes: Takes) -> List<Verb> {
  List.filled_by(3, at => Verb { words: forms[at], relation, is_denied: at > 0, takes })
}

fn about_houses(forms: [Text], relation: Relation, takes: Takes) -> List<Verb> {
  three_forms(forms, relation, takes).map(verb => Verb { ..verb, subject: :a_house })
}

pub type English {
  size: Int,
  order: Order,
  someone: List<Phrase>,
  pets: List<Phrase>,
  houses: List<Phrase>,
}

pub fn English.new(lists: Lists, order: Order = :listed) -> English {
  pets = fill(listed(lists, 2), ["_", "the _", "a _", "an _"])
  houses = fill(listed(lists, 1), ["_", "the _", "_ house", "the _ house", "house _"])
    + fill(positions(lists[1]), ["_", "the _", "_ house", "the _ house"])
  someone = listed(lists, 0)
    + fill(listed(lists, 3), ["the _", "a _", "an _"])
    + listed(lists, 3).filter(job => job.words.cut(' ') is ("the" | "a" | "an", some(_)))
    + fill(pets, ["_ owner", "the owner of _", "the person who owns _"])
    + fill(houses, ["the person in _", "the owner of _"])
  English { size: lists[0].size, order, someone, pets, houses }
}

fn listed(lists: Lists, kind: Size) -> List<Phrase> {
  List.filled_by(lists[kind].size, at => Phrase { words: lists[kind][at], thing: 5 * kind + at })
}

// The words for the positions, without any that a house is named for.
fn positions(houses: [Text]) -> List<Phrase> {
  words: List<(Text, Thing)> = if houses.size == 4 {
    [("first", 20), ("second", 21), ("third", 22), ("fourth", 23), ("last", 23)]
  } else {
    [
      ("first", 20),
      ("second", 21),
      ("third", 22),
      ("middle", 22),
      ("fourth", 23),
      ("fifth", 24),
      ("last", 24),
    ]
  }

  taken = houses.map(name => copy name.trim_prefix("the ").trim_suffix(" house"))
  words
    .filter(((word, _)) => not taken.has(word))
    .map(((word, thing)) => Phrase { words: word, thing })
}

fn fill(phrases: [Phrase], forms: [Str]) -> List<Phrase> {
  phrases.flat_map(phrase => {
    forms.map(form => Phrase { words: form.replace("_", phrase.words), thing: phrase.thing })
  })
}

pub fn English.phrases(self, takes: Takes) -> List<Phrase> {
  match takes {
    :someone => @someone
    :a_pet => @pets
    :a_house | :an_end => @houses
    :someone_or_a_house => @someone + @houses
  }
}

// Every ending that the verb can have with these one or two objects, or with none.
pub fn English.endings(self, verb: Verb, first: Phrase, second: Phrase) -> List<Ending> {
  (a, b, object, alternative) = (first.words, second.words, first.thing, second.thing)
  choices = some((copy a, copy b))
  var all: List<Ending> = [
    Ending { words: a, object, alternative: object },
    Ending { words: "{a} or {b}", object, alternative, choices },
    Ending { words: "either {a} or {b}", object, alternative, choices },
  ]
  if not verb.is_denied {
    all.push(Ending {
      words: "neither {a} nor {b}",
      object,
      alternative,
      choices,
      is_neither: true,
    })
  }

  if verb.takes is :an_end { all.clear() }
  if verb.takes is :an_end or verb.takes is :a_house and verb.subject is :someone {
    for words in ["one end", "an end", "either end"] {
      left_end: Thing = if @order is :listed { 5 } else { 20 }
      all.push(Ending { words, object: left_end, alternative: left_end + @size - 1 })
    }
  }

  all
}

pub fn sentence(subject: Phrase, verb: Verb, ending: Ending) -> (Text, Clue) {
  clue = Clue {
    subject: subject.thing,
    relation: verb.relation,
    object: ending.object,
    alternative: ending.alternative,
    is_denied: verb.is_denied or ending.is_neither,
  }

  ("{subject.words} {verb.words} {ending.words}", clue)
}

pub fn pick<T: Copy>(edit rng: Rng, items: [T]) -> T { items[rng.below(items.size)] }

pub fn English.any_sentence(self, edit rng: Rng) -> (Text, Clue) {
  // Most of the verbs are about neighbors, so their kind is picked first.
  takes = pick(edit rng, Takes.all)
  verb = pick(edit rng, verbs.filter(each => each.takes == takes))
  objects = @phrases(takes)
  endings = @endings(verb, pick(edit rng, objects), pick(edit rng, objects))
  sentence(pick(edit rng, @phrases(verb.subject)), verb, pick(edit rng, endings))
}

// One way in which the patterns make a sentence.
data Reading { subject: Phrase, verb: Verb, ending: Ending, clue: Clue }

// Every way to say just these words. It only tries the parts that appear in them.
fn English.readings(self, words: Str) -> List<Reading> {
  var found = List<Reading>()
  for verb in verbs.filter(each => words.contains(each.words)) {
    // There's always one object, since "one end" has to be tried even if no house is named.
    all = @phrases(verb.takes)
    objects = all.filter(each => words.contains(each.words)) + [all[0]]
    for subject in @phrases(verb.subject).filter(each => words.starts_with(each.words)) {
      if not words.starts_with("{subject.words} {verb.words} ") { continue }
      for first in objects {
        for ending in objects.flat_map(second => @endings(verb, first, second)) {
          (said, clue) = sentence(subject, verb, ending)
          if said == words { found.push(Reading { subject, verb, ending, clue }) }
        }
      }
    }
  }

  found
}

// Every clue that can be said in just these words. With a listed order, if they can be about
// someone without naming a position, that's all they mean.
pub fn English.meanings(self, words: Str) -> List<Clue> {
  var found = List<Clue>(), about_someone = List<Clue>()
  for Reading { verb, clue, .. } in @readings(words) {
    found.push_unique(clue)
    if verb.subject is :someone and clue.things().all(thing => thing < 20) {
      about_someone.push_unique(clue)
    }
  }

  if about_someone.is_empty() or @order is :hidden { found } else { about_someone }
}

// Whether a reader, who doesn't keep to the patterns, could take the words another way. To her,
// people can be next to each other or at one end, just as houses can, and one article can serve two
// jobs.
pub fn English.could_mislead(self, words: Str) -> Bool {
  for Reading { subject, verb, ending, .. } in @readings(words) {
    if verb.subject is :a_house
        and verb.takes is :someone_or_a_house | :an_end
        and @someone.any(phrase => phrase.words == subject.words) {
      return true
    }

    if ending.choices is some((first, second))
        and first.cut(' ') is ("the" | "a" | "an", some(_))
        and @someone.any(phrase => phrase.thing < 5 and phrase.words == second)
        and @someone.any(phrase => {
          15 <= phrase.thing < 20
            and phrase.words.cut(' ') is ("the" | "a" | "an", some(job))
            and job == second
        }) {
      return true
    }
  }

  false
}

// Picks one of the ways to say the clue.
fn English.say(self, edit rng: Rng, clue: Clue) -> Text {
  var ways = List<Text>()
  for verb in verbs.filter(each => each.relation == clue.relation) {
    subjects = @phrases(verb.subject)
    subject = rng.choice(subjects.filter(phrase => phrase.thing == clue.subject)) else continue
    objects = @phrases(verb.takes)
    first = rng.choice(objects.filter(phrase => phrase.thing == clue.object)) else continue
    second = rng.choice(objects.filter(phrase => phrase.thing == clue.alternative)) else continue
    for ending in @endings(verb, first, second) {
      (words, meaning) = sentence(subject, verb, ending)
      if meaning == clue { ways.push(words) }
    }
  }

  pick(edit rng, ways)
}

// The four lines that give the lists.
pub fn headed(lists: Lists) -> List<Text> {
  headings = ["People", "Houses", "Pets", "Jobs"]
  List.filled_by(4, at => "{headings[at]}: {lists[at].join(", ")}")
}

// A puzzle's lines: its four plain lists, any Order line, and then a sentence for each clue or a
// comment for none.
pub fn write_out(row: puzzle.Row, clues: [Clue?], seed: u32) -> List<Text> {
  lists = plain_lists(row.house_count)
  model = English(lists, row.order)
  var rng = random.new(seed), lines = headed(lists)
  if row.order is :hidden { lines.push("Order: hidden") }
  for line in clues {
    lines.push(if line is some(clue) { "{model.say(edit rng, clue)}." } else { "# To do" })
  }

  lines
}

// The name of each thing in one house, by kind.
pub fn household(size: Size, answer: puzzle.Arrangement, place: Int) -> List<Text> {
  var names = List<Text>()
  for kind, list in plain_lists(size) {
    for at, name in list {
      if answer.places[5 * kind + at] == place { names.push(name) }
    }
  }

  names
}

// Reads a sentence as a clue. Every sentence is someone, a verb, and then one or two objects.
//
// A name can be any words, even "or" and "is", so every way to split a sentence is tried, and it's
// a clue only if they give exactly one meaning.
import ./cast { Cast, key }
import ./puzzle { Clue, Kind, Relation, Thing }

// These are in order of how far the reading got.
pub table SentenceProblem | message: Str {
  no_verb                 | "This fits none of the clue patterns."
  unknown_subject         | "This doesn't start with a listed person, job or pet owner."
  unknown_object          | "What follows the verb isn't a listed name of the right kind."
  ambiguous               | "This could mean two things. Try changing a name."
}

// What a phrase stands for in a sentence. "The cat" is a pet, and "the cat owner" is someone.
type Role = someone | house | pet | neighbor

data Verb { words: Text, relation: Relation, role: Role, is_denied: Bool }

const verbs: List<Verb> = all_verbs()
const ends: List<Text> = ["one end", "an end", "either end"]

fn all_verbs() -> List<Verb> {
  var all = forms(["is"], ["is not", "isn't"], :same_house, :someone)
  for (affirmed, base) in [("owns", "own"), ("has", "have"), ("keeps", "keep")] {
    all.append(forms([affirmed], denials(base), :same_house, :pet))
  }

  for place in ["in", "at"] { all.append(forms_of_live(place, :same_house, :house)) }
  all.append(forms_of_live("next to", :next_to, :neighbor))
  all.append(forms_of_side("left", :left_of, :just_left_of))
  all.append(forms_of_side("right", :right_of, :just_right_of))
  all
}

fn forms_of_side(side: Str, anywhere: Relation, adjacent: Relation) -> List<Verb> {
  var all = List<Verb>()
  for place in ["{side} of", "to the {side} of"] {
    all.append(forms_of_live(place, anywhere, :neighbor))
    all.append(forms_of_live("somewhere {place}", anywhere, :neighbor))
    all.append(forms_of_live("directly {place}", adjacent, :neighbor))
  }

  all
}

fn forms_of_live(place: Str, relation: Relation, role: Role) -> List<Verb> {
  forms(["lives {place}"], denials("live {place}"), relation, role)
}

fn denials(base: Str) -> List<Text> { ["does not {base}", "doesn't {base}"] }

fn forms(affirmed: [Text], denied: [Text], relation: Relation, role: Role) -> List<Verb> {
  affirmed.map(words => Verb { words: " {words} ", relation, role, is_denied: false })
    + denied.map(words => Verb { words: " {words} ", relation, role, is_denied: true })
}

// Every name in one cast, and every phrase that names something in it, by their keys.
pub type Grammar {
  names: List<Text>,
  phrases: Map<Text, List<(Role, Thing)>>,
  end_houses: (Thing, Thing),
}

pub fn Grammar.new(names: Cast) -> Grammar {
  end_houses = (Kind.house.thing(0), Kind.house.thing(names.house_count - 1))
  var grammar = Grammar { names: [], phrases: Map(), end_houses }
  for kind in Kind.all {
    for thing in kind.things(names.house_count) { grammar.learn(thing, key(names.name(thing))) }
  }

  grammar
}

fn Grammar.learn(edit self, thing: Thing, name: Str) {
  @names.push(name)
  with_articles: List<Text> = ["the {name}", "a {name}", "an {name}"]
  match puzzle.kind_of(thing) {
    :person => @add(thing, :someone, [name])
    :job if cast.has_article(name) => @add(thing, :someone, with_articles + [name])
    :job => @add(thing, :someone, with_articles)
    :pet => for pet in with_articles + [name] {
      @add(thing, :pet, [pet])
      @add(thing, :someone, ["{pet} owner", "the owner of {pet}", "the person who owns {pet}"])
    }
    :house => for house in [
      name,
      "the {name}",
      "{name} house",
      "the {name} house",
      "house {name}",
    ] {
      @add(thing, :house, [house])
      @add(thing, :someone, ["the person in {house}", "the owner of {house}"])
    }
  }
}

fn Grammar.add(edit self, thing: Thing, role: Role, phrases: [Text]) {
  for phrase in phrases { @phrases.get_or_insert(phrase, []).push((role, thing)) }
}

fn Grammar.named(self, phrase: Str, wanted: Role) -> List<Thing> {
  meanings = @phrases.get(phrase) else return []
  meanings.filter_map(((role, thing)) => {
    if role == wanted or wanted is :neighbor and role is :someone | :house { thing } else { none }
  })
}

pub fn Grammar.starts_with_name(self, sentence: Str) -> Bool {
  words = key(sentence)
  @names.any(name => words.starts_with(name))
}

pub fn Grammar.parse(self, sentence: Str) -> Clue {
  words = key(sentence)
  var readings = List<Clue>(), problem = SentenceProblem.no_verb
  for verb in verbs {
    for (before, after) in splits(words, verb.words) {
      if problem is :no_verb { problem = :unknown_subject }
      for subject in @named(before, :someone) {
        problem = :unknown_object
        for clue in @readings(subject, verb, after) { readings.push_unique(clue) }
      }
    }
  }

  if readings.size > 1 { fail SentenceProblem.ambiguous }
  readings.first() else fail problem
}

// Returns each clue that the words after the verb could make.
fn Grammar.readings(self, subject: Thing, verb: Verb, rest: Str) -> List<Clue> {
  var objects = @named(rest, verb.role).map(object => (object, object))
  objects.append(@pairs(rest, " or ", verb.role))
  if rest.strip_prefix("either ") is some(choices) {
    objects.append(@pairs(choices, " or ", verb.role))
  }

  if verb.role is :house and ends.has(rest) { objects.push(@end_houses) }

  var clues = objects.map(pair => verb.clue(subject, pair))
  if not verb.is_denied and rest.strip_prefix("neither ") is some(choices) {
    for pair in @pairs(choices, " nor ", verb.role) {
      clues.push(verb.clue(subject, pair).opposite())
    }
  }

  clues
}

fn Verb.clue(self, subject: Thing, objects: (Thing, Thing)) -> Clue {
  Clue {
    subject,
    relation: @relation,
    object: objects.0,
    alternative: objects.1,
    is_denied: @is_denied,
  }
}

fn Grammar.pairs(self, words: Str, joiner: Str, role: Role) -> List<(Thing, Thing)> {
  var pairs = List<(Thing, Thing)>()
  for (before, after) in splits(words, joiner) {
    for first in @named(before, role) {
      for second in @named(after, role) { pairs.push((first, second)) }
    }
  }

  pairs
}

// Returns what's before and after each place where the separator appears, even places that overlap.
// A separator starts with a space.
fn splits(words: Str, separator: Str) -> List<(Str, Str)> {
  var found = List<(Str, Str)>(), from = 0
  while words[from..].find_bytes(separator) is some(distance) {
    at = from + distance
    found.push((words[..at], words[at + separator.size..]))
    from = at + 1
  }

  found
}

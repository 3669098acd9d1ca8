// Reads a sentence as a clue. Every sentence is someone or a house, a verb, and then one or two
// objects.
//
// A name can be any words, even "or" and "is", so every way to split a sentence is tried, and it's
// a clue only if they give exactly one meaning. Solvers don't know the patterns, so a sentence is
// also refused where a shared name would give it another meaning in everyday English.
import ./cast { Cast, key }
import ./puzzle { Clue, HouseCount, Kind, Place, Relation, Row, Thing }

// These are in order of how far the reading got.
pub table SentenceProblem | message: Str {
  no_verb                 | "This fits none of the clue patterns."
  unknown_subject         | "This doesn't start with a listed person, job or pet owner."
  unknown_house           | "This doesn't start with a listed house or a position."
  unknown_object          | "What follows the verb isn't a listed name of the right kind."
  no_such_position        | "A row of four has no fifth house, and no middle one."
  ambiguous               | "This could mean two things. Try changing a name."
}

// What a phrase stands for in a sentence. "The cat" is a pet, and "the cat owner" is someone.
// A position counts as a house, and a home is a house or an end of the row.
type Role = someone | house | pet | neighbor | end | home

data Verb { subject: Role, words: Text, relation: Relation, role: Role, is_denied: Bool }

const verbs: List<Verb> = all_verbs()
const ends: List<Text> = ["one end", "an end", "either end"]

fn all_verbs() -> List<Verb> {
  var all = forms_of_be(:someone, "", :same_house, :someone)
  all.append(forms_of_be(:house, "", :same_house, :house))
  for (affirmed, base) in [("owns", "own"), ("has", "have"), ("keeps", "keep")] {
    all.append(forms(:someone, [affirmed], denials(base), :same_house, :pet))
  }

  for place in ["in", "at"] { all.append(forms_of_live(place, :same_house, :home)) }
  all.append(forms_of_be(:house, " at", :same_house, :end))
  all.append(forms_of_neighbor("next to", :next_to))
  all.append(forms_of_side("left", :left_of, :just_left_of))
  all.append(forms_of_side("right", :right_of, :just_right_of))
  all
}

fn forms_of_side(side: Str, anywhere: Relation, adjacent: Relation) -> List<Verb> {
  var all = List<Verb>()
  for place in ["{side} of", "to the {side} of"] {
    all.append(forms_of_neighbor(place, anywhere))
    all.append(forms_of_neighbor("somewhere {place}", anywhere))
    all.append(forms_of_neighbor("directly {place}", adjacent))
  }

  all
}

fn forms_of_neighbor(place: Str, relation: Relation) -> List<Verb> {
  forms_of_live(place, relation, :neighbor) + forms_of_be(:house, " {place}", relation, :neighbor)
}

fn forms_of_be(subject: Role, rest: Str, relation: Relation, role: Role) -> List<Verb> {
  forms(subject, ["is{rest}"], ["is not{rest}", "isn't{rest}"], relation, role)
}

fn forms_of_live(place: Str, relation: Relation, role: Role) -> List<Verb> {
  forms(:someone, ["lives {place}"], denials("live {place}"), relation, role)
}

fn denials(base: Str) -> List<Text> { ["does not {base}", "doesn't {base}"] }

fn forms(
  subject: Role,
  affirmed: [Text],
  denied: [Text],
  relation: Relation,
  role: Role,
) -> List<Verb> {
  affirmed.map(words => Verb { subject, words: " {words} ", relation, role, is_denied: false })
    + denied.map(words => Verb { subject, words: " {words} ", relation, role, is_denied: true })
}

// Every name in one cast, and every phrase that names something in it, by their keys.
pub type Grammar {
  names: List<Text>,
  phrases: Map<Text, List<(Role, Thing)>>,
  end_houses: (Thing, Thing),
  row: Row,
}

pub fn Grammar.new(names: Cast) -> Grammar {
  ends_kind = if names.row.order is :listed { Kind.house } else { Kind.position }
  end_houses = (ends_kind.thing(0), ends_kind.thing(names.row.house_count - 1))
  var grammar = Grammar { names: [], phrases: Map(), end_houses, row: names.row }

  for kind in puzzle.named_kinds {
    for thing in kind.things(names.row.house_count) {
      name = key(names.name(thing))
      grammar.names.push(name)
      grammar.learn(thing, name)
    }
  }

  // A house that's named for a position takes that word from it.
  houses = Kind.house.things(names.row.house_count).map(house => key(names.name(house)))
  for (word, place) in positions(names.row.house_count) {
    if not house_phrases(word).any(phrase => houses.has(phrase)) {
      grammar.learn(Kind.position.thing(place), word)
    }
  }

  grammar
}

// In a row of four, "fifth" and "middle" name the unused place, so that the note can say what's
// wrong.
fn positions(house_count: HouseCount) -> List<(Text, Place)> {
  var all: List<(Text, Place)> = [
    ("last", house_count - 1),
    ("middle", if house_count == 5 { 2 } else { 4 }),
  ]
  for place, word in cast.ordinals { all.push((word, place)) }
  all
}

// Whether a house's name could be read as a position.
pub fn is_position(name: Str) -> Bool {
  positions(puzzle.max_houses).any(((word, _)) => house_phrases(word).has(key(name)))
}

fn house_phrases(name: Str) -> List<Text> {
  [name, "the {name}", "{name} house", "the {name} house"]
}

fn with_articles(name: Str) -> List<Text> { ["the {name}", "a {name}", "an {name}"] }

fn Grammar.learn(edit self, thing: Thing, name: Str) {
  match puzzle.kind_of(thing) {
    :person => @add(thing, :someone, [name])
    :job if cast.has_article(name) => @add(thing, :someone, with_articles(name) + [name])
    :job => @add(thing, :someone, with_articles(name))
    :pet => for pet in with_articles(name) + [name] {
      @add(thing, :pet, [pet])
      @add(thing, :someone, ["{pet} owner", "the owner of {pet}", "the person who owns {pet}"])
    }
    :house => @add_house(thing, house_phrases(name) + ["house {name}"])
    :position => @add_house(thing, house_phrases(name))
  }
}

fn Grammar.add_house(edit self, thing: Thing, phrases: [Text]) {
  for house in phrases {
    @add(thing, :house, [house])
    @add(thing, :someone, ["the person in {house}", "the owner of {house}"])
  }
}

fn Grammar.add(edit self, thing: Thing, role: Role, phrases: [Text]) {
  for phrase in phrases { @phrases.get_or_insert(phrase, []).push((role, thing)) }
}

fn Grammar.named(self, phrase: Str, wanted: Role) -> List<Thing> {
  meanings = @phrases.get(phrase) else return []
  meanings.filter_map(((role, thing)) => if can_be(role, wanted) { thing } else { none })
}

fn can_be(role: Role, wanted: Role) -> Bool {
  match wanted {
    :neighbor => role is :someone | :house
    :home => role is :house
    :someone | :house | :pet | :end => role == wanted
  }
}

pub fn Grammar.starts_with_name(self, sentence: Str) -> Bool {
  words = key(sentence)
  @names.any(name => words.starts_with(name))
}

pub fn Grammar.parse(self, sentence: Str) -> Clue {
  // No clue is about the unused place in a row of four.
  claim if succeeds {
    every thing in result.things() { puzzle.is_listed(@row.house_count, thing) }
  }

  words = key(sentence)
  var readings = List<Clue>(), plain = List<Clue>(), problem = SentenceProblem.no_verb
  for verb in verbs {
    for (before, after) in splits(words, verb.words) {
      if problem is :no_verb { problem = :unknown_subject }
      if problem is :unknown_subject and verb.subject is :house and verb.role is not :house {
        problem = :unknown_house
      }

      for subject in @named(before, verb.subject) {
        problem = :unknown_object
        for clue in @readings(subject, verb, after) {
          if @fits_row(clue) and @could_be_about_someone(before, verb) {
            fail SentenceProblem.ambiguous
          }

          readings.push_unique(clue)
          if verb.subject is :someone
              and not clue.things().any(thing => puzzle.kind_of(thing) is :position) {
            plain.push_unique(clue)
          }
        }
      }
    }
  }

  // Positions, and houses as subjects, came later, and mustn't spoil a puzzle that was written
  // without them. It may have a job called "first", or both a person and a house called Green.
  if @row.order is :listed and not plain.is_empty() { readings = plain }

  if not readings.is_empty() { problem = :no_such_position }
  readings.retain(clue => @fits_row(clue))
  if readings.size > 1 { fail SentenceProblem.ambiguous }
  readings.first() else fail problem
}

fn Grammar.fits_row(self, clue: Clue) -> Bool {
  clue.things().all(thing => puzzle.index_of(thing) < @row.house_count)
}

// In the patterns only a house is next to someone, or at one end, but in English people are too.
fn Grammar.could_be_about_someone(self, subject: Str, verb: Verb) -> Bool {
  verb.subject is :house
    and verb.role is :neighbor | :end
    and not @named(subject, :someone).is_empty()
}

// Returns each clue that the words after the verb could make.
fn Grammar.readings(self, subject: Thing, verb: Verb, rest: Str) -> List<Clue> {
  var objects = @named(rest, verb.role).map(object => (object, object))
  objects.append(@pairs(rest, " or ", verb.role))
  if rest.strip_prefix("either ") is some(choices) {
    objects.append(@pairs(choices, " or ", verb.role))
  }

  if verb.role is :home | :end and ends.has(rest) { objects.push(@end_houses) }

  var clues = objects.map(pair => verb.clue(subject, pair))
  if not verb.is_denied and rest.strip_prefix("neither ") is some(choices) {
    for pair in @pairs(choices, " nor ", verb.role) {
      clues.push(verb.clue(subject, pair).opposite())
    }
  }

  clues
}

fn Verb.clue(self, subject: Thing, objects: (Thing, Thing)) -> Clue {
  Clue {
    subject,
    relation: @relation,
    object: objects.0,
    alternative: objects.1,
    is_denied: @is_denied,
  }
}

fn Grammar.pairs(self, words: Str, joiner: Str, role: Role) -> List<(Thing, Thing)> {
  var pairs = List<(Thing, Thing)>()
  for (before, after) in splits(words, joiner) {
    for first in @named(before, role) {
      for second in @named(after, role) {
        if cast.has_article(before) and @is_person_and_job(after) { fail SentenceProblem.ambiguous }
        pairs.push((first, second))
      }
    }
  }

  pairs
}

// In the patterns each job needs an article, but in English "the mason or cook" is two jobs.
fn Grammar.is_person_and_job(self, name: Str) -> Bool {
  @can_name(name, :person) and with_articles(name).any(phrase => @can_name(phrase, :job))
}

fn Grammar.can_name(self, phrase: Str, kind: Kind) -> Bool {
  @named(phrase, :someone).any(thing => puzzle.kind_of(thing) == kind)
}

// Returns what's before and after each place where the separator appears, even places that overlap.
// A separator starts with a space.
fn splits(words: Str, separator: Str) -> List<(Str, Str)> {
  var found = List<(Str, Str)>(), from = 0
  while words[from..].find_bytes(separator) is some(distance) {
    at = from + distance
    found.push((words[..at], words[at + separator.size..]))
    from = at + 1
  }

  found
}

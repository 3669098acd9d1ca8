// Reads a sentence as a clue. Every sentence is someone or a house, a verb, and then one or two
// objects.
//
// A name can be any words, even "or" and "is", so every way to split a sentence is tried, and it's
// a clue only if they give exactly one meaning. Solvers don't know the patterns, so a sentence is
// also refused where a shared name would give it another meaning in everyday English.
import ./cast { Cast, key }
import ./puzzle { Clue, HouseCount, Kind, Place, Relation, Row, Thing }

// These are in order of how far the reading got.
pub table SentenceProblem | message: Str {
  no_verb                 | "This fits none of the clue patterns."
  unknown_subject         | "This doesn't start with a listed person, job or pet owner."
  unknown_house           | "This doesn't start with a listed house or a position."
  unknown_object          | "What follows the verb isn't a listed name of the right kind."
  no_such_position        | "A row of four has no fifth house, and no middle one."
  ambiguous               | "This could mean two things. Try changing a name."
}

// What a phrase stands for in a sentence. "The cat" is a pet, and "the cat owner" is someone.
// A position counts as a house, and a home is a house or an end of the row.
type Role = someone | house | pet | neighbor | end | home

data Verb { subject: Role, words: Text, relation: Relation, role: Role, is_denied: Bool }

const verbs: List<Verb> = all_verbs()
const ends: List<Text> = ["one end", "an end", "either end"]

fn all_verbs() -> List<Verb> {
  var all = forms_of_be(:someone, "", :same_house, :someone)
  all.append(forms_of_be(:house, "", :same_house, :house))
  for (affirmed, base) in [("owns", "own"), ("has", "have"), ("keeps", "keep")] {
    all.append(forms(:someone, [affirmed], denials(base), :same_house, :pet))
  }

  for place in ["in", "at"] { all.append(forms_of_live(place, :same_house, :home)) }
  all.append(forms_of_be(:house, " at", :same_house, :end))
  all.append(forms_of_neighbor("next to", :next_to))
  all.append(forms_of_side("left", :left_of, :just_left_of))
  all.append(forms_of_side("right", :right_of, :just_right_of))
  all
}

fn forms_of_side(side: Str, anywhere: Relation, adjacent: Relation) -> List<Verb> {
  var all = List<Verb>()
  for place in ["{side} of", "to the {side} of"] {
    all.append(forms_of_neighbor(place, anywhere))
    all.append(forms_of_neighbor("somewhere {place}", anywhere))
    all.append(forms_of_neighbor("directly {place}", adjacent))
  }

  all
}

fn forms_of_neighbor(place: Str, relation: Relation) -> List<Verb> {
  forms_of_live(place, relation, :neighbor) + forms_of_be(:house, " {place}", relation, :neighbor)
}

fn forms_of_be(subject: Role, rest: Str, relation: Relation, role: Role) -> List<Verb> {
  forms(subject, ["is{rest}"], ["is not{rest}", "isn't{rest}"], relation, role)
}

fn forms_of_live(place: Str, relation: Relation, role: Role) -> List<Verb> {
  forms(:someone, ["lives {place}"], denials("live {place}"), relation, role)
}

fn denials(base: Str) -> List<Text> { ["does not {base}", "doesn't {base}"] }

fn forms(
  subject: Role,
  affirmed: [Text],
  denied: [Text],
  relation: Relation,
  role: Role,
) -> List<Verb> {
  affirmed.map(words => Verb { subject, words: " {words} ", relation, role, is_denied: false })
    + denied.map(words => Verb { subject, words: " {words} ", relation, role, is_denied: true })
}

// Every name in one cast, and every phrase that names something in it, by their keys.
pub type Grammar {
  names: List<Text>,
  phrases: Map<Text, List<(Role, Thing)>>,
  end_houses: (Thing, Thing),
  row: Row,
}

pub fn Grammar.new(names: Cast) -> Grammar {
  ends_kind = if names.row.order is :listed { Kind.house } else { Kind.position }
  end_houses = (ends_kind.thing(0), ends_kind.thing(names.row.house_count - 1))
  var grammar = Grammar { names: [], phrases: Map(), end_houses, row: names.row }

  for kind in puzzle.named_kinds {
    for thing in kind.things(names.row.house_count) {
      name = key(names.name(thing))
      grammar.names.push(name)
      grammar.learn(thing, name)
    }
  }

  // A house that's named for a position takes that word from it.
  houses = Kind.house.things(names.row.house_count).map(house => key(names.name(house)))
  for (word, place) in positions(names.row.house_count) {
    if not house_phrases(word).any(phrase => houses.has(phrase)) {
      grammar.learn(Kind.position.thing(place), word)
    }
  }

  grammar
}

// In a row of four, "fifth" and "middle" name the unused place, so that the note can say what's
// wrong.
fn positions(house_count: HouseCount) -> List<(Text, Place)> {
  var all: List<(Text, Place)> = [
    ("last", house_count - 1),
    ("middle", if house_count == 5 { 2 } else { 4 }),
  ]
  for place, word in cast.ordinals { all.push((word, place)) }
  all
}

// Whether a house's name could be read as a position.
pub fn is_position(name: Str) -> Bool {
  positions(puzzle.max_houses).any(((word, _)) => house_phrases(word).has(key(name)))
}

fn house_phrases(name: Str) -> List<Text> {
  [name, "the {name}", "{name} house", "the {name} house"]
}

fn with_articles(name: Str) -> List<Text> { ["the {name}", "a {name}", "an {name}"] }

fn Grammar.learn(edit self, thing: Thing, name: Str) {
  match puzzle.kind_of(thing) {
    :person => @add(thing, :someone, [name])
    :job if cast.has_article(name) => @add(thing, :someone, with_articles(name) + [name])
    :job => @add(thing, :someone, with_articles(name))
    :pet => for pet in with_articles(name) + [name] {
      @add(thing, :pet, [pet])
      @add(thing, :someone, ["{pet} owner", "the owner of {pet}", "the person who owns {pet}"])
    }
    :house => @add_house(thing, house_phrases(name) + ["house {name}"])
    :position => @add_house(thing, house_phrases(name))
  }
}

fn Grammar.add_house(edit self, thing: Thing, phrases: [Text]) {
  for house in phrases {
    @add(thing, :house, [house])
    @add(thing, :someone, ["the person in {house}", "the owner of {house}"])
  }
}

fn Grammar.add(edit self, thing: Thing, role: Role, phrases: [Text]) {
  for phrase in phrases { @phrases.get_or_insert(phrase, []).push((role, thing)) }
}

fn Grammar.named(self, phrase: Str, wanted: Role) -> List<Thing> {
  meanings = @phrases.get(phrase) else return []
  meanings.filter_map(((role, thing)) => if can_be(role, wanted) { thing } else { none })
}

fn can_be(role: Role, wanted: Role) -> Bool {
  match wanted {
    :neighbor => role is :someone | :house
    :home => role is :house
    :someone | :house | :pet | :end => role == wanted
  }
}

pub fn Grammar.starts_with_name(self, sentence: Str) -> Bool {
  words = key(sentence)
  @names.any(name => words.starts_with(name))
}

// A sentence that's been cut at a verb, whether or not the words on each side name anything.
data Parts { subject: Str, verb: read Verb, rest: Str }

// What the words after a verb name. A single object is its own alternative.
data Objects {
  first: Thing,
  alternative: Thing,
  // The words on each side of an "or" or a "nor".
  choices: (Str, Str)? = none,
  is_neither: Bool = false,
}

// One way in which the patterns make a sentence.
data Reading { parts: Parts, objects: Objects, clue: Clue }

pub fn Grammar.parse(self, sentence: Str) -> Clue {
  // No clue is about the unused place in a row of four.
  claim if succeeds {
    every thing in result.things() { puzzle.is_listed(@row.house_count, thing) }
  }

  words = key(sentence)
  cuts = cuts_at_verbs(words)
  readings = cuts.flat_map(parts => @readings(parts))
  if readings.is_empty() { fail @furthest_problem(cuts) }
  if readings.any(reading => @has_misleading_subject(reading) or @has_misleading_choice(reading)) {
    fail SentenceProblem.ambiguous
  }

  var clues = @meanings(readings)
  clues.retain(clue => @fits_row(clue))
  if clues.size > 1 { fail SentenceProblem.ambiguous }
  clues.first() else fail SentenceProblem.no_such_position
}

// Says why a sentence has no reading, by the cut that came closest to one.
fn Grammar.furthest_problem(self, cuts: [Parts]) -> SentenceProblem {
  if cuts.is_empty() { return :no_verb }
  if cuts.any(parts => not @subjects(parts).is_empty()) { return :unknown_object }
  if cuts.any(parts => parts.verb.places_a_house()) { :unknown_house } else { :unknown_subject }
}

// In the patterns only a house is next to someone, or at one end, but in English people are too. A
// reading with a position that the row lacks is left to be refused for that.
fn Grammar.has_misleading_subject(self, reading: Reading) -> Bool {
  reading.parts.verb.places_a_house()
    and @fits_row(reading.clue)
    and not @named(reading.parts.subject, :someone).is_empty()
}

// In the patterns each job needs an article, but in English "the mason or cook" is two jobs, even
// if there's a person called Cook.
fn Grammar.has_misleading_choice(self, reading: Reading) -> Bool {
  (first, second) = reading.objects.choices else return false
  cast.has_article(first)
    and @can_name(second, :person)
    and with_articles(second).any(phrase => @can_name(phrase, :job))
}

fn Grammar.can_name(self, phrase: Str, kind: Kind) -> Bool {
  @named(phrase, :someone).any(thing => puzzle.kind_of(thing) == kind)
}

// The different clues that the readings give. With a listed order, a plain reading wins over any
// other, so a job can be called "first", and "Red is Green" can be about two people.
fn Grammar.meanings(self, readings: [Reading]) -> List<Clue> {
  only_plain = @row.order is :listed and readings.any(reading => reading.is_plain())
  var clues = List<Clue>()
  for reading in readings {
    if reading.is_plain() or not only_plain { clues.push_unique(reading.clue) }
  }

  clues
}

// Whether it's about someone, and names no position.
fn Reading.is_plain(self) -> Bool {
  @parts.verb.subject is :someone
    and not @clue.things().any(thing => puzzle.kind_of(thing) is :position)
}

fn Grammar.fits_row(self, clue: Clue) -> Bool {
  clue.things().all(thing => puzzle.index_of(thing) < @row.house_count)
}

fn cuts_at_verbs(words: Str) -> List<Parts> {
  var cuts = List<Parts>()
  for verb in verbs {
    for (subject, rest) in splits(words, verb.words) { cuts.push(Parts { subject, verb, rest }) }
  }

  cuts
}

fn Grammar.readings(self, parts: Parts) -> List<Reading> {
  var found = List<Reading>()
  for subject in @subjects(parts) {
    for objects in @objects(parts.verb, parts.rest) {
      found.push(Reading { parts, objects, clue: parts.verb.clue(subject, objects) })
    }
  }

  found
}

fn Grammar.subjects(self, parts: Parts) -> List<Thing> { @named(parts.subject, parts.verb.subject) }

fn Grammar.objects(self, verb: Verb, rest: Str) -> List<Objects> {
  var found = @named(rest, verb.role).map(thing => Objects { first: thing, alternative: thing })
  found.append(@pairs(rest, " or ", verb.role))
  if rest.strip_prefix("either ") is some(choices) {
    found.append(@pairs(choices, " or ", verb.role))
  }

  if not verb.is_denied and rest.strip_prefix("neither ") is some(choices) {
    for pair in @pairs(choices, " nor ", verb.role) {
      found.push(Objects { ..pair, is_neither: true })
    }
  }

  if verb.role is :home | :end and ends.has(rest) {
    found.push(Objects { first: @end_houses.0, alternative: @end_houses.1 })
  }

  found
}

fn Grammar.pairs(self, words: Str, joiner: Str, role: Role) -> List<Objects> {
  var found = List<Objects>()
  for (before, after) in splits(words, joiner) {
    for first in @named(before, role) {
      for alternative in @named(after, role) {
        found.push(Objects { first, alternative, choices: (before, after) })
      }
    }
  }

  found
}

// Whether it says where a house stands, as "is next to" and "is at" do.
fn Verb.places_a_house(self) -> Bool { @subject is :house and @role is :neighbor | :end }

fn Verb.clue(self, subject: Thing, objects: Objects) -> Clue {
  Clue {
    subject,
    relation: @relation,
    object: objects.first,
    alternative: objects.alternative,
    is_denied: @is_denied or objects.is_neither,
  }
}

// Returns what's before and after each place where the separator appears, even places that overlap.
// A separator starts with a space.
fn splits(words: Str, separator: Str) -> List<(Str, Str)> {
  var found = List<(Str, Str)>(), from = 0
  while words[from..].find_bytes(separator) is some(distance) {
    at = from + distance
    found.push((words[..at], words[at + separator.size..]))
    from = at + 1
  }

  found
}

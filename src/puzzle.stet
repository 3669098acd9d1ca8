// What a puzzle is, and what it means for an arrangement to fit its clues. The spec functions here
// are the definitions that every claim about solving is written in.

pub const max_houses = 5
pub const thing_count = 5 * max_houses

// A puzzle has as many people, pets and jobs as it has houses.
pub type HouseCount = Int where 4 <= it <= max_houses

// Whether the houses stand as they're listed, or their order is part of the answer.
pub type Order = listed | hidden

// All that solving needs to know about a puzzle, apart from its clues.
pub data Row { house_count: HouseCount, order: Order }

// A position in the row of houses, from the left, or in one of the designer's lists.
pub type Place = Int where 0 <= it < max_houses

pub type Kind = person | house | pet | job | position

// The designer lists the names of these. The positions are the same in every puzzle.
pub const named_kinds: List<Kind> = [:person, :house, :pet, :job]

// A person, house, pet, job or position. Each kind has five numbers, even in a puzzle of four.
pub type Thing = Int where 0 <= it < thing_count

pub fn Kind.thing(self, index: Place) -> Thing { Int(self) * max_houses + index }

pub fn Kind.things(self, house_count: HouseCount) -> List<Thing> {
  claim result.size == house_count
  claim every index in 0..house_count { result[index] == Int(self) * max_houses + index }

  var things = List<Thing>()
  for index in 0..house_count { things.push(@thing(index)) }
  things
}

pub fn kind_of(thing: Thing) -> Kind { Kind.all[thing / max_houses] }
pub fn index_of(thing: Thing) -> Place { thing % max_houses }

// Where each thing is, counted from the left.
pub data Arrangement { places: [Place; thing_count] }

// Returns the thing of this kind that's in the same house.
pub fn Arrangement.housemate(self, thing: Thing, kind: Kind) -> Thing {
  claim kind_of(result) == kind and @places[result] == @places[thing]

  for index in 0..max_houses {
    if @places[kind.thing(index)] == @places[thing] { return kind.thing(index) }
  }

  panic("each house has one thing of each kind")
}

pub type Relation = same_house | next_to | left_of | right_of | just_left_of | just_right_of

// Says that the subject has the relation to the object or the alternative, or if it's denied, to
// neither. A clue with no "or" has its object as its alternative.
pub data Clue {
  subject: Thing,
  relation: Relation,
  object: Thing,
  alternative: Thing,
  is_denied: Bool,
}

pub fn Clue.new(subject: Thing, relation: Relation, object: Thing) -> Clue {
  Clue { subject, relation, object, alternative: object, is_denied: false }
}

pub fn Clue.opposite(self) -> Clue { Clue { ..self, is_denied: not @is_denied } }

pub fn Clue.things(self) -> [Thing; 3] { [@subject, @object, @alternative] }

// The kinds that have partners.
pub fn subject_kinds(order: Order) -> List<Kind> {
  match order {
    :listed => [:person, :job, :pet]
    :hidden => [:person, :job, :pet, :house]
  }
}

// Each two kinds are paired once, with the more natural subject of a sentence first. With a listed
// order, a position would only repeat its house.
pub fn Kind.partners(self, order: Order) -> List<Kind> {
  var kinds: List<Kind> = match self {
    :person => [:house, :pet, :job]
    :job => [:house, :pet]
    :pet => [:house]
    :house => []
    :position => return []
  }

  if order is :hidden { kinds.insert(0, :position) }
  kinds
}

// Every way to say that two things of different kinds go together.
pub fn pairings(row: Row) -> List<Clue> {
  claim every a: Thing {
    every b: Thing {
      if is_listed(row.house_count, a)
          and is_listed(row.house_count, b)
          and kind_of(a).partners(row.order).has(kind_of(b)) {
        result.has(Clue(a, :same_house, b))
      }
    }
  }

  // No square is missing, whatever `partners` says.
  claim every a: Thing {
    every b: Thing {
      if is_listed(row.house_count, a)
          and is_listed(row.house_count, b)
          and a / max_houses != b / max_houses
          and (row.order is :hidden
            or kind_of(a) is not :position and kind_of(b) is not :position) {
        result.has(Clue(a, :same_house, b)) or result.has(Clue(b, :same_house, a))
      }
    }
  }

  subjects = things_of(subject_kinds(row.order), row.house_count)
  subjects.flat_map(subject => pairings_of(subject, row))
}

fn pairings_of(subject: Thing, row: Row) -> List<Clue> {
  claim every b: Thing {
    if is_listed(row.house_count, b) and kind_of(subject).partners(row.order).has(kind_of(b)) {
      result.has(Clue(subject, :same_house, b))
    }
  }

  things_of(kind_of(subject).partners(row.order), row.house_count)
    .map(object => Clue(subject, :same_house, object))
}

pub fn things_of(kinds: [Kind], house_count: HouseCount) -> List<Thing> {
  claim every thing: Thing {
    if is_listed(house_count, thing) and kinds.has(kind_of(thing)) { result.has(thing) }
  }

  var things = List<Thing>()
  for kind in kinds { things.append(kind.things(house_count)) }

  things
}

pub spec fn is_listed(house_count: Int, thing: Int) -> Bool { thing % max_houses < house_count }

// The positions stand in order, and so do the houses unless their order is hidden. No two things of
// one kind share a house. In a puzzle of four, the unused fifth things all stay in the unused fifth
// house.
pub spec fn is_proper(row: Row, arrangement: Arrangement) -> Bool {
  (every thing in 0..thing_count {
    if thing / max_houses == Int(Kind.position)
        or thing / max_houses == Int(Kind.house) and row.order is :listed
        or thing % max_houses >= row.house_count {
      arrangement.places[thing] == thing % max_houses
    } else {
      arrangement.places[thing] < row.house_count
    }
  })
    and every a in 0..thing_count {
      every b in 0..thing_count {
        if a != b and a / max_houses == b / max_houses {
          arrangement.places[a] != arrangement.places[b]
        }
      }
    }
}

pub spec fn are_related(subject: Int, relation: Relation, object: Int) -> Bool {
  match relation {
    :same_house => subject == object
    :next_to => subject == object - 1 or subject == object + 1
    :left_of => subject < object
    :right_of => subject > object
    :just_left_of => subject == object - 1
    :just_right_of => subject == object + 1
  }
}

pub spec fn is_true(clue: Clue, arrangement: Arrangement) -> Bool {
  subject = arrangement.places[clue.subject]
  is_either = are_related(subject, clue.relation, arrangement.places[clue.object])
    or are_related(subject, clue.relation, arrangement.places[clue.alternative])
  is_either != clue.is_denied
}

// Clues are listed by line, with none for each line that has no clue.
pub spec fn is_answer(row: Row, clues: [Clue?], arrangement: Arrangement) -> Bool {
  is_proper(row, arrangement) and every line in 0..clues.size {
    if clues[line] is some(clue) { is_true(clue, arrangement) }
  }
}

// A thing's number after two names have changed places in a list.
spec fn swapped(thing: Int, a: Int, b: Int) -> Int {
  if thing == a { b } else if thing == b { a } else { thing }
}

// With a hidden order, the Houses list gives nothing away. If two of its names change places, the
// same clues have the same answers.
pub proof fn houses_can_be_swapped(
  row: Row,
  a: Thing,
  b: Thing,
  clues: [Clue?],
  new_clues: [Clue?],
  answer: Arrangement,
  new_answer: Arrangement,
) {
  require row.order is :hidden
  require kind_of(a) is :house and is_listed(row.house_count, a)
  require kind_of(b) is :house and is_listed(row.house_count, b)
  require every thing in 0..thing_count {
    new_answer.places[swapped(thing, a, b)] == answer.places[thing]
  }

  require new_clues.size == clues.size and every line in 0..clues.size {
    if clues[line] is some(clue) {
      new_clues[line] is some(new_clue)
        and new_clue.relation == clue.relation
        and new_clue.is_denied == clue.is_denied
        and new_clue.subject == swapped(clue.subject, a, b)
        and new_clue.object == swapped(clue.object, a, b)
        and new_clue.alternative == swapped(clue.alternative, a, b)
    } else {
      new_clues[line] is none
    }
  }

  claim is_answer(row, new_clues, new_answer) == is_answer(row, clues, answer)
}

// A slow, plain solver, which tries every order of the people, the pets, the jobs and any hidden
// houses, and a way to make up clues for it. It shares nothing with the real solver.
import ./puzzle { Arrangement, Clue, HouseCount, Kind, Place, Relation, Row, Thing }

pub data Pick { kind: Kind, index: Place }

// One line of a made-up puzzle.
pub data Idea { subject: Pick, relation: Relation, object: Pick, alternative: Pick?, is_lie: Bool }

pub const listed_four = Row { house_count: 4, order: :listed }
pub const listed_five = Row { house_count: 5, order: :listed }
pub const hidden_four = Row { house_count: 4, order: :hidden }
pub const hidden_five = Row { house_count: 5, order: :hidden }
pub const rows: List<Row> = [listed_four, listed_five, hidden_four, hidden_five]

// The place of each thing of one kind.
type Order = List<Place>

const orders_of_five: List<Order> = all_orders()
const orders_of_four: List<Order> = orders_of_five.filter(order => order[4] == 4)

const in_listed_order = Arrangement {
  places: [0, 1, 2, 3, 4, 0, 1, 2, 3, 4, 0, 1, 2, 3, 4, 0, 1, 2, 3, 4, 0, 1, 2, 3, 4],
}

fn all_orders() -> List<Order> {
  var orders = List<Order>()
  for code in 0..3125 {
    order: Order = [code % 5, code / 5 % 5, code / 25 % 5, code / 125 % 5, code / 625]
    if Set.of(order).size == 5 { orders.push(order) }
  }

  orders
}

fn orders_of(row: Row, kind: Kind) -> List<Order> {
  if kind is :house and row.order is :listed { return [[0, 1, 2, 3, 4]] }
  if row.house_count == 4 { orders_of_four } else { orders_of_five }
}

fn move_in(edit arrangement: Arrangement, kind: Kind, order: Order) {
  for index, place in order { arrangement.places[5 * Int(kind) + index] = place }
}

pub fn is_so(clue: Clue, arrangement: Arrangement) -> Bool {
  is_either = [clue.object, clue.alternative].any(object => {
    steps_right = arrangement.places[object] - arrangement.places[clue.subject]
    match clue.relation {
      :same_house => steps_right == 0
      :next_to => steps_right.abs() == 1
      :left_of => steps_right > 0
      :right_of => steps_right < 0
      :just_left_of => steps_right == 1
      :just_right_of => steps_right == -1
    }
  })

  if clue.is_denied { not is_either } else { is_either }
}

pub fn fits(clues: [Clue?], arrangement: Arrangement) -> Bool {
  clues.all(line => line is not some(clue) or is_so(clue, arrangement))
}

fn names(line: Clue?, kind: Kind) -> Bool {
  line is some(clue)
    and [clue.subject, clue.object, clue.alternative].any(thing => thing / 5 == Int(kind))
}

// Stops at the limit, if there is one.
pub fn answers(row: Row, clues: [Clue?], limit: Size? = none) -> List<Arrangement> {
  try_orders(clues, limit, kind => orders_of(row, kind))
}

// If no clue names a kind, one order of it is as good as another.
pub fn has_answer(row: Row, clues: [Clue?]) -> Bool {
  not try_orders(clues, 1, kind => {
    orders = orders_of(row, kind)
    if clues.any(line => names(line, kind)) { orders } else { copy orders[..1] }
  }).is_empty()
}

// A puzzle of five has 1,728,000 arrangements for each order of its houses, so this skips those
// whose houses, people or pets are already wrong.
fn try_orders(clues: [Clue?], limit: Size?, orders: fn(Kind) -> List<Order>) -> List<Arrangement> {
  (people_orders, pet_orders, job_orders) = (orders(:person), orders(:pet), orders(:job))
  before_jobs = clues.filter(line => not names(line, :job))
  before_pets = before_jobs.filter(line => not names(line, :pet))
  before_people = before_pets.filter(line => not names(line, :person))
  var found = List<Arrangement>(), arrangement = in_listed_order
  for houses in orders(:house) {
    move_in(edit arrangement, :house, houses)
    if not fits(before_people, arrangement) { continue }
    for people in people_orders {
      move_in(edit arrangement, :person, people)
      if not fits(before_pets, arrangement) { continue }
      for pets in pet_orders {
        move_in(edit arrangement, :pet, pets)
        if not fits(before_jobs, arrangement) { continue }
        for jobs in job_orders {
          move_in(edit arrangement, :job, jobs)
          if fits(clues, arrangement) { found.push(arrangement) }
          if limit == found.size { return found }
        }
      }
    }
  }

  found
}

// Every arrangement is some seed's.
pub fn intended(row: Row, seed: u32) -> Arrangement {
  var arrangement = in_listed_order, rest = Int(seed)
  for kind in [Kind.person, :pet, :job, :house] {
    orders = orders_of(row, kind)
    move_in(edit arrangement, kind, orders[rest % orders.size])
    rest /= orders.size
  }

  arrangement
}

fn Pick.thing(self, house_count: HouseCount) -> Thing { @kind.thing(@index % house_count) }

// Clues made wholly at random nearly always conflict. So these are true of the arrangement that the
// seed picks, except for the lies, if those are allowed. A hidden row of five has too many
// arrangements to try, so its clues start by placing one thing of each kind.
pub fn clues_from(row: Row, ideas: [Idea?], seed: u32, allows_lies: Bool) -> List<Clue?> {
  answer = intended(row, seed)
  anchors = if row == hidden_five { placing(row, seed, 1) } else { [] }
  anchors + ideas.map(line => line.map(idea => {
    clue = Clue {
      subject: idea.subject.thing(row.house_count),
      relation: idea.relation,
      object: idea.object.thing(row.house_count),
      alternative: (idea.alternative else idea.object).thing(row.house_count),
      is_denied: false,
    }

    Clue { ..clue, is_denied: is_so(clue, answer) == (allows_lies and idea.is_lie) }
  }))
}

// For a test that lists every answer. Along with made-up clues, these true ones leave no more
// arrangements than a listed puzzle of four has.
pub fn head_start(row: Row, seed: u32) -> List<Clue?> {
  if row == listed_four { [] } else { placing(row, seed, 0) }
}

// Gives the place of one thing of each kind that can move. Each turn picks different things.
fn placing(row: Row, seed: u32, turn: Size) -> List<Clue?> {
  answer = intended(row, seed)
  fixed_kind = if row.order is :listed { Kind.house } else { Kind.position }
  [Kind.person, :pet, :job, :house].filter(kind => kind != fixed_kind).map(kind => {
    thing = kind.thing((Int(seed) / 7 + Int(kind) + turn) % row.house_count)
    some(Clue(thing, :same_house, fixed_kind.thing(answer.places[thing])))
  })
}

// Adds true clues until there's just one answer.
pub fn finished(row: Row, ideas: [Idea?], seed: u32) -> List<Clue?> {
  answer = intended(row, seed)
  var clues = clues_from(row, ideas, seed, false)
  while answers(row, clues, limit: 2).first_where(found => found != answer) is some(other) {
    telling = puzzle.pairings(row).filter(fact => is_so(fact, answer) and not is_so(fact, other))
    clues.push(telling[(Int(seed) + clues.size) % telling.size])
  }

  clues
}

// Takes a finished puzzle. From the last line up, deletes each that the puzzle can still do
// without.
pub fn exported(row: Row, clues: [Clue?]) -> List<Clue?> {
  var kept = copy clues
  for line in reverse 0..clues.size {
    if answers(row, kept[..line] + kept[line + 1..], limit: 2).size == 1 { kept[line] = none }
  }

  kept
}

test "the model has every arrangement" {
  expect orders_of_four.size == 24 and orders_of_five.size == 120
  expect Set.of(answers(listed_four, []).map(answer => answer.places)).size == 24 * 24 * 24
  expect answers(listed_five, head_start(listed_five, 1234)).size == 24 * 24 * 24
  expect answers(hidden_four, []).size == 24 * 24 * 24 * 24
  expect answers(hidden_five, clues_from(hidden_five, [], 1234, false)).size == 24 * 24 * 24 * 24
}

// A slow, plain solver, which tries every order of the people, the pets and the jobs, and a way to
// make up clues for it. It shares nothing with the real solver.
import ./puzzle { Arrangement, Clue, HouseCount, Kind, Place, Relation, Thing }

pub data Pick { kind: Kind, index: Place }

// One line of a made-up puzzle.
pub data Idea { subject: Pick, relation: Relation, object: Pick, alternative: Pick?, is_lie: Bool }

// The house of each thing of one kind.
type Order = List<Place>

const orders_of_five: List<Order> = all_orders()
const orders_of_four: List<Order> = orders_of_five.filter(order => order[4] == 4)

const in_listed_order = Arrangement {
  places: [0, 1, 2, 3, 4, 0, 1, 2, 3, 4, 0, 1, 2, 3, 4, 0, 1, 2, 3, 4, 0, 1, 2, 3, 4],
}

fn all_orders() -> List<Order> {
  var orders = List<Order>()
  for code in 0..3125 {
    order: Order = [code % 5, code / 5 % 5, code / 25 % 5, code / 125 % 5, code / 625]
    if Set.of(order).size == 5 { orders.push(order) }
  }

  orders
}

fn orders_of(house_count: HouseCount) -> List<Order> {
  if house_count == 4 { orders_of_four } else { orders_of_five }
}

fn move_in(edit arrangement: Arrangement, kind: Kind, order: Order) {
  for index, place in order { arrangement.places[5 * Int(kind) + index] = place }
}

pub fn is_so(clue: Clue, arrangement: Arrangement) -> Bool {
  is_either = [clue.object, clue.alternative].any(object => {
    steps_right = arrangement.places[object] - arrangement.places[clue.subject]
    match clue.relation {
      :same_house => steps_right == 0
      :next_to => steps_right.abs() == 1
      :left_of => steps_right > 0
      :right_of => steps_right < 0
      :just_left_of => steps_right == 1
      :just_right_of => steps_right == -1
    }
  })

  if clue.is_denied { not is_either } else { is_either }
}

pub fn fits(clues: [Clue?], arrangement: Arrangement) -> Bool {
  clues.all(line => line is not some(clue) or is_so(clue, arrangement))
}

fn names(line: Clue?, kind: Kind) -> Bool {
  line is some(clue)
    and [clue.subject, clue.object, clue.alternative].any(thing => thing / 5 == Int(kind))
}

// Stops at the limit, if there is one.
pub fn answers(house_count: HouseCount, clues: [Clue?], limit: Size? = none) -> List<Arrangement> {
  try_orders(clues, limit, _ => orders_of(house_count))
}

// If no clue names a kind, one order of it is as good as another.
pub fn has_answer(house_count: HouseCount, clues: [Clue?]) -> Bool {
  orders = orders_of(house_count)
  not try_orders(clues, 1, kind => {
    if clues.any(line => names(line, kind)) { orders } else { copy orders[..1] }
  }).is_empty()
}

// A puzzle of five has 1,728,000 arrangements, so this skips those whose people or pets are already
// wrong.
fn try_orders(clues: [Clue?], limit: Size?, orders: fn(Kind) -> List<Order>) -> List<Arrangement> {
  (people_orders, pet_orders, job_orders) = (orders(:person), orders(:pet), orders(:job))
  before_jobs = clues.filter(line => not names(line, :job))
  before_pets = before_jobs.filter(line => not names(line, :pet))
  var found = List<Arrangement>(), arrangement = in_listed_order
  for people in people_orders {
    move_in(edit arrangement, :person, people)
    if not fits(before_pets, arrangement) { continue }
    for pets in pet_orders {
      move_in(edit arrangement, :pet, pets)
      if not fits(before_jobs, arrangement) { continue }
      for jobs in job_orders {
        move_in(edit arrangement, :job, jobs)
        if fits(clues, arrangement) { found.push(arrangement) }
        if limit == found.size { return found }
      }
    }
  }

  found
}

// Every arrangement is some seed's.
pub fn intended(house_count: HouseCount, seed: u32) -> Arrangement {
  orders = orders_of(house_count)
  var arrangement = in_listed_order, rest = Int(seed)
  for kind in [Kind.person, :pet, :job] {
    move_in(edit arrangement, kind, orders[rest % orders.size])
    rest /= orders.size
  }

  arrangement
}

fn Pick.thing(self, house_count: HouseCount) -> Thing { @kind.thing(@index % house_count) }

// Clues made wholly at random nearly always conflict. So these are true of the arrangement that the
// seed picks, except for the lies, if those are allowed.
pub fn clues_from(
  house_count: HouseCount,
  ideas: [Idea?],
  seed: u32,
  allows_lies: Bool,
) -> List<Clue?> {
  answer = intended(house_count, seed)
  ideas.map(line => line.map(idea => {
    clue = Clue {
      subject: idea.subject.thing(house_count),
      relation: idea.relation,
      object: idea.object.thing(house_count),
      alternative: (idea.alternative else idea.object).thing(house_count),
      is_denied: false,
    }

    Clue { ..clue, is_denied: is_so(clue, answer) == (allows_lies and idea.is_lie) }
  }))
}

// For a test that lists every answer. In a puzzle of five, these true clues house one person, one
// pet and one job, which leaves as many arrangements as a puzzle of four has.
pub fn head_start(house_count: HouseCount, seed: u32) -> List<Clue?> {
  if house_count == 4 { return [] }
  answer = intended(house_count, seed)
  [Kind.person, :pet, :job].map(kind => {
    thing = kind.thing((Int(seed) / 7 + Int(kind)) % 5)
    some(Clue(thing, :same_house, Kind.house.thing(answer.places[thing])))
  })
}

// Adds true clues until there's just one answer.
pub fn finished(house_count: HouseCount, ideas: [Idea?], seed: u32) -> List<Clue?> {
  answer = intended(house_count, seed)
  var clues = clues_from(house_count, ideas, seed, false)
  while answers(house_count, clues, limit: 2).first_where(found => found != answer) is some(other) {
    telling =
      puzzle.pairings(house_count).filter(fact => is_so(fact, answer) and not is_so(fact, other))
    clues.push(telling[(Int(seed) + clues.size) % telling.size])
  }

  clues
}

test "the model has every arrangement" {
  expect orders_of_four.size == 24 and orders_of_five.size == 120
  expect Set.of(answers(4, []).map(answer => answer.places)).size == 24 * 24 * 24
  expect answers(5, head_start(5, 1234)).size == 24 * 24 * 24
}

// Finds an arrangement that fits some clues, or shows that there's none. It crosses out the houses
// that each thing can't be in, and guesses when nothing more can be crossed out.
import ./places { Places }
import ./puzzle {
  Arrangement, Clue, Place, Relation, Row, Thing, is_answer, is_proper, is_true, max_houses,
  thing_count,
}

// The houses that each thing could still be in.
type Board = [Places; thing_count]

// How often a guess about each thing has been wrong.
type Misses = [Int; thing_count]

spec fn allows(board: Board, arrangement: Arrangement) -> Bool {
  every thing in 0..thing_count { places.has(board[thing], arrangement.places[thing]) }
}

// Crossing out a house clears a bit, so this falls with each step of the search.
spec fn weight(board: Board) -> Int { board.sum() }

spec fn has_shrunk(board: Board, start: Board) -> Bool {
  board == start or weight(board) < weight(start)
}

// Returns the same answer each time it's given the same clues.
pub fn find(row: Row, clues: [Clue?]) -> Arrangement? {
  claim terminates
  claim if result is some(found) { is_answer(row, clues, found) }
  claim if result is none {
    every arrangement: Arrangement { not is_answer(row, clues, arrangement) }
  }

  var misses: Misses = [0; thing_count]
  search(row, clues, fresh_board(row), edit misses)
}

fn search(row: Row, clues: [Clue?], start: Board, edit misses: Misses) -> Arrangement? {
  decreases weight(start)
  claim if result is some(found) { is_answer(row, clues, found) }
  claim if result is none {
    every arrangement: Arrangement {
      if is_answer(row, clues, arrangement) { not allows(start, arrangement) }
    }
  }

  board = try narrowed(row, clues, start)
  thing = next_to_guess(board, misses) else return answer_on(row, clues, board)
  for place in 0..max_houses {
    invariant every arrangement: Arrangement {
      if is_answer(row, clues, arrangement) and allows(board, arrangement) {
        arrangement.places[thing] >= place
      }
    }

    if not places.has(board[thing], place) { continue }
    if search(row, clues, guessed(board, thing, place), edit misses) is some(found) { return found }

    misses[thing] += 1
  }

  none
}

fn guessed(board: Board, thing: Thing, place: Place) -> Board {
  claim if places.has(board[thing], place) and places.sole(board[thing]) is none {
    weight(result) < weight(board)
  }

  claim every arrangement: Arrangement {
    if allows(board, arrangement) and arrangement.places[thing] == place {
      allows(result, arrangement)
    }
  }

  var next = board
  next[thing] = places.only(place)
  next
}

// Prefers things with few houses left, and things that guesses have gone wrong on. Without the
// second, a conflict among the jobs would be found again for every way to house people and pets.
fn next_to_guess(board: Board, misses: Misses) -> Thing? {
  claim if result is some(thing) { places.sole(board[thing]) is none }
  claim if result is none {
    every thing in 0..thing_count { places.sole(board[thing]) is not none }
  }

  var best: Thing? = none, best_score = 0
  for thing in 0..thing_count {
    if places.sole(board[thing]) is not none { continue }
    score = misses[thing] - board[thing].count_ones()
    if best is none or score > best_score { (best, best_score) = (thing, score) }
  }

  best
}

fn is_fixed(row: Row, thing: Thing) -> Bool {
  kind = puzzle.kind_of(thing)
  kind is :position
    or kind is :house and row.order is :listed
    or thing % max_houses >= row.house_count
}

fn fresh_board(row: Row) -> Board {
  claim every arrangement: Arrangement {
    if is_proper(row, arrangement) { allows(result, arrangement) }
  }

  var board: Board = [places.everywhere; thing_count]
  for thing in 0..thing_count {
    if is_fixed(row, thing) { board[thing] = places.only(thing % max_houses) }
  }

  board
}

// Crosses out all that it can. Returns none if that leaves some thing with no house.
fn narrowed(row: Row, clues: [Clue?], start: Board) -> Board? {
  claim if result is some(board) { weight(board) <= weight(start) }
  claim every arrangement: Arrangement {
    if is_answer(row, clues, arrangement) and allows(start, arrangement) {
      result is some(board) and allows(board, arrangement)
    }
  }

  var board = start
  loop {
    decreases weight(board)
    invariant every arrangement: Arrangement {
      if is_answer(row, clues, arrangement) and allows(start, arrangement) {
        allows(board, arrangement)
      }
    }

    before = board
    for line in clues {
      if line is some(clue) {
        apply_clue(edit board, clue)
        if row.order is :hidden { apply_last_choice(edit board, clue) }
      }
    }

    for thing in 0..thing_count {
      invariant has_shrunk(board, before)

      if board[thing] == 0 { return none }
      reserve_house(row, edit board, thing)
    }

    if board == before { return board }
  }
}

table reversed(relation: Relation) -> Relation {
  :same_house    => :same_house
  :next_to       => :next_to
  :left_of       => :right_of
  :right_of      => :left_of
  :just_left_of  => :just_right_of
  :just_right_of => :just_left_of
}

fn apply_clue(edit board: Board, clue: Clue) {
  claim has_shrunk(board, old board)
  claim every arrangement: Arrangement {
    if is_true(clue, arrangement) and allows(old board, arrangement) { allows(board, arrangement) }
  }

  if clue.is_denied or clue.object == clue.alternative {
    apply_relation(edit board, clue.subject, clue.relation, clue.is_denied, clue.object)
    if clue.object != clue.alternative {
      apply_relation(edit board, clue.subject, clue.relation, clue.is_denied, clue.alternative)
    }
  } else {
    by_object = places.subjects(clue.relation, false, board[clue.object])
    by_alternative = places.subjects(clue.relation, false, board[clue.alternative])
    confine(edit board, clue.subject, places.either(by_object, by_alternative))
  }
}

// Once one object of an "or" is ruled out, the clue says where the other is. A hidden order needs
// this to be solved promptly. A listed one does without, since it would change which answers are
// found.
fn apply_last_choice(edit board: Board, clue: Clue) {
  claim has_shrunk(board, old board)
  claim every arrangement: Arrangement {
    if is_true(clue, arrangement) and allows(old board, arrangement) { allows(board, arrangement) }
  }

  if clue.is_denied or clue.object == clue.alternative { return }
  if is_ruled_out(board, clue.subject, clue.relation, clue.object) {
    apply_relation(edit board, clue.subject, clue.relation, false, clue.alternative)
  } else if is_ruled_out(board, clue.subject, clue.relation, clue.alternative) {
    apply_relation(edit board, clue.subject, clue.relation, false, clue.object)
  }
}

fn is_ruled_out(board: Board, subject: Thing, relation: Relation, object: Thing) -> Bool {
  claim every arrangement: Arrangement {
    if result and allows(board, arrangement) {
      not puzzle.are_related(arrangement.places[subject], relation, arrangement.places[object])
    }
  }

  places.both(board[subject], places.subjects(relation, false, board[object])) == 0
}

fn apply_relation(
  edit board: Board,
  subject: Thing,
  relation: Relation,
  is_denied: Bool,
  object: Thing,
) {
  claim has_shrunk(board, old board)
  claim every arrangement: Arrangement {
    if allows(old board, arrangement)
        and puzzle.are_related(arrangement.places[subject], relation, arrangement.places[object])
          != is_denied {
      allows(board, arrangement)
    }
  }

  confine(edit board, subject, places.subjects(relation, is_denied, board[object]))
  confine(edit board, object, places.subjects(reversed(relation), is_denied, board[subject]))
}

fn confine(edit board: Board, thing: Thing, possible: Places) {
  claim has_shrunk(board, old board)
  claim every arrangement: Arrangement {
    if allows(old board, arrangement) and places.has(possible, arrangement.places[thing]) {
      allows(board, arrangement)
    }
  }

  board[thing] = places.both(board[thing], possible)
}

// Once a thing's house is known, no other of its kind can be there.
fn reserve_house(row: Row, edit board: Board, thing: Thing) {
  claim has_shrunk(board, old board)
  claim every arrangement: Arrangement {
    if is_proper(row, arrangement) and allows(old board, arrangement) { allows(board, arrangement) }
  }

  place = places.sole(board[thing]) else return
  first = thing - thing % max_houses
  for other in first..first + max_houses {
    if other != thing { confine(edit board, other, places.all_but(place)) }
  }
}

// Reads the arrangement from a board that has one house for each thing.
fn answer_on(row: Row, clues: [Clue?], board: Board) -> Arrangement? {
  proved require every thing in 0..thing_count { places.sole(board[thing]) is not none }
  claim if result is some(found) { is_answer(row, clues, found) }
  claim if result is none {
    every arrangement: Arrangement {
      if is_answer(row, clues, arrangement) { not allows(board, arrangement) }
    }
  }

  var found = Arrangement { places: [0; thing_count] }
  for thing in 0..thing_count {
    invariant every done in 0..thing { places.sole(board[done]) == found.places[done] }

    found.places[thing] = places.sole(board[thing]) else panic("every thing has one house")
  }

  if fits(row, clues, found) { found } else { none }
}

fn fits(row: Row, clues: [Clue?], arrangement: Arrangement) -> Bool {
  claim result == is_answer(row, clues, arrangement)

  has_proper_houses(row, arrangement)
    and clues.all(line => line is not some(clue) or holds(clue, arrangement))
}

fn has_proper_houses(row: Row, arrangement: Arrangement) -> Bool {
  claim result == is_proper(row, arrangement)

  for thing, place in arrangement.places {
    if is_fixed(row, thing) {
      if place != thing % max_houses { return false }
    } else if place >= row.house_count {
      return false
    }

    for other in thing - thing % max_houses..thing {
      if arrangement.places[other] == place { return false }
    }
  }

  true
}

pub fn holds(clue: Clue, arrangement: Arrangement) -> Bool {
  claim result == is_true(clue, arrangement)

  subjects = places.either(
    places.related_to(clue.relation, arrangement.places[clue.object]),
    places.related_to(clue.relation, arrangement.places[clue.alternative]),
  )
  places.has(subjects, arrangement.places[clue.subject]) != clue.is_denied
}

// A slow, plain solver for puzzles of four, which tries all 13,824 arrangements, and a way to make
// up clues for it. It shares nothing with the real solver.
import ./puzzle { Arrangement, Clue, Kind, Place, Relation, Thing }

pub type Index = Int where 0 <= it < 4
pub data Pick { kind: Kind, index: Index }

// One line of a made-up puzzle.
pub data Idea { subject: Pick, relation: Relation, object: Pick, alternative: Pick?, is_lie: Bool }

pub fn all_arrangements() -> List<Arrangement> {
  var orders = List<List<Place>>()
  for code in 0..256 {
    order: List<Place> = [code % 4, code / 4 % 4, code / 16 % 4, code / 64]
    if Set.of(order).size == 4 { orders.push(order + [4]) }
  }

  var all = List<Arrangement>()
  for people in orders {
    for pets in orders {
      for jobs in orders {
        var arrangement = Arrangement { places: [0; 20] }
        for thing, place in people + [0, 1, 2, 3, 4] + pets + jobs {
          arrangement.places[thing] = place
        }

        all.push(arrangement)
      }
    }
  }

  all
}

pub fn is_so(clue: Clue, arrangement: Arrangement) -> Bool {
  is_either = [clue.object, clue.alternative].any(object => {
    steps_right = arrangement.places[object] - arrangement.places[clue.subject]
    match clue.relation {
      :same_house => steps_right == 0
      :next_to => steps_right.abs() == 1
      :left_of => steps_right > 0
      :right_of => steps_right < 0
      :just_left_of => steps_right == 1
      :just_right_of => steps_right == -1
    }
  })

  if clue.is_denied { not is_either } else { is_either }
}

pub fn fits(clues: [Clue?], arrangement: Arrangement) -> Bool {
  clues.all(line => line is not some(clue) or is_so(clue, arrangement))
}

const arrangements: List<Arrangement> = all_arrangements()

pub fn answers(clues: [Clue?]) -> List<Arrangement> {
  arrangements.filter(arrangement => fits(clues, arrangement))
}

fn Pick.thing(self) -> Thing { @kind.thing(@index) }

// Clues made wholly at random nearly always conflict. So these are true of the arrangement that the
// seed picks, except for the lies, if those are allowed.
pub fn clues_from(ideas: [Idea?], seed: u16, allows_lies: Bool) -> List<Clue?> {
  intended = arrangements[seed % arrangements.size]
  ideas.map(line => line.map(idea => {
    clue = Clue {
      subject: idea.subject.thing(),
      relation: idea.relation,
      object: idea.object.thing(),
      alternative: (idea.alternative else idea.object).thing(),
      is_denied: false,
    }

    Clue { ..clue, is_denied: is_so(clue, intended) == (allows_lies and idea.is_lie) }
  }))
}

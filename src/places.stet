// A set of houses, with a bit for each.
import ./puzzle { Place, Relation, are_related, max_houses }

pub type Places = u8

pub const everywhere: Places = 0b11111

pub fn has(places: Places, place: Place) -> Bool { (places >> place) & 1 == 1 }

pub fn only(place: Place) -> Places {
  claim every other in 0..max_houses { has(result, other) == (other == place) }

  u8(1) << place
}

pub fn all_but(place: Place) -> Places {
  claim every other in 0..max_houses { has(result, other) == (other != place) }

  ~only(place)
}

pub fn both(a: Places, b: Places) -> Places {
  claim result <= a
  claim every place in 0..max_houses { has(result, place) == (has(a, place) and has(b, place)) }

  a & b
}

pub fn either(a: Places, b: Places) -> Places {
  claim every place in 0..max_houses { has(result, place) == (has(a, place) or has(b, place)) }

  a | b
}

// Returns the set's house, if it has exactly one.
pub fn sole(places: Places) -> Place? {
  claim if result is some(place) {
    every other in 0..max_houses { has(places, other) == (other == place) }
  }

  match places & everywhere {
    0b00001 => 0
    0b00010 => 1
    0b00100 => 2
    0b01000 => 3
    0b10000 => 4
    else => none
  }
}

// Returns where a subject is if it has the relation to an object at this place.
pub fn related_to(relation: Relation, object: Place) -> Places {
  claim every subject in 0..max_houses {
    has(result, subject) == are_related(subject, relation, object)
  }

  bit = u8(1) << object
  match relation {
    :same_house => bit
    :next_to => (bit >> 1) | (bit << 1)
    :left_of => bit - 1
    :right_of => ~((bit << 1) - 1)
    :just_left_of => bit >> 1
    :just_right_of => bit << 1
  }
}

// Returns where a subject could be, if it has the relation to an object that's somewhere in
// `objects`, or with `is_denied`, if it doesn't.
pub fn subjects(relation: Relation, is_denied: Bool, objects: Places) -> Places {
  claim every subject in 0..max_houses {
    every object in 0..max_houses {
      if has(objects, object) and are_related(subject, relation, object) != is_denied {
        has(result, subject)
      }
    }
  }

  // Solving spends most of its time here, and this is the commonest case.
  if not is_denied and relation is :same_house { return objects & everywhere }

  var found: Places = 0
  for object in 0..max_houses {
    if has(objects, object) {
      related = related_to(relation, object)
      found = either(found, if is_denied { ~related } else { related })
    }
  }

  found & everywhere
}

expect subjects(:next_to, false, only(0)) == only(1)
expect subjects(:next_to, true, only(2)) == 0b10101
expect subjects(:left_of, false, either(only(1), only(3))) == 0b00111
expect subjects(:same_house, true, either(only(1), only(3))) == everywhere
expect subjects(:just_right_of, false, only(4)) == 0

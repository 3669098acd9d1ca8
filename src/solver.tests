import ./model { Idea }
import ./puzzle { Kind }

test "it finds an answer just when trying them all does" (
  ideas: List<Idea?>,
  seed: u32,
  allows_lies: Bool,
) {
  size: HouseCount = each(4, 5)
  clues = model.head_start(size, seed) + model.clues_from(size, ideas, seed, allows_lies)
  answers = model.answers(size, clues)
  if find(size, clues) is some(found) {
    expect answers.has(found)
  } else {
    expect answers.is_empty()
  }
}

test "any arrangement can be the answer" (seed: u32) {
  size: HouseCount = each(4, 5)
  expect find(size, model.finished(size, [], seed)) == model.intended(size, seed)
}

test "a row of five has room for five in order, and a row of four hasn't" {
  row = [
    Kind.person.thing(0),
    Kind.pet.thing(0),
    Kind.job.thing(0),
    Kind.pet.thing(1),
    Kind.job.thing(1),
  ]
  var chain = List<Clue?>()
  for at in 1..row.size { chain.push(Clue(row[at - 1], :left_of, row[at])) }
  expect find(5, chain) is not none and find(4, chain) is none
}

test "three jobs can't all be neighbors, which no one clue shows" {
  jobs = List.filled_by(3, at => Kind.job.thing(at % max_houses))
  clues: List<Clue?> = [
    Clue(jobs[0], :next_to, jobs[1]),
    Clue(jobs[1], :next_to, jobs[2]),
    Clue(jobs[2], :next_to, jobs[0]),
  ]
  expect find(5, clues[..2]) is not none and find(5, clues) is none
}

import ./model { Idea }
import ./puzzle { Kind }

test "it finds an answer just when trying them all does" (
  ideas: List<Idea?>,
  seed: u32,
  allows_lies: Bool,
) {
  row = each(model.rows)
  clues = model.head_start(row, seed) + model.clues_from(row, ideas, seed, allows_lies)
  answers = model.answers(row, clues)
  if find(row, clues) is some(found) {
    expect answers.has(found)
  } else {
    expect answers.is_empty()
  }
}

test "any arrangement can be the answer" (seed: u32) {
  row = each(model.rows)
  expect find(row, model.finished(row, [], seed)) == model.intended(row, seed)
}

test "a row of five has room for five in order, and a row of four hasn't" {
  row = [
    Kind.person.thing(0),
    Kind.pet.thing(0),
    Kind.job.thing(0),
    Kind.pet.thing(1),
    Kind.job.thing(1),
  ]
  var chain = List<Clue?>()
  for at in 1..row.size { chain.push(Clue(row[at - 1], :left_of, row[at])) }
  expect find(model.listed_five, chain) is not none and find(model.listed_four, chain) is none
}

test "three jobs can't all be neighbors, which no one clue shows" {
  jobs = List.filled_by(3, at => Kind.job.thing(at % max_houses))
  clues: List<Clue?> = [
    Clue(jobs[0], :next_to, jobs[1]),
    Clue(jobs[1], :next_to, jobs[2]),
    Clue(jobs[2], :next_to, jobs[0]),
  ]
  expect find(model.listed_five, clues[..2]) is not none and find(model.listed_five, clues) is none
}

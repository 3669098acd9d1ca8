import ./samples

fn review_of(text: Str) -> Review { Review(draft.parse(text)) }

test "a puzzle with one answer is finished" {
  review = review_of(samples.finished)
  :finished(answer) = review.verdict else panic("it isn't finished")
  expect answer.places[..20] == [1, 3, 0, 2, 4, 0, 1, 2, 3, 4, 1, 3, 0, 2, 4, 2, 3, 0, 1, 4]
  expect review.marks.all(mark => mark is :unmarked)
}

test "it's too weak without any one of its clues" {
  clue = samples.clues.lines()[each(0..7)]
  expect review_of(samples.finished.replace(clue, "")).verdict is :too_weak(..)
}

test "an unrecognized line keeps it from being finished" {
  review = review_of(samples.finished + each("Bob likes jam.", "Jobs: a, b, c, d"))
  expect review.verdict is :unconfirmed and review.lines_marked(:unrecognized) == [11]
}

test "both copies of a clue are redundant" {
  review = review_of("{samples.finished}The cat owner is Ann.")
  expect review.verdict is :finished(_) and review.lines_marked(:redundant) == [4, 11]
}

test "a clue that's always true is redundant, and one that never is conflicts by itself" {
  expect review_of("{samples.lists}Ann is not Bob.").lines_marked(:redundant) == [4]
  expect review_of("{samples.finished}Ann is Bob.").lines_marked(:conflicting) == [11]
}

test "only the clues in a conflict are marked, and none is dimmed" {
  review = review_of("{samples.finished}Ann is the pilot.\nBob is the doctor.")
  expect review.verdict is :conflicting(_)
  expect review.lines_marked(:conflicting) == [4, 8, 11] and review.lines_marked(:redundant) == []
}

expect review_of("").verdict is :needs_lists
expect review_of(samples.lists).verdict is :too_weak(..)

test "a position can add nothing to a listed puzzle, or conflict with it" {
  listed = "{samples.harbor()}Order: listed\n"
  review = review_of("{listed}Ada lives in the middle house.")
  expect review.verdict is :finished(_) and review.lines_marked(:redundant) == [11, 17]
  expect review_of("{listed}Ada lives in the last house.").verdict is :conflicting(_)
}

test "a hidden order takes more clues, whichever way the houses are listed" {
  expect review_of("{samples.harbor()}ORDER: Hidden").verdict is :too_weak(..)
  houses = "red, green, blue, white, yellow"
  review = review_of(
    samples.hidden_harbor().replace(houses, each(houses, "white, green, yellow, red, blue"))
  )
  expect review.verdict is :finished(_) and review.marks.all(mark => mark is :unmarked)
  expect review_of(samples.hidden_harbor().replace("ORDER: Hidden\n", "")).verdict
    is :conflicting(_)
}

test "where a house stands is only news if the order is hidden" {
  (left, first) =
    ("The red house is left of the green house.", "The green house is the first house.")
  expect review_of("{samples.lists}{left}").lines_marked(:redundant) == [4]
  expect review_of("{samples.lists}{first}").lines_marked(:conflicting) == [4]
  expect review_of("{samples.hidden_lists}{each(left, first)}").marks[5] is :unmarked
  expect review_of("{samples.hidden_lists}{left}\n{first}").lines_marked(:conflicting) == [5, 6]
}

test "an order that isn't understood keeps a puzzle from being finished" {
  expect review_of("{samples.finished}Order: hiden").verdict is :unconfirmed
}

test "the hidden example is finished, and needs each of its clues" {
  review = review_of(samples.zebra())
  expect review.draft.cast?.row.order == :hidden
  expect review.verdict is :finished(_) and review.marks.all(mark => mark is :unmarked)
}

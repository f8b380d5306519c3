// The positions where several candidates differ, and the limit on how many are listed.

import spelled { Difference, Options, Shape }

test "the positions where candidates differ are reported" {
  :several(candidates, differences) = spelled.parse(
    "bravo oh seven oh",
    Shape.new(`[A-Z0-9]{4}`),
  ) else {
    panic("several fit")
  }

  expect candidates.map(candidate => candidate.text) == ["B070", "B07O", "BO70", "BO7O"]
  expect differences == [
    Difference { position: 1, choices: ['0', 'O'], can_be_absent: false },
    Difference { position: 3, choices: ['0', 'O'], can_be_absent: false },
  ]
}

test "candidates of different sizes differ where only some have a character" {
  shape = Shape.new(`\d+`)
  expected: List<Difference> = [
    Difference { position: 2, choices: ['0', '3'], can_be_absent: false },
    Difference { position: 3, choices: ['3'], can_be_absent: true },
  ]

  expect spelled.parse("one twenty three", shape) is :several(_, found) and found == expected
  limited = spelled.parse("one twenty three", shape, Options { max_candidates: 1 })
  expect limited is :too_many(unlisted) and unlisted == expected
}

test "candidates are listed up to the limit" {
  shape = Shape.new(`[A-Z0-9]+`)
  expect spelled.parse("oh oh", shape, Options { max_candidates: 4 }) is :several(_, _)
  expect spelled.parse("oh oh", shape, Options { max_candidates: 3 }) is :too_many(_)
  expect spelled.parse("oscar", shape, Options { max_candidates: 1 }) is :one(_)
}

test "differences are still reported when there are far too many candidates to list" {
  :too_many(differences) = spelled.parse("seven oh ".repeat(200), Shape.new(`[A-Z0-9]+`)) else {
    panic("too many fit")
  }

  expect differences.map(each => each.position) == List.filled_by(200, i => 2 * i + 1)
  expect differences.all(each => each.choices == ['0', 'O'] and not each.can_be_absent)
}

test "one code is found among far too many readings to try" {
  :one(only) = spelled.parse("oh ".repeat(200) + "seven", Shape.new(`[A-Z0-9]+X|\d+`)) else {
    panic("one fits")
  }

  expect only.text == "0".repeat(200) + "7"
}

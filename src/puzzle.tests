import ./mobile { Hook }
import ./samples { count_solutions, one_to, pan_at, two_arms, two_ways }

fn finish(
  weights: WeightSet,
  draft: Draft,
  spacing: Spacing = 1,
  max_tries: Size = 1_000_000,
) -> Puzzle {
  var rng = random.new(1)
  Puzzle(weights, draft, spacing, max_tries, edit rng)
}

test "nothing is revealed if only one placement works" {
  expect finish([6, 1, 2], Draft { mobile: two_arms(), answer: [1, 2, 6] }).clue_count() == 0
}

test "a weight is revealed if two placements work" {
  expect finish([2, 5, 6], Draft { mobile: two_ways(), answer: [5, 2, 6] }).clues == [5, none, none]
}

test "a draft that breaks a rule is refused" {
  good = Draft { mobile: two_arms(), answer: [1, 2, 6] }
  expect finish([1, 2, 7], good) fails :wrong_weights
  expect finish([1, 2, 6], Draft { ..good, answer: [2, 1, 6] }) fails :out_of_balance
  expect finish([1, 2, 6], Draft {
    ..good,
    mobile: :arm([pan_at(-2, 0), pan_at(1, 1)]),
  }) fails :wrong_pans

  expect finish([1, 2, 6], good, spacing: 3) fails :collision
}

test "a draft that balances is still refused if a lower arm's hooks are wrong" {
  lower = each(
    Mobile.arm([pan_at(-2, 0), pan_at(0, 2), pan_at(1, 1)]),  // One is at the pivot.
    Mobile.arm([pan_at(1, 1), pan_at(-8, 0), pan_at(2, 2)]),  // They're out of order.
  )
  mobile: Mobile = :arm([Hook { position: -2, drop: 2, load: lower }, pan_at(3, 3)])
  expect mobile.weigh([1, 2, 3, 4]) == :level(10)
  expect finish(one_to(4), Draft { mobile, answer: one_to(4) }) fails :wrong_hooks
}

test "one placement is left, even if the solver gives up early" (seed: Int, max_tries: u8) {
  puzzle = finish(one_to(6), builder.build(one_to(6), :mixed, 1, random.new(seed)), 1, max_tries)
  expect count_solutions(puzzle.mobile, one_to(6), puzzle.clues) == 1
}

test "a pan is left empty, even if the solver has no tries at all" {
  puzzle = finish([1, 2, 6], Draft { mobile: two_arms(), answer: [1, 2, 6] }, max_tries: 0)
  expect puzzle.clue_count() == 2
}

test "hints add to the weights that had to be revealed" {
  var puzzle = finish([2, 5, 6], Draft { mobile: two_ways(), answer: [5, 2, 6] })
  var rng = random.new(each(0..5))
  count = each(0, 1, 2)
  puzzle.give_hints(count, edit rng)
  expect puzzle.clue_count() == max(count, 1) and puzzle.clues[0] == 5
}

test "a weight that's shown goes in its own pan, however often it's named" {
  puzzle = finish([6, 1, 2], Draft { mobile: two_arms(), answer: [1, 2, 6] })
  expect puzzle.showing([]) == puzzle
  expect puzzle.showing([6]) == Puzzle { ..puzzle, clues: [none, none, 6] }
  expect puzzle.showing([6, 1, 6]) == Puzzle { ..puzzle, clues: [1, none, 6] }
  expect puzzle.showing([1, 6]) == puzzle.showing([6, 1, 6])
}

test "shown weights add to those that had to be revealed, but can't fill the last pan" {
  puzzle = finish([2, 5, 6], Draft { mobile: two_ways(), answer: [5, 2, 6] })
  expect puzzle.showing([5]) == puzzle
  expect puzzle.showing([6]) == Puzzle { ..puzzle, clues: [5, none, 6] }
  expect puzzle.showing([2, 6]) is none
}

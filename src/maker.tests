import ./samples { count_solutions, level_weight, one_to, quick, weights_from }

test "any weights make a puzzle that balances and leaves pans to fill" (
  numbers: List<Weight>,
  style: Style,
  seed: Int,
) {
  weights = weights_from(numbers)
  made = make(weights, style, 0, seed, quick)
  expect made.mobile.pans().map(pan => made.answer[pan]).sorted() == weights.sorted()
  expect level_weight(made.mobile, made.answer) == weights.sum()
  expect made.clue_count() <= weights.size - 2
}

test "of all the placements, just one works" {
  weights = one_to(each(2..=7))
  made = make(weights, each(Style.all), 0, each(1..=4), quick)
  expect count_solutions(made.mobile, weights, made.clues) == 1
}

test "a classroom puzzle is compact, has both kinds of arm and needs no clues" {
  made = make(one_to(each(4, 6, 8, 10)), :mixed, 0, each(1..=3))
  expect made.spacing == 1 and made.clue_count() == 0
  expect made.mobile.hook_counts().has(2) and made.mobile.hook_counts().has(3)
  expect layout.parts(made.mobile).all(part => (part.hook_position else 0).abs() <= 9)
}

// For each of these numbers, just one draft fits at the first spacing. With 16 it has two
// placements, and with 25 the solver gives up on it.
test "more mobiles are tried before a weight is revealed, even if few fit the page" {
  expect make(one_to(16), :mixed, 0, each(16, 25)).clue_count() == 0
}

// The best-looking drafts of these sets are one mobile over and over, and it has two placements.
test "a small puzzle needs no clues, even if its best-looking mobile would" {
  weights: WeightSet = each([1, 3, 7, 9], [1, 3, 5, 7, 9], [2, 5, 6, 13])
  expect make(weights, :mixed, 0, each(1..=3)).clue_count() == 0
}

test "weights that need long arms get wider pans" {
  expect make([1, 999_999], :mixed, 0, 1, quick).spacing == 65_536
}

test "a mobile depends on the seed, but not on the hints or the order of the weights" {
  first = make(one_to(7), :mixed, 0, 1, quick)
  hinted = make(one_to(7).reversed(), :mixed, 3, 1, quick)
  expect hinted.mobile == first.mobile and hinted.answer == first.answer
  expect hinted.clue_count() == 3
  expect make(one_to(7), :mixed, 0, 2, quick).mobile != first.mobile
}

// A teacher may have printed this one, and can ask for its key again by its number.
test "a number goes on giving the same puzzle" {
  made = make(one_to(7), :mixed, 0, 1)
  positions = layout.parts(made.mobile).filter_map(part => part.hook_position)
  expect positions == [-3, 1, 2, -2, -1, -1, 1, 2, 1, 2]
  expect made.mobile.pans().map(pan => made.answer[pan]) == [5, 3, 6, 7, 4, 2, 1]
}

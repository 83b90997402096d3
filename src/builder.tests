import ./samples { level_weight, one_to, pan_at, weights_from }

type TestSpacing = Int where 1 <= it <= 1_000_000

test "a draft uses each weight once, balances and has no collisions" (
  numbers: List<Weight>,
  style: Style,
  spacing: TestSpacing,
  seed: Int,
) {
  weights = weights_from(numbers)
  draft = build(weights, style, spacing, random.new(seed))
  expect draft.answer.sorted() == weights.sorted()
  expect draft.mobile.pans().sorted() == List.filled_by(weights.size, pan => Size(pan))
  expect draft.mobile.is_well_formed()
  expect level_weight(draft.mobile, draft.answer) == weights.sum()
  expect layout.nothing_collides(layout.parts(draft.mobile), spacing)
}

test "an easy mobile has two hooks on every arm" (seed: Int) {
  expect build(one_to(6), :easy, 1, random.new(seed)).mobile.hook_counts() == [2, 2, 2, 2, 2]
}

test "three weights branch" (seed: Int) {
  expect build(one_to(3), :mixed, 1, random.new(seed)).mobile.hook_counts() == [2, 2]
}

test "a string is only as long as it takes to pass a neighbor" {
  loads = [layout.outline(:arm([pan_at(-2, 0), pan_at(3, 1)])), layout.outline(:pan(2))]
  (pan_position, expected_drop) = each((1, 2), (3, 1))
  var drops: List<Int> = [3, 1]
  shorten_strings(edit drops, loads, [-1, pan_position], 1)
  expect drops == [expected_drop, 1]
}

import ./maker
import ./samples { labels, one_to }

test "the puzzle lists the weights in order, and hangs only the clues" {
  hints = each(0, 2)
  made = maker.make([5, 3, 1, 2, 6, 4], :mixed, hints, 7)
  svg = puzzle_page(made.question(), 7)
  clues = made.mobile.pans().filter_map(pan => made.clues[pan])
  expect clues.size == hints
  expect labels(svg, "weight") == (one_to(6) + clues).map(weight => "{weight}")
  expect svg.count("class=\"pan\"") == 6 and svg.count("class=\"used\"") == hints
  expect svg.contains("No. 7")
}

test "the key fills every pan of the same mobile, and has the working for every arm" {
  made = maker.make(one_to(6), :mixed, 0, 7)
  key = key_page(made, 7)
  expect labels(key, "weight") == made.mobile.pans().map(pan => "{made.answer[pan]}")
  expect labels(key, "distance") == labels(puzzle_page(made.question(), 7), "distance")

  arms = working.for_each_arm(made.mobile, made.answer)
  expect labels(key, "left") == arms.map(arm => arm.left)
  expect labels(key, "right") == arms.map(arm => arm.right)
  expect labels(key, "total") == arms.map(arm => arm.total)
  expect arms[arms.size - 1].total.ends_with(" = 21")
}

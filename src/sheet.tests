import ./maker
import ./samples { labels, one_to }

test "the puzzle lists the weights in order, and hangs only the clues" {
  hints = each(0, 2)
  made = maker.make([5, 3, 1, 2, 6, 4], :mixed, hints, 7)
  svg = puzzle_page(made, 7)
  clues = made.mobile.pans().filter_map(pan => made.clues[pan])
  expect clues.size == hints
  expect labels(svg, "weight") == (one_to(6) + clues).map(weight => "{weight}")
  expect svg.count("class=\"pan\"") == 6 and svg.count("class=\"used\"") == hints
  expect svg.contains("No. 7")
}

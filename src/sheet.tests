import ./maker
import ./samples { labels, one_to }

test "the puzzle lists the weights in order, and hangs only the clues" {
  hints = each(0, 2)
  made = maker.make([5, 3, 1, 2, 6, 4], :mixed, hints, 7)
  svg = puzzle_page(made.question(), Number { seed: 7 }, :mixed)
  clues = made.mobile.pans().filter_map(pan => made.clues[pan])
  expect clues.size == hints
  expect labels(svg, "weight") == (one_to(6) + clues).map(weight => "{weight}")
  expect svg.count("class=\"pan\"") == 6 and svg.count("class=\"used\"") == hints
  expect svg.contains("No. 7")
}

test "the key fills every pan of the same mobile, and has the working for every arm" {
  made = maker.make(one_to(6), :mixed, 0, 7)
  key = key_page(made, Number { seed: 7 }, :mixed)
  expect labels(key, "weight") == made.mobile.pans().map(pan => "{made.answer[pan]}")
  expect labels(key, "distance")
    == labels(puzzle_page(made.question(), Number { seed: 7 }, :mixed), "distance")

  arms = working.for_each_arm(made.mobile, made.answer)
  expect labels(key, "left") == arms.map(arm => arm.left)
  expect labels(key, "right") == arms.map(arm => arm.right)
  expect labels(key, "total") == arms.map(arm => arm.total)
  expect arms[arms.size - 1].total.ends_with(" = 21")
}

test "both easy sheets say so beside their number, and that's all that it changes" {
  made = maker.make(one_to(4), :easy, 0, 12)
  (plain, easy) = each(
    (
      puzzle_page(made.question(), Number { seed: 12 }, :mixed),
      puzzle_page(made.question(), Number { seed: 12 }, :easy),
    ),
    (key_page(made, Number { seed: 12 }, :mixed), key_page(made, Number { seed: 12 }, :easy)),
  )

  expect plain.count(">No. 12<") == 1
  expect easy == plain.replace(">No. 12<", ">No. 12 (easy)<")
}

test "a sheet of a set has its place in its number, and its puzzle has a line for a name" {
  made = maker.make(one_to(4), :easy, 0, 12)
  (single, seventh) = (Number { seed: 12 }, Number { seed: 12, place: 7 })
  (style, caption) = each((Style.mixed, ">No. 12-7<"), (Style.easy, ">No. 12-7 (easy)<"))
  puzzle = puzzle_page(made.question(), seventh, style)
  expect puzzle.count(caption) == 1 and puzzle.count(">Name:<") == 1
  expect not puzzle_page(made.question(), single, style).contains("Name")
  expect key_page(made, seventh, style)
    == key_page(made, single, :mixed).replace(">No. 12<", caption)
}

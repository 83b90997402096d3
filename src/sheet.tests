import ./class_set
import ./maker
import ./samples { labels, one_to }

test "the puzzle lists the weights in order, and hangs only the clues" {
  hints = each(0, 2)
  made = maker.make([5, 3, 1, 2, 6, 4], :mixed, hints, 7)
  svg = puzzle_page(made.question(), Number { seed: 7 }, :mixed)
  clues = made.mobile.pans().filter_map(pan => made.clues[pan])
  expect clues.size == hints
  expect labels(svg, "weight") == (one_to(6) + clues).map(weight => "{weight}")
  expect svg.count("class=\"pan\"") == 6 and svg.count("class=\"used\"") == hints
  expect svg.contains("No. 7")
}

test "the key fills every pan of the same mobile, and has the working for every arm" {
  made = maker.make(one_to(6), :mixed, 0, 7)
  key = key_page(made, Number { seed: 7 }, :mixed)
  expect labels(key, "weight") == made.mobile.pans().map(pan => "{made.answer[pan]}")
  expect labels(key, "distance")
    == labels(puzzle_page(made.question(), Number { seed: 7 }, :mixed), "distance")

  arms = working.for_each_arm(made.mobile, made.answer)
  expect labels(key, "left") == arms.map(arm => arm.left)
  expect labels(key, "right") == arms.map(arm => arm.right)
  expect labels(key, "total") == arms.map(arm => arm.total)
  expect arms[arms.size - 1].total.ends_with(" = 21")
}

test "both easy sheets say so beside their number, and that's all that it changes" {
  made = maker.make(one_to(4), :easy, 0, 12)
  (plain, easy) = each(
    (
      puzzle_page(made.question(), Number { seed: 12 }, :mixed),
      puzzle_page(made.question(), Number { seed: 12 }, :easy),
    ),
    (key_page(made, Number { seed: 12 }, :mixed), key_page(made, Number { seed: 12 }, :easy)),
  )

  expect plain.count(">No. 12<") == 1
  expect easy == plain.replace(">No. 12<", ">No. 12 (easy)<")
}

test "a sheet of a set has its place in its number, and its puzzle has a line for a name" {
  made = maker.make(one_to(4), :easy, 0, 12)
  (single, seventh) = (Number { seed: 12 }, Number { seed: 12, place: 7 })
  (style, caption) = each((Style.mixed, ">No. 12-7<"), (Style.easy, ">No. 12-7 (easy)<"))
  puzzle = puzzle_page(made.question(), seventh, style)
  expect puzzle.count(caption) == 1 and puzzle.count(">Name:<") == 1
  expect not puzzle_page(made.question(), single, style).contains("Name")
  expect key_page(made, seventh, style)
    == key_page(made, single, :mixed).replace(">No. 12<", caption)
}

test "the page to mark from has each sheet's number, and its weights from left to right" {
  (style, caption) = each((Style.mixed, ">No. 12<"), (Style.easy, ">No. 12 (easy)<"))
  sheets = class_set.make([1, 2, 30, 4, 5], style, 1, 12, 3)
  svg = marking_svg(sheets, 12, style).xml()
  expect svg.count(caption) == 1 and labels(svg, "number") == ["12-1", "12-2", "12-3"]
  expect labels(svg, "answer") == sheets.flat_map(sheet => {
    layout.pans_from_left(sheet.mobile).map(pan => "{sheet.answer[pan]}")
  })
}

const star_note = "* Two pans are almost in line. Mark this sheet from its full key."

table Starred | weights: List<Weight>       | style: Style | places: List<Int> {
  far_apart   | [17, 23, 101, 250, 999, 64] | :easy        | [17, 22, 23]
  middling    | [12, 17, 23, 31, 45]        | :easy        | [3, 4, 6, 10, 26]
  small       | [1, 2, 3, 4, 5, 6]          | :mixed       | []
}

test "a row that could mislead has a star, and only a page with a star explains it" {
  set_time_limit(120s)
  set = each(Starred.all)
  svg = marking_svg(class_set.make(set.weights, set.style, 0, 12, 30), 12, set.style).xml()
  expect labels(svg, "number")
    == List.filled_by(30, at => if set.places.has(at + 1) { "12-{at + 1}*" } else { "12-{at + 1}" })
  expect svg.count(">{star_note}<") == if set.places.is_empty() { 0 } else { 1 }
}

import ./class_set
import ./mobile { Hook }
import ./samples { beside_a_pan, labels, lower_arm, pan_at }

fn reading_order(mobile: Mobile) -> List<Size> { pans_from_left(mobile).map(pan => pan.number) }

test "pans are read by where they hang, even if one passes under another" {
  expect reading_order(beside_a_pan(1, 3)) == [0, 1, 2]
  expect reading_order(beside_a_pan(2, 1)) == [0, 2, 1]
}

test "of two pans in line, the higher is read first" {
  expect reading_order(beside_a_pan(2, 2)) == [0, 2, 1]
  mirrored: Mobile = :arm([pan_at(-1, 2), Hook { position: 1, drop: 2, load: lower_arm() }])
  expect reading_order(mirrored) == [2, 0, 1]
}

// With a spacing of 56 a unit is a pixel, so half a pan is 25.
test "a pan can be misread just if a higher one is less than half a pan to its right" {
  (to_the_right, is_misread) = each((-1, false), (0, false), (1, true), (24, true), (25, false))
  lower: Mobile = :arm([pan_at(-100, 0), pan_at(200, 1)])
  mobile: Mobile =
    :arm([Hook { position: -100, drop: 2, load: lower }, pan_at(100 + to_the_right, 2)])

  expect could_be_misread(pans_from_left(mobile), 56) == is_misread
}

test "the page to mark from has each sheet's number, and its weights from left to right" {
  (style, caption) = each((Style.mixed, ">No. 12<"), (Style.easy, ">No. 12 (easy)<"))
  sheets = class_set.make([1, 2, 30, 4, 5], style, 1, 12, 3)
  svg = marking_svg(sheets, 12, style).xml()
  expect svg.count(caption) == 1 and labels(svg, "number") == ["12-1", "12-2", "12-3"]
  expect labels(svg, "answer") == sheets.flat_map(sheet => {
    reading_order(sheet.mobile).map(pan => "{sheet.answer[pan]}")
  })
}

const star_note = "* Two pans are almost in line. Mark this sheet from its full key."

table Starred | weights: List<Weight>       | style: Style | places: List<Int> {
  far_apart   | [17, 23, 101, 250, 999, 64] | :easy        | [17, 22, 23]
  middling    | [12, 17, 23, 31, 45]        | :easy        | [3, 4, 6, 10, 26]
  small       | [1, 2, 3, 4, 5, 6]          | :mixed       | []
}

test "a row that could mislead has a star, and only a page with a star explains it" {
  set_time_limit(120s)
  set = each(Starred.all)
  svg = marking_svg(class_set.make(set.weights, set.style, 0, 12, 30), 12, set.style).xml()
  expect labels(svg, "number")
    == List.filled_by(30, at => if set.places.has(at + 1) { "12-{at + 1}*" } else { "12-{at + 1}" })
  expect svg.count(">{star_note}<") == if set.places.is_empty() { 0 } else { 1 }
}

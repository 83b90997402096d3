import ./samples { labels, pan_at, two_arms }

expect [0, 25, 26, 701, 702].map(arm => arm_name(arm)) == ["A", "Z", "AA", "ZZ", "AAA"]

test "each hook shows its distance, and each pan what it holds" {
  svg = draw(two_arms(), 1, [none, 2, none]).svg.xml()
  expect labels(svg, "distance") == ["2", "1", "2", "1"]
  expect labels(svg, "arm") == ["A", "B"]
  expect labels(svg, "weight") == ["2"]
}

test "the box holds the outermost pans" {
  drawn = draw(two_arms(), 1, [none, none, none])
  expect (drawn.left, drawn.width) == (-4 * 56 - 28, 6 * 56)
}

test "an arrow gives the side of a hook that looks as if it's under the pivot" {
  mobile: Mobile = :arm([pan_at(-1, 0), pan_at(7, 1), pan_at(100, 2)])
  svg = draw(mobile, 64, [none, none, none]).svg.xml()
  expect labels(svg, "distance") == ["◄1", "7►", "100"]
}

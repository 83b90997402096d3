import ./samples { labels, two_arms }

expect [0, 25, 26, 701, 702].map(arm => arm_name(arm)) == ["A", "Z", "AA", "ZZ", "AAA"]

test "each hook shows its distance, and each pan what it holds" {
  svg = draw(two_arms(), 1, [none, 2, none]).svg.xml()
  expect labels(svg, "distance") == ["2", "1", "2", "1"]
  expect labels(svg, "arm") == ["A", "B"]
  expect labels(svg, "weight") == ["2"]
}

test "the box holds the outermost pans" {
  drawn = draw(two_arms(), 1, [none, none, none])
  expect (drawn.left, drawn.width) == (-4 * 56 - 28, 6 * 56)
}

import ./samples { beside_a_pan, lower_arm, two_arms }

test "parts hang below their hooks" {
  expect parts(two_arms()).map(part => (part.shape, part.row, part.x, part.hook_position)) == [
    (:pan(0), 2, -4, -2),
    (:pan(1), 2, -1, 1),
    (:rod, 1, -2, -2),
    (:pan(2), 1, 1, 1),
    (:rod, 0, 0, none),
  ]
}

test "a rod can't reach a pan, but can pass under it" {
  expect nothing_collides(parts(beside_a_pan(1, 3)), 1)
  expect not nothing_collides(parts(beside_a_pan(1, 3)), 2)
  expect not nothing_collides(parts(beside_a_pan(1, 2)), 1)
  expect not nothing_collides(parts(beside_a_pan(1, 1)), 1)
  expect nothing_collides(parts(beside_a_pan(2, 1)), 1)
}

test "a string can't pass through a rod" {
  expect not nothing_collides(parts(beside_a_pan(1, 1, pan_drop: 5)), 1)
}

test "a load that hangs lower can be closer" {
  arm = outline(lower_arm())
  pan = outline(:pan(2))
  expect arm.span() == Span { left: -2, right: 3 }
  expect min_gaps([arm, pan], 1) == [4]
  expect min_gaps([pan, arm], 10) == [12]
  expect min_gaps([arm.lowered(2), pan], 1) == [1]
}

test "outer loads stay apart below a short middle one" {
  arm = outline(lower_arm()).lowered(2)
  expect min_gaps([arm, outline(:pan(2)), arm], 1) == [1, 5]
}

import ./mobile { Hook }
import ./samples { pan_at, two_arms }

fn lower_arm() -> Mobile { :arm([pan_at(-2, 0), pan_at(3, 1)]) }

// The lower arm reaches to 2, and a pan hangs at `pan_position`.
fn beside_a_pan(drop: Int, pan_position: Int, pan_drop: Int = 1) -> Mobile {
  :arm([
    Hook { position: -1, drop, load: lower_arm() },
    Hook { position: pan_position, drop: pan_drop, load: :pan(2) },
  ])
}

test "parts hang below their hooks" {
  expect parts(two_arms()).map(part => (part.shape, part.row, part.x, part.hook_position)) == [
    (:pan(0), 2, -4, -2),
    (:pan(1), 2, -1, 1),
    (:rod, 1, -2, -2),
    (:pan(2), 1, 1, 1),
    (:rod, 0, 0, none),
  ]
}

test "a rod can't reach a pan, but can pass under it" {
  expect nothing_collides(parts(beside_a_pan(1, 3)), 1)
  expect not nothing_collides(parts(beside_a_pan(1, 3)), 2)
  expect not nothing_collides(parts(beside_a_pan(1, 2)), 1)
  expect not nothing_collides(parts(beside_a_pan(1, 1)), 1)
  expect nothing_collides(parts(beside_a_pan(2, 1)), 1)
}

test "a string can't pass through a rod" {
  expect not nothing_collides(parts(beside_a_pan(1, 1, pan_drop: 5)), 1)
}

test "a load that hangs lower can be closer" {
  arm = outline(lower_arm())
  pan = outline(:pan(2))
  expect arm.span() == Span { left: -2, right: 3 }
  expect min_gaps([arm, pan], 1) == [4]
  expect min_gaps([pan, arm], 10) == [12]
  expect min_gaps([arm.lowered(2), pan], 1) == [1]
}

test "outer loads stay apart below a short middle one" {
  arm = outline(lower_arm()).lowered(2)
  expect min_gaps([arm, outline(:pan(2)), arm], 1) == [1, 5]
}

test "pans are read by where they hang, even if one passes under another" {
  expect pans_from_left(beside_a_pan(1, 3)) == [0, 1, 2]
  expect pans_from_left(beside_a_pan(2, 1)) == [0, 2, 1]
}

test "of two pans in line, the higher is read first" {
  expect pans_from_left(beside_a_pan(2, 2)) == [0, 2, 1]
  mirrored: Mobile = :arm([pan_at(-1, 2), Hook { position: 1, drop: 2, load: lower_arm() }])
  expect pans_from_left(mirrored) == [2, 0, 1]
}

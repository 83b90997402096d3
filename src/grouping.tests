import ./mobile { Hook }
import ./samples { pan_at, two_arms, two_ways }

expect of(two_arms(), [2, 1, 6]) == Set<List<Weight>>.of([[1, 2], [1, 2, 6]])
expect of(two_ways(), [2, 6, 5]) == Set<List<Weight>>.of([[2, 5, 6]])

test "mirroring, stretching or lowering an arm doesn't change the grouping" {
  lower: Mobile = each(:arm([pan_at(-1, 1), pan_at(2, 0)]), :arm([pan_at(-4, 0), pan_at(2, 1)]))
  changed: Mobile = :arm([pan_at(-3, 2), Hook { position: 6, drop: each(1, 2), load: lower }])
  expect of(changed, [1, 2, 6]) == of(two_arms(), [1, 2, 6])
}

test "the weights count, and not the numbers of their pans" {
  lower: Mobile = :arm([pan_at(-2, 1), pan_at(1, 2)])
  renumbered: Mobile = :arm([Hook { position: -2, load: lower }, pan_at(1, 0)])
  expect of(renumbered, [6, 1, 2]) == of(two_arms(), [1, 2, 6])
  expect of(two_arms(), [1, 6, 2]) != of(two_arms(), [1, 2, 6])
}

test "one more arm makes another grouping" {
  expect of(two_arms(), [2, 6, 5]) != of(two_ways(), [2, 6, 5])
}

import ./samples { two_arms, two_ways }

expect for_each_arm(two_arms(), [1, 2, 6]) == [
  Working { left: "1 × 2 = 2", right: "2 × 1 = 2", total: "1 + 2 = 3" },
  Working { left: "3 (A) × 2 = 6", right: "6 × 1 = 6", total: "3 + 6 = 9" },
]

expect for_each_arm(two_ways(), [2, 6, 5])
  == [Working { left: "2 × 2 + 6 × 1 = 10", right: "5 × 2 = 10", total: "2 + 6 + 5 = 13" }]

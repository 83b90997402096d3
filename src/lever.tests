expect balance([2, 3], [1]) == [-3, 2]
expect balance([4, 6], [6]) == [-6, 4]
expect balance([5, 5], [1]) == [-1, 1]
expect balance([1, 999_999], [1]) == [-999_999, 1]
expect balance([1, 2, 4], [1, 1]) == [-2, -1, 1]

test "the middle load never hangs from the pivot" {
  expect balance([3, 1, 3], [1, 1]) != [-1, 0, 1]
}

type TestGap = Int where 1 <= it <= 10_000_000

test "two loads balance, and keep their distance" (left: Weight, right: Weight, gap: TestGap) {
  [a, b] = balance([left, right], [gap]) else panic("expected two positions")
  expect left * a + right * b == 0 and b - a >= gap
}

test "three loads balance, and keep their distances" (loads: [Weight; 3], gaps: [TestGap; 2]) {
  [a, b, c] = balance(loads, [gaps[0], gaps[1]]) else panic("expected three positions")
  expect loads[0] * a + loads[1] * b + loads[2] * c == 0
  expect b - a >= gaps[0] and c - b >= gaps[1] and b != 0
}

test "three small loads get the shortest arm that there is" {
  for left in 1..=7 {
    for middle in 1..=7 {
      for right in 1..=7 {
        [a, _, c] = balance([left, middle, right], [2, 1]) else panic("expected three positions")
        expect c - a == shortest_span(left, middle, right)
      }
    }
  }
}

// Tries every arm whose gaps are at least 2 and 1, shortest first.
fn shortest_span(left: Int, middle: Int, right: Int) -> Int {
  for span in 3..100 {
    for a in -span..0 {
      for b in a + 2..a + span {
        if b != 0 and left * a + middle * b + right * (a + span) == 0 { return span }
      }
    }
  }

  panic("no arm balances")
}

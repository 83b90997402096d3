import ./samples { two_arms }

expect two_arms().pans() == [0, 1, 2]
expect two_arms().hook_counts() == [2, 2]

test "an arm counts everything that hangs below it" {
  expect two_arms().weigh([1, 2, 6]) == :level(9)
  expect two_arms().weigh([1, 2, 4]) == :tilted
}

test "a lower arm has to balance too" { expect two_arms().weigh([2, 1, 6]) == :tilted }

test "an arm is judged as soon as its own pans are filled" {
  expect two_arms().weigh([2, 1, none]) == :tilted
  expect two_arms().weigh([1, 2, none]) == :unfinished
  expect two_arms().weigh([1, none, 6]) == :unfinished
}

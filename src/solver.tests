import random
import ./mobile { Hook }
import ./samples { count_solutions, pan_at, two_arms, two_ways }

const plenty = 1_000_000

expect judge(two_arms(), [1, 2, 6], [none, none, none], plenty) == :unique

test "a second placement is found, unless a clue rules it out" {
  expect judge(two_ways(), [2, 6, 5], [none, none, none], plenty) == :ambiguous(0)
  expect judge(two_ways(), [5, 2, 6], [none, none, none], plenty) == :ambiguous(0)
  expect judge(two_ways(), [2, 6, 5], [none, 6, none], plenty) == :unique
}

test "a search that runs out of tries doesn't call the answer unique" {
  expect judge(two_arms(), [1, 2, 6], [none, none, none], 3) == :undecided
}

test "a full mobile needs no tries" { expect judge(two_ways(), [2, 6, 5], [2, 6, 5], 0) == :unique }

test "verdicts agree with trying every placement" {
  var rng = random.new(1), ambiguous_count = 0, unique_count = 0
  answer: List<Weight> = [1, 2, 3, 4, 5]
  while ambiguous_count < 20 or unique_count < 20 {
    // Arms of random lengths, which are kept if they happen to balance.
    positions = List.filled_by(6, _ => rng.between(-6, 6))
    lower: Mobile = :arm([0, 3, 1].map(pan => pan_at(positions[pan], pan)))
    mobile: Mobile = :arm([
      pan_at(positions[2], 2),
      Hook { position: positions[5], load: lower },
      pan_at(positions[4], 4),
    ])
    if mobile.weigh([1, 2, 3, 4, 5]) is :tilted { continue }

    clues: List<Weight?> = answer.map(weight => if rng.chance(0.1) { some(weight) } else { none })
    verdict = judge(mobile, answer, clues, plenty)
    if count_solutions(mobile, answer, clues) == 1 {
      expect verdict == :unique
      unique_count += 1
    } else {
      expect verdict is :ambiguous(pan) and clues[pan] is none
      ambiguous_count += 1
    }
  }
}

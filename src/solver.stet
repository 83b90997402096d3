// Checks the other ways to fill a mobile's pans.
import ./mobile { Mobile, Weight, balances, completes }

pub type Verdict =
  | unique
  | ambiguous(Size)  // Another placement works, and has a different weight in this pan.
  | undecided        // The search ran out of tries.

pub spec fn all_differ(weights: [Weight]) -> Bool {
  every i in 0..weights.size {
    every j in 0..i { weights[j] != weights[i] }
  }
}

// What a student has to find: each weight used once, the clues kept and every arm balanced.
pub spec fn solves(
  placement: [Weight],
  mobile: Mobile,
  weights: [Weight],
  clues: [Weight?],
) -> Bool {
  is_permutation(placement, weights) and completes(placement, clues) and balances(mobile, placement)
}

// Looks for a placement other than `answer` that keeps the clues and balances. It gives up after
// putting a weight in a pan `max_tries` times.
pub fn judge(mobile: Mobile, answer: [Weight], clues: [Weight?], max_tries: Size) -> Verdict {
  require clues.size == answer.size

  claim if all_differ(answer) and result is :unique {
    every other: [Weight] {
      if solves(other, mobile, answer, clues) { other == answer }
    }
  }

  claim if result is :ambiguous(pan) { pan < answer.size and clues[pan] != answer[pan] }

  spare = answer.filter(weight => not clues.has(weight))
  var pans = copy clues, tries_left = max_tries
  search(mobile, answer, edit pans, spare, edit tries_left)
}

// The verdict when no weight is revealed.
pub fn judge_unaided(mobile: Mobile, answer: [Weight], max_tries: Size) -> Verdict {
  judge(mobile, answer, List<Weight?>.filled(answer.size, none), max_tries)
}

// The placement balances, and fills the empty pans with different spare weights.
spec fn is_reachable(
  placement: [Weight],
  mobile: Mobile,
  pans: [Weight?],
  spare: [Weight],
) -> Bool {
  completes(placement, pans)
    and all_differ(placement)
    and balances(mobile, placement)
    and every i in 0..pans.size {
      if pans[i] is none { spare.has(placement[i]) }
    }
}

// Tries each spare weight in the first empty pan, and goes on unless that tilts an arm.
fn search(
  mobile: Mobile,
  answer: [Weight],
  edit pans: List<Weight?>,
  spare: [Weight],
  edit tries_left: Size,
) -> Verdict {
  require pans.size == answer.size
  decreases pans.count(pan => pan is none)

  claim pans == old pans
  claim if result is :ambiguous(pan) { pan < answer.size and pans[pan] != answer[pan] }
  claim if result is :unique {
    every other: [Weight] {
      if is_reachable(other, mobile, old pans, spare) { other == answer }
    }
  }

  next = pans.find(none) else return compare(answer, pans)
  for at, weight in spare {
    invariant every other: [Weight] {
      if is_reachable(other, mobile, old pans, spare) and spare[..at].has(other[next]) {
        other == answer
      }
    }

    if tries_left == 0 { return :undecided }
    tries_left -= 1

    pans[next] = weight
    rest = spare.filter(each => each != weight)
    verdict: Verdict = if mobile.weigh(pans) is :tilted {
      :unique  // No placement at all starts this way.
    } else {
      search(mobile, answer, edit pans, rest, edit tries_left)
    }

    pans[next] = none
    if verdict is not :unique { return verdict }
  }

  :unique
}

fn compare(answer: [Weight], pans: [Weight?]) -> Verdict {
  for pan, weight in answer {
    if pans[pan] != weight { return :ambiguous(pan) }
  }

  :unique
}

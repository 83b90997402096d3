// A finished puzzle. Only this module can make one, so whatever is drawn keeps the rules below.
import random { Rng }
import ./builder { Draft }
import ./layout { Spacing, Spot }
import ./mobile { Mobile, Weight, completes, max_total, pans_of, well_formed }
import ./solver { solves }

pub type WeightSet = List<Weight>
  where it.size >= 2, "a mobile needs at least two weights",
    it.sum() <= max_total, "the weights can add up to at most 1,000,000",
    has_no_repeats(it), "the weights must all be different"

fn has_no_repeats(weights: [Weight]) -> Bool {
  every i in 0..weights.size { not weights[..i].has(weights[i]) }
}

pub type Puzzle {
  pub readonly weights: WeightSet,
  pub readonly mobile: Mobile,
  pub readonly spacing: Spacing,
  pub readonly answer: List<Weight>,
  pub readonly clues: List<Weight?>,  // The revealed weights, by pan.
}
  // The mobile has one pan for each weight.
  claim pans_of(@mobile).size == @weights.size
  claim every pan in 0..@weights.size { pans_of(@mobile).has(pan) }

  // Every arm has two or three hooks, none of them at its pivot, and each load hangs below its arm.
  claim well_formed(@mobile)

  // The answer uses each weight once, agrees with the clues and balances every arm.
  claim solves(@answer, @mobile, @weights, @clues)

  // A student who finds a placement that works has found the one in the key.
  claim every other: [Weight] {
    if solves(other, @mobile, @weights, @clues) { other == @answer }
  }

  // There's something left to solve.
  claim @clues.has(none)

  // The layout's parts keep apart, and so no two rods, strings or pans take up the same spot.
  claim layout.nothing_collides(layout.parts(@mobile), @spacing)
  claim every spot: Spot { layout.crowd(@mobile, 0, 0, @spacing, spot) <= 1 }

// All that a student may see. The puzzle sheet is drawn from this, so it has no answer to leak.
pub data Question {
  weights: List<Weight>,  // From the lightest up, since any other order could be a hint.
  mobile: Mobile,
  spacing: Spacing,
  clues: List<Weight?>,
}

// The draft breaks one of the rules, which means that the builder has a bug.
pub type BadDraft = wrong_weights | wrong_pans | wrong_hooks | out_of_balance | collision

// Checks a draft, and reveals weights until the solver can rule out every other placement within
// `max_tries`.
pub fn Puzzle.new(
  weights: WeightSet,
  draft: Draft,
  spacing: Spacing,
  max_tries: Size,
  edit rng: Rng,
) -> Puzzle {
  claim if succeeds { result.weights == weights and result.spacing == spacing }
  claim if succeeds {
    result.mobile == draft.mobile and result.answer == draft.answer
  }

  claim if succeeds and solver.judge_unaided(draft.mobile, draft.answer, max_tries) is :unique {
    result.clue_count() == 0
  }

  claim terminates

  Draft { mobile, answer } = draft
  if answer.sorted() != weights.sorted() { fail BadDraft.wrong_weights }
  pans = mobile.pans()
  has_every_pan = every pan in 0..weights.size { pans.has(pan) }
  if pans.size != weights.size or not has_every_pan { fail BadDraft.wrong_pans }
  if not mobile.is_well_formed() { fail BadDraft.wrong_hooks }

  if mobile.weigh(answer.map(weight => some(weight))) is not :level(_) {
    fail BadDraft.out_of_balance
  }

  if not layout.nothing_collides(layout.parts(mobile), spacing) { fail BadDraft.collision }

  var clues = List<Weight?>.filled(answer.size, none)

  // The last weight can only go in the last pan, so that takes no search.
  while empty_count(clues) > 1 {
    invariant empty_count(clues) >= 1 and completes(answer, clues)
    invariant if solver.judge_unaided(mobile, answer, max_tries) is :unique {
      clues == List<Weight?>.filled(answer.size, none)
    }

    decreases empty_count(clues)

    match solver.judge(mobile, answer, clues, max_tries) {
      :unique => return Puzzle { weights, mobile, spacing, answer, clues }
      :ambiguous(pan) => clues[pan] = answer[pan]

      // Giving up is slow, so this reveals enough that it only happens a few times.
      :undecided => reveal_at_random(edit clues, answer, empty_count(clues).ceil_div(4), edit rng)
    }
  }

  prove every other: [Weight] {
    if solves(other, mobile, weights, clues) { other == answer }
  } by {
    last_pan_is_forced(other, answer, clues)
  }

  Puzzle { weights, mobile, spacing, answer, clues }
}

fn empty_count(clues: [Weight?]) -> Size { clues.count(clue => clue is none) }

proof fn last_pan_is_forced(other: [Weight], answer: [Weight], clues: [Weight?]) {
  require is_permutation(other, answer), completes(other, clues), completes(answer, clues)
  require clues.count(clue => clue is none) <= 1

  claim other == answer

  if clues.find(none) is some(last) {
    prove every pan in 0..clues.size { pan == last or clues[pan] is not none }
    prove other == answer.with_item_at(last, other[last])
    prove other.sum() == answer.sum()
  }
}

pub fn Puzzle.question(self) -> Question {
  claim result.weights == @weights.sorted() and result.clues == @clues
  claim result.mobile == @mobile and result.spacing == @spacing

  Question { weights: @weights.sorted(), mobile: @mobile, spacing: @spacing, clues: @clues }
}

pub fn Puzzle.clue_count(self) -> Size {
  claim result == @clues.count(clue => clue is not none)

  @clues.size - empty_count(@clues)
}

// Makes the puzzle easier, by revealing weights until at least `count` are shown.
pub fn Puzzle.give_hints(edit self, count: Size, edit rng: Rng) {
  require count < @weights.size

  claim @clue_count() == max(count, (old self).clue_count())
  claim @weights == old @weights and @mobile == old @mobile and @answer == old @answer

  if count > @clue_count() {
    reveal_at_random(edit @clues, @answer, count - @clue_count(), edit rng)
  }
}

// Nothing differs but that each shown weight is revealed, in the pan where the answer has it.
pub spec fn only_adds(after: Puzzle, before: Puzzle, shown: [Int]) -> Bool {
  after.weights == before.weights
    and after.mobile == before.mobile
    and after.spacing == before.spacing
    and after.answer == before.answer
    and every pan, weight in before.answer {
      after.clues[pan] == if shown.has(weight) { some(weight) } else { before.clues[pan] }
    }
}

// The same puzzle with these weights revealed as well, or none if that would fill every pan.
pub fn Puzzle.showing(self, shown: [Int]) -> Puzzle? {
  claim if result is some(after) { only_adds(after, self, shown) }
  claim (result is none)
    == every pan, weight in @answer { shown.has(weight) or @clues[pan] is not none }

  // A student keeps the help that they had, and gets the weights that were named and no others.
  claim if result is some(after) {
    every weight in @weights {
      after.clues.has(weight) == (@clues.has(weight) or shown.has(weight))
    }
  }

  clues = List<Weight?>.filled_by(@answer.size, pan => {
    if shown.has(@answer[pan]) { some(@answer[pan]) } else { @clues[pan] }
  })

  if not clues.has(none) { return none }
  Puzzle { ..self, clues }
}

fn reveal_at_random(edit clues: List<Weight?>, answer: [Weight], count: Size, edit rng: Rng) {
  claim clues.size == old clues.size
  claim empty_count(clues) == max(empty_count(old clues) - count, 0)
  claim every pan in 0..clues.size {
    clues[pan] == (old clues)[pan] or ((old clues)[pan] is none and clues[pan] == answer.get(pan))
  }

  empty_pans = List.filled_by(clues.size, pan => pan).filter(pan => clues[pan] is none)
  chosen = rng.sample(empty_pans, count)
  for at, pan in chosen {
    invariant empty_count(clues) == empty_count(old clues) - at
    invariant every later in at..chosen.size { clues[chosen[later]] is none }

    clues[pan] = answer[pan]
  }
}

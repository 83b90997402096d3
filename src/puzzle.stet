// A finished puzzle. Only this module can make one, so whatever is drawn keeps the rules below.
import random { Rng }
import ./builder { Draft }
import ./layout { Spacing }
import ./mobile { Mobile, Weight, max_total, pans_of, well_formed }
import ./solver { solves }

pub type WeightSet = List<Weight>
  where it.size >= 2, "a mobile needs at least two weights",
    it.sum() <= max_total, "the weights can add up to at most 1,000,000",
    has_no_repeats(it), "the weights must all be different"

fn has_no_repeats(weights: [Weight]) -> Bool {
  every i in 0..weights.size { not weights[..i].has(weights[i]) }
}

pub type Puzzle {
  pub readonly weights: WeightSet,
  pub readonly mobile: Mobile,
  pub readonly spacing: Spacing,
  pub readonly answer: List<Weight>,
  pub readonly clues: List<Weight?>,  // The revealed weights, by pan.
}
  // The mobile has one pan for each weight.
  claim pans_of(@mobile).size == @weights.size
  claim every pan in 0..@weights.size { pans_of(@mobile).has(pan) }

  // Every arm has two or three hooks, none of them at its pivot, and each load hangs below its arm.
  claim well_formed(@mobile)

  // The answer uses each weight once, agrees with the clues and balances every arm.
  claim solves(@answer, @mobile, @weights, @clues)

  // A student who finds a placement that works has found the one in the key.
  claim every other: [Weight] {
    if solves(other, @mobile, @weights, @clues) { other == @answer }
  }

  claim layout.nothing_collides(layout.parts(@mobile), @spacing)

// All that a student may see. The puzzle sheet is drawn from this, so it has no answer to leak.
pub data Question {
  weights: List<Weight>,  // From the lightest up, since any other order could be a hint.
  mobile: Mobile,
  spacing: Spacing,
  clues: List<Weight?>,
}

// The draft breaks one of the rules, which means that the builder has a bug.
pub type BadDraft = wrong_weights | wrong_pans | wrong_hooks | out_of_balance | collision

// Checks a draft, and reveals weights until the solver can rule out every other placement within
// `max_tries`.
pub fn Puzzle.new(
  weights: WeightSet,
  draft: Draft,
  spacing: Spacing,
  max_tries: Size,
  edit rng: Rng,
) -> Puzzle {
  claim if succeeds { result.weights == weights }

  Draft { mobile, answer } = draft
  if answer.sorted() != weights.sorted() { fail BadDraft.wrong_weights }
  pans = mobile.pans()
  has_every_pan = every pan in 0..weights.size { pans.has(pan) }
  if pans.size != weights.size or not has_every_pan { fail BadDraft.wrong_pans }
  if not mobile.is_well_formed() { fail BadDraft.wrong_hooks }

  if mobile.weigh(answer.map(weight => some(weight))) is not :level(_) {
    fail BadDraft.out_of_balance
  }

  if not layout.nothing_collides(layout.parts(mobile), spacing) { fail BadDraft.collision }

  var clues = List<Weight?>.filled(answer.size, none)
  loop {
    match solver.judge(mobile, answer, clues, max_tries) {
      :unique => return Puzzle { weights, mobile, spacing, answer, clues }
      :ambiguous(pan) => clues[pan] = answer[pan]
      :undecided => {
        // Giving up is slow, so this reveals enough that it only happens a few times.
        empty_count = clues.count(clue => clue is none)
        reveal_at_random(edit clues, answer, empty_count.ceil_div(4), edit rng)
      }
    }
  }
}

pub fn Puzzle.question(self) -> Question {
  claim result.weights == @weights.sorted() and result.clues == @clues
  claim result.mobile == @mobile and result.spacing == @spacing

  Question { weights: @weights.sorted(), mobile: @mobile, spacing: @spacing, clues: @clues }
}

pub fn Puzzle.clue_count(self) -> Size { @clues.count(clue => clue is not none) }

// Makes the puzzle easier, by revealing weights until at least `count` are shown.
pub fn Puzzle.give_hints(edit self, count: Size, edit rng: Rng) {
  claim @weights == old @weights

  if count > @clue_count() {
    reveal_at_random(edit @clues, @answer, count - @clue_count(), edit rng)
  }
}

fn reveal_at_random(edit clues: List<Weight?>, answer: [Weight], count: Size, edit rng: Rng) {
  claim clues.size == old clues.size
  claim every pan in 0..clues.size {
    clues[pan] == (old clues)[pan] or ((old clues)[pan] is none and clues[pan] == answer.get(pan))
  }

  empty_pans = List.filled_by(clues.size, pan => pan).filter(pan => clues[pan] is none)
  for pan in rng.sample(empty_pans, count) { clues[pan] = answer[pan] }
}

// Mobiles that were worked out by hand, and a slow, plain solver, for the tests of several modules.
import ./maker { Effort }
import ./mobile { Hook, Mobile, Weight }

// Enough effort for a test that doesn't mind how good the mobile looks.
pub const quick = Effort { pans_to_build: 100, pans_to_weigh: 20_000 }

pub fn pan_at(position: Int, pan: Size) -> Hook { Hook { position, load: :pan(pan) } }

// Of the placements of 1, 2 and 6, only [1, 2, 6] balances.
pub fn two_arms() -> Mobile {
  lower: Mobile = :arm([pan_at(-2, 0), pan_at(1, 1)])
  :arm([Hook { position: -2, load: lower }, pan_at(1, 2)])
}

// Both [2, 6, 5] and [5, 2, 6] balance.
pub fn two_ways() -> Mobile { :arm([pan_at(-2, 0), pan_at(-1, 1), pan_at(2, 2)]) }

pub fn lower_arm() -> Mobile { :arm([pan_at(-2, 0), pan_at(3, 1)]) }

// The lower arm reaches to 2, and a pan hangs at `pan_position`.
pub fn beside_a_pan(drop: Int, pan_position: Int, pan_drop: Int = 1) -> Mobile {
  :arm([
    Hook { position: -1, drop, load: lower_arm() },
    Hook { position: pan_position, drop: pan_drop, load: :pan(2) },
  ])
}

// Returns the total weight, or none if any arm tilts.
pub fn level_weight(mobile: Mobile, placement: [Weight]) -> Int? {
  match mobile {
    :pan(pan) => placement[pan]
    :arm(hooks) => {
      var total = 0, left_pull = 0, right_pull = 0
      for hook in hooks {
        weight = try level_weight(hook.load, placement)
        total += weight
        pull = weight * hook.position.abs()
        if hook.position < 0 { left_pull += pull } else { right_pull += pull }
      }

      if left_pull == right_pull { total } else { none }
    }
  }
}

pub fn all_orders(weights: [Weight]) -> List<List<Weight>> {
  if weights.is_empty() { return [[]] }
  weights.flat_map(last => {
    all_orders(weights.filter(weight => weight != last)).map(order => order + [last])
  })
}

pub fn count_solutions(mobile: Mobile, weights: [Weight], clues: [Weight?]) -> Int {
  all_orders(weights).count(order => {
    keeps_clues = every pan, clue in clues { clue is none or clue == order[pan] }
    keeps_clues and level_weight(mobile, order) is not none
  })
}

pub fn one_to(count: Size) -> List<Weight> { List.filled_by(count, index => Weight(index + 1)) }

// Turns generated numbers into at least two different weights, whose total is within the limit.
pub fn weights_from(numbers: [Weight]) -> List<Weight> {
  var weights: List<Weight> = [1, 2]
  for number in numbers {
    if weights.sum() + number <= mobile.max_total { weights.push_unique(number) }
  }

  if weights.size >= 4 { copy weights[2..] } else { weights }
}

// The contents of each of an SVG's text elements that have this class, in order.
pub fn labels(svg: Str, class: Str) -> List<Text> {
  svg.split_text("<text class=\"{class}\"").list()[1..].map(rest => {
    Text((rest.cut('>').1 else panic("an unfinished tag")).cut('<').0)
  })
}

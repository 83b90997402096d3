// Chooses the whole-number lengths that make one arm balance.
//
// An arm balances at its loads' center of mass. So this widens the gaps between the hooks until
// that center is a whole number of units from each.
import ./mobile { Weight }

// The distance between two neighboring hooks.
pub type Gap = Int where it >= 1

// Small loads find their shortest arm well within this. Huge ones may settle for a longer one.
const first_gaps_to_try = 100

// Returns each load's position, from left to right, for two or three loads. No load hangs from the
// pivot itself, where it would have no pull.
pub fn balance(loads: [Weight], min_gaps: [Gap]) -> List<Int> {
  gaps: List<Int> = match (loads, min_gaps) {
    ([left, right], [min_gap]) => [min_gap.round_up((left + right) / left.gcd(right))]
    ([left, middle, right], [min_first, min_second]) => {
      gaps_for_three(left, middle, right, min_first, min_second)
    }
    else => panic("an arm has two or three hooks, with a gap between each two")
  }

  offsets = List.filled_by(loads.size, hook => gaps[..hook].sum())
  var moment = 0
  for hook, load in loads { moment += load * offsets[hook] }
  pivot = moment / loads.sum()
  offsets.map(offset => offset - pivot)
}

// The center of mass is (right * second - left * first) / total to the right of the middle hook.
// So for each first gap, the second has to solve right * second = left * first, modulo total.
fn gaps_for_three(
  left: Weight,
  middle: Weight,
  right: Weight,
  min_first: Gap,
  min_second: Gap,
) -> List<Int> {
  total = left + middle + right
  common = right.gcd(total)
  first_step = common / common.gcd(left)  // Other first gaps have no solution.
  second_step = total / common
  inverse = modular_inverse(right / common, second_step)

  var best = List<Int>(), first = min_first.round_up(first_step)
  for _ in 0..first_gaps_to_try {
    solution = left * first / common % second_step * inverse
    var second = min_second + (solution - min_second).floor_mod(second_step)
    if right * second == left * first { second += second_step }  // That was the pivot's place.
    if best.is_empty() or first + second < best.sum() { best = [first, second] }

    first += first_step
    if first + min_second >= best.sum() { break }
  }

  best
}

// The extended Euclidean algorithm. The two numbers have no common factor.
fn modular_inverse(number: Int, modulus: Int) -> Int {
  var remainders = (modulus, number), factors = (0, 1)
  while remainders.1 != 0 {
    quotient = remainders.0 / remainders.1
    remainders = (remainders.1, remainders.0 - quotient * remainders.1)
    factors = (factors.1, factors.0 - quotient * factors.1)
  }

  factors.0.floor_mod(modulus)
}

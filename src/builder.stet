// Builds a random mobile that balances for a set of weights. It may have other solutions too.
import random { Rng }
import ./layout { Outline, Spacing }
import ./lever { Gap }
import ./mobile { Hook, Mobile, Weight }

pub type Style =
  | mixed  // Arms have two or three hooks.
  | easy   // Every arm has two hooks, so it can be solved from the top down with no guessing.

pub data Draft { mobile: Mobile, answer: List<Weight> }

// Each arm takes the most compact of this many splits, and then of this many arrangements.
pub const usual_splits = 4
const arrangements_to_try = 8

type Builder {
  style: Style,
  spacing: Spacing,
  splits_to_try: Size,
  rng: Rng,
  answer: List<Weight> = [],
}

// A finished part of the mobile, which is ready to hang from an arm.
data Branch { mobile: Mobile, weight: Weight, outline: Outline }

pub fn build(
  weights: [Weight],
  style: Style,
  spacing: Spacing,
  take rng: Rng,
  splits_to_try: Size = usual_splits,
) -> Draft {
  require not weights.is_empty()

  // Three weights on one arm wouldn't branch.
  var builder = Builder {
    style: if weights.size == 3 { :easy } else { style },
    spacing,
    splits_to_try,
    rng,
  }

  top = builder.branch(weights)
  Draft { mobile: top.mobile, answer: builder.answer }
}

fn Builder.branch(edit self, weights: [Weight]) -> Branch {
  mobile: Mobile = if weights is [only] {
    @answer.push(only)
    :pan(@answer.size - 1)
  } else {
    // The solver fills pans in order. With the largest group first, it can test arms sooner.
    var branches = List<Branch>()
    for group in @split(weights).sorted_by(group => -group.size) { branches.push(@branch(group)) }
    :arm(@arrange(branches))
  }

  Branch { mobile, weight: weights.sum(), outline: layout.outline(mobile) }
}

// Returns a group of weights for each hook, whose totals balance on a short arm.
fn Builder.split(edit self, weights: [Weight]) -> List<List<Weight>> {
  hook_count = if @style is :mixed and weights.size >= 3 and @rng.chance(0.6) { 3 } else { 2 }
  gaps = List.filled(hook_count - 1, Gap(@spacing))
  splits = List.filled_by(@splits_to_try, _ => random_split(weights, hook_count, edit @rng))
  best = splits.min_by(groups => {
    positions = lever.balance(groups.map(group => Weight(group.sum())), gaps)
    positions[hook_count - 1] - positions[0]
  })

  best else panic("at least one split is tried")
}

fn random_split(weights: [Weight], count: Size, edit rng: Rng) -> List<List<Weight>> {
  var shuffled = copy weights
  rng.shuffle(edit shuffled)
  cuts = rng.sample(List.filled_by(weights.size - 1, before => before + 1), count - 1)
  edges = [0] + cuts.sorted() + [weights.size]
  List.filled_by(count, group => copy shuffled[edges[group]..edges[group + 1]])
}

// Hangs the branches from one arm, and prefers a short arm with short strings.
fn Builder.arrange(edit self, branches: [Branch]) -> List<Hook> {
  arms = List.filled_by(arrangements_to_try, _ => random_arm(branches, @spacing, edit @rng))
  best = arms.min_by(hooks => {
    hooks[hooks.size - 1].position - hooks[0].position + hooks.sum(hook => hook.drop) * @spacing
  })

  best else panic("at least one arrangement is tried")
}

fn random_arm(branches: [Branch], spacing: Spacing, edit rng: Rng) -> List<Hook> {
  var order = List.filled_by(branches.size, index => index)
  rng.shuffle(edit order)

  // On a longer string, an arm can pass under its neighbors.
  var drops =
    order.map(index => if branches[index].mobile is :arm(_) { rng.between(1, 3) } else { 1 })
  outlines = order.map(index => branches[index].outline)
  weights = order.map(index => branches[index].weight)
  positions = lever.balance(weights, gaps_needed(outlines, drops, spacing))
  shorten_strings(edit drops, outlines, positions, spacing)
  List.filled_by(order.size, hook => {
    Hook { position: positions[hook], drop: drops[hook], load: branches[order[hook]].mobile }
  })
}

fn gaps_needed(loads: [Outline], drops: [Int], spacing: Spacing) -> List<Gap> {
  layout.min_gaps(List.filled_by(loads.size, hook => loads[hook].lowered(drops[hook])), spacing)
}

// Raises each load for as long as it stays clear of the others.
fn shorten_strings(edit drops: List<Int>, loads: [Outline], positions: [Int], spacing: Spacing) {
  loop {
    raised = List.filled_by(drops.size, hook => hook).first_where(hook => {
      var shorter = copy drops
      shorter[hook] -= 1
      shorter[hook] >= 1 and every at, gap in gaps_needed(loads, shorter, spacing) {
        gap <= positions[at + 1] - positions[at]
      }
    })

    drops[raised else return] -= 1
  }
}

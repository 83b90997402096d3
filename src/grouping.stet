// Which weights hang together in a filled mobile. This is what tells the sheets of a set apart, so
// it takes no notice of where a hook is, or how low its load hangs.
import ./mobile { Mobile, Weight, pans_of }

// For each arm, all the weights that hang below it, from the lightest up.
pub type Grouping = Set<List<Weight>>

// Some arm has just these weights below it, in any order.
pub spec fn has_group(mobile: Mobile, answer: [Weight], group: [Weight]) -> Bool {
  :arm(hooks) = mobile else return false
  is_permutation(group, weights_below(mobile, answer))
    or any hook in hooks { has_group(hook.load, answer, group) }
}

spec fn weights_below(mobile: Mobile, answer: [Weight]) -> [Weight] {
  pans_of(mobile).filter_map(pan => answer.get(pan))
}

pub spec fn describes(groups: Grouping, mobile: Mobile, answer: [Weight]) -> Bool {
  every group: List<Weight> {
    groups.has(group) == (group.is_sorted() and has_group(mobile, answer, group))
  }
}

pub fn of(mobile: Mobile, answer: [Weight]) -> Grouping {
  claim describes(result, mobile, answer)

  var groups = Set<List<Weight>>()
  :arm(hooks) = mobile else return groups
  below = sorted_weights(mobile, answer)
  groups.add(below)
  for at, hook in hooks {
    invariant every group: List<Weight> {
      groups.has(group)
        == (group == below
          or (group.is_sorted()
            and any done in hooks[..at] { has_group(done.load, answer, group) }))
    }

    groups.add_all(of(hook.load, answer))
  }

  groups
}

fn sorted_weights(mobile: Mobile, answer: [Weight]) -> List<Weight> {
  claim every group: List<Weight> {
    (group == result)
      == (group.is_sorted() and is_permutation(group, weights_below(mobile, answer)))
  }

  weights = mobile.pans().map(pan => answer[pan])
  prove weights == weights_below(mobile, answer)
  weights.sorted()
}

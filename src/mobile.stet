// A mobile, and what it means for one to balance.
//
// A mobile has no weights of its own. Its pans are numbered from 0, and a placement is a list that
// gives the weight in each.

// A pull is a weight times a distance, and distances grow with the total. This keeps pulls far
// inside 64 bits.
pub const max_total = 1_000_000

pub type Weight = Int where 1 <= it <= max_total, "a weight is a whole number from 1 to 1,000,000"

// An arm lists its hooks from left to right.
pub type Mobile = pan(Size) | arm(List<Hook>)

pub type Drop = Int where it >= 1

pub data Hook {
  position: Int,   // The distance from the pivot, which is negative on the left.
  drop: Drop = 1,  // How many rows below the arm the load hangs.
  load: Mobile,
}

// The numbers of the pans, from left to right along each arm.
pub spec fn pans_of(mobile: Mobile) -> [Size] {
  match mobile {
    :pan(pan) => [pan]
    :arm(hooks) => hooks.flat_map(hook => pans_of(hook.load))
  }
}

// Rods and strings weigh nothing, so only the pans count.
pub spec fn weight_of(mobile: Mobile, placement: [Weight]) -> Int {
  match mobile {
    :pan(pan) => if pan < placement.size { placement[pan] } else { 0 }
    :arm(hooks) => hooks.sum(hook => weight_of(hook.load, placement))
  }
}

// On every arm, the pulls on the left cancel those on the right.
pub spec fn balances(mobile: Mobile, placement: [Weight]) -> Bool {
  match mobile {
    :pan(_) => true
    :arm(hooks) => hooks.sum(hook => hook.position * weight_of(hook.load, placement)) == 0
      and every hook in hooks { balances(hook.load, placement) }
  }
}

// Every arm has two or three hooks, in order from left to right, and none is at its pivot.
pub spec fn well_formed(mobile: Mobile) -> Bool {
  :arm(hooks) = mobile else return true
  2 <= hooks.size <= 3
    and every at in 1..hooks.size { hooks[at - 1].position < hooks[at].position }
    and every hook in hooks {
      hook.position != 0 and hook.drop >= 1 and well_formed(hook.load)
    }
}

pub spec fn has_arm_with(mobile: Mobile, hook_count: Size) -> Bool {
  :arm(hooks) = mobile else return false
  hooks.size == hook_count or any hook in hooks { has_arm_with(hook.load, hook_count) }
}

// The placement keeps every weight that's already in a pan.
pub spec fn completes(placement: [Weight], pans: [Weight?]) -> Bool {
  placement.size == pans.size
    and every i in 0..pans.size { pans[i] is none or pans[i] == placement[i] }
}

pub fn Mobile.pans(self) -> List<Size> {
  claim result == pans_of(self)

  match self {
    :pan(pan) => [pan]
    :arm(hooks) => {
      var pans = List<Size>()
      for hook in hooks { pans.append(hook.load.pans()) }
      pans
    }
  }
}

pub fn Mobile.is_well_formed(self) -> Bool {
  claim result == well_formed(self)

  :arm(hooks) = self else return true
  if hooks.size is not 2 | 3 { return false }
  for at, hook in hooks {
    is_in_order = at == 0 or hooks[at - 1].position < hook.position
    if hook.position == 0 or not is_in_order or not hook.load.is_well_formed() { return false }
  }

  true
}

// What can be told about a mobile whose pans may not all be filled.
pub type Reading =
  | level(Int)  // Every pan is filled and every arm balances. This holds the total weight.
  | tilted      // Some arm is out of balance, whatever goes in the empty pans.
  | unfinished

pub fn Mobile.weigh(self, pans: [Weight?]) -> Reading {
  claim every placement: [Weight] {
    if completes(placement, pans) {
      match result {
        :level(total) => balances(self, placement) and total == weight_of(self, placement)
        :tilted => not balances(self, placement)
        :unfinished => true
      }
    }
  }

  claim if result is :unfinished { pans.has(none) }

  match self {
    :pan(pan) => if pans[pan] is some(weight) { :level(weight) } else { :unfinished }
    :arm(hooks) => {
      var total = 0, pull = 0, is_filled = true
      for at, hook in hooks {
        invariant every placement: [Weight] {
          if is_filled and completes(placement, pans) {
            total == hooks[..at].sum(done => weight_of(done.load, placement))
              and pull == hooks[..at].sum(done => done.position * weight_of(done.load, placement))
              and every done in hooks[..at] { balances(done.load, placement) }
          }
        }

        match hook.load.weigh(pans) {
          :level(weight) => {
            total += weight
            pull += hook.position * weight
          }
          :tilted => return :tilted
          :unfinished => is_filled = false
        }
      }

      if not is_filled { :unfinished } else if pull == 0 { :level(total) } else { :tilted }
    }
  }
}

// How many hooks each arm has, from the top arm down.
pub fn Mobile.hook_counts(self) -> List<Size> {
  claim every count: Size { result.has(count) == has_arm_with(self, count) }

  :arm(hooks) = self else return []
  [hooks.size] + hooks.flat_map(hook => hook.load.hook_counts())
}

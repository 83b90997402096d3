// Mobiles that were worked out by hand, for the tests of several modules.
import ./mobile { Hook, Mobile }

pub fn pan_at(position: Int, pan: Size) -> Hook { Hook { position, load: :pan(pan) } }

// Of the placements of 1, 2 and 6, only [1, 2, 6] balances.
pub fn two_arms() -> Mobile {
  lower: Mobile = :arm([pan_at(-2, 0), pan_at(1, 1)])
  :arm([Hook { position: -2, load: lower }, pan_at(1, 2)])
}

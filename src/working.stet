// Writes out the arithmetic at each arm, for the key.
import ./mobile { Mobile, Weight }
import ./picture { arm_name }

// Such as "5 (A) × 2 + 1 × 1 = 11" for a side, and "5 + 1 + 11 = 17" for the total.
pub data Working { left: Text, right: Text, total: Text }

// A pan or an arm, as the arm above it sees it.
data Load { weight: Int, label: Text }

// Returns the working for each arm, in the order of the arms' letters: from the bottom up.
pub fn for_each_arm(mobile: Mobile, answer: [Weight]) -> List<Working> {
  var arms = List<Working>()
  _ = add_arms(edit arms, mobile, answer)
  arms
}

fn add_arms(edit arms: List<Working>, mobile: Mobile, answer: [Weight]) -> Load {
  match mobile {
    :pan(pan) => Load { weight: answer[pan], label: "{answer[pan]}" }
    :arm(hooks) => {
      var left = Sum {}, right = Sum {}, total = Sum {}
      for hook in hooks {
        load = add_arms(edit arms, hook.load, answer)
        distance = hook.position.abs()
        edit side = if hook.position < 0 { left } else { right }
        side.add("{load.label} × {distance}", load.weight * distance)
        total.add("{load.weight}", load.weight)
      }

      arms.push(Working { left: left.text(), right: right.text(), total: total.text() })
      Load { weight: total.value, label: "{total.value} ({arm_name(arms.size - 1)})" }
    }
  }
}

type Sum { terms: List<Text> = [], value: Int = 0 }

fn Sum.add(edit self, term: Str, value: Int) {
  @terms.push(term)
  @value += value
}

fn Sum.text(self) -> Text { @terms.join(" + ") + " = {@value}" }

// Decides how much of each step to take.

import ./options { Options }
import ./report { Step }

// Returns the fraction to take of a step whose largest change is `change`.
pub fn choose(change: F64, previous: Step, options: Options) -> F64 {
  damping = min(against_swings(change, previous), options.max_damping)
  if damping * change.abs() > options.max_change {
    options.max_change / change.abs()
  } else {
    damping
  }
}

// This is Aitken's rule. The last step shows how fast the change that's asked for falls as the
// levels move, and so what fraction would bring it to 0. A step that merely carries on from a
// damped one is no sign that a whole step is safe.
fn against_swings(change: F64, previous: Step) -> F64 {
  if previous.damping * previous.largest_change == 0.0 { return 1.0 }

  fall = 1.0 - change / previous.largest_change
  if fall > previous.damping { previous.damping / fall } else { 1.0 }
}

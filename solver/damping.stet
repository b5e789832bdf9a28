// Decides how much of each step to take.

import ./options { Options }
import ./report { Step }

// Returns the fraction to take of a step whose largest change is `change`.
pub fn choose(change: F64, previous: Step, options: Options) -> F64 {
  damping = min(against_swings(change, previous), options.max_damping)
  if damping * change.abs() > options.max_change {
    options.max_change / change.abs()
  } else {
    damping
  }
}

// The same for a short step, which goes at most half as far as the last if it turns back, and a
// fifth further if it doesn't. So a swing has to die out, whatever the steps ask for.
pub fn choose_short(change: F64, previous: Step, options: Options) -> F64 {
  moved = previous.damping * previous.largest_change
  if moved == 0.0 { return choose(change, previous, options) }

  reach = moved.abs() * if moved * change < 0.0 { 0.5 } else { 1.2 }
  choose(change, Step {}, Options { ..options, max_change: min(reach, options.max_change) })
}

// This is Aitken's rule. The last step shows how fast the change that's asked for falls as the
// levels move, and so what fraction would bring it to 0. A step that merely carries on from a
// damped one is no sign that a whole step is safe.
fn against_swings(change: F64, previous: Step) -> F64 {
  if previous.damping * previous.largest_change == 0.0 { return 1.0 }

  fall = 1.0 - change / previous.largest_change
  if fall > previous.damping { previous.damping / fall } else { 1.0 }
}

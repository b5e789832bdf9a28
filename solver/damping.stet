// Decides how much of each step to take.

import ./options { Options }
import ./report { Step }

// Returns the fraction to take of a step whose largest change is `change`.
pub fn choose(change: F64, previous: Step, options: Options) -> F64 {
  damping = min(against_swings(change, previous), options.max_damping)
  if damping * change.abs() > options.max_change {
    options.max_change / change.abs()
  } else {
    damping
  }
}

// This is Cooley's rule (Water Resources Research, 1983). A step that carries on from the last
// one is taken whole, and one that turns back is shortened by how far it would swing.
fn against_swings(change: F64, previous: Step) -> F64 {
  moved = previous.damping * previous.largest_change
  if moved == 0.0 { return 1.0 }

  swing = -change / moved
  if swing <= 0.0 {
    1.0
  } else if swing <= 1.0 {
    (3.0 - swing) / (3.0 + swing)
  } else {
    0.5 / swing
  }
}

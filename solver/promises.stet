// The terms that the solver's claims are written in. None of this runs, and it shares no logic with
// the code that it judges.

import ./model { CellState }

// The same cells are fixed as before, at exactly the same levels.
pub spec fn keeps_fixed(
  old_levels: [F64],
  old_states: [CellState],
  levels: [F64],
  states: [CellState],
) -> Bool {
  old_levels.size == levels.size
    and old_states.size == levels.size
    and states.size == levels.size
    and every i in 0..levels.size {
      if old_states[i] is :fixed {
        states[i] is :fixed and identical(levels[i], old_levels[i])
      } else {
        states[i] is not :fixed
      }
    }
}

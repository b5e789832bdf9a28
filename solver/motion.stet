// Judges whether the levels have stopped moving, by what a step asked for.

import ./conjugate_gradients { Solution }

// Returns the cell that the step asked to move furthest, if that's further than `tolerance`. It's
// the first of any that tie.
pub fn find_moving(solution: Solution, tolerance: F64) -> Size? {
  var moving_cell: Size? = none, furthest = tolerance
  for i, change in solution.changes {
    if change.abs() > furthest { (moving_cell, furthest) = (i, change.abs()) }
  }

  moving_cell
}

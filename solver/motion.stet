// Judges whether the levels have stopped moving, by what a step asked for.

import ./model { Snapshot }
import ./motion_promises { asks_within, is_within }
import ./pockets
import ./proposal { Proposal }

// Returns the cell that the step asked to move furthest, if that's further than `tolerance`. It's
// the first of any that tie. A step that wasn't solved finely is never small enough.
pub fn find_moving(
  snapshot: Snapshot,
  proposal: Proposal,
  drifts_lone: Bool,
  tolerance: F64,
) -> Size? {
  require proposal.changes.size == snapshot.cells.size

  claim if result is none and tolerance.is_finite() {
    asks_within(proposal, snapshot.cells, tolerance) and every i in 0..snapshot.cells.size {
      not (drifts_lone and pockets.would_drift_alone(snapshot, i))
    }
  }

  // A drifting pocket is always moving. Only a lone cell before it can tie.
  var moving_cell = proposal.pocket, furthest = tolerance
  for i in 0..snapshot.cells.size {
    invariant if moving_cell is none and tolerance.is_finite() {
      identical(furthest, tolerance) and proposal.pocket is none and every j in 0..i {
        is_within(proposal, snapshot.cells, j, tolerance)
          and not (drifts_lone and pockets.would_drift_alone(snapshot, j))
      }
    }

    distance = distance_asked(snapshot, proposal, drifts_lone, i)
    if distance > furthest { (moving_cell, furthest) = (i, distance) }
  }

  if moving_cell is not none or proposal.is_fine { return moving_cell }
  proposal.changes.find_max_by(change => change.abs())
}

fn distance_asked(snapshot: Snapshot, proposal: Proposal, drifts_lone: Bool, i: Size) -> F64 {
  require proposal.changes.size == snapshot.cells.size, i < snapshot.cells.size

  // Only `max_change` limits how far a pocket fills or drains.
  if proposal.pocket == i or (drifts_lone and pockets.would_drift_alone(snapshot, i)) {
    return F64.infinity()
  }

  // A lone cell's move to its well isn't among the changes.
  to_well = proposal.landings.get(i).map(level => (level - snapshot.cells[i].level).abs()) else 0.0
  proposal.changes[i].abs().max_ignoring_nan(to_well)
}

// The step that a round's equations ask for, before it's damped.

import ./conjugate_gradients { Drift, Solution }
import ./options { Options }

pub data Proposal {
  changes: List<F64>,
  iterations: Int,
  reduction: F64,  // The length of the residual, as a fraction of what it was at the start.

  // It was solved to a fine `reduction`, as far as rounding and `max_iterations` allowed.
  is_fine: Bool,

  // With wells, the cells that reach or pass a lowest level, each with the last that it reaches.
  landings: Map<Size, F64> = Map(),

  // If the step only fills or drains pockets, this is the cell that it moves furthest.
  pocket: Size? = none,
}

// A pocket that has no outlet gives only a direction, and no step.
pub type Finding = step(Proposal) | drifts(Drift)

pub spec fn Finding.size(self) -> Int {
  match self {
    :step(proposal) => proposal.changes.size
    :drifts(drift) => drift.direction.size
  }
}

// `options` are those that it was solved with.
pub fn Proposal.of_solution(take solution: Solution, options: Options) -> Proposal {
  Solution { changes, iterations, reduction, .. } = take solution
  Proposal { changes, iterations, reduction, is_fine: options.is_fine() }
}

// Moves the drift's own cell by `distance`, and the others in proportion.
pub fn Proposal.of_drift(take drift: Drift, distance: F64) -> Proposal {
  var changes = take drift.direction
  for edit change in changes { change *= distance }
  Proposal {
    changes,
    iterations: drift.iterations,
    reduction: 1.0,
    is_fine: false,
    pocket: drift.cell,
  }
}

// Returns the change that's furthest from 0.
pub fn Proposal.largest_change(self) -> F64 {
  var furthest = 0.0
  for change in @changes {
    if change.abs() > furthest.abs() { furthest = change }
  }

  furthest
}

// The linear equations of one round. They ask for the change in each level that would carry its
// cell's imbalance away, if the conductances stayed as they are:
//
//     apply(changes) + leakage * changes = imbalances

import math
import ./balance { Budget }
import ./model { Cell, Snapshot }
import ./options { Options }

// A cell that's held has no equation, and is 0 in all four lists.
pub type Equations {
  pub readonly diagonal: List<F64>,
  pub readonly leakage: List<F64>,
  pub readonly imbalances: List<F64>,
  rounding: List<F64>,  // How far the model's rounding may have put each imbalance out.
  pub readonly are_gains_set_aside: Bool = false,  // If so, no pocket needs an outlet.
}
  where leakage.size == diagonal.size,
    imbalances.size == diagonal.size,
    rounding.size == diagonal.size

// Says whether this round's equations leave the cell's level where it is.
pub fn is_held(cell: Cell) -> Bool {
  cell.state is not :wet or cell.conductance + cell.leakage == 0.0
}

pub fn Equations.new(snapshot: Snapshot) -> Equations {
  claim result.diagonal.size == snapshot.cells.size

  size = snapshot.cells.size
  var diagonal = List.filled(size, 0.0)
  var leakage = List.filled(size, 0.0)
  var imbalances = List.filled(size, 0.0)
  var rounding = List.filled(size, 0.0)
  for i, cell in snapshot.cells {
    if is_held(cell) { continue }
    diagonal[i] = cell.conductance + cell.leakage
    leakage[i] = cell.leakage
    imbalances[i] = balance.imbalance(cell, snapshot.outflows[i])
    rounding[i] = 2.0 * F64.epsilon() * (diagonal[i] * cell.level.abs() + cell.source.abs())
  }

  Equations { diagonal, leakage, imbalances, rounding }
}

// Leaves each cell with its share of its pocket's gain, and asks only for the rest to be carried
// away.
pub fn Equations.set_gains_aside(edit self, shares: [F64]) {
  require shares.size == @diagonal.size

  claim @diagonal.size == old @diagonal.size

  for i, share in shares {
    if @diagonal[i] > 0.0 { @imbalances[i] -= share }
  }

  @are_gains_set_aside = true
}

// Returns how much water rounding alone could seem to add to the cells that `direction` moves.
pub fn Equations.rounding_along(self, direction: [F64]) -> F64 {
  require direction.size == @diagonal.size

  math.sum_of_pairs(direction, @rounding, (x, error) => x.abs() * error)
}

// Returns the fraction to cut the residual to. That's the caller's `reduction`, unless it's finer
// than the tolerances need or than doubles can show. Iterating on from there would chase rounding,
// which can look like a pocket with no outlet or a bad preconditioner. But flows that are within
// the tolerances say nothing of how far the levels have to go, so `level_tolerance` needs more.
pub fn Equations.useful_reduction(self, budget: Budget, options: Options) -> F64 {
  if options.watches_levels() { return max(options.reduction, F64.epsilon()) }

  length = math.dot(@imbalances, @imbalances).sqrt()

  // A residual of this length meets both tolerances, however it's spread among the cells.
  enough = min(options.cell_tolerance, budget.allowance(options) / F64(@imbalances.size).sqrt())
  needed = if length > enough { enough / length } else { 1.0 }
  max(options.reduction, max(margin * needed, F64.epsilon()))
}

// A step aims at this fraction of the tolerances, since the next update changes the equations.
const margin = 0.1

// Drops whatever a callback gave for the held cells.
pub simd fn Equations.clear_held(self, edit values: [F64]) {
  require values.size == @diagonal.size

  for i, entry in @diagonal {
    values[i] = if entry > 0.0 { values[i] } else { 0.0 }
  }
}

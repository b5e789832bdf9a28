// The linear equations of one round. They ask for the change in each level that would carry its
// cell's imbalance away, if the conductances stayed as they are:
//
//     apply(changes) + leakage * changes = imbalances

import ./balance
import ./model { Cell, Snapshot }

// A cell that's held has no equation, and is 0 in all three lists.
pub type Equations {
  pub readonly diagonal: List<F64>,
  pub readonly leakage: List<F64>,
  pub readonly imbalances: List<F64>,
} where leakage.size == diagonal.size, imbalances.size == diagonal.size

// Says whether a cell's level stays where it is for this round.
pub fn is_held(cell: Cell) -> Bool {
  cell.state is not :wet or cell.conductance + cell.leakage == 0.0
}

pub fn Equations.new(snapshot: Snapshot) -> Equations {
  size = snapshot.cells.size
  var diagonal = List.filled(size, 0.0)
  var leakage = List.filled(size, 0.0)
  var imbalances = List.filled(size, 0.0)
  for i, cell in snapshot.cells {
    if is_held(cell) { continue }
    diagonal[i] = cell.conductance + cell.leakage
    leakage[i] = cell.leakage
    imbalances[i] = balance.imbalance(cell, snapshot.outflows[i])
  }

  Equations { diagonal, leakage, imbalances }
}

// Drops whatever a callback gave for the held cells.
pub simd fn Equations.clear_held(self, edit values: [F64]) {
  require values.size == @diagonal.size

  for i, entry in @diagonal {
    values[i] = if entry > 0.0 { values[i] } else { 0.0 }
  }
}

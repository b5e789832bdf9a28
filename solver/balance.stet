// Judges whether the water balances, in each cell and in the aquifer as a whole.

import ./model { Cell, Snapshot }
import ./options { Options }
import ./promises {
  are_in_range, balances, water_added, water_astray, water_from_fixed, water_removed,
}
import ./report_promises { are_worst_among, outranks, ranks_cells, water_gained }

// The water that enters and leaves the cells that aren't fixed.
pub data Budget {
  added: F64 = 0.0,    // The sum of the sources that are positive.
  removed: F64 = 0.0,  // The sum of those that are negative, as a positive number.

  // What the fixed cells supply, less what they take. It's a net figure so that a large flow from
  // one fixed cell to another can't make the aquifer's own error look small.
  from_fixed: F64 = 0.0,
}

// Returns the water that enters and is never seen to leave.
export fn Budget.discrepancy(self) -> F64 { @added - @removed + @from_fixed }

// Returns the largest discrepancy that the options accept.
pub fn Budget.allowance(self, options: Options) -> F64 {
  max(options.budget_floor, options.budget_tolerance * max(@added, @removed))
}

// How well one set of levels balances.
pub data Balance {
  worst_imbalance: F64 = 0.0,  // The most that one cell gains or loses.
  total_imbalance: F64 = 0.0,  // All the cells' gains and losses, without their signs.
  budget: Budget = Budget {},
}

// A cell, and the water that it gains, which is negative for a loss.
pub data CellImbalance { cell: Size, imbalance: F64 }

// A dry cell is judged like a wet one, so that water that the model leaves in one isn't lost
// silently.
pub fn imbalance(cell: Cell, outflow: F64) -> F64 {
  if cell.state is :fixed { 0.0 } else { cell.source - outflow }
}

// The budget is taken at the aquifer's edges, and not from the cells' imbalances, so it also
// catches a model that loses water between two cells.
pub fn measure(snapshot: Snapshot) -> Balance {
  claim result.covers(snapshot, snapshot.cells.size)
  claim every options: Options {
    if are_in_range(options) {
      result.is_acceptable(options) == balances(snapshot.cells, snapshot.outflows, options)
    }
  }

  var balance = Balance {}
  for i, cell in snapshot.cells {
    invariant balance.covers(snapshot, i)

    amount = imbalance(cell, snapshot.outflows[i]).abs()
    balance.worst_imbalance = max(balance.worst_imbalance, amount)
    balance.total_imbalance += amount

    if cell.state is :fixed {
      balance.budget.from_fixed += snapshot.outflows[i]
    } else if cell.source > 0.0 {
      balance.budget.added += cell.source
    } else if cell.source < 0.0 {
      balance.budget.removed -= cell.source
    }
  }

  balance
}

// This is the balance of the first `count` cells.
pub spec fn Balance.covers(self, snapshot: Snapshot, count: Int) -> Bool {
  (cells, outflows) = (snapshot.cells, snapshot.outflows)
  0 <= count <= cells.size
    and identical(@budget.added, water_added(cells[..count]))
    and identical(@budget.removed, water_removed(cells[..count]))
    and identical(@budget.from_fixed, water_from_fixed(cells, outflows, count))
    and identical(@total_imbalance, water_astray(cells, outflows, count))
    and @worst_imbalance >= 0.0
    and (@worst_imbalance == 0.0 or any i in 0..count {
      cells[i].state is not :fixed and (cells[i].source - outflows[i]).abs() == @worst_imbalance
    })
    and every i in 0..count {
      cells[i].state is :fixed or (cells[i].source - outflows[i]).abs() <= @worst_imbalance
    }
}

pub fn Balance.is_acceptable(self, options: Options) -> Bool {
  discrepancy = @budget.discrepancy()

  // If a sum has overflowed, the allowance is infinite too.
  @worst_imbalance <= options.cell_tolerance
    and discrepancy.is_finite()
    and discrepancy.abs() <= @budget.allowance(options)
}

// Returns up to `count` cells, worst first, with ties in the cells' order. A cell that balances
// exactly is left out.
pub fn worst_cells(snapshot: Snapshot, count: Int) -> List<CellImbalance> {
  claim ranks_cells(result, snapshot, count)

  var worst = Heap<CellImbalance>()
  for i, cell in snapshot.cells {
    invariant are_worst_among(worst.items(), snapshot, count, i)
    invariant worst.items().all_distinct(kept => kept.cell)
    invariant is_heap(worst.items(), is_milder)

    entry = CellImbalance { cell: i, imbalance: imbalance(cell, snapshot.outflows[i]) }
    if entry.imbalance == 0.0 { continue }
    prove identical(entry.imbalance, water_gained(snapshot, i))
    proof is_ordered(worst.items())
    proof heap_root_is_minimum(worst.items(), is_milder)
    if worst.size < count {
      worst.push(entry, is_milder)
    } else if worst.peek() is some(mildest) and is_milder(mildest, entry) {
      worst.replace_first(entry, is_milder)
    }
  }

  var entries = worst.into_list()
  entries.sort_with((a, b) => is_milder(b, a))
  entries
}

fn is_milder(a: CellImbalance, b: CellImbalance) -> Bool {
  (a.imbalance.abs(), b.cell) < (b.imbalance.abs(), a.cell)
}

// A heap needs a valid order, which `is_milder` is only where there's no NaN.
proof fn is_ordered(entries: [CellImbalance]) {
  require every entry in entries { not entry.imbalance.is_nan() }

  claim is_strict_weak_order(entries, is_milder)
  claim is_strict_weak_order(entries, (a, b) => is_milder(b, a))
}

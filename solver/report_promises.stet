// The terms that the claims about a report are written in. Like promises.stet, none of this runs,
// and it shares no logic with the code that it judges.

import ./balance { Balance, CellImbalance }
import ./model { CellState, Snapshot }
import ./options { Options }
import ./promises { answered_badly, balances, count_flips, describes, is_valid_start }
import ./report { FlippingCell, Round }
import ./wells { Well }

// What the model answered in each round so far. A round that a bad answer or a stop cut short is
// left out.
pub spec fn checks_made() -> [Snapshot] { model.observe.calls.filter_map(call => call.result) }

// The states that the last of the checks left the cells in.
pub spec fn states_after(start: [CellState], checks: [Snapshot]) -> [CellState] {
  if checks.last() is some(check) { check.states() } else { start }
}

pub spec fn times_flipped(start: [CellState], checks: [Snapshot], cell: Int) -> Int {
  check = checks.last() else return 0
  earlier = checks[..checks.size - 1]
  times_flipped(start, earlier, cell)
    + Int(check.states().get(cell) != states_after(start, earlier).get(cell))
}

// The last of the checks is of these levels and states, and neither dried nor rewetted any cell.
pub spec fn has_settled(
  start: [CellState],
  checks: [Snapshot],
  levels: [F64],
  states: [CellState],
) -> Bool {
  checks.last() is some(check)
    and describes(check.cells, levels, states)
    and check.states() == states_after(start, checks[..checks.size - 1])
}

// The arguments are valid, and the model's first answers were sound, flipped no cell and balanced.
// That's taken to be so of a model that wasn't asked, or a solver could get by without asking.
pub spec fn start_balances(
  levels: [F64],
  states: [CellState],
  wells: [Well],
  options: Options,
) -> Bool {
  is_valid_start(levels, states, wells, options)
    and if checks_made().first() is some(first) {
      first.states() == states and balances(first.cells, first.outflows, options)
    } else {
      not answered_badly(levels, states)
    }
}

// Every cell that reached `flip_limit` is named, with its true count, and no other is.
pub spec fn names_flipping_cells(
  named: [FlippingCell],
  start: [CellState],
  checks: [Snapshot],
  options: Options,
) -> Bool {
  opaque
  every cell: Size {
    flips = times_flipped(start, checks, cell)
    if flips > 0 and flips >= options.flip_limit {
      any entry in named { entry.cell == cell }
    }
  }
    and every entry in named {
      entry.flips == times_flipped(start, checks, entry.cell) and entry.flips >= options.flip_limit
    }
}

// The history has one round for each check, in order, with that check's own figures. This leaves
// out a round's `repeated_flips` and its `step`.
pub spec fn records_checks(history: [Round], start: [CellState], checks: [Snapshot]) -> Bool {
  opaque
  history.size == checks.size and every i, check in checks {
    is_balance_of(history[i].balance, check)
      and history[i].dry_cells == check.cells.count(cell => cell.state is :dry)
      and history[i].flips
        == count_flips(states_after(start, checks[..i]), check.cells, check.cells.size)
      and identical(history[i].total_yield, check.pumping.total)
      and history[i].short_wells == check.pumping.short_wells
  }
}

// Counting the calls of `update` takes in a round that was cut short, which the history leaves out.
pub spec fn keeps_to_rounds(history: [Round], options: Options) -> Bool {
  limit = max(options.max_rounds, 0)
  history.size <= limit and model.call_update.calls.size <= limit
}

pub spec fn last_yields(checks: [Snapshot]) -> [F64] {
  if checks.last() is some(check) { check.pumping.yields } else { [] }
}

pub spec fn is_balance_of(balance: Balance, check: Snapshot) -> Bool {
  opaque
  balance.covers(check, check.cells.size)
}

pub spec fn ranks_last_check(worst: [CellImbalance], checks: [Snapshot], count: Int) -> Bool {
  if checks.last() is some(check) { ranks_cells(worst, check, count) } else { worst.is_empty() }
}

// These are the check's `count` worst cells, worst first, with their true imbalances. A cell is
// left out only if it balances exactly, or the list is full of worse ones.
pub spec fn ranks_cells(worst: [CellImbalance], check: Snapshot, count: Int) -> Bool {
  opaque
  are_worst_among(worst, check, count, check.cells.size)
    and every i in 1..worst.size { outranks(check, worst[i - 1].cell, worst[i].cell) }
}

// The same, in any order, and among just the first `seen` cells.
pub spec fn are_worst_among(
  worst: [CellImbalance],
  check: Snapshot,
  count: Int,
  seen: Int,
) -> Bool {
  worst.size <= max(count, 0)
    and every entry in worst {
      entry.cell < seen
        and entry.imbalance != 0.0
        and identical(entry.imbalance, water_gained(check, entry.cell))
    }
    and every cell in 0..seen {
      water_gained(check, cell) == 0.0
        or worst.count(entry => entry.cell == cell) > 0
        or (worst.size >= count and every entry in worst { outranks(check, entry.cell, cell) })
    }
}

pub spec fn outranks(check: Snapshot, cell: Int, other: Int) -> Bool {
  (amount, other_amount) = (water_gained(check, cell).abs(), water_gained(check, other).abs())
  amount > other_amount or (amount == other_amount and cell < other)
}

pub spec fn water_gained(check: Snapshot, cell: Int) -> F64 {
  opaque

  claim not result.is_nan()

  if not 0 <= cell < check.cells.size or check.cells[cell].state is :fixed { return 0.0 }
  check.cells[cell].source - check.outflows[cell]
}

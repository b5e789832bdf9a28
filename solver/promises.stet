// The terms that the solver's claims are written in. None of this runs, and it shares no logic with
// the code that it judges.

import ./model { Cell, CellState }
import ./options { Options }
import ./well_promises { are_sound_wells, less_yields }
import ./wells { Well }

// The same cells are fixed as before, at exactly the same levels.
pub spec fn keeps_fixed(
  old_levels: [F64],
  old_states: [CellState],
  levels: [F64],
  states: [CellState],
) -> Bool {
  old_levels.size == levels.size
    and old_states.size == levels.size
    and states.size == levels.size
    and every i in 0..levels.size {
      if old_states[i] is :fixed {
        states[i] is :fixed and identical(levels[i], old_levels[i])
      } else {
        states[i] is not :fixed
      }
    }
}

// The model's last update was of these levels and states. It was then asked for the flows of these
// very levels, and its answers balance once these yields are taken off its sources.
pub spec fn was_freshly_checked(
  levels: [F64],
  states: [CellState],
  wells: [Well],
  yields: [F64],
  options: Options,
) -> Bool {
  last model.call_update(cells, _) returned _
    and last model.call_apply(proposed, outflows, _) returned _
    and describes(cells, levels, states)
    and identical(proposed, levels)
    and balances(less_yields(cells, wells, yields, wells.size), outflows, options)
    and after model.call_update returned _ { model.call_apply returned _ }
}

pub spec fn describes(cells: [Cell], levels: [F64], states: [CellState]) -> Bool {
  cells.size == levels.size
    and cells.size == states.size
    and every i, cell in cells { cell.level == levels[i] and cell.state == states[i] }
}

pub spec fn balances(cells: [Cell], outflows: [F64], options: Options) -> Bool {
  opaque
  every_cell_balances(cells, outflows, options) and aquifer_balances(cells, outflows, options)
}

pub spec fn every_cell_balances(cells: [Cell], outflows: [F64], options: Options) -> Bool {
  outflows.size == cells.size and every i, cell in cells {
    cell.state is :fixed or (cell.source - outflows[i]).abs() <= options.cell_tolerance
  }
}

pub spec fn aquifer_balances(cells: [Cell], outflows: [F64], options: Options) -> Bool {
  (added, removed) = (water_added(cells), water_removed(cells))
  missing = (added - removed + water_from_fixed(cells, outflows, cells.size)).abs()
  missing.is_finite()
    and (missing <= options.budget_floor
      or missing <= options.budget_tolerance * max(added, removed))
}

pub spec fn water_added(cells: [Cell]) -> F64 {
  cell = cells.last() else return 0.0
  earlier = water_added(cells[..cells.size - 1])
  if cell.state is not :fixed and cell.source > 0.0 { earlier + cell.source } else { earlier }
}

pub spec fn water_removed(cells: [Cell]) -> F64 {
  cell = cells.last() else return 0.0
  earlier = water_removed(cells[..cells.size - 1])
  if cell.state is not :fixed and cell.source < 0.0 { earlier - cell.source } else { earlier }
}

// The net outflow of the fixed cells among the first `count`.
pub spec fn water_from_fixed(cells: [Cell], outflows: [F64], count: Int) -> F64 {
  if not 0 < count <= min(cells.size, outflows.size) { return 0.0 }
  earlier = water_from_fixed(cells, outflows, count - 1)
  if cells[count - 1].state is :fixed { earlier + outflows[count - 1] } else { earlier }
}

// All that the first `count` cells gain or lose, without signs.
pub spec fn water_astray(cells: [Cell], outflows: [F64], count: Int) -> F64 {
  if not 0 < count <= min(cells.size, outflows.size) { return 0.0 }
  cell = cells[count - 1]
  amount = if cell.state is :fixed { 0.0 } else { cell.source - outflows[count - 1] }
  water_astray(cells, outflows, count - 1) + amount.abs()
}

// How many of the first `count` cells have changed state.
pub spec fn count_flips(earlier: [CellState], cells: [Cell], count: Int) -> Int {
  if not 0 < count <= min(cells.size, earlier.size) { return 0 }
  count_flips(earlier, cells, count - 1) + Int(cells[count - 1].state != earlier[count - 1])
}

// A callback has returned false.
pub spec fn was_stopped() -> Bool {
  model.call_update failed _ or model.call_apply failed _ or model.call_precondition failed _
}

pub spec fn are_in_range(options: Options) -> Bool {
  options.cell_tolerance.is_finite()
    and options.cell_tolerance >= 0.0
    and 0.0 <= options.budget_tolerance <= 1.0
    and options.budget_floor.is_finite()
    and options.budget_floor >= 0.0
    and options.max_rounds >= 1
    and options.max_iterations >= 1
    and 0.0 < options.reduction < 1.0
    and 0.0 < options.max_damping <= 1.0
    and options.max_change > 0.0
    and options.patience >= 2
    and options.flip_limit >= 2
    and options.symmetry_tolerance > 0.0
    and options.worst_count >= 0
    and options.level_tolerance.is_finite()
    and options.level_tolerance >= 0.0
}

pub spec fn is_valid_start(
  levels: [F64],
  states: [CellState],
  wells: [Well],
  options: Options,
) -> Bool {
  are_in_range(options)
    and states.size == levels.size
    and are_finite(levels)
    and are_sound_wells(wells, states)
}

pub spec fn are_finite(numbers: [F64]) -> Bool {
  every number in numbers { number.is_finite() }
}

// `update` was given these levels and states, and its answer keeps the rules in README.md.
pub spec fn is_sound_update(cells: [Cell], levels: [F64], states: [CellState]) -> Bool {
  opaque
  cells.size == levels.size and cells.size == states.size and every i, cell in cells {
    (cell.state is :fixed) == (states[i] is :fixed)
      and (cell.level == levels[i] or (states[i] is :dry and cell.state is :wet))
      and cell.level.is_finite()
      and cell.source.is_finite()
      and cell.leakage >= 0.0
      and cell.conductance >= 0.0
      and (cell.leakage + cell.conductance).is_finite()
  }
}

// The model was asked about these levels and states, and it stopped or gave a bad answer.
pub spec fn answered_badly(levels: [F64], states: [CellState]) -> Bool {
  was_stopped()
    or (last model.call_update(cells, _) returned _ and not is_sound_update(cells, levels, states))
    or (last model.call_apply(_, outflows, _) returned _ and not are_finite(outflows))
}

// Solves a groundwater model's water levels without a matrix.

import ./solver/model { Apply, CellState, Precondition, Update }
import ./solver/motion_promises { has_stopped_moving }
import ./solver/options { Options }
import ./solver/outer_loop
import ./solver/promises { keeps_fixed, was_freshly_checked, was_stopped }
import ./solver/report { Report }
import ./solver/report_promises {
  checks_made, has_settled, keeps_to_rounds, last_yields, names_flipping_cells, ranks_last_check,
  records_checks, start_balances,
}
import ./solver/well_promises { are_fair_yields }
import ./solver/wells { Well }

// A panic would abort the caller's whole program.
must only panic explicitly

// Finds the levels at which the model's water balances, starting from `levels` and `states`. Those
// are overwritten if the report says `converged`, and otherwise they're left alone.
//
// `update(cells)` decides which cells are wet, rebuilds the model's conductances for the cells'
// levels, and fills in each cell's source, leakage and conductance.
//
// `apply(proposed, outflows)` gives each cell's net flow out to its neighbors for the proposed
// levels, by the conductances of the last update. That includes the fixed cells' flows. The
// outflows start at zero. Most proposals aren't real levels, so it mustn't judge wetness by them.
//
// Either can return false to stop the solve.
export fn solve(
  edit levels: [F64],
  edit states: [CellState],
  options: Options,
  update: Update,
  apply: Apply,
) -> Report {
  claim if result.outcome is :failed(_) { identical(levels, old levels) and states == old states }
  claim if result.outcome is :converged { keeps_fixed(old levels, old states, levels, states) }
  claim if result.outcome is :converged { was_freshly_checked(levels, states, [], [], options) }
  claim if result.outcome is :converged { has_settled(old states, checks_made(), levels, states) }
  claim if result.outcome is :converged and options.level_tolerance > 0.0 {
    has_stopped_moving(options.level_tolerance)
  }

  claim records_checks(result.history, old states, checks_made())
  claim keeps_to_rounds(result.history, options)
  claim ranks_last_check(result.worst_cells, checks_made(), options.worst_count)
  claim names_flipping_cells(result.flipping_cells, old states, checks_made(), options)
  claim (result.outcome is :failed(:stopped)) == was_stopped()
  claim if start_balances(old levels, old states, [], options) and options.level_tolerance == 0.0 {
    result.outcome is :converged and result.history.size == 1
  }

  claim if result.outcome is :converged and result.history.size == 1 {
    identical(levels, old levels) and states == old states
  }

  outer_loop.solve(
    edit levels,
    edit states,
    [],
    options,
    update,
    apply,
    :by_diagonal,
    (_, edit _changes) => true,
  )
}

// The same as `solve`, with the model's own preconditioner in place of the diagonal.
//
// `precondition(imbalances, changes)` estimates the changes of level that would carry the
// imbalances away. It has to be linear, symmetric and positive definite. The changes start at
// zero, and those of dry and fixed cells are ignored. It can return false to stop the solve.
export fn solve_preconditioned(
  edit levels: [F64],
  edit states: [CellState],
  options: Options,
  update: Update,
  apply: Apply,
  precondition: Precondition,
) -> Report {
  claim if result.outcome is :failed(_) { identical(levels, old levels) and states == old states }
  claim if result.outcome is :converged { keeps_fixed(old levels, old states, levels, states) }
  claim if result.outcome is :converged { was_freshly_checked(levels, states, [], [], options) }
  claim if result.outcome is :converged { has_settled(old states, checks_made(), levels, states) }
  claim if result.outcome is :converged and options.level_tolerance > 0.0 {
    has_stopped_moving(options.level_tolerance)
  }

  claim records_checks(result.history, old states, checks_made())
  claim keeps_to_rounds(result.history, options)
  claim ranks_last_check(result.worst_cells, checks_made(), options.worst_count)
  claim names_flipping_cells(result.flipping_cells, old states, checks_made(), options)
  claim (result.outcome is :failed(:stopped)) == was_stopped()
  claim if start_balances(old levels, old states, [], options) and options.level_tolerance == 0.0 {
    result.outcome is :converged and result.history.size == 1
  }

  claim if result.outcome is :converged and result.history.size == 1 {
    identical(levels, old levels) and states == old states
  }

  outer_loop.solve(edit levels, edit states, [], options, update, apply, :by_model, precondition)
}

// The same as `solve`, with wells that the model leaves out of its sources. The report gives what
// each one yields, which counts as part of its cell's source.
//
// A well yields its whole rate if its cell is wet and above its lowest level, and nothing if the
// cell is dry or below it. Exactly at that level, it yields what the cell has to spare, up to its
// rate. In one cell the deepest lowest level is served first, and ties share by their rates.
export fn solve_with_wells(
  edit levels: [F64],
  edit states: [CellState],
  wells: [Well],
  options: Options,
  update: Update,
  apply: Apply,
) -> Report {
  claim if result.outcome is :failed(_) { identical(levels, old levels) and states == old states }
  claim if result.outcome is :converged { keeps_fixed(old levels, old states, levels, states) }
  claim if result.outcome is :converged {
    was_freshly_checked(levels, states, wells, result.yields, options)
  }

  claim if result.outcome is :converged { has_settled(old states, checks_made(), levels, states) }
  claim if result.outcome is :converged and options.level_tolerance > 0.0 {
    has_stopped_moving(options.level_tolerance)
  }

  claim if result.outcome is :converged { are_fair_yields(wells, result.yields, levels, states) }
  claim identical(result.yields, last_yields(checks_made()))
  claim records_checks(result.history, old states, checks_made())
  claim keeps_to_rounds(result.history, options)
  claim ranks_last_check(result.worst_cells, checks_made(), options.worst_count)
  claim names_flipping_cells(result.flipping_cells, old states, checks_made(), options)
  claim (result.outcome is :failed(:stopped)) == was_stopped()
  claim if start_balances(old levels, old states, wells, options)
      and options.level_tolerance == 0.0 {
    result.outcome is :converged and result.history.size == 1
  }

  claim if result.outcome is :converged and result.history.size == 1 {
    identical(levels, old levels) and states == old states
  }

  outer_loop.solve(
    edit levels,
    edit states,
    wells,
    options,
    update,
    apply,
    :by_diagonal,
    (_, edit _changes) => true,
  )
}

// The same as `solve_with_wells`, with a preconditioner as in `solve_preconditioned`. That needs no
// change for the wells.
export fn solve_preconditioned_with_wells(
  edit levels: [F64],
  edit states: [CellState],
  wells: [Well],
  options: Options,
  update: Update,
  apply: Apply,
  precondition: Precondition,
) -> Report {
  claim if result.outcome is :failed(_) { identical(levels, old levels) and states == old states }
  claim if result.outcome is :converged { keeps_fixed(old levels, old states, levels, states) }
  claim if result.outcome is :converged {
    was_freshly_checked(levels, states, wells, result.yields, options)
  }

  claim if result.outcome is :converged { has_settled(old states, checks_made(), levels, states) }
  claim if result.outcome is :converged and options.level_tolerance > 0.0 {
    has_stopped_moving(options.level_tolerance)
  }

  claim if result.outcome is :converged { are_fair_yields(wells, result.yields, levels, states) }
  claim identical(result.yields, last_yields(checks_made()))
  claim records_checks(result.history, old states, checks_made())
  claim keeps_to_rounds(result.history, options)
  claim ranks_last_check(result.worst_cells, checks_made(), options.worst_count)
  claim names_flipping_cells(result.flipping_cells, old states, checks_made(), options)
  claim (result.outcome is :failed(:stopped)) == was_stopped()
  claim if start_balances(old levels, old states, wells, options)
      and options.level_tolerance == 0.0 {
    result.outcome is :converged and result.history.size == 1
  }

  claim if result.outcome is :converged and result.history.size == 1 {
    identical(levels, old levels) and states == old states
  }

  outer_loop.solve(edit levels, edit states, wells, options, update, apply, :by_model, precondition)
}

// Updates the model and solves its equations in turn, until the water balances.

import ./balance { Balance, Budget }
import ./conjugate_gradients { Solution }
import ./damping
import ./depths
import ./equations { Equations, is_held }
import ./headway { Headway }
import ./model { Apply, Cell, CellState, Precondition, Preconditioning, Snapshot, Update }
import ./motion
import ./motion_promises { asks_within, has_stopped_moving, is_last_step_within }
import ./options { Options }
import ./pockets
import ./problem { Problem }
import ./promises { balances, keeps_fixed, was_freshly_checked, was_stopped }
import ./ramps { Ramps }
import ./report { Journal, Report, Step }
import ./report_promises {
  checks_made, has_settled, keeps_to_rounds, last_yields, names_flipping_cells, ranks_last_check,
  records_checks, start_balances, states_after,
}
import ./stall
import ./symmetry
import ./well_pockets { WellPockets }
import ./well_promises { are_fair_yields, is_bed_below }
import ./well_step
import ./wells { Well, WellField }

// Works on copies of the levels and the states, and hands them over only if they balance.
pub fn solve(
  edit levels: [F64],
  edit states: [CellState],
  wells: [Well],
  options: Options,
  update: Update,
  apply: Apply,
  preconditioning: Preconditioning,
  precondition: Precondition,
) -> Report {
  claim if result.outcome is :failed(_) { identical(levels, old levels) and states == old states }
  claim if result.outcome is :converged { keeps_fixed(old levels, old states, levels, states) }
  claim if result.outcome is :converged {
    was_freshly_checked(levels, states, wells, result.yields, options)
  }

  claim if result.outcome is :converged { has_settled(old states, checks_made(), levels, states) }
  claim if result.outcome is :converged and options.level_tolerance > 0.0 {
    has_stopped_moving(options.level_tolerance)
  }

  claim if result.outcome is :converged { are_fair_yields(wells, result.yields, levels, states) }
  claim identical(result.yields, last_yields(checks_made()))
  claim records_checks(result.history, old states, checks_made())
  claim keeps_to_rounds(result.history, options)
  claim ranks_last_check(result.worst_cells, checks_made(), options.worst_count)
  claim names_flipping_cells(result.flipping_cells, old states, checks_made(), options)
  claim (result.outcome is :failed(:stopped)) == was_stopped()
  claim if start_balances(old levels, old states, wells, options)
      and options.level_tolerance == 0.0 {
    result.outcome is :converged and result.history.size == 1
  }

  claim if result.outcome is :converged and result.history.size == 1 {
    identical(levels, old levels) and states == old states
  }

  var draft_levels = copy levels
  var draft_states = copy states
  var journal = Journal(states, options.worst_count)
  converge(
    edit draft_levels,
    edit draft_states,
    edit journal,
    wells,
    options,
    update,
    apply,
    preconditioning,
    precondition,
  ) catch problem {
    return journal.report(:failed(problem), options)
  }

  report = journal.report(:converged, options)
  levels.copy_from(draft_levels)
  states.copy_from(draft_states)
  report
}

fn converge(
  edit levels: [F64],
  edit states: [CellState],
  edit journal: Journal,
  wells: [Well],
  options: Options,
  update: Update,
  apply: Apply,
  preconditioning: Preconditioning,
  precondition: Precondition,
) {
  proved require journal.is_of(states, [])

  claim if succeeds { keeps_fixed(old levels, old states, levels, states) }
  claim if succeeds {
    was_freshly_checked(levels, states, wells, last_yields(checks_made()), options)
  }

  claim if succeeds {
    are_fair_yields(wells, last_yields(checks_made()), levels, states)
  }

  claim if succeeds { has_settled(old states, checks_made(), levels, states) }
  claim if succeeds and options.level_tolerance > 0.0 {
    has_stopped_moving(options.level_tolerance)
  }

  claim journal.is_of(old states, checks_made())
  claim keeps_to_rounds(journal.history, options)
  claim (fails :stopped) == was_stopped()
  claim if start_balances(old levels, old states, wells, options)
      and options.level_tolerance == 0.0 {
    succeeds and journal.history.size == 1
  }

  claim if succeeds and journal.history.size == 1 {
    identical(levels, old levels) and states == old states
  }

  // The first check is of the start itself.
  claim before model.observe(asked_levels, asked_states, _, _, _) {
    model.observe called or (identical(asked_levels, old levels) and asked_states == old states)
  }

  // No callback is called after one has returned false.
  claim before model.call_update { not was_stopped() }
  claim before model.call_apply { not was_stopped() }
  claim before model.call_precondition { not was_stopped() }

  options.check()
  if states.size != levels.size { fail Problem.wrong_size }
  if levels.find_where(level => not level.is_finite()) is some(i) { fail Problem.bad_level(i) }
  field = WellField(wells, states)

  var step = Step {}, had_pocket = false, may_hide_pond = true, headway = Headway()
  var well_pockets = WellPockets(levels.size), moving_cell: Size? = none
  var ramps = Ramps()
  loop {
    invariant keeps_fixed(old levels, old states, levels, states)
    invariant not was_stopped()
    invariant journal.is_of(old states, checks_made())
    invariant identical(states, states_after(old states, checks_made()))

    // It only goes past the first check if that one didn't pass, or has to be tested by a step.
    invariant if checks_made().first() is some(first) {
      options.watches_levels()
        or not (first.states() == old states and balances(first.cells, first.outflows, options))
    } else {
      identical(levels, old levels)
    }

    invariant if options.watches_levels() { checks_made().size == take_step.calls.size }
    invariant if options.watches_levels() and moving_cell is none {
      is_last_step_within(options.level_tolerance)
    }

    invariant if checks_made().is_empty() { moving_cell is none }
    invariant journal.history.size == checks_made().size
    invariant model.call_update.calls.size == journal.history.size < options.max_rounds
    invariant model.observe called or checks_made().is_empty()
    decreases options.max_rounds - journal.history.size

    prove identical(states, states_after(journal.start, journal.checks))
    snapshot = model.observe(edit levels, edit states, field, update, apply)

    // The journal has the states that the model was just given.
    prove snapshot.lists_flips_since(states_after(journal.start, journal.checks))
    measured = balance.measure(snapshot)
    journal.begin_round(snapshot, measured, options)
    prove if journal.history.size == 1 and snapshot.flipped.is_empty() {
      identical(levels, old levels) and states == old states
    }

    // A cell that has just flipped may flip back, so that round can't be the last.
    is_balanced = measured.is_acceptable(options)
    has_passed = is_balanced and snapshot.flipped.is_empty()
    tests_start = has_passed and options.watches_levels() and journal.history.size == 1
    if has_passed and moving_cell is none and not tests_start { return }

    round = journal.history.size - 1
    ramps.note(snapshot, round)
    last_headway = max(headway.last_round, ramps.last_round)
    var reason = if tests_start {
      none
    } else {
      stall.reason_to_give_up(journal.history, last_headway, snapshot, measured, options)
    }

    needs_ramps = match reason {
      some(:stalled) => not ramps.is_empty()
      none => ramps.has_leapt
      else => false
    }

    if needs_ramps and not ramps.are_heeded and not had_pocket {
      ramps.heed(round)
      if journal.history.size < options.max_rounds { (reason, step) = (none, Step {}) }
    }

    // A solve with wells or `level_tolerance` has to keep its answer, so it takes no short steps.
    may_shorten = field.tiers.is_empty() and not options.watches_levels() and not had_pocket
    if may_shorten and journal.history.size < options.max_rounds {
      has_stalled = reason is some(:stalled)
      if ramps.shorten_steps(has_stalled, round) and has_stalled { reason = none }
    }

    if reason is not none and has_passed and moving_cell is some(cell) {
      fail Problem.still_moving(cell)
    }

    // A pocket is a better reason to give up, but only if this round's equations still have one.
    may_be_drifting = headway.last_round > 0 or step.largest_change.abs() > options.max_change
    if reason is some(:out_of_rounds) and may_be_drifting and not is_balanced {
      pockets.check_outlets(snapshot, pockets.tolerance(measured.budget, options), apply)
    }

    if reason is some(problem) and (is_balanced or not had_pocket) { fail problem }

    // What's left may be mere rounding, which is only worth chasing to see if the levels move.
    if is_balanced and not options.watches_levels() {
      had_pocket = false
      continue
    }

    solution = probe_and_solve(
      snapshot,
      field,
      edit well_pockets,
      edit may_hide_pond,
      ramps,
      measured.budget,
      journal.history.size,
      options,
      apply,
      preconditioning,
      precondition,
    )
    if reason is some(problem) {
      fail if solution.pocket is some(cell) { Problem.cut_off(cell) } else { problem }
    }

    had_pocket = solution.pocket is not none
    if had_pocket and not options.max_change.is_finite() {
      ramps.heed(round)
      step = Step {}
    }

    largest_change = largest(solution.changes)
    step = Step {
      iterations: solution.iterations,
      reduction: solution.reduction,
      largest_change,
      damping: if ramps.need_short_steps and not had_pocket {
        damping.choose_short(largest_change, step, options)
      } else {
        damping.choose(largest_change, step, options)
      },
    }

    start: List<F64> = if tests_start { copy levels } else { [] }
    moving_cell = take_step(
      edit levels,
      edit headway,
      snapshot,
      measured,
      solution,
      step,
      journal.history.size,
      options,
      field,
      ramps,
    )

    // The step has called `apply` since the check, and a success rests on the model's last word.
    if tests_start and moving_cell is none {
      if balance.measure(snapshot.with_fresh_flows(start, apply)).is_acceptable(options) {
        levels.copy_from(start)
        journal.end_round(Step { ..step, damping: 0.0 })
        return
      }
    }

    journal.end_round(step)
    if tests_start and options.max_rounds == 1 {
      fail if moving_cell is some(cell) {
        Problem.still_moving(cell)
      } else {
        Problem.out_of_rounds
      }
    }
  }
}

// The equations change with each update, so each round probes them again, with new vectors.
fn probe_and_solve(
  snapshot: Snapshot,
  field: WellField,
  edit well_pockets: WellPockets,
  edit may_hide_pond: Bool,
  ramps: Ramps,
  budget: Budget,
  round: Int,
  options: Options,
  apply: Apply,
  preconditioning: Preconditioning,
  precondition: Precondition,
) -> Solution {
  require field.cell_count == snapshot.cells.size, well_pockets.cell_count == field.cell_count

  claim (fails :stopped) == was_stopped()
  claim well_pockets.cell_count == field.cell_count
  claim if succeeds { result.changes.size == snapshot.cells.size }
  claim if succeeds and result.is_fine {
    last solve_step(options: asked) returned _ and asked.reduction <= 1e-6
  }

  equations = Equations(snapshot)
  symmetry.check_apply(equations, options.symmetry_tolerance, round, apply)
  if preconditioning is :by_model {
    symmetry.check_preconditioner(equations, options.symmetry_tolerance, round, precondition)
  }

  // A step that's likely to be the last would only have to be solved again.
  may_be_last = options.watches_levels()
    and equations.imbalances.all(
      amount => amount.abs() * options.reduction <= options.cell_tolerance
    )

  // A cell that was stopped on its ramp is so far out of balance that a loose step sees little
  // else.
  first_try = if may_be_last or ramps.are_heeded { options.made_fine() } else { options }
  var solution = solve_step(
    snapshot,
    equations,
    field,
    edit well_pockets,
    edit may_hide_pond,
    budget,
    first_try,
    apply,
    preconditioning,
    precondition,
  )
  if not first_try.is_fine() and needs_care(solution, snapshot, field, options) {
    solution = solve_step(
      snapshot,
      Equations(snapshot),
      field,
      edit well_pockets,
      edit may_hide_pond,
      budget,
      options.made_fine(),
      apply,
      preconditioning,
      precondition,
    )
  }

  // A pocket may yet fill up to a spring, or dry out. Only `max_change` says how far to let it go,
  // unless it's heading back to a ramp.
  if solution.pocket is some(cell) {
    distance = if options.max_change.is_finite() {
      options.max_change
    } else {
      ramps.distance_ahead(snapshot, solution.changes) else fail Problem.cut_off(cell)
    }

    for edit change in solution.changes { change *= distance }
  }

  solution
}

// A loose step can end before it reaches the clay, and so ask for next to nothing while that's
// meters out. It can dry a cell, which the next step can't undo. And it can be too rough to find
// which wells are cut back, though that can wait while cells are flipping.
fn needs_care(loose: Solution, snapshot: Snapshot, field: WellField, options: Options) -> Bool {
  require loose.changes.size == snapshot.cells.size, field.cell_count == snapshot.cells.size

  if loose.pocket is not none { return false }
  if options.watches_levels() and largest(loose.changes).abs() <= options.level_tolerance {
    return true
  }

  if field.tiers.is_empty() { return false }
  has_fallen_short =
    loose.reduction > max(options.reduction, 0.5) and loose.iterations < options.max_iterations
  depths.is_suspect(loose, snapshot, field) or (has_fallen_short and snapshot.flipped.is_empty())
}

fn solve_step(
  snapshot: Snapshot,
  take equations: Equations,
  field: WellField,
  edit well_pockets: WellPockets,
  edit may_hide_pond: Bool,
  budget: Budget,
  options: Options,
  apply: Apply,
  preconditioning: Preconditioning,
  precondition: Precondition,
) -> Solution {
  require field.cell_count == snapshot.cells.size,
    well_pockets.cell_count == field.cell_count,
    equations.diagonal.size == field.cell_count

  claim (fails :stopped) == was_stopped()
  claim well_pockets.cell_count == field.cell_count
  claim if succeeds { result.changes.size == snapshot.cells.size }
  claim if succeeds and result.is_fine { options.reduction <= 1e-6 }

  solution = if field.tiers.is_empty() {
    pockets.solve_around(
      snapshot,
      equations,
      edit may_hide_pond,
      budget,
      options,
      apply,
      preconditioning,
      precondition,
    )
  } else {
    well_step.solve(
      snapshot,
      field,
      edit well_pockets,
      edit may_hide_pond,
      budget,
      options,
      apply,
      preconditioning,
      precondition,
    )
  }

  Solution { ..solution, is_fine: options.is_fine() and not solution.is_unfinished }
}

// Returns the change that's furthest from 0.
fn largest(changes: [F64]) -> F64 {
  var furthest = 0.0
  for change in changes {
    if change.abs() > furthest.abs() { furthest = change }
  }

  furthest
}

// Moves the levels for the round of index `round` to check. If the step breaks `level_tolerance`,
// this returns the cell that it asked to move furthest.
fn take_step(
  edit levels: [F64],
  edit headway: Headway,
  snapshot: Snapshot,
  measured: Balance,
  solution: Solution,
  step: Step,
  round: Size,
  options: Options,
  field: WellField,
  ramps: Ramps,
) -> Size? {
  require snapshot.cells.size == levels.size, solution.changes.size == levels.size
  proved require every i, cell in snapshot.cells { cell.level == levels[i] }

  claim never fails :stopped
  claim every i in 0..levels.size {
    if snapshot.cells[i].state is :fixed { identical(levels[i], (old levels)[i]) }
  }

  // No well dries a cell that it can't reach.
  claim every bed: F64 {
    if succeeds and not field.tiers.is_empty() and is_bed_below(bed, snapshot, field.wells) {
      every i, cell in snapshot.cells { cell.state is not :wet or not levels[i] <= bed }
    }
  }

  claim if succeeds and result is none and 0.0 < options.level_tolerance < F64.infinity() {
    asks_within(solution, snapshot.cells, options.level_tolerance)
  }

  // Nor has a lone cell been filled or drained, which a solution doesn't show.
  claim if succeeds and result is none and 0.0 < options.level_tolerance < F64.infinity() {
    every i, cell in snapshot.cells {
      if is_held(cell) and solution.landings.get(i) is none {
        identical(levels[i], (old levels)[i])
      }
    }
  }

  move_levels(edit levels, snapshot.cells, solution.changes, step.damping)
  land(edit levels, snapshot, solution, step, options)
  drifts_lone = options.max_change.is_finite()
    and stall.find_stranded(snapshot, measured, options) is not none
    and pockets.lone_total(snapshot) > pockets.tolerance(measured.budget, options)
  if drifts_lone {
    drift_lone_cells(edit levels, snapshot, options.max_damping * options.max_change)
  }

  ramps.stop_cells(edit levels, snapshot)
  depths.hold_up(edit levels, snapshot, field)
  if options.max_change.is_finite() {
    headway.note_step(snapshot, measured.budget, solution, levels, round, options)
  }

  headway.note_landings(snapshot, solution, levels, round)
  if not options.watches_levels() { return none }
  motion.find_moving(snapshot, solution, drifts_lone, options.level_tolerance)
}

fn move_levels(edit levels: [F64], cells: [Cell], changes: [F64], fraction: F64) {
  require cells.size == levels.size, changes.size == levels.size

  claim every i in 0..levels.size {
    if is_held(cells[i]) { identical(levels[i], (old levels)[i]) }
  }

  for i, cell in cells {
    // A held cell's change is 0, but even adding that would turn a level of -0 into 0.
    if is_held(cell) { continue }
    levels[i] += fraction * changes[i]
    if not levels[i].is_finite() { fail Problem.overflow }
  }
}

// A well's yield only changes at its lowest level, which damped steps might never reach. So a cell
// that they leave short of it goes on. It leaves its neighbors behind, and so it waits until that
// would upset its flows by no more than it's out of balance.
fn land(edit levels: [F64], snapshot: Snapshot, solution: Solution, step: Step, options: Options) {
  require snapshot.cells.size == levels.size, solution.changes.size == levels.size

  claim every i in 0..levels.size {
    if snapshot.cells[i].state is :fixed or solution.landings.get(i) is none {
      identical(levels[i], (old levels)[i])
    }
  }

  if solution.landings.is_empty() { return }

  // Only `max_damping` is waived. A cell that ignored the damping of a swing could keep it going.
  undamped = step.largest_change.abs() * (step.damping / options.max_damping)
  for i, cell in snapshot.cells {
    if cell.state is not :wet { continue }
    level = solution.landings.get(i) else continue
    distance = (level - cell.level).abs()
    short = distance - (step.damping * solution.changes[i]).abs()
    imbalance = balance.imbalance(cell, snapshot.outflows[i])
    if short < 0.0 or short * (cell.conductance + cell.leakage) > imbalance.abs() { continue }

    reach = if is_held(cell) { options.max_change } else { min(undamped, options.max_change) }
    levels[i] = if distance <= reach {
      level
    } else if level > cell.level {
      cell.level + reach
    } else {
      cell.level - reach
    }
  }
}

fn drift_lone_cells(edit levels: [F64], snapshot: Snapshot, distance: F64) {
  require snapshot.cells.size == levels.size

  claim never fails :stopped
  claim every i in 0..levels.size {
    if not pockets.would_drift_alone(snapshot, i) { identical(levels[i], (old levels)[i]) }
  }

  for i, cell in snapshot.cells {
    if not pockets.would_drift_alone(snapshot, i) { continue }
    gain = pockets.lone_gain(snapshot, i)
    levels[i] = cell.level + if gain > 0.0 { distance } else { -distance }
    if not levels[i].is_finite() { fail Problem.overflow }
  }
}

// Updates the model and solves its equations in turn, until the water balances.

import ./balance
import ./check { Check }
import ./headway { Headway }
import ./model { Apply, CellState, Precondition, Preconditioning, Update }
import ./motion_promises { has_stopped_moving, is_last_step_within }
import ./movement
import ./options { Options }
import ./pockets
import ./problem { Problem }
import ./promises { balances, keeps_fixed, was_freshly_checked, was_stopped }
import ./report { Journal, Report, Step }
import ./report_promises {
  checks_made, has_settled, keeps_to_rounds, last_yields, names_flipping_cells, ranks_last_check,
  records_checks, start_balances, states_after,
}
import ./stall
import ./step_solver { StepSolver }
import ./stepping { Stepping }
import ./well_promises { are_fair_yields }
import ./wells { Well, WellField }

// Works on copies of the levels and the states, and hands them over only if they balance.
pub fn solve(
  edit levels: [F64],
  edit states: [CellState],
  wells: [Well],
  options: Options,
  update: Update,
  apply: Apply,
  preconditioning: Preconditioning,
  precondition: Precondition,
) -> Report {
  claim if result.outcome is :failed(_) { identical(levels, old levels) and states == old states }
  claim if result.outcome is :converged { keeps_fixed(old levels, old states, levels, states) }
  claim if result.outcome is :converged {
    was_freshly_checked(levels, states, wells, result.yields, options)
  }

  claim if result.outcome is :converged { has_settled(old states, checks_made(), levels, states) }
  claim if result.outcome is :converged and options.level_tolerance > 0.0 {
    has_stopped_moving(options.level_tolerance)
  }

  claim if result.outcome is :converged { are_fair_yields(wells, result.yields, levels, states) }
  claim identical(result.yields, last_yields(checks_made()))
  claim records_checks(result.history, old states, checks_made())
  claim keeps_to_rounds(result.history, options)
  claim ranks_last_check(result.worst_cells, checks_made(), options.worst_count)
  claim names_flipping_cells(result.flipping_cells, old states, checks_made(), options)
  claim (result.outcome is :failed(:stopped)) == was_stopped()
  claim if start_balances(old levels, old states, wells, options)
      and options.level_tolerance == 0.0 {
    result.outcome is :converged and result.history.size == 1
  }

  claim if result.outcome is :converged and result.history.size == 1 {
    identical(levels, old levels) and states == old states
  }

  var draft_levels = copy levels
  var draft_states = copy states
  var journal = Journal(states, options.worst_count)
  converge(
    edit draft_levels,
    edit draft_states,
    edit journal,
    wells,
    options,
    update,
    apply,
    preconditioning,
    precondition,
  ) catch problem {
    return journal.report(:failed(problem), options)
  }

  report = journal.report(:converged, options)
  levels.copy_from(draft_levels)
  states.copy_from(draft_states)
  report
}

fn converge(
  edit levels: [F64],
  edit states: [CellState],
  edit journal: Journal,
  wells: [Well],
  options: Options,
  update: Update,
  apply: Apply,
  preconditioning: Preconditioning,
  precondition: Precondition,
) {
  proved require journal.is_of(states, [])

  claim if succeeds { keeps_fixed(old levels, old states, levels, states) }
  claim if succeeds {
    was_freshly_checked(levels, states, wells, last_yields(checks_made()), options)
  }

  claim if succeeds {
    are_fair_yields(wells, last_yields(checks_made()), levels, states)
  }

  claim if succeeds { has_settled(old states, checks_made(), levels, states) }
  claim if succeeds and options.level_tolerance > 0.0 {
    has_stopped_moving(options.level_tolerance)
  }

  claim journal.is_of(old states, checks_made())
  claim keeps_to_rounds(journal.history, options)
  claim (fails :stopped) == was_stopped()
  claim if start_balances(old levels, old states, wells, options)
      and options.level_tolerance == 0.0 {
    succeeds and journal.history.size == 1
  }

  claim if succeeds and journal.history.size == 1 {
    identical(levels, old levels) and states == old states
  }

  // The first check is of the start itself.
  claim before model.observe(asked_levels, asked_states, _, _, _) {
    model.observe called or (identical(asked_levels, old levels) and asked_states == old states)
  }

  // No callback is called after one has returned false.
  claim before model.call_update { not was_stopped() }
  claim before model.call_apply { not was_stopped() }
  claim before model.call_precondition { not was_stopped() }

  options.check()
  if states.size != levels.size { fail Problem.wrong_size }
  if levels.find_where(level => not level.is_finite()) is some(i) { fail Problem.bad_level(i) }
  field = WellField(wells, states)

  var solver = StepSolver(field, preconditioning), headway = Headway(), stepping = Stepping()
  var had_pocket = false, moving_cell: Size? = none
  loop {
    invariant keeps_fixed(old levels, old states, levels, states)
    invariant not was_stopped()
    invariant journal.is_of(old states, checks_made())
    invariant identical(states, states_after(old states, checks_made()))

    // It only goes past the first check if that one didn't pass, or has to be tested by a step.
    invariant if checks_made().first() is some(first) {
      options.watches_levels()
        or not (first.states() == old states and balances(first.cells, first.outflows, options))
    } else {
      identical(levels, old levels)
    }

    invariant if options.watches_levels() { checks_made().size == movement.take_step.calls.size }
    invariant if options.watches_levels() and moving_cell is none {
      is_last_step_within(options.level_tolerance)
    }

    invariant if checks_made().is_empty() { moving_cell is none }
    invariant journal.history.size == checks_made().size
    invariant model.call_update.calls.size == journal.history.size < options.max_rounds
    invariant model.observe called or checks_made().is_empty()
    decreases options.max_rounds - journal.history.size

    prove identical(states, states_after(journal.start, journal.checks))
    snapshot = model.observe(edit levels, edit states, field, update, apply)

    // The journal has the states that the model was just given.
    prove snapshot.lists_flips_since(states_after(journal.start, journal.checks))
    measured = balance.measure(snapshot)
    journal.begin_round(snapshot, measured, options)
    prove if journal.history.size == 1 and snapshot.flipped.is_empty() {
      identical(levels, old levels) and states == old states
    }

    round = journal.history.size - 1
    check = Check { round, snapshot, measured }
    (is_balanced, has_passed) = (check.is_balanced(options), check.has_passed(options))
    tests_start = has_passed and options.watches_levels() and journal.history.size == 1
    if has_passed and moving_cell is none and not tests_start { return }

    stepping.note(check)
    last_headway = max(headway.last_round, stepping.last_round)
    var reason = if tests_start {
      none
    } else {
      stall.reason_to_give_up(journal.history, last_headway, check.snapshot, measured, options)
    }

    if reason is none | some(:stalled)
        and not had_pocket
        and journal.history.size < options.max_rounds {
      // A solve with wells or `level_tolerance` takes no short steps.
      may_shorten = field.tiers.is_empty() and not options.watches_levels()
      if stepping.take_more_care(round, reason is not none, may_shorten) { reason = none }
    }

    if reason is not none and has_passed and moving_cell is some(cell) {
      fail Problem.still_moving(cell)
    }

    // A pocket is a better reason to give up, but only if this round's equations still have one.
    may_be_drifting =
      headway.last_round > 0 or stepping.last_step.largest_change.abs() > options.max_change
    if reason is some(:out_of_rounds) and may_be_drifting and not is_balanced {
      pockets.check_outlets(check.snapshot, pockets.tolerance(measured.budget, options), apply)
    }

    if reason is some(problem) and (is_balanced or not had_pocket) { fail problem }

    // What's left may be mere rounding, which is only worth chasing to see if the levels move.
    if is_balanced and not options.watches_levels() {
      had_pocket = false
      continue
    }

    solution = solver.probe_and_solve(check, stepping, options, apply, precondition)
    if reason is some(problem) {
      fail if solution.pocket is some(cell) { Problem.cut_off(cell) } else { problem }
    }

    had_pocket = solution.pocket is not none
    step = stepping.damp(solution, round, options)
    start: List<F64> = if tests_start { copy levels } else { [] }
    moving_cell =
      movement.take_step(edit levels, edit headway, check, solution, step, options, field, stepping)

    // The step has called `apply` since the check, and a success rests on the model's last word.
    if tests_start and moving_cell is none {
      if balance.measure(check.snapshot.with_fresh_flows(start, apply)).is_acceptable(options) {
        levels.copy_from(start)
        journal.end_round(Step { ..step, damping: 0.0 })
        return
      }
    }

    journal.end_round(step)
    if tests_start and options.max_rounds == 1 {
      fail if moving_cell is some(cell) {
        Problem.still_moving(cell)
      } else {
        Problem.out_of_rounds
      }
    }
  }
}

// Updates the model and solves its equations in turn, until the water balances.

import ./balance
import ./check { Check }
import ./course { Course }
import ./model { Apply, CellState, Precondition, Preconditioning, Update }
import ./motion_promises { has_stopped_moving, is_last_step_within }
import ./movement
import ./options { Options }
import ./problem { Problem }
import ./promises { balances, keeps_fixed, was_freshly_checked, was_stopped }
import ./report { Journal, Report, Step }
import ./report_promises {
  checks_made, has_settled, keeps_to_rounds, last_yields, names_flipping_cells, ranks_last_check,
  records_checks, start_balances, states_after,
}
import ./well_promises { are_fair_yields }
import ./wells { Well, WellField }

// Works on copies of the levels and the states, and hands them over only if they balance.
pub fn solve(
  edit levels: [F64],
  edit states: [CellState],
  wells: [Well],
  options: Options,
  update: Update,
  apply: Apply,
  preconditioning: Preconditioning,
  precondition: Precondition,
) -> Report {
  claim if result.outcome is :failed(_) { identical(levels, old levels) and states == old states }
  claim if result.outcome is :converged { keeps_fixed(old levels, old states, levels, states) }
  claim if result.outcome is :converged {
    was_freshly_checked(levels, states, wells, result.yields, options)
  }

  claim if result.outcome is :converged { has_settled(old states, checks_made(), levels, states) }
  claim if result.outcome is :converged and options.level_tolerance > 0.0 {
    has_stopped_moving(options.level_tolerance)
  }

  claim if result.outcome is :converged { are_fair_yields(wells, result.yields, levels, states) }
  claim identical(result.yields, last_yields(checks_made()))
  claim records_checks(result.history, old states, checks_made())
  claim keeps_to_rounds(result.history, options)
  claim ranks_last_check(result.worst_cells, checks_made(), options.worst_count)
  claim names_flipping_cells(result.flipping_cells, old states, checks_made(), options)
  claim (result.outcome is :failed(:stopped)) == was_stopped()
  claim if start_balances(old levels, old states, wells, options)
      and options.level_tolerance == 0.0 {
    result.outcome is :converged and result.history.size == 1
  }

  claim if result.outcome is :converged and result.history.size == 1 {
    identical(levels, old levels) and states == old states
  }

  var draft_levels = copy levels
  var draft_states = copy states
  var journal = Journal(states, options.worst_count)
  converge(
    edit draft_levels,
    edit draft_states,
    edit journal,
    wells,
    options,
    update,
    apply,
    preconditioning,
    precondition,
  ) catch problem {
    return journal.report(:failed(problem), options)
  }

  report = journal.report(:converged, options)
  levels.copy_from(draft_levels)
  states.copy_from(draft_states)
  report
}

fn converge(
  edit levels: [F64],
  edit states: [CellState],
  edit journal: Journal,
  wells: [Well],
  options: Options,
  update: Update,
  apply: Apply,
  preconditioning: Preconditioning,
  precondition: Precondition,
) {
  proved require journal.is_of(states, [])

  claim if succeeds { keeps_fixed(old levels, old states, levels, states) }
  claim if succeeds {
    was_freshly_checked(levels, states, wells, last_yields(checks_made()), options)
  }

  claim if succeeds {
    are_fair_yields(wells, last_yields(checks_made()), levels, states)
  }

  claim if succeeds { has_settled(old states, checks_made(), levels, states) }
  claim if succeeds and options.level_tolerance > 0.0 {
    has_stopped_moving(options.level_tolerance)
  }

  claim journal.is_of(old states, checks_made())
  claim keeps_to_rounds(journal.history, options)
  claim (fails :stopped) == was_stopped()
  claim if start_balances(old levels, old states, wells, options)
      and options.level_tolerance == 0.0 {
    succeeds and journal.history.size == 1
  }

  claim if succeeds and journal.history.size == 1 {
    identical(levels, old levels) and states == old states
  }

  // The first check is of the start itself.
  claim before model.observe(asked_levels, asked_states, _, _, _) {
    model.observe called or (identical(asked_levels, old levels) and asked_states == old states)
  }

  // No callback is called after one has returned false.
  claim before model.call_update { not was_stopped() }
  claim before model.call_apply { not was_stopped() }
  claim before model.call_precondition { not was_stopped() }

  options.check()
  if states.size != levels.size { fail Problem.wrong_size }
  if levels.find_where(level => not level.is_finite()) is some(i) { fail Problem.bad_level(i) }
  field = WellField(wells, states)

  var course = Course(field, preconditioning)
  loop {
    invariant keeps_fixed(old levels, old states, levels, states)
    invariant not was_stopped()
    invariant journal.is_of(old states, checks_made())
    invariant identical(states, states_after(old states, checks_made()))

    // It only goes past the first check if that one didn't pass, or has to be tested by a step.
    invariant if checks_made().first() is some(first) {
      options.watches_levels()
        or not (first.states() == old states and balances(first.cells, first.outflows, options))
    } else {
      identical(levels, old levels)
    }

    invariant if options.watches_levels() { checks_made().size == movement.take_step.calls.size }
    invariant if options.watches_levels() and course.moving_cell is none {
      is_last_step_within(options.level_tolerance)
    }

    invariant if checks_made().is_empty() { course.moving_cell is none }
    invariant journal.history.size == checks_made().size
    invariant model.call_update.calls.size == journal.history.size < options.max_rounds
    invariant model.observe called or checks_made().is_empty()
    decreases options.max_rounds - journal.history.size

    prove identical(states, states_after(journal.start, journal.checks))
    snapshot = model.observe(edit levels, edit states, field, update, apply)

    // The journal has the states that the model was just given.
    prove snapshot.lists_flips_since(states_after(journal.start, journal.checks))
    measured = balance.measure(snapshot)
    journal.begin_round(snapshot, measured, options)
    prove if journal.history.size == 1 and snapshot.flipped.is_empty() {
      identical(levels, old levels) and states == old states
    }

    check = Check { round: journal.history.size - 1, snapshot, measured }
    if check.has_passed(options) and options.watches_levels() and check.round == 0 {
      if test_start(edit levels, edit journal, edit course, check, options, apply, precondition) {
        return
      }

      continue
    }

    if check.has_passed(options) and course.moving_cell is none { return }

    course.note(check)
    if course.reason_to_give_up(journal.history, check, options) is some(reason) {
      fail course.best_reason(reason, check, options, apply, precondition)
    }

    // What's left may be mere rounding, which is only worth chasing to see if the levels move.
    if check.is_balanced(options) and not options.watches_levels() {
      course.skip_step()
    } else {
      proposal = course.solve_step(check, options, apply, precondition)
      journal.end_round(course.take_step(edit levels, check, proposal, options))
    }
  }
}

// With `level_tolerance` on, a start that balances has to be tested by a step. If it passes, this
// puts its levels back and returns true. Otherwise the solve goes on from that step.
fn test_start(
  edit levels: [F64],
  edit journal: Journal,
  edit course: Course,
  check: Check,
  options: Options,
  apply: Apply,
  precondition: Precondition,
) -> Bool {
  require journal.history.size == 1,
    check.snapshot.cells.size == levels.size,
    course.solver.field.cell_count == levels.size
  proved require every i, cell in check.snapshot.cells { cell.level == levels[i] }

  claim (fails :stopped) == was_stopped()
  claim before model.call_apply { not was_stopped() }
  claim before model.call_precondition { not was_stopped() }
  claim every i in 0..levels.size {
    if check.snapshot.cells[i].state is :fixed { identical(levels[i], (old levels)[i]) }
  }

  claim if succeeds and result { identical(levels, old levels) }

  course.note(check)
  proposal = course.solve_step(check, options, apply, precondition)
  start = copy levels
  step = course.take_step(edit levels, check, proposal, options)

  // The step has called `apply` since the check, and a success rests on the model's last word.
  if course.moving_cell is none
      and balance.measure(check.snapshot.with_fresh_flows(start, apply)).is_acceptable(options) {
    levels.copy_from(start)
    journal.end_round(Step { ..step, damping: 0.0 })
    return true
  }

  journal.end_round(step)
  if options.max_rounds > 1 { return false }
  fail if course.moving_cell is some(cell) {
    Problem.still_moving(cell)
  } else {
    Problem.out_of_rounds
  }
}

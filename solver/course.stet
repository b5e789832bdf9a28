// Carries a solve on from a check that didn't end it, or else says why it can't go on.

import ./check { Check }
import ./headway { Headway }
import ./model { Apply, Precondition, Preconditioning }
import ./movement
import ./options { Options }
import ./pockets
import ./problem { Problem }
import ./promises { was_stopped }
import ./proposal { Proposal }
import ./report { Round, Step }
import ./stall
import ./step_solver { StepSolver }
import ./stepping { Stepping }
import ./wells { WellField }

// All that a solve remembers from one round to the next, apart from its levels and its journal.
pub type Course {
  pub readonly solver: StepSolver,
  stepping: Stepping = Stepping(),
  headway: Headway = Headway(),
  had_pocket: Bool = false,  // The last round's step filled or drained a pocket.

  // If the last step broke `level_tolerance`, this is the cell that it asked to move furthest.
  pub readonly moving_cell: Size? = none,
}

pub fn Course.new(field: WellField, preconditioning: Preconditioning) -> Course {
  Course { solver: StepSolver(field, preconditioning) }
}

// This has to see each check before anything else here does.
pub fn Course.note(edit self, check: Check) { @stepping.note(check) }

// Returns none if the solve should go on, which it may do with more careful steps.
pub fn Course.reason_to_give_up(
  edit self,
  history: [Round],
  check: Check,
  options: Options,
) -> Problem? {
  require options.patience >= 2

  claim if result is none { history.size < options.max_rounds }
  claim result is not some(:stopped)

  last_headway = max(@headway.last_round, @stepping.last_round)
  reason = stall.reason_to_give_up(history, last_headway, check.snapshot, check.measured, options)

  // More care needs a round to work in, and is no help to a pocket that's filling or draining.
  has_stalled = reason is some(:stalled)
  may_take_care =
    (reason is none or has_stalled) and history.size < options.max_rounds and not @had_pocket

  // A solve with wells or `level_tolerance` takes no short steps.
  may_shorten = @solver.field.tiers.is_empty() and not options.watches_levels()
  if may_take_care and @stepping.take_more_care(check.round, has_stalled, may_shorten) {
    return none
  }

  reason
}

// Returns a better reason to give up, if there's a moving level or a pocket to blame. The search
// for a pocket may fail by itself, as a step can.
pub fn Course.best_reason(
  edit self,
  reason: Problem,
  check: Check,
  options: Options,
  apply: Apply,
  precondition: Precondition,
) -> Problem {
  require check.snapshot.cells.size == @solver.field.cell_count

  claim (fails :stopped) == was_stopped()
  claim before model.call_apply { not was_stopped() }
  claim before model.call_precondition { not was_stopped() }
  claim if succeeds and reason is not :stopped { result is not :stopped }

  if check.has_passed(options) and @moving_cell is some(cell) { return :still_moving(cell) }
  if check.is_balanced(options) { return reason }

  // A pocket is only blamed if this round's equations still have one.
  may_be_drifting =
    @headway.last_round > 0 or @stepping.last_step.largest_change.abs() > options.max_change
  if reason is :out_of_rounds and may_be_drifting {
    pockets.check_outlets(check.snapshot, pockets.tolerance(check.measured.budget, options), apply)
  }

  if @had_pocket and @solve_step(check, options, apply, precondition).pocket is some(cell) {
    return :cut_off(cell)
  }

  reason
}

pub fn Course.solve_step(
  edit self,
  check: Check,
  options: Options,
  apply: Apply,
  precondition: Precondition,
) -> Proposal {
  require check.snapshot.cells.size == @solver.field.cell_count

  claim (fails :stopped) == was_stopped()
  claim before model.call_apply { not was_stopped() }
  claim before model.call_precondition { not was_stopped() }
  claim @solver.field.cell_count == old @solver.field.cell_count
  claim if succeeds { result.changes.size == check.snapshot.cells.size }

  @solver.probe_and_solve(check, @stepping, options, apply, precondition)
}

// Damps the step, moves the levels by it, and returns it for the history.
pub fn Course.take_step(
  edit self,
  edit levels: [F64],
  check: Check,
  proposal: Proposal,
  options: Options,
) -> Step {
  require check.snapshot.cells.size == levels.size, proposal.changes.size == levels.size
  proved require every i, cell in check.snapshot.cells { cell.level == levels[i] }

  claim never fails :stopped
  claim every i in 0..levels.size {
    if check.snapshot.cells[i].state is :fixed { identical(levels[i], (old levels)[i]) }
  }

  step = @stepping.damp(proposal, check.round, options)
  @had_pocket = proposal.pocket is not none
  @moving_cell = movement.take_step(
    edit levels,
    edit @headway,
    check,
    proposal,
    step,
    options,
    @solver.field,
    @stepping,
  )

  step
}

pub fn Course.skip_step(edit self) { @had_pocket = false }

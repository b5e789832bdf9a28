// Solves a round's equations for the step to take, as finely as that step needs.

import ./check { Check }
import ./depths
import ./equations { Equations }
import ./model { Apply, Precondition, Preconditioning, Snapshot }
import ./options { Options }
import ./pockets
import ./problem { Problem }
import ./promises { was_stopped }
import ./proposal { Finding, Proposal }
import ./stepping { Stepping }
import ./symmetry
import ./well_pockets { WellPockets }
import ./well_step
import ./wells { WellField }

// One of these serves a whole solve, and keeps what its steps have learned about the pockets.
pub type StepSolver {
  pub readonly field: read WellField,
  preconditioning: Preconditioning,
  well_pockets: WellPockets,
  may_hide_pond: Bool = true,  // Until a search for one has found none.
}
  claim @well_pockets.cell_count == @field.cell_count

pub fn StepSolver.new(field: WellField, preconditioning: Preconditioning) -> StepSolver {
  StepSolver { field, preconditioning, well_pockets: WellPockets(field.cell_count) }
}

// The equations change with each update, so each round probes them again, with new vectors.
pub fn StepSolver.probe_and_solve(
  edit self,
  check: Check,
  stepping: Stepping,
  options: Options,
  apply: Apply,
  precondition: Precondition,
) -> Proposal {
  require check.snapshot.cells.size == @field.cell_count

  claim (fails :stopped) == was_stopped()
  claim before model.call_apply { not was_stopped() }
  claim before model.call_precondition { not was_stopped() }
  claim @field.cell_count == old @field.cell_count
  claim if succeeds { result.changes.size == check.snapshot.cells.size }
  claim if succeeds and result.is_fine {
    last StepSolver.solve_step(options: asked) returned _ and asked.reduction <= 1e-6
  }

  (snapshot, seed) = (check.snapshot, check.round + 1)
  equations = Equations(snapshot)
  symmetry.check_apply(equations, options.symmetry_tolerance, seed, apply)
  if @preconditioning is :by_model {
    symmetry.check_preconditioner(equations, options.symmetry_tolerance, seed, precondition)
  }

  // A step that's likely to be the last would only have to be solved again.
  may_be_last = options.watches_levels()
    and equations.imbalances.all(
      amount => amount.abs() * options.reduction <= options.cell_tolerance
    )

  // A cell that was stopped on its ramp is so far out of balance that a loose step sees little
  // else.
  first_try = if may_be_last or stepping.is_careful() { options.made_fine() } else { options }
  var finding = @solve_step(check, equations, first_try, apply, precondition)
  if not first_try.is_fine()
      and finding is :step(loose)
      and is_too_loose(loose, snapshot, @field, options) {
    finding = @solve_step(check, Equations(snapshot), options.made_fine(), apply, precondition)
  }

  match take finding {
    :step(proposal) => proposal

    // A pocket may yet fill up to a spring, or dry out. Only `max_change` says how far to let it
    // go, unless it's heading back to a ramp.
    :drifts(drift) => {
      distance = if options.max_change.is_finite() {
        options.max_change
      } else {
        stepping.ramps.distance_ahead(snapshot, drift.direction)
          else fail Problem.cut_off(drift.cell)
      }

      Proposal.of_drift(drift, distance)
    }
  }
}

// A loose step can end before it reaches the clay, and so ask for next to nothing while that's
// meters out. It can dry a cell, which the next step can't undo. And it can be too rough to find
// which wells are cut back, though that can wait while cells are flipping.
fn is_too_loose(loose: Proposal, snapshot: Snapshot, field: WellField, options: Options) -> Bool {
  require loose.changes.size == snapshot.cells.size, field.cell_count == snapshot.cells.size

  if options.watches_levels() and loose.largest_change().abs() <= options.level_tolerance {
    return true
  }

  if field.tiers.is_empty() { return false }
  has_fallen_short =
    loose.reduction > max(options.reduction, 0.5) and loose.iterations < options.max_iterations
  depths.is_suspect(loose, snapshot, field) or (has_fallen_short and snapshot.flipped.is_empty())
}

fn StepSolver.solve_step(
  edit self,
  check: Check,
  take equations: Equations,
  options: Options,
  apply: Apply,
  precondition: Precondition,
) -> Finding {
  require check.snapshot.cells.size == @field.cell_count,
    equations.diagonal.size == @field.cell_count

  claim (fails :stopped) == was_stopped()
  claim before model.call_apply { not was_stopped() }
  claim before model.call_precondition { not was_stopped() }
  claim @field.cell_count == old @field.cell_count
  claim if succeeds { result.size() == check.snapshot.cells.size }
  claim if succeeds and result is :step(proposal) and proposal.is_fine { options.reduction <= 1e-6 }

  if not @field.tiers.is_empty() {
    return well_step.solve(
      check,
      @field,
      edit @well_pockets,
      edit @may_hide_pond,
      options,
      apply,
      @preconditioning,
      precondition,
    )
  }

  answer = pockets.solve_around(
    check.snapshot,
    equations,
    edit @may_hide_pond,
    check.measured.budget,
    options,
    apply,
    @preconditioning,
    precondition,
  )

  match take answer {
    :solved(solution) => :step(Proposal.of_solution(solution, options))
    :drifts(drift) => :drifts(drift)
  }
}

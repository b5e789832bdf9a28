// Solves one round's equations by preconditioned conjugate gradients.

import math
import ./equations { Equations }
import ./model { Apply, Precondition, Preconditioning }
import ./problem { Problem }
import ./promises { was_stopped }

pub data Solution {
  changes: List<F64>,
  iterations: Int,
  reduction: F64,  // The length of the residual, as a fraction of what it was at the start.

  // If the residual has since grown to twice its shortest length or more, this is that length.
  rebounded_from: F64 = F64.infinity(),
}

// The way that a pocket with no outlet would fill or drain.
pub data Drift {
  cell: Size,            // The one that moves fastest.
  direction: List<F64>,  // It's scaled so that this cell moves by 1.
  iterations: Int,       // How many it took to come upon the pocket.
}

// Equations that have such a pocket have no solution.
pub type Answer = solved(Solution) | drifts(Drift)

// It's for a grid of `size` cells, and kept to the limit on iterations.
pub spec fn Answer.fits(self, size: Int, max_iterations: Int) -> Bool {
  (values, iterations) = match self {
    :solved(solution) => (solution.changes, solution.iterations)
    :drifts(drift) => (drift.direction, drift.iterations)
  }

  values.size == size and 0 <= iterations <= max(max_iterations, 0)
}

// Iterates until the residual is down to `target` of its first length. If the iterations run out
// first, the changes so far are still a step in the right direction, so they're returned.
//
// The residual's length can rise for hundreds of iterations on a healthy grid, so it's the outer
// loop that looks for a stall.
pub fn solve(
  equations: Equations,
  target: F64,
  max_iterations: Int,
  apply: Apply,
  preconditioning: Preconditioning,
  precondition: Precondition,
) -> Answer {
  claim (fails :stopped) == was_stopped()
  claim before model.call_apply { not was_stopped() }
  claim before model.call_precondition { not was_stopped() }
  claim if succeeds { result.fits(equations.diagonal.size, max_iterations) }

  var limit = max_iterations
  loop {
    decreases max(limit, 0)

    match iterate(equations, target, limit, apply, preconditioning, precondition) {
      :ended(answer) => return answer
      :strayed(best_count) => limit = best_count
    }
  }
}

// A pocket that neither gains nor loses needs no outlet, but the iterations can go astray chasing
// its rounding. `strayed` has how many of them left the shortest residual. Running those again is
// cheaper than saving the changes at each one.
type Attempt = ended(Answer) | strayed(Int)

fn iterate(
  equations: Equations,
  target: F64,
  max_iterations: Int,
  apply: Apply,
  preconditioning: Preconditioning,
  precondition: Precondition,
) -> Attempt {
  claim (fails :stopped) == was_stopped()
  claim before model.call_apply { not was_stopped() }
  claim before model.call_precondition { not was_stopped() }
  claim if succeeds {
    match result {
      :ended(answer) => answer.fits(equations.diagonal.size, max_iterations)
      :strayed(best_count) => 0 <= best_count < max_iterations
    }
  }

  size = equations.diagonal.size
  var changes = List.filled(size, 0.0), direction = List.filled(size, 0.0)
  var residual = copy equations.imbalances

  // This holds the direction's flows and the preconditioned residual in turn.
  var scratch = List.filled(size, 0.0)

  first = lower_residual(equations, 0.0, edit residual, edit scratch)
  if not first.squared_length.is_finite() { fail Problem.overflow }
  if size == 0 or first.squared_length == 0.0 {
    return :ended(:solved(Solution { changes, iterations: 0, reduction: 0.0 }))
  }

  // Each step is taken in the next iteration, in the same pass that turns the direction.
  var sums = first, iterations = 0, step = 0.0, last_alignment = F64.infinity()
  var shortest = first.squared_length, best_count = 0
  while iterations < max_iterations
      and sums.squared_length > target * target * first.squared_length {
    alignment = match preconditioning {
      :by_diagonal => sums.alignment
      :by_model => ask_preconditioner(equations, residual, edit scratch, precondition)
    }

    advance(step, alignment / last_alignment, edit changes, edit direction, edit scratch)
    model.call_apply(direction, edit scratch, apply)
    curvature = complete_flows(equations, direction, edit scratch)
    if find_pocket(curvature, direction, scratch) is some(cell) {
      // The alignment is also the direction's product with the residual, so it's the pocket's gain.
      if equations.are_gains_set_aside or alignment <= equations.rounding_along(direction) {
        return :strayed(best_count)
      }

      scaled = direction.map(x => x / direction[cell].abs())
      return :ended(:drifts(Drift { cell, direction: scaled, iterations }))
    }

    step = alignment / curvature.actual
    sums = lower_residual(equations, step, edit residual, edit scratch)
    last_alignment = alignment
    iterations += 1
    if sums.squared_length < shortest { (shortest, best_count) = (sums.squared_length, iterations) }
  }

  advance(step, 0.0, edit changes, edit direction, edit scratch)
  reduction = (sums.squared_length / first.squared_length).sqrt()
  rebounded_from = if sums.squared_length >= 4.0 * shortest {
    shortest.sqrt()
  } else {
    F64.infinity()
  }

  :ended(:solved(Solution { changes, iterations, reduction, rebounded_from }))
}

// Puts the model's estimate in place of the diagonal's, and returns its product with the residual.
fn ask_preconditioner(
  equations: Equations,
  residual: [F64],
  edit estimate: [F64],
  precondition: Precondition,
) -> F64 {
  require residual.size == equations.diagonal.size, estimate.size == residual.size

  estimate.fill(0.0)
  model.call_precondition(residual, edit estimate, precondition)
  equations.clear_held(edit estimate)
  alignment = math.dot(residual, estimate)
  if not 0.0 < alignment < F64.infinity() { fail Problem.bad_preconditioner }
  alignment
}

// The product of a direction and its flows, and what the diagonal alone would make of it.
data Curvature { actual: F64 = 0.0, of_diagonal: F64 = 0.0 }

// A curvature that's less than this fraction of the diagonal's can't be told from rounding.
pub const flat = 16.0 * F64.epsilon()

// If moving the levels in some direction causes no flow, that direction lifts a pocket of cells
// that has no outlet. If it causes flow the wrong way, a conductance is negative. In either case
// the direction is largest where the trouble is.
fn find_pocket(curvature: Curvature, direction: [F64], flows: [F64]) -> Size? {
  require direction.size > 0

  claim if succeeds and result is some(cell) { cell < direction.size }

  if not curvature.of_diagonal.is_finite() { fail Problem.overflow }
  if not curvature.actual.is_finite() {
    model.check_flows(flows)
    fail Problem.overflow
  }

  noise = flat * curvature.of_diagonal
  if curvature.actual > noise { return none }
  cell = direction.find_max_by(x => x.abs()) else never
  if curvature.actual < -noise { fail Problem.not_positive(cell) }
  cell
}

// A large grid's iterations are limited by memory, so each makes just the three passes below. They
// work a block at a time, and take their sums while it's still in the cache.
const block_size = 256

// Adds the leakage to the model's flows, and clears those of the held cells.
simd fn complete_flows(equations: Equations, direction: [F64], edit flows: [F64]) -> Curvature {
  require direction.size == equations.diagonal.size, flows.size == direction.size

  (diagonal, leakage) = (equations.diagonal[..], equations.leakage[..])
  var curvature = Curvature {}
  for from in 0..flows.size by block_size {
    to = min(from + block_size, flows.size)
    for i in from..to {
      flow = flows[i] + leakage[i] * direction[i]
      flows[i] = if diagonal[i] > 0.0 { flow } else { 0.0 }
    }

    curvature.actual += math.dot(direction[from..to], flows[from..to])
    curvature.of_diagonal += math.sum_of_pairs(
      direction[from..to],
      diagonal[from..to],
      (x, d) => x * d * x,
    )
  }

  curvature
}

// The residual's product with itself, and with its preconditioned form.
data ResidualSums { squared_length: F64 = 0.0, alignment: F64 = 0.0 }

// Takes `step` times the flows in `scratch` from the residual, and replaces them with the residual
// divided by the diagonal.
simd fn lower_residual(
  equations: Equations,
  step: F64,
  edit residual: [F64],
  edit scratch: [F64],
) -> ResidualSums {
  require residual.size == equations.diagonal.size, scratch.size == residual.size

  diagonal = equations.diagonal[..]
  var sums = ResidualSums {}
  for from in 0..residual.size by block_size {
    to = min(from + block_size, residual.size)
    for i in from..to {
      residual[i] -= step * scratch[i]
      scaled = residual[i] / diagonal[i]
      scratch[i] = if diagonal[i] > 0.0 { scaled } else { 0.0 }
    }

    sums.squared_length += math.dot(residual[from..to], residual[from..to])
    sums.alignment += math.dot(residual[from..to], scratch[from..to])
  }

  sums
}

// Takes a step in the direction, and turns it toward the preconditioned residual in `scratch`,
// which is cleared for the next call of `apply`.
simd fn advance(
  step: F64,
  momentum: F64,
  edit changes: [F64],
  edit direction: [F64],
  edit scratch: [F64],
) {
  require direction.size == changes.size, scratch.size == changes.size

  for i in 0..changes.size {
    changes[i] += step * direction[i]
    direction[i] = scratch[i] + momentum * direction[i]
    scratch[i] = 0.0
  }
}

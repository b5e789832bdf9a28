// Probes a callback for broken symmetry, which makes conjugate gradients wander with no other sign.
//
// If A is symmetric, then u·Av equals v·Au for any u and v. So two calls with random vectors test
// every pair of cells at once, and a bisection can then find a pair that's at fault.

import math
import random
import ./equations { Equations }
import ./model { Apply, Precondition }
import ./problem { Asymmetry, Problem }
import ./promises { was_stopped }

// The probes are scaled so that a fault in clay shows as clearly as one in gravel.
pub fn check_apply(equations: Equations, tolerance: F64, seed: Int, apply: Apply) {
  claim (fails :stopped) == was_stopped()

  weights = equations.diagonal.map(entry => if entry > 0.0 { 1.0 / entry.sqrt() } else { 0.0 })
  flaw = probe(weights, tolerance, seed, (levels, edit outflows) => {
    model.call_apply(levels, edit outflows, apply)
    model.check_flows(outflows)
  })

  match flaw {
    some(:asymmetric(pair)) => fail Problem.asymmetric(pair)
    some(:not_linear(cell)) => fail Problem.not_linear(cell)
    none => {}
  }
}

pub fn check_preconditioner(
  equations: Equations,
  tolerance: F64,
  seed: Int,
  precondition: Precondition,
) {
  claim (fails :stopped) == was_stopped()

  weights = equations.diagonal.map(entry => entry.sqrt())
  flaw = probe(weights, tolerance, seed, (imbalances, edit changes) => {
    model.call_precondition(imbalances, edit changes, precondition)
    equations.clear_held(edit changes)
  })

  match flaw {
    some(:asymmetric(pair)) => fail Problem.asymmetric_preconditioner(pair)
    some(:not_linear(_)) => fail Problem.bad_preconditioner
    none => {}
  }
}

type Flaw = asymmetric(Asymmetry) | not_linear(Size)

// An input, and what the callback made of it.
data Sample { input: List<F64>, output: List<F64> } where output.size == input.size

// Fills its second argument, which starts at zero.
type Operator = fn([F64], edit [F64]) fails Problem

// Each cell is probed in proportion to its weight, and one whose weight is 0 is left out.
fn probe(weights: [F64], tolerance: F64, seed: Int, operator: Operator) -> Flaw? {
  if weights.is_empty() { return none }

  var rng = random.new(seed)
  u = sample(weights.map(weight => weight * (2.0 * rng.float() - 1.0)), operator)
  v = sample(weights.map(weight => weight * (2.0 * rng.float() - 1.0)), operator)
  found = gap(u, v).abs()
  if not found > tolerance * (spread(u.input, v.output) + spread(v.input, u.output)) { return none }

  // A callback that isn't linear fails that test too, but then no pair of cells is to blame.
  both = sample(List.filled_by(weights.size, i => u.input[i] + v.input[i]), operator)
  errors =
    List.filled_by(weights.size, i => weights[i] * (both.output[i] - u.output[i] - v.output[i]))
  if math.dot(errors, errors).sqrt() > 0.01 * found {
    return :not_linear(try errors.find_max_by(error => error.abs()))
  }

  cell = find_culprit(u, v, operator)
  at_cell = sample(unit(weights.size, cell), operator)
  other = find_culprit(v, at_cell, operator)
  at_other = sample(unit(weights.size, other), operator)
  :asymmetric(Asymmetry {
    cell,
    other,
    forward: at_cell.output[other],
    backward: at_other.output[cell],
  })
}

fn sample(take input: List<F64>, operator: Operator) -> Sample {
  claim if succeeds { result.input.size == old input.size }

  var output = List.filled(input.size, 0.0)
  operator(input, edit output)
  Sample { input, output }
}

fn unit(size: Size, cell: Size) -> List<F64> {
  List.filled_by(size, i => if i == cell { 1.0 } else { 0.0 })
}

fn gap(u: Sample, v: Sample) -> F64 {
  require u.input.size == v.input.size

  math.dot(u.input, v.output) - math.dot(v.input, u.output)
}

// Returns the size that a·b typically has, when its terms have random signs.
fn spread(a: [F64], b: [F64]) -> F64 {
  require a.size == b.size

  math.sum_of_pairs(a, b, (x, y) => (x * y) * (x * y)).sqrt()
}

// Each cell of the suspect's input adds its own part to the gap. This returns a cell whose part is
// large, by keeping the half with the larger gap until one cell is left.
fn find_culprit(suspect: Sample, partner: Sample, operator: Operator) -> Size {
  require suspect.input.size == partner.input.size

  claim if succeeds and suspect.input.size > 0 { result < suspect.input.size }

  var from: Size = 0, to: Size = suspect.input.size, remaining = gap(suspect, partner)
  while to - from > 1 {
    middle = from + (to - from) / 2
    first_half = List.filled_by(suspect.input.size, i => if from <= i < middle {
      suspect.input[i]
    } else {
      0.0
    })

    part = gap(sample(first_half, operator), partner)
    if part.abs() >= (remaining - part).abs() {
      (to, remaining) = (middle, part)
    } else {
      (from, remaining) = (middle, remaining - part)
    }
  }

  from
}

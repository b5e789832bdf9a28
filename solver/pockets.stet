// Works out what the pockets gain or lose. A pocket is a group of wet cells that has no leakage,
// and no link to a fixed cell.

import math
import ./balance { Budget }
import ./conjugate_gradients { Answer, flat }
import ./equations { Equations, is_held }
import ./model { Apply, Cell, Precondition, Preconditioning, Snapshot }
import ./options { Options }
import ./problem { Problem }
import ./promises { was_stopped }

// Returns the most that the pockets may gain or lose together, without signs, and be left alone.
pub fn tolerance(budget: Budget, options: Options) -> F64 {
  // The allowance is NaN if wells ask for more than can be added up, and `budget_tolerance` is 0.
  options.cell_tolerance.min_ignoring_nan(budget.allowance(options))
}

// Returns what a pocket would still gain or lose if its wells took all that they could of its gain.
fn left_over(own_gain: F64, well_rate: F64) -> F64 { own_gain - own_gain.clamp(0.0, well_rate) }

// A wet cell with no conductance and no leakage is a pocket by itself. It has no equation, so
// conjugate gradients never find it.
pub fn is_alone(cell: Cell, outflow: F64) -> Bool {
  cell.state is :wet and is_held(cell) and outflow == 0.0
}

// Returns what such a cell gains, beyond what its wells can make up.
pub fn lone_gain(snapshot: Snapshot, cell: Size) -> F64 {
  require cell < snapshot.cells.size

  left_over(snapshot.own_source(cell), snapshot.well_rate(cell))
}

// Says whether this is such a cell, and has any water to fill or drain with.
pub fn would_drift_alone(snapshot: Snapshot, cell: Size) -> Bool {
  require cell < snapshot.cells.size

  is_alone(snapshot.cells[cell], snapshot.outflows[cell]) and lone_gain(snapshot, cell) != 0.0
}

// Adds up what such cells gain or lose, without signs.
pub fn lone_total(snapshot: Snapshot) -> F64 {
  var total = 0.0
  for i, cell in snapshot.cells {
    if is_alone(cell, snapshot.outflows[i]) { total += lone_gain(snapshot, i).abs() }
  }

  total
}

// Says whether the whole aquifer has no outlet, and its budget shows that it needs one.
pub fn is_closed_basin(cells: [Cell], budget: Budget, options: Options) -> Bool {
  has_outlet =
    cells.any(cell => cell.state is :fixed or (cell.state is :wet and cell.leakage > 0.0))

  // If it's a source in a dry cell that tips the budget, the pockets may be within the tolerances.
  in_dry_cells = math.sum_of(cells, cell => if cell.state is :dry { cell.source } else { 0.0 })
  not has_outlet
    and budget.discrepancy().abs() > budget.allowance(options)
    and (budget.discrepancy() - in_dry_cells).abs() > tolerance(budget, options)
}

// Says whether the wells could balance the wet cells, if those were all one pocket.
pub fn can_wells_balance(snapshot: Snapshot, tolerance: F64) -> Bool {
  var gain = 0.0, well_rate = 0.0
  for i, cell in snapshot.cells {
    if cell.state is not :wet { continue }
    gain += snapshot.own_source(i)
    well_rate += snapshot.well_rate(i)
  }

  well_rate > 0.0 and left_over(gain, well_rate).abs() <= tolerance
}

// Fails if the pockets together break the tolerance.
pub fn check_outlets(snapshot: Snapshot, tolerance: F64, apply: Apply) {
  claim (fails :stopped) == was_stopped()

  gains = measure(snapshot, apply)
  if gains.total > tolerance and gains.shares.find_max_by(share => share.abs()) is some(cell) {
    fail Problem.cut_off(cell)
  }
}

// Solves the snapshot's equations, leaving alone any pockets that together are within the
// tolerances.
pub fn solve_around(
  snapshot: Snapshot,
  take equations: Equations,
  edit may_hide_pond: Bool,
  budget: Budget,
  options: Options,
  apply: Apply,
  preconditioning: Preconditioning,
  precondition: Precondition,
) -> Answer {
  require equations.diagonal.size == snapshot.cells.size

  claim (fails :stopped) == was_stopped()
  claim before model.call_apply { not was_stopped() }
  claim before model.call_precondition { not was_stopped() }
  claim if succeeds { result.fits(snapshot.cells.size, options.max_iterations) }

  target = equations.useful_reduction(budget, options)
  answer = conjugate_gradients.solve(
    equations, target, options.max_iterations, apply, preconditioning, precondition,
  )

  gains = find_tolerable(snapshot, answer, tolerance(budget, options), edit may_hide_pond, apply)
    else return answer
  equations.set_gains_aside(gains.shares)
  new_target = equations.useful_reduction(budget, options)
  conjugate_gradients.solve(
    equations, new_target, options.max_iterations, apply, preconditioning, precondition,
  )
}

// If the iterations ran into pockets that together are within the tolerance, this returns their
// gains.
//
// The iterations may run out before they come upon such a pond. The sign of one is a residual that
// gets near the tolerance and grows again. A sound grid's can too, so `may_hide_pond` is cleared
// after a search that finds none.
fn find_tolerable(
  snapshot: Snapshot,
  answer: Answer,
  tolerance: F64,
  edit may_hide_pond: Bool,
  apply: Apply,
) -> Gains? {
  require answer is not :drifts(drift) or drift.direction.size == snapshot.cells.size

  claim (fails :stopped) == was_stopped()
  claim if succeeds and result is some(gains) { gains.shares.size == snapshot.cells.size }

  match answer {
    :drifts(drift) => {
      if least_total(snapshot.cells, drift.direction, apply) > tolerance { return none }
      gains = measure(snapshot, apply)
      if gains.total <= tolerance { gains } else { none }
    }
    :solved(solution) => {
      if not (may_hide_pond and solution.rebounded_from < 10.0 * tolerance) { return none }
      gains = measure(snapshot, apply)
      may_hide_pond = 0.0 < gains.total <= tolerance
      if may_hide_pond { gains } else { none }
    }
  }
}

// Returns a lower limit on what the pockets gain or lose together, from just those that a drift
// moves fastest. That takes a call or two of `apply`, where `measure` may take thousands.
fn least_total(cells: [Cell], drift: [F64], apply: Apply) -> F64 {
  require drift.size == cells.size

  claim (fails :stopped) == was_stopped()

  var fastest = drift.map(change => if change.abs() > 0.5 { 1.0 } else { 0.0 })
  flood(edit fastest, cells, apply)
  math.dot(fastest, cells.map(cell => cell.source)).abs()
}

pub data Gains {
  total: F64,  // The sum of the pockets' net gains that no well can make up, without their signs.
  shares: List<F64>,  // Each pocket's gain, divided among its cells. It's 0 for any other cell.
}

data Pocket { gain: F64 = 0.0, rounding: F64 = 0.0, conductance: F64 = 0.0, well_rate: F64 = 0.0 }

pub fn measure(snapshot: Snapshot, apply: Apply) -> Gains {
  claim (fails :stopped) == was_stopped()
  claim if succeeds { result.shares.size == snapshot.cells.size }

  cells = snapshot.cells[..]
  numbers = number_pockets(cells, apply)

  var pockets = Map<Int, Pocket>()
  for i, cell in cells {
    number = numbers[i] else continue
    edit pocket = pockets.get_or_insert(number, Pocket {})
    source = snapshot.own_source(i)
    pocket.gain += source
    pocket.rounding += flat * source.abs()
    pocket.conductance += cell.conductance
    pocket.well_rate += snapshot.well_rate(i)
  }

  for _, edit pocket in pockets { pocket.gain = left_over(pocket.gain, pocket.well_rate) }
  pockets.retain((_, pocket) => pocket.gain.abs() >= pocket.rounding)

  // A cell in clay gets next to none, since its level would have to move far to collect more.
  shares = List.filled_by(cells.size, i => if is_alone(cells[i], snapshot.outflows[i]) {
    lone_gain(snapshot, i)
  } else if numbers[i] is some(number) and pockets.get(number) is some(pocket) {
    pocket.gain * (cells[i].conductance / pocket.conductance)
  } else {
    0.0
  })

  var total = lone_total(snapshot)
  for _, pocket in pockets { total += pocket.gain.abs() }
  Gains { total, shares }
}

// Gives each cell of a pocket that pocket's number. This leaves out the lone cells.
pub fn number_pockets(cells: [Cell], apply: Apply) -> List<Int?> {
  claim (fails :stopped) == was_stopped()
  claim if succeeds { result.size == cells.size }

  var drained = cells.map(cell => if is_outlet(cell) { 1.0 } else { 0.0 })
  flood(edit drained, cells, apply)
  groups = find_groups(drained, cells, apply)
  List.filled_by(cells.size, i => if drained[i] == 0.0 { groups[i] } else { none })
}

// To the equations, any cell that's held is as good as fixed.
pub fn is_outlet(cell: Cell) -> Bool { is_held(cell) or cell.leakage > flat * cell.conductance }

// Gives the cells that aren't drained a number each, which they share just if they're in the same
// pocket. It's the index of one of the pocket's cells.
//
// Flooding each pocket in turn would be slow if there were thousands. So all the numbers are chosen
// at once, a bit at a time. A bit is 0 if the pocket has a cell whose index ends in those bits.
fn find_groups(drained: [F64], cells: [Cell], apply: Apply) -> List<Int> {
  require drained.size == cells.size

  claim (fails :stopped) == was_stopped()
  claim if succeeds { result.size == cells.size }

  var groups = List.filled(cells.size, 0), bit = 1
  while bit < cells.size {
    // Each number has only the bits below `bit` so far.
    invariant bit >= 1 and groups.size == cells.size and every group in groups { 0 <= group < bit }
    decreases max(cells.size - bit, 0)

    var flooded = List.filled_by(cells.size, i => {
      if drained[i] == 0.0 and i % (2 * bit) == groups[i] { 1.0 } else { 0.0 }
    })

    flood(edit flooded, cells, apply)
    groups =
      List.filled_by(cells.size, i => if flooded[i] == 0.0 { groups[i] + bit } else { groups[i] })
    bit *= 2
  }

  groups
}

// Each level is 0 or 1. This raises to 1 every cell that's linked to one at 1, however indirectly.
// A link that's lost in the rounding of a cell's others doesn't count.
fn flood(edit levels: [F64], cells: [Cell], apply: Apply) {
  require levels.size == cells.size

  claim (fails :stopped) == was_stopped()

  var outflows = List.filled(cells.size, 0.0)
  for _ in cells {
    model.call_apply(levels, edit outflows, apply)
    model.check_flows(outflows)

    var has_spread = false
    for i in 0..cells.size {
      if levels[i] == 0.0
          and outflows[i] != 0.0
          and outflows[i].abs() > flat * cells[i].conductance {
        (levels[i], has_spread) = (1.0, true)
      }

      outflows[i] = 0.0
    }

    if not has_spread { return }
  }
}

// Solves one round's equations together with the wells' yields.
//
// Each pass holds the cells that rest on a lowest level, and solves for the others by conjugate
// gradients. It then follows that answer for as far as it helps, and looks again at which cells
// rest. The moves lower the forecast's energy, so the passes leave a sound step wherever they end.

import math
import ./check { Check }
import ./conjugate_gradients { Drift }
import ./equations { Equations, is_held }
import ./forecast { Forecast }
import ./model { Apply, Cell, Precondition, Preconditioning, Snapshot }
import ./options { Options }
import ./pockets
import ./problem { Problem }
import ./promises { was_stopped }
import ./proposal { Finding, Proposal }
import ./well_pockets { WellPockets }
import ./wells { WellField, first_crossed }

// The next round carries on from where these leave off, with fresher equations.
const max_passes = 30

pub fn solve(
  check: Check,
  field: WellField,
  edit well_pockets: WellPockets,
  edit may_hide_pond: Bool,
  options: Options,
  apply: Apply,
  preconditioning: Preconditioning,
  precondition: Precondition,
) -> Finding {
  require field.cell_count == check.snapshot.cells.size, well_pockets.cell_count == field.cell_count

  claim (fails :stopped) == was_stopped()
  claim well_pockets.cell_count == field.cell_count
  claim if succeeds { result.size() == check.snapshot.cells.size }
  claim before model.call_apply { not was_stopped() }
  claim before model.call_precondition { not was_stopped() }

  (snapshot, budget) = (check.snapshot, check.measured.budget)
  cells = snapshot.cells[..]
  tolerance = pockets.tolerance(budget, options)

  // A pond within the tolerances leaves each cell a share of its gain. Relaxing that away would
  // shift the pond in every step, and its levels would never stop.
  negligible = if options.watches_levels() { tolerance } else { 0.0 }

  var forecast = Forecast(snapshot)
  well_pockets.begin_round(snapshot, field, apply)
  _ = well_pockets.settle(edit forecast, snapshot, field, tolerance, apply, spares_resting: false)
  forecast.relax(cells, field, negligible, apply)
  _ = well_pockets.settle(edit forecast, snapshot, field, tolerance, apply)

  var plain = forecast.without_wells(cells, field), iterations = 0
  first_length = residual_length(plain)
  var length = first_length, is_unfinished = true
  for _ in 0..max_passes {
    invariant not was_stopped()

    answer = pockets.solve_around(
      plain,
      Equations(plain),
      edit may_hide_pond,
      budget,
      options_for_pass(options, iterations, length, first_length),
      apply,
      preconditioning,
      precondition,
    )

    solution = match take answer {
      :solved(solution) => solution

      // This pocket is above the tolerances. If it can go to its wells, the iterations start again.
      // Otherwise it's cut off, or it drifts.
      :drifts(drift) => {
        well_pockets.search(snapshot, field, apply)
        if not well_pockets.settle(edit forecast, snapshot, field, 0.0, apply) {
          return :drifts(Drift { ..drift, iterations: iterations + drift.iterations })
        }

        plain = forecast.without_wells(cells, field)
        length = residual_length(plain)
        continue
      }
    }

    iterations += solution.iterations
    is_clear = follow(edit forecast, solution.changes, cells, field, negligible, options, apply)
    _ = well_pockets.settle(edit forecast, snapshot, field, tolerance, apply)

    held = plain.cells.map(cell => cell.state)
    plain = forecast.without_wells(cells, field)
    is_solved = is_clear and plain.cells.map(cell => cell.state) == held

    // The iterations' own figure is free of the rounding in the forecast's levels.
    length = if is_solved { solution.reduction * length } else { residual_length(plain) }
    if is_solved or iterations >= options.max_iterations {
      is_unfinished = false
      break
    }
  }

  // As without wells, a lone cell's move is left out of the changes, so it holds no other back.
  changes = List.filled_by(cells.size, i => if is_held(cells[i]) {
    0.0
  } else {
    forecast.levels[i] - cells[i].level
  })

  reduction = if first_length > 0.0 { length / first_length } else { 0.0 }

  // If the passes ran out, they haven't found which cells rest on a lowest level.
  is_fine = options.is_fine() and not is_unfinished
  landings = forecast.landings(cells, field)
  :step(Proposal { changes, iterations, reduction, is_fine, landings })
}

// The passes share the step's `max_iterations`, of which they've used `iterations`.
//
// A pass cuts the residual from its present `length`, but the step is judged by `first_length`. A
// move may have left the residual longer than that, and then a pass has to cut it by as much more
// for the step to be fine. A loose step makes no such promise.
fn options_for_pass(options: Options, iterations: Int, length: F64, first_length: F64) -> Options {
  require 0 <= iterations <= max(options.max_iterations, 0)

  var for_pass = Options { ..options, max_iterations: options.max_iterations - iterations }
  if options.is_fine() and length > first_length { for_pass.reduction *= first_length / length }
  for_pass
}

fn residual_length(snapshot: Snapshot) -> F64 {
  imbalances = Equations(snapshot).imbalances
  math.dot(imbalances, imbalances).sqrt()
}

// Makes the changes and returns true, if they take no cell past a lowest level. Otherwise they're
// wrong from there on, and this makes only as much of them as helps.
fn follow(
  edit forecast: Forecast,
  changes: [F64],
  cells: [Cell],
  field: WellField,
  negligible: F64,
  options: Options,
  apply: Apply,
) -> Bool {
  require forecast.levels.size == cells.size,
    changes.size == cells.size,
    field.cell_count == cells.size

  claim (fails :stopped) == was_stopped()
  claim forecast.levels.size == cells.size

  first = first_arrival(forecast.levels, changes, field) else {
    forecast = forecast.moved_to(moved_by(forecast.levels, 1.0, changes), cells, field, apply)
    forecast.relax(cells, field, negligible, apply)
    return true
  }

  if options.is_fine() {
    // This doesn't relax. Until its neighbors balance, a cell that's let off its lowest level may
    // be sent straight back.
    forecast = moved_to_rest(forecast, changes, first, cells, field, apply)
  } else {
    if moved_loosely(forecast, changes, cells, field, apply) is some(moved) { forecast = moved }
    forecast.relax(cells, field, negligible, apply)
  }

  false
}

// A loose step tries both letting cells go through their lowest levels, which suits many small
// wells, and stopping them there, which suits large ones.
fn moved_loosely(
  forecast: Forecast,
  changes: [F64],
  cells: [Cell],
  field: WellField,
  apply: Apply,
) -> Forecast? {
  require forecast.levels.size == cells.size,
    changes.size == cells.size,
    field.cell_count == cells.size

  claim (fails :stopped) == was_stopped()
  claim if succeeds and result is some(moved) { moved.levels.size == cells.size }

  halve_until_it_helps(0.0, fraction => {
    var levels = moved_by(forecast.levels, fraction, changes)
    through = forecast.moved_to(levels, cells, field, apply)
    stop_at_wells(edit levels, forecast.levels, field)
    if levels == through.levels { return through }

    stopped = forecast.moved_to(levels, cells, field, apply)
    if not (through.saving > 0.0 or stopped.saving > 0.0) { return none }
    if through.saving > stopped.saving { through } else { stopped }
  })
}

// A fine step always brings a cell to rest on a lowest level. Sand behind clay can be asked to move
// by kilometers, and then halving alone only hops from one side of that level to the other. With a
// cell at rest, the next pass moves the sand as one.
fn moved_to_rest(
  forecast: Forecast,
  changes: [F64],
  first: Arrival,
  cells: [Cell],
  field: WellField,
  apply: Apply,
) -> Forecast {
  require forecast.levels.size == cells.size,
    changes.size == cells.size,
    field.cell_count == cells.size,
    first.cell < cells.size

  claim (fails :stopped) == was_stopped()
  claim if succeeds { result.levels.size == cells.size }

  further = halve_until_it_helps(first.fraction, fraction => {
    var levels = moved_by(forecast.levels, fraction, changes)
    stop_at_wells(edit levels, forecast.levels, field)
    stopped = forecast.moved_to(levels, cells, field, apply)
    if stopped.saving > 0.0 { stopped } else { none }
  })

  if take further is some(moved) { return moved }

  // The changes are right up to the first arrival, so this much saves energy.
  var levels = moved_by(forecast.levels, first.fraction, changes)
  levels[first.cell] = first.level
  forecast.moved_to(levels, cells, field, apply)
}

const max_halvings = 30

// Tries the whole of a move, then half of it and so on, while that's more than the fraction
// `least`. `attempt` returns none if its fraction doesn't help.
fn halve_until_it_helps(least: F64, attempt: fn(F64) -> Forecast? fails Problem) -> Forecast? {
  var fraction = 1.0
  for _ in 0..max_halvings {
    if fraction <= least { break }
    if attempt(fraction) is some(moved) { return moved }
    fraction /= 2.0
  }

  none
}

// A cell reaches a lowest level at this fraction of its change.
data Arrival { cell: Size, level: F64, fraction: F64 }

fn first_arrival(levels: [F64], changes: [F64], field: WellField) -> Arrival? {
  require levels.size == field.cell_count, changes.size == field.cell_count

  claim if result is some(arrival) { arrival.cell < levels.size }

  var first: Arrival? = none
  for cell, tiers in field.tiers {
    level = first_crossed(levels[cell], levels[cell] + changes[cell], tiers) else continue
    fraction = (level - levels[cell]) / changes[cell]
    if fraction < (first?.fraction else F64.infinity()) {
      first = Arrival { cell, level, fraction }
    }
  }

  first
}

fn moved_by(levels: [F64], fraction: F64, changes: [F64]) -> List<F64> {
  require changes.size == levels.size

  List.filled_by(levels.size, i => levels[i] + fraction * changes[i])
}

// Stops each cell at the first lowest level on its way from where it was.
fn stop_at_wells(edit levels: [F64], from: [F64], field: WellField) {
  require levels.size == field.cell_count, from.size == field.cell_count

  for i, tiers in field.tiers {
    if first_crossed(from[i], levels[i], tiers) is some(level) { levels[i] = level }
  }
}

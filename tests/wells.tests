// Whole solves with wells.

import random
import ../solver/model { Preconditioning }
import ../solver/networks { River, are_near, first_fixed, line }
import ../solver/options { Options }
import ../solver/terrains { Ground, Terrain, farmland, hills }
import ../solver/transcripts { Run }
import ../solver/wells { Well }
import ./runs {
  Trial, draw_options, draw_wells, expect_solved, run, run_ground, run_level, run_refused, usual,
  well,
}

// Four such cells start at 500, and the first is fixed.
fn run_row(wells: [Well], options: Options = usual) -> Run {
  run_level(line([0.0; 4]), wells, options)
}

test "a well that stays above its lowest level yields its whole rate" {
  expect_solved(run_row([well(3, 250.0, 490.0)]), [250.0], [500.0, 497.5, 495.0, 492.5])
}

test "a well whose lowest level is above the water yields nothing" {
  solved = run_row([well(3, 250.0, 505.0)])
  expect_solved(solved, [0.0], [500.0; 4])
  expect solved.report.history.map(round => round.short_wells) == [1]
}

test "a rate of zero and an empty list are fine" {
  expect_solved(run_row([]), [], [500.0; 4])

  idle = run_row([well(3, 0.0, each(490.0, 500.0, 505.0))])
  expect_solved(idle, [0.0], [500.0; 4])
  expect idle.report.history.map(round => round.short_wells) == [0]
}

test "a failure reports the yields of its last check" {
  failed = run_row([well(3, 250.0, 494.0)], Options { ..usual, max_rounds: 1 })
  expect failed.report.outcome == :failed(:out_of_rounds) and failed.levels == [500.0; 4]
  expect failed.report.yields == [250.0]
  expect failed.report.worst_cells.map(entry => (entry.cell, entry.imbalance)) == [(3, -250.0)]
}

fn expect_refused(wells: [Well], place: Size) {
  report = run_refused([500.0; 4], first_fixed(4), wells, usual)
  expect report.outcome == :failed(:bad_well(place)) and report.yields.is_empty()
}

test "the first bad well is named before the model is called" {
  expect_refused([well(3, 250.0, 490.0), well(0, 250.0, 490.0), well(2, -1.0, 490.0)], 1)
}

test "a well is bad if it's outside the grid, or a number is negative or isn't finite" {
  not_finite = each(F64.nan(), F64.infinity(), -F64.infinity())
  expect_refused([well(each(4, -1, Int.max_value()), 250.0, 490.0)], 0)
  expect_refused([well(3, each(-1.0, not_finite), 490.0)], 0)
  expect_refused([well(3, 250.0, not_finite)], 0)
}

test "a well that asks for too much is cut back, exactly at its lowest level" {
  rate = each(250.0, 1e6, 1e300, F64.max_value())
  solved = run_row([well(3, rate, 494.0)], Options { ..usual, max_damping: each(1.0, 0.3) })
  expect_solved(solved, [200.0], [500.0, 498.0, 496.0, 494.0])
  expect solved.levels[3] == 494.0
}

test "one well can cut another back, or stop it" {
  far = well(3, 100.0, 498.0)
  expect_solved(run_row([well(1, 300.0, 490.0), far]), [300.0, 0.0], [500.0, 497.0, 497.0, 497.0])

  shared = run_row([well(1, 100.0, 490.0), far])
  expect_solved(shared, [100.0, 33.33], [500.0, 498.667, 498.333, 498.0])
  expect shared.levels[3] == 498.0
}

test "four wells share a cell, and solving again changes nothing" {
  wells = [well(3, 100.0, 494.0), well(3, 80.0, 497.0), well(3, 50.0, 490.0), well(3, 200.0, 494.0)]
  solved = run_row(wells)
  expect_solved(solved, [50.0, 0.0, 50.0, 100.0], [500.0, 498.0, 496.0, 494.0])
  expect solved.levels[3] == 494.0
  expect solved.report.history.last() is some(round)
    and round.total_yield.is_near(200.0, 0.01)
    and round.short_wells == 3

  again = run(line([0.0; 4]), solved.levels, solved.states, wells)
  expect again.report.outcome == :converged and again.report.history.size == 1
  expect again.levels == solved.levels and again.report.yields == solved.report.yields
}

test "wells whose rates are too large to add up are cut back too" {
  most = F64.max_value()
  wells = [well(3, most, 494.0), well(3, most, 494.0), well(2, most, 499.0)]
  solved = run_row(wells, Options {
    ..usual,
    budget_tolerance: each(0.0, 1e-5),
    max_change: each(0.5, F64.infinity()),
  })

  expect_solved(solved, [100.0, 100.0, 0.0], [500.0, 498.0, 496.0, 494.0])
}

test "a well that starts stopped or cut back pumps again when the water returns" {
  start = each(480.0, 490.0)
  solved =
    run(line([0.0; 4]), [500.0, start, start, start], first_fixed(4), [well(3, 250.0, 490.0)])
  expect_solved(solved, [250.0], [500.0, 497.5, 495.0, 492.5])
}

// Three cells lie on bedrock at 490, and a fourth is joined to none and stays dry.
fn run_shallows(wells: [Well], source: F64) -> Run {
  terrain = Terrain {
    bedrock: [490.0; 4],
    network: line([0.0, 0.0, source, 0.0], [10.0, 10.0, 0.0]),
    rewet_depth: 0.5,
  }

  with Ground = take terrain {
    run_ground(
      [500.0, 500.0, 500.0, 520.0],
      [:fixed, :wet, :wet, :dry],
      wells,
      usual,
      each(Preconditioning.all),
    )
  }
}

test "a well that would dry its cell is cut back, and no cell dries on the way" {
  solved = run_shallows([well(2, each(1e3, 1e6), 492.0), well(3, 50.0, 505.0)], 0.0)
  expect_solved(solved, [322.97, 0.0], [500.0, 496.77, 492.0, 520.0])
  expect solved.levels[2] == 492.0 and solved.report.history.all(round => round.flips == 0)
  expect run_shallows([], -1e3).report.outcome == :failed(:flipping)
}

test "it finds the levels that balancing one cell at a time does" (trial: Trial) {
  size = trial.width * trial.height
  var rng = random.stream(trial.seed, 5)
  var network = hills(trial.width, trial.height, trial.seed).network
  for edit source in network.sources { source = 2.0 * rng.normal() }
  network.rivers.push(River { cell: size - 1, stage: 9.0, conductance: 2.0 })
  wells = draw_wells(edit rng, 1, size, 2.0)
  levels = List.filled_by(size, i => if i == 0 { 10.0 } else { F64(rng.below(15)) })
  solved = run(network, levels, first_fixed(size), wells, draw_options(edit rng))
  expect solved.report.outcome == :converged
  expect are_near(solved.levels, network.levels_with_wells(levels, first_fixed(size), wells), 1e-4)
}

test "wells are found even if a step has only a few iterations" {
  options = Options { ..usual, max_iterations: each(1, 2, 3) }
  solved = run_row([well(1, 100.0, 490.0), well(3, each(100.0, 1e6), 498.0)], options)
  expect_solved(solved, [100.0, 33.33], [500.0, 498.667, 498.333, 498.0])
}

test "wells that ask for nothing change nothing" (trial: Trial) {
  size = trial.width * trial.height
  var rng = random.stream(trial.seed, 5)
  idle = draw_wells(edit rng, 1, size, 2.0).map(drawn => Well { ..drawn, rate: 0.0 })
  terrain = farmland(trial.width, trial.height, trial.seed)
  (levels, states) = (List.filled(size, 10.0), first_fixed(size))
  solved = with Ground = copy terrain { run_ground(levels, states, idle, usual, :by_diagonal) }
  plain = with Ground = copy terrain { run_ground(levels, states, none, usual, :by_diagonal) }
  expect solved.levels == plain.levels and solved.report.outcome == plain.report.outcome
  expect solved.report.history == plain.report.history
}

test "damped steps get past a lowest level that the answer is only just beyond" {
  options = Options { ..usual, max_damping: 0.1 }
  risen = run(
    line([0.0; 4]),
    [500.0, 480.0, 480.0, 480.0],
    first_fixed(4),
    [well(3, 250.0, 492.4999)],
    options,
  )
  expect_solved(risen, [250.0], [500.0, 497.5, 495.0, 492.5])
}

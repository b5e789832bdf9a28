// Unconfined ground, whose conductances change with its levels, and whose cells dry and rewet.

import random
import ../solver/model { CellState, Preconditioning }
import ../solver/networks { are_near, first_fixed, line }
import ../solver/options { Options }
import ../solver/report { Report }
import ../solver/strips { Strip }
import ../solver/terrains { Ground, Terrain, hills }
import ./runs { Trial, run_ground, run_strip, run_with, tight }

test "rain on an unconfined strip makes Dupuit's mound" {
  strip = Strip { bedrock: [0.0; 20], sources: [0.5; 20] }
  solved = run_strip(strip, [10.0] + List.filled(19, each(0.1, 10.0, 500.0)), first_fixed(20))
  expect solved.report.outcome == :converged
  expect are_near(
    solved.levels,
    List.filled_by(20, i => (100.0 + 0.5 * F64(i * (39 - i))).sqrt()),
    1e-7,
  )
}

test "damping settles a level that would swing for thousands of steps" {
  // Undamped, each step takes the level from h to about 100 / h.
  solved =
    run_strip(Strip { bedrock: [0.0; 2], sources: [0.0, 50.0] }, [0.001, 1.0], first_fixed(2))
  expect solved.levels[1].is_near(10.0, 1e-6) and solved.report.history.size < 40
}

test "a shelf above the water dries out, and its well stops" {
  strip = Strip { bedrock: [0.0, 0.0, 12.0], sources: [0.0, -18.0, -1.0] }
  solved = run_strip(strip, [10.0, 15.0, 15.0], first_fixed(3))
  expect solved.states == [:fixed, :wet, :dry] and solved.levels[1].is_near(8.0, 1e-8)
  expect solved.report.history.last()?.dry_cells == 1
  expect solved.report.history.sum(round => round.flips) == 1
}

test "a wetting front isn't taken for a solution while it's still moving" {
  // The water is level, so every round balances exactly.
  start = List.filled_by(60, i => if i == 0 { CellState.fixed } else { CellState.dry })
  solved = run_strip(
    Strip { bedrock: [0.0; 60], sources: [0.0; 60] },
    [10.0] + List.filled(59, 0.0),
    start,
  )
  expect solved.states == first_fixed(60) and solved.levels == List.filled(60, 10.0)
}

test "a mound that max_change builds slowly isn't taken for a stall" {
  options = Options { ..tight, max_change: 0.05, max_rounds: 400 }
  solved = run_strip(
    Strip { bedrock: [0.0; 2], sources: [0.0, 50.0] },
    [0.01, 0.01],
    first_fixed(2),
    options,
  )
  expect solved.report.outcome == :converged
}

test "a well that dries its cell each time it's rewetted is named" {
  strip = Strip { bedrock: [0.0, 0.0, 8.0, 20.0], sources: [0.0, 0.0, -15.0, 0.0] }
  report = run_strip(strip, [10.0; 4], first_fixed(4)).report
  expect report.outcome == :failed(:flipping) and report.history.size < 30

  // The last cell dried just once.
  flips = report.history.sum(round => round.flips) - 1
  expect report.flipping_cells.map(entry => (entry.cell, entry.flips)) == [(2, flips)]
}

test "a well that dries its cell at the pace of max_change is still a stall" {
  strip = Strip { bedrock: [0.0, 0.0, 8.0], sources: [0.0, 0.0, -100.0] }
  options = Options { ..tight, max_change: 0.0625, max_rounds: 1000 }
  expect run_strip(strip, [10.0; 3], first_fixed(3), options).report.outcome == :failed(:flipping)
}

test "a cell is named from its flip_limit on, even if it settles" {
  flips = each(0..7)
  var updates = 0
  report = run_with(
    [0.0],
    [:wet],
    tight,
    (edit cells) => {
      if updates < flips {
        cells[0].state = if cells[0].state is :wet { :dry } else { :wet }
      }

      updates += 1
      true
    },
    (_, edit _outflows) => true,
  ).report
  expect report.outcome == :converged
  expect report.flipping_cells.size == Int(flips >= 4)
  expect report.history.sum(round => round.repeated_flips) == max(flips - 3, 0)
}

// With no sources, the fixed cell floods all the low ground that it can reach, and no hill.
fn solve_lake(trial: Trial, options: Options) -> Report {
  terrain = hills(trial.width, trial.height, trial.seed)
  (levels, states) = trial.start()
  solved = with Ground = copy terrain {
    run_ground(levels, states, none, options, trial.preconditioning)
  }

  if solved.report.outcome is :converged {
    for cell in terrain.network.reach(0, i => terrain.bedrock[i] < 10.0) {
      expect solved.states[cell] is not :dry and solved.levels[cell].is_near(10.0, 1e-3)
    }

    for cell, bedrock in terrain.bedrock { expect bedrock < 10.0 or solved.states[cell] is :dry }
  }

  solved.report
}

test "a lake fills from any start, however its steps are damped" (trial: Trial) {
  loose = Options {
    ..trial.options(),
    cell_tolerance: 1e-6,
    budget_floor: 1e-6,
    max_rounds: Int.max_value(),
    patience: 200,
  }

  exact = Options { ..loose, reduction: 1e-12, max_iterations: Int.max_value(), patience: 8 }
  expect solve_lake(trial, exact).outcome == :converged

  // A loosely solved step can dry a cell that an exact one wouldn't, as the next test shows.
  for options in [tight, loose] {
    expect solve_lake(trial, options).outcome is :converged | :failed(:flipping)
  }
}

test "a sill that loose steps keep drying is named, and a finer reduction settles it" {
  trial = Trial { width: 4, height: 5, seed: 11511, preconditioning: :by_model }
  report = solve_lake(trial, tight)
  expect report.outcome == :failed(:flipping)
  expect report.flipping_cells.map(named => named.cell) == [6]
  expect solve_lake(trial, Options { ..tight, reduction: 1e-3 }).outcome == :converged
}

test "the default options fill a hundred lakes" {
  trial = Trial {
    width: 5,
    height: 4,
    seed: u32(each(0..50)),
    preconditioning: each(Preconditioning.all),
  }

  expect solve_lake(trial, tight).outcome == :converged
}

test "it finds the levels that a terrain's wells and rain were worked out from" (trial: Trial) {
  size = trial.width * trial.height
  var terrain = Terrain {
    ..hills(trial.width, trial.height, trial.seed),
    bedrock: List.filled(size, 0.0),
  }

  var rng = random.stream(trial.seed, 4)
  wanted = List.filled_by(size, _ => 10.0 + rng.float())
  terrain.hold_at(wanted)

  options = Options { ..tight, reduction: min(trial.options().reduction, tight.reduction) }
  with Ground = take terrain {
    solved = run_ground(
      List.filled(size, wanted[0]),
      first_fixed(size),
      none,
      options,
      trial.preconditioning,
    )
    expect solved.report.outcome == :converged and are_near(solved.levels, wanted, 1e-6)
  }
}

// Rain keeps a film of water of `depth` on a shelf, and spills from it to a lake `drop` below.
fn expect_film(drop: F64, depth: F64, first_depth: F64) {
  bedrock = 10.0 + drop
  var terrain = Terrain { bedrock: [0.0, bedrock], network: line([0.0; 2], [1.0]) }
  terrain.hold_at([10.0, bedrock + depth])
  solved = with Ground = take terrain {
    run_ground([10.0, bedrock + first_depth], first_fixed(2), none, tight, :by_diagonal)
  }

  expect solved.report.outcome == :converged and solved.states == first_fixed(2)
  expect solved.levels[1].is_near(bedrock + depth, 1e-6)
}

test "a start that's a centimeter out doesn't swing until the shelf dries" {
  expect_film(drop: 10.0, depth: 1.0, first_depth: 1.01)
}

test "a start near a film's level settles there, however far it spills" (drop: u8, offset: i8) {
  // The first step is a whole one, and from this near it takes at most half of the film.
  depth = each(0.05, 1.0)
  error = F64(offset) / 256.0 * depth / (2.0 + F64(drop) / depth)
  expect_film(F64(drop), depth, depth + error)
}

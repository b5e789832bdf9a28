import random
import ./solver/model { Preconditioning }
import ./solver/networks { Link, Network, River, are_near, first_fixed, line, tangle }
import ./solver/strips { Strip }
import ./solver/terrains { Ground, Terrain, hills }
import ./solver/transcripts { Run }
import ./tests/runs {
  Trial, run_audited, run_from_zero, run_ground, run_plain, run_strip, run_with, tight, usual,
}

data Start { level: i8, is_fixed: Bool }
type Starts = List<Start> where 1 <= it.size <= 25

test "it finds the levels that elimination does" (starts: Starts, seed: u32) {
  network = tangle(starts.size, seed)
  levels = starts.map(start => F64(start.level) / 3.0)
  states = starts.map(start => if start.is_fixed { CellState.fixed } else { CellState.wet })
  solved = run_plain(network, levels, states)
  expect solved.report.outcome == :converged
  expect are_near(solved.levels, network.exact_levels(levels, states), 1e-6)
}

test "the history runs from the starting levels to the final check" {
  history = run_from_zero(line([0.0, 0.0, -2.0], [1.0])).report.history
  expect history.map(round => round.balance.worst_imbalance) == [2.0, 0.0]
  expect history.map(round => round.balance.budget.from_fixed) == [0.0, 2.0]
  expect history.map(round => (round.step.iterations, round.step.largest_change))
    == [(2, -4.0), (0, 0.0)]
}

test "a fixed level keeps its very bits" {
  level = each(-0.0, 5e-324, 0.1, -430.5)
  expect run_plain(line([1.0; 3], [1.0]), [level, 0.0, 0.0], first_fixed(3)).report.outcome
    == :converged
}

test "a river can stand in for a fixed cell" {
  network = Network {
    ..line([0.0, 3.0], [1.0]),
    rivers: [River { cell: 0, stage: 500.0, conductance: 2.0 }],
  }

  expect are_near(run_plain(network, [0.0, 0.0], [:wet, :wet]).levels, [501.5, 504.5], 1e-8)
}

test "an empty grid balances" {
  expect run_from_zero(Network { sources: [], links: [] }).report.outcome == :converged
}

test "with one round it only checks, and reports the worst cells" {
  report = run_from_zero(line([9.0, 1.0, -3.0, 2.0], [1.0]), Options {
    ..tight,
    max_rounds: 1,
    worst_count: 2,
  }).report

  expect report.outcome == :failed(:out_of_rounds) and report.history.size == 1
  expect report.worst_cells.map(entry => (entry.cell, entry.imbalance)) == [(2, -3.0), (3, 2.0)]
}

test "the last round that's allowed can still succeed" {
  network = tangle(40, 1)
  rounds = run_from_zero(network).report.history.size
  expect run_from_zero(network, Options { ..tight, max_rounds: rounds }).report.outcome
    == :converged
  expect run_from_zero(network, Options { ..tight, max_rounds: rounds - 1 }).report.outcome
    == :failed(:out_of_rounds)
}

test "the model can stop the solve at any call" {
  network = tangle(30, 1)
  update_limit = each(0..3)
  var updates = 0
  stopped = run_with(
    [0.0; 30],
    first_fixed(30),
    tight,
    (edit cells) => {
      updates += 1
      updates <= update_limit and network.update(edit cells)
    },
    (proposed, edit outflows) => network.apply(proposed, edit outflows),
  )
  expect stopped.report.outcome == :failed(:stopped) and stopped.report.history.size == update_limit

  apply_limit = each(0..15)
  var applies = 0
  interrupted = run_with(
    [0.0; 30],
    first_fixed(30),
    tight,
    (edit cells) => network.update(edit cells),
    (proposed, edit outflows) => {
      applies += 1
      applies <= apply_limit and network.apply(proposed, edit outflows)
    },
  )
  expect interrupted.report.outcome == :failed(:stopped) and applies == apply_limit + 1
}

test "bad arguments are reported" {
  network = line([0.0; 2], [1.0])
  expect run_plain(network, [0.0, 0.0], [:wet]).report.outcome == :failed(:wrong_size)
  expect run_plain(network, [0.0, F64.nan()], first_fixed(2)).report.outcome
    == :failed(:bad_level(1))
  expect run_from_zero(network, Options.new(-1.0)).report.outcome
    == :failed(:bad_option("cell_tolerance"))
}

test "rain on an unconfined strip makes Dupuit's mound" {
  strip = Strip { bedrock: [0.0; 20], sources: [0.5; 20] }
  solved = run_strip(strip, [10.0] + List.filled(19, each(0.1, 10.0, 500.0)), first_fixed(20))
  expect solved.report.outcome == :converged
  expect are_near(
    solved.levels,
    List.filled_by(20, i => (100.0 + 0.5 * F64(i * (39 - i))).sqrt()),
    1e-7,
  )
}

test "damping settles a level that would swing for thousands of steps" {
  // Undamped, each step takes the level from h to about 100 / h.
  solved =
    run_strip(Strip { bedrock: [0.0; 2], sources: [0.0, 50.0] }, [0.001, 1.0], first_fixed(2))
  expect solved.levels[1].is_near(10.0, 1e-6) and solved.report.history.size < 40
}

test "no step moves a level further than max_change" {
  solved = run_from_zero(line([0.0, 10.0], [1.0]), Options { ..tight, max_change: 0.25 })
  expect solved.report.outcome == :converged
  left = solved.report.history.map(round => round.balance.worst_imbalance)
  expect are_near(left, List.filled_by(41, i => 10.0 - 0.25 * F64(i)), 1e-9)
}

test "a shelf above the water dries out, and its well stops" {
  strip = Strip { bedrock: [0.0, 0.0, 12.0], sources: [0.0, -18.0, -1.0] }
  solved = run_strip(strip, [10.0, 15.0, 15.0], first_fixed(3))
  expect solved.states == [:fixed, :wet, :dry] and solved.levels[1].is_near(8.0, 1e-8)
  expect solved.report.history.last()?.dry_cells == 1
  expect solved.report.history.sum(round => round.flips) == 1
}

test "a wetting front isn't taken for a solution while it's still moving" {
  // The water is level, so every round balances exactly.
  start = List.filled_by(60, i => if i == 0 { CellState.fixed } else { CellState.dry })
  solved = run_strip(
    Strip { bedrock: [0.0; 60], sources: [0.0; 60] },
    [10.0] + List.filled(59, 0.0),
    start,
  )
  expect solved.states == first_fixed(60) and solved.levels == List.filled(60, 10.0)
}

test "a mound that max_change builds slowly isn't taken for a stall" {
  options = Options { ..tight, max_change: 0.05, max_rounds: 400 }
  solved = run_strip(
    Strip { bedrock: [0.0; 2], sources: [0.0, 50.0] },
    [0.01, 0.01],
    first_fixed(2),
    options,
  )
  expect solved.report.outcome == :converged
}

test "a well's cone that spreads a few cells in each round isn't taken for a stall" {
  network = line(List.filled(99, 0.0) + [-10.0], [1.0])
  options = Options { ..usual, max_iterations: 10, max_rounds: 2000 }
  expect run_from_zero(network, options).report.outcome == :converged
}

test "a well that dries its cell each time it's rewetted is named" {
  strip = Strip { bedrock: [0.0, 0.0, 8.0, 20.0], sources: [0.0, 0.0, -15.0, 0.0] }
  report = run_strip(strip, [10.0; 4], first_fixed(4)).report
  expect report.outcome == :failed(:flipping) and report.history.size < 30

  // The last cell dried just once.
  flips = report.history.sum(round => round.flips) - 1
  expect report.flipping_cells.map(entry => (entry.cell, entry.flips)) == [(2, flips)]
}

test "a well that dries its cell at the pace of max_change is still a stall" {
  strip = Strip { bedrock: [0.0, 0.0, 8.0], sources: [0.0, 0.0, -100.0] }
  options = Options { ..tight, max_change: 0.0625, max_rounds: 1000 }
  expect run_strip(strip, [10.0; 3], first_fixed(3), options).report.outcome == :failed(:flipping)
}

test "a cell is named from its flip_limit on, even if it settles" {
  flips = each(0..7)
  var updates = 0
  report = run_with(
    [0.0],
    [:wet],
    tight,
    (edit cells) => {
      if updates < flips {
        cells[0].state = if cells[0].state is :wet { :dry } else { :wet }
      }

      updates += 1
      true
    },
    (_, edit _outflows) => true,
  ).report
  expect report.outcome == :converged
  expect report.flipping_cells.size == Int(flips >= 4)
  expect report.history.sum(round => round.repeated_flips) == max(flips - 3, 0)
}

test "a tolerance that rounding can't meet is a stall" {
  report = run_from_zero(tangle(30, each(1..6)), Options {
    ..Options.new(0.0),
    budget_tolerance: 0.0,
  }).report

  expect report.outcome == :failed(:stalled) and report.history.size < 50
}

test "a dry cell that the model hasn't shut off is named" {
  report = run_plain(line([0.0, 1.0, 0.0], [1.0]), [0.0; 3], [:fixed, :wet, :dry]).report
  expect report.outcome == :failed(:flow_in_dry_cell(2)) and report.worst_cells[0].cell == 2
}

test "a reduction that's finer than rounding still solves" {
  options = Options { ..tight, reduction: 1e-300 }
  network = tangle(12, each(0..10))
  expect run_from_zero(network, options).report.outcome == :converged

  // No tolerance ends these iterations.
  exact = Options { ..options, cell_tolerance: 0.0 }
  expect run_from_zero(network, exact).report.outcome == :failed(:stalled)
}

test "a fine reduction is followed while the tolerances need it" {
  history = run_from_zero(tangle(100, 1), Options { ..tight, reduction: 1e-6 }).report.history
  expect history.size == 3
    and history[0].step.reduction <= 1e-6
    and history[1].step.reduction > 1e-6
}

test "balanced cells aren't a success if the model loses water" {
  network = line([0.0, 1.0, 2.0], [1.0])
  report = run_with(
    [0.0; 3],
    first_fixed(3),
    tight,
    (edit cells) => network.update(edit cells),
    (proposed, edit outflows) => {
      _ = network.apply(proposed, edit outflows)
      outflows[0] = 0.0
      true
    },
  ).report
  expect report.outcome is :failed(:leaking(lost)) and lost.is_near(3.0, 1e-9)
}

test "symmetry that breaks partway through a solve is caught, even in the tightest rock" {
  var network = tangle(30, 1)
  network.sources.append([0.0, 0.0])
  network.links.append([
    Link { from: 29, to: 30, conductance: 1e-9 },
    Link { from: 30, to: 31, conductance: 1e-9 },
  ])

  // Only the fresh check of each round proposes a level for the fixed cell.
  var rounds = 0
  report = run_with(
    [1.0; 32],
    first_fixed(32),
    tight,
    (edit cells) => network.update(edit cells),
    (proposed, edit outflows) => {
      if proposed[0] != 0.0 { rounds += 1 }
      if rounds >= 3 { outflows[31] += 1e-9 * (proposed[31] - proposed[30]) }
      network.apply(proposed, edit outflows)
    },
  ).report
  :failed(:asymmetric(pair)) = report.outcome else panic("{report.outcome}")
  expect [pair.cell, pair.other].sorted() == [30, 31] and report.history.size == 3
}

fn run_preconditioned(precondition: Precondition) -> Run {
  network = line([1.0; 6], [1.0])
  run_audited(
    [0.0; 6],
    first_fixed(6),
    none,
    tight,
    (edit cells) => network.update(edit cells),
    (proposed, edit outflows) => network.apply(proposed, edit outflows),
    :by_model,
    precondition,
  )
}

// The exact inverse of that row's equations, times `factor`.
fn invert_row(imbalances: [F64], edit changes: [F64], factor: F64 = 1.0) -> Bool {
  for i in 0..6 {
    for j in 0..6 { changes[i] += factor * F64(min(i, j)) * imbalances[j] }
  }

  changes[0] = F64.nan()  // The fixed cell's is ignored.
  true
}

test "a perfect preconditioner takes one iteration" {
  solved = run_preconditioned((imbalances, edit changes) => invert_row(imbalances, edit changes))
  expect solved.levels == [0.0, 5.0, 9.0, 12.0, 14.0, 15.0]
  expect solved.report.history.map(round => round.step.iterations) == [1, 0]
}

test "a preconditioner that's negative, zero, not finite or not linear is blamed" {
  factor = each(-1.0, 0.0, F64.nan())
  scaled =
    run_preconditioned((imbalances, edit changes) => invert_row(imbalances, edit changes, factor))
  expect scaled.report.outcome == :failed(:bad_preconditioner)

  constant = run_preconditioned((_, edit changes) => {
    changes.fill(1.0)
    true
  })

  expect constant.report.outcome == :failed(:bad_preconditioner)
}

test "a preconditioner that only sweeps one way is blamed" {
  report = run_preconditioned((imbalances, edit changes) => {
    for i in 1..6 { changes[i] = (imbalances[i] + changes[i - 1]) / 2.0 }
    true
  }).report

  expect report.outcome is :failed(:asymmetric_preconditioner(pair))
    and pair.forward != pair.backward
}

expect run_preconditioned((_, edit _changes) => false).report.outcome == :failed(:stopped)

test "a model that forgets to give its conductances is told so" {
  network = line([0.0; 2], [1.0])
  report = run_with(
    [1.0, 0.0],
    first_fixed(2),
    tight,
    (edit _cells) => true,
    (proposed, edit outflows) => network.apply(proposed, edit outflows),
  ).report
  expect report.outcome == :failed(:missing_conductance(1))
}

// With no sources, the fixed cell floods all the low ground that it can reach, and no hill.
fn solve_lake(trial: Trial, options: Options) -> Report {
  terrain = hills(trial.width, trial.height, trial.seed)
  (levels, states) = trial.start()
  solved = with Ground = copy terrain {
    run_ground(levels, states, none, options, trial.preconditioning)
  }

  if solved.report.outcome is :converged {
    for cell in terrain.network.reach(0, i => terrain.bedrock[i] < 10.0) {
      expect solved.states[cell] is not :dry and solved.levels[cell].is_near(10.0, 1e-3)
    }

    for cell, bedrock in terrain.bedrock { expect bedrock < 10.0 or solved.states[cell] is :dry }
  }

  solved.report
}

test "a lake fills from any start, however its steps are damped" (trial: Trial) {
  loose = Options {
    ..trial.options(),
    cell_tolerance: 1e-6,
    budget_floor: 1e-6,
    max_rounds: Int.max_value(),
    patience: 200,
  }

  exact = Options { ..loose, reduction: 1e-12, max_iterations: Int.max_value(), patience: 8 }
  expect solve_lake(trial, exact).outcome == :converged

  // A loosely solved step can dry a cell that an exact one wouldn't, as the next test shows.
  for options in [tight, loose] {
    expect solve_lake(trial, options).outcome is :converged | :failed(:flipping)
  }
}

test "a sill that loose steps keep drying is named, and a finer reduction settles it" {
  trial = Trial { width: 4, height: 5, seed: 11511, preconditioning: :by_model }
  report = solve_lake(trial, tight)
  expect report.outcome == :failed(:flipping)
  expect report.flipping_cells.map(named => named.cell) == [6]
  expect solve_lake(trial, Options { ..tight, reduction: 1e-3 }).outcome == :converged
}

test "the default options fill a hundred lakes" {
  trial = Trial {
    width: 5,
    height: 4,
    seed: u32(each(0..50)),
    preconditioning: each(Preconditioning.all),
  }

  expect solve_lake(trial, tight).outcome == :converged
}

test "it finds the levels that a terrain's wells and rain were worked out from" (trial: Trial) {
  size = trial.width * trial.height
  var terrain = Terrain {
    ..hills(trial.width, trial.height, trial.seed),
    bedrock: List.filled(size, 0.0),
  }

  var rng = random.stream(trial.seed, 4)
  wanted = List.filled_by(size, _ => 10.0 + rng.float())
  terrain.hold_at(wanted)

  options = Options { ..tight, reduction: min(trial.options().reduction, tight.reduction) }
  with Ground = take terrain {
    solved = run_ground(
      List.filled(size, wanted[0]),
      first_fixed(size),
      none,
      options,
      trial.preconditioning,
    )
    expect solved.report.outcome == :converged and are_near(solved.levels, wanted, 1e-6)
  }
}

// Rain keeps a film of water of `depth` on a shelf, and spills from it to a lake `drop` below.
fn expect_film(drop: F64, depth: F64, first_depth: F64) {
  bedrock = 10.0 + drop
  var terrain = Terrain { bedrock: [0.0, bedrock], network: line([0.0; 2], [1.0]) }
  terrain.hold_at([10.0, bedrock + depth])
  solved = with Ground = take terrain {
    run_ground([10.0, bedrock + first_depth], first_fixed(2), none, tight, :by_diagonal)
  }

  expect solved.report.outcome == :converged and solved.states == first_fixed(2)
  expect solved.levels[1].is_near(bedrock + depth, 1e-6)
}

test "a start that's a centimeter out doesn't swing until the shelf dries" {
  expect_film(drop: 10.0, depth: 1.0, first_depth: 1.01)
}

test "a start near a film's level settles there, however far it spills" (drop: u8, offset: i8) {
  // The first step is a whole one, and from this near it takes at most half of the film.
  depth = each(0.05, 1.0)
  error = F64(offset) / 256.0 * depth / (2.0 + F64(drop) / depth)
  expect_film(F64(drop), depth, depth + error)
}

type Mishap = update_stops | apply_stops | precondition_stops | bad_source | bad_flow

test "a mishap at any call leaves a report of the rounds that were checked" {
  (mishap, at_call) = (each(Mishap.all), each(1..=20))
  trial = Trial { width: 4, height: 5, seed: 11511, preconditioning: :by_model }
  (levels, states) = trial.start()
  var updates = 0, applies = 0, preconditions = 0
  solved = with Ground = hills(trial.width, trial.height, trial.seed) {
    run_audited(
      levels,
      states,
      none,
      Options { ..tight, flip_limit: 2, patience: 10 },  // So it lasts at least 20 rounds.
      (edit cells) => {
        updates += 1
        _ = Ground.update(edit cells)
        if updates == at_call and mishap is :bad_source { cells[5].source = F64.nan() }
        not (updates == at_call and mishap is :update_stops)
      },
      (proposed, edit outflows) => {
        applies += 1
        _ = Ground.apply(proposed, edit outflows)
        if applies == at_call and mishap is :bad_flow { outflows[5] = F64.nan() }
        not (applies == at_call and mishap is :apply_stops)
      },
      :by_model,
      (imbalances, edit changes) => {
        preconditions += 1
        _ = Ground.precondition(imbalances, edit changes)
        not (preconditions == at_call and mishap is :precondition_stops)
      },
    )
  }

  expect solved.report.outcome == :failed(match mishap {
    :update_stops | :apply_stops | :precondition_stops => :stopped
    :bad_source => :bad_cell(5)
    :bad_flow => :bad_flow(5)
  })
}

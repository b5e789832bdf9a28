import random
import ./solver/balance { Budget }
import ./solver/model { Cell, Preconditioning }
import ./solver/networks { Link, Network, River, are_near, first_fixed, grid, line, tangle }
import ./solver/strips { Strip }
import ./solver/terrains { Ground, Terrain, farmland, hills }
import ./solver/transcripts { Run }
import ./tests/runs {
  Side, Trial, paced, run_adjusted, run_audited, run_from_zero, run_ground, run_plain, run_strip,
  run_with, tight, usual,
}

data Start { level: i8, is_fixed: Bool }
type Starts = List<Start> where 1 <= it.size <= 25

test "it finds the levels that elimination does" (starts: Starts, seed: u32) {
  network = tangle(starts.size, seed)
  levels = starts.map(start => F64(start.level) / 3.0)
  states = starts.map(start => if start.is_fixed { CellState.fixed } else { CellState.wet })
  solved = run_plain(network, levels, states)
  expect solved.report.outcome == :converged
  expect are_near(solved.levels, network.exact_levels(levels, states), 1e-6)
}

test "the history runs from the starting levels to the final check" {
  history = run_from_zero(line([0.0, 0.0, -2.0], [1.0])).report.history
  expect history.map(round => round.balance.worst_imbalance) == [2.0, 0.0]
  expect history.map(round => round.balance.budget.from_fixed) == [0.0, 2.0]
  expect history.map(round => (round.step.iterations, round.step.largest_change))
    == [(2, -4.0), (0, 0.0)]
}

test "a fixed level keeps its very bits" {
  level = each(-0.0, 5e-324, 0.1, -430.5)
  expect run_plain(line([1.0; 3], [1.0]), [level, 0.0, 0.0], first_fixed(3)).report.outcome
    == :converged
}

test "a river can stand in for a fixed cell" {
  network = Network {
    ..line([0.0, 3.0], [1.0]),
    rivers: [River { cell: 0, stage: 500.0, conductance: 2.0 }],
  }

  expect are_near(run_plain(network, [0.0, 0.0], [:wet, :wet]).levels, [501.5, 504.5], 1e-8)
}

test "an empty grid balances" {
  expect run_from_zero(Network { sources: [], links: [] }).report.outcome == :converged
}

test "with one round it only checks, and reports the worst cells" {
  report = run_from_zero(line([9.0, 1.0, -3.0, 2.0], [1.0]), Options {
    ..tight,
    max_rounds: 1,
    worst_count: 2,
  }).report

  expect report.outcome == :failed(:out_of_rounds) and report.history.size == 1
  expect report.worst_cells.map(entry => (entry.cell, entry.imbalance)) == [(2, -3.0), (3, 2.0)]
}

test "the last round that's allowed can still succeed" {
  network = tangle(40, 1)
  rounds = run_from_zero(network).report.history.size
  expect run_from_zero(network, Options { ..tight, max_rounds: rounds }).report.outcome
    == :converged
  expect run_from_zero(network, Options { ..tight, max_rounds: rounds - 1 }).report.outcome
    == :failed(:out_of_rounds)
}

test "the model can stop the solve at any call" {
  network = tangle(30, 1)
  update_limit = each(0..3)
  var updates = 0
  stopped = run_with(
    [0.0; 30],
    first_fixed(30),
    tight,
    (edit cells) => {
      updates += 1
      updates <= update_limit and network.update(edit cells)
    },
    (proposed, edit outflows) => network.apply(proposed, edit outflows),
  )
  expect stopped.report.outcome == :failed(:stopped) and stopped.report.history.size == update_limit

  apply_limit = each(0..15)
  var applies = 0
  interrupted = run_with(
    [0.0; 30],
    first_fixed(30),
    tight,
    (edit cells) => network.update(edit cells),
    (proposed, edit outflows) => {
      applies += 1
      applies <= apply_limit and network.apply(proposed, edit outflows)
    },
  )
  expect interrupted.report.outcome == :failed(:stopped) and applies == apply_limit + 1
}

test "bad arguments are reported" {
  network = line([0.0; 2], [1.0])
  expect run_plain(network, [0.0, 0.0], [:wet]).report.outcome == :failed(:wrong_size)
  expect run_plain(network, [0.0, F64.nan()], first_fixed(2)).report.outcome
    == :failed(:bad_level(1))
  expect run_from_zero(network, Options.new(-1.0)).report.outcome
    == :failed(:bad_option("cell_tolerance"))
}

test "rain on an unconfined strip makes Dupuit's mound" {
  strip = Strip { bedrock: [0.0; 20], sources: [0.5; 20] }
  solved = run_strip(strip, [10.0] + List.filled(19, each(0.1, 10.0, 500.0)), first_fixed(20))
  expect solved.report.outcome == :converged
  expect are_near(
    solved.levels,
    List.filled_by(20, i => (100.0 + 0.5 * F64(i * (39 - i))).sqrt()),
    1e-7,
  )
}

test "damping settles a level that would swing for thousands of steps" {
  // Undamped, each step takes the level from h to about 100 / h.
  solved =
    run_strip(Strip { bedrock: [0.0; 2], sources: [0.0, 50.0] }, [0.001, 1.0], first_fixed(2))
  expect solved.levels[1].is_near(10.0, 1e-6) and solved.report.history.size < 40
}

test "no step moves a level further than max_change" {
  solved = run_from_zero(line([0.0, 10.0], [1.0]), Options { ..tight, max_change: 0.25 })
  expect solved.report.outcome == :converged
  left = solved.report.history.map(round => round.balance.worst_imbalance)
  expect are_near(left, List.filled_by(41, i => 10.0 - 0.25 * F64(i)), 1e-9)
}

test "a shelf above the water dries out, and its well stops" {
  strip = Strip { bedrock: [0.0, 0.0, 12.0], sources: [0.0, -18.0, -1.0] }
  solved = run_strip(strip, [10.0, 15.0, 15.0], first_fixed(3))
  expect solved.states == [:fixed, :wet, :dry] and solved.levels[1].is_near(8.0, 1e-8)
  expect solved.report.history.last()?.dry_cells == 1
  expect solved.report.history.sum(round => round.flips) == 1
}

test "a wetting front isn't taken for a solution while it's still moving" {
  // The water is level, so every round balances exactly.
  start = List.filled_by(60, i => if i == 0 { CellState.fixed } else { CellState.dry })
  solved = run_strip(
    Strip { bedrock: [0.0; 60], sources: [0.0; 60] },
    [10.0] + List.filled(59, 0.0),
    start,
  )
  expect solved.states == first_fixed(60) and solved.levels == List.filled(60, 10.0)
}

test "a mound that max_change builds slowly isn't taken for a stall" {
  options = Options { ..tight, max_change: 0.05, max_rounds: 400 }
  solved = run_strip(
    Strip { bedrock: [0.0; 2], sources: [0.0, 50.0] },
    [0.01, 0.01],
    first_fixed(2),
    options,
  )
  expect solved.report.outcome == :converged
}

test "a well's cone that spreads a few cells in each round isn't taken for a stall" {
  network = line(List.filled(99, 0.0) + [-10.0], [1.0])
  options = Options { ..usual, max_iterations: 10, max_rounds: 2000 }
  expect run_from_zero(network, options).report.outcome == :converged
}

test "a well that dries its cell each time it's rewetted is named" {
  strip = Strip { bedrock: [0.0, 0.0, 8.0, 20.0], sources: [0.0, 0.0, -15.0, 0.0] }
  report = run_strip(strip, [10.0; 4], first_fixed(4)).report
  expect report.outcome == :failed(:flipping) and report.history.size < 30

  // The last cell dried just once.
  flips = report.history.sum(round => round.flips) - 1
  expect report.flipping_cells.map(entry => (entry.cell, entry.flips)) == [(2, flips)]
}

test "a well that dries its cell at the pace of max_change is still a stall" {
  strip = Strip { bedrock: [0.0, 0.0, 8.0], sources: [0.0, 0.0, -100.0] }
  options = Options { ..tight, max_change: 0.0625, max_rounds: 1000 }
  expect run_strip(strip, [10.0; 3], first_fixed(3), options).report.outcome == :failed(:flipping)
}

test "a cell is named from its flip_limit on, even if it settles" {
  flips = each(0..7)
  var updates = 0
  report = run_with(
    [0.0],
    [:wet],
    tight,
    (edit cells) => {
      if updates < flips {
        cells[0].state = if cells[0].state is :wet { :dry } else { :wet }
      }

      updates += 1
      true
    },
    (_, edit _outflows) => true,
  ).report
  expect report.outcome == :converged
  expect report.flipping_cells.size == Int(flips >= 4)
  expect report.history.sum(round => round.repeated_flips) == max(flips - 3, 0)
}

test "a tolerance that rounding can't meet is a stall" {
  report = run_from_zero(tangle(30, each(1..6)), Options {
    ..Options.new(0.0),
    budget_tolerance: 0.0,
  }).report

  expect report.outcome == :failed(:stalled) and report.history.size < 50
}

test "a dry cell that the model hasn't shut off is named" {
  report = run_plain(line([0.0, 1.0, 0.0], [1.0]), [0.0; 3], [:fixed, :wet, :dry]).report
  expect report.outcome == :failed(:flow_in_dry_cell(2)) and report.worst_cells[0].cell == 2
}

test "rain on cells with no neighbors is named, whichever tolerance it breaks" {
  sources = each([0.0, 1.0, -2.0, 1.0], [0.0, 7e-10, 9e-10, 8e-10])
  expect run_from_zero(Network { sources, links: [] }).report.outcome == :failed(:cut_off(2))
}

test "a pond with no sources just levels out" {
  expect are_near(
    run_plain(line([0.0; 2], [1.0]), [1.0, 3.0], [:wet, :wet]).levels,
    [2.0, 2.0],
    1e-9,
  )
}

// The first `size` cells are a closed pond that isn't level yet, whose well takes just its rain.
// One more cell is dry, and has a source of `stray`.
fn run_pond(size: Size, seed: Int, rain: F64, stray: F64, options: Options) -> Run {
  var network = Network {
    ..tangle(size, seed),
    sources: List.filled(size, 0.0) + [stray],
    rivers: [],
  }

  network.sources[0] += rain
  network.sources[size - 1] -= rain
  run_with(
    List.filled_by(size + 1, i => 500.0 + F64(i)),
    List.filled(size, CellState.wet) + [CellState.dry],
    options,
    (edit cells) => network.update(edit cells),
    (proposed, edit outflows) => network.apply_by_rows(proposed, edit outflows),
  )
}

test "a still pond isn't blamed for a well that's left running in a dry cell" {
  expect run_pond(5, 1, rain: 0.0, stray: -5.0, options: usual).report.outcome
    == :failed(:flow_in_dry_cell(5))
}

test "a pond that needs no outlet never changes why a solve fails" (trial: Trial, rain: u8) {
  size = trial.width * trial.height
  options = Options { ..usual, reduction: trial.options().reduction }
  expect run_pond(size, trial.seed, F64(rain), 0.0, options).report.outcome == :converged
  expect run_pond(size, trial.seed, F64(rain), -5.0, options).report.outcome
    == :failed(:flow_in_dry_cell(size))

  exact = Options { ..options, cell_tolerance: 0.0 }
  expect run_pond(size, trial.seed, F64(rain), -5.0, exact).report.outcome
    == :failed(:flow_in_dry_cell(size))

  // The rounding may happen to be 0.
  expect run_pond(size, trial.seed, F64(rain), 0.0, exact).report.outcome is :failed(:stalled)
    | :converged
}

test "a still pond isn't blamed when level_tolerance chases its rounding" (trial: Trial, rain: u8) {
  size = trial.width * trial.height
  options = Options { ..usual, reduction: trial.options().reduction, level_tolerance: 1e-6 }

  expect run_pond(size, trial.seed, F64(rain), 0.0, options).report.outcome == :converged

  // The rounding may happen to be 0.
  exact = Options { ..options, level_tolerance: 1e-300 }
  expect run_pond(size, trial.seed, F64(rain), 0.0, exact).report.outcome is :failed(
    :still_moving(_)
  ) | :converged
}

test "a pond that gains a trickle is still cut off, high above the datum" (trial: Trial) {
  size = trial.width * trial.height
  pond = Network { ..tangle(size, trial.seed), sources: List.filled(size, 1e-8), rivers: [] }
  expect run_plain(pond, List.filled(size, 500.0), List.filled(size, CellState.wet)).report.outcome
    is :failed(:cut_off(_))
}

test "a reduction that's finer than rounding still solves" {
  options = Options { ..tight, reduction: 1e-300 }
  network = tangle(12, each(0..10))
  expect run_from_zero(network, options).report.outcome == :converged

  // No tolerance ends these iterations.
  exact = Options { ..options, cell_tolerance: 0.0 }
  expect run_from_zero(network, exact).report.outcome == :failed(:stalled)
}

test "a closed basin whose well takes just its rain isn't cut off by a fine reduction" {
  sources = [100.0] + List.filled(28, 0.0) + [-100.0]
  basin = Network { ..tangle(30, each(0..10)), sources, rivers: [] }
  options = Options { ..Options.new(1e-7), reduction: 1e-8 }
  expect run_plain(basin, [500.0; 30], [CellState.wet; 30], options).report.outcome == :converged
}

test "a fine reduction is followed while the tolerances need it" {
  history = run_from_zero(tangle(100, 1), Options { ..tight, reduction: 1e-6 }).report.history
  expect history.size == 3
    and history[0].step.reduction <= 1e-6
    and history[1].step.reduction > 1e-6
}

test "balanced cells aren't a success if the model loses water" {
  network = line([0.0, 1.0, 2.0], [1.0])
  report = run_with(
    [0.0; 3],
    first_fixed(3),
    tight,
    (edit cells) => network.update(edit cells),
    (proposed, edit outflows) => {
      _ = network.apply(proposed, edit outflows)
      outflows[0] = 0.0
      true
    },
  ).report
  expect report.outcome is :failed(:leaking(lost)) and lost.is_near(3.0, 1e-9)
}

test "symmetry that breaks partway through a solve is caught, even in the tightest rock" {
  var network = tangle(30, 1)
  network.sources.append([0.0, 0.0])
  network.links.append([
    Link { from: 29, to: 30, conductance: 1e-9 },
    Link { from: 30, to: 31, conductance: 1e-9 },
  ])

  // Only the fresh check of each round proposes a level for the fixed cell.
  var rounds = 0
  report = run_with(
    [1.0; 32],
    first_fixed(32),
    tight,
    (edit cells) => network.update(edit cells),
    (proposed, edit outflows) => {
      if proposed[0] != 0.0 { rounds += 1 }
      if rounds >= 3 { outflows[31] += 1e-9 * (proposed[31] - proposed[30]) }
      network.apply(proposed, edit outflows)
    },
  ).report
  :failed(:asymmetric(pair)) = report.outcome else panic("{report.outcome}")
  expect [pair.cell, pair.other].sorted() == [30, 31] and report.history.size == 3
}

fn run_preconditioned(precondition: Precondition) -> Run {
  network = line([1.0; 6], [1.0])
  run_audited(
    [0.0; 6],
    first_fixed(6),
    none,
    tight,
    (edit cells) => network.update(edit cells),
    (proposed, edit outflows) => network.apply(proposed, edit outflows),
    :by_model,
    precondition,
  )
}

// The exact inverse of that row's equations, times `factor`.
fn invert_row(imbalances: [F64], edit changes: [F64], factor: F64 = 1.0) -> Bool {
  for i in 0..6 {
    for j in 0..6 { changes[i] += factor * F64(min(i, j)) * imbalances[j] }
  }

  changes[0] = F64.nan()  // The fixed cell's is ignored.
  true
}

test "a perfect preconditioner takes one iteration" {
  solved = run_preconditioned((imbalances, edit changes) => invert_row(imbalances, edit changes))
  expect solved.levels == [0.0, 5.0, 9.0, 12.0, 14.0, 15.0]
  expect solved.report.history.map(round => round.step.iterations) == [1, 0]
}

test "a preconditioner that's negative, zero, not finite or not linear is blamed" {
  factor = each(-1.0, 0.0, F64.nan())
  scaled =
    run_preconditioned((imbalances, edit changes) => invert_row(imbalances, edit changes, factor))
  expect scaled.report.outcome == :failed(:bad_preconditioner)

  constant = run_preconditioned((_, edit changes) => {
    changes.fill(1.0)
    true
  })

  expect constant.report.outcome == :failed(:bad_preconditioner)
}

test "a preconditioner that only sweeps one way is blamed" {
  report = run_preconditioned((imbalances, edit changes) => {
    for i in 1..6 { changes[i] = (imbalances[i] + changes[i - 1]) / 2.0 }
    true
  }).report

  expect report.outcome is :failed(:asymmetric_preconditioner(pair))
    and pair.forward != pair.backward
}

expect run_preconditioned((_, edit _changes) => false).report.outcome == :failed(:stopped)

test "a model that forgets to give its conductances is told so" {
  network = line([0.0; 2], [1.0])
  report = run_with(
    [1.0, 0.0],
    first_fixed(2),
    tight,
    (edit _cells) => true,
    (proposed, edit outflows) => network.apply(proposed, edit outflows),
  ).report
  expect report.outcome == :failed(:missing_conductance(1))
}

// Rain falls on a closed basin, whose only outlet is a spring in its first cell.
fn run_basin(spring_level: F64, options: Options, size: Size = 5) -> Run {
  network = line(List.filled(size, 1.0), [1.0])
  run_with(
    List.filled(size, 0.0),
    List.filled(size, CellState.wet),
    options,
    (edit cells) => {
      var rivers = List<River>()
      if cells[0].level > spring_level {
        rivers.push(River { cell: 0, stage: spring_level, conductance: 1.0 })
      }

      Network { ..network, rivers }.update(edit cells)
    },
    (proposed, edit outflows) => network.apply(proposed, edit outflows),
  )
}

test "with max_change, a closed basin fills until its spring runs" {
  spring_level = each(10.0, 1e6)
  max_change = each(2.0, F64.infinity())
  solved = run_basin(spring_level, Options { ..tight, max_change })
  if spring_level == 10.0 and max_change == 2.0 {
    expect are_near(solved.levels, [15.0, 19.0, 22.0, 24.0, 25.0], 1e-7)
  } else {
    expect solved.report.outcome is :failed(:cut_off(_))
    expect solved.report.history.size == if max_change == 2.0 { tight.max_rounds } else { 1 }
  }
}

test "with max_change, a well that's cut off by a dry ridge empties its pocket" {
  strip = Strip { bedrock: [0.0, 20.0, 0.0, 0.0], sources: [0.0, 0.0, 0.0, -1.0] }
  solved = run_strip(strip, [10.0; 4], first_fixed(4), Options { ..tight, max_change: 3.0 })
  expect solved.states == [:fixed, :dry, :dry, :dry]
}

test "with max_change, a well empties a pocket of just its own cell" {
  strip = Strip { bedrock: [0.0, 20.0, 0.0], sources: [0.0, 0.0, -1.0] }
  solved = run_strip(strip, [10.0; 3], first_fixed(3), Options { ..tight, max_change: 3.0 })
  expect solved.report.outcome == :converged and solved.states == [:fixed, :dry, :dry]
}

type PocketSizes = List<Side> where 1 <= it.size <= 4

test "with max_change, pockets of any size fill and drain" (sizes: PocketSizes) {
  options = Options { ..tight, max_change: 3.0 }
  expect run_basin(10.0, options, sizes[0]).levels[0].is_near(10.0 + F64(sizes[0]), 1e-7)

  // Each pocket lies behind a ridge, and has a well in every cell.
  var strip = Strip { bedrock: [0.0], sources: [0.0] }
  for size in sizes {
    strip.bedrock += [20.0] + List.filled(size, 0.0)
    strip.sources += [0.0] + List.filled(size, -1.0)
  }

  count = strip.bedrock.size
  drained = run_strip(strip, List.filled(count, 10.0), first_fixed(count), options)
  expect drained.states[1..].all(state => state is :dry)
  expect drained.levels.all(level => level >= -options.max_change)
}

test "a lone cell that's within the tolerances stays where it is" {
  network = line([0.0, 9.0, 1e-10], [1.0, 0.0])
  expect run_from_zero(network, Options { ..tight, max_change: 3.0 }).levels == [0.0, 9.0, 0.0]
}

test "a pocket isn't blamed if its spring has begun to run by the last round" {
  options = Options { ..tight, max_change: 3.0 }
  expect run_basin(10.0, Options { ..options, max_rounds: 4 }).report.outcome
    is :failed(:cut_off(_))
  expect run_basin(10.0, Options { ..options, max_rounds: 5 }).report.outcome
    == :failed(:out_of_rounds)
}

test "a pocket isn't blamed if a wetting front has reached it by the last round" {
  strip = Strip { bedrock: [0.0; 5], sources: [0.0, 0.0, 0.0, 0.0, 1.0] }
  options = Options { ..tight, max_change: 1.0, max_rounds: 2 }
  report = run_strip(strip, [10.0; 5], [:fixed, :dry, :dry, :wet, :wet], options).report
  expect report.outcome == :failed(:out_of_rounds)
}

// With no sources, the fixed cell floods all the low ground that it can reach, and no hill.
fn solve_lake(trial: Trial, options: Options) -> Report {
  terrain = hills(trial.width, trial.height, trial.seed)
  (levels, states) = trial.start()
  solved = with Ground = copy terrain {
    run_ground(levels, states, none, options, trial.preconditioning)
  }

  if solved.report.outcome is :converged {
    for cell in terrain.network.reach(0, i => terrain.bedrock[i] < 10.0) {
      expect solved.states[cell] is not :dry and solved.levels[cell].is_near(10.0, 1e-3)
    }

    for cell, bedrock in terrain.bedrock { expect bedrock < 10.0 or solved.states[cell] is :dry }
  }

  solved.report
}

test "a lake fills from any start, however its steps are damped" (trial: Trial) {
  loose = Options {
    ..trial.options(),
    cell_tolerance: 1e-6,
    budget_floor: 1e-6,
    max_rounds: Int.max_value(),
    patience: 200,
  }

  exact = Options { ..loose, reduction: 1e-12, max_iterations: Int.max_value(), patience: 8 }
  expect solve_lake(trial, exact).outcome == :converged

  // A loosely solved step can dry a cell that an exact one wouldn't, as the next test shows.
  for options in [tight, loose] {
    expect solve_lake(trial, options).outcome is :converged | :failed(:flipping)
  }
}

test "a sill that loose steps keep drying is named, and a finer reduction settles it" {
  trial = Trial { width: 4, height: 5, seed: 11511, preconditioning: :by_model }
  report = solve_lake(trial, tight)
  expect report.outcome == :failed(:flipping)
  expect report.flipping_cells.map(named => named.cell) == [6]
  expect solve_lake(trial, Options { ..tight, reduction: 1e-3 }).outcome == :converged
}

test "the default options fill a hundred lakes" {
  trial = Trial {
    width: 5,
    height: 4,
    seed: u32(each(0..50)),
    preconditioning: each(Preconditioning.all),
  }

  expect solve_lake(trial, tight).outcome == :converged
}

// Farmland may have no steady levels, but the model is sound and mustn't be blamed.
fn solve_farmland(trial: Trial, level_tolerance: F64 = 0.0) -> Report {
  var terrain = farmland(trial.width, trial.height, trial.seed)
  (levels, states) = trial.start()
  options = Options { ..trial.options(), level_tolerance }
  solved = with Ground = edit terrain {
    run_ground(levels, states, none, options, trial.preconditioning)
  }

  match solved.report.outcome {
    :converged => {
      again = with Ground = edit terrain {
        run_ground(solved.levels, solved.states, none, options, trial.preconditioning)
      }

      if again.keeps_start(options) {
        expect again.report.outcome == :converged and again.report.history.size == 1
      }
    }
    :failed(:cut_off(cell)) => {
      pockets = terrain.current.pockets()
      expect pockets.any(pocket => pocket.has(cell))

      Budget { added, removed, .. } =
        solved.report.history[solved.report.history.size - 1].balance.budget
      allowance = max(options.budget_floor, options.budget_tolerance * max(added, removed))
      gains = pockets.map(pocket => pocket.sum(i => terrain.current.sources[i]))
      expect gains.sum(gain => gain.abs()) > min(options.cell_tolerance, allowance)
    }
    :failed(:flipping) => { expect not solved.report.flipping_cells.is_empty() }
    :failed(:out_of_rounds) => { expect solved.report.history.size == options.max_rounds }
    :failed(:still_moving(_)) => { expect level_tolerance > 0.0 }
    :failed(problem) => { expect problem == :stalled }
  }

  solved.report
}

test "farmland with any options balances, or fails for a true reason" (trial: Trial) {
  _ = solve_farmland(trial)
}

test "so does farmland with level_tolerance" (trial: Trial) {
  _ = solve_farmland(trial, each(1e-300, 1e-3, 1.0))
}

test "those trials end in every way, with either preconditioner" {
  preconditioning = each(Preconditioning.all)
  reports = List.filled_by(300, seed => solve_farmland(Trial {
    width: 4,
    height: 3,
    seed: u32(seed),
    preconditioning,
  }))

  expect reports.count(report => report.outcome is :converged) > 50
  expect reports.any(
    report => report.outcome is :converged and not report.flipping_cells.is_empty()
  )
  expect reports.any(
    report => report.outcome is :failed(:flipping) and report.flipping_cells.size > 1
  )
  expect reports.any(report => report.outcome is :failed(:cut_off(_)))
  expect reports.any(report => report.outcome is :failed(:stalled))
  expect reports.any(report => report.outcome is :failed(:out_of_rounds))
}

test "it finds the levels that a terrain's wells and rain were worked out from" (trial: Trial) {
  size = trial.width * trial.height
  var terrain = Terrain {
    ..hills(trial.width, trial.height, trial.seed),
    bedrock: List.filled(size, 0.0),
  }

  var rng = random.stream(trial.seed, 4)
  wanted = List.filled_by(size, _ => 10.0 + rng.float())
  terrain.hold_at(wanted)

  options = Options { ..tight, reduction: min(trial.options().reduction, tight.reduction) }
  with Ground = take terrain {
    solved = run_ground(
      List.filled(size, wanted[0]),
      first_fixed(size),
      none,
      options,
      trial.preconditioning,
    )
    expect solved.report.outcome == :converged and are_near(solved.levels, wanted, 1e-6)
  }
}

// Rain keeps a film of water of `depth` on a shelf, and spills from it to a lake `drop` below.
fn expect_film(drop: F64, depth: F64, first_depth: F64) {
  bedrock = 10.0 + drop
  var terrain = Terrain { bedrock: [0.0, bedrock], network: line([0.0; 2], [1.0]) }
  terrain.hold_at([10.0, bedrock + depth])
  solved = with Ground = take terrain {
    run_ground([10.0, bedrock + first_depth], first_fixed(2), none, tight, :by_diagonal)
  }

  expect solved.report.outcome == :converged and solved.states == first_fixed(2)
  expect solved.levels[1].is_near(bedrock + depth, 1e-6)
}

test "a start that's a centimeter out doesn't swing until the shelf dries" {
  expect_film(drop: 10.0, depth: 1.0, first_depth: 1.01)
}

test "a start near a film's level settles there, however far it spills" (drop: u8, offset: i8) {
  // The first step is a whole one, and from this near it takes at most half of the film.
  depth = each(0.05, 1.0)
  error = F64(offset) / 256.0 * depth / (2.0 + F64(drop) / depth)
  expect_film(F64(drop), depth, depth + error)
}

type Mishap = update_stops | apply_stops | precondition_stops | bad_source | bad_flow

test "a mishap at any call leaves a report of the rounds that were checked" {
  (mishap, at_call) = (each(Mishap.all), each(1..=20))
  trial = Trial { width: 4, height: 5, seed: 11511, preconditioning: :by_model }
  (levels, states) = trial.start()
  var updates = 0, applies = 0, preconditions = 0
  solved = with Ground = hills(trial.width, trial.height, trial.seed) {
    run_audited(
      levels,
      states,
      none,
      Options { ..tight, flip_limit: 2, patience: 10 },  // So it lasts at least 20 rounds.
      (edit cells) => {
        updates += 1
        _ = Ground.update(edit cells)
        if updates == at_call and mishap is :bad_source { cells[5].source = F64.nan() }
        not (updates == at_call and mishap is :update_stops)
      },
      (proposed, edit outflows) => {
        applies += 1
        _ = Ground.apply(proposed, edit outflows)
        if applies == at_call and mishap is :bad_flow { outflows[5] = F64.nan() }
        not (applies == at_call and mishap is :apply_stops)
      },
      :by_model,
      (imbalances, edit changes) => {
        preconditions += 1
        _ = Ground.precondition(imbalances, edit changes)
        not (preconditions == at_call and mishap is :precondition_stops)
      },
    )
  }

  expect solved.report.outcome == :failed(match mishap {
    :update_stops | :apply_stops | :precondition_stops => :stopped
    :bad_source => :bad_cell(5)
    :bad_flow => :bad_flow(5)
  })
}

// A well draws on a fixed cell. Apart from them lies a pond of two cells, which gains `gain`.
fn run_well_and_pond(gain: F64, options: Options) -> Run {
  network = line([0.0, 0.0, 0.0, -250.0]).beside(line([gain, 0.0]))
  run_plain(network, [500.0, 500.0, 500.0, 500.0, 510.0, 510.0], first_fixed(6), options)
}

test "a pond that's within the tolerances stays where it is, and the rest is solved" {
  options = Options { ..usual, reduction: each(0.1, 1e-8), max_change: each(F64.infinity(), 0.5) }

  solved = run_well_and_pond(each(5e-4, 1e-3, -1e-3), options)
  expect solved.report.outcome == :converged
  expect are_near(solved.levels, [500.0, 497.5, 495.0, 492.5, 510.0, 510.0], 0.005)
}

test "a pond that gains more than the tolerances is cut off" {
  options = Options { ..usual, reduction: each(0.1, 1e-8) }
  expect run_well_and_pond(0.02, options).report.outcome is :failed(:cut_off(4 | 5))
}

test "a lone cell that's within the tolerances isn't blamed or moved for a dry cell's fault" {
  network = Network { sources: [7e-4, each(6e-4, -5.0)], links: [] }
  report = run_with(
    [500.0, 500.0],
    [:wet, :dry],
    Options { ..usual, max_change: each(F64.infinity(), 0.5) },
    (edit cells) => {
      expect cells[0].level == 500.0
      network.update(edit cells)
    },
    (proposed, edit outflows) => network.apply(proposed, edit outflows),
  ).report
  expect report.outcome == :failed(:flow_in_dry_cell(1))
}

// A pond's part in what all the ponds gain or lose is in proportion to its `share`.
data Pond { size: Side, share: i8 }
type Ponds = List<Pond> where 1 <= it.size <= 5

// Solves a sound terrain and some ponds beside it, whose gains add up to `total` without their
// signs. Each pond starts between 12 and 13, and has a well that takes back its rain. Returns the
// terrain's true levels too.
fn run_beside_ponds(trial: Trial, ponds: [Pond], total: F64, options: Options) -> (Run, List<F64>) {
  size = trial.width * trial.height
  var terrain = Terrain {
    ..hills(trial.width, trial.height, trial.seed),
    bedrock: List.filled(size, 0.0),
  }

  var rng = random.stream(trial.seed, 4)
  wanted = List.filled_by(size, _ => 10.0 + rng.float())
  terrain.hold_at(wanted)

  var levels = List.filled(size, wanted[0])
  shares = ponds.sum(pond => F64(pond.share).abs())
  for pond in ponds {
    first = levels.size
    for link in tangle(pond.size, rng.below(1000)).links {
      terrain.network.links.push(Link { ..link, from: first + link.from, to: first + link.to })
    }

    levels += List.filled_by(pond.size, _ => 12.0 + rng.float())
    terrain.bedrock += List.filled(pond.size, 0.0)
    terrain.network.sources += List.filled(pond.size, 0.0)
    terrain.network.sources[first] += 0.01
    terrain.network.sources[levels.size - 1] -= 0.01
    if pond.share != 0 {
      terrain.network.sources[first] += total * F64(pond.share) / shares
    }
  }

  with Ground = take terrain {
    (run_ground(levels, first_fixed(levels.size), none, options, trial.preconditioning), wanted)
  }
}

// Either the cell's tolerance or the budget's may be the tighter, which is 1e-6.
fn pond_options(reduction: F64) -> Options {
  (cell_tolerance, budget_floor) = each((1e-6, 1e-6), (1e-6, 1e-4), (1e-4, 1e-6))
  Options { cell_tolerance, budget_floor, budget_tolerance: 0.0, reduction }
}

test "ponds that together are within the tolerances never fail a solve" (
  trial: Trial,
  ponds: Ponds,
) {
  drawn = trial.options()
  options = Options {
    ..pond_options(min(drawn.reduction, 0.1)),
    max_change: drawn.max_change,
    level_tolerance: each(0.0, 1e-9),
  }

  (solved, wanted) = run_beside_ponds(trial, ponds, 0.999e-6, options)
  expect solved.report.outcome == :converged
  expect are_near(solved.levels[..wanted.size], wanted, 0.01)
  expect solved.levels[wanted.size..].all(level => 11.9 < level < 13.1)
}

test "ponds that together break a tolerance are cut off, whatever their signs" (
  trial: Trial,
  ponds: Ponds,
) {
  // This one makes sure that the first step comes upon a pocket.
  largest = Pond { size: 2, share: 127 }
  (solved, wanted) = run_beside_ponds(trial, ponds + [largest], 1.001e-6, pond_options(1e-300))
  expect solved.report.outcome is :failed(:cut_off(cell)) and cell >= wanted.size
}

test "a pond within the tolerances does no harm if the iterations run out before it's found" {
  var network = line([0.0; 40]).beside(line([0.0; 2]))
  network.sources[39] = -250.0
  network.sources[40] = 9e-4
  options = Options { ..usual, reduction: 1e-8, max_iterations: each(35..50) }
  solved = run_plain(network, [500.0; 42], first_fixed(42), options)
  expect solved.report.outcome == :converged
  expect are_near(solved.levels[39..], [402.5, 500.0, 500.0], 0.05)
}

test "a closed basin with a well is cut off, though the iterations run out before they find it" {
  var basin = grid(10, 10, 100.0)
  basin.sources[0] = -100.0
  options = Options { ..usual, max_iterations: 10 }
  report = run_plain(basin, [500.0; 100], [CellState.wet; 100], options).report
  expect report.outcome == :failed(:cut_off(report.worst_cells[0].cell))
}

test "a closed basin that can't balance is cut off, whatever the options" (trial: Trial) {
  size = trial.width * trial.height
  var basin = Network { ..tangle(size, trial.seed), rivers: [] }
  basin.sources[0] += each(-100.0, 100.0)
  options = Options {
    ..trial.options(),
    budget_tolerance: 1e-5,
    max_rounds: 500,
    max_change: F64.infinity(),
    patience: 3,
  }

  report =
    run_plain(basin, List.filled(size, 500.0), List.filled(size, CellState.wet), options).report
  expect report.outcome is :failed(:cut_off(_))
}

// One or two joined cells start at 500, and each gets rain of 5. For a level of the first,
// `outlet` gives what it loses, and its leakage.
fn run_rainy_pocket(size: Size, options: Options, outlet: fn(F64) -> (F64, F64)) -> Run {
  (levels, states) = (List.filled(size, 500.0), List.filled(size, CellState.wet))
  run_adjusted(line(List.filled(size, 5.0)), levels, states, none, options, (edit cells) => {
    (lost, leakage) = outlet(cells[0].level)
    cells[0].source -= lost
    cells[0].leakage = leakage
  })
}

test "a pocket fills to a spring that's many rounds away" {
  wanted: List<F64> = each([510.10, 510.15], [510.05])
  solved = run_rainy_pocket(wanted.size, paced, level => {
    if level > 510.0 { (100.0 * (level - 510.0), 100.0) } else { (0.0, 0.0) }
  })

  expect solved.report.outcome == :converged and are_near(solved.levels, wanted, 0.005)
}

test "a pocket drains until its evaporation falls off" {
  solved = run_rainy_pocket(2, paced, level => {
    (10.0 * (level - 478.0).clamp(0.0, 2.0), if 478.0 < level < 480.0 { 10.0 } else { 0.0 })
  })

  expect solved.report.outcome == :converged and are_near(solved.levels, [479.0, 479.05], 0.005)
}

test "a pocket that's still filling at max_rounds is cut off" {
  size = each(1, 2)
  solved = run_rainy_pocket(size, Options { ..paced, max_rounds: 50 }, _ => (0.0, 0.0))
  expect solved.report.outcome is :failed(:cut_off(_)) and solved.report.history.size == 50
  expect solved.levels == List.filled(size, 500.0)
}

test "a pocket that swings around its pump's level is given up on early" {
  report = run_rainy_pocket(each(1, 2), Options { ..paced, max_rounds: 100_000 }, level => {
    (if level > 495.2 { 20.0 } else { 0.0 }, 0.0)
  }).report

  expect report.outcome is :failed(:cut_off(_)) and report.history.size <= 100
}

type Distance = Int where 1 <= it <= 40
type Rate = Int where 1 <= it <= 16

// A row of cells that starts at 500. Its last cell gains or loses `rate`, which carries its first
// toward a sill that's `distance` whole steps away.
data Basin { size: Side, is_filling: Bool, rate: Rate, distance: Distance }
type Basins = List<Basin> where 1 <= it.size <= 3

// What happens while a basin is past its sill. A pump takes twice the rate, and so turns it back.
type Sill = spring | pump | nothing

data Pace { is_damped: Bool, is_impatient: Bool, has_fine_steps: Bool }

fn Pace.options(self, max_rounds: Int) -> Options {
  Options {
    ..usual,
    max_rounds,
    max_change: 0.3,
    max_damping: if @is_damped { 0.4 } else { 1.0 },
    patience: if @is_impatient { 3 } else { 8 },
    reduction: if @has_fine_steps { 1e-8 } else { 0.1 },
  }
}

// The first basin's sill is `first_sill`, and the others' are `other_sills`.
fn run_basins(basins: [Basin], first_sill: Sill, other_sills: Sill, options: Options) -> Report {
  var network = Network { sources: [], links: [] }, firsts = List<Size>()
  for basin in basins {
    firsts.push(network.sources.size)
    network =
      network.beside(line(List.filled(basin.size - 1, 0.0) + [basin.sign() * F64(basin.rate)]))
  }

  size = network.sources.size
  (levels, states) = (List.filled(size, 500.0), List.filled(size, CellState.wet))
  run_adjusted(network, levels, states, none, options, (edit cells) => {
    for i, basin in basins {
      edit cell = cells[firsts[i]]
      sill = 500.0 + basin.sign() * F64(basin.distance) * options.max_damping * options.max_change
      if basin.sign() * (cell.level - sill) <= 0.0 { continue }
      match if i == 0 { first_sill } else { other_sills } {
        :spring => {
          (cell.source, cell.leakage) = (cell.source - 100.0 * (cell.level - sill), 100.0)
        }
        :pump => cell.source -= 2.0 * basin.sign() * F64(basin.rate)
        :nothing => {}
      }
    }
  }).report
}

fn Basin.sign(self) -> F64 {
  if @is_filling { 1.0 } else { -1.0 }
}

test "basins reach their springs, however far and whichever way" (basins: Basins, pace: Pace) {
  expect run_basins(basins, :spring, :spring, pace.options(400)).outcome == :converged
}

test "a basin with no outlet goes on until max_rounds, whatever the others do" (
  basins: Basins,
  pace: Pace,
  rounds: Distance,
) {
  options = pace.options(20 + rounds)
  report = run_basins(basins, :nothing, each(Sill.all), options)
  expect report.outcome is :failed(:cut_off(_)) and report.history.size == options.max_rounds
}

test "a basin that swings is given up on soon after it turns back" (basin: Basin, pace: Pace) {
  report = run_basins([basin], :pump, :pump, pace.options(1000))
  expect report.outcome is :failed(:cut_off(_))
  expect basin.distance < report.history.size <= 2 * basin.distance + 20
}

test "a basin that keeps drying and rewetting is given up on" (basin: Basin, pace: Pace) {
  options = pace.options(1000)
  is_put_back = each(true, false)
  bedrock = 500.0 - F64(basin.distance) * options.max_damping * options.max_change

  // Each cell loses in proportion to its conductance, so the basin stays level.
  inner = -2.0 * F64(basin.rate)
  sources =
    List.filled_by(basin.size, i => if 0 < i < basin.size - 1 { inner } else { inner / 2.0 })
  network = line(sources)
  report = run_with(
    List.filled(basin.size, 500.0),
    List.filled(basin.size, CellState.wet),
    options,
    (edit cells) => {
      if cells[0].state is :dry {
        cells.fill(Cell { level: if is_put_back { 500.0 } else { cells[0].level }, state: :wet })
      } else if cells[0].level <= bedrock {
        for edit cell in cells { cell.state = :dry }
        return true
      }

      network.update(edit cells)
    },
    (proposed, edit outflows) => network.apply(proposed, edit outflows),
  ).report
  expect report.outcome is :failed(:cut_off(_) | :flipping)
  expect report.history.size <= 6 * basin.distance + 30
}

test "a pocket goes on filling while a cell elsewhere keeps flipping" {
  strip = Strip { bedrock: [0.0, 0.0, 8.0, 1e6, 0.0], sources: [0.0, 0.0, -100.0, 0.0, 1.0] }
  report = run_strip(strip, [10.0; 5], first_fixed(5), paced).report
  expect report.outcome == :failed(:cut_off(4)) and report.history.size == paced.max_rounds
  expect report.flipping_cells.map(named => named.cell) == [2]
}

test "a closed basin fills even if the iterations always run out before they find it" {
  var basin = grid(6, 6, 100.0)
  basin.sources[35] = 20.0
  spring_level = each(510.0, F64.infinity())
  solved = run_with(
    [500.0; 36],
    [CellState.wet; 36],
    Options { ..paced, max_iterations: 4, max_rounds: 1000 },
    (edit cells) => {
      spring = River { cell: 0, stage: spring_level, conductance: 100.0 }
      Network { ..basin, rivers: [spring].filter(_ => cells[0].level > spring_level) }.update(
        edit cells
      )
    },
    (proposed, edit outflows) => basin.apply(proposed, edit outflows),
  )
  if spring_level.is_finite() {
    expect solved.report.outcome == :converged and solved.levels[0].is_near(510.2, 0.005)
  } else {
    expect solved.report.outcome is :failed(:cut_off(_)) and solved.report.history.size == 1000
  }
}

test "a pocket that no step has found is cut off, if it's draining at full pace at max_rounds" {
  var network = line([0.0; 2]).beside(line([0.0; 20]))
  network.sources[21] = -500.0
  options = Options { ..paced, max_iterations: 5, max_rounds: 50 }
  report = run_plain(network, [500.0; 22], first_fixed(22), options).report
  expect report.outcome is :failed(:cut_off(2..=21)) and report.history.size == 50
}

test "a pond whose gain is mere rounding isn't blamed when max_change uses up the rounds" {
  network = line([0.0, 1e6]).beside(line([0.1, 0.2, -0.3]))
  options = Options { ..paced, cell_tolerance: 0.0, max_rounds: 5 }
  expect run_plain(network, [500.0; 5], first_fixed(5), options).report.outcome
    == :failed(:out_of_rounds)
}

// Whole solves of plain models, and of faulty ones. Those of the other kinds are in tests/.

import ./solver/networks { Link, Network, River, are_near, first_fixed, line, tangle }
import ./solver/terrains { Ground, hills }
import ./solver/transcripts { Run }
import ./tests/runs { Trial, run_audited, run_from_zero, run_plain, run_with, tight, usual }

data Start { level: i8, is_fixed: Bool }
type Starts = List<Start> where 1 <= it.size <= 25

test "it finds the levels that elimination does" (starts: Starts, seed: u32) {
  network = tangle(starts.size, seed)
  levels = starts.map(start => F64(start.level) / 3.0)
  states = starts.map(start => if start.is_fixed { CellState.fixed } else { CellState.wet })
  solved = run_plain(network, levels, states)
  expect solved.report.outcome == :converged
  expect are_near(solved.levels, network.exact_levels(levels, states), 1e-6)
}

test "the history runs from the starting levels to the final check" {
  history = run_from_zero(line([0.0, 0.0, -2.0], [1.0])).report.history
  expect history.map(round => round.balance.worst_imbalance) == [2.0, 0.0]
  expect history.map(round => round.balance.budget.from_fixed) == [0.0, 2.0]
  expect history.map(round => (round.step.iterations, round.step.largest_change))
    == [(2, -4.0), (0, 0.0)]
}

test "a fixed level keeps its very bits" {
  level = each(-0.0, 5e-324, 0.1, -430.5)
  expect run_plain(line([1.0; 3], [1.0]), [level, 0.0, 0.0], first_fixed(3)).report.outcome
    == :converged
}

test "a river can stand in for a fixed cell" {
  network = Network {
    ..line([0.0, 3.0], [1.0]),
    rivers: [River { cell: 0, stage: 500.0, conductance: 2.0 }],
  }

  expect are_near(run_plain(network, [0.0, 0.0], [:wet, :wet]).levels, [501.5, 504.5], 1e-8)
}

test "an empty grid balances" {
  expect run_from_zero(Network { sources: [], links: [] }).report.outcome == :converged
}

test "with one round it only checks, and reports the worst cells" {
  report = run_from_zero(line([9.0, 1.0, -3.0, 2.0], [1.0]), Options {
    ..tight,
    max_rounds: 1,
    worst_count: 2,
  }).report

  expect report.outcome == :failed(:out_of_rounds) and report.history.size == 1
  expect report.worst_cells.map(entry => (entry.cell, entry.imbalance)) == [(2, -3.0), (3, 2.0)]
}

test "the last round that's allowed can still succeed" {
  network = tangle(40, 1)
  rounds = run_from_zero(network).report.history.size
  expect run_from_zero(network, Options { ..tight, max_rounds: rounds }).report.outcome
    == :converged
  expect run_from_zero(network, Options { ..tight, max_rounds: rounds - 1 }).report.outcome
    == :failed(:out_of_rounds)
}

test "the model can stop the solve at any call" {
  network = tangle(30, 1)
  update_limit = each(0..3)
  var updates = 0
  stopped = run_with(
    [0.0; 30],
    first_fixed(30),
    tight,
    (edit cells) => {
      updates += 1
      updates <= update_limit and network.update(edit cells)
    },
    (proposed, edit outflows) => network.apply(proposed, edit outflows),
  )
  expect stopped.report.outcome == :failed(:stopped) and stopped.report.history.size == update_limit

  apply_limit = each(0..15)
  var applies = 0
  interrupted = run_with(
    [0.0; 30],
    first_fixed(30),
    tight,
    (edit cells) => network.update(edit cells),
    (proposed, edit outflows) => {
      applies += 1
      applies <= apply_limit and network.apply(proposed, edit outflows)
    },
  )
  expect interrupted.report.outcome == :failed(:stopped) and applies == apply_limit + 1
}

test "bad arguments are reported" {
  network = line([0.0; 2], [1.0])
  expect run_plain(network, [0.0, 0.0], [:wet]).report.outcome == :failed(:wrong_size)
  expect run_plain(network, [0.0, F64.nan()], first_fixed(2)).report.outcome
    == :failed(:bad_level(1))
  expect run_from_zero(network, Options.new(-1.0)).report.outcome
    == :failed(:bad_option("cell_tolerance"))
}

test "no step moves a level further than max_change" {
  solved = run_from_zero(line([0.0, 10.0], [1.0]), Options { ..tight, max_change: 0.25 })
  expect solved.report.outcome == :converged
  left = solved.report.history.map(round => round.balance.worst_imbalance)
  expect are_near(left, List.filled_by(41, i => 10.0 - 0.25 * F64(i)), 1e-9)
}

test "a well's cone that spreads a few cells in each round isn't taken for a stall" {
  network = line(List.filled(99, 0.0) + [-10.0], [1.0])
  options = Options { ..usual, max_iterations: 10, max_rounds: 2000 }
  expect run_from_zero(network, options).report.outcome == :converged
}

test "a tolerance that rounding can't meet is a stall" {
  report = run_from_zero(tangle(30, each(1..6)), Options {
    ..Options.new(0.0),
    budget_tolerance: 0.0,
  }).report

  expect report.outcome == :failed(:stalled) and report.history.size < 50
}

test "a dry cell that the model hasn't shut off is named" {
  report = run_plain(line([0.0, 1.0, 0.0], [1.0]), [0.0; 3], [:fixed, :wet, :dry]).report
  expect report.outcome == :failed(:flow_in_dry_cell(2)) and report.worst_cells[0].cell == 2
}

test "a reduction that's finer than rounding still solves" {
  options = Options { ..tight, reduction: 1e-300 }
  network = tangle(12, each(0..10))
  expect run_from_zero(network, options).report.outcome == :converged

  // No tolerance ends these iterations.
  exact = Options { ..options, cell_tolerance: 0.0 }
  expect run_from_zero(network, exact).report.outcome == :failed(:stalled)
}

test "a fine reduction is followed while the tolerances need it" {
  history = run_from_zero(tangle(100, 1), Options { ..tight, reduction: 1e-6 }).report.history
  expect history.size == 3
    and history[0].step.reduction <= 1e-6
    and history[1].step.reduction > 1e-6
}

test "balanced cells aren't a success if the model loses water" {
  network = line([0.0, 1.0, 2.0], [1.0])
  report = run_with(
    [0.0; 3],
    first_fixed(3),
    tight,
    (edit cells) => network.update(edit cells),
    (proposed, edit outflows) => {
      _ = network.apply(proposed, edit outflows)
      outflows[0] = 0.0
      true
    },
  ).report
  expect report.outcome is :failed(:leaking(lost)) and lost.is_near(3.0, 1e-9)
}

test "symmetry that breaks partway through a solve is caught, even in the tightest rock" {
  var network = tangle(30, 1)
  network.sources.append([0.0, 0.0])
  network.links.append([
    Link { from: 29, to: 30, conductance: 1e-9 },
    Link { from: 30, to: 31, conductance: 1e-9 },
  ])

  // Only the fresh check of each round proposes a level for the fixed cell.
  var rounds = 0
  report = run_with(
    [1.0; 32],
    first_fixed(32),
    tight,
    (edit cells) => network.update(edit cells),
    (proposed, edit outflows) => {
      if proposed[0] != 0.0 { rounds += 1 }
      if rounds >= 3 { outflows[31] += 1e-9 * (proposed[31] - proposed[30]) }
      network.apply(proposed, edit outflows)
    },
  ).report
  :failed(:asymmetric(pair)) = report.outcome else panic("{report.outcome}")
  expect [pair.cell, pair.other].sorted() == [30, 31] and report.history.size == 3
}

fn run_preconditioned(precondition: Precondition) -> Run {
  network = line([1.0; 6], [1.0])
  run_audited(
    [0.0; 6],
    first_fixed(6),
    none,
    tight,
    (edit cells) => network.update(edit cells),
    (proposed, edit outflows) => network.apply(proposed, edit outflows),
    :by_model,
    precondition,
  )
}

// The exact inverse of that row's equations, times `factor`.
fn invert_row(imbalances: [F64], edit changes: [F64], factor: F64 = 1.0) -> Bool {
  for i in 0..6 {
    for j in 0..6 { changes[i] += factor * F64(min(i, j)) * imbalances[j] }
  }

  changes[0] = F64.nan()  // The fixed cell's is ignored.
  true
}

test "a perfect preconditioner takes one iteration" {
  solved = run_preconditioned((imbalances, edit changes) => invert_row(imbalances, edit changes))
  expect solved.levels == [0.0, 5.0, 9.0, 12.0, 14.0, 15.0]
  expect solved.report.history.map(round => round.step.iterations) == [1, 0]
}

test "a preconditioner that's negative, zero, not finite or not linear is blamed" {
  factor = each(-1.0, 0.0, F64.nan())
  scaled =
    run_preconditioned((imbalances, edit changes) => invert_row(imbalances, edit changes, factor))
  expect scaled.report.outcome == :failed(:bad_preconditioner)

  constant = run_preconditioned((_, edit changes) => {
    changes.fill(1.0)
    true
  })

  expect constant.report.outcome == :failed(:bad_preconditioner)
}

test "a preconditioner that only sweeps one way is blamed" {
  report = run_preconditioned((imbalances, edit changes) => {
    for i in 1..6 { changes[i] = (imbalances[i] + changes[i - 1]) / 2.0 }
    true
  }).report

  expect report.outcome is :failed(:asymmetric_preconditioner(pair))
    and pair.forward != pair.backward
}

expect run_preconditioned((_, edit _changes) => false).report.outcome == :failed(:stopped)

test "a model that forgets to give its conductances is told so" {
  network = line([0.0; 2], [1.0])
  report = run_with(
    [1.0, 0.0],
    first_fixed(2),
    tight,
    (edit _cells) => true,
    (proposed, edit outflows) => network.apply(proposed, edit outflows),
  ).report
  expect report.outcome == :failed(:missing_conductance(1))
}

type Mishap = update_stops | apply_stops | precondition_stops | bad_source | bad_flow

test "a mishap at any call leaves a report of the rounds that were checked" {
  (mishap, at_call) = (each(Mishap.all), each(1..=20))
  trial = Trial { width: 4, height: 5, seed: 11511, preconditioning: :by_model }
  (levels, states) = trial.start()
  var updates = 0, applies = 0, preconditions = 0
  solved = with Ground = hills(trial.width, trial.height, trial.seed) {
    run_audited(
      levels,
      states,
      none,
      Options { ..tight, flip_limit: 2, patience: 10 },  // So it lasts at least 20 rounds.
      (edit cells) => {
        updates += 1
        _ = Ground.update(edit cells)
        if updates == at_call and mishap is :bad_source { cells[5].source = F64.nan() }
        not (updates == at_call and mishap is :update_stops)
      },
      (proposed, edit outflows) => {
        applies += 1
        _ = Ground.apply(proposed, edit outflows)
        if applies == at_call and mishap is :bad_flow { outflows[5] = F64.nan() }
        not (applies == at_call and mishap is :apply_stops)
      },
      :by_model,
      (imbalances, edit changes) => {
        preconditions += 1
        _ = Ground.precondition(imbalances, edit changes)
        not (preconditions == at_call and mishap is :precondition_stops)
      },
    )
  }

  expect solved.report.outcome == :failed(match mishap {
    :update_stops | :apply_stops | :precondition_stops => :stopped
    :bad_source => :bad_cell(5)
    :bad_flow => :bad_flow(5)
  })
}

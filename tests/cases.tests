// Worked examples, of the rules and of the limits that README.md gives.

import ../solver/balance { Budget }
import ../solver/model { CellState }
import ../solver/networks { are_near, first_fixed, line }
import ../solver/options { Options }
import ../solver/problem { Problem }
import ../solver/terrains { Ground, Terrain }
import ../solver/transcripts { Run }
import ./runs {
  clay, expect_solved, paced, run_adjusted, run_by, run_ground, run_plain, run_refused, run_with,
  usual, well,
}

fn expect_named(levels: [F64], states: [CellState], options: Options, problem: Problem) {
  report = run_refused(levels, states, [well(0, 250.0, 490.0)], options)
  expect report.outcome == :failed(problem)
  expect report.history.is_empty() and report.yields.is_empty()
}

test "bad arguments are named in order" {
  no_rounds = Options { ..usual, max_rounds: 0 }
  expect_named([500.0, F64.nan()], [:fixed], no_rounds, :bad_option("max_rounds"))
  expect_named([500.0, F64.nan()], [:fixed], usual, :wrong_size)
  expect_named([500.0, F64.nan()], [:fixed, :wet], usual, :bad_level(1))
  expect_named([500.0, 500.0], [:fixed, :wet], usual, :bad_well(0))
}

test "a source in a fixed cell is left out of the budget" {
  network = line([999.0, -50.0, 0.0])
  solved = run_by(:by_diagonal, network, [500.0, 500.0, 490.0], [:fixed, :wet, :fixed], [], usual)
  expect_solved(solved, [], [500.0, 494.75, 490.0])
  expect solved.report.history.last()?.balance.budget
    == Budget { added: 0.0, removed: 50.0, from_fixed: 50.0 }
}

test "a river gives no more once the water is below its bed" {
  (pumped, level) = each((55.0, 499.5), (250.0, 485.0))
  network = line([0.0, -pumped], [10.0])
  solved = run_adjusted(network, [500.0; 2], first_fixed(2), [], usual, (edit cells) => {
    cells[1].source += 100.0 * (500.0 - max(cells[1].level, 499.0))
    if cells[1].level > 499.0 { cells[1].leakage = 100.0 }
  })

  expect_solved(solved, [], [500.0, level])
}

test "a well is cut back as storage runs down" {
  (network, wells) = (line([0.0; 2]), [well(1, 800.0, 493.5)])
  var start: List<F64> = [500.0, 500.0]
  for (level, amount) in [(496.0, 800.0), (494.0, 800.0), (493.5, 700.0)] {
    solved = run_adjusted(network, start, first_fixed(2), wells, usual, (edit cells) => {
      (cells[1].source, cells[1].leakage) = (100.0 * (start[1] - cells[1].level), 100.0)
    })

    expect_solved(solved, [amount], [500.0, level])
    expect solved.report.yields[0].is_near(amount, 0.005)
    start = solved.levels
  }

  expect start[1] == 493.5
}

fn run_sill(options: Options) -> Run {
  terrain = Terrain {
    bedrock: [480.0, 502.0, 499.0],
    network: line([0.0, 0.0, 5.0], [10.0, 10.0]),
    rewet_depth: 0.5,
  }

  with Ground = take terrain {
    run_ground([500.0, 503.0, 503.0], first_fixed(3), [], options, :by_diagonal)
  }
}

test "a step dries a sill, unless max_change holds it back" {
  expect run_sill(usual).report.outcome == :failed(:cut_off(2))
  expect_solved(run_sill(Options { ..usual, max_change: 1.0 }), [], [500.0, 502.225, 502.828])
}

fn run_three_ponds(options: Options) -> Run {
  network = line([5.0, 0.0]).beside(line([0.5, 0.0])).beside(line([0.05, 0.0]))
  run_adjusted(network, [500.0; 6], [CellState.wet; 6], [], options, (edit cells) => {
    for first in [0, 2, 4] {
      edit cell = cells[first]
      if cell.level > 540.0 {
        (cell.source, cell.leakage) = (cell.source - 100.0 * (cell.level - 540.0), 100.0)
      }
    }
  })
}

test "slow pockets wait for fast ones, and so need more rounds" {
  options = Options { ..usual, max_change: 0.5 }
  report = run_three_ponds(options).report
  expect report.outcome is :failed(:cut_off(_)) and report.history.size == 200

  solved = run_three_ponds(Options { ..options, max_rounds: 300 })
  expect_solved(solved, [], [540.05, 540.05, 540.005, 540.005, 540.0005, 540.0005])
}

fn run_lone_cell(max_change: F64) -> Run {
  options = Options { ..usual, max_change }
  run_adjusted(line([5.0]), [501.0], [:wet], [], options, (edit cells) => {
    cells[0].source -= 10.0 * (cells[0].level - 478.0).clamp(0.0, 2.0)
    if 478.0 < cells[0].level < 480.0 { cells[0].leakage = 10.0 }
  })
}

test "a pocket of one cell swings across its outlet, unless max_change is smaller" {
  expect run_lone_cell(5.0).report.outcome == :failed(:cut_off(0))
  expect_solved(run_lone_cell(1.0), [], [478.5])
}

fn run_hollow(patience: Int) -> Run {
  terrain = Terrain {
    bedrock: [480.0, 495.0, 470.0, 470.0],
    network: line([0.0, -20.0, 0.0, -20.0], [1.0, 10.0, 10.0]),
    rewet_depth: F64.infinity(),
  }

  with Ground = take terrain {
    run_ground([500.0; 4], first_fixed(4), none, Options { ..paced, patience }, :by_diagonal)
  }
}

test "a hollow that drains behind a thinning sill is cut off early, unless there's more patience" {
  report = run_hollow(usual.patience).report
  expect report.outcome == :failed(:cut_off(3)) and report.history.size < paced.max_rounds

  solved = run_hollow(40)
  expect solved.report.outcome == :converged and solved.states == [:fixed, :dry, :wet, :dry]
}

fn run_damped_pocket(reduction: F64) -> Run {
  run_by(
    :by_diagonal,
    line([0.0, 5.0, 0.0], [1.0, 500.0]),
    [500.0, 510.0, 500.0],
    [CellState.wet; 3],
    [well(0, 250.0, 499.0), well(1, 10.0, 499.0)],
    Options { ..usual, max_damping: 0.25, reduction },
  )
}

test "a damped pocket stalls short of its wells, unless its steps are fine" {
  expect run_damped_pocket(usual.reduction).report.outcome == :failed(:stalled)
  expect_solved(run_damped_pocket(1e-6), [0.0, 5.0], [499.0; 3])
}

fn run_beside_trickle(reduction: F64) -> Run {
  network = line([0.0; 4], [100.0, 500.0]).beside(line([0.0, 0.0005], [clay]))
  levels = [500.0, 500.0, 500.0, 510.0, 500.0, 500.0]
  run_plain(network, levels, first_fixed(6), Options { ..usual, max_change: 1.0, reduction })
}

test "a pond within the tolerances holds up the rest under max_change, unless the steps are fine" {
  expect run_beside_trickle(usual.reduction).report.outcome == :failed(:out_of_rounds)

  solved = run_beside_trickle(1e-6)
  expect solved.report.outcome == :converged and are_near(solved.levels[..4], [500.0; 4], 0.005)
}

// A cell on bedrock at 494 evaporates 100 at 496 and above, and nothing at 495.
fn run_shallow_pan(max_change: F64) -> Run {
  terrain = Terrain { bedrock: [480.0, 494.0], network: line([0.0; 2], [1.0]), rewet_depth: 0.5 }
  with Ground = take terrain {
    run_with(
      [500.0; 2],
      first_fixed(2),
      Options { ..usual, max_change },
      (edit cells) => {
        _ = Ground.update(edit cells)
        cells[1].source -= 100.0 * (cells[1].level - 495.0).clamp(0.0, 1.0)
        if 495.0 < cells[1].level < 496.0 { cells[1].leakage = 100.0 }
        true
      },
      (proposed, edit outflows) => Ground.apply(proposed, edit outflows),
    )
  }
}

test "strong evaporation from shallow water keeps drying its cell, unless there's a max_change" {
  expect run_shallow_pan(F64.infinity()).report.outcome == :failed(:flipping)
  expect_solved(run_shallow_pan(0.5), [], [500.0, 495.283])
}

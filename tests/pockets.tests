// Which pockets are left alone, and which are cut off.

import random
import ../solver/model { CellState }
import ../solver/networks { Link, Network, are_near, first_fixed, grid, line, tangle }
import ../solver/options { Options }
import ../solver/terrains { Ground, Terrain, hills }
import ../solver/transcripts { Run }
import ./runs { Side, Trial, run_from_zero, run_ground, run_plain, run_with, tight, usual }

test "rain on cells with no neighbors is named, whichever tolerance it breaks" {
  sources = each([0.0, 1.0, -2.0, 1.0], [0.0, 7e-10, 9e-10, 8e-10])
  expect run_from_zero(Network { sources, links: [] }).report.outcome == :failed(:cut_off(2))
}

test "a pond with no sources just levels out" {
  expect are_near(
    run_plain(line([0.0; 2], [1.0]), [1.0, 3.0], [:wet, :wet]).levels,
    [2.0, 2.0],
    1e-9,
  )
}

// The first `size` cells are a closed pond that isn't level yet, whose well takes just its rain.
// One more cell is dry, and has a source of `stray`.
fn run_still_pond(size: Size, seed: Int, rain: F64, stray: F64, options: Options) -> Run {
  var network = Network {
    ..tangle(size, seed),
    sources: List.filled(size, 0.0) + [stray],
    rivers: [],
  }

  network.sources[0] += rain
  network.sources[size - 1] -= rain
  run_with(
    List.filled_by(size + 1, i => 500.0 + F64(i)),
    List.filled(size, CellState.wet) + [CellState.dry],
    options,
    (edit cells) => network.update(edit cells),
    (proposed, edit outflows) => network.apply_by_rows(proposed, edit outflows),
  )
}

test "a still pond isn't blamed for a well that's left running in a dry cell" {
  expect run_still_pond(5, 1, rain: 0.0, stray: -5.0, options: usual).report.outcome
    == :failed(:flow_in_dry_cell(5))
}

test "a pond that needs no outlet never changes why a solve fails" (trial: Trial, rain: u8) {
  size = trial.width * trial.height
  options = Options { ..usual, reduction: trial.options().reduction }
  expect run_still_pond(size, trial.seed, F64(rain), 0.0, options).report.outcome == :converged
  expect run_still_pond(size, trial.seed, F64(rain), -5.0, options).report.outcome
    == :failed(:flow_in_dry_cell(size))

  exact = Options { ..options, cell_tolerance: 0.0 }
  expect run_still_pond(size, trial.seed, F64(rain), -5.0, exact).report.outcome
    == :failed(:flow_in_dry_cell(size))

  // The rounding may happen to be 0.
  expect run_still_pond(size, trial.seed, F64(rain), 0.0, exact).report.outcome is :failed(:stalled)
    | :converged
}

test "a still pond isn't blamed when level_tolerance chases its rounding" (trial: Trial, rain: u8) {
  size = trial.width * trial.height
  options = Options { ..usual, reduction: trial.options().reduction, level_tolerance: 1e-6 }

  expect run_still_pond(size, trial.seed, F64(rain), 0.0, options).report.outcome == :converged

  // The rounding may happen to be 0.
  exact = Options { ..options, level_tolerance: 1e-300 }
  expect run_still_pond(size, trial.seed, F64(rain), 0.0, exact).report.outcome is :failed(
    :still_moving(_)
  ) | :converged
}

test "a pond that gains a trickle is still cut off, high above the datum" (trial: Trial) {
  size = trial.width * trial.height
  pond = Network { ..tangle(size, trial.seed), sources: List.filled(size, 1e-8), rivers: [] }
  expect run_plain(pond, List.filled(size, 500.0), List.filled(size, CellState.wet)).report.outcome
    is :failed(:cut_off(_))
}

test "a closed basin whose well takes just its rain isn't cut off by a fine reduction" {
  sources = [100.0] + List.filled(28, 0.0) + [-100.0]
  basin = Network { ..tangle(30, each(0..10)), sources, rivers: [] }
  options = Options { ..Options.new(1e-7), reduction: 1e-8 }
  expect run_plain(basin, [500.0; 30], [CellState.wet; 30], options).report.outcome == :converged
}

test "a lone cell that's within the tolerances stays where it is" {
  network = line([0.0, 9.0, 1e-10], [1.0, 0.0])
  expect run_from_zero(network, Options { ..tight, max_change: 3.0 }).levels == [0.0, 9.0, 0.0]
}

// A well draws on a fixed cell. Apart from them lies a pond of two cells, which gains `gain`.
fn run_well_and_pond(gain: F64, options: Options) -> Run {
  network = line([0.0, 0.0, 0.0, -250.0]).beside(line([gain, 0.0]))
  run_plain(network, [500.0, 500.0, 500.0, 500.0, 510.0, 510.0], first_fixed(6), options)
}

test "a pond that's within the tolerances stays where it is, and the rest is solved" {
  options = Options { ..usual, reduction: each(0.1, 1e-8), max_change: each(F64.infinity(), 0.5) }

  solved = run_well_and_pond(each(5e-4, 1e-3, -1e-3), options)
  expect solved.report.outcome == :converged
  expect are_near(solved.levels, [500.0, 497.5, 495.0, 492.5, 510.0, 510.0], 0.005)
}

test "a pond that gains more than the tolerances is cut off" {
  options = Options { ..usual, reduction: each(0.1, 1e-8) }
  expect run_well_and_pond(0.02, options).report.outcome is :failed(:cut_off(4 | 5))
}

test "a lone cell that's within the tolerances isn't blamed or moved for a dry cell's fault" {
  network = Network { sources: [7e-4, each(6e-4, -5.0)], links: [] }
  report = run_with(
    [500.0, 500.0],
    [:wet, :dry],
    Options { ..usual, max_change: each(F64.infinity(), 0.5) },
    (edit cells) => {
      expect cells[0].level == 500.0
      network.update(edit cells)
    },
    (proposed, edit outflows) => network.apply(proposed, edit outflows),
  ).report
  expect report.outcome == :failed(:flow_in_dry_cell(1))
}

// A pond's part in what all the ponds gain or lose is in proportion to its `share`.
data Pond { size: Side, share: i8 }
type Ponds = List<Pond> where 1 <= it.size <= 5

// Solves a sound terrain and some ponds beside it, whose gains add up to `total` without their
// signs. Each pond starts between 12 and 13, and has a well that takes back its rain. Returns the
// terrain's true levels too.
fn run_beside_ponds(trial: Trial, ponds: [Pond], total: F64, options: Options) -> (Run, List<F64>) {
  size = trial.width * trial.height
  var terrain = Terrain {
    ..hills(trial.width, trial.height, trial.seed),
    bedrock: List.filled(size, 0.0),
  }

  var rng = random.stream(trial.seed, 4)
  wanted = List.filled_by(size, _ => 10.0 + rng.float())
  terrain.hold_at(wanted)

  var levels = List.filled(size, wanted[0])
  shares = ponds.sum(pond => F64(pond.share).abs())
  for pond in ponds {
    first = levels.size
    for link in tangle(pond.size, rng.below(1000)).links {
      terrain.network.links.push(Link { ..link, from: first + link.from, to: first + link.to })
    }

    levels += List.filled_by(pond.size, _ => 12.0 + rng.float())
    terrain.bedrock += List.filled(pond.size, 0.0)
    terrain.network.sources += List.filled(pond.size, 0.0)
    terrain.network.sources[first] += 0.01
    terrain.network.sources[levels.size - 1] -= 0.01
    if pond.share != 0 {
      terrain.network.sources[first] += total * F64(pond.share) / shares
    }
  }

  with Ground = take terrain {
    (run_ground(levels, first_fixed(levels.size), none, options, trial.preconditioning), wanted)
  }
}

// Either the cell's tolerance or the budget's may be the tighter, which is 1e-6.
fn pond_options(reduction: F64) -> Options {
  (cell_tolerance, budget_floor) = each((1e-6, 1e-6), (1e-6, 1e-4), (1e-4, 1e-6))
  Options { cell_tolerance, budget_floor, budget_tolerance: 0.0, reduction }
}

test "ponds that together are within the tolerances never fail a solve" (
  trial: Trial,
  ponds: Ponds,
) {
  drawn = trial.options()
  options = Options {
    ..pond_options(min(drawn.reduction, 0.1)),
    max_change: drawn.max_change,
    level_tolerance: each(0.0, 1e-9),
  }

  (solved, wanted) = run_beside_ponds(trial, ponds, 0.999e-6, options)
  expect solved.report.outcome == :converged
  expect are_near(solved.levels[..wanted.size], wanted, 0.01)
  expect solved.levels[wanted.size..].all(level => 11.9 < level < 13.1)
}

test "ponds that together break a tolerance are cut off, whatever their signs" (
  trial: Trial,
  ponds: Ponds,
) {
  // This one makes sure that the first step comes upon a pocket.
  largest = Pond { size: 2, share: 127 }
  (solved, wanted) = run_beside_ponds(trial, ponds + [largest], 1.001e-6, pond_options(1e-300))
  expect solved.report.outcome is :failed(:cut_off(cell)) and cell >= wanted.size
}

test "a pond within the tolerances does no harm if the iterations run out before it's found" {
  var network = line([0.0; 40]).beside(line([0.0; 2]))
  network.sources[39] = -250.0
  network.sources[40] = 9e-4
  options = Options { ..usual, reduction: 1e-8, max_iterations: each(35..50) }
  solved = run_plain(network, [500.0; 42], first_fixed(42), options)
  expect solved.report.outcome == :converged
  expect are_near(solved.levels[39..], [402.5, 500.0, 500.0], 0.05)
}

test "a closed basin with a well is cut off, though the iterations run out before they find it" {
  var basin = grid(10, 10, 100.0)
  basin.sources[0] = -100.0
  options = Options { ..usual, max_iterations: 10 }
  report = run_plain(basin, [500.0; 100], [CellState.wet; 100], options).report
  expect report.outcome == :failed(:cut_off(report.worst_cells[0].cell))
}

test "a closed basin that can't balance is cut off, whatever the options" (trial: Trial) {
  size = trial.width * trial.height
  var basin = Network { ..tangle(size, trial.seed), rivers: [] }
  basin.sources[0] += each(-100.0, 100.0)
  options = Options {
    ..trial.options(),
    budget_tolerance: 1e-5,
    max_rounds: 500,
    max_change: F64.infinity(),
    patience: 3,
  }

  report =
    run_plain(basin, List.filled(size, 500.0), List.filled(size, CellState.wet), options).report
  expect report.outcome is :failed(:cut_off(_))
}

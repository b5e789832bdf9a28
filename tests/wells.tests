// Whole solves with wells. Each is audited against what the model really answered.

import random
import ../solver/model { CellState, Preconditioning }
import ../solver/networks { Link, Network, River, are_near, first_fixed, line, tangle }
import ../solver/options { Options }
import ../solver/report { Report }
import ../solver/terrains { Ground, Terrain, farmland, hills }
import ../solver/transcripts { Run }
import ../solver/wells { Well }
import ./runs {
  Side, Trial, draw_wells, expect_solved, paced, pick, run, run_ground, run_level, run_refused,
  run_with, usual, well,
}

// Four such cells start at 500, and the first is fixed.
fn run_row(wells: [Well], options: Options = usual) -> Run {
  run_level(line([0.0; 4]), wells, options)
}

test "a well that stays above its lowest level yields its whole rate" {
  expect_solved(run_row([well(3, 250.0, 490.0)]), [250.0], [500.0, 497.5, 495.0, 492.5])
}

test "a well whose lowest level is above the water yields nothing" {
  solved = run_row([well(3, 250.0, 505.0)])
  expect_solved(solved, [0.0], [500.0; 4])
  expect solved.report.history.map(round => round.short_wells) == [1]
}

test "a rate of zero and an empty list are fine" {
  expect_solved(run_row([]), [], [500.0; 4])

  idle = run_row([well(3, 0.0, each(490.0, 500.0, 505.0))])
  expect_solved(idle, [0.0], [500.0; 4])
  expect idle.report.history.map(round => round.short_wells) == [0]
}

test "a failure reports the yields of its last check" {
  failed = run_row([well(3, 250.0, 494.0)], Options { ..usual, max_rounds: 1 })
  expect failed.report.outcome == :failed(:out_of_rounds) and failed.levels == [500.0; 4]
  expect failed.report.yields == [250.0]
  expect failed.report.worst_cells.map(entry => (entry.cell, entry.imbalance)) == [(3, -250.0)]
}

fn expect_refused(wells: [Well], place: Size) {
  report = run_refused([500.0; 4], first_fixed(4), wells, usual)
  expect report.outcome == :failed(:bad_well(place)) and report.yields.is_empty()
}

test "the first bad well is named before the model is called" {
  expect_refused([well(3, 250.0, 490.0), well(0, 250.0, 490.0), well(2, -1.0, 490.0)], 1)
}

test "a well is bad if it's outside the grid, or a number is negative or isn't finite" {
  not_finite = each(F64.nan(), F64.infinity(), -F64.infinity())
  expect_refused([well(each(4, -1, Int.max_value()), 250.0, 490.0)], 0)
  expect_refused([well(3, each(-1.0, not_finite), 490.0)], 0)
  expect_refused([well(3, 250.0, not_finite)], 0)
}

test "a well that asks for too much is cut back, exactly at its lowest level" {
  rate = each(250.0, 1e6, 1e300, F64.max_value())
  solved = run_row([well(3, rate, 494.0)], Options { ..usual, max_damping: each(1.0, 0.3) })
  expect_solved(solved, [200.0], [500.0, 498.0, 496.0, 494.0])
  expect solved.levels[3] == 494.0
}

test "one well can cut another back, or stop it" {
  far = well(3, 100.0, 498.0)
  expect_solved(run_row([well(1, 300.0, 490.0), far]), [300.0, 0.0], [500.0, 497.0, 497.0, 497.0])

  shared = run_row([well(1, 100.0, 490.0), far])
  expect_solved(shared, [100.0, 33.33], [500.0, 498.667, 498.333, 498.0])
  expect shared.levels[3] == 498.0
}

test "four wells share a cell, and solving again changes nothing" {
  wells = [well(3, 100.0, 494.0), well(3, 80.0, 497.0), well(3, 50.0, 490.0), well(3, 200.0, 494.0)]
  solved = run_row(wells)
  expect_solved(solved, [50.0, 0.0, 50.0, 100.0], [500.0, 498.0, 496.0, 494.0])
  expect solved.levels[3] == 494.0
  expect solved.report.history.last() is some(round)
    and round.total_yield.is_near(200.0, 0.01)
    and round.short_wells == 3

  again = run(line([0.0; 4]), solved.levels, solved.states, wells)
  expect again.report.outcome == :converged and again.report.history.size == 1
  expect again.levels == solved.levels and again.report.yields == solved.report.yields
}

test "wells whose rates are too large to add up are cut back too" {
  most = F64.max_value()
  wells = [well(3, most, 494.0), well(3, most, 494.0), well(2, most, 499.0)]
  solved = run_row(wells, Options {
    ..usual,
    budget_tolerance: each(0.0, 1e-5),
    max_change: each(0.5, F64.infinity()),
  })

  expect_solved(solved, [100.0, 100.0, 0.0], [500.0, 498.0, 496.0, 494.0])
}

test "a well that starts stopped or cut back pumps again when the water returns" {
  start = each(480.0, 490.0)
  solved =
    run(line([0.0; 4]), [500.0, start, start, start], first_fixed(4), [well(3, 250.0, 490.0)])
  expect_solved(solved, [250.0], [500.0, 497.5, 495.0, 492.5])
}

// Three cells lie on bedrock at 490, and a fourth is joined to none and stays dry.
fn run_shallows(wells: [Well], source: F64) -> Run {
  terrain = Terrain {
    bedrock: [490.0; 4],
    network: line([0.0, 0.0, source, 0.0], [10.0, 10.0, 0.0]),
    rewet_depth: 0.5,
  }

  with Ground = take terrain {
    run_ground(
      [500.0, 500.0, 500.0, 520.0],
      [:fixed, :wet, :wet, :dry],
      wells,
      usual,
      each(Preconditioning.all),
    )
  }
}

test "a well that would dry its cell is cut back, and no cell dries on the way" {
  solved = run_shallows([well(2, each(1e3, 1e6), 492.0), well(3, 50.0, 505.0)], 0.0)
  expect_solved(solved, [322.97, 0.0], [500.0, 496.77, 492.0, 520.0])
  expect solved.levels[2] == 492.0 and solved.report.history.all(round => round.flips == 0)
  expect run_shallows([], -1e3).report.outcome == :failed(:flipping)
}

// Any of these options lets a confined aquifer be solved in the end.
fn draw_options(edit rng: random.Rng) -> Options {
  Options {
    ..Options.new(1e-7),
    budget_tolerance: 0.0,
    max_rounds: 2000,
    reduction: pick(edit rng, [1e-300, 1e-8, 0.1, 0.1]),
    max_damping: pick(edit rng, [0.3, 1.0, 1.0]),
    max_change: pick(edit rng, [0.5, 3.0, F64.infinity()]),
  }
}

test "it finds the levels that balancing one cell at a time does" (trial: Trial) {
  size = trial.width * trial.height
  var rng = random.stream(trial.seed, 5)
  var network = hills(trial.width, trial.height, trial.seed).network
  for edit source in network.sources { source = 2.0 * rng.normal() }
  network.rivers.push(River { cell: size - 1, stage: 9.0, conductance: 2.0 })
  wells = draw_wells(edit rng, 1, size, 2.0)
  levels = List.filled_by(size, i => if i == 0 { 10.0 } else { F64(rng.below(15)) })
  solved = run(network, levels, first_fixed(size), wells, draw_options(edit rng))
  expect solved.report.outcome == :converged
  expect are_near(solved.levels, network.levels_with_wells(levels, first_fixed(size), wells), 1e-4)
}

test "wells are found even if a step has only a few iterations" {
  options = Options { ..usual, max_iterations: each(1, 2, 3) }
  solved = run_row([well(1, 100.0, 490.0), well(3, each(100.0, 1e6), 498.0)], options)
  expect_solved(solved, [100.0, 33.33], [500.0, 498.667, 498.333, 498.0])
}

test "wells that ask for nothing change nothing" (trial: Trial) {
  size = trial.width * trial.height
  var rng = random.stream(trial.seed, 5)
  idle = draw_wells(edit rng, 1, size, 2.0).map(drawn => Well { ..drawn, rate: 0.0 })
  terrain = farmland(trial.width, trial.height, trial.seed)
  (levels, states) = (List.filled(size, 10.0), first_fixed(size))
  solved = with Ground = copy terrain { run_ground(levels, states, idle, usual, :by_diagonal) }
  plain = with Ground = copy terrain { run_ground(levels, states, none, usual, :by_diagonal) }
  expect solved.levels == plain.levels and solved.report.outcome == plain.report.outcome
  expect solved.report.history == plain.report.history
}

test "damped steps get past a lowest level that the answer is only just beyond" {
  options = Options { ..usual, max_damping: 0.1 }
  risen = run(
    line([0.0; 4]),
    [500.0, 480.0, 480.0, 480.0],
    first_fixed(4),
    [well(3, 250.0, 492.4999)],
    options,
  )
  expect_solved(risen, [250.0], [500.0, 497.5, 495.0, 492.5])
}

// One or two joined cells start at 500, and share rain of `gain`. The well is in the last.
fn run_pond(size: Size, gain: F64, rate: F64, lowest_level: F64, options: Options) -> Run {
  run(
    line(List.filled(size, gain / F64(size))),
    List.filled(size, 500.0),
    List.filled(size, CellState.wet),
    [well(size - 1, rate, lowest_level)],
    options,
  )
}

test "a pocket settles where its well takes its gain, from above or below" {
  (size, lowest, rate) = (each(1, 2), each(480.0, 520.0), each(25.0, 1e300))
  solved = run_pond(size, 10.0, rate, lowest, each(usual, paced))
  expect_solved(solved, [10.0], [lowest + 0.05, lowest].last_items(size))
  expect solved.levels[size - 1] == lowest
}

test "a pocket that gains nothing drains to its well, and one that gains the whole rate fills to it" {
  (size, options) = (each(1, 2), each(usual, paced, Options { ..paced, max_damping: 0.3 }))
  trickle = each(0.0, 5e-4)
  expect_solved(run_pond(size, -trickle, 25.0, 480.0, options), [0.0], List.filled(size, 480.0))
  expect_solved(
    run_pond(size, 10.0 + trickle, 10.0, 520.0, options),
    [10.0],
    [520.05, 520.0].last_items(size),
  )
}

test "a pocket that gains more than its well's rate, or loses water, is cut off" {
  (size, gain, lowest) = (each(1, 2), each(10.0, -10.0), each(480.0, 520.0))
  expect run_pond(size, gain, 8.0, lowest, usual).report.outcome is :failed(:cut_off(_))

  report = run_pond(size, gain, 8.0, lowest, paced).report
  expect report.outcome is :failed(:cut_off(_)) and report.history.size == paced.max_rounds
  expect report.yields == [if gain > 0.0 { 8.0 } else { 0.0 }]
}

test "with max_change, what a well leaves over fills a pocket to its spring" {
  size = each(1, 2)
  pond = line(List.filled(size, 10.0 / F64(size)))
  solved = run_with(
    List.filled(size, 500.0),
    List.filled(size, CellState.wet),
    paced,
    (edit cells) => {
      spring = River { cell: 0, stage: 510.0, conductance: 100.0 }
      Network { ..pond, rivers: [spring].filter(_ => cells[0].level > 510.0) }.update(edit cells)
    },
    (proposed, edit outflows) => pond.apply(proposed, edit outflows),
    wells: [well(0, 8.0, each(480.0, 505.2))],
  )
  expect_solved(solved, [8.0], [510.02, 510.07][..size])
}

test "a pocket that's still on its way to its well at max_rounds only needs more rounds" {
  report = run_pond(each(1, 2), 10.0, 25.0, each(100.0, 900.0), paced).report
  expect report.outcome == :failed(:out_of_rounds) and report.history.size == paced.max_rounds
}

test "a pond that's within the tolerances isn't filled to its well" {
  network = line([0.0, -250.0]).beside(line([5e-4, 0.0], [each(0.0, 100.0)]))
  solved = run(network, [500.0; 4], first_fixed(4), [well(2, 25.0, 900.0)], each(usual, paced))
  expect_solved(solved, [0.0], [500.0, 497.5, 500.0, 500.0])
}

test "a pocket finds its well even if the iterations always run out before they find it" {
  network = line([1.0; 2]).beside(line([1.0; 10]))
  lowest = each(480.0, 520.0)
  options = Options { ..each(usual, paced), max_iterations: 5, max_rounds: 1000 }
  solved = run(network, [500.0; 12], first_fixed(12), [well(11, 25.0, lowest)], options)
  expect solved.report.outcome == :converged and solved.levels[11] == lowest
}

// A pocket gains `share` eighths of what its wells ask for.
data Pond { size: Side, share: Eighths }
type Eighths = Int where 0 <= it <= 8
type Ponds = List<Pond> where 1 <= it.size <= 4

// Returns ponds that lie beside a fixed cell, and their wells.
fn draw_ponds(edit rng: random.Rng, ponds: [Pond]) -> (Network, List<Well>) {
  var network = Network { sources: [0.0], links: [] }, wells = List<Well>()
  for pond in ponds {
    first = network.sources.size
    for link in tangle(pond.size, rng.below(1000)).links {
      network.links.push(Link {
        from: first + link.from,
        to: first + link.to,
        conductance: 1.0 + link.conductance,
      })
    }

    own_wells = draw_wells(edit rng, first, first + pond.size, 2.0)
    network.sources += List.filled_by(pond.size, _ => rng.normal())
    gain = own_wells.sum(drawn => min(drawn.rate, 30.0)) * F64(pond.share) / 8.0
    network.sources[first] += gain - network.sources[first..].sum()
    wells += own_wells
  }

  (network, wells)
}

fn expect_ponds_settle(ponds: [Pond], seed: u32) {
  var rng = random.new(seed)
  (network, wells) = draw_ponds(edit rng, ponds)
  size = network.sources.size
  levels = List.filled_by(size, _ => F64(rng.below(15)))
  options = Options { ..draw_options(edit rng), level_tolerance: each(0.0, 1e-6) }
  expect run(network, levels, first_fixed(size), wells, options).report.outcome == :converged
}

test "pockets of any shape settle where their wells take their gains" (ponds: Ponds, seed: u32) {
  expect_ponds_settle(ponds, seed)
}

test "a pocket isn't moved off the wells that it has just come to rest on" {
  expect_ponds_settle(
    [Pond { size: 5, share: 1 }, Pond { size: 4, share: 0 }, Pond { size: 3, share: 0 }],
    4105,
  )
}

test "a cell that hops on and off a lowest level doesn't damp the steps to nothing" {
  expect_ponds_settle([Pond { size: 5, share: 0 }, Pond { size: 3, share: 0 }], 4020)
  expect_ponds_settle(
    [Pond { size: 3, share: 5 }, Pond { size: 2, share: 0 }, Pond { size: 2, share: 0 }],
    94187856,
  )
}

test "level_tolerance doesn't keep a well's cell from relaxing while it's far from balance" {
  expect_ponds_settle(
    [
      Pond { size: 5, share: 1 },
      Pond { size: 2, share: 0 },
      Pond { size: 3, share: 5 },
      Pond { size: 2, share: 1 },
    ],
    4,
  )
}

test "a closed basin that only rounding keeps from balancing isn't cut off" {
  basin = Network { ..tangle(12, each(0..10)), sources: List.filled(12, 0.1), rivers: [] }
  exact = Options { ..Options.new(0.0), budget_tolerance: 0.0 }
  solved = run(basin, [500.0; 12], [CellState.wet; 12], [well(3, 25.0, 480.0)], exact)
  expect solved.report.outcome == :failed(:stalled)
}

test "a pocket that gains nothing ends at its deepest well, if its steps are exact" (
  size: Side,
  seed: u32,
) {
  var rng = random.new(seed)
  pond = Network { ..hills(size, 3, seed).network, sources: List.filled(3 * size, 0.0) }
  wells =
    [well(0, 1.0, 12.0)] + draw_wells(edit rng, 0, 3 * size, 2.0).filter(one => one.rate > 1e-3)
  solved = run(
    pond,
    List.filled(3 * size, 14.0),
    List.filled(3 * size, CellState.wet),
    wells,
    Options { ..draw_options(edit rng), reduction: 1e-8, max_damping: 1.0 },
  )
  deepest = wells.map(one => one.lowest_level).min() else never
  expect_solved(solved, wells.map(_ => 0.0), List.filled(3 * size, deepest))
}

test "a pond within the tolerances isn't blamed while wells ask for more than can be added up" {
  network = line([0.0; 3]).beside(line([5e-4, 0.0]))
  wells = [well(1, F64.max_value(), 498.0), well(2, F64.max_value(), 497.0)]
  solved =
    run(network, [500.0; 5], first_fixed(5), wells, Options { ..usual, budget_tolerance: 0.0 })
  expect_solved(solved, [100.0, 100.0], [500.0, 498.0, 497.0, 500.0, 500.0])
}

test "among drawn pockets, the one whose wells can't balance it is named" (
  ponds: Ponds,
  seed: u32,
) {
  var rng = random.new(seed)
  (drawn, all_wells) = draw_ponds(edit rng, ponds)
  size = drawn.sources.size
  wells = all_wells.map(one => Well { ..one, rate: min(one.rate, 30.0) })
  var network = drawn
  network.sources[1] += each(-500.0, 500.0)
  options = Options { ..draw_options(edit rng), max_rounds: 60 }
  report = run(network, List.filled(size, 7.0), first_fixed(size), wells, options).report
  expect report.outcome is :failed(:cut_off(cell)) and 1 <= cell <= ponds[0].size
}

// Farmland may have no steady levels, but the model is sound and mustn't be blamed.
fn solve_farmland(trial: Trial, level_tolerance: F64 = 0.0) -> Report {
  size = trial.width * trial.height
  var rng = random.stream(trial.seed, 5), terrain = farmland(trial.width, trial.height, trial.seed)
  wells = draw_wells(edit rng, 1, size, 2.0)
  levels = List.filled_by(size, i => if i == 0 { 10.0 } else { 14.0 * rng.float() })
  options = Options {
    ..draw_options(edit rng),
    cell_tolerance: pick(edit rng, [0.0, 1e-9, 1e-3, 1.0]),
    max_rounds: pick(edit rng, [1, 5, 40, 200]),
    max_iterations: pick(edit rng, [1, 5, Int.max_value()]),
    patience: pick(edit rng, [2, 8]),
    level_tolerance,
  }

  preconditioning = pick(edit rng, Preconditioning.all)
  solved = with Ground = edit terrain {
    run_ground(levels, first_fixed(size), wells, options, preconditioning)
  }

  match solved.report.outcome {
    :converged => {
      again = with Ground = edit terrain {
        run_ground(solved.levels, solved.states, wells, options, preconditioning)
      }

      if again.keeps_start(options) {
        expect again.report.history.size == 1 and again.report.yields == solved.report.yields
      }
    }
    :failed(:cut_off(cell)) => {
      pockets = terrain.current.pockets()
      expect pockets.any(pocket => pocket.has(cell))

      left_over = pockets.sum(pocket => {
        gain = pocket.sum(i => terrain.current.sources[i])
        rate = wells.sum(one => if pocket.any(i => i == one.cell) { one.rate } else { 0.0 })
        max(0.0, max(-gain, gain - rate))
      })

      expect left_over > min(options.cell_tolerance, options.budget_floor)
    }
    :failed(:flipping) => { expect not solved.report.flipping_cells.is_empty() }
    :failed(:out_of_rounds) => { expect solved.report.history.size == options.max_rounds }
    :failed(:still_moving(_)) => { expect level_tolerance > 0.0 }
    :failed(problem) => { expect problem == :stalled }
  }

  solved.report
}

test "farmland with wells and any options balances, or fails for a true reason" (trial: Trial) {
  _ = solve_farmland(trial)
}

test "so does farmland with wells and level_tolerance" (trial: Trial) {
  _ = solve_farmland(trial, each(1e-300, 1e-3, 1.0))
}

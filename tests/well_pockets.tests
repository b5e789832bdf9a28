// Pockets whose outlets are wells.

import random
import ../solver/model { CellState }
import ../solver/networks { Link, Network, River, first_fixed, line, tangle }
import ../solver/options { Options }
import ../solver/terrains { hills }
import ../solver/transcripts { Run }
import ../solver/wells { Well }
import ./runs { Side, draw_options, draw_wells, expect_solved, paced, run, run_with, usual, well }

// One or two joined cells start at 500, and share rain of `gain`. The well is in the last.
fn run_pumped_pond(size: Size, gain: F64, rate: F64, lowest_level: F64, options: Options) -> Run {
  run(
    line(List.filled(size, gain / F64(size))),
    List.filled(size, 500.0),
    List.filled(size, CellState.wet),
    [well(size - 1, rate, lowest_level)],
    options,
  )
}

test "a pocket settles where its well takes its gain, from above or below" {
  (size, lowest, rate) = (each(1, 2), each(480.0, 520.0), each(25.0, 1e300))
  solved = run_pumped_pond(size, 10.0, rate, lowest, each(usual, paced))
  expect_solved(solved, [10.0], [lowest + 0.05, lowest].last_items(size))
  expect solved.levels[size - 1] == lowest
}

test "a pocket that gains nothing drains to its well, and one that gains the whole rate fills to it" {
  (size, options) = (each(1, 2), each(usual, paced, Options { ..paced, max_damping: 0.3 }))
  trickle = each(0.0, 5e-4)
  expect_solved(
    run_pumped_pond(size, -trickle, 25.0, 480.0, options),
    [0.0],
    List.filled(size, 480.0),
  )
  expect_solved(
    run_pumped_pond(size, 10.0 + trickle, 10.0, 520.0, options),
    [10.0],
    [520.05, 520.0].last_items(size),
  )
}

test "a pocket that gains more than its well's rate, or loses water, is cut off" {
  (size, gain, lowest) = (each(1, 2), each(10.0, -10.0), each(480.0, 520.0))
  expect run_pumped_pond(size, gain, 8.0, lowest, usual).report.outcome is :failed(:cut_off(_))

  report = run_pumped_pond(size, gain, 8.0, lowest, paced).report
  expect report.outcome is :failed(:cut_off(_)) and report.history.size == paced.max_rounds
  expect report.yields == [if gain > 0.0 { 8.0 } else { 0.0 }]
}

test "with max_change, what a well leaves over fills a pocket to its spring" {
  size = each(1, 2)
  pond = line(List.filled(size, 10.0 / F64(size)))
  solved = run_with(
    List.filled(size, 500.0),
    List.filled(size, CellState.wet),
    paced,
    (edit cells) => {
      spring = River { cell: 0, stage: 510.0, conductance: 100.0 }
      Network { ..pond, rivers: [spring].filter(_ => cells[0].level > 510.0) }.update(edit cells)
    },
    (proposed, edit outflows) => pond.apply(proposed, edit outflows),
    wells: [well(0, 8.0, each(480.0, 505.2))],
  )
  expect_solved(solved, [8.0], [510.02, 510.07][..size])
}

test "a pocket that's still on its way to its well at max_rounds only needs more rounds" {
  report = run_pumped_pond(each(1, 2), 10.0, 25.0, each(100.0, 900.0), paced).report
  expect report.outcome == :failed(:out_of_rounds) and report.history.size == paced.max_rounds
}

test "a pond that's within the tolerances isn't filled to its well" {
  network = line([0.0, -250.0]).beside(line([5e-4, 0.0], [each(0.0, 100.0)]))
  solved = run(network, [500.0; 4], first_fixed(4), [well(2, 25.0, 900.0)], each(usual, paced))
  expect_solved(solved, [0.0], [500.0, 497.5, 500.0, 500.0])
}

test "a pocket finds its well even if the iterations always run out before they find it" {
  network = line([1.0; 2]).beside(line([1.0; 10]))
  lowest = each(480.0, 520.0)
  options = Options { ..each(usual, paced), max_iterations: 5, max_rounds: 1000 }
  solved = run(network, [500.0; 12], first_fixed(12), [well(11, 25.0, lowest)], options)
  expect solved.report.outcome == :converged and solved.levels[11] == lowest
}

// A pocket gains `share` eighths of what its wells ask for.
data PumpedPond { size: Side, share: Eighths }
type Eighths = Int where 0 <= it <= 8
type PumpedPonds = List<PumpedPond> where 1 <= it.size <= 4

// Returns ponds that lie beside a fixed cell, and their wells.
fn draw_ponds(edit rng: random.Rng, ponds: [PumpedPond]) -> (Network, List<Well>) {
  var network = Network { sources: [0.0], links: [] }, wells = List<Well>()
  for pond in ponds {
    first = network.sources.size
    for link in tangle(pond.size, rng.below(1000)).links {
      network.links.push(Link {
        from: first + link.from,
        to: first + link.to,
        conductance: 1.0 + link.conductance,
      })
    }

    own_wells = draw_wells(edit rng, first, first + pond.size, 2.0)
    network.sources += List.filled_by(pond.size, _ => rng.normal())
    gain = own_wells.sum(drawn => min(drawn.rate, 30.0)) * F64(pond.share) / 8.0
    network.sources[first] += gain - network.sources[first..].sum()
    wells += own_wells
  }

  (network, wells)
}

fn expect_ponds_settle(ponds: [PumpedPond], seed: u32) {
  var rng = random.new(seed)
  (network, wells) = draw_ponds(edit rng, ponds)
  size = network.sources.size
  levels = List.filled_by(size, _ => F64(rng.below(15)))
  options = Options { ..draw_options(edit rng), level_tolerance: each(0.0, 1e-6) }
  expect run(network, levels, first_fixed(size), wells, options).report.outcome == :converged
}

test "pockets of any shape settle where their wells take their gains" (
  ponds: PumpedPonds,
  seed: u32,
) {
  expect_ponds_settle(ponds, seed)
}

test "a pocket isn't moved off the wells that it has just come to rest on" {
  expect_ponds_settle(
    [
      PumpedPond { size: 5, share: 1 },
      PumpedPond { size: 4, share: 0 },
      PumpedPond { size: 3, share: 0 },
    ],
    4105,
  )
}

test "a cell that hops on and off a lowest level doesn't damp the steps to nothing" {
  expect_ponds_settle([PumpedPond { size: 5, share: 0 }, PumpedPond { size: 3, share: 0 }], 4020)
  expect_ponds_settle(
    [
      PumpedPond { size: 3, share: 5 },
      PumpedPond { size: 2, share: 0 },
      PumpedPond { size: 2, share: 0 },
    ],
    94187856,
  )
}

test "level_tolerance doesn't keep a well's cell from relaxing while it's far from balance" {
  expect_ponds_settle(
    [
      PumpedPond { size: 5, share: 1 },
      PumpedPond { size: 2, share: 0 },
      PumpedPond { size: 3, share: 5 },
      PumpedPond { size: 2, share: 1 },
    ],
    4,
  )
}

test "a closed basin that only rounding keeps from balancing isn't cut off" {
  basin = Network { ..tangle(12, each(0..10)), sources: List.filled(12, 0.1), rivers: [] }
  exact = Options { ..Options.new(0.0), budget_tolerance: 0.0 }
  solved = run(basin, [500.0; 12], [CellState.wet; 12], [well(3, 25.0, 480.0)], exact)
  expect solved.report.outcome == :failed(:stalled)
}

test "a pocket that gains nothing ends at its deepest well, if its steps are exact" (
  size: Side,
  seed: u32,
) {
  var rng = random.new(seed)
  pond = Network { ..hills(size, 3, seed).network, sources: List.filled(3 * size, 0.0) }
  wells =
    [well(0, 1.0, 12.0)] + draw_wells(edit rng, 0, 3 * size, 2.0).filter(one => one.rate > 1e-3)
  solved = run(
    pond,
    List.filled(3 * size, 14.0),
    List.filled(3 * size, CellState.wet),
    wells,
    Options { ..draw_options(edit rng), reduction: 1e-8, max_damping: 1.0 },
  )
  deepest = wells.map(one => one.lowest_level).min() else never
  expect_solved(solved, wells.map(_ => 0.0), List.filled(3 * size, deepest))
}

test "a pond within the tolerances isn't blamed while wells ask for more than can be added up" {
  network = line([0.0; 3]).beside(line([5e-4, 0.0]))
  wells = [well(1, F64.max_value(), 498.0), well(2, F64.max_value(), 497.0)]
  solved =
    run(network, [500.0; 5], first_fixed(5), wells, Options { ..usual, budget_tolerance: 0.0 })
  expect_solved(solved, [100.0, 100.0], [500.0, 498.0, 497.0, 500.0, 500.0])
}

test "among drawn pockets, the one whose wells can't balance it is named" (
  ponds: PumpedPonds,
  seed: u32,
) {
  var rng = random.new(seed)
  (drawn, all_wells) = draw_ponds(edit rng, ponds)
  size = drawn.sources.size
  wells = all_wells.map(one => Well { ..one, rate: min(one.rate, 30.0) })
  var network = drawn
  network.sources[1] += each(-500.0, 500.0)
  options = Options { ..draw_options(edit rng), max_rounds: 60 }
  report = run(network, List.filled(size, 7.0), first_fixed(size), wells, options).report
  expect report.outcome is :failed(:cut_off(cell)) and 1 <= cell <= ponds[0].size
}

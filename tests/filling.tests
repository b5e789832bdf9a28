// Pockets that fill or drain at the pace of `max_change`.

import ../solver/model { Cell, CellState }
import ../solver/networks { Network, River, are_near, first_fixed, grid, line }
import ../solver/options { Options }
import ../solver/report { Report }
import ../solver/strips { Strip }
import ../solver/transcripts { Run }
import ./runs { Side, paced, run_adjusted, run_plain, run_strip, run_with, tight, usual }

// Rain falls on a closed line of cells, whose only outlet is a spring in its first cell.
fn run_to_spring(spring_level: F64, options: Options, size: Size = 5) -> Run {
  network = line(List.filled(size, 1.0), [1.0])
  run_with(
    List.filled(size, 0.0),
    List.filled(size, CellState.wet),
    options,
    (edit cells) => {
      var rivers = List<River>()
      if cells[0].level > spring_level {
        rivers.push(River { cell: 0, stage: spring_level, conductance: 1.0 })
      }

      Network { ..network, rivers }.update(edit cells)
    },
    (proposed, edit outflows) => network.apply(proposed, edit outflows),
  )
}

test "with max_change, a closed basin fills until its spring runs" {
  spring_level = each(10.0, 1e6)
  max_change = each(2.0, F64.infinity())
  solved = run_to_spring(spring_level, Options { ..tight, max_change })
  if spring_level == 10.0 and max_change == 2.0 {
    expect are_near(solved.levels, [15.0, 19.0, 22.0, 24.0, 25.0], 1e-7)
  } else {
    expect solved.report.outcome is :failed(:cut_off(_))
    expect solved.report.history.size == if max_change == 2.0 { tight.max_rounds } else { 1 }
  }
}

test "with max_change, a well that's cut off by a dry ridge empties its pocket" {
  strip = Strip { bedrock: [0.0, 20.0, 0.0, 0.0], sources: [0.0, 0.0, 0.0, -1.0] }
  solved = run_strip(strip, [10.0; 4], first_fixed(4), Options { ..tight, max_change: 3.0 })
  expect solved.states == [:fixed, :dry, :dry, :dry]
}

test "with max_change, a well empties a pocket of just its own cell" {
  strip = Strip { bedrock: [0.0, 20.0, 0.0], sources: [0.0, 0.0, -1.0] }
  solved = run_strip(strip, [10.0; 3], first_fixed(3), Options { ..tight, max_change: 3.0 })
  expect solved.report.outcome == :converged and solved.states == [:fixed, :dry, :dry]
}

type PocketSizes = List<Side> where 1 <= it.size <= 4

test "with max_change, pockets of any size fill and drain" (sizes: PocketSizes) {
  options = Options { ..tight, max_change: 3.0 }
  expect run_to_spring(10.0, options, sizes[0]).levels[0].is_near(10.0 + F64(sizes[0]), 1e-7)

  // Each pocket lies behind a ridge, and has a well in every cell.
  var strip = Strip { bedrock: [0.0], sources: [0.0] }
  for size in sizes {
    strip.bedrock += [20.0] + List.filled(size, 0.0)
    strip.sources += [0.0] + List.filled(size, -1.0)
  }

  count = strip.bedrock.size
  drained = run_strip(strip, List.filled(count, 10.0), first_fixed(count), options)
  expect drained.states[1..].all(state => state is :dry)
  expect drained.levels.all(level => level >= -options.max_change)
}

test "a pocket isn't blamed if its spring has begun to run by the last round" {
  options = Options { ..tight, max_change: 3.0 }
  expect run_to_spring(10.0, Options { ..options, max_rounds: 4 }).report.outcome
    is :failed(:cut_off(_))
  expect run_to_spring(10.0, Options { ..options, max_rounds: 5 }).report.outcome
    == :failed(:out_of_rounds)
}

test "a pocket isn't blamed if a wetting front has reached it by the last round" {
  strip = Strip { bedrock: [0.0; 5], sources: [0.0, 0.0, 0.0, 0.0, 1.0] }
  options = Options { ..tight, max_change: 1.0, max_rounds: 2 }
  report = run_strip(strip, [10.0; 5], [:fixed, :dry, :dry, :wet, :wet], options).report
  expect report.outcome == :failed(:out_of_rounds)
}

// One or two joined cells start at 500, and each gets rain of 5. For a level of the first,
// `outlet` gives what it loses, and its leakage.
fn run_rainy_pocket(size: Size, options: Options, outlet: fn(F64) -> (F64, F64)) -> Run {
  (levels, states) = (List.filled(size, 500.0), List.filled(size, CellState.wet))
  run_adjusted(line(List.filled(size, 5.0)), levels, states, none, options, (edit cells) => {
    (lost, leakage) = outlet(cells[0].level)
    cells[0].source -= lost
    cells[0].leakage = leakage
  })
}

test "a pocket fills to a spring that's many rounds away" {
  wanted: List<F64> = each([510.10, 510.15], [510.05])
  solved = run_rainy_pocket(wanted.size, paced, level => {
    if level > 510.0 { (100.0 * (level - 510.0), 100.0) } else { (0.0, 0.0) }
  })

  expect solved.report.outcome == :converged and are_near(solved.levels, wanted, 0.005)
}

test "a pocket drains until its evaporation falls off" {
  solved = run_rainy_pocket(2, paced, level => {
    (10.0 * (level - 478.0).clamp(0.0, 2.0), if 478.0 < level < 480.0 { 10.0 } else { 0.0 })
  })

  expect solved.report.outcome == :converged and are_near(solved.levels, [479.0, 479.05], 0.005)
}

test "a pocket that's still filling at max_rounds is cut off" {
  size = each(1, 2)
  solved = run_rainy_pocket(size, Options { ..paced, max_rounds: 50 }, _ => (0.0, 0.0))
  expect solved.report.outcome is :failed(:cut_off(_)) and solved.report.history.size == 50
  expect solved.levels == List.filled(size, 500.0)
}

test "a pocket that swings around its pump's level is given up on early" {
  report = run_rainy_pocket(each(1, 2), Options { ..paced, max_rounds: 100_000 }, level => {
    (if level > 495.2 { 20.0 } else { 0.0 }, 0.0)
  }).report

  expect report.outcome is :failed(:cut_off(_)) and report.history.size <= 100
}

type Distance = Int where 1 <= it <= 40
type Rate = Int where 1 <= it <= 16

// A row of cells that starts at 500. Its last cell gains or loses `rate`, which carries its first
// toward a sill that's `distance` whole steps away.
data Basin { size: Side, is_filling: Bool, rate: Rate, distance: Distance }
type Basins = List<Basin> where 1 <= it.size <= 3

// What happens while a basin is past its sill. A pump takes twice the rate, and so turns it back.
type Sill = spring | pump | nothing

data Pace { is_damped: Bool, is_impatient: Bool, has_fine_steps: Bool }

fn Pace.options(self, max_rounds: Int) -> Options {
  Options {
    ..usual,
    max_rounds,
    max_change: 0.3,
    max_damping: if @is_damped { 0.4 } else { 1.0 },
    patience: if @is_impatient { 3 } else { 8 },
    reduction: if @has_fine_steps { 1e-8 } else { 0.1 },
  }
}

// The first basin's sill is `first_sill`, and the others' are `other_sills`.
fn run_basins(basins: [Basin], first_sill: Sill, other_sills: Sill, options: Options) -> Report {
  var network = Network { sources: [], links: [] }, firsts = List<Size>()
  for basin in basins {
    firsts.push(network.sources.size)
    network =
      network.beside(line(List.filled(basin.size - 1, 0.0) + [basin.sign() * F64(basin.rate)]))
  }

  size = network.sources.size
  (levels, states) = (List.filled(size, 500.0), List.filled(size, CellState.wet))
  run_adjusted(network, levels, states, none, options, (edit cells) => {
    for i, basin in basins {
      edit cell = cells[firsts[i]]
      sill = 500.0 + basin.sign() * F64(basin.distance) * options.max_damping * options.max_change
      if basin.sign() * (cell.level - sill) <= 0.0 { continue }
      match if i == 0 { first_sill } else { other_sills } {
        :spring => {
          (cell.source, cell.leakage) = (cell.source - 100.0 * (cell.level - sill), 100.0)
        }
        :pump => cell.source -= 2.0 * basin.sign() * F64(basin.rate)
        :nothing => {}
      }
    }
  }).report
}

fn Basin.sign(self) -> F64 {
  if @is_filling { 1.0 } else { -1.0 }
}

test "basins reach their springs, however far and whichever way" (basins: Basins, pace: Pace) {
  expect run_basins(basins, :spring, :spring, pace.options(400)).outcome == :converged
}

test "a basin with no outlet goes on until max_rounds, whatever the others do" (
  basins: Basins,
  pace: Pace,
  rounds: Distance,
) {
  options = pace.options(20 + rounds)
  report = run_basins(basins, :nothing, each(Sill.all), options)
  expect report.outcome is :failed(:cut_off(_)) and report.history.size == options.max_rounds
}

test "a basin that swings is given up on soon after it turns back" (basin: Basin, pace: Pace) {
  report = run_basins([basin], :pump, :pump, pace.options(1000))
  expect report.outcome is :failed(:cut_off(_))
  expect basin.distance < report.history.size <= 2 * basin.distance + 20
}

test "a basin that keeps drying and rewetting is given up on" (basin: Basin, pace: Pace) {
  options = pace.options(1000)
  is_put_back = each(true, false)
  bedrock = 500.0 - F64(basin.distance) * options.max_damping * options.max_change

  // Each cell loses in proportion to its conductance, so the basin stays level.
  inner = -2.0 * F64(basin.rate)
  sources =
    List.filled_by(basin.size, i => if 0 < i < basin.size - 1 { inner } else { inner / 2.0 })
  network = line(sources)
  report = run_with(
    List.filled(basin.size, 500.0),
    List.filled(basin.size, CellState.wet),
    options,
    (edit cells) => {
      if cells[0].state is :dry {
        cells.fill(Cell { level: if is_put_back { 500.0 } else { cells[0].level }, state: :wet })
      } else if cells[0].level <= bedrock {
        for edit cell in cells { cell.state = :dry }
        return true
      }

      network.update(edit cells)
    },
    (proposed, edit outflows) => network.apply(proposed, edit outflows),
  ).report
  expect report.outcome is :failed(:cut_off(_) | :flipping)
  expect report.history.size <= 6 * basin.distance + 30
}

test "a pocket goes on filling while a cell elsewhere keeps flipping" {
  strip = Strip { bedrock: [0.0, 0.0, 8.0, 1e6, 0.0], sources: [0.0, 0.0, -100.0, 0.0, 1.0] }
  report = run_strip(strip, [10.0; 5], first_fixed(5), paced).report
  expect report.outcome == :failed(:cut_off(4)) and report.history.size == paced.max_rounds
  expect report.flipping_cells.map(named => named.cell) == [2]
}

test "a closed basin fills even if the iterations always run out before they find it" {
  var basin = grid(6, 6, 100.0)
  basin.sources[35] = 20.0
  spring_level = each(510.0, F64.infinity())
  solved = run_with(
    [500.0; 36],
    [CellState.wet; 36],
    Options { ..paced, max_iterations: 4, max_rounds: 1000 },
    (edit cells) => {
      spring = River { cell: 0, stage: spring_level, conductance: 100.0 }
      Network { ..basin, rivers: [spring].filter(_ => cells[0].level > spring_level) }.update(
        edit cells
      )
    },
    (proposed, edit outflows) => basin.apply(proposed, edit outflows),
  )
  if spring_level.is_finite() {
    expect solved.report.outcome == :converged and solved.levels[0].is_near(510.2, 0.005)
  } else {
    expect solved.report.outcome is :failed(:cut_off(_)) and solved.report.history.size == 1000
  }
}

test "a pocket that no step has found is cut off, if it's draining at full pace at max_rounds" {
  var network = line([0.0; 2]).beside(line([0.0; 20]))
  network.sources[21] = -500.0
  options = Options { ..paced, max_iterations: 5, max_rounds: 50 }
  report = run_plain(network, [500.0; 22], first_fixed(22), options).report
  expect report.outcome is :failed(:cut_off(2..=21)) and report.history.size == 50
}

test "a pond whose gain is mere rounding isn't blamed when max_change uses up the rounds" {
  network = line([0.0, 1e6]).beside(line([0.1, 0.2, -0.3]))
  options = Options { ..paced, cell_tolerance: 0.0, max_rounds: 5 }
  expect run_plain(network, [500.0; 5], first_fixed(5), options).report.outcome
    == :failed(:out_of_rounds)
}

// Whole solves with `level_tolerance`.

import random
import ../aquifer
import ../solver/model { CellState }
import ../solver/networks { Link, Network, are_near, first_fixed, line }
import ../solver/options { Options }
import ../solver/terrains { hills }
import ../solver/transcripts { Run }
import ../solver/wells { Well }
import ./runs {
  Trial, clay, draw_wells, expect_solved, pick, run, run_adjusted, run_level, run_refused, well,
}

// Clay's flows are well within this `cell_tolerance`, so only `level_tolerance` finds its levels.
const by_levels = Options { ..Options.new(0.01), level_tolerance: 0.001 }

// Ten cells of sand, and then ten of clay. Cell 5 has the source.
fn clay_line(source: F64) -> Network {
  line(
    List.filled_by(20, i => if i == 5 { source } else { 0.0 }),
    List.filled(9, 500.0) + List.filled(10, clay),
  )
}

const clay_line_levels: List<F64> = [500.0, 496.0, 492.0, 488.0, 484.0] + List.filled(15, 480.0)

test "the far end of a line of clay comes down, but only with the option on" {
  expect_solved(run_level(clay_line(-2000.0), [], by_levels), [], clay_line_levels)

  unwatched = run_level(clay_line(-2000.0), [], Options.new(0.01))
  expect unwatched.report.outcome == :converged and unwatched.report.history.size == 2
  expect unwatched.levels[19] == 500.0
}

test "it does so with damped or limited steps, and with a well" {
  options = each(
    by_levels,
    Options { ..by_levels, max_damping: 0.25 },
    Options { ..by_levels, max_change: 0.5 },
  )
  expect_solved(run_level(clay_line(-2000.0), [], options), [], clay_line_levels)
  expect_solved(
    run_level(clay_line(0.0), [well(5, 2000.0, 470.0)], options),
    [2000.0],
    clay_line_levels,
  )
}

test "rain on clay beside a well that's cut back finds its level" {
  network = line([0.0, 0.0, 0.0, 0.0, 0.002], [100.0, 100.0, 100.0, clay])
  solved = run_level(network, [well(3, 250.0, 494.0)], by_levels)
  expect_solved(solved, [200.0], [500.0, 498.0, 496.0, 494.0, 514.0])
  expect solved.levels[3] == 494.0
}

test "it takes one more round to see that the levels have stopped" {
  network = line([0.0, -250.0])
  solved = run_level(network, [], by_levels)
  expect_solved(solved, [], [500.0, 497.5])
  expect solved.report.history.size == 3

  hurried = run_level(network, [], Options { ..by_levels, max_rounds: 2 })
  expect hurried.report.outcome == :failed(:still_moving(1)) and hurried.levels[1] == 500.0
  expect run_level(network, [], Options { ..by_levels, max_rounds: 1 }).report.outcome
    == :failed(:out_of_rounds)
}

test "a step of exactly the tolerance is small enough" {
  expect run_level(line([0.0, -250.0]), [], Options {
    ..by_levels,
    level_tolerance: 2.5,
  }).report.history.size == 2
}

test "a step counts for what it asked, and not for what max_change left of it" {
  network = line([0.0, -0.012], [clay])
  options = Options { ..by_levels, level_tolerance: 1.0, max_change: 0.5 }
  expect run_level(network, [], Options { ..options, max_rounds: 100 }).report.outcome
    == :failed(:still_moving(1))

  solved = run_level(network, [], Options { ..options, max_rounds: 300 })
  expect solved.report.outcome == :converged and solved.levels[1].is_near(380.0, 1.0)
}

test "the cell that was asked to move furthest is named, the first of any that tie" {
  links = List.filled_by(4, i => Link { from: 0, to: i + 1, conductance: 100.0 })
  sign = each(1.0, -1.0)
  star = Network { sources: [0.0, 100.0, 200.0 * sign, -200.0 * sign, 150.0], links }
  expect run_level(star, [], Options { ..by_levels, max_rounds: 2 }).report.outcome
    == :failed(:still_moving(2))
}

// Rain in the sand at the far end has to cross two links of clay. Cell 1 has the source.
fn clay_band(source: F64) -> Network {
  line([0.0, source, 0.0, 0.0, 0.002], [500.0, clay, clay, 500.0])
}

const clay_band_levels: List<F64> = [500.0, 500.0, 520.0, 540.0, 540.0]

test "a start that balances with its clay far out is solved, but only with the option on" {
  expect_solved(run_level(clay_band(0.0), [], by_levels), [], clay_band_levels)

  hurried = run_level(clay_band(0.0), [], Options { ..by_levels, max_rounds: 1 })
  expect hurried.report.outcome == :failed(:still_moving(4)) and hurried.levels == [500.0; 5]

  unwatched = run_level(clay_band(0.0), [], Options.new(0.01))
  expect unwatched.report.outcome == :converged and unwatched.report.history.size == 1
  expect unwatched.levels == [500.0; 5]
}

test "a start that's right comes back unchanged in one round" {
  options = Options { ..by_levels, max_rounds: each(1, 200) }
  solved = run(clay_band(0.0), clay_band_levels, first_fixed(5), [], options)
  expect solved.report.outcome == :converged and solved.levels == clay_band_levels

  // The round shows the step that tested it, of which none was taken.
  expect solved.report.history is [round]
    and 0.0 < round.step.largest_change < by_levels.level_tolerance
    and round.step.damping == 0.0
}

test "a start isn't a success if the model's last word on it doesn't balance" {
  network = line([0.0, -250.0])
  var levels = [500.0, 497.5], states = first_fixed(2), times_asked = 0
  report = aquifer.solve(
    edit levels,
    edit states,
    Options { ..by_levels, max_rounds: 1 },
    (edit cells) => network.update(edit cells),
    (proposed, edit outflows) => {
      if proposed[0] == 500.0 { times_asked += 1 }
      times_asked > 1 or network.apply(proposed, edit outflows)
    },
  )
  expect report.outcome == :failed(:out_of_rounds)
}

test "a start from the last answer follows a change in the rain" {
  var network = line([0.0, 0.0, 0.0, -250.0, 0.002], [100.0, 100.0, 100.0, clay])
  first = run_level(network, [], by_levels)
  expect_solved(first, [], [500.0, 497.5, 495.0, 492.5, 512.5])

  network.sources[4] = 0.008
  second = run(network, first.levels, first.states, [], by_levels)
  expect_solved(second, [], [500.0, 497.5, 495.0, 492.5, 572.5])
}

test "a first step that's small only because it's loose isn't the last" {
  solved = run_level(clay_band(-0.4), [], by_levels)
  expect_solved(solved, [], [500.0, 499.999, 519.999, 539.999, 539.999])
}

test "a bad level_tolerance is named before the model is called" {
  options = Options { ..by_levels, level_tolerance: each(-1.0, F64.infinity(), F64.nan()) }
  report = run_refused([500.0; 2], first_fixed(2), [], options)
  expect report.outcome == :failed(:bad_option("level_tolerance"))
}

test "a fine reduction is followed even once the flows are within the tolerances" {
  wells = each([well(5, 2000.0, 470.0)], List<Well>())
  network = clay_line(if wells.is_empty() { -2000.0 } else { 0.0 })
  var start = copy clay_line_levels
  (start[1], start[10], start[19]) = (496.001, 481.0, 500.0)
  solved = run(network, start, first_fixed(20), wells, Options { ..by_levels, reduction: 1e-9 })
  expect solved.report.history[0].step.reduction <= 1e-9
  expect solved.report.history.size == 3 and are_near(solved.levels, clay_line_levels, 1e-4)
}

test "a round that balances as a cell flips still takes its step" {
  network = line([0.0, -0.002], [clay])
  solved = run_adjusted(network, [500.0; 2], [:fixed, :dry], [], by_levels, (edit cells) => {
    cells[1].state = :wet
  })

  expect_solved(solved, [], [500.0, 480.0])
}

test "a pocket's move to its well counts, even if it's just one cell" {
  size = each(1, 2)
  pond = line(List.filled(size, 10.0 / F64(size)))
  (levels, states) = (List.filled(size, 500.0), List.filled(size, CellState.wet))
  wells = [well(size - 1, 25.0, each(480.0, 520.0))]
  solved = run(pond, levels, states, wells, by_levels)
  expect solved.report.outcome == :converged and solved.levels[size - 1] == wells[0].lowest_level

  hurried = run(pond, levels, states, wells, Options { ..by_levels, max_rounds: 2 })
  expect hurried.report.outcome is :failed(:still_moving(_))
}

// One or two joined cells start at 500, and get rain until they're above 501.2.
fn run_filling(size: Size, options: Options) -> Run {
  (levels, states) = (List.filled(size, 500.0), List.filled(size, CellState.wet))
  run_adjusted(line(List.filled(size, 0.0)), levels, states, [], options, (edit cells) => {
    for edit cell in cells {
      if cell.level <= 501.2 { cell.source = 5.0 }
    }
  })
}

test "a pocket that fills is still moving, however small max_change is" {
  size = each(1, 2)
  options = Options { ..by_levels, level_tolerance: each(0.001, 1e9), max_change: 0.5 }
  expect run_filling(size, Options { ..options, max_rounds: 4 }).report.outcome
    == :failed(:still_moving(0))

  solved = run_filling(size, options)
  expect_solved(solved, [], List.filled(size, 501.5))
  expect solved.report.history.size == 5
}

test "a pocket that's on its way to its well at max_rounds still only needs more rounds" {
  size = each(1, 2)
  report = run(
    line(List.filled(size, 5.0)),
    List.filled(size, 500.0),
    List.filled(size, CellState.wet),
    [well(0, 25.0, each(100.0, 900.0))],
    Options { ..by_levels, max_change: 0.5 },
  ).report
  expect report.outcome == :failed(:out_of_rounds) and report.history.size == by_levels.max_rounds
}

test "it's no stall while damped steps in clay shrink, though the imbalance stands still" {
  // A trickle in the last cell, which is dry, is within the tolerances and dwarfs the clay's flow.
  network = line([0.0, -0.02, -2e-8, 0.005], [100.0, 1e-9, 0.0])
  options = Options { ..by_levels, max_damping: 0.25, reduction: 1e-12 }
  solved = run(network, [500.0; 4], [:fixed, :wet, :wet, :dry], [], options)
  expect_solved(solved, [], [500.0, 500.0, 480.0, 500.0])
}

test "a level that swings for ever within the flows' tolerances is given up on early" {
  network = line([0.0, -250.0, 0.0], [100.0, clay])
  swung = run_adjusted(network, [500.0; 3], first_fixed(3), [], by_levels, (edit cells) => {
    cells[2].source = if cells[2].level > 497.0 { -0.002 } else { 0.002 }
  })

  expect swung.report.outcome == :failed(:still_moving(2)) and swung.report.history.size < 100
}

// A pump draws on a fixed cell. Apart from them lies a pond of two cells, joined by `conductance`.
fn run_beside_pond(conductance: F64, gain: F64, wells: [Well], options: Options) -> Run {
  run_level(line([0.0, -250.0]).beside(line([gain, 0.0], [conductance])), wells, options)
}

test "a pond within the tolerances comes to rest, even in clay and with a well" {
  options = Options {
    ..by_levels,
    reduction: each(0.1, 1e-8),
    max_change: each(0.5, F64.infinity()),
  }

  wells: List<Well> = each([], [well(3, 25.0, 9000.0)], [well(3, 0.001, 0.0)])
  (conductance, gain) = (each(100.0, clay), each(0.0, 0.002, -0.002))
  solved = run_beside_pond(conductance, gain, wells, options)
  expect solved.report.outcome == :converged and solved.levels[1].is_near(497.5, 0.005)

  // It has no one true level, but its cells end up with equal shares of its gain.
  flow = (gain + solved.report.yields.sum()) / 2.0
  expect (solved.levels[2] - solved.levels[3]).is_near(flow / conductance, 0.005)
}

// The first cell is fixed, and a pump beside it keeps the start from balancing.
fn draw_grid(trial: Trial) -> Network {
  var network = hills(trial.width, trial.height + 1, trial.seed).network
  network.sources[1] = -1.0
  network
}

fn draw_pace(edit rng: random.Rng) -> Options {
  Options {
    ..by_levels,
    max_rounds: 2000,
    reduction: pick(edit rng, [0.1, 1e-10]),
    max_damping: pick(edit rng, [0.25, 1.0]),
    max_change: pick(edit rng, [3.0, F64.infinity()]),
  }
}

test "a start that balances ends within the tolerance of elimination" (trial: Trial) {
  var rng = random.stream(trial.seed, 6), network = draw_grid(trial)
  for edit link in network.links { link.conductance *= pick(edit rng, [clay, 100.0]) }
  size = network.sources.size
  network.sources = List.filled_by(size, _ => clay * rng.float())
  exact = network.exact_levels(List.filled(size, 500.0), first_fixed(size))
  solved = run_level(network, [], by_levels)
  expect solved.report.history[0].balance.is_acceptable(by_levels)
  expect solved.report.outcome == :converged
  expect are_near(solved.levels, exact, by_levels.level_tolerance)
}

test "a start that's only just out of balance ends near elimination too" (trial: Trial) {
  var rng = random.stream(trial.seed, 6), network = draw_grid(trial)
  for edit link in network.links[1..] { link.conductance *= pick(edit rng, [clay, 100.0]) }
  size = network.sources.size
  network.links[0].conductance = 500.0
  network.sources = List.filled_by(size, _ => clay * rng.float())
  network.sources[1] = -0.5 * rng.float()

  // A well that's far above its lowest level is just a source.
  wells: List<Well> = each([], [well(1, 0.01, 400.0)])
  solved = run_level(network, wells, by_levels)
  network.sources[1] -= wells.sum(one => one.rate)
  exact = network.exact_levels(List.filled(size, 500.0), first_fixed(size))
  expect solved.report.outcome == :converged and are_near(solved.levels, exact, 0.01)
}

test "sand among clay ends within the tolerance of elimination" (trial: Trial) {
  var rng = random.stream(trial.seed, 6), network = draw_grid(trial)
  for edit link in network.links {
    if link.from > 0 and rng.chance(0.5) { link.conductance *= clay }
  }

  for edit source in network.sources[2..] { source = clay * rng.normal() }
  size = network.sources.size
  exact = network.exact_levels(List.filled(size, 500.0), first_fixed(size))
  solved = run_level(network, [], draw_pace(edit rng))
  expect solved.report.outcome == :converged
  expect are_near(solved.levels, exact, by_levels.level_tolerance)
}

test "wells in clay end at the levels that balancing one cell at a time does" (trial: Trial) {
  var rng = random.stream(trial.seed, 6), network = draw_grid(trial)
  size = network.sources.size
  for edit link in network.links { link.conductance *= clay }
  for edit source in network.sources[2..] { source = clay * rng.normal() }

  // Only the pump's own link is in sand.
  network.links[0].conductance = 1.0
  wells =
    draw_wells(edit rng, 2, size, 490.0).map(drawn => Well { ..drawn, rate: clay * drawn.rate })
  exact = network.levels_with_wells(List.filled(size, 500.0), first_fixed(size), wells)
  solved = run_level(network, wells, draw_pace(edit rng))
  expect solved.report.outcome == :converged and are_near(solved.levels, exact, 0.005)
}

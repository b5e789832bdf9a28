// Whole solves with evaporation that fades with depth.

import random
import ../solver/model { Cell, CellState }
import ../solver/networks { Network, first_column_fixed, first_fixed, grid, line }
import ../solver/options { Options }
import ../solver/transcripts { Run }
import ../solver/wells { Well }
import ./runs { Trial, draw_wells, expect_solved, pick, run_adjusted, usual, watchful }

// A cell that evaporates `rate` at `top` and above, falling in a straight line to nothing at
// `bottom`.
data Pan { cell: Size, rate: F64, top: F64 = 496.0, bottom: F64 = 495.0 }

fn Pan.evaporate(self, edit cell: Cell) {
  depth = @top - @bottom
  cell.source -= @rate * ((cell.level - @bottom) / depth).clamp(0.0, 1.0)
  if @bottom < cell.level < @top { cell.leakage += @rate / depth }
}

data SaltFlat { network: Network, pans: List<Pan>, states: List<CellState> }

fn SaltFlat.run(self, options: Options = usual, wells: [Well] = [], start: F64 = 500.0) -> Run {
  run_adjusted(
    @network,
    List.filled(@states.size, start),
    @states,
    wells,
    options,
    (edit cells) => {
      for pan in @pans { pan.evaporate(edit cells[pan.cell]) }
    },
  )
}

test "one cell finds the level at which its evaporation fades" {
  flat = SaltFlat {
    network: line([0.0; 2], [10.0]),
    pans: [Pan { cell: 1, rate: 100.0 }],
    states: first_fixed(2),
  }

  expect_solved(flat.run(Options { ..usual, max_rounds: each(15, 200) }), [], [500.0, 495.455])
}

// A grid of 10 by 10 with rain, whose first column is fixed and whose last five evaporate.
fn square_flat() -> SaltFlat {
  cells = List<Size>.filled_by(100, i => i)
  sources = cells.map(cell => if cell % 10 == 0 { 0.0 } else { 0.5 })
  SaltFlat {
    network: Network { ..grid(10, 10, 10.0), sources },
    pans: cells.filter(cell => cell % 10 >= 5).map(cell => Pan { cell, rate: 500.0 }),
    states: first_column_fixed(10, 10),
  }
}

test "so does a salt flat" {
  solved = square_flat().run(Options { ..usual, max_rounds: each(50, 199, 200) })
  expect solved.report.outcome == :converged and solved.report.history.size <= 50
  for row in solved.levels.chunks(10) {
    expect row[4].is_near(496.118, 0.005) and row[9].is_near(495.001, 0.005)
  }
}

// A grid with rain, whose first column is fixed. Its last few evaporate, on ground that may be
// uneven.
fn draw_flat(edit rng: random.Rng, trial: Trial) -> SaltFlat {
  (width, height) = (trial.width + 1, trial.height)
  var network = grid(width, height, 10.0.pow(2.0 * rng.float()))
  for edit link in network.links { link.conductance *= rng.normal().exp() }
  network.sources.fill(2.0 * rng.float())

  (rate, depth) = (pick(edit rng, [20.0, 100.0, 2000.0]), pick(edit rng, [0.1, 1.0, 3.0]))
  (first_column, relief) = (1 + rng.below(width - 1), pick(edit rng, [0.0, 3.0]))
  var pans = List<Pan>()
  for cell in 0..width * height {
    top = 496.0 + relief * rng.float()
    if cell % width >= first_column { pans.push(Pan { cell, rate, top, bottom: top - depth }) }
  }

  SaltFlat { network, pans, states: first_column_fixed(width, height) }
}

test "any salt flat is solved at the default options" (trial: Trial) {
  var rng = random.new(trial.seed)
  expect draw_flat(edit rng, trial).run().report.outcome == :converged
}

test "and with wells or level_tolerance" (trial: Trial) {
  var rng = random.new(trial.seed)
  flat = draw_flat(edit rng, trial)
  wells =
    draw_wells(edit rng, 1, flat.states.size, 488.0).filter(one => flat.states[one.cell] is :wet)
  expect flat.run(watchful).report.outcome == :converged
  expect flat.run(each(usual, watchful), wells).report.outcome == :converged
}

// The option changes where the iterations end, so any one flat may take a little more or less.
test "300 salt flats need no more rounds in all without level_tolerance than with it" {
  var plain_rounds = 0, watched_rounds = 0
  for seed in 0..300 {
    var rng = random.new(seed)
    flat = draw_flat(edit rng, Trial { width: 5, height: 5, seed: 0 })
    (plain, watched) = (flat.run().report, flat.run(watchful).report)
    expect plain.outcome == :converged and watched.outcome == :converged
    plain_rounds += plain.history.size
    watched_rounds += watched.history.size
  }

  expect plain_rounds <= watched_rounds
}

test "a salt flat gets the same help, just as early, without level_tolerance" (trial: Trial) {
  var rng = random.new(trial.seed)
  flat = draw_flat(edit rng, trial)

  // These leave the option no other way to change a step. It's too soon for a stall.
  exact = Options { ..Options.new(0.0), reduction: 1e-6, max_rounds: 15 }
  plain = flat.run(exact).report.history
  watched = flat.run(Options { ..exact, level_tolerance: 0.001 }).report.history
  for i in 0..min(plain.size, watched.size) { expect plain[i].balance == watched[i].balance }
}

// One that's nearly closed, on rough ground. Its evaporation is weak, and fades within centimeters.
fn draw_sheltered_flat(trial: Trial) -> SaltFlat {
  var rng = random.new(trial.seed), flat = draw_flat(edit rng, trial)
  shelter = 10.0.pow(-3.0 * rng.float())
  for edit link in flat.network.links {
    if flat.states[link.from] is :fixed { link.conductance *= shelter }
  }

  (rate, depth) = (pick(edit rng, [2.0, 5.0, 20.0]), pick(edit rng, [0.02, 0.1]))
  for edit pan in flat.pans {
    top = 496.0 + 3.0 * rng.float()
    pan = Pan { cell: pan.cell, rate, top, bottom: top - depth }
  }

  flat.network.sources.fill(rng.float() * rate * F64(flat.pans.size) / F64(flat.states.size))
  flat
}

// Careful steps alone stall on the first, and never stop finding new ramps on the second.
test "a sheltered basin is solved, though careful steps go round in circles" {
  flat = draw_sheltered_flat(Trial { width: 3, height: 2, seed: each(49, 2185) })
  expect flat.run().report.outcome == :converged
}

test "and so is any other" (trial: Trial) {
  expect draw_sheltered_flat(trial).run().report.outcome == :converged
}

// These take no short steps, which README.md gives as a limit.
test "with wells or level_tolerance, a sheltered basin keeps its answer, even if that's a stall" {
  flat = draw_sheltered_flat(Trial { width: 3, height: 2, seed: 49 })
  expect flat.run(watchful).report.outcome == :failed(:stalled)
  trickle = Well { cell: 1, rate: 0.001, lowest_level: 400.0 }
  expect flat.run(wells: [trickle]).report.outcome == :failed(:stalled)
}

// A basin with no fixed cell, and less rain than its salt flat can take.
fn draw_closed_flat(trial: Trial) -> SaltFlat {
  var rng = random.new(trial.seed), flat = draw_flat(edit rng, trial)
  flat.states.fill(:wet)
  flat.network.sources.fill(0.1 * rng.float() * flat.pans[0].rate / F64(trial.width + 1))
  flat
}

fn Pan.middle(self) -> F64 { (@top + @bottom) / 2.0 }

test "so is a closed basin whose whole flat starts where its evaporation fades" (trial: Trial) {
  var flat = draw_closed_flat(trial)
  pan = flat.pans[0]
  flat.pans = flat.pans.map(other => Pan { ..pan, cell: other.cell })
  expect flat.run(start: pan.middle()).report.outcome == :converged
}

test "a closed basin that has to drain to a ramp it has never met needs max_change" {
  flat = draw_closed_flat(Trial { width: 3, height: 5, seed: 6 })
  start = each(500.0, flat.pans[0].middle())
  expect flat.run(start: start).report.outcome is :failed(:cut_off(_))
  expect flat.run(Options { ..usual, max_change: 0.05 }, start: start).report.outcome == :converged
}

test "so do two cells that start far above their ramp" {
  flat = SaltFlat {
    network: line([5.0; 2]),
    pans: [Pan { cell: 0, rate: 20.0, top: 480.0, bottom: 478.0 }],
    states: [:wet, :wet],
  }

  expect flat.run().report.outcome is :failed(:cut_off(_))
  expect_solved(flat.run(Options { ..usual, max_change: 0.5 }), [], [479.0, 479.05])
}

test "a salt flat keeps its exact answer if it has wells or level_tolerance, or no step leaps" {
  watched = square_flat().run(watchful)
  expect watched.report.history.size == 14 and watched.levels[4] == 496.11799083428787

  pumped = square_flat().run(wells: [Well { cell: 3, rate: 20.0, lowest_level: 490.0 }])
  expect pumped.report.history.size == 13 and pumped.levels[4] == 495.5931053369143

  var gentle = square_flat()
  for edit pan in gentle.pans { pan.top = 505.0 }
  solved = gentle.run()
  expect solved.report.history.size == 8 and solved.levels[4] == 496.25309557505665
}

test "a salt flat that needs more rounds than it's given runs out of them" {
  (max_rounds, max_damping) = each((2, 1.0), (5, 1.0), (199, 0.02), (200, 0.02))
  failed = square_flat().run(Options { ..usual, max_rounds, max_damping })
  expect failed.report.outcome == :failed(:out_of_rounds)
  expect failed.report.history.size == max_rounds and failed.levels.all(level => level == 500.0)
}

test "a flow that jumps is still a stall" {
  flat = SaltFlat {
    network: line([0.0; 2], [10.0]),
    pans: [Pan { cell: 1, rate: 100.0, top: 495.0 + 6e-14 }],
    states: first_fixed(2),
  }

  report = flat.run(Options { ..usual, level_tolerance: each(0.0, 0.001) }).report
  expect report.outcome == :failed(:stalled) and report.history.size < 100
}

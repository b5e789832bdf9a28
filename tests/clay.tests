// Wells in sand that's parted by clay.

import random
import ../solver/model { CellState, Preconditioning }
import ../solver/networks { Network, are_near, first_column_fixed, first_fixed, grid, line }
import ../solver/options { Options }
import ../solver/wells { Well }
import ./runs { Trial, clay, expect_solved, pick, run, run_by, run_level, usual, watchful, well }

// The default options, with `level_tolerance` off and on.
fn defaults() -> Options { each(usual, watchful) }

test "two wells behind clay share the rain at their lowest level" {
  network = line([0.0, 0.0, 0.0, 50.0, 5.0, 0.0], [0.01, 500.0, 0.01, 500.0, 500.0])
  solved = run_level(network, [well(3, 1000.0, 490.0), well(4, 10.0, 490.0)], defaults())
  expect solved.report.outcome == :converged and are_near(solved.report.yields, [50.05, 5.0], 0.005)
  expect are_near(solved.levels[1..3], [495.0; 2], 0.1)
  expect are_near(solved.levels[3..], [490.0; 3], 0.005)
}

test "a well behind clay drains its sand, and the sand beyond" {
  network = line([0.0; 6], [clay, 100.0, 100.0, clay, 100.0])
  wells = [well(3, 100.0, 495.0), well(4, 250.0, 499.0)]
  solved = run_level(network, wells, watchful)
  expect_solved(solved, [0.0005, 0.0], [500.0, 495.0, 495.0, 495.0, 495.0, 495.0])
}

test "loose steps that each leave most of the imbalance don't crawl to a stall" {
  network = line(
    [0.0, 0.0, 0.0, 0.0, 50.0, 0.0, 0.0, 0.002, 50.0, 0.0, 0.0],
    [0.01, 0.01, 500.0, 1.0, 100.0, 0.01, 0.01, clay, clay, 100.0],
  )
  wells = [
    well(1, 10.0, 470.0),
    well(1, 100.0, 499.0),
    well(5, 1000.0, 495.0),
    well(1, 1000.0, 495.0),
  ]
  report = run_level(network, wells, defaults()).report
  expect report.outcome == :converged and report.history.size < 10
}

// Square blocks of sand, of side `block`, with clay between them.
fn blocks(width: Size, height: Size, block: Size, sand: F64, between: F64) -> Network {
  var network = grid(width, height, sand)
  for edit link in network.links {
    if link.from % width / block != link.to % width / block
        or link.from / width / block != link.to / width / block {
      link.conductance = between
    }
  }

  network
}

test "37 wells in blocks of sand find their yields" {
  cells = List.filled_by(39, i => 7 + 23 * i).filter(cell => cell % 30 != 0)
  wells = List.filled_by(cells.size, i => well(cells[i], 250.0, 470.0 + 10.0 * F64(i % 3)))
  network = blocks(30, 30, 5, 500.0, clay)
  solved = run(network, [500.0; 900], first_column_fixed(30, 30), wells, defaults())
  expect solved.report.outcome == :converged and wells.size == 37
  expect solved.report.yields.sum().is_near(1250.07, 0.05)
}

// Rains on some of the cells, and returns wells for some of those that aren't fixed.
fn draw_pumping(edit rng: random.Rng, edit network: Network, states: [CellState]) -> List<Well> {
  var wells = List<Well>()
  for cell, state in states {
    if state is :fixed { continue }
    network.sources[cell] = pick(edit rng, [0.0, 0.0, 0.0, 0.002, 5.0, 50.0])
    if rng.chance(0.3) {
      rate = pick(edit rng, [10.0, 250.0, 1000.0])
      wells.push(well(cell, rate, pick(edit rng, [470.0, 490.0, 495.0, 499.0])))
    }
  }

  wells
}

test "any line of sand and clay with wells is solved at the default options" (seed: u32) {
  var rng = random.new(seed)
  (options, preconditioning) = (defaults(), each(Preconditioning.all))

  // Only about one line in 500 is hard.
  for _ in 0..20 {
    links = List.filled_by(3 + rng.below(8), _ => pick(edit rng, [clay, 0.01, 100.0, 500.0]))
    size = links.size + 1
    var network = line(List.filled(size, 0.0), links)
    wells = draw_pumping(edit rng, edit network, first_fixed(size))
    levels = List.filled(size, 500.0)
    solved = run_by(preconditioning, network, levels, first_fixed(size), wells, options)
    expect solved.report.outcome == :converged
  }
}

test "so is any grid of blocks" (trial: Trial) {
  (width, height) = (trial.width + 3, trial.height + 1)
  states = first_column_fixed(width, height)
  var rng = random.new(trial.seed)
  var network = blocks(width, height, 2 + rng.below(2), 500.0, pick(edit rng, [clay, 0.01]))
  wells = draw_pumping(edit rng, edit network, states)
  solved = run(network, List.filled(states.size, 500.0), states, wells, defaults())
  expect solved.report.outcome == :converged
}

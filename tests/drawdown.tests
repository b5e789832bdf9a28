// How far down wells may take the water.

import random
import ../solver/model { Preconditioning }
import ../solver/networks { Link, Network, first_fixed, line }
import ../solver/options { Options }
import ../solver/terrains { Ground, Terrain, hills }
import ../solver/transcripts { Run }
import ../solver/wells { Well }
import ./runs { Trial, expect_solved, pick, run_ground, usual, well }

// All the bedrock is at 480, and a dry cell may or may not rewet.
fn flat_ground(network: Network) -> Terrain {
  Terrain {
    bedrock: List.filled(network.sources.size, 480.0),
    network,
    rewet_depth: each(0.5, F64.infinity()),
  }
}

// All the cells start at 500, and the first is fixed.
fn run_terrain(take terrain: Terrain, wells: [Well], options: Options = usual) -> Run {
  size = terrain.bedrock.size
  with Ground = take terrain {
    run_ground(
      List.filled(size, 500.0),
      first_fixed(size),
      wells,
      options,
      each(Preconditioning.all),
    )
  }
}

test "a well that has to stop a meter above the bedrock doesn't dry its cell" {
  (source, levels, amount) = each(
    (5.0, [500.0, 499.679, 483.103, 481.0], 326.20),
    (-5.0, [500.0, 499.669, 483.101, 481.0], 325.87),
  )

  terrain = flat_ground(line([0.0, source, 0.0, 0.0], [50.0, 1.0, 50.0]))
  solved = run_terrain(terrain, [well(2, 10.0, 490.0), well(3, 5000.0, 481.0)])
  expect_solved(solved, [0.0, amount], levels)
  expect solved.levels[3] == 481.0 and solved.states == first_fixed(4)
}

test "a well doesn't dry a cell beyond it" {
  terrain = flat_ground(line([0.0, 5.0, 0.0, 0.0], [10.0, 10.0, 1.0]))
  solved = run_terrain(terrain, [well(1, 5000.0, 482.0)])
  expect_solved(solved, [3605.0], [500.0, 482.0, 482.0, 482.0])
  expect solved.states == first_fixed(4)
}

// A grid with some rain, whose links run from 0.1 to 100, and wells that stop at `low` or above.
fn draw_plain(edit rng: random.Rng, trial: Trial, low: F64) -> (Network, List<Well>) {
  var network = hills(trial.width + 2, trial.height, trial.seed).network
  for edit link in network.links { link.conductance = 10.0.pow(3.0 * rng.float() - 1.0) }
  for edit source in network.sources { source = pick(edit rng, [0.0, 0.0, 5.0]) * rng.float() }
  wells = List.filled_by(1 + rng.below(4), _ => Well {
    cell: 1 + rng.below(network.sources.size - 1),
    rate: pick(edit rng, [10.0, 1000.0, 5000.0, 1e9]),
    lowest_level: low + pick(edit rng, [0.0, 0.0, 1.0, 9.0]),
  })

  (network, wells)
}

test "no well dries bedrock that's a centimeter below them all, whatever the options" (
  trial: Trial,
) {
  var rng = random.stream(trial.seed, 7)
  (network, wells) = draw_plain(edit rng, trial, 480.01)
  options = Options {
    ..usual,
    max_rounds: 40,
    max_iterations: pick(edit rng, [1, 3, 10_000]),
    reduction: pick(edit rng, [1e-8, 0.1, 0.9]),
    max_damping: pick(edit rng, [0.5, 1.0]),
    max_change: pick(edit rng, [15.0, F64.infinity()]),
    level_tolerance: pick(edit rng, [0.0, 1e-3]),
  }

  solved = run_terrain(flat_ground(network), wells, options)
  expect solved.report.history.all(round => round.dry_cells == 0)
}

test "nor does one beside the model's own small sinks, or a deeper well far off" (trial: Trial) {
  var rng = random.stream(trial.seed, 7)
  (network, wells) = draw_plain(edit rng, trial, 481.0)
  var terrain = flat_ground(network), all_wells = wells
  if rng.chance(0.5) {
    for edit source in terrain.network.sources { source -= 1e-4 }
  } else {
    far = terrain.bedrock.size
    terrain.bedrock.push(300.0)
    terrain.network.sources.push(0.0)
    terrain.network.links.push(Link { from: 0, to: far, conductance: 1.0 })
    all_wells.push(well(far, 1.0, 310.0))
  }

  solved = run_terrain(terrain, all_wells)
  expect solved.report.outcome == :converged
  expect solved.report.history.all(round => round.dry_cells == 0)
}

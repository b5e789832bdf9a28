// How far down wells may take the water. Each solve is audited against what the model really
// answered.

import ../solver/model { Preconditioning }
import ../solver/networks { Network, first_fixed }
import ../solver/options { Options }
import ../solver/terrains { Ground, Terrain }
import ../solver/transcripts { Run }
import ../solver/wells { Well }
import ./runs { expect_solved, layers, run_ground, usual, well }

// All the bedrock is at 480, and a dry cell may or may not rewet.
fn flat_ground(network: Network) -> Terrain {
  Terrain {
    bedrock: List.filled(network.sources.size, 480.0),
    network,
    rewet_depth: each(0.5, F64.infinity()),
  }
}

// All the cells start at 500, and the first is fixed.
fn run_terrain(take terrain: Terrain, wells: [Well], options: Options = usual) -> Run {
  size = terrain.bedrock.size
  with Ground = take terrain {
    run_ground(
      List.filled(size, 500.0),
      first_fixed(size),
      wells,
      options,
      each(Preconditioning.all),
    )
  }
}

test "a well that has to stop a meter above the bedrock doesn't dry its cell" {
  (source, levels, amount) = each(
    (5.0, [500.0, 499.679, 483.103, 481.0], 326.20),
    (-5.0, [500.0, 499.669, 483.101, 481.0], 325.87),
  )

  terrain = flat_ground(layers([50.0, 1.0, 50.0], [0.0, source, 0.0, 0.0]))
  solved = run_terrain(terrain, [well(2, 10.0, 490.0), well(3, 5000.0, 481.0)])
  expect_solved(solved, [0.0, amount], levels)
  expect solved.levels[3] == 481.0 and solved.states == first_fixed(4)
}

test "a well doesn't dry a cell beyond it" {
  terrain = flat_ground(layers([10.0, 10.0, 1.0], [0.0, 5.0, 0.0, 0.0]))
  solved = run_terrain(terrain, [well(1, 5000.0, 482.0)])
  expect_solved(solved, [3605.0], [500.0, 482.0, 482.0, 482.0])
  expect solved.states == first_fixed(4)
}

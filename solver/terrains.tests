// Drawn models for the tests: unconfined grids whose cells dry and rewet, with a preconditioner.

import random
import ./model { Cell }
import ./networks { Network, River, grid }

// A cell dries at its bedrock, which stops its source. It rewets when a neighbor's water is more
// than `rewet_depth` above that.
pub data Terrain {
  bedrock: List<F64>,
  network: Network,  // Its links' conductances are for a depth of 1.
  rewet_depth: F64 = 1.0,
  current: Network = Network { sources: [], links: [] },
  diagonal: List<F64> = [],  // It's 0 for a cell that isn't wet.
}

// A grid with no sources. Its bedrock is from 0 to 5, apart from some hills of 15 to 20.
pub fn hills(width: Size, height: Size, seed: Int) -> Terrain {
  var rng = random.new(seed), network = grid(width, height, 1.0)
  for edit link in network.links { link.conductance = rng.normal().exp() }

  var bedrock = List.filled_by(width * height, _ => 5.0 * rng.float())
  for edit top in bedrock[1..] {
    if rng.chance(0.25) { top += 15.0 }
  }

  Terrain { bedrock, network }
}

// The same, with rain, wells that may take more than can reach them, and a few rivers.
pub fn farmland(width: Size, height: Size, seed: Int) -> Terrain {
  var terrain = hills(width, height, seed), rng = random.stream(seed, 1)
  terrain.rewet_depth = 2.0 * rng.float()
  for cell in 0..width * height {
    terrain.network.sources[cell] = 5.0 * rng.normal()
    if rng.chance(0.1) {
      terrain.network.rivers.push(River { cell, stage: 9.0, conductance: 2.0 })
    }
  }

  terrain
}

pub port Ground {
  update(edit cells: [Cell]) -> Bool
  apply(levels: [F64], edit outflows: [F64]) -> Bool
  precondition(imbalances: [F64], edit changes: [F64]) -> Bool
}

pub Terrain is Ground {
  fn update(edit self, edit cells: [Cell]) -> Bool {
    @dry_and_rewet(edit cells)
    @current = @network_at(cells)
    _ = @current.update(edit cells)
    @diagonal =
      cells.map(cell => if cell.state is :wet { cell.conductance + cell.leakage } else { 0.0 })
    true
  }

  fn apply(self, levels: [F64], edit outflows: [F64]) -> Bool {
    @current.apply(levels, edit outflows)
  }

  // This is a symmetric Gauss-Seidel sweep.
  fn precondition(self, imbalances: [F64], edit changes: [F64]) -> Bool {
    for i in 0..changes.size { @relax(i, imbalances[i], edit changes) }
    for i in reverse 0..changes.size { @relax(i, imbalances[i], edit changes) }
    true
  }
}

fn Terrain.dry_and_rewet(self, edit cells: [Cell]) {
  var beside = List.filled(cells.size, -F64.infinity())
  for link in @network.links {
    for (i, j) in [(link.from, link.to), (link.to, link.from)] {
      if cells[j].state is not :dry and cells[j].level > @bedrock[j] {
        beside[i] = max(beside[i], cells[j].level)
      }
    }
  }

  for i, bedrock in @bedrock {
    if cells[i].state is :wet and cells[i].level <= bedrock {
      cells[i].state = :dry
    } else if cells[i].state is :dry and beside[i] > bedrock + @rewet_depth {
      cells[i] = Cell { level: beside[i], state: :wet }
    }
  }
}

// A link conducts by the depth of the higher cell's water over the sill between the two.
fn Terrain.network_at(self, cells: [Cell]) -> Network {
  var network = copy @network
  network.rivers.retain(river => cells[river.cell].state is not :dry)
  network.links.retain(
    link => cells[link.from].state is not :dry and cells[link.to].state is not :dry
  )
  for edit link in network.links {
    sill = max(@bedrock[link.from], @bedrock[link.to])
    link.conductance *= max(cells[link.from].level, cells[link.to].level) - sill
  }

  for i, cell in cells {
    if cell.state is :dry { network.sources[i] = 0.0 }
  }

  network
}

fn Terrain.relax(self, cell: Size, imbalance: F64, edit changes: [F64]) {
  if @diagonal[cell] == 0.0 { return }
  var inflow = imbalance
  for link in @current.links {
    if link.from == cell { inflow += link.conductance * changes[link.to] }
    if link.to == cell { inflow += link.conductance * changes[link.from] }
  }

  changes[cell] = inflow / @diagonal[cell]
}

// Gives each cell the source that would keep it at its level, if all were wet.
pub fn Terrain.hold_at(edit self, levels: [F64]) {
  flooded = @network_at(levels.map(level => Cell { level, state: :wet }))
  @network.sources.fill(0.0)
  _ = flooded.apply(levels, edit @network.sources)
}

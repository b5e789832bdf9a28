// Small groundwater models for the tests.

import random
import ./model { Cell, CellState, Snapshot }
import ./wells { Well, WellField }

pub data Link { from: Size, to: Size, conductance: F64 }
pub data River { cell: Size, stage: F64, conductance: F64 }

// A confined aquifer, whose conductances don't depend on its levels.
pub data Network { sources: List<F64>, links: List<Link>, rivers: List<River> = [] }

// Cells in a line, joined by the conductances in order. The last of those repeats, and 0 is no
// link.
pub fn line(sources: [F64], conductances: [F64] = [100.0]) -> Network {
  links = List.filled_by(sources.size - 1, i => Link {
    from: i,
    to: i + 1,
    conductance: conductances[min(i, conductances.size - 1)],
  })

  Network { sources, links: links.filter(link => link.conductance != 0.0) }
}

// Cells numbered by rows, with no sources, each joined to its neighbors by the conductance.
pub fn grid(width: Size, height: Size, conductance: F64) -> Network {
  var links = List<Link>()
  for to in 1..width * height {
    if to % width > 0 { links.push(Link { from: to - 1, to, conductance }) }
    if to >= width { links.push(Link { from: to - width, to, conductance }) }
  }

  Network { sources: List.filled(width * height, 0.0), links }
}

// Adds the other's cells after these, with no link between the two.
pub fn Network.beside(self, other: Network) -> Network {
  first = @sources.size
  Network {
    sources: @sources + other.sources,
    links: @links
      + other.links.map(link => Link { ..link, from: first + link.from, to: first + link.to }),
    rivers: @rivers + other.rivers.map(river => River { ..river, cell: first + river.cell }),
  }
}

pub fn Network.update(self, edit cells: [Cell]) -> Bool {
  for i, source in @sources { cells[i].source = source }
  for link in @links {
    cells[link.from].conductance += link.conductance
    cells[link.to].conductance += link.conductance
  }

  for river in @rivers {
    edit cell = cells[river.cell]
    cell.source += river.conductance * (river.stage - cell.level)
    cell.leakage += river.conductance
  }

  true
}

pub fn Network.apply(self, levels: [F64], edit outflows: [F64]) -> Bool {
  for link in @links {
    flow = link.conductance * (levels[link.from] - levels[link.to])
    outflows[link.from] += flow
    outflows[link.to] -= flow
  }

  true
}

// The same flows, as a matrix's rows would give them. Their rounding doesn't add up to 0.
pub fn Network.apply_by_rows(self, levels: [F64], edit outflows: [F64]) -> Bool {
  for link in @links {
    for (i, j) in [(link.from, link.to), (link.to, link.from)] {
      outflows[i] += link.conductance * levels[i]
      outflows[i] -= link.conductance * levels[j]
    }
  }

  true
}

pub fn Network.snapshot(
  self,
  take levels: List<F64>,
  take states: List<CellState>,
  wells: [Well] = [],
) -> Snapshot {
  field = WellField(wells, states)
  model.observe(
    edit levels,
    edit states,
    field,
    (edit cells) => @update(edit cells),
    (proposed, edit outflows) => @apply(proposed, edit outflows),
  )
}

// A connected network with conductances over four orders of magnitude, and a river in its last
// cell.
pub fn tangle(size: Size, seed: Int) -> Network {
  var rng = random.new(seed), links = List<Link>()
  for to in 1..size {
    for _ in 0..2 {
      links.push(Link { from: rng.below(to), to, conductance: 10.0.pow(4.0 * rng.float() - 2.0) })
    }
  }

  river = River { cell: size - 1, stage: 3.0, conductance: 2.0 }
  Network { sources: List.filled_by(size, _ => rng.normal()), links, rivers: [river] }
}

// The cells that water could reach from `start`, by way of those that are open.
pub fn Network.reach(self, start: Size, is_open: fn(Size) -> Bool) -> List<Size> {
  var reached: List<Size> = [start]
  for _ in @sources {
    for link in @links {
      for (i, j) in [(link.from, link.to), (link.to, link.from)] {
        if reached.has(i) and is_open(j) { reached.push_unique(j) }
      }
    }
  }

  reached
}

// The groups of cells that can reach neither a river nor the first cell, which is taken to be
// fixed.
pub fn Network.pockets(self) -> List<List<Size>> {
  var pockets = List<List<Size>>(), seen = List<Size>()
  for cell in 0..@sources.size {
    if seen.has(cell) { continue }
    group = @reach(cell, _ => true)
    seen.extend(group)
    if not group.has(0) and not @rivers.any(river => group.has(river.cell)) { pockets.push(group) }
  }

  pockets
}

// The first cell is fixed, and the others are wet.
pub fn first_fixed(size: Size) -> List<CellState> {
  List.filled_by(size, i => if i == 0 { CellState.fixed } else { CellState.wet })
}

pub fn first_column_fixed(width: Size, height: Size) -> List<CellState> {
  List.filled_by(width * height, i => if i % width == 0 { CellState.fixed } else { CellState.wet })
}

// The plain version of a solve, which builds the matrix and eliminates it.
pub fn Network.exact_levels(self, start: [F64], states: [CellState]) -> List<F64> {
  size = start.size
  var rows = List.filled(size, List.filled(size + 1, 0.0))
  for i, source in @sources { rows[i][size] = source }
  for link in @links {
    for (i, j) in [(link.from, link.to), (link.to, link.from)] {
      rows[i][i] += link.conductance
      rows[i][j] -= link.conductance
    }
  }

  for river in @rivers {
    rows[river.cell][river.cell] += river.conductance
    rows[river.cell][size] += river.conductance * river.stage
  }

  for i, state in states {
    if state is :wet { continue }
    rows[i].fill(0.0)
    rows[i][i] = 1.0
    rows[i][size] = start[i]
  }

  for pivot in 0..size {
    for i in 0..size {
      if i == pivot { continue }
      factor = rows[i][pivot] / rows[pivot][pivot]
      for j in pivot..=size { rows[i][j] -= factor * rows[pivot][j] }
    }
  }

  List.filled_by(size, i => rows[i][size] / rows[i][i])
}

// The plain version of a solve with wells, which balances one cell at a time until none moves. It
// finds each level by bisection.
pub fn Network.levels_with_wells(
  self,
  start: [F64],
  states: [CellState],
  wells: [Well],
) -> List<F64> {
  var levels = copy start
  loop {
    before = copy levels
    for i, state in states {
      if state is :wet {
        levels[i] = @balance_cell(i, levels, wells.filter(well => well.cell == i))
      }
    }

    if are_near(levels, before, 1e-9) { return levels }
  }
}

fn Network.balance_cell(self, cell: Size, levels: [F64], wells: [Well]) -> F64 {
  var inflow = @sources[cell], conductance = 0.0
  for link in @links {
    if link.from != cell and link.to != cell { continue }
    inflow += link.conductance * levels[link.from + link.to - cell]
    conductance += link.conductance
  }

  for river in @rivers.filter(river => river.cell == cell) {
    inflow += river.conductance * river.stage
    conductance += river.conductance
  }

  var low = -1e4, high = 1e4
  for _ in 0..50 {
    level = (low + high) / 2.0
    pumped = wells.sum(well => if level > well.lowest_level { well.rate } else { 0.0 })
    if inflow - conductance * level > pumped { low = level } else { high = level }
  }

  low
}

pub fn are_near(a: [F64], b: [F64], tolerance: F64) -> Bool {
  a.size == b.size and List.filled_by(a.size, i => a[i] - b[i]).all(gap => gap.abs() <= tolerance)
}

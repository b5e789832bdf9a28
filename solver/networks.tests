// Small groundwater models for the tests.

import ./model { Cell, CellState, Snapshot }

pub data Link { from: Size, to: Size, conductance: F64 }
pub data River { cell: Size, stage: F64, conductance: F64 }

// A confined aquifer, whose conductances don't depend on its levels.
pub data Network { sources: List<F64>, links: List<Link>, rivers: List<River> = [] }

// A row of cells, each joined to the next by a conductance of 1.
pub fn row(sources: [F64]) -> Network {
  links = List.filled_by(sources.size - 1, i => Link { from: i, to: i + 1, conductance: 1.0 })
  Network { sources, links }
}

pub fn Network.update(self, edit cells: [Cell]) -> Bool {
  for i, source in @sources { cells[i].source = source }
  for link in @links {
    cells[link.from].conductance += link.conductance
    cells[link.to].conductance += link.conductance
  }

  for river in @rivers {
    edit cell = cells[river.cell]
    cell.source += river.conductance * (river.stage - cell.level)
    cell.leakage += river.conductance
  }

  true
}

pub fn Network.apply(self, levels: [F64], edit outflows: [F64]) -> Bool {
  for link in @links {
    flow = link.conductance * (levels[link.from] - levels[link.to])
    outflows[link.from] += flow
    outflows[link.to] -= flow
  }

  true
}

pub fn Network.snapshot(self, take levels: List<F64>, take states: List<CellState>) -> Snapshot {
  model.observe(
    edit levels,
    edit states,
    (edit cells) => @update(edit cells),
    (proposed, edit outflows) => @apply(proposed, edit outflows),
  )
}

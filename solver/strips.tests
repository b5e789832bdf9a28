// An unconfined model for the tests, whose conductances change with its levels.

import ./model { Cell }
import ./networks { Link, Network }

// A row of cells. A cell dries at its bedrock, which stops its source, and rewets when the water
// in the cell before it is more than 1 above that.
pub data Strip {
  bedrock: List<F64>,
  sources: List<F64>,
  current: Network = Network { sources: [], links: [] },
}

// Two closures can't share a variable that one of them changes, so they share this port.
pub port Grid {
  update(edit cells: [Cell]) -> Bool
  apply(levels: [F64], edit outflows: [F64]) -> Bool
}

pub Strip is Grid {
  fn update(edit self, edit cells: [Cell]) -> Bool {
    for i in reverse 1..cells.size {
      before = cells[i - 1]
      if cells[i].state is :wet and cells[i].level <= @bedrock[i] {
        cells[i].state = :dry
      } else if cells[i].state is :dry
          and before.state is not :dry
          and before.level > @bedrock[i] + 1.0 {
        cells[i] = Cell { level: before.level, state: :wet }
      }
    }

    var links = List<Link>()
    for i in 1..cells.size {
      if cells[i - 1].state is :dry or cells[i].state is :dry { continue }
      depth = (cells[i - 1].level - @bedrock[i - 1] + cells[i].level - @bedrock[i]) / 2.0
      links.push(Link { from: i - 1, to: i, conductance: depth })
    }

    sources =
      List.filled_by(cells.size, i => if cells[i].state is :dry { 0.0 } else { @sources[i] })
    @current = Network { sources, links }
    @current.update(edit cells)
  }

  fn apply(self, levels: [F64], edit outflows: [F64]) -> Bool {
    @current.apply(levels, edit outflows)
  }
}

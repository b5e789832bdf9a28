// Whole solves with evaporation that fades with depth. Each is audited against what the model
// really answered.

import ../solver/model { Cell, CellState }
import ../solver/networks { Network, first_fixed }
import ../solver/options { Options }
import ../solver/transcripts { Run }
import ../solver/wells { Well }
import ./runs { expect_solved, first_column_fixed, grid, layers, run_audited, usual }

// A cell that evaporates `rate` at `top` and above, falling in a straight line to nothing at
// `bottom`.
data Pan { cell: Size, rate: F64, top: F64 = 496.0, bottom: F64 = 495.0 }

fn Pan.evaporate(self, edit cell: Cell) {
  depth = @top - @bottom
  cell.source -= @rate * ((cell.level - @bottom) / depth).clamp(0.0, 1.0)
  if @bottom < cell.level < @top { cell.leakage += @rate / depth }
}

data Basin { network: Network, pans: List<Pan>, states: List<CellState> }

fn Basin.run(self, options: Options = usual, wells: [Well] = [], start: F64 = 500.0) -> Run {
  run_audited(
    List.filled(@states.size, start),
    @states,
    wells,
    options,
    (edit cells) => {
      _ = @network.update(edit cells)
      for pan in @pans { pan.evaporate(edit cells[pan.cell]) }
      true
    },
    (proposed, edit outflows) => @network.apply(proposed, edit outflows),
    :by_diagonal,
    (_, edit _changes) => false,
  )
}

test "one cell finds the level at which its evaporation fades" {
  basin = Basin {
    network: layers([10.0], [0.0; 2]),
    pans: [Pan { cell: 1, rate: 100.0 }],
    states: first_fixed(2),
  }

  expect_solved(basin.run(), [], [500.0, 495.455])
}

// A grid of 10 by 10 with rain, whose first column is fixed and whose last five evaporate.
fn salt_flat(rate: F64) -> Basin {
  cells = List<Size>.filled_by(100, i => i)
  sources = cells.map(cell => if cell % 10 == 0 { 0.0 } else { 0.5 })
  Basin {
    network: Network { ..grid(10, 10, 10.0), sources },
    pans: cells.filter(cell => cell % 10 >= 5).map(cell => Pan { cell, rate }),
    states: first_column_fixed(10, 10),
  }
}

test "so does a salt flat" {
  solved = salt_flat(500.0).run()
  expect solved.report.outcome == :converged
  for row in solved.levels.chunks(10) {
    expect row[4].is_near(496.118, 0.005) and row[9].is_near(495.001, 0.005)
  }
}

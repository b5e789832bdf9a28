// Whole solves with wells. Each is audited against what the model really answered.

import ../aquifer
import ../solver/model { Apply, CellState, Precondition, Preconditioning, Update }
import ../solver/networks { Link, Network, are_near, first_fixed }
import ../solver/options { Options }
import ../solver/transcripts {
  Recorder, Run, Transcript, record_apply, record_precondition, record_update,
}
import ../solver/wells { Well }

const usual = Options.new(1e-3)

fn run_audited(
  take levels: List<F64>,
  take states: List<CellState>,
  wells: [Well],
  options: Options,
  update: Update,
  apply: Apply,
  preconditioning: Preconditioning,
  precondition: Precondition,
) -> Run {
  var transcript = Transcript(levels, states, wells)
  report = with Recorder = edit transcript {
    match preconditioning {
      :by_diagonal => aquifer.solve_with_wells(
        edit levels,
        edit states,
        wells,
        options,
        (edit cells) => record_update(edit cells, update),
        (proposed, edit outflows) => record_apply(proposed, edit outflows, apply),
      )
      :by_model => aquifer.solve_preconditioned_with_wells(
        edit levels,
        edit states,
        wells,
        options,
        (edit cells) => record_update(edit cells, update),
        (proposed, edit outflows) => record_apply(proposed, edit outflows, apply),
        (imbalances, edit changes) => record_precondition(imbalances, edit changes, precondition),
      )
    }
  }

  finished = Run { report, levels, states }
  transcript.audit(finished, options)
  finished
}

// Tries both preconditioners. The model's own leaves the imbalances as they are.
fn run(
  network: Network,
  levels: [F64],
  states: [CellState],
  wells: [Well],
  options: Options = usual,
) -> Run {
  run_audited(
    levels,
    states,
    wells,
    options,
    (edit cells) => network.update(edit cells),
    (proposed, edit outflows) => network.apply(proposed, edit outflows),
    each(Preconditioning.all),
    (imbalances, edit changes) => {
      changes.copy_from(imbalances)
      true
    },
  )
}

// Cells in a line, each joined to the next by a conductance of 100.
fn line(sources: [F64]) -> Network {
  links = List.filled_by(sources.size - 1, i => Link { from: i, to: i + 1, conductance: 100.0 })
  Network { sources, links }
}

// Four such cells start at 500, and the first is fixed.
fn run_row(wells: [Well], options: Options = usual) -> Run {
  run(line([0.0; 4]), [500.0; 4], first_fixed(4), wells, options)
}

fn well(cell: Int, rate: F64, lowest_level: F64) -> Well { Well { cell, rate, lowest_level } }

fn expect_solved(solved: Run, yields: [F64], levels: [F64]) {
  expect solved.report.outcome == :converged
  expect are_near(solved.report.yields, yields, 0.01)
  expect are_near(solved.levels, levels, 0.005)
}

test "a well that stays above its lowest level yields its whole rate" {
  expect_solved(run_row([well(3, 250.0, 490.0)]), [250.0], [500.0, 497.5, 495.0, 492.5])
}

test "a well whose lowest level is above the water yields nothing" {
  solved = run_row([well(3, 250.0, 505.0)])
  expect_solved(solved, [0.0], [500.0; 4])
  expect solved.report.history.map(round => round.short_wells) == [1]
}

test "a rate of zero and an empty list are fine" {
  expect_solved(run_row([]), [], [500.0; 4])

  idle = run_row([well(3, 0.0, each(490.0, 500.0, 505.0))])
  expect_solved(idle, [0.0], [500.0; 4])
  expect idle.report.history.map(round => round.short_wells) == [0]
}

test "a failure reports the yields of its last check" {
  failed = run_row([well(3, 250.0, 494.0)], Options { ..usual, max_rounds: 1 })
  expect failed.report.outcome == :failed(:out_of_rounds) and failed.levels == [500.0; 4]
  expect failed.report.yields == [250.0]
  expect failed.report.worst_cells.map(entry => (entry.cell, entry.imbalance)) == [(3, -250.0)]
}

fn expect_refused(wells: [Well], place: Size) {
  report = run_audited(
    [500.0; 4],
    first_fixed(4),
    wells,
    usual,
    (edit _cells) => panic("update was called"),
    (_, edit _outflows) => panic("apply was called"),
    each(Preconditioning.all),
    (_, edit _changes) => panic("precondition was called"),
  ).report
  expect report.outcome == :failed(:bad_well(place)) and report.yields.is_empty()
}

test "the first bad well is named before the model is called" {
  expect_refused([well(3, 250.0, 490.0), well(0, 250.0, 490.0), well(2, -1.0, 490.0)], 1)
}

test "a well is bad if it's outside the grid, or a number is negative or isn't finite" {
  not_finite = each(F64.nan(), F64.infinity(), -F64.infinity())
  expect_refused([well(each(4, -1, Int.max_value()), 250.0, 490.0)], 0)
  expect_refused([well(3, each(-1.0, not_finite), 490.0)], 0)
  expect_refused([well(3, 250.0, not_finite)], 0)
}

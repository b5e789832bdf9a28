// Whole solves with wells. Each is audited against what the model really answered.

import random
import ../aquifer
import ../solver/model { Apply, CellState, Precondition, Preconditioning, Update }
import ../solver/networks { Link, Network, River, are_near, first_fixed }
import ../solver/options { Options }
import ../solver/terrains { Ground, Terrain, farmland, hills }
import ../solver/transcripts {
  Recorder, Run, Transcript, record_apply, record_precondition, record_update,
}
import ../solver/wells { Well }

const usual = Options.new(1e-3)

fn run_audited(
  take levels: List<F64>,
  take states: List<CellState>,
  wells: [Well],
  options: Options,
  update: Update,
  apply: Apply,
  preconditioning: Preconditioning,
  precondition: Precondition,
) -> Run {
  var transcript = Transcript(levels, states, wells)
  report = with Recorder = edit transcript {
    match preconditioning {
      :by_diagonal => aquifer.solve_with_wells(
        edit levels,
        edit states,
        wells,
        options,
        (edit cells) => record_update(edit cells, update),
        (proposed, edit outflows) => record_apply(proposed, edit outflows, apply),
      )
      :by_model => aquifer.solve_preconditioned_with_wells(
        edit levels,
        edit states,
        wells,
        options,
        (edit cells) => record_update(edit cells, update),
        (proposed, edit outflows) => record_apply(proposed, edit outflows, apply),
        (imbalances, edit changes) => record_precondition(imbalances, edit changes, precondition),
      )
    }
  }

  finished = Run { report, levels, states }
  transcript.audit(finished, options)
  finished
}

// Tries both preconditioners. The model's own leaves the imbalances as they are.
fn run(
  network: Network,
  levels: [F64],
  states: [CellState],
  wells: [Well],
  options: Options = usual,
) -> Run {
  run_audited(
    levels,
    states,
    wells,
    options,
    (edit cells) => network.update(edit cells),
    (proposed, edit outflows) => network.apply(proposed, edit outflows),
    each(Preconditioning.all),
    (imbalances, edit changes) => {
      changes.copy_from(imbalances)
      true
    },
  )
}

// Cells in a line, each joined to the next by a conductance of 100.
fn line(sources: [F64]) -> Network {
  links = List.filled_by(sources.size - 1, i => Link { from: i, to: i + 1, conductance: 100.0 })
  Network { sources, links }
}

// Four such cells start at 500, and the first is fixed.
fn run_row(wells: [Well], options: Options = usual) -> Run {
  run(line([0.0; 4]), [500.0; 4], first_fixed(4), wells, options)
}

fn well(cell: Int, rate: F64, lowest_level: F64) -> Well { Well { cell, rate, lowest_level } }

fn expect_solved(solved: Run, yields: [F64], levels: [F64]) {
  expect solved.report.outcome == :converged
  expect are_near(solved.report.yields, yields, 0.01)
  expect are_near(solved.levels, levels, 0.005)
}

test "a well that stays above its lowest level yields its whole rate" {
  expect_solved(run_row([well(3, 250.0, 490.0)]), [250.0], [500.0, 497.5, 495.0, 492.5])
}

test "a well whose lowest level is above the water yields nothing" {
  solved = run_row([well(3, 250.0, 505.0)])
  expect_solved(solved, [0.0], [500.0; 4])
  expect solved.report.history.map(round => round.short_wells) == [1]
}

test "a rate of zero and an empty list are fine" {
  expect_solved(run_row([]), [], [500.0; 4])

  idle = run_row([well(3, 0.0, each(490.0, 500.0, 505.0))])
  expect_solved(idle, [0.0], [500.0; 4])
  expect idle.report.history.map(round => round.short_wells) == [0]
}

test "a failure reports the yields of its last check" {
  failed = run_row([well(3, 250.0, 494.0)], Options { ..usual, max_rounds: 1 })
  expect failed.report.outcome == :failed(:out_of_rounds) and failed.levels == [500.0; 4]
  expect failed.report.yields == [250.0]
  expect failed.report.worst_cells.map(entry => (entry.cell, entry.imbalance)) == [(3, -250.0)]
}

fn expect_refused(wells: [Well], place: Size) {
  report = run_audited(
    [500.0; 4],
    first_fixed(4),
    wells,
    usual,
    (edit _cells) => panic("update was called"),
    (_, edit _outflows) => panic("apply was called"),
    each(Preconditioning.all),
    (_, edit _changes) => panic("precondition was called"),
  ).report
  expect report.outcome == :failed(:bad_well(place)) and report.yields.is_empty()
}

test "the first bad well is named before the model is called" {
  expect_refused([well(3, 250.0, 490.0), well(0, 250.0, 490.0), well(2, -1.0, 490.0)], 1)
}

test "a well is bad if it's outside the grid, or a number is negative or isn't finite" {
  not_finite = each(F64.nan(), F64.infinity(), -F64.infinity())
  expect_refused([well(each(4, -1, Int.max_value()), 250.0, 490.0)], 0)
  expect_refused([well(3, each(-1.0, not_finite), 490.0)], 0)
  expect_refused([well(3, 250.0, not_finite)], 0)
}

test "a well that asks for too much is cut back, exactly at its lowest level" {
  rate = each(250.0, 1e6, 1e300, F64.max_value())
  solved = run_row([well(3, rate, 494.0)], Options { ..usual, max_damping: each(1.0, 0.3) })
  expect_solved(solved, [200.0], [500.0, 498.0, 496.0, 494.0])
  expect solved.levels[3] == 494.0
}

test "one well can cut another back, or stop it" {
  far = well(3, 100.0, 498.0)
  expect_solved(run_row([well(1, 300.0, 490.0), far]), [300.0, 0.0], [500.0, 497.0, 497.0, 497.0])

  shared = run_row([well(1, 100.0, 490.0), far])
  expect_solved(shared, [100.0, 33.33], [500.0, 498.667, 498.333, 498.0])
  expect shared.levels[3] == 498.0
}

test "four wells share a cell, and solving again changes nothing" {
  wells = [well(3, 100.0, 494.0), well(3, 80.0, 497.0), well(3, 50.0, 490.0), well(3, 200.0, 494.0)]
  solved = run_row(wells)
  expect_solved(solved, [50.0, 0.0, 50.0, 100.0], [500.0, 498.0, 496.0, 494.0])
  expect solved.levels[3] == 494.0
  expect solved.report.history.last() is some(round)
    and round.total_yield.is_near(200.0, 0.01)
    and round.short_wells == 3

  again = run(line([0.0; 4]), solved.levels, solved.states, wells)
  expect again.report.outcome == :converged and again.report.history.size == 1
  expect again.levels == solved.levels and again.report.yields == solved.report.yields
}

test "wells whose rates are too large to add up are cut back too" {
  most = F64.max_value()
  wells = [well(3, most, 494.0), well(3, most, 494.0), well(2, most, 499.0)]
  solved = run_row(wells, Options {
    ..usual,
    budget_tolerance: each(0.0, 1e-5),
    max_change: each(0.5, F64.infinity()),
  })

  expect_solved(solved, [100.0, 100.0, 0.0], [500.0, 498.0, 496.0, 494.0])
}

test "a well that starts stopped or cut back pumps again when the water returns" {
  start = each(480.0, 490.0)
  solved =
    run(line([0.0; 4]), [500.0, start, start, start], first_fixed(4), [well(3, 250.0, 490.0)])
  expect_solved(solved, [250.0], [500.0, 497.5, 495.0, 492.5])
}

// Three cells lie on bedrock at 490, and a fourth is joined to none and stays dry.
fn run_shallows(wells: [Well], source: F64) -> Run {
  terrain = Terrain {
    bedrock: [490.0; 4],
    network: Network {
      sources: [0.0, 0.0, source, 0.0],
      links: List.filled_by(2, i => Link { from: i, to: i + 1, conductance: 10.0 }),
    },
    rewet_depth: 0.5,
  }

  with Ground = take terrain {
    run_ground(
      [500.0, 500.0, 500.0, 520.0],
      [:fixed, :wet, :wet, :dry],
      wells,
      usual,
      each(Preconditioning.all),
    )
  }
}

fn run_ground(
  levels: [F64],
  states: [CellState],
  wells: [Well],
  options: Options,
  preconditioning: Preconditioning,
) -> Run {
  run_audited(
    levels,
    states,
    wells,
    options,
    (edit cells) => Ground.update(edit cells),
    (proposed, edit outflows) => Ground.apply(proposed, edit outflows),
    preconditioning,
    (imbalances, edit changes) => Ground.precondition(imbalances, edit changes),
  )
}

test "a well that would dry its cell is cut back, and no cell dries on the way" {
  solved = run_shallows([well(2, each(1e3, 1e6), 492.0), well(3, 50.0, 505.0)], 0.0)
  expect_solved(solved, [322.97, 0.0], [500.0, 496.77, 492.0, 520.0])
  expect solved.levels[2] == 492.0 and solved.report.history.all(round => round.flips == 0)
  expect run_shallows([], -1e3).report.outcome == :failed(:flipping)
}

type Side = Int where 1 <= it <= 5

// All that's drawn for one solve.
data Trial { width: Side, height: Side, seed: u32 }

fn pick<T: Copy>(edit rng: random.Rng, choices: [T]) -> T { choices[rng.below(choices.size)] }

// Up to two wells for each of the cells from `first` on. They range from a trickle to far too much,
// and their lowest levels, from `low` to 10 above it, often tie.
fn draw_wells(edit rng: random.Rng, first: Size, size: Size, low: F64) -> List<Well> {
  List.filled_by(rng.below(2 * (size - first) + 1), _ => Well {
    cell: first + rng.below(size - first),
    rate: pick(edit rng, [0.0, 0.1, 3.0, 3.0, 30.0, 1e9]) * rng.float(),
    lowest_level: low + if rng.chance(0.5) { F64(rng.below(11)) } else { 10.0 * rng.float() },
  })
}

// Any of these options lets a confined aquifer be solved in the end.
fn draw_options(edit rng: random.Rng) -> Options {
  Options {
    ..Options.new(1e-7),
    budget_tolerance: 0.0,
    max_rounds: 2000,
    reduction: pick(edit rng, [1e-300, 1e-8, 0.1, 0.1]),
    max_damping: pick(edit rng, [0.3, 1.0, 1.0]),
    max_change: pick(edit rng, [0.5, 3.0, F64.infinity()]),
  }
}

test "it finds the levels that balancing one cell at a time does" (trial: Trial) {
  size = trial.width * trial.height
  var rng = random.stream(trial.seed, 5)
  var network = hills(trial.width, trial.height, trial.seed).network
  for edit source in network.sources { source = 2.0 * rng.normal() }
  network.rivers.push(River { cell: size - 1, stage: 9.0, conductance: 2.0 })
  wells = draw_wells(edit rng, 1, size, 2.0)
  levels = List.filled_by(size, i => if i == 0 { 10.0 } else { F64(rng.below(15)) })
  solved = run(network, levels, first_fixed(size), wells, draw_options(edit rng))
  expect solved.report.outcome == :converged
  expect are_near(solved.levels, network.levels_with_wells(levels, first_fixed(size), wells), 1e-4)
}

test "wells are found even if a step has only a few iterations" {
  options = Options { ..usual, max_iterations: each(1, 2, 3) }
  solved = run_row([well(1, 100.0, 490.0), well(3, each(100.0, 1e6), 498.0)], options)
  expect_solved(solved, [100.0, 33.33], [500.0, 498.667, 498.333, 498.0])
}

test "wells that ask for nothing change nothing" (trial: Trial) {
  size = trial.width * trial.height
  var rng = random.stream(trial.seed, 5)
  idle = draw_wells(edit rng, 1, size, 2.0).map(drawn => Well { ..drawn, rate: 0.0 })
  terrain = farmland(trial.width, trial.height, trial.seed)
  var levels = List.filled(size, 10.0), states = first_fixed(size)
  solved = with Ground = copy terrain { run_ground(levels, states, idle, usual, :by_diagonal) }
  report = with Ground = copy terrain {
    aquifer.solve(
      edit levels,
      edit states,
      usual,
      (edit cells) => Ground.update(edit cells),
      (proposed, edit outflows) => Ground.apply(proposed, edit outflows),
    )
  }

  expect solved.levels == levels and solved.report.outcome == report.outcome
  expect solved.report.history == report.history
}

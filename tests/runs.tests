// What the tests of whole solves share. Each solve that goes through these is audited against what
// the model really answered.

import random
import ../aquifer
import ../solver/model { Apply, Cell, CellState, Precondition, Preconditioning, Update }
import ../solver/networks { Network, are_near, first_fixed }
import ../solver/options { Options }
import ../solver/report { Report }
import ../solver/strips { Grid, Strip }
import ../solver/terrains { Ground }
import ../solver/transcripts {
  Recorder, Run, Transcript, record_apply, record_precondition, record_update,
}
import ../solver/wells { Well }

pub const usual = Options.new(1e-3)
pub const tight = Options.new(1e-9)
pub const paced = Options { ..usual, max_change: 0.5 }
pub const watchful = Options { ..usual, level_tolerance: 0.001 }

pub const clay = 0.0001  // A link's conductance.

// `wells` and `preconditioning` choose among the four exported solves. Even an empty list of wells
// goes to one that takes them.
pub fn run_audited(
  take levels: List<F64>,
  take states: List<CellState>,
  wells: [Well]?,
  options: Options,
  update: Update,
  apply: Apply,
  preconditioning: Preconditioning,
  precondition: Precondition,
) -> Run {
  var transcript = Transcript(levels, states, wells else [])
  report = with Recorder = edit transcript {
    match (wells, preconditioning) {
      (none, :by_diagonal) => aquifer.solve(
        edit levels,
        edit states,
        options,
        (edit cells) => record_update(edit cells, update),
        (proposed, edit outflows) => record_apply(proposed, edit outflows, apply),
      )
      (none, :by_model) => aquifer.solve_preconditioned(
        edit levels,
        edit states,
        options,
        (edit cells) => record_update(edit cells, update),
        (proposed, edit outflows) => record_apply(proposed, edit outflows, apply),
        (imbalances, edit changes) => record_precondition(imbalances, edit changes, precondition),
      )
      (some(given), :by_diagonal) => aquifer.solve_with_wells(
        edit levels,
        edit states,
        given,
        options,
        (edit cells) => record_update(edit cells, update),
        (proposed, edit outflows) => record_apply(proposed, edit outflows, apply),
      )
      (some(given), :by_model) => aquifer.solve_preconditioned_with_wells(
        edit levels,
        edit states,
        given,
        options,
        (edit cells) => record_update(edit cells, update),
        (proposed, edit outflows) => record_apply(proposed, edit outflows, apply),
        (imbalances, edit changes) => record_precondition(imbalances, edit changes, precondition),
      )
    }
  }

  finished = Run { report, levels, states }
  transcript.audit(finished, options)
  finished
}

// Preconditions by the diagonal.
pub fn run_with(
  levels: [F64],
  states: [CellState],
  options: Options,
  update: Update,
  apply: Apply,
  wells: [Well]? = none,
) -> Run {
  run_audited(
    levels,
    states,
    wells,
    options,
    update,
    apply,
    :by_diagonal,
    (_, edit _changes) => false,
  )
}

// The same for a network, where `adjust` adds what that leaves out, such as a spring.
pub fn run_adjusted(
  network: Network,
  levels: [F64],
  states: [CellState],
  wells: [Well]?,
  options: Options,
  adjust: fn(edit [Cell]),
) -> Run {
  run_with(
    levels,
    states,
    options,
    (edit cells) => {
      _ = network.update(edit cells)
      adjust(edit cells)
      true
    },
    (proposed, edit outflows) => network.apply(proposed, edit outflows),
    wells,
  )
}

// The arguments are bad, so the model mustn't be called. This tries both preconditioners.
pub fn run_refused(levels: [F64], states: [CellState], wells: [Well]?, options: Options) -> Report {
  run_audited(
    levels,
    states,
    wells,
    options,
    (edit _cells) => panic("update was called"),
    (_, edit _outflows) => panic("apply was called"),
    each(Preconditioning.all),
    (_, edit _changes) => panic("precondition was called"),
  ).report
}

// Tries both preconditioners.
pub fn run(
  network: Network,
  levels: [F64],
  states: [CellState],
  wells: [Well]?,
  options: Options = usual,
) -> Run {
  run_by(each(Preconditioning.all), network, levels, states, wells, options)
}

// The same, where all the cells start at 500 and the first is fixed.
pub fn run_level(network: Network, wells: [Well], options: Options = usual) -> Run {
  size = network.sources.size
  run(network, List.filled(size, 500.0), first_fixed(size), wells, options)
}

// Solves by the diagonal, with no wells.
pub fn run_plain(
  network: Network,
  levels: [F64],
  states: [CellState],
  options: Options = tight,
) -> Run {
  run_by(:by_diagonal, network, levels, states, none, options)
}

// The same, where all the cells start at 0 and the first is fixed.
pub fn run_from_zero(network: Network, options: Options = tight) -> Run {
  size = network.sources.size
  run_plain(network, List.filled(size, 0.0), first_fixed(size), options)
}

// The model's own preconditioner leaves the imbalances as they are.
pub fn run_by(
  preconditioning: Preconditioning,
  network: Network,
  levels: [F64],
  states: [CellState],
  wells: [Well]?,
  options: Options,
) -> Run {
  run_audited(
    levels,
    states,
    wells,
    options,
    (edit cells) => network.update(edit cells),
    (proposed, edit outflows) => network.apply(proposed, edit outflows),
    preconditioning,
    (imbalances, edit changes) => {
      changes.copy_from(imbalances)
      true
    },
  )
}

pub fn run_strip(
  take strip: Strip,
  levels: [F64],
  states: [CellState],
  options: Options = tight,
) -> Run {
  with Grid = take strip {
    run_with(
      levels,
      states,
      options,
      (edit cells) => Grid.update(edit cells),
      (proposed, edit outflows) => Grid.apply(proposed, edit outflows),
    )
  }
}

// Solves the terrain that the caller provides as Ground.
pub fn run_ground(
  levels: [F64],
  states: [CellState],
  wells: [Well]?,
  options: Options,
  preconditioning: Preconditioning,
) -> Run {
  run_audited(
    levels,
    states,
    wells,
    options,
    (edit cells) => Ground.update(edit cells),
    (proposed, edit outflows) => Ground.apply(proposed, edit outflows),
    preconditioning,
    (imbalances, edit changes) => Ground.precondition(imbalances, edit changes),
  )
}

pub fn well(cell: Int, rate: F64, lowest_level: F64) -> Well { Well { cell, rate, lowest_level } }

pub fn expect_solved(solved: Run, yields: [F64], levels: [F64]) {
  expect solved.report.outcome == :converged
  expect are_near(solved.report.yields, yields, 0.01)
  expect are_near(solved.levels, levels, 0.005)
}

pub type Side = Int where 1 <= it <= 6

// All that's drawn for one solve of a grid.
pub data Trial {
  width: Side,
  height: Side,
  seed: u32,
  preconditioning: Preconditioning = :by_diagonal,
}

// The first cell is fixed at 10. The others are wet or dry at random, at levels below any hill.
pub fn Trial.start(self) -> (List<F64>, List<CellState>) {
  var rng = random.stream(@seed, 2), levels: List<F64> = [10.0], states: List<CellState> = [:fixed]
  for _ in 1..@width * @height {
    levels.push(14.0 * rng.float())
    states.push(if rng.chance(0.3) { :dry } else { :wet })
  }

  (levels, states)
}

// Any options that are in range, with `level_tolerance` off.
pub fn Trial.options(self) -> Options {
  var rng = random.stream(@seed, 3)
  Options {
    cell_tolerance: pick(edit rng, [0.0, 1e-9, 1e-3, 1.0]),
    budget_tolerance: pick(edit rng, [0.0, 1e-5, 1.0]),
    budget_floor: pick(edit rng, [0.0, 1e-9, 1e-3, 1.0]),
    max_rounds: pick(edit rng, [1, 5, 40, 100, 200, 200]),
    max_iterations: pick(edit rng, [1, 5, Int.max_value()]),
    reduction: pick(edit rng, [1e-300, 1e-8, 0.1, 0.9]),
    max_damping: pick(edit rng, [0.3, 0.7, 1.0]),
    max_change: pick(edit rng, [0.5, 3.0, F64.infinity()]),
    patience: pick(edit rng, [2, 8, Int.max_value()]),
    flip_limit: pick(edit rng, [2, 3, 4, Int.max_value()]),
    symmetry_tolerance: pick(edit rng, [1e-9, 1e-6, F64.infinity()]),
    worst_count: pick(edit rng, [0, 1, 10, Int.max_value()]),
  }
}

pub fn pick<T: Copy>(edit rng: random.Rng, choices: [T]) -> T { choices[rng.below(choices.size)] }

// Up to two wells for each of the cells from `first` on. They range from a trickle to far too much,
// and their lowest levels, from `low` to 10 above it, often tie.
pub fn draw_wells(edit rng: random.Rng, first: Size, size: Size, low: F64) -> List<Well> {
  List.filled_by(rng.below(2 * (size - first) + 1), _ => Well {
    cell: first + rng.below(size - first),
    rate: pick(edit rng, [0.0, 0.1, 3.0, 3.0, 30.0, 1e9]) * rng.float(),
    lowest_level: low + if rng.chance(0.5) { F64(rng.below(11)) } else { 10.0 * rng.float() },
  })
}

// Any of these options lets a confined aquifer be solved in the end.
pub fn draw_options(edit rng: random.Rng) -> Options {
  Options {
    ..Options.new(1e-7),
    budget_tolerance: 0.0,
    max_rounds: 2000,
    reduction: pick(edit rng, [1e-300, 1e-8, 0.1, 0.1]),
    max_damping: pick(edit rng, [0.3, 1.0, 1.0]),
    max_change: pick(edit rng, [0.5, 3.0, F64.infinity()]),
  }
}

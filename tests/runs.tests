// What the tests in this folder share. Each solve is audited against what the model really
// answered.

import random
import ../aquifer
import ../solver/model { Apply, CellState, Precondition, Preconditioning, Update }
import ../solver/networks { Network, are_near }
import ../solver/options { Options }
import ../solver/terrains { Ground }
import ../solver/transcripts {
  Recorder, Run, Transcript, record_apply, record_precondition, record_update,
}
import ../solver/wells { Well }

pub const usual = Options.new(1e-3)

pub fn run_audited(
  take levels: List<F64>,
  take states: List<CellState>,
  wells: [Well],
  options: Options,
  update: Update,
  apply: Apply,
  preconditioning: Preconditioning,
  precondition: Precondition,
) -> Run {
  var transcript = Transcript(levels, states, wells)
  report = with Recorder = edit transcript {
    match preconditioning {
      :by_diagonal => aquifer.solve_with_wells(
        edit levels,
        edit states,
        wells,
        options,
        (edit cells) => record_update(edit cells, update),
        (proposed, edit outflows) => record_apply(proposed, edit outflows, apply),
      )
      :by_model => aquifer.solve_preconditioned_with_wells(
        edit levels,
        edit states,
        wells,
        options,
        (edit cells) => record_update(edit cells, update),
        (proposed, edit outflows) => record_apply(proposed, edit outflows, apply),
        (imbalances, edit changes) => record_precondition(imbalances, edit changes, precondition),
      )
    }
  }

  finished = Run { report, levels, states }
  transcript.audit(finished, options)
  finished
}

// Tries both preconditioners.
pub fn run(
  network: Network,
  levels: [F64],
  states: [CellState],
  wells: [Well],
  options: Options = usual,
) -> Run {
  run_by(each(Preconditioning.all), network, levels, states, wells, options)
}

// The model's own preconditioner leaves the imbalances as they are.
pub fn run_by(
  preconditioning: Preconditioning,
  network: Network,
  levels: [F64],
  states: [CellState],
  wells: [Well],
  options: Options,
) -> Run {
  run_audited(
    levels,
    states,
    wells,
    options,
    (edit cells) => network.update(edit cells),
    (proposed, edit outflows) => network.apply(proposed, edit outflows),
    preconditioning,
    (imbalances, edit changes) => {
      changes.copy_from(imbalances)
      true
    },
  )
}

pub fn well(cell: Int, rate: F64, lowest_level: F64) -> Well { Well { cell, rate, lowest_level } }

pub fn expect_solved(solved: Run, yields: [F64], levels: [F64]) {
  expect solved.report.outcome == :converged
  expect are_near(solved.report.yields, yields, 0.01)
  expect are_near(solved.levels, levels, 0.005)
}

pub fn run_ground(
  levels: [F64],
  states: [CellState],
  wells: [Well],
  options: Options,
  preconditioning: Preconditioning,
) -> Run {
  run_audited(
    levels,
    states,
    wells,
    options,
    (edit cells) => Ground.update(edit cells),
    (proposed, edit outflows) => Ground.apply(proposed, edit outflows),
    preconditioning,
    (imbalances, edit changes) => Ground.precondition(imbalances, edit changes),
  )
}

pub type Side = Int where 1 <= it <= 5

// All that's drawn for one solve.
pub data Trial { width: Side, height: Side, seed: u32 }

pub fn pick<T: Copy>(edit rng: random.Rng, choices: [T]) -> T { choices[rng.below(choices.size)] }

// Up to two wells for each of the cells from `first` on. They range from a trickle to far too much,
// and their lowest levels, from `low` to 10 above it, often tie.
pub fn draw_wells(edit rng: random.Rng, first: Size, size: Size, low: F64) -> List<Well> {
  List.filled_by(rng.below(2 * (size - first) + 1), _ => Well {
    cell: first + rng.below(size - first),
    rate: pick(edit rng, [0.0, 0.1, 3.0, 3.0, 30.0, 1e9]) * rng.float(),
    lowest_level: low + if rng.chance(0.5) { F64(rng.below(11)) } else { 10.0 * rng.float() },
  })
}

// Drawn farmland may have no steady levels, but the model is sound and mustn't be blamed.

import random
import ../solver/balance { Budget }
import ../solver/model { CellState, Preconditioning }
import ../solver/networks { first_fixed }
import ../solver/options { Options }
import ../solver/report { Report }
import ../solver/terrains { Ground, farmland }
import ../solver/wells { Well }
import ./runs { Trial, draw_options, draw_wells, pick, run_ground }

fn solve_farmland(
  trial: Trial,
  levels: [F64],
  states: [CellState],
  wells: [Well]?,
  options: Options,
) -> Report {
  var terrain = farmland(trial.width, trial.height, trial.seed)
  solved = with Ground = edit terrain {
    run_ground(levels, states, wells, options, trial.preconditioning)
  }

  match solved.report.outcome {
    :converged => {
      again = with Ground = edit terrain {
        run_ground(solved.levels, solved.states, wells, options, trial.preconditioning)
      }

      if again.keeps_start(options) {
        expect again.report.outcome == :converged and again.report.history.size == 1
        expect again.report.yields == solved.report.yields
      }
    }
    :failed(:cut_off(cell)) => {
      pockets = terrain.current.pockets()
      expect pockets.any(pocket => pocket.has(cell))

      left_over = pockets.sum(pocket => {
        gain = pocket.sum(i => terrain.current.sources[i])
        rate =
          (wells else []).sum(one => if pocket.any(i => i == one.cell) { one.rate } else { 0.0 })
        max(0.0, max(-gain, gain - rate))
      })

      Budget { added, removed, .. } =
        solved.report.history[solved.report.history.size - 1].balance.budget
      allowance = max(options.budget_floor, options.budget_tolerance * max(added, removed))
      expect left_over > min(options.cell_tolerance, allowance)
    }
    :failed(:flipping) => { expect not solved.report.flipping_cells.is_empty() }
    :failed(:out_of_rounds) => { expect solved.report.history.size == options.max_rounds }
    :failed(:still_moving(_)) => { expect options.level_tolerance > 0.0 }
    :failed(problem) => { expect problem == :stalled }
  }

  solved.report
}

fn solve_without_wells(trial: Trial, level_tolerance: F64 = 0.0) -> Report {
  (levels, states) = trial.start()
  solve_farmland(trial, levels, states, none, Options { ..trial.options(), level_tolerance })
}

test "farmland with any options balances, or fails for a true reason" (trial: Trial) {
  _ = solve_without_wells(trial)
}

test "so does farmland with level_tolerance" (trial: Trial) {
  _ = solve_without_wells(trial, each(1e-300, 1e-3, 1.0))
}

test "those trials end in every way, with either preconditioner" {
  preconditioning = each(Preconditioning.all)
  reports = List.filled_by(300, seed => solve_without_wells(Trial {
    width: 4,
    height: 3,
    seed: u32(seed),
    preconditioning,
  }))

  expect reports.count(report => report.outcome is :converged) > 50
  expect reports.any(
    report => report.outcome is :converged and not report.flipping_cells.is_empty()
  )
  expect reports.any(
    report => report.outcome is :failed(:flipping) and report.flipping_cells.size > 1
  )
  expect reports.any(report => report.outcome is :failed(:cut_off(_)))
  expect reports.any(report => report.outcome is :failed(:stalled))
  expect reports.any(report => report.outcome is :failed(:out_of_rounds))
}

fn solve_with_drawn_wells(trial: Trial, level_tolerance: F64 = 0.0) -> Report {
  size = trial.width * trial.height
  var rng = random.stream(trial.seed, 5)
  wells = draw_wells(edit rng, 1, size, 2.0)
  levels = List.filled_by(size, i => if i == 0 { 10.0 } else { 14.0 * rng.float() })
  options = Options {
    ..draw_options(edit rng),
    cell_tolerance: pick(edit rng, [0.0, 1e-9, 1e-3, 1.0]),
    max_rounds: pick(edit rng, [1, 5, 40, 200]),
    max_iterations: pick(edit rng, [1, 5, Int.max_value()]),
    patience: pick(edit rng, [2, 8]),
    level_tolerance,
  }

  solve_farmland(trial, levels, first_fixed(size), wells, options)
}

test "farmland with wells and any options balances, or fails for a true reason" (trial: Trial) {
  _ = solve_with_drawn_wells(trial)
}

test "so does farmland with wells and level_tolerance" (trial: Trial) {
  _ = solve_with_drawn_wells(trial, each(1e-300, 1e-3, 1.0))
}

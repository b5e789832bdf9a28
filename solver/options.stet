// The caller's tolerances and limits.

import ./problem { Problem }
import ./promises { are_in_range }

// Flows and levels are in the model's own units.
pub data Options {
  // The most that any one cell may gain or lose. Finite, and 0 or more.
  cell_tolerance: F64,

  // The most that the whole aquifer may gain or lose, as a fraction of what its sources add or
  // remove, whichever is more. From 0 to 1.
  budget_tolerance: F64 = 1e-5,

  // A gain or loss of the whole aquifer that's small enough whatever that fraction comes to.
  // Without it, a model with no sources could never balance. Finite, and 0 or more.
  budget_floor: F64,

  // The most rounds of the outer loop. 1 or more. With 1, the starting levels are only checked, and
  // tested by a step if `level_tolerance` is on.
  max_rounds: Int = 200,

  // The most iterations of conjugate gradients in one step. 1 or more.
  max_iterations: Int = 10_000,

  // A step's iterations end when they've cut the residual to this fraction. Between 0 and 1. They
  // may end sooner, once it's well within the tolerances or is down to rounding. With
  // `level_tolerance` on, the tolerances don't end them, and a success rests on a step that
  // aims at 1e-6 or less. Wells, and evaporation that fades with depth, can bring steps as fine as
  // that even with it off.
  reduction: F64 = 0.1,

  // The largest fraction of a step to take. Above 0, and at most 1. The solver takes less by itself
  // when the levels swing back and forth.
  max_damping: F64 = 1.0,

  // The furthest that one step may move a level. Above 0. A limit can keep an early step from
  // drying cells that should stay wet. It also lets a pocket with no outlet fill or drain by this
  // much in each step, until `max_rounds`, where otherwise the solve would fail at once.
  max_change: F64 = F64.infinity(),

  // The solve has stalled when this many rounds are no better than as many before them. 2 or more.
  // To find a slower cycle, the last third of a longer solve is also compared with the middle
  // third.
  patience: Int = 8,

  // A cell keeps flipping once it has dried or rewetted this many times in all. 2 or more.
  flip_limit: Int = 4,

  // The largest difference that the probe for symmetry lets pass, relative to the whole grid's
  // flows and not to one link's. Above 0. With infinity, it lets anything pass.
  symmetry_tolerance: F64 = 1e-6,

  // How many of the worst cells to report. 0 or more.
  worst_count: Int = 10,

  // A round isn't a success if the step before it asked to move any level further than this, before
  // damping or `max_change` cut it down. It isn't a bound on the true error. A start that already
  // balances is tested by a step, and comes back unchanged if that asks for no more than this.
  // Finite, and 0 or more. 0 turns it off.
  level_tolerance: F64 = 0.0,
}

// Returns the default options. No tolerance suits every unit of flow, so that has no default.
export fn Options.new(cell_tolerance: F64) -> Options {
  Options { cell_tolerance, budget_floor: cell_tolerance }
}

// These ranges aren't in the types, since a value that broke one would abort the caller's program.
pub fn Options.check(self) {
  claim if are_in_range(self) { succeeds } else { fails :bad_option(_) }

  check_range("cell_tolerance", 0.0 <= @cell_tolerance < F64.infinity())
  check_range("budget_tolerance", 0.0 <= @budget_tolerance <= 1.0)
  check_range("budget_floor", 0.0 <= @budget_floor < F64.infinity())
  check_range("max_rounds", @max_rounds >= 1)
  check_range("max_iterations", @max_iterations >= 1)
  check_range("reduction", 0.0 < @reduction < 1.0)
  check_range("max_damping", 0.0 < @max_damping <= 1.0)
  check_range("max_change", @max_change > 0.0)
  check_range("patience", @patience >= 2)
  check_range("flip_limit", @flip_limit >= 2)
  check_range("symmetry_tolerance", @symmetry_tolerance > 0.0)
  check_range("worst_count", @worst_count >= 0)
  check_range("level_tolerance", 0.0 <= @level_tolerance < F64.infinity())
}

pub fn Options.watches_levels(self) -> Bool { @level_tolerance > 0.0 }

// A step that's solved to this `reduction` or less is fine, and any other is loose.
const fine_reduction = 1e-6

pub fn Options.is_fine(self) -> Bool { @reduction <= fine_reduction }

pub fn Options.made_fine(self) -> Options {
  if @is_fine() { self } else { Options { ..self, reduction: fine_reduction } }
}

fn check_range(name: Str, is_in_range: Bool) {
  if not is_in_range { fail Problem.bad_option(name) }
}

// What one round's linear equations say that the model would answer at other levels.
//
// The levels that balance are those of least energy. A well adds its rate to the slope of that
// energy above its lowest level, so the energy has a crease there, and a level can rest in it.

import ./equations { is_held }
import ./model { Apply, Cell, Snapshot }
import ./problem { Problem }
import ./promises { was_stopped }
import ./wells { Tier, WellField, first_crossed, rests_on, taken_at }

pub type Forecast {
  pub readonly levels: List<F64>,
  sources: List<F64>,  // The model's own, without the wells.
  outflows: List<F64>,
  pub readonly saving: F64 = 0.0,  // How much the last move lowered the energy.
} where sources.size == levels.size, outflows.size == levels.size

pub fn Forecast.new(snapshot: Snapshot) -> Forecast {
  claim result.levels.size == snapshot.cells.size

  Forecast {
    levels: snapshot.cells.map(cell => cell.level),
    sources: List.filled_by(snapshot.cells.size, i => snapshot.own_source(i)),
    outflows: snapshot.outflows,
  }
}

pub fn Forecast.moved_to(
  self,
  take levels: List<F64>,
  cells: [Cell],
  field: WellField,
  apply: Apply,
) -> Forecast {
  require levels.size == @levels.size, cells.size == @levels.size, field.cell_count == @levels.size

  claim (fails :stopped) == was_stopped()
  claim if succeeds { result.levels.size == @levels.size }

  size = levels.size
  changes = List.filled_by(size, i => levels[i] - @levels[i])
  if changes.any(change => not change.is_finite()) { fail Problem.overflow }

  var outflows = List.filled(size, 0.0), sources = copy @sources, saving = 0.0
  model.call_apply(changes, edit outflows, apply)
  model.check_flows(outflows)
  for i, change in changes {
    outflows[i] += @outflows[i]
    sources[i] -= cells[i].leakage * change
    saving += change * ((@sources[i] - @outflows[i]) + (sources[i] - outflows[i])) / 2.0
  }

  for i, tiers in field.tiers {
    for tier in tiers {
      rise = max(levels[i], tier.level) - max(@levels[i], tier.level)
      if rise != 0.0 { saving -= tier.rate * rise }
    }
  }

  Forecast { levels, sources, outflows, saving }
}

// Moves each well's cell toward its own balance, as if its neighbors stood still. That's how a
// level comes to rest on a lowest level that's near, and how it leaves one. A well that asks for
// far too much doesn't pump its whole rate after this, so that rate is in no later sum.
//
// A cell whose imbalance is below `negligible` only moves if it would meet a lowest level.
pub fn Forecast.relax(edit self, cells: [Cell], field: WellField, negligible: F64, apply: Apply) {
  require cells.size == @levels.size, field.cell_count == @levels.size

  claim (fails :stopped) == was_stopped()
  claim @levels.size == old @levels.size

  var levels = copy @levels
  for i, tiers in field.tiers {
    if is_held(cells[i]) { continue }

    // Neighbors move at once, and counting the links twice keeps them from overshooting together.
    stiffness = 2.0 * cells[i].conductance + cells[i].leakage
    (from, spare) = (@levels[i], @sources[i] - @outflows[i])
    to = balance_alone(from, spare, stiffness, tiers)

    meets_tier = tiers.any(tier => min(from, to) <= tier.level <= max(from, to))
    is_negligible = (to - from).abs() * stiffness < negligible
    if meets_tier or not is_negligible { levels[i] = to }
  }

  self = @moved_to(levels, cells, field, apply)
}

// Returns the level at which a cell's wells take just what it has to spare. That's `spare` at
// `level`, and falls by `stiffness` for each unit of rise.
fn balance_alone(level: F64, spare: F64, stiffness: F64, tiers: [Tier]) -> F64 {
  var taken = 0.0
  for tier in tiers {
    spare_there = spare - stiffness * (tier.level - level)
    if spare_there < taken { break }
    taken += tier.rate
    if spare_there <= taken { return tier.level }
  }

  level + (spare - taken) / stiffness
}

// Returns the wet cells that rest on a lowest level, or have passed one since they were as in
// `cells`. Each comes with the last one that it reached.
pub fn Forecast.landings(self, cells: [Cell], field: WellField) -> Map<Size, F64> {
  require cells.size == @levels.size, field.cell_count == @levels.size

  var landings = Map<Size, F64>()
  for cell, tiers in field.tiers {
    if cells[cell].state is not :wet { continue }
    level = @levels[cell]
    reached = if rests_on(level, tiers) {
      level
    } else {
      first_crossed(level, cells[cell].level, tiers)
    }

    if reached is some(lowest) { landings[cell] = lowest }
  }

  landings
}

// Returns the forecast as a model with no wells. A cell that rests on a lowest level is fixed
// there, and any other well is part of its cell's source.
pub fn Forecast.without_wells(self, cells: [Cell], field: WellField) -> Snapshot {
  require cells.size == @levels.size, field.cell_count == @levels.size

  claim never fails :stopped
  claim if succeeds { result.cells.size == @levels.size }

  var plain =
    List.filled_by(cells.size, i => Cell { ..cells[i], level: @levels[i], source: @sources[i] })
  for i, tiers in field.tiers {
    edit cell = plain[i]
    if cell.state is not :wet { continue }
    if rests_on(cell.level, tiers) and not is_held(cell) {
      cell.state = :fixed
    } else {
      cell.source -= taken_at(cell.level, cell.source - @outflows[i], tiers)
    }
  }

  Snapshot.forecast(plain, @outflows)
}

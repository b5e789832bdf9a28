// The caller's wells, and what each one yields at given levels.

import ./model { Cell, CellState }
import ./problem { Problem }
import ./well_promises {
  are_sound_wells, is_sound_well, keeps_levels, keeps_well_rules, less_yields, tallies_yields,
}

// The model leaves these wells out of its sources.
pub data Well {
  cell: Int,          // The index of a cell that isn't fixed.
  rate: F64,          // The flow that it asks for. Finite, and 0 or more.
  lowest_level: F64,  // The lowest level that it may pump to. Finite.
}

// The wells of one cell that have the same lowest level.
pub data Tier {
  level: F64,
  rate: F64,    // The sum of their rates.
  deeper: F64,  // The same for the cell's deeper wells, which are served first.

  // `rate` may have overflowed, so shares go by its two factors.
  largest_rate: F64,
  parts: F64,
}

pub type WellField {
  pub readonly cell_count: Size,
  pub readonly wells: List<Well>,

  // The tiers of each cell whose wells ask for anything, deepest first.
  pub readonly tiers: Map<Size, List<Tier>>,
}
  claim every well in @wells {
    0 <= well.cell < @cell_count
      and 0.0 <= well.rate < F64.infinity()
      and well.lowest_level.is_finite()
  }
  claim every cell, _ in @tiers { cell < @cell_count }

// The ranges aren't in Well's type, since a value that broke one would abort the caller's program.
pub fn WellField.new(wells: [Well], states: [CellState]) -> WellField {
  claim if are_sound_wells(wells, states) { succeeds } else { fails :bad_well(_) }
  claim if fails :bad_well(place) {
    place < wells.size
      and not is_sound_well(wells[place], states)
      and are_sound_wells(wells[..place], states)
  }

  claim if succeeds {
    identical(result.wells, wells) and result.cell_count == states.size
  }

  if wells.find_where(well => not well.is_sound(states)) is some(i) { fail Problem.bad_well(i) }

  var tiers = Map<Size, List<Tier>>()
  for well in wells.sorted_by(well => (well.lowest_level, -well.rate)) {
    if well.rate > 0.0 { add_well(edit tiers.get_or_insert(well.cell, []), well) }
  }

  WellField { cell_count: states.size, wells, tiers }
}

fn Well.is_sound(self, states: [CellState]) -> Bool {
  states.get(@cell) is some(:wet | :dry)
    and 0.0 <= @rate < F64.infinity()
    and @lowest_level.is_finite()
}

// The wells come deepest first, and then largest first.
fn add_well(edit tiers: List<Tier>, well: Well) {
  if tiers.last()?.level != well.lowest_level {
    deeper = tiers.last().map(tier => tier.deeper + tier.rate) else 0.0
    tiers.push(Tier {
      level: well.lowest_level,
      rate: 0.0,
      deeper,
      largest_rate: well.rate,
      parts: 0.0,
    })
  }

  edit tier = tiers[tiers.size - 1]
  tier.rate += well.rate
  tier.parts += well.rate / tier.largest_rate
}

pub fn rests_on(level: F64, tiers: [Tier]) -> Bool { tiers.any(tier => tier.level == level) }

// Returns the combined rate of the wells whose lowest levels `level` is above.
fn rate_above(level: F64, tiers: [Tier]) -> F64 {
  tiers.last_where(tier => tier.level < level).map(tier => tier.deeper + tier.rate) else 0.0
}

// Returns what a wet cell's wells take together, if it has `spare` to spare.
pub fn taken_at(level: F64, spare: F64, tiers: [Tier]) -> F64 {
  least = rate_above(level, tiers)
  spare.clamp(least, least + (tiers.first_where(tier => tier.level == level)?.rate else 0.0))
}

// Returns the first lowest level that lies between the two ends of a move.
pub fn first_crossed(from: F64, to: F64, tiers: [Tier]) -> F64? {
  (tiers.first_where(tier => from < tier.level < to)
    else tiers.last_where(tier => to < tier.level < from))?.level
}

// What the wells yield at one set of levels.
pub data Pumping {
  yields: List<F64> = [],  // One for each well, in the caller's order.
  total: F64 = 0.0,
  short_wells: Size = 0,                 // How many yield less than their rates.
  cells: Map<Size, PumpedCell> = Map(),  // Those that have a tier.
}

// The source that the model gave a cell, and all that its wells ask for.
pub data PumpedCell { own_source: F64, rate: F64 }

// `cells` and `outflows` are the model's own answers.
pub fn WellField.pump(self, cells: [Cell], outflows: [F64]) -> Pumping {
  require cells.size == @cell_count, outflows.size == @cell_count
  proved require every cell in cells { not cell.level.is_nan() }

  claim keeps_well_rules(@wells, result.yields, cells)
  claim tallies_yields(result, @wells)
  claim every amount in result.yields { amount >= 0.0 }

  yields = @wells.map(well => @yield_of(well, cells[well.cell], outflows[well.cell]))
  var total = 0.0, short_wells = 0
  for i, amount in yields {
    total += amount
    if amount < @wells[i].rate { short_wells += 1 }
  }

  var pumped = Map<Size, PumpedCell>()
  for i, tiers in @tiers {
    pumped[i] = PumpedCell { own_source: cells[i].source, rate: rate_above(F64.infinity(), tiers) }
  }

  Pumping { yields, total, short_wells, cells: pumped }
}

// Takes each well's yield off its cell's source.
pub fn WellField.deduct(self, yields: [F64], edit cells: [Cell]) {
  require cells.size == @cell_count, yields.size == @wells.size
  proved require every amount in yields { amount >= 0.0 }

  claim identical(cells, less_yields(old cells, @wells, yields, @wells.size))
  claim keeps_levels(cells, old cells)

  for i, well in @wells {
    invariant identical(cells, less_yields(old cells, @wells, yields, i))
    invariant keeps_levels(cells, old cells)

    cells[well.cell].source -= yields[i]
  }
}

fn WellField.yield_of(self, well: Well, cell: Cell, outflow: F64) -> F64 {
  if cell.state is not :wet or cell.level < well.lowest_level { return 0.0 }
  if cell.level > well.lowest_level { return well.rate }

  // Only a well that asks for nothing can lack a tier.
  tier = @tier_of(well) else return 0.0
  left = cell.source - outflow - tier.deeper
  share = left / tier.parts * (well.rate / tier.largest_rate)
  if left >= tier.rate or share >= well.rate {
    well.rate
  } else if share > 0.0 {
    share
  } else {
    0.0
  }
}

fn WellField.tier_of(self, well: Well) -> Tier? {
  tiers = try @tiers.get(try Size.of(well.cell))
  tiers.get(tiers.partition_point(tier => tier.level < well.lowest_level))
}

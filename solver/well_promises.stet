// The terms that the claims about wells are written in. Like promises.stet, none of this runs, and
// it shares no logic with the code that it judges.

import ./model { Cell, CellState, Snapshot }
import ./wells { Pumping, Well }

pub spec fn is_sound_well(well: Well, states: [CellState]) -> Bool {
  0 <= well.cell < states.size
    and states[well.cell] is not :fixed
    and well.rate.is_finite()
    and well.rate >= 0.0
    and well.lowest_level.is_finite()
}

pub spec fn are_sound_wells(wells: [Well], states: [CellState]) -> Bool {
  every well in wells { is_sound_well(well, states) }
}

// The well puts no water back and takes no more than its rate. It takes nothing from a dry cell or
// from below its lowest level, and it isn't cut back while its cell is wet and above that.
pub spec fn is_fair_yield(well: Well, amount: F64, level: F64, state: CellState) -> Bool {
  0.0 <= amount <= well.rate
    and (amount == 0.0 or (state is :wet and level >= well.lowest_level))
    and (amount == well.rate or state is not :wet or level <= well.lowest_level)
}

pub spec fn keeps_well_rules(wells: [Well], yields: [F64], cells: [Cell]) -> Bool {
  yields.size == wells.size and every i, well in wells {
    0 <= well.cell < cells.size
      and is_fair_yield(well, yields[i], cells[well.cell].level, cells[well.cell].state)
  }
}

// The same rules, for the levels and the states that a solve returns.
pub spec fn are_fair_yields(
  wells: [Well],
  yields: [F64],
  levels: [F64],
  states: [CellState],
) -> Bool {
  yields.size == wells.size and every i, well in wells {
    0 <= well.cell < min(levels.size, states.size)
      and is_fair_yield(well, yields[i], levels[well.cell], states[well.cell])
  }
}

// The model's cells, with the first `count` yields taken off their sources in turn.
pub spec fn less_yields(cells: [Cell], wells: [Well], yields: [F64], count: Int) -> [Cell] {
  if not 0 < count <= min(wells.size, yields.size) { return cells }
  earlier = less_yields(cells, wells, yields, count - 1)
  at = wells[count - 1].cell
  if not 0 <= at < earlier.size { return earlier }
  pumped = Cell { ..earlier[at], source: earlier[at].source - yields[count - 1] }
  earlier[..at] + [pumped] + earlier[at + 1..]
}

// The levels and the states are the same. A source may have fallen, even to minus infinity.
pub spec fn keeps_levels(cells: [Cell], own: [Cell]) -> Bool {
  cells.size == own.size and every i, cell in cells {
    identical(cell.level, own[i].level)
      and cell.state == own[i].state
      and (cell.source < F64.infinity() or not own[i].source < F64.infinity())
  }
}

pub spec fn tallies_yields(pumping: Pumping, wells: [Well]) -> Bool {
  identical(pumping.total, total_yield(pumping.yields, wells.size))
    and pumping.short_wells == count_short(wells, pumping.yields, wells.size)
}

// The sum of the first `count` yields.
pub spec fn total_yield(yields: [F64], count: Int) -> F64 {
  if not 0 < count <= yields.size { return 0.0 }
  total_yield(yields, count - 1) + yields[count - 1]
}

// How many of the first `count` wells yield less than their rates.
pub spec fn count_short(wells: [Well], yields: [F64], count: Int) -> Int {
  if not 0 < count <= min(wells.size, yields.size) { return 0 }
  count_short(wells, yields, count - 1) + Int(yields[count - 1] < wells[count - 1].rate)
}

// The model takes no water out of a wet cell, and `bed` is below all the water and all the wells.
pub spec fn is_bed_below(bed: F64, check: Snapshot, wells: [Well]) -> Bool {
  bed.is_finite()
    and every well in wells { bed < well.lowest_level }
    and every i, cell in check.cells {
      (cell.state is :dry or bed < cell.level)
        and (cell.state is not :wet or check.own_source(i) >= 0.0)
    }
}

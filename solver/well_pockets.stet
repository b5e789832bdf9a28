// Lets wells be a pocket's outlet. Raising or lowering a whole pocket changes none of its flows, so
// it can go straight to where its wells take its gain.

import ./conjugate_gradients { flat }
import ./forecast { Forecast }
import ./model { Apply, Cell, Snapshot }
import ./pockets
import ./promises { was_stopped }
import ./wells { WellField }

// The pockets with wells that the solve knows of. The iterations may overshoot such a pocket's
// wells, or run out before they come upon it, so it's best known beforehand. But a search takes
// many calls of `apply`, so what it finds is kept for as long as that stays true.
pub type WellPockets {
  pub readonly cell_count: Size,
  groups: List<List<Size>> = [],  // The cells of each one that has several.
  is_due: Bool = true,            // There may be others.
  has_searched: Bool = false,     // In this round.
}
  claim every group in @groups {
    every cell in group { cell < @cell_count }
  }

pub fn WellPockets.new(cell_count: Size) -> WellPockets { WellPockets { cell_count } }

// While cells are flipping, a search would soon be out of date, so it waits.
pub fn WellPockets.begin_round(edit self, snapshot: Snapshot, field: WellField, apply: Apply) {
  require snapshot.cells.size == @cell_count

  claim (fails :stopped) == was_stopped()
  claim @cell_count == old @cell_count

  @has_searched = false
  if not @groups.is_empty() and not @are_still_pockets(snapshot.cells, apply) {
    (@groups, @is_due) = ([], true)
  }

  if not snapshot.flipped.is_empty() {
    @is_due = true
  } else if @is_due {
    @search(snapshot, field, apply)
  }
}

// No water leaves a pocket that's level, even if each one stands at a different height.
fn WellPockets.are_still_pockets(self, cells: [Cell], apply: Apply) -> Bool {
  require cells.size == @cell_count

  claim (fails :stopped) == was_stopped()

  var heights = List.filled(cells.size, 0.0), outflows = List.filled(cells.size, 0.0)
  for i, group in @groups {
    for cell in group { heights[cell] = F64(i + 1) }
  }

  model.call_apply(heights, edit outflows, apply)
  model.check_flows(outflows)
  for i, cell in cells {
    if heights[i] == 0.0 { continue }
    if pockets.is_outlet(cell) or outflows[i].abs() > flat * cell.conductance * heights[i] {
      return false
    }
  }

  true
}

// Does nothing if this round has already searched.
pub fn WellPockets.search(edit self, snapshot: Snapshot, field: WellField, apply: Apply) {
  require snapshot.cells.size == @cell_count

  claim (fails :stopped) == was_stopped()
  claim @cell_count == old @cell_count

  if @has_searched { return }
  @groups = group_cells(pockets.number_pockets(snapshot.cells, apply), field)
  (@is_due, @has_searched) = (false, true)
}

// Returns the cells of each numbered pocket that has a well.
fn group_cells(numbers: [Int?], field: WellField) -> List<List<Size>> {
  claim every group in result {
    every cell in group { cell < numbers.size }
  }

  var members = Map<Int, List<Size>>()
  for i, number in numbers {
    invariant every _, group in members {
      every cell in group { cell < numbers.size }
    }

    if number is some(pocket) { members.get_or_insert(pocket, []).push(i) }
  }

  var groups = List<List<Size>>()
  for _, group in members {
    if group.any(cell => field.tiers.has(cell)) { groups.push(group) }
  }

  groups
}

// A tier of wells, and how far its cell would have to rise to rest on it. It's overshot if the cell
// has sunk below it since the round's check.
data Stop { cell: Size, level: F64, rate: F64, rise: F64, is_overshot: Bool }

// Moves each pocket to where its wells take its gain, or as near to that as they can, and says
// whether any moved. None does if together they're within `tolerance`, unless one has overshot.
//
// The iterations can solve a pocket in which a cell rests on a lowest level, and even a tiny move
// would lose that. So `spares_resting` leaves such a pocket where it is.
pub fn WellPockets.settle(
  self,
  edit forecast: Forecast,
  snapshot: Snapshot,
  field: WellField,
  tolerance: F64,
  apply: Apply,
  spares_resting: Bool = true,
) -> Bool {
  require forecast.levels.size == @cell_count,
    snapshot.cells.size == @cell_count,
    field.cell_count == @cell_count

  claim (fails :stopped) == was_stopped()
  claim forecast.levels.size == @cell_count

  levels =
    @settled_levels(forecast.levels, snapshot, field, tolerance, spares_resting) else return false
  forecast = forecast.moved_to(levels, snapshot.cells, field, apply)
  true
}

fn WellPockets.settled_levels(
  self,
  levels: [F64],
  snapshot: Snapshot,
  field: WellField,
  tolerance: F64,
  spares_resting: Bool,
) -> List<F64>? {
  require levels.size == @cell_count,
    snapshot.cells.size == @cell_count,
    field.cell_count == @cell_count

  claim if result is some(settled) { settled.size == levels.size }

  var groups = copy @groups
  for i, _ in field.tiers {
    if pockets.is_alone(snapshot.cells[i], snapshot.outflows[i]) { groups.push([i]) }
  }

  if groups.is_empty() { return none }
  var settled = copy levels, total = 0.0, has_stop = false, has_overshot = false
  for group in groups {
    var stops = List<Stop>(), gain = 0.0, rounding = 0.0
    for cell in group {
      gain += snapshot.own_source(cell)
      rounding += flat * snapshot.own_source(cell).abs()
      tiers = field.tiers.get(cell) else continue
      for tier in tiers {
        is_overshot = levels[cell] < tier.level <= snapshot.cells[cell].level
        rise = tier.level - levels[cell]
        stops.push(Stop { cell, level: tier.level, rate: tier.rate, rise, is_overshot })
      }
    }

    total += excess(gain, stops).abs()
    if spares_resting and stops.any(stop => stop.rise == 0.0) { continue }
    stops.sort_by(stop => stop.rise)
    stop = find_stop(gain, rounding, tolerance, stops) else continue
    for cell in group {
      settled[cell] = if cell == stop.cell { stop.level } else { levels[cell] + stop.rise }
    }

    (has_stop, has_overshot) = (true, has_overshot or stop.is_overshot)
  }

  if has_overshot or (has_stop and total > tolerance) { settled } else { none }
}

// Returns what a pocket gains or loses as it stands, once its wells have taken what they can.
fn excess(gain: F64, stops: [Stop]) -> F64 {
  least = stops.sum(stop => if stop.rise < 0.0 { stop.rate } else { 0.0 })
  most = stops.sum(stop => if stop.rise <= 0.0 { stop.rate } else { 0.0 })
  gain - gain.clamp(least, most)
}

// A pocket rises until the wells that it has reached can take its gain, or it sinks until those
// that it's still above take no more. The stops come lowest first.
//
// One that gains nothing would balance at any depth below its wells, but they can't have taken it
// there. So it's put back if the passes overshot.
fn find_stop(gain: F64, rounding: F64, tolerance: F64, stops: [Stop]) -> Stop? {
  var taken = 0.0, found: Stop? = none
  for stop in stops {
    if stop.rise > 0.0 and taken < gain - rounding { found = stop }
    if stop.is_overshot and taken <= gain + max(rounding, tolerance) { found = stop }
    taken += stop.rate
    if stop.rise < 0.0 and taken > gain + rounding { return stop }
  }

  found
}

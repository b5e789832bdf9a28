// Lets wells be a pocket's outlet. Raising or lowering a whole pocket changes none of its flows, so
// it can go straight to where its wells take its gain.

import ./conjugate_gradients { flat }
import ./forecast { Forecast }
import ./model { Apply, Snapshot }
import ./pockets
import ./promises { was_stopped }
import ./wells { WellField }

// The pockets with wells that one step knows of.
pub type WellPockets {
  pub readonly cell_count: Size,
  groups: List<List<Size>>,  // Each one's cells.
  has_searched: Bool = false,
  has_moved: Bool = false,
}
  claim every group in @groups {
    every cell in group { cell < @cell_count }
  }

// It starts with just the pockets of one cell, which take no search.
pub fn WellPockets.new(snapshot: Snapshot, field: WellField) -> WellPockets {
  require field.cell_count == snapshot.cells.size

  claim result.cell_count == snapshot.cells.size

  var groups = List<List<Size>>()
  for i, _ in field.tiers {
    if pockets.is_alone(snapshot.cells[i], snapshot.outflows[i]) { groups.push([i]) }
  }

  WellPockets { cell_count: snapshot.cells.size, groups }
}

// Adds the others, unless it already has.
pub fn WellPockets.search(edit self, snapshot: Snapshot, field: WellField, apply: Apply) {
  require snapshot.cells.size == @cell_count

  claim (fails :stopped) == was_stopped()
  claim @cell_count == old @cell_count

  if @has_searched { return }
  var members = Map<Int, List<Size>>()
  for i, number in pockets.number_pockets(snapshot.cells, apply) {
    if number is some(pocket) { members.get_or_insert(pocket, []).push(i) }
  }

  for _, group in members {
    if group.any(cell => field.tiers.has(cell)) { @groups.push(group) }
  }

  @has_searched = true
}

// Decides whether a step should search before its iterations, which may overshoot a pocket's wells
// or run out before they come upon it. A search is slow, so it waits for a round with no flips.
pub type Lookout { may_find_any: Bool = true, are_still: Bool = false }

pub fn Lookout.new() -> Lookout { Lookout {} }

pub fn Lookout.is_due(self, snapshot: Snapshot) -> Bool {
  @may_find_any and not @are_still and snapshot.flipped.is_empty()
}

pub fn Lookout.note_step(edit self, snapshot: Snapshot, found: WellPockets, has_run_out: Bool) {
  has_flipped = not snapshot.flipped.is_empty()
  @may_find_any = if found.has_searched {
    found.groups.any(group => group.size > 1)
  } else {
    @may_find_any or has_flipped
  }

  @are_still = not (found.has_moved or has_run_out or has_flipped)
}

// A tier of wells, and how far its cell would have to rise to rest on it. It's overshot if the cell
// has sunk below it since the round's check.
data Stop { cell: Size, level: F64, rate: F64, rise: F64, is_overshot: Bool }

// Moves each pocket to where its wells take its gain, or as near to that as they can, and says
// whether any moved. None does if together they're within `tolerance`, unless one has overshot.
pub fn WellPockets.settle(
  edit self,
  edit forecast: Forecast,
  snapshot: Snapshot,
  field: WellField,
  tolerance: F64,
  apply: Apply,
) -> Bool {
  require forecast.levels.size == @cell_count,
    snapshot.cells.size == @cell_count,
    field.cell_count == @cell_count

  claim (fails :stopped) == was_stopped()
  claim @cell_count == old @cell_count and forecast.levels.size == @cell_count

  levels = @settled_levels(forecast.levels, snapshot, field, tolerance) else return false
  forecast = forecast.moved_to(levels, snapshot.cells, field, apply)
  @has_moved = true
  true
}

fn WellPockets.settled_levels(
  self,
  levels: [F64],
  snapshot: Snapshot,
  field: WellField,
  tolerance: F64,
) -> List<F64>? {
  require levels.size == @cell_count, snapshot.cells.size == @cell_count

  claim if result is some(settled) { settled.size == levels.size }

  if @groups.is_empty() { return none }
  var settled = copy levels, total = 0.0, has_stop = false, has_overshot = false
  for group in @groups {
    var stops = List<Stop>(), gain = 0.0, rounding = 0.0
    for cell in group {
      gain += snapshot.own_source(cell)
      rounding += flat * snapshot.own_source(cell).abs()
      tiers = field.tiers.get(cell) else continue
      for tier in tiers {
        is_overshot = levels[cell] < tier.level <= snapshot.cells[cell].level
        rise = tier.level - levels[cell]
        stops.push(Stop { cell, level: tier.level, rate: tier.rate, rise, is_overshot })
      }
    }

    total += excess(gain, stops).abs()
    stops.sort_by(stop => stop.rise)
    stop = find_stop(gain, rounding, tolerance, stops) else continue
    for cell in group {
      settled[cell] = if cell == stop.cell { stop.level } else { levels[cell] + stop.rise }
    }

    (has_stop, has_overshot) = (true, has_overshot or stop.is_overshot)
  }

  if has_overshot or (has_stop and total > tolerance) { settled } else { none }
}

// Returns what a pocket gains or loses as it stands, once its wells have taken what they can.
fn excess(gain: F64, stops: [Stop]) -> F64 {
  least = stops.sum(stop => if stop.rise < 0.0 { stop.rate } else { 0.0 })
  most = stops.sum(stop => if stop.rise <= 0.0 { stop.rate } else { 0.0 })
  gain - gain.clamp(least, most)
}

// A pocket rises until the wells that it has reached can take its gain, or it sinks until those
// that it's still above take no more. The stops come lowest first.
//
// One that gains nothing would balance at any depth below its wells, but they can't have taken it
// there. So it's put back if the passes overshot.
fn find_stop(gain: F64, rounding: F64, tolerance: F64, stops: [Stop]) -> Stop? {
  var taken = 0.0, found: Stop? = none
  for stop in stops {
    if stop.rise > 0.0 and taken < gain - rounding { found = stop }
    if stop.is_overshot and taken <= gain + max(rounding, tolerance) { found = stop }
    taken += stop.rate
    if stop.rise < 0.0 and taken > gain + rounding { return stop }
  }

  found
}

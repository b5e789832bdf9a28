// Finds each cell's ramp, which is the stretch of levels over which its source falls most steeply,
// as evaporation does where it fades with depth. Above and below it the cell's leakage gives no
// sign of the ramp, so steps can leap back and forth across it for ever. One that stops on it
// can't.

import ./equations { is_held }
import ./model { Snapshot }

// What the model said of a cell at one level.
data Point { level: F64, source: F64, leakage: F64 }

// The ramp is somewhere between these. They're the same once the cell has been seen on it.
data Ramp { low: Point, high: Point }

fn Ramp.between(a: Point, b: Point) -> Ramp {
  if a.level < b.level { Ramp { low: a, high: b } } else { Ramp { low: b, high: a } }
}

fn Ramp.height(self) -> F64 { @high.level - @low.level }
fn Ramp.middle(self) -> F64 { @low.level + @height() / 2.0 }

fn Ramp.slope(self) -> F64 {
  if @height() == 0.0 { @low.leakage } else { (@low.source - @high.source) / @height() }
}

// Two slopes count as the same if they're within this fraction of each other.
const slack = 0.01

// A model's rounding may put a source or a level out by this fraction.
const rounding = 1e-12

// Says whether the source falls by more than the leakage at either end can explain.
fn Ramp.is_hidden(self) -> Bool {
  leakage = max(@low.leakage, @high.leakage)
  noise = rounding * (@low.source.abs() + @high.source.abs() + leakage * @low.level.abs())
  @low.source - @high.source > (1.0 + slack) * leakage * @height() + noise
}

pub type Ramps {
  points: List<Point> = [],  // Each cell's, at the last check.
  found: Map<Size, Ramp> = Map(),
  pub readonly has_leapt: Bool = false,   // Some step has taken a cell across a hidden ramp.
  pub readonly are_heeded: Bool = false,  // Until they are, they have no effect on any step.
  pub readonly need_short_steps: Bool = false,

  // The index of the round that began to heed them, and later of the one that began short steps.
  first_round: Size = 0,

  // The index of the last round that began to heed them or has since narrowed one down, or 0. The
  // first rounds of short steps count too.
  pub readonly last_round: Size = 0,
}

pub fn Ramps.new() -> Ramps { Ramps {} }

pub fn Ramps.is_empty(self) -> Bool { @found.is_empty() }

pub fn Ramps.heed(edit self, round: Size) {
  if not @are_heeded {
    (@are_heeded, @first_round, @last_round) = (true, round, round)
  }
}

// Careful steps can keep finding ramps as they go round in circles, and so never stall. Few that
// are getting anywhere take this many rounds.
const careful_rounds = 100

// Short steps take about this many rounds to calm a wide swing, which may look like a stall.
const calming_rounds = 16

// In a nearly closed basin, the cells that no ramp stops can swing far enough to undo what careful
// steps gain. If those seem to have failed, this begins short steps, and returns true.
pub fn Ramps.shorten_steps(edit self, has_stalled: Bool, round: Size) -> Bool {
  if @need_short_steps or not (@has_leapt and @are_heeded) { return false }
  if not has_stalled and round - @first_round < careful_rounds { return false }
  (@need_short_steps, @first_round, @last_round) = (true, round, round)
  true
}

// Learns from the check of the round of index `round`.
pub fn Ramps.note(edit self, snapshot: Snapshot, round: Size) {
  if @need_short_steps and round - @first_round <= calming_rounds { @last_round = round }

  size = snapshot.cells.size
  if @points.size != size { @points = List.filled_by(size, i => point_at(snapshot, i)) }

  // A source that stops as its cell dries is no ramp.
  for cell in snapshot.flipped {
    if cell < size { @points[cell] = point_at(snapshot, cell) }
  }

  for i in 0..size {
    (from, to) = (@points[i], point_at(snapshot, i))
    @points[i] = to
    if to.level == from.level { continue }
    if to.source != from.source or to.leakage != from.leakage { @note_move(i, from, to) }
  }

  for i, edit ramp in @found {
    point = @points.get(i) else panic("a ramp is of a cell")
    if ramp.low.level < point.level < ramp.high.level {
      (below, above) = (Ramp.between(ramp.low, point), Ramp.between(point, ramp.high))
      ramp = if below.slope() > above.slope() { below } else { above }
      if @are_heeded { @last_round = round }
    }

    if point.leakage > (1.0 - slack) * ramp.slope() { ramp = Ramp.between(point, point) }
  }
}

inline fn point_at(snapshot: Snapshot, i: Size) -> Point {
  require i < snapshot.cells.size

  cell = snapshot.cells[i]
  Point { level: cell.level, source: snapshot.own_source(i), leakage: cell.leakage }
}

fn Ramps.note_move(edit self, cell: Size, from: Point, to: Point) {
  claim @points.size == old @points.size

  crossed = Ramp.between(from, to)
  is_leap = crossed.is_hidden()
  if is_leap { @has_leapt = true }
  if not is_leap and from.leakage == to.leakage { return }

  steeper = if from.leakage > to.leakage { from } else { to }
  known = @found.get(cell) else {
    @found[cell] = if is_leap { crossed } else { Ramp.between(steeper, steeper) }
    return
  }

  // A cell may have several ramps, and the one that it last leapt matters. And on a curved ramp, a
  // move that's nearly as steep as the known part, though it ends on the flat, has passed a
  // steeper.
  is_elsewhere = not crossed.low.level <= known.middle() <= crossed.high.level
  is_steeper = crossed.slope() > 0.75 * known.slope() and to.leakage < crossed.slope() / 2.0
  if (is_leap and is_elsewhere) or is_steeper { @found[cell] = crossed }
}

// Stops each cell that a step would take past the middle of its ramp. The next check then finds the
// cell on it, or halves the stretch in which it lies.
pub fn Ramps.stop_cells(self, edit levels: [F64], snapshot: Snapshot) {
  require levels.size == snapshot.cells.size

  claim every i, cell in snapshot.cells {
    if is_held(cell) { identical(levels[i], (old levels)[i]) }
  }

  if not @are_heeded { return }
  for i, cell in snapshot.cells {
    if is_held(cell) { continue }
    stop = @found.get(i)?.middle() else continue
    if cell.level < stop < levels[i] or levels[i] < stop < cell.level { levels[i] = stop }
  }
}

// A pocket may only have lost its leakage because a step took its cells off their ramps. This
// returns how far it has to drift to reach the last of those that lie ahead.
pub fn Ramps.distance_ahead(self, snapshot: Snapshot, drift: [F64]) -> F64? {
  require drift.size == snapshot.cells.size

  var furthest = 0.0
  for i, change in drift {
    if change.abs() <= 0.5 { continue }
    ramp = @found.get(i) else continue
    furthest = furthest.max_ignoring_nan((ramp.middle() - snapshot.cells[i].level) / change)
  }

  if furthest > 0.0 { furthest } else { none }
}

// Finds each cell's ramp, which is the stretch of levels over which its source falls most steeply,
// as evaporation does where it fades with depth. Above and below it the cell's leakage gives no
// sign of the ramp, so steps can leap back and forth across it for ever. One that stops on it
// can't.

import ./equations { is_held }
import ./model { Snapshot }

// What the model said of a cell at one level.
data Point { level: F64, source: F64, leakage: F64 }

// The ramp is somewhere between these. They're the same once the cell has been seen on it.
data Ramp { low: Point, high: Point }

fn Ramp.between(a: Point, b: Point) -> Ramp {
  if a.level < b.level { Ramp { low: a, high: b } } else { Ramp { low: b, high: a } }
}

fn Ramp.height(self) -> F64 { @high.level - @low.level }
fn Ramp.middle(self) -> F64 { @low.level + @height() / 2.0 }

fn Ramp.slope(self) -> F64 {
  if @height() == 0.0 { @low.leakage } else { (@low.source - @high.source) / @height() }
}

// Two slopes count as the same if they're within this fraction of each other.
const slack = 0.01

// A model's rounding may put a source or a level out by this fraction.
const rounding = 1e-12

// Says whether the source falls by more than the leakage at either end can explain.
fn Ramp.is_hidden(self) -> Bool {
  leakage = max(@low.leakage, @high.leakage)
  noise = rounding * (@low.source.abs() + @high.source.abs() + leakage * @low.level.abs())
  @low.source - @high.source > (1.0 + slack) * leakage * @height() + noise
}

pub type Ramps {
  points: List<Point> = [],  // Each cell's, at the last check.
  found: Map<Size, Ramp> = Map(),
}

pub fn Ramps.new() -> Ramps { Ramps {} }

pub fn Ramps.is_empty(self) -> Bool { @found.is_empty() }

// What one check shows of the step before it.
pub data Findings {
  has_leapt: Bool = false,     // It took a cell across a hidden ramp.
  has_narrowed: Bool = false,  // It narrowed down the stretch in which a ramp lies.
}

// Learns from the snapshot of each check in turn.
pub fn Ramps.note(edit self, snapshot: Snapshot) -> Findings {
  size = snapshot.cells.size
  if @points.size != size { @points = List.filled_by(size, i => point_at(snapshot, i)) }

  // A source that stops as its cell dries is no ramp.
  for cell in snapshot.flipped {
    if cell < size { @points[cell] = point_at(snapshot, cell) }
  }

  var findings = Findings {}
  for i in 0..size {
    (from, to) = (@points[i], point_at(snapshot, i))
    @points[i] = to
    if to.level == from.level { continue }
    if to.source == from.source and to.leakage == from.leakage { continue }
    is_leap = Ramp.between(from, to).is_hidden()
    if is_leap { findings.has_leapt = true }
    if is_leap or to.leakage != from.leakage { @note_move(i, from, to, is_leap) }
  }

  for i, edit ramp in @found {
    point = @points.get(i) else panic("a ramp is of a cell")
    if ramp.low.level < point.level < ramp.high.level {
      (below, above) = (Ramp.between(ramp.low, point), Ramp.between(point, ramp.high))
      ramp = if below.slope() > above.slope() { below } else { above }
      findings.has_narrowed = true
    }

    if point.leakage > (1.0 - slack) * ramp.slope() { ramp = Ramp.between(point, point) }
  }

  findings
}

inline fn point_at(snapshot: Snapshot, i: Size) -> Point {
  require i < snapshot.cells.size

  cell = snapshot.cells[i]
  Point { level: cell.level, source: snapshot.own_source(i), leakage: cell.leakage }
}

fn Ramps.note_move(edit self, cell: Size, from: Point, to: Point, is_leap: Bool) {
  claim @points.size == old @points.size

  crossed = Ramp.between(from, to)
  steeper = if from.leakage > to.leakage { from } else { to }
  known = @found.get(cell) else {
    @found[cell] = if is_leap { crossed } else { Ramp.between(steeper, steeper) }
    return
  }

  // A cell may have several ramps, and the one that it last leapt matters. And on a curved ramp, a
  // move that's nearly as steep as the known part, though it ends on the flat, has passed a
  // steeper.
  is_elsewhere = not crossed.low.level <= known.middle() <= crossed.high.level
  is_steeper = crossed.slope() > 0.75 * known.slope() and to.leakage < crossed.slope() / 2.0
  if (is_leap and is_elsewhere) or is_steeper { @found[cell] = crossed }
}

// Stops each cell that a step would take past the middle of its ramp. The next check then finds the
// cell on it, or halves the stretch in which it lies.
pub fn Ramps.stop_cells(self, edit levels: [F64], snapshot: Snapshot) {
  require levels.size == snapshot.cells.size

  claim every i, cell in snapshot.cells {
    if is_held(cell) { identical(levels[i], (old levels)[i]) }
  }

  for i, cell in snapshot.cells {
    if is_held(cell) { continue }
    stop = @found.get(i)?.middle() else continue
    if cell.level < stop < levels[i] or levels[i] < stop < cell.level { levels[i] = stop }
  }
}

// A pocket may only have lost its leakage because a step took its cells off their ramps. This
// returns how far it has to drift to reach the last of those that lie ahead.
pub fn Ramps.distance_ahead(self, snapshot: Snapshot, drift: [F64]) -> F64? {
  require drift.size == snapshot.cells.size

  var furthest = 0.0
  for i, change in drift {
    if change.abs() <= 0.5 { continue }
    ramp = @found.get(i) else continue
    furthest = furthest.max_ignoring_nan((ramp.middle() - snapshot.cells[i].level) / change)
  }

  if furthest > 0.0 { furthest } else { none }
}

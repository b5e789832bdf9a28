// Tells a pocket that keeps filling or draining from one that's going round in circles. Its
// imbalance stays the same either way, so only its levels can show which.

import ./balance { Budget }
import ./model { Snapshot }
import ./options { Options }
import ./pockets
import ./proposal { Proposal }

// The highest level that a cell has been filled to, and the lowest that it has been drained to.
data Marks { high: F64 = -F64.infinity(), low: F64 = F64.infinity() }

pub type Headway {
  marks: List<Marks> = [],  // It's empty until a pocket moves.

  // The index of the last round to find a pocket beyond its marks, or 0 if none has.
  pub readonly last_round: Size = 0,
}

pub fn Headway.new() -> Headway { Headway {} }

// A drift moves the other cells a little too, so a pocket's cells are those that go at least this
// fraction of the fastest one's pace.
const slowest_drift = 1e-3

// Notes a step from the snapshot's levels to `levels`, which the round of index `round` will check.
pub fn Headway.note_step(
  edit self,
  snapshot: Snapshot,
  budget: Budget,
  proposal: Proposal,
  levels: [F64],
  round: Size,
  options: Options,
) {
  require levels.size == snapshot.cells.size, proposal.changes.size == levels.size

  // Until the iterations come upon a closed basin, it's their own steps that move it.
  is_all_pocket = proposal.pocket is none
    and pockets.is_closed_basin(snapshot.cells, budget, options)
    and pockets.lone_total(snapshot) <= pockets.tolerance(budget, options)

  in_pocket = List.filled_by(levels.size, i => {
    is_drifting = proposal.pocket is not none
      and proposal.changes[i].abs() >= slowest_drift * options.max_change
    is_all_pocket or is_drifting or pockets.is_alone(snapshot.cells[i], snapshot.outflows[i])
  })

  // A pocket that's rewetted each time it dries can sink forever, a step at each rewetting.
  if snapshot.flipped.any(cell => in_pocket.get(cell) == true) { return }

  for i, cell in snapshot.cells {
    if in_pocket[i] { @note_move(i, cell.level, levels, round) }
  }
}

// A cell that's on its way to a well's lowest level also keeps its imbalance until it's there.
pub fn Headway.note_landings(
  edit self,
  snapshot: Snapshot,
  proposal: Proposal,
  levels: [F64],
  round: Size,
) {
  require levels.size == snapshot.cells.size

  if proposal.landings.is_empty() { return }
  for i, cell in snapshot.cells {
    if proposal.landings.has(i) { @note_move(i, cell.level, levels, round) }
  }
}

fn Headway.note_move(edit self, cell: Size, from: F64, levels: [F64], round: Size) {
  require cell < levels.size

  // A move has to start at the mark or beyond, or else rounding could make a swing creep forever.
  @marks.grow_to(levels.size, Marks {})
  edit marks = @marks[cell]
  if levels[cell] > from >= marks.high {
    (marks.high, @last_round) = (levels[cell], round)
  } else if levels[cell] < from <= marks.low {
    (marks.low, @last_round) = (levels[cell], round)
  }
}

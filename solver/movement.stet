// Moves the levels by a step that has been solved.

import ./balance
import ./check { Check }
import ./depths
import ./equations { is_held }
import ./headway { Headway }
import ./model { Cell, Snapshot }
import ./motion
import ./motion_promises { asks_within }
import ./options { Options }
import ./pockets
import ./problem { Problem }
import ./proposal { Proposal }
import ./report { Step }
import ./stall
import ./stepping { Stepping }
import ./well_promises { is_bed_below }
import ./wells { WellField }

// Moves the levels for the next round to check. If the step breaks `level_tolerance`, this returns
// the cell that it asked to move furthest.
pub fn take_step(
  edit levels: [F64],
  edit headway: Headway,
  check: Check,
  proposal: Proposal,
  step: Step,
  options: Options,
  field: WellField,
  stepping: Stepping,
) -> Size? {
  require check.snapshot.cells.size == levels.size, proposal.changes.size == levels.size
  proved require every i, cell in check.snapshot.cells { cell.level == levels[i] }

  claim never fails :stopped
  claim every i in 0..levels.size {
    if check.snapshot.cells[i].state is :fixed { identical(levels[i], (old levels)[i]) }
  }

  // No well dries a cell that it can't reach.
  claim every bed: F64 {
    if succeeds and not field.tiers.is_empty() and is_bed_below(bed, check.snapshot, field.wells) {
      every i, cell in check.snapshot.cells { cell.state is not :wet or not levels[i] <= bed }
    }
  }

  claim if succeeds and result is none and 0.0 < options.level_tolerance < F64.infinity() {
    asks_within(proposal, check.snapshot.cells, options.level_tolerance)
  }

  // Nor has a lone cell been filled or drained, which a proposal doesn't show.
  claim if succeeds and result is none and 0.0 < options.level_tolerance < F64.infinity() {
    every i, cell in check.snapshot.cells {
      if is_held(cell) and proposal.landings.get(i) is none {
        identical(levels[i], (old levels)[i])
      }
    }
  }

  (snapshot, measured, next_round) = (check.snapshot, check.measured, check.round + 1)
  move_levels(edit levels, snapshot.cells, proposal.changes, step.damping)
  land(edit levels, snapshot, proposal, step, options)
  drifts_lone = options.max_change.is_finite()
    and stall.find_stranded(snapshot, measured, options) is not none
    and pockets.lone_total(snapshot) > pockets.tolerance(measured.budget, options)
  if drifts_lone {
    drift_lone_cells(edit levels, snapshot, options.max_damping * options.max_change)
  }

  if stepping.is_careful() { stepping.ramps.stop_cells(edit levels, snapshot) }
  depths.hold_up(edit levels, snapshot, field)
  if options.max_change.is_finite() {
    headway.note_step(snapshot, measured.budget, proposal, levels, next_round, options)
  }

  headway.note_landings(snapshot, proposal, levels, next_round)
  if not options.watches_levels() { return none }
  motion.find_moving(snapshot, proposal, drifts_lone, options.level_tolerance)
}

fn move_levels(edit levels: [F64], cells: [Cell], changes: [F64], fraction: F64) {
  require cells.size == levels.size, changes.size == levels.size

  claim every i in 0..levels.size {
    if is_held(cells[i]) { identical(levels[i], (old levels)[i]) }
  }

  for i, cell in cells {
    // A held cell's change is 0, but even adding that would turn a level of -0 into 0.
    if is_held(cell) { continue }
    levels[i] += fraction * changes[i]
    if not levels[i].is_finite() { fail Problem.overflow }
  }
}

// A well's yield only changes at its lowest level, which damped steps might never reach. So a cell
// that they leave short of it goes on. It leaves its neighbors behind, and so it waits until that
// would upset its flows by no more than it's out of balance.
fn land(edit levels: [F64], snapshot: Snapshot, proposal: Proposal, step: Step, options: Options) {
  require snapshot.cells.size == levels.size, proposal.changes.size == levels.size

  claim every i in 0..levels.size {
    if snapshot.cells[i].state is :fixed or proposal.landings.get(i) is none {
      identical(levels[i], (old levels)[i])
    }
  }

  if proposal.landings.is_empty() { return }

  // Only `max_damping` is waived. A cell that ignored the damping of a swing could keep it going.
  undamped = step.largest_change.abs() * (step.damping / options.max_damping)
  for i, cell in snapshot.cells {
    if cell.state is not :wet { continue }
    level = proposal.landings.get(i) else continue
    distance = (level - cell.level).abs()
    short = distance - (step.damping * proposal.changes[i]).abs()
    imbalance = balance.imbalance(cell, snapshot.outflows[i])
    if short < 0.0 or short * (cell.conductance + cell.leakage) > imbalance.abs() { continue }

    reach = if is_held(cell) { options.max_change } else { min(undamped, options.max_change) }
    levels[i] = if distance <= reach {
      level
    } else if level > cell.level {
      cell.level + reach
    } else {
      cell.level - reach
    }
  }
}

fn drift_lone_cells(edit levels: [F64], snapshot: Snapshot, distance: F64) {
  require snapshot.cells.size == levels.size

  claim never fails :stopped
  claim every i in 0..levels.size {
    if not pockets.would_drift_alone(snapshot, i) { identical(levels[i], (old levels)[i]) }
  }

  for i, cell in snapshot.cells {
    if not pockets.would_drift_alone(snapshot, i) { continue }
    gain = pockets.lone_gain(snapshot, i)
    levels[i] = cell.level + if gain > 0.0 { distance } else { -distance }
    if not levels[i].is_finite() { fail Problem.overflow }
  }
}

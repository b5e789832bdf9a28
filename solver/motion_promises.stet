// The terms that the claims about `level_tolerance` are written in. Like promises.stet, none of
// this runs, and it shares no logic with the code that it judges.

import ./model { Cell }
import ./movement
import ./proposal { Proposal }
import ./report_promises { checks_made }

// A step was solved between each check and the next, or after the first if that's the only one. The
// last asked to move no level further than `tolerance`.
pub spec fn has_stopped_moving(tolerance: F64) -> Bool {
  movement.take_step.calls.size == max(checks_made().size - 1, 1) and is_last_step_within(tolerance)
}

pub spec fn is_last_step_within(tolerance: F64) -> Bool {
  not movement.take_step called
    or (last movement.take_step(_, _, check, asked) returned none
      and asks_within(asked, check.snapshot.cells, tolerance))
}

// The step was solved finely. No pocket is to fill or drain, and no cell is to go further than
// `tolerance`, even to a well's lowest level.
pub spec fn asks_within(proposal: Proposal, cells: [Cell], tolerance: F64) -> Bool {
  opaque
  (proposal.is_fine or cells.is_empty())
    and proposal.pocket is none
    and every i in 0..cells.size { is_within(proposal, cells, i, tolerance) }
}

pub spec fn is_within(proposal: Proposal, cells: [Cell], i: Size, tolerance: F64) -> Bool {
  proposal.changes.get(i) is some(change)
    and cells.get(i) is some(cell)
    and not change.abs() > tolerance
    and not (proposal.landings.get(i) is some(level) and (level - cell.level).abs() > tolerance)
}

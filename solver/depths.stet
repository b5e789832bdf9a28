// Keeps wells from drawing the water lower than they can reach. A cell that a step dries by mistake
// may never rewet, so it isn't enough for the next step to put that right.

import ./model { Snapshot }
import ./proposal { Proposal }
import ./well_promises { is_bed_below }
import ./wells { WellField }

// Says whether the wells draw the water below the fixed cells, and a step takes a cell below both
// all the water there is and anywhere that they could still be pumping. The model's own sinks can
// do that, but so can a loosely solved step.
pub fn is_suspect(proposal: Proposal, snapshot: Snapshot, field: WellField) -> Bool {
  require proposal.changes.size == snapshot.cells.size, field.cell_count == snapshot.cells.size

  levels = List.filled_by(field.cell_count, i => snapshot.cells[i].level + proposal.changes[i])
  var floor = F64.infinity()
  for well in field.wells {
    if well.rate == 0.0 { continue }

    // Until some well is cut back, they're all just sinks, and may overshoot as any other does.
    reach = if proposal.landings.is_empty() { well.lowest_level } else { levels[well.cell] }
    floor = min(floor, max(reach, well.lowest_level))
  }

  if snapshot.cells.any(cell => cell.state is :fixed and cell.level < floor) { return false }
  floor = min(floor, lowest_water(snapshot))
  var undershoot = 0.0, furthest = 0.0
  for i, cell in snapshot.cells {
    if cell.state is :wet { undershoot = max(undershoot, floor - levels[i]) }
    furthest = max(furthest, proposal.changes[i].abs())
  }

  undershoot > slack * furthest
}

// Solving a large step finely takes long, so one that goes too deep by no more than this fraction
// of its largest change is left to `hold_up`.
const slack = 0.01

// Water runs downhill, so it's lowest where it leaves. This raises any wet cell that a step has
// left below every well's lowest level, the model's own sinks, and all the water that there was.
pub fn hold_up(edit levels: [F64], snapshot: Snapshot, field: WellField) {
  require levels.size == snapshot.cells.size

  claim every i, cell in snapshot.cells {
    if cell.state is not :wet or (old levels)[i] >= cell.level {
      identical(levels[i], (old levels)[i])
    }
  }

  claim every bed: F64 {
    if not field.tiers.is_empty() and is_bed_below(bed, snapshot, field.wells) {
      every i, cell in snapshot.cells { cell.state is not :wet or not levels[i] <= bed }
    }
  }

  if field.tiers.is_empty() { return }
  floor = lowest_outlet(levels, snapshot, field)
  for i, cell in snapshot.cells {
    if cell.state is :wet and levels[i] < floor { levels[i] = floor }
  }
}

fn lowest_outlet(levels: [F64], snapshot: Snapshot, field: WellField) -> F64 {
  require levels.size == snapshot.cells.size

  claim every cell in snapshot.cells { cell.state is :dry or not cell.level < result }
  claim every bed: F64 {
    if is_bed_below(bed, snapshot, field.wells) { bed < result }
  }

  var lowest = lowest_water(snapshot)
  for well in field.wells {
    if well.rate > 0.0 and well.lowest_level < lowest { lowest = well.lowest_level }
  }

  for i, cell in snapshot.cells {
    if cell.state is :wet and snapshot.own_source(i) < 0.0 and levels[i] < lowest {
      lowest = levels[i]
    }
  }

  lowest
}

fn lowest_water(snapshot: Snapshot) -> F64 {
  claim every cell in snapshot.cells { cell.state is :dry or not cell.level < result }
  claim result == F64.infinity()
    or any cell in snapshot.cells { cell.state is not :dry and cell.level == result }

  var lowest = F64.infinity()
  for cell in snapshot.cells {
    if cell.state is not :dry and cell.level < lowest { lowest = cell.level }
  }

  lowest
}

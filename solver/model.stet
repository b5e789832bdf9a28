// What the solver asks of the caller's model, and the checks on its answers.

import ./problem { Problem }
import ./promises {
  answered_badly, are_finite, count_flips, describes, is_sound_update, keeps_fixed, was_stopped,
}
import ./well_promises { keeps_well_rules, less_yields, tallies_yields }
import ./wells { Pumping, WellField }

pub type CellState =
  | wet    // The solver finds its level.
  | dry    // It takes no part in the flow. This also suits a cell that's outside the aquifer.
  | fixed  // Its level is given, and it supplies or takes whatever water that needs.

// One cell's equation. `update` gets the level and the state, and fills in the rest, which start
// at zero.
pub data Cell {
  level: F64,  // `update` may change it only as it rewets the cell, to give it a new start.
  state: CellState,  // `update` may change wet to dry, or dry to wet.
  source: F64 = 0.0,  // The net flow in from outside at this level: rain, wells, rivers, storage.
  leakage: F64 = 0.0,  // How much the source falls if the level rises by one unit.
  conductance: F64 = 0.0,  // The sum of the conductances to its neighbors.
}

// Rebuilds the model's equations for the cells' levels. Returns false to stop the solve.
pub type Update = fn(edit [Cell]) -> Bool

// Gives each cell's net flow out to its neighbors for the proposed levels, by the conductances of
// the last update. The flows start at zero. Returns false to stop the solve.
pub type Apply = fn([F64], edit [F64]) -> Bool

// Estimates the changes of level that would carry the given imbalances away. The changes start at
// zero. Returns false to stop the solve.
pub type Precondition = fn([F64], edit [F64]) -> Bool

// Says whether to divide by the diagonal, or to call the model's Precondition. A callback can't be
// optional, so this is passed beside it.
pub type Preconditioning = by_diagonal | by_model

// All that the model said about one set of levels, and what the wells yield there.
pub type Snapshot {
  pub readonly cells: List<Cell>,  // Each source has had its cell's yields taken off.
  pub readonly outflows: List<F64>,
  pub readonly flipped: List<Size>,  // The cells that this update dried or rewetted.
  pub readonly pumping: Pumping,
} where outflows.size == cells.size
  claim are_finite(@outflows)

  // Wells that each ask for a finite rate may together take an infinite one.
  claim every cell in @cells { cell.source < F64.infinity() }

// Makes one from the solver's own forecast of the model's answers.
pub fn Snapshot.forecast(take cells: List<Cell>, take outflows: List<F64>) -> Snapshot {
  require outflows.size == cells.size

  claim never fails :stopped
  claim if succeeds { result.cells.size == old cells.size }

  if not (outflows.all(flow => flow.is_finite()) and cells.all(cell => cell.source.is_finite())) {
    fail Problem.overflow
  }

  Snapshot { cells, outflows, flipped: [], pumping: Pumping {} }
}

// Asks the model again for the flows that `levels` cause.
pub fn Snapshot.with_fresh_flows(self, levels: [F64], apply: Apply) -> Snapshot {
  claim (fails :stopped) == was_stopped()
  claim if succeeds {
    identical(result.cells, @cells)
      and last call_apply(proposed, flows, _) returned _
      and identical(proposed, levels)
      and identical(flows, result.outflows)
  }

  var outflows = List.filled(@cells.size, 0.0)
  call_apply(levels, edit outflows, apply)
  check_flows(outflows)
  Snapshot { ..self, outflows }
}

// Returns a cell's source as the model gave it. Adding a huge yield back wouldn't recover that.
pub fn Snapshot.own_source(self, cell: Size) -> F64 {
  require cell < @cells.size

  @pumping.cells.get(cell)?.own_source else @cells[cell].source
}

// Returns all that a cell's wells ask for.
pub fn Snapshot.well_rate(self, cell: Size) -> F64 { @pumping.cells.get(cell)?.rate else 0.0 }

pub spec fn Snapshot.states(self) -> [CellState] { @cells.map(cell => cell.state) }

// Each cell whose state has changed is in `flipped` once, and no other is.
pub spec fn Snapshot.lists_flips_since(self, earlier: [CellState]) -> Bool {
  opaque
  earlier.size == @cells.size
    and @flipped.size == count_flips(earlier, @cells, @cells.size)
    and every i: Size {
      @flipped.count(cell => cell == i) == Int(@states().get(i) != earlier.get(i))
    }
}

// Has the model update itself for these levels, and then asks it for the flows that they cause.
// The cells that it dries or rewets are changed in `states` and `levels`.
pub fn observe(
  edit levels: [F64],
  edit states: [CellState],
  field: WellField,
  update: Update,
  apply: Apply,
) -> Snapshot {
  require states.size == levels.size, field.cell_count == levels.size

  claim (fails :stopped) == was_stopped()
  claim fails == answered_badly(old levels, old states)
  claim call_update.calls.size == 1
  claim if succeeds and states == old states { identical(levels, old levels) }

  // The model is asked about these very levels and states, and all that it fills in starts at zero.
  claim before call_update(asked, _) {
    asked.size == old levels.size and every i, cell in asked {
      identical(cell, Cell { level: (old levels)[i], state: (old states)[i] })
    }
  }

  claim before call_apply(_, blank, _) {
    every flow in blank { flow == 0.0 }
  }

  claim if succeeds { keeps_fixed(old levels, old states, levels, states) }
  claim if succeeds {
    identical(states, result.states()) and result.lists_flips_since(old states)
  }

  claim if succeeds { result.flipped.is_empty() == (states == old states) }
  claim if succeeds { describes(result.cells, levels, states) }
  claim if succeeds {
    keeps_well_rules(field.wells, result.pumping.yields, result.cells)
  }

  claim if succeeds { tallies_yields(result.pumping, field.wells) }
  claim if succeeds {
    last call_update(answer, _) returned _
      and identical(
        less_yields(answer, field.wells, result.pumping.yields, field.wells.size),
        result.cells,
      )
      and last call_apply(proposed, flows, _) returned _
      and identical(proposed, levels)
      and identical(flows, result.outflows)
  }

  var cells = List.filled_by(levels.size, i => Cell { level: levels[i], state: states[i] })
  call_update(edit cells, update)
  flipped = accept_update(edit levels, edit states, cells)
  prove identical(states, cells.map(cell => cell.state))

  var outflows = List.filled(levels.size, 0.0)
  call_apply(levels, edit outflows, apply)
  check_flows(outflows)

  pumping = field.pump(cells, outflows)
  spec answer = cells
  field.deduct(pumping.yields, edit cells)
  prove identical(cells.map(cell => cell.state), answer.map(cell => cell.state))
  Snapshot { cells, outflows, flipped, pumping }
}

// Checks `update`'s answer, takes on its changes, and returns the cells that it dried or rewetted.
fn accept_update(edit levels: [F64], edit states: [CellState], cells: [Cell]) -> List<Size> {
  require states.size == levels.size, cells.size == levels.size

  claim succeeds == is_sound_update(cells, old levels, old states)
  claim never fails :stopped
  claim if succeeds { keeps_fixed(old levels, old states, levels, states) }
  claim if succeeds { describes(cells, levels, states) }
  claim if succeeds and states == old states { identical(levels, old levels) }
  claim if succeeds { result.size == count_flips(old states, cells, cells.size) }
  claim if succeeds { result.is_empty() == (states == old states) }
  claim if succeeds {
    every i: Size {
      result.count(cell => cell == i) == Int(states.get(i) != (old states).get(i))
    }
  }

  var flipped = List<Size>()
  for i, cell in cells {
    // The list is as long as the number of flips so far.
    invariant flipped.size == count_flips(old states, cells, i)

    // The cells before this one have their new states.
    invariant every j in 0..states.size {
      states[j] == if j < i { cells[j].state } else { (old states)[j] }
    }

    // Each that changed is listed once.
    invariant every j: Size {
      flipped.count(other => other == j) == Int(states.get(j) != (old states).get(j))
    }

    if not cell.is_well_formed() { fail Problem.bad_cell(i) }
    match (states[i], cell.state) {
      (:dry, :wet) => levels[i] = cell.level
      (:wet, :wet | :dry) | (:dry, :dry) | (:fixed, :fixed) if cell.level == levels[i] => {}
      else => fail Problem.forbidden_change(i)
    }

    if cell.state != states[i] { flipped.push(i) }
    states[i] = cell.state
  }

  flipped
}

fn Cell.is_well_formed(self) -> Bool {
  @level.is_finite()
    and @source.is_finite()
    and @leakage >= 0.0
    and @conductance >= 0.0
    and (@leakage + @conductance).is_finite()
}

pub fn check_flows(outflows: [F64]) {
  claim if are_finite(outflows) { succeeds } else { fails :bad_flow(_) }

  if outflows.find_where(flow => not flow.is_finite()) is some(i) { fail Problem.bad_flow(i) }
}

// A claim can't name a callback, so every call of one goes through these. Their own claims are in
// proved.stet, where a port stands in for the callbacks.
pub fn call_update(edit cells: [Cell], update: Update) {
  if not update(edit cells) { fail Problem.stopped }
}

pub fn call_apply(levels: [F64], edit outflows: [F64], apply: Apply) {
  if not apply(levels, edit outflows) { fail Problem.stopped }
}

pub fn call_precondition(imbalances: [F64], edit changes: [F64], precondition: Precondition) {
  if not precondition(imbalances, edit changes) { fail Problem.stopped }
}

import ./networks

// Observes one cell at level 5, in a model whose outflow is the level.
fn observe_one(state: CellState, change: fn(edit Cell)) -> (F64, CellState, Snapshot) {
  var levels = [5.0], states = [state]
  field = WellField([], states)
  snapshot = observe(
    edit levels,
    edit states,
    field,
    (edit cells) => {
      change(edit cells[0])
      true
    },
    (proposed, edit outflows) => {
      outflows.copy_from(proposed)
      true
    },
  )
  (levels[0], states[0], snapshot)
}

test "a snapshot has the model's equations and flows" {
  snapshot = networks.line([0.0, 2.0, -1.0], [1.0]).snapshot([10.0, 7.0, 6.0], [:fixed, :wet, :wet])
  expect snapshot.cells[1] == Cell { level: 7.0, state: :wet, source: 2.0, conductance: 2.0 }
  expect snapshot.outflows == [3.0, -2.0, -1.0]
  expect snapshot.flipped.is_empty()
}

test "a cell that dries keeps its level" {
  (level, state, snapshot) = observe_one(:wet, (edit cell) => { cell.state = :dry })
  expect level == 5.0 and state == :dry and snapshot.flipped == [0]
}

test "a rewetted cell's flows are for the level that the model restarts it at" {
  (level, state, snapshot) =
    observe_one(:dry, (edit cell) => { cell = Cell { level: 8.0, state: :wet } })
  expect level == 8.0 and state == :wet and snapshot.flipped == [0]
  expect snapshot.outflows == [8.0]
}

test "no other level may be moved" {
  (before, after) = (each(CellState.all), each(CellState.all))
  if before is :dry and after is :wet { return }
  expect observe_one(before, (edit cell) => {
    cell = Cell { level: 8.0, state: after }
  }) fails :forbidden_change(0)
}

test "the model can't fix a cell or free one" {
  free = each(CellState.wet, CellState.dry)
  expect observe_one(free, (edit cell) => { cell.state = :fixed }) fails :forbidden_change(0)
  expect observe_one(:fixed, (edit cell) => { cell.state = free }) fails :forbidden_change(0)
}

test "a cell with a bad number is named" {
  bad = each(F64.nan(), F64.infinity(), -F64.infinity())
  expect observe_one(:wet, (edit cell) => { cell.source = bad }) fails :bad_cell(0)
  expect observe_one(:dry, (edit cell) => {
    cell = Cell { level: bad, state: :wet }
  }) fails :bad_cell(0)

  rate = each(bad, -1.0)
  expect observe_one(:wet, (edit cell) => { cell.leakage = rate }) fails :bad_cell(0)
  expect observe_one(:wet, (edit cell) => { cell.conductance = rate }) fails :bad_cell(0)
}

test "a cell whose flow overflows is named" {
  expect networks.line([0.0; 3], [1.0])
    .snapshot([1e308, 1e308, -1e308], [:wet, :wet, :wet]) fails :bad_flow(1)
}

import ./networks { Network }

// The wells are in one cell, which stands at 494 and has `spare` to spare.
fn yields_of(wells: [(F64, F64)], spare: F64, state: CellState = :wet) -> List<F64> {
  in_cell = wells.map(((rate, lowest_level)) => Well { cell: 0, rate, lowest_level })
  Network { sources: [spare], links: [] }.snapshot([494.0], [state], in_cell).pumping.yields
}

test "at its lowest level a well yields what's to spare, from nothing up to its rate" {
  (spare, wanted) = each((-5.0, 0.0), (0.0, 0.0), (30.0, 30.0), (100.0, 100.0), (130.0, 100.0))
  expect yields_of([(100.0, 494.0)], spare) == [wanted]
}

test "at any other level, what's to spare makes no difference" {
  expect yields_of([(100.0, 493.999), (100.0, 494.001)], each(-5.0, 30.0, 500.0)) == [100.0, 0.0]
}

test "a dry cell's wells yield nothing" {
  expect yields_of([(100.0, each(490.0, 494.0, 497.0))], 30.0, :dry) == [0.0]
}

test "the deepest well is served first, and ties share by their rates" {
  wells = [(100.0, 494.0), (80.0, 497.0), (50.0, 490.0), (0.0, 494.0), (200.0, 494.0)]
  expect yields_of(wells, 200.0) == [50.0, 0.0, 50.0, 0.0, 100.0]
  expect yields_of(wells, 20.0) == [0.0, 0.0, 50.0, 0.0, 0.0]
  expect yields_of(wells, 350.0) == [100.0, 0.0, 50.0, 0.0, 200.0]
}

test "ties share even if their rates are too large to add up" {
  most = F64.max_value()
  expect yields_of([(most / 2.0, 494.0), (most, 494.0)], 30.0) == [10.0, 20.0]
}

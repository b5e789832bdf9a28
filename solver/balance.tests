import ./model { CellState }
import ./networks { Link, Network }

const strict = Options.new(1e-3)

// The cells aren't linked, so each one's imbalance is its source.
fn unlinked(sources: [F64], state: CellState = :wet) -> Snapshot {
  Network { sources, links: [] }.snapshot(
    List.filled(sources.size, 0.0),
    List.filled(sources.size, state),
  )
}

test "levels that carry each source to the fixed cell balance" {
  balance = measure(
    networks.line([9.0, 3.0, -1.0], [1.0]).snapshot([10.0, 12.0, 11.0], [:fixed, :wet, :wet])
  )
  expect balance == Balance { budget: Budget { added: 3.0, removed: 1.0, from_fixed: -2.0 } }
  expect balance.is_acceptable(strict)
}

test "two cells whose errors cancel don't pass" {
  balance = measure(unlinked([5.0, -5.0]))
  expect balance.budget.discrepancy() == 0.0
  expect balance.worst_imbalance == 5.0 and balance.total_imbalance == 10.0
  expect not balance.is_acceptable(strict)
  expect balance.is_acceptable(Options.new(5.0))
}

test "many small errors that lean one way don't pass" {
  balance = measure(unlinked(List.filled(1000, each(9e-4, -9e-4))))
  expect balance.worst_imbalance < strict.cell_tolerance
  expect not balance.is_acceptable(strict)
}

test "the budget is judged against the larger of what's added and what's removed" {
  balance = measure(unlinked(each([8.0, -6.0], [6.0, -8.0])))
  options = Options { cell_tolerance: 10.0, budget_floor: 0.0, budget_tolerance: 0.25 }
  expect balance.is_acceptable(options)
  expect not balance.is_acceptable(Options { ..options, budget_tolerance: 0.24 })
}

test "a torrent between two fixed cells doesn't hide the aquifer's error" {
  network = Network {
    sources: [0.0, 0.0, 9e-4, 9e-4],
    links: [Link { from: 0, to: 1, conductance: 1e9 }],
  }

  expect not measure(network.snapshot([1.0, 0.0, 0.0, 0.0], [:fixed, :fixed, :wet, :wet]))
    .is_acceptable(strict)
}

test "a well that's left running in a dry cell doesn't pass" {
  expect not measure(unlinked([-2.0], :dry)).is_acceptable(strict)
}

test "a budget that overflows doesn't pass" {
  expect not measure(unlinked([1e308, 1e308])).is_acceptable(Options.new(1e308))
}

test "a fixed cell is never among the worst" {
  expect worst_cells(unlinked([7.0], :fixed), 5).is_empty()
}

test "the worst cells are the first of a full sort" (sources: List<i8>, count: u8) {
  all = List.filled_by(sources.size, i => CellImbalance { cell: i, imbalance: F64(sources[i]) })
  ranked = all.filter(entry => entry.imbalance != 0.0).sorted_by(entry => -entry.imbalance.abs())
  expect worst_cells(unlinked(sources.map(source => F64(source))), count)
    == ranked.first_items(count)
}

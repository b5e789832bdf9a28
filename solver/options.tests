const defaults = Options.new(1e-6)

expect defaults.check() succeeds

test "a tolerance that would accept anything, or nothing, is refused by name" {
  bad = each(-1.0, F64.nan(), F64.infinity())
  expect Options { ..defaults, cell_tolerance: bad }.check() fails :bad_option("cell_tolerance")
  expect Options { ..defaults, budget_tolerance: bad }.check() fails :bad_option("budget_tolerance")
  expect Options { ..defaults, budget_floor: bad }.check() fails :bad_option("budget_floor")
}

test "a limit that's out of range is refused by name" {
  expect Options { ..defaults, max_rounds: 0 }.check() fails :bad_option("max_rounds")
  expect Options { ..defaults, max_iterations: 0 }.check() fails :bad_option("max_iterations")
  expect Options { ..defaults, reduction: each(0.0, 1.0) }.check() fails :bad_option("reduction")
  expect Options { ..defaults, max_damping: each(0.0, 1.1) }.check() fails :bad_option(
    "max_damping"
  )
  expect Options { ..defaults, max_change: 0.0 }.check() fails :bad_option("max_change")
  expect Options { ..defaults, patience: 1 }.check() fails :bad_option("patience")
  expect Options { ..defaults, flip_limit: 1 }.check() fails :bad_option("flip_limit")
  expect Options { ..defaults, symmetry_tolerance: 0.0 }.check() fails :bad_option(
    "symmetry_tolerance"
  )
  expect Options { ..defaults, worst_count: -1 }.check() fails :bad_option("worst_count")
}

const defaults = Options.new(1e-6)

expect defaults.check() succeeds

test "a tolerance that would accept anything, or nothing, is refused by name" {
  bad = each(-1.0, F64.nan(), F64.infinity())
  expect Options { ..defaults, cell_tolerance: bad }.check() fails :bad_option("cell_tolerance")
  expect Options { ..defaults, budget_tolerance: bad }.check() fails :bad_option("budget_tolerance")
  expect Options { ..defaults, budget_floor: bad }.check() fails :bad_option("budget_floor")
}

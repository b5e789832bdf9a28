const defaults = Options.new(1e-6)
const rose_by_2 = Step { largest_change: 4.0, damping: 0.5 }

test "a first step is taken whole, as is one after a step that gained no more than its share" {
  expect choose(each(-50.0, 0.0, 50.0), Step {}, defaults) == 1.0
  expect choose(each(2.0, 4.0, 50.0), rose_by_2, defaults) == 1.0
}

test "a step that carries on is still damped if a whole one would have overshot" {
  expect choose(0.0, rose_by_2, defaults) == 0.5
  expect choose(0.1, rose_by_2, defaults) == 0.5 / 0.975
}

test "a step that turns back undoes just the overshoot" {
  expect choose(-1.0, rose_by_2, defaults) == 0.4
  expect choose(-2.0, rose_by_2, defaults) == 1.0 / 3.0
  expect choose(-8.0, rose_by_2, defaults) == 1.0 / 6.0
}

test "the caller's limits apply on top" {
  limited = Options { ..defaults, max_damping: 0.5, max_change: 2.0 }
  expect choose(1.0, Step {}, limited) == 0.5
  expect choose(each(-8.0, 8.0), Step {}, limited) == 0.25
  expect choose(-8.0, rose_by_2, limited) == 1.0 / 6.0
}

test "a short step is held to half of the last move if it turns back, and otherwise may grow" {
  expect choose_short(-8.0, rose_by_2, defaults) == 1.0 / 8.0
  expect choose_short(8.0, rose_by_2, defaults) == 2.4 / 8.0
  expect choose_short(each(-1.0, 0.0, 2.0), rose_by_2, defaults) == 1.0
  expect choose_short(50.0, Step {}, defaults) == 1.0
}

test "the caller's limits apply to a short step too" {
  limited = Options { ..defaults, max_damping: 0.5, max_change: 2.0 }
  expect choose_short(1.0, rose_by_2, limited) == 0.5
  expect choose_short(8.0, rose_by_2, limited) == 0.25
}

test "swings die out, by whatever factor a whole step would overshoot" (hundredths: u16) {
  overshoot = 1.0 + F64(hundredths) / 100.0
  options = Options {
    ..defaults,
    max_damping: each(0.5, 1.0),
    max_change: each(0.3, F64.infinity()),
  }

  var error = 1.0, step = Step {}
  for _ in 0..defaults.max_rounds {
    change = -overshoot * error
    step = Step { largest_change: change, damping: choose(change, step, options) }
    error += step.damping * change
  }

  expect error.abs() < 1e-6
}

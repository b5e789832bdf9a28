import ./networks { tangle }

type SmallSize = Int where 2 <= it <= 70

// Probes a symmetric network whose flows are then spoiled.
fn probe_tangle(size: Size, seed: Int, spoil: fn([F64], edit [F64])) -> Flaw? {
  network = tangle(size, seed)
  probe(List.filled(size, 1.0), 1e-12, seed, (levels, edit outflows) => {
    _ = network.apply(levels, edit outflows)
    spoil(levels, edit outflows)
  })
}

test "a symmetric network passes" (size: SmallSize, seed: u32) {
  expect probe_tangle(size, seed, (_, edit _outflows) => {}) is none
}

test "one lopsided link is found wherever it is" (size: SmallSize, seed: u32, a: u8, b: u8) {
  from = Int(a) % size
  to = (from + 1 + Int(b) % (size - 1)) % size
  flaw = probe_tangle(size, seed, (levels, edit outflows) => {
    outflows[to] += 0.5 * (levels[to] - levels[from])
  })

  some(:asymmetric(pair)) = flaw else panic("no asymmetry was found")
  expect (pair.cell, pair.other) == (from, to) or (pair.cell, pair.other) == (to, from)
  expect (pair.forward - pair.backward).is_near(if pair.cell == from { -0.5 } else { 0.5 }, 1e-9)
}

test "a source or a changing depth inside apply is called nonlinear" (size: SmallSize, seed: u32) {
  expect probe_tangle(size, seed, (_, edit outflows) => { outflows[1] += 3.0 }) == :not_linear(1)
  expect probe_tangle(size, seed, (levels, edit outflows) => {
    outflows[1] += levels[1] * levels[1]
  }) == :not_linear(1)
}

test "a threshold shows in the rounds whose probes cross it" {
  flaws = List.filled_by(8, seed => probe_tangle(2, seed, (levels, edit outflows) => {
    outflows[1] += max(levels[1], 0.5)
  }))

  expect flaws.has(:not_linear(1)) and flaws.all(flaw => flaw is none or flaw == :not_linear(1))
}

test "a cell with no weight is left out" {
  expect probe([0.0, 1.0], 1e-12, 1, (levels, edit outflows) => { outflows[0] = levels[1] }) is none
}

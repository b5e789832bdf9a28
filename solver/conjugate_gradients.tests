import ./networks { Network, are_near, first_fixed, line, tangle }

// The levels start at 0, so the changes are the new levels.
fn equations_of(network: Network) -> Equations {
  size = network.sources.size
  Equations(network.snapshot(List.filled(size, 0.0), first_fixed(size)))
}

fn solve_by_diagonal(
  equations: Equations,
  target: F64,
  max_iterations: Int,
  apply: Apply,
) -> Answer {
  solve(equations, target, max_iterations, apply, :by_diagonal, (_, edit _changes) => false)
}

fn answer_for(network: Network, target: F64 = 1e-13, max_iterations: Int = 2000) -> Answer {
  solve_by_diagonal(
    equations_of(network),
    target,
    max_iterations,
    (levels, edit outflows) => network.apply(levels, edit outflows),
  )
}

fn solve_network(network: Network, target: F64 = 1e-13, max_iterations: Int = 2000) -> Solution {
  :solved(solution) = answer_for(network, target, max_iterations) else panic("it found a pocket")
  solution
}

type SmallSize = Int where 1 <= it <= 30

test "it agrees with elimination" (size: SmallSize, seed: u32) {
  network = tangle(size, seed)
  exact = network.exact_levels(List.filled(size, 0.0), first_fixed(size))
  expect are_near(solve_network(network).changes, exact, 1e-8)
}

test "a row takes an iteration for each wet cell, wherever its last block ends" {
  size = each(2, block_size - 1, block_size, block_size + 1, 2 * block_size + 3)
  solution = solve_network(line(List.filled(size - 1, 0.0) + [1.0], [1.0]), target: 1e-9)
  expect solution.iterations == size - 1
  expect are_near(solution.changes, List.filled_by(size, i => F64(i)), 1e-8)
}

test "it stops at the first iteration that meets the target, or at the limit" {
  network = tangle(100, 1)
  enough = solve_network(network, target: 1e-3)
  expect enough.reduction <= 1e-3

  short = solve_network(network, target: 1e-3, max_iterations: enough.iterations - 1)
  expect short.iterations == enough.iterations - 1 and short.reduction > 1e-3
}

test "nothing moves if nothing is out of balance" {
  expect solve_network(line([0.0; 3], [1.0]))
    == Solution { changes: [0.0, 0.0, 0.0], iterations: 0, reduction: 0.0 }
}

test "a pocket with rain and no outlet is named" {
  var network = line([1.0; 40], [1.0])
  network.links[29].conductance = 0.0
  expect answer_for(network) is :drifts(drift) and drift.cell is 30..=39
}

test "a pocket behind a tight fault isn't taken for one with no outlet" {
  var network = line([1e-9; 40], [1.0])
  network.links[29].conductance = 1e-9
  expect solve_network(network, target: 1e-6).changes[39].is_near(10.0, 1e-4)
}

test "a negative conductance is found" {
  var network = line([1.0; 40], [1.0])
  network.links[38].conductance = -0.2
  equations = equations_of(line([1.0; 40], [1.0]))
  expect solve_by_diagonal(
    equations,
    1e-9,
    100,
    (levels, edit outflows) => network.apply(levels, edit outflows),
  ) fails :not_positive(39)
}

test "a stop, a bad flow and an overflow are told apart" {
  equations = equations_of(line([1.0; 4], [1.0]))
  expect solve_by_diagonal(equations, 0.1, 9, (_, edit _outflows) => false) fails :stopped
  expect solve_by_diagonal(equations, 0.1, 9, (_, edit outflows) => {
    outflows[2] = F64.nan()
    true
  }) fails :bad_flow(2)

  expect solve_network(line([1e200; 4], [1.0])) fails :overflow
}

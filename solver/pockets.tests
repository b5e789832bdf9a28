import random
import ./networks { Link, Network, River, first_fixed, line }

// Returns the network's gains, and how many calls of `apply` it took to find them.
fn gains_of(network: Network) -> (Gains, Int) {
  size = network.sources.size
  var calls = 0
  gains = measure(
    network.snapshot(List.filled(size, 500.0), first_fixed(size)),
    (levels, edit outflows) => {
      calls += 1
      network.apply_by_rows(levels, edit outflows)
    },
  )

  (gains, calls)
}

type SmallSize = Int where 1 <= it <= 40

test "it finds the pockets that following the links does" (size: SmallSize, seed: u32) {
  var rng = random.new(seed)
  var network = Network { sources: List.filled_by(size, _ => F64(rng.below(9) - 4)), links: [] }
  for to in 1..size {
    if rng.chance(0.7) {
      network.links.push(Link { from: rng.below(to), to, conductance: F64(1 + rng.below(99)) })
    }

    if rng.chance(0.05) {
      network.rivers.push(River { cell: to, stage: 9.0, conductance: 2.0 })
    }
  }

  (gains, _) = gains_of(network)
  pockets = network.pockets()
  expect gains.total == pockets.sum(pocket => pocket.sum(i => network.sources[i]).abs())
  for pocket in pockets {
    expect pocket.sum(i => gains.shares[i] - network.sources[i]).abs() < 1e-9
  }

  for i, share in gains.shares { expect share == 0.0 or pockets.any(pocket => pocket.has(i)) }
}

test "a thousand ponds take hardly more calls than one" {
  var network = line(List.filled_by(2001, i => if i % 4 < 2 { 1.0 } else { 0.0 }), [1.0])
  network.links.retain(link => link.from % 2 == 1)
  (gains, calls) = gains_of(network)
  expect gains.total == 1000.0 and calls < 30
}

test "a link is an outlet unless it's lost in rounding" {
  var network = line([0.0, 0.0, 1.0], [1.0])
  (conductance, total) = each((1e-12, 0.0), (1e-30, 1.0))
  network.links[0].conductance = conductance
  expect gains_of(network).0.total == total
}

import random
import ./network { Weight }

// Returns none if the set isn't closed.
fn weight_of(set: [Bool], net: Network) -> Int? {
  if net.arcs.any(arc => set[arc.tail] and not set[arc.head]) { return none }
  List.filled_by(set.size, node => Int(set[node]) * net.weights[node]).sum()
}

test "no closed set is heavier than the one that's found" (seed: u32) {
  var rng = random.new(seed)
  size = rng.between(0, 9)
  var net = Network.new(List.filled_by(size, _ => Weight(rng.between(-1, 1))))
  for tail in 1..size {
    for _ in 0..rng.below(3) { net.connect(tail, rng.below(tail)) }
  }

  sets = List.filled_by(1 << size, bits => List.filled_by(size, node => ((bits >> node) & 1) == 1))
  expect weight_of(heaviest_closed_set(net), net)
    == sets.filter_map(set => weight_of(set, net)).max()
}

// Graphs for the tests to share.
import random
import ./effect_graph { Graph }
import ./ticks { Cost }

// Effects that run one after another.
pub fn series(costs: [Cost]) -> Graph {
  var graph = Graph.new()
  for id, cost in costs {
    graph.add("effect {id}", cost, if id == 0 { [] } else { [id - 1] })
  }

  graph
}

// Effects that don't wait for each other.
pub fn side_by_side(costs: [Cost]) -> Graph {
  var graph = Graph.new()
  for id, cost in costs { graph.add("effect {id}", cost) }
  graph
}

// Anything from loose effects to a thick tangle. An effect may name the same input twice.
pub fn random_graph(edit rng: random.Rng, max_effects: Int, max_cost: Int) -> Graph {
  var graph = Graph.new()
  max_inputs = rng.between(1, 3)
  for id in 0..rng.between(1, max_effects) {
    input_count = if id == 0 { 0 } else { rng.between(0, max_inputs) }
    inputs = List.filled_by(input_count, _ => rng.below(id))
    graph.add("effect {id}", rng.between(1, max_cost), inputs)
  }

  graph
}

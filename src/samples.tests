// Graphs for the tests to share.
import random
import ./effect_graph { Graph }
import ./ticks { Cost }

// Effects that run one after another.
pub fn series(costs: [Cost]) -> Graph {
  var graph = Graph.new()
  for id, cost in costs {
    graph.add("effect {id}", cost, if id == 0 { [] } else { [id - 1] })
  }

  graph
}

// Effects that don't wait for each other.
pub fn side_by_side(costs: [Cost]) -> Graph {
  var graph = Graph.new()
  for id, cost in costs { graph.add("effect {id}", cost) }
  graph
}

// A strip that splits into a wet and a dry path, and rejoins, at each stage.
pub fn wet_and_dry(stages: Int) -> Graph {
  var graph = Graph.new()
  var last = graph.add("trim", 10)
  for _ in 0..stages {
    wet = graph.add("wet", 100, [last])
    dry = graph.add("dry", 100, [last])
    last = graph.add("blend", 10, [wet, dry])
  }

  graph
}

// Effects of 100 ticks, each with its list of inputs.
pub fn wired(inputs: [List<Int>]) -> Graph {
  var graph = Graph.new()
  for id, its_inputs in inputs { graph.add("effect {id}", 100, its_inputs) }
  graph
}

// Anything from loose effects to a thick tangle. An effect may name the same input twice.
pub fn random_graph(edit rng: random.Rng, max_effects: Int, max_cost: Int) -> Graph {
  var graph = Graph.new()
  max_inputs = rng.between(1, 3)
  for id in 0..rng.between(1, max_effects) {
    input_count = if id == 0 { 0 } else { rng.between(0, max_inputs) }
    inputs = List.filled_by(input_count, _ => rng.below(id))
    graph.add("effect {id}", rng.between(1, max_cost), inputs)
  }

  graph
}

// Strips of effects, which feed group buses and some of the sends, and then a master.
pub fn console(edit rng: random.Rng, channels: Int, max_cost: Int) -> Graph {
  var graph = Graph.new()
  groups = channels.ceil_div(rng.between(2, 12))
  var buses = List.filled(groups + rng.between(0, 2), List<Int>())
  for channel in 0..channels {
    var last = graph.add("trim", rng.between(1, max_cost))
    for _ in 0..rng.between(0, 4) { last = graph.add("insert", rng.between(1, max_cost), [last]) }
    buses[channel % groups].push(last)
    for edit send in buses[groups..] {
      if rng.chance(0.7) { send.push(last) }
    }
  }

  returns = buses.map(inputs => graph.add("bus", rng.between(1, max_cost), inputs))
  graph.add("master", rng.between(1, max_cost), returns)
  graph
}

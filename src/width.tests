import random
import ./samples

expect width_of(Graph.new()) == 0

// The most effects that are ever ready at once, over every set of effects that could have finished.
fn most_ready(graph: Graph) -> Int {
  var widest = 0
  for set in 0..1 << graph.effects.size {
    is_finished = List.filled_by(graph.effects.size, id => ((set >> id) & 1) == 1)
    var is_possible = true, ready = 0
    for id, effect in graph.effects {
      has_inputs = effect.inputs.all(input => is_finished[input])
      if is_finished[id] and not has_inputs { is_possible = false }
      if has_inputs and not is_finished[id] { ready += 1 }
    }

    if is_possible { widest = max(widest, ready) }
  }

  widest
}

test "the width is the most effects that can be ready at once" (seed: u32) {
  var rng = random.new(seed)
  graph = samples.random_graph(edit rng, 8, 1)
  expect width_of(graph) == most_ready(graph)
}

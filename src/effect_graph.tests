import random
import ./samples

test "the longest chain is the costliest, and not the one with most effects" {
  var graph = Graph.new()
  mic = graph.add("mic", 1)
  gate = graph.add("gate", 2, [mic])
  equalizer = graph.add("equalizer", 2, [gate])
  reverb = graph.add("reverb", 9, [mic])
  sum = graph.add("sum", 1, [equalizer, reverb])
  graph.add("click", 3)

  expect graph.work == 18 and graph.chain == 11
  expect graph.longest_chain() == [mic, reverb, sum]
}

expect Graph.new().longest_chain().is_empty()

test "an effect can't wait for itself, or for one that isn't there" {
  var graph = samples.series([5])
  input = each(-1, 1, 2)
  expect graph.add("echo", 1, [0, input]) fails :unknown_input(_)
  expect graph == samples.series([5])
}

test "work that's too large to count is refused" {
  var graph = samples.series([max_ticks - 1, 1])
  expect graph.add("one more", 1) fails :too_much_work
}

// Tries every path that ends at this effect.
fn costliest_path(graph: Graph, last: EffectId) -> Int {
  effect = graph.effects[last]
  effect.cost + (effect.inputs.map(input => costliest_path(graph, input)).max() else 0)
}

test "the longest chain is a real path, and no path is longer" (seed: u32) {
  var rng = random.new(seed)
  graph = samples.random_graph(edit rng, 10, 5)
  for id in 0..graph.effects.size { expect costliest_path(graph, id) <= graph.chain }

  path = graph.longest_chain()
  expect path.sum(id => graph.effects[id].cost) == graph.chain
  for at in 1..path.size { expect graph.effects[path[at]].inputs.has(path[at - 1]) }
}

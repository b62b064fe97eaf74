// A graph's width is the size of its largest set of effects of which none feeds another. That's
// also the most effects that can be active at once.
//
// Each effect has two milestones: it becomes ready, which weighs 1, and it finishes, which weighs
// -1. An arc leads from each milestone to those that it waits for. So a closed set is a point that
// a buffer could get to, and its weight counts the effects that are active there.

import ./closure
import ./effect_graph { Graph, is_done }
import ./network { Network, Weight, has }

pub fn width_of(graph: Graph) -> Int {
  claim never_waits(graph, result), can_use(graph, result)

  net = milestones(graph)
  passed = closure.heaviest_closed_set(net)
  var width = 0
  for id in 0..graph.effects.size {
    invariant width == count_underway(passed, id)

    width += Int(passed[ready(id)] and not passed[finished(id)])
  }

  proof weight_is_underway(graph, net, passed, graph.effects.size)
  proof underway_are_active(graph, passed)
  prove every done: List<Bool> {
    if graph.allows(done) { graph.count_active(done) <= width }
  } by {
    active_are_underway(graph, done)
    weight_is_underway(graph, net, passed_at(graph, done), graph.effects.size)
    prove net.is_closed(passed_at(graph, done))
  }

  width
}

// Whether there's always a core for each effect that could run, in whatever order they finish.
pub spec fn never_waits(graph: Graph, cores: Int) -> Bool {
  every done: List<Bool> {
    if graph.allows(done) { graph.count_active(done) <= cores }
  }
}

// Whether a buffer could get to a point where there's an effect for each core to run.
pub spec fn can_use(graph: Graph, cores: Int) -> Bool {
  any done: List<Bool> { graph.allows(done) and graph.count_active(done) >= cores }
}

inline fn ready(effect: Size) -> Int { 2 * effect }
inline fn finished(effect: Size) -> Int { 2 * effect + 1 }

fn milestones(graph: Graph) -> Network {
  claim are_weights(result.weights, graph)
  claim every set: List<Bool> {
    result.is_closed(set) == is_in_order(set, graph, graph.effects.size)
  }

  weights = List.filled_by(2 * graph.effects.size, at => Weight(if at % 2 == 0 { 1 } else { -1 }))
  var net = Network.new(weights)
  for id, effect in graph.effects {
    for at, input in effect.inputs {
      invariant every set: List<Bool> {
        net.is_closed(set)
          == (is_in_order(set, graph, id) and waits_for(effect.inputs[..at], id, set))
      }

      net.connect(ready(id), finished(input))
    }

    net.connect(finished(id), ready(id))
  }

  net
}

spec fn are_weights(weights: [Weight], graph: Graph) -> Bool {
  weights.size == 2 * graph.effects.size and every at, weight in weights {
    weight == if at % 2 == 0 { 1 } else { -1 }
  }
}

spec fn is_ready(id: Int, passed: [Bool]) -> Bool { has(passed, 2 * id) }
spec fn is_finished(id: Int, passed: [Bool]) -> Bool { has(passed, 2 * id + 1) }

spec fn waits_for(inputs: [Int], id: Int, passed: [Bool]) -> Bool {
  not is_ready(id, passed) or every input in inputs { is_finished(input, passed) }
}

// Whether none of the first `count` effects has passed a milestone too soon.
spec fn is_in_order(passed: [Bool], graph: Graph, count: Int) -> Bool {
  every id, effect in graph.effects {
    if id < count {
      waits_for(effect.inputs, id, passed) and (is_ready(id, passed) or not is_finished(id, passed))
    }
  }
}

// Counts those of the first `count` effects that are between their milestones.
spec fn count_underway(passed: [Bool], count: Int) -> Int {
  range_list(0, count).count(id => is_ready(id, passed) and not is_finished(id, passed))
}

proof fn weight_is_underway(graph: Graph, net: Network, passed: [Bool], count: Int) {
  require are_weights(net.weights, graph), is_in_order(passed, graph, graph.effects.size)
  require 0 <= count <= graph.effects.size
  claim count_underway(passed, count)
    == range_list(0, 2 * count).sum(node => if has(passed, node) { net.weights[node] } else { 0 })

  if count > 0 { weight_is_underway(graph, net, passed, count - 1) }
}

proof fn underway_are_active(graph: Graph, passed: [Bool]) {
  require is_in_order(passed, graph, graph.effects.size)
  claim can_use(graph, count_underway(passed, graph.effects.size))

  done = range_list(0, graph.effects.size).map(id => is_finished(id, passed))
  prove graph.allows(done), graph.count_active(done) >= count_underway(passed, graph.effects.size)
}

// The milestones that have been passed once these effects are done.
spec fn passed_at(graph: Graph, done: [Bool]) -> [Bool] {
  opaque

  claim result.size == 2 * graph.effects.size
  claim every id in 0..graph.effects.size {
    is_ready(id, result) == graph.has_inputs(id, done)
      and is_finished(id, result) == is_done(done, id)
  }

  range_list(0, 2 * graph.effects.size).map(at => {
    if at % 2 == 0 { graph.has_inputs(at / 2, done) } else { is_done(done, at / 2) }
  })
}

proof fn active_are_underway(graph: Graph, done: [Bool]) {
  require graph.allows(done)
  claim is_in_order(passed_at(graph, done), graph, graph.effects.size)
  claim count_underway(passed_at(graph, done), graph.effects.size) == graph.count_active(done)
}

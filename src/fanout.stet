// A graph's edges turned around: for each effect, the effects that it feeds.

part proofs/fanout

import ./effect_graph { Effect, EffectId, Graph }

// An effect's outputs run from its start to the next effect's.
pub type Fanout {
  starts: List<Size>,
  outputs: List<EffectId>,
  pub readonly graph: ProofOnly<Graph>,
}
  claim @starts.size == @graph.effects.size + 1
  claim every id in 0..@graph.effects.size {
    @starts[id] <= @starts[id + 1] <= @outputs.size
      and are_outputs(@outputs[@starts[id]..@starts[id + 1]], @graph, id)
  }

// Whether this lists each effect as often as it names `input`, and nothing else.
pub spec fn are_outputs(outputs: [EffectId], graph: Graph, input: Int) -> Bool {
  every output: EffectId { outputs.count_of(output) == graph.count_edges(input, output) }
}

spec fn count_uses(effects: [Effect], input: Int) -> Int {
  claim result >= 0

  effects.sum(effect => effect.inputs.count_of(input))
}

// Whether each effect's end is just far enough past the last one's to fit its outputs.
spec fn are_ends(ends: [Size], graph: Graph) -> Bool {
  ends.size == graph.effects.size + 1
    and (every id in 0..ends.size {
      ends[id] == end_before(ends, id) + count_uses(graph.effects, id)
    })
    and every later in 0..ends.size {
      every id in 0..later { ends[id] <= ends[later] }
    }
}

spec fn end_before(ends: [Size], id: Int) -> Int {
  if 0 < id <= ends.size { ends[id - 1] } else { 0 }
}

fn find_ends(graph: Graph) -> List<Size> {
  claim are_ends(result, graph)

  var ends = List.filled(graph.effects.size + 1, Size(0))
  for output, effect in graph.effects {
    for at, input in effect.inputs {
      invariant every id, count in ends {
        count == count_uses(graph.effects[..output], id) + effect.inputs[..at].count_of(id)
      }

      ends[input] = add_edges(ends[input], 1)
    }
  }

  for next in 1..ends.size {
    invariant every id, end in ends {
      end == count_uses(graph.effects, id) + if id < next { end_before(ends, id) } else { 0 }
    }

    invariant every later in 0..next {
      every id in 0..later { ends[id] <= ends[later] }
    }

    ends[next] = add_edges(ends[next], ends[next - 1])
  }

  ends
}

fn add_edges(some_edges: Size, more: Size) -> Size {
  Size.of(some_edges + more) else panic("a graph's edges fit in memory")
}

pub fn Fanout.new(graph: Graph) -> Fanout {
  claim result.graph == graph

  // Each start begins at the end of its outputs, and moves back as they're filled in.
  var starts = find_ends(graph)
  var outputs = List.filled(starts[graph.effects.size], 0)
  spec ends = starts
  for output, effect in reverse graph.effects {
    invariant is_filled_to(output, 0, graph, ends, starts, outputs)

    for at, input in effect.inputs {
      invariant is_filled_to(output + 1, at, graph, ends, starts, outputs)

      proof fills_one_more(output, at, graph, ends, starts, outputs)
      starts[input] -= 1
      outputs[starts[input]] = output
    }
  }

  Fanout { starts, outputs, graph: proof_only(graph) }
}

// These are in order of id. One that names the effect twice is listed twice.
internal fn Fanout.of(self, effect: EffectId) -> [EffectId] {
  proved require 0 <= effect < @graph.effects.size
  claim are_outputs(result, @graph, effect)

  @outputs[@starts[effect]..@starts[effect + 1]]
}

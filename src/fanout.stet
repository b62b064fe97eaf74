// A graph's edges turned around: for each effect, the effects that it feeds.
import ./effect_graph { EffectId, Graph }

// An effect's outputs run from its start to the next effect's.
pub type Fanout { starts: List<Size>, outputs: List<EffectId> }

pub fn Fanout.new(graph: Graph) -> Fanout {
  var starts = List.filled(graph.effects.size + 1, Size(0))
  for effect in graph.effects {
    for input in effect.inputs { starts[input] += 1 }
  }

  // Each start begins at the end of its outputs, and moves back as they're filled in.
  for id in 1..starts.size { starts[id] += starts[id - 1] }
  var outputs = List.filled(starts[graph.effects.size], 0)
  for id, effect in reverse graph.effects {
    for input in effect.inputs {
      starts[input] -= 1
      outputs[starts[input]] = id
    }
  }

  Fanout { starts, outputs }
}

// These are in order of id. One that names the effect twice is listed twice.
pub fn Fanout.of(self, effect: EffectId) -> [EffectId] {
  @outputs[@starts[effect]..@starts[effect + 1]]
}

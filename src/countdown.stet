// Releases one buffer's effects as their inputs finish, by a predecessor counter for each effect.
// Finishing an effect touches only the effects that it feeds, and restarting takes constant time.
import ./effect_graph { EffectId, Graph }
import ./ticks { Cost }

type Node {
  cost: Cost,
  inputs: Size,
  waiting: Int,  // The inputs that haven't finished for this buffer.
  outputs_start: Size,
  outputs_end: Size,
}

// Each effect enters `ready` once per buffer, so that queue never wraps. The effects that have no
// inputs stay at its front from one buffer to the next.
pub type Countdown {
  nodes: List<Node>,
  outputs: List<EffectId>,  // Each node has a slice of this, with the effects that it feeds.
  ready: List<EffectId>,
  sources: Int,
  released: Int,
  taken: Int = 0,
}

pub fn Countdown.new(graph: Graph) -> Countdown {
  var fed_by = List.filled(graph.effects.size, List<EffectId>())
  for id, effect in graph.effects {
    for input in effect.inputs { fed_by[input].push(id) }
  }

  var nodes = List<Node>(), outputs = List<EffectId>(), ready = List<EffectId>()
  for id, effect in graph.effects {
    inputs = effect.inputs.size
    outputs_start = outputs.size
    outputs.extend(fed_by[id])
    nodes.push(Node {
      cost: effect.cost,
      inputs,
      waiting: inputs,
      outputs_start,
      outputs_end: outputs.size,
    })

    if inputs == 0 { ready.push(id) }
  }

  sources = ready.size
  ready.grow_to(nodes.size, 0)
  Countdown { nodes, outputs, ready, sources, released: sources }
}

pub fn Countdown.declared_cost(self, effect: EffectId) -> Cost { @nodes[effect].cost }

pub fn Countdown.has_ready(self) -> Bool { @taken < @released }

// Returns the effect that has been ready for longest. The caller has to finish it, once.
pub fn Countdown.take_ready(edit self) -> EffectId {
  require @has_ready()

  @taken += 1
  @ready[@taken - 1]
}

// Releases the effects that waited only for this one.
pub inline fn Countdown.finish(edit self, effect: EffectId) {
  claim never allocates

  node = @nodes[effect]
  @nodes[effect].waiting = node.inputs

  var released = @released
  for output in @outputs[node.outputs_start..node.outputs_end] {
    @nodes[output].waiting -= 1

    // The slot is written either way, and kept only at zero, to save a branch that's hard to
    // predict.
    @ready[released] = output
    released += Int(@nodes[output].waiting == 0)
  }

  @released = released
}

// Begins the next buffer, once all of this one's effects have finished.
pub fn Countdown.restart(edit self) {
  @released = @sources
  @taken = 0
}

pub data Task { effect: EffectId, cost: Cost }

// Returns the effects in the order that they're released when they run one at a time. That doesn't
// depend on how long they take, so it's the same for every buffer.
pub fn one_at_a_time(graph: Graph) -> List<Task> {
  var countdown = Countdown.new(graph)
  List.filled_by(graph.effects.size, _ => {
    effect = countdown.take_ready()
    countdown.finish(effect)
    Task { effect, cost: graph.effects[effect].cost }
  })
}

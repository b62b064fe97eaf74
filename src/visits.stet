// The predecessor counters that the tally has no room for, which are stepped one by one.

import ./effect_graph { Effect, EffectId, Graph }
import ./fanout { Fanout }
import ./tally { Tally }
import ./task { Task, count_in, is_queue, push_if }
import ./ticks { Cost }

// What a visit needs to know of an effect.
type Counter {
  cost: Cost,
  inputs: Size,
  waiting: Int,  // The inputs that haven't finished for this buffer, unless the tally counts them.
  outputs_start: Size,
  outputs_end: Size,
}

// Each counter has a slice of `outputs`, with those of its effect that are outside the tally. Both
// lists are empty if no effect visits its outputs.
pub type Visits {
  counters: List<Counter>,
  outputs: List<EffectId>,
  pub readonly tally: ProofOnly<Tally>,
}
  claim @counters.size == 0 or @counters.size == @tally.graph.effects.size
  claim every id, counter in @counters { is_counter(counter, id, @outputs, @tally) }

spec fn is_counter(counter: Counter, id: Int, outputs: [EffectId], tally: Tally) -> Bool {
  counter.cost == tally.graph.cost_of(id)
    and counter.inputs == tally.graph.count_inputs(id)
    and counter.outputs_start <= counter.outputs_end <= outputs.size
    and are_visited(outputs[counter.outputs_start..counter.outputs_end], id, tally)
}

spec fn are_visited(outputs: [EffectId], input: Int, tally: Tally) -> Bool {
  every output: EffectId {
    outputs.count_of(output)
      == if tally.counts(output) { 0 } else { tally.graph.count_edges(input, output) }
  }
}

pub fn Visits.has_counters(self) -> Bool { @counters.size > 0 }

// Whether each counter has the number of inputs that aren't done. At zero, it starts again.
pub spec fn Visits.shows(self, done: [Bool]) -> Bool {
  every id, counter in @counters {
    @tally.counts(id) or counter.shows(@tally.graph.count_waiting(id, done))
  }
}

spec fn Counter.shows(self, waiting: Int) -> Bool {
  @waiting == if waiting == 0 { @inputs } else { waiting }
}

pub fn Visits.empty(tally: Tally) -> Visits {
  Visits { counters: [], outputs: [], tally: proof_only(tally) }
}

internal fn Visits.new(graph: Graph, edges: Fanout, tally: Tally, units: [u64]) -> Visits {
  proved require edges.graph == graph, tally.graph == graph, tally.has_units(units)
  claim result.tally == tally, result.has_counters() == (graph.effects.size > 0)
  claim result.shows(graph.none_done())

  var counters = List<Counter>(), outputs = List<EffectId>()
  counters.reserve(graph.effects.size)
  for id, Effect { cost, inputs, .. } in graph.effects {
    invariant counters.size == id
    invariant every at, counter in counters {
      is_counter(counter, at, outputs, tally) and counter.waiting == counter.inputs
    }

    outputs_start = outputs.size
    spec earlier = outputs
    all_outputs = edges.of(id)
    for at, output in all_outputs {
      invariant outputs.size >= outputs_start, outputs[..outputs_start] == earlier
      invariant every other: EffectId {
        outputs[outputs_start..].count_of(other)
          == if tally.counts(other) { 0 } else { all_outputs[..at].count_of(other) }
      }

      if units[output] == 0 { outputs.push(output) }
    }

    counters.push(Counter {
      cost,
      inputs: inputs.size,
      waiting: inputs.size,
      outputs_start,
      outputs_end: outputs.size,
    })
  }

  Visits { counters, outputs, tally: proof_only(tally) }
}

pub fn Visits.is_like(self, other: Visits) -> Bool {
  @counters == other.counters and @outputs == other.outputs
}

// Queues the outputs that waited only for this effect, and returns where the queue now ends.
internal inline fn Visits.release_outputs(
  edit self,
  effect: EffectId,
  edit queue: [Task],
  end: Int,
  done: ProofOnly<List<Bool>>,
) -> Int {
  spec graph = (old @tally).graph
  proved require 0 <= effect < done.size, done.size == graph.effects.size, not done[effect]
  proved require @has_counters(), @shows(done), is_queue(queue, end, graph)
  proved require every id in 0..graph.effects.size {
    @tally.counts(id) or count_in(queue[..end], id) == Int(graph.has_inputs(id, done))
  }

  spec after = done.with_item_at(effect, true)
  claim @tally == old @tally, @has_counters(), @shows(after)
  claim result >= end, is_queue(queue, result, graph), queue[..end] == (old queue)[..end]
  claim every id in 0..graph.effects.size {
    count_in(queue[..result], id)
      == if @tally.counts(id) {
        count_in((old queue)[..end], id)
      } else {
        Int(graph.has_inputs(id, after))
      }
  }

  prove every id in 0..graph.effects.size {
    graph.count_waiting(id, after) == graph.count_waiting(id, done) - graph.count_edges(effect, id)
  } by {
    graph.finishing_counts_down(effect, done, id)
  }

  var released = end
  outputs = @outputs[@counters[effect].outputs_start..@counters[effect].outputs_end]
  for at, output in outputs {
    invariant released >= end, is_queue(queue, released, graph), queue[..end] == (old queue)[..end]
    invariant every id, counter in @counters { is_counter(counter, id, @outputs, @tally) }
    invariant every id in 0..graph.effects.size {
      waiting = graph.count_waiting(id, done) - outputs[..at].count_of(id)
      if @tally.counts(id) {
        count_in(queue[..released], id) == count_in((old queue)[..end], id)
      } else {
        count_in(queue[..released], id) == Int(waiting == 0) and @counters[id].shows(waiting)
      }
    }

    prove outputs[..at].count_of(output) < outputs.count_of(output)
    prove not @tally.counts(output), outputs.count_of(output) == graph.count_edges(effect, output)
    edit counter = @counters[output]
    is_ready = counter.waiting == 1
    counter.waiting += (counter.inputs & -Int(is_ready)) - 1
    task = Task { effect: output, cost: counter.cost }
    released = push_if(is_ready, task, edit queue, released, proof_only(graph))
  }

  released
}

// Releases one buffer's effects as their inputs finish, by predecessor counters. Finishing an
// effect touches only the effects that it feeds, and restarting takes constant time.
//
// A loop over an effect's outputs is slow, since its length is hard to predict. So there are three
// ways to finish an effect:
// - If it feeds one effect, which has no other input, that follower is queued with no counting.
// - The counters of the largest joins, such as buses, are packed into one word, the tally. If it
//   only feeds those, one addition steps them all.
// - It visits any other outputs one by one.

import sorted
import ./effect_graph { EffectId, Graph, is_done }
import ./fanout { Fanout, are_outputs }
import ./ledger { Ledger }
import ./tally { Tally, visit_flag }
import ./task { Task, count_in, is_queue, push_if, size_counts_effects }
import ./visits { Visits }

// A graph's first effect has no inputs, so it can't be a follower.
const no_follower = Task { effect: 0, cost: 1 }

// Finishing an effect adds its `step` to the tally, and queues its follower.
type Node { step: u64, follower: Task }

// Each effect enters `queue` once per buffer, so it never wraps. The effects that have no inputs
// stay at its front from one buffer to the next.
pub type Countdown {
  nodes: List<Node>,
  queue: List<Task>,
  sources: Size,
  released: Int,
  taken: Int = 0,
  tally: Tally,
  word: u64,  // The counters that the tally packs.
  visits: Visits,
  pub readonly done: ProofOnly<List<Bool>>,  // Which of this buffer's effects have been finished.
  pub readonly graph: ProofOnly<Graph>,
}
  // The queue has exactly the effects whose inputs have all finished, each of them once.
  claim has_released(@queue, @released, @graph, @done)

  claim 0 <= @taken <= @released, @sources <= @released
  claim has_released(@queue, @sources, @graph, @graph.none_done())
  claim every id, is_finished in @done { not is_finished or count_in(@queue[..@taken], id) > 0 }
  claim @tally.graph == @graph, @tally.shows(@word, @done)
  claim @visits.tally == @tally, @visits.shows(@done)
  claim @nodes.size == @graph.effects.size
  claim every id, node in @nodes {
    node.is_for(id, @tally) and (node.step & visit_flag == 0 or @visits.has_counters())
  }

spec fn has_released(queue: [Task], end: Int, graph: Graph, done: [Bool]) -> Bool {
  is_queue(queue, end, graph) and done.size == graph.effects.size and every id in 0..done.size {
    count_in(queue[..end], id) == Int(graph.has_inputs(id, done))
  }
}

// Whether each of an effect's outputs is its follower, is counted by its step, or gets a visit.
spec fn Node.is_for(self, effect: Int, tally: Tally) -> Bool {
  opaque

  graph = tally.graph
  tally.is_step(@step, effect)
    and if @follower.effect == no_follower.effect {
      @step & visit_flag != 0 or every id in 0..graph.effects.size {
        graph.count_edges(effect, id) == 0 or tally.counts(id)
      }
    } else {
      @step == 0
        and @follower.is_of(graph)
        and graph.count_inputs(@follower.effect) == 1
        and every id in 0..graph.effects.size {
          graph.count_edges(effect, id) == Int(id == @follower.effect)
        }
    }
}

fn Node.new(
  graph: Graph,
  effect: EffectId,
  outputs: [EffectId],
  tally: Tally,
  units: [u64],
) -> Node {
  proved require tally.graph == graph, tally.has_units(units), are_outputs(outputs, graph, effect)
  claim result.is_for(effect, tally)

  if outputs is [only] and graph.effects[only].inputs.size == 1 {
    proof tally.zero_steps_no_join(effect)
    return Node { step: 0, follower: Task.of(graph, only) }
  }

  Node { step: tally.step_for(proof_only(effect), outputs, units), follower: no_follower }
}

pub fn Countdown.new(graph: Graph) -> Countdown {
  claim result.graph == graph, result.is_fresh()

  size = graph.effects.size
  (tally, units) = Tally.new(graph)

  // The queue has a spare place, since `finish` writes one before it knows whether to keep it.
  var queue = List.filled(size + 1, no_follower), sources = 0
  for id, effect in graph.effects {
    invariant every other in 0..size {
      count_in(queue[..sources], other) == Int(other < id and graph.count_inputs(other) == 0)
    }

    sources =
      push_if(effect.inputs.is_empty(), Task.of(graph, id), edit queue, sources, proof_only(graph))
  }

  edges = Fanout.new(graph)
  nodes = List.filled_by(size, id => Node.new(graph, id, edges.of(id), tally, units))
  has_visits = nodes.any(node => node.step & visit_flag != 0)
  visits = if has_visits { Visits.new(graph, edges, tally, units) } else { Visits.empty(tally) }
  proof tally.start_shows_nothing_done(graph.none_done())
  prove every id in 0..size {
    graph.has_inputs(id, graph.none_done()) == (graph.count_inputs(id) == 0)
  } by {
    prove graph.count_waiting(id, graph.none_done()) == graph.count_inputs(id)
  }

  Countdown {
    nodes,
    queue,
    sources,
    released: sources,
    tally,
    word: tally.start,
    visits,
    done: proof_only(graph.none_done()),
    graph: proof_only(graph),
  }
}

pub spec fn Countdown.is_taken(self, id: Int) -> Bool {
  opaque

  claim if is_done(@done, id) { result }
  claim if result { @graph.has_inputs(id, @done) }

  count_in(@queue[..@taken], id) > 0
}

pub spec fn Countdown.is_ready(self, id: Int) -> Bool {
  @graph.has_inputs(id, @done) and not @is_taken(id)
}

pub spec fn Countdown.is_fresh(self) -> Bool {
  every id in 0..@graph.effects.size { not @is_taken(id) and not @done[id] }
}

// Whether the effects that it has handed out, and been told of, are those in a mix's events.
pub spec fn Countdown.follows(self, ledger: Ledger) -> Bool {
  claim if result {
    every id in 0..ledger.stages.size { @is_ready(id) == ledger.is_ready(id) }
  }

  @graph == ledger.terms.graph
    and @done == ledger.done()
    and every id, stage in ledger.stages { @is_taken(id) == (stage is not :waiting) }
}

// Whether two that are between buffers release the same effects, with the same costs and inputs.
pub fn Countdown.is_like(self, other: Countdown) -> Bool {
  @nodes == other.nodes
    and @ready() == other.ready()
    and @tally.is_like(other.tally)
    and @visits.is_like(other.visits)
}

pub fn Countdown.has_ready(self) -> Bool {
  claim result == any id in 0..@graph.effects.size { @is_ready(id) }
  claim result == (@ready().size > 0)

  prove if @taken < @released { count_in(@ready(), @ready()[0].effect) > 0 }
  @taken < @released
}

// Whether any of this buffer's effects is still to be taken, ready or not.
pub fn Countdown.has_untaken(self) -> Bool {
  claim result == any id in 0..@graph.effects.size { not @is_taken(id) }

  proof size_counts_effects(@queue[..@taken], @nodes.size)
  @taken < @nodes.size
}

// Returns the effect that has been ready for longest. The caller has to finish it, once.
internal fn Countdown.take_ready(edit self) -> Task {
  proved require @has_ready()
  claim @graph == old @graph, @done == old @done
  claim result.is_of(@graph), (old self).is_ready(result.effect)
  claim every id in 0..@graph.effects.size {
    @is_taken(id) == ((old self).is_taken(id) or id == result.effect)
  }

  task = @queue[@taken]
  prove @ready()[..1] == [task], count_in(@ready(), task.effect) > 0
  @take_first(1)
  task
}

// The effects that are ready, from the one that has been for longest.
pub fn Countdown.ready(self) -> [Task] {
  claim every task in result { task.is_of(@graph) }
  claim every id in 0..@graph.effects.size { count_in(result, id) == Int(@is_ready(id)) }

  @queue[@taken..@released]
}

// Takes the first `count` of those.
pub fn Countdown.take_first(edit self, count: Size) {
  require count <= @released - @taken
  claim @graph == old @graph, @done == old @done
  claim every id in 0..@graph.effects.size {
    @is_taken(id) == ((old self).is_taken(id) or count_in((old self).ready()[..count], id) > 0)
  }

  @taken += count
}

// Finishes each effect in turn, and releases those that waited only for it, in order of id.
internal inline fn Countdown.finish(edit self, effects: [EffectId]) {
  proved require effects.all_distinct(id => id)
  proved require every id in effects { @is_taken(id) and not is_done(@done, id) }
  claim @graph == old @graph
  claim every id in 0..@graph.effects.size { @done[id] == ((old @done)[id] or effects.has(id)) }
  claim every id in 0..@graph.effects.size { @is_taken(id) == (old self).is_taken(id) }
  claim never allocates

  var released = @released, word = @word
  for at, effect in effects {
    invariant has_released(@queue, released, @graph, @done), @tally.shows(word, @done)
    invariant @visits.tally == @tally, @visits.shows(@done)
    invariant released >= @released, @queue[..@released] == (old @queue)[..@released]
    invariant every id in 0..@graph.effects.size {
      @done[id] == ((old @done)[id] or effects[..at].has(id))
    }

    released =
      @nodes[effect].release(effect, @tally, edit word, edit @visits, edit @queue, released, @done)
    @done = proof_only(@done.with_item_at(effect, true))
  }

  prove @queue[..@taken] == (old @queue)[..@taken], @queue[..@sources] == (old @queue)[..@sources]
  @released = released
  @word = word
}

// Queues the effects that waited only for this node's, and returns where the queue now ends.
inline fn Node.release(
  self,
  effect: EffectId,
  tally: Tally,
  edit word: u64,
  edit visits: Visits,
  edit queue: [Task],
  end: Int,
  done: ProofOnly<List<Bool>>,
) -> Int {
  spec graph = tally.graph
  proved require 0 <= effect < done.size, not done[effect], @is_for(effect, tally)
  proved require @step & visit_flag == 0 or visits.has_counters()
  proved require has_released(queue, end, graph, done), tally.shows(word, done)
  proved require visits.tally == tally, visits.shows(done)

  spec after = done.with_item_at(effect, true)
  claim has_released(queue, result, graph, after), tally.shows(word, after)
  claim visits.tally == tally,
    visits.shows(after),
    visits.has_counters() == (old visits).has_counters()
  claim result >= end, queue[..end] == (old queue)[..end]

  proof {
    tally.step_is_added(word, @step, effect, done)
    prove every id in 0..done.size {
      graph.has_inputs(id, after)
          == (graph.count_waiting(id, done) == graph.count_edges(effect, id))
        and graph.count_waiting(id, done) >= graph.count_edges(effect, id)
    } by {
      graph.finishing_counts_down(effect, done, id)
    }
  }

  var released =
    push_if(@follower.effect != no_follower.effect, @follower, edit queue, end, tally.graph)
  word += @step
  raised = word & tally.flags
  if raised != 0 {
    word ^= raised
    first = released
    if raised != visit_flag { released = tally.release_joins(raised, edit queue, released) }
    if raised & visit_flag != 0 {
      released = visits.release_outputs(effect, edit queue, released, done)
      if raised != visit_flag and released - first > 1 {
        sort_by_id(edit queue, first, released, tally.graph, proof_only(after))
      }
    }
  }

  released
}

fn sort_by_id(
  edit queue: [Task],
  first: Int,
  end: Int,
  graph: ProofOnly<Graph>,
  done: ProofOnly<List<Bool>>,
) {
  proved require 0 <= first <= end, has_released(queue, end, graph, done)
  claim has_released(queue, end, graph, done), queue[..first] == (old queue)[..first]

  sorted.sort_unstable(edit queue[first..end], (a, b) => a.effect < b.effect)
  prove is_permutation(queue[..end], (old queue)[..end])
}

// Begins the next buffer, once all of this one's effects have finished.
internal fn Countdown.restart(edit self) {
  proved require every is_finished in @done { is_finished }
  claim @graph == old @graph, @is_fresh()

  prove every id in 0..@done.size { @is_taken(id) and @graph.count_waiting(id, @done) == 0 }
  @released = @sources
  @taken = 0
  @word = @tally.start
  @done = proof_only(@graph.none_done())
}

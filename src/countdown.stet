// Releases one buffer's effects as their inputs finish, by predecessor counters. Finishing an
// effect touches only the effects that it feeds, and restarting takes constant time.
//
// A loop over an effect's outputs is slow, since its length is hard to predict. So there are three
// ways to finish an effect:
// - If it feeds one effect, which has no other input, that follower is queued with no counting.
// - The counters of the largest joins, such as buses, are packed into one word, the tally. If it
//   only feeds those, one addition steps them all.
// - It visits any other outputs one by one.
import sorted
import ./effect_graph { Effect, EffectId, Graph }
import ./fanout { Fanout }
import ./tally { Tally, visit_flag }
import ./task { Task }
import ./visits { Visits }

// A graph's first effect has no inputs, so it can't be a follower.
const no_follower = Task { effect: 0, cost: 1 }

// Finishing an effect adds its `step` to the tally, and queues its follower.
type Node { step: u64, follower: Task }

// Each effect enters `queue` once per buffer, so it never wraps. The effects that have no inputs
// stay at its front from one buffer to the next.
pub type Countdown {
  nodes: List<Node>,
  queue: List<Task>,
  sources: Size,
  released: Int,
  taken: Int = 0,
  tally: Tally,
  word: u64,  // The counters that the tally packs.
  visits: Visits,
  pub readonly done: ProofOnly<List<Bool>>,  // Which of this buffer's effects have been finished.
}

fn Node.new(
  graph: Graph,
  effect: EffectId,
  outputs: [EffectId],
  tally: Tally,
  units: [u64],
) -> Node {
  if outputs is [only] and graph.effects[only].inputs.size == 1 {
    return Node { step: 0, follower: Task.of(graph, only) }
  }

  Node { step: tally.step_for(proof_only(effect), outputs, units), follower: no_follower }
}

pub fn Countdown.new(graph: Graph) -> Countdown {
  size = graph.effects.size
  (tally, units) = Tally.new(graph)

  // The queue has a spare place, since `finish` writes one before it knows whether to keep it.
  var queue = List.filled(size + 1, no_follower), sources = 0
  for id, effect in graph.effects {
    if effect.inputs.is_empty() {
      queue[sources] = Task.of(graph, id)
      sources += 1
    }
  }

  edges = Fanout.new(graph)
  nodes = List.filled_by(size, id => Node.new(graph, id, edges.of(id), tally, units))
  has_visits = nodes.any(node => node.step & visit_flag != 0)
  visits = if has_visits { Visits.new(graph, edges, tally, units) } else { Visits.empty(tally) }
  Countdown {
    nodes,
    queue,
    sources,
    released: sources,
    tally,
    word: tally.start,
    visits,
    done: proof_only(graph.none_done()),
  }
}

pub fn Countdown.has_ready(self) -> Bool { @taken < @released }

// Whether any of this buffer's effects is still to be taken, ready or not.
pub fn Countdown.has_untaken(self) -> Bool { @taken < @nodes.size }

// Returns the effect that has been ready for longest. The caller has to finish it, once.
pub fn Countdown.take_ready(edit self) -> Task {
  require @has_ready()

  @taken += 1
  @queue[@taken - 1]
}

// The effects that are ready, from the one that has been for longest.
pub fn Countdown.ready(self) -> [Task] { @queue[@taken..@released] }

// Takes the first `count` of those.
pub fn Countdown.take_first(edit self, count: Size) {
  require count <= @released - @taken

  @taken += count
}

// Finishes each effect in turn, and releases those that waited only for it, in order of id.
pub inline fn Countdown.finish(edit self, effects: [EffectId]) {
  claim never allocates

  var released = @released, word = @word
  for effect in effects {
    // The place is written either way, to save a branch that's hard to predict.
    Node { step, follower } = @nodes[effect]
    @queue[released] = follower
    released += Int(follower.effect != no_follower.effect)

    word += step
    raised = word & @tally.flags
    if raised != 0 {
      word ^= raised
      first = released
      if raised != visit_flag {
        released = @tally.release_joins(raised, edit @queue, released)
      }

      if raised & visit_flag != 0 {
        released = @visits.release_outputs(effect, edit @queue, released, @done)
        if raised != visit_flag and released - first > 1 {
          sort_by_id(edit @queue[first..released])
        }
      }
    }

    @done = proof_only(@done.with_item_at(effect, true))
  }

  @released = released
  @word = word
}

fn sort_by_id(edit tasks: [Task]) {
  sorted.sort_unstable(edit tasks, (a, b) => a.effect < b.effect)
}

// Begins the next buffer, once all of this one's effects have finished.
pub fn Countdown.restart(edit self) {
  @released = @sources
  @taken = 0
  @word = @tally.start
  @done = proof_only(@tally.graph.none_done())
}

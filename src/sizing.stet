// How many dedicated cores guarantee a graph's deadline.
//
// Both bounds here hold for any order of effects, so long as no core idles while an effect is
// ready. So they still hold when effects finish early, and the order changes.

import ./effect_graph { Graph, is_done }
import ./ticks { Period, Ticks }

// Returns the smaller of the two counts that are each enough.
pub fn cores_needed(graph: Graph, period: Period) -> Size {
  require graph.effects.size > 0, graph.chain <= period
  claim 1 <= result <= graph.effects.size
  claim latest_finish(graph.work, graph.chain, result) <= period or result == count_paths(graph)
  claim are_enough(result, graph, period)
  claim every fewer in 1..result { latest_finish(graph.work, graph.chain, fewer) > period }
  claim can_use(graph, result)

  min(cores_for_work(graph.work, graph.chain, period), count_paths(graph))
}

pub spec fn are_enough(cores: Int, graph: Graph, period: Int) -> Bool {
  cores >= 1
    and graph.chain <= period
    and (latest_finish(graph.work, graph.chain, cores) <= period or never_waits(graph, cores))
}

// Whether there's always a core for each effect that could run, in whatever order they finish.
pub spec fn never_waits(graph: Graph, cores: Int) -> Bool {
  every done: List<Bool> {
    if graph.allows(done) { graph.count_active(done) <= cores }
  }
}

// Whether a buffer could get to a point where there's an effect for each core to run.
pub spec fn can_use(graph: Graph, cores: Int) -> Bool {
  any done: List<Bool> { graph.allows(done) and graph.count_active(done) >= cores }
}

// Graham's bound. On every tick, either one particular chain advances or every core is busy with
// work that's off that chain. Ticks are whole, so the division rounds down.
pub spec fn latest_finish(work: Int, chain: Int, cores: Int) -> Int {
  require cores >= 1

  chain + (work - chain) / cores
}

// Returns the fewest cores for which Graham's bound meets the deadline. That's never more than the
// textbook's ceil((work - chain) / (period - chain)), and it allows a chain that fills the period.
fn cores_for_work(work: Ticks, chain: Ticks, period: Period) -> Int {
  require 1 <= chain <= work, chain <= period
  claim result >= 1
  claim latest_finish(work, chain, result) <= period
  claim every fewer in 1..result { latest_finish(work, chain, fewer) > period }

  // Whatever the bound says, the cores have to have time for all of the work.
  claim result * period >= work

  (work - chain) / (period - chain + 1) + 1
}

// Splits the graph into paths, greedily, and counts them. Only one effect of a path can be ready
// at a time, so with this many cores nothing waits for a core, and a buffer takes only its chain.
fn count_paths(graph: Graph) -> Int {
  claim min(1, graph.effects.size) <= result <= graph.effects.size
  claim never_waits(graph, result)

  var ends_a_path = List.filled(graph.effects.size, true), paths = 0
  for id, effect in graph.effects {
    invariant every done: List<Bool> {
      if graph.allows(done) { count_fronts(graph, id, ends_a_path, done) <= paths }
    }

    spec ends = ends_a_path
    match effect.inputs.first_where(input => ends_a_path[input]) {
      some(input) => {
        ends_a_path[input] = false
        prove every done: List<Bool> {
          if graph.allows(done) { count_fronts(graph, id + 1, ends_a_path, done) <= paths }
        } by {
          extending_adds_no_front(graph, id, input, ends, done)
        }
      }
      none => paths += 1
    }
  }

  // Each active effect is the front of its path.
  prove every done: List<Bool> {
    graph.count_active(done) <= count_fronts(graph, graph.effects.size, ends_a_path, done)
  }

  paths
}

// A path's front is its active effect, or its last one if they're all done. It has at most one.
spec fn is_front(graph: Graph, id: Int, ends: [Bool], done: [Bool]) -> Bool {
  graph.has_inputs(id, done) and (not is_done(done, id) or ends.get(id) == true)
}

spec fn count_fronts(graph: Graph, size: Int, ends: [Bool], done: [Bool]) -> Int {
  range_list(0, size).count(id => is_front(graph, id, ends, done))
}

proof fn extending_adds_no_front(graph: Graph, next: Int, input: Int, ends: [Bool], done: [Bool]) {
  require 0 <= input < next < graph.effects.size, graph.effects[next].inputs.has(input)
  require ends.size == graph.effects.size, ends[input], graph.allows(done)

  after = ends.with_item_at(input, false)
  claim count_fronts(graph, next + 1, after, done) <= count_fronts(graph, next, ends, done)

  count_differs_at(
    range_list(0, next),
    input,
    id => is_front(graph, id, ends, done),
    id => is_front(graph, id, after, done),
  )
}

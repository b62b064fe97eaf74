// How many dedicated cores guarantee a graph's deadline.
//
// Both bounds here hold for any order of effects, so long as no core idles while an effect is
// ready. So they still hold when effects finish early, and the order changes.
import ./effect_graph { Graph }
import ./ticks { Period, Ticks }

// Returns the smaller of the two counts that are each enough.
pub fn cores_needed(graph: Graph, period: Period) -> Size {
  require graph.effects.size > 0, graph.chain <= period
  claim 1 <= result <= graph.effects.size
  claim latest_finish(graph.work, graph.chain, result) <= period or result == count_paths(graph)
  claim every fewer in 1..result { latest_finish(graph.work, graph.chain, fewer) > period }

  min(cores_for_work(graph.work, graph.chain, period), count_paths(graph))
}

// Graham's bound. On every tick, either one particular chain advances or every core is busy with
// work that's off that chain. Ticks are whole, so the division rounds down.
pub spec fn latest_finish(work: Int, chain: Int, cores: Int) -> Int {
  require cores >= 1

  chain + (work - chain) / cores
}

// Returns the fewest cores for which Graham's bound meets the deadline. That's never more than the
// textbook's ceil((work - chain) / (period - chain)), and it allows a chain that fills the period.
fn cores_for_work(work: Ticks, chain: Ticks, period: Period) -> Int {
  require 1 <= chain <= work, chain <= period
  claim result >= 1
  claim latest_finish(work, chain, result) <= period
  claim every fewer in 1..result { latest_finish(work, chain, fewer) > period }

  // Whatever the bound says, the cores have to have time for all of the work.
  claim result * period >= work

  (work - chain) / (period - chain + 1) + 1
}

// Splits the graph into paths, greedily, and counts them. Only one effect of a path can be ready
// at a time, so with this many cores nothing waits for a core, and a buffer takes only its chain.
fn count_paths(graph: Graph) -> Int {
  claim min(1, graph.effects.size) <= result <= graph.effects.size

  var ends_a_path = List.filled(graph.effects.size, true), paths = 0
  for effect in graph.effects {
    match effect.inputs.first_where(input => ends_a_path[input]) {
      some(input) => ends_a_path[input] = false
      none => paths += 1
    }
  }

  paths
}

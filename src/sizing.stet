// How many dedicated cores guarantee a graph's deadline.
//
// Both bounds here hold for any order of effects, so long as no core idles while an effect is
// ready. So they still hold when effects finish early, and the order changes.

import ./effect_graph { Graph }
import ./ticks { Period, Ticks }
import ./width { can_use, never_waits, width_of }

// Returns the smaller of two counts that are each enough: the one from Graham's bound, and the
// graph's width, with which nothing waits for a core and a buffer takes only its chain.
pub fn cores_needed(graph: Graph, period: Period) -> Size {
  require graph.effects.size > 0, graph.chain <= period
  claim 1 <= result <= graph.effects.size
  claim are_enough(result, graph, period)
  claim every fewer in 1..result { latest_finish(graph.work, graph.chain, fewer) > period }
  claim can_use(graph, result)

  for_work = cores_for_work(graph.work, graph.chain, period)

  // The width is slow to find, and it's at least the number of effects that start a buffer.
  sources = graph.effects.count(effect => effect.inputs.is_empty())
  prove graph.allows(graph.none_done()), graph.count_active(graph.none_done()) >= sources
  if for_work <= sources { for_work } else { min(for_work, width_of(graph)) }
}

pub spec fn are_enough(cores: Int, graph: Graph, period: Int) -> Bool {
  cores >= 1
    and graph.chain <= period
    and (latest_finish(graph.work, graph.chain, cores) <= period or never_waits(graph, cores))
}

// Graham's bound. On every tick, either one particular chain advances or every core is busy with
// work that's off that chain. Ticks are whole, so the division rounds down.
pub spec fn latest_finish(work: Int, chain: Int, cores: Int) -> Int {
  require cores >= 1

  chain + (work - chain) / cores
}

// Returns the fewest cores for which Graham's bound meets the deadline. That's never more than the
// textbook's ceil((work - chain) / (period - chain)), and it allows a chain that fills the period.
fn cores_for_work(work: Ticks, chain: Ticks, period: Period) -> Int {
  require 1 <= chain <= work, chain <= period
  claim result >= 1
  claim latest_finish(work, chain, result) <= period
  claim every fewer in 1..result { latest_finish(work, chain, fewer) > period }

  // Whatever the bound says, the cores have to have time for all of the work.
  claim result * period >= work

  (work - chain) / (period - chain + 1) + 1
}

// An effect in a countdown's queue. It carries its cost, so that starting it needs no lookup.

must only panic explicitly

import ./effect_graph { EffectId, Graph }
import ./ticks { Cost }

pub data Task { effect: EffectId, cost: Cost }

pub fn Task.of(graph: Graph, effect: EffectId) -> Task {
  require 0 <= effect < graph.effects.size

  Task { effect, cost: graph.effects[effect].cost }
}

pub spec fn Task.is_of(self, graph: Graph) -> Bool {
  0 <= @effect < graph.effects.size and @cost == graph.effects[@effect].cost
}

pub spec fn count_in(tasks: [Task], id: Int) -> Int { tasks.count(task => task.effect == id) }

// An effect in a countdown's queue. It carries its cost, so that starting it needs no lookup.

import ./effect_graph { EffectId, Graph }
import ./ticks { Cost }

pub data Task { effect: EffectId, cost: Cost }

pub fn Task.of(graph: Graph, effect: EffectId) -> Task {
  require 0 <= effect < graph.effects.size

  Task { effect, cost: graph.effects[effect].cost }
}

pub spec fn Task.is_of(self, graph: Graph) -> Bool {
  0 <= @effect < graph.effects.size and @cost == graph.effects[@effect].cost
}

pub spec fn count_in(tasks: [Task], id: Int) -> Int { tasks.count(task => task.effect == id) }

// Whether the places before `end` hold the graph's effects, none of them twice, and one is spare.
pub spec fn is_queue(queue: [Task], end: Int, graph: Graph) -> Bool {
  0 <= end <= graph.effects.size
    and queue.size == graph.effects.size + 1
    and (every task in queue[..end] { task.is_of(graph) })
    and every id in 0..graph.effects.size { count_in(queue[..end], id) <= 1 }
}

// Tasks that are all different are as many as the effects only if none is left out.
pub proof fn size_counts_effects(tasks: [Task], size: Int) {
  require size >= 0, every task in tasks { 0 <= task.effect < size }
  require every id in 0..size { count_in(tasks, id) <= 1 }
  claim tasks.size <= size
  claim (tasks.size == size) == every id in 0..size { count_in(tasks, id) == 1 }

  count_up_to(tasks, size)
}

proof fn count_up_to(tasks: [Task], size: Int) {
  require size >= 0, every id in 0..size { count_in(tasks, id) <= 1 }

  count = tasks.count(task => 0 <= task.effect < size)
  claim count <= size
  claim (count == size) == every id in 0..size { count_in(tasks, id) == 1 }

  if size > 0 {
    count_up_to(tasks, size - 1)
    prove count == tasks.count(task => 0 <= task.effect < size - 1) + count_in(tasks, size - 1)
  }
}

// Adds a task if `is_kept`, and returns where the queue now ends. The place is written either way,
// to save a branch that's hard to predict.
internal inline fn push_if(
  is_kept: Bool,
  task: Task,
  edit queue: [Task],
  end: Int,
  graph: ProofOnly<Graph>,
) -> Int {
  proved require is_queue(queue, end, graph)
  proved require if is_kept {
    task.is_of(graph) and count_in(queue[..end], task.effect) == 0
  }

  claim result == end + Int(is_kept), is_queue(queue, result, graph)
  claim queue[..end] == (old queue)[..end]
  claim every id in 0..graph.effects.size {
    count_in(queue[..result], id)
      == count_in((old queue)[..end], id) + Int(is_kept and id == task.effect)
  }

  queue[end] = task
  proof if is_kept { size_counts_effects(queue[..end + 1], graph.effects.size) }
  end + Int(is_kept)
}

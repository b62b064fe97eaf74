import random
import ./samples

test "an effect that names an input twice is released once" {
  var graph = samples.series([1])
  doubler = graph.add("doubler", 1, [0, 0])
  var countdown = Countdown.new(graph)
  expect countdown.take_ready().effect == 0 and not countdown.has_ready()
  countdown.finish([0])
  expect countdown.take_ready().effect == doubler and not countdown.has_ready()
  countdown.finish([doubler])
  expect not countdown.has_ready()
}

fn check_against_a_search(graph: Graph, edit rng: random.Rng) {
  var countdown = Countdown.new(graph)
  for _ in 0..3 {
    var running = List<EffectId>(), finished = List<EffectId>()
    while finished.size < graph.effects.size {
      while countdown.has_ready() { running.push(countdown.take_ready().effect) }
      searched = List.filled_by(graph.effects.size, id => id).filter(id => {
        not finished.has(id) and graph.effects[id].inputs.all(input => finished.has(input))
      })

      expect running.sorted() == searched

      effect = running.swap_remove(rng.below(running.size))
      finished.push(effect)
      countdown.finish([effect])
    }

    expect not countdown.has_ready()
    countdown.restart()
  }
}

test "it releases what a search would find, in whatever order effects finish" (seed: u32) {
  var rng = random.new(seed)
  check_against_a_search(samples.random_graph(edit rng, 12, 1), edit rng)
  check_against_a_search(samples.console(edit rng, 5, 1), edit rng)
}

// A join of three inputs takes three bits, and one of two takes two.
test "joins that nearly fill the tally, fill it exactly, or spill out of it" {
  var graph = samples.side_by_side([1, 1, 1]), rng = random.new(1)
  graph.add("first", 1, [0, 1, 2])
  pairs = each(29, 30, 31, 40)
  for id in 3..3 + pairs { graph.add("pair", 1, [id, rng.between(id - 2, id)]) }

  countdown = Countdown.new(graph)
  expect countdown.tally.flags.bit_width() == min(4 + 2 * pairs, 64)
  expect countdown.visits.has_counters() == (pairs > 30)
  check_against_a_search(graph, edit rng)
}

test "countdowns are alike unless a cost or an input differs" (seed: u32) {
  var rng = random.new(seed), other = Graph.new()
  graph = samples.random_graph(edit rng, 60, 2)
  edited = rng.below(graph.effects.size)
  for id, effect in graph.effects {
    var cost: Int = effect.cost, inputs = effect.inputs.reversed()
    if id == edited and rng.chance(0.5) { cost = rng.between(1, 2) }
    if id == edited and rng.chance(0.5) and id > 0 {
      _ = inputs.pop()
      inputs.push(rng.below(id))
    }

    other.add("renamed", cost, inputs)
  }

  (before, after) = (graph.effects[edited], other.effects[edited])
  expect Countdown.new(graph).is_like(Countdown.new(other))
    == (before.cost == after.cost and before.inputs.sorted() == after.inputs.sorted())
}

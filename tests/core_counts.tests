// How many cores a heavy mix is given, or is refused for lacking.
import mixcores { Graph, Scheduler, Shortfall, Stats }
import random
import ../src/samples

// Expects the mix to be refused with a core too few, and to take no more than these if it could.
// Returns a scheduler that has it.
fn admit_on(cores: Size, graph: Graph, period: Int) -> ignorable Scheduler {
  var small = Scheduler.new(cores - 1), large = Scheduler.new(1000), exact = Scheduler.new(cores)
  shortfall = Shortfall { needed: cores, free: cores - 1 }
  expect small.add(graph, period) fails :capacity(:cores(given)) and given == shortfall

  _ = large.add(graph, period)
  expect large.placements() == [:dedicated(List.filled_by(cores, core => Size(core)))]

  _ = exact.add(graph, period)
  exact
}

fn play_on(cores: Size, graph: Graph, period: Int) -> Stats {
  var scheduler = admit_on(cores, graph, period)
  scheduler.run_until(1000 * period, job => job.declared_cost, _ => {})
  scheduler.stats(0)
}

test "a strip that splits in two and rejoins eight times needs two cores" {
  graph = samples.wet_and_dry(8)
  expect graph.work == 1690 and graph.chain == 890
  expect play_on(2, graph, 1000) == Stats { delivered: 1000, missed: 0, slowest: 890 }
}

test "the order of an effect's inputs doesn't change the count" {
  first = each(0, 1)
  graph = samples.wired([[], [], [first, 1 - first], [0]])
  expect play_on(2, graph, 200).missed == 0
}

test "the effects after a bus reuse the cores of those before it" {
  expect play_on(2, samples.wired([[], [], [0, 1], [2], [2]]), 300).missed == 0
}

test "taps at different depths of a strip each need a core" {
  var graph = samples.series([100, 100, 100, 100])
  for input, cost in [300, 200, 100] { graph.add("tap", cost, [input]) }
  expect play_on(4, graph, 400).missed == 0
}

test "a wide mix with time to spare gets only the count from its work and chain" {
  var graph = samples.side_by_side(List.filled(8, 100))
  graph.add("bus", 100, List.filled_by(8, id => id))
  expect play_on(3, graph, 500).missed == 0
}

// Whether one effect feeds another, directly or through others.
fn feeds(graph: Graph, from: Int, to: Int) -> Bool {
  graph.effects[to].inputs.any(input => input == from or feeds(graph, from, input))
}

// Tries every set of these effects of which none feeds another, and returns the largest size.
fn most_unrelated(graph: Graph, ids: [Int]) -> Int {
  first = ids.first() else return 0
  unrelated = ids[1..].filter(id => not feeds(graph, first, id))
  max(most_unrelated(graph, ids[1..]), 1 + most_unrelated(graph, unrelated))
}

// The same mix, with its effects and their inputs in another order.
fn reordered(graph: Graph, edit rng: random.Rng) -> Graph {
  var other = Graph.new(), new_ids = Map<Int, Int>()
  while new_ids.size < graph.effects.size {
    id = rng.below(graph.effects.size)
    effect = graph.effects[id]
    if new_ids.has(id) or not effect.inputs.all(input => new_ids.has(input)) { continue }

    var inputs = effect.inputs.map(input => new_ids[input])
    rng.shuffle(edit inputs)
    new_ids[id] = other.add(effect.name, effect.cost, inputs)
  }

  other
}

test "a heavy mix gets the smaller of its width and Graham's count, in any order" (seed: u32) {
  var rng = random.new(seed)
  graph = samples.random_graph(edit rng, 16, 4)
  width = most_unrelated(graph, List.filled_by(graph.effects.size, id => id))
  for period in graph.chain..graph.work {
    var count = 1
    while graph.chain + (graph.work - graph.chain) / count > period { count += 1 }
    admit_on(min(width, count), reordered(graph, edit rng), period)
  }
}

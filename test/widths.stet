// Times the admission of mixes of a million effects, whose chains fill their periods, so that their
// widths have to be found. It fails if one gets the wrong cores, or its first buffer is late.
//
// With the argument `tangled`, it also tries two graphs that take much longer.
import mixcores { EffectId, Graph, Scheduler }
import random

const million = 1_000_000

data WrongCores { mix: Text, cores: Int }
data LateBuffer { mix: Text }

// Splits a signal into this many paths, and returns the bus where they rejoin.
fn add_split(edit graph: Graph, input: EffectId, paths: Int) -> EffectId {
  outputs = List.filled_by(paths, _ => graph.add("path", 100, [input]))
  graph.add("bus", 10, outputs)
}

// Each stage has its own number of paths.
fn strip(stages: [Int]) -> Graph {
  var graph = Graph.new()
  var last = graph.add("trim", 10)
  for paths in stages { last = add_split(edit graph, last, paths) }
  graph
}

// Sources join a strip one at a time, and then as many taps leave it.
fn feeds_and_taps(count: Int) -> Graph {
  var graph = Graph.new()
  var last = graph.add("trim", 10)
  for _ in 0..count { last = graph.add("bus", 10, [last, graph.add("feed", 10)]) }
  for _ in 0..count {
    graph.add("tap", 10, [last])
    last = graph.add("insert", 10, [last])
  }

  graph
}

// Each channel splits in two at each of its stages, may feed a send after any of them, and ends at
// a group's bus. It takes one of `inputs`, if there are any. Returns the buses.
fn add_console(
  edit graph: Graph,
  edit rng: random.Rng,
  channels: Int,
  inputs: [EffectId],
) -> List<EffectId> {
  (groups, sends) = (channels / 8, 4)
  var buses = List.filled(groups + sends, List<EffectId>())
  for channel in 0..channels {
    var last = graph.add("trim", 10, if rng.choice(inputs) is some(input) { [input] } else { [] })
    for _ in 0..rng.between(1, 5) {
      last = add_split(edit graph, last, 2)
      if rng.chance(0.5) { buses[groups + rng.below(sends)].push(last) }
    }

    buses[channel % groups].push(last)
  }

  buses.map(feeds => add_split(edit graph, graph.add("bus", 10, feeds), rng.between(1, 8)))
}

// The channels of each console after the first are patched at random to the last one's buses.
fn consoles(count: Int, channels: Int) -> Graph {
  var graph = Graph.new(), rng = random.new(1), buses = List<EffectId>()
  for _ in 0..count { buses = add_console(edit graph, edit rng, channels, buses) }
  graph.add("master", 10, buses)
  graph
}

// A thousand layers of a thousand effects, each with random inputs in the layer before it.
fn layers(input_count: Int) -> Graph {
  var graph = Graph.new(), rng = random.new(1)
  for id in 0..million {
    layer = id / 1000
    inputs = List.filled_by(min(layer, 1) * input_count, _ => (layer - 1) * 1000 + rng.below(1000))
    graph.add("effect", 100, inputs)
  }

  graph
}

fn admit(mix: Str, graph: Graph, width: Int? = none) {
  var scheduler = Scheduler.new(million)
  start = Clock.monotonic()
  id = scheduler.add(graph, graph.chain)
  cores = million - scheduler.free_cores()
  Console.print(
    "{mix}: {graph.effects.size.with_commas()} effects, admitted onto {cores.with_commas()} cores "
      + "in {Clock.monotonic() - start}"
  )

  if width is some(expected) and cores != expected { fail WrongCores { mix, cores } }
  scheduler.run_until(graph.chain, job => job.declared_cost, _ => {})
  if scheduler.stats(id).delivered != 1 { fail LateBuffer { mix } }
}

fn main() {
  var rng = random.new(1)
  admit("wet and dry", strip(List.filled(333_333, 2)), width: 2)
  admit("uneven splits", strip(List.filled_by(38_000, _ => rng.between(1, 50))), width: 50)
  admit("an hourglass", strip([333_333] + List.filled(166_666, 1) + [333_333]), width: 333_333)
  admit("feeds and taps", feeds_and_taps(250_000), width: 250_001)
  admit("a console", consoles(1, channels: 92_800), width: 185_600)
  admit("layers with two inputs", layers(2))

  if Env.args().any(arg => arg == "tangled") {
    admit("layers with five inputs", layers(5))
    admit("patched consoles", consoles(300, channels: 312))
  }
}

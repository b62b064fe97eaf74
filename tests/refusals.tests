// The wording of refusals.
import mixcores { Graph, Scheduler }
import ../src/samples

fn answer(edit scheduler: Scheduler, graph: Graph, period: Int) -> Text {
  _ = scheduler.add(graph, period) catch refusal { return "{refusal}" }
  "accepted"
}

test "the ticks that a mix needs and those that are spare are written alike" {
  var scheduler = Scheduler.new(1)
  expect answer(edit scheduler, samples.series([1_275_256]), 2_000_000) == "accepted"
  expect answer(edit scheduler, samples.series([1_034_690]), 2_000_000)
    == "not enough capacity: the mix needs 1,034,690 ticks per buffer on one core, "
      + "and the most that any can spare is 724,744"
}

test "a chain's ticks and its period have commas" {
  var scheduler = Scheduler.new(1), graph = Graph.new()
  graph.add("reverb", 1500)
  expect answer(edit scheduler, graph, 1000)
    == "the chain is too long: reverb takes 1,500 ticks, but a buffer is due every 1,000, "
      + "so more cores won't help"
}

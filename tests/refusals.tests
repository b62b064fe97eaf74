// The wording of refusals.
import mixcores { Graph, GraphError, Refusal, Scheduler }
import ../src/samples

fn answer(edit scheduler: Scheduler, graph: Graph, period: Int) -> Text {
  _ = scheduler.add(graph, period) catch refusal { return "{refusal}" }
  "accepted"
}

test "the ticks that a mix needs and those that are spare are written alike" {
  var scheduler = Scheduler.new(1)
  expect answer(edit scheduler, samples.series([1_275_256]), 2_000_000) == "accepted"
  expect answer(edit scheduler, samples.series([1_034_690]), 2_000_000)
    == "not enough capacity: the mix needs 1,034,690 ticks per buffer on one core, "
      + "and the most that any can spare is 724,744"
}

test "a chain's ticks and its period have commas" {
  var scheduler = Scheduler.new(1), graph = Graph.new()
  graph.add("reverb", 1500)
  expect answer(edit scheduler, graph, 1000)
    == "the chain is too long: reverb takes 1,500 ticks, but a buffer is due every 1,000, "
      + "so more cores won't help"
}

// Whether each number has one to three digits before its first comma, and three after each.
fn groups_thousands(text: Str) -> Bool {
  text.words().filter(word => word[0].is_digit()).all(number => {
    groups = number.trim_suffix(",").split(',').list()
    groups[0].size <= 3 and groups[1..].all(group => group.size == 3)
  })
}

test "every count in any refusal has commas between its thousands" (refusal: Refusal) {
  // An effect's name is the caller's, whatever digits it has.
  var unnamed = copy refusal
  if edit unnamed is :chain(chain) { chain.effects.clear() }
  expect groups_thousands("{unnamed}")
}

expect groups_thousands("{GraphError.too_much_work}")

import ./samples
import ./ticks { max_ticks }

expect cores_for_work(work: 3000, chain: 400, period: 1000) == 5
expect cores_for_work(work: 2800, chain: 400, period: 1000) == 4
expect cores_for_work(work: 1000, chain: 400, period: 1000) == 1
expect cores_for_work(work: 1001, chain: 400, period: 1000) == 2
expect cores_for_work(work: max_ticks, chain: 1, period: 1) == max_ticks

test "a heavy graph never gets more cores than the textbook gives it" {
  for period in 2..12 {
    for chain in 1..period {
      for work in period + 1..50 {
        expect cores_for_work(work, chain, period) <= (work - chain).ceil_div(period - chain)
      }
    }
  }
}

test "a graph with no slack gets only the cores that it can use" {
  expect cores_needed(samples.side_by_side([1000, 1000, 1000]), 1000) == 3
}

test "equal strips into a bus, with no slack, get one core each, however long they are" {
  (strips, length) = (each(2, 3, 9), each(1, 2, 5))
  var graph = Graph.new()
  outputs = List.filled_by(strips, _ => {
    var last = graph.add("trim", 100)
    for _ in 1..length { last = graph.add("insert", 100, [last]) }
    last
  })

  graph.add("bus", 100, outputs)
  expect cores_needed(graph, graph.chain) == strips
}

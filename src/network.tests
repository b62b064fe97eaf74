fn Network.neighbors(self, node: Size) -> List<Int> {
  var found = List<Int>(), at = @newest_arcs[node]
  while at != no_arc {
    found.push(@arcs[at].other_end(node))
    at = @arcs[at].older_at(node)
  }

  found
}

test "a node's links lead through its arcs in both directions, newest first" {
  var network = Network.new([0, 0, 0, 0])
  for (tail, head) in [(1, 0), (2, 1), (2, 0), (2, 1)] { network.connect(tail, head) }
  expect network.neighbors(1) == [2, 2, 0]
  expect network.neighbors(2) == [1, 0, 1]
  expect network.neighbors(3).is_empty()
}

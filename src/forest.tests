// Each node has an arc to the one before it.
fn row(weights: [network.Weight]) -> Network {
  var made = Network.new(weights)
  for node in 1..weights.size { made.connect(node, node - 1) }
  made
}

fn reached(net: Network, carried: Flow, sides: [Side], side: Side) -> List<Int> {
  Forest.grow(net, carried, sides, side).visits.map(visit => Int(visit.node))
}

test "a search goes the other way along an arc only if it has carried something" {
  net = row([0, 1, 0, -1, 0])
  sides = List.filled(5, Side.undecided)
  var carried = Flow.new(net)
  expect reached(net, carried, sides, :inside) == [1, 0]
  expect reached(net, carried, sides, :outside) == [3, 4]

  carried.carry(net, 0, 1)
  expect reached(net, carried, sides, :inside) == [0, 1]
}

test "a search stops at a node that's decided" {
  net = row([0, 0, 0, 1])
  sides: List<Side> = [:inside, :inside, :undecided, :undecided]
  expect reached(net, Flow.new(net), sides, :inside) == [3, 2]
}

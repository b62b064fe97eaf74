test "weight moves along an arc, and can be taken back" {
  var network = Network.new([-1, 1, 1])
  network.connect(2, 1)
  network.connect(1, 0)

  var flow = Flow.new(network)
  flow.carry(network, 0, 1)
  flow.carry(network, 1, 2)
  expect flow.balances == [1, 0, 0] and flow.amounts == [1, 2]

  flow.carry(network, 1, -1)
  expect flow.balances == [0, 1, 0] and flow.amounts == [1, 1]
}

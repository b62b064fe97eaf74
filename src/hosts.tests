import ./samples

test "a late mix moves from a shared core to dedicated ones once it has delivered everything" {
  var hosts = Hosts.new()
  hosts.add(samples.series([5]), 10, :shared(0), now: 0, rooms: proof_only(Rooms.new()))
  hosts.close(0, now: 0)
  heavy = samples.side_by_side([6, 6])
  hosts.prepare(0, heavy, 10, :dedicated([0, 1]), now: 0, rooms: proof_only(Rooms.new()))
  expect hosts.try_handover(0, 10, _ => 12, _ => {}) == :put_off(20)
  expect hosts.try_handover(0, 20, _ => 12, _ => {}) == :made

  hosts.run_until(40, job => job.declared_cost, _ => {})
  expect hosts.stats(0, 40) == Stats { delivered: 3, missed: 1, slowest: 12 }
  hosts.settle(0)
  expect hosts.other_homes.is_empty()
}

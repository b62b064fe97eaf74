import ./samples { series, side_by_side }

fn Holdings.enroll_with(edit self, mix: Int, here: Place, next: Place = Place {}) {
  @enroll()
  @hold(proof_only(mix), Holding { here, move: Move { next } })
}

fn Holdings.place_for(edit self, own: Place, graph: Graph) -> Placement {
  @choose(proof_only(-1), own, graph, 100).placement
}

fn sharing(core: Size, work: Cost) -> Place {
  Place { placement: :shared(core), share: Share { work, period: 100 } }
}

fn owning(cores: [Size]) -> Place { Place { placement: :dedicated(cores) } }

test "a light mix prefers its shared core, any shared core, its dedicated core, and a free one" {
  var holdings = Holdings.new(6)
  holdings.enroll_with(0, sharing(1, 40))
  holdings.enroll_with(1, sharing(2, 50))
  expect holdings.place_for(sharing(2, 10), series([50])) == :shared(2)
  expect holdings.place_for(sharing(2, 10), series([51])) == :shared(1)
  expect holdings.place_for(sharing(5, 10), series([50])) == :shared(5)
  expect holdings.place_for(owning([3, 4]), series([50])) == :shared(1)
  expect holdings.place_for(owning([3, 4]), series([61])) == :shared(3)
  expect holdings.place_for(sharing(2, 10), series([61])) == :shared(0)
}

test "a heavy mix keeps the cores that it has to itself, and then takes the lowest free ones" {
  var holdings = Holdings.new(6)
  holdings.enroll_with(0, sharing(1, 40))
  expect holdings.place_for(owning([3, 4, 5]), side_by_side([60, 60])) == :dedicated([3, 4])
  expect holdings.place_for(owning([3, 5]), side_by_side([60, 60, 60])) == :dedicated([0, 3, 5])
  expect holdings.place_for(sharing(4, 10), side_by_side([60, 60])) == :dedicated([0, 4])
  expect holdings.place_for(sharing(1, 10), side_by_side([60, 60])) == :dedicated([0, 2])
}

test "two places on one core take the larger share, or all of it if either is dedicated" {
  var holdings = Holdings.new(3)
  holdings.enroll_with(0, sharing(0, 10), owning([0, 1]))
  expect holdings.rooms.most_room(100) == 0
  holdings.enroll_with(1, sharing(2, 30), sharing(2, 45))
  expect holdings.rooms.most_room(100) == 55 and holdings.free_cores() == 0
}

fn tenths(work: Ticks) -> Share { Share { work, period: 10 } }

test "the lowest core with room is found, in whatever order the cores came to be shared" {
  var rooms = Rooms.new()
  rooms.reserve(5, proof_only(0), tenths(2))
  rooms.reserve(1, proof_only(1), tenths(7))
  rooms.reserve(3, proof_only(2), tenths(5))
  expect rooms.lowest_with_room(tenths(3)) == 1 and rooms.lowest_with_room(tenths(4)) == 3
  expect rooms.lowest_with_room(tenths(9)) is none and rooms.most_room(100) == 80
}

test "a core is no longer shared once its last share is given back" {
  var rooms = Rooms.new()
  rooms.reserve(0, proof_only(0), tenths(2))
  rooms.reserve(0, proof_only(1), tenths(7))
  rooms.release(0, proof_only(0), tenths(2))
  expect rooms.most_room(10) == 3 and not rooms.fits(0, tenths(4))

  rooms.release(0, proof_only(1), tenths(7))
  expect rooms.lowest_with_room(tenths(1)) is none and rooms.fits(0, tenths(10))
}

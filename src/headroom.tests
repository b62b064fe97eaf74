import ./ticks { max_ticks }

test "three thirds fill a core exactly" {
  var headroom = Headroom.whole_core()
  headroom.reserve(1, 3)
  headroom.reserve(7, 21)
  expect headroom.ticks_per(300) == 100
  headroom.reserve(100, 300)
  expect headroom.ticks_per(max_ticks) == 0
}

test "huge periods with no common factor lose nothing" {
  var headroom = Headroom.whole_core()
  headroom.reserve(1, max_ticks - 2)
  headroom.reserve(1, max_ticks)

  // 1/(n - 1) + 1/(n + 1) is more than 2/n, by about one part in 2^120.
  expect headroom.ticks_per(max_ticks - 1) == max_ticks - 4
}

type Small = Int where 1 <= it <= 16

test "it agrees with counting ticks over a multiple of every period" (mixes: List<(Small, Small)>) {
  cycle = 720_720
  var headroom = Headroom.whole_core(), busy = 0
  for (work, period) in mixes {
    fits = busy + work * (cycle / period) <= cycle
    expect (work <= headroom.ticks_per(period)) == fits
    if fits {
      headroom.reserve(work, period)
      busy += work * (cycle / period)
    }
  }
}

test "a share that's given back leaves no trace" (mixes: List<(Small, Small)>) {
  var headroom = Headroom.whole_core(), held = List<Share>()
  for (work, period) in mixes {
    if work <= headroom.ticks_per(16 * period) {
      headroom.reserve(work, 16 * period)
      held.push(Share { work, period: 16 * period })
    }
  }

  while not held.is_empty() {
    headroom.release(held.remove(0), proof_only(0))
    var fresh = Headroom.whole_core()
    for share in held { fresh.reserve(share.work, share.period) }
    expect headroom.ticks_per(16 * 720_720) == fresh.ticks_per(16 * 720_720)
    expect headroom.cycle.compare(fresh.cycle) <= 0
  }
}

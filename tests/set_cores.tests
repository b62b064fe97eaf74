// Setting the number of cores while mixes play. Periods are 1,000, and unless a test says
// otherwise, effects take their declared costs.
import mixcores { Cutback, Scheduler, Shortfall }
import ./support/cases { a, b, expect_on_time, heavy, light, play, run, story, studio_with }

fn expect_cores(scheduler: Scheduler, cores: [Int], free: Int) {
  expect scheduler.cores() == cores.size and scheduler.free_cores() == free
  for core in -1..20 { expect scheduler.has_core(core) == cores.has(core) }
}

test "a mix that was refused takes the new cores when it's offered again" {
  var studio = studio_with(2, [heavy(2)])
  expect studio.add(heavy(2), 1000) fails :capacity(:cores(Shortfall { needed: 2, free: 0 }))
  run(edit studio, 500)
  studio.set_cores(4)
  expect_cores(studio, [0, 1, 2, 3], free: 2)
  expect studio.add(heavy(2), 1000) == b
  expect studio.placements()[b] == :dedicated([2, 3])

  run(edit studio, 10_000)
  expect_on_time(studio, [10, 9])
}

test "cores that were given back aren't free, in a refusal's numbers either" {
  var studio = studio_with(8, [heavy(2), light(500)])
  run(edit studio, 500)
  for _ in 0..2 {
    studio.set_cores(4)
    expect_cores(studio, [0, 1, 2, 3], free: 1)
    expect studio.add(heavy(2), 1000) fails :capacity(:cores(Shortfall { needed: 2, free: 1 }))
  }

  studio.set_cores(3)
  expect studio.add(light(600), 1000) fails :capacity(:ticks(Shortfall { needed: 600, free: 500 }))
  mix = studio.add(light(500), 1000)
  expect studio.placements()[mix] == :shared(2)
}

test "a refusal gives back none of the cores that are free" {
  var studio = studio_with(4, [heavy(2), light(500)])
  expect studio.set_cores(2) fails :cores_held(Cutback { to_go: 2, free: 1 })
  expect_cores(studio, [0, 1, 2, 3], free: 1)
  mix = studio.add(light(600), 1000)
  expect studio.placements()[mix] == :shared(3)
}

test "a mix's cores can be given back on the tick that it's gone" {
  var studio = studio_with(4, [heavy(2), heavy(2)])
  run(edit studio, 500)
  studio.leave(b)
  run(edit studio, 999)
  expect studio.set_cores(2) fails :cores_held(Cutback { to_go: 2, free: 0 })
  run(edit studio, 1000)
  studio.set_cores(2)
  expect_cores(studio, [0, 1], free: 0)
  expect studio.stats(b).delivered == 1

  studio.set_cores(5)
  mix = studio.add(heavy(3), 1000)
  expect studio.placements()[mix] == :dedicated([2, 3, 4])
}

test "a change that was refused takes a new core when it's asked for again" {
  var studio = studio_with(2, [heavy(2)])
  run(edit studio, 500)
  expect studio.change(a, heavy(3), 1000) fails :capacity(:cores(Shortfall { needed: 3, free: 2 }))
  studio.set_cores(3)
  expect studio.status(a) == :playing
  expect studio.change(a, heavy(3), 1000) == 1

  expect story(run(edit studio, 1000), a, 1)
    == ["started(0) at 1000 on 0", "started(1) at 1000 on 1", "started(2) at 1000 on 2"]
  expect studio.placements()[a] == :dedicated([0, 1, 2])
}

test "a shared core that returns is like one that was never used" {
  var studio = studio_with(2, [light(600), light(600)])
  run(edit studio, 100)
  studio.leave(b)
  run(edit studio, 1000)
  studio.set_cores(1)
  expect run(edit studio, 1500).all(event => event.core == 0)
  studio.set_cores(2)

  mix = studio.add(light(600), 1000)
  expect studio.placements()[mix] == :shared(1)
  expect story(run(edit studio, 2100), mix, 0)
    == ["started(0) at 1500 on 1", "delivered at 2100 on 1"]
}

test "the number can rise from 0, and return to it" {
  var studio = Scheduler.new(0)
  studio.set_cores(3000)
  expect studio.add(light(500), 1000) == a
  expect studio.placements() == [:shared(0)]
  expect studio.set_cores(0) fails refusal
    and "{refusal}" == "can't give cores back: 3,000 would have to go, with 2,999 free"

  studio.leave(a)
  run(edit studio, 1000)
  studio.set_cores(0)
  expect_cores(studio, [], free: 0)
  expect studio.add(light(500), 1000) fails :capacity(:ticks(Shortfall { needed: 500, free: 0 }))
}

test "the highest free cores go from around a mix, and the lowest return first" {
  var studio = studio_with(7, [heavy(3), heavy(2)])
  studio.leave(a)
  run(edit studio, 1300)
  var undisturbed = copy studio
  studio.set_cores(3)
  expect_cores(studio, [0, 3, 4], free: 1)
  studio.set_cores(2)
  expect_cores(studio, [3, 4], free: 0)
  expect run(edit studio, 5000) == run(edit undisturbed, 5000)

  studio.set_cores(4)
  expect_cores(studio, [0, 1, 3, 4], free: 2)
  studio.set_cores(6)
  expect_cores(studio, [0, 1, 2, 3, 4, 5], free: 4)
}

test "gaps outlast the mix above them, and later mixes pass over them" {
  var studio = studio_with(5, [heavy(3), heavy(2)])
  studio.leave(a)
  run(edit studio, 1000)
  studio.set_cores(3)
  studio.leave(b)
  run(edit studio, 2000)
  studio.set_cores(3)
  expect_cores(studio, [0, 3, 4], free: 3)

  expect studio.add(heavy(4), 1000) fails :capacity(:cores(Shortfall { needed: 4, free: 3 }))
  mix = studio.add(heavy(2), 1000)
  expect studio.placements()[mix] == :dedicated([0, 3])
}

test "a core that's held for a waiting change stays, until the change is canceled" {
  var studio = studio_with(3, [light(500)])
  _ = studio.change(a, heavy(2), 1000)
  expect studio.set_cores(1) fails :cores_held(Cutback { to_go: 2, free: 1 })
  studio.leave(a)
  studio.set_cores(1)
  expect_cores(studio, [0], free: 0)
}

test "a leaving mix that overruns keeps its cores until it's gone" {
  var studio = studio_with(2, [heavy(2)])
  studio.leave(a)
  play(edit studio, 1999, _ => 1500)
  expect studio.set_cores(1) fails :cores_held(Cutback { to_go: 1, free: 0 })
  run(edit studio, 2000)
  expect_cores(studio, [0, 1], free: 2)
  studio.set_cores(1)
  expect_cores(studio, [0], free: 1)
}

test "the number can be the largest that a new scheduler could have" {
  most = 1 << 56
  var studio = studio_with(3, [heavy(2), light(500)])
  studio.leave(a)
  run(edit studio, 1000)
  for _ in 0..2 {
    studio.set_cores(most)
    expect studio.cores() == most and studio.free_cores() == most - 1
    expect studio.has_core(0) and studio.has_core(most - 1) and not studio.has_core(most)
    expect studio.set_cores(0) fails :cores_held(cutback)
      and cutback == Cutback { to_go: most, free: most - 1 }

    studio.set_cores(1)
    expect_cores(studio, [2], free: 0)
  }
}

// Mixes that leave, or are changed while they play. Unless a test says otherwise, periods are 1,000
// and effects take their declared costs.
import mixcores { Event, Graph, Job, MixId, Scheduler, Shortfall, Stats, Ticks }
import sim
import tasks
import ../src/samples
import ../src/ticks { max_ticks }
import ./support/cases { a, b, c, expect_on_time, heavy, light, play, run, story, studio_with }

test "heavy mixes leave at the end of their periods, and a new one takes their scattered cores" {
  var studio = studio_with(6, [heavy(2), heavy(2), heavy(2)])
  run(edit studio, 2500)
  var undisturbed = copy studio
  studio.leave(a)
  studio.leave(c)
  var events = run(edit studio, 2999)
  expect studio.status(a) == :leaving and studio.status(c) == :leaving
  expect studio.add(heavy(4), 1000) fails :capacity(:cores(Shortfall { needed: 4, free: 0 }))

  events += run(edit studio, 3000)
  expect studio.status(a) == :gone and studio.status(c) == :gone
  expect studio.add(heavy(4), 1000) == 3
  expect studio.placements() == [:nowhere, :dedicated([2, 3]), :nowhere, :dedicated([0, 1, 4, 5])]

  events += run(edit studio, 6000)
  expect_on_time(studio, [3, 6, 3, 3])
  expect events.filter(event => event.mix == b)
    == run(edit undisturbed, 6000).filter(event => event.mix == b)
}

test "a buffer that arrives on the tick of the call is still played" {
  var studio = studio_with(6, [heavy(2), heavy(2), heavy(2)])
  run(edit studio, 3000)
  studio.leave(a)
  run(edit studio, 3999)
  expect studio.status(a) == :leaving
  run(edit studio, 4000)
  expect studio.status(a) == :gone and studio.stats(a).delivered == 4
}

test "a share isn't free until the handover, even if the last buffer has been delivered" {
  var studio = studio_with(1, [light(500), light(500)])
  run(edit studio, 500)
  studio.leave(a)
  for time in [500, 999] {
    run(edit studio, time)
    expect studio.add(light(50), 100) fails :capacity(:ticks(Shortfall { needed: 50, free: 0 }))
  }

  run(edit studio, 1000)
  _ = studio.add(light(50), 100)
  run(edit studio, 10_000)
  expect_on_time(studio, [1, 10, 90])
}

test "a change on one core holds the larger share until its handover" {
  var studio = studio_with(1, [light(500), light(500)])
  run(edit studio, 2300)
  expect studio.change(a, light(501), 1000) fails :capacity(:ticks(Shortfall {
    needed: 501,
    free: 500,
  }))

  expect studio.status(a) == :playing
  expect studio.change(a, light(100), 400) == 3

  run(edit studio, 2999)
  expect studio.add(light(250), 1000) fails :capacity(:ticks(Shortfall { needed: 250, free: 0 }))
  var events = run(edit studio, 3000)
  _ = studio.add(light(250), 1000)
  events += run(edit studio, 11_000)
  expect story(events, a, 3) == ["started(0) at 3000 on 0", "delivered at 3100 on 0"]
  expect story(events, a, 4) == ["started(0) at 3400 on 0", "delivered at 3500 on 0"]
  expect_on_time(studio, [23, 11, 8])
}

test "a heavy mix grows and shrinks around the cores that it has" {
  var studio = studio_with(5, [heavy(2), heavy(2)])
  run(edit studio, 500)
  expect studio.change(a, heavy(4), 1000) fails :capacity(:cores(Shortfall { needed: 4, free: 3 }))
  expect studio.change(a, heavy(3), 1000) == 1 and studio.free_cores() == 0
  run(edit studio, 999)
  expect studio.status(a) == :changing and studio.placements()[a] == :dedicated([0, 1])
  run(edit studio, 1000)
  expect studio.status(a) == :playing and studio.placements()[a] == :dedicated([0, 1, 4])

  run(edit studio, 1500)
  expect studio.change(a, heavy(2), 1000) == 2
  run(edit studio, 1999)
  expect studio.free_cores() == 0
  run(edit studio, 2000)
  expect studio.free_cores() == 1
  run(edit studio, 5000)
  expect_on_time(studio, [5, 5])
}

test "a core that's dedicated on either side of a handover takes no other mix" {
  var studio = studio_with(2, [light(600)])
  run(edit studio, 100)
  _ = studio.change(a, heavy(2), 1000)
  expect studio.add(light(100), 1000) fails :capacity(:ticks(Shortfall { needed: 100, free: 0 }))
  run(edit studio, 1000)
  expect studio.placements() == [:dedicated([0, 1])]

  run(edit studio, 1100)
  _ = studio.change(a, light(600), 1000)
  run(edit studio, 1999)
  expect studio.add(light(100), 1000) fails :capacity(:ticks(Shortfall { needed: 100, free: 0 }))
  run(edit studio, 2000)
  expect studio.placements() == [:shared(0)] and studio.free_cores() == 1
  _ = studio.add(light(100), 1000)
  expect studio.placements() == [:shared(0), :shared(0)]
}

// A and B share core 0, and A is waiting to move to core 1.
fn session_with_a_move() -> (Scheduler, List<Event>) {
  var studio = studio_with(2, [light(400), light(400)])
  events = run(edit studio, 100)
  expect studio.change(a, light(700), 1000) == 1 and studio.free_cores() == 0
  (studio, events)
}

test "one run takes a mix from one core to another" {
  (start, opening) = session_with_a_move()
  var studio = start
  events = opening + run(edit studio, 5000)
  expect story(events, a, 0) == ["started(0) at 0 on 0", "delivered at 400 on 0"]
  expect story(events, a, 1) == ["started(0) at 1000 on 1", "delivered at 1700 on 1"]
}

test "an accepted change replaces one that's waiting, and a refused one doesn't" {
  var studio = session_with_a_move().0
  run(edit studio, 200)
  expect studio.change(a, light(500), 1000) == 1 and studio.free_cores() == 1
  run(edit studio, 300)
  expect studio.change(a, light(1500), 1000) fails :chain(_)
  expect story(run(edit studio, 5000), a, 1)
    == ["started(0) at 1000 on 0", "delivered at 1500 on 0"]
}

test "leaving cancels a change, and rules out another" {
  var studio = session_with_a_move().0
  run(edit studio, 200)
  studio.leave(a)
  expect studio.free_cores() == 1
  for time, status in Map.of_pairs([(200, "leaving"), (1000, "gone")]) {
    run(edit studio, time)
    studio.leave(a)
    expect studio.change(a, Graph.new(), 1000) fails :departed
    expect studio.status(a).name == status
  }

  run(edit studio, 5000)
  expect_on_time(studio, [1, 5])
}

fn with_a_stall(job: Job) -> Ticks {
  if job.mix == a and job.buffer == 0 { 1200 } else { job.declared_cost }
}

test "a late mix pauses, and starts afresh with its new graph" {
  var studio = studio_with(1, [light(500), light(500)])
  play(edit studio, 1100, with_a_stall)
  expect studio.change(a, light(400), 1000) == 2

  events = run(edit studio, 10_000)
  expect story(events, a, 0).last() == "delivered_late at 2200 on 0"
  expect story(events, a, 1).last() == "delivered_late at 3200 on 0"
  expect story(events, a, 2) == ["started(0) at 4000 on 0", "delivered at 4400 on 0"]
  expect studio.stats(a) == Stats { delivered: 8, missed: 2, slowest: 2200 }
  expect studio.stats(b) is Stats { delivered: 10, missed: 0, .. }
}

test "a second change while a mix is late has the same first buffer" {
  var studio = studio_with(1, [light(500)])
  play(edit studio, 100, _ => 2500)
  expect studio.change(a, light(400), 1000) == 1
  run(edit studio, 1500)
  expect studio.change(a, light(300), 1000) == 1

  events = run(edit studio, 10_000)
  expect story(events, a, 0).last() == "delivered_late at 2500 on 0"
  expect story(events, a, 1) == ["started(0) at 3000 on 0", "delivered at 3300 on 0"]
  expect studio.stats(a) == Stats { delivered: 8, missed: 1, slowest: 2500 }
}

test "a late mix isn't gone until it has delivered everything" {
  var studio = studio_with(1, [light(500), light(500)])
  play(edit studio, 1100, with_a_stall)
  studio.leave(a)
  for time in [3999, 4000, 10_000] {
    run(edit studio, time)
    expect studio.status(a) == if time < 4000 { :leaving } else { :gone }
    expect studio.stats(a) == Stats { delivered: 2, missed: 2, slowest: 2200 }
  }
}

// test/churn.stet does this 100,000 times.
test "mixes with ever longer periods come and go" {
  var studio = studio_with(1, [light(500)])
  for period in 1000..1300 {
    studio.leave(studio.add(light(100), period))
    run(edit studio, studio.now + period)
  }

  studio.leave(a)
  delivered = studio.now / 1000 + 1
  run(edit studio, studio.now + 1000)
  expect_on_time(studio, [delivered] + List.filled(300, 1))
  expect studio.free_cores() == 1
}

test "a buffer that's finished in no time just as a period begins doesn't delay the handover" {
  var studio = studio_with(1, [samples.series([499, 1]), light(500)])
  _ = studio.change(a, light(400), 1000)
  events = play(edit studio, 1999, job => {
    if job.mix != a or job.buffer > 0 {
      job.declared_cost
    } else if job.effect == 0 {
      500
    } else {
      0
    }
  })

  expect story(events, a, 0).last() == "delivered at 1000 on 0"
  expect story(events, a, 1) == ["started(0) at 1000 on 0", "delivered at 1400 on 0"]
}

test "waiting for a heavy mix's endless overrun doesn't take a step for each period" {
  var studio = studio_with(2, [heavy(2)])
  studio.leave(a)
  stall = each(max_ticks / 2, max_ticks)
  play(edit studio, max_ticks, _ => stall)
  expect studio.status(a) == if stall == max_ticks { :leaving } else { :gone }
  expect studio.stats(a) == Stats { delivered: 1, missed: 1, slowest: stall }
}

test "a handover that would be after the last tick never comes" {
  var studio = Scheduler.new(4)
  run(edit studio, max_ticks - each(0, 1))
  _ = if each(true, false) { studio.add(heavy(2), 1000) } else { studio.add(light(1), max_ticks) }
  expect studio.change(a, light(max_ticks), max_ticks) == 1
  play(edit studio, max_ticks, _ => 0)
  expect studio.change(a, heavy(2), 1000) == 1
  studio.leave(a)
  expect studio.status(a) == :leaving and studio.stats(a).delivered == 1
}

test "an unknown id panics" {
  (mix, call) = (each(-1, 1), each(0..3))
  sim.allow_panics(1)
  expect tasks.isolated(() => {
    var studio = studio_with(1, [light(500)])
    match call {
      0 => studio.leave(mix)
      1 => _ = studio.change(mix, light(500), 1000)
      else => _ = studio.status(mix)
    }
  }) fails tasks.StopReport(_)
}

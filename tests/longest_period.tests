// When a graph's period stops counting toward its shared core's longest. Unless a test says
// otherwise, periods are 1,000 and effects take their declared costs.
import mixcores { Scheduler }
import random
import ../src/samples
import ./support/cases { a, b, c, delivery, light, play, run, studio_with }
import ./support/modeled_session { ModeledSession, most_cores }

fn pair_and_guest(period: Int) -> Scheduler {
  var studio = studio_with(1, [light(400), light(400)])
  _ = studio.add(light(1), period)
  studio
}

// B stalls in one buffer, and the closure says whether A overruns in each of its own.
fn misses_of_b(take studio: Scheduler, end: Int, stall: Int, overruns: fn(Int) -> Bool) -> Int {
  studio.run_until(
    end,
    job => {
      if job.mix == a and overruns(job.buffer) { return 600 }
      if job.mix == b and job.buffer == stall { 2000 } else { job.declared_cost }
    },
    _ => {},
  )

  studio.stats(b).missed
}

test "a mix with a long period doesn't prolong a stall, once it has left" {
  var studio = pair_and_guest(1_000_000)
  studio.leave(c)
  expect misses_of_b(studio, 10_000_000, 1005, buffer => buffer >= 1000) == 17
}

test "a graph with a long period doesn't prolong a stall, once it has been replaced" {
  var studio = pair_and_guest(16_000)
  expect misses_of_b(studio, 1_000_000, 25, buffer => buffer >= 20) == 88
  _ = studio.change(c, light(1), 1000)
  expect misses_of_b(studio, 1_000_000, 25, buffer => buffer >= 20) == 9
}

test "a gone mix's period doesn't count toward a newcomer's allowance" {
  var studio = studio_with(1, [light(1)])
  studio.leave(studio.add(light(1), 1_000_000))
  run(edit studio, 1_000_000)
  _ = studio.add(light(400), 1000)
  d = studio.add(light(400), 1000)
  events = play(edit studio, 1_020_000, job => if job.mix == a { 1 } else { 5000 })
  expect delivery(events, d, 0) == 1_010_411
}

test "a core remembers a gone mix's period until it's next idle" {
  var studio = pair_and_guest(1_000_000)
  studio.leave(c)
  expect misses_of_b(studio, 10_000_000, 1005, buffer => buffer >= 990) == 5007
  expect misses_of_b(studio, 10_000_000, 1005, buffer => buffer >= 990 and buffer != 1002) == 17
}

// Adds B and C, which always take 5,000, and returns when they deliver their first buffers.
fn first_deliveries_of_runaways(take studio: Scheduler) -> (Int?, Int?) {
  for _ in 0..2 { _ = studio.add(light(400), 1000) }
  events = play(edit studio, 30_000, job => if job.mix == a { job.declared_cost } else { 5000 })
  (delivery(events, b, 0), delivery(events, c, 0))
}

test "a mix's period counts toward a newcomer's allowance only once it has begun to play" {
  var studio = Scheduler.new(1)
  _ = studio.add(light(1), 16_000)
  expect first_deliveries_of_runaways(studio) == (9400, 10_401)
  run(edit studio, 0)
  expect first_deliveries_of_runaways(studio) == (8201, 12_600)
}

test "a core that's freed forgets every period, even if it was never idle" {
  var studio = Scheduler.new(1)
  studio.leave(studio.add(light(16_000), 16_000))
  run(edit studio, 16_000)
  expect first_deliveries_of_runaways(studio) == (25_400, 26_000)
}

// A neighbor with a period of 21 keeps the core busy during the tick before 64.
test "a newcomer's allowance counts a gone graph until a whole tick has been idle" {
  var studio = ModeledSession.new(most_cores, 0, :exact)
  for period in [64, each(16, 21)] { studio.add(light(1), period) }
  studio.leave(0)
  studio.advance(64)
  studio.advance(each(0, 1))
  for period in [each(16, 128), 16] { studio.add(light(2), period, :runs_away) }
  studio.advance(200)
  studio.audit()
}

test "a mix has the right allowance if it comes just after a graph with a longer period" {
  var studio = ModeledSession.new(most_cores, 0, :exact)
  heavy = samples.side_by_side([16, 1])
  for graph in [if each(false, true) { heavy } else { light(1) }, light(1), heavy] {
    studio.add(graph, 16)
  }

  studio.add(light(1), each(16, 21))
  studio.advance(63)
  studio.change(0, light(2), 128, :runs_away)
  if each(false, true) { studio.change(1, light(1), 16) }
  studio.change(2, light(2), 16, :runs_away)
  studio.advance(400)
  studio.audit()
}

// Guests with longer periods leave, change in place or move, while the core is idle or busy.
test "every rule holds while graphs with longer periods come and go" (seed: u32) {
  var rng = random.new(seed)
  var studio = ModeledSession.new(2, seed, :spells_of_overruns)
  for _ in 0..2 { studio.add(light(1), 4) }
  for _ in 0..20 {
    studio.add(light(1), 4 * rng.between(1, 10))
    guest = rng.between(max(2, studio.count_mixes() - 3), studio.count_mixes() - 1)
    match rng.below(3) {
      0 => studio.leave(guest)
      1 => studio.change(guest, light(1), 4 * rng.between(1, 10))
      else => studio.change(guest, light(3), 4)
    }

    studio.advance(rng.below(40))
    for old_guest in 2..studio.count_mixes() - 2 { studio.leave(old_guest) }
  }

  studio.audit()
}

// Mixes that overrun share a core's spare time evenly, so one that has stalled catches up.
import mixcores { Scheduler }
import random
import ../src/samples
import ./support/modeled_session { ModeledSession }
import ./support/session { Session }
import ./support/timing { Timing, steady }

data Outcome { delivered: Int = 0, late: List<Int> = [] }

// Plays a thousand periods of two mixes that each declare 400 ticks in 1,000. The closures give the
// time that each of their buffers takes. The test runs with each mix added first.
fn play_pair(a: fn(Int) -> Int, b: fn(Int) -> Int) -> (Outcome, Outcome) {
  var scheduler = Scheduler.new(1), outcomes = List.filled(2, Outcome {})
  for _ in 0..2 { _ = scheduler.add(samples.series([400]), 1000) }
  a_id = each(0, 1)
  scheduler.run_until(
    1_000_000,
    job => if job.mix == a_id { a(job.buffer) } else { b(job.buffer) },
    event => {
      edit outcome = outcomes[event.mix]
      if event.step is :delivered | :delivered_late { outcome.delivered += 1 }
      if event.step is :delivered_late { outcome.late.push(event.buffer) }
    },
  )

  (outcomes[a_id], outcomes[1 - a_id])
}

test "a mix that stalled once catches up beside one that always overruns" {
  (_, b) = play_pair(_ => 600, buffer => if buffer == 5 { 2000 } else { 400 })
  expect b.delivered == 1000 and b.late.all(buffer => buffer < 30)
}

test "long good behavior earns no hoard, and old overruns leave no debt" {
  (a, b) = play_pair(
    buffer => if buffer < 500 { 400 } else { 600 },
    buffer => if buffer < 500 { 600 } else if buffer == 505 { 2000 } else { 400 },
  )

  expect a.delivered >= 505 and a.late.all(buffer => buffer >= 505)
  expect b.delivered == 1000 and b.late.all(buffer => 505 <= buffer < 530)
}

test "a brief overrun beside a runaway is absorbed, whenever it comes" {
  slow_buffer = each(1..12)  // In buffer 0, nothing yet shows which mix is the runaway.
  (_, b) = play_pair(_ => 5000, buffer => if buffer == slow_buffer { 500 } else { 400 })
  expect b == Outcome { delivered: 1000 }
}

test "a brief overrun is absorbed, even if the mix has just had the spare time to itself" {
  change = each(500..505)
  (_, b) = play_pair(
    buffer => if buffer < change { 400 } else { 5000 },
    buffer => if buffer < change { 600 } else if buffer == change + 1 { 500 } else { 400 },
  )

  expect b == Outcome { delivered: 1000 }
}

// Mix 0 stalls once. Its neighbors take all the time that's spare, and always have newer buffers.
test "a mix that stalled catches up, though its neighbors keep changing or being replaced" {
  var scheduler = Scheduler.new(1), missed = List<Int>()
  graph = samples.series([400])
  _ = scheduler.add(graph, 1000)
  var neighbor = scheduler.add(graph, 1000)
  is_replaced = each(false, true)
  for period in 1..=200 {
    if not is_replaced {
      _ = scheduler.change(neighbor, graph, 1000)
    } else {
      if scheduler.status(neighbor) is :gone { neighbor = scheduler.add(graph, 1000) }
      scheduler.leave(neighbor)
    }

    scheduler.run_until(
      1000 * period,
      job => if job.mix > 0 { 600 } else if job.buffer == 5 { 4000 } else { 400 },
      _ => {},
    )
    missed.push(scheduler.stats(0).missed)
  }

  expect missed[99] > 0 and missed[199] == missed[99]
}

// A few mixes with short periods join one core, and their shares add up to less than 1.
fn roomy_core(edit rng: random.Rng) -> Session {
  stride = rng.between(1, 200)
  var session = Session.new(1, Timing { seed: 0, behavior: :exact, odds: steady }, stride)
  (count, has_one_period) = (rng.between(2, 4), rng.chance(0.5))
  for _ in 0..count {
    graph = samples.random_graph(edit rng, 2, 2)
    session.offer(graph, count * if has_one_period { 5 } else { graph.work + rng.between(1, 3) })
    if rng.chance(0.5) { session.advance(rng.below(10)) }
  }

  expect session.stints.size == count
  session
}

// Each mix keeps to its costs, finishes early or overruns by the same amount for a long while.
fn any_excesses(edit rng: random.Rng, count: Int) -> List<Int> {
  List.filled_by(count, _ => if rng.chance(0.3) { 0 } else { rng.between(-2, 1 << rng.below(6)) })
}

test "spare time is shared evenly, however mixes change their habits" (seed: u32) {
  var rng = random.new(seed)
  var session = roomy_core(edit rng)
  for _ in 0..5 {
    if rng.chance(0.2) { session.offer(samples.series([1]), rng.between(10, 40)) }
    excesses = any_excesses(edit rng, session.stints.size)
    session.play_for(rng.below(400), job => max(job.declared_cost + excesses[job.mix], 0))
  }

  session.audit()
}

test "a mix that stalls and then keeps to its costs catches up, whatever the others do" (
  seed: u32,
) {
  var rng = random.new(seed)
  var session = roomy_core(edit rng)
  (mine, stall) = (rng.below(session.stints.size), rng.between(3, 30))

  // Small excesses often take just the time that's spare, so that those mixes never fall behind.
  excesses = session.stints.map(_ => if rng.chance(0.1) { 1000 } else { rng.below(8) })
  missed = List.filled_by(2, half => {
    session.scheduler.run_until(
      (half + 1) * 3000,
      job => {
        if job.effect > 0 { return job.declared_cost }
        if job.mix != mine { return job.declared_cost + excesses[job.mix] }
        if job.buffer == 20 { stall } else { job.declared_cost }
      },
      _ => {},
    )
    session.scheduler.stats(mine).missed
  })

  expect missed[1] == missed[0]
}

// With one period, a lead of two allowances is just the bound, and the mixes are nearly always
// late.
test "spare time stays even on a core whose mixes keep changing" (seed: u32) {
  var rng = random.new(seed)
  var studio = ModeledSession.new(1, seed, :all_overrun)
  (count, graph) = (rng.between(2, 3), samples.series([1, 1]))
  period = 2 * count + 1
  for _ in 0..count { studio.add(graph, period) }
  for _ in 0..40 {
    studio.advance(rng.below(4 * period))
    studio.change(rng.below(count - 1), graph, period)
  }

  studio.audit()
}

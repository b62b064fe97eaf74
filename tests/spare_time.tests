// How mixes that overrun share a core's spare time.
import mixcores { Scheduler }
import ../src/samples

data Outcome { delivered: Int = 0, late: List<Int> = [] }

// Plays a thousand periods of two mixes that each declare 400 ticks in 1,000. The closures give the
// time that each of their buffers takes. The test runs with each mix added first.
fn play_pair(a: fn(Int) -> Int, b: fn(Int) -> Int) -> (Outcome, Outcome) {
  var scheduler = Scheduler.new(1), outcomes = List.filled(2, Outcome {})
  for _ in 0..2 { _ = scheduler.add(samples.series([400]), 1000) }
  a_id = each(0, 1)
  scheduler.run_until(
    1_000_000,
    job => if job.mix == a_id { a(job.buffer) } else { b(job.buffer) },
    event => {
      edit outcome = outcomes[event.mix]
      if event.step is :delivered | :delivered_late { outcome.delivered += 1 }
      if event.step is :delivered_late { outcome.late.push(event.buffer) }
    },
  )

  (outcomes[a_id], outcomes[1 - a_id])
}

test "a mix that stalled once catches up beside one that always overruns" {
  (_, b) = play_pair(_ => 600, buffer => if buffer == 5 { 2000 } else { 400 })
  expect b.delivered == 1000 and b.late.all(buffer => buffer < 30)
}

test "long good behavior earns no hoard, and old overruns leave no debt" {
  (a, b) = play_pair(
    buffer => if buffer < 500 { 400 } else { 600 },
    buffer => if buffer < 500 { 600 } else if buffer == 505 { 2000 } else { 400 },
  )

  expect a.delivered >= 505 and a.late.all(buffer => buffer >= 505)
  expect b.delivered == 1000 and b.late.all(buffer => 505 <= buffer < 530)
}

test "a brief overrun beside a runaway is absorbed, whenever it comes" {
  slow_buffer = each(1..12)  // In buffer 0, nothing yet shows which mix is the runaway.
  (_, b) = play_pair(_ => 5000, buffer => if buffer == slow_buffer { 500 } else { 400 })
  expect b == Outcome { delivered: 1000 }
}

test "a brief overrun is absorbed, even if the mix has just had the spare time to itself" {
  change = each(500..505)
  (_, b) = play_pair(
    buffer => if buffer < change { 400 } else { 5000 },
    buffer => if buffer < change { 600 } else if buffer == change + 1 { 500 } else { 400 },
  )

  expect b == Outcome { delivered: 1000 }
}

// Mix 0 stalls once. Its neighbors take all the time that's spare, and always have newer buffers.
test "a mix that stalled catches up, though its neighbors keep changing or being replaced" {
  var scheduler = Scheduler.new(1), missed = List<Int>()
  graph = samples.series([400])
  _ = scheduler.add(graph, 1000)
  var neighbor = scheduler.add(graph, 1000)
  is_replaced = each(false, true)
  for period in 1..=200 {
    if not is_replaced {
      _ = scheduler.change(neighbor, graph, 1000)
    } else {
      if scheduler.status(neighbor) is :gone { neighbor = scheduler.add(graph, 1000) }
      scheduler.leave(neighbor)
    }

    scheduler.run_until(
      1000 * period,
      job => if job.mix > 0 { 600 } else if job.buffer == 5 { 4000 } else { 400 },
      _ => {},
    )
    missed.push(scheduler.stats(0).missed)
  }

  expect missed[99] > 0 and missed[199] == missed[99]
}

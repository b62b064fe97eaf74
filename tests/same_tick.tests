// Handovers that come on one tick. Unless a test says otherwise, periods are 1,000 and effects take
// their declared costs.
import mixcores { Event, MixId, Scheduler }
import ./handovers { heavy, light, play, session }

pub fn delivery(events: [Event], mix: MixId, buffer: Int) -> Int? {
  events
    .first_where(
      event => event.mix == mix
        and event.buffer == buffer
        and event.step is :delivered | :delivered_late
    )
    .map(event => Int(event.time))
}

const a = 0
const d = 3

// What A does, and when. Its change is to the graph and period that it has.
type Call = nothing | change(Int) | leave(Int)

data Outcome { delivered_at: Int?, missed: Int }

// At 3,000, B comes to the core that A, C and D share, and C quits it with its allowance spent. D
// takes all the spare time that it can, and B needs a little for buffer 3.
fn cross_over(b: MixId, c: MixId, call: Call) -> Outcome {
  var graphs = [light(100), light(100), light(100), light(400)]
  graphs[b] = heavy(2)
  var studio = session(3, graphs), events = List<Event>()
  studio.leave(c)
  for end in [1500, 2500, 10_000] {
    events += play(edit studio, end, job => {
      if job.mix == d { return 5000 }
      if job.mix == c { return 1300 }
      if job.mix == b and job.buffer == 3 { 400 } else { job.declared_cost }
    })

    if end == 2500 { _ = studio.change(b, light(300), 1000) }
    if call == :change(end) { _ = studio.change(a, light(100), 1000) }
    if call == :leave(end) { studio.leave(a) }
  }

  Outcome { delivered_at: delivery(events, b, 3), missed: studio.stats(b).missed }
}

test "a mix that quits doesn't limit one with a lower id that comes, though a neighbor changes" {
  expect cross_over(b: 1, c: 2, call: each(Call.nothing, :change(1500), :change(2500)))
    == Outcome { delivered_at: 3900, missed: 0 }
}

test "a mix that quits doesn't limit one with a lower id that comes, though a neighbor leaves" {
  expect cross_over(b: 1, c: 2, call: :leave(2500)) == Outcome { delivered_at: 3800, missed: 0 }
}

test "a mix that quits limits one with a higher id that comes" {
  expect cross_over(b: 2, c: 1, call: each(Call.nothing, :change(2500)))
    == Outcome { delivered_at: 4200, missed: 4 }
}

test "a mix that quits limits one that's added in the same round" {
  var studio = session(1, [light(100), light(400)]), events = List<Event>()
  studio.leave(a)
  (b, c, a_takes) = (1, 2, each(100, 1200))
  for end in [2000, 20_000] {
    events += play(edit studio, end, job => {
      if job.mix == a { return a_takes }
      if job.mix == b { 5000 } else if job.buffer == 0 { 500 } else { 400 }
    })

    if end == 2000 { expect studio.add(light(400), 1000) == c }
  }

  expect (delivery(events, c, 0), studio.stats(c).missed)
    == if a_takes == 100 { (2900, 0) } else { (3500, 5) }
}

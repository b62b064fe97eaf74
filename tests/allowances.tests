// The allowance that a mix gets when it comes to a shared core, which the mixes that quit before it
// can limit. Unless a test says otherwise, periods are 1,000 and effects take their declared costs.
import mixcores { Event, MixId }
import random
import ../src/samples
import ./support/audit { Stint }
import ./support/cases { a, d, delivery, heavy, light, play, studio_with }
import ./support/modeled_session { ModeledSession, most_cores }

test "a mix that quits limits one that's added in the same round" {
  var studio = studio_with(1, [light(100), light(400)]), events = List<Event>()
  studio.leave(a)
  (b, c, a_takes) = (1, 2, each(100, 1200))
  for end in [2000, 20_000] {
    events += play(edit studio, end, job => {
      if job.mix == a { return a_takes }
      if job.mix == b { 5000 } else if job.buffer == 0 { 500 } else { 400 }
    })

    if end == 2000 { expect studio.add(light(400), 1000) == c }
  }

  expect (delivery(events, c, 0), studio.stats(c).missed)
    == if a_takes == 100 { (2900, 0) } else { (3500, 5) }
}

// What A does, and when. Its change is to the graph and period that it has.
type Call = nothing | change(Int) | leave(Int)

data Outcome { delivered_at: Int?, missed: Int }

// At 3,000, B comes to the core that A, C and D share, and C quits it with its allowance spent. D
// takes all the spare time that it can, and B needs a little for buffer 3.
fn cross_over(b: MixId, c: MixId, call: Call) -> Outcome {
  var graphs = [light(100), light(100), light(100), light(400)]
  graphs[b] = heavy(2)
  var studio = studio_with(3, graphs), events = List<Event>()
  studio.leave(c)
  for end in [1500, 2500, 10_000] {
    events += play(edit studio, end, job => {
      if job.mix == d { return 5000 }
      if job.mix == c { return 1300 }
      if job.mix == b and job.buffer == 3 { 400 } else { job.declared_cost }
    })

    if end == 2500 { _ = studio.change(b, light(300), 1000) }
    if call == :change(end) { _ = studio.change(a, light(100), 1000) }
    if call == :leave(end) { studio.leave(a) }
  }

  Outcome { delivered_at: delivery(events, b, 3), missed: studio.stats(b).missed }
}

test "a mix that quits doesn't limit one with a lower id that comes, though a neighbor changes" {
  expect cross_over(b: 1, c: 2, call: each(Call.nothing, :change(1500), :change(2500)))
    == Outcome { delivered_at: 3900, missed: 0 }
}

test "a mix that quits doesn't limit one with a lower id that comes, though a neighbor leaves" {
  expect cross_over(b: 1, c: 2, call: :leave(2500)) == Outcome { delivered_at: 3800, missed: 0 }
}

test "a mix that quits limits one with a higher id that comes" {
  expect cross_over(b: 2, c: 1, call: each(Call.nothing, :change(2500)))
    == Outcome { delivered_at: 4200, missed: 4 }
}

// Most mixes have a handover at 64, and most that come then or soon after run away, so that their
// pauses show just what allowances they had.
fn play_one_crowded_tick(seed: u32) {
  var rng = random.new(seed), studio = ModeledSession.new(most_cores, seed, :exact)
  for _ in 0..rng.between(2, 6) {
    period = 16 << rng.below(3)
    (stalls, is_heavy) = (rng.chance(0.3), rng.chance(0.4))
    if is_heavy {
      studio.add(samples.side_by_side([period, 1]), period)
    } else if stalls {
      studio.add(light(3), period, :stalls)
    } else {
      studio.add(light(1), period)
    }
  }

  studio.advance(63)
  for mix in 0..studio.count_mixes() {
    Stint { graph, period, .. } = copy studio.session.stints[mix]
    match rng.below(6) {
      0 | 1 => studio.leave(mix)
      2 | 3 => studio.change(mix, light(2), 16 << rng.below(4), :runs_away)
      4 => studio.change(mix, graph, period)
      else => {}
    }
  }

  studio.advance(1 + max(rng.between(-4, 16), 0))
  for _ in 0..rng.below(3) { studio.add(light(2), 16 << rng.below(4), :runs_away) }
  studio.advance(200)
  studio.audit()
}

test "each mix has the right allowance after the handovers on one tick" (seed: u32) {
  for offset in 0..30 { play_one_crowded_tick(seed *% 30 +% u32(offset)) }
}

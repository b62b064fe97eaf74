// Random sessions, in which mixes keep asking to join until the cores are crowded.
import mixcores { Event, Job, Scheduler }
import random
import ../src/samples
import ./audit { JobKey, Promise }

type Behavior = exact | sometimes_early | odd_mixes_overrun

// A job's duration depends only on the seed and the job, and not on when it's asked for.
fn duration(job: Job, seed: u32, behavior: Behavior) -> Int {
  var rng = random.stream(seed, (job.mix * 1000 + job.buffer) * 1000 + job.effect)
  if behavior is :exact or rng.chance(0.7) { return job.declared_cost }
  may_overrun = behavior is :odd_mixes_overrun and job.mix % 2 == 1
  rng.between(0, job.declared_cost * if may_overrun { 8 } else { 1 })
}

type Session {
  seed: u32,
  behavior: Behavior,
  stride: Int,  // The most ticks to simulate in one call.
  scheduler: Scheduler,
  promises: List<Promise> = [],
  durations: Map<JobKey, Int> = Map(),
  events: List<Event> = [],
}

fn Session.offer_mix(edit self, edit rng: random.Rng) {
  graph = samples.random_graph(edit rng, 7, 4)
  period = if rng.chance(0.3) {
    rng.between(graph.chain, graph.work)
  } else {
    graph.work * rng.between(2, 4) + rng.below(2)
  }

  mix = @scheduler.add(graph, period) catch :capacity(_) { return }
  @promises.push(Promise {
    graph,
    period,
    added_at: @scheduler.now,
    placement: @scheduler.placements()[mix],
  })
}

fn Session.run_until(edit self, end: Int) {
  loop {
    @scheduler.run_until(
      min(end, @scheduler.now + @stride),
      job => {
        key = JobKey { mix: job.mix, buffer: job.buffer, effect: job.effect }
        expect not @durations.has(key)
        expect job.declared_cost == @promises[job.mix].graph.effects[job.effect].cost
        @durations[key] = duration(job, @seed, @behavior)
        @durations[key]
      },
      event => @events.push(event),
    )
    if @scheduler.now == end { return }
  }
}

fn random_session(seed: u32, behavior: Behavior, stride: Int = 1000) -> Session {
  var rng = random.new(seed)
  var session = Session { seed, behavior, stride, scheduler: Scheduler.new(rng.between(1, 9)) }
  for _ in 0..14 {
    session.offer_mix(edit rng)
    if rng.chance(0.5) { session.run_until(session.scheduler.now + rng.below(15)) }
  }

  session.run_until(session.scheduler.now + 100)
  session
}

test "every rule holds throughout a crowded session" (seed: u32, behavior: Behavior) {
  session = random_session(seed, behavior)
  true_stats =
    audit.audit(session.promises, session.durations, session.events, session.scheduler.now)
  for mix, stats in true_stats { expect session.scheduler.stats(mix) == stats }
}

test "going a tick at a time gives the same events" (seed: u32, behavior: Behavior) {
  in_leaps = random_session(seed, behavior).events
  in_ticks = random_session(seed, behavior, stride: 1).events
  expect in_leaps.sorted_by(event => event.mix) == in_ticks.sorted_by(event => event.mix)
}

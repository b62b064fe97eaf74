// Random sessions, in which mixes keep asking to join until the cores are crowded.
import mixcores { Event, Graph, Job, Scheduler }
import random
import ../src/samples
import ./support/audit { Stint }
import ./support/timing { Behavior, TameBehavior, Timing, steady }

type Session {
  timing: Timing,
  stride: Int,  // The most ticks to simulate in one call.
  scheduler: Scheduler,
  stints: List<Stint> = [],
  durations: List<(Job, Int)> = [],
  events: List<Event> = [],
}

fn Session.new(cores: Size, seed: u32, behavior: Behavior, stride: Int) -> Session {
  timing = Timing { seed, behavior, odds: steady }
  Session { timing, stride, scheduler: Scheduler.new(cores) }
}

fn Session.offer_mix(edit self, edit rng: random.Rng) {
  graph = samples.random_graph(edit rng, 7, 4)
  period = if rng.chance(0.3) {
    rng.between(graph.chain, graph.work)
  } else {
    graph.work * rng.between(2, 4) + rng.below(2)
  }

  @offer(graph, period)
}

fn Session.offer(edit self, graph: Graph, period: Int) {
  mix = @scheduler.add(graph, period) catch :capacity(_) { return }
  @stints.push(Stint {
    mix,
    first_buffer: 0,
    graph,
    period,
    began_at: @scheduler.now,
    placement: @scheduler.placements()[mix],
  })
}

fn Session.run_until(edit self, end: Int) {
  timing = @timing
  @play_until(end, job => timing.duration(job))
}

fn Session.play_until(edit self, end: Int, play: fn(Job) -> Int) {
  loop {
    (from, to) = (@scheduler.now, min(end, @scheduler.now + @stride))
    earlier_events = @events.size
    @scheduler.run_until(
      to,
      job => {
        duration = play(job)
        @durations.push((job, duration))
        duration
      },
      event => @events.push(event),
    )

    // No event is left over from time that was skipped, or comes early.
    expect @events[earlier_events..].all(event => from <= event.time <= to)
    if @scheduler.now == end { return }
  }
}

fn Session.audit(self) {
  true_stats = audit.audit(@stints, @durations, @events, @scheduler.now)
  for mix, stats in true_stats {
    expect @scheduler.stats(mix) == stats
    expect @events.filter(event => event.mix == mix).map(event => event.time).is_sorted()
  }
}

fn random_session(seed: u32, behavior: Behavior, stride: Int = 1000) -> Session {
  var rng = random.new(seed)
  var session = Session.new(rng.between(1, 9), seed, behavior, stride)
  for _ in 0..14 {
    session.offer_mix(edit rng)
    if rng.chance(0.5) { session.run_until(session.scheduler.now + rng.below(15)) }
  }

  session.run_until(session.scheduler.now + 100)
  session
}

test "every rule holds throughout a crowded session" (seed: u32, behavior: TameBehavior) {
  random_session(seed, behavior).audit()
}

fn compare_strides(seed: u32, behavior: Behavior) {
  in_leaps = random_session(seed, behavior).events
  in_ticks = random_session(seed, behavior, stride: 1).events
  expect in_leaps.sorted_by(event => event.mix) == in_ticks.sorted_by(event => event.mix)
}

test "going a tick at a time gives the same events" (seed: u32, behavior: TameBehavior) {
  compare_strides(seed, behavior)
}

test "a mix that joins an idle core gets the same spare time, however far its clock lags" {
  compare_strides(4_063_232, :odd_mixes_overrun)
}

// Plays a graph with the shortest period that Graham's bound allows on this many cores.
fn tight_session(graph: Graph, cores: Size, seed: u32, behavior: Behavior) -> Session {
  period = graph.chain + (graph.work - graph.chain) / cores
  var session = Session.new(2 * cores, seed, behavior, stride: period)

  // It's added twice, so that one copy may overrun.
  for _ in 0..2 {
    session.offer(graph, period)
    session.run_until(session.scheduler.now + period * 3 / 2)
  }

  expect session.stints.size == 2
  session
}

test "every rule holds for a large mix with no time to spare" (seed: u32, behavior: TameBehavior) {
  var rng = random.new(seed)
  graph = if rng.chance(0.5) {
    samples.console(edit rng, rng.between(1, 60), 9)
  } else {
    samples.random_graph(edit rng, 200, 9)
  }

  tight_session(graph, rng.between(1, 1 << rng.between(2, 5)), seed, behavior).audit()
}

test "every rule holds for wide buses and full batches, on few cores or many" {
  cores = each(1, 2, 3, 4, 5, 6, 7, 8, 9, 16, 33)
  var rng = random.new(cores)
  behavior = each(Behavior.exact, :sometimes_early, :odd_mixes_overrun)
  session = tight_session(samples.console(edit rng, 140, 6), cores, 1, behavior)
  session.audit()
}

// The long effect is started last, once the short ones have kept every core busy.
test "the worst order of effects takes the whole period, and no more" {
  cores = each(2, 3, 4, 5, 8, 9, 40)
  graph = samples.side_by_side(List.filled(40 * cores + each(0, cores - 1), 1) + [7])
  session = tight_session(graph, cores, 1, :exact)
  session.audit()
  expect session.scheduler.free_cores() == 0
  expect session.scheduler.stats(0).slowest == session.stints[0].period
}

test "every rule holds on a shared core that's exactly full" (seed: u32, behavior: TameBehavior) {
  var rng = random.new(seed), twelfths = 12
  var session = Session.new(1, seed, behavior, stride: rng.between(1, 9))
  while twelfths > 0 {
    share = rng.between(1, min(twelfths, 4))
    effects = rng.between(1, 5)
    session.offer(samples.series(List.filled(effects, share)), 12 * effects)
    session.run_until(session.scheduler.now + rng.below(30))
    twelfths -= share
  }

  expect session.scheduler.add(samples.series([1]), 1_000_000) fails :capacity(_)
  session.run_until(session.scheduler.now + 300)
  session.audit()
}

// A few mixes with short periods join one core, and their shares add up to less than 1.
fn roomy_core(edit rng: random.Rng) -> Session {
  stride = rng.between(1, 200)
  var session = Session.new(1, 0, :exact, stride)
  (count, has_one_period) = (rng.between(2, 4), rng.chance(0.5))
  for _ in 0..count {
    graph = samples.random_graph(edit rng, 2, 2)
    session.offer(graph, count * if has_one_period { 5 } else { graph.work + rng.between(1, 3) })
    if rng.chance(0.5) { session.run_until(session.scheduler.now + rng.below(10)) }
  }

  expect session.stints.size == count
  session
}

// Each mix keeps to its costs, finishes early or overruns by the same amount for a long while.
fn any_excesses(edit rng: random.Rng, count: Int) -> List<Int> {
  List.filled_by(count, _ => if rng.chance(0.3) { 0 } else { rng.between(-2, 1 << rng.below(6)) })
}

test "spare time is shared evenly, however mixes change their habits" (seed: u32) {
  var rng = random.new(seed)
  var session = roomy_core(edit rng)
  for _ in 0..5 {
    if rng.chance(0.2) { session.offer(samples.series([1]), rng.between(10, 40)) }
    excesses = any_excesses(edit rng, session.stints.size)
    session.play_until(
      session.scheduler.now + rng.below(400),
      job => max(job.declared_cost + excesses[job.mix], 0),
    )
  }

  session.audit()
}

test "a mix that stalls and then keeps to its costs catches up, whatever the others do" (
  seed: u32,
) {
  var rng = random.new(seed)
  var session = roomy_core(edit rng)
  (mine, stall) = (rng.below(session.stints.size), rng.between(3, 30))

  // Small excesses often take just the time that's spare, so that those mixes never fall behind.
  excesses = session.stints.map(_ => if rng.chance(0.1) { 1000 } else { rng.below(8) })
  missed = List.filled_by(2, half => {
    session.scheduler.run_until(
      (half + 1) * 3000,
      job => {
        if job.effect > 0 { return job.declared_cost }
        if job.mix != mine { return job.declared_cost + excesses[job.mix] }
        if job.buffer == 20 { stall } else { job.declared_cost }
      },
      _ => {},
    )
    session.scheduler.stats(mine).missed
  })

  expect missed[1] == missed[0]
}

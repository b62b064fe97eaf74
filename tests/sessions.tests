// Random sessions, in which mixes keep asking to join until the cores are crowded.
import mixcores { Graph }
import random
import ../src/samples
import ./support/session { Session }
import ./support/timing { Behavior, TameBehavior, Timing, steady }

fn offer_any_mix(edit session: Session, edit rng: random.Rng) {
  graph = samples.random_graph(edit rng, 7, 4)
  period = if rng.chance(0.3) {
    rng.between(graph.chain, graph.work)
  } else {
    graph.work * rng.between(2, 4) + rng.below(2)
  }

  session.offer(graph, period)
}

fn random_session(seed: u32, behavior: Behavior, stride: Int = 1000) -> Session {
  var rng = random.new(seed)
  timing = Timing { seed, behavior, odds: steady }
  var session = Session.new(rng.between(1, 9), timing, stride)
  for _ in 0..14 {
    offer_any_mix(edit session, edit rng)
    if rng.chance(0.5) { session.advance(rng.below(15)) }
  }

  session.advance(100)
  session
}

test "every rule holds throughout a crowded session" (seed: u32, behavior: TameBehavior) {
  random_session(seed, behavior).audit()
}

fn compare_strides(seed: u32, behavior: Behavior) {
  in_leaps = random_session(seed, behavior).events
  in_ticks = random_session(seed, behavior, stride: 1).events
  expect in_leaps.sorted_by(event => event.mix) == in_ticks.sorted_by(event => event.mix)
}

test "going a tick at a time gives the same events" (seed: u32, behavior: TameBehavior) {
  compare_strides(seed, behavior)
}

test "a mix that joins an idle core gets the same spare time, however far its clock lags" {
  compare_strides(4_063_232, :odd_mixes_overrun)
}

// Plays a graph with the shortest period that Graham's bound allows on this many cores.
fn tight_session(graph: Graph, cores: Size, seed: u32, behavior: Behavior) -> Session {
  period = graph.chain + (graph.work - graph.chain) / cores
  timing = Timing { seed, behavior, odds: steady }
  var session = Session.new(2 * cores, timing, stride: period)

  // It's added twice, so that one copy may overrun.
  for _ in 0..2 {
    session.offer(graph, period)
    session.advance(period * 3 / 2)
  }

  expect session.stints.size == 2
  session
}

test "every rule holds for a large mix with no time to spare" (seed: u32, behavior: TameBehavior) {
  var rng = random.new(seed)
  graph = if rng.chance(0.5) {
    samples.console(edit rng, rng.between(1, 60), 9)
  } else {
    samples.random_graph(edit rng, 200, 9)
  }

  tight_session(graph, rng.between(1, 1 << rng.between(2, 5)), seed, behavior).audit()
}

test "every rule holds for wide buses and full batches, on few cores or many" {
  cores = each(1, 2, 3, 4, 5, 6, 7, 8, 9, 16, 33)
  var rng = random.new(cores)
  behavior = each(Behavior.exact, :sometimes_early, :odd_mixes_overrun)
  session = tight_session(samples.console(edit rng, 140, 6), cores, 1, behavior)
  session.audit()
}

// The long effect is started last, once the short ones have kept every core busy.
test "the worst order of effects takes the whole period, and no more" {
  cores = each(2, 3, 4, 5, 8, 9, 40)
  graph = samples.side_by_side(List.filled(40 * cores + each(0, cores - 1), 1) + [7])
  session = tight_session(graph, cores, 1, :exact)
  session.audit()
  expect session.scheduler.free_cores() == 0
  expect session.scheduler.stats(0).slowest == session.stints[0].period
}

test "every rule holds on a shared core that's exactly full" (seed: u32, behavior: TameBehavior) {
  var rng = random.new(seed), twelfths = 12
  timing = Timing { seed, behavior, odds: steady }
  var session = Session.new(1, timing, stride: rng.between(1, 9))
  while twelfths > 0 {
    share = rng.between(1, min(twelfths, 4))
    effects = rng.between(1, 5)
    session.offer(samples.series(List.filled(effects, share)), 12 * effects)
    session.advance(rng.below(30))
    twelfths -= share
  }

  expect session.scheduler.add(samples.series([1]), 1_000_000) fails :capacity(_)
  session.advance(300)
  session.audit()
}

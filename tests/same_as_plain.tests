// Plays sessions on the package and on the plain scheduler, and compares all that a caller sees.
// The plain one takes the placements as given, so the deadlines are checked too.
import mixcores { Event, Graph, Job, MixId, Scheduler }
import random
import ../src/samples
import ../src/ticks { max_ticks }
import ./support/plain { PlainScheduler }

type Call = played(Job) | observed(Event)

// Two closures can't edit one list, so they reach it through a port.
port Calls {
  note(call: Call)
}

type CallLog { calls: List<Call> = [] }

CallLog is Calls {
  fn note(edit self, call: Call) { @calls.push(call) }
}

type Behavior = exact | early | overruns | stalls

type Player { rng: random.Rng, behavior: Behavior, overrunners: Set<MixId> = Set() }

fn Player.play(edit self, job: Job) -> Int {
  Calls.note(:played(job))
  cost = job.declared_cost
  duration = match @behavior {
    :exact => cost
    :overruns if @rng.chance(0.1) => @rng.between(cost, min(8 * cost, max_ticks))
    :stalls if @rng.chance(0.02) => (1 << @rng.between(0, 60)) - @rng.below(2)
    else => @rng.between(0, cost)
  }

  if duration > cost { @overrunners.add(job.mix) }
  duration
}

fn observe(event: Event) { Calls.note(:observed(event)) }

type Pair { fast: Scheduler, plain: PlainScheduler, player: Player }

fn Pair.new(cores: Size, seed: u32, behavior: Behavior) -> Pair {
  player = Player { rng: random.stream(seed, 1), behavior }
  Pair { fast: Scheduler.new(cores), plain: PlainScheduler {}, player }
}

fn Pair.offer(edit self, graph: Graph, period: Int) {
  id = @fast.add(graph, period) catch :capacity(_) { return }
  @plain.add(id, graph, period, @fast.placements()[id])
}

fn Pair.advance(edit self, ticks: Int) {
  end = min(@fast.now + ticks, max_ticks)
  var seen = CallLog {}, expected = CallLog {}, twin = copy @player
  with Calls = edit seen { @fast.run_until(end, job => @player.play(job), observe) }
  with Calls = edit expected { @plain.run_until(end, job => twin.play(job), observe) }
  expect seen == expected
  for mix, stats in @plain.stats() {
    expect @fast.stats(mix) == stats
    expect stats.missed == 0 or @player.overrunners.has(mix)
  }
}

// Small costs make ties common, and large ones reach the last tick.
fn any_max_cost(edit rng: random.Rng) -> Int {
  if rng.chance(0.5) { rng.between(1, 6) } else { 1 << rng.between(3, 52) }
}

test "a recording session" {
  var rng = random.new(1), pair = Pair.new(16, 1, :overruns)
  periods = [1_333_333, 1_451_247, 2_666_666, 2_902_494]
  for number in 0..12 {
    channels = if number % 4 == 0 { rng.between(32, 64) } else { rng.between(1, 8) }
    pair.offer(samples.console(edit rng, channels, 60_000), periods[rng.below(4)])
    pair.advance(rng.between(100_000, 3_000_000))
  }
}

test "a heavy mix of any shape, on few cores or many" (seed: u32, behavior: Behavior) {
  var rng = random.new(seed), pair = Pair.new(1000, seed, behavior)
  max_cost = any_max_cost(edit rng)
  graph = if rng.chance(0.5) {
    samples.console(edit rng, rng.between(1, 30), max_cost)
  } else {
    samples.random_graph(edit rng, 90, max_cost)
  }

  period = graph.chain + (graph.work - graph.chain) / rng.between(2, 1 << rng.between(2, 5))
  pair.advance(rng.below(period))
  pair.offer(graph, period)
  for _ in 0..8 { pair.advance(rng.between(0, 2 * period) >> rng.below(5)) }
}

test "light mixes that join a core, few or many" (seed: u32, behavior: Behavior) {
  var rng = random.new(seed), pair = Pair.new(rng.between(1, 2), seed, behavior)
  max_cost = any_max_cost(edit rng)
  count = rng.between(1, 12)
  common_period = 4 * max_cost * count
  for _ in 0..count {
    graph = samples.random_graph(edit rng, 7, max_cost)
    own_period = rng.between(graph.work, 2 * count * graph.work)
    pair.offer(graph, if rng.chance(0.3) { max(common_period, graph.work) } else { own_period })
    if rng.chance(0.5) { pair.advance(rng.below(own_period)) }
  }

  for _ in 0..8 { pair.advance(rng.between(0, common_period) >> rng.below(4)) }
}

test "more effects wait than one batch holds, on each number of cores, up to the last tick" {
  cores = each(2..=10)
  var rng = random.new(cores), pair = Pair.new(cores, 1, each(Behavior.all))
  graph = samples.console(edit rng, 80, 6)
  period = graph.chain + (graph.work - graph.chain) / cores
  pair.advance(max_ticks - period * 3 / 2)
  pair.offer(graph, period)
  expect pair.fast.free_cores() == 0
  pair.advance(max_ticks)
}

test "a join and a split that one effect releases start in order of id" {
  var graph = samples.side_by_side([1, 2]), pair = Pair.new(4, 1, :exact)
  graph.add("split", 3, [1])
  graph.add("join", 3, [0, 1])
  graph.add("split", 3, [1])
  pair.offer(graph, each(graph.chain, graph.work))
  expect pair.fast.placements().size == 1
  pair.advance(30)
}

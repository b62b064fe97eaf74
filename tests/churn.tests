// Random sessions in which mixes keep joining, changing and leaving, and cores come and go. Each
// answer is compared with a plain plan's, whose handovers are worked out from the deliveries, and
// every event is audited and compared with the plain scheduler's.
import mixcores { Event, Graph, Job, MixId, Placement, Scheduler, Stats }
import random
import ../src/samples
import ./support/audit { Stint }
import ./support/cases { light }
import ./support/plain { PlainScheduler, Spot }
import ./support/plain_plan { Member, PlainPlan }
import ./support/timing { Behavior, Fault, FaultyMix, Timing, erratic }

const most_cores = 9

type Session {
  timing: Timing,
  scheduler: Scheduler,
  plan: PlainPlan,
  plain: PlainScheduler = PlainScheduler {},
  stints: List<Stint> = [],
  durations: List<(Job, Int)> = [],
  events: List<Event> = [],
}

fn Session.new(cores: Size, seed: u32, behavior: Behavior) -> Session {
  timing = Timing { seed, behavior, odds: erratic }
  Session { timing, scheduler: Scheduler.new(cores), plan: PlainPlan.new(cores) }
}

fn Session.add(edit self, graph: Graph, period: Int, fault: Fault? = none) {
  mix = @plan.members.size
  placement = @plan.place(mix, graph, period) catch expected {
    expect @scheduler.add(graph, period) fails refusal and refusal == expected
    return
  }

  expect @scheduler.add(graph, period) == mix
  @give_fault(mix, 0, fault)
  spot = Spot { graph, period, placement }
  @plan.members.push(Member { status: :playing, here: spot })
  @plain.add(mix, graph, period, placement)
  @begin(mix, spot, first_buffer: 0, now: @scheduler.now)
}

fn Session.change(edit self, mix: MixId, graph: Graph, period: Int, fault: Fault? = none) {
  placement = @plan.place(mix, graph, period) catch expected {
    expect @scheduler.change(mix, graph, period) fails refusal and refusal == expected
    return
  }

  @close(mix)
  expect @scheduler.change(mix, graph, period) == @count_arrivals(mix)
  @give_fault(mix, @count_arrivals(mix), fault)
  @plan.members[mix].next = Spot { graph, period, placement }
  @plan.members[mix].status = :changing
  @plain.close(mix, @plan.members[mix].next)
}

fn Session.give_fault(edit self, mix: MixId, first_buffer: Int, given: Fault?) {
  if given is some(fault) { @timing.faulty.push(FaultyMix { mix, first_buffer, fault }) }
}

fn Session.leave(edit self, mix: MixId) {
  @scheduler.leave(mix)
  if @plan.members[mix].status is :gone { return }

  @close(mix)
  @plan.members[mix].status = :leaving
  @plain.close(mix, none)
}

fn Session.set_cores(edit self, count: Size) {
  @plan.set_cores(count) catch expected {
    expect @scheduler.set_cores(count) fails refusal and refusal == expected
    return
  }

  @scheduler.set_cores(count)
  expect @scheduler.cores() == count
}

fn Session.begin(edit self, mix: MixId, spot: Spot, first_buffer: Int, now: Int) {
  Spot { graph, period, placement } = spot
  @stints.push(Stint { mix, graph, period, placement, first_buffer, began_at: now })
}

fn Session.close(edit self, mix: MixId) {
  edit stint = @latest_stint(mix)
  stint.closed_at = min(stint.closed_at, @scheduler.now)
  @plan.members[mix].next = none
}

fn Session.latest_stint(self, mix: MixId) -> edit Stint {
  @stints.last_where(stint => stint.mix == mix) else panic("no such mix")
}

// Counts a closed mix's buffers.
fn Session.count_arrivals(self, mix: MixId) -> Int {
  Stint { period, first_buffer, began_at, closed_at, .. } = @latest_stint(mix)
  first_buffer + (closed_at - began_at) / period + 1
}

// The handover is the first end of a period, after the call, by which every buffer is delivered.
fn Session.hand_over_if_due(edit self, mix: MixId, tick: Int) {
  if @plan.members[mix].status is :playing | :gone { return }
  Stint { period, began_at, .. } = @latest_stint(mix)
  if (tick - began_at) % period != 0 { return }
  delivered = @events.count(
    event => event.mix == mix and event.time <= tick and event.step is :delivered | :delivered_late
  )
  if delivered < @count_arrivals(mix) { return }

  @latest_stint(mix).ended_at = tick
  next = @plan.members[mix].next
  if next is some(spot) { @begin(mix, spot, @count_arrivals(mix), tick) }
  @plan.members[mix] = Member { status: if next is none { :gone } else { :playing }, here: next }
}

fn Session.advance(edit self, ticks: Int) {
  (timing, start) = (@timing, @scheduler.now)
  var events = List<Event>()
  @scheduler.run_until(
    start + ticks,
    job => {
      duration = timing.duration(job)
      @durations.push((job, duration))
      duration
    },
    event => events.push(event),
  )

  expect events.all(event => start <= event.time <= start + ticks)
  expect events.all(event => @plan.cores.has(event.core))
  var expected = List<Event>()
  @plain.run_until(start + ticks, job => timing.duration(job), event => expected.push(event))
  expect events.sorted_by(event => event.core) == expected.sorted_by(event => event.core)
  for mix, stats in @plain.stats() { expect @scheduler.stats(mix) == stats }

  @events += events
  for tick in start + 1..=start + ticks {
    for mix in 0..@plan.members.size { @hand_over_if_due(mix, tick) }
  }
}

fn Session.compare_plans(self) {
  expect @scheduler.cores() == @plan.cores.size
  for core in 0..=most_cores { expect @scheduler.has_core(core) == @plan.cores.has(core) }
  expect @scheduler.free_cores() == @plan.free_cores().size
  expect @scheduler.placements()
    == @plan.members.map(member => member.here?.placement else Placement.nowhere)
  for mix, member in @plan.members { expect @scheduler.status(mix) == member.status }
}

fn Session.audit(self) {
  true_stats = audit.audit(@stints, @durations, @events, @scheduler.now)
  for mix, stats in true_stats {
    expect @scheduler.stats(mix) == stats
    expect @events.filter(event => event.mix == mix).map(event => event.time).is_sorted()
  }
}

// Short periods make handovers coincide, and a tight one makes a mix heavy.
fn any_period(edit rng: random.Rng, graph: Graph) -> Int {
  var period = if rng.chance(0.3) {
    rng.between(graph.chain, graph.work)
  } else {
    graph.work * rng.between(2, 5)
  }

  while plain_plan.cycle % period != 0 { period += 1 }
  period
}

fn play_at_random(seed: u32, behavior: Behavior, sets_cores: Bool) {
  var rng = random.new(seed)
  var session = Session.new(rng.between(1, 6), seed, behavior)
  for _ in 0..50 {
    while sets_cores and rng.chance(0.4) {
      // Gaps are left when nearly all the free cores go.
      held = session.scheduler.cores() - session.scheduler.free_cores()
      session.set_cores(if rng.chance(0.3) { held } else { rng.between(0, most_cores) })
      session.compare_plans()
      if rng.chance(0.3) { session.advance(rng.below(16)) }
    }

    graph = samples.random_graph(edit rng, 4, 2)
    period = any_period(edit rng, graph)
    mixes = session.plan.members.size
    if mixes == 0 or rng.chance(0.3) {
      session.add(graph, period)
    } else if rng.chance(0.25) {
      session.leave(rng.below(mixes))
    } else {
      session.change(rng.below(mixes), graph, period)
    }

    session.compare_plans()
    if rng.chance(0.5) { session.advance(rng.below(1 << rng.between(1, 5))) }
    session.compare_plans()
  }

  session.advance(60)
  session.compare_plans()
  session.audit()
}

test "every rule holds while mixes join, change and leave" (seed: u32, behavior: Behavior) {
  play_at_random(seed, behavior, sets_cores: false)
}

test "every rule holds while cores come and go too" (seed: u32, behavior: Behavior) {
  play_at_random(seed, behavior, sets_cores: true)
}

// With one period, a lead of two allowances is just the bound, and the mixes are nearly always
// late.
test "spare time stays even on a core whose mixes keep changing" (seed: u32) {
  var rng = random.new(seed)
  var session = Session.new(1, seed, :all_overrun)
  (count, graph) = (rng.between(2, 3), samples.series([1, 1]))
  period = 2 * count + 1
  for _ in 0..count { session.add(graph, period) }
  for _ in 0..40 {
    session.advance(rng.below(4 * period))
    session.change(rng.below(count - 1), graph, period)
  }

  session.audit()
}

// Every period divides the longer ones, so if calls come on a beat, most handovers share a tick.
pub const beat = 8

// A light mix takes up to half of a core, so a change often has to move.
pub fn on_the_beat(edit rng: random.Rng) -> (Graph, Int) {
  period = beat << max(rng.between(-2, 2), 0)
  if rng.chance(0.25) { return (samples.side_by_side([period - 1, 2]), period) }
  (samples.series(List.filled_by(rng.between(1, 2), _ => rng.between(1, period / 4))), period)
}

test "every rule holds when many handovers come on one tick" (seed: u32, behavior: Behavior) {
  var rng = random.new(seed)
  var session = Session.new(6, seed, behavior)
  for _ in 0..30 {
    for mix in 0..=session.plan.members.size {
      (graph, period) = on_the_beat(edit rng)
      if mix == session.plan.members.size {
        session.add(graph, period)
      } else if rng.chance(0.15) {
        session.leave(mix)
      } else if rng.chance(0.5) {
        session.change(mix, graph, period)
      }
    }

    session.advance(beat * rng.between(1, 2))
    session.compare_plans()
  }

  session.audit()
}

// Guests with longer periods leave, change in place or move, while the core is idle or busy.
test "every rule holds while graphs with longer periods come and go" (seed: u32) {
  var rng = random.new(seed)
  var session = Session.new(2, seed, :spells_of_overruns)
  for _ in 0..2 { session.add(light(1), 4) }
  for _ in 0..20 {
    session.add(light(1), 4 * rng.between(1, 10))
    guest = rng.between(max(2, session.plan.members.size - 3), session.plan.members.size - 1)
    match rng.below(3) {
      0 => session.leave(guest)
      1 => session.change(guest, light(1), 4 * rng.between(1, 10))
      else => session.change(guest, light(3), 4)
    }

    session.advance(rng.below(40))
    for old_guest in 2..session.plan.members.size - 2 { session.leave(old_guest) }
  }

  session.audit()
}

// Most mixes have a handover at 64, and most that come then or soon after run away, so that their
// pauses show just what allowances they had.
fn play_one_crowded_tick(seed: u32) {
  var rng = random.new(seed), session = Session.new(most_cores, seed, :exact)
  for _ in 0..rng.between(2, 6) {
    period = 16 << rng.below(3)
    (stalls, is_heavy) = (rng.chance(0.3), rng.chance(0.4))
    if is_heavy {
      session.add(samples.side_by_side([period, 1]), period)
    } else if stalls {
      session.add(light(3), period, :stalls)
    } else {
      session.add(light(1), period)
    }
  }

  session.advance(63)
  for mix in 0..session.plan.members.size {
    Stint { graph, period, .. } = copy session.stints[mix]
    match rng.below(6) {
      0 | 1 => session.leave(mix)
      2 | 3 => session.change(mix, light(2), 16 << rng.below(4), :runs_away)
      4 => session.change(mix, graph, period)
      else => {}
    }
  }

  session.advance(1 + max(rng.between(-4, 16), 0))
  for _ in 0..rng.below(3) { session.add(light(2), 16 << rng.below(4), :runs_away) }
  session.advance(200)
  session.audit()
}

test "each mix has the right allowance after the handovers on one tick" (seed: u32) {
  for offset in 0..30 { play_one_crowded_tick(seed *% 30 +% u32(offset)) }
}

// A neighbor with a period of 21 keeps the core busy during the tick before 64.
test "a newcomer's allowance counts a gone graph until a whole tick has been idle" {
  var session = Session.new(most_cores, 0, :exact)
  for period in [64, each(16, 21)] { session.add(light(1), period) }
  session.leave(0)
  session.advance(64)
  session.advance(each(0, 1))
  for period in [each(16, 128), 16] { session.add(light(2), period, :runs_away) }
  session.advance(200)
  session.audit()
}

test "a mix has the right allowance if it comes just after a graph with a longer period" {
  var session = Session.new(most_cores, 0, :exact)
  heavy = samples.side_by_side([16, 1])
  for graph in [if each(false, true) { heavy } else { light(1) }, light(1), heavy] {
    session.add(graph, 16)
  }

  session.add(light(1), each(16, 21))
  session.advance(63)
  session.change(0, light(2), 128, :runs_away)
  if each(false, true) { session.change(1, light(1), 16) }
  session.change(2, light(2), 16, :runs_away)
  session.advance(400)
  session.audit()
}

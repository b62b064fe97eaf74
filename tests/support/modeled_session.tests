// A session that's compared with plain models as it goes. Each answer is compared with a plain
// plan's, whose handovers are worked out from the deliveries, and each event with the plain
// scheduler's.
import mixcores { Event, Graph, MixId, Placement }
import ./audit { Stint }
import ./plain { PlainScheduler, Spot }
import ./plain_plan { Member, PlainPlan }
import ./session { Session }
import ./timing { Behavior, Fault, FaultyMix, Timing, erratic }

pub const most_cores = 9

pub type ModeledSession {
  pub readonly session: Session,
  pub readonly plan: PlainPlan,
  plain: PlainScheduler = PlainScheduler {},
}

pub fn ModeledSession.new(cores: Size, seed: u32, behavior: Behavior) -> ModeledSession {
  session = Session.new(cores, Timing { seed, behavior, odds: erratic })
  ModeledSession { session, plan: PlainPlan.new(cores) }
}

// Counts the mixes that have been accepted, which is also the next id.
pub fn ModeledSession.count_mixes(self) -> Int { @plan.members.size }

pub fn ModeledSession.add(edit self, graph: Graph, period: Int, fault: Fault? = none) {
  mix = @count_mixes()
  placement = @plan.place(mix, graph, period) catch expected {
    expect @session.add(graph, period) fails refusal and refusal == expected
    return
  }

  expect @session.add(graph, period) == mix
  @give_fault(mix, 0, fault)
  spot = Spot { graph, period, placement }
  @plan.members.push(Member { status: :playing, here: spot })
  @plain.add(mix, graph, period, placement)
}

pub fn ModeledSession.change(
  edit self,
  mix: MixId,
  graph: Graph,
  period: Int,
  fault: Fault? = none,
) {
  placement = @plan.place(mix, graph, period) catch expected {
    expect @session.scheduler.change(mix, graph, period) fails refusal and refusal == expected
    return
  }

  @close(mix)
  expect @session.scheduler.change(mix, graph, period) == @count_arrivals(mix)
  @give_fault(mix, @count_arrivals(mix), fault)
  @plan.members[mix].next = Spot { graph, period, placement }
  @plan.members[mix].status = :changing
  @plain.close(mix, @plan.members[mix].next)
}

pub fn ModeledSession.leave(edit self, mix: MixId) {
  @session.scheduler.leave(mix)
  if @plan.members[mix].status is :gone { return }

  @close(mix)
  @plan.members[mix].status = :leaving
  @plain.close(mix, none)
}

pub fn ModeledSession.set_cores(edit self, count: Size) {
  @plan.set_cores(count) catch expected {
    expect @session.scheduler.set_cores(count) fails refusal and refusal == expected
    return
  }

  @session.scheduler.set_cores(count)
  expect @session.scheduler.cores() == count
}

pub fn ModeledSession.compare_plans(self) {
  expect @session.scheduler.cores() == @plan.cores.size
  for core in 0..=most_cores {
    expect @session.scheduler.has_core(core) == @plan.cores.has(core)
  }

  expect @session.scheduler.free_cores() == @plan.free_cores().size
  expect @session.scheduler.placements()
    == @plan.members.map(member => member.here?.placement else Placement.nowhere)
  for mix, member in @plan.members { expect @session.scheduler.status(mix) == member.status }
}

pub fn ModeledSession.advance(edit self, ticks: Int) {
  start = @session.scheduler.now
  events = @session.advance(ticks)
  expect events.all(event => @plan.cores.has(event.core))

  var expected = List<Event>()
  timing = @session.timing
  @plain.run_until(start + ticks, job => timing.duration(job), event => expected.push(event))
  expect events.sorted_by(event => event.core) == expected.sorted_by(event => event.core)
  for mix, stats in @plain.stats() { expect @session.scheduler.stats(mix) == stats }

  for tick in start + 1..=start + ticks {
    for mix in 0..@count_mixes() { @hand_over_if_due(mix, tick) }
  }
}

pub fn ModeledSession.audit(self) { @session.audit() }

fn ModeledSession.close(edit self, mix: MixId) {
  now = @session.scheduler.now
  edit stint = @session.latest_stint(mix)
  stint.closed_at = min(stint.closed_at, now)
  @plan.members[mix].next = none
}

fn ModeledSession.give_fault(edit self, mix: MixId, first_buffer: Int, given: Fault?) {
  if given is some(fault) {
    @session.timing.faulty.push(FaultyMix { mix, first_buffer, fault })
  }
}

// Counts a closed mix's buffers.
fn ModeledSession.count_arrivals(self, mix: MixId) -> Int {
  Stint { period, first_buffer, began_at, closed_at, .. } = @session.latest_stint(mix)
  first_buffer + (closed_at - began_at) / period + 1
}

// The handover is the first end of a period, after the call, by which every buffer is delivered.
fn ModeledSession.hand_over_if_due(edit self, mix: MixId, tick: Int) {
  if @plan.members[mix].status is :playing | :gone { return }
  Stint { period, began_at, .. } = @session.latest_stint(mix)
  if (tick - began_at) % period != 0 { return }
  delivered = @session.events.count(
    event => event.mix == mix and event.time <= tick and event.step is :delivered | :delivered_late
  )
  if delivered < @count_arrivals(mix) { return }

  @session.latest_stint(mix).ended_at = tick
  next = @plan.members[mix].next
  if next is some(spot) { @begin_stint(mix, spot, tick) }
  @plan.members[mix] = Member { status: if next is none { :gone } else { :playing }, here: next }
}

fn ModeledSession.begin_stint(edit self, mix: MixId, spot: Spot, now: Int) {
  Spot { graph, period, placement } = spot
  first_buffer = @count_arrivals(mix)
  @session.stints.push(Stint { mix, graph, period, placement, first_buffer, began_at: now })
}

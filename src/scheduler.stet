// Admits mixes and their changes, and plays each one on the cores that it was given.
//
// It has two halves. The plan decides where each mix goes, and the hosts play it there.
//
//   Plan              Each mix's `Holding`: its `Place`, and any `Move` to another. A place is
//                     the caller's `Placement`, with the graph's work and period.
//     Holdings        Chooses places, from the free cores (CorePool) and the room that's left
//                     on shared ones (Rooms).
//   Hosts             Each mix's `Home`, which is whatever plays it.
//     DedicatedCores  Plays one heavy mix.
//     SharedCores     Has a SharedCore for each core that light mixes play on. Each graph there
//                     is a `Tenant`.
//
// Three more words exist only for proofs, which use them to tie one layer to the next.
//
//   Stake      A mix's share of one core. It ties Rooms to a SharedCore.
//   Promise    A mix's `PromisedGraph` now, and any next one. It ties the plan to the hosts.
//   Seat       A tenant, as the hosts see it. A `Seating` adds the graph that's waiting for it.
//
// handover.stet follows a change through all these layers.
import ./agenda { Agenda, Handover }
import ./effect_graph { Graph }
import ./holdings { is_playable }
import ./hosts { Hosts, Promise, PromisedGraph }
import ./mix { Event, Job, Mix }
import ./placement { Place, Placement }
import ./plan { MixId, Plan, Status }
import ./refusal { Refusal }
import ./sizing
import ./stats { Stats }
import ./ticks { Period, Ticks }
import ./width

pub type Scheduler { pub readonly now: Ticks = 0, plan: Plan, hosts: Hosts, agenda: Agenda }
  // Every mix plays where the plan put it, and any next graph waits where the plan put that.
  claim follow_the_plan(@hosts.promises, @plan)

  // No handover is forgotten.
  claim is_agenda_for(@plan, @agenda), @agenda.has_none_before(@now)

  // Nothing was due in the time that a shared core has skipped. No buffer is overdue, unless its
  // own mix has overrun.
  claim @hosts.have_reached(@now)

spec fn follow_the_plan(promises: [Promise], plan: Plan) -> Bool {
  promises.size == plan.placements.size and every mix, promise in promises {
    holding = plan.holdings.of[mix]
    promise.phase == plan.phase(mix)
      and is_place_of(promise.here, holding.here)
      and if promise.phase is :moving {
        is_place_of(promise.next, holding.move.next)
      } else {
        promise.next is none
      }
  }
}

spec fn is_place_of(promised: PromisedGraph?, place: Place) -> Bool {
  match promised {
    some(played) => played.place() == place and place.placement is not :nowhere
    none => place.placement is :nowhere
  }
}

spec fn is_agenda_for(plan: Plan, agenda: Agenda) -> Bool {
  every mix: Int {
    agenda.count_waiting(mix) == Int(plan.phase(mix) is :moving)
      and agenda.count_made(mix) == Int(plan.phase(mix) is :moved)
  }
}

// Whether every other mix keeps its graph and its cores, and any change that it's waiting for.
spec fn Scheduler.spares_all_but(self, mix: Int?, before: Scheduler) -> Bool {
  promises = @hosts.promises
  @now == before.now
    and @plan.cores() == before.plan.cores()
    and promises.size == before.hosts.promises.size + Int(mix == before.hosts.promises.size)
    and every other, was in before.hosts.promises {
      mix == other
        or (promises[other].here == was.here
          and promises[other].next == was.next
          and (promises[other].phase is :moving) == (was.phase is :moving))
    }
}

pub fn Scheduler.new(cores: Size) -> Scheduler {
  claim result.cores() == cores, result.placements().size == 0, result.now == 0
  claim every core: Int { result.has_core(core) == (0 <= core < cores) }

  Scheduler { plan: Plan.new(cores), hosts: Hosts.new(), agenda: Agenda.new() }
}

// Accepts a mix if its deadlines can be guaranteed. Its first buffer arrives now, and each is due
// when the next one arrives, `period` ticks later.
pub fn Scheduler.add(edit self, graph: Graph, period: Period) -> MixId fails Refusal {
  spec id = old @hosts.promises.size
  claim @placements()[..id] == (old self).placements()
  claim if fails {
    @spares_all_but(none, old self) and (identical(self, old self) or (old self).has_leftovers())
  }

  claim if succeeds { result == id and @spares_all_but(id, old self) }
  claim if fails refusal {
    @plan.holdings.justify(refusal, id, graph, period)
  } else {
    is_playable(graph, period)
  }

  // A mix is never given, or refused for lack of, more cores than it could use at once.
  claim if succeeds and @placements()[result] is :dedicated(cores) {
    width.can_use(graph, cores.size)
  }

  claim if fails :capacity(:cores(short)) { width.can_use(graph, short.needed) }

  claim if succeeds {
    here = PromisedGraph { graph, period, placement: @placements()[id], added_at: @now }
    @hosts.promises[id] == Promise { here, next: none, phase: :settled }
  }

  @settle()
  mix = @plan.admit(graph, period)
  proof promises_are_backed(@hosts.promises, @plan, mix)
  @hosts.add(graph, period, @plan.placements[mix], @now, proof_only(@plan.holdings.rooms))
  mix
}

// Gives a mix a new graph and period, if their deadlines can be guaranteed. The buffers that have
// arrived are still played by the old graph. The handover is the first end of a period by which
// they're all delivered, and this returns the number of the buffer that arrives then.
pub fn Scheduler.change(edit self, mix: MixId, graph: Graph, period: Period) -> Int fails Refusal {
  require 0 <= mix < @placements().size
  spec has_departed = (old self).status(mix) is :leaving | :gone
  claim if fails { @spares_all_but(none, old self) } else { @spares_all_but(mix, old self) }
  claim @placements() == (old self).placements()
  claim (fails :departed) == has_departed
  claim if fails refusal {
    has_departed or @plan.holdings.justify(refusal, mix, graph, period)
  } else {
    is_playable(graph, period)
  }

  claim if succeeds {
    Promise { here, next, .. } = @hosts.promises[mix]
    here == (old @hosts.promises)[mix].here
      and next is some(promised)
      and promised.graph == graph
      and promised.period == period
      and if promised.placement is :dedicated(cores) {
        cores.size == sizing.cores_needed(graph, period)
      }
  }

  @settle()
  status = @status(mix)
  if status is :leaving | :gone { fail :departed }

  placement = @plan.change(mix, graph, period)
  closed = close(mix, status, @now, edit @hosts, edit @agenda)
  proof promises_are_backed(@hosts.promises, @plan, mix)
  @hosts.prepare(mix, graph, period, placement, @now, proof_only(@plan.holdings.rooms))
  closed.first_unplayed()
}

// Has a mix leave. The buffers that have arrived are still played, and it's gone at the first end
// of a period by which they're all delivered. That frees its cores or its share.
pub fn Scheduler.leave(edit self, mix: MixId) {
  require 0 <= mix < @placements().size
  claim @spares_all_but(mix, old self), @placements() == (old self).placements()
  claim @status(mix) == if (old self).status(mix) is :gone { :gone } else { :leaving }

  @settle()
  status = @status(mix)
  if status is :leaving | :gone { return }

  @plan.leave(mix)
  close(mix, status, @now, edit @hosts, edit @agenda)
}

// Stops a mix's buffers, and puts its handover on the agenda unless an earlier call has. Returns
// the closed mix. handover.stet says what happens from here.
inline fn close(
  id: MixId,
  was: Status,
  now: Ticks,
  edit hosts: Hosts,
  edit agenda: Agenda,
) -> ignorable Mix {
  proved require hosts.have_reached(now),
    hosts.is_playing(id),
    hosts.promises[id].phase is not :moved

  hosts.close(id, now)
  closed = hosts.mix(id)
  if was is :playing {
    agenda.add(Handover { time: closed.period_end_after(now), mix: id })
  }

  closed
}

// Sets how many cores the scheduler has, from now on. New cores take the lowest numbers that it
// doesn't have. Only free cores are given back, from the highest down, so that can leave gaps.
pub fn Scheduler.set_cores(edit self, count: Size) fails Refusal {
  spec to_go = (old self).cores() - count
  spec pool = old @plan.holdings.pool
  claim fails == (to_go > (old self).free_cores())
  claim if fails refusal {
    refusal is :cores_held(cutback) and cutback.to_go == to_go and cutback.free == @free_cores()
  }

  claim if fails or to_go == 0 { identical(self, old self) }
  claim if succeeds {
    @cores() == count and @free_cores() == (old self).free_cores() - to_go
  }

  claim if to_go < 0 { @plan.holdings.pool.has_grown_from(pool) }
  claim if succeeds and to_go > 0 { @plan.holdings.pool.has_shrunk_from(pool) }

  // No mix is moved or disturbed.
  claim identical(self, Scheduler { ..old self, plan: @plan })
  claim @placements() == (old self).placements()

  @plan.set_cores(count)
}

// Frees what the handovers since the last call have left, which playing couldn't.
fn Scheduler.settle(edit self) {
  claim @plan.holdings.are_settled(), @spares_all_but(none, old self)
  claim @plan.placements == old @plan.placements
  claim identical(self, old self) or (old self).has_leftovers()

  loop {
    invariant follow_the_plan(@hosts.promises, @plan), is_agenda_for(@plan, @agenda)
    invariant identical(self, old self) or (old self).has_leftovers()
    decreases @agenda.count_all_made()

    mix = @agenda.pop_made() else return
    @plan.settle(mix)
    @hosts.settle(mix)
  }
}

spec fn Scheduler.has_leftovers(self) -> Bool { @agenda.count_all_made() > 0 }

pub fn Scheduler.status(self, mix: MixId) -> Status {
  require 0 <= mix < @placements().size

  @plan.status(mix)
}

// Returns the cores that each mix plays on now, indexed by its id.
pub fn Scheduler.placements(self) -> [Placement] { @plan.placements }

// Counts the cores that the scheduler has, free or not.
pub fn Scheduler.cores(self) -> Size {
  spec end = @plan.cores().end
  claim result == range_list(0, end).count(core => @has_core(core))
    and every core: Int { 0 <= core < end or not @has_core(core) }

  @plan.cores().count()
}

// Whether the scheduler has the core with this number, free or not.
pub fn Scheduler.has_core(self, core: Int) -> Bool {
  // No mix plays on a core that the scheduler doesn't have, or is waiting to.
  claim result or every promise in @hosts.promises {
    (if promise.here is some(promised) { not promised.placement.has(core) })
      and if promise.next is some(promised) { not promised.placement.has(core) }
  }

  @plan.has_core(core)
}

// Counts the cores that no mix holds, whether to play on or for a change that's waiting.
pub fn Scheduler.free_cores(self) -> Size {
  claim result == @plan.holdings.free_for(@placements().size)

  @plan.free_cores()
}

// Simulates everything up to and including the time `end`, with any handovers on the way.
//
// `play` is called once as each job starts, and returns how long it really takes. `observe` gets
// the events of each mix, and of each core, in time order. Mixes that share no core are simulated
// one after another, so their events aren't in time order with each other.
pub fn Scheduler.run_until(edit self, end: Ticks, play: fn(Job) -> Ticks, observe: fn(Event)) {
  require end >= @now
  claim are_kept(@hosts.promises, old @hosts.promises)
  claim @plan.cores() == (old @plan).cores(), @now == end
  claim never allocates
  claim never frees

  // Handovers are made in time order, so that no mix is taken to a core that has already played on.
  spec var reached: Int = @now
  while @agenda.first() is some(first) and first.time <= end {
    invariant follow_the_plan(@hosts.promises, @plan), is_agenda_for(@plan, @agenda)
    invariant 0 <= reached <= end, @agenda.has_none_before(reached), @hosts.are_not_past(reached)
    invariant are_kept(@hosts.promises, old @hosts.promises), @plan.cores() == (old @plan).cores()
    decreases @agenda.time_left()

    spec reached = first.time
    match @hosts.try_handover(first.mix, first.time, play, observe) {
      :put_off(later) => @agenda.put_off(first, later)
      :made => {
        @agenda.mark_made(first)
        @plan.record_move(first.mix)
      }
    }
  }

  @hosts.run_until(end, play, observe)
  @now = end
}

// Whether no mix has moved, but for one that was changing or leaving, to where it was promised.
spec fn are_kept(promises: [Promise], before: [Promise]) -> Bool {
  promises.size == before.size and every mix, was in before {
    promises[mix] == was or (was.phase is :moving and promises[mix] == was.kept())
  }
}

// A mix's stats carry on across its changes, and can still be read once it's gone.
pub fn Scheduler.stats(self, mix: MixId) -> Stats {
  require 0 <= mix < @placements().size

  // A mix that has kept to its declared costs since it joined, or since its last handover, has
  // delivered every buffer that's due since then, in time.
  spec promise = @hosts.promises[mix]
  spec ledger = @hosts.ledger(mix)
  claim promise.is_met_by(ledger.terms, mix), ledger.is_honored_by(result, @now)

  // This is what that comes to for a mix that has never been changed.
  claim if promise.here is some(PromisedGraph { period, added_at: some(added_at), .. })
      and @status(mix) is :playing {
    ledger.has_overrun
      or (result.missed == 0
        and result.slowest <= period
        and @now < added_at + (result.delivered + 1) * period)
  }

  @hosts.stats(mix, @now)
}

proof fn promises_are_backed(promises: [Promise], plan: Plan, mix: Int) {
  require 0 <= mix < plan.placements.size, promises.size <= plan.placements.size
  require every id, promise in promises {
    holding = plan.holdings.of[id]
    is_place_of(promise.here, holding.here)
      and (promise.next is none or is_place_of(promise.next, holding.move.next))
  }

  claim every id, promise in promises { promise.is_backed_by(plan.holdings.rooms, id) }
  claim plan.holdings.back(mix)

  plan.holdings.every_place_is_backed()
}

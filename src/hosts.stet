// Plays each mix where the plan put it. handover.stet takes it to its next place.

part handover, proofs/hosts

import ./dedicated_cores { DedicatedCores }
import ./effect_graph { Graph }
import ./headroom { Share }
import ./ledger { Ledger, Terms }
import ./mix { Event, Job, Mix }
import ./placement { Place, Placement }
import ./plan { MixId, Phase }
import ./rooms { Rooms }
import ./roster { Roster }
import ./shared_cores { Seating, SharedCores }
import ./stats { Stats }
import ./ticks { Period, Ticks, Time, max_ticks }

// All that's kept of a mix that's gone.
type Record { stats: Stats, ledger: ProofOnly<Ledger> }

// This keeps a home small. It isn't a Box, since swapping two of those may allocate.
type Boxed = List<DedicatedCores> where it.size == 1

// What plays a mix: cores of its own, or the shared core with this number.
type Home = heavy(Boxed) | light(Size) | gone(Record)

pub type Hosts {
  homes: List<Home>,  // Indexed by id.
  heavy: Roster,      // The mixes whose homes are heavy.
  light: SharedCores,

  // A closed mix's next home waits here. The two trade places at the handover, which can't free the
  // old one, so that stays here until the mix is settled.
  other_homes: Map<MixId, Home>,

  pub readonly promises: ProofOnly<List<Promise>>,
}
  claim @promises.size == @homes.size, @heavy.room() == @homes.size
  claim every mix, home in @homes { @heavy.has(mix) == (home is :heavy(_)) }

  // Every mix that was accepted plays the graph that it was promised, on the cores of its
  // placement.
  claim every mix, promise in @promises {
    promise.is_housed(mix, @homes[mix], @other_homes.get(mix))
  }
  claim every mix, _ in @other_homes { 0 <= mix < @homes.size }

  // A shared core has just the graphs that were placed on it.
  claim every core: Size {
    every mix: Int {
      promise_to(mix, @promises).allows(@light.seating(core, mix), mix, core, @other_homes.get(mix))
    }
  }

// A graph that was accepted, and where it's to be played. Only a mix's first has `added_at`.
pub spec data PromisedGraph { graph: Graph, period: Period, placement: Placement, added_at: Int? }

// What a mix plays now, and will after its handover.
pub spec data Promise { here: PromisedGraph?, next: PromisedGraph?, phase: Phase }

pub spec fn PromisedGraph.place(self) -> Place {
  Place { placement: @placement, share: Share { work: @graph.work, period: @period } }
}

// Whether a mix plays a graph that it was promised, whose buffers keep arriving until it's closed.
pub spec fn Promise.is_met_by(self, terms: Terms, mix: Int) -> Bool {
  here = @here else return true
  if @phase is not :moving {
    return here.is_met_by(terms, mix) and terms.closed_at == max_ticks
  }

  here.is_met_by(terms, mix) or (@next is some(next) and next.is_met_by(terms, mix))
}

// Whether each graph that's promised a shared core has a stake in it.
pub spec fn Promise.is_backed_by(self, rooms: Rooms, mix: Int) -> Bool {
  (if @here is some(promised) { rooms.back(mix, promised.place()) })
    and if @next is some(promised) { rooms.back(mix, promised.place()) }
}

pub spec fn Hosts.can_take(self, mix: Int, promised: PromisedGraph, rooms: Rooms) -> Bool {
  promised.place().suits(promised.graph, promised.period)
    and rooms.back(mix, promised.place())
    and every other, promise in @promises { promise.is_backed_by(rooms, other) }
}

// Whether no buffer is overdue, unless its own mix has overrun.
pub spec fn Hosts.have_reached(self, time: Int) -> Bool {
  claim if result { @are_not_past(time) }

  @light.have_reached(time) and every home in @homes {
    if home is :heavy(boxed) { boxed[0].mix().ledger.has_time_after(time) }
  }
}

pub spec fn Hosts.are_not_past(self, time: Int) -> Bool { @light.are_not_past(time) }

pub fn Hosts.new() -> Hosts {
  claim result.promises.size == 0, result.have_reached(0)

  Hosts {
    homes: [],
    heavy: Roster.new(),
    light: SharedCores.new(),
    other_homes: Map(),
    promises: proof_only([]),
  }
}

// Starts to play a mix that has the next id.
internal fn Hosts.add(
  edit self,
  graph: Graph,
  period: Period,
  placement: Placement,
  now: Ticks,
  rooms: ProofOnly<Rooms>,
) {
  spec promised = PromisedGraph { graph, period, placement, added_at: now }
  proved require @have_reached(now), @can_take(@promises.size, promised, rooms)
  claim @promises == old @promises + [Promise { here: promised, next: none, phase: :settled }]
  claim @have_reached(now)

  id = @homes.size
  mix = Mix.new(id, graph, period, proof_only(placement.cores()), now)
  proof if placement is :shared(core) { seatings_keep_within(self, rooms, core) }
  @heavy.make_room_for(id)
  if placement is :shared(core) {
    @light.add(core, mix, graph, proof_only(rooms.stakes_in(core)))
    @homes.push(:light(core))
  } else {
    @homes.push(:heavy([DedicatedCores.new(mix, graph, placement.cores())]))
    @heavy.add(id)
  }

  @promises = proof_only(@promises + [Promise { here: promised, next: none, phase: :settled }])
}

internal fn Hosts.run_until(edit self, end: Ticks, play: fn(Job) -> Ticks, observe: fn(Event)) {
  proved require @are_not_past(end)
  claim @promises == old @promises, @have_reached(end)

  heavy = @heavy.members()
  for at, id in heavy {
    invariant every done in heavy[..at] {
      @homes[done] is :heavy(boxed) and boxed[0].mix().ledger.has_time_after(end)
    }

    if edit home_at(edit @homes, id) is :heavy(boxed) { boxed[0].run_until(end, play, observe) }
  }

  @light.run_until(end, play, observe)
}

internal fn Hosts.stats(self, id: MixId, now: Ticks) -> Stats {
  proved require 0 <= id < @promises.size, @have_reached(now)
  claim @ledger(id).is_honored_by(result, now), @promises[id].is_met_by(@ledger(id).terms, id)

  if @homes[id] is :gone(record) { record.stats } else { @mix(id).stats(now) }
}

// The ledger of the graph that a mix is playing, or played last.
pub spec fn Hosts.ledger(self, id: MixId) -> Ledger {
  require 0 <= id < @promises.size

  if @homes[id] is :gone(record) { record.ledger } else { @mix(id).ledger }
}

internal fn Hosts.mix(self, id: MixId) -> Mix {
  proved require @is_playing(id)

  match @homes[id] {
    :heavy(boxed) => boxed[0].mix()
    :light(core) => @light.tenant(core, id).mix
    :gone(_) => never
  }
}

pub spec fn Hosts.is_playing(self, id: Int) -> Bool { promise_to(id, @promises).here is not none }

// This is for the functions that take a caller's closures, where claims can't prove an index.
inline fn home_at(homes: [Home], id: MixId) -> edit Home {
  homes.get(id) else panic("each mix has a home")
}

// Admits mixes, and plays each one on the cores that it was given.
import ./dedicated_cores { DedicatedCores }
import ./effect_graph { Graph }
import ./fairness
import ./headroom { Share }
import ./ledger { Terms }
import ./mix { Event, Job, Mix }
import ./placement { Placement }
import ./plan { MixId, Plan }
import ./refusal { Refusal }
import ./shared_core { SharedCore }
import ./sizing
import ./stats { Stats }
import ./ticks { Period, Ticks }
import ./width

// Where a mix is kept: its position in `heavy`, or its core in `light`.
type Home = heavy(Size) | light(Size)

pub type Scheduler {
  pub readonly now: Ticks = 0,
  plan: Plan,
  homes: List<Home> = [],
  heavy: List<DedicatedCores> = [],
  light: Map<Size, SharedCore> = Map(),
  terms: ProofOnly<List<Terms>> = proof_only([]),  // What each mix was promised.
}
  // Every mix that plays is held to the cores of its placement.
  claim @terms.size == @plan.placements.size
  claim every id, terms in @terms {
    terms.id == id and terms.cores == @plan.placements[id].cores()
  }
  claim every cores in @heavy { @terms.has(cores.mix().ledger.terms) }
  claim @plan.holdings.are_settled()

  // Every mix that was accepted plays.
  claim @homes.size == @terms.size
  claim every id, home in @homes {
    match home {
      :heavy(at) => at < @heavy.size and @heavy[at].mix().ledger.terms == @terms[id]
      :light(core) => @light.get(core) is some(shared) and shared.seat_of(id)?.terms == @terms[id]
    }
  }

  // Nothing was due in the time that a shared core has skipped.
  claim every core, shared in @light { shared.core == core and shared.has_reached(@now) }

  // While a mix waits, no neighbor's spare time leads its own by over twice the longest period.
  claim every _, shared in @light {
    round = shared.round()
    round.is_fair() and fairness.is_even(round.history, 2 * round.longest_period)
  }

  // No buffer on dedicated cores is overdue, unless its own mix has overrun.
  claim every cores in @heavy { cores.mix().ledger.has_time_after(@now) }

pub fn Scheduler.new(cores: Size) -> Scheduler {
  claim result.plan.cores() == cores, result.placements().size == 0, result.now == 0

  Scheduler { plan: Plan.new(cores) }
}

// Accepts a mix if its deadlines can be guaranteed. Its first buffer arrives now, and each is due
// when the next one arrives, `period` ticks later.
pub fn Scheduler.add(edit self, graph: Graph, period: Period) -> MixId fails Refusal {
  claim if fails { identical(self, old self) }
  claim if succeeds { @placements()[..result] == (old self).placements() }
  claim @plan.cores() == (old @plan).cores()
  claim (fails :chain(_)) == (graph.chain > period)
  claim (fails :no_effects) == (graph.effects.size == 0)
  claim if fails :capacity(_) {
    @free_cores() < sizing.cores_needed(graph, period)
      and (graph.work > period
        or not @plan.holdings.have_room_for(@terms.size, Share { work: graph.work, period }))
  }

  // A mix is never given, or refused for lack of, more cores than it could use at once.
  claim if succeeds and @placements()[result] is :dedicated(cores) {
    width.can_use(graph, cores.size)
  }

  claim if fails :capacity(:cores(short)) {
    @free_cores() < short.needed and width.can_use(graph, short.needed)
  }

  claim if succeeds {
    cores = @placements()[result].cores()
    @terms == old @terms + [Mix.new(result, graph, period, cores, @now).ledger.terms]
  }

  id = @plan.admit(graph, period)
  mix = Mix.new(id, graph, period, @plan.placements[id].cores(), @now)
  match @plan.placements[id] {
    :dedicated(cores) => {
      @homes.push(:heavy(@heavy.size))
      @heavy.push(DedicatedCores.new(mix, graph, cores))
    }
    :shared(core) => {
      edit shared = @light.get_or_insert(core, SharedCore.new(core, @now))
      shared.add(mix, graph, proof_only(@plan.holdings.rooms.stakes_in(core)))
      @homes.push(:light(core))
    }
    :nowhere => never
  }

  @terms = proof_only(@terms + [mix.ledger.terms])
  id
}

// Returns each mix's cores, indexed by its id.
pub fn Scheduler.placements(self) -> [Placement] { @plan.placements }

// Counts the cores that no mix holds.
pub fn Scheduler.free_cores(self) -> Size {
  claim result == @plan.holdings.free_for(@placements().size)

  @plan.free_cores()
}

// Simulates everything up to and including the time `end`.
//
// `play` is called once as each job starts, and returns how long it really takes. `observe` gets
// the events of each mix, and of each core, in time order. Mixes that share no core are simulated
// one after another, so their events aren't interleaved.
pub fn Scheduler.run_until(edit self, end: Ticks, play: fn(Job) -> Ticks, observe: fn(Event)) {
  require end >= @now
  claim @placements() == (old self).placements(), @plan.cores() == (old @plan).cores()
  claim @terms == old @terms, @now == end
  claim never allocates
  claim never frees

  for edit cores in @heavy { cores.run_until(end, play, observe) }
  for _, edit core in @light { core.run_until(end, play, observe) }
  @now = end
}

pub fn Scheduler.stats(self, mix: MixId) -> Stats {
  require 0 <= mix < @placements().size

  // A mix that has kept to its declared costs has delivered every buffer that's due, in time.
  claim @mix(mix).ledger.is_honored_by(result, @now)

  @mix(mix).stats(@now)
}

fn Scheduler.mix(self, mix: MixId) -> Mix {
  require 0 <= mix < @placements().size
  claim result.ledger.terms == @terms[mix], result.ledger.has_time_after(@now)

  match @homes[mix] {
    :heavy(at) => @heavy[at].mix()
    :light(core) => @light[core].tenant(mix).mix
  }
}

// What each mix holds, and where another could go.
import ./core_pool { CorePool }
import ./core_set { CoreSet }
import ./effect_graph { Graph }
import ./headroom { Share }
import ./placement { Holding, Move, Place, Placement }
import ./refusal { Cutback, LongChain, Refusal, Shortfall }
import ./rooms { Rooms, Stake, leave_room }
import ./sizing
import ./ticks { Cost, Period }

pub type Holdings {
  pub readonly of: ProofOnly<List<Holding>>,  // Each mix's.
  pub readonly pool: CorePool,
  pub readonly rooms: Rooms,
}
  // A dedicated core runs only one mix.
  claim every i, one in @of {
    every j, other in @of {
      every core: Size { i == j or not one.dedicates(core) or not other.has(core) }
    }
  }

  // No mix is given a core that doesn't exist, and no core is lost.
  claim every core: Size {
    @pool.holds_on(core) == @of.sum(holding => holding.holds_on(core))
  }
  claim every holding in @of {
    is_sound(holding.here) and is_sound(holding.move.far_end()) and holding.move.has_one_end()
  }

  // A shared core's shares, which add up to at most 1, are those of the mixes that hold it.
  claim every core: Size { are_stakes(@rooms.stakes_in(core), core, @of) }

spec fn is_sound(place: Place) -> Bool {
  if place.placement is :dedicated(cores) { cores.all_distinct(core => core) }
}

spec fn are_stakes(stakes: [Stake], core: Size, holdings: [Holding]) -> Bool {
  stakes.all_distinct(stake => stake.mix)
    and (every stake in stakes {
      0 <= stake.mix < holdings.size
        and holdings[stake.mix].shares(core)
        and stake.share == holdings[stake.mix].share_of(core)
    })
    and every mix, holding in holdings {
      not holding.shares(core) or any stake in stakes { stake.mix == mix }
    }
}

// Whether every handover so far has been cleared away.
pub spec fn Holdings.are_settled(self) -> Bool {
  every holding in @of { not holding.move.is_made() }
}

// Whether a mix that holds nothing could take this place.
pub spec fn Holdings.offer(self, place: Place) -> Bool {
  match place.placement {
    :dedicated(cores) => is_sound(place) and every core in cores { @are_clear_of(core) }
    :shared(core) => @may_share(core) and leave_room(@rooms.stakes_in(core), place.share)
    :nowhere => true
  }
}

spec fn Holdings.are_clear_of(self, core: Size) -> Bool {
  @pool.cores.has(core) and every holding in @of { not holding.has(core) }
}

spec fn Holdings.may_share(self, core: Size) -> Bool {
  @pool.cores.has(core) and every holding in @of { not holding.dedicates(core) }
}

// Counts the cores that no other mix holds.
pub spec fn Holdings.free_for(self, mix: Int) -> Int {
  range_list(0, @pool.cores.end)
    .count(core => @pool.cores.has(core) and not @others_hold(core, mix))
}

spec fn Holdings.others_hold(self, core: Int, mix: Int) -> Bool {
  any other, holding in @of { other != mix and holding.holds_on(core) > 0 }
}

// Whether some core that other mixes share could take this share beside theirs.
pub spec fn Holdings.have_room_for(self, mix: Int, share: Share) -> Bool {
  any core: Size {
    @others_in(core, mix).size > 0 and leave_room(@others_in(core, mix), share)
  }
}

spec fn Holdings.others_in(self, core: Size, mix: Int) -> [Stake] {
  @rooms.stakes_in(core).filter(stake => stake.mix != mix)
}

// Whether a graph would be accepted, if there were cores enough.
pub spec fn is_playable(graph: Graph, period: Period) -> Bool {
  graph.effects.size > 0 and graph.chain <= period
}

// Whether a refusal blames the right thing, with true numbers. The graph is blamed exactly when
// it's empty or its chain is too long, and capacity only when it ran out. What the mix holds counts
// as free.
pub spec fn Holdings.justify(
  self,
  refusal: Refusal,
  mix: Int,
  graph: Graph,
  period: Period,
) -> Bool {
  if (refusal is :no_effects) != (graph.effects.size == 0) { return false }
  if (refusal is :chain(_)) != (graph.chain > period) { return false }
  match refusal {
    :no_effects => true
    :departed | :cores_held(_) => false
    :chain(long) => long.length == graph.chain and long.period == period
    :capacity(:cores(short)) => graph.work > period
      and short.free == @free_for(mix)
      and short.free < short.needed
      and if sizing.cores_needed(graph, period) returns needed { short.needed == needed }
    :capacity(:ticks(short)) => graph.work <= period
      and @free_for(mix) == 0
      and short.needed == graph.work
      and short.free < short.needed
      and every work: Cost {
        @have_room_for(mix, Share { work, period }) == (work <= short.free)
      }
  }
}

// Whether they look the same to this mix, which counts what it holds as free.
pub spec fn Holdings.are_alike_for(self, mix: Int, before: Holdings) -> Bool {
  @pool.cores == before.pool.cores
    and @free_for(mix) == before.free_for(mix)
    and every core: Size { @others_in(core, mix) == before.others_in(core, mix) }
}

pub fn Holdings.new(cores: Size) -> Holdings {
  claim result.pool.cores == CoreSet.new(cores), result.of.size == 0

  Holdings { of: proof_only([]), pool: CorePool.new(cores), rooms: Rooms.new() }
}

pub fn Holdings.free_cores(self) -> Size {
  claim result == @free_for(@of.size)

  proof free_cores_are_unheld(self, @of.size)
  @pool.count_free()
}

pub fn Holdings.has_core(self, core: Int) -> Bool {
  claim result == @pool.cores.has(core)
  claim result or every holding in @of { holding.holds_on(core) == 0 }

  @pool.has(core)
}

pub fn Holdings.set_cores(edit self, count: Size) fails Refusal {
  claim @of == old @of, identical(@rooms, old @rooms)

  (to_go, free) = (@pool.cores.count() - count, @free_cores())
  if to_go > free { fail :cores_held(Cutback { to_go, free }) }
  if to_go > 0 { @pool.shrink_to(count) }
  if to_go < 0 { @pool.grow_to(count) }
}

// Adds a mix that holds nothing.
pub fn Holdings.enroll(edit self) {
  claim @of == old @of + [Holding {}]

  @of = proof_only(@of + [Holding {}])
}

internal fn Holdings.hold(edit self, mix: ProofOnly<Int>, holding: Holding) {
  proved require @of.get(mix) == Holding {}, holding.move.previous == Place {}
  proved require @offer(holding.here), @offer(holding.move.next)
  claim @of == (old @of).with_item_at(mix, holding), @are_alike_for(mix, old self)

  (here, next) = (holding.here.placement, holding.move.next.placement)
  prove every core: Size {
    not holding.dedicates(core) or @rooms.stakes_in(core).size == 0
  }

  hold_cores(edit @pool, here)
  hold_cores(edit @pool, next)
  if here is :shared(core) { @rooms.reserve(core, mix, holding.share_of(core)) }
  if next is :shared(core) and next != here { @rooms.reserve(core, mix, holding.share_of(core)) }
  @of = proof_only(@of.with_item_at(mix, holding))
}

internal fn Holdings.release(edit self, mix: ProofOnly<Int>, holding: Holding) {
  proved require @of.get(mix) == holding, not holding.move.is_made()
  claim @of == (old @of).with_item_at(mix, Holding {}), @are_alike_for(mix, old self)
  claim @offer(holding.here), @offer(holding.move.next)

  (here, next) = (holding.here.placement, holding.move.next.placement)
  prove every core: Size { @pool.holds_on(core) >= holding.holds_on(core) }
  release_cores(edit @pool, here)
  release_cores(edit @pool, next)
  if here is :shared(core) { @rooms.release(core, mix, holding.share_of(core)) }
  if next is :shared(core) and next != here { @rooms.release(core, mix, holding.share_of(core)) }
  @of = proof_only(@of.with_item_at(mix, Holding {}))
  proof if here is :shared(core) {
    smaller_share_fits(@rooms.stakes_in(core), holding.here.share, holding.share_of(core))
  }

  proof if next is :shared(core) {
    smaller_share_fits(@rooms.stakes_in(core), holding.move.next.share, holding.share_of(core))
  }
}

// Frees the cores that a mix has been playing on. Giving a share back allocates, so that's left for
// `settle`.
internal fn Holdings.move(edit self, mix: ProofOnly<Int>, from: Placement) {
  proved require 0 <= mix < @of.size, @of[mix].here.placement == from, not @of[mix].move.is_made()
  proved require from is not :nowhere
  spec before = (old @of)[mix]
  spec after = before.moved()
  claim @of == (old @of).with_item_at(mix, after), @pool.cores == old @pool.cores

  prove every core: Size { after.share_of(core) == before.share_of(core) }
  release_cores(edit @pool, from)
  @of = proof_only(@of.with_item_at(mix, after))
}

// Gives back the share of the place that a mix has moved from.
internal fn Holdings.settle(edit self, mix: ProofOnly<Int>, holding: Holding) {
  proved require @of.get(mix) == holding, holding.move.is_made()
  spec after = if holding.here.placement is :nowhere {
    Holding {}
  } else {
    Holding { here: holding.here }
  }

  claim @of == (old @of).with_item_at(mix, after), @pool.cores == old @pool.cores

  (here, previous) = (holding.here.placement, holding.move.previous.placement)
  if here is :shared(core) { @rooms.release(core, mix, holding.share_of(core)) }
  if previous is :shared(core) and previous != here {
    @rooms.release(core, mix, holding.share_of(core))
  }

  spec others = @of.with_item_at(mix, Holding {})
  prove every core: Size { are_stakes(@rooms.stakes_in(core), core, others) }
  if here is :shared(core) {
    proof smaller_share_fits(@rooms.stakes_in(core), holding.here.share, holding.share_of(core))
    @rooms.reserve(core, mix, holding.here.share)
  }

  @of = proof_only(@of.with_item_at(mix, after))
}

// Finds a place for a mix that holds nothing, keeping what it can of the one that it's playing in.
internal fn Holdings.choose(
  edit self,
  mix: ProofOnly<Int>,
  own: Place,
  graph: Graph,
  period: Period,
) -> Place fails Refusal {
  proved require @are_settled(), (@of.get(mix) else Holding {}) == Holding {}, @offer(own)
  claim @of == old @of, @pool.cores == old @pool.cores, identical(@rooms, old @rooms)
  claim if fails { identical(self, old self) }
  claim if succeeds { @offer(result) and result.suits(graph, period) }
  claim if succeeds and result.placement is :dedicated(cores) {
    cores.size == sizing.cores_needed(graph, period)
  }

  claim if fails refusal {
    @justify(refusal, mix, graph, period)
  } else {
    is_playable(graph, period)
  }

  if graph.effects.is_empty() { fail :no_effects }
  if graph.chain > period {
    effects = graph.longest_chain().map(id => graph.effects[id].name)
    fail :chain(LongChain { effects, length: graph.chain, period })
  }

  proof free_cores_are_unheld(self, mix)
  share = Share { work: graph.work, period }
  if graph.work > period {
    (needed, free) = (sizing.cores_needed(graph, period), @pool.count_free())
    if needed > free { fail :capacity(:cores(Shortfall { needed, free })) }
    return Place { placement: :dedicated(@cores_to_dedicate(needed, own)), share }
  }

  core = @core_to_share(share, own) else {
    prove every each: Size { @others_in(each, mix) == @rooms.stakes_in(each) }
    fail :capacity(:ticks(Shortfall { needed: graph.work, free: @rooms.most_room(period) }))
  }

  Place { placement: :shared(core), share }
}

fn Holdings.cores_to_dedicate(edit self, needed: Size, own: Place) -> List<Size> {
  proved require @are_settled(), @offer(own), 1 <= needed <= @pool.count_free()
  claim @of == old @of, @pool.cores == old @pool.cores
  claim result.size == needed, result.all_distinct(core => core)
  claim every core in result { @are_clear_of(core) }

  proof unheld_cores_are_clear(self)
  kept: List<Size> = match own.placement {
    :dedicated(cores) => copy cores.first_items(needed)
    :shared(core) if not @pool.is_held(core) => [core]
    else => []
  }

  // They're held for a moment, so that the search for the rest passes over them.
  @pool.hold(kept)
  proof { (old @pool).holding_takes_no_more(@pool, kept) }
  var cores = kept + @pool.lowest_free(needed - kept.size)
  @pool.release(kept)
  cores.sort()
  cores
}

// A free core is the last resort, since a heavy mix could use it.
fn Holdings.core_to_share(self, share: Share, own: Place) -> Size? {
  proved require @are_settled(), @offer(own), 1 <= share.work <= share.period
  claim match result {
    some(core) => @offer(Place { placement: :shared(core), share })
    none => @pool.count_free() == 0 and every core: Size { not @rooms.has_room_on(core, share) }
  }

  proof unheld_cores_are_clear(self)
  if own.placement is :shared(core) and @rooms.fits(core, share) { return core }
  if @rooms.lowest_with_room(share) is some(core) {
    proof dedicated_core_has_no_room(self, core, share)
    return core
  }

  prove every core: Size { not @are_clear_of(core) or @rooms.stakes_in(core).size == 0 }
  if own.placement is :dedicated([lowest, ..]) { return lowest }
  if @pool.count_free() == 0 { return none }
  @pool.lowest_free(1)[0]
}

fn hold_cores(edit pool: CorePool, placement: Placement) {
  proved require every core: Size { not placement.has(core) or pool.cores.has(core) }
  proved require is_sound(Place { placement })
  claim pool.cores == old pool.cores
  claim every core: Size {
    pool.holds_on(core) == (old pool).holds_on(core) + Int(placement.has(core))
  }

  match placement {
    :dedicated(cores) => pool.hold(cores)
    :shared(core) => pool.hold([core])
    :nowhere => {}
  }
}

fn release_cores(edit pool: CorePool, placement: Placement) {
  proved require every core: Size { not placement.has(core) or pool.holds_on(core) > 0 }
  proved require is_sound(Place { placement })
  claim pool.cores == old pool.cores
  claim every core: Size {
    pool.holds_on(core) == (old pool).holds_on(core) - Int(placement.has(core))
  }

  match placement {
    :dedicated(cores) => pool.release(cores)
    :shared(core) => pool.release([core])
    :nowhere => {}
  }
}

proof fn free_cores_are_unheld(holdings: Holdings, mix: Int) {
  require (holdings.of.get(mix) else Holding {}) == Holding {}
  claim holdings.pool.count_free() == holdings.free_for(mix)

  prove every core in 0..holdings.pool.cores.end {
    holdings.others_hold(core, mix) == (holdings.pool.holds_on(core) > 0)
  }
}

// Whether a mix has a stake that covers each of its places on a shared core.
pub spec fn Holdings.back(self, mix: Int) -> Bool {
  holding = @of.get(mix) else Holding {}
  @rooms.back(mix, holding.here) and @rooms.back(mix, holding.move.far_end())
}

pub proof fn Holdings.every_place_is_backed(self) {
  claim every mix in 0..@of.size { @back(mix) }
}

proof fn unheld_cores_are_clear(holdings: Holdings) {
  require holdings.are_settled()
  claim every core: Size { holdings.pool.is_free(core) == holdings.are_clear_of(core) }
}

proof fn dedicated_core_has_no_room(holdings: Holdings, core: Size, share: Share) {
  require holdings.are_settled(), holdings.rooms.has_room_on(core, share), share.work > 0
  claim holdings.may_share(core)

  stakes = holdings.rooms.stakes_in(core)
  prove holdings.of[stakes[0].mix].holds_on(core) > 0, holdings.pool.holds_on(core) > 0
  prove every at, stake in stakes { stake.share.work < stake.share.period } by {
    headroom.no_share_is_whole(rooms.shares_of(stakes), at, share)
  }
}

proof fn smaller_share_fits(stakes: [Stake], smaller: Share, share: Share) {
  require leave_room(stakes, share), smaller.is_at_most(share)
  claim leave_room(stakes, smaller)

  headroom.smaller_share_fits(rooms.shares_of(stakes), smaller, share)
}

// Admission: which mixes and changes are accepted, and which cores each mix runs on.

import ./core_set { CoreSet }
import ./effect_graph { Graph }
import ./headroom { Share }
import ./holdings { Holdings, is_playable }
import ./placement { Holding, Move, Place, Placement }
import ./refusal { Refusal }
import ./sizing
import ./ticks { Period }

// Accepted mixes are numbered from 0, in the order that they were added.
pub type MixId = Int

// A mix is changing or leaving from that call until its handover.
pub type Status = playing | changing | leaving | gone

// A handover can't free memory, so a mix that has moved is settled by a later call.
pub type Phase = settled | moving | moved

// Each mix's holding is stored in three parts, so that callers can borrow the placements as a list.
pub type Plan {
  pub readonly placements: List<Placement>,
  shares: Map<MixId, Share>,  // A mix that's gone has none, once it's settled.
  moves: Map<MixId, Move>,    // A mix has one from its `change` or `leave` until it's settled.
  pub readonly holdings: Holdings,
}
  claim @holdings.of.size == @placements.size
  claim every mix, _ in @shares { 0 <= mix < @placements.size }
  claim every mix, _ in @moves { @shares.has(mix) }
  claim every mix, holding in @holdings.of {
    holding.here.placement == @placements[mix]
      and holding.move == (@moves.get(mix) else Move {})
      and match @shares.get(mix) {
        some(share) => holding.here.share == share
          and (holding.move.is_made() or holding.here.placement is not :nowhere)
        none => holding == Holding {}
      }
  }

pub fn Plan.new(cores: Size) -> Plan {
  claim result.cores() == CoreSet.new(cores), result.placements.size == 0

  Plan { placements: [], shares: Map(), moves: Map(), holdings: Holdings.new(cores) }
}

pub fn Plan.cores(self) -> read CoreSet { @holdings.pool.cores }

pub fn Plan.has_core(self, core: Int) -> Bool { @holdings.has_core(core) }

pub fn Plan.set_cores(edit self, count: Size) fails Refusal { @holdings.set_cores(count) }

// Counts the cores that no mix holds.
pub fn Plan.free_cores(self) -> Size { @holdings.free_cores() }

pub fn Plan.phase(self, mix: MixId) -> Phase {
  move = @moves.get(mix) else return :settled
  if move.is_made() { :moved } else { :moving }
}

pub fn Plan.status(self, mix: MixId) -> Status {
  require 0 <= mix < @placements.size

  if @placements[mix] is :nowhere { return :gone }
  if @phase(mix) is not :moving { return :playing }
  if @moves[mix].next.placement is :nowhere { :leaving } else { :changing }
}

// Whether every other mix holds just what it did.
pub spec fn Plan.spares_all_but(self, mix: Int, before: Plan) -> Bool {
  @cores() == before.cores()
    and (every other: Int { other == mix or @phase(other) == before.phase(other) })
    and @placements.size >= before.placements.size
    and every other, holding in before.holdings.of {
      other == mix or @holdings.of[other] == holding
    }
}

internal fn Plan.admit(edit self, graph: Graph, period: Period) -> MixId fails Refusal {
  proved require @holdings.are_settled()
  spec id = old @placements.size

  // No mix that was already here is moved.
  claim @spares_all_but(id, old self), @phase(id) is :settled
  claim @placements.size == id + Int(succeeds)
  claim if fails { identical(self, old self) }

  claim if succeeds { result == id and @holdings.of[id].here.suits(graph, period) }
  claim if succeeds and @placements[id] is :dedicated(cores) {
    cores.size == sizing.cores_needed(graph, period)
  }

  claim if fails refusal {
    @holdings.justify(refusal, id, graph, period)
  } else {
    is_playable(graph, period)
  }

  mix = @placements.size
  here = @holdings.choose(proof_only(mix), Place {}, graph, period)
  @holdings.enroll()
  @holdings.hold(proof_only(mix), Holding { here })
  @shares[mix] = here.share
  @placements.push(here.placement)
  mix
}

// Returns where the mix will play after its handover. That replaces any change that was waiting.
internal fn Plan.change(edit self, mix: MixId, graph: Graph, period: Period) -> Placement
    fails Refusal {
  proved require @holdings.are_settled(), 0 <= mix < @placements.size
  proved require @placements[mix] is not :nowhere
  claim @spares_all_but(mix, old self), @placements == old @placements
  claim @holdings.of[mix].here == (old @holdings.of)[mix].here
  claim if fails {
    @holdings.of == old @holdings.of and @phase(mix) == (old self).phase(mix)
  }

  claim if succeeds {
    next = @holdings.of[mix].move.next
    @phase(mix) is :moving and next.placement == result and next.suits(graph, period)
  }

  claim if succeeds and result is :dedicated(cores) {
    cores.size == sizing.cores_needed(graph, period)
  }

  claim if fails refusal {
    @holdings.justify(refusal, mix, graph, period)
  } else {
    is_playable(graph, period)
  }

  // What the mix holds counts as free, so it lets go while its place is chosen.
  var holding = Holding { here: @place(mix), move: copy @moves.get(mix) else Move {} }
  @holdings.release(proof_only(mix), holding)
  next = @holdings.choose(proof_only(mix), holding.here, graph, period) catch refusal {
    @holdings.hold(proof_only(mix), holding)
    fail refusal
  }

  holding.move.next = next
  @holdings.hold(proof_only(mix), holding)
  @moves[mix] = holding.move
  next.placement
}

// Cancels any change that was waiting.
internal fn Plan.leave(edit self, mix: MixId) {
  proved require @holdings.are_settled(), 0 <= mix < @placements.size
  proved require @placements[mix] is not :nowhere
  claim @spares_all_but(mix, old self), @placements == old @placements, @phase(mix) is :moving
  claim @holdings.of[mix] == Holding { here: (old @holdings.of)[mix].here }

  before = Holding { here: @place(mix), move: @moves.put(mix, Move {}) else Move {} }
  @holdings.release(proof_only(mix), before)
  @holdings.hold(proof_only(mix), Holding { here: before.here })
}

// Has a mix play in its next place, and frees the cores of the last.
internal fn Plan.record_move(edit self, mix: MixId) {
  proved require @phase(mix) is :moving
  spec before = (old @holdings.of)[mix]
  claim @spares_all_but(mix, old self), @placements.size == old @placements.size
  claim @holdings.of[mix] == before.moved()

  @holdings.move(proof_only(mix), @placements[mix])

  // Swapping is the one way to move a list of cores that neither allocates nor frees.
  edit move = @moves[mix]
  swap(edit @placements[mix], edit move.next.placement)
  swap(edit @shares[mix], edit move.next.share)
  swap(edit move.next, edit move.previous)
}

// Forgets the place that a mix has moved from.
internal fn Plan.settle(edit self, mix: MixId) {
  proved require @phase(mix) is :moved
  claim @spares_all_but(mix, old self), @placements == old @placements, @phase(mix) is :settled
  claim @placements[mix] is :nowhere or @holdings.of[mix].here == (old @holdings.of)[mix].here

  before = Holding { here: @place(mix), move: @moves.swap_remove(mix) else never }
  @holdings.settle(proof_only(mix), before)
  if before.here.placement is :nowhere { @shares.swap_remove(mix) }
}

fn Plan.place(self, mix: MixId) -> Place {
  proved require @shares.has(mix)
  claim result == @holdings.of[mix].here

  Place { placement: @placements[mix], share: @shares[mix] }
}

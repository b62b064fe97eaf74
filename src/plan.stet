// Admission: which mixes are accepted, and which cores each one runs on.

import ./effect_graph { Graph }
import ./headroom { Headroom, Share, fit_one_core }
import ./refusal { LongChain, Refusal, Shortfall }
import ./sizing
import ./ticks { Cost, Period, Ticks }

// Accepted mixes are numbered from 0, in the order that they were added.
pub type MixId = Int

// Dedicated cores are listed from the lowest up.
pub type Placement = dedicated(List<Size>) | shared(Size)

pub fn Placement.cores(self) -> List<Size> {
  match self {
    :dedicated(cores) => cores
    :shared(core) => [core]
  }
}

type SharedCore { core: Size, headroom: Headroom }

// Cores are handed out in order, so those from `used` on are free.
pub type Plan {
  pub readonly cores: Size,
  pub readonly placements: List<Placement>,
  pub readonly shares: ProofOnly<List<Share>>,  // Each mix's work and period.
  used: Size,
  shared_cores: List<SharedCore>,
}
  // A dedicated core runs only one mix.
  claim every i, one in @placements {
    every j, other in @placements {
      if i != j and one is :dedicated(_) { are_apart(one, other) }
    }
  }

  // No mix is given a core that doesn't exist.
  claim @used <= @cores
  claim every placement in @placements {
    every core in placement.cores() { core < @used }
  }

  // No core is lost. Each one that isn't free belongs to some mix.
  claim every core in 0..@used { is_placed(core, @placements) }

  // The shares of the mixes on a shared core add up to at most 1.
  claim @shares.size == @placements.size
  claim every placement in @placements {
    if placement is :shared(core) { fit_one_core(shares_on(core, @placements, @shares)) }
  }

  // Each shared core is listed once, with the headroom that its mixes leave.
  claim every open in @shared_cores { @placements.has(:shared(open.core)) }
  claim every placement in @placements {
    if placement is :shared(core) {
      any open in @shared_cores { open.core == core }
    }
  }
  claim @shared_cores.all_distinct(open => open.core)
  claim every open in @shared_cores {
    open.headroom.shares == shares_on(open.core, @placements, @shares)
  }

// The shares of the mixes that were placed on a shared core, in the order that they were added.
pub spec fn shares_on(core: Size, placements: [Placement], shares: [Share]) -> [Share] {
  require shares.size == placements.size
  claim placements.has(:shared(core)) or result.size == 0

  if placements.size == 0 { return [] }
  last = placements.size - 1
  earlier = shares_on(core, placements[..last], shares[..last])
  if placements[last] == :shared(core) { earlier + [shares[last]] } else { earlier }
}

// Whether some core that's already shared could take this share too.
pub spec fn Plan.has_room(self, share: Share) -> Bool {
  any placement in @placements {
    placement is :shared(core) and fit_one_core(shares_on(core, @placements, @shares) + [share])
  }
}

spec fn Plan.is_most_room(self, ticks: Int, period: Period) -> Bool {
  every work: Cost { @has_room(Share { work, period }) == (work <= ticks) }
}

pub spec fn is_placed(core: Int, placements: [Placement]) -> Bool {
  any placement in placements { placement.cores().has(core) }
}

spec fn are_apart(one: Placement, other: Placement) -> Bool {
  every core in one.cores() { not other.cores().has(core) }
}

pub fn Plan.new(cores: Size) -> Plan {
  Plan { cores, placements: [], shares: proof_only([]), used: 0, shared_cores: [] }
}

// Counts the cores that no mix uses.
pub fn Plan.free_cores(self) -> Size { @cores - @used }

pub fn Plan.admit(edit self, graph: Graph, period: Period) -> MixId fails Refusal {
  // No mix that was already here is moved.
  claim if fails { identical(self, old self) }
  claim if succeeds {
    @placements.size == result + 1 and @placements[..result] == old @placements
  }

  claim if succeeds {
    @shares == old @shares + [Share { work: graph.work, period }]
  }

  claim @cores == old @cores

  // A heavy mix gets all the cores that it needs, and only a light one shares.
  claim if succeeds {
    match @placements[result] {
      :dedicated(cores) => graph.work > period and cores.size == sizing.cores_needed(graph, period)
      :shared(_) => graph.work <= period
    }
  }

  claim if succeeds and @placements[result] is :dedicated(cores) {
    sizing.are_enough(cores.size, graph, period)
  }

  // The chain is blamed exactly when it's too long, and capacity only when the cores ran out.
  claim (fails :chain(_)) == (graph.chain > period)
  claim (fails :no_effects) == (graph.effects.size == 0)
  claim if fails :capacity(_) { (old self).free_cores() < sizing.cores_needed(graph, period) }

  // A light mix is refused exactly when no core is free, and no shared one has room.
  claim if graph.effects.size > 0 and graph.work <= period {
    fails
      == ((old self).free_cores() == 0
        and not (old self).has_room(Share { work: graph.work, period }))
  }

  // A refusal's numbers are true.
  claim if fails :chain(long) { long.length == graph.chain and long.period == period }
  claim if fails :capacity(:cores(short)) {
    graph.work > period
      and short.needed == sizing.cores_needed(graph, period)
      and short.free == (old self).free_cores()
  }

  claim if fails :capacity(:ticks(short)) {
    short.free < short.needed
      and short.needed == graph.work
      and graph.work <= period
      and (old self).is_most_room(short.free, period)
  }

  if graph.effects.is_empty() { fail :no_effects }
  if graph.chain > period {
    effects = graph.longest_chain().map(id => graph.effects[id].name)
    fail :chain(LongChain { effects, length: graph.chain, period })
  }

  share = Share { work: graph.work, period }
  if graph.work > period {
    @dedicate(sizing.cores_needed(graph, period), share)
  } else {
    @share(share)
  }

  @placements.size - 1
}

fn Plan.dedicate(edit self, needed: Size, share: Share) fails Refusal {
  claim fails == (needed > (old self).free_cores())
  claim if fails refusal {
    identical(self, old self)
      and refusal == :capacity(:cores(Shortfall { needed, free: @free_cores() }))
  }

  claim if succeeds {
    @placements == old @placements + [:dedicated(range_list(old @used, @used))]
      and @shares == old @shares + [share]
  }

  free = @free_cores()
  if needed > free { fail :capacity(:cores(Shortfall { needed, free })) }

  @placements.push(:dedicated(List.filled_by(needed, at => Size(@used + at))))
  @shares = proof_only(@shares + [share])
  @used += needed
}

// Takes the first shared core with room. A free core is the last resort, since a heavy mix could
// use it.
fn Plan.share(edit self, share: Share) fails Refusal {
  proved require 1 <= share.work <= share.period
  claim fails == ((old self).free_cores() == 0 and not (old self).has_room(share))
  claim if fails refusal {
    identical(self, old self)
      and refusal is :capacity(:ticks(short))
      and short.free < short.needed
      and short.needed == share.work
      and @is_most_room(short.free, share.period)
  }

  claim if succeeds {
    @placements.size == old @placements.size + 1
      and @placements[..old @placements.size] == old @placements
      and @placements[old @placements.size] is :shared(_)
      and @shares == old @shares + [share]
  }

  Share { work, period } = share
  at = @shared_cores.find_where(open => work <= open.headroom.ticks_per(period)) else {
    if @free_cores() == 0 {
      fail :capacity(:ticks(Shortfall { needed: work, free: @most_room(period) }))
    }

    @shared_cores.push(SharedCore { core: @used, headroom: Headroom.whole_core() })
    @used += 1
    @shared_cores.size - 1
  }

  @shared_cores[at].headroom.reserve(work, period)
  core = @shared_cores[at].core
  prove @shared_cores[at].headroom.shares == shares_on(core, @placements, @shares) + [share]
  @placements.push(:shared(core))
  @shares = proof_only(@shares + [share])
  prove @shared_cores[at].headroom.shares == shares_on(core, @placements, @shares)
  prove fit_one_core(shares_on(core, @placements, @shares))
  prove every other: Size {
    other == core
      or shares_on(other, @placements, @shares) == shares_on(other, old @placements, old @shares)
  }
}

// Returns the ticks that the emptiest shared core can spare in each period.
fn Plan.most_room(self, period: Period) -> Int {
  claim @is_most_room(result, period)

  var most = 0
  for at, open in @shared_cores {
    invariant every work: Cost {
      (work <= most) == any seen in @shared_cores[..at] {
        fit_one_core(seen.headroom.shares + [Share { work, period }])
      }
    }

    most = max(most, open.headroom.ticks_per(period))
  }

  most
}

// Admission: which mixes are accepted, and which cores each one runs on.
import ./effect_graph { Graph }
import ./headroom { Headroom }
import ./refusal { LongChain, Refusal, Shortfall }
import ./sizing
import ./ticks { Period, Ticks }

// Accepted mixes are numbered from 0, in the order that they were added.
pub type MixId = Int

// The cores from `first` up to, but not including, `first + count`.
pub data CoreRange { first: Size, count: Size }

pub type Placement = dedicated(CoreRange) | shared(Size)

pub fn Placement.cores(self) -> CoreRange {
  match self {
    :dedicated(cores) => cores
    :shared(core) => CoreRange { first: core, count: 1 }
  }
}

type SharedCore { core: Size, headroom: Headroom }

// Cores are handed out in order, so those from `used` on are free.
pub type Plan {
  pub readonly cores: Size,
  pub readonly placements: List<Placement>,
  used: Size,
  shared_cores: List<SharedCore>,
}
  // A dedicated core runs only one mix.
  claim every i, one in @placements {
    every j, other in @placements {
      if i != j and one is :dedicated(_) { are_apart(one, other) }
    }
  }

  // No mix is given a core that doesn't exist.
  claim @used <= @cores
  claim every placement in @placements { end_of(placement) <= @used }

  claim every open in @shared_cores { open.core < @used }
  claim every open in @shared_cores {
    every placement in @placements {
      if placement is :dedicated(range) { not range.first <= open.core < range.first + range.count }
    }
  }

spec fn end_of(placement: Placement) -> Int { placement.cores().first + placement.cores().count }

spec fn are_apart(one: Placement, other: Placement) -> Bool {
  end_of(one) <= other.cores().first or end_of(other) <= one.cores().first
}

pub fn Plan.new(cores: Size) -> Plan { Plan { cores, placements: [], used: 0, shared_cores: [] } }

// Counts the cores that no mix uses.
pub fn Plan.free_cores(self) -> Size { @cores - @used }

pub fn Plan.admit(edit self, graph: Graph, period: Period) -> MixId fails Refusal {
  // No mix that was already here is moved.
  claim if fails { identical(self, old self) }
  claim if succeeds {
    @placements.size == result + 1 and @placements[..result] == old @placements
  }

  claim @cores == old @cores

  // A heavy mix gets all the cores that it needs, and only a light one shares.
  claim if succeeds {
    match @placements[result] {
      :dedicated(range) => graph.work > period and range.count == sizing.cores_needed(graph, period)
      :shared(_) => graph.work <= period
    }
  }

  // The chain is blamed exactly when it's too long, and capacity only when the cores ran out.
  claim (fails :chain(_)) == (graph.chain > period)
  claim (fails :no_effects) == (graph.effects.size == 0)
  claim if fails :capacity(_) { (old self).free_cores() < sizing.cores_needed(graph, period) }

  if graph.effects.is_empty() { fail :no_effects }
  if graph.chain > period {
    effects = graph.longest_chain().map(id => graph.effects[id].name)
    fail :chain(LongChain { effects, length: graph.chain, period })
  }

  placement: Placement = if graph.work > period {
    :dedicated(@dedicate(sizing.cores_needed(graph, period)))
  } else {
    :shared(@share(graph.work, period))
  }

  @placements.push(placement)
  @placements.size - 1
}

fn Plan.dedicate(edit self, needed: Int) -> CoreRange fails Refusal {
  free = @free_cores()
  if needed > free { fail :capacity(:cores(Shortfall { needed, free })) }

  range = CoreRange { first: @used, count: needed }
  @used += needed
  range
}

// Takes the first shared core with room. A free core is the last resort, since a heavy mix could
// use it.
fn Plan.share(edit self, work: Ticks, period: Period) -> Size fails Refusal {
  at = @shared_cores.find_where(open => work <= open.headroom.ticks_per(period)) else {
    if @free_cores() == 0 {
      free = @shared_cores.map(open => open.headroom.ticks_per(period)).max() else 0
      fail :capacity(:ticks(Shortfall { needed: work, free }))
    }

    @shared_cores.push(SharedCore { core: @used, headroom: Headroom.whole_core() })
    @used += 1
    @shared_cores.size - 1
  }

  @shared_cores[at].headroom.reserve(work, period)
  @shared_cores[at].core
}

// Where a mix plays, and what it holds there.
import ./effect_graph { Graph }
import ./headroom { Share, larger, no_share, whole_share }
import ./sizing
import ./ticks { Period }

// Dedicated cores are listed from the lowest up. A mix that's gone is nowhere.
pub type Placement = dedicated(List<Size>) | shared(Size) | nowhere

pub fn Placement.cores(self) -> List<Size> {
  match self {
    :dedicated(cores) => cores
    :shared(core) => [core]
    :nowhere => []
  }
}

pub spec fn Placement.dedicates(self, core: Int) -> Bool {
  self is :dedicated(cores) and any each in cores { each == core }
}

pub spec fn Placement.shares(self, core: Int) -> Bool { self is :shared(own) and own == core }

pub spec fn Placement.has(self, core: Int) -> Bool { @dedicates(core) or @shares(core) }

// A placement, with the work and period of the graph that plays there.
pub data Place { placement: Placement = :nowhere, share: Share = no_share }

// A heavy mix gets all the cores that it needs, and only a light one shares.
pub spec fn Place.suits(self, graph: Graph, period: Period) -> Bool {
  graph.effects.size > 0 and @share == Share { work: graph.work, period } and match @placement {
    :dedicated(cores) => graph.work > period
      and cores.all_distinct(core => core)
      and sizing.are_enough(cores.size, graph, period)
    :shared(_) => graph.work <= period
    :nowhere => false
  }
}

// A mix's change of place. Until its handover it has only a `next`, which is nowhere if the mix is
// leaving. Afterward it has only a `previous`, whose cores are free. Giving that place's share back
// would allocate, so it's kept until the mix is settled.
pub data Move { next: Place = Place {}, previous: Place = Place {} }

pub fn Move.is_made(self) -> Bool { @previous.placement is not :nowhere }

pub spec fn Move.has_one_end(self) -> Bool {
  if @is_made() { @next == Place {} } else { @previous == Place {} }
}

// The end that the mix isn't playing at, where it has a share all the same.
pub fn Move.far_end(self) -> read Place {
  if @is_made() { @previous } else { @next }
}

// The place where a mix plays, and any move that it's making.
pub data Holding { here: Place = Place {}, move: Move = Move {} }

pub spec fn Holding.moved(self) -> Holding {
  Holding { here: @move.next, move: Move { previous: @here } }
}

pub spec fn Holding.holds_on(self, core: Int) -> Int {
  Int(@here.placement.has(core)) + Int(@move.next.placement.has(core))
}

pub spec fn Holding.has(self, core: Int) -> Bool {
  @here.placement.has(core) or @move.far_end().placement.has(core)
}

pub spec fn Holding.dedicates(self, core: Int) -> Bool {
  @here.placement.dedicates(core) or @move.far_end().placement.dedicates(core)
}

pub spec fn Holding.shares(self, core: Int) -> Bool {
  @here.placement.shares(core) or @move.far_end().placement.shares(core)
}

// It takes all of a core that's dedicated in either place, which leaves no room for another mix.
pub fn Holding.share_of(self, core: Size) -> Share {
  larger(@here.share_of(core), @move.far_end().share_of(core))
}

fn Place.share_of(self, core: Size) -> Share {
  match @placement {
    :dedicated(cores) if cores.has(core) => whole_share
    :shared(own) if own == core => @share
    else => no_share
  }
}

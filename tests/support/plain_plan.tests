// The plainest way to admit mixes and changes, which works everything out afresh for each call.
import mixcores { Cutback, Graph, MixId, Placement, Refusal, Shortfall, Status }
import ../../src/sizing
import ./plain { Spot }

// Every period in these sessions divides this.
pub const cycle = 720_720

pub data Member { status: Status, here: Spot?, next: Spot? = none }

// The cores are listed from the lowest up.
pub data PlainPlan { cores: List<Size>, members: List<Member> = [] }

pub fn PlainPlan.new(count: Size) -> PlainPlan {
  PlainPlan { cores: List.filled_by(count, core => Size(core)) }
}

pub fn PlainPlan.set_cores(edit self, count: Size) fails Refusal {
  (to_go, free) = (@cores.size - count, @free_cores())
  if free.size < to_go { fail :cores_held(Cutback { to_go, free: free.size }) }

  for core in reverse free {
    if @cores.size > count { @cores.retain(each => each != core) }
  }

  for core in 0..count {
    if @cores.size < count { @cores.push_unique(core) }
  }

  @cores.sort()
}

fn Member.spots(self) -> List<Spot> { [@here, @next].filter_map(spot => spot) }

// Returns the places of every mix but one.
fn PlainPlan.others(self, mix: MixId) -> List<Placement> {
  var placements = List<Placement>()
  for id, member in @members {
    if id != mix { placements += member.spots().map(spot => spot.placement) }
  }

  placements
}

pub fn PlainPlan.free_cores(self, mix: MixId = -1) -> List<Size> {
  held = @others(mix).flat_map(placement => placement.cores())
  @cores.filter(core => not held.has(core))
}

// Returns the ticks in each period that the other mixes leave on a core.
fn PlainPlan.room(self, mix: MixId, core: Size, period: Int) -> Int {
  if @others(mix).any(placement => placement is :dedicated(cores) and cores.has(core)) { return 0 }

  var busy = 0
  for id, member in @members {
    if id == mix { continue }
    spots = member.spots().filter(spot => spot.placement == :shared(core))
    busy += spots.map(spot => spot.graph.work * cycle / spot.period).max() else 0
  }

  (cycle - busy) * period / cycle
}

// A new mix has the next id.
pub fn PlainPlan.place(self, mix: MixId, graph: Graph, period: Int) -> Placement fails Refusal {
  if @members.get(mix)?.status is some(:leaving | :gone) { fail :departed }

  own = @members.get(mix)?.here?.placement else Placement.nowhere
  unheld = @free_cores(mix)
  free = unheld.filter(core => not own.cores().has(core))
  if graph.work > period {
    needed = sizing.cores_needed(graph, period)
    cores = own.cores().filter(core => unheld.has(core)) + free
    if needed > cores.size {
      fail :capacity(:cores(Shortfall { needed, free: cores.size }))
    }

    return :dedicated(cores[..needed].sorted())
  }

  if own is :shared(core) and @room(mix, core, period) >= graph.work { return own }
  others = @others(mix)
  shared = @cores.filter(core => others.has(:shared(core)))
  if shared.first_where(core => @room(mix, core, period) >= graph.work) is some(core) {
    return :shared(core)
  }

  if own is :dedicated(cores) { return :shared(cores[0]) }
  if free is [lowest, ..] { return :shared(lowest) }
  most = shared.map(core => @room(mix, core, period)).max() else 0
  fail :capacity(:ticks(Shortfall { needed: graph.work, free: most }))
}

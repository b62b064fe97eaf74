// The cores in which some mix holds a share, and the room that's left on each.
import ./headroom { Headroom, Share, denominator, fit_one_core, numerator }
import ./placement { Place }
import ./ticks { Cost, Period, Ticks }

// The share of one core that a mix holds.
pub spec data Stake { mix: Int, share: Share }

pub spec fn shares_of(stakes: [Stake]) -> [Share] { stakes.map(stake => stake.share) }

pub spec fn leave_room(stakes: [Stake], share: Share) -> Bool {
  fit_one_core(shares_of(stakes) + [share])
}

// Whether a mix uses no more of a core than it holds.
pub spec fn Stake.is_within(self, held: [Stake]) -> Bool {
  @share.work == 0 or any stake in held { stake.mix == @mix and @share.is_at_most(stake.share) }
}

type Room { core: Size, headroom: Headroom, mixes: Int, stakes: ProofOnly<List<Stake>> }
  claim @headroom.shares == shares_of(@stakes), @mixes == @stakes.size

// They're in order of core.
pub type Rooms { rooms: List<Room> }
  claim every later, room in @rooms {
    room.mixes > 0 and every at in 0..later { @rooms[at].core < room.core }
  }

pub spec fn Rooms.stakes_in(self, core: Int) -> [Stake] {
  opaque

  claim fit_one_core(shares_of(result))
  claim every room in @rooms { room.core != core or room.stakes == result }
  claim result.size == 0 or any room in @rooms { room.core == core }

  if @rooms.first_where(room => room.core == core) is some(room) { room.stakes } else { [] }
}

// Whether a core is already shared, and could take this share too.
pub spec fn Rooms.has_room_on(self, core: Int, share: Share) -> Bool {
  @stakes_in(core).size > 0 and leave_room(@stakes_in(core), share)
}

// Whether a mix has a stake that covers this place, if that's on a shared core.
pub spec fn Rooms.back(self, mix: Int, place: Place) -> Bool {
  if place.placement is :shared(core) {
    Stake { mix, share: place.share }.is_within(@stakes_in(core))
  }
}

pub fn Rooms.new() -> Rooms {
  claim every core: Int { result.stakes_in(core).size == 0 }

  Rooms { rooms: [] }
}

// Returns where a core's room is, or would go.
fn Rooms.position(self, core: Size) -> Size {
  claim result <= @rooms.size
  claim every at, room in @rooms { (at < result) == (room.core < core) }
  claim every at, room in @rooms { room.core != core or at == result }

  @rooms.partition_point(room => room.core < core)
}

// Whether a share would fit on a core, which needn't be shared yet.
pub fn Rooms.fits(self, core: Size, share: Share) -> Bool {
  claim result == leave_room(@stakes_in(core), share)

  if @rooms.get(@position(core)) is some(room) and room.core == core {
    share.work <= room.headroom.ticks_per(share.period)
  } else {
    share.work <= share.period
  }
}

pub fn Rooms.lowest_with_room(self, share: Share) -> Size? {
  claim if result is some(core) { @has_room_on(core, share) }
  claim every other: Size {
    if @has_room_on(other, share) { result is some(core) and core <= other }
  }

  @rooms.first_where(room => share.work <= room.headroom.ticks_per(share.period))?.core
}

// Returns the ticks that the emptiest shared core can spare in each period.
pub fn Rooms.most_room(self, period: Period) -> Ticks {
  claim every work: Cost {
    (work <= result) == any core: Size { @has_room_on(core, Share { work, period }) }
  }

  var most: Ticks = 0
  for at, room in @rooms {
    invariant every work: Cost {
      (work <= most) == any seen in @rooms[..at] { @has_room_on(seen.core, Share { work, period }) }
    }

    most = max(most, room.headroom.ticks_per(period))
  }

  most
}

internal fn Rooms.reserve(edit self, core: Size, mix: ProofOnly<Int>, share: Share) {
  proved require leave_room(@stakes_in(core), share)
  claim @stakes_in(core) == (old self).stakes_in(core) + [Stake { mix, share }]
  claim every other: Int {
    other == core or @stakes_in(other) == (old self).stakes_in(other)
  }

  at = @position(core)
  if @rooms.get(at)?.core != core {
    @rooms.insert(at, Room {
      core,
      headroom: Headroom.whole_core(),
      mixes: 0,
      stakes: proof_only([]),
    })
  }

  edit room = @rooms[at]
  room.headroom.reserve(share.work, share.period)
  room.mixes += 1
  room.stakes = proof_only(room.stakes + [Stake { mix, share }])
}

internal fn Rooms.release(edit self, core: Size, mix: ProofOnly<Int>, share: Share) {
  proved require @stakes_in(core).has(Stake { mix, share })
  proved require @stakes_in(core).all_distinct(stake => stake.mix)
  claim @stakes_in(core) == (old self).stakes_in(core).filter(stake => stake.mix != mix)
  claim leave_room(@stakes_in(core), share)
  claim every other: Int {
    other == core or @stakes_in(other) == (old self).stakes_in(other)
  }

  at = @position(core)
  edit room = @rooms[at]
  spec position = room.stakes.find(Stake { mix, share }) else 0
  proof only_stake_goes(room.stakes, position, mix)
  room.headroom.release(share, proof_only(position))
  room.mixes -= 1
  room.stakes = proof_only(room.stakes.without(position))
  if room.mixes == 0 { _ = @rooms.remove(at) }
}

proof fn only_stake_goes(stakes: [Stake], at: Int, mix: Int) {
  require stakes.all_distinct(stake => stake.mix), stakes.get(at)?.mix == mix
  claim stakes.without(at) == stakes.filter(stake => stake.mix != mix)
}

pub proof fn what_is_used_fits(used: [Stake], held: [Stake]) {
  require used.all_distinct(stake => stake.mix), every stake in used { stake.is_within(held) }
  require fit_one_core(shares_of(held))
  claim fit_one_core(shares_of(used))

  less_is_used_than_held(used, held)
  (part, whole) = (total_of(used), total_of(held))
  prove part.over * whole.under <= part.under * whole.under
}

spec data Fraction { over: Int, under: Int }

spec fn total_of(stakes: [Stake]) -> Fraction {
  Fraction { over: numerator(shares_of(stakes)), under: denominator(shares_of(stakes)) }
}

spec fn Fraction.plus(self, share: Share) -> Fraction {
  Fraction { over: @over * share.period + share.work * @under, under: @under * share.period }
}

spec fn Fraction.is_at_most(self, other: Fraction) -> Bool {
  opaque

  @over * other.under <= other.over * @under
}

proof fn less_is_used_than_held(used: [Stake], held: [Stake]) {
  require used.all_distinct(stake => stake.mix), every stake in used { stake.is_within(held) }
  decreases used.size

  claim total_of(used).is_at_most(total_of(held))

  first = used.first() else return
  others = used.without(0)
  stake_is_set_apart(used, 0)
  if held.find_where(stake => stake.mix == first.mix and first.share.is_at_most(stake.share))
      is some(at) {
    less_is_used_than_held(others, held.without(at))
    sums_keep_their_order(total_of(others), total_of(held.without(at)), first.share, held[at].share)
  } else {
    less_is_used_than_held(others, held)
  }
}

proof fn stake_is_set_apart(stakes: [Stake], at: Int) {
  require 0 <= at < stakes.size
  claim total_of(stakes) == total_of(stakes.without(at)).plus(stakes[at].share)

  prove shares_of(stakes.without(at)) == shares_of(stakes).without(at)

  headroom.any_share_can_go_last(shares_of(stakes), at)
}

proof fn sums_keep_their_order(low: Fraction, high: Fraction, small: Share, large: Share) {
  require low.is_at_most(high), small.is_at_most(large), low.under >= 1, high.under >= 1
  claim low.plus(small).is_at_most(high.plus(large))
}

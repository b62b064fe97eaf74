// How much of a shared core is still unpromised.
//
// Earliest-deadline-first meets every deadline exactly when the mixes' shares, work / period, add
// up to at most 1. Rounding would either overfill a core or refuse three thirds, so this is exact.

import big { Integer }
import ./ticks { Period, Ticks }

// A mix's share of a core is `work / period`.
pub data Share { work: Ticks, period: Period }

pub const no_share = Share { work: 0, period: 1 }
pub const whole_share = Share { work: 1, period: 1 }

pub spec fn Share.is_at_most(self, other: Share) -> Bool {
  @work * other.period <= other.work * @period
}

// Of two equal shares it returns the one with the longer period, so their order doesn't matter.
pub fn larger(a: Share, b: Share) -> Share {
  claim a.is_at_most(result), b.is_at_most(result)

  excess = i128(a.work) * b.period - i128(b.work) * a.period
  if excess > 0 or (excess == 0 and a.period > b.period) { a } else { b }
}

// The shares add up to `numerator / denominator`.
pub spec fn numerator(shares: [Share]) -> Int {
  claim result >= 0

  last = shares.last() else return 0
  others = shares[..shares.size - 1]
  numerator(others) * last.period + last.work * denominator(others)
}

pub spec fn denominator(shares: [Share]) -> Int {
  claim result >= 1

  last = shares.last() else return 1
  denominator(shares[..shares.size - 1]) * last.period
}

pub spec fn fit_one_core(shares: [Share]) -> Bool { numerator(shares) <= denominator(shares) }

// The core is free for `free` ticks in every `cycle`, which divides the periods' least
// common multiple.
pub type Headroom { free: Integer, cycle: Integer, pub readonly shares: ProofOnly<List<Share>> }
  claim 0 <= @free.value() <= @cycle.value(), @cycle.value() >= 1
  claim fit_one_core(@shares)

  // What's free is exactly 1 less the shares.
  claim @free.value() * denominator(@shares)
    == @cycle.value() * (denominator(@shares) - numerator(@shares))

pub fn Headroom.whole_core() -> Headroom {
  claim result.shares.size == 0

  Headroom { free: Integer.from_int(1), cycle: Integer.from_int(1), shares: proof_only([]) }
}

// Returns the most work that a new mix with this period could bring.
pub fn Headroom.ticks_per(self, period: Period) -> Ticks {
  claim every work: Ticks {
    (work <= result) == fit_one_core(@shares + [Share { work, period }])
  }

  division = @free.mul_int(period).div_rem_floor(@cycle) else never
  ticks = division.quotient.to_int() else never
  prove every work: Ticks {
    (work <= ticks) == fit_one_core(@shares + [Share { work, period }])
  } by {
    fits_what_is_free(self, Share { work, period })
  }

  ticks
}

internal fn Headroom.reserve(edit self, work: Ticks, period: Period) {
  proved require fit_one_core(@shares + [Share { work, period }])
  claim @shares == old @shares + [Share { work, period }]

  proof fits_what_is_free(self, Share { work, period })
  free = @free.mul_int(period).sub(@cycle.mul_int(work))
  cycle = @cycle.mul_int(period)
  spec shares = @shares + [Share { work, period }]
  spec whole = denominator(shares)
  spec part = whole - numerator(shares)

  // Keeping the least common multiple stops the numbers growing when periods repeat.
  common = common_factor(@cycle, period)
  @free = divide_exactly(free, common)
  @cycle = divide_exactly(cycle, common)
  @shares = proof_only(shares)
  proof cancel(@free.value() * whole, @cycle.value() * part, common.value())
}

// Gives back a share, which is at this position among those that were reserved.
internal fn Headroom.release(edit self, share: Share, at: ProofOnly<Int>) {
  proved require @shares.get(at) == share
  claim @shares == (old @shares).without(at), fit_one_core(@shares + [share])

  Share { work, period } = share
  free = @free.mul_int(period).add(@cycle.mul_int(work))
  cycle = @cycle.mul_int(period)
  spec shares = @shares.without(at)
  spec whole = denominator(shares)
  spec part = whole - numerator(shares)
  proof any_share_can_go_last(@shares, at)
  prove free.value() * whole == cycle.value() * part

  // The second factor is what only this period needed. Without it, the numbers would grow with
  // every period that the core has ever had.
  first = common_factor(@cycle, period)
  common = first.mul(common_factor(divide_exactly(free, first), period))
  @free = divide_exactly(free, common)
  @cycle = divide_exactly(cycle, common)
  @shares = proof_only(shares)
  proof cancel(@free.value() * whole, @cycle.value() * part, common.value())
}

fn common_factor(number: Integer, period: Period) -> Integer {
  claim result.value() >= 0

  number.magnitude.gcd(Integer.from_int(period).magnitude).to_integer()
}

// big's gcd is only tested, so this checks that its answer is a factor.
fn divide_exactly(number: Integer, factor: Integer) -> Integer {
  claim result.value() * factor.value() == number.value(), factor.value() != 0

  division = number.div_rem_floor(factor) else panic("a common factor isn't 0")
  if not division.remainder.is_zero() { panic("a common factor leaves no remainder") }
  division.quotient
}

proof fn fits_what_is_free(headroom: Headroom, share: Share) {
  shares = headroom.shares + [share]
  left = headroom.free.value() * share.period - headroom.cycle.value() * share.work
  claim left * denominator(shares)
    == headroom.cycle.value() * share.period * (denominator(shares) - numerator(shares))
  claim fit_one_core(shares) == (left >= 0)
}

pub proof fn any_share_can_go_last(shares: [Share], at: Int) {
  require 0 <= at < shares.size

  (share, others) = (shares[at], shares.without(at))
  claim denominator(shares) == denominator(others) * share.period
  claim numerator(shares) == numerator(others) * share.period + share.work * denominator(others)

  earlier = shares[..shares.size - 1]
  if at < earlier.size {
    any_share_can_go_last(earlier, at)
    prove others[..others.size - 1] == earlier.without(at), others.last() == shares.last()
  }
}

pub proof fn no_share_is_whole(shares: [Share], at: Int, another: Share) {
  require 0 <= at < shares.size, fit_one_core(shares + [another]), another.work > 0
  claim shares[at].work < shares[at].period

  prove numerator(shares) < denominator(shares)

  any_share_can_go_last(shares, at)
}

pub proof fn smaller_share_fits(shares: [Share], smaller: Share, share: Share) {
  require fit_one_core(shares + [share]), smaller.is_at_most(share)
  claim fit_one_core(shares + [smaller])

  (whole, part) = (denominator(shares), denominator(shares) - numerator(shares))
  prove share.work * whole <= part * share.period
}

proof fn cancel(a: Int, b: Int, factor: Int) {
  require factor != 0, a * factor == b * factor
  claim a == b
}

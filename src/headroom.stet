// How much of a shared core is still unpromised.
//
// Earliest-deadline-first meets every deadline exactly when the mixes' shares, work / period, add
// up to at most 1. Rounding would either overfill a core or refuse three thirds, so this is exact.

import big { Integer }
import ./ticks { Period, Ticks }

// A mix's share of a core is `work / period`.
pub data Share { work: Ticks, period: Period }

// The shares add up to `numerator / denominator`.
pub spec fn numerator(shares: [Share]) -> Int {
  claim result >= 0

  last = shares.last() else return 0
  others = shares[..shares.size - 1]
  numerator(others) * last.period + last.work * denominator(others)
}

pub spec fn denominator(shares: [Share]) -> Int {
  claim result >= 1

  last = shares.last() else return 1
  denominator(shares[..shares.size - 1]) * last.period
}

pub spec fn fit_one_core(shares: [Share]) -> Bool { numerator(shares) <= denominator(shares) }

// The core is free for `free` ticks in every `cycle`, which is a multiple of each mix's period.
pub type Headroom { free: Integer, cycle: Integer, pub readonly shares: ProofOnly<List<Share>> }
  claim 0 <= @free.value() <= @cycle.value(), @cycle.value() >= 1
  claim fit_one_core(@shares)

  // What's free is exactly 1 less the shares.
  claim @free.value() * denominator(@shares)
    == @cycle.value() * (denominator(@shares) - numerator(@shares))

pub fn Headroom.whole_core() -> Headroom {
  claim result.shares.size == 0

  Headroom { free: Integer.from_int(1), cycle: Integer.from_int(1), shares: proof_only([]) }
}

// Returns the most work that a new mix with this period could bring.
pub fn Headroom.ticks_per(self, period: Period) -> Ticks {
  claim every work: Ticks {
    (work <= result) == fit_one_core(@shares + [Share { work, period }])
  }

  division = @free.mul_int(period).div_rem_floor(@cycle) else never
  ticks = division.quotient.to_int() else never
  prove every work: Ticks {
    (work <= ticks) == fit_one_core(@shares + [Share { work, period }])
  } by {
    fits_what_is_free(self, Share { work, period })
  }

  ticks
}

internal fn Headroom.reserve(edit self, work: Ticks, period: Period) {
  proved require fit_one_core(@shares + [Share { work, period }])
  claim @shares == old @shares + [Share { work, period }]

  proof fits_what_is_free(self, Share { work, period })
  free = @free.mul_int(period).sub(@cycle.mul_int(work))
  cycle = @cycle.mul_int(period)
  spec shares = @shares + [Share { work, period }]
  spec whole = denominator(shares)
  spec part = whole - numerator(shares)

  // Keeping the least common multiple stops the numbers growing when periods repeat.
  common = @cycle.magnitude.gcd(Integer.from_int(period).magnitude).to_integer()
  @free = divide_exactly(free, common)
  @cycle = divide_exactly(cycle, common)
  @shares = proof_only(shares)
  proof cancel(@free.value() * whole, @cycle.value() * part, common.value())
}

// big's gcd is only tested, so this checks that its answer is a factor.
fn divide_exactly(number: Integer, factor: Integer) -> Integer {
  claim result.value() * factor.value() == number.value(), factor.value() != 0

  division = number.div_rem_floor(factor) else panic("a common factor isn't 0")
  if not division.remainder.is_zero() { panic("a common factor leaves no remainder") }
  division.quotient
}

proof fn fits_what_is_free(headroom: Headroom, share: Share) {
  shares = headroom.shares + [share]
  left = headroom.free.value() * share.period - headroom.cycle.value() * share.work
  claim left * denominator(shares)
    == headroom.cycle.value() * share.period * (denominator(shares) - numerator(shares))
  claim fit_one_core(shares) == (left >= 0)
}

proof fn cancel(a: Int, b: Int, factor: Int) {
  require factor != 0, a * factor == b * factor
  claim a == b
}

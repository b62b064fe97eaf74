// How much of a shared core is still unpromised.
//
// Earliest-deadline-first meets every deadline exactly when the mixes' shares, work / period, add
// up to at most 1. Rounding would either overfill a core or refuse three thirds, so this is exact.
import big { Integer }
import ./ticks { Period, Ticks }

// The core is free for `free` ticks in every `cycle`, which is a multiple of each mix's period.
pub type Headroom { free: Integer, cycle: Integer }

pub fn Headroom.whole_core() -> Headroom {
  Headroom { free: Integer.from_int(1), cycle: Integer.from_int(1) }
}

// Returns the most work that a new mix with this period could bring.
pub fn Headroom.ticks_per(self, period: Period) -> Ticks {
  divide(@free.mul_int(period), @cycle).to_int() else panic("at most the whole core is free")
}

pub fn Headroom.reserve(edit self, work: Ticks, period: Period) {
  free = @free.mul_int(period).sub(@cycle.mul_int(work))
  if free.negative { panic("a mix is only placed on a core that has room for it") }

  // Keeping the least common multiple stops the numbers growing when periods repeat.
  common = @cycle.magnitude.gcd(Integer.from_int(period).magnitude).to_integer()
  @free = divide(free, common)
  @cycle = divide(@cycle.mul_int(period), common)
}

fn divide(number: Integer, divisor: Integer) -> Integer {
  division = number.div_rem_floor(divisor) else panic("periods are positive")
  division.quotient
}

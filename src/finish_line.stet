// The effects that are running on a mix's dedicated cores, and which of them finishes first.
//
// A slot is a core's position among the mix's own. The lowest slot wins a tie.
import ./effect_graph { EffectId }
import ./ticks { Ticks, max_ticks }
import ./tournament { Tournament, vacant }

pub data Run { finish: Int, slot: Size, effect: EffectId }

pub trait FinishLine {
  // If nothing is running, this finishes after the last tick.
  first(self) -> Run

  // Starts an effect on an idle slot.
  add(edit self, slot: Size, effect: EffectId, now: Ticks, duration: Ticks)

  // Starts an effect on the first one's slot, just as that finishes. That has to be before the
  // last tick, or a short line's key could overflow.
  replace_first(edit self, effect: EffectId, duration: Ticks)

  remove_first(edit self)
}

// A time leaves three bits of a u64 spare, which is room for this many slots.
pub const max_short = 8

const empty_key = u64.max_value()

// For up to n slots. Each key is a finish time and then a slot, and they're kept sorted. With n
// known, the keys stay in registers, and sorting them takes no branch.
pub type ShortLine<n> { keys: [u64; n], effects: [EffectId; max_short] }

pub fn ShortLine.new() -> ShortLine<n> {
  ShortLine { keys: [empty_key; n], effects: [0; max_short] }
}

// Times after the last tick never come, so one key does for all of them.
fn key(finish: Int, slot: Size) -> u64 { u64(min(finish, max_ticks + 1)) * max_short + u64(slot) }

pub ShortLine<n> is FinishLine {
  inline fn first(self) -> Run {
    slot = Int(@keys[0] % max_short)
    Run { finish: Int(@keys[0] / max_short), slot, effect: @effects[slot] }
  }

  inline fn add(edit self, slot: Size, effect: EffectId, now: Ticks, duration: Ticks) {
    @effects[slot] = effect
    var carried = key(now + duration, slot)
    for at in 0..n {
      (@keys[at], carried) = (min(@keys[at], carried), max(@keys[at], carried))
    }
  }

  inline fn replace_first(edit self, effect: EffectId, duration: Ticks) {
    @effects[@first().slot] = effect
    var carried = @keys[0] + u64(duration) * max_short
    for at in 1..n {
      (@keys[at - 1], carried) = (min(@keys[at], carried), max(@keys[at], carried))
    }

    @keys[n - 1] = carried
  }

  inline fn remove_first(edit self) {
    for at in 1..n { @keys[at - 1] = @keys[at] }
    @keys[n - 1] = empty_key
  }
}

// For any number of slots.
pub type LongLine { finishes: Tournament, effects: List<EffectId> }

pub fn LongLine.new(slots: Size) -> LongLine {
  LongLine { finishes: Tournament.new(slots), effects: List.filled(slots, 0) }
}

pub LongLine is FinishLine {
  fn first(self) -> Run {
    first = @finishes.first()
    Run { finish: first.key, slot: first.slot, effect: @effects[first.slot] }
  }

  fn add(edit self, slot: Size, effect: EffectId, now: Ticks, duration: Ticks) {
    @effects[slot] = effect
    @finishes.set(slot, now + duration)
  }

  fn replace_first(edit self, effect: EffectId, duration: Ticks) {
    first = @finishes.first()
    @add(first.slot, effect, first.key, duration)
  }

  fn remove_first(edit self) { @finishes.set(@finishes.first().slot, vacant) }
}

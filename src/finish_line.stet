// The effects that are running on a mix's dedicated cores, and which of them finishes first.
//
// A slot is a core's position among the mix's own. The lowest slot wins a tie.

part proofs/finish_line

import ./effect_graph { EffectId }
import ./ticks { Ticks, Time, max_ticks }
import ./tournament { Tournament, no_key }

pub data Run { finish: Time, slot: Size, effect: EffectId }

// Times after the last tick never come, so a line needn't tell them apart, or from an idle slot.
pub const never_comes = max_ticks + 1

internal trait FinishLine {
  // When each slot's effect finishes, or `never_comes`.
  spec finishes(self) -> [Int]
  spec slot_effects(self) -> [Int]

  // If nothing is running, this finishes after the last tick.
  first(self) -> Run
    claim every finish in @finishes() { min(result.finish, never_comes) <= finish }
    claim if result.finish <= max_ticks {
      result.slot < @finishes().size
        and @finishes()[result.slot] == result.finish
        and @slot_effects().get(result.slot) == result.effect
    }

  // Starts an effect on an idle slot.
  add(edit self, slot: Size, effect: EffectId, now: Ticks, duration: Ticks)
    proved require slot < @finishes().size and @finishes()[slot] == never_comes
    claim @finishes() == (old self).finishes().with_item_at(slot, min(now + duration, never_comes))
    claim @slot_effects() == (old self).slot_effects().with_item_at(slot, effect)

  // Starts an effect on the first one's slot, just as that finishes.
  replace_first(edit self, effect: EffectId, duration: Ticks)
    // On the last tick, a short line's key could overflow.
    proved require @first().finish < max_ticks
    claim @finishes() == (old self).finishes()
      .with_item_at((old self).first().slot, min((old self).first().finish + duration, never_comes))
    claim @slot_effects() == (old self).slot_effects().with_item_at((old self).first().slot, effect)

  remove_first(edit self)
    proved require @first().finish <= max_ticks
    claim @finishes() == (old self).finishes().with_item_at((old self).first().slot, never_comes)
    claim @slot_effects() == (old self).slot_effects()
}

// A time leaves three bits of a u64 spare, which is room for this many slots.
pub const max_short = 8

const empty_key = u64.max_value()

// For up to n slots. Each key is a finish time and then a slot, and they're kept sorted. With n
// known, the keys stay in registers, and sorting them takes no branch.
pub type ShortLine<n> {
  keys: [u64; n],
  effects: [EffectId; max_short],
  times: ProofOnly<List<Int>>,
}
  claim @times.size <= n, are_keys(@keys, @times)

spec fn is_due(key: u64) -> Bool { key / max_short <= max_ticks }

// Whether the keys are in order, and there's exactly one for each time that will come.
spec fn are_keys(keys: [u64], times: [Int]) -> Bool {
  times.size <= max_short
    and (every time in times { 0 <= time <= never_comes })
    and (every later in 0..keys.size {
      every at in 0..later {
        keys[at] < keys[later] or (keys[at] == keys[later] and not is_due(keys[at]))
      }
    })
    and (every key in keys {
      not is_due(key) or times.get(Int(key % max_short)) == Int(key / max_short)
    })
    and every slot, time in times {
      time == never_comes or keys.has(u64(time * max_short + slot))
    }
}

pub fn ShortLine.new(slots: Size) -> ShortLine<n> {
  require slots <= n, n <= max_short
  claim result.finishes().size == slots, every finish in result.finishes() { finish == never_comes }

  ShortLine {
    keys: [empty_key; n],
    effects: [0; max_short],
    times: proof_only(range_list(0, slots).map(_ => never_comes)),
  }
}

fn key(finish: Int, slot: Size) -> u64 {
  require finish >= 0

  u64(min(finish, never_comes)) * max_short + u64(slot)
}

pub ShortLine<n> is FinishLine {
  spec fn finishes(self) -> [Int] { @times }
  spec fn slot_effects(self) -> [Int] { @effects[..@times.size] }

  inline fn first(self) -> Run {
    slot = Int(@keys[0] % max_short)
    Run { finish: Int(@keys[0] / max_short), slot, effect: @effects[slot] }
  }

  inline fn add(edit self, slot: Size, effect: EffectId, now: Ticks, duration: Ticks) {
    proof last_key_is_spare(@keys, @times, slot)
    @effects[slot] = effect
    var carried = key(now + duration, slot)
    spec added = carried
    for at in 0..n {
      invariant every done in 0..at { @keys[done] == merged_key(old @keys, added, done) }
      invariant every left in at..n { @keys[left] == (old @keys)[left] }
      invariant carried == if at == 0 { added } else { max((old @keys)[at - 1], added) }

      (@keys[at], carried) = (min(@keys[at], carried), max(@keys[at], carried))
    }

    proof key_is_merged(old @keys, @times, added, @keys)
    @times = proof_only(@times.with_item_at(slot, min(now + duration, never_comes)))
  }

  inline fn replace_first(edit self, effect: EffectId, duration: Ticks) {
    spec first = @first()
    spec others = @keys[1..]
    proof first_key_is_removed(@keys, @times)
    @effects[@first().slot] = effect
    var carried = @keys[0] + u64(duration) * max_short
    spec added = carried
    for at in 1..n {
      invariant every done in 0..at - 1 { @keys[done] == merged_key(others, added, done) }
      invariant every left in at..n { @keys[left] == others[left - 1] }
      invariant carried == if at == 1 { added } else { max(others[at - 2], added) }

      (@keys[at - 1], carried) = (min(@keys[at], carried), max(@keys[at], carried))
    }

    @keys[n - 1] = carried
    proof key_is_merged(others, @times.with_item_at(first.slot, never_comes), added, @keys)
    @times = proof_only(@times.with_item_at(first.slot, min(first.finish + duration, never_comes)))
  }

  inline fn remove_first(edit self) {
    spec slot = @first().slot
    proof first_key_is_removed(@keys, @times)
    for at in 1..n { @keys[at - 1] = @keys[at] }
    @keys[n - 1] = empty_key
    prove @keys == (old @keys)[1..] + [empty_key]
    @times = proof_only(@times.with_item_at(slot, never_comes))
  }
}

// For any number of slots.
pub type LongLine { times: Tournament, effects: List<EffectId> }
  claim @effects.size == @times.slots, @effects.size > 0

pub fn LongLine.new(slots: Size) -> LongLine {
  require slots > 0
  claim result.finishes().size == slots, every finish in result.finishes() { finish == never_comes }

  LongLine { times: Tournament.new(slots), effects: List.filled(slots, 0) }
}

pub LongLine is FinishLine {
  spec fn finishes(self) -> [Int] { @times.keys.map(key => min(key, never_comes)) }
  spec fn slot_effects(self) -> [Int] { @effects }

  fn first(self) -> Run {
    first = @times.first()
    Run { finish: first.key, slot: first.slot, effect: @effects[first.slot] }
  }

  fn add(edit self, slot: Size, effect: EffectId, now: Ticks, duration: Ticks) {
    @effects[slot] = effect
    @times.set(slot, now + duration)
  }

  fn replace_first(edit self, effect: EffectId, duration: Ticks) {
    first = @times.first()
    @effects[first.slot] = effect
    @times.set(first.slot, first.key + duration)
  }

  fn remove_first(edit self) { @times.set(@times.first().slot, no_key) }
}

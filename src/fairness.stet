// Why rounds share a core's spare time evenly. None of this runs.
import ./ticks { Time }

// Some ticks, with the mix that had them as spare time, and those that had an unfinished buffer.
pub spec data Span { ticks: Time, taker: Int?, waiting: List<Int> }

// Whether, in every stretch up to now in which a mix has always had an unfinished buffer, no
// other's spare time exceeds its own by more than `most`.
pub spec fn is_even(history: [Span], most: Int) -> Bool {
  every from in 0..history.size {
    every mine: Int {
      every other: Int {
        if has_waited(mine, history[from..]) { lead(other, mine, history[from..]) <= most }
      }
    }
  }
}

spec fn has_waited(mix: Int, stretch: [Span]) -> Bool {
  every span in stretch { span.waiting.has(mix) }
}

spec fn lead(mix: Int, over: Int, stretch: [Span]) -> Int {
  spare_time(mix, stretch) - spare_time(over, stretch)
}

spec fn spare_time(mix: Int, stretch: [Span]) -> Int {
  stretch.sum(span => if span.taker == mix { span.ticks } else { 0 })
}

// The time since the last tick in which no buffer waited.
pub spec fn busy_time(history: [Span]) -> Int {
  claim result >= 0

  last = history.last() else return 0
  if last.ticks > 0 and last.waiting.size == 0 { return 0 }
  busy_time(history[..history.size - 1]) + last.ticks
}

// What's in one of a core's slots.
pub spec data Sharer {
  mix: Int,
  is_present: Bool,
  allowance: Int,
  is_waiting: Bool,  // Whether it has a buffer, or may get one before any time passes.
}

pub spec data Standings {
  history: List<Span>,
  longest_period: Int,
  newcomer_limit: Int,  // This serves as the allowance of every mix that's absent.
  sharers: List<Sharer>,
}

// Whether the history would still be even if any mix had all its allowance, and then a new round's.
pub spec fn Standings.is_fair(self) -> Bool {
  opaque

  claim if result { @is_valid() and is_even(@history, 2 * @longest_period) }

  @is_valid() and every from in 0..@history.size {
    every mine: Int {
      every other: Int { @is_fair_to(mine, other, @history[from..]) }
    }
  }
}

spec fn Standings.is_valid(self) -> Bool {
  @sharers.all_distinct(sharer => sharer.mix) and @has_sound_sharers()
}

spec fn Standings.has_sound_sharers(self) -> Bool {
  @longest_period >= 0 and @newcomer_limit >= 0 and every sharer in @sharers {
    sharer.allowance >= 0 and (sharer.is_present or not sharer.is_waiting)
  }
}

spec fn slot_of(mix: Int, sharers: [Sharer]) -> Int? {
  opaque

  claim match result {
    some(slot) => 0 <= slot < sharers.size and sharers[slot].mix == mix and sharers[slot].is_present
    none => every sharer in sharers { sharer.mix != mix or not sharer.is_present }
  }

  sharers.find_where(sharer => sharer.mix == mix and sharer.is_present)
}

// A mix can't use more than the longest period until it begins, which makes that longer.
spec fn Standings.allowance_of(self, mix: Int) -> Int {
  allowance = if slot_of(mix, @sharers) is some(slot) {
    @sharers[slot].allowance
  } else {
    @newcomer_limit
  }

  min(allowance, @longest_period)
}

spec fn Standings.is_waiting(self, mix: Int) -> Bool {
  slot_of(mix, @sharers) is some(slot) and @sharers[slot].is_waiting
}

spec fn Standings.is_fair_to(self, mine: Int, other: Int, stretch: [Span]) -> Bool {
  if not has_waited(mine, stretch) { return true }
  ahead = lead(other, mine, stretch)
  to_come = @allowance_of(other) - @allowance_of(mine)
  ahead <= 2 * @longest_period and (not @is_waiting(mine) or ahead + to_come <= @longest_period)
}

pub spec fn extended(history: [Span], span: Span) -> [Span] {
  if span.ticks > 0 { history + [span] } else { history }
}

// A span of no time, which records that a mix wasn't yet waiting when it came.
pub spec fn Standings.this_instant(self) -> Span {
  waiting = @sharers.filter(sharer => sharer.is_waiting).map(sharer => sharer.mix)
  Span { ticks: 0, taker: none, waiting }
}

spec fn Standings.has_same_mixes(self, before: Standings) -> Bool {
  @longest_period == before.longest_period
    and @sharers.size == before.sharers.size
    and every slot, was in before.sharers {
      @sharers[slot].mix == was.mix and @sharers[slot].is_present == was.is_present
    }
}

pub proof fn time_passes(before: Standings, after: Standings, span: Span) {
  require after.has_sound_sharers(),
    after.has_same_mixes(before),
    after.newcomer_limit == before.newcomer_limit
  require after.history == extended(before.history, span), span.ticks >= 0
  require span.taker is none or any was in before.sharers {
    span.taker == was.mix and was.is_present and was.allowance <= before.longest_period
  }

  require every slot, was in before.sharers {
    after.sharers[slot].allowance
      == was.allowance - if span.taker == was.mix { span.ticks } else { 0 }
  }

  // A mix only starts waiting once time has passed.
  require every mix in span.waiting {
    any was in before.sharers { was.mix == mix and was.is_waiting }
  }

  require every slot, was in before.sharers {
    was.is_waiting or span.ticks > 0 or not after.sharers[slot].is_waiting
  }

  claim if before.is_fair() { after.is_fair() }

  if not before.is_fair() { return }

  prove every mix: Int { before.is_waiting(mix) or not span.waiting.has(mix) }
  prove every from in 0..after.history.size {
    every mine: Int {
      every other: Int { after.is_fair_to(mine, other, after.history[from..]) }
    }
  } by {
    earlier = before.history[from..]
    prove after.history[from..] == extended(earlier, span)
    prove before.is_fair_to(mine, other, earlier)
  }
}

pub proof fn round_begins(before: Standings, after: Standings) {
  require after.has_sound_sharers(), after.has_same_mixes(before), after.history == before.history
  require every slot, was in before.sharers {
    sharer = after.sharers[slot]
    sharer.is_waiting == was.is_waiting
      and (not was.is_waiting or (was.allowance == 0 and sharer.allowance >= after.longest_period))
  }

  claim if before.is_fair() { after.is_fair() }
}

// One mix's allowance can be refilled early, if no other has been waiting through the last span.
pub proof fn mix_is_refunded(before: Standings, after: Standings, slot: Int) {
  require 0 <= slot < before.sharers.size

  refunded = Sharer { ..before.sharers[slot], allowance: before.longest_period }

  require after == Standings { ..before, sharers: before.sharers.with_item_at(slot, refunded) }
  require every other, sharer in before.sharers {
    if sharer.is_waiting and other != slot {
      before.history.last() is some(span) and not span.waiting.has(sharer.mix)
    }
  }

  claim if before.is_fair() { after.is_fair() }
}

// A mix may stop waiting at any time, or lose any allowance beyond the longest period.
pub proof fn nobody_gains(before: Standings, after: Standings) {
  require after.has_same_mixes(before), after == Standings { ..before, sharers: after.sharers }
  require every slot, was in before.sharers {
    sharer = after.sharers[slot]
    min(sharer.allowance, before.longest_period) == min(was.allowance, before.longest_period)
      and (was.is_waiting or not sharer.is_waiting)
  }

  claim if before.is_fair() { after.is_fair() }
}

// It can grow at any time, but only shrink just after the core has been idle.
pub proof fn longest_period_changes(before: Standings, longest_period: Int) {
  require longest_period >= before.longest_period or busy_time(before.history) == 0
  require longest_period >= 0

  after = Standings { ..before, longest_period }
  claim if before.is_fair() { after.is_fair() }

  if not before.is_fair() or longest_period >= before.longest_period { return }
  prove every from in 0..after.history.size {
    every mine: Int {
      every other: Int { after.is_fair_to(mine, other, after.history[from..]) }
    }
  } by {
    nobody_has_waited(after.history, from, mine, other)
  }
}

proof fn nobody_has_waited(history: [Span], from: Int, mine: Int, other: Int) {
  require busy_time(history) == 0, 0 <= from <= history.size
  claim if has_waited(mine, history[from..]) { lead(other, mine, history[from..]) == 0 }

  if from == history.size { return }
  (earlier, last) = (history[..history.size - 1], history[history.size - 1])
  if last.ticks == 0 { nobody_has_waited(earlier, from, mine, other) }
}

pub proof fn mix_joins(before: Standings, after: Standings, slot: Int) {
  require after.has_sound_sharers(), 0 <= slot < min(before.sharers.size, after.sharers.size)

  (was, joiner) = (before.sharers[slot], after.sharers[slot])
  history = before.history + [before.this_instant()]

  require after
    == Standings { ..before, history, sharers: before.sharers.with_item_at(slot, joiner) }
  require not was.is_present, joiner.mix == was.mix, joiner.allowance <= before.newcomer_limit

  claim if before.is_fair() { after.is_fair() }

  if not before.is_fair() { return }
  prove not before.this_instant().waiting.has(was.mix)

  prove every from in 0..history.size {
    every mine: Int {
      every other: Int { after.is_fair_to(mine, other, history[from..]) }
    }
  } by {
    earlier = before.history[from..]
    prove before.is_fair_to(mine, other, earlier)
  }
}

// Since it lowers the limit for newcomers, it would gain nothing by coming back.
pub proof fn mix_quits(before: Standings, after: Standings, slot: Int) {
  require 0 <= slot < before.sharers.size

  was = before.sharers[slot]
  sharers =
    before.sharers.with_item_at(slot, Sharer { ..was, is_present: false, is_waiting: false })

  newcomer_limit = min(before.newcomer_limit, min(was.allowance, before.longest_period))

  require after == Standings { ..before, sharers, newcomer_limit }

  claim if before.is_fair() { after.is_fair() }
}

pub proof fn only_present_mixes_matter(before: Standings, after: Standings) {
  require after.is_valid(), after == Standings { ..before, sharers: after.sharers }
  require every sharer in before.sharers { not sharer.is_present or after.sharers.has(sharer) }
  require every sharer in after.sharers { not sharer.is_present or before.sharers.has(sharer) }
  claim if before.is_fair() { after.is_fair() }
}

// Why rounds share a core's spare time evenly. None of this runs.

// Some ticks, with the mix that had them as spare time, and those that had an unfinished buffer.
pub spec data Span { ticks: Int, taker: Int?, is_waiting: List<Bool> }

// Whether, in every stretch up to now in which a mix has always had an unfinished buffer, no
// other's spare time exceeds its own by more than `most`.
pub spec fn is_even(history: [Span], slots: Int, most: Int) -> Bool {
  every from in 0..history.size {
    every mine in 0..slots {
      every other in 0..slots {
        if has_waited(mine, history[from..]) { lead(other, mine, history[from..]) <= most }
      }
    }
  }
}

spec fn has_waited(slot: Int, stretch: [Span]) -> Bool {
  every span in stretch { span.is_waiting.get(slot) == true }
}

spec fn lead(slot: Int, over: Int, stretch: [Span]) -> Int {
  spare_time(slot, stretch) - spare_time(over, stretch)
}

spec fn spare_time(slot: Int, stretch: [Span]) -> Int {
  stretch.sum(span => if span.taker == slot { span.ticks } else { 0 })
}

pub spec data Round {
  history: List<Span>,
  longest_period: Int,
  allowances: List<Int>,
  is_waiting: List<Bool>,  // Whether each mix has a buffer, or gets one before any time passes.
}

// Whether the history would still be even if any mix had all its allowance, and then a new round's.
pub spec fn Round.is_fair(self) -> Bool {
  opaque

  claim if result {
    @is_valid() and is_even(@history, @allowances.size, 2 * @longest_period)
  }

  @is_valid() and every from in 0..@history.size {
    every mine in 0..@allowances.size {
      every other in 0..@allowances.size { @is_fair_to(mine, other, @history[from..]) }
    }
  }
}

spec fn Round.is_valid(self) -> Bool {
  slots = @allowances.size
  @is_waiting.size == slots
    and (every allowance in @allowances { 0 <= allowance <= @longest_period })
    and every span in @history {
      span.ticks >= 0 and span.is_waiting.size <= slots and (span.taker else -1) < slots
    }
}

spec fn Round.is_fair_to(self, mine: Int, other: Int, stretch: [Span]) -> Bool {
  if not has_waited(mine, stretch) { return true }
  ahead = lead(other, mine, stretch)
  to_come = (@allowances.get(other) else 0) - (@allowances.get(mine) else 0)
  ahead <= 2 * @longest_period
    and (@is_waiting.get(mine) != true or ahead + to_come <= @longest_period)
}

pub spec fn extended(history: [Span], span: Span) -> [Span] {
  if span.ticks > 0 { history + [span] } else { history }
}

pub proof fn time_passes(before: Round, after: Round, span: Span) {
  require after.longest_period == before.longest_period
  require after.history == extended(before.history, span), span.ticks >= 0

  slots = before.allowances.size

  require after.allowances.size == slots, after.is_waiting.size == slots
  require span.is_waiting.size == slots, (span.taker else -1) < slots
  require every allowance in after.allowances { allowance >= 0 }
  require every slot, allowance in before.allowances {
    after.allowances[slot] == allowance - if span.taker == slot { span.ticks } else { 0 }
  }

  // A mix only starts waiting once time has passed.
  require every slot, was_waiting in before.is_waiting {
    was_waiting
      or (span.is_waiting.get(slot) != true
        and (span.ticks > 0 or after.is_waiting.get(slot) != true))
  }

  claim if before.is_fair() { after.is_fair() }

  if not before.is_fair() { return }
  prove every from in 0..after.history.size {
    every mine in 0..after.allowances.size {
      every other in 0..after.allowances.size {
        after.is_fair_to(mine, other, after.history[from..])
      }
    }
  } by {
    earlier = before.history[from..]
    prove after.history[from..] == extended(earlier, span)
    prove before.is_fair_to(mine, other, earlier)
  }
}

pub proof fn round_begins(before: Round, after: Round, allowance: Int) {
  require after == Round { ..before, allowances: after.allowances }
  require after.allowances.size == before.allowances.size, 0 <= allowance <= before.longest_period
  require every slot, left in before.allowances {
    after.allowances[slot] == max(left, allowance)
      and (left == 0 or before.is_waiting.get(slot) != true)
  }

  claim if before.is_fair() { after.is_fair() }
}

// One mix's allowance can be refilled early, if no other has been waiting through the last span.
pub proof fn mix_is_refunded(before: Round, after: Round, slot: Int, allowance: Int) {
  require 0 <= slot < before.allowances.size
  require before.allowances[slot] <= allowance <= before.longest_period
  require after == Round { ..before, allowances: before.allowances.with_item_at(slot, allowance) }
  require every other, is_waiting in before.is_waiting {
    if is_waiting and other != slot {
      before.history.last() is some(span) and span.is_waiting.get(other) != true
    }
  }

  claim if before.is_fair() { after.is_fair() }
}

pub proof fn mix_joins(before: Round, after: Round, allowance: Int) {
  require after.history == before.history, 0 <= allowance <= after.longest_period
  require after.longest_period >= before.longest_period
  require after.allowances == before.allowances + [allowance]
  require after.is_waiting.size == after.allowances.size
  require before.is_waiting.is_prefix_of(after.is_waiting)
  claim if before.is_fair() { after.is_fair() }
}

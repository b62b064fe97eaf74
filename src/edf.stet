// Why earliest-deadline-first gives every mix on a shared core its whole budget in each period, if
// their shares add up to at most 1, whenever they join. None of this runs.
//
// Picture each mix running all the time, at just the speed of its share. A real core may be behind
// that for one mix, but it's never behind on the total that's due by any time.
import ./headroom { Share, denominator, fit_one_core, numerator }

pub spec data Budgets {
  shares: List<Share>,
  period_ends: List<Int>,
  owed: List<Int>,  // The ticks that each mix can still claim in its period.
  now: Int,
}

pub spec fn Budgets.can_be_met(self) -> Bool {
  opaque

  claim if result { @are_valid() }

  @are_valid() and every due: Int { due < @now or @total_lead(due) >= 0 }
}

spec fn Budgets.are_valid(self) -> Bool {
  fit_one_core(@shares)
    and @period_ends.size == @shares.size
    and @owed.size == @shares.size
    and (every end in @period_ends { 0 <= @now <= end <= Int.max_value() })
    and every ticks in @owed { ticks >= 0 }
}

// Each share, times the denominator of their sum, which makes it whole.
spec fn speeds(shares: [Share]) -> [Int] {
  claim result.size == shares.size, result.sum() == numerator(shares)
  claim every slot, speed in result {
    speed >= 0 and speed * shares[slot].period == shares[slot].work * denominator(shares)
  }

  last = shares.last() else return []
  others = shares[..shares.size - 1]
  speeds(others).map(speed => speed * last.period) + [last.work * denominator(others)]
}

// How far a mix is ahead on what's due by this time, in the units of `speeds`.
spec fn Budgets.lead(self, slot: Int, due: Int) -> Int {
  if not 0 <= slot < min(@shares.size, min(@period_ends.size, @owed.size)) { return 0 }
  speed = speeds(@shares)[slot]
  if @period_ends[slot] > due { return speed * (due - @now) }
  speed * (@period_ends[slot] - @now) - @owed[slot] * denominator(@shares)
}

spec fn Budgets.total_lead(self, due: Int) -> Int { @slots().sum(slot => @lead(slot, due)) }

inline spec fn Budgets.slots(self) -> [Int] { range_list(0, @shares.size) }

pub proof fn nothing_is_owed(budgets: Budgets) {
  require budgets.are_valid(), every ticks in budgets.owed { ticks == 0 }
  claim budgets.can_be_met()
}

proof fn nothing_is_due(budgets: Budgets, due: Int) {
  require budgets.are_valid(), due >= budgets.now
  require every slot, ticks in budgets.owed { ticks == 0 or budgets.period_ends[slot] > due }
  claim budgets.total_lead(due) >= 0
}

pub proof fn budget_was_given(budgets: Budgets, slot: Int) {
  require budgets.can_be_met(), budgets.period_ends.get(slot) == budgets.now
  claim budgets.owed.get(slot) == 0

  prove every other in budgets.slots() { budgets.lead(other, budgets.now) <= 0 }
  prove budgets.total_lead(budgets.now) >= 0
}

pub proof fn period_begins(before: Budgets, after: Budgets, slot: Int) {
  require before.can_be_met(),
    after.are_valid(),
    after.shares == before.shares,
    after.now == before.now
  require before.period_ends.get(slot) == before.now,
    slot < after.shares.size,
    slot < before.owed.size

  share = after.shares[slot]

  require after.period_ends == before.period_ends.with_item_at(slot, before.now + share.period)
  require after.owed == before.owed.with_item_at(slot, share.work)

  claim after.can_be_met()

  prove every due: Int {
    if due >= after.now { after.total_lead(due) >= before.total_lead(due) }
  } by {
    prove before.lead(slot, due) <= 0 <= after.lead(slot, due)
  }
}

pub proof fn earliest_deadline_runs(before: Budgets, after: Budgets, slot: Int) {
  require before.can_be_met(), before.are_valid(), after.are_valid(), 0 <= slot < before.shares.size
  require after.shares == before.shares, after.period_ends == before.period_ends

  (ticks, ends) = (after.now - before.now, before.period_ends)

  require ticks >= 0, after.owed[slot] <= before.owed[slot] - ticks
  require after.owed == before.owed.with_item_at(slot, after.owed[slot])
  require every other, owed in before.owed { owed == 0 or ends[slot] <= ends[other] }

  claim after.can_be_met()

  unfold before.can_be_met()
  prove every due: Int {
    if due >= after.now { after.total_lead(due) >= 0 }
  } by {
    if due < ends[slot] {
      nothing_is_due(after, due)
    } else {
      lead_is_kept(before, after, slot, due, before.shares.size)

      // This is where it matters that the shares add up to at most 1.
      prove ticks * numerator(before.shares) <= ticks * denominator(before.shares)
    }
  }
}

// Every mix falls behind at its own speed, and the one that runs gains at the core's.
proof fn lead_is_kept(before: Budgets, after: Budgets, slot: Int, due: Int, count: Int) {
  require before.are_valid(), after.are_valid(), 0 <= slot < before.shares.size
  require after.shares == before.shares, after.period_ends == before.period_ends

  (ticks, shares) = (after.now - before.now, before.shares)

  require after.owed[slot] <= before.owed[slot] - ticks, due >= before.period_ends[slot]
  require after.owed == before.owed.with_item_at(slot, after.owed[slot]), 0 <= count <= shares.size

  gain = if slot < count { ticks * denominator(shares) } else { 0 }
  claim range_list(0, count).sum(other => after.lead(other, due))
      + ticks * speeds(shares)[..count].sum()
    >= range_list(0, count).sum(other => before.lead(other, due)) + gain

  if count > 0 {
    last = count - 1
    lead_is_kept(before, after, slot, due, last)
    prove after.lead(last, due) + ticks * speeds(shares)[last]
      >= before.lead(last, due) + if slot == last { gain } else { 0 }
  }
}

pub proof fn mix_joins(before: Budgets, after: Budgets, share: Share, arrival: Int) {
  require before.can_be_met(), after.are_valid(), after.now == before.now
  require after.shares == before.shares + [share], after.owed == before.owed + [0]
  require after.period_ends == before.period_ends + [arrival]
  claim after.can_be_met()

  prove every slot in before.slots() {
    speeds(after.shares)[slot] == speeds(before.shares)[slot] * share.period
  }

  prove every due: Int {
    if due >= after.now { after.total_lead(due) >= 0 }
  } by {
    sum_scaled(
      before.slots(),
      share.period,
      slot => before.lead(slot, due),
      slot => after.lead(slot, due),
    )
    prove before.total_lead(due) >= 0, after.lead(before.shares.size, due) >= 0
  }
}

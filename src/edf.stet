// Why earliest-deadline-first gives every mix on a shared core its whole budget in each period, if
// their shares add up to at most 1, and they only come and go between their periods. None of this
// runs.
//
// Picture each mix running all through its period, at just the speed of its share. A real core may
// be behind that for one mix, but it's never behind on the total that's due by any time.
import ./headroom { Share, denominator, fit_one_core, numerator }

// `owed` is the ticks that a mix can still claim in its period.
pub spec data Budget { share: Share, period_end: Int, owed: Int }

pub spec data Budgets { slots: List<Budget>, now: Int }

pub spec fn Budgets.can_be_met(self) -> Bool {
  opaque

  claim if result { @are_valid() }

  @are_valid() and every due: Int { due < @now or @total_lead(due, @scale()) >= 0 }
}

spec fn Budgets.are_valid(self) -> Bool {
  fit_one_core(@shares()) and every budget in @slots {
    0 <= @now <= budget.period_end <= Int.max_value()
      and 0 <= budget.owed <= budget.share.work
      and (budget.owed == 0 or budget.period_start() <= @now)
  }
}

pub spec fn Budgets.shares(self) -> [Share] { @slots.map(budget => budget.share) }

// Multiplying by this makes each share whole.
spec fn Budgets.scale(self) -> Int { denominator(@shares()) }

spec fn Budget.period_start(self) -> Int { @period_end - @share.period }

pub spec fn Budget.is_underway(self, now: Int) -> Bool {
  @period_start() < now and (now < @period_end or @owed > 0)
}

spec fn speed(share: Share, scale: Int) -> Int {
  opaque

  claim scale < 0 or result >= 0

  share.work * scale / share.period
}

spec fn is_whole(share: Share, scale: Int) -> Bool {
  speed(share, scale) * share.period == share.work * scale
}

// How far a mix is ahead on what's due by this time, times the scale.
spec fn Budget.lead(self, now: Int, due: Int, scale: Int) -> Int {
  if not @is_underway(now) { return 0 }
  if @period_end > due { return speed(@share, scale) * (due - now) }
  speed(@share, scale) * (@period_end - now) - @owed * scale
}

spec fn Budgets.total_lead(self, due: Int, scale: Int) -> Int {
  @slots.sum(budget => budget.lead(@now, due, scale))
}

proof fn speed_scales(share: Share, scale: Int, factor: Int) {
  require is_whole(share, scale), scale >= 1, factor >= 1
  claim speed(share, scale * factor) == speed(share, scale) * factor,
    is_whole(share, scale * factor)
}

proof fn speeds_add_up(shares: [Share]) {
  scale = denominator(shares)
  claim every share in shares { is_whole(share, scale) }
  claim shares.sum(share => speed(share, scale)) == numerator(shares)

  last = shares.last() else return
  others = shares[..shares.size - 1]
  smaller = denominator(others)
  speeds_add_up(others)

  sum_scaled(others, last.period, share => speed(share, smaller), share => speed(share, scale))
  speed_scales(last, last.period, smaller)
}

pub proof fn nothing_is_owed(budgets: Budgets) {
  require budgets.are_valid(), every budget in budgets.slots { budget.owed == 0 }
  claim budgets.can_be_met()
}

proof fn nothing_is_due(budgets: Budgets, due: Int) {
  require budgets.are_valid(), due >= budgets.now
  require every budget in budgets.slots { budget.owed == 0 or budget.period_end > due }
  claim budgets.total_lead(due, budgets.scale()) >= 0
}

pub proof fn budget_was_given(budgets: Budgets, slot: Int) {
  require budgets.can_be_met(), budgets.slots.get(slot)?.period_end == budgets.now
  claim budgets.slots[slot].owed == 0

  (now, scale) = (budgets.now, budgets.scale())
  prove every budget in budgets.slots { budget.lead(now, now, scale) <= 0 }
  prove budgets.total_lead(now, scale) >= 0
}

pub proof fn earliest_deadline_runs(before: Budgets, after: Budgets, slot: Int) {
  require before.can_be_met(),
    after.are_valid(),
    0 <= slot < min(before.slots.size, after.slots.size)

  (ticks, runner, owed) = (after.now - before.now, before.slots[slot], after.slots[slot].owed)

  require ticks >= 0, runner.owed > 0, owed <= runner.owed - ticks
  require after.slots == before.slots.with_item_at(slot, Budget { ..runner, owed })
  require every other in before.slots { other.owed == 0 or runner.period_end <= other.period_end }

  claim after.can_be_met()

  prove after.shares() == before.shares()
  scale = before.scale()
  speeds_add_up(before.shares())
  prove every due: Int {
    if due >= after.now { after.total_lead(due, scale) >= 0 }
  } by {
    if due < runner.period_end {
      nothing_is_due(after, due)
    } else {
      lead_is_kept(before, after, slot, due, before.slots.size)

      // Together the mixes fall behind by their shares of the time, and gain all of it.
      prove after.total_lead(due, scale) + ticks * numerator(before.shares())
        >= before.total_lead(due, scale) + ticks * scale

      // This is where it matters that the shares add up to at most 1.
      prove ticks * numerator(before.shares()) <= ticks * scale
    }
  }
}

// Every mix falls behind at its own speed, and the one that runs gains at the core's.
proof fn lead_is_kept(before: Budgets, after: Budgets, slot: Int, due: Int, count: Int) {
  require before.are_valid(),
    after.are_valid(),
    0 <= slot < min(before.slots.size, after.slots.size)

  (ticks, runner, owed) = (after.now - before.now, before.slots[slot], after.slots[slot].owed)

  require ticks >= 0, runner.owed > 0, owed <= runner.owed - ticks, due >= runner.period_end
  require after.slots == before.slots.with_item_at(slot, Budget { ..runner, owed })
  require 0 <= count <= before.slots.size

  scale = before.scale()
  gain = if slot < count { ticks * scale } else { 0 }
  claim after.slots[..count].sum(budget => budget.lead(after.now, due, scale))
      + ticks * before.shares()[..count].sum(share => speed(share, scale))
    >= before.slots[..count].sum(budget => budget.lead(before.now, due, scale)) + gain

  if count > 0 {
    last = count - 1
    lead_is_kept(before, after, slot, due, last)
    speeds_add_up(before.shares())
    prove before.shares()[last] == before.slots[last].share
    ran = if slot == last { ticks } else { 0 }
    one_lead_falls(before.slots[last], after.slots[last], before.now, ticks, ran, due, scale)
  }
}

proof fn one_lead_falls(
  before: Budget,
  after: Budget,
  now: Int,
  ticks: Int,
  ran: Int,
  due: Int,
  scale: Int,
) {
  require after == Budget { ..before, owed: after.owed }, is_whole(before.share, scale), scale >= 1
  require 0 <= after.owed <= before.owed - ran, before.owed <= before.share.work, 0 <= ran <= ticks
  require ran == 0 or (before.period_start() <= now and before.period_end <= due)
  require now + ticks <= min(due, before.period_end)
  claim after.lead(now + ticks, due, scale) + ticks * speed(before.share, scale)
    >= before.lead(now, due, scale) + ran * scale

  prove (after.owed + ran) * scale <= before.owed * scale <= before.share.work * scale
}

// A mix can come, go or begin a period, so long as none that's partway through one is disturbed.
pub proof fn only_periods_underway_matter(before: Budgets, after: Budgets) {
  now = before.now
  underway = before.slots.filter(budget => budget.is_underway(now))

  require before.can_be_met(), after.are_valid(), after.now == now
  require after.slots.filter(budget => budget.is_underway(now)) == underway

  claim after.can_be_met()

  speeds_add_up(before.shares())
  speeds_add_up(after.shares())
  prove every due: Int {
    if due >= now { after.total_lead(due, after.scale()) >= 0 }
  } by {
    leads_scale(before.slots, now, due, before.scale(), after.scale())
    leads_scale(after.slots, now, due, after.scale(), before.scale())
  }
}

proof fn leads_scale(slots: [Budget], now: Int, due: Int, scale: Int, factor: Int) {
  require scale >= 1, factor >= 1, every budget in slots { is_whole(budget.share, scale) }

  underway = slots.filter(budget => budget.is_underway(now))
  claim underway.sum(budget => budget.lead(now, due, scale * factor))
    == slots.sum(budget => budget.lead(now, due, scale)) * factor

  last = slots.last() else return
  leads_scale(slots[..slots.size - 1], now, due, scale, factor)
  speed_scales(last.share, scale, factor)
  prove last.lead(now, due, scale * factor) == last.lead(now, due, scale) * factor
}

// The new budget's period either begins now, or is one in which it waits for its first buffer.
pub proof fn budget_is_replaced(before: Budgets, after: Budgets, slot: Int) {
  require before.can_be_met(), after.are_valid(), after.now == before.now
  require 0 <= slot < min(before.slots.size, after.slots.size)

  (now, budget) = (after.now, after.slots[slot])

  require after.slots == before.slots.with_item_at(slot, budget)
  require not before.slots[slot].is_underway(now), budget.owed == 0 or not budget.is_underway(now)

  claim after.can_be_met()

  slots = before.slots.with_item_at(slot, Budget { ..budget, period_end: now, owed: 0 })
  between = Budgets { slots, now }
  prove between.shares() == after.shares()
  only_periods_underway_matter(before, between)
  prove every due: Int {
    due < now or after.total_lead(due, after.scale()) >= between.total_lead(due, after.scale())
  }
}

// Why a shared core's promises survive the mixes that come and go.

part of shared_core

spec fn seats_of(tenants: [Tenant]) -> [Seat] { tenants.map(tenant => seat_for(tenant)) }

spec fn seat_for(tenant: Tenant) -> Seat {
  Seat { terms: tenant.mix.ledger.terms, is_retired: tenant.is_retired() }
}

spec fn SharedCore.seats(self) -> [Seat] { seats_of(@tenants) }

spec fn are_in_order(seats: [Seat]) -> Bool {
  opaque

  every later, seat in seats {
    every slot in 0..later { seats[slot].terms.id < seat.terms.id }
  }
}

spec fn are_within(seats: [Seat], stakes: [Stake]) -> Bool {
  opaque

  every seat in seats { seat.is_retired or stake_of(seat.terms).is_within(stakes) }
}

spec fn has_slot(mix: Int, seats: [Seat]) -> Bool {
  opaque

  any seat in seats { seat.terms.id == mix }
}

spec fn Seat.is_of(self, mix: Int) -> Bool { @terms.id == mix and @terms.graph.work > 0 }

spec fn find_seat(mix: Int, seats: [Seat]) -> Seat? {
  opaque

  claim match result {
    some(found) => found.is_of(mix) and seats.has(found)
    none => every seat in seats { not seat.is_of(mix) }
  }

  seats.first_where(seat => seat.is_of(mix))
}

spec fn find_next(mix: Int, standby: Map<MixId, Tenant>) -> Terms? {
  if not Int.min_value() <= mix <= Int.max_value() { return none }
  if standby.get(mix) is some(tenant) and not tenant.is_retired() {
    tenant.mix.ledger.terms
  } else {
    none
  }
}

spec fn can_stand_by(tenant: Tenant, mix: Int, core: Size, stakes: [Stake]) -> Bool {
  terms = tenant.mix.ledger.terms
  tenant.is_new()
    and terms.id == mix
    and terms.cores == [core]
    and stake_of(terms).is_within(stakes)
}

pub proof fn SharedCore.silence_is_on_time(self, time: Int) {
  require @skips_nothing(), @now <= time < @next_change
  claim @has_reached(time)
}

proof fn nothing_runs_unless_it_waits(core: SharedCore) {
  require every key in core.rankings.priorities.keys { key == no_key }
  claim core.running is none, every tenant in core.tenants { not tenant.has_buffer() }

  if core.running is some(slot) {
    runner = core.tenants[slot]
    prove runner.mix.ledger.stage(runner.effect else 0) is :waiting
  }
}

// Whether only this slot's tenant has changed, and the history and its allowance show its slice.
spec fn SharedCore.has_run(self, slot: Size, before: SharedCore) -> Bool {
  was = before.tenants.get(slot) else return false
  tenant = @tenants.get(slot) else return false
  ticks = @now - before.now
  ticks >= 0
    and @tenants == before.tenants.with_item_at(slot, tenant)
    and @seats() == before.seats()
    and seat_for(tenant) == seat_for(was)
    and @round == before.round
    and @history == extended(before.history, span_of(ticks, slot, before.tenants))
    and tenant.allowance == was.allowance - if was.budget > 0 { 0 } else { ticks }
}

// Whether each other mix that may get a buffer on this tick still has any that it had in the last.
spec fn SharedCore.keeps_waiters_but(self, slot: Int) -> Bool {
  every other, tenant in @tenants {
    if other != slot and tenant.period_end == @now and not tenant.has_buffer() {
      @history.last() is some(span) and not span.waiting.has(tenant.mix.id)
    }
  }
}

proof fn slice_is_fair(before: SharedCore, after: SharedCore, slot: Size) {
  require before.may_run(slot, after.now), after.has_run(slot, before)
  claim after.stays_fair(before), after.keeps_waiters_but(slot)

  span = span_of(after.now - before.now, slot, before.tenants)
  ids_rise(before.tenants)
  prove every other, was in before.tenants {
    (was.mix.id == before.tenants[slot].mix.id) == (other == slot)
  }

  prove every was in before.tenants { was.has_buffer() or not span.waiting.has(was.mix.id) }
  fairness.time_passes(before.standings(), after.standings(), span)
}

proof fn following_is_transitive(first: SharedCore, second: SharedCore, third: SharedCore) {
  require second.follows(first), third.follows(second)
  claim third.follows(first)
}

proof fn ids_rise(tenants: [Tenant]) {
  require are_in_order(seats_of(tenants))
  claim every later, tenant in tenants {
    every slot in 0..later { tenants[slot].mix.id < tenant.mix.id }
  }

  claim every tenant in tenants {
    find_seat(tenant.mix.id, seats_of(tenants))
      == if tenant.is_placeholder() { none } else { seat_for(tenant) }
  }
}

proof fn periods_are_seated(tenants: [Tenant]) {
  claim every period: Int {
    is_seated(period, seats_of(tenants))
      == any tenant in tenants { not tenant.is_retired() and tenant.mix.period == period }
  }
}

proof fn stakes_cover_all(core: SharedCore, stakes: [Stake]) {
  require core.keeps_within(stakes)
  claim are_within(core.seats(), stakes)
  claim every mix, tenant in core.standby {
    tenant.is_retired() or can_stand_by(tenant, mix, core.core, stakes)
  }

  ids_rise(core.tenants)
  prove every mix, tenant in core.standby {
    tenant.is_retired() or core.next_of(mix) == tenant.mix.ledger.terms
  }
}

proof fn shares_fit(tenants: [Tenant], stakes: [Stake], now: Int) {
  require are_in_order(seats_of(tenants)), are_within(seats_of(tenants), stakes)
  require fit_one_core(shares_of(stakes))
  claim fit_one_core(budgets_of(tenants, now).shares())

  used = tenants.map(tenant => tenant.as_stake())
  rooms.what_is_used_fits(used, stakes)
}

spec fn is_replacement(core: SharedCore, tenants: [Tenant], slot: Int) -> Bool {
  0 <= slot < min(tenants.size, core.tenants.size)
    and tenants == core.tenants.with_item_at(slot, tenants[slot])
    and tenants[slot].mix.id == core.tenants[slot].mix.id
    and tenants[slot].as_stake().is_within(core.stakes)
}

spec fn has_other_seats(core: SharedCore, tenants: [Tenant], tenant: Tenant) -> Bool {
  seats = seats_of(tenants)
  are_in_order(seats)
    and are_within(seats, core.stakes)
    and tenants.all_distinct(each => each.mix.id)
    and find_seat(tenant.mix.id, seats)
      == (if tenant.is_placeholder() { none } else { seat_for(tenant) })
    and every mix: Int {
      has_slot(mix, seats) == has_slot(mix, core.seats())
        and (mix == tenant.mix.id or find_seat(mix, seats) == core.seat_of(mix))
    }
}

// Whether the longest period is still seated, unless it went with the graph that was replaced.
spec fn keeps_other_periods(
  core: SharedCore,
  tenants: [Tenant],
  was: Tenant,
  tenant: Tenant,
) -> Bool {
  period = core.round.longest_period
  is_seated(period, seats_of(tenants))
    or not is_seated(period, core.seats())
    or (not was.is_retired()
      and was.mix.period == period
      and (tenant.is_retired() or tenant.mix.period != period))
}

proof fn seat_is_replaced(core: SharedCore, tenants: [Tenant], slot: Int) {
  require is_replacement(core, tenants, slot)

  was = core.tenants[slot]
  claim has_other_seats(core, tenants, tenants[slot]),
    keeps_other_periods(core, tenants, was, tenants[slot])
  claim core.seat_of(was.mix.id) == if was.is_placeholder() { none } else { seat_for(was) }

  ids_rise(core.tenants)
  prove are_in_order(seats_of(tenants))
  ids_rise(tenants)
  periods_are_seated(core.tenants)
  periods_are_seated(tenants)
}

proof fn tenant_is_replaced(core: SharedCore, tenants: [Tenant], slot: Int) {
  require is_replacement(core, tenants, slot)

  (was, tenant, now) = (core.tenants[slot], tenants[slot], core.now)

  require not was.has_buffer(), was.is_retired() or was.can_retire(now)
  require not tenant.has_buffer(), tenant.period_end >= now

  claim has_other_seats(core, tenants, tenant), budgets_of(tenants, now).can_be_met()
  claim keeps_other_periods(core, tenants, was, tenant)
  claim core.seat_of(was.mix.id) == if was.is_placeholder() { none } else { seat_for(was) }

  seat_is_replaced(core, tenants, slot)
  shares_fit(tenants, core.stakes, now)
  edf.budget_is_replaced(budgets_of(core.tenants, now), budgets_of(tenants, now), slot)
}

spec fn occupied(tenants: [Tenant]) -> [Tenant] {
  tenants.filter(tenant => not tenant.is_placeholder())
}

proof fn slot_is_added(before: [Tenant], after: [Tenant], slot: Int) {
  require 0 <= slot < after.size, after.without(slot) == before, after[slot].is_placeholder()
  require are_in_order(seats_of(before))
  require every other, tenant in before {
    if other < slot {
      tenant.mix.id < after[slot].mix.id
    } else {
      tenant.mix.id > after[slot].mix.id
    }
  }

  claim are_in_order(seats_of(after)), occupied(after) == occupied(before)
  claim every mix: Int {
    has_slot(mix, seats_of(after)) == (has_slot(mix, seats_of(before)) or mix == after[slot].mix.id)
  }

  ids_rise(before)
}

proof fn slots_are_removed(before: [Tenant], standby: Map<MixId, Tenant>) {
  require are_in_order(seats_of(before))

  after = before.filter(tenant => is_needed(tenant, standby))
  claim are_in_order(seats_of(after)), occupied(after) == occupied(before)
  claim every mix, _ in standby {
    has_slot(mix, seats_of(after)) == has_slot(mix, seats_of(before))
  }

  ids_rise(before)
  occupied_slots_are_needed(before, standby)
}

proof fn occupied_slots_are_needed(tenants: [Tenant], standby: Map<MixId, Tenant>) {
  claim occupied(tenants.filter(tenant => is_needed(tenant, standby))) == occupied(tenants)

  if tenants.size > 0 {
    occupied_slots_are_needed(tenants[..tenants.size - 1], standby)
  }
}

proof fn same_tenants_are_as_quiet(before: SharedCore, after: SharedCore) {
  require occupied(after.tenants) == occupied(before.tenants)
  require after.now == before.now,
    after.next_change == before.next_change,
    after.core == before.core
  claim after.stays_on_time(before)

  ids_rise(before.tenants)
  ids_rise(after.tenants)
  occupants_stay(before.tenants, after.tenants)
  occupants_stay(after.tenants, before.tenants)
  if before.running is some(was) {
    runner = before.tenants[was]
    prove runner.has_buffer(), after.tenants.has(runner)
    slot = after.tenants.find(runner) else never
    prove after.running == slot
    if before.is_most_urgent(was) {
      prove every tenant in before.tenants { is_ahead(runner, tenant) }
      prove every tenant in after.tenants { is_ahead(runner, tenant) }
      prove after.is_most_urgent(slot)
    }
  } else if after.running is some(slot) {
    prove after.tenants[slot].has_buffer(), before.tenants.has(after.tenants[slot])
  }
}

spec fn is_ahead(one: Tenant, other: Tenant) -> Bool {
  one.priority() + Int(other.mix.id < one.mix.id) <= other.priority()
}

proof fn occupants_stay(before: [Tenant], after: [Tenant]) {
  require occupied(after) == occupied(before)
  claim every tenant in before { tenant.is_placeholder() or after.has(tenant) }
}

proof fn seat_is_still_found(before: [Tenant], after: [Tenant], mix: Int) {
  require are_in_order(seats_of(after)), occupied(after) == occupied(before)
  claim if find_seat(mix, seats_of(before)) is some(seat) {
    find_seat(mix, seats_of(after)) == seat
  }

  ids_rise(after)
  occupants_stay(before, after)
}

proof fn placeholders_do_not_matter(core: SharedCore, tenants: [Tenant]) {
  require are_in_order(seats_of(tenants)), occupied(tenants) == occupied(core.tenants)

  now = core.now
  standings = Standings {
    ..core.standings(),
    sharers: tenants.map(tenant => tenant.as_sharer(now)),
  }

  claim are_within(seats_of(tenants), core.stakes), budgets_of(tenants, now).can_be_met()
  claim every mix: Int { find_seat(mix, seats_of(tenants)) == core.seat_of(mix) }
  claim if core.standings().is_fair() { standings.is_fair() }
  claim is_seated(core.round.longest_period, seats_of(tenants))
    or not is_seated(core.round.longest_period, core.seats())

  prove every mix: Int { find_seat(mix, seats_of(tenants)) == core.seat_of(mix) } by {
    seat_is_still_found(core.tenants, tenants, mix)
    seat_is_still_found(tenants, core.tenants, mix)
  }

  periods_are_seated(core.tenants)
  periods_are_seated(tenants)
  ids_rise(core.tenants)
  ids_rise(tenants)
  occupants_stay(core.tenants, tenants)
  occupants_stay(tenants, core.tenants)
  shares_fit(tenants, core.stakes, now)
  no_placeholder_is_underway(core.tenants, now)
  no_placeholder_is_underway(tenants, now)
  edf.only_periods_underway_matter(budgets_of(core.tenants, now), budgets_of(tenants, now))
  fairness.only_present_mixes_matter(core.standings(), standings)
}

proof fn no_placeholder_is_underway(tenants: [Tenant], now: Ticks) {
  claim budgets_of(tenants, now).slots.filter(budget => budget.is_underway(now))
    == budgets_of(occupied(tenants), now).slots.filter(budget => budget.is_underway(now))

  if tenants.size > 0 { no_placeholder_is_underway(tenants[..tenants.size - 1], now) }
}

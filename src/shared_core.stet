// Plays light mixes on one core, by preemptive earliest-deadline-first.
//
// Plain EDF lets one mix's overrun make all the others late. So each mix has a budget of its
// declared work in every period, and once that's spent it only gets spare time.
//
// This file plays the core. allowances.stet shares out its spare time, and seats.stet has mixes
// come and go.

part seats, allowances, proofs/shared_core

import ./edf { Budgets }
import ./effect_graph { Graph }
import ./fairness { Sharer, Span, Standings, busy_time, extended }
import ./headroom { Share, fit_one_core }
import ./ledger { Terms }
import ./mix { Event, Job, Mix }
import ./plan { MixId }
import ./rankings { Rankings }
import ./rooms { Stake, shares_of }
import ./round { Round }
import ./tenant { Tenant, next_round, no_more_periods }
import ./ticks { Ticks, Time, max_ticks }
import ./tournament { no_key }

// A slot is a mix's position in `tenants`, and in the rankings. They're in order of id.
pub type SharedCore {
  pub readonly core: Size,
  pub readonly now: Ticks,        // This lags behind the scheduler's while nothing happens here.
  pub readonly next_change: Int,  // Nothing happens before this.
  tenants: List<Tenant> = [],
  rankings: Rankings,
  running: Size? = none,  // The slot whose effect is on the core.
  round: Round,
  vacated: Size = 0,  // The slots vacated since placeholders were last removed.

  // A mix's next graph waits here. At the handover it trades places with what was in the slot.
  standby: Map<MixId, Tenant> = Map(),

  stakes: ProofOnly<List<Stake>> = proof_only([]),  // What admission last said that each mix holds.
  history: ProofOnly<List<Span>>,
}
  claim @rankings.slots() == @tenants.size
  claim if @running is some(slot) { slot < @tenants.size }
  claim every slot, tenant in @tenants {
    tenant.is_at(@now, @core, @running == slot) and @rankings.agree_with(slot, tenant)
  }

  claim are_in_order(seats_of(@tenants))
  claim every mix, tenant in @standby {
    tenant.is_retired() or can_stand_by(tenant, mix, @core, @stakes)
  }
  claim every mix, _ in @standby { has_slot(mix, seats_of(@tenants)) }

  // No mix uses more of the core than admission gave it.
  claim fit_one_core(shares_of(@stakes)), are_within(seats_of(@tenants), @stakes)

  // Each mix can have the rest of its budget before its period ends, whatever the others do.
  claim budgets_of(@tenants, @now).can_be_met()

  // The history accounts for every tick.
  claim @history.sum(span => span.ticks) == @now, @round.idled_until + busy_time(@history) == @now

  // Once they're cut, no allowance is longer than the longest period. A new round's isn't empty.
  claim every tenant in @tenants {
    (@round.has_uncut_allowances or is_cut(tenant, @round))
      and (@round.longest_period >= tenant.mix.period or not tenant.has_buffer())
  }

spec fn budgets_of(tenants: [Tenant], now: Int) -> Budgets {
  Budgets { slots: tenants.map(tenant => tenant.as_budget()), now }
}

spec fn span_of(ticks: Time, running: Int?, tenants: [Tenant]) -> Span {
  waiting = tenants.filter(tenant => tenant.has_buffer()).map(tenant => tenant.mix.id)
  if running is some(slot) and tenants.get(slot) is some(runner) and runner.budget == 0 {
    Span { ticks, taker: runner.mix.id, waiting }
  } else {
    Span { ticks, taker: none, waiting }
  }
}

pub spec fn SharedCore.standings(self) -> Standings {
  Standings {
    history: @history,
    longest_period: @round.longest_period,
    newcomer_limit: @round.newcomer_limit,
    sharers: @tenants.map(tenant => tenant.as_sharer(@now)),
  }
}

pub spec fn SharedCore.is_fair(self) -> Bool {
  claim if result {
    @round.longest_period == 0 or @has_had_since_idle(@round.longest_period)
  }

  @standings().is_fair() and @counts_recent_graphs()
}

pub spec fn SharedCore.stays_fair(self, before: SharedCore) -> Bool {
  @is_fair() or not before.is_fair()
}

// Whether the core has done all that was due before this time, though its own clock may lag.
pub spec fn SharedCore.has_reached(self, time: Int) -> Bool {
  @now <= time <= @next_change
    and @skips_nothing()
    and every tenant in @tenants { tenant.mix.ledger.has_time_after(time) }
}

pub spec fn SharedCore.skips_nothing(self) -> Bool { @is_quiet_before(@next_change) }

// Whether no period ends, no mix is owed the core, and no effect or credit runs out.
spec fn SharedCore.is_quiet_before(self, time: Int) -> Bool {
  if time <= @now { return true }
  (every tenant in @tenants { tenant.period_end >= time }) and match @running {
    some(slot) => @is_most_urgent(slot) and @now + @tenants[slot].slice() >= time
    none => every tenant in @tenants { not tenant.has_buffer() }
  }
}

// Whether nothing more is due on this tick, unless a period ends.
spec fn SharedCore.is_quiet_until_renewal(self) -> Bool {
  @is_quiet_before(@now + 1) or any end in @rankings.period_ends.keys { end <= @now }
}

spec fn SharedCore.is_most_urgent(self, slot: Int) -> Bool {
  keys = @rankings.priorities.keys
  0 <= slot < keys.size and every other, key in keys { keys[slot] + Int(other < slot) <= key }
}

pub fn SharedCore.new(core: Size, now: Ticks) -> SharedCore {
  claim result.core == core, result.has_reached(now)
  claim every mix: Int { result.seat_of(mix) is none and result.next_of(mix) is none }
  claim result.is_fair()

  SharedCore {
    core,
    now,
    next_change: now,
    rankings: Rankings.of([]),
    round: Round.new(now),
    history: proof_only([span_of(now, none, [])]),
  }
}

// Where a run stops on its last tick. Handovers come after an effect that ends on a tick has
// finished, but before any period begins or effect starts.
pub type Stop = for_handovers | when_all_is_done

internal fn SharedCore.run_until(
  edit self,
  end: Ticks,
  play: fn(Job) -> Ticks,
  observe: fn(Event),
  stop: Stop = :when_all_is_done,
) {
  proved require end >= @now
  claim @follows(old self), @now <= end, @core == old @core, @stays_fair(old self)
  claim @skips_nothing(), stop is :for_handovers or @has_reached(end)

  loop {
    invariant @now <= end, @follows(old self), @stays_fair(old self)
    decreases (end - @now, @progress_left(), @count_unfinished())

    if stop is :for_handovers and @now == end {
      @next_change = end
      return
    }

    spec start = self
    @begin_periods()
    spec before = self
    proof following_is_transitive(old self, start, self)
    @renew_allowances()
    renewal = @next_renewal()
    prove renewal > @now, @now == before.now
    limit = min(renewal, end)
    urgent = @rankings.most_urgent()
    if urgent.key == no_key {
      @idle_until(limit)
    } else {
      // It has some credit, or a new round would have begun.
      prove urgent.key < next_round by {
        prove urgent.key == @tenants[urgent.slot].priority(), urgent.key <= next_round
        prove @rankings.priorities.keys.min() == Int(urgent.key)
      }

      @cut_allowance(urgent.slot)
      @switch_to(urgent.slot, play, observe)
      prove @has_same_buffers(before)
      if @run_slice(urgent.slot, limit, play, observe) { continue }
    }

    prove @now == limit, @is_quiet_until_renewal()
    if renewal > end { break }
  }

  @note_next_change()
}

fn SharedCore.next_renewal(self) -> Time { @rankings.first_period_end().key }

fn SharedCore.note_next_change(edit self) {
  proved require @is_quiet_before(@now + 1)
  claim @has_reached(@now)

  @next_change = @next_renewal()
  prove every tenant in @tenants { @next_change <= tenant.period_end }
  if @running is some(slot) {
    @next_change = min(@next_change, @now + @tenants[slot].slice())
  }
}

// Begins a new period for each mix whose last one has just ended.
//
// When a late mix has the core begin a tick, other handovers on it may not have had their turns. A
// change in place can't wait, since its buffer competes for this tick. A mix that's due to quit
// can, and has to, since quitting limits the mixes that come after it.
inline fn SharedCore.begin_periods(edit self) {
  claim @follows(old self), @now == old @now, @stays_fair(old self)
  claim @has_same_buffers(old self) or @progress_left() < (old self).progress_left()
  claim every tenant in @tenants { tenant.period_end > @now }

  while @next_renewal() <= @now {
    invariant @follows(old self), @stays_fair(old self)
    decreases (@progress_left(), @rankings.period_ends.keys.count(key => key <= @now))

    slot = @rankings.first_period_end().slot
    @count_period(slot)
    spec before = self
    if @is_due_to_change(slot) { @change_in_place(slot) } else { @renew(slot) }
    proof following_is_transitive(old self, before, self)
  }
}

fn SharedCore.renew(edit self, slot: Size) {
  proved require slot < @tenants.size, @tenants[slot].period_end == @now
  proved require @tenants[slot].mix.period <= @round.longest_period
  claim @has_same_buffers(old self), @stays_fair(old self)
  claim @rankings.period_ends.keys
    == (old @rankings.period_ends.keys).with_item_at(slot, @now + @tenants[slot].mix.period)

  spec before = budgets_of(@tenants, @now)
  proof edf.budget_was_given(before, slot)
  edit tenant = @tenants[slot]
  tenant.renew()
  @rankings.update_period_end(slot, tenant)
  prove seats_of(@tenants) == seats_of(old @tenants)
  prove budgets_of(@tenants, @now).shares() == before.shares()
  proof edf.budget_is_replaced(before, budgets_of(@tenants, @now), slot)
  proof fairness.nobody_gains((old self).standings(), @standings())
}

fn SharedCore.idle_until(edit self, limit: Ticks) {
  proved require limit >= @now
  proved require every tenant in @tenants { tenant.period_end >= limit and not tenant.has_buffer() }
  claim @has_same_buffers(old self), @now == limit, @has_same_period_ends(old self)
  claim @stays_fair(old self), @is_quiet_until_renewal()
  claim @has_reached(limit) or not (old self).has_reached(limit)

  if limit == @now { return }
  spec span = span_of(limit - @now, none, @tenants)
  @now = limit
  @round.note_idle_until(limit)
  @history = proof_only(extended(@history, span))
  proof edf.nothing_is_owed(budgets_of(@tenants, @now))
  proof fairness.time_passes((old self).standings(), @standings(), span)
  @forget_if_just_idle()
  proof nothing_runs_unless_it_waits(self)
}

fn SharedCore.switch_to(edit self, slot: Size, play: fn(Job) -> Ticks, observe: fn(Event)) {
  proved require slot < @tenants.size and @tenants[slot].has_buffer()
  claim @running == slot, @has_same_buffers(old self), @now == old @now
  claim @has_same_period_ends(old self), @rankings.priorities.keys == old @rankings.priorities.keys
  claim @standings() == (old self).standings()

  if @running == slot { return }
  if @running is some(other) {
    tenant_at(edit @tenants, other).give_way(@now, @core, observe)
  }

  @running = slot
  tenant_at(edit @tenants, slot).take_core(@now, @core, play, observe)
  prove budgets_of(@tenants, @now) == budgets_of(old @tenants, @now)
  prove seats_of(@tenants) == seats_of(old @tenants)
}

// Whether this slot's mix is on the core by right, and no period ends before `limit`.
spec fn SharedCore.may_run(self, slot: Size, limit: Int) -> Bool {
  @running == slot
    and @is_most_urgent(slot)
    and limit >= @now
    and @rankings.priorities.keys[slot] < next_round
    and @tenants[slot].allowance <= @round.longest_period
    and every tenant in @tenants { tenant.period_end >= max(limit, @now + 1) }
}

// Whether a slice made progress if it stopped by itself, and could otherwise go on from `limit`.
spec fn SharedCore.ends_slice(
  self,
  slot: Size,
  limit: Int,
  has_stopped: Bool,
  before: SharedCore,
) -> Bool {
  before.now <= @now <= limit
    and if has_stopped {
      @now > before.now or @has_finished_more(before)
    } else {
      @now == limit
        and @running == slot
        and @is_most_urgent(slot)
        and @tenants[slot].slice() > 0
        and @has_same_period_ends(before)
    }
}

// Runs a mix until its buffer is delivered or its credit is spent, since its priority can't change
// before then. Returns false if `limit` came first, and found it partway through an effect.
fn SharedCore.run_slice(
  edit self,
  slot: Size,
  limit: Ticks,
  play: fn(Job) -> Ticks,
  observe: fn(Event),
) -> Bool {
  proved require @may_run(slot, limit)
  claim @seats() == (old self).seats(), @stays_fair(old self)
  claim @ends_slice(slot, limit, result, old self), result or @is_quiet_until_renewal()

  is_spare = tenant_at(@tenants, slot).budget == 0
  has_stopped = @run_tenant(slot, limit, play, observe)
  @drop_needless_period(slot)
  proof slice_is_fair(old self, self, slot)
  if is_spare { @refund_if_alone(slot) }
  has_stopped
}

// Plays the slice, and moves the clock. Returns false if the tenant could have gone on.
inline fn SharedCore.run_tenant(
  edit self,
  slot: Size,
  limit: Ticks,
  play: fn(Job) -> Ticks,
  observe: fn(Event),
) -> Bool {
  proved require @may_run(slot, limit)
  claim @has_run(slot, old self), @ends_slice(slot, limit, result, old self)

  edit tenant = tenant_at(edit @tenants, slot)
  @now = tenant.run_slice(@now, limit, @core, play, observe)
  has_finished = tenant.effect is none
  if has_finished { @running = none }
  has_new_priority = @rankings.update_credit(slot, tenant)

  @history = proof_only(extended(@history, span_of(@now - old @now, slot, old @tenants)))
  proof {
    (before, after) = (budgets_of(old @tenants, old @now), budgets_of(@tenants, @now))
    prove seats_of(@tenants) == seats_of(old @tenants), after.shares() == before.shares()
    if before.slots[slot].owed > 0 {
      edf.earliest_deadline_runs(before, after, slot)
    } else {
      edf.nothing_is_owed(after)
    }
  }

  has_finished or has_new_priority
}

// Takes back a period that began on the tick of a closed mix's last delivery.
inline fn SharedCore.drop_needless_period(edit self, slot: Size) {
  proved require slot < @tenants.size, not @tenants[slot].is_retired()
  claim @has_same_buffers(old self), @tenants == (old @tenants).with_item_at(slot, @tenants[slot])
  claim @tenants[slot].allowance == (old @tenants)[slot].allowance
  claim identical(self, old self) or @running != slot

  edit tenant = tenant_at(edit @tenants, slot)
  if not tenant.drop_needless_period(@now) { return }
  @rankings.update_period_end(slot, tenant)

  proof {
    (before, after) = (budgets_of(old @tenants, @now), budgets_of(@tenants, @now))
    prove seats_of(@tenants) == seats_of(old @tenants), after.shares() == before.shares()
    edf.budget_is_replaced(before, after, slot)
  }
}

// This is for the functions that take a caller's closures, where claims can't prove an index.
inline fn tenant_at(tenants: [Tenant], slot: Size) -> edit Tenant {
  tenants.get(slot) else panic("each slot has a tenant")
}

// Effects can take no time, so it takes these two measures to show that a tick ends. The first
// falls with each delivery or handover, and the second with each effect that finishes.
spec fn SharedCore.progress_left(self) -> Int {
  claim result >= 0

  @tenants.sum(tenant => if tenant.is_retired() {
    0
  } else {
    4 * max_ticks - tenant.mix.arrival - tenant.mix.closed_at
  })
}

spec fn SharedCore.count_unfinished(self) -> Int {
  claim result >= 0

  @tenants.sum(tenant => tenant.mix.ledger.count_unfinished())
}

spec fn SharedCore.has_same_buffers(self, before: SharedCore) -> Bool {
  @seats() == before.seats()
    and @progress_left() == before.progress_left()
    and @count_unfinished() == before.count_unfinished()
}

spec fn SharedCore.has_finished_more(self, before: SharedCore) -> Bool {
  @progress_left() < before.progress_left()
    or (@progress_left() == before.progress_left()
      and @count_unfinished() < before.count_unfinished())
}

spec fn SharedCore.has_same_period_ends(self, before: SharedCore) -> Bool {
  @rankings.period_ends.keys == before.rankings.period_ends.keys
}

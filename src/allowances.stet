// Gives out, refunds and cuts the allowances of a shared core's tenants, by the rules in
// round.stet.

part of shared_core

// Whether a graph with this period is here, or has been since the core was last idle.
pub spec fn SharedCore.has_had_since_idle(self, period: Int) -> Bool {
  is_seated(period, @seats()) or @round.has_lost_since(@now - busy_time(@history), period)
}

spec fn is_seated(period: Int, seats: [Seat]) -> Bool {
  opaque

  any seat in seats { not seat.is_retired and seat.terms.period == period }
}

spec fn SharedCore.counts_recent_graphs(self) -> Bool {
  @round.longest_period == 0
    or is_seated(@round.longest_period, @seats())
    or (@round.counts_gone_graphs
      and @round.has_lost_since(@round.idled_until, @round.longest_period))
}

fn is_cut(tenant: Tenant, round: Round) -> Bool {
  tenant.allowance <= round.most_allowed(tenant.mix.period) or tenant.is_retired()
}

// Whether every mix is as it was, but for a cut in its allowance.
spec fn SharedCore.is_cut_from(self, before: SharedCore) -> Bool {
  @has_same_buffers(before)
    and @has_same_period_ends(before)
    and @rankings.priorities.keys == before.rankings.priorities.keys
    and (@standings().is_fair() or not before.standings().is_fair())
}

spec fn SharedCore.has_same_waiters(self, before: SharedCore) -> Bool {
  @tenants.size == before.tenants.size and every slot, was in before.tenants {
    @tenants[slot].as_sharer(@now)
      == Sharer { ..was.as_sharer(@now), allowance: @tenants[slot].allowance }
  }
}

// Begins a new round, if no mix that's waiting has any credit.
fn SharedCore.renew_allowances(edit self) {
  proved require every tenant in @tenants { tenant.period_end > @now }
  claim @has_same_buffers(old self), @now == old @now, @has_same_period_ends(old self)
  claim @rankings.priorities.keys.min() != next_round, @stays_fair(old self)

  if @rankings.most_urgent().key < next_round { return }
  while @rankings.least_allowance().key < @round.longest_period {
    invariant @has_same_buffers(old self)
    invariant @has_same_waiters(old self)
    invariant every slot, left in old @rankings.allowances.keys {
      @rankings.allowances.keys[slot] == left
        or @rankings.allowances.keys[slot] == max(left, @round.longest_period)
    }

    decreases @rankings.allowances.keys.count(key => key < @round.longest_period)

    @allow(@rankings.least_allowance().slot, @round.longest_period)
  }

  @round.begin_next()
  proof fairness.round_begins((old self).standings(), @standings())
}

// A mix that kept nobody waiting owes nothing, even if the next buffers leave no time to idle.
inline fn SharedCore.refund_if_alone(edit self, slot: Size) {
  proved require slot < @tenants.size, not @tenants[slot].is_retired(), @keeps_waiters_but(slot)
  claim @has_same_buffers(old self), @stays_fair(old self)
  claim identical(self, old self) or not (old @tenants)[slot].has_buffer()

  if @rankings.most_urgent().key != no_key { return }
  proof nothing_runs_unless_it_waits(self)
  @allow(slot, @round.longest_period)
  proof fairness.mix_is_refunded((old self).standings(), @standings(), slot)
}

fn SharedCore.allow(edit self, slot: Size, allowance: Ticks) {
  proved require slot < @tenants.size, not @tenants[slot].is_retired()
  proved require allowance <= @round.most_allowed(@tenants[slot].mix.period)
  claim @has_same_buffers(old self)
  claim @rankings.allowances.keys == (old @rankings.allowances.keys).with_item_at(slot, allowance)
  claim @has_same_waiters(old self)
  claim @rankings.priorities.keys == old @rankings.priorities.keys
    or min(allowance, (old @tenants)[slot].allowance) == 0

  edit tenant = @tenants[slot]
  tenant.allow(allowance)
  @rankings.update_credit(slot, tenant)
  prove budgets_of(@tenants, @now) == budgets_of(old @tenants, @now)
  prove seats_of(@tenants) == seats_of(old @tenants)
}

// Has the longest period count a graph that begins to play.
fn SharedCore.count_period(edit self, slot: Size) {
  proved require slot < @tenants.size, not @tenants[slot].is_retired()
  claim @is_cut_from(old self), @round.longest_period >= @tenants[slot].mix.period
  claim @counts_recent_graphs() or not (old self).counts_recent_graphs()

  period = @tenants[slot].mix.period
  proof periods_are_seated(@tenants)
  if period > @round.longest_period { @set_longest_period(period) }
}

// Stops counting the graphs that have gone, if the core was idle during the tick before this one.
fn SharedCore.forget_if_just_idle(edit self) {
  claim @is_cut_from(old self)
  claim if (old self).counts_recent_graphs()
      or (old @round.counts_gone_graphs and @round.idled_until == @now) {
    @counts_recent_graphs()
  }

  if not @round.can_forget(@now) { return }
  @set_longest_period(@rankings.longest_period())
  @round.forget_gone_graphs()
}

fn SharedCore.set_longest_period(edit self, period: Ticks) {
  proved require period >= @round.longest_period or @round.idled_until == @now
  proved require every tenant in @tenants { period >= tenant.mix.period or not tenant.has_buffer() }
  claim @is_cut_from(old self), @round.longest_period == period

  if @round.needs_cuts_before(period) { @cut_allowances() }
  proof fairness.longest_period_changes(@standings(), period)
  @round.set_longest_period(period)
}

fn SharedCore.cut_allowances(edit self) {
  claim @is_cut_from(old self), every tenant in @tenants { is_cut(tenant, @round) }

  for slot in 0..@tenants.size {
    invariant @is_cut_from(old self), every done in 0..slot { is_cut(@tenants[done], @round) }

    @cut_allowance(slot)
  }
}

fn SharedCore.cut_allowance(edit self, slot: Size) {
  proved require slot < @tenants.size
  claim @is_cut_from(old self)
  claim every other, was in old @tenants {
    if other == slot or is_cut(was, @round) { is_cut(@tenants[other], @round) }
  }

  if not @round.has_uncut_allowances { return }
  tenant = @tenants[slot]
  if is_cut(tenant, @round) { return }
  @allow(slot, @round.most_allowed(tenant.mix.period))
  proof fairness.nobody_gains((old self).standings(), @standings())
}

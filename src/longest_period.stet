// A shared core's longest period, which is each mix's allowance in a round.
//
// A graph's period counts from when it begins to play, and after its handover until the core is
// idle. No mix waits through an idle tick, so none is owed anything from a longer round.
//
// Allowances are then cut to the new longest period. But visiting every mix at every handover would
// be slow on a crowded core, so each is cut when it's next used, or before that period grows again.

part of shared_core

// A graph's period, and when it had its handover.
spec data Departure { period: Int, time: Int }

// Whether a graph with this period is here, or has been since the core was last idle.
pub spec fn SharedCore.has_had_since_idle(self, period: Int) -> Bool {
  is_seated(period, @seats()) or has_departed_after(@now - busy_time(@history), period, @departures)
}

spec fn is_seated(period: Int, seats: [Seat]) -> Bool {
  opaque

  any seat in seats { not seat.is_retired and seat.terms.period == period }
}

spec fn has_departed_after(time: Int, period: Int, departures: [Departure]) -> Bool {
  opaque

  any departure in departures { departure.period == period and departure.time > time }
}

spec fn SharedCore.counts_recent_graphs(self) -> Bool {
  @longest_period == 0
    or is_seated(@longest_period, @seats())
    or (@counts_gone_graphs and has_departed_after(@idled_until, @longest_period, @departures))
}

// A newcomer's own period doesn't count until it begins to play.
fn most_allowed(tenant: Tenant, longest_period: Ticks) -> Ticks {
  max(longest_period, tenant.mix.period)
}

fn is_cut(tenant: Tenant, longest_period: Ticks) -> Bool {
  tenant.allowance <= most_allowed(tenant, longest_period) or tenant.is_retired()
}

// Whether every mix is as it was, but for a cut in its allowance.
spec fn SharedCore.is_cut_from(self, before: SharedCore) -> Bool {
  @has_same_buffers(before)
    and @rankings.period_ends.keys == before.rankings.period_ends.keys
    and @rankings.priorities.keys == before.rankings.priorities.keys
    and (@round().is_fair() or not before.round().is_fair())
}

fn SharedCore.count_period(edit self, slot: Size) {
  proved require slot < @tenants.size, not @tenants[slot].is_retired()
  claim @is_cut_from(old self), @longest_period >= @tenants[slot].mix.period
  claim @counts_recent_graphs() or not (old self).counts_recent_graphs()

  period = @tenants[slot].mix.period
  proof periods_are_seated(@tenants)
  if period > @longest_period { @set_longest_period(period) }
}

// Stops counting the graphs that have gone, if the core was idle during the tick before this one.
fn SharedCore.forget_if_just_idle(edit self) {
  claim @is_cut_from(old self)
  claim if (old self).counts_recent_graphs() or (old @counts_gone_graphs and @idled_until == @now) {
    @counts_recent_graphs()
  }

  if not @counts_gone_graphs or @idled_until < @now { return }
  @set_longest_period(@rankings.longest_period())
  @counts_gone_graphs = false
}

fn SharedCore.set_longest_period(edit self, period: Ticks) {
  proved require period >= @longest_period or @idled_until == @now
  proved require every tenant in @tenants { period >= tenant.mix.period or not tenant.has_buffer() }
  claim @is_cut_from(old self), @longest_period == period

  if period < @longest_period { @has_uncut_allowances = true }
  if period > @longest_period and @has_uncut_allowances { @cut_allowances() }
  proof fairness.longest_period_changes(@round(), period)
  @longest_period = period
}

fn SharedCore.cut_allowances(edit self) {
  claim @is_cut_from(old self), not @has_uncut_allowances

  for slot in 0..@tenants.size {
    invariant @is_cut_from(old self)

    @cut_allowance(slot)
  }

  @has_uncut_allowances = false
}

fn SharedCore.cut_allowance(edit self, slot: Size) {
  proved require slot < @tenants.size
  claim @is_cut_from(old self)
  claim every other, was in old @tenants {
    if other == slot or is_cut(was, @longest_period) { is_cut(@tenants[other], @longest_period) }
  }

  tenant = @tenants[slot]
  if is_cut(tenant, @longest_period) { return }
  @allow(slot, most_allowed(tenant, @longest_period))
  proof fairness.nobody_gains((old self).round(), @round())
}

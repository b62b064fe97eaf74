// The round in which a shared core's spare time is being given out.
//
// In a round, each mix has an allowance of the core's longest period. The round lasts while any mix
// that's waiting has some left, so a neighbor can lead it by at most two allowances: the last of
// one round, and the first of another.
//
// A graph's period counts from when it begins to play, and after its handover until the core is
// idle. No mix waits through an idle tick, so none is then owed anything from a longer round.
//
// Each tenant keeps its own allowance, and allowances.stet applies these rules to them.
import ./ticks { Period, Ticks, max_ticks }

pub type Round {
  pub readonly longest_period: Ticks = 0,

  // The least allowance that was left to a mix that quit in this round.
  pub readonly newcomer_limit: Ticks = max_ticks,

  // The end of the last tick in which no buffer waited.
  pub readonly idled_until: Ticks,

  // Whether the longest period may be that of a graph that has gone.
  pub readonly counts_gone_graphs: Bool = false,

  // Whether any allowance may be left from when that period was longer. Visiting every mix whenever
  // it falls would be slow on a crowded core, so each is cut when it's next used, or before the
  // period grows again.
  pub readonly has_uncut_allowances: Bool = false,

  departures: ProofOnly<List<Departure>> = proof_only([]),
}

// A graph's period, and when it had its handover.
spec data Departure { period: Int, time: Int }

spec fn has_departed_after(time: Int, period: Int, departures: [Departure]) -> Bool {
  opaque

  any departure in departures { departure.period == period and departure.time > time }
}

// Whether a graph with this period has had its handover since this time.
pub spec fn Round.has_lost_since(self, time: Int, period: Int) -> Bool {
  has_departed_after(time, period, @departures)
}

spec fn Round.adds_departure(self, period: Int, now: Int, before: Round) -> Bool {
  every time: Ticks {
    @has_lost_since(time, @longest_period)
      == (before.has_lost_since(time, @longest_period)
        or (period == @longest_period and now > time))
  }
}

pub fn Round.new(now: Ticks) -> Round { Round { idled_until: now } }

pub fn Round.begin_next(edit self) { @newcomer_limit = max_ticks }

// A newcomer's own period doesn't count toward the longest until it begins to play.
pub fn Round.most_allowed(self, period: Period) -> Ticks { max(@longest_period, period) }

// Without the limit, mixes that came and went could keep a round going for good.
pub fn Round.first_allowance(self, period: Period) -> Ticks {
  min(@most_allowed(period), @newcomer_limit)
}

// Returns what's really left to a mix that has been playing, whose allowance may be uncut.
pub fn Round.cut(self, allowance: Ticks) -> Ticks { min(allowance, @longest_period) }

pub fn Round.note_idle_until(edit self, now: Ticks) { @idled_until = now }

pub fn Round.note_change(edit self, period: Period, next_period: Period, now: Ticks) {
  claim @adds_departure(period, now, old self)

  // Counting afresh would take in a mix that came on this tick, and so alter a later one's
  // allowance. A change to the same period mustn't do that.
  if next_period != period { @counts_gone_graphs = true }
  @departures = proof_only(@departures + [Departure { period, time: now }])
}

pub fn Round.note_quit(edit self, period: Period, allowance: Ticks, now: Ticks) {
  claim @adds_departure(period, now, old self)

  @newcomer_limit = min(@newcomer_limit, @cut(allowance))
  @counts_gone_graphs = true
  @departures = proof_only(@departures + [Departure { period, time: now }])
}

// Whether a graph has gone, and the core was idle during the tick before this one.
pub fn Round.can_forget(self, now: Ticks) -> Bool { @counts_gone_graphs and @idled_until >= now }

pub fn Round.forget_gone_graphs(edit self) { @counts_gone_graphs = false }

// Whether every allowance has to be cut before the longest period can be set to this.
pub fn Round.needs_cuts_before(self, period: Ticks) -> Bool {
  period > @longest_period and @has_uncut_allowances
}

pub fn Round.set_longest_period(edit self, period: Ticks) {
  if period != @longest_period { @has_uncut_allowances = period < @longest_period }
  @longest_period = period
}

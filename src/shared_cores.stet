// All of a scheduler's shared cores. Each is made for its first mix, and dropped after its last.
import ./effect_graph { Graph }
import ./fairness
import ./ledger { Terms }
import ./mix { Event, Job, Mix }
import ./plan { MixId }
import ./rooms { Stake }
import ./roster { Roster }
import ./shared_core { Seat, SharedCore }
import ./tenant { Tenant }
import ./ticks { Ticks, max_ticks }
import ./headroom

pub type SharedCores {
  cores: List<Box<SharedCore>?>,  // Indexed by core.
  busy: Roster,                   // Nothing is due on the others.
}
  claim @busy.room() == @cores.size
  claim every core, entry in @cores {
    match entry {
      some(shared) => shared.core == core
        and shared.skips_nothing()
        and (@busy.has(core) or shared.next_change > max_ticks)
      none => not @busy.has(core)
    }
  }

  // While a mix waits, no neighbor's spare time leads its own by over twice the longest period
  // that the core has had since it was last idle.
  claim every entry in @cores {
    if entry is some(shared) {
      standings = shared.standings()
      shared.is_fair()
        and fairness.is_even(standings.history, 2 * standings.longest_period)
        and (standings.longest_period == 0 or shared.has_had_since_idle(standings.longest_period))
    }
  }

// What a mix has on one core: the graph in its slot, and the one that's waiting for that.
pub spec data Seating { seat: Seat?, next: Terms? }

pub spec fn SharedCores.seating(self, core: Int, mix: Int) -> Seating {
  if @cores.get(core) is some(some(shared)) {
    Seating { seat: shared.seat_of(mix), next: shared.next_of(mix) }
  } else {
    Seating { seat: none, next: none }
  }
}

pub spec fn Seating.follows(self, before: Seating) -> Bool {
  self == before or (@next is none and shared_core.is_handover(before.seat, before.next, @seat))
}

pub spec fn Seating.keeps_within(self, stakes: [Stake]) -> Bool {
  (if @seat is some(seat) {
    seat.is_retired or shared_core.stake_of(seat.terms).is_within(stakes)
  }) and if @next is some(terms) { shared_core.stake_of(terms).is_within(stakes) }
}

pub spec fn SharedCores.follow(self, before: SharedCores) -> Bool {
  every core: Size {
    every mix: Int { @seating(core, mix).follows(before.seating(core, mix)) }
  }
}

pub spec fn SharedCores.spare_all_but(self, core: Int, mix: Int, before: SharedCores) -> Bool {
  every each: Size {
    every other: Int {
      (each == core and other == mix) or @seating(each, other) == before.seating(each, other)
    }
  }
}

// Whether nothing was due in the time that any of them has skipped.
pub spec fn SharedCores.have_reached(self, time: Int) -> Bool {
  claim if result { @are_not_past(time) }

  every entry in @cores {
    if entry is some(shared) { shared.has_reached(time) }
  }
}

pub spec fn SharedCores.are_not_past(self, time: Int) -> Bool {
  every entry in @cores {
    if entry is some(shared) { shared.now <= time }
  }
}

// Whether admission's stakes leave room on a core for this new mix, beside all that's there.
pub spec fn SharedCores.can_take(
  self,
  core: Size,
  mix: Mix,
  graph: Graph,
  stakes: [Stake],
) -> Bool {
  terms = mix.ledger.terms
  mix.is_new()
    and mix.arrival <= max_ticks
    and @have_reached(mix.arrival)
    and terms.cores == [core]
    and terms.graph == graph
    and graph.effects.size > 0
    and headroom.fit_one_core(rooms.shares_of(stakes))
    and shared_core.stake_of(terms).is_within(stakes)
    and every other: Int { @seating(core, other).keeps_within(stakes) }
}

pub fn SharedCores.new() -> SharedCores {
  claim result.have_reached(0)
  claim every core: Size {
    every mix: Int {
      result.seating(core, mix) == Seating { seat: none, next: none }
    }
  }

  SharedCores { cores: [], busy: Roster.new() }
}

internal fn SharedCores.tenant(self, core: Size, mix: MixId) -> read Tenant {
  proved require @seating(core, mix).seat is not none
  claim @seating(core, mix).seat
    == Seat { terms: result.mix.ledger.terms, is_retired: result.is_retired() }
  claim every time: Ticks {
    (not @have_reached(time) or result.mix.ledger.has_time_after(time))
      and if result.is_retired() and @are_not_past(time) { result.mix.has_ended_by(time) }
  }

  shared_at(@cores, core).tenant(mix)
}

internal fn SharedCores.has_next(self, core: Size, mix: MixId) -> Bool {
  proved require @seating(core, mix).seat is not none
  claim result == (@seating(core, mix).next is not none)

  shared_at(@cores, core).has_next(mix)
}

internal fn SharedCores.add(
  edit self,
  core: Size,
  mix: Mix,
  graph: Graph,
  stakes: ProofOnly<List<Stake>>,
) {
  proved require @can_take(core, mix, graph, stakes), @seating(core, mix.id).seat is none
  claim @spare_all_but(core, mix.id, old self), @have_reached(mix.arrival)
  claim @seating(core, mix.id)
    == Seating { seat: Seat { terms: mix.ledger.terms, is_retired: false }, next: none }

  @open(core, mix.arrival)
  shared_at(edit @cores, core).add(mix, graph, stakes)
}

internal fn SharedCores.prepare(
  edit self,
  core: Size,
  mix: Mix,
  graph: Graph,
  stakes: ProofOnly<List<Stake>>,
) {
  proved require @can_take(core, mix, graph, stakes)
  claim @spare_all_but(core, mix.id, old self), @have_reached(mix.arrival)
  claim @seating(core, mix.id)
    == Seating { ..(old self).seating(core, mix.id), next: mix.ledger.terms }

  @open(core, mix.arrival)
  shared_at(edit @cores, core).prepare(mix, graph, stakes)
}

fn SharedCores.open(edit self, core: Size, now: Ticks) {
  proved require @have_reached(now)
  claim @have_reached(now), @busy.has(core)
  claim every each: Size {
    every mix: Int { @seating(each, mix) == (old self).seating(each, mix) }
  }

  @cores.grow_to(core + 1, none)
  if @cores[core] is none { @cores[core] = Box.of(SharedCore.new(core, now)) }
  @busy.make_room_for(core)
  @busy.add(core)
}

internal fn SharedCores.close(edit self, core: Size, mix: MixId, now: Ticks) {
  proved require @have_reached(now), @seating(core, mix).seat is not none
  spec before = (old self).seating(core, mix)
  claim @spare_all_but(core, mix, old self), @have_reached(now)
  claim before.seat is some(was)
    and @seating(core, mix)
      == Seating { ..before, seat: Seat { ..was, terms: was.terms.closed(now) } }

  shared_at(edit @cores, core).close(mix, now)
}

// Seats a mix that played elsewhere until now.
internal fn SharedCores.move_in(edit self, core: Size, previous: Mix, now: Ticks) {
  proved require @are_not_past(now), previous.has_ended_by(now)
  proved require @seating(core, previous.id) is Seating { seat: none, next: some(_) }
  claim @spare_all_but(core, previous.id, old self), @are_not_past(now)
  claim (old self).seating(core, previous.id).next is some(terms)
    and @seating(core, previous.id) is Seating { seat: some(seat), next: none }
    and not seat.is_retired
    and seat.terms.is_like(terms)

  shared_at(edit @cores, core).move_in(previous.id, previous, now)
  @busy.add(core)
}

// Frees each of a mix's graphs that isn't playing on a core, and the core if nothing else is on it.
pub fn SharedCores.clear_away(edit self, core: Size, mix: MixId) {
  spec was = (old self).seating(core, mix).seat
  claim @spare_all_but(core, mix, old self)
  claim every time: Int { @have_reached(time) or not (old self).have_reached(time) }
  claim @seating(core, mix)
    == Seating { seat: if was?.is_retired == true { none } else { was }, next: none }

  if edit @cores.get(core) is some(some(shared)) {
    shared.clear_away(mix)
    if shared.is_empty() {
      @cores[core] = none
      @busy.remove(core)
    }
  }
}

// Plays a closed mix's core up to this time, and retires its graph there if it's done.
internal fn SharedCores.try_to_retire(
  edit self,
  core: Size,
  mix: MixId,
  time: Ticks,
  play: fn(Job) -> Ticks,
  observe: fn(Event),
) {
  proved require @are_not_past(time), @seating(core, mix).seat is not none
  claim @follow(old self), @are_not_past(time)

  edit shared = shared_at(edit @cores, core)
  shared.play_out(mix, time, play, observe)
  shared.retire_if_done(mix)
  if shared.next_change > max_ticks { @busy.remove(core) } else { @busy.add(core) }
}

// Plays one core up to the handovers at this time.
internal fn SharedCores.catch_up(
  edit self,
  core: Size,
  time: Ticks,
  play: fn(Job) -> Ticks,
  observe: fn(Event),
) {
  proved require @are_not_past(time)
  proved require any mix: Int { @seating(core, mix) != Seating { seat: none, next: none } }
  claim @follow(old self), @are_not_past(time)

  shared_at(edit @cores, core).run_until(time, play, observe, :for_handovers)
  @busy.add(core)
}

internal fn SharedCores.run_until(
  edit self,
  end: Ticks,
  play: fn(Job) -> Ticks,
  observe: fn(Event),
) {
  proved require @are_not_past(end)
  claim @follow(old self), @have_reached(end)

  busy = @busy.members()
  for at, core in busy {
    invariant @follow(old self), @are_not_past(end)
    invariant every done in busy[..at] { @cores[done] is some(shared) and shared.has_reached(end) }

    // Testing here saves a call for each core that has nothing to do.
    edit shared = shared_at(edit @cores, core)
    proof if shared.next_change > end { shared.silence_is_on_time(end) }
    if shared.next_change <= end { shared.run_until(end, play, observe) }
  }

  prove every core, entry in @cores {
    if entry is some(shared) and not @busy.has(core) { shared.has_reached(end) }
  } by {
    if entry is some(silent) { silent.silence_is_on_time(end) }
  }
}

inline fn shared_at(cores: [Box<SharedCore>?], core: Size) -> edit SharedCore {
  if edit cores.get(core) is some(some(shared)) { return shared.value }
  panic("a core is kept while any mix is on it")
}

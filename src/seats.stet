// How mixes come to a shared core, change their graphs there and go.
//
// A handover can't allocate or free, so its slot and its new graph are made ready beforehand, and
// what it leaves is cleared away afterward.

part of shared_core

// What the claims outside this core know of a tenant.
pub spec data Seat { terms: Terms, is_retired: Bool }

// The graph that a mix plays here, or last played if that hasn't been cleared away.
pub spec fn SharedCore.seat_of(self, mix: Int) -> Seat? { find_seat(mix, @seats()) }

// The graph that it's waiting to play here.
pub spec fn SharedCore.next_of(self, mix: Int) -> Terms? { find_next(mix, @standby) }

// Whether each mix has what it had, unless it was closed and has had its handover.
pub spec fn SharedCore.follows(self, before: SharedCore) -> Bool {
  every mix: Int {
    (@seat_of(mix) == before.seat_of(mix) and @next_of(mix) == before.next_of(mix))
      or (@next_of(mix) is none
        and is_handover(before.seat_of(mix), before.next_of(mix), @seat_of(mix)))
  }
}

pub spec fn is_handover(before: Seat?, next: Terms?, after: Seat?) -> Bool {
  was = before else return false
  seat = after else return false
  not was.is_retired and was.terms.closed_at < max_ticks and match next {
    some(terms) => not seat.is_retired and seat.terms.is_like(terms)
    none => seat == Seat { ..was, is_retired: true }
  }
}

pub spec fn SharedCore.spares_all_but(self, mix: Int, before: SharedCore) -> Bool {
  @core == before.core and @stays_fair(before) and every other: Int {
    other == mix
      or (@seat_of(other) == before.seat_of(other) and @next_of(other) == before.next_of(other))
  }
}

pub spec fn SharedCore.stays_on_time(self, before: SharedCore) -> Bool {
  @next_change == before.next_change
    and (@skips_nothing() or not before.skips_nothing())
    and every time: Int { @has_reached(time) or not before.has_reached(time) }
}

// Whether these stakes fit on a core, and cover each graph that plays or waits here.
pub spec fn SharedCore.keeps_within(self, stakes: [Stake]) -> Bool {
  fit_one_core(shares_of(stakes)) and every mix: Int {
    (if @seat_of(mix) is some(seat) { seat.is_retired or stake_of(seat.terms).is_within(stakes) })
      and if @next_of(mix) is some(terms) { stake_of(terms).is_within(stakes) }
  }
}

pub spec fn stake_of(terms: Terms) -> Stake {
  Stake { mix: terms.id, share: Share { work: terms.graph.work, period: terms.period } }
}

// Returns a mix's slot, or where it would go.
fn SharedCore.slot_of(self, mix: MixId) -> Size {
  claim result <= @tenants.size
  claim every slot, tenant in @tenants { (slot < result) == (tenant.mix.id < mix) }
  claim every slot, tenant in @tenants { tenant.mix.id != mix or slot == result }
  claim if has_slot(mix, @seats()) or @seat_of(mix) is not none {
    result < @tenants.size and @tenants[result].mix.id == mix
  }

  claim if @tenants.get(result) is some(tenant) and tenant.mix.id == mix {
    @seat_of(mix) == if tenant.is_placeholder() { none } else { seat_for(tenant) }
  }

  proof ids_rise(@tenants)

  // A mix that's being added goes last, and needs no search.
  last = @tenants.last() else return 0
  if last.mix.id <= mix { return @tenants.size - Int(last.mix.id == mix) }
  @tenants.partition_point(tenant => tenant.mix.id < mix)
}

internal fn SharedCore.tenant(self, mix: MixId) -> read Tenant {
  proved require @seat_of(mix) is not none
  claim @seat_of(mix) == Seat { terms: result.mix.ledger.terms, is_retired: result.is_retired() }
  claim if result.is_retired() { result.mix.has_ended_by(@now) }
  claim every time: Int {
    not @has_reached(time) or result.mix.ledger.has_time_after(time)
  }

  @tenants[@slot_of(mix)]
}

pub fn SharedCore.has_next(self, mix: MixId) -> Bool {
  claim result == (@next_of(mix) is not none)

  @standby.get(mix) is some(tenant) and not tenant.is_retired()
}

pub fn SharedCore.is_empty(self) -> Bool {
  claim if result {
    every mix: Int { @seat_of(mix) is none and @next_of(mix) is none }
  }

  @tenants.is_empty() and @standby.is_empty()
}

internal fn SharedCore.add(edit self, mix: Mix, graph: Graph, stakes: ProofOnly<List<Stake>>) {
  spec terms = mix.ledger.terms
  proved require @has_reached(mix.arrival), mix.arrival <= max_ticks, @seat_of(mix.id) is none
  proved require mix.is_new(), terms.cores == [@core], terms.graph == graph, graph.effects.size > 0
  proved require @keeps_within(stakes), stake_of(terms).is_within(stakes)
  claim @spares_all_but(mix.id, old self), @has_reached(mix.arrival)
  claim @seat_of(mix.id) == Seat { terms, is_retired: false }, @next_of(mix.id) is none

  // An idle core's clock may lag, and it may have a period to forget first.
  if @now < mix.arrival and @running is none { @idle_until(mix.arrival) }
  @prepare(mix, graph, stakes)
  @move_in(mix.id, none, mix.arrival)
  @clear_away(mix.id)
}

// Readies a graph to play here. If its mix is here already, it takes over at the handover.
// Otherwise it waits for `move_in`.
internal fn SharedCore.prepare(edit self, mix: Mix, graph: Graph, stakes: ProofOnly<List<Stake>>) {
  spec terms = mix.ledger.terms
  proved require mix.is_new(), terms.cores == [@core], terms.graph == graph, graph.effects.size > 0
  proved require @keeps_within(stakes), stake_of(terms).is_within(stakes)
  claim @spares_all_but(mix.id, old self), @stays_on_time(old self)
  claim @seat_of(mix.id) == (old self).seat_of(mix.id), @next_of(mix.id) == terms

  @make_slot(mix.id)
  proof stakes_cover_all(self, stakes)
  @standby[mix.id] = Tenant.new(mix, graph)
  @stakes = stakes
}

fn SharedCore.make_slot(edit self, mix: MixId) {
  claim @stays_fair(old self), @stays_on_time(old self)
  claim every other: Int { @seat_of(other) == (old self).seat_of(other) }
  claim has_slot(mix, @seats())

  slot = @slot_of(mix)
  if @tenants.get(slot)?.mix.id == mix { return }
  @tenants.insert(slot, Tenant.placeholder(mix, @core))
  @rankings.insert(slot)
  if @running is some(runner) and runner >= slot { @running = runner + 1 }
  proof slot_is_added(old @tenants, @tenants, slot)
  proof placeholders_do_not_matter(old self, @tenants)
}

// Seats a mix that's new, or that played elsewhere until now. Its first buffer here arrives now.
internal fn SharedCore.move_in(edit self, mix: MixId, previous: Mix?, now: Ticks) {
  proved require @now <= now, @seat_of(mix) is none
  proved require @next_of(mix) is some(terms)
    and if previous is some(last) { last.has_ended_by(now) } else { terms.began_at == now }
  claim @spares_all_but(mix, old self), @next_of(mix) is none
  claim if (old self).skips_nothing() { @skips_nothing() }
  claim if (old self).has_reached(now) { @has_reached(now) }
  claim (old self).next_of(mix) is some(terms)
    and @seat_of(mix) is some(seat)
    and not seat.is_retired
    and seat.terms.is_like(terms)
    and (previous is not none or seat.terms == terms)

  prove @standby.has(mix), has_slot(mix, @seats())
  slot = @slot_of(mix)
  edit next = @standby[mix]
  if previous is some(last) { next.carry_on(last, now) }
  next.allow(@round.first_allowance(next.mix.period))
  @next_change = min(@next_change, now)
  @history = proof_only(@history + [(old self).standings().this_instant()])
  prove next.allowance <= max(@round.longest_period, next.mix.period), not next.has_buffer()
  spec joiner = next
  swap(edit @tenants[slot], edit next)
  @rankings.update(slot, @tenants[slot])
  prove @tenants == (old @tenants).with_item_at(slot, joiner)
  proof tenant_is_replaced(old self, @tenants, slot)
  proof fairness.mix_joins((old self).standings(), @standings(), slot)
}

// Lets no more of a mix's buffers arrive.
internal fn SharedCore.close(edit self, mix: MixId, now: Ticks) {
  proved require @now <= now, @seat_of(mix) is not none
  claim @spares_all_but(mix, old self), @stays_on_time(old self)
  claim @next_of(mix) == (old self).next_of(mix)
  claim (old self).seat_of(mix) is some(was)
    and @seat_of(mix) == Seat { ..was, terms: was.terms.closed(now) }

  slot = @slot_of(mix)
  @tenants[slot].close(now)
  proof seat_is_replaced(old self, @tenants, slot)
}

// Plays up to the end of one of a closed mix's periods, and no further into that tick than it takes
// to learn whether the mix has delivered everything.
internal fn SharedCore.play_out(
  edit self,
  mix: MixId,
  time: Ticks,
  play: fn(Job) -> Ticks,
  observe: fn(Event),
) {
  proved require time >= @now, @seat_of(mix) is not none
  claim @follows(old self), @now <= time, @core == old @core, @stays_fair(old self)
  claim @skips_nothing()

  @run_until(time, play, observe, :for_handovers)
  spec start = self
  if @is_late(mix, time) { @run_until(time, play, observe, :when_all_is_done) }
  proof following_is_transitive(old self, start, self)
}

// Whether a closed mix has a buffer left. It may yet finish on this tick, in effects of no time.
fn SharedCore.is_late(self, mix: MixId, time: Ticks) -> Bool {
  proved require @seat_of(mix) is not none

  playing = @tenant(mix).mix
  playing.closed_at < time and not playing.is_drained()
}

// Retires a closed mix's graph, if it has delivered everything and one of its periods ends now.
internal fn SharedCore.retire_if_done(edit self, mix: MixId) {
  proved require @seat_of(mix) is not none
  claim @follows(old self), @now == old @now, @core == old @core
  claim @stays_fair(old self), @skips_nothing()

  @next_change = @now
  slot = @slot_of(mix)
  if @is_due_to_change(slot) {
    @change_in_place(slot)
  } else if @is_due_to_quit(slot) {
    @quit(slot)
  }
}

fn SharedCore.is_due_to_change(self, slot: Size) -> Bool {
  proved require slot < @tenants.size

  tenant = @tenants[slot]
  tenant.mix.is_drained() and tenant.period_end == @now and @has_next(tenant.mix.id)
}

fn SharedCore.is_due_to_quit(self, slot: Size) -> Bool {
  proved require slot < @tenants.size

  tenant = @tenants[slot]
  tenant.can_retire(@now) and not @has_next(tenant.mix.id)
}

// Retires a graph whose last period has just ended. The next one takes its slot and its allowance.
fn SharedCore.change_in_place(edit self, slot: Size) {
  proved require slot < @tenants.size, @is_due_to_change(slot)
  claim @follows(old self), @stays_fair(old self)
  claim @progress_left() < (old self).progress_left()

  edit tenant = @tenants[slot]
  prove tenant.mix.ledger.stage(tenant.effect else 0) is :waiting
  tenant.retire()
  edit next = @standby[tenant.mix.id]
  next.carry_on(tenant.mix, @now)
  next.allow(@round.cut(tenant.allowance))
  @round.note_change(tenant.mix.period, next.mix.period, @now)
  swap(edit tenant, edit next)
  @rankings.update(slot, tenant)
  proof tenant_is_replaced(old self, @tenants, slot)
  proof fairness.nobody_gains((old self).standings(), @standings())
  prove @follows(old self)
  prove @counts_recent_graphs() or @round.can_forget(@now) or not (old self).is_fair()
  @count_period(slot)
  @forget_if_just_idle()
}

// Retires a graph whose mix leaves, or goes on elsewhere.
fn SharedCore.quit(edit self, slot: Size) {
  proved require slot < @tenants.size, @is_due_to_quit(slot), @next_change == @now
  claim @follows(old self), @stays_fair(old self), @skips_nothing()

  edit tenant = @tenants[slot]
  tenant.retire()
  @rankings.update(slot, tenant)
  @round.note_quit(tenant.mix.period, tenant.allowance, @now)
  proof tenant_is_replaced(old self, @tenants, slot)
  proof fairness.mix_quits((old self).standings(), @standings(), slot)
  prove @counts_recent_graphs() or @round.idled_until == @now or not (old self).is_fair()
  @forget_if_just_idle()
  if @next_renewal() == no_more_periods { @fall_silent() }
}

// Once its last mix has quit, a core's round is over, and nothing is due until another moves in.
fn SharedCore.fall_silent(edit self) {
  proved require every tenant in @tenants { tenant.is_retired() }
  claim @has_same_buffers(old self), @stays_fair(old self), @skips_nothing()

  @renew_allowances()
  proof nothing_runs_unless_it_waits(self)
  @next_change = no_more_periods
}

// Frees each of a mix's graphs that isn't playing, whether it's waiting or has retired.
pub fn SharedCore.clear_away(edit self, mix: MixId) {
  claim @spares_all_but(mix, old self), @stays_on_time(old self), @next_of(mix) is none
  spec was = (old self).seat_of(mix)
  claim @seat_of(mix) == if was?.is_retired == true { none } else { was }

  @standby.swap_remove(mix)
  if @standby.is_empty() { @standby = Map() }
  slot = @slot_of(mix)
  if @tenants.get(slot) is some(tenant) and tenant.mix.id == mix and tenant.is_retired() {
    @vacate(slot)

    // Removing slots moves all the others, so it waits until half of them can go.
    if @vacated >= @tenants.size - @vacated { @remove_placeholders() }
  }
}

fn SharedCore.vacate(edit self, slot: Size) {
  proved require slot < @tenants.size, @tenants[slot].is_retired()
  spec mix = (old @tenants)[slot].mix.id
  claim @spares_all_but(mix, old self), @stays_on_time(old self), @seat_of(mix) is none

  @tenants[slot] = Tenant.placeholder(@tenants[slot].mix.id, @core)
  @vacated += 1
  proof tenant_is_replaced(old self, @tenants, slot)
  proof fairness.only_present_mixes_matter((old self).standings(), @standings())
}

fn SharedCore.remove_placeholders(edit self) {
  claim @stays_fair(old self), @stays_on_time(old self)
  claim every mix: Int { @seat_of(mix) == (old self).seat_of(mix) }

  runner = @running.map(slot => @tenants[slot].mix.id)
  @tenants.retain(tenant => is_needed(tenant, @standby))
  @tenants.shrink_to_fit()
  proof slots_are_removed(old @tenants, @standby)
  proof placeholders_do_not_matter(old self, @tenants)
  @rankings = Rankings.of(@tenants)
  @running = @tenants.find_where(tenant => runner == tenant.mix.id)
  @vacated = 0
  proof same_tenants_are_as_quiet(old self, self)
}

fn is_needed(tenant: Tenant, standby: Map<MixId, Tenant>) -> Bool {
  not tenant.is_placeholder() or standby.has(tenant.mix.id)
}

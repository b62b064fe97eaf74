// A light mix on a shared core, with its budget and the effect that it's partway through.

import ./countdown { Countdown }
import ./edf { Budget }
import ./effect_graph { EffectId, Graph }
import ./fairness { Sharer }
import ./headroom { Share, no_share }
import ./ledger { Ledger }
import ./mix { Event, Job, Mix }
import ./plan { MixId }
import ./rooms { Stake }
import ./task { Task }
import ./ticks { Ticks, max_ticks }
import ./tournament { no_key }

// Even less a buffer's arrival, this is later than any period's end.
const over_budget = 4 * max_ticks

// The priority of a mix that has spent its allowance too. Only one with no buffer is later.
pub const next_round = over_budget + 1

// The `period_end` of a tenant that has retired. It's later than any time.
pub const no_more_periods = no_key

pub type Tenant {
  pub readonly mix: Mix,
  work: Ticks,
  countdown: Countdown,
  pub readonly period_end: Int,           // This is `no_more_periods` once it has retired.
  pub readonly budget: Ticks = 0,         // What's left of `work` in this period.
  pub readonly allowance: Ticks = 0,      // The spare time that it may still have in this round.
  pub readonly effect: EffectId? = none,  // The one that has started and not finished.
  remaining: Ticks = 0,                   // The time that it still needs.
}
  claim @work == @mix.ledger.terms.graph.work, @countdown.follows(@mix.ledger)
  claim is_only_underway(@effect, @mix.ledger), @budget <= @work
  claim @period_end == no_more_periods or not @mix.ledger.is_complete()
  claim @mix.arrival <= @period_end
  claim if @period_end == no_more_periods {
    @mix.is_drained()
  } else {
    @period_end <= 2 * max_ticks and is_whole_periods(@period_end - @mix.arrival, @mix.period)
  }
  claim (@mix.arrival < @period_end and not @mix.is_drained())
    or every stage in @mix.ledger.stages { stage is :waiting }

spec fn is_only_underway(effect: EffectId?, ledger: Ledger) -> Bool {
  (if effect is some(id) { 0 <= id < ledger.stages.size }) and every id, stage in ledger.stages {
    (stage is :running(_, _) | :paused(_)) == (effect == id)
  }
}

spec fn is_whole_periods(time: Int, period: Int) -> Bool {
  time == 0 or (0 < period <= time and is_whole_periods(time - period, period))
}

// Whether the tenant is in step with its core.
pub spec fn Tenant.is_at(self, now: Int, core: Size, is_running: Bool) -> Bool {
  ledger = @mix.ledger
  ledger.terms.cores == [core]
    and now <= @period_end
    and @is_within_budget()
    and (if @is_retired() {
      @mix.arrival <= now or @is_placeholder()
    } else {
      @mix.arrival == @period_end or @period_end - @mix.period <= now
    })
    and ledger.clock <= max(now, ledger.arrival)
    and match @effect {
      some(id) => ledger.stage(id)
        == if is_running { :running(core, now + @remaining) } else { :paused(@remaining) }
      none => not is_running
    }
}

// The ticks that it can still claim in this period.
pub spec fn Tenant.owed(self) -> Int {
  if @has_buffer() { @budget } else { 0 }
}

pub spec fn Tenant.share(self) -> Share {
  if @is_retired() { no_share } else { Share { work: @work, period: @mix.period } }
}

pub spec fn Tenant.as_stake(self) -> Stake { Stake { mix: @mix.id, share: @share() } }

pub spec fn Tenant.as_budget(self) -> Budget {
  Budget { share: @share(), period_end: @period_end, owed: @owed() }
}

pub spec fn Tenant.as_sharer(self, now: Int) -> Sharer {
  is_waiting = @has_buffer() or @period_end == now
  Sharer { mix: @mix.id, is_present: not @is_retired(), allowance: @allowance, is_waiting }
}

// Whether its budget covers all that it has left to do, unless it has overrun.
pub spec fn Tenant.is_within_budget(self) -> Bool {
  ledger = @mix.ledger
  needed = ledger.waiting_work() + if @effect is none { 0 } else { max(@remaining, 1) }
  ledger.has_overrun
    or not @has_buffer()
    or (ledger.deadline() == @period_end and 0 < needed <= @budget)
}

// Whether it's as far through the same buffer, with the same priority.
pub spec fn Tenant.is_level_with(self, before: Tenant) -> Bool {
  @mix.ledger.is_level_with(before.mix.ledger)
    and @period_end == before.period_end
    and @budget == before.budget
    and @allowance == before.allowance
}

pub spec fn Tenant.is_new(self) -> Bool {
  @mix.is_new() and @period_end == @mix.arrival and @effect is none
}

internal fn Tenant.new(mix: Mix, graph: Graph) -> Tenant {
  proved require mix.is_new(), mix.ledger.terms.graph == graph, graph.effects.size > 0
  claim result.mix == mix, result.is_new()

  Tenant { mix, work: graph.work, countdown: Countdown.new(graph), period_end: mix.arrival }
}

// Stands in a slot for a mix that has gone, or is yet to come. It has no graph.
pub fn Tenant.placeholder(id: MixId, core: Size) -> Tenant {
  claim result.mix.id == id, result.is_placeholder(), result.allowance == 0
  claim every now: Ticks { result.is_at(now, core, false) }

  // It counts as retired, so its mix has to be drained: closed before its first buffer arrives.
  graph = Graph.new()
  var mix = Mix.new(id, graph, period: 1, cores: proof_only([core]), now: 1)
  mix.close(0)
  Tenant { mix, work: 0, countdown: Countdown.new(graph), period_end: no_more_periods }
}

// Whether a buffer has arrived that hasn't been delivered.
pub fn Tenant.has_buffer(self) -> Bool { @mix.arrival < min(@period_end, @mix.closed_at + 1) }

// Whether its graph has had its handover, and so never plays again.
pub fn Tenant.is_retired(self) -> Bool { @period_end == no_more_periods }

// Any real graph has some work.
pub fn Tenant.is_placeholder(self) -> Bool {
  claim if result { @is_retired() }

  @work == 0
}

// The smallest runs first. Among mixes that are over budget, that's the one that's least behind, so
// that a brief overrun is absorbed even beside a runaway.
pub fn Tenant.priority(self) -> Int {
  if not @has_buffer() { return no_key }
  if @budget > 0 { return @period_end }
  if @allowance > 0 { over_budget - @mix.arrival } else { next_round }
}

// How long it can run before it loses its priority.
pub fn Tenant.credit(self) -> Ticks {
  if @budget > 0 { @budget } else { @allowance }
}

// How long it can run before its effect finishes or its credit is spent.
pub fn Tenant.slice(self) -> Ticks { min(@remaining, @credit()) }

fn Tenant.running_effect(self) -> EffectId {
  proved require @effect is not none

  @effect else never
}

// Begins the next period.
internal fn Tenant.renew(edit self) {
  proved require @period_end <= max_ticks, @is_within_budget(), @owed() == 0
  claim @is_within_budget(), @mix.is_drained() or @owed() == @mix.ledger.terms.graph.work

  proof if not @has_buffer() { prove @mix.ledger.stage(@effect else 0) is :waiting }

  @period_end += @mix.period
  @budget = @work
}

// Lets no more buffers arrive.
internal fn Tenant.close(edit self, now: Ticks) {
  proved require not @has_buffer() or @period_end - @mix.period <= now
  claim @mix.id == old @mix.id, @mix.period == old @mix.period, @mix.arrival == old @mix.arrival
  claim @mix.ledger == (old @mix.ledger).closed(now), @has_buffer() == (old self).has_buffer()

  @mix.close(now)
}

// If effects that took no time delivered the last buffer just as a period began, that period is
// taken back, so that the handover is still made on this tick. Returns true if it was.
internal fn Tenant.drop_needless_period(edit self, now: Ticks) -> Bool {
  proved require not @is_retired()
  claim result == (@mix.has_ended_by(now) and old @period_end == now + @mix.period)
  claim @period_end == if result { now } else { old @period_end }

  is_needless = @mix.has_ended_by(now) and @period_end == now + @mix.period
  if is_needless { @period_end = now }
  is_needless
}

// Whether it has delivered its last buffer, and one of its periods ends on this tick.
pub fn Tenant.can_retire(self, now: Ticks) -> Bool {
  @mix.has_ended_by(now) and (@period_end == now or @period_end == now + @mix.period)
}

internal fn Tenant.retire(edit self) {
  proved require @mix.is_drained()

  @period_end = no_more_periods
}

// Has its first buffer arrive now, where the mix's previous graph left off.
internal fn Tenant.carry_on(edit self, previous: Mix, now: Ticks) {
  proved require @is_new(), previous.has_ended_by(now)
  claim @mix.id == old @mix.id, @mix.period == old @mix.period, not @has_buffer()
  claim @is_new(), @period_end == now, @mix.ledger.terms == (old @mix).terms_after(previous, now)

  @mix.carry_on(previous, now)
  @period_end = now
}

pub fn Tenant.allow(edit self, spare_time: Ticks) { @allowance = spare_time }

internal fn Tenant.give_way(edit self, now: Ticks, core: Size, observe: fn(Event)) {
  proved require @is_at(now, core, true)
  claim @is_at(now, core, false), @is_level_with(old self)

  @mix.pause(@running_effect(), @remaining, now, core, observe)
}

internal fn Tenant.take_core(
  edit self,
  now: Ticks,
  core: Size,
  play: fn(Job) -> Ticks,
  observe: fn(Event),
) {
  proved require @is_at(now, core, false), @has_buffer()
  claim @is_at(now, core, true), @is_level_with(old self)

  if @effect is some(effect) {
    @mix.resume(effect, @remaining, now, core, observe)
  } else {
    proof @mix.ledger.can_go_on()
    Task { effect, cost } = @countdown.take_ready()
    @effect = effect
    @remaining = @mix.start(effect, cost, now, core, play, observe)
    prove @mix.ledger.stages[effect] is :running(_, _)
  }

  proof {
    (old @mix.ledger).only_starting_takes_work(@mix.ledger, @effect else never)
  }
}

// Runs until the buffer is delivered, the credit is spent or `limit` comes, and returns that time.
internal fn Tenant.run_slice(
  edit self,
  start: Ticks,
  limit: Ticks,
  core: Size,
  play: fn(Job) -> Ticks,
  observe: fn(Event),
) -> Ticks {
  proved require @is_at(start, core, true), start <= limit <= @period_end, @credit() > 0
  claim start <= result <= limit, @is_at(result, core, @effect is not none)
  claim @period_end == old @period_end, @mix.ledger.terms == old @mix.ledger.terms
  claim @budget == if old @budget > 0 { old @budget - (result - start) } else { 0 }
  claim @allowance == old @allowance - if old @budget > 0 { 0 } else { result - start }
  claim if @effect is none {
    @mix.arrival > old @mix.arrival or @mix.ledger.has_advanced(old @mix.ledger)
  } else {
    @mix.arrival == old @mix.arrival
      and @remaining > 0
      and (result == limit or result == start + (old self).credit())
  }

  stop = min(limit, start + @credit())
  finish = @run_effects(start, stop, core, play, observe)
  now = @charge(start, stop, finish)
  if finish == now { @finish_effect(now, core, observe) }
  now
}

// Accounts for the time from `start` to the earlier of the other two, which it returns.
inline fn Tenant.charge(edit self, start: Ticks, stop: Ticks, finish: Int) -> Ticks {
  proved require start <= min(finish, stop), finish <= stop + max_ticks
  proved require stop <= start + @credit()

  now = min(finish, stop)
  if @budget > 0 { @budget -= now - start } else { @allowance -= now - start }
  @remaining = finish - now
  now
}

// Whether the tenant's effect is on this core until `finish`.
spec fn Tenant.runs_until(self, finish: Int, core: Int) -> Bool {
  @effect is some(id) and @mix.ledger.may_finish(id, finish, core)
}

// Whether the buffer can still be done at the planned time, if it goes on from `finish`.
spec fn keeps_to(planned: Int, finish: Int, ledger: Ledger, before: Ledger) -> Bool {
  ledger.has_overrun or (not before.has_overrun and finish + ledger.waiting_work() <= planned)
}

// Goes from effect to effect, until it has started the buffer's last, or one that lasts until
// `stop`. Returns when that one would finish.
fn Tenant.run_effects(
  edit self,
  now: Ticks,
  stop: Ticks,
  core: Size,
  play: fn(Job) -> Ticks,
  observe: fn(Event),
) -> Int {
  proved require @runs_until(now + @remaining, core), @mix.ledger.clock <= now <= stop
  claim @runs_until(result, core), now <= result <= stop + max_ticks, @mix.ledger.clock <= stop
  claim @mix.ledger.is_later(old @mix.ledger)
  spec planned = now + max(old @remaining, 1) + (old @mix.ledger).waiting_work()
  claim keeps_to(planned, max(result, now + 1), @mix.ledger, old @mix.ledger)

  var effect = @running_effect(), finish = now + @remaining
  while finish < stop and @countdown.has_untaken() {
    invariant @countdown.follows(@mix.ledger), is_only_underway(effect, @mix.ledger)
    invariant @mix.ledger.may_finish(effect, finish, core), @mix.ledger.is_later(old @mix.ledger)

    // This is why the budget still covers the buffer, unless an effect has overrun.
    invariant keeps_to(planned, max(finish, now + 1), @mix.ledger, old @mix.ledger)
    decreases @mix.ledger.count_unfinished()

    spec before = @mix.ledger
    @mix.finish(effect, finish, core, observe)
    spec between = @mix.ledger
    proof before.only_starting_takes_work(between, effect)
    @countdown.finish([effect])
    prove @countdown.follows(@mix.ledger)
    proof @mix.ledger.can_go_on()
    next = @countdown.take_ready()
    effect = next.effect
    finish += @mix.start(effect, next.cost, finish, core, play, observe)
    proof between.only_starting_takes_work(@mix.ledger, effect)
  }

  @effect = effect
  finish
}

fn Tenant.finish_effect(edit self, now: Ticks, core: Size, observe: fn(Event)) {
  proved require @runs_until(now, core), @mix.ledger.has_time_after(now - 1)
  spec finished = (old @mix.ledger).moved(old @effect else 0, now, :finished)
  claim @effect is none
  claim @mix.ledger == if finished.is_complete() { finished.delivered() } else { finished }
  claim finished.waiting_work() == (old @mix.ledger).waiting_work()
  claim finished.is_complete() or finished.waiting_work() > 0

  proof @mix.ledger.only_starting_takes_work(finished, @running_effect())
  effect = @running_effect()
  @mix.finish(effect, now, core, observe)
  @countdown.finish([effect])
  @effect = none
  prove @countdown.follows(@mix.ledger)
  if not @countdown.has_untaken() {
    @mix.deliver(now, core, observe)
    @countdown.restart()
  }
}

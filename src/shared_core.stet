// Plays light mixes on one core, by preemptive earliest-deadline-first.
//
// Plain EDF lets one mix's overrun make all the others late. So each mix has a budget of its
// declared work in every period, and once that's spent it only gets time that nobody else wants.
import ./countdown { Countdown }
import ./effect_graph { EffectId, Graph }
import ./mix { Event, Job, Mix }
import ./task { Task }
import ./ticks { Ticks, max_ticks }
import ./tournament { Tournament, vacant }

// Even less a buffer's arrival, this is later than any period's end.
const over_budget = 4 * max_ticks

type Tenant {
  mix: Mix,
  work: Ticks,
  countdown: Countdown,
  period_end: Int,
  budget: Ticks = 0,         // What's left of `work` in this period.
  effect: EffectId? = none,  // The one that has started and not finished.
  remaining: Ticks = 0,      // The time that it still needs.
}

fn Tenant.running_effect(self) -> EffectId {
  @effect else panic("the running mix is partway through an effect")
}

// The smallest runs first. Among mixes that are over budget, that's the one that's least behind, so
// that a runaway can't keep the others from catching up.
fn Tenant.priority(self) -> Int {
  if @mix.arrival >= @period_end { return vacant }
  if @budget > 0 { @period_end } else { over_budget - @mix.arrival }
}

// A slot is a mix's position in `tenants`, and in both tournaments.
pub type SharedCore {
  core: Size,
  now: Ticks,            // This lags behind the scheduler's while nothing happens here.
  next_change: Int = 0,  // Nothing happens before this.
  tenants: List<Tenant> = [],
  period_ends: Tournament,
  priorities: Tournament,
  running: Size? = none,  // The slot whose effect is on the core.
}

pub fn SharedCore.new(core: Size, now: Ticks) -> SharedCore {
  SharedCore { core, now, period_ends: Tournament.new(0), priorities: Tournament.new(0) }
}

// Returns the mix's slot.
pub fn SharedCore.add(edit self, mix: Mix, graph: Graph) -> Size {
  require mix.arrival >= @now

  @next_change = mix.arrival
  @period_ends.push(mix.arrival)
  @priorities.push(vacant)
  @tenants.push(Tenant {
    mix,
    work: graph.work,
    countdown: Countdown.new(graph),
    period_end: mix.arrival,
  })

  @tenants.size - 1
}

pub fn SharedCore.mix(self, slot: Size) -> read Mix { @tenants[slot].mix }

pub fn SharedCore.run_until(edit self, end: Ticks, play: fn(Job) -> Ticks, observe: fn(Event)) {
  require end >= @now

  if @next_change > end { return }
  loop {
    @renew_budgets()
    renewal = @period_ends.first().key
    limit = min(renewal, end)
    urgent = @priorities.first()
    if urgent.key != vacant {
      @switch_to(urgent.slot, play, observe)
      if @run_slice(urgent.slot, limit, play, observe) { continue }
    }

    @now = limit
    if renewal > end { break }
  }

  @next_change = @period_ends.first().key
  if @running is some(slot) {
    Tenant { remaining, budget, .. } = @tenants[slot]
    slice = if budget > 0 { min(remaining, budget) } else { remaining }
    @next_change = min(@next_change, @now + slice)
  }
}

// Begins a new period for each mix whose last one has just ended.
fn SharedCore.renew_budgets(edit self) {
  while @period_ends.first().key <= @now {
    slot = @period_ends.first().slot
    edit tenant = @tenants[slot]
    tenant.period_end += tenant.mix.period
    tenant.budget = tenant.work
    @period_ends.set(slot, tenant.period_end)
    @priorities.set(slot, tenant.priority())
  }
}

fn SharedCore.switch_to(edit self, slot: Size, play: fn(Job) -> Ticks, observe: fn(Event)) {
  if @running == slot { return }
  if @running is some(other) {
    edit tenant = @tenants[other]
    tenant.mix.pause(tenant.running_effect(), tenant.remaining, @now, @core, observe)
  }

  @running = slot
  edit tenant = @tenants[slot]
  if tenant.effect is some(effect) {
    tenant.mix.resume(effect, tenant.remaining, @now, @core, observe)
  } else {
    Task { effect, cost } = tenant.countdown.take_ready()
    tenant.effect = effect
    tenant.remaining = tenant.mix.start(effect, cost, @now, @core, play, observe)
  }
}

// Runs a mix until its buffer is delivered or its budget is spent, since its priority can't change
// before then. Returns false if `limit` came first, and found it partway through an effect.
fn SharedCore.run_slice(
  edit self,
  slot: Size,
  limit: Ticks,
  play: fn(Job) -> Ticks,
  observe: fn(Event),
) -> Bool {
  edit tenant = @tenants[slot]
  has_budget = tenant.budget > 0
  stop = if has_budget { min(limit, @now + tenant.budget) } else { limit }
  finish = tenant.run_effects(@now, stop, @core, play, observe)
  now = min(finish, stop)
  if has_budget { tenant.budget -= now - @now }
  tenant.remaining = finish - now
  @now = now

  if finish == now {
    tenant.finish_effect(now, @core, observe)
    @running = none
  }

  priority = tenant.priority()
  if priority == @priorities.key(slot) { return finish == now }
  @priorities.set(slot, priority)
  true
}

// Goes from effect to effect, until it has started the buffer's last, or one that lasts until
// `stop`. Returns when that one would finish.
fn Tenant.run_effects(
  edit self,
  now: Ticks,
  stop: Ticks,
  core: Size,
  play: fn(Job) -> Ticks,
  observe: fn(Event),
) -> Int {
  var effect = @running_effect(), finish = now + @remaining
  while finish < stop and @countdown.has_untaken() {
    @mix.finish(effect, finish, core, observe)
    @countdown.finish([effect])
    next = @countdown.take_ready()
    effect = next.effect
    finish += @mix.start(effect, next.cost, finish, core, play, observe)
  }

  @effect = effect
  finish
}

fn Tenant.finish_effect(edit self, now: Ticks, core: Size, observe: fn(Event)) {
  @mix.finish(@running_effect(), now, core, observe)
  @countdown.finish([@running_effect()])
  @effect = none
  if not @countdown.has_untaken() {
    @mix.deliver(now, core, observe)
    @countdown.restart()
  }
}

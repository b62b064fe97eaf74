// Plays light mixes on one core, by preemptive earliest-deadline-first.
//
// Plain EDF lets one mix's overrun make all the others late. So each mix has a budget of its
// declared work in every period, and once that's spent it only gets time that nobody else wants.
import ./effect_graph { EffectId }
import ./mix { Event, Job, Mix }
import ./ticks { Ticks, max_ticks }
import ./tournament { Tournament, vacant }

// Even less a buffer's arrival, this is later than any period's end.
const over_budget = 4 * max_ticks

type Tenant {
  mix: Mix,
  work: Ticks,
  period_end: Int,
  budget: Ticks = 0,         // What's left of `work` in this period.
  effect: EffectId? = none,  // The one that has started and not finished.
  remaining: Ticks = 0,      // The time that it still needs.
}

// The smallest runs first. Among mixes that are over budget, that's the one that's least behind, so
// that a runaway can't keep the others from catching up.
fn Tenant.priority(self) -> Int {
  if @mix.arrival >= @period_end { return vacant }
  if @budget > 0 { @period_end } else { over_budget - @mix.arrival }
}

// A slot is a mix's position in `tenants`, and in both tournaments.
pub type SharedCore {
  core: Size,
  now: Ticks,
  tenants: List<Tenant> = [],
  period_ends: Tournament,
  priorities: Tournament,
  running: Size? = none,  // The slot whose effect is on the core.
}

pub fn SharedCore.new(core: Size, now: Ticks) -> SharedCore {
  SharedCore { core, now, period_ends: Tournament.new(0), priorities: Tournament.new(0) }
}

// Returns the mix's slot.
pub fn SharedCore.add(edit self, take mix: Mix, work: Ticks) -> Size {
  require mix.arrival == @now

  @period_ends.push(@now)
  @priorities.push(vacant)
  @tenants.push(Tenant { mix, work, period_end: @now })
  @tenants.size - 1
}

pub fn SharedCore.mix(self, slot: Size) -> read Mix { @tenants[slot].mix }

pub fn SharedCore.run_until(edit self, end: Ticks, play: fn(Job) -> Ticks, observe: fn(Event)) {
  require end >= @now

  loop {
    @renew_budgets()
    renewal = @period_ends.first().key
    limit = min(renewal, end)
    urgent = @priorities.first()
    if urgent.key != vacant {
      @switch_to(urgent.slot, play, observe)
      if @run_slice(urgent.slot, limit, observe) { continue }
    }

    @now = limit
    if renewal > end { return }
  }
}

// Begins a new period for each mix whose last one has just ended.
fn SharedCore.renew_budgets(edit self) {
  while @period_ends.first().key <= @now {
    slot = @period_ends.first().slot
    edit tenant = @tenants[slot]
    tenant.period_end += tenant.mix.period
    tenant.budget = tenant.work
    @period_ends.set(slot, tenant.period_end)
    @priorities.set(slot, tenant.priority())
  }
}

fn SharedCore.switch_to(edit self, slot: Size, play: fn(Job) -> Ticks, observe: fn(Event)) {
  if @running == slot { return }
  if @running is some(other) {
    effect = @tenants[other].effect else panic("the running mix is partway through an effect")
    observe(@tenants[other].mix.event(@now, @core, :paused(effect)))
  }

  @running = slot
  edit tenant = @tenants[slot]
  if tenant.effect is some(effect) {
    observe(tenant.mix.event(@now, @core, :resumed(effect)))
  } else {
    job = tenant.mix.start(@now, @core, observe)
    tenant.effect = job.effect
    tenant.remaining = play(job)
  }
}

// Runs a mix until its effect finishes or its budget is spent. Returns false if `limit` came first.
fn SharedCore.run_slice(edit self, slot: Size, limit: Ticks, observe: fn(Event)) -> Bool {
  edit tenant = @tenants[slot]
  has_budget = tenant.budget > 0
  wanted = if has_budget { min(tenant.remaining, tenant.budget) } else { tenant.remaining }
  ticks = min(wanted, limit - @now)
  @now += ticks
  tenant.remaining -= ticks
  if has_budget { tenant.budget -= ticks }
  if ticks < wanted { return false }

  if tenant.remaining == 0 {
    effect = tenant.effect.take() else panic("the running mix is partway through an effect")
    tenant.mix.finish(effect, @now, @core, observe)
    @running = none
  }

  // Most effects leave the priority as it was, and then the tree needn't be touched.
  priority = tenant.priority()
  if priority != @priorities.key(slot) { @priorities.set(slot, priority) }
  true
}

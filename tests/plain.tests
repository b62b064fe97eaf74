// The plainest way to play a session, which searches for everything. The package has to give
// exactly the same jobs and events, in the same order.
import mixcores { EffectId, Event, Graph, Job, MixId, Placement, Stats, Step, Ticks }

type Mix {
  id: MixId,
  graph: Graph,
  period: Int,
  arrival: Int,
  stats: Stats = Stats { delivered: 0, missed: 0, slowest: 0 },
  has_finished: List<Bool> = [],
  ready: List<EffectId> = [],  // In the order that they became ready, and then by id.
}

fn Mix.begin_buffer(edit self) {
  @has_finished = List.filled(@graph.effects.size, false)
  for id, effect in @graph.effects {
    if effect.inputs.is_empty() { @ready.push(id) }
  }
}

fn Mix.event(self, time: Int, core: Int, step: Step) -> Event {
  Event { time, core, mix: @id, buffer: @stats.delivered, step }
}

fn Mix.start(edit self, now: Int, core: Int, observe: fn(Event)) -> Job {
  effect = @ready.remove(0)
  observe(@event(now, core, :started(effect)))
  Job { mix: @id, buffer: @stats.delivered, effect, declared_cost: @graph.effects[effect].cost }
}

// Returns true if this effect completed its buffer.
fn Mix.finish(edit self, effect: EffectId, now: Int, core: Int, observe: fn(Event)) -> Bool {
  observe(@event(now, core, :finished(effect)))
  @has_finished[effect] = true
  for id, other in @graph.effects {
    if other.inputs.has(effect) and other.inputs.all(input => @has_finished[input]) {
      @ready.push(id)
    }
  }

  if @has_finished.has(false) { return false }

  is_late = now - @arrival > @period
  observe(@event(now, core, if is_late { :delivered_late } else { :delivered }))
  @stats.delivered += 1
  @stats.missed += Int(is_late)
  @stats.slowest = max(@stats.slowest, now - @arrival)
  @arrival += @period
  @begin_buffer()
  true
}

data Running { finish: Int, core: Int, effect: EffectId }

type Heavy { mix: Mix, idle: List<Size>, running: List<Running> = [], now: Int = 0 }

fn Heavy.run_until(edit self, end: Int, play: fn(Job) -> Ticks, observe: fn(Event)) {
  loop {
    first = @running.find_min_by(job => (job.finish, job.core))
    time = if first is some(at) { @running[at].finish } else { max(@now, @mix.arrival) }
    if time > end { return }
    @now = time

    if first is some(at) {
      done = @running.remove(at)
      @idle.push(done.core)
      if @mix.finish(done.effect, @now, done.core, observe) { continue }
    }

    while not @mix.ready.is_empty() and @idle.pop() is some(core) {
      job = @mix.start(@now, core, observe)
      @running.push(Running { finish: @now + play(job), core, effect: job.effect })
    }
  }
}

type Tenant {
  mix: Mix,
  period_end: Int,
  budget: Int = 0,
  allowance: Int,
  effect: EffectId = 0,
  remaining: Int? = none,  // The time that `effect` still needs, if it's unfinished.
}

// Earliest deadline first among those with a budget, and then the newest waiting buffer among those
// with an allowance.
fn Tenant.rank(self) -> (Int, Int) {
  if not @is_waiting() { return (3, 0) }
  if @budget > 0 { return (0, @period_end) }
  if @allowance > 0 { (1, -@mix.arrival) } else { (2, 0) }
}

fn Tenant.is_waiting(self) -> Bool { @mix.arrival < @period_end }

type Shared {
  core: Int,
  now: Int,
  tenants: List<Tenant> = [],
  running: Int? = none,
  longest_period: Int = 0,
}

fn Shared.run_until(edit self, end: Int, play: fn(Job) -> Ticks, observe: fn(Event)) {
  for tenant in @tenants { @longest_period = max(@longest_period, tenant.mix.period) }
  loop {
    var renewal = Int.max_value()
    for edit tenant in @tenants {
      if tenant.period_end == @now {
        tenant.period_end += tenant.mix.period
        tenant.budget = tenant.mix.graph.work
      }

      renewal = min(renewal, tenant.period_end)
    }

    if not @tenants.any(tenant => tenant.is_waiting() and tenant.budget + tenant.allowance > 0) {
      for edit tenant in @tenants { tenant.allowance = @longest_period }
    }

    slot = @tenants.find_min_by(tenant => tenant.rank()) else panic("a shared core has a mix")
    if @tenants[slot].mix.arrival <= @now {
      @switch_to(slot, play, observe)
      if @run_slice(slot, min(renewal, end), observe) { continue }
    }

    @now = min(renewal, end)
    if renewal > end { return }
  }
}

fn Shared.switch_to(edit self, slot: Int, play: fn(Job) -> Ticks, observe: fn(Event)) {
  if @running == slot { return }
  if @running is some(other) {
    observe(@tenants[other].mix.event(@now, @core, :paused(@tenants[other].effect)))
  }

  @running = slot
  edit tenant = @tenants[slot]
  if tenant.remaining is none {
    job = tenant.mix.start(@now, @core, observe)
    tenant.effect = job.effect
    tenant.remaining = play(job)
  } else {
    observe(tenant.mix.event(@now, @core, :resumed(tenant.effect)))
  }
}

// Runs a mix until its effect finishes or its budget or allowance is spent. Returns false if
// `limit` came first.
fn Shared.run_slice(edit self, slot: Int, limit: Int, observe: fn(Event)) -> Bool {
  edit tenant = @tenants[slot]
  remaining = tenant.remaining else panic("the running mix is partway through an effect")
  is_spare = tenant.budget == 0
  wanted = min(remaining, if is_spare { tenant.allowance } else { tenant.budget })
  ticks = min(wanted, limit - @now)
  @now += ticks
  tenant.remaining = remaining - ticks
  if is_spare { tenant.allowance -= ticks } else { tenant.budget -= ticks }
  if ticks == remaining {
    _ = tenant.mix.finish(tenant.effect, @now, @core, observe)
    tenant.remaining = none
    @running = none
  }

  if is_spare and not @tenants.any(other => other.is_waiting()) {
    @tenants[slot].allowance = @longest_period
  }

  ticks == wanted
}

pub data PlainScheduler { now: Int = 0, heavy: List<Heavy> = [], light: Map<Int, Shared> = Map() }

// Admission isn't modeled, so the caller says where the mix was placed.
pub fn PlainScheduler.add(edit self, id: MixId, graph: Graph, period: Int, placement: Placement) {
  var mix = Mix { id, graph, period, arrival: @now }
  mix.begin_buffer()
  match placement {
    :dedicated(cores) => @heavy.push(Heavy { mix, idle: cores.reversed() })
    :shared(core) => {
      edit shared = @light.get_or_insert(core, Shared { core, now: @now })
      allowance = max(shared.longest_period, period)
      shared.tenants.push(Tenant { mix, period_end: @now, allowance })
    }
    :nowhere => {}
  }
}

pub fn PlainScheduler.run_until(edit self, end: Int, play: fn(Job) -> Ticks, observe: fn(Event)) {
  for edit cores in @heavy { cores.run_until(end, play, observe) }
  for _, edit core in @light { core.run_until(end, play, observe) }
  @now = end
}

// Returns each mix's stats, indexed by its id.
pub fn PlainScheduler.stats(self) -> List<Stats> {
  mixes = @heavy.map(cores => cores.mix)
    + @light.values().flat_map(core => core.tenants.map(tenant => tenant.mix))
  mixes.sorted_by(mix => mix.id).map(mix => {
    Stats { ..mix.stats, missed: mix.stats.missed + max(0, @now - mix.arrival) / mix.period }
  })
}

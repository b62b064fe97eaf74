// The plainest way to play a session, which searches for everything. The package has to give
// exactly the same jobs and events, and in the same order until a mix leaves or changes.
import mixcores { EffectId, Event, Graph, Job, MixId, Placement, Stats, Step, Ticks }

type Mix {
  id: MixId,
  graph: Graph,
  period: Int,
  arrival: Int,
  closed_at: Int = Int.max_value(),  // No buffer arrives after this.
  stats: Stats = Stats { delivered: 0, missed: 0, slowest: 0 },
  has_finished: List<Bool> = [],
  ready: List<EffectId> = [],  // In the order that they became ready, and then by id.
}

fn Mix.begin_buffer(edit self) {
  @has_finished = List.filled(@graph.effects.size, false)
  for id, effect in @graph.effects {
    if effect.inputs.is_empty() { @ready.push(id) }
  }
}

fn Mix.is_drained(self) -> Bool { @arrival > @closed_at }

// Whether one of its periods ends at this time, after it was closed.
fn Mix.has_period_end_at(self, time: Int) -> Bool {
  time > @closed_at and (time - @arrival) % @period == 0
}

fn Mix.can_hand_over_at(self, time: Int) -> Bool { @is_drained() and @has_period_end_at(time) }

// What a mix plays, and where.
pub data Spot { graph: Graph, period: Int, placement: Placement }

fn Mix.followed_by(self, next: Spot, now: Int) -> Mix {
  var mix = Mix { id: @id, graph: next.graph, period: next.period, arrival: now, stats: @stats }
  mix.begin_buffer()
  mix
}

fn Mix.event(self, time: Int, core: Int, step: Step) -> Event {
  Event { time, core, mix: @id, buffer: @stats.delivered, step }
}

fn Mix.start(edit self, now: Int, core: Int, observe: fn(Event)) -> Job {
  effect = @ready.remove(0)
  observe(@event(now, core, :started(effect)))
  Job { mix: @id, buffer: @stats.delivered, effect, declared_cost: @graph.effects[effect].cost }
}

// Returns true if this effect completed its buffer.
fn Mix.finish(edit self, effect: EffectId, now: Int, core: Int, observe: fn(Event)) -> Bool {
  observe(@event(now, core, :finished(effect)))
  @has_finished[effect] = true
  for id, other in @graph.effects {
    if other.inputs.has(effect) and other.inputs.all(input => @has_finished[input]) {
      @ready.push(id)
    }
  }

  if @has_finished.has(false) { return false }

  is_late = now - @arrival > @period
  observe(@event(now, core, if is_late { :delivered_late } else { :delivered }))
  @stats.delivered += 1
  @stats.missed += Int(is_late)
  @stats.slowest = max(@stats.slowest, now - @arrival)
  @arrival += @period
  @begin_buffer()
  true
}

data Running { finish: Int, core: Int, effect: EffectId }

type Heavy { mix: Mix, idle: List<Size>, running: List<Running> = [], now: Int = 0 }

fn Heavy.run_until(edit self, end: Int, play: fn(Job) -> Ticks, observe: fn(Event)) {
  loop {
    first = @running.find_min_by(job => (job.finish, job.core))
    time = if first is some(at) { @running[at].finish } else { max(@now, @mix.arrival) }
    if time > end or @mix.is_drained() { return }
    @now = time

    if first is some(at) {
      done = @running.remove(at)
      @idle.push(done.core)
      if @mix.finish(done.effect, @now, done.core, observe) { continue }
    }

    while not @mix.ready.is_empty() and @idle.pop() is some(core) {
      job = @mix.start(@now, core, observe)
      @running.push(Running { finish: @now + play(job), core, effect: job.effect })
    }
  }
}

fn Heavy.is_unchanged_by(self, next: Spot) -> Bool {
  next.placement == :dedicated(@idle.sorted())
    and next.period == @mix.period
    and wiring(next.graph) == wiring(@mix.graph)
}

fn wiring(graph: Graph) -> List<(Int, List<EffectId>)> {
  graph.effects.map(effect => (Int(effect.cost), effect.inputs.sorted()))
}

type Tenant {
  mix: Mix,
  period_end: Int,
  budget: Int = 0,
  allowance: Int,
  effect: EffectId = 0,
  remaining: Int? = none,  // The time that `effect` still needs, if it's unfinished.
}

// Earliest deadline first among those with a budget, and then the newest waiting buffer among those
// with an allowance.
fn Tenant.rank(self) -> (Int, Int) {
  if not @is_waiting() { return (3, 0) }
  if @budget > 0 { return (0, @period_end) }
  if @allowance > 0 { (1, -@mix.arrival) } else { (2, 0) }
}

fn Tenant.is_waiting(self) -> Bool { @mix.arrival < @period_end and not @mix.is_drained() }

type Shared {
  core: Int,
  now: Int,
  tenants: List<Tenant> = [],
  running: MixId? = none,
  longest_period: Int = 0,
  was_idle: Bool = true,          // During the tick that has just ended.
  left_in_round: List<Int> = [],  // The allowances of the mixes that have quit in this round.
}

fn Shared.seat(edit self, mix: Mix) {
  allowance = min(max(@longest_period, mix.period), @left_in_round.min() else Int.max_value())
  @tenants.push(Tenant { mix, period_end: mix.arrival, allowance })
  @tenants.sort_by(tenant => tenant.mix.id)
}

fn Shared.change_in_place(edit self, slot: Int, changes: Map<MixId, Spot>) {
  Tenant { mix, allowance, .. } = @tenants[slot]
  next = changes.get(mix.id) else return
  if not mix.can_hand_over_at(@now) or next.placement != :shared(@core) { return }
  has_new_period = next.period != mix.period
  @tenants[slot] = Tenant { mix: mix.followed_by(next, @now), period_end: @now, allowance }
  @longest_period = max(@longest_period, next.period)
  if @was_idle and has_new_period { @recount_periods() }
}

fn Shared.quit(edit self, slot: Int) -> Mix {
  Tenant { mix, allowance, .. } = @tenants.remove(slot)
  @left_in_round.push(allowance)
  if @tenants.is_empty() { @left_in_round.clear() }
  if @was_idle { @recount_periods() }
  mix
}

fn Shared.recount_periods(edit self) {
  @longest_period = @tenants.map(tenant => tenant.mix.period).max() else 0
  for edit tenant in @tenants { tenant.allowance = min(tenant.allowance, @longest_period) }
}

fn Shared.idle_until(edit self, time: Int) {
  if time == @now { return }
  @now = time
  @was_idle = true
  @recount_periods()
}

fn Shared.run_until(
  edit self,
  end: Int,
  changes: Map<MixId, Spot>,
  play: fn(Job) -> Ticks,
  observe: fn(Event),
) {
  loop {
    for slot in 0..@tenants.size { @change_in_place(slot, changes) }
    var renewal = Int.max_value()
    for edit tenant in @tenants {
      if tenant.period_end == @now {
        tenant.period_end += tenant.mix.period
        tenant.budget = tenant.mix.graph.work
        @longest_period = max(@longest_period, tenant.mix.period)
      }

      renewal = min(renewal, tenant.period_end)
    }

    if not @tenants.any(tenant => tenant.is_waiting() and tenant.budget + tenant.allowance > 0) {
      for edit tenant in @tenants { tenant.allowance = max(tenant.allowance, @longest_period) }
      @left_in_round.clear()
    }

    if @tenants.find_min_by(tenant => tenant.rank()) is some(slot) and @tenants[slot].is_waiting() {
      @switch_to(slot, play, observe)
      if @run_slice(slot, min(renewal, end), observe) { continue }
    }

    @idle_until(min(renewal, end))
    if renewal > end { return }
  }
}

// Plays out a tick that has begun, and doesn't begin the next.
fn Shared.end_tick(edit self, observe: fn(Event)) {
  end = @now + 1
  if @tenants.find_where(tenant => @running == tenant.mix.id) is some(slot) {
    _ = @run_slice(slot, end, observe)
  }

  @idle_until(end)
}

fn Shared.switch_to(edit self, slot: Int, play: fn(Job) -> Ticks, observe: fn(Event)) {
  if @running == @tenants[slot].mix.id { return }
  if @tenants.first_where(tenant => @running == tenant.mix.id) is some(other) {
    observe(other.mix.event(@now, @core, :paused(other.effect)))
  }

  @running = @tenants[slot].mix.id
  edit tenant = @tenants[slot]
  if tenant.remaining is none {
    job = tenant.mix.start(@now, @core, observe)
    tenant.effect = job.effect
    tenant.remaining = play(job)
  } else {
    observe(tenant.mix.event(@now, @core, :resumed(tenant.effect)))
  }
}

// Runs a mix until its effect finishes or its budget or allowance is spent. Returns false if
// `limit` came first.
fn Shared.run_slice(edit self, slot: Int, limit: Int, observe: fn(Event)) -> Bool {
  edit tenant = @tenants[slot]
  remaining = tenant.remaining else panic("the running mix is partway through an effect")
  is_spare = tenant.budget == 0
  wanted = min(remaining, if is_spare { tenant.allowance } else { tenant.budget })
  ticks = min(wanted, limit - @now)
  @now += ticks
  if ticks > 0 { @was_idle = false }
  tenant.remaining = remaining - ticks
  if is_spare { tenant.allowance -= ticks } else { tenant.budget -= ticks }
  if ticks == remaining {
    _ = tenant.mix.finish(tenant.effect, @now, @core, observe)
    tenant.remaining = none
    @running = none
  }

  if is_spare and not @tenants.any(other => other.is_waiting()) {
    @tenants[slot].allowance = @longest_period
  }

  ticks == wanted
}

pub data PlainScheduler {
  now: Int = 0,
  heavy: List<Heavy> = [],
  light: Map<Int, Shared> = Map(),
  gone: List<Mix> = [],
  changes: Map<MixId, Spot> = Map(),
}

// Admission is modeled by plain_plan.tests, so the caller says where the mix was placed.
pub fn PlainScheduler.add(edit self, id: MixId, graph: Graph, period: Int, placement: Placement) {
  var mix = Mix { id, graph, period, arrival: @now }
  mix.begin_buffer()
  @seat(mix, placement)
}

// The mix leaves if nothing is next.
pub fn PlainScheduler.close(edit self, id: MixId, next: Spot?) {
  for edit cores in @heavy { cores.mix.close_if_it_is(id, @now) }
  for _, edit core in @light {
    for edit tenant in core.tenants { tenant.mix.close_if_it_is(id, @now) }
  }

  @changes.swap_remove(id)
  @forget_free_cores()
  if next is some(change) { @changes[id] = change }
}

fn Mix.close_if_it_is(edit self, id: MixId, now: Int) {
  if @id == id { @closed_at = min(@closed_at, now) }
}

fn PlainScheduler.seat(edit self, mix: Mix, placement: Placement) {
  match placement {
    :dedicated(cores) => @heavy.push(Heavy { mix, idle: cores.reversed() })
    :shared(core) => @light.get_or_insert(core, Shared { core, now: mix.arrival }).seat(mix)
    :nowhere => @gone.push(mix)
  }
}

fn PlainScheduler.forget_free_cores(edit self) {
  awaited = @changes.values().map(next => next.placement)
  @light.retain((core, shared) => not shared.tenants.is_empty() or awaited.has(:shared(core)))
}

// While any mix is closed, this goes a tick at a time. Each begins with its handovers, in order of
// id.
pub fn PlainScheduler.run_until(edit self, end: Int, play: fn(Job) -> Ticks, observe: fn(Event)) {
  while @now < end and @playing().any(mix => mix.closed_at <= @now) {
    @run_all(@now, play, observe)
    @now += 1
    for _, edit core in @light { core.end_tick(observe) }
    for mix in @playing() {
      if mix.has_period_end_at(@now) { @try_handover(mix.id, play, observe) }
    }

    @forget_free_cores()
  }

  @run_all(end, play, observe)
  @now = end
}

fn PlainScheduler.run_all(edit self, end: Int, play: fn(Job) -> Ticks, observe: fn(Event)) {
  for edit cores in @heavy { cores.run_until(end, play, observe) }
  for _, edit core in @light { core.run_until(end, @changes, play, observe) }
}

fn PlainScheduler.try_handover(edit self, id: MixId, play: fn(Job) -> Ticks, observe: fn(Event)) {
  var finished: Mix? = none
  if @heavy.find_where(cores => cores.mix.id == id) is some(at) {
    @heavy[at].run_until(@now, play, observe)
    edit cores = @heavy[at]
    if not cores.mix.is_drained() { return }

    // A change that alters nothing leaves the idle cores in their order.
    if @changes.get(id) is some(next) and cores.is_unchanged_by(next) {
      cores.mix = cores.mix.followed_by(next, @now)
      @changes.swap_remove(id)
      return
    }

    finished = @heavy.remove(at).mix
  }

  for _, edit core in @light {
    slot = core.tenants.find_where(tenant => tenant.mix.id == id) else continue

    // A late mix may yet finish on this tick, if its last effects take no time.
    closed = core.tenants[slot].mix
    if closed.has_period_end_at(@now) and not closed.is_drained() {
      core.run_until(@now, @changes, play, observe)
    }

    core.change_in_place(slot, @changes)
    if core.tenants[slot].mix.can_hand_over_at(@now) { finished = core.quit(slot) }
  }

  mix = finished else return
  match @changes.swap_remove(id) {
    some(next) => @seat(mix.followed_by(next, @now), next.placement)
    none => @seat(mix, :nowhere)
  }
}

fn PlainScheduler.playing(self) -> List<Mix> {
  mixes = @heavy.map(cores => cores.mix)
    + @light.values().flat_map(core => core.tenants.map(tenant => tenant.mix))
  mixes.sorted_by(mix => mix.id)
}

// Returns each mix's stats, indexed by its id.
pub fn PlainScheduler.stats(self) -> List<Stats> {
  (@playing() + @gone).sorted_by(mix => mix.id).map(mix => {
    due = max(0, @now - mix.arrival) / mix.period
    unplayed = if mix.is_drained() {
      0
    } else {
      (min(mix.closed_at, @now) - mix.arrival) / mix.period + 1
    }

    Stats { ..mix.stats, missed: mix.stats.missed + if due > 0 { min(due, unplayed) } else { 0 } }
  })
}

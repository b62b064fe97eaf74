// The rules that a mix's events have to keep. A ledger records what's happened to the buffer that a
// mix is on, and mix.stet has each event prove that its ledger allows it. None of this runs.
import ./effect_graph { Graph }
import ./stats { Stats }
import ./ticks { Period }

// An effect only moves on from waiting to finished, though it may pause on the way.
pub spec type Stage =
  | waiting
  | running(Int, Int)  // Its core, and when it would finish.
  | paused(Int)        // The time that it still needs.
  | finished

// What a mix was promised for one of its graphs.
pub spec data Terms {
  id: Int,
  graph: Graph,
  period: Period,
  cores: List<Size>,
  began_at: Int,   // When it joined, or had its last handover.
  before: Stats,   // Its stats at that time.
  closed_at: Int,  // No buffer arrives after this.
}

pub spec fn Terms.closed(self, now: Int) -> Terms {
  Terms { ..self, closed_at: min(@closed_at, now) }
}

// Whether they differ only in where the mix's previous graph left off.
pub spec fn Terms.is_like(self, other: Terms) -> Bool {
  self == Terms { ..other, began_at: @began_at, before: @before }
}

pub spec data Ledger {
  terms: Terms,
  arrival: Int,
  clock: Int,           // The time of the buffer's latest event, or else when it can begin.
  stages: List<Stage>,  // Each effect's.
  has_overrun: Bool,    // Whether any effect, on this graph, has taken more than its cost.
}

pub spec fn Ledger.new(terms: Terms, arrival: Int) -> Ledger {
  stages = terms.graph.effects.map(_ => Stage.waiting)
  Ledger { terms, arrival, clock: arrival, stages, has_overrun: false }
}

// Events come in time order, only on the mix's cores, and only for a buffer of this graph's.
pub spec fn Ledger.may_use(self, now: Int, core: Int) -> Bool {
  now >= @clock and @terms.cores.has(core) and not @is_drained()
}

// An effect starts only once for a buffer, and only after all its inputs have finished.
pub spec fn Ledger.is_ready(self, effect: Int) -> Bool {
  @stage(effect) is :waiting and @terms.graph.has_inputs(effect, @done())
}

// An effect finishes just when it has had all the time that it takes.
pub spec fn Ledger.may_finish(self, effect: Int, now: Int, core: Int) -> Bool {
  @stage(effect) == :running(core, now) and @may_use(now, core)
}

// A buffer is delivered only once every effect has finished.
pub spec fn Ledger.is_complete(self) -> Bool {
  every stage in @stages { stage is :finished }
}

// And it's delivered by its deadline, unless its own mix has overrun.
pub spec fn Ledger.is_in_time(self) -> Bool { @has_overrun or @clock <= @deadline() }

pub spec fn Ledger.moved(self, effect: Int, now: Int, stage: Stage) -> Ledger {
  require 0 <= effect < @stages.size

  Ledger { ..self, clock: now, stages: @stages.with_item_at(effect, stage) }
}

pub spec fn Ledger.started(self, effect: Int, now: Int, core: Int, duration: Int) -> Ledger {
  require 0 <= effect < @stages.size

  has_overrun = @has_overrun or duration > @terms.graph.cost_of(effect)
  Ledger { ..@moved(effect, now, :running(core, now + duration)), has_overrun }
}

// The next buffer can begin once it has arrived.
pub spec fn Ledger.delivered(self) -> Ledger {
  next = Ledger.new(@terms, @deadline())
  Ledger { ..next, clock: max(@clock, next.arrival), has_overrun: @has_overrun }
}

pub spec fn Ledger.deadline(self) -> Int { @arrival + @terms.period }

// Whether every buffer that arrives for this graph has been delivered.
pub spec fn Ledger.is_drained(self) -> Bool { @arrival > @terms.closed_at }

pub spec fn Ledger.closed(self, now: Int) -> Ledger { Ledger { ..self, terms: @terms.closed(now) } }

// Whether these stats show that, unless the mix has overrun, it has delivered every buffer of this
// graph's that's due, in time.
pub spec fn Ledger.is_honored_by(self, stats: Stats, now: Int) -> Bool {
  Terms { period, began_at, before, closed_at, .. } = @terms
  next_arrival = began_at + (stats.delivered - before.delivered) * period
  @has_overrun
    or (stats.missed == before.missed
      and stats.slowest <= max(period, before.slowest)
      and (now < next_arrival + period or next_arrival > closed_at))
}

// Whether no buffer is due yet, or else the mix has lost its guarantee.
pub spec fn Ledger.has_time_after(self, now: Int) -> Bool {
  @has_overrun or now < @deadline() or @is_drained()
}

// An effect that doesn't exist can't start or run.
pub inline spec fn Ledger.stage(self, effect: Int) -> Stage {
  if 0 <= effect < @stages.size { @stages[effect] } else { :finished }
}

pub spec fn Ledger.done(self) -> [Bool] { @stages.map(stage => stage is :finished) }

pub spec fn Ledger.count_running(self) -> Int { @stages.count(stage => stage is :running(_, _)) }

pub spec fn Ledger.count_unfinished(self) -> Int { @stages.count(stage => stage is not :finished) }

// Whether every effect that has started had its inputs.
pub spec fn Ledger.is_orderly(self) -> Bool {
  @stages.size == @terms.graph.effects.size
    and every id, stage in @stages { stage is :waiting or @terms.graph.has_inputs(id, @done()) }
}

// The declared costs of the effects that haven't started.
pub spec fn Ledger.waiting_work(self) -> Int { cost_of_waiting(@terms.graph, @stages) }

spec fn cost_of_waiting(graph: Graph, stages: [Stage]) -> Int {
  claim result >= 0
  claim every id, stage in stages { stage is not :waiting or result >= graph.cost_of(id) }

  stage = stages.last() else return 0
  last = stages.size - 1
  cost_of_waiting(graph, stages[..last]) + if stage is :waiting { graph.cost_of(last) } else { 0 }
}

pub proof fn Ledger.only_starting_takes_work(self, after: Ledger, effect: Int) {
  require 0 <= effect < @stages.size, after.terms == @terms, after.stage(effect) is not :waiting
  require after.stages == @stages.with_item_at(effect, after.stage(effect))

  taken = if @stage(effect) is :waiting { @terms.graph.cost_of(effect) } else { 0 }
  claim after.waiting_work() == @waiting_work() - taken
}

// Whether it's on the same buffer, and no less far through it.
pub spec fn Ledger.is_later(self, before: Ledger) -> Bool {
  @terms == before.terms
    and @arrival == before.arrival
    and @count_unfinished() <= before.count_unfinished()
}

pub spec fn Ledger.has_advanced(self, before: Ledger) -> Bool {
  @is_later(before) and @count_unfinished() < before.count_unfinished()
}

pub spec fn Ledger.is_level_with(self, before: Ledger) -> Bool {
  @is_later(before) and @count_unfinished() == before.count_unfinished()
}

// A buffer can't get stuck, since its first unfinished effect has all its inputs.
pub proof fn Ledger.can_go_on(self) {
  require @stages.size == @terms.graph.effects.size, not @is_complete()
  require every stage in @stages { stage is :waiting | :finished }
  claim any effect in 0..@stages.size { @is_ready(effect) }
}

// An accepted mix as it plays: which buffer it's on, and how its buffers have fared.
//
// Every job and event is made here, and each caller has to prove that the mix's ledger allows it.

import ./effect_graph { EffectId, Graph }
import ./ledger { Ledger, Terms }
import ./plan { MixId }
import ./ticks { Cost, Period, Ticks, max_ticks }

// One effect's run on one buffer. A mix's buffers are numbered from 0.
pub data Job { mix: MixId, buffer: Int, effect: EffectId, declared_cost: Cost }

pub data Event { time: Ticks, core: Size, mix: MixId, buffer: Int, step: Step }

pub type Step =
  | started(EffectId)
  | paused(EffectId)  // A more urgent mix took the shared core.
  | resumed(EffectId)
  | finished(EffectId)
  | delivered  // The buffer's last effect has finished, in time.
  | delivered_late

pub data Stats {
  delivered: Int,
  missed: Int,     // The buffers that were delivered late, or are due and still unfinished.
  slowest: Ticks,  // The longest time from a buffer's arrival to its delivery.
}

// Buffers arrive once a period, and are played in order. A late one holds up the next, and none is
// dropped.
pub type Mix {
  id: MixId,
  pub readonly period: Period,
  buffer: Int = 0,            // The first that hasn't been delivered.
  pub readonly arrival: Int,  // When that buffer arrived, or will.
  late: Int = 0,
  slowest: Ticks = 0,
  pub readonly ledger: ProofOnly<Ledger>,
}
  claim @ledger.terms.id == @id, @ledger.terms.period == @period, @ledger.arrival == @arrival
  claim @ledger.is_orderly(), @ledger.clock >= @arrival
  claim 0 <= @late <= @buffer <= @arrival <= 2 * max_ticks
  claim @arrival == @ledger.terms.added_at + @buffer * @period
  claim @ledger.has_overrun or (@late == 0 and @slowest <= @period)

pub fn Mix.new(id: MixId, graph: Graph, period: Period, cores: [Size], now: Ticks) -> Mix {
  spec ledger = Ledger.new(Terms { id, graph, period, cores, added_at: now }, now)
  claim result.ledger == ledger

  Mix { id, period, arrival: now, ledger: proof_only(ledger) }
}

pub spec fn Mix.is_new(self, graph: Graph, cores: [Size]) -> Bool {
  @ledger
    == Ledger.new(Terms { id: @id, graph, period: @period, cores, added_at: @arrival }, @arrival)
}

fn Mix.event(self, time: Ticks, core: Size, step: Step) -> Event {
  Event { time, core, mix: @id, buffer: @buffer, step }
}

// Starts an effect, and returns how long it really takes.
internal inline fn Mix.start(
  edit self,
  effect: EffectId,
  declared_cost: Cost,
  now: Ticks,
  core: Size,
  play: fn(Job) -> Ticks,
  observe: fn(Event),
) -> Ticks {
  proved require @ledger.is_ready(effect), @ledger.may_use(now, core)
  proved require declared_cost == @ledger.terms.graph.cost_of(effect)
  claim @ledger == (old @ledger).started(effect, now, core, result)

  observe(@event(now, core, :started(effect)))
  duration = play(Job { mix: @id, buffer: @buffer, effect, declared_cost })
  @ledger = proof_only(@ledger.started(effect, now, core, duration))
  duration
}

internal fn Mix.pause(
  edit self,
  effect: EffectId,
  left: Ticks,
  now: Ticks,
  core: Size,
  observe: fn(Event),
) {
  proved require @ledger.stage(effect) == :running(core, now + left), @ledger.may_use(now, core)
  claim @ledger == (old @ledger).moved(effect, now, :paused(left))

  observe(@event(now, core, :paused(effect)))
  @ledger = proof_only(@ledger.moved(effect, now, :paused(left)))
}

internal fn Mix.resume(
  edit self,
  effect: EffectId,
  left: Ticks,
  now: Ticks,
  core: Size,
  observe: fn(Event),
) {
  proved require @ledger.stage(effect) == :paused(left), @ledger.may_use(now, core)
  claim @ledger == (old @ledger).moved(effect, now, :running(core, now + left))

  observe(@event(now, core, :resumed(effect)))
  @ledger = proof_only(@ledger.moved(effect, now, :running(core, now + left)))
}

internal inline fn Mix.finish(
  edit self,
  effect: EffectId,
  now: Ticks,
  core: Size,
  observe: fn(Event),
) {
  proved require @ledger.may_finish(effect, now, core)
  claim @ledger == (old @ledger).moved(effect, now, :finished)

  observe(@event(now, core, :finished(effect)))
  @ledger = proof_only(@ledger.moved(effect, now, :finished))
}

// Delivers the buffer whose last effect has just finished, and moves on to the next.
internal fn Mix.deliver(edit self, now: Ticks, core: Size, observe: fn(Event)) {
  proved require @ledger.is_complete(), now == @ledger.clock, @ledger.may_use(now, core)
  proved require @ledger.is_in_time()
  claim @ledger == (old @ledger).delivered()

  observe(@close_buffer(now, core))
}

// Returns the event of its delivery.
fn Mix.close_buffer(edit self, now: Ticks, core: Size) -> Event {
  proved require now == @ledger.clock, @ledger.is_in_time()
  claim @ledger == (old @ledger).delivered()

  elapsed = now - @arrival
  is_late = elapsed > @period
  event = @event(now, core, if is_late { :delivered_late } else { :delivered })
  @late += Int(is_late)
  @slowest = max(@slowest, elapsed)
  @buffer += 1
  @arrival += @period
  @ledger = proof_only(@ledger.delivered())
  event
}

pub fn Mix.stats(self, now: Ticks) -> Stats {
  claim @ledger.terms.added_at + (result.delivered + 1) * @period == @ledger.deadline()
  claim if not @ledger.has_overrun and now < @ledger.deadline() {
    result.missed == 0 and result.slowest <= @period
  }

  overdue = if now < @arrival { 0 } else { (now - @arrival) / @period }
  Stats { delivered: @buffer, missed: @late + overdue, slowest: @slowest }
}

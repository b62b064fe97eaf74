// A mix as it plays one graph: which buffer it's on, and how its buffers have fared.
//
// Every job and event is made here, and each caller has to prove that the mix's ledger allows it.

import ./effect_graph { EffectId, Graph }
import ./ledger { Ledger, Terms }
import ./plan { MixId }
import ./stats { Stats }
import ./ticks { Cost, Period, Ticks, Time, max_ticks }

// One effect's run on one buffer. A mix's buffers are numbered from 0.
pub data Job { mix: MixId, buffer: Int, effect: EffectId, declared_cost: Cost }

pub data Event { time: Ticks, core: Size, mix: MixId, buffer: Int, step: Step }

pub type Step =
  | started(EffectId)
  | paused(EffectId)  // A more urgent mix took the shared core.
  | resumed(EffectId)
  | finished(EffectId)
  | delivered  // The buffer's last effect has finished, in time.
  | delivered_late

// Buffers arrive once a period, and are played in order. A late one holds up the next, and none is
// dropped.
pub type Mix {
  pub readonly id: MixId,
  pub readonly period: Period,
  buffer: Int = 0,                            // The first that hasn't been delivered.
  pub readonly arrival: Int,                  // When that buffer arrived, or will.
  pub readonly closed_at: Ticks = max_ticks,  // No buffer arrives after this.
  late: Int = 0,
  slowest: Ticks = 0,
  pub readonly ledger: ProofOnly<Ledger>,
}
  claim @ledger.terms.id == @id, @ledger.terms.period == @period, @ledger.arrival == @arrival
  claim @ledger.terms.closed_at == @closed_at, @ledger.is_orderly(), @ledger.clock >= @arrival
  claim 0 <= @late <= @buffer <= @arrival <= 2 * max_ticks
  claim @arrival == @ledger.terms.began_at + (@buffer - @ledger.terms.before.delivered) * @period
  claim if not @ledger.has_overrun {
    before = @ledger.terms.before
    @late == before.missed and @slowest <= max(@period, before.slowest)
  }

pub fn Mix.new(
  id: MixId,
  graph: Graph,
  period: Period,
  cores: ProofOnly<List<Size>>,
  now: Ticks,
) -> Mix {
  spec before = Stats { delivered: 0, missed: 0, slowest: 0 }
  spec terms = Terms { id, graph, period, cores, began_at: now, before, closed_at: max_ticks }
  claim result.ledger == Ledger.new(terms, now)

  Mix { id, period, arrival: now, ledger: proof_only(Ledger.new(terms, now)) }
}

pub spec fn Mix.is_new(self) -> Bool {
  @ledger == Ledger.new(@ledger.terms, @arrival)
    and @ledger.terms.began_at == @arrival
    and @closed_at == max_ticks
}

// No buffer arrives after this tick, or after an earlier one on which it was closed.
pub fn Mix.close(edit self, now: Ticks) {
  claim @ledger == (old @ledger).closed(now)

  @closed_at = min(@closed_at, now)
  @ledger = proof_only(@ledger.closed(now))
}

// Whether every buffer that arrives for this graph has been delivered.
pub fn Mix.is_drained(self) -> Bool { @arrival > @closed_at }

// Whether the last of those buffers' periods is over too.
pub fn Mix.has_ended_by(self, time: Ticks) -> Bool { @is_drained() and @arrival <= time }

pub spec fn Mix.terms_after(self, previous: Mix, now: Ticks) -> Terms {
  Terms { ..@ledger.terms, began_at: now, before: previous.stats(now) }
}

// Has a new graph's first buffer arrive now, with the buffer numbers and stats that the last left.
internal fn Mix.carry_on(edit self, previous: Mix, now: Ticks) {
  proved require previous.has_ended_by(now)
  spec terms = (old self).terms_after(previous, now)
  claim @ledger == Ledger.new(terms, now)

  @arrival = now
  @buffer = previous.buffer
  @late = previous.late
  @slowest = previous.slowest
  @ledger = proof_only(Ledger.new(terms, now))
}

// Counts the buffers that are still to be delivered, of those that would arrive by this time.
fn Mix.backlog(self, time: Ticks) -> Int {
  claim 0 <= result <= max_ticks + 1, time < @arrival + result * @period <= 2 * max_ticks

  if time < @arrival { 0 } else { (time - @arrival) / @period + 1 }
}

// Returns the number of the first buffer that doesn't arrive for this graph.
pub fn Mix.first_unplayed(self) -> Int { @buffer + @backlog(@closed_at) }

pub fn Mix.period_end_after(self, time: Ticks) -> Time {
  claim time < result <= 2 * max_ticks

  @arrival + @backlog(time) * @period
}

fn Mix.event(self, time: Ticks, core: Size, step: Step) -> Event {
  Event { time, core, mix: @id, buffer: @buffer, step }
}

// Starts an effect, and returns how long it really takes.
internal inline fn Mix.start(
  edit self,
  effect: EffectId,
  declared_cost: Cost,
  now: Ticks,
  core: Size,
  play: fn(Job) -> Ticks,
  observe: fn(Event),
) -> Ticks {
  proved require @ledger.is_ready(effect), @ledger.may_use(now, core)
  proved require declared_cost == @ledger.terms.graph.cost_of(effect)
  claim @ledger == (old @ledger).started(effect, now, core, result)

  observe(@event(now, core, :started(effect)))
  duration = play(Job { mix: @id, buffer: @buffer, effect, declared_cost })
  @ledger = proof_only(@ledger.started(effect, now, core, duration))
  duration
}

internal fn Mix.pause(
  edit self,
  effect: EffectId,
  left: Ticks,
  now: Ticks,
  core: Size,
  observe: fn(Event),
) {
  proved require @ledger.stage(effect) == :running(core, now + left), @ledger.may_use(now, core)
  claim @ledger == (old @ledger).moved(effect, now, :paused(left))

  observe(@event(now, core, :paused(effect)))
  @ledger = proof_only(@ledger.moved(effect, now, :paused(left)))
}

internal fn Mix.resume(
  edit self,
  effect: EffectId,
  left: Ticks,
  now: Ticks,
  core: Size,
  observe: fn(Event),
) {
  proved require @ledger.stage(effect) == :paused(left), @ledger.may_use(now, core)
  claim @ledger == (old @ledger).moved(effect, now, :running(core, now + left))

  observe(@event(now, core, :resumed(effect)))
  @ledger = proof_only(@ledger.moved(effect, now, :running(core, now + left)))
}

internal inline fn Mix.finish(
  edit self,
  effect: EffectId,
  now: Ticks,
  core: Size,
  observe: fn(Event),
) {
  proved require @ledger.may_finish(effect, now, core)
  claim @ledger == (old @ledger).moved(effect, now, :finished)

  observe(@event(now, core, :finished(effect)))
  @ledger = proof_only(@ledger.moved(effect, now, :finished))
}

// Delivers the buffer whose last effect has just finished, and moves on to the next.
internal fn Mix.deliver(edit self, now: Ticks, core: Size, observe: fn(Event)) {
  proved require @ledger.is_complete(), now == @ledger.clock, @ledger.may_use(now, core)
  proved require @ledger.is_in_time()
  claim @ledger == (old @ledger).delivered()

  observe(@record_delivery(now, core))
}

// Counts the buffer in the stats, and returns the event of its delivery.
fn Mix.record_delivery(edit self, now: Ticks, core: Size) -> Event {
  proved require now == @ledger.clock, @ledger.is_in_time()
  claim @ledger == (old @ledger).delivered()

  elapsed = now - @arrival
  is_late = elapsed > @period
  event = @event(now, core, if is_late { :delivered_late } else { :delivered })
  @late += Int(is_late)
  @slowest = max(@slowest, elapsed)
  @buffer += 1
  @arrival += @period
  @ledger = proof_only(@ledger.delivered())
  event
}

pub fn Mix.stats(self, now: Ticks) -> Stats {
  claim @ledger.is_honored_by(result, now) or not @ledger.has_time_after(now)

  last_due = min(now - @period, @closed_at)
  overdue = if last_due < @arrival { 0 } else { @backlog(last_due) }
  Stats { delivered: @buffer, missed: @late + overdue, slowest: @slowest }
}

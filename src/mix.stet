// An accepted mix as it plays: which buffer it's on, and how its buffers have fared.
import ./countdown { Countdown }
import ./effect_graph { EffectId, Graph }
import ./plan { MixId }
import ./ticks { Cost, Period, Ticks }

// One effect's run on one buffer. A mix's buffers are numbered from 0.
pub data Job { mix: MixId, buffer: Int, effect: EffectId, declared_cost: Cost }

pub data Event { time: Ticks, core: Size, mix: MixId, buffer: Int, step: Step }

pub type Step =
  | started(EffectId)
  | paused(EffectId)  // A more urgent mix took the shared core.
  | resumed(EffectId)
  | finished(EffectId)
  | delivered  // The buffer's last effect has finished, in time.
  | delivered_late

pub data Stats {
  delivered: Int,
  missed: Int,     // The buffers that were delivered late, or are due and still unfinished.
  slowest: Ticks,  // The longest time from a buffer's arrival to its delivery.
}

// Buffers arrive once a period, and are played in order. A late one holds up the next, and none is
// dropped.
pub type Mix {
  id: MixId,
  pub readonly period: Period,
  countdown: Countdown,
  buffer: Int = 0,            // The first that hasn't been delivered.
  pub readonly arrival: Int,  // When that buffer arrived, or will.
  late: Int = 0,
  slowest: Ticks = 0,
}

pub fn Mix.new(id: MixId, graph: Graph, period: Period, now: Ticks) -> Mix {
  Mix { id, period, countdown: Countdown.new(graph), arrival: now }
}

pub fn Mix.has_ready(self) -> Bool { @countdown.has_ready() }

pub fn Mix.event(self, time: Ticks, core: Size, step: Step) -> Event {
  Event { time, core, mix: @id, buffer: @buffer, step }
}

// Starts the next effect that's ready.
pub fn Mix.start(edit self, now: Ticks, core: Size, observe: fn(Event)) -> Job {
  effect = @countdown.take_ready()
  observe(@event(now, core, :started(effect)))
  Job { mix: @id, buffer: @buffer, effect, declared_cost: @countdown.declared_cost(effect) }
}

// Returns true if this effect completed its buffer.
pub fn Mix.finish(
  edit self,
  effect: EffectId,
  now: Ticks,
  core: Size,
  observe: fn(Event),
) -> ignorable Bool {
  observe(@event(now, core, :finished(effect)))
  if not @countdown.finish(effect) { return false }

  elapsed = now - @arrival
  is_late = elapsed > @period
  observe(@event(now, core, if is_late { :delivered_late } else { :delivered }))
  @late += Int(is_late)
  @slowest = max(@slowest, elapsed)
  @buffer += 1
  @arrival += @period
  true
}

pub fn Mix.stats(self, now: Ticks) -> Stats {
  overdue = if now < @arrival { 0 } else { (now - @arrival) / @period }
  Stats { delivered: @buffer, missed: @late + overdue, slowest: @slowest }
}

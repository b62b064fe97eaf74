// An accepted mix as it plays: which buffer it's on, and how its buffers have fared.
import ./effect_graph { EffectId }
import ./plan { MixId }
import ./ticks { Cost, Period, Ticks }

// One effect's run on one buffer. A mix's buffers are numbered from 0.
pub data Job { mix: MixId, buffer: Int, effect: EffectId, declared_cost: Cost }

pub data Event { time: Ticks, core: Size, mix: MixId, buffer: Int, step: Step }

pub type Step =
  | started(EffectId)
  | paused(EffectId)  // A more urgent mix took the shared core.
  | resumed(EffectId)
  | finished(EffectId)
  | delivered  // The buffer's last effect has finished, in time.
  | delivered_late

pub data Stats {
  delivered: Int,
  missed: Int,     // The buffers that were delivered late, or are due and still unfinished.
  slowest: Ticks,  // The longest time from a buffer's arrival to its delivery.
}

// Buffers arrive once a period, and are played in order. A late one holds up the next, and none is
// dropped.
pub type Mix {
  id: MixId,
  pub readonly period: Period,
  buffer: Int = 0,            // The first that hasn't been delivered.
  pub readonly arrival: Int,  // When that buffer arrived, or will.
  late: Int = 0,
  slowest: Ticks = 0,
}

pub fn Mix.new(id: MixId, period: Period, now: Ticks) -> Mix { Mix { id, period, arrival: now } }

pub fn Mix.event(self, time: Ticks, core: Size, step: Step) -> Event {
  Event { time, core, mix: @id, buffer: @buffer, step }
}

// Starts an effect, and returns how long it really takes.
pub inline fn Mix.start(
  self,
  effect: EffectId,
  declared_cost: Cost,
  now: Ticks,
  core: Size,
  play: fn(Job) -> Ticks,
  observe: fn(Event),
) -> Ticks {
  observe(@event(now, core, :started(effect)))
  play(Job { mix: @id, buffer: @buffer, effect, declared_cost })
}

// Delivers the buffer whose last effect has just finished, and moves on to the next.
pub fn Mix.deliver(edit self, now: Ticks, core: Size, observe: fn(Event)) {
  elapsed = now - @arrival
  is_late = elapsed > @period
  observe(@event(now, core, if is_late { :delivered_late } else { :delivered }))
  @late += Int(is_late)
  @slowest = max(@slowest, elapsed)
  @buffer += 1
  @arrival += @period
}

pub fn Mix.stats(self, now: Ticks) -> Stats {
  overdue = if now < @arrival { 0 } else { (now - @arrival) / @period }
  Stats { delivered: @buffer, missed: @late + overdue, slowest: @slowest }
}

// Plays a heavy mix on its own cores. No core idles while an effect is ready, which is what the
// bounds in sizing.stet rely on.
import ./countdown { Countdown }
import ./effect_graph { EffectId, Graph }
import ./mix { Event, Job, Mix }
import ./plan { CoreRange }
import ./ticks { Ticks }
import ./tournament { Tournament, vacant }

// A slot is a core's position among the mix's own.
pub type DedicatedCores {
  pub readonly mix: Mix,
  countdown: Countdown,
  first_core: Size,
  now: Ticks = 0,           // The time of the latest event.
  running: List<EffectId>,  // Each busy slot's effect.
  finish_times: Tournament,
  idle: List<Size>,  // The first `idle_count` of these are a stack of the idle slots.
  idle_count: Size,
}

pub fn DedicatedCores.new(mix: Mix, graph: Graph, cores: CoreRange) -> DedicatedCores {
  require cores.count >= 1

  DedicatedCores {
    mix,
    countdown: Countdown.new(graph),
    first_core: cores.first,
    running: List.filled(cores.count, 0),
    finish_times: Tournament.new(cores.count),
    idle: List.filled_by(cores.count, at => cores.count - 1 - at),
    idle_count: cores.count,
  }
}

pub fn DedicatedCores.run_until(edit self, end: Ticks, play: fn(Job) -> Ticks, observe: fn(Event)) {
  loop {
    next = @finish_times.first()
    is_between_buffers = next.key == vacant
    time = if is_between_buffers { max(@now, @mix.arrival) } else { next.key }
    if time > end { return }
    @now = time

    if not is_between_buffers {
      core = @first_core + next.slot
      observe(@mix.event(@now, core, :finished(@running[next.slot])))
      is_delivered = @countdown.finish(@running[next.slot])
      if is_delivered { @mix.deliver(@now, core, observe) }
      if is_delivered or not @countdown.has_ready() {
        @rest(next.slot)
        continue
      }

      @start(next.slot, play, observe)
    }

    while @idle_count > 0 and @countdown.has_ready() {
      @idle_count -= 1
      @start(@idle[@idle_count], play, observe)
    }
  }
}

fn DedicatedCores.start(edit self, slot: Size, play: fn(Job) -> Ticks, observe: fn(Event)) {
  effect = @countdown.take_ready()
  cost = @countdown.declared_cost(effect)
  @running[slot] = effect
  @finish_times.set(slot, @now + @mix.start(effect, cost, @now, @first_core + slot, play, observe))
}

fn DedicatedCores.rest(edit self, slot: Size) {
  @finish_times.set(slot, vacant)
  @idle[@idle_count] = slot
  @idle_count += 1
}

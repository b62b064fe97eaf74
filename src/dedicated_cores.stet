// Plays a heavy mix on its own cores. No core idles while an effect is ready, which is what the
// bounds in sizing.stet rely on.
import hint
import ./countdown { Countdown, Task }
import ./effect_graph { EffectId, Graph }
import ./finish_line { FinishLine, LongLine, Run, ShortLine }
import ./mix { Event, Job, Mix }
import ./plan { CoreRange }
import ./ticks { Ticks }

// Each of these gets its own copy of the loop.
type Line =
  | two(ShortLine<2>)
  | three(ShortLine<3>)
  | four(ShortLine<4>)
  | six(ShortLine<6>)
  | eight(ShortLine<8>)
  | long(LongLine)

fn Line.new(slots: Size) -> Line {
  match slots {
    0..=2 => :two(ShortLine<2>.new())
    3 => :three(ShortLine<3>.new())
    4 => :four(ShortLine<4>.new())
    5..=6 => :six(ShortLine<6>.new())
    7..=8 => :eight(ShortLine<8>.new())
    else => :long(LongLine.new(slots))
  }
}

pub type DedicatedCores { player: Player, line: Line }

// A slot is a core's position among the mix's own.
type Player {
  mix: Mix,
  countdown: Countdown,
  first_core: Size,
  idle: List<Size>,  // The first `idle_count` of these are a stack of the idle slots.
  idle_count: Size,
}

pub fn DedicatedCores.new(mix: Mix, graph: Graph, cores: CoreRange) -> DedicatedCores {
  require cores.count >= 1

  player = Player {
    mix,
    countdown: Countdown.new(graph),
    first_core: cores.first,
    idle: List.filled_by(cores.count, at => cores.count - 1 - at),
    idle_count: cores.count,
  }

  DedicatedCores { player, line: Line.new(cores.count) }
}

pub fn DedicatedCores.mix(self) -> Mix { @player.mix }

pub fn DedicatedCores.run_until(edit self, end: Ticks, play: fn(Job) -> Ticks, observe: fn(Event)) {
  match edit @line {
    :two(line) => @player.run_until(edit line, end, play, observe)
    :three(line) => @player.run_until(edit line, end, play, observe)
    :four(line) => @player.run_until(edit line, end, play, observe)
    :six(line) => @player.run_until(edit line, end, play, observe)
    :eight(line) => @player.run_until(edit line, end, play, observe)
    :long(line) => @player.run_until(edit line, end, play, observe)
  }
}

fn Player.run_until<L: FinishLine>(
  edit self,
  edit line: L,
  end: Ticks,
  play: fn(Job) -> Ticks,
  observe: fn(Event),
) {
  hint.no_inline()
  var now = @mix.arrival
  if line.is_empty() and now > end { return }

  loop {
    while @idle_count > 0 and @countdown.has_ready() {
      @idle_count -= 1
      slot = @idle[@idle_count]
      (effect, duration) = @start(slot, now, play, observe)
      line.add(slot, effect, now, duration)
    }

    loop {
      Run { finish, slot, effect } = line.first()
      if finish > end { return }
      now = finish
      observe(@mix.event(now, @first_core + slot, :finished(effect)))
      @countdown.finish([effect])
      if not @countdown.has_ready() {
        line.remove_first()
        @idle[@idle_count] = slot
        @idle_count += 1
        if line.is_empty() {
          @mix.deliver(now, @first_core + slot, observe)
          @countdown.restart()
          now = max(now, @mix.arrival)
          if now > end { return }
        }

        break
      }

      (next, duration) = @start(slot, now, play, observe)
      line.replace_first(next, duration)
      if @idle_count > 0 { break }
    }
  }
}

inline fn Player.start(
  edit self,
  slot: Size,
  now: Ticks,
  play: fn(Job) -> Ticks,
  observe: fn(Event),
) -> (EffectId, Ticks) {
  Task { effect, cost } = @countdown.take_ready()
  (effect, @mix.start(effect, cost, now, @first_core + slot, play, observe))
}

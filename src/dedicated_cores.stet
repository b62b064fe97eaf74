// Plays a heavy mix on its own cores. No core idles while an effect is ready, which is what the
// bounds in sizing.stet rely on.
import ./countdown { Countdown }
import ./effect_graph { EffectId, Graph }
import ./finish_line { FinishLine, LongLine, Run, ShortLine }
import ./mix { Event, Job, Mix }
import ./plan { CoreRange }
import ./task { Task }
import ./ticks { Ticks }

// The most effects that finish before the countdown hears of them.
const batch_size = 64

// Each of these gets its own copy of the loop.
type Line =
  | two(ShortLine<2>)
  | three(ShortLine<3>)
  | four(ShortLine<4>)
  | five(ShortLine<5>)
  | eight(ShortLine<8>)
  | long(LongLine)

fn Line.new(slots: Size) -> Line {
  match slots {
    0..=2 => :two(ShortLine<2>.new(slots))
    3 => :three(ShortLine<3>.new(slots))
    4 => :four(ShortLine<4>.new(slots))
    5 => :five(ShortLine<5>.new(slots))
    6..=8 => :eight(ShortLine<8>.new(slots))
    else => :long(LongLine.new(slots))
  }
}

// Any slot of a short line can be added to this with no check. It's no real limit, since a session
// never uses more cores than it has effects in memory.
type FirstCore = Int where 0 <= it <= (1 << 56) - finish_line.max_short

pub type DedicatedCores { player: Player, line: Line }

// A slot is a core's position among the mix's own.
type Player {
  mix: Mix,
  countdown: Countdown,
  first_core: FirstCore,
  idle: List<Size>,  // The first `idle_count` of these are a stack of the idle slots.
  idle_count: Size,
  next_event: Int,  // When an effect next finishes, or else when the next buffer starts.
}

pub fn DedicatedCores.new(mix: Mix, graph: Graph, cores: CoreRange) -> DedicatedCores {
  require cores.count >= 1

  player = Player {
    mix,
    countdown: Countdown.new(graph),
    first_core: cores.first,
    idle: List.filled_by(cores.count, at => cores.count - 1 - at),
    idle_count: cores.count,
    next_event: mix.arrival,
  }

  DedicatedCores { player, line: Line.new(cores.count) }
}

pub fn DedicatedCores.mix(self) -> Mix { @player.mix }

pub fn DedicatedCores.run_until(edit self, end: Ticks, play: fn(Job) -> Ticks, observe: fn(Event)) {
  if @player.next_event > end { return }
  @player.next_event = match edit @line {
    :two(line) => @player.run_until(edit line, end, play, observe)
    :three(line) => @player.run_until(edit line, end, play, observe)
    :four(line) => @player.run_until(edit line, end, play, observe)
    :five(line) => @player.run_until(edit line, end, play, observe)
    :eight(line) => @player.run_until(edit line, end, play, observe)
    :long(line) => @player.run_until(edit line, end, play, observe)
  }
}

// Returns the time of the first event after `end`.
fn Player.run_until<L: FinishLine>(
  edit self,
  edit line: L,
  end: Ticks,
  play: fn(Job) -> Ticks,
  observe: fn(Event),
) -> Int {
  var now = @next_event, finished = [0; batch_size]
  loop {
    while @idle_count > 0 and @countdown.has_ready() {
      @idle_count -= 1
      slot = @idle[@idle_count]
      Task { effect, cost } = @countdown.take_ready()
      line.add(slot, effect, now, @mix.start(effect, cost, now, @first_core + slot, play, observe))
    }

    while @countdown.has_ready() and line.first().finish < end {
      count = @run_batch(edit line, edit finished, end, play, observe)
      @countdown.finish(finished[..count])
    }

    Run { finish, slot, effect } = line.first()
    if finish > end { return finish }
    now = finish
    observe(@mix.event(now, @first_core + slot, :finished(effect)))
    @countdown.finish([effect])
    line.remove_first()
    @idle[@idle_count] = slot
    @idle_count += 1

    if @idle_count == @idle.size and not @countdown.has_ready() {
      @mix.deliver(now, @first_core + slot, observe)
      @countdown.restart()
      now = max(now, @mix.arrival)
      if now > end { return now }
    }
  }
}

// While effects are waiting for a core, each core that comes free just takes the next. Whatever it
// releases would queue behind them, so that's left for afterward, and both loops stay small.
// Returns how many effects it has put in `finished`.
inline fn Player.run_batch<L: FinishLine>(
  edit self,
  edit line: L,
  edit finished: [EffectId],
  end: Ticks,
  play: fn(Job) -> Ticks,
  observe: fn(Event),
) -> Size {
  var count: Size = 0
  tasks = @countdown.ready().first_items(finished.size)
  while count < tasks.size {
    Run { finish, slot, effect } = line.first()
    if finish >= end { break }
    finished[count] = effect
    core = @first_core + slot
    observe(@mix.event(finish, core, :finished(effect)))
    next = tasks[count]
    line.replace_first(next.effect, @mix.start(next.effect, next.cost, finish, core, play, observe))
    count += 1
  }

  @countdown.take_first(count)
  count
}

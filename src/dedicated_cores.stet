// Plays a heavy mix on its own cores. No core idles while an effect is ready, which is what the
// bounds in sizing.stet rely on.

part proofs/dedicated_cores

import ./countdown { Countdown }
import ./effect_graph { EffectId, Graph }
import ./finish_line { FinishLine, LongLine, Run, ShortLine, never_comes }
import ./graham { keeps_pace }
import ./ledger { Ledger }
import ./mix { Event, Job, Mix }
import ./sizing
import ./task { Task, count_in }
import ./ticks { Ticks, Time, max_ticks }

// The most effects that finish before the countdown hears of them.
const batch_size = 64

// Each of these gets its own copy of the loop.
type Line =
  | two(ShortLine<2>)
  | three(ShortLine<3>)
  | four(ShortLine<4>)
  | five(ShortLine<5>)
  | eight(ShortLine<8>)
  | long(LongLine)

fn Line.new(slots: Size) -> Line {
  require slots > 0
  claim result.slots().are_empty(slots)

  match slots {
    0..=2 => :two(ShortLine<2>.new(slots))
    3 => :three(ShortLine<3>.new(slots))
    4 => :four(ShortLine<4>.new(slots))
    5 => :five(ShortLine<5>.new(slots))
    6..=8 => :eight(ShortLine<8>.new(slots))
    else => :long(LongLine.new(slots))
  }
}

pub type DedicatedCores { player: Player, line: Line }
  claim @player.is_playing(@line.slots()), @player.can_resume_at(@player.next_event)
  claim @player.can_rest_until(@player.next_event)

// A slot is a core's position among the mix's own.
type Player {
  mix: Mix,
  countdown: Countdown,
  cores: List<Size>,
  idle: List<Size>,  // The first `idle_count` of these are a stack of the idle slots.
  idle_count: Size,
  next_event: Time,  // When an effect next finishes, or else when the next buffer starts.
}

internal fn DedicatedCores.new(mix: Mix, graph: Graph, cores: [Size]) -> DedicatedCores {
  require cores.size >= 1
  proved require mix.is_new(), mix.ledger.terms.cores == cores
  proved require mix.ledger.terms.graph == graph, graph.effects.size > 0
  proved require cores.all_distinct(core => core)
  proved require sizing.are_enough(cores.size, graph, mix.period)
  claim result.mix() == mix

  player = Player {
    mix,
    countdown: Countdown.new(graph),
    cores,
    idle: List.filled_by(cores.size, at => cores.size - 1 - at),
    idle_count: cores.size,
    next_event: mix.arrival,
  }

  line = Line.new(cores.size)
  proof graham.buffer_begins(mix.ledger)
  proof slots_begin_idle(mix.ledger, line.slots(), player.idle)
  DedicatedCores { player, line }
}

pub fn DedicatedCores.mix(self) -> Mix { @player.mix }

// Lets no more buffers arrive.
pub fn DedicatedCores.close(edit self, now: Ticks) {
  claim @mix().ledger == (old self).mix().ledger.closed(now)

  proof closing_changes_no_slot(@player.mix.ledger, @line.slots(), @player.idle_slots(), now)
  @player.mix.close(now)
  if @player.mix.is_drained() { @player.next_event = never_comes }
}

// Begins to play now, where the mix's previous graph left off.
internal fn DedicatedCores.carry_on(edit self, previous: Mix, now: Ticks) {
  proved require @mix().is_new(), previous.has_ended_by(now)
  claim @mix().is_new(), @mix().ledger.terms == (old self).mix().terms_after(previous, now)
  claim @mix().arrival == now

  @player.mix.carry_on(previous, now)
  @player.next_event = now
  proof graham.buffer_begins(@player.mix.ledger)
  proof unfold are_slots(old @player.mix.ledger, @line.slots(), @player.idle_slots())
}

// Which cores effects take decides the order of those that finish together. So if a change alters
// nothing, the cores go on being taken in the order that the last buffer left them.
pub fn DedicatedCores.keep_order_if_unchanged(edit self, previous: DedicatedCores) {
  claim @mix() == (old self).mix()

  last = previous.player
  if @player.cores != last.cores or @player.mix.period != last.mix.period { return }
  if not @player.is_idle() or not last.is_idle() { return }
  if not @player.countdown.is_like(last.countdown) { return }
  proof every_slot_is_idle(last.mix.ledger, previous.line.slots(), last.idle)
  proof slots_are_reordered(@player.mix.ledger, @line.slots(), @player.idle, last.idle)
  @player.idle.copy_from(last.idle)
}

fn Player.is_idle(self) -> Bool { @idle_count == @idle.size }

// Returns the next end of a period by which the mix could be drained. It skips those that a long
// overrun is sure to outlast.
pub fn DedicatedCores.next_chance(self, now: Ticks) -> Time {
  claim now < result <= 2 * max_ticks

  Player { mix, next_event, .. } = @player
  mix.period_end_after(if mix.is_drained() { now } else { (next_event - 1).clamp(now, max_ticks) })
}

pub fn DedicatedCores.run_until(edit self, end: Ticks, play: fn(Job) -> Ticks, observe: fn(Event)) {
  claim @mix().ledger.terms == (old self).mix().ledger.terms, @mix().ledger.has_time_after(end)

  if @player.next_event > end { return }
  @player.next_event = match edit @line {
    :two(line) => @player.run_until(edit line, end, play, observe)
    :three(line) => @player.run_until(edit line, end, play, observe)
    :four(line) => @player.run_until(edit line, end, play, observe)
    :five(line) => @player.run_until(edit line, end, play, observe)
    :eight(line) => @player.run_until(edit line, end, play, observe)
    :long(line) => @player.run_until(edit line, end, play, observe)
  }
}

// Returns the time of the first event after `end`.
fn Player.run_until<L: FinishLine>(
  edit self,
  edit line: L,
  end: Ticks,
  play: fn(Job) -> Ticks,
  observe: fn(Event),
) -> Time {
  require @next_event <= end
  proved require @is_playing(slots_of(line)), @can_resume_at(@next_event)
  claim @is_playing(slots_of(line)), @can_resume_at(result), @can_rest_until(result), result > end
  claim @mix.ledger.terms == old @mix.ledger.terms

  var now: Ticks = @next_event, finished = [0; batch_size]
  loop {
    invariant @mix.ledger.terms == old @mix.ledger.terms
    decreases (2 * max_ticks - @mix.arrival, @mix.ledger.count_unfinished())

    spec before = @mix.ledger
    @start_ready(edit line, now, play, observe)
    while @countdown.has_ready() and line.first().finish < end {
      invariant @is_playing(slots_of(line)), @is_busy(), @mix.ledger.is_later(before)
      decreases @mix.ledger.count_unfinished()

      @run_batch(edit line, edit finished, end, play, observe)
    }

    Run { finish, slot, .. } = line.first()
    proof waiting_keeps_pace(@mix.ledger, slots_of(line), @idle_slots(), min(finish, never_comes))
    if finish > end { return finish }
    now = finish
    @finish_first(edit line, now, observe)

    proof is_complete_when_idle(self, slots_of(line))
    if @idle_count == @idle.size and not @countdown.has_ready() {
      @deliver(proof_only(slots_of(line)), now, slot, observe)
      if @mix.is_drained() { return never_comes }
      if @mix.arrival > end { return @mix.arrival }
      now = max(now, @mix.arrival)
    }
  }
}

// Delivers the buffer whose last effect has just finished on this slot, and readies the next.
inline fn Player.deliver(
  edit self,
  slots: ProofOnly<Slots>,
  now: Ticks,
  slot: Size,
  observe: fn(Event),
) {
  proved require @is_playing(slots),
    @mix.ledger.is_complete(),
    now == @mix.ledger.clock,
    not @mix.is_drained(),
    slot < @idle.size
  claim @is_playing(slots),
    not @mix.ledger.is_complete(),
    @mix.ledger.terms == old @mix.ledger.terms
  claim @mix.arrival > old @mix.arrival, @mix.ledger.clock == max(now, @mix.arrival)

  proof graham.deadline_is_met(@mix.ledger)
  proof slots_stay_idle(@mix.ledger, slots, @idle_slots())
  @mix.deliver(now, @core_of(slot), observe)
  @countdown.restart()
}

// Starts effects until none is ready, or no core is idle.
inline fn Player.start_ready<L: FinishLine>(
  edit self,
  edit line: L,
  now: Ticks,
  play: fn(Job) -> Ticks,
  observe: fn(Event),
) {
  proved require @is_playing(slots_of(line)), @can_resume_at(now)
  claim @is_playing(slots_of(line)), @is_busy(), @mix.ledger.is_later(old @mix.ledger)

  while @idle_count > 0 and @countdown.has_ready() {
    invariant @is_playing(slots_of(line)),
      @can_resume_at(now),
      @mix.ledger.is_later(old @mix.ledger)

    spec (ledger, slots, idle) = (@mix.ledger, slots_of(line), @idle_slots())
    slot = @pop_idle()
    Task { effect, cost } = @countdown.take_ready()
    duration = @mix.start(effect, cost, now, @core_of(slot), play, observe)
    proof slot_is_filled(ledger, slots, idle, effect, duration)
    line.add(slot, effect, now, duration)
  }
}

// Finishes the first effect, and leaves its core idle.
inline fn Player.finish_first<L: FinishLine>(
  edit self,
  edit line: L,
  now: Ticks,
  observe: fn(Event),
) {
  proved require @is_playing(slots_of(line)), @is_busy(), line.first().finish == now
  claim @is_playing(slots_of(line)), @mix.ledger.has_advanced(old @mix.ledger)
  claim @mix.ledger.clock == now

  Run { slot, effect, .. } = line.first()
  proof slot_is_freed(@mix.ledger, slots_of(line), @idle_slots(), slot)
  @mix.finish(effect, now, @core_of(slot), observe)
  @countdown.finish([effect])
  line.remove_first()
  @push_idle(slot)
}

// While effects are waiting for a core, each core that comes free just takes the next. Whatever it
// releases would queue behind them, so that's left for afterward, and both loops stay small.
// `finished` is scratch space.
inline fn Player.run_batch<L: FinishLine>(
  edit self,
  edit line: L,
  edit finished: [EffectId; batch_size],
  end: Ticks,
  play: fn(Job) -> Ticks,
  observe: fn(Event),
) {
  proved require @is_playing(slots_of(line)), @is_busy()
  proved require @countdown.has_ready(), line.first().finish < end
  claim @is_playing(slots_of(line)), @is_busy(), @mix.ledger.has_advanced(old @mix.ledger)

  var count: Size = 0
  tasks = @countdown.ready().first_items(finished.size)
  proof batch_begins(@countdown, @mix.ledger, finished)
  while count < tasks.size {
    invariant count <= tasks.size, is_batch(@countdown, @mix.ledger, finished, count)
    invariant are_slots(@mix.ledger, slots_of(line), []), @mix.ledger.is_later(old @mix.ledger)
    invariant keeps_pace(@mix.ledger)
    invariant if count == 0 {
      line.first().finish < end
    } else {
      @mix.ledger.has_advanced(old @mix.ledger)
    }

    Run { finish, slot, effect } = line.first()
    if finish >= end { break }
    spec ledger = @mix.ledger
    proof slot_is_freed(ledger, slots_of(line), [], slot)
    proof batch_has_next(@countdown, ledger, finished, count)
    finish_and_start(edit @mix, edit line, @core_of(slot), tasks[count], play, observe)
    proof batch_grows(@countdown, ledger, @mix.ledger, finished, count, effect)
    finished[count] = effect
    count += 1
  }

  proof unfold is_batch(@countdown, @mix.ledger, finished, count)
  @countdown.take_first(count)
  @countdown.finish(finished[..count])
  prove @idle_slots() == []
}

// Finishes the first effect, and starts the next on the same core.
inline fn finish_and_start<L: FinishLine>(
  edit mix: Mix,
  edit line: L,
  core: Size,
  next: Task,
  play: fn(Job) -> Ticks,
  observe: fn(Event),
) {
  proved require are_slots(mix.ledger, slots_of(line), []), line.first().finish < max_ticks
  proved require mix.ledger.terms.cores.get(line.first().slot) == core
  proved require next.is_of(mix.ledger.terms.graph), mix.ledger.is_ready(next.effect)
  proved require keeps_pace(mix.ledger), not mix.is_drained()
  claim keeps_pace(mix.ledger)
  claim are_slots(mix.ledger, slots_of(line), []), mix.ledger.has_advanced(old mix.ledger)
  claim has_finished_and_started(old mix.ledger, mix.ledger, (old line).first().effect, next.effect)

  Run { finish, slot, effect } = line.first()
  proof slot_is_freed(mix.ledger, slots_of(line), [], slot)
  mix.finish(effect, finish, core, observe)
  spec between = mix.ledger
  duration = mix.start(next.effect, next.cost, finish, core, play, observe)
  spec freed = slots_of(line).freed(slot)
  proof slot_is_filled(between, freed, [slot], next.effect, duration)
  line.replace_first(next.effect, duration)
  prove slots_of(line) == freed.filled(slot, next.effect, finish + duration)
}

inline fn Player.core_of(self, slot: Size) -> Size {
  proved require slot < @cores.size

  @cores[slot]
}

inline fn Player.pop_idle(edit self) -> Size {
  proved require 0 < @idle_count <= @idle.size
  claim (old self).idle_slots() == @idle_slots() + [result]

  @idle_count -= 1
  @idle[@idle_count]
}

inline fn Player.push_idle(edit self, slot: Size) {
  proved require @idle_count < @idle.size
  claim @idle_slots() == (old self).idle_slots() + [slot]

  @idle[@idle_count] = slot
  @idle_count += 1
}

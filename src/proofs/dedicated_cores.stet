// How a player's line, idle stack and batches keep in step with its mix's ledger.

part of dedicated_cores

// What a line holds, whatever its kind.
spec data Slots { finishes: List<Int>, effects: List<Int> }

spec fn slots_of<L: FinishLine>(line: L) -> Slots {
  Slots { finishes: line.finishes(), effects: line.slot_effects() }
}

spec fn Line.slots(self) -> Slots {
  match self {
    :two(line) => slots_of(line)
    :three(line) => slots_of(line)
    :four(line) => slots_of(line)
    :five(line) => slots_of(line)
    :eight(line) => slots_of(line)
    :long(line) => slots_of(line)
  }
}

spec fn Slots.are_empty(self, count: Int) -> Bool {
  @finishes.size == count
    and @effects.size == count
    and every finish in @finishes { finish == never_comes }
}

spec fn Slots.filled(self, slot: Int, effect: Int, finish: Int) -> Slots {
  require 0 <= slot < @finishes.size, slot < @effects.size

  Slots {
    finishes: @finishes.with_item_at(slot, min(finish, never_comes)),
    effects: @effects.with_item_at(slot, effect),
  }
}

spec fn Slots.freed(self, slot: Int) -> Slots {
  require 0 <= slot < @finishes.size

  Slots { ..self, finishes: @finishes.with_item_at(slot, never_comes) }
}

spec fn add_up(ledger: Ledger, slots: Slots, idle: [Int]) -> Bool {
  count = ledger.terms.cores.size
  slots.finishes.size == count
    and slots.effects.size == count
    and ledger.count_running() + idle.size == count
    and every slot in idle { 0 <= slot < count and slots.finishes[slot] == never_comes }
}

spec fn slot_of(core: Int, cores: [Size]) -> Int {
  opaque

  claim -1 <= result < cores.size
  claim if result >= 0 {
    cores[result] == core
  } else {
    every other in cores { other != core }
  }

  cores.find_where(other => other == core) else -1
}

// Whether the slots that aren't idle have exactly the effects that are running.
spec fn are_slots(ledger: Ledger, slots: Slots, idle: [Int]) -> Bool {
  opaque

  claim if result { add_up(ledger, slots, idle) }

  cores = ledger.terms.cores
  add_up(ledger, slots, idle)
    and idle.all_distinct(slot => slot)
    and (every slot, core in cores { slot_of(core, cores) == slot })
    and (every slot in 0..cores.size {
      idle.has(slot)
        or (ledger.stage(slots.effects[slot]) is :running(core, _) and core == cores[slot])
    })
    and every effect, stage in ledger.stages {
      match stage {
        :running(core, finish) => slot_of(core, cores) >= 0
          and finish >= ledger.clock
          and not idle.has(slot_of(core, cores))
          and slots.effects[slot_of(core, cores)] == effect
          and slots.finishes[slot_of(core, cores)] == min(finish, never_comes)
        :paused(_) => false
        :waiting | :finished => true
      }
    }
}

spec fn Player.idle_slots(self) -> [Int] { @idle[..min(@idle_count, @idle.size)] }

spec fn Player.is_playing(self, slots: Slots) -> Bool {
  cores = @mix.ledger.terms.cores
  cores == @cores
    and cores.size == @idle.size
    and @idle_count <= @idle.size
    and @idle.size > 0
    and @mix.ledger.stages.size > 0
    and @countdown.follows(@mix.ledger)
    and keeps_pace(@mix.ledger)
    and are_slots(@mix.ledger, slots, @idle_slots())
}

// Whether a buffer is under way, and nothing more can start until an effect finishes.
spec fn Player.is_busy(self) -> Bool {
  not @mix.ledger.is_complete()
    and not @mix.is_drained()
    and (@idle_count == 0 or not @countdown.has_ready())
}

// Whether no effect would have been kept waiting, if the player went on from this time.
spec fn Player.can_resume_at(self, now: Int) -> Bool {
  if @mix.is_drained() { return now > max_ticks }
  now >= 0 and not @mix.ledger.is_complete() and (@is_busy() or now == @mix.ledger.clock)
}

// Whether no deadline comes before this time.
spec fn Player.can_rest_until(self, time: Int) -> Bool {
  @mix.ledger.has_time_after(min(time - 1, max_ticks))
}

spec fn can_wait(ledger: Ledger, idle: [Int]) -> Bool {
  keeps_pace(ledger)
    and ledger.is_orderly()
    and (idle.size == 0 or every id in 0..ledger.stages.size { not ledger.is_ready(id) })
}

spec fn is_every_slot(idle: [Int]) -> Bool {
  idle.all_distinct(slot => slot)
    and (every slot in idle { 0 <= slot < idle.size })
    and every slot in 0..idle.size { idle.has(slot) }
}

proof fn every_slot_is_idle(ledger: Ledger, slots: Slots, idle: [Int]) {
  require are_slots(ledger, slots, idle), idle.size == ledger.terms.cores.size
  claim is_every_slot(idle), every stage in ledger.stages { stage is not :running(_, _) }
}

proof fn slots_are_reordered(ledger: Ledger, slots: Slots, idle: [Int], reordered: [Int]) {
  require are_slots(ledger, slots, idle), idle.size == ledger.terms.cores.size
  require is_every_slot(reordered), reordered.size == idle.size
  claim are_slots(ledger, slots, reordered)

  prove every slot in reordered { idle.has(slot) }
}

proof fn waiting_keeps_pace(ledger: Ledger, slots: Slots, idle: [Int], time: Int) {
  require are_slots(ledger, slots, idle), can_wait(ledger, idle), not ledger.is_complete()
  require every finish in slots.finishes { time <= finish }

  later = Ledger { ..ledger, clock: max(time, ledger.clock) }
  claim keeps_pace(later), ledger.has_time_after(time - 1)

  graham.time_passes(ledger, later.clock)
}

proof fn slots_begin_idle(ledger: Ledger, slots: Slots, idle: [Int]) {
  count = ledger.terms.cores.size

  require slots.are_empty(count), every stage in ledger.stages { stage is :waiting }
  require idle.size == count, every at, slot in idle { slot == count - 1 - at }
  require ledger.terms.cores.all_distinct(core => core)

  claim are_slots(ledger, slots, idle)

  prove every slot in 0..count { idle.has(slot) } by { prove idle[count - 1 - slot] == slot }
}

proof fn closing_changes_no_slot(ledger: Ledger, slots: Slots, idle: [Int], now: Int) {
  require are_slots(ledger, slots, idle), keeps_pace(ledger)
  claim are_slots(ledger.closed(now), slots, idle), keeps_pace(ledger.closed(now))
}

proof fn slots_stay_idle(ledger: Ledger, slots: Slots, idle: [Int]) {
  require are_slots(ledger, slots, idle), ledger.is_complete()
  claim are_slots(ledger.delivered(), slots, idle)
}

proof fn slot_is_filled(ledger: Ledger, slots: Slots, idle: [Int], effect: Int, duration: Int) {
  require are_slots(ledger, slots, idle),
    idle.size > 0,
    ledger.stage(effect) is :waiting,
    duration >= 0

  slot = idle[idle.size - 1]
  after = ledger.started(effect, ledger.clock, ledger.terms.cores[slot], duration)
  filled = slots.filled(slot, effect, ledger.clock + duration)

  require keeps_pace(ledger)

  claim are_slots(after, filled, idle[..idle.size - 1]), keeps_pace(after)

  graham.effect_starts(ledger, effect, ledger.terms.cores[slot], duration)
}

proof fn slot_is_freed(ledger: Ledger, slots: Slots, idle: [Int], slot: Int) {
  require are_slots(ledger, slots, idle), can_wait(ledger, idle), 0 <= slot < slots.finishes.size

  (now, effect) = (slots.finishes[slot], slots.effects[slot])

  require now <= max_ticks, every finish in slots.finishes { now <= finish }

  claim ledger.stage(effect) == :running(ledger.terms.cores[slot], now), now >= ledger.clock
  after = ledger.moved(effect, now, :finished)
  claim are_slots(after, slots.freed(slot), idle + [slot]), keeps_pace(after)

  prove not idle.has(slot), ledger.stage(effect) is :running(_, _)
  waiting_keeps_pace(ledger, slots, idle, now)
  graham.effect_finishes(Ledger { ..ledger, clock: now }, effect)
}

proof fn is_complete_when_idle(player: Player, slots: Slots) {
  require player.is_playing(slots)

  ledger = player.mix.ledger
  claim ledger.is_complete()
    == (player.idle_count == player.idle.size and not player.countdown.has_ready())

  if ledger.count_running() == 0 and not ledger.is_complete() { ledger.can_go_on() }
}

// Whether the ledger is ahead of the countdown by `count` effects that have finished, and as many
// from the front of the queue that have started.
spec fn is_batch(countdown: Countdown, ledger: Ledger, finished: [Int], count: Int) -> Bool {
  opaque

  ready = countdown.ready()
  0 <= count <= min(ready.size, finished.size)
    and countdown.graph == ledger.terms.graph
    and countdown.done.size == ledger.stages.size
    and finished[..count].all_distinct(id => id)
    and (every id in finished[..count] { 0 <= id < ledger.stages.size and not countdown.done[id] })
    and every id, stage in ledger.stages {
      (stage is :finished) == (countdown.done[id] or finished[..count].has(id))
        and (stage is not :waiting) == (countdown.is_taken(id) or count_in(ready[..count], id) > 0)
    }
}

spec fn has_finished_and_started(before: Ledger, after: Ledger, effect: Int, next: Int) -> Bool {
  after.terms == before.terms
    and after.stages.size == before.stages.size
    and every id, stage in after.stages {
      if id == effect {
        stage is :finished
      } else if id == next {
        stage is :running(_, _)
      } else {
        stage == before.stages[id]
      }
    }
}

proof fn batch_begins(countdown: Countdown, ledger: Ledger, finished: [Int]) {
  require countdown.follows(ledger)
  claim is_batch(countdown, ledger, finished, 0)
}

proof fn batch_has_next(countdown: Countdown, ledger: Ledger, finished: [Int], count: Int) {
  require is_batch(countdown, ledger, finished, count), 0 <= count < countdown.ready().size

  next = countdown.ready()[count]
  claim next.is_of(ledger.terms.graph), ledger.is_ready(next.effect)

  prove count_in(countdown.ready()[..count], next.effect) < count_in(countdown.ready(), next.effect)
}

proof fn batch_grows(
  countdown: Countdown,
  before: Ledger,
  after: Ledger,
  finished: [Int],
  count: Int,
  effect: Int,
) {
  require is_batch(countdown, before, finished, count)
  require 0 <= count < min(countdown.ready().size, finished.size),
    before.stage(effect) is :running(_, _)
  require has_finished_and_started(before, after, effect, countdown.ready()[count].effect)

  longer = finished.with_item_at(count, effect)
  claim is_batch(countdown, after, longer, count + 1)

  batch_has_next(countdown, before, finished, count)
  unfold is_batch(countdown, before, finished, count)
}

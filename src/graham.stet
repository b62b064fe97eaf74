// Why the cores that sizing.stet asks for meet every deadline, so long as none idles while an
// effect is ready. None of this runs.
//
// On each tick, either an effect waits for a core, so that they're all busy, or else every chain
// advances. `progress` counts the ticks of the second kind.
import ./ledger { Ledger, Stage }
import ./sizing { are_enough, latest_finish }
import ./width { never_waits }

// Whether a buffer on dedicated cores is sure to be in time, unless its mix overruns.
pub spec fn keeps_pace(ledger: Ledger) -> Bool {
  opaque

  terms = ledger.terms
  are_enough(terms.cores.size, terms.graph, terms.period)
    and (ledger.has_overrun or any progress in 0..=terms.graph.chain { has_made(progress, ledger) })
}

spec fn has_made(progress: Int, ledger: Ledger) -> Bool {
  opaque

  (graph, cores) = (ledger.terms.graph, ledger.terms.cores.size)
  busy = ledger.clock - ledger.arrival - progress
  busy >= 0
    and (busy == 0 or not never_waits(graph, cores))
    and busy * cores + progress + ledger.waiting_work() + running_work(ledger.stages, ledger.clock)
      <= graph.work
    and chains_have_advanced(progress, ledger)
}

spec fn chains_have_advanced(progress: Int, ledger: Ledger) -> Bool {
  every id, effect in ledger.terms.graph.effects {
    match ledger.stage(id) {
      :waiting => progress + effect.cost <= effect.chain
      :running(_, finish) => progress + finish - ledger.clock <= effect.chain
      :paused(_) => false
      :finished => true
    }
  }
}

spec fn running_work(stages: [Stage], now: Int) -> Int {
  claim result >= 0

  stages.sum(stage => if stage is :running(_, finish) { max(finish - now, 0) } else { 0 })
}

spec fn none_finish_before(time: Int, stages: [Stage]) -> Bool {
  every stage in stages {
    if stage is :running(_, finish) { finish >= time }
  }
}

pub spec fn wastes_no_core(ledger: Ledger) -> Bool {
  ledger.count_running() == ledger.terms.cores.size or none_is_ready(ledger)
}

spec fn none_is_ready(ledger: Ledger) -> Bool {
  every id in 0..ledger.stages.size { not ledger.is_ready(id) }
}

pub proof fn buffer_begins(ledger: Ledger) {
  terms = ledger.terms

  require are_enough(terms.cores.size, terms.graph, terms.period)
  require ledger.has_overrun or ledger == Ledger.new(terms, ledger.arrival)

  claim keeps_pace(ledger)

  if not ledger.has_overrun { prove has_made(0, ledger) }
}

pub proof fn effect_starts(ledger: Ledger, effect: Int, core: Int, duration: Int) {
  require keeps_pace(ledger), ledger.stage(effect) is :waiting, duration >= 0

  after = ledger.started(effect, ledger.clock, core, duration)
  claim keeps_pace(after)

  prove every progress in 0..=ledger.terms.graph.chain {
    if has_made(progress, ledger) and not after.has_overrun { has_made(progress, after) }
  }
}

pub proof fn effect_finishes(ledger: Ledger, effect: Int) {
  require keeps_pace(ledger), ledger.stage(effect) is :running(_, _)

  after = ledger.moved(effect, ledger.clock, :finished)
  claim keeps_pace(after)

  prove every progress in 0..=ledger.terms.graph.chain {
    if has_made(progress, ledger) { has_made(progress, after) }
  }
}

spec fn can_wait_until(time: Int, ledger: Ledger) -> Bool {
  ledger.is_orderly()
    and not ledger.is_complete()
    and wastes_no_core(ledger)
    and time >= ledger.clock
    and none_finish_before(time, ledger.stages)
}

pub proof fn time_passes(ledger: Ledger, time: Int) {
  require keeps_pace(ledger), can_wait_until(time, ledger)

  after = Ledger { ..ledger, clock: time }
  claim keeps_pace(after)

  gain = if none_is_ready(ledger) { time - ledger.clock } else { 0 }
  chain = ledger.terms.graph.chain
  prove every progress in 0..=chain {
    if has_made(progress, ledger) {
      progress + gain <= chain and has_made(progress + gain, after)
    }
  } by {
    if none_is_ready(ledger) {
      chains_advance(ledger, time, progress)
    } else {
      cores_are_busy(ledger, time, progress)
    }
  }
}

proof fn cores_are_busy(ledger: Ledger, time: Int, progress: Int) {
  require has_made(progress, ledger), can_wait_until(time, ledger), not none_is_ready(ledger)

  after = Ledger { ..ledger, clock: time }
  claim has_made(progress, after)

  unfold has_made(progress, ledger)
  running_work_falls(ledger.stages, ledger.clock, time)
  (graph, ids) = (ledger.terms.graph, range_list(0, ledger.stages.size))
  prove ledger.count_running() == ids.count(id => ledger.stage(id) is :running(_, _))
  prove graph.count_active(ledger.done())
    == ledger.count_running() + ids.count(id => ledger.is_ready(id))
  prove graph.allows(ledger.done()), not never_waits(graph, ledger.terms.cores.size)
  prove after.waiting_work() == ledger.waiting_work()
  unfold has_made(progress, after)
}

proof fn chains_advance(ledger: Ledger, time: Int, progress: Int) {
  require has_made(progress, ledger), can_wait_until(time, ledger), none_is_ready(ledger)

  (after, more) = (Ledger { ..ledger, clock: time }, progress + time - ledger.clock)
  claim has_made(more, after), more <= ledger.terms.graph.chain

  unfold has_made(progress, ledger)
  prove every id, effect in ledger.terms.graph.effects {
    if ledger.stage(id) is not :finished {
      ledger.count_running() > 0
        and more + Int(ledger.stage(id) is :waiting) * effect.cost <= effect.chain
    }
  } by {
    is_behind_a_running_effect(ledger, time, progress, id)
  }
}

proof fn is_behind_a_running_effect(ledger: Ledger, time: Int, progress: Int, id: Int) {
  require chains_have_advanced(progress, ledger),
    can_wait_until(time, ledger),
    none_is_ready(ledger)
  require ledger.stage(id) is not :finished
  decreases id

  (effect, more) = (ledger.terms.graph.effects[id], progress + time - ledger.clock)
  claim ledger.count_running() > 0, more <= effect.chain
  claim if ledger.stage(id) is :waiting { more + effect.cost <= effect.chain }

  if effect.inputs.first_where(input => ledger.stage(input) is not :finished) is some(input) {
    is_behind_a_running_effect(ledger, time, progress, input)
  }
}

proof fn running_work_falls(stages: [Stage], now: Int, time: Int) {
  require now <= time, none_finish_before(time, stages)
  claim running_work(stages, now)
    == running_work(stages, time) + (time - now) * stages.count(stage => stage is :running(_, _))

  if stages.size > 0 { running_work_falls(stages[..stages.size - 1], now, time) }
}

pub proof fn deadline_is_met(ledger: Ledger) {
  require keeps_pace(ledger)
  claim ledger.is_in_time()
  claim keeps_pace(ledger.delivered())

  // There are at most `chain` ticks of progress, and each other tick does work on every core.
  prove every progress in 0..=ledger.terms.graph.chain {
    if has_made(progress, ledger) { ledger.clock <= ledger.deadline() }
  }

  buffer_begins(ledger.delivered())
}

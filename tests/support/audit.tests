// Judges a scheduler by its events alone, against the rules in NOTES.md. It's written from those
// rules, and searches plain maps where the scheduler counts.
import mixcores { EffectId, Event, Graph, Job, MixId, Placement, Stats, Step }

// The time that a mix spends playing one graph.
pub data Stint {
  mix: MixId,
  graph: Graph,
  period: Int,
  placement: Placement,
  first_buffer: Int,
  began_at: Int,                     // When the mix joined, or had its last handover.
  closed_at: Int = Int.max_value(),  // When it was told to leave or change.
  ended_at: Int = Int.max_value(),   // Its next handover.
}

// A position in the list of stints.
type StintId = Int

// In these two, buffers count from the stint's first.
data JobKey { stint_id: StintId, buffer: Int, effect: EffectId }
data StintEvent { time: Int, core: Size, stint_id: StintId, buffer: Int, step: Step }

data Progress { started_at: Int, ticks_run: Int = 0, finished_at: Int? = none }
data Core { job: JobKey? = none, since: Int = 0 }

// `durations` has the time that each job really took. Returns each mix's true stats.
pub fn audit(
  stints: [Stint],
  durations: [(Job, Int)],
  events: [Event],
  end: Int,
) -> Map<MixId, Stats> {
  stint_events = events.map(event => in_its_stint(event, stints))
  var totals = Map<MixId, Stats>()
  for id, stats in check_stints(stints, index_jobs(durations, stints), stint_events, end) {
    edit total = totals.get_or_insert(stints[id].mix, Stats { delivered: 0, missed: 0, slowest: 0 })
    total.delivered += stats.delivered
    total.missed += stats.missed
    total.slowest = max(total.slowest, stats.slowest)
  }

  totals
}

// Returns the stint that a buffer arrived in, and its number there.
fn locate(mix: MixId, buffer: Int, stints: [Stint]) -> (StintId, Int) {
  id = stints.find_last_where(stint => stint.mix == mix and stint.first_buffer <= buffer)
    else panic("no such mix")
  (id, buffer - stints[id].first_buffer)
}

fn in_its_stint(event: Event, stints: [Stint]) -> StintEvent {
  (stint_id, buffer) = locate(event.mix, event.buffer, stints)
  StintEvent { time: event.time, core: event.core, stint_id, buffer, step: event.step }
}

// Each job is asked for once, with its effect's cost.
fn index_jobs(durations: [(Job, Int)], stints: [Stint]) -> Map<JobKey, Int> {
  var by_key = Map<JobKey, Int>()
  for (job, ticks) in durations {
    (stint_id, buffer) = locate(job.mix, job.buffer, stints)
    expect job.declared_cost == stints[stint_id].graph.effects[job.effect].cost
    expect by_key.put(JobKey { stint_id, buffer, effect: job.effect }, ticks) is none
  }

  by_key
}

// Returns each stint's true stats.
fn check_stints(
  stints: [Stint],
  durations: Map<JobKey, Int>,
  events: [StintEvent],
  end: Int,
) -> List<Stats> {
  check_placements(stints, events)
  jobs = replay(stints, events)
  expect jobs.size == durations.size
  for key, job in jobs {
    expect if job.finished_at is none {
      job.ticks_run < durations[key]
    } else {
      job.ticks_run == durations[key]
    }
  }

  for placement in Set.of(stints.map(stint => stint.placement)) {
    if placement is :shared(core) { check_spare_time(core, stints, events, end) }
  }

  List.filled_by(stints.size, stint_id => {
    stint = stints[stint_id]
    stats = check_deliveries(stint_id, stint, jobs, events, end)
    if stint.placement is :dedicated(cores) {
      check_no_idling(stint_id, stint, cores.size, jobs, end)
    }

    has_overrun = durations.any(
      (key, ticks) => key.stint_id == stint_id and ticks > stint.graph.effects[key.effect].cost
    )
    expect has_overrun or stats.missed == 0
    stats
  })
}

// A mix runs only on its own cores, and nobody else runs on dedicated ones.
fn check_placements(stints: [Stint], events: [StintEvent]) {
  for id, stint in stints {
    for event in events {
      is_held = stint.began_at <= event.time <= stint.ended_at
      expect match stint.placement {
        :dedicated(cores) if event.stint_id == id => is_held and cores.has(event.core)
        :dedicated(cores) =>
          not is_held or not cores.has(event.core) or are_consecutive(stint, stints[event.stint_id])
        :shared(core) => event.stint_id != id or (is_held and event.core == core)
        :nowhere => event.stint_id != id
      }
    }
  }
}

fn are_consecutive(one: Stint, other: Stint) -> Bool {
  one.ended_at == other.began_at or other.ended_at == one.began_at
}

// A job starts once, after its buffer has arrived and its inputs have finished. A core runs one job
// at a time.
fn replay(stints: [Stint], events: [StintEvent]) -> Map<JobKey, Progress> {
  var jobs = Map<JobKey, Progress>(), cores = Map<Int, Core>()
  for event in events {
    effect = match event.step {
      :started(id) | :paused(id) | :resumed(id) | :finished(id) => id
      :delivered | :delivered_late => continue
    }

    key = JobKey { stint_id: event.stint_id, buffer: event.buffer, effect }
    if event.step is :started(_) {
      stint = stints[event.stint_id]
      expect not jobs.has(key)
      expect min(event.time, stint.closed_at) >= stint.began_at + event.buffer * stint.period
      for input in stint.graph.effects[effect].inputs {
        expect jobs[JobKey { ..key, effect: input }].finished_at is some(time)
          and time <= event.time
      }

      jobs[key] = Progress { started_at: event.time }
    }

    edit core = cores.get_or_insert(event.core, Core {})
    edit job = jobs[key]
    expect job.finished_at is none and event.time >= core.since
    if event.step is :started(_) | :resumed(_) {
      expect core.job is none
      core = Core { job: key, since: event.time }
    } else {
      expect core.job == key
      job.ticks_run += event.time - core.since
      if event.step is :finished(_) { job.finished_at = event.time }
      core = Core { since: event.time }
    }
  }

  jobs
}

// An effect that's ready only waits while all of its mix's dedicated cores are busy.
fn check_no_idling(
  stint_id: StintId,
  stint: Stint,
  cores: Int,
  jobs: Map<JobKey, Progress>,
  end: Int,
) {
  var busy = List.filled(end + 1, 0)
  for key, job in jobs {
    if key.stint_id != stint_id { continue }
    for tick in job.started_at..(job.finished_at else (end + 1)) { busy[tick] += 1 }
  }

  var begins = stint.began_at, buffer = 0
  while begins <= end and stint.began_at + buffer * stint.period <= stint.closed_at {
    for id, effect in stint.graph.effects {
      key = JobKey { stint_id, buffer, effect: id }
      var ready = begins
      for input in effect.inputs {
        ready = max(ready, jobs.get(JobKey { ..key, effect: input })?.finished_at else (end + 1))
      }

      started = jobs.get(key)?.started_at else (end + 1)
      expect ready <= started and busy[ready..started].all(count => count == cores)
    }

    delivered = completion(stint_id, buffer, stint.graph, jobs) else return
    buffer += 1
    begins = max(delivered, stint.began_at + buffer * stint.period)
  }
}

data Sharer {
  stint_id: StintId,
  delivered: Int = 0,
  ticks_run: Int = 0,  // In this period.

  // For each mix, the most spare time that it's had over this one, in any stretch up to now in
  // which this one has always had an unfinished buffer.
  leads: List<Int>,
}

// A shared core never idles while a buffer waits, runs declared work before any spare time, and
// lets no mix's spare time lead a waiting neighbor's by more than twice the longest period that
// it has had since it was last idle.
fn check_spare_time(core: Size, stints: [Stint], events: [StintEvent], end: Int) {
  events_at = events
    .filter(event => stints[event.stint_id].placement == :shared(core))
    .group_by(event => event.time)
  var sharers = List<Sharer>(), running: StintId? = none, longest_period = 0
  for tick in 0..end {
    for stint_id, stint in stints {
      if stint.began_at == tick and stint.placement == :shared(core) {
        earlier = sharers.last_where(each => stints[each.stint_id].mix == stint.mix)
        sharers.push(Sharer { stint_id, leads: earlier?.leads else List.filled(stints.size, 0) })
      }
    }

    for event in events_at.get(tick) else [] {
      edit sharer =
        sharers.first_where(each => each.stint_id == event.stint_id) else panic("not added yet")
      match event.step {
        :started(_) | :resumed(_) => running = event.stint_id
        :paused(_) | :finished(_) => running = none
        :delivered | :delivered_late => sharer.delivered += 1
      }
    }

    sharers.retain(sharer => stints[sharer.stint_id].ended_at > tick)
    var taker: StintId? = none, is_any_owed = false
    for edit sharer in sharers {
      stint = stints[sharer.stint_id]
      longest_period = max(longest_period, stint.period)
      if (tick - stint.began_at) % stint.period == 0 { sharer.ticks_run = 0 }
      if not sharer.is_waiting(stint, tick) { continue }

      expect running is not none
      if sharer.ticks_run < stint.graph.work {
        is_any_owed = true
      } else if running == sharer.stint_id {
        taker = running
      }

      sharer.ticks_run += Int(running == sharer.stint_id)
    }

    if running is none { longest_period = 0 }
    expect taker is none or not is_any_owed
    for edit sharer in sharers {
      if not sharer.is_waiting(stints[sharer.stint_id], tick) {
        sharer.leads.fill(0)
      } else if taker == sharer.stint_id {
        for edit lead in sharer.leads { lead = max(lead - 1, 0) }
      } else if taker is some(other) {
        sharer.leads[stints[other].mix] += 1
        expect sharer.leads[stints[other].mix] <= 2 * longest_period
      }
    }
  }
}

fn Sharer.is_waiting(self, stint: Stint, tick: Int) -> Bool {
  stint.began_at + @delivered * stint.period <= min(tick, stint.closed_at)
}

// Buffers are delivered in order, just as their last effects finish. Returns the true stats.
fn check_deliveries(
  stint_id: StintId,
  stint: Stint,
  jobs: Map<JobKey, Progress>,
  events: [StintEvent],
  end: Int,
) -> Stats {
  deliveries = events.filter(
    event => event.stint_id == stint_id and event.step is :delivered | :delivered_late
  )
  var stats = Stats { delivered: 0, missed: 0, slowest: 0 }
  for buffer in 0..=(min(end, stint.closed_at) - stint.began_at) / stint.period {
    arrival = stint.began_at + buffer * stint.period
    due = arrival + stint.period
    if completion(stint_id, buffer, stint.graph, jobs) is some(time) {
      expect deliveries[buffer].buffer == buffer and deliveries[buffer].time == time
      expect (deliveries[buffer].step is :delivered_late) == (time > due)
      stats.delivered += 1
      stats.missed += Int(time > due)
      stats.slowest = max(stats.slowest, time - arrival)
    } else if due <= end {
      stats.missed += 1
    }
  }

  expect deliveries.size == stats.delivered
  stats
}

// Returns when a buffer's last effect finished, or none if any of them hasn't.
fn completion(stint_id: StintId, buffer: Int, graph: Graph, jobs: Map<JobKey, Progress>) -> Int? {
  var latest = 0
  for effect in 0..graph.effects.size {
    job = try jobs.get(JobKey { stint_id, buffer, effect })
    latest = max(latest, try job.finished_at)
  }

  latest
}

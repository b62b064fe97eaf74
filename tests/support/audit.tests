// Judges a scheduler by its events alone, against the rules in NOTES.md. It's written from those
// rules, and searches plain maps where the scheduler counts.
import mixcores { EffectId, Event, Graph, MixId, Placement, Stats }

// What was promised to a mix for one of its graphs. Here the `mix` of an event or a job is the
// position of its promise, and buffers count from the graph's first.
pub data Promise {
  owner: MixId,
  graph: Graph,
  period: Int,
  placement: Placement,
  added_at: Int,
  closed_at: Int = Int.max_value(),  // When the mix was told to leave or change.
  ended_at: Int = Int.max_value(),   // Its handover.
}

pub data JobKey { mix: MixId, buffer: Int, effect: EffectId }

data Progress { started_at: Int, ticks_run: Int = 0, finished_at: Int? = none }
data Core { job: JobKey? = none, since: Int = 0 }

pub fn audit(
  promises: [Promise],
  durations: Map<JobKey, Int>,
  events: [Event],
  end: Int,
) -> List<Stats> {
  check_placements(promises, events)
  jobs = replay(promises, events)
  expect jobs.size == durations.size
  for key, job in jobs {
    expect if job.finished_at is none {
      job.ticks_run < durations[key]
    } else {
      job.ticks_run == durations[key]
    }
  }

  for placement in Set.of(promises.map(promise => promise.placement)) {
    if placement is :shared(core) { check_spare_time(core, promises, events, end) }
  }

  List.filled_by(promises.size, mix => {
    promise = promises[mix]
    stats = check_deliveries(mix, promise, jobs, events, end)
    if promise.placement is :dedicated(cores) {
      check_no_idling(mix, promise, cores.size, jobs, end)
    }

    has_overrun = durations.any(
      (key, ticks) => key.mix == mix and ticks > promise.graph.effects[key.effect].cost
    )
    expect has_overrun or stats.missed == 0
    stats
  })
}

// A mix runs only on its own cores, and nobody else runs on dedicated ones.
fn check_placements(promises: [Promise], events: [Event]) {
  for owner, promise in promises {
    for event in events {
      is_held = promise.added_at <= event.time <= promise.ended_at
      expect match promise.placement {
        :dedicated(cores) if event.mix == owner => is_held and cores.has(event.core)
        :dedicated(cores) =>
          not is_held or not cores.has(event.core) or are_consecutive(promise, promises[event.mix])
        :shared(core) => event.mix != owner or (is_held and event.core == core)
        :nowhere => event.mix != owner
      }
    }
  }
}

fn are_consecutive(one: Promise, other: Promise) -> Bool {
  one.ended_at == other.added_at or other.ended_at == one.added_at
}

// A job starts once, after its buffer has arrived and its inputs have finished. A core runs one job
// at a time.
fn replay(promises: [Promise], events: [Event]) -> Map<JobKey, Progress> {
  var jobs = Map<JobKey, Progress>(), cores = Map<Int, Core>()
  for event in events {
    effect = match event.step {
      :started(id) | :paused(id) | :resumed(id) | :finished(id) => id
      :delivered | :delivered_late => continue
    }

    key = JobKey { mix: event.mix, buffer: event.buffer, effect }
    if event.step is :started(_) {
      promise = promises[event.mix]
      expect not jobs.has(key)
      expect min(event.time, promise.closed_at) >= promise.added_at + event.buffer * promise.period
      for input in promise.graph.effects[effect].inputs {
        expect jobs[JobKey { ..key, effect: input }].finished_at is some(time)
          and time <= event.time
      }

      jobs[key] = Progress { started_at: event.time }
    }

    edit core = cores.get_or_insert(event.core, Core {})
    edit job = jobs[key]
    expect job.finished_at is none and event.time >= core.since
    if event.step is :started(_) | :resumed(_) {
      expect core.job is none
      core = Core { job: key, since: event.time }
    } else {
      expect core.job == key
      job.ticks_run += event.time - core.since
      if event.step is :finished(_) { job.finished_at = event.time }
      core = Core { since: event.time }
    }
  }

  jobs
}

// An effect that's ready only waits while all of its mix's dedicated cores are busy.
fn check_no_idling(
  mix: MixId,
  promise: Promise,
  cores: Int,
  jobs: Map<JobKey, Progress>,
  end: Int,
) {
  var busy = List.filled(end + 1, 0)
  for key, job in jobs {
    if key.mix != mix { continue }
    for tick in job.started_at..(job.finished_at else (end + 1)) { busy[tick] += 1 }
  }

  var begins = promise.added_at, buffer = 0
  while begins <= end and promise.added_at + buffer * promise.period <= promise.closed_at {
    for id, effect in promise.graph.effects {
      key = JobKey { mix, buffer, effect: id }
      var ready = begins
      for input in effect.inputs {
        ready = max(ready, jobs.get(JobKey { ..key, effect: input })?.finished_at else (end + 1))
      }

      started = jobs.get(key)?.started_at else (end + 1)
      expect ready <= started and busy[ready..started].all(count => count == cores)
    }

    delivered = completion(mix, buffer, promise.graph, jobs) else return
    buffer += 1
    begins = max(delivered, promise.added_at + buffer * promise.period)
  }
}

data Sharer {
  mix: MixId,
  delivered: Int = 0,
  ticks_run: Int = 0,  // In this period.

  // For each owner, the most spare time that it's had over this one, in any stretch up to now in
  // which this one has always had an unfinished buffer.
  leads: List<Int>,
}

// A shared core never idles while a buffer waits, runs declared work before any spare time, and
// lets no mix's spare time lead a waiting neighbor's by more than twice the longest period that
// it has had since it was last idle.
fn check_spare_time(core: Size, promises: [Promise], events: [Event], end: Int) {
  events_at = events
    .filter(event => promises[event.mix].placement == :shared(core))
    .group_by(event => Int(event.time))
  var sharers = List<Sharer>(), running: MixId? = none, longest_period = 0
  for tick in 0..end {
    for mix, promise in promises {
      if promise.added_at == tick and promise.placement == :shared(core) {
        earlier = sharers.last_where(each => promises[each.mix].owner == promise.owner)
        sharers.push(Sharer { mix, leads: earlier?.leads else List.filled(promises.size, 0) })
      }
    }

    for event in events_at.get(tick) else [] {
      edit sharer = sharers.first_where(each => each.mix == event.mix) else panic("not added yet")
      match event.step {
        :started(_) | :resumed(_) => running = event.mix
        :paused(_) | :finished(_) => running = none
        :delivered | :delivered_late => sharer.delivered += 1
      }
    }

    sharers.retain(sharer => promises[sharer.mix].ended_at > tick)
    var taker: MixId? = none, is_any_owed = false
    for edit sharer in sharers {
      promise = promises[sharer.mix]
      longest_period = max(longest_period, promise.period)
      if (tick - promise.added_at) % promise.period == 0 { sharer.ticks_run = 0 }
      if not sharer.is_waiting(promise, tick) { continue }

      expect running is not none
      if sharer.ticks_run < promise.graph.work {
        is_any_owed = true
      } else if running == sharer.mix {
        taker = running
      }

      sharer.ticks_run += Int(running == sharer.mix)
    }

    if running is none { longest_period = 0 }
    expect taker is none or not is_any_owed
    for edit sharer in sharers {
      if not sharer.is_waiting(promises[sharer.mix], tick) {
        sharer.leads.fill(0)
      } else if taker == sharer.mix {
        for edit lead in sharer.leads { lead = max(lead - 1, 0) }
      } else if taker is some(other) {
        sharer.leads[promises[other].owner] += 1
        expect sharer.leads[promises[other].owner] <= 2 * longest_period
      }
    }
  }
}

fn Sharer.is_waiting(self, promise: Promise, tick: Int) -> Bool {
  promise.added_at + @delivered * promise.period <= min(tick, promise.closed_at)
}

// Buffers are delivered in order, just as their last effects finish. Returns the true stats.
fn check_deliveries(
  mix: MixId,
  promise: Promise,
  jobs: Map<JobKey, Progress>,
  events: [Event],
  end: Int,
) -> Stats {
  deliveries =
    events.filter(event => event.mix == mix and event.step is :delivered | :delivered_late)
  var stats = Stats { delivered: 0, missed: 0, slowest: 0 }
  for buffer in 0..=(min(end, promise.closed_at) - promise.added_at) / promise.period {
    arrival = promise.added_at + buffer * promise.period
    due = arrival + promise.period
    if completion(mix, buffer, promise.graph, jobs) is some(time) {
      expect deliveries[buffer].buffer == buffer and deliveries[buffer].time == time
      expect (deliveries[buffer].step is :delivered_late) == (time > due)
      stats.delivered += 1
      stats.missed += Int(time > due)
      stats.slowest = max(stats.slowest, time - arrival)
    } else if due <= end {
      stats.missed += 1
    }
  }

  expect deliveries.size == stats.delivered
  stats
}

// Returns when a buffer's last effect finished, or none if any of them hasn't.
fn completion(mix: MixId, buffer: Int, graph: Graph, jobs: Map<JobKey, Progress>) -> Int? {
  var latest = 0
  for effect in 0..graph.effects.size {
    job = try jobs.get(JobKey { mix, buffer, effect })
    latest = max(latest, try job.finished_at)
  }

  latest
}

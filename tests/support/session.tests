// Plays a scheduler, and records all that the audit needs.
import mixcores { Event, Graph, Job, MixId, Scheduler }
import ./audit { Stint }
import ./timing { Timing }

pub data Session {
  scheduler: Scheduler,
  timing: Timing,
  stride: Int,  // The most ticks to simulate in one call.
  stints: List<Stint> = [],
  durations: List<(Job, Int)> = [],
  events: List<Event> = [],
}

pub fn Session.new(cores: Size, timing: Timing, stride: Int = 1000) -> Session {
  Session { scheduler: Scheduler.new(cores), timing, stride }
}

pub fn Session.add(edit self, graph: Graph, period: Int) -> MixId {
  mix = @scheduler.add(graph, period)
  placement = @scheduler.placements()[mix]
  @stints.push(Stint { mix, graph, period, placement, first_buffer: 0, began_at: @scheduler.now })
  mix
}

// Adds a mix if there's room for it.
pub fn Session.offer(edit self, graph: Graph, period: Int) {
  _ = @add(graph, period) catch :capacity(_) { return }
}

// Plays this many ticks by the session's timing, and returns their events.
pub fn Session.advance(edit self, ticks: Int) -> ignorable List<Event> {
  timing = @timing
  @play_for(ticks, job => timing.duration(job))
}

pub fn Session.play_for(edit self, ticks: Int, play: fn(Job) -> Int) -> ignorable List<Event> {
  (end, first_event) = (@scheduler.now + ticks, @events.size)
  loop {
    (from, to) = (@scheduler.now, min(end, @scheduler.now + @stride))
    earlier_events = @events.size
    @scheduler.run_until(
      to,
      job => {
        duration = play(job)
        @durations.push((job, duration))
        duration
      },
      event => @events.push(event),
    )

    // No event is left over from time that was skipped, or comes early.
    expect @events[earlier_events..].all(event => from <= event.time <= to)
    if @scheduler.now == end { return copy @events[first_event..] }
  }
}

pub fn Session.latest_stint(self, mix: MixId) -> edit Stint {
  @stints.last_where(stint => stint.mix == mix) else panic("no such mix")
}

pub fn Session.audit(self) {
  true_stats = audit.audit(@stints, @durations, @events, @scheduler.now)
  for mix, stats in true_stats {
    expect @scheduler.stats(mix) == stats
    expect @events.filter(event => event.mix == mix).map(event => event.time).is_sorted()
  }
}

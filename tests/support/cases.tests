// Helpers for tests that spell out one case.
import mixcores { Event, Graph, Job, MixId, Scheduler, Ticks }
import /src/samples

// The ids of the first mixes that are added.
pub const a = 0
pub const b = 1
pub const c = 2
pub const d = 3

pub fn light(cost: Int) -> Graph { samples.series([cost]) }

// A graph that needs this many cores, at a period of 1,000.
pub fn heavy(cores: Int) -> Graph { samples.side_by_side(List.filled(cores, 600)) }

// Adds each graph at 0, with a period of 1,000.
pub fn studio_with(cores: Size, graphs: [Graph]) -> Scheduler {
  var scheduler = Scheduler.new(cores)
  for graph in graphs { _ = scheduler.add(graph, 1000) }
  scheduler
}

pub fn play(
  edit scheduler: Scheduler,
  end: Ticks,
  duration: fn(Job) -> Ticks,
) -> ignorable List<Event> {
  var events = List<Event>()
  scheduler.run_until(end, duration, event => events.push(event))
  events
}

// Plays with every effect taking its declared cost.
pub fn run(edit scheduler: Scheduler, end: Ticks) -> ignorable List<Event> {
  play(edit scheduler, end, job => job.declared_cost)
}

pub fn story(events: [Event], mix: MixId, buffer: Int) -> List<Text> {
  events
    .filter(event => event.mix == mix and event.buffer == buffer and event.step is not :finished(_))
    .map(event => "{event.step} at {event.time} on {event.core}")
}

pub fn delivery(events: [Event], mix: MixId, buffer: Int) -> Int? {
  events
    .first_where(
      event => event.mix == mix
        and event.buffer == buffer
        and event.step is :delivered | :delivered_late
    )
    .map(event => Int(event.time))
}

pub fn expect_on_time(scheduler: Scheduler, delivered: [Int]) {
  for mix, count in delivered {
    expect scheduler.stats(mix).delivered == count and scheduler.stats(mix).missed == 0
  }
}

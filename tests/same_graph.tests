// A change to the graph and period that a mix already has should alter nothing. Unless a test says
// otherwise, periods are 1,000 and effects take their declared costs.
import mixcores { Event, Graph, Scheduler, Stats }
import random
import ../src/samples
import ./support/beats { beat, on_the_beat }
import ./support/cases { a, delivery, play, run, story, studio_with }
import ./support/timing { Timing, erratic }

// The two trims finish together, so the cores that they took decide whose effect is released first.
test "a heavy mix's change to the graph that it has doesn't delay its next buffer" {
  var graph = Graph.new(), studio = Scheduler.new(2)
  graph.add("gate", 100, [graph.add("trim", 100)])
  trim = graph.add("trim", 100)
  graph.add("click", 200)
  graph.add("reverb", 300, [trim])
  _ = studio.add(graph, 600)
  if each(false, true) { _ = studio.change(a, graph, 600) }
  expect delivery(run(edit studio, 1200), a, 1) == 1000
}

test "a heavy mix's cores keep their order across a change, unless it alters the graph" {
  var studio = studio_with(2, [samples.side_by_side([600, 700])])
  expect story(run(edit studio, 500), a, 0).first() == "started(0) at 0 on 0"

  new_cost: Int? = each(none, 700, 701)
  if new_cost is some(cost) {
    _ = studio.change(a, samples.side_by_side([600, cost]), 1000)
  }

  core = if new_cost == 701 { 0 } else { 1 }
  expect story(run(edit studio, 1000), a, 1).first() == "started(0) at 1000 on {core}"
}

data Heard { stats: Stats, deliveries: List<Int> }

// Plays a random session in which the odd mixes overrun. With `repeats`, the even ones also keep
// changing to the graphs and periods that they have.
fn play_at_random(seed: u32, repeats: Bool) -> List<Heard> {
  var rng = random.new(seed), studio = Scheduler.new(8)
  var requests = List<(Graph, Int)>(), events = List<Event>()
  timing = Timing { seed, behavior: :odd_mixes_overrun, odds: erratic }
  for _ in 0..40 {
    for mix in 0..=requests.size {
      (graph, period) = on_the_beat(edit rng)
      if mix == requests.size {
        _ = studio.add(graph, period) catch :capacity(_) { continue }
        requests.push((graph, period))
      } else if rng.chance(0.1) {
        studio.leave(mix)
      } else if rng.chance(0.3) {
        _ = studio.change(mix, graph, period) catch :capacity(_) | :departed { continue }
        requests[mix] = (graph, period)
      } else if rng.chance(0.7) and repeats and mix % 2 == 0 and studio.status(mix) is :playing {
        _ = studio.change(mix, requests[mix].0, requests[mix].1)
      }
    }

    end = studio.now + beat / 2 * rng.between(0, 4)
    events += play(edit studio, end, job => timing.duration(job))
  }

  events.retain(event => event.step is :delivered | :delivered_late)
  List.filled_by(requests.size, mix => Heard {
    stats: studio.stats(mix),
    deliveries: events.filter(event => event.mix == mix).map(event => Int(event.time)),
  })
}

test "a change to the graph and period that a mix has alters nobody's deliveries" (seed: u32) {
  repeated = play_at_random(seed, repeats: true)
  for mix, heard in play_at_random(seed, repeats: false) { expect repeated.get(mix) == heard }
}

// Small costs make effects finish together.
test "a mix that keeps changing to the graph and period that it has keeps its events" (seed: u32) {
  var rng = random.new(seed), studio = Scheduler.new(40)
  graph = samples.random_graph(edit rng, 40, 3)
  period = rng.between(graph.chain, rng.between(graph.chain, graph.work))
  _ = studio.add(graph, period)
  var undisturbed = copy studio
  for _ in 0..10 {
    _ = studio.change(a, graph, period)
    end = studio.now + rng.below(3 * period)
    expect run(edit studio, end) == run(edit undisturbed, end)
    expect studio.stats(a) == undisturbed.stats(a)
  }
}

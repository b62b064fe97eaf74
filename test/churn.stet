// Times sessions in which mixes keep leaving and changing, or cores come and go. It fails if one
// goes wrong, or is so slow that what's gone must still be costing time.
import mixcores { Graph, Scheduler, Stats, Ticks }

const count = 100_000
const time_limit = 20s

data Wrong { what: Text }

fn check(holds: Bool, what: Str) {
  if not holds { fail Wrong { what } }
}

fn side_by_side(effects: Int, cost: Int) -> Graph {
  var graph = Graph.new()
  for _ in 0..effects { graph.add("effect", cost) }
  graph
}

fn advance(edit scheduler: Scheduler, ticks: Ticks) {
  scheduler.run_until(scheduler.now + ticks, job => job.declared_cost, _ => {})
}

// No two periods are alike, so the exact sum of the core's shares could grow without end.
fn guests_come_and_go() {
  var scheduler = Scheduler.new(1)
  host = scheduler.add(side_by_side(1, 500), 1000)
  graph = side_by_side(1, 100)
  for guest in 1..=count {
    period = 999 + guest
    check(scheduler.add(graph, period) == guest, "a guest's id")
    scheduler.leave(guest)
    advance(edit scheduler, period)
    check(scheduler.stats(guest) is Stats { delivered: 1, missed: 0, .. }, "a guest's stats")
  }

  scheduler.leave(host)
  advance(edit scheduler, 1000)
  check(scheduler.stats(host).missed == 0 and scheduler.free_cores() == 1, "the host's end")
}

fn one_mix_keeps_changing() {
  var scheduler = Scheduler.new(4)
  graphs = [side_by_side(1, 400), side_by_side(4, 100), side_by_side(1, 700), side_by_side(3, 600)]
  _ = scheduler.add(graphs[0], 1000)
  mix = scheduler.add(graphs[0], 1000)
  for buffer in 1..=count {
    check(scheduler.change(mix, graphs[buffer % 4], 1000) == buffer, "a change's first buffer")
    advance(edit scheduler, 1000)
  }

  check(scheduler.stats(mix).delivered == count and scheduler.stats(mix).missed == 0, "its stats")
}

// Half of them share one core, a few fill a core each, and the rest are heavy.
fn a_crowd_changes_and_leaves() {
  var scheduler = Scheduler.new(2 * count)
  period = 1_000_000
  (tiny, full, heavy) = (side_by_side(1, 1), side_by_side(1, period), side_by_side(2, period))
  graphs = List.filled_by(count, mix => if mix % 2 == 0 {
    tiny
  } else if mix % 100 == 1 {
    full
  } else {
    heavy
  })

  for graph in graphs { _ = scheduler.add(graph, period) }
  for mix, graph in graphs { _ = scheduler.change(mix, graph, period) }
  advance(edit scheduler, period)
  for mix in 1..count { scheduler.leave(mix) }
  advance(edit scheduler, period)
  check(scheduler.free_cores() == 2 * count - 1, "the cores that the crowd freed")

  // Nothing has been cleared away yet.
  for _ in 0..1_000_000 { advance(edit scheduler, period) }
  scheduler.leave(0)
  for mix in 1..count {
    check(scheduler.stats(mix) is Stats { delivered: 2, missed: 0, .. }, "the crowd's stats")
  }
}

// Every core between the lowest and the highest is given back, before any of them returns.
fn cores_come_and_go() {
  (gaps, most) = (1_000_000, 1 << 56)
  var scheduler = Scheduler.new(gaps + 2)
  for effects in [1, gaps, 1] { scheduler.leave(scheduler.add(side_by_side(effects, 1), 1)) }
  scheduler.run_until(1, job => if job.mix == 2 { 2 } else { 1 }, _ => {})
  scheduler.set_cores(2)
  advance(edit scheduler, 1)

  pair = side_by_side(2, 1)
  for _ in 0..count {
    mix = scheduler.add(pair, 1)
    check(scheduler.placements()[mix] == :dedicated([0, gaps + 1]), "the cores around the gaps")
    scheduler.set_cores(3)
    check(scheduler.has_core(1), "the core that returns")
    scheduler.set_cores(2)
    scheduler.leave(mix)
    advance(edit scheduler, 1)
  }

  for _ in 0..count {
    scheduler.set_cores(most)
    check(scheduler.free_cores() == most, "the most cores")
    scheduler.set_cores(0)
  }
}

fn report(session: Str, start: MonotonicTime) -> ignorable MonotonicTime {
  elapsed = Clock.monotonic() - start
  Console.print("{session}: {elapsed}")
  check(elapsed < time_limit, "the time taken")
  Clock.monotonic()
}

fn main() {
  var start = Clock.monotonic()
  guests_come_and_go()
  start = report("{count.with_commas()} mixes, one after another", start)
  one_mix_keeps_changing()
  start = report("{count.with_commas()} changes to one mix", start)
  a_crowd_changes_and_leaves()
  start = report("{count.with_commas()} mixes at once", start)
  cores_come_and_go()
  report("{(4 * count).with_commas()} changes to the number of cores", start)
}

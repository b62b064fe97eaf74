// A recording session that starts on six cores. A tick is a microsecond, so at 48 kHz a period of
// 1000 is a buffer of 48 samples.
import mixcores { Cost, Graph, Job, MixId, Period, Placement, Scheduler, Ticks }

const second = 1_000_000
const core_count = 6
const columns = 80
const ticks_per_column = 25

// Gives each channel a strip of its own, and sends their sum through a reverb.
fn headphone_mix(channels: Size, reverb_cost: Cost) -> Graph {
  var graph = Graph.new()
  strips = List.filled_by(channels, _ => {
    equalizer = graph.add("equalizer", 75)
    graph.add("compressor", 100, [equalizer])
  })

  sum = graph.add("sum", 25, strips)
  reverb = graph.add("reverb", reverb_cost, [sum])
  graph.add("limiter", 50, [sum, reverb])
  graph
}

type Studio { scheduler: Scheduler, musicians: List<Text> = [] }

fn Studio.join(edit self, name: Str, graph: Graph, period: Period) {
  Console.print("{name}: work {graph.work}, chain {graph.chain}, period {period}")
  mix = @scheduler.add(graph, period) catch refusal {
    Console.print("  refused, {refusal}")
    return
  }

  @musicians.push(name)
  Console.print("  {describe(@scheduler.placements()[mix])}")
}

fn describe(placement: Placement) -> Text {
  match placement {
    :dedicated(cores) => "has cores {cores}"
    :shared(core) => "shares core {core}"
    :nowhere => "has no cores"
  }
}

fn Studio.mix_of(self, name: Str) -> MixId {
  @musicians.find_where(musician => musician == name) else panic("that musician has joined")
}

fn Studio.leave(edit self, name: Str) {
  Console.print("{name} goes home")
  @scheduler.leave(@mix_of(name))
}

fn Studio.change(edit self, name: Str, graph: Graph, period: Period) {
  Console.print("{name} wants work {graph.work}, chain {graph.chain}, period {period}")
  buffer = @scheduler.change(@mix_of(name), graph, period) catch refusal {
    Console.print("  refused, {refusal}")
    return
  }

  Console.print("  gets that from buffer {buffer}")
}

fn Studio.set_cores(edit self, count: Size) {
  Console.print("The engineer asks to go from {@scheduler.cores()} cores to {count}")
  @scheduler.set_cores(count) catch refusal {
    Console.print("  refused, {refusal}")
    return
  }

  var cores = List<Int>(), core = 0
  while cores.size < @scheduler.cores() {
    if @scheduler.has_core(core) { cores.push(core) }
    core += 1
  }

  Console.print("  the scheduler has cores {cores}, with {@scheduler.free_cores()} free")
}

fn Studio.call_the_roll(self) {
  for mix, name in @musicians {
    Console.print(
      "  {name} is {@scheduler.status(mix)}, and {describe(@scheduler.placements()[mix])}"
    )
  }
}

// Plays the start of the session, and draws each core with the initial of the mix that it runs.
fn Studio.draw_opening(edit self) {
  var rows = List.filled(core_count, List.filled(columns, u8('.')))
  @scheduler.run_until(
    columns * ticks_per_column,
    job => job.declared_cost,
    event => {
      column = event.time / ticks_per_column
      match event.step {
        :started(_) | :resumed(_) => rows[event.core][column..].fill(@musicians[event.mix][0])
        :paused(_) | :finished(_) => rows[event.core][column..].fill('.')
        :delivered | :delivered_late => {}
      }
    },
  )

  for core, row in rows { Console.print("core {core} {row.utf8_lossy()}") }
}

// The guitarist's first effect stalls for 10 ms, once.
fn with_stall(job: Job, musician: Str) -> Ticks {
  if musician == "Guitar" and job.buffer == 100 and job.effect == 0 {
    10_000
  } else {
    job.declared_cost
  }
}

fn main() {
  var studio = Studio { scheduler: Scheduler.new(core_count) }
  studio.join("Drums", headphone_mix(channels: 12, reverb_cost: 200), period: 1000)
  studio.join("Guitar", headphone_mix(channels: 3, reverb_cost: 400), period: 2000)
  studio.join("Vocals", headphone_mix(channels: 1, reverb_cost: 50), period: 750)
  studio.join("Organ", headphone_mix(channels: 2, reverb_cost: 900), period: 1000)
  studio.join("Strings", headphone_mix(channels: 8, reverb_cost: 200), period: 1000)
  studio.join("Bass", headphone_mix(channels: 3, reverb_cost: 100), period: 1000)
  studio.join("Piano", headphone_mix(channels: 2, reverb_cost: 100), period: 1000)

  Console.print("\nThe first 2 ms:")
  studio.draw_opening()

  Console.print("\nAfter a second, in which Guitar stalls once for 10 ms:")
  studio.scheduler.run_until(second, job => with_stall(job, studio.musicians[job.mix]), _ => {})
  for mix, name in studio.musicians {
    stats = studio.scheduler.stats(mix)
    Console.print(
      "{name}: {stats.delivered} buffers, {stats.missed} missed, slowest {stats.slowest} us"
    )
  }

  Console.print("")
  studio.leave("Drums")
  studio.change("Bass", headphone_mix(channels: 4, reverb_cost: 100), period: 1000)
  choir = headphone_mix(channels: 8, reverb_cost: 200)
  studio.change("Vocals", choir, period: 1000)
  studio.call_the_roll()

  Console.print("\nA millisecond later:")
  studio.scheduler.run_until(second + 1000, job => job.declared_cost, _ => {})
  studio.change("Vocals", choir, period: 1000)

  Console.print("\nAnd after another:")
  studio.scheduler.run_until(second + 2000, job => job.declared_cost, _ => {})
  studio.call_the_roll()

  Console.print("")
  studio.set_cores(8)
  studio.join("Strings", headphone_mix(channels: 8, reverb_cost: 200), period: 1000)
  studio.leave("Vocals")
  studio.set_cores(5)

  Console.print("\nOnce Vocals is gone:")
  studio.scheduler.run_until(second + 3000, job => job.declared_cost, _ => {})
  studio.set_cores(5)
}

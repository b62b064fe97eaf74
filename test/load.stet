// Times sessions far larger than any studio's, and fails if a buffer is missed. A tick is a
// nanosecond.
import mixcores { Graph, Period, Scheduler, Ticks }
import random

const second = 1_000_000_000

data Request { graph: Graph, period: Period }
data MissedBuffers { session: Text, mix: Int }

// Each effect after the first layer has two inputs in the layer before it.
fn layered(edit rng: random.Rng, layers: Int, width: Int) -> Graph {
  var graph = Graph.new()
  for layer in 0..layers {
    for _ in 0..width {
      inputs =
        List.filled_by(if layer == 0 { 0 } else { 2 }, _ => (layer - 1) * width + rng.below(width))
      graph.add("effect", rng.between(5_000, 50_000), inputs)
    }
  }

  graph
}

fn time_session(session: Str, requests: [Request], end: Ticks) {
  cores = 100_000
  var scheduler = Scheduler.new(cores), jobs = 0
  start = Clock.monotonic()
  for request in requests { _ = scheduler.add(request.graph, request.period) }
  admitted = Clock.monotonic()

  // Varying the durations keeps the branch predictor from learning a buffer's schedule.
  var rng = random.new(2)
  scheduler.run_until(
    end,
    job => job.declared_cost - Int(rng.next() & 4095),
    event => {
      if event.step is :finished(_) { jobs += 1 }
    },
  )

  elapsed = Clock.monotonic() - admitted
  for mix in 0..requests.size {
    if scheduler.stats(mix).missed > 0 { fail MissedBuffers { session, mix } }
  }

  Console.print(
    "{session}: admitted onto {cores - scheduler.free_cores()} cores in {admitted - start}"
  )
  Console.print(
    "  {jobs.with_commas()} effects in {elapsed}, {elapsed.micros() * 1000 / jobs} ns each"
  )
}

fn main() {
  var rng = random.new(1)

  // Buffers of 64 or 128 samples, at 48 or 44.1 kHz. Every fifth mix is heavy.
  periods = [1_333_333, 1_451_247, 2_666_666, 2_902_494]
  orchestra = List.filled_by(100, at => {
    graph = if at % 5 == 0 { layered(edit rng, 8, 32) } else { layered(edit rng, 4, 3) }
    Request { graph, period: periods[at % 4] }
  })

  time_session("100 mixes for 2 s", orchestra, 2 * second)

  huge = Request { graph: layered(edit rng, 1000, 1000), period: second / 10 }
  time_session("a mix of a million effects", [huge], second / 2)

  // No two periods are alike, which is the worst case for the exact sum of a core's shares.
  crowd =
    List.filled_by(5000, at => Request { graph: layered(edit rng, 1, 1), period: 2_000_000 + at })
  time_session("5,000 light mixes", crowd, second)
}

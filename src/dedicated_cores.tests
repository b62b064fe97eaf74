import random
import ./samples
import ./sizing
import ./stats { Stats }

fn playing(graph: Graph, period: Int, count: Size) -> DedicatedCores {
  cores = List.filled_by(count, at => Size(4 + 3 * at))
  DedicatedCores.new(Mix.new(0, graph, period, proof_only(cores), 0), graph, cores)
}

test "branches run side by side, and their sum waits for the slower" {
  var graph = samples.series([1])
  graph.add("sum", 1, [graph.add("reverb", 8, [0]), graph.add("delay", 5, [0])])
  var cores = playing(graph, 10, 2), starts = List<Text>()
  cores.run_until(
    10,
    job => job.declared_cost,
    event => {
      if event.step is :started(id) {
        starts.push("{graph.effects[id].name} at {event.time} on {event.core}")
      }
    },
  )

  expect starts == [
    "effect 0 at 0 on 4",
    "reverb at 1 on 4",
    "delay at 1 on 7",
    "sum at 9 on 4",
    "effect 0 at 10 on 4",
  ]
  expect cores.mix().stats(10) == Stats { delivered: 1, missed: 0, slowest: 10 }
}

test "an overrun is counted as soon as its buffer is due, and the mix catches up" {
  var cores = playing(samples.side_by_side([6, 6]), 10, 2)
  cores.run_until(9, _ => 15, _ => {})
  expect cores.mix().stats(9).missed == 0
  cores.run_until(10, job => job.declared_cost, _ => {})
  expect cores.mix().stats(10) == Stats { delivered: 0, missed: 1, slowest: 0 }

  // The buffers are delivered at 15, 21, 27 and 36.
  cores.run_until(40, job => job.declared_cost, _ => {})
  expect cores.mix().stats(40) == Stats { delivered: 4, missed: 2, slowest: 15 }
}

test "the calculated cores meet every period that the chain allows, even if effects finish early" (
  seed: u32,
) {
  var rng = random.new(seed)
  graph = samples.random_graph(edit rng, 14, rng.between(1, 6))
  for period in graph.chain..=graph.work {
    var cores = playing(graph, period, sizing.cores_needed(graph, period))
    cores.run_until(
      8 * period,
      job => {
        if job.buffer > 0 and rng.chance(0.3) {
          rng.below(job.declared_cost)
        } else {
          job.declared_cost
        }
      },
      _ => {},
    )
    expect cores.mix().stats(8 * period).missed == 0
  }
}

test "a closed mix plays the buffers that have arrived, and a new graph carries on from them" {
  var cores = playing(samples.side_by_side([6, 6]), 10, 2)
  cores.run_until(10, _ => 45, _ => {})
  cores.close(10)
  expect cores.mix().first_unplayed() == 2 and cores.next_chance(10) == 50

  // The buffers are delivered at 45 and 51.
  cores.run_until(60, job => job.declared_cost, _ => {})
  expect cores.mix().stats(60) == Stats { delivered: 2, missed: 2, slowest: 45 }

  var next = playing(samples.side_by_side([4, 4, 4]), 5, 3)
  next.carry_on(cores.mix(), 60)
  next.run_until(70, job => job.declared_cost, _ => {})
  expect next.mix().stats(70) == Stats { delivered: 4, missed: 2, slowest: 45 }
}

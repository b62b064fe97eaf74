// Plays a large recording session, as a studio's program would, and fails if its events and its
// stats disagree. A tick is a nanosecond. The argument is how many seconds to simulate.
//
// What it prints depends on every event, so `stet profile` can tell if two builds differ.
import mixcores { Cost, EffectId, Event, Graph, Job, Scheduler, Ticks }
import random

const microsecond = 1000
const millisecond = 1_000_000
const second = 1_000_000_000
const core_count = 64
const mix_count = 60
const opening_mixes = 44  // The others join one a second.

// Buffers of 64 or 128 samples, at 48 or 44.1 kHz.
const periods = [1_333_333, 1_451_247, 2_666_666, 2_902_494]

// The costs are in microseconds.
table Kind   | cheapest: Int | dearest: Int {
  trim       | 2             | 5
  equalizer  | 10            | 35
  compressor | 15            | 45
  gate       | 4             | 12
  amplifier  | 30            | 90
  bus        | 5             | 20
  reverb     | 120           | 300
  limiter    | 10            | 30
}

const strip: [Kind; 5] = [:trim, :equalizer, :compressor, :gate, :amplifier]

fn add_effect(edit graph: Graph, edit rng: random.Rng, kind: Kind, inputs: [EffectId]) -> EffectId {
  cost: Cost = rng.between(kind.cheapest * microsecond, kind.dearest * microsecond)
  graph.add(kind.name, cost, inputs)
}

// Each channel's strip feeds one group bus, and may feed each reverb. Those all feed the master.
fn headphone_mix(edit rng: random.Rng, channels: Int) -> Graph {
  var graph = Graph.new()
  var groups = List.filled(channels.ceil_div(rng.between(6, 12)), List<EffectId>())
  var sends = List.filled(rng.between(1, 2), List<EffectId>())
  for channel in 0..channels {
    var last = add_effect(edit graph, edit rng, strip[0], [])
    for kind in strip[1..rng.between(3, 5)] {
      last = add_effect(edit graph, edit rng, kind, [last])
    }

    groups[channel * groups.size / channels].push(last)
    for edit send in sends {
      if channel == 0 or rng.chance(0.7) { send.push(last) }
    }
  }

  var returns = List<EffectId>()
  for group in groups {
    bus = add_effect(edit graph, edit rng, :bus, group)
    returns.push(add_effect(edit graph, edit rng, :compressor, [bus]))
  }

  for send in sends {
    bus = add_effect(edit graph, edit rng, :bus, send)
    returns.push(add_effect(edit graph, edit rng, :reverb, [bus]))
  }

  master = add_effect(edit graph, edit rng, :bus, returns)
  _ = add_effect(edit graph, edit rng, :limiter, [master])
  graph
}

// Every fourth mix is heavy.
fn offer_mix(edit scheduler: Scheduler, edit rng: random.Rng, number: Int) {
  channels = if number % 4 == 0 { rng.between(32, 64) } else { rng.between(1, 8) }
  graph = headphone_mix(edit rng, channels)
  mix = scheduler.add(graph, periods[rng.below(periods.size)]) catch refusal {
    Console.print("offer {number}, {graph.effects.size} effects: {refusal}")
    return
  }

  Console.print("offer {number}, {graph.effects.size} effects: {scheduler.placements()[mix]}")
}

// An effect finishes up to a quarter early, but one in 4,096 takes up to 17 times its cost.
fn duration(job: Job, edit rng: random.Rng) -> Ticks {
  roll = rng.next()
  part = job.declared_cost * Int(roll & 1023)
  if roll >> 52 == 0 { job.declared_cost + part / 64 } else { job.declared_cost - part / 4096 }
}

type Meters {
  busy: List<Int>,  // The times that each core stopped, less the times that it started.
  effects: Int = 0,
  pauses: Int = 0,
  on_time: Int = 0,
  late: Int = 0,
  checksum: Int = 0,
}

fn Meters.record(edit self, event: Event) {
  match event.step {
    :started(_) | :resumed(_) => @busy[event.core] -= event.time
    :paused(_) => {
      @busy[event.core] += event.time
      @pauses += 1
    }
    :finished(effect) => {
      @busy[event.core] += event.time
      @effects += 1
      @checksum +%= event.time ^ effect
    }
    :delivered => @on_time += 1
    :delivered_late => @late += 1
  }
}

data WrongStats { at_second: Int }

fn main() {
  seconds = Env.args().first()?.to_int() else 60
  var scheduler = Scheduler.new(core_count), meters = Meters { busy: List.filled(core_count, 0) }
  var rng = random.new(1), missed = 0, slowest = 0
  start = Clock.monotonic()
  for number in 0..opening_mixes { offer_mix(edit scheduler, edit rng, number) }

  for at_second in 1..=seconds {
    while scheduler.now < at_second * second {
      end = min(scheduler.now + rng.between(millisecond, 10 * millisecond), at_second * second)
      scheduler.run_until(end, job => duration(job, edit rng), event => meters.record(event))
    }

    stats = List.filled_by(scheduler.placements().size, mix => scheduler.stats(mix))
    missed = stats.sum(mix => mix.missed)
    slowest = stats.map(mix => mix.slowest).max() else 0
    if stats.sum(mix => mix.delivered) != meters.on_time + meters.late or missed < meters.late {
      fail WrongStats { at_second }
    }

    number = opening_mixes + at_second - 1
    if number < mix_count { offer_mix(edit scheduler, edit rng, number) }
  }

  elapsed = Clock.monotonic() - start
  Console.print("{meters.effects.with_commas()} effects, {meters.pauses.with_commas()} pauses")
  Console.print("{meters.on_time} buffers on time, {missed} missed, the slowest in {slowest} ns")
  Console.print("checksum {meters.checksum}, cores {meters.busy}")
  Log.line("{seconds} s of the session took {elapsed}")
}

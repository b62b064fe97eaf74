import ./samples
import ./stats { Stats }
import ./ticks { Cost, Period }

// Each mix is one effect, with a cost and a period.
fn core_with(mixes: [(Cost, Period)]) -> SharedCore {
  var core = SharedCore.new(0, 0)
  for id, (cost, period) in mixes {
    graph = samples.series([cost])
    _ = core.add(Mix.new(id, graph, period, [0], 0), graph)
  }

  core
}

test "an earlier deadline pauses an effect, which later resumes" {
  var core = core_with([(4, 12), (1, 3)]), log = List<Text>()
  core.run_until(
    8,
    job => job.declared_cost,
    event => {
      if event.mix == 0 { log.push("{event.time} {event.step}") }
    },
  )

  expect log == ["1 started(0)", "3 paused(0)", "4 resumed(0)", "6 finished(0)", "6 delivered"]
}

test "a full core meets deadlines that no fixed priorities could" {
  var core = core_with([(2, 4), (3, 6)])
  core.run_until(120, job => job.declared_cost, _ => {})
  expect core.mix(0).stats(120) is Stats { delivered: 30, missed: 0, .. }
  expect core.mix(1).stats(120) is Stats { delivered: 20, missed: 0, .. }
}

test "an effect that never ends only hurts its own mix" {
  var core = core_with([(2, 4), (3, 6)])
  core.run_until(120, job => if job.mix == 0 { max_ticks } else { job.declared_cost }, _ => {})
  expect core.mix(0).stats(120) is Stats { delivered: 0, missed: 30, .. }
  expect core.mix(1).stats(120) is Stats { delivered: 20, missed: 0, .. }
}

fn runaway_and_hiccup(job: Job) -> Ticks {
  if job.mix == 0 { max_ticks } else if job.buffer == 0 { 20 } else { job.declared_cost }
}

test "a mix that overran once catches up, even beside a runaway" {
  var core = core_with([(4, 10), (4, 10)])
  core.run_until(200, runaway_and_hiccup, _ => {})
  missed = core.mix(1).stats(200).missed
  core.run_until(400, runaway_and_hiccup, _ => {})
  expect missed > 0 and core.mix(1).stats(400).missed == missed
}

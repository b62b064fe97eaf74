import ./samples
import ./stats { Stats }
import ./ticks { Cost, Period }

// Each mix is one effect, with a cost and a period.
fn core_with(mixes: [(Cost, Period)]) -> SharedCore {
  var core = SharedCore.new(0, 0)
  for id, (cost, period) in mixes {
    graph = samples.series([cost])
    core.add(Mix.new(id, graph, period, proof_only([0]), 0), graph, proof_only([]))
  }

  core
}

test "an earlier deadline pauses an effect, which later resumes" {
  var core = core_with([(4, 12), (1, 3)]), log = List<Text>()
  core.run_until(
    8,
    job => job.declared_cost,
    event => {
      if event.mix == 0 { log.push("{event.time} {event.step}") }
    },
  )

  expect log == ["1 started(0)", "3 paused(0)", "4 resumed(0)", "6 finished(0)", "6 delivered"]
}

test "a full core meets deadlines that no fixed priorities could" {
  var core = core_with([(2, 4), (3, 6)])
  core.run_until(120, job => job.declared_cost, _ => {})
  expect core.tenant(0).mix.stats(120) is Stats { delivered: 30, missed: 0, .. }
  expect core.tenant(1).mix.stats(120) is Stats { delivered: 20, missed: 0, .. }
}

test "an effect that never ends only hurts its own mix" {
  var core = core_with([(2, 4), (3, 6)])
  core.run_until(120, job => if job.mix == 0 { max_ticks } else { job.declared_cost }, _ => {})
  expect core.tenant(0).mix.stats(120) is Stats { delivered: 0, missed: 30, .. }
  expect core.tenant(1).mix.stats(120) is Stats { delivered: 20, missed: 0, .. }
}

fn runaway_and_hiccup(job: Job) -> Ticks {
  if job.mix == 0 { max_ticks } else if job.buffer == 0 { 20 } else { job.declared_cost }
}

test "a mix that overran once catches up, even beside a runaway" {
  var core = core_with([(4, 10), (4, 10)])
  core.run_until(200, runaway_and_hiccup, _ => {})
  missed = core.tenant(1).mix.stats(200).missed
  core.run_until(400, runaway_and_hiccup, _ => {})
  expect missed > 0 and core.tenant(1).mix.stats(400).missed == missed
}

fn SharedCore.starts_until(edit self, end: Ticks) -> List<Text> {
  var starts = List<Text>()
  @run_until(
    end,
    job => job.declared_cost,
    event => {
      if event.step is :started(_) { starts.push("{event.mix}.{event.buffer} at {event.time}") }
    },
  )

  starts
}

test "a mix's next graph takes its slot when the last period of the old one ends" {
  var core = core_with([(5, 10), (5, 10)])
  graph = samples.series([2])
  core.close(0, 0)
  core.prepare(Mix.new(0, graph, 10, proof_only([0]), 0), graph, proof_only([]))
  expect core.starts_until(19) == ["0.0 at 0", "1.0 at 5", "0.1 at 10", "1.1 at 12"]
  expect not core.has_next(0)
}

test "the slots of mixes that have gone are removed, even while another's effect is running" {
  var core = core_with([(1, 10), (1, 10), (20, 40)])
  for mix in 0..2 { core.close(mix, 0) }
  expect core.starts_until(9) == ["0.0 at 0", "1.0 at 1", "2.0 at 2"]
  for mix in 0..2 {
    core.play_out(mix, 10, job => job.declared_cost, _ => {})
    core.retire_if_done(mix)
  }

  expect core.starts_until(15) == []

  for mix in 0..2 { core.clear_away(mix) }
  expect core.tenants.size == 1
  expect core.starts_until(40) == ["2.1 at 40"] and core.tenant(2).mix.stats(40).slowest == 22
}

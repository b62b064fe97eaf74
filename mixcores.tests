import ./src/samples { series, side_by_side }

test "mixes join while others are partway through a buffer" {
  var scheduler = Scheduler.new(3)
  drums = scheduler.add(side_by_side([8, 8]), 10)
  bass = scheduler.add(series([5, 5]), 20)
  scheduler.run_until(3, job => job.declared_cost, _ => {})

  click = scheduler.add(series([1]), 2)
  expect scheduler.add(side_by_side([8, 8]), 10) fails :capacity(:cores(_))
  scheduler.run_until(200, job => job.declared_cost, _ => {})

  expect scheduler.placements() == [:dedicated([0, 1]), :shared(2), :shared(2)]
  expect scheduler.stats(drums) == Stats { delivered: 20, missed: 0, slowest: 8 }
  expect scheduler.stats(bass) is Stats { delivered: 10, missed: 0, .. }
  expect scheduler.stats(click) is Stats { delivered: 99, missed: 0, .. }
}

test "the largest costs, periods and overruns fit, up to the last tick" {
  longest = ticks.max_ticks
  var scheduler = Scheduler.new(3)
  start = each(0, longest - 1, longest)
  scheduler.run_until(start, _ => 0, _ => {})
  heavy = scheduler.add(side_by_side([longest / 2, longest / 2]), longest / 2)
  light = scheduler.add(series([each(1, longest)]), longest)
  scheduler.run_until(longest, _ => longest, _ => {})

  expect scheduler.stats(heavy).missed == if start == 0 { 2 } else { 0 }
  expect scheduler.stats(light).missed == 0
}

test "an effect that waited for a core can start the longest overrun on the last ticks" {
  longest = ticks.max_ticks
  var scheduler = Scheduler.new(8), started = 0
  scheduler.run_until(longest - each(0..3), _ => 0, _ => {})
  _ = scheduler.add(side_by_side(List.filled(16, 1)), 2)
  expect scheduler.free_cores() == 0

  // Only the last core comes free.
  scheduler.run_until(
    longest,
    job => if job.effect == 7 { 0 } else { longest },
    event => {
      if event.step is :started(_) { started += 1 }
    },
  )
  expect started == 9
}

test "a new scheduler's cores are numbered from 0" {
  count = each(0, 3, 1 << 56)
  scheduler = Scheduler.new(count)
  expect scheduler.cores() == count
  for core in [Int.min_value(), -1, 0, count - 1, count, Int.max_value()] {
    expect scheduler.has_core(core) == (0 <= core < count)
  }
}

// Which shared core a light mix is given. Periods are 1,000, and effects take their declared costs.
import mixcores { Shortfall }
import ./support/cases { a, c, delivery, expect_on_time, light, run, story, studio_with }

test "light mixes aren't repacked, so the order in which they come can decide a refusal" {
  var smallest_first = studio_with(2, [light(400), light(400), light(600)])
  expect smallest_first.placements() == [:shared(0), :shared(0), :shared(1)]
  expect smallest_first.add(light(600), 1000) fails :capacity(:ticks(short))
    and short == Shortfall { needed: 600, free: 400 }

  largest_first = studio_with(2, [light(600), light(600), light(400), light(400)])
  expect largest_first.placements() == [:shared(0), :shared(1), :shared(0), :shared(1)]
}

test "a mix can join the core that a waiting change has taken" {
  var studio = studio_with(2, [light(400), light(600)])
  run(edit studio, 100)
  _ = studio.change(a, light(700), 1000)
  expect studio.add(light(300), 1000) == c
  expect studio.placements() == [:shared(0), :shared(0), :shared(1)]
  expect studio.add(light(1), 1000) fails :capacity(:ticks(Shortfall { needed: 1, free: 0 }))

  events = run(edit studio, 10_000)
  expect story(events, a, 1) == ["started(0) at 1000 on 1", "delivered at 1700 on 1"]
  expect delivery(events, c, 0) == 400 and delivery(events, c, 1) == 2000
  expect_on_time(studio, [10, 10, 10])
}

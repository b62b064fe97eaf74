import random
import ./samples

test "an effect that names an input twice is released once" {
  var graph = samples.series([1])
  doubler = graph.add("doubler", 1, [0, 0])
  var countdown = Countdown.new(graph)
  expect countdown.take_ready() == 0 and not countdown.has_ready()
  countdown.finish(0)
  expect countdown.take_ready() == doubler and not countdown.has_ready()
  countdown.finish(doubler)
  expect not countdown.has_ready()
}

test "it releases what a search would find, in whatever order effects finish" (seed: u32) {
  var rng = random.new(seed)
  graph = samples.random_graph(edit rng, 12, 1)
  var countdown = Countdown.new(graph)
  for _ in 0..3 {
    var running = List<EffectId>(), finished = List<EffectId>()
    while finished.size < graph.effects.size {
      while countdown.has_ready() { running.push(countdown.take_ready()) }
      searched = List.filled_by(graph.effects.size, id => id).filter(id => {
        not finished.has(id) and graph.effects[id].inputs.all(input => finished.has(input))
      })

      expect running.sorted() == searched

      effect = running.swap_remove(rng.below(running.size))
      finished.push(effect)
      countdown.finish(effect)
    }

    expect not countdown.has_ready()
    countdown.restart()
  }
}

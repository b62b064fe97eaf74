// Random mixes whose handovers tend to come together.
import mixcores { Graph }
import random
import /src/samples

// Every period divides the longer ones, so if calls come on a beat, most handovers share a tick.
pub const beat = 8

// A light mix takes up to half of a core, so a change often has to move.
pub fn on_the_beat(edit rng: random.Rng) -> (Graph, Int) {
  period = beat << max(rng.between(-2, 2), 0)
  if rng.chance(0.25) { return (samples.side_by_side([period - 1, 2]), period) }
  (samples.series(List.filled_by(rng.between(1, 2), _ => rng.between(1, period / 4))), period)
}

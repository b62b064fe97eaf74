import random

// Ties are common, and some effects end on the last tick or after it.
fn check_against_a_list<L: FinishLine>(edit line: L, slots: Size, seed: u32) {
  var rng = random.new(seed), runs = List<Run>()
  var now = if rng.chance(0.5) { 0 } else { max_ticks - rng.below(10) }
  for effect in 0..60 {
    duration = if rng.chance(0.05) { max_ticks } else { rng.below(4) }
    slot = rng.below(slots)
    if not runs.any(run => run.slot == slot) {
      line.add(slot, effect, now, duration)
      runs.push(Run { finish: now + duration, slot, effect })
    } else if runs[0].finish <= max_ticks {
      first = runs.remove(0)
      now = first.finish
      if now == max_ticks or rng.chance(0.3) {
        line.remove_first()
      } else {
        line.replace_first(effect, duration)
        runs.push(Run { finish: now + duration, slot: first.slot, effect })
      }
    }

    runs.sort_by(run => (run.finish, run.slot))
    expect match runs.first_where(run => run.finish <= max_ticks) {
      some(first) => line.first() == first
      none => line.first().finish > max_ticks
    }
  }
}

test "each kind of line finishes effects in order of time, and then of slot" (seed: u32) {
  var three = ShortLine<3>.new(3), eight = ShortLine<8>.new(8), long = LongLine.new(11)
  check_against_a_list(edit three, 3, seed)
  check_against_a_list(edit eight, 8, seed)
  check_against_a_list(edit long, 11, seed)
}

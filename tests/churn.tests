// Random sessions in which mixes keep joining, changing and leaving, and cores come and go. Each is
// audited, and compared with the plain models.
import mixcores { Graph }
import random
import ../src/samples
import ./support/beats { beat, on_the_beat }
import ./support/modeled_session { ModeledSession, most_cores }
import ./support/plain_plan
import ./support/timing { Behavior }

// Short periods make handovers coincide, and a tight one makes a mix heavy.
fn any_period(edit rng: random.Rng, graph: Graph) -> Int {
  var period = if rng.chance(0.3) {
    rng.between(graph.chain, graph.work)
  } else {
    graph.work * rng.between(2, 5)
  }

  while plain_plan.cycle % period != 0 { period += 1 }
  period
}

fn play_at_random(seed: u32, behavior: Behavior, sets_cores: Bool) {
  var rng = random.new(seed)
  var studio = ModeledSession.new(rng.between(1, 6), seed, behavior)
  for _ in 0..50 {
    while sets_cores and rng.chance(0.4) {
      // Gaps are left when nearly all the free cores go.
      held = studio.plan.cores.size - studio.plan.free_cores().size
      studio.set_cores(if rng.chance(0.3) { held } else { rng.between(0, most_cores) })
      studio.compare_plans()
      if rng.chance(0.3) { studio.advance(rng.below(16)) }
    }

    graph = samples.random_graph(edit rng, 4, 2)
    period = any_period(edit rng, graph)
    mixes = studio.count_mixes()
    if mixes == 0 or rng.chance(0.3) {
      studio.add(graph, period)
    } else if rng.chance(0.25) {
      studio.leave(rng.below(mixes))
    } else {
      studio.change(rng.below(mixes), graph, period)
    }

    studio.compare_plans()
    if rng.chance(0.5) { studio.advance(rng.below(1 << rng.between(1, 5))) }
    studio.compare_plans()
  }

  studio.advance(60)
  studio.compare_plans()
  studio.audit()
}

test "every rule holds while mixes join, change and leave" (seed: u32, behavior: Behavior) {
  play_at_random(seed, behavior, sets_cores: false)
}

test "every rule holds while cores come and go too" (seed: u32, behavior: Behavior) {
  play_at_random(seed, behavior, sets_cores: true)
}

test "every rule holds when many handovers come on one tick" (seed: u32, behavior: Behavior) {
  var rng = random.new(seed)
  var studio = ModeledSession.new(6, seed, behavior)
  for _ in 0..30 {
    for mix in 0..=studio.count_mixes() {
      (graph, period) = on_the_beat(edit rng)
      if mix == studio.count_mixes() {
        studio.add(graph, period)
      } else if rng.chance(0.15) {
        studio.leave(mix)
      } else if rng.chance(0.5) {
        studio.change(mix, graph, period)
      }
    }

    studio.advance(beat * rng.between(1, 2))
    studio.compare_plans()
  }

  studio.audit()
}

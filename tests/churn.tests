// Random sessions in which mixes keep joining, changing and leaving, and cores come and go. Each is
// audited, and compared with the plain models.
import mixcores { Graph }
import random
import ../src/samples
import ./support/audit { Stint }
import ./support/beats { beat, on_the_beat }
import ./support/cases { light }
import ./support/modeled_session { ModeledSession, most_cores }
import ./support/plain_plan
import ./support/timing { Behavior }

// Short periods make handovers coincide, and a tight one makes a mix heavy.
fn any_period(edit rng: random.Rng, graph: Graph) -> Int {
  var period = if rng.chance(0.3) {
    rng.between(graph.chain, graph.work)
  } else {
    graph.work * rng.between(2, 5)
  }

  while plain_plan.cycle % period != 0 { period += 1 }
  period
}

fn play_at_random(seed: u32, behavior: Behavior, sets_cores: Bool) {
  var rng = random.new(seed)
  var studio = ModeledSession.new(rng.between(1, 6), seed, behavior)
  for _ in 0..50 {
    while sets_cores and rng.chance(0.4) {
      // Gaps are left when nearly all the free cores go.
      held = studio.plan.cores.size - studio.plan.free_cores().size
      studio.set_cores(if rng.chance(0.3) { held } else { rng.between(0, most_cores) })
      studio.compare_plans()
      if rng.chance(0.3) { studio.advance(rng.below(16)) }
    }

    graph = samples.random_graph(edit rng, 4, 2)
    period = any_period(edit rng, graph)
    mixes = studio.count_mixes()
    if mixes == 0 or rng.chance(0.3) {
      studio.add(graph, period)
    } else if rng.chance(0.25) {
      studio.leave(rng.below(mixes))
    } else {
      studio.change(rng.below(mixes), graph, period)
    }

    studio.compare_plans()
    if rng.chance(0.5) { studio.advance(rng.below(1 << rng.between(1, 5))) }
    studio.compare_plans()
  }

  studio.advance(60)
  studio.compare_plans()
  studio.audit()
}

test "every rule holds while mixes join, change and leave" (seed: u32, behavior: Behavior) {
  play_at_random(seed, behavior, sets_cores: false)
}

test "every rule holds while cores come and go too" (seed: u32, behavior: Behavior) {
  play_at_random(seed, behavior, sets_cores: true)
}

// With one period, a lead of two allowances is just the bound, and the mixes are nearly always
// late.
test "spare time stays even on a core whose mixes keep changing" (seed: u32) {
  var rng = random.new(seed)
  var studio = ModeledSession.new(1, seed, :all_overrun)
  (count, graph) = (rng.between(2, 3), samples.series([1, 1]))
  period = 2 * count + 1
  for _ in 0..count { studio.add(graph, period) }
  for _ in 0..40 {
    studio.advance(rng.below(4 * period))
    studio.change(rng.below(count - 1), graph, period)
  }

  studio.audit()
}

test "every rule holds when many handovers come on one tick" (seed: u32, behavior: Behavior) {
  var rng = random.new(seed)
  var studio = ModeledSession.new(6, seed, behavior)
  for _ in 0..30 {
    for mix in 0..=studio.count_mixes() {
      (graph, period) = on_the_beat(edit rng)
      if mix == studio.count_mixes() {
        studio.add(graph, period)
      } else if rng.chance(0.15) {
        studio.leave(mix)
      } else if rng.chance(0.5) {
        studio.change(mix, graph, period)
      }
    }

    studio.advance(beat * rng.between(1, 2))
    studio.compare_plans()
  }

  studio.audit()
}

// Guests with longer periods leave, change in place or move, while the core is idle or busy.
test "every rule holds while graphs with longer periods come and go" (seed: u32) {
  var rng = random.new(seed)
  var studio = ModeledSession.new(2, seed, :spells_of_overruns)
  for _ in 0..2 { studio.add(light(1), 4) }
  for _ in 0..20 {
    studio.add(light(1), 4 * rng.between(1, 10))
    guest = rng.between(max(2, studio.count_mixes() - 3), studio.count_mixes() - 1)
    match rng.below(3) {
      0 => studio.leave(guest)
      1 => studio.change(guest, light(1), 4 * rng.between(1, 10))
      else => studio.change(guest, light(3), 4)
    }

    studio.advance(rng.below(40))
    for old_guest in 2..studio.count_mixes() - 2 { studio.leave(old_guest) }
  }

  studio.audit()
}

// Most mixes have a handover at 64, and most that come then or soon after run away, so that their
// pauses show just what allowances they had.
fn play_one_crowded_tick(seed: u32) {
  var rng = random.new(seed), studio = ModeledSession.new(most_cores, seed, :exact)
  for _ in 0..rng.between(2, 6) {
    period = 16 << rng.below(3)
    (stalls, is_heavy) = (rng.chance(0.3), rng.chance(0.4))
    if is_heavy {
      studio.add(samples.side_by_side([period, 1]), period)
    } else if stalls {
      studio.add(light(3), period, :stalls)
    } else {
      studio.add(light(1), period)
    }
  }

  studio.advance(63)
  for mix in 0..studio.count_mixes() {
    Stint { graph, period, .. } = copy studio.session.stints[mix]
    match rng.below(6) {
      0 | 1 => studio.leave(mix)
      2 | 3 => studio.change(mix, light(2), 16 << rng.below(4), :runs_away)
      4 => studio.change(mix, graph, period)
      else => {}
    }
  }

  studio.advance(1 + max(rng.between(-4, 16), 0))
  for _ in 0..rng.below(3) { studio.add(light(2), 16 << rng.below(4), :runs_away) }
  studio.advance(200)
  studio.audit()
}

test "each mix has the right allowance after the handovers on one tick" (seed: u32) {
  for offset in 0..30 { play_one_crowded_tick(seed *% 30 +% u32(offset)) }
}

// A neighbor with a period of 21 keeps the core busy during the tick before 64.
test "a newcomer's allowance counts a gone graph until a whole tick has been idle" {
  var studio = ModeledSession.new(most_cores, 0, :exact)
  for period in [64, each(16, 21)] { studio.add(light(1), period) }
  studio.leave(0)
  studio.advance(64)
  studio.advance(each(0, 1))
  for period in [each(16, 128), 16] { studio.add(light(2), period, :runs_away) }
  studio.advance(200)
  studio.audit()
}

test "a mix has the right allowance if it comes just after a graph with a longer period" {
  var studio = ModeledSession.new(most_cores, 0, :exact)
  heavy = samples.side_by_side([16, 1])
  for graph in [if each(false, true) { heavy } else { light(1) }, light(1), heavy] {
    studio.add(graph, 16)
  }

  studio.add(light(1), each(16, 21))
  studio.advance(63)
  studio.change(0, light(2), 128, :runs_away)
  if each(false, true) { studio.change(1, light(1), 16) }
  studio.change(2, light(2), 16, :runs_away)
  studio.advance(400)
  studio.audit()
}

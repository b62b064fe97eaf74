import random
import ./refusal { Shortfall }
import ./samples { series, side_by_side }

// Returns where the mix was placed, or the reason that it wasn't.
fn Plan.try_admit(edit self, graph: Graph, period: Period) -> Text {
  mix = @admit(graph, period) catch refusal { return "{refusal}" }
  match @placements[mix] {
    :dedicated(cores) => "owns {cores}"
    :shared(core) => "shares {core}"
    :nowhere => "nowhere"
  }
}

test "heavy mixes get their own cores, and light ones fill the first core with room" {
  var plan = Plan.new(8)
  expect plan.try_admit(series([60]), 100) == "shares 0"
  expect plan.try_admit(side_by_side([50, 50, 50]), 100) == "owns [1, 2]"
  expect plan.try_admit(series([50, 50]), 100) == "shares 3"
  expect plan.try_admit(series([80]), 200) == "shares 0"
  expect plan.try_admit(side_by_side([50, 51]), 100) == "owns [4, 5]"
  expect plan.free_cores() == 2
}

test "a long chain is blamed, however many cores there are" {
  var plan = Plan.new(each(0, 1000))
  expect plan.try_admit(series([60, 41]), 100)
    == "the chain is too long: effect 0 > effect 1 takes 101 ticks, but a buffer is due every 100, "
      + "so more cores won't help"
}

test "a refusal for capacity says what's needed and what's free" {
  var plan = Plan.new(2)
  _ = plan.admit(series([70]), 100)
  expect plan.try_admit(side_by_side([90, 90]), 100)
    == "not enough capacity: the mix needs 2 dedicated cores, with 1 free"

  _ = plan.admit(series([60]), 100)
  expect plan.try_admit(series([21]), 50)
    == "not enough capacity: the mix needs 21 ticks per buffer on one core, "
      + "and the most that any can spare is 20"
  expect plan.try_admit(series([20]), 50) == "shares 1"
}

test "even the lightest mix can't borrow a dedicated core" {
  var plan = Plan.new(2)
  _ = plan.admit(side_by_side([51, 51]), 100)
  expect plan.admit(series([1]), 1000) fails :capacity(:ticks(Shortfall { needed: 1, free: 0 }))
}

test "an empty graph is refused" {
  var plan = Plan.new(1)
  expect plan.try_admit(Graph.new(), 100) == "the mix has no effects"
}

test "a shared core is never overfilled, and a light mix is refused only if none has room" (
  seed: u32,
) {
  cycle = 720_720  // A multiple of every period up to 16.
  var rng = random.new(seed), plan = Plan.new(5), busy = [0; 5]
  for _ in 0..30 {
    graph = samples.random_graph(edit rng, 4, 3)
    period = rng.between(graph.chain, 16)
    demand = graph.work * (cycle / period)
    mix = plan.admit(graph, period) catch _ {
      expect busy.all(ticks => ticks + demand > cycle)
      continue
    }

    match plan.placements[mix] {
      :shared(core) => busy[core] += demand
      :dedicated(cores) => for core in cores { busy[core] += cycle }
      :nowhere => {}
    }

    expect busy.all(ticks => ticks <= cycle)
  }
}

test "a change holds both places until its handover, which frees the old one" {
  var plan = Plan.new(3)
  _ = plan.admit(series([50]), 100)
  mix = plan.admit(series([50]), 100)
  expect plan.change(mix, side_by_side([60, 60]), 100) == :dedicated([1, 2])
  expect plan.status(mix) == :changing and plan.placements[mix] == :shared(0)
  expect plan.admit(series([1]), 100) fails :capacity(_)

  plan.record_move(mix)
  expect plan.status(mix) == :playing and plan.placements[mix] == :dedicated([1, 2])
  plan.settle(mix)
  expect plan.try_admit(series([50]), 100) == "shares 0"
}

test "a refused change leaves the waiting one, whose cores it counts as free" {
  var plan = Plan.new(3)
  mix = plan.admit(series([50]), 100)
  _ = plan.change(mix, side_by_side([60, 60]), 100)
  expect plan.change(mix, side_by_side([60, 60, 60, 60]), 100) fails :capacity(:cores(Shortfall {
    needed: 4,
    free: 3,
  }))

  expect plan.free_cores() == 1

  plan.leave(mix)
  expect plan.status(mix) == :leaving and plan.free_cores() == 2
  plan.record_move(mix)
  expect plan.status(mix) == :gone and plan.free_cores() == 3
  plan.settle(mix)
  expect plan.shares.is_empty() and plan.moves.is_empty()
}

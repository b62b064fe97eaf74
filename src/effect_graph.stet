// A mix's graph of effects, which is measured as it's built.

import ./ticks { Cost, Ticks, max_ticks }

// An effect's position in its graph. The first one that's added is 0.
pub type EffectId = Int

pub data Effect {
  name: Text,
  cost: Cost,
  inputs: List<EffectId>,
  chain: Ticks,  // The cost of the longest chain that ends with this effect.
}

pub type GraphError = unknown_input(EffectId) | too_much_work

pub GraphError is Shown {
  fn text(self) -> Text {
    match self {
      :unknown_input(id) => "input {id} isn't an effect of this graph"
      :too_much_work => "the graph's costs add up to more than {max_ticks.with_commas()} ticks"
    }
  }
}

// An effect's inputs are added before it, so a graph can't have a cycle, and `effects` is always
// in an order that one core could run.
pub type Graph {
  pub readonly effects: List<Effect>,
  pub readonly work: Ticks,   // The time that one core would need.
  pub readonly chain: Ticks,  // The time that unlimited cores would need.
}
  claim @work == @effects.sum(effect => effect.cost)
  claim @chain <= @work
  claim every id, effect in @effects { is_measured(effect, @effects[..id]) }
  claim every effect in @effects { effect.chain <= @chain }
  claim if @effects.size == 0 {
    @chain == 0
  } else {
    any effect in @effects { effect.chain == @chain }
  }

// Whether an effect's inputs are among the earlier ones, and its chain extends the longest of
// theirs.
spec fn is_measured(effect: Effect, earlier: [Effect]) -> Bool {
  wait = effect.chain - effect.cost
  (every input in effect.inputs { 0 <= input < earlier.size and earlier[input].chain <= wait })
    and (wait == 0 or any input in effect.inputs { earlier[input].chain == wait })
}

pub fn Graph.new() -> Graph { Graph { effects: [], work: 0, chain: 0 } }

// Adds an effect that waits for all of `inputs`, and takes at most `cost` ticks on each buffer.
pub fn Graph.add(edit self, name: Str, cost: Cost, inputs: [EffectId] = []) -> ignorable EffectId
    fails GraphError {
  claim succeeds
    == (old @work + cost <= max_ticks and every input in inputs { 0 <= input < old @effects.size })
  claim if fails { identical(self, old self) }
  claim if succeeds {
    result == old @effects.size
      and @effects.size == result + 1
      and @effects[..result] == old @effects
      and @effects[result].cost == cost
      and @effects[result].inputs == inputs
  }

  for input in inputs {
    if not 0 <= input < @effects.size { fail :unknown_input(input) }
  }

  work = Ticks.of(@work + cost) else fail :too_much_work
  chain = if @slowest(inputs) is some(input) { @effects[input].chain + cost } else { cost }
  @effects.push(Effect { name, cost, inputs, chain })
  @work = work
  @chain = max(@chain, chain)
  @effects.size - 1
}

// Returns the effects of a longest chain, from first to last.
pub fn Graph.longest_chain(self) -> List<EffectId> {
  claim every id in result { 0 <= id < @effects.size }
  claim every at in 1..result.size { @effects[result[at]].inputs.has(result[at - 1]) }
  claim result.sum(id => @cost_of(id)) == @chain
  claim terminates

  var path = List<EffectId>()
  var next: EffectId? = @effects.find_max_by(effect => effect.chain)
  while next is some(id) {
    invariant every step in path { 0 <= step < @effects.size }
    invariant every at in 1..path.size { @effects[path[at - 1]].inputs.has(path[at]) }
    invariant if next is some(input) {
      0 <= input < @effects.size
        and (path.size == 0 or @effects[path[path.size - 1]].inputs.has(input))
        and path.sum(step => @cost_of(step)) + @effects[input].chain == @chain
    } else {
      path.sum(step => @cost_of(step)) == @chain
    }

    decreases (next else -1) + 1

    path.push(id)
    next = @slowest(@effects[id].inputs)
  }

  path.reverse()
  path
}

// Whether all of an effect's inputs are done. `done` has a flag for each effect.
pub spec fn Graph.has_inputs(self, id: Int, done: [Bool]) -> Bool {
  0 <= id < @effects.size and every input in @effects[id].inputs { is_done(done, input) }
}

// Counts an effect's inputs that aren't done.
pub spec fn Graph.count_waiting(self, id: Int, done: [Bool]) -> Int {
  opaque

  claim 0 <= result <= @count_inputs(id)
  claim @has_inputs(id, done) == (0 <= id < @effects.size and result == 0)
  claim if not done.has(true) { result == @count_inputs(id) }

  if 0 <= id < @effects.size {
    @effects[id].inputs.count(input => not is_done(done, input))
  } else {
    0
  }
}

pub proof fn Graph.finishing_counts_down(self, effect: Int, done: [Bool], id: Int) {
  require 0 <= effect < done.size, not done[effect]
  claim @count_waiting(id, done.with_item_at(effect, true))
    == @count_waiting(id, done) - @count_edges(effect, id)
}

pub spec fn Graph.none_done(self) -> [Bool] {
  claim result.size == @effects.size, not result.has(true)

  @effects.map(_ => false)
}

pub inline spec fn is_done(done: [Bool], id: Int) -> Bool { 0 <= id < done.size and done[id] }

// Whether a buffer could get to this point, where no effect is done without its inputs.
pub spec fn Graph.allows(self, done: [Bool]) -> Bool {
  done.size == @effects.size and every id in 0..done.size { not done[id] or @has_inputs(id, done) }
}

// Counts the effects that are running or could start, once these are done.
pub spec fn Graph.count_active(self, done: [Bool]) -> Int {
  range_list(0, @effects.size).count(id => @has_inputs(id, done) and not is_done(done, id))
}

pub spec fn Graph.count_inputs(self, id: Int) -> Int {
  if 0 <= id < @effects.size { @effects[id].inputs.size } else { 0 }
}

// Counts the times that `output` names `input`.
pub spec fn Graph.count_edges(self, input: Int, output: Int) -> Int {
  claim result >= 0
  claim if result > 0 { 0 <= input < output < @effects.size }

  if 0 <= output < @effects.size { @effects[output].inputs.count_of(input) } else { 0 }
}

pub spec fn Graph.cost_of(self, id: Int) -> Int {
  if 0 <= id < @effects.size { @effects[id].cost } else { 0 }
}

fn Graph.slowest(self, ids: [EffectId]) -> EffectId? {
  proved require every id in ids { 0 <= id < @effects.size }

  ids.max_by(id => @effects[id].chain)
}

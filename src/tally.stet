// Packs the predecessor counters of a graph's largest joins, such as buses, into one word.
//
// Each of those joins has a field, which is a counter and then a flag. Each of its inputs adds the
// field's unit to the word, and the last one carries into its flag.

part proofs/tally

import ./bit_fields { ends_by, field, top_value }
import ./effect_graph { Effect, EffectId, Graph }
import ./fanout { are_outputs }
import ./task { Task, count_in, is_queue, push_if }

// The lowest bit is raised by an effect that has outputs outside the tally, and has to visit them.
pub const visit_flag = u64(1)

// A word's layout. An effect's field runs from its offset to the next one's, so most are empty.
pub type Tally {
  pub readonly flags: u64,  // Each join's flag, in order of id, and `visit_flag`.
  pub readonly start: u64,  // The word as a buffer begins.
  joins: List<Task>,        // Each flag's join, at its `place_of`.
  pub readonly graph: ProofOnly<Graph>,
  offsets: ProofOnly<List<Int>>,
}
  claim @offsets.size == @graph.effects.size + 1, are_offsets(@offsets, @graph)
  claim are_flags(@flags, @offsets)
  claim is_start(@start, @offsets, @graph)
  claim are_joins(@joins, @flags, @offsets, @graph)

// Whether the tally has this effect's counter.
pub spec fn Tally.counts(self, id: Int) -> Bool {
  claim if result { @graph.count_inputs(id) > 1 }

  full(@offsets, id) > 0
}

// Whether each field of the word is as far from its flag as its join is from being ready. Once a
// join has been released, its field is 0.
pub spec fn Tally.shows(self, word: u64, done: [Bool]) -> Bool {
  opaque

  word & visit_flag == 0 and is_inside(word, @offsets) and every id in 0..@graph.effects.size {
    waiting = @graph.count_waiting(id, done)
    value(word, @offsets, id)
      == if @counts(id) and waiting > 0 { full(@offsets, id) - waiting } else { 0 }
  }
}

// Whether each field of the step has a unit for each time that its join names this effect.
pub spec fn Tally.is_step(self, step: u64, effect: Int) -> Bool {
  opaque

  is_inside(step, @offsets) and every id in 0..@graph.effects.size {
    value(step, @offsets, id) == if @counts(id) { @graph.count_edges(effect, id) } else { 0 }
  }
}

pub spec fn Tally.has_flag(self, raised: u64, id: Int) -> Bool {
  claim if result { raised > visit_flag }

  has_bit(raised, flag_bit(@offsets, id))
}

// Adding an effect's step raises the flags of exactly the joins that waited only for it.
pub proof fn Tally.step_is_added(self, word: u64, step: u64, effect: Int, done: [Bool]) {
  require @shows(word, done), @is_step(step, effect), 0 <= effect < done.size, not done[effect]

  after = done.with_item_at(effect, true)
  raised = (word +% step) & @flags
  claim word + step <= u64.max_value()
  claim every id in 0..@graph.effects.size {
    @has_flag(raised, id)
      == (@counts(id) and @graph.has_inputs(id, after) and not @graph.has_inputs(id, done))
  }

  claim raised & visit_flag == step & visit_flag
  claim @shows((word +% step) ^ raised, after)

  unfold @shows(word, done)
  prove every id in 0..@graph.effects.size {
    @graph.count_waiting(id, after)
      == @graph.count_waiting(id, done) - @graph.count_edges(effect, id)
  } by {
    @graph.finishing_counts_down(effect, done, id)
  }

  values_add(word, step, @offsets)
  flags_are_taken(word +% step, @flags, @offsets)
}

pub spec fn Tally.has_units(self, units: [u64]) -> Bool {
  claim if result {
    units.size == @graph.effects.size and every id, unit in units { (unit != 0) == @counts(id) }
  }

  are_units(units, @offsets)
}

// The bits that a join's field takes.
fn bits_for(join: Effect) -> Int {
  require join.inputs.size > 1
  claim 2 <= result < 64, join.inputs.size <= u64(1) <<% (result - 1)

  u64(join.inputs.size - 1).bit_width() + 1
}

// Numbers the lowest of some flags. They're at least two bits apart.
inline fn place_of(flags: u64) -> Int { flags.trailing_zeros() / 2 }

// Returns how many joins of each width fit in the word. The widest are given room first.
fn share_out_bits(graph: Graph) -> [Size; 64] {
  claim bits_taken(result, 0) <= 63

  var places: [Size; 64] = [0; 64], room = 63
  for effect in graph.effects {
    if effect.inputs.size > 1 { places[bits_for(effect)] += 1 }
  }

  for bits in reverse 1..places.size {
    invariant room >= 0, room + bits_taken(places, bits) == 63

    if places[bits] == 0 { continue }
    places[bits] = min(places[bits], room / bits)
    room -= places[bits] * bits
  }

  places
}

// Also returns each effect's unit, which is 0 if the tally doesn't count it.
pub fn Tally.new(graph: Graph) -> (Tally, List<u64>) {
  claim result.0.graph == graph, result.0.has_units(result.1)

  var places = share_out_bits(graph), units = List.filled(graph.effects.size, u64(0))
  var flags = visit_flag, start = u64(0), joins = List<Task>(), low = 1
  spec var offsets: List<Int> = [1]
  for id, effect in graph.effects {
    invariant offsets.size == id + 1, offsets[id] == low, low + bits_taken(places, 0) <= 64
    invariant are_joins(joins, flags, offsets, graph), joins.size <= (low + 1) / 2

    if effect.inputs.size > 1 and places[bits_for(effect)] > 0 {
      bits = bits_for(effect)
      proof one_place_is_taken(places, bits)
      places[bits] -= 1
      top = u64(1) <<% (bits - 1)
      proof join_is_appended(graph, offsets, flags, start, low + bits)
      units[id] = u64(1) <<% low
      flags |= top <<% low
      start |= (top - u64(effect.inputs.size)) <<% low
      low += bits
      joins.grow_to((low - 1) / 2 + 1, Task.of(graph, id))
    }

    spec offsets = offsets + [low]
  }

  (Tally { flags, start, joins, graph: proof_only(graph), offsets: proof_only(offsets) }, units)
}

pub fn Tally.is_like(self, other: Tally) -> Bool {
  @flags == other.flags and @start == other.start and @joins == other.joins
}

// Returns what finishing an effect with these outputs adds to the word.
internal fn Tally.step_for(
  self,
  effect: ProofOnly<EffectId>,
  outputs: [EffectId],
  units: [u64],
) -> u64 {
  proved require @has_units(units), are_outputs(outputs, @graph, effect)
  claim @is_step(result, effect)
  claim (result & visit_flag == 0) == every output in outputs { @counts(output) }

  prove every output in outputs { @graph.count_edges(effect, output) > 0 }
  var step = if outputs.all(output => units[output] != 0) { 0 } else { visit_flag }
  spec first = step
  proof no_field_has_the_lowest_bit(step, @offsets)
  for at, output in outputs {
    invariant is_inside(step, @offsets), step & 1 == first
    invariant every id in 0..@graph.effects.size {
      value(step, @offsets, id) == if @counts(id) { outputs[..at].count_of(id) } else { 0 }
    }

    prove outputs[..at].count_of(output) < @graph.count_edges(effect, output)
    proof unit_is_in_one_field(units, @offsets, output)
    proof values_add(step, units[output], @offsets)
    step += units[output]
  }

  step
}

// Queues the joins whose flags were raised, and returns where the queue now ends.
internal inline fn Tally.release_joins(self, raised: u64, edit queue: [Task], end: Int) -> Int {
  proved require is_queue(queue, end, @graph), raised & @flags == raised
  proved require every id in 0..@graph.effects.size {
    if @has_flag(raised, id) { count_in(queue[..end], id) == 0 }
  }

  claim result >= end, is_queue(queue, result, @graph), queue[..end] == (old queue)[..end]
  claim every id in 0..@graph.effects.size {
    count_in(queue[..result], id) == count_in((old queue)[..end], id) + Int(@has_flag(raised, id))
  }

  var left = raised & ~visit_flag, released = end
  while left != 0 {
    invariant released >= end, is_queue(queue, released, @graph), queue[..end] == (old queue)[..end]
    invariant every id in 0..@graph.effects.size {
      count_in(queue[..released], id) + Int(@has_flag(left, id))
        == count_in((old queue)[..end], id) + Int(@has_flag(raised, id))
    }

    proof lowest_flag_is_taken(self, left, raised)
    released = push_if(true, @joins[place_of(left)], edit queue, released, @graph)
    left &= left - 1
  }

  released
}

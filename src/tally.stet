// Packs the predecessor counters of a graph's largest joins, such as buses, into one word.
//
// Each of those joins has a field, which is a counter and then a flag. Each of its inputs adds the
// field's unit to the word, and the last one carries into its flag.

part proofs/tally

import ./bit_fields { ends_by, field, top_value }
import ./effect_graph { Effect, EffectId, Graph }
import ./task { Task, count_in }

// The lowest bit is raised by an effect that has outputs outside the tally, and has to visit them.
pub const visit_flag = u64(1)

// A word's layout. An effect's field runs from its offset to the next one's, so most are empty.
pub type Tally {
  pub readonly flags: u64,  // Each join's flag, in order of id, and `visit_flag`.
  pub readonly start: u64,  // The word as a buffer begins.
  joins: List<Task>,        // Each flag's join, at its `place_of`.
  pub readonly graph: ProofOnly<Graph>,
  offsets: ProofOnly<List<Int>>,
}
  claim @offsets.size == @graph.effects.size + 1, are_offsets(@offsets, @graph)
  claim are_flags(@flags, @offsets)
  claim is_start(@start, @offsets, @graph)
  claim are_joins(@joins, @flags, @offsets, @graph)

// Whether the tally has this effect's counter.
pub spec fn Tally.counts(self, id: Int) -> Bool { full(@offsets, id) > 0 }

pub spec fn Tally.has_units(self, units: [u64]) -> Bool { are_units(units, @offsets) }

// The bits that a join's field takes.
fn bits_for(join: Effect) -> Int {
  require join.inputs.size > 1
  claim 2 <= result < 64, join.inputs.size <= u64(1) <<% (result - 1)

  u64(join.inputs.size - 1).bit_width() + 1
}

// Numbers the lowest of some flags. They're at least two bits apart.
inline fn place_of(flags: u64) -> Int { flags.trailing_zeros() / 2 }

// Returns how many joins of each width fit in the word. The widest are given room first.
fn share_out_bits(graph: Graph) -> [Size; 64] {
  claim bits_taken(result, 0) <= 63

  var places: [Size; 64] = [0; 64], room = 63
  for id, effect in graph.effects {
    invariant every count in places { count <= id }

    if effect.inputs.size > 1 { places[bits_for(effect)] += 1 }
  }

  for bits in reverse 1..places.size {
    invariant room >= 0, room + bits_taken(places, bits) == 63

    if places[bits] == 0 { continue }
    places[bits] = min(places[bits], room / bits)
    room -= places[bits] * bits
  }

  places
}

// Also returns each effect's unit, which is 0 if the tally doesn't count it.
pub fn Tally.new(graph: Graph) -> (Tally, List<u64>) {
  claim result.0.graph == graph, result.0.has_units(result.1)

  var places = share_out_bits(graph), units = List.filled(graph.effects.size, u64(0))
  var flags = visit_flag, start = u64(0), joins = List<Task>(), low = 1
  spec var offsets: List<Int> = [1]
  for id, effect in graph.effects {
    invariant offsets.size == id + 1, offsets[id] == low, low + bits_taken(places, 0) <= 64
    invariant are_offsets(offsets, graph)
    invariant are_flags(flags, offsets), is_start(start, offsets, graph)
    invariant are_joins(joins, flags, offsets, graph), joins.size <= (low + 1) / 2
    invariant are_units(units[..id], offsets), every unit in units[id..] { unit == 0 }

    if effect.inputs.size > 1 and places[bits_for(effect)] > 0 {
      bits = bits_for(effect)
      proof one_place_is_taken(places, bits)
      places[bits] -= 1
      top = u64(1) <<% (bits - 1)
      proof join_is_appended(graph, offsets, flags, start, low + bits)
      units[id] = u64(1) <<% low
      flags |= top <<% low
      start |= (top - u64(effect.inputs.size)) <<% low
      low += bits
      joins.grow_to((low - 1) / 2 + 1, Task.of(graph, id))
    }

    spec offsets = offsets + [low]
  }

  (Tally { flags, start, joins, graph: proof_only(graph), offsets: proof_only(offsets) }, units)
}

// Returns what finishing an effect with these outputs adds to the word.
pub fn Tally.step_for(self, outputs: [EffectId], units: [u64]) -> u64 {
  var step = if outputs.all(output => units[output] != 0) { 0 } else { visit_flag }
  for output in outputs { step += units[output] }
  step
}

// Queues the joins whose flags were raised, and returns where the queue now ends.
pub inline fn Tally.release_joins(self, raised: u64, edit queue: [Task], queue_end: Int) -> Int {
  var left = raised & ~visit_flag, released = queue_end
  while left != 0 {
    queue[released] = @joins[place_of(left)]
    released += 1
    left &= left - 1
  }

  released
}

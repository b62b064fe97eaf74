// Why a tally's fields never overlap or carry into each other.

part of tally

// What a word has in an effect's field.
spec fn value(word: u64, offsets: [Int], id: Int) -> u64 {
  if 0 <= id < offsets.size - 1 { field(word, offsets[id], offsets[id + 1]) } else { 0 }
}

// The value that raises an effect's flag, or 0 if it has no field.
spec fn full(offsets: [Int], id: Int) -> u64 {
  if 0 <= id < offsets.size - 1 { top_value(offsets[id], offsets[id + 1]) } else { 0 }
}

spec fn is_inside(word: u64, offsets: [Int]) -> Bool {
  offsets.size > 0 and ends_by(word, offsets[offsets.size - 1])
}

spec fn are_rising(offsets: [Int]) -> Bool {
  offsets.size > 0
    and offsets[0] == 1
    and (every offset in offsets { 1 <= offset <= 64 })
    and every later in 0..offsets.size {
      every id in 0..later { offsets[id] <= offsets[later] }
    }
}

// Only joins have fields, and each has room to count all of its inputs.
spec fn are_offsets(offsets: [Int], graph: Graph) -> Bool {
  are_rising(offsets) and every id in 0..offsets.size - 1 {
    full(offsets, id) == 0 or 1 < graph.count_inputs(id) <= full(offsets, id)
  }
}

spec fn are_flags(flags: u64, offsets: [Int]) -> Bool {
  flags & 1 == 1
    and is_inside(flags, offsets)
    and every id in 0..offsets.size - 1 { value(flags, offsets, id) == full(offsets, id) }
}

spec fn is_start(start: u64, offsets: [Int], graph: Graph) -> Bool {
  start & 1 == 0 and is_inside(start, offsets) and every id in 0..offsets.size - 1 {
    full(offsets, id) == 0
      or value(start, offsets, id) + graph.count_inputs(id) == full(offsets, id)
  }
}

spec fn are_joins(joins: [Task], flags: u64, offsets: [Int], graph: Graph) -> Bool {
  every bit in 1..64 {
    if has_bit(flags, bit) {
      bit / 2 < joins.size
        and joins[bit / 2].is_of(graph)
        and flag_bit(offsets, joins[bit / 2].effect) == bit
    }
  }
}

// This is outside the word if the effect has no field.
spec fn flag_bit(offsets: [Int], id: Int) -> Int {
  if 0 <= id < offsets.size - 1 and full(offsets, id) > 0 { offsets[id + 1] - 1 } else { 64 }
}

spec fn are_units(units: [u64], offsets: [Int]) -> Bool {
  units.size == offsets.size - 1 and every id, unit in units {
    unit == if 0 <= offsets[id] < offsets[id + 1] <= 64 { u64(1) <<% offsets[id] } else { 0 }
  }
}

// The bits that are given to the joins of this width or more.
spec fn bits_taken(places: [Int], narrowest: Int) -> Int {
  decreases places.size - narrowest

  if not 0 <= narrowest < places.size { return 0 }
  places[narrowest] * narrowest + bits_taken(places, narrowest + 1)
}

proof fn places_change(places: [Int], bits: Int, count: Int, narrowest: Int) {
  require 0 <= bits < places.size, narrowest >= 0
  decreases places.size - narrowest

  about bits_taken(places.with_item_at(bits, count), narrowest)
  claim bits_taken(places.with_item_at(bits, count), narrowest)
    == bits_taken(places, narrowest)
      + if bits >= narrowest { (count - places[bits]) * bits } else { 0 }

  if narrowest < places.size { places_change(places, bits, count, narrowest + 1) }
}

proof fn one_place_is_taken(places: [Int], bits: Int) {
  require 0 <= bits < places.size, places[bits] > 0, every count in places { count >= 0 }

  left = bits_taken(places.with_item_at(bits, places[bits] - 1), 0)
  claim left >= 0, left + bits == bits_taken(places, 0)
}

proof fn value_is_appended(word: u64, number: u64, offsets: [Int], high: Int) {
  require are_rising(offsets), is_inside(word, offsets)

  last = offsets.size - 1

  require offsets[last] < high <= 64, number <= top_value(offsets[last], high)

  longer = word | (number <<% offsets[last])
  claim longer & 1 == word & 1, is_inside(longer, offsets + [high])
  claim value(longer, offsets + [high], last) == number
  claim every id in 0..last {
    value(longer, offsets + [high], id) == value(word, offsets, id)
  } by {
    bit_fields.earlier_field_stays(word, number, offsets[last], offsets[id], offsets[id + 1])
  }

  bit_fields.field_is_appended(word, number, offsets[last], high)
}

proof fn join_is_appended(graph: Graph, offsets: [Int], flags: u64, start: u64, high: Int) {
  require are_offsets(offsets, graph), are_flags(flags, offsets), is_start(start, offsets, graph)

  low = offsets[offsets.size - 1]
  inputs = graph.count_inputs(offsets.size - 1)

  require low < high <= 64

  top = u64(1) <<% (high - low - 1)

  require 1 < inputs <= top

  claim are_offsets(offsets + [high], graph)
  claim are_flags(flags | (top <<% low), offsets + [high])
  claim is_start(start | (u64(top - u64(inputs)) <<% low), offsets + [high], graph)
  claim every bit in 0..64 {
    has_bit(flags | (top <<% low), bit) == (has_bit(flags, bit) or bit == high - 1)
  }

  value_is_appended(flags, top, offsets, high)
  value_is_appended(start, u64(top - u64(inputs)), offsets, high)
}

proof fn no_field_has_the_lowest_bit(word: u64, offsets: [Int]) {
  require word <= 1, are_rising(offsets)
  claim is_inside(word, offsets)

  claim every id in 0..offsets.size - 1 { value(word, offsets, id) == 0 }
}

proof fn unit_is_in_one_field(units: [u64], offsets: [Int], join: Int) {
  require are_rising(offsets), are_units(units, offsets), 0 <= join < units.size
  claim is_inside(units[join], offsets), units[join] & 1 == 0
  claim every id in 0..units.size {
    value(units[join], offsets, id) == Int(id == join and full(offsets, id) > 0)
  }

  if full(offsets, join) == 0 {
    no_field_has_the_lowest_bit(0, offsets)
  } else {
    bit_fields.one_bit_is_inside(offsets[join], offsets[units.size])
    prove every id in 0..units.size { value(units[join], offsets, id) == Int(id == join) } by {
      bit_fields.one_bit_is_in_one_field(offsets[join], offsets[id], offsets[id + 1])
    }
  }
}

spec fn can_add(a: u64, b: u64, offsets: [Int]) -> Bool {
  are_rising(offsets) and (a & 1 == 0 or b & 1 == 0) and every id in 0..offsets.size - 1 {
    value(a, offsets, id) + value(b, offsets, id) <= full(offsets, id)
  }
}

proof fn nothing_carries_into(id: Int, a: u64, b: u64, offsets: [Int]) {
  require can_add(a, b, offsets), 0 <= id < offsets.size
  claim bit_fields.has_no_carry(a, b, offsets[id])

  if id == 0 {} else {
    nothing_carries_into(id - 1, a, b, offsets)
    if offsets[id - 1] < offsets[id] { bit_fields.fields_add(a, b, offsets[id - 1], offsets[id]) }
  }
}

// One addition steps every field.
proof fn values_add(a: u64, b: u64, offsets: [Int]) {
  require can_add(a, b, offsets), is_inside(a, offsets), is_inside(b, offsets)
  claim a + b <= u64.max_value(), is_inside(a +% b, offsets), (a +% b) & 1 == (a & 1) + (b & 1)
  claim every id in 0..offsets.size - 1 {
    value(a +% b, offsets, id) == value(a, offsets, id) + value(b, offsets, id)
  } by {
    nothing_carries_into(id, a, b, offsets)
    if offsets[id] < offsets[id + 1] { bit_fields.fields_add(a, b, offsets[id], offsets[id + 1]) }
  }

  bit_fields.words_add(a, b, offsets[offsets.size - 1])
}

proof fn flags_are_taken(word: u64, flags: u64, offsets: [Int]) {
  require are_flags(flags, offsets), is_inside(word, offsets)
  require every id in 0..offsets.size - 1 { value(word, offsets, id) <= full(offsets, id) }

  raised = word & flags
  claim raised & 1 == word & 1, (word ^ raised) & 1 == 0, is_inside(word ^ raised, offsets)
  claim every id in 0..offsets.size - 1 {
    is_full = full(offsets, id) > 0 and value(word, offsets, id) == full(offsets, id)
    has_bit(raised, flag_bit(offsets, id)) == is_full
      and value(word ^ raised, offsets, id) == if is_full { 0 } else { value(word, offsets, id) }
  } by {
    if full(offsets, id) > 0 {
      bit_fields.flag_is_taken(word, flags, offsets[id], offsets[id + 1])
    }
  }
}

proof fn lowest_flag_is_taken(tally: Tally, left: u64, raised: u64) {
  require left != 0, left & 1 == 0, left & raised == left, raised & tally.flags == raised

  bit = left.trailing_zeros()
  rest = left & (left -% 1)
  claim rest & 1 == 0, rest & raised == rest
  claim bit / 2 < tally.joins.size
  join = tally.joins[bit / 2]
  claim join.is_of(tally.graph), tally.has_flag(raised, join.effect)
  claim every id in 0..tally.graph.effects.size {
    Int(tally.has_flag(left, id)) == Int(tally.has_flag(rest, id)) + Int(id == join.effect)
  }

  bit_fields.lowest_bit_is_cleared(left)
  prove bit >= 1, has_bit(raised, bit), has_bit(tally.flags, bit) by bits
  prove flag_bit(tally.offsets, join.effect) == bit
  prove every id in 0..tally.graph.effects.size {
    id == join.effect or flag_bit(tally.offsets, id) != bit
  }
}

pub proof fn Tally.start_shows_nothing_done(self, done: [Bool]) {
  require not done.has(true)
  claim @shows(@start, done)
}

pub proof fn Tally.zero_steps_no_join(self, effect: Int) {
  require every id in 0..@graph.effects.size {
    @graph.count_edges(effect, id) == 0 or not @counts(id)
  }

  claim @is_step(0, effect)
}

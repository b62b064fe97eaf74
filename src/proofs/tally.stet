// Why a tally's fields never overlap or carry into each other.

part of tally

// What a word has in an effect's field.
spec fn value(word: u64, offsets: [Int], id: Int) -> u64 {
  if 0 <= id < offsets.size - 1 { field(word, offsets[id], offsets[id + 1]) } else { 0 }
}

// The value that raises an effect's flag, or 0 if it has no field.
spec fn full(offsets: [Int], id: Int) -> u64 {
  if 0 <= id < offsets.size - 1 { top_value(offsets[id], offsets[id + 1]) } else { 0 }
}

spec fn is_inside(word: u64, offsets: [Int]) -> Bool {
  offsets.size > 0 and ends_by(word, offsets[offsets.size - 1])
}

spec fn are_rising(offsets: [Int]) -> Bool {
  offsets.size > 0
    and offsets[0] == 1
    and (every offset in offsets { 1 <= offset <= 64 })
    and every later in 0..offsets.size {
      every id in 0..later { offsets[id] <= offsets[later] }
    }
}

// Only joins have fields, and each has room to count all of its inputs.
spec fn are_offsets(offsets: [Int], graph: Graph) -> Bool {
  are_rising(offsets) and every id in 0..offsets.size - 1 {
    full(offsets, id) == 0 or 1 < graph.count_inputs(id) <= full(offsets, id)
  }
}

spec fn are_flags(flags: u64, offsets: [Int]) -> Bool {
  flags & 1 == 1
    and is_inside(flags, offsets)
    and every id in 0..offsets.size - 1 { value(flags, offsets, id) == full(offsets, id) }
}

spec fn is_start(start: u64, offsets: [Int], graph: Graph) -> Bool {
  start & 1 == 0 and is_inside(start, offsets) and every id in 0..offsets.size - 1 {
    full(offsets, id) == 0
      or value(start, offsets, id) + graph.count_inputs(id) == full(offsets, id)
  }
}

spec fn are_joins(joins: [Task], flags: u64, offsets: [Int], graph: Graph) -> Bool {
  every bit in 1..64 {
    if has_bit(flags, bit) {
      bit / 2 < joins.size
        and joins[bit / 2].is_of(graph)
        and flag_bit(offsets, joins[bit / 2].effect) == bit
    }
  }
}

// This is outside the word if the effect has no field.
spec fn flag_bit(offsets: [Int], id: Int) -> Int {
  if 0 <= id < offsets.size - 1 and full(offsets, id) > 0 { offsets[id + 1] - 1 } else { 64 }
}

spec fn are_units(units: [u64], offsets: [Int]) -> Bool {
  units.size == offsets.size - 1 and every id, unit in units {
    unit == if 0 <= offsets[id] < offsets[id + 1] <= 64 { u64(1) <<% offsets[id] } else { 0 }
  }
}

// The bits that are given to the joins of this width or more.
spec fn bits_taken(places: [Int], narrowest: Int) -> Int {
  decreases places.size - narrowest

  if not 0 <= narrowest < places.size { return 0 }
  places[narrowest] * narrowest + bits_taken(places, narrowest + 1)
}

proof fn places_change(places: [Int], bits: Int, count: Int, narrowest: Int) {
  require 0 <= bits < places.size, narrowest >= 0
  decreases places.size - narrowest

  about bits_taken(places.with_item_at(bits, count), narrowest)
  claim bits_taken(places.with_item_at(bits, count), narrowest)
    == bits_taken(places, narrowest)
      + if bits >= narrowest { (count - places[bits]) * bits } else { 0 }

  if narrowest < places.size { places_change(places, bits, count, narrowest + 1) }
}

proof fn no_bits_are_negative(places: [Int], narrowest: Int) {
  require every count in places { count >= 0 }
  decreases places.size - narrowest
  claim bits_taken(places, narrowest) >= 0

  if 0 <= narrowest < places.size { no_bits_are_negative(places, narrowest + 1) }
}

proof fn one_place_is_taken(places: [Int], bits: Int) {
  require 0 <= bits < places.size, places[bits] > 0, every count in places { count >= 0 }

  left = bits_taken(places.with_item_at(bits, places[bits] - 1), 0)
  claim left >= 0, left + bits == bits_taken(places, 0)

  places_change(places, bits, places[bits] - 1, 0)
  no_bits_are_negative(places.with_item_at(bits, places[bits] - 1), 0)
}

proof fn value_is_appended(word: u64, number: u64, offsets: [Int], high: Int) {
  require are_rising(offsets), is_inside(word, offsets)

  last = offsets.size - 1

  require offsets[last] < high <= 64, number <= top_value(offsets[last], high)

  longer = word | (number <<% offsets[last])
  claim longer & 1 == word & 1, is_inside(longer, offsets + [high])
  claim value(longer, offsets + [high], last) == number
  claim every id in 0..last {
    value(longer, offsets + [high], id) == value(word, offsets, id)
  } by {
    bit_fields.earlier_field_stays(word, number, offsets[last], offsets[id], offsets[id + 1])
  }

  bit_fields.field_is_appended(word, number, offsets[last], high)
}

proof fn join_is_appended(graph: Graph, offsets: [Int], flags: u64, start: u64, high: Int) {
  require are_offsets(offsets, graph), are_flags(flags, offsets), is_start(start, offsets, graph)

  low = offsets[offsets.size - 1]
  inputs = graph.count_inputs(offsets.size - 1)

  require low < high <= 64

  top = u64(1) <<% (high - low - 1)

  require 1 < inputs <= top

  claim are_offsets(offsets + [high], graph)
  claim are_flags(flags | (top <<% low), offsets + [high])
  claim is_start(start | (u64(top - u64(inputs)) <<% low), offsets + [high], graph)
  claim every bit in 0..64 {
    has_bit(flags | (top <<% low), bit) == (has_bit(flags, bit) or bit == high - 1)
  }

  prove top == top_value(low, high) by { unfold top_value(low, high) }
  value_is_appended(flags, top, offsets, high)
  value_is_appended(start, u64(top - u64(inputs)), offsets, high)
  prove top <<% low == u64(1) <<% (high - 1) by bits
  set_bit_if(flags, high - 1, true)
}

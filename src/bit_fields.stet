// What the tally's proofs need to know about numbers that are packed into one word. None of this
// runs.
//
// A field has the bits from `low` up to, but not including, `high`.

spec fn below(word: u64, high: Int) -> u64 {
  if 0 <= high < 64 { word & ((u64(1) <<% high) -% 1) } else { word }
}

pub spec fn field(word: u64, low: Int, high: Int) -> u64 {
  opaque

  if 0 <= low < high <= 64 { below(word, high) >> low } else { 0 }
}

// The value of a field that has only its highest bit set.
pub spec fn top_value(low: Int, high: Int) -> u64 {
  opaque

  claim (result > 0) == (0 <= low < high <= 64)

  if 0 <= low < high <= 64 { u64(1) <<% (high - low - 1) } else { 0 }
}

// Whether a word has no bits from `high` on.
pub spec fn ends_by(word: u64, high: Int) -> Bool {
  opaque

  below(word, high) == word
}

// Whether adding two words carries nothing into this bit.
pub spec fn has_no_carry(a: u64, b: u64, bit: Int) -> Bool {
  opaque

  below(a, bit) <= below(~b, bit)
}

pub proof fn fields_add(a: u64, b: u64, low: Int, high: Int) {
  require 0 <= low < high <= 64, has_no_carry(a, b, low)
  require field(a, low, high) + field(b, low, high) <= top_value(low, high)
  claim has_no_carry(a, b, high)
  claim field(a +% b, low, high) == field(a, low, high) + field(b, low, high)

  lower_parts_add(a, b, low, high)
  upper_parts_add(below(a, high), below(b, high), low)
}

proof fn lower_parts_add(a: u64, b: u64, low: Int, high: Int) {
  require 0 <= low < high <= 64, has_no_carry(a, b, low), has_no_carry(a, b, high)
  claim below(a +% b, high) == below(a, high) +% below(b, high) by bits
  claim has_no_carry(below(a, high), below(b, high), low) by bits
  claim has_no_carry(below(a, high), below(b, high), 64) by bits
}

proof fn upper_parts_add(a: u64, b: u64, low: Int) {
  require 0 <= low < 64, has_no_carry(a, b, low), has_no_carry(a, b, 64)
  claim (a +% b) >> low == (a >> low) + (b >> low) by bits
}

pub proof fn words_add(a: u64, b: u64, high: Int) {
  require 0 <= high <= 64, ends_by(a, high), ends_by(b, high), has_no_carry(a, b, high)
  claim a + b <= u64.max_value(), ends_by(a +% b, high) by bits
}

// `flags` has the field's highest bit, so masking with it finds a full field, and then clears it.
pub proof fn flag_is_taken(word: u64, flags: u64, low: Int, high: Int) {
  top = top_value(low, high)
  value = field(word, low, high)

  require 0 <= low < high <= 64, value <= top, field(flags, low, high) == top

  claim has_bit(word & flags, high - 1) == (value == top) by bits
  claim field(word ^ (word & flags), low, high) == if value == top { 0 } else { value } by bits
}

pub proof fn field_is_appended(word: u64, value: u64, low: Int, high: Int) {
  require 1 <= low < high <= 64, ends_by(word, low), value <= top_value(low, high)

  longer = word | (value <<% low)
  claim field(longer, low, high) == value
  claim ends_by(longer, high), longer & 1 == word & 1

  shifted_value_fits(value, low, high)
  parts_are_joined(word, value <<% low, low, high)
}

proof fn shifted_value_fits(value: u64, low: Int, high: Int) {
  require 1 <= low < high <= 64, value <= top_value(low, high)
  claim (value <<% low) >> low == value by bits
  claim below(value <<% low, low) == 0 by bits
  claim ends_by(value <<% low, high)
}

proof fn parts_are_joined(lower: u64, upper: u64, low: Int, high: Int) {
  require 1 <= low < high <= 64, ends_by(lower, low), ends_by(upper, high), below(upper, low) == 0
  claim field(lower | upper, low, high) == upper >> low by {
    prove below(lower | upper, high) == lower | upper by bits
    prove (lower | upper) >> low == upper >> low by bits
  }

  claim ends_by(lower | upper, high), (lower | upper) & 1 == lower & 1 by bits
}

pub proof fn earlier_field_stays(word: u64, value: u64, shift: Int, low: Int, high: Int) {
  require 0 <= low <= high <= shift < 64
  claim field(word | (value <<% shift), low, high) == field(word, low, high)

  lower_part_stays(word, value <<% shift, shift, high)
}

proof fn lower_part_stays(word: u64, upper: u64, shift: Int, high: Int) {
  require 0 <= high <= shift < 64, below(upper, shift) == 0
  claim below(word | upper, high) == below(word, high) by bits
}

pub proof fn one_bit_is_in_one_field(bit: Int, low: Int, high: Int) {
  require 0 <= bit < 64, 0 <= low <= high <= 64, bit <= low or high <= bit
  claim field(u64(1) <<% bit, low, high) == if bit == low and low < high { 1 } else { 0 } by bits
}

pub proof fn one_bit_is_inside(bit: Int, high: Int) {
  require 1 <= bit < high <= 64
  claim ends_by(u64(1) <<% bit, high), (u64(1) <<% bit) & 1 == 0 by bits
}

pub proof fn lowest_bit_is_cleared(word: u64) {
  require word != 0
  claim has_bit(word, word.trailing_zeros()) by bits
  claim every bit in 0..64 {
    has_bit(word & (word -% 1), bit) == (has_bit(word, bit) and bit != word.trailing_zeros())
  } by bits
}

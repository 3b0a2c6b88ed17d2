// Reads a reference as a string of bits that sorts just as the reference does.
//
// Each byte becomes a 16-bit symbol that has a 1 above the byte's own eight bits, and all the
// symbols past the end are 0. That marker is what tells "A" from "A" followed by a zero byte, so a
// reference may hold any bytes, and may be the start of another.

import ./bounds { max_list_size, max_size }

const symbol_width = 16

// Where a symbol has its marker, and where the byte's own bits start, counting from the top.
const marker_place = 7
const byte_place = 8

// No reference is long enough to have this bit.
const bit_limit = max_size * symbol_width

// The number of a bit, counting from the top bit of the first symbol.
pub type Bit = Int where it >= 0

// The same in two bytes, so that a vector can hold many.
pub type ShortBit = u16

// The number of a bit within one symbol, counting from the top.
type Place = Int where 0 <= it < symbol_width

// What each bit is, for claims. It's written apart from `is_set`, which is proved to agree with it.
pub spec fn has(reference: [u8], bit: Int) -> Bool {
  at = bit / symbol_width
  place = bit % symbol_width
  0 <= bit and at < reference.size and (place == 7 or has_bit(reference[at], 15 - place))
}

// The kinds of bit, and where each is, for claims. These don't use the code's constants, so that a
// slip in one of those shows.

// It's a marker, so a fork that has it tests for a reference's end.
pub spec fn is_end_test(bit: Int) -> Bool { bit % 16 == 7 }

// It's one of a byte's own eight.
pub spec fn is_byte_test(bit: Int) -> Bool { bit % 16 >= 8 }

// It's either of those, so a reference can have it.
pub spec fn can_be_set(bit: Int) -> Bool { bit % 16 >= 7 }

// It's within the longest reference, whose 2^56 bytes have 16 bits each. Format 1 allows no other.
pub spec fn is_in_range(bit: Int) -> Bool { 0 <= bit < 1 << 60 }

// The position of the byte that it's about.
pub spec fn tested_byte(bit: Int) -> Int { bit / 16 }

pub spec fn end_test_at(byte: Int) -> Int { 16 * byte + 7 }

pub spec fn byte_test_at(byte: Int, from_top: Int) -> Int { 16 * byte + 8 + from_top }

// The first bit past the end of a reference. No reference has that one, so no fork tests it.
pub spec fn end(reference: [u8]) -> Int { reference.size * symbol_width }

// Two references agree up to this bit, which only the second one has.
pub spec fn fork_at(before: [u8], after: [u8], bit: Int) -> Bool {
  not has(before, bit)
    and has(after, bit)
    and every earlier in 0..bit { has(before, earlier) == has(after, earlier) }
}

fn symbol_at(reference: [u8], at: Int) -> u16 {
  byte = reference.get(at) else return 0
  0x100 | u16(byte)
}

fn symbol_has(symbol: u16, place: Place) -> Bool { ((symbol <<% place) & 0x8000) != 0 }

pub fn is_set(reference: [u8], bit: Bit) -> Bool {
  claim result == has(reference, bit)

  symbol_has(symbol_at(reference, bit / symbol_width), bit % symbol_width)
}

// Returns the position of the byte that a bit is about.
pub fn byte_of(bit: Bit) -> Int { bit / symbol_width }

pub inline fn short_byte_of(bit: ShortBit) -> u16 { bit / symbol_width }

// Returns whether a bit is one of its byte's own eight.
pub inline fn is_in_byte(bit: ShortBit) -> Bool {
  claim result == is_byte_test(bit)

  (bit & byte_place) != 0
}

// Returns which of those eight it is, counting from the top.
pub inline fn place_in_byte(bit: ShortBit) -> u16 { bit & (byte_place - 1) }

// Returns the number that a bit would have if the reference began with the byte at `start`.
pub fn counted_from(bit: Bit, start: Size) -> Int { bit - start * symbol_width }

// Returns the bit that tells whether a reference has a byte at this position.
pub fn marker_of(at: Size) -> Bit { at * symbol_width + marker_place }

// Returns the first of the bits in `mask`, for the byte at this position.
pub fn first_in_byte(at: Size, mask: u8) -> Bit {
  at * symbol_width + byte_place + mask.leading_zeros()
}

// Returns the first bit past the end of a reference.
pub fn end_of(reference: [u8]) -> Bit { reference.size * symbol_width }

// Returns whether a tree can have a fork that tests this bit just after one that tests `previous`.
// It has to be a bit that a reference can have. If it tests for a reference's end, then that
// reference is between the two forks, and has to be long enough for the first.
pub fn can_follow(previous: Bit, bit: Int) -> Bool {
  place = bit % symbol_width
  0 <= bit < bit_limit and (place >= byte_place or (place == marker_place and previous < bit))
}

// Returns the first bit at which two references differ, or none if they're the same.
pub fn first_difference(a: [u8], b: [u8]) -> Bit? {
  claim (result is none) == (a == b)
  claim if result is some(bit) { is_set(a, bit) != is_set(b, bit) }
  claim if result is some(bit) { is_set(b, bit) == a.less(b) }
  claim if result is some(bit) {
    every earlier in 0..bit { is_set(a, earlier) == is_set(b, earlier) }
  }

  claim if result is some(bit) and a.less(b) { fork_at(a, b, bit) }

  at = a.common_prefix(b).size
  place = try first_different_place(symbol_at(a, at), symbol_at(b, at))
  at * symbol_width + place
}

fn first_different_place(a: u16, b: u16) -> Place? {
  claim (result is none) == (a == b)
  claim if result is some(place) { symbol_has(a, place) == (a > b) }
  claim if result is some(place) { symbol_has(b, place) == (a < b) }
  claim if result is some(place) {
    every earlier in 0..symbol_width {
      if earlier < place { symbol_has(a, earlier) == symbol_has(b, earlier) }
    }
  }

  if a == b { none } else { (a ^ b).leading_zeros() }
}

pub proof fn fork_within_byte(before: [u8], after: [u8], at: Size) {
  require at < before.size, at < after.size, before[at] < after[at]
  require every i in 0..at { before[i] == after[i] }
  claim fork_at(before, after, first_in_byte(at, before[at] ^ after[at]))
}

// Only a reference and a later one have a fork, and they have only one.
pub proof fn fork_is_first_difference(before: List<u8>, after: List<u8>, bit: Int) {
  require fork_at(before, after, bit), before.size <= max_list_size, after.size <= max_list_size
  claim before < after and first_difference(before, after) == bit

  first = first_difference(before, after) else 0
  prove is_set(before, bit) != is_set(after, bit)
  prove is_set(before, first) != is_set(after, first)
  prove first == bit
}

// A reference starts with a partial one exactly when they agree on all the bits of that.
pub proof fn prefix_by_bits(reference: [u8], partial: [u8]) {
  claim reference.starts_with(partial)
    == every bit in 0..end(partial) { has(reference, bit) == has(partial, bit) }

  if not reference.starts_with(partial) {
    at = reference.common_prefix(partial).size
    bit = if at == reference.size {
      marker_of(at)
    } else {
      first_in_byte(at, reference[at] ^ partial[at])
    }

    prove has(reference, bit) != has(partial, bit)
  }
}

// Holds the latest reference of an archive, to compare it with the next one.

import masks
import ./bits { Bit }

// A reference of a usual size is compared and copied as a few rows of this many bytes, with no loop
// and no branch on where it ends.
const row_size = 32
const largest_usual = 3 * row_size

// The reference is the first `size` of `bytes`, and the rest mean nothing.
pub type Latest { bytes: List<u8>, size: Size }
  where size <= bytes.size and largest_usual <= bytes.size

pub fn Latest.new() -> Latest { Latest { bytes: List.filled(largest_usual, u8(0)), size: 0 } }

pub fn Latest.reference(self) -> [u8] { @bytes[..@size] }

pub fn Latest.set(edit self, reference: [u8]) {
  claim @reference() == reference

  @bytes.grow_to(reference.size, 0)
  @bytes[..reference.size].copy_from(reference)
  @size = reference.size
}

// If `next` sorts after the latest reference, it takes its place, and this returns the first bit at
// which they differ. Otherwise it returns none.
pub inline fn Latest.advance(edit self, next: [u8]) -> Bit? {
  claim (result is not none) == (old self).reference().less(next)
  claim @reference() == if result is none { (old self).reference() } else { next }
  claim if result is some(bit) { bits.fork_at((old self).reference(), next, bit) }
  claim result is none or result == bits.first_difference((old self).reference(), next)

  @advance_by_rows(next) else @advance_plainly(next)
}

// Does that for the usual references. For any others it returns none, and changes nothing.
inline fn Latest.advance_by_rows(edit self, next: [u8]) -> Bit? {
  claim result is none or (old self).reference().less(next)
  claim if result is some(bit) { bits.fork_at((old self).reference(), next, bit) }
  claim @reference() == if result is none { (old self).reference() } else { next }

  if next.size < row_size or next.size > largest_usual { return none }

  // If the reference ends within its second row, that's loaded early and then moved down.
  second_from = min(next.size - row_size, row_size)
  early = u8(row_size - second_from)
  var first = [u8(0); row_size], second = [u8(0); row_size], loaded = [u8(0); row_size]
  for k in 0..row_size { first[k] = next[k] }
  for k in 0..row_size { loaded[k] = next[second_from + k] }
  for k in 0..row_size { second[k] = loaded[Int((u8(k) +% early) & 31)] }

  first_same = masks.bitmask_x32(k => first[k] == @bytes[k])
  second_same = masks.bitmask_x32(k => second[k] == @bytes[row_size + k])
  at = masks.first_set_bit(~(u64(first_same) | (u64(second_same) << row_size)))

  // The references agree before `at`, as far as the rows hold real bytes of `next`.
  prove every k in 0..second_from { second[k] == next[row_size + k] }
  prove every i in 0..min(at, second_from + row_size) { @bytes[i] == next[i] }
  bit = if at < min(@size, second_from + row_size) {
    if @bytes[at] > next[at] { return none }
    proof bits.fork_within_byte(@reference(), next, at)
    bits.first_in_byte(at, @bytes[at] ^ next[at])
  } else if at >= @size and @size < next.size {
    prove @reference().common_prefix(next).size == @size
    bits.marker_of(@size)
  } else {
    return none
  }

  // The last row overlaps the others. It goes first, so that the next call's loads each come from
  // one store, and don't have to wait for the cache.
  for k in 0..row_size { loaded[k] = next[next.size - row_size + k] }
  for k in 0..row_size { @bytes[next.size - row_size + k] = loaded[k] }
  for k in 0..row_size { @bytes[k] = first[k] }
  for k in 0..row_size { @bytes[row_size + k] = second[k] }
  @size = next.size
  bit
}

fn Latest.advance_plainly(edit self, next: [u8]) -> Bit? {
  bit = try bits.first_difference(@reference(), next)
  if not bits.is_set(next, bit) { return none }
  @set(next)
  bit
}

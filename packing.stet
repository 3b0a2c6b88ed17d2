// Packs the forks of a small subtree, usually at a byte each, and descends them with vectors.
//
// A fork's byte is called its code, and counts from a base, which is the first byte of a reference
// that the subtree tests. Codes below 192 are the bits of the 24 bytes from there. The other 64
// test whether a reference goes on past each of the 64 bytes from there, since the fork between a
// reference and a longer one is often far from the rest. Forks that don't fit that are stored
// whole.

import masks
import ./bits { Bit, ShortBit }
import ./cutter { Cutter, Span, late_bit }
import ./proofs/descent
import ./proofs/scan { Scan }

part proofs/packing_codes

const near_bytes = 24
const far_bytes = 64
const first_end_code = near_bytes * 8

// A descent reads this many codes, so that many bytes have to follow the start of any forks.
pub const padding = 64

// A descent reads this many bytes of the query at once.
pub const window_size = 32

// `width` is the number of bytes in a fork. It's 1 for codes, and otherwise 2 or 8.
pub data Packing { width: u8, base: u16 }

// The bit that a code stands for.
pub spec fn bit_of(code: u8, base: Int) -> Int {
  if code < first_end_code {
    bits.byte_test_at(base + Int(code) / 8, Int(code) % 8)
  } else {
    bits.end_test_at(base + Int(code) - first_end_code)
  }
}

spec fn has_code_for(bit: Int, base: Int) -> Bool {
  base <= bits.tested_byte(bit) < base + if bits.is_byte_test(bit) { near_bytes } else { far_bytes }
}

pub spec fn Packing.is_valid(self) -> Bool { @width == 1 or @width == 2 or @width == 8 }

pub spec fn Packing.fits(self, bit: Int) -> Bool {
  @width == 8 or (bit < late_bit and (@width == 2 or has_code_for(bit, @base)))
}

// The number of bytes that this many forks take.
pub spec fn Packing.size_of(self, count: Int) -> Int {
  if @width == 1 { count } else if @width == 2 { 2 * count } else { 8 * count }
}

// The fork at this position among those that `packed` starts with.
spec fn Packing.fork_at(self, packed: [u8], at: Int) -> Int {
  if at < 0 or packed.size < @size_of(at + 1) { return 0 }
  if @width == 1 { return bit_of(packed[at], @base) }
  if @width == 2 { return packed[2 * at] + 256 * packed[2 * at + 1] }
  little_endian(packed[8 * at..8 * at + 8])
}

// The first `count` forks that `packed` starts with.
pub spec fn Packing.unpack(self, packed: [u8], count: Int) -> [Int] {
  opaque

  claim result.size == max(count, 0)

  range_list(0, count).map(at => @fork_at(packed, at))
}

// Returns the smallest packing that all these forks fit.
pub inline fn Packing.for_forks(forks: [ShortBit]) -> Packing {
  claim result.is_valid()
  claim every bit in forks { result.fits(bit) }

  var earliest: ShortBit = late_bit, latest: ShortBit = 0, latest_within_byte: ShortBit = 0
  for at, bit in forks {
    invariant every i in 0..at {
      earliest <= forks[i] <= latest
        and (not bits.is_byte_test(forks[i]) or forks[i] <= latest_within_byte)
    }

    earliest = min(earliest, bit)
    latest = max(latest, bit)
    latest_within_byte = max(latest_within_byte, if bits.is_in_byte(bit) { bit } else { 0 })
  }

  base = bits.short_byte_of(earliest)
  fits = bits.short_byte_of(latest) < base + far_bytes
    and bits.short_byte_of(latest_within_byte) < base + near_bytes
  Packing { width: if latest == late_bit { 8 } else if fits { 1 } else { 2 }, base }
}

// Appends the forks between these leaves.
internal inline fn Packing.pack(self, cutter: Cutter, leaves: Span, edit out: List<u8>) {
  spec between = cutter.forks_between(leaves)

  proved require leaves.start < leaves.end <= cutter.forks.size and @is_valid()
  proved require every bit in between { bits.can_be_set(bit) and @fits(bit) }
  claim out.size == old out.size + @size_of(between.size) and out[..old out.size] == old out
  claim @unpack(out[old out.size..], between.size) == between

  spec start = out.size
  forks = cutter.forks[leaves.start..leaves.end - 1]
  match @width {
    1 => for done, bit in forks {
      invariant out.size == start + done and out[..start] == old out

      out.push(code_of(bit, @base))
    }
    2 => out.put_le16s(forks, bit => bit)
    else => for leaf in leaves.start..leaves.end - 1 {
      invariant out.size == start + 8 * (leaf - leaves.start) and out[..start] == old out
      invariant every at in 0..leaf - leaves.start {
        little_endian(out[start + 8 * at..start + 8 * at + 8]) == between[at]
      }

      out.put_le64(u64(cutter.fork_after(leaf)))
    }
  }
}

// Returns the first `count` forks that `packed` starts with.
internal fn Packing.read_forks(self, packed: [u8], count: Size) -> List<Bit> {
  proved require @is_valid() and @size_of(count) <= packed.size
  proved require every bit in @unpack(packed, count) { bits.is_in_range(bit) }
  claim result == @unpack(packed, count)

  proof unpacked_forks(self, packed, count)
  if @width != 1 { return List.filled_by(count, at => @bit_at(packed, at)) }
  packed[..count].map(code => bit_for(code, @base))
}

inline fn bit_for(code: u8, base: u16) -> Bit {
  claim result == bit_of(code, base)

  if code >= first_end_code { return bits.marker_of(Int(base) + (code - first_end_code)) }
  bits.first_in_byte(Int(base) + code / 8, bit_masks[code % 8])
}

// Returns a bit's code, if it has one for this base, which is no later than the bit's byte.
internal fn code_for(bit: Bit, base: Size) -> u8? {
  proved require base <= bits.tested_byte(bit)
  claim (result is not none) == has_code_for(bit, base)
  claim if result is some(code) and bits.can_be_set(bit) { bit_of(code, base) == bit }

  byte = bits.byte_of(bit) - base
  if byte >= far_bytes { return none }
  from_base = u16(bits.counted_from(bit, base))
  if byte >= near_bytes and bits.is_in_byte(from_base) { return none }
  code_of(from_base, 0)
}

inline fn code_of(bit: ShortBit, base: u16) -> u8 {
  claim if has_code_for(bit, base) and bits.can_be_set(bit) { bit_of(result, base) == bit }

  byte = bits.short_byte_of(bit) -% base
  u8.wrap(
    if bits.is_in_byte(bit) {
      (byte <<% 3) | bits.place_in_byte(bit)  // Each near byte has eight codes.
    } else {
      byte +% first_end_code
    }
  )
}

// What's being looked up. `bytes` has more after it if it's shorter than `window_size`.
pub data Query { bytes: [u8], size: Size } where window_size <= bytes.size and size <= bytes.size

pub spec fn Query.partial(self) -> [u8] { @bytes[..@size] }

// What each code's fork would find in a query, and whether that fork comes before the query's end.
// In both, bit 7 - code % 8 of byte code / 8 is for that code.
pub type Window { set: [u8; window_size], within: [u8; window_size] }

// This is the query's window for that base.
pub spec fn Window.shows(self, partial: [u8], base: Int) -> Bool {
  opaque

  every code: u8 {
    @is_set(code) == bits.has(partial, bit_of(code, base))
      and @is_within(code) == (bit_of(code, base) <= bits.end(partial))
  }
}

// Item n is `within` for a query that has n bytes from the base on.
const codes_within: List<[u8; window_size]> = List.filled_by(far_bytes + 1, size => {
  var row = [u8(0); window_size]
  for byte in 0..size {
    if byte < near_bytes { row[byte] = 0xff }
    row[near_bytes + byte / 8] |= 0x80 >> (byte % 8)
  }

  row
})

// The build tries each row of that table, for the proof of `Window.new`.
const are_rows_right = codes_within.size == far_bytes + 1 and every size in 0..far_bytes + 1 {
  every code in 0..256 {
    has_code(codes_within[size], u8(code))
      == (size > if code < first_end_code { code / 8 } else { code - first_end_code })
  }
}

pub inline fn Window.new(query: Query, base: Size) -> Window {
  claim result.shows(query.partial(), base)

  // Near the end of the query, the load starts early and its bytes are then moved down.
  from = min(base, query.bytes.size - window_size)
  early = u8.wrap(base - from)
  var loaded = [u8(0); window_size], set = [u8(0); window_size]
  for k in 0..window_size { loaded[k] = query.bytes[from + k] }
  for k in 0..window_size { set[k] = loaded[Int((u8(k) +% early) & 31)] }

  within = codes_within[(query.size - base).clamp(0, far_bytes)]
  prove are_rows_right
  prove every code: u8 {
    has_code(within, code) == (bit_of(code, base) <= bits.end(query.partial()))
  }

  prove every k in 0..near_bytes { base + k >= query.size or set[k] == query.bytes[base + k] }
  spec moved = set
  for k in 0..window_size {
    invariant every i in 0..window_size {
      set[i]
        == if i >= k { moved[i] } else if i < near_bytes { moved[i] & within[i] } else { within[i] }
    }

    set[k] = (set[k] | if k < near_bytes { 0 } else { 0xff }) & within[k]
  }

  prove every code: u8 {
    has_code(set, code) == bits.has(query.partial(), bit_of(code, base))
  } by {
    finds_code(query.partial(), base, code, moved[Int(code) / 8], within[Int(code) / 8])
  }

  Window { set, within }
}

pub inline fn Window.is_set(self, code: u8) -> Bool { has_code(@set, code) }

pub inline fn Window.is_within(self, code: u8) -> Bool { has_code(@within, code) }

const bit_masks: [u8; 8] = [0x80, 0x40, 0x20, 0x10, 8, 4, 2, 1]

inline fn has_code(row: [u8; window_size], code: u8) -> Bool {
  claim result == has_bit(row[Int(code) / 8], 7 - Int(code) % 8)

  (row[Int(code >> 3)] & bit_masks[Int(code & 7)]) != 0
}

// The number of forks in a subtree, or the position of one of its leaves.
pub type Lane = masks.Lane64

// `packed` starts with this many real forks, and may be read as a descent reads it.
pub spec fn Packing.can_descend(self, packed: [u8], count: Int) -> Bool {
  @is_valid()
    and max(@size_of(count), padding) <= packed.size
    and descent.are_real(@unpack(packed, count))
    and descent.are_later(@unpack(packed, count), 0, count, 0)
}

// Returns the first leaf that the query leads to, among the `count` forks that `packed` starts
// with.
internal inline fn Packing.first_leaf(
  self,
  packed: [u8],
  count: Lane,
  query: Query,
  window: Window,
) -> Lane {
  proved require @can_descend(packed, count) and window.shows(query.partial(), @base)
  claim descent.leads_to(@unpack(packed, count), result, query.partial())

  if @width == 1 {
    leaf = first_leaf_by_codes(packed, count, window)
    proof codes_find_the_leaf(self, packed, count, query.partial(), window, leaf)
    leaf
  } else {
    @first_leaf_by_bits(packed, count, query)
  }
}

// Returns the last leaf that it leads to. Those between only differ after the query's end.
internal inline fn Packing.last_leaf(
  self,
  packed: [u8],
  count: Lane,
  first: Lane,
  query: Query,
  window: Window,
) -> Lane {
  proved require @can_descend(packed, count) and window.shows(query.partial(), @base)
  proved require first <= count
  claim descent.runs_to(@unpack(packed, count), first, result, query.partial())

  if @width != 1 { return @last_leaf_by_bits(packed, count, first, query) }

  codes = packed[..padding]
  within = masks.bitmask_x64(k => window.is_within(codes[k]))
  spec forks = @unpack(packed, count)
  prove every at in 0..count {
    has_bit(within, at) == (forks[at] <= bits.end(query.partial()))
  }

  next_set_bit(within, first, count)
}

// Returns the first bit of the mask that's set, from `first` on, or `end` if none is before that.
inline fn next_set_bit(mask: u64, first: Lane, end: Lane) -> Int {
  proved require first <= end
  claim first <= result <= end and (result == end or has_bit(mask, result))
  claim every k in 0..64 {
    if first <= k < result { not has_bit(mask, k) }
  }

  first + masks.first_set_bit((mask | (u64(1) << end)) >> first)
}

fn Packing.bit_at(self, packed: [u8], at: Size) -> Bit {
  proved require (@width == 2 or @width == 8) and @size_of(at + 1) <= packed.size
  proved require bits.is_in_range(@fork_at(packed, at))
  claim result == @fork_at(packed, at)

  if @width == 2 { packed.load_le16(2 * at) } else { Int(packed.load_le64(8 * at)) }
}

fn Packing.first_leaf_by_bits(self, packed: [u8], count: Lane, query: Query) -> Lane {
  spec forks = @unpack(packed, count)

  proved require @width != 1 and @can_descend(packed, count)
  claim descent.leads_to(forks, result, query.partial())

  spec pass = Scan {
    ranks: forks,
    turns_right: forks.map(bit => bits.has(query.partial(), bit)),
    no_turn: Int.max_value(),
  }

  proof unpacked_forks(self, packed, count)

  // `first` is where a descent would end if there were only the leaves seen so far. Once it has
  // turned left at a fork, the later bits that follow are in the right subtree that it passed by.
  // The bits past the end of the query are clear, so they lead to the first leaf that could match.
  partial = query.bytes[..query.size]
  var first = 0, turned_left_at = Int.max_value()
  for at in 0..count {
    invariant turned_left_at == pass.left_turn(0, at) and pass.ends_at(first, at)

    bit = @bit_at(packed, at)

    // These are choices between values, since branches here would be mispredicted.
    turn = if bits.is_set(partial, bit) { Int.max_value() } else { bit }
    turned_left_at = if bit < turned_left_at { turn } else { turned_left_at }
    first = if turned_left_at == Int.max_value() { at + 1 } else { first }
  }

  proof scan.finds_the_leaf(pass, forks, partial, first)
  first
}

fn Packing.last_leaf_by_bits(self, packed: [u8], count: Lane, first: Lane, query: Query) -> Lane {
  spec forks = @unpack(packed, count)

  proved require @width != 1 and @can_descend(packed, count) and first <= count
  claim descent.runs_to(forks, first, result, query.partial())

  proof unpacked_forks(self, packed, count)

  var last = first
  while last < count and @bit_at(packed, last) >= bits.end_of(query.bytes[..query.size]) {
    last += 1
  }

  last
}

// Is later than every code's rank.
const no_left_turn = 0xff

// Does what `first_leaf_by_bits` does, for all the forks at once.
//
// Each lane sums up a run of forks that ends with its own, by the run's earliest bit, and by what
// `turned_left_at` would be after that run alone. Each step joins two runs, so after six steps
// every lane's run starts with the first fork.
inline fn first_leaf_by_codes(packed: [u8], count: Lane, window: Window) -> Lane {
  spec pass = scan_of_codes(packed, window)

  proved require padding <= packed.size
  claim pass.ends_at(result, count)

  codes = packed[..padding]
  var earliest = [u8(0); 64], turned_left_at = [u8(0); 64]
  for k in 0..64 { earliest[k] = rank_of(codes[k]) }
  for k in 0..64 {
    turned_left_at[k] = if window.is_set(codes[k]) { no_left_turn } else { earliest[k] }
  }

  join_runs(edit earliest, edit turned_left_at, 1, proof_only(pass))
  join_runs(edit earliest, edit turned_left_at, 2, proof_only(pass))
  join_runs(edit earliest, edit turned_left_at, 4, proof_only(pass))
  join_runs(edit earliest, edit turned_left_at, 8, proof_only(pass))
  join_runs(edit earliest, edit turned_left_at, 16, proof_only(pass))
  join_runs(edit earliest, edit turned_left_at, 32, proof_only(pass))
  turned_right = masks.bitmask_x64(k => turned_left_at[k] == no_left_turn)

  after_last_set_bit(turned_right, count)
}

// Returns the position after the last bit that's set before `end`, or 0 if none is.
inline fn after_last_set_bit(mask: u64, end: Lane) -> Lane {
  claim result <= end and (result == 0 or has_bit(mask, result - 1))
  claim every k in 0..64 {
    if result <= k < end { not has_bit(mask, k) }
  }

  (mask & ((u64(1) << end) - 1)).bit_width()
}

// Puts codes in the order of their bits. A test for a reference's end ties with that byte's top
// bit, and far ones tie with each other. That does no harm, since such a test has only one leaf on
// its left, so it always comes before the forks below it, and ties go to the fork that comes first.
inline fn rank_of(code: u8) -> u8 {
  claim result
    == if code < first_end_code { Int(code) } else { 8 * min(code - first_end_code, near_bytes) }

  if code < first_end_code { code } else { min(code -% first_end_code, near_bytes) <<% 3 }
}

// In each group of twice `size` lanes, puts the first half's whole run before the second half's
// runs.
inline fn join_runs(
  edit earliest: [u8; 64],
  edit turned_left_at: [u8; 64],
  size: Lane,
  pass: ProofOnly<Scan>,
) {
  proved require size is 1 | 2 | 4 | 8 | 16 | 32
  proved require sums_up(pass, earliest, turned_left_at, size)
  claim sums_up(pass, earliest, turned_left_at, 2 * size)

  var earliest_before = [u8(0); 64], turned_before = [u8(0); 64]
  for k in 0..64 { earliest_before[k] = earliest[lane_before(k, size)] }
  for k in 0..64 { turned_before[k] = turned_left_at[lane_before(k, size)] }
  for k in 0..64 {
    turned_left_at[k] = if turned_before[k] <= earliest[k] {
      turned_before[k]
    } else {
      turned_left_at[k]
    }
  }

  for k in 0..64 { earliest[k] = min(earliest[k], earliest_before[k]) }
  prove every k in 0..64 {
    earliest[k] == pass.earliest(k - k % (2 * size), k + 1)
      and turned_left_at[k] == pass.left_turn(k - k % (2 * size), k + 1)
  } by {
    groups_join(k, size)
    scan.joins(pass, k - k % (2 * size), k - k % size, k + 1)
  }
}

// A lane in a first half is joined with itself, which changes nothing.
inline fn lane_before(lane: Lane, size: Lane) -> Lane {
  if (lane & size) == 0 { lane } else { (lane & ~(size - 1)) - 1 }
}

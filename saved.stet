// The bytes that an index is saved as. Later versions have to go on opening these, so a change to
// them needs a new format number, with this one's reader kept beside it.
//
// Format 1 has these parts, whose numbers are little-endian:
// - The letters RCPTIDX, and a byte for the format's number.
// - The edition, and then the number of records, in eight bytes each.
// - The forks between neighbors, from left to right. Each is a zigzag varint of how far its bit is
//   from the last one's, or from 0 for the first. That usually takes one byte.
// - The CRC-64 of all that, as xz has it, in eight bytes.
//
// None of that depends on how a tree is laid out in memory, which is free to change.

import crc
import leb128
import ./bits { Bit }
import ./bounds { max_size }
import ./proofs/descent
import ./tree { Tree, TreeBuilder }

part proofs/saved_forks

const format = "RCPTIDX\u{1}"
const edition_at = 8
const size_at = 16
const forks_at = 24
const checksum_size = 8

// The bytes of an index that has these forks.
pub spec fn bytes_for(edition: u64, size: Size, forks: [Int]) -> [u8] {
  checked = header_for(edition, size) + fork_bytes(forks)
  checked + eight_bytes(crc.crc64_of(0, checked))
}

spec fn header_for(edition: u64, size: Size) -> [u8] {
  format.bytes + eight_bytes(edition) + eight_bytes(u64(size))
}

spec fn eight_bytes(number: u64) -> [u8] {
  claim result.size == 8 and result.load_le64(0) == number

  number.le_bytes()
}

pub fn encode(edition: u64, size: Size, tree: Tree) -> List<u8> {
  claim result == bytes_for(edition, size, tree.inner_forks())

  var out = copy format.bytes
  out.put_le64(edition)
  out.put_le64(u64(size))

  var walk = tree.walk(), previous: Bit = 0
  spec var written: List<Int> = []
  while walk.next() is some(forks) {
    invariant walk.forks() == tree.inner_forks() and 0 <= walk.given() <= walk.forks().size
    invariant written == walk.forks()[..walk.given()] and previous == (written.last() else 0)
    invariant out == header_for(edition, size) + fork_bytes(written)
    decreases walk.steps_left()

    spec start = written.size
    for at, bit in forks {
      invariant written == walk.forks()[..start + at] and previous == (written.last() else 0)
      invariant out == header_for(edition, size) + fork_bytes(written)

      prove leb128.zigzag(bit - previous) == zigzag(bit - previous)
      spec written = written + [Int(bit)]
      leb128.put_zigzag(edit out, bit - previous)
      previous = bit
    }
  }

  out.put_le64(crc.crc64(0, out))
  out
}

// The bytes have every part of the format and no more, and their forks can make a tree.
pub spec fn is_whole(bytes: [u8]) -> Bool {
  opaque

  end = bytes.size - checksum_size
  end >= forks_at
    and format.bytes.is_prefix_of(bytes)
    and bytes.load_le64(end) == crc.crc64_of(0, bytes[..end])
    and size_in(bytes) <= max_size
    and are_forks(bytes[forks_at..end], max(size_in(bytes) - 1, 0))
}

pub spec fn edition_in(bytes: [u8]) -> Int {
  opaque

  if bytes.size < forks_at { 0 } else { bytes.load_le64(edition_at) }
}

pub spec fn size_in(bytes: [u8]) -> Int {
  opaque

  if bytes.size < forks_at { 0 } else { bytes.load_le64(size_at) }
}

pub spec fn forks_in(bytes: [u8]) -> [Int] {
  opaque

  end = bytes.size - checksum_size
  if end < forks_at {
    []
  } else {
    first_forks(bytes[forks_at..end], max(size_in(bytes) - 1, 0))
  }
}

// What one whole saved index holds. Only `decode` makes one, so its forks can make a tree.
pub type Contents { pub readonly edition: u64, pub readonly size: Size, packed: [u8] }
  claim are_forks(@packed, max(@size - 1, 0))

pub spec fn Contents.forks(self) -> [Int] { first_forks(@packed, max(@size - 1, 0)) }

// Returns none if the bytes are damaged. It allocates nothing, whatever size they claim to cover.
pub fn decode(bytes: [u8]) -> Contents? {
  claim (result is not none) == is_whole(bytes)
  claim if result is some(contents) {
    contents.edition == edition_in(bytes)
      and contents.size == size_in(bytes)
      and contents.forks() == forks_in(bytes)
  }

  end = bytes.size - checksum_size
  if end < forks_at or not bytes.starts_with(format) { return none }
  if bytes.load_le64(end) != crc.crc64(0, bytes[..end]) { return none }

  // Anyone can forge a checksum, so the forks are checked too.
  size = try Size.of(bytes.load_le64(size_at))
  packed = bytes[forks_at..end]
  var reader = Reader { bytes: packed }
  for count in 0..max(size - 1, 0) {
    invariant reader.is_after(packed, count) and every at in 0..count { has_fork(packed, at) }

    _ = try reader.next(proof_only(count))
  }

  if reader.at != packed.size { return none }
  Contents { edition: bytes.load_le64(edition_at), size, packed }
}

// Returns a builder that has the saved tree's leaves, and can take more.
pub fn Contents.tree(self) -> TreeBuilder {
  claim result.is_ready() and result.forks() == @forks()

  var builder = TreeBuilder.new(), reader = Reader { bytes: @packed }
  for count in 0..max(@size - 1, 0) {
    invariant builder.is_ready() and builder.forks() == first_forks(@packed, count)

    builder.add_leaf(reader.next(proof_only(count)) else panic("the forks were checked"))
  }

  builder
}

type Reader { bytes: [u8], at: Int = 0, previous: Bit = 0 }

// It has read this many of these bytes' forks.
spec fn Reader.is_after(self, bytes: [u8], count: Int) -> Bool {
  @bytes == bytes and @at == end_of(bytes, count) and @previous == fork_at(bytes, count - 1)
}

// Returns the next fork, or none if the bytes don't go on with one that a tree can have there.
inline fn Reader.next(edit self, count: ProofOnly<Int>) -> Bit? {
  proved require count >= 0 and @is_after(@bytes, count)
  claim (result is not none) == has_fork(old @bytes, count)
  claim if result is some(bit) { bit == @previous and @is_after(old @bytes, count + 1) }

  number = try leb128.read(@bytes, edit @at)
  prove leb128.from_zigzag(number) == from_zigzag(number)
  bit = try leb128.from_zigzag(number).checked_add(@previous)
  if not bits.can_follow(@previous, bit) { return none }
  @previous = bit
  bit
}

// What was saved is whole, and reads back as it was.
pub proof fn reads_back(edition: u64, size: Size, forks: [Int]) {
  spec bytes = bytes_for(edition, size, forks)

  require forks.size == max(size - 1, 0), descent.are_real(forks), forks.last() != 0

  claim is_whole(bytes)
  claim edition_in(bytes) == edition and size_in(bytes) == size and forks_in(bytes) == forks

  end = bytes.size - checksum_size
  prove bytes[..end] == header_for(edition, size) + fork_bytes(forks)
  prove bytes[forks_at..end] == fork_bytes(forks)
  forks_read_back(bytes[forks_at..end], forks)
}

pub proof fn one_change_damages(bytes: [u8], at: Size, byte: u8) {
  require is_whole(bytes), at < bytes.size, byte != bytes[at]
  claim not is_whole(bytes.with_item_at(at, byte))

  end = bytes.size - checksum_size
  if at < end { crc.crc64_shows_change(0, bytes[..end], at, byte) }
}

// So whole bytes are damaged by being cut short, or by having more added.
pub proof fn no_whole_one_starts_another(bytes: [u8], longer: [u8]) {
  require bytes.is_prefix_of(longer), bytes.size < longer.size
  claim not (is_whole(bytes) and is_whole(longer))

  if is_whole(bytes) {
    forks_end_alike(
      bytes[forks_at..bytes.size - checksum_size],
      longer[forks_at..longer.size - checksum_size],
      max(size_in(bytes) - 1, 0),
    )
  }
}

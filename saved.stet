// The bytes that an index is saved as. Later versions have to go on opening these, so a change to
// them needs a new format number, with this one's reader kept beside it.
//
// Format 1 has these parts, whose numbers are little-endian:
// - The letters RCPTIDX, and a byte for the format's number.
// - The edition, and then the number of records, in eight bytes each.
// - The forks between neighbors, from left to right. Each is a zigzag varint of how far its bit is
//   from the last one's, or from 0 for the first. That usually takes one byte.
// - The CRC-64 of all that, as xz has it, in eight bytes.
//
// None of that depends on how a tree is laid out in memory, which is free to change.

import crc
import leb128
import ./bits { Bit }
import ./tree { Tree, TreeBuilder }

const format = "RCPTIDX\u{1}"
const edition_at = 8
const size_at = 16
const forks_at = 24
const checksum_size = 8

pub fn encode(edition: u64, size: Size, tree: Tree) -> List<u8> {
  var out = copy format.bytes
  out.put_le64(edition)
  out.put_le64(u64(size))

  var walk = tree.walk(), previous: Bit = 0
  while walk.next() is some(forks) {
    for bit in forks {
      leb128.put_zigzag(edit out, bit - previous)
      previous = bit
    }
  }

  out.put_le64(crc.crc64(0, out))
  out
}

// What one whole saved index holds. Only `decode` makes one, so its forks can make a tree.
pub type Contents { pub readonly edition: u64, pub readonly size: Size, forks: [u8] }

// Returns none if the bytes are damaged. It allocates nothing, whatever size they claim to cover.
pub fn decode(bytes: [u8]) -> Contents? {
  end = bytes.size - checksum_size
  if end < forks_at or not bytes.starts_with(format) { return none }
  if bytes.load_le64(end) != crc.crc64(0, bytes[..end]) { return none }

  // Anyone can forge a checksum, so the forks are checked too.
  size = try Size.of(bytes.load_le64(size_at))
  forks = bytes[forks_at..end]
  var reader = Reader { bytes: forks }
  for _ in 1..size { _ = try reader.next() }
  if reader.at != forks.size { return none }
  Contents { edition: bytes.load_le64(edition_at), size, forks }
}

// Returns a builder that has the saved tree's leaves, and can take more.
pub fn Contents.tree(self) -> TreeBuilder {
  var builder = TreeBuilder.new(), reader = Reader { bytes: @forks }
  for _ in 1..@size {
    builder.add_leaf(reader.next() else panic("the forks were checked"))
  }

  builder
}

type Reader { bytes: [u8], at: Int = 0, previous: Bit = 0 }

// Returns the next fork, or none if the bytes don't go on with one that a tree can have there.
inline fn Reader.next(edit self) -> Bit? {
  step = leb128.from_zigzag(try leb128.read(@bytes, edit @at))
  bit = try step.checked_add(@previous)
  if not bits.can_follow(@previous, bit) { return none }
  @previous = bit
  bit
}

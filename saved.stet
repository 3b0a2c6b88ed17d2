// The bytes that an index is saved as. Later versions have to go on opening these, so a change to
// them needs a new format number, with this one's reader kept beside it.
//
// Format 1 has these parts, whose numbers are little-endian:
// - The letters RCPTIDX, and a byte for the format's number.
// - The edition, and then the number of records, in eight bytes each.
// - The forks between neighbors, from left to right. Each is a zigzag varint of how far its bit is
//   from the last one's, or from 0 for the first. That usually takes one byte.
// - The CRC-64 of all that, as xz has it, in eight bytes.
//
// None of that depends on how a tree is laid out in memory, which is free to change.

import crc
import leb128
import ./bits { Bit }
import ./tree { Tree }

const format = "RCPTIDX\u{1}"

pub fn encode(edition: u64, size: Size, tree: Tree) -> List<u8> {
  var out = copy format.bytes
  out.put_le64(edition)
  out.put_le64(u64(size))

  var walk = tree.walk(), previous: Bit = 0
  while walk.next() is some(forks) {
    for bit in forks {
      leb128.put_zigzag(edit out, bit - previous)
      previous = bit
    }
  }

  out.put_le64(crc.crc64(0, out))
  out
}

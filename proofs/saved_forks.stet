// Says what the forks' bytes are, both to write and to read, and proves that the two agree.
part of saved

spec fn zigzag(step: Int) -> Int {
  claim result >= 0

  if step >= 0 { 2 * step } else { -2 * step - 1 }
}

spec fn from_zigzag(number: Int) -> Int {
  if number % 2 == 0 { number / 2 } else { -((number + 1) / 2) }
}

spec fn fork_bytes(forks: [Int]) -> [u8] {
  bit = forks.last() else return []
  before = forks[..forks.size - 1]
  fork_bytes(before) + leb128.encoding(zigzag(bit - (before.last() else 0)))
}

// Where the first `count` varints end. One that can't be read counts as empty.
spec fn end_of(bytes: [u8], count: Int) -> Int {
  claim 0 <= result <= bytes.size

  if count <= 0 { return 0 }
  start = end_of(bytes, count - 1)
  start + leb128.end(bytes[start..], 0)
}

// The bit of the fork at this position, or 0 before the first.
spec fn fork_at(bytes: [u8], at: Int) -> Int {
  if at < 0 { return 0 }
  fork_at(bytes, at - 1) + from_zigzag(leb128.first(bytes[end_of(bytes, at)..]))
}

// There's a varint at this position, and a tree can have its fork there.
spec fn has_fork(bytes: [u8], at: Int) -> Bool {
  bit = fork_at(bytes, at)
  end_of(bytes, at) < end_of(bytes, at + 1)
    and bits.is_in_range(bit)
    and (bits.is_byte_test(bit) or (bits.is_end_test(bit) and fork_at(bytes, at - 1) < bit))
}

// The bytes are this many forks, and nothing more.
spec fn are_forks(bytes: [u8], count: Int) -> Bool {
  opaque

  end_of(bytes, count) == bytes.size and every at in 0..count { has_fork(bytes, at) }
}

spec fn first_forks(bytes: [u8], count: Int) -> [Int] {
  opaque

  claim result.size == max(count, 0)

  range_list(0, count).map(at => fork_at(bytes, at))
}

proof fn forks_read_back(bytes: [u8], forks: [Int]) {
  require fork_bytes(forks).is_prefix_of(bytes), descent.are_real(forks), forks.last() != 0
  decreases forks.size
  claim end_of(bytes, forks.size) == fork_bytes(forks).size
  claim every at in 0..forks.size { has_fork(bytes, at) and fork_at(bytes, at) == forks[at] }

  if forks.last() is some(bit) {
    before = forks[..forks.size - 1]
    forks_read_back(bytes, before)
  }
}

proof fn varint_ends_alike(bytes: [u8], longer: [u8], at: Int) {
  require bytes.is_prefix_of(longer), leb128.end(bytes, at) > 0
  decreases 10 - at
  claim leb128.end(longer, at) == leb128.end(bytes, at)

  if bytes[at] >= 128 { varint_ends_alike(bytes, longer, at + 1) }
}

// Where some forks end doesn't depend on what follows them.
proof fn forks_end_alike(bytes: [u8], longer: [u8], count: Int) {
  require bytes.is_prefix_of(longer), every at in 0..count { has_fork(bytes, at) }
  decreases count
  claim end_of(longer, count) == end_of(bytes, count)

  if count > 0 {
    start = end_of(bytes, count - 1)
    forks_end_alike(bytes, longer, count - 1)
    varint_ends_alike(bytes[start..], longer[start..], 0)
  }
}

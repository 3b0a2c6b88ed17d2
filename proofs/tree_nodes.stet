// Says what a node's bytes hold.
part of tree

// A header has seven bytes for each of its sizes.
const header_field_limit = 1 << (7 * 8)

spec fn Header.can_be_written(self) -> Bool {
  @first_leaf < header_field_limit and @children_at < header_field_limit
}

// These bytes are this header's.
spec fn Header.is_in(self, bytes: [u8]) -> Bool {
  bytes.size == header_size
    and bytes.load_le64(0) >> 8 == @first_leaf
    and bytes[0] == @fork_count
    and bytes.load_le64(8) >> 8 == @children_at
    and bytes[8] == @packing.width
    and bytes.load_le16(16) == @packing.base
}

spec fn Header.forks_size(self) -> Int { @packing.size_of(@fork_count) }

spec fn Header.node_size(self) -> Int { header_size + @forks_size() + 2 * (@fork_count + 2) }

// `rest` starts with these forks, and then with where each child starts, counting from the first.
spec fn Header.is_followed_by(self, rest: [u8], forks: [Int], starts: [Int]) -> Bool {
  @packing.is_valid()
    and forks.size == @fork_count
    and starts.size == @fork_count + 2
    and @node_size() <= header_size + rest.size
    and @packing.unpack(rest, @fork_count) == forks
    and every child in 0..starts.size { @start_in(rest, child) == starts[child] - starts[0] }
}

spec fn Header.start_in(self, rest: [u8], child: Int) -> Int {
  at = @forks_size() + 2 * child
  if 0 <= at <= rest.size - 2 { rest[at] + 256 * rest[at + 1] } else { 0 }
}

spec fn is_node(bytes: [u8], header: Header, forks: [Int], starts: [Int]) -> Bool {
  opaque

  bytes.size == header.node_size()
    and header.is_in(bytes[..header_size])
    and header.is_followed_by(bytes[header_size..], forks, starts)
}

proof fn makes_node(bytes: [u8], header: Header, forks: [Int], starts: [Int]) {
  spec packed = bytes[header_size..header_size + header.forks_size()]

  require bytes.size == header.node_size(), header.is_in(bytes[..header_size])
  require header.packing.is_valid(), forks.size == header.fork_count, starts.size == forks.size + 2
  require header.packing.unpack(packed, forks.size) == forks
  require every child in 0..starts.size {
    0 <= starts[child] - starts[0] < 1 << 16
      and has_le16(bytes[header_size + packed.size..], 2 * child, u16(starts[child] - starts[0]))
  }

  claim is_node(bytes, header, forks, starts)
}

// No child is larger than a node can be, so where 64 of them start fits in two bytes.
spec fn are_near(starts: [Int]) -> Bool {
  every at in 1..starts.size { 0 < starts[at] - starts[at - 1] <= node_reach }
}

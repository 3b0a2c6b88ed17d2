// The bytes of a limb or a branch, and how each leads to its children.
part of tree

// A limb or a branch, which is stored as bytes so that it's all in one place. The header is
// followed by the forks between the children, and then by two bytes for where each child starts,
// and two for where the last one ends. A limb counts those in `branch_bytes`, and a branch in
// leaves.
type Header {
  first_leaf: Size,
  // Where the first child is stored.
  children_at: Size,
  packing: Packing,
  fork_count: Lane,
}

// Each of the two sizes shares eight bytes with a small field. Then comes the packing's base.
const header_size = 18

// A node is read as this many bytes, which is the largest that one can be. Then its parts seldom
// need guards of their own.
const node_reach = header_size + 8 * (max_leaves - 1) + 2 * (max_leaves + 1)

inline fn Header.write(self, edit out: List<u8>) {
  proved require @can_be_written()
  claim out.size == old out.size + header_size and out[..old out.size] == old out
  claim @is_in(out[old out.size..])

  out.put_le64((u64(@first_leaf) << 8) | u64(@fork_count))
  out.put_le64((u64(@children_at) << 8) | @packing.width)
  out.put_le16(@packing.base)
}

fn first_leaf_of(nodes: [u8], at: Size) -> Size {
  proved require at + header_size <= nodes.size
  claim result == nodes[at..at + header_size].load_le64(0) >> 8

  Int(nodes.load_le64(at) >> 8)
}

// `rest` starts with what follows the header. `position` says which limb or branch this is.
type Node { header: Header, rest: [u8], position: ProofOnly<Int> }
  where rest.size == node_reach - header_size

inline fn Node.read(nodes: [u8], at: Int, position: ProofOnly<Int>) -> Node {
  proved require 0 <= at <= nodes.size - node_reach and nodes[at] < max_leaves
  claim result.is_read_from(nodes, at) and result.position == position

  bytes = nodes[at..at + node_reach]
  header = Header {
    first_leaf: first_leaf_of(bytes, 0),
    children_at: Int(bytes.load_le64(8) >> 8),
    packing: Packing { base: bytes.load_le16(16), width: bytes[8] },
    fork_count: bytes[0],
  }

  Node { header, rest: bytes[header_size..], position }
}

inline fn Node.child_start(self, child: Size) -> Size {
  proved require @header.packing.is_valid() and child <= @header.fork_count + 1
  claim result == @header.start_in(@rest, child)

  @rest.load_le16(@header.fork_count * Int(@header.packing.width) + 2 * child)
}

inline fn Tree.limb_at(self, at: Int) -> Node {
  spec position = @crown.position_of(at)

  proved require position < @crown.leaves().size
  claim result.position == position and @layout.is_limb(result)

  limb = Node.read(@limb_bytes, at, proof_only(position))
  proof reads_limb(self, limb)
  limb
}

// The child after a limb's last is the next limb's first, or the header that says where leaves end.
inline fn Tree.branch_of(self, limb: Node, child: Size) -> Node {
  spec position = @layout.branch_cuts.starts[limb.position] + child

  proved require @layout.is_limb(limb) and child <= limb.header.fork_count + 1
  claim result.position == position and result.header.first_leaf == @layout.branch_start(position)
  claim child > limb.header.fork_count or @layout.is_branch(result)

  at = limb.header.children_at + limb.child_start(child)

  // The whole node is fetched at once, or reading where a child starts would be another wait.
  for line in 1..4 { @branch_bytes.prefetch(at + 64 * line) }
  proof branch_can_be_read(self, position)
  branch = Node.read(@branch_bytes, at, proof_only(position))
  proof reads_branch(self, branch)
  branch
}

// A twig is packed as its branch is.
type Twig { first_leaf: Int, forks: [u8], fork_count: Lane, position: ProofOnly<Int> }

inline fn Tree.twig_of(self, branch: Node, child: Lane) -> Twig {
  spec position = @layout.twig_cuts.starts[branch.position] + child
  spec packed_as = branch.header.packing

  proved require @layout.is_branch(branch) and child <= branch.header.fork_count
  claim result.position == position
    and @layout.leaf_cuts.is_subtree(position)
    and result.first_leaf == @layout.leaf_cuts.starts[position]
    and packed_as.can_descend(result.forks, result.fork_count)
    and packed_as.unpack(result.forks, result.fork_count) == @layout.leaf_cuts.inside(position)

  proof twig_can_be_read(self, branch.position, position)
  start = branch.child_start(child)
  Twig {
    first_leaf: branch.header.first_leaf + start,
    forks: @twig_bytes[branch.header.children_at + start * branch.header.packing.width..],
    fork_count: branch.child_start(child + 1) - start - 1,
    position: proof_only(position),
  }
}

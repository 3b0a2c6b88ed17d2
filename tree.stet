// A blind Patricia tree: its shape and the bit to test at each fork, with no references.
//
// The leaves are the archive's positions, in order. Between each two neighbors there's one fork,
// which tests the first bit where their references differ. The fork with the earliest bit is the
// root, and those on either side of it make its two subtrees in the same way.
//
// So the forks' bits, listed from left to right, already give the shape, and a small subtree is
// stored as just that list. A twig is a subtree of up to 64 leaves, and a branch is one of up to 64
// twigs. Only the forks above the branches have a record each.

import ./bits { Bit }
import ./cutter { Cutter, end_of_tree }
import ./packing { Lane, Packing, Query, Window, padding, window_size }

pub type Span = cutter.Span

// How many leaves a builder collects before it cuts them up.
const batch_size = 16_384

// The branches before `split` have the bit clear, and the rest have it set. `fork_split` divides
// the records of the two subtrees in the same way.
type Fork { bit: Bit, split: Size, fork_split: Size }

pub type Tree {
  // The packed forks between each branch's leaves.
  twigs: List<u8> = [],
  // A node for each branch, and then one that only says where the leaves end.
  branches: List<u8> = [],
  // Where each of those nodes is.
  branch_offsets: List<Size> = [],
  // The forks above the branches. Each comes after its left subtree's and then its right subtree's.
  forks: List<Fork> = [],
}

// A subtree of up to 64 children, which is stored as bytes so that it's all in one place. The
// header is followed by the forks between the children, and then by two bytes for where each child
// starts, and two for where the last one ends.
data Node {
  first_leaf: Size,
  // Where the first child is stored.
  children_at: Size,
  packing: Packing,
  fork_count: Lane,
}

const header_size = 20

fn Node.write(self, edit out: List<u8>) {
  out.put_le64(u64(@first_leaf))
  out.put_le64(u64(@children_at))
  out.put_le16(@packing.base)
  out.push(@packing.width)
  out.push(u8(@fork_count))
}

inline fn Node.read(bytes: [u8]) -> Node {
  header = bytes[..header_size]
  Node {
    first_leaf: Int(header.load_le64(0)),
    children_at: Int(header.load_le64(8)),
    packing: Packing { base: header.load_le16(16), width: header[18] },
    fork_count: header[19],
  }
}

inline fn Node.child_start(self, bytes: [u8], child: Size) -> u16 {
  bytes.load_le16(header_size + @fork_count * Int(@packing.width) + 2 * child)
}

// Returns the leaves whose references start with `partial`, if there are any. If there are none it
// still returns some leaves, since it can't see the bits that no fork tests. So either all the
// leaves that it returns match or none do, and reading one of them settles which.
pub fn Tree.descend(self, partial: [u8]) -> Span {
  if partial.size >= window_size {
    return @descend_padded(Query { bytes: partial, size: partial.size })
  }

  var padded = [u8(0); window_size]
  padded[..partial.size].copy_from(partial)
  @descend_padded(Query { bytes: padded, size: partial.size })
}

simd fn Tree.descend_padded(self, query: Query) -> Span {
  partial = query.bytes[..query.size]
  var start = 0, end = @branch_offsets.size - 1, forks_start = 0, forks_end = @forks.size
  while forks_start < forks_end {
    fork = @forks[forks_end - 1]
    if fork.bit >= bits.end_of(partial) {
      return Span { start: @first_leaf_of(start), end: @first_leaf_of(end) }
    }

    if bits.is_set(partial, fork.bit) {
      (start, forks_start, forks_end) = (fork.split, fork.fork_split, forks_end - 1)
    } else {
      (end, forks_end) = (fork.split, fork.fork_split)
    }
  }

  @descend_branch(@branch_offsets[start], query)
}

fn Tree.first_leaf_of(self, branch: Size) -> Size {
  Node.read(@branches[@branch_offsets[branch]..]).first_leaf
}

inline fn Tree.descend_branch(self, at: Size, query: Query) -> Span {
  @branches.prefetch(at + 128)
  bytes = @branches[at..]
  branch = Node.read(bytes)
  packing = branch.packing
  window = Window.new(query, packing.base)
  forks = bytes[header_size..]
  first_twig = packing.first_leaf(forks, branch.fork_count, query, window)
  last_twig = packing.last_leaf(forks, branch.fork_count, first_twig, query, window)
  start = Int(branch.child_start(bytes, first_twig))
  end = Int(branch.child_start(bytes, last_twig + 1))
  if first_twig < last_twig {
    return Span { start: branch.first_leaf + start, end: branch.first_leaf + end }
  }

  twig = @twigs[branch.children_at + start * packing.width..]
  first = packing.first_leaf(twig, end - start - 1, query, window)
  last = packing.last_leaf(twig, end - start - 1, first, query, window)
  Span { start: branch.first_leaf + start + first, end: branch.first_leaf + start + last + 1 }
}

// Grows a tree from left to right. It starts with one leaf.
pub type TreeBuilder {
  tree: Tree = Tree {},
  // The leaves and the twigs that aren't in a branch yet, and how many leaves each twig has.
  leaves: Cutter = Cutter.new(),
  twigs: Cutter = Cutter.new(),
  twig_sizes: List<u8> = [],
  // The number of leaves that are in branches.
  leaf_count: Size = 0,
  // The forks from the root down to the last branch, whose right subtrees may still grow.
  open_forks: List<Fork> = [],
}

pub fn TreeBuilder.new() -> TreeBuilder { TreeBuilder {} }

// Adds a leaf whose reference first differs from the last leaf's at this bit.
pub fn TreeBuilder.add_leaf(edit self, bit: Bit) {
  @leaves.add(bit)
  if @leaves.forks.size == batch_size { @store_branches() }
}

pub fn TreeBuilder.finish(take self) -> Tree {
  var builder = take self
  builder.leaves.add(end_of_tree)
  builder.store_branches()

  var tree = take builder.tree
  tree.branch_offsets.push(tree.branches.size)
  tree.branches.put_le64(u64(builder.leaf_count))
  tree.branches.grow_by(padding, 0)
  tree.twigs.grow_by(padding, 0)
  tree
}

// Stores each branch that can't grow any more.
simd fn TreeBuilder.store_branches(edit self) {
  while @leaves.cut() is some(twig) {
    @twigs.add(@leaves.fork_after(twig.end - 1))
    @twig_sizes.push(u8(twig.end - twig.start))
  }

  var leaves_stored = 0, twigs_stored = 0
  while @twigs.cut() is some(twigs) {
    leaves_stored += @store_branch(leaves_stored, twigs)
    twigs_stored = twigs.end
    @add_fork(@twigs.fork_after(twigs.end - 1))
  }

  @leaves.forget(leaves_stored)
  @twigs.forget(twigs_stored)
  @twig_sizes.remove_range(0, twigs_stored)
}

// Returns how many leaves the branch has.
inline fn TreeBuilder.store_branch(edit self, first_leaf: Size, twigs: Span) -> Size {
  sizes = @twig_sizes[twigs.start..twigs.end]
  leaves = Span { start: first_leaf, end: first_leaf + sizes.sum(size => Int(size)) }
  packing = Packing.for_forks(@leaves.forks[leaves.start..leaves.end - 1])
  node = Node {
    first_leaf: @leaf_count,
    children_at: @tree.twigs.size,
    packing,
    fork_count: sizes.size - 1,
  }

  @tree.branch_offsets.push(@tree.branches.size)
  node.write(edit @tree.branches)
  packing.pack(@twigs, twigs, edit @tree.branches)
  var start: u16 = 0
  for size in sizes {
    @tree.branches.put_le16(start)
    start += size
  }

  @tree.branches.put_le16(start)
  packing.pack(@leaves, leaves, edit @tree.twigs)
  @leaf_count += start
  start
}

// Closes the open forks that test this bit or a later one, the deepest first, and opens the one
// that follows the latest branch.
fn TreeBuilder.add_fork(edit self, bit: Bit) {
  while @open_forks.last() is some(fork) and fork.bit >= bit {
    @open_forks.pop()
    @tree.forks.push(fork)
  }

  @open_forks.push(Fork { bit, split: @tree.branch_offsets.size, fork_split: @tree.forks.size })
}

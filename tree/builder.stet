// Makes a tree from its forks, by cutting each batch of leaves into twigs, branches and limbs.
part of tree

// How many leaves a builder collects before it cuts them up.
const batch_size = 16_384

// Grows a tree from left to right. It starts with one leaf.
pub type TreeBuilder {
  // The leaves that aren't in a branch yet.
  leaves: Cutter = Cutter.new(),
  loose_twigs: Children = Children {},
  loose_branches: Children = Children {},
  crown: CrownBuilder = CrownBuilder.new(),
  limb_bytes: List<u8> = [],
  branch_bytes: List<u8> = [],
  twig_bytes: List<u8> = [],
  limb_headers: ProofOnly<List<Header>> = proof_only([]),
  branch_headers: ProofOnly<List<Header>> = proof_only([]),
}

// Item i is the bit of the fork after leaf i. The last leaf has none yet.
pub spec fn TreeBuilder.forks(self) -> [Int] { @leaves.all.forks }

// It can take a leaf, or be finished.
pub spec fn TreeBuilder.is_ready(self) -> Bool {
  opaque

  claim if result {
    descent.are_real(@forks()) and @forks().last() != end_of_tree
  }

  @is_between_batches() and @leaves.forks.size < batch_size and @forks().last() != end_of_tree
}

pub fn TreeBuilder.new() -> TreeBuilder {
  claim result.is_ready() and result.forks().size == 0

  TreeBuilder {}
}

// Returns a builder that has this tree's leaves, and can take more.
pub fn TreeBuilder.from_tree(tree: Tree) -> TreeBuilder {
  claim result.is_ready() and result.forks() == tree.inner_forks()

  var builder = TreeBuilder.new(), walk = tree.walk()
  while walk.next() is some(forks) {
    invariant builder.is_ready() and builder.forks() == walk.forks()[..walk.given()]
    decreases walk.steps_left()

    spec start = builder.forks().size
    for at, bit in forks {
      invariant builder.is_ready() and builder.forks() == walk.forks()[..start + at]

      builder.add_leaf(bit)
    }
  }

  builder
}

// Returns whether `add_leaf` can take this bit. It always can if all the bits are from one archive.
pub fn TreeBuilder.can_add(self, bit: Bit) -> Bool {
  claim result == (bit != end_of_tree and descent.is_real(@forks() + [Int(bit)], @forks().size))

  bits.can_follow(@leaves.last_fork(), bit)
}

// Adds a leaf whose reference first differs from the last leaf's at this bit.
internal inline fn TreeBuilder.add_leaf(edit self, bit: Bit) {
  proved require @is_ready()
    and bit != end_of_tree
    and descent.is_real(@forks() + [Int(bit)], @forks().size)
  claim @is_ready() and @forks() == (old self).forks() + [Int(bit)]

  @add_fork(bit)
  if @leaves.forks.size == batch_size { @store_batch() }
}

inline fn TreeBuilder.add_fork(edit self, bit: Bit) {
  proved require @is_ready() and descent.is_real(@forks() + [Int(bit)], @forks().size)
  claim @is_between_batches() and @forks() == (old self).forks() + [Int(bit)]
  claim @leaves.forks.size <= batch_size

  @leaves.add(bit)
  proof stays_stored((old self).layout(), @layout())
}

internal fn TreeBuilder.finish(take self) -> Tree {
  proved require @is_ready()
  claim result.forks() == @forks() + [end_of_tree]

  var builder = take self
  builder.add_fork(end_of_tree)
  builder.store_batch()
  spec layout = builder.layout()
  proof stored_leaves_are_bounded(layout)
  leaf_count = builder.loose_twigs.starts[0]
  end = Header {
    first_leaf: leaf_count,
    children_at: 0,
    packing: Packing.for_forks([]),
    fork_count: 0,
  }

  end.write(edit builder.branch_bytes)
  builder.limb_bytes.grow_by(node_reach, 0)
  builder.branch_bytes.grow_by(node_reach, 0)
  builder.twig_bytes.grow_by(padding, 0)
  Tree {
    crown: builder.crown.finish(),
    limb_bytes: builder.limb_bytes,
    branch_bytes: builder.branch_bytes,
    twig_bytes: builder.twig_bytes,
    layout: proof_only(layout),
  }
}

// Stores each branch and limb that can't grow any more.
simd fn TreeBuilder.store_batch(edit self) {
  proved require @is_between_batches() and @leaves.forks.size <= batch_size
  claim @is_between_batches() and @forks() == (old self).forks()
  claim @leaves.forks.size < max_leaves * max_leaves
  claim if @forks().last() == end_of_tree { @layout().is_complete() }

  leaves_before = @loose_twigs.starts[0]
  @cut_twigs(leaves_before)
  twigs_stored = @store_branches(leaves_before)
  branches_stored = @store_limbs()
  proof little_is_left(@layout())

  @leaves.forget(@loose_twigs.starts[twigs_stored] - leaves_before)
  @loose_twigs.forget(twigs_stored)
  @loose_branches.forget(branches_stored)
}

inline fn TreeBuilder.cut_twigs(edit self, leaves_before: Size) {
  proved require @is_between_batches() and @leaves.forks.size <= batch_size
  proved require leaves_before == @leaves.forgotten()
  claim @is_between_batches() and @has_same_leaves(old self) and @leaves.all.is_cut_up()

  proof stored_leaves_are_bounded(@layout())
  spec var before = @layout()
  while @leaves.cut() is some(twig) {
    invariant @is_between_batches() and @has_same_leaves(old self) and before == @layout()
    decreases @forks().size - @leaves.all.end()

    proof cuts.subtree_at(@leaves.all, before.leaf_cuts.above.size)
    @loose_twigs.add(leaves_before + twig.end, @leaves.fork_after(twig.end - 1))
    proof stays_stored(before, @layout())
    spec before = @layout()
  }
}

// Returns how many twigs are in the new branches.
inline fn TreeBuilder.store_branches(edit self, leaves_before: Size) -> Size {
  proved require @is_between_batches() and leaves_before == @leaves.forgotten()
  claim @is_caught_up() and identical(@leaves, old @leaves) and @loose_twigs.cutter.all.is_cut_up()
  claim @loose_twigs.cutter.forgotten() == (old @loose_twigs).cutter.forgotten()
  claim @loose_twigs.cutter.forgotten() + result == @loose_twigs.cutter.all.end()
  claim @loose_branches.cutter.forgotten() == @loose_branches.cutter.all.end()

  var stored = 0
  spec var before = @layout()
  while @loose_twigs.cutter.cut() is some(twig_span) {
    invariant @is_caught_up() and identical(@leaves, old @leaves) and before == @layout()
    decreases @loose_twigs.cutter.forks.size - stored

    proof stays_stored(before, @layout())
    @store_branch(twig_span, leaves_before)
    stored = twig_span.end
    spec before = @layout()
  }

  stored
}

// Returns how many branches are in the new limbs.
inline fn TreeBuilder.store_limbs(edit self) -> Size {
  proved require @is_caught_up()
    and @loose_branches.cutter.forgotten() == @loose_branches.cutter.all.end()
  claim @is_caught_up() and @loose_branches.cutter.all.is_cut_up()
  claim identical(@leaves, old @leaves) and identical(@loose_twigs, old @loose_twigs)
  claim @loose_branches.cutter.forgotten() + result == @loose_branches.cutter.all.end()

  var stored = 0
  spec var before = @layout()
  while @loose_branches.cutter.cut() is some(branch_span) {
    invariant @is_caught_up() and before == @layout()
    decreases @loose_branches.cutter.forks.size - stored

    proof stays_stored(before, @layout())
    @store_limb(branch_span)
    stored = branch_span.end
    spec before = @layout()
  }

  stored
}

inline fn TreeBuilder.store_branch(edit self, twig_span: Span, leaves_before: Size) {
  proved require @is_linked() and is_last_cut(@loose_twigs.cutter, twig_span, @branch_headers.size)
  proved require leaves_before == @leaves.forgotten() and leaves_before == @loose_twigs.starts[0]
  claim @is_linked() and @branch_headers.size == old @branch_headers.size + 1
  claim identical(@leaves, old @leaves) and identical(@loose_twigs, old @loose_twigs)
  claim @limb_headers == old @limb_headers
  claim @loose_branches.cutter.all.starts == (old @loose_branches).cutter.all.starts
  claim @loose_branches.cutter.forgotten() == (old @loose_branches).cutter.forgotten()

  spec before = @layout()
  spec branch = @branch_headers.size
  proof branch_is_real(before, branch)
  proof cuts.starts_rise(
    before.leaf_cuts,
    @loose_twigs.cutter.forgotten(),
    before.twig_cuts.starts[branch],
  )
  first_leaf = @loose_twigs.starts[twig_span.start]
  leaves = Span {
    start: first_leaf - leaves_before,
    end: @loose_twigs.starts[twig_span.end] - leaves_before,
  }

  packing = Packing.for_forks(@leaves.forks[leaves.start..leaves.end - 1])
  header = Header {
    first_leaf,
    children_at: @twig_bytes.size,
    packing,
    fork_count: twig_span.end - twig_span.start - 1,
  }

  prove @leaves.forks_between(leaves) == before.forks_in_branch(branch)
  prove @loose_twigs.cutter.forks_between(twig_span) == before.twig_cuts.inside(branch)
  proof branch_forks_fit(before, branch, packing)
  fork_after = @leaves.fork_after(leaves.end - 1)
  packing.pack(@leaves, leaves, edit @twig_bytes)
  leb128.put(edit @twig_bytes, u64(fork_after))
  @loose_twigs.write_node(header, twig_span, edit @branch_bytes)
  @loose_branches.add(@branch_bytes.size, fork_after)
  @branch_headers = proof_only(@branch_headers + [header])
  proof adds_branch(before, @layout(), header)
}

fn TreeBuilder.store_limb(edit self, branch_span: Span) {
  proved require @is_linked()
    and is_last_cut(@loose_branches.cutter, branch_span, @limb_headers.size)
  claim @is_linked() and @limb_headers.size == old @limb_headers.size + 1
  claim identical(@leaves, old @leaves) and identical(@loose_twigs, old @loose_twigs)
  claim identical(@loose_branches, old @loose_branches) and @branch_headers == old @branch_headers

  spec before = @layout()
  spec limb = @limb_headers.size
  proof stored_leaves_are_bounded(before)
  proof limb_is_real(before, limb)
  proof branch_starts_with_header(before, before.branch_cuts.starts[limb])
  forks = @loose_branches.cutter.forks[branch_span.start..branch_span.end - 1]
  children_at = @loose_branches.starts[branch_span.start]
  first_leaf = first_leaf_of(@branch_bytes, children_at)
  header = Header {
    first_leaf,
    children_at,
    packing: Packing.for_forks(forks),
    fork_count: forks.size,
  }

  prove @loose_branches.cutter.forks_between(branch_span) == before.branch_cuts.inside(limb)
  proof forks_fit(@loose_branches.cutter, branch_span, header.packing)
  @crown.add(@limb_bytes.size, @loose_branches.cutter.fork_after(branch_span.end - 1))
  @loose_branches.write_node(header, branch_span, edit @limb_bytes)
  @limb_headers = proof_only(@limb_headers + [header])
  proof adds_limb(before, @layout(), header)
}

// The twigs or the branches that don't have a node above them yet.
type Children {
  cutter: Cutter = Cutter.new(),
  // Where each starts, and then where the last one ends, in the units that their nodes use.
  starts: List<Size> = [0],
  // The same, including those that have been forgotten.
  all_starts: ProofOnly<List<Int>> = proof_only([0]),
}
  claim @all_starts.size == @cutter.all.forks.size + 1 and @starts.size == @cutter.forks.size + 1
  claim every at in 0..@starts.size { @starts[at] == @all_starts[@cutter.forgotten() + at] }
  claim are_near(@all_starts)

inline fn Children.add(edit self, end: Size, fork_after: Bit) {
  proved require 0 < end - @all_starts[@all_starts.size - 1] <= node_reach
  claim @cutter.all == (old @cutter).all.with_fork(fork_after)
  claim @cutter.forgotten() == (old @cutter).forgotten()
  claim @all_starts == old @all_starts + [Int(end)]

  @cutter.add(fork_after)
  @starts.push(end)
  @all_starts = proof_only(@all_starts + [Int(end)])
}

inline fn Children.write_node(self, header: Header, children: Span, edit out: List<u8>) {
  spec forks = @cutter.forks_between(children)
  spec starts =
    @all_starts[@cutter.forgotten() + children.start..@cutter.forgotten() + children.end + 1]

  proved require children.start < children.end <= @cutter.forks.size
  proved require header.can_be_written()
  proved require header.packing.is_valid() and header.fork_count == forks.size
  proved require every bit in forks { bits.can_be_set(bit) and header.packing.fits(bit) }
  claim out.size == old out.size + header.node_size() and out[..old out.size] == old out
  claim is_node(out[old out.size..], header, forks, starts)

  header.write(edit out)
  header.packing.pack(@cutter, children, edit out)
  first = @starts[children.start]

  out.put_le16s(@starts[children.start..children.end + 1], start => u16(start - first))
  proof makes_node(out[old out.size..], header, forks, starts)
}

fn Children.forget(edit self, count: Size) {
  proved require @cutter.forgotten() + count <= @cutter.all.end()
  claim @cutter.all == (old @cutter).all and @all_starts == old @all_starts
  claim @cutter.forgotten() == (old @cutter).forgotten() + count

  @cutter.forget(count)
  @starts.remove_range(0, count)
}

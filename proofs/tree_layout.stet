// Says what a tree's bytes hold, and proves that each step of its builder keeps that true.
part of tree

// Leaves are cut into twigs, the twigs into branches, and the branches into limbs. The branches and
// the limbs that have been stored each have a header, and a position in their bytes.
spec data Layout {
  leaves: Cuts,
  twigs: Cuts,
  branches: Cuts,
  branch_headers: List<Header>,
  limb_headers: List<Header>,
  // This also has where the last branch ends.
  branch_at: List<Int>,
  limb_at: List<Size>,
  twig_bytes: List<u8>,
  branch_bytes: List<u8>,
  limb_bytes: List<u8>,
}

// The node at `at` is for this subtree. `starts` says where each leaf of `cuts` starts.
spec fn has_node(
  bytes: [u8],
  at: Int,
  header: Header,
  cuts: Cuts,
  subtree: Int,
  starts: [Int],
) -> Bool {
  if not 0 <= subtree < cuts.starts.size - 1 { return false }
  (first, end) = (cuts.starts[subtree], cuts.starts[subtree + 1])
  0 <= first < end <= min(cuts.forks.size, starts.size - 1)
    and 0 <= at <= bytes.size - header.node_size()
    and is_node(
      bytes[at..at + header.node_size()],
      header,
      cuts.forks[first..end - 1],
      starts[first..end + 1],
    )
}

// The first leaf of a branch, or where the last branch's leaves end.
spec fn Layout.branch_start(self, branch: Int) -> Int {
  twig = @twigs.starts.get(branch) else 0
  @leaves.starts.get(twig) else 0
}

spec fn Layout.forks_in_branch(self, branch: Int) -> [Int] {
  (start, end) = (@branch_start(branch), @branch_start(branch + 1))
  if 0 <= start < end <= @leaves.forks.size { @leaves.forks[start..end - 1] } else { [] }
}

spec fn Layout.has_branch(self, branch: Int) -> Bool {
  if not 0 <= branch < min(@branch_headers.size, @branch_at.size - 1) { return false }
  (header, forks) = (@branch_headers[branch], @forks_in_branch(branch))
  twigs_end = header.children_at + header.packing.size_of(forks.size)
  has_node(@branch_bytes, @branch_at[branch], header, @twigs, branch, @leaves.starts)
    and header.first_leaf == @branch_start(branch)
    and @branch_start(branch) < @branch_start(branch + 1) <= @leaves.forks.size
    and twigs_end <= @twig_bytes.size
    and header.packing.unpack(@twig_bytes[header.children_at..twigs_end], forks.size) == forks
    and has_varint(@twig_bytes, twigs_end, @leaves.forks[@branch_start(branch + 1) - 1])
    and @branch_at[branch + 1] == @branch_at[branch] + header.node_size()
}

spec fn has_varint(bytes: [u8], at: Int, number: Int) -> Bool {
  number >= 0 and appears_at(bytes, leb128.encoding(number), at)
}

spec fn Layout.has_limb(self, limb: Int) -> Bool {
  if not 0 <= limb < min(@limb_headers.size, @limb_at.size) { return false }
  header = @limb_headers[limb]
  has_node(@limb_bytes, @limb_at[limb], header, @branches, limb, @branch_at)
    and header.children_at == @branch_at[@branches.starts[limb]]
    and @branches.starts[limb] < @branch_headers.size
    and header.first_leaf == @branch_headers[@branches.starts[limb]].first_leaf
}

spec fn Layout.has_nodes(self, branch_count: Int, limb_count: Int) -> Bool {
  opaque

  (every branch in 0..branch_count { @has_branch(branch) })
    and every limb in 0..limb_count { @has_limb(limb) }
}

// Each level is cut from the forks above the one below, and each node so far is stored.
spec fn Layout.is_sound(self) -> Bool {
  @leaves.is_valid()
    and @twigs.is_valid()
    and @branches.is_valid()
    and descent.are_real(@leaves.forks)
    and @twigs.forks == @leaves.above
    and @branch_headers.size <= @twigs.above.size
    and @branches.forks == @twigs.above[..@branch_headers.size]
    and @branch_at.size == @branch_headers.size + 1
    and @branch_at[0] == 0
    and @branch_at[@branch_headers.size] == @branch_bytes.size
    and header_size * @branch_headers.size <= @branch_bytes.size <= 1 << 48
    and @limb_headers.size == @limb_at.size
    and @limb_at.size <= @branches.above.size
    and @has_nodes(@branch_headers.size, @limb_headers.size)
}

// The tree has ended, and all of it is stored.
spec fn Layout.is_complete(self) -> Bool {
  @is_sound()
    and @leaves.forks.last() == end_of_tree
    and @branches.above.last() == end_of_tree
    and @leaves.is_complete()
    and @twigs.is_complete()
    and @branches.is_complete()
    and @branch_headers.size == @twigs.above.size
    and @limb_headers.size == @branches.above.size
    and descent.are_real(@branches.above)
}

// A tree's bytes go on past these, so that a descent can read more than it needs. The branches are
// followed by a header that says where the leaves end.
spec fn Layout.is_padded_in(self, limbs: [u8], branches: [u8], twigs: [u8]) -> Bool {
  end = @branch_bytes.size
  @limb_bytes.is_prefix_of(limbs)
    and @limb_bytes.size + node_reach <= limbs.size
    and @branch_bytes.is_prefix_of(branches)
    and end + node_reach <= branches.size
    and @twig_bytes.is_prefix_of(twigs)
    and @twig_bytes.size + padding <= twigs.size
    and branches[end] == 0
    and branches[end..end + header_size].load_le64(0) >> 8 == @leaves.forks.size
}

spec fn TreeBuilder.layout(self) -> Layout {
  Layout {
    leaves: @leaves.all,
    twigs: @loose_twigs.cutter.all,
    branches: @loose_branches.cutter.all,
    branch_headers: @branch_headers,
    limb_headers: @limb_headers,
    branch_at: @loose_branches.all_starts,
    limb_at: @crown.leaves,
    twig_bytes: @twigs,
    branch_bytes: @branches,
    limb_bytes: @limbs,
  }
}

spec fn TreeBuilder.is_linked(self) -> Bool {
  @layout().is_sound()
    and @loose_twigs.all_starts == @leaves.all.starts
    and @crown.in_order == @loose_branches.cutter.all.above[..@limb_headers.size]
    and (@crown.leaves.size == 0 or @crown.leaves[@crown.leaves.size - 1] < @limbs.size)
}

// Each branch and each limb that has been cut has also been stored.
spec fn TreeBuilder.is_caught_up(self) -> Bool {
  @is_linked()
    and @branch_headers.size == @loose_twigs.cutter.all.above.size
    and @limb_headers.size == @loose_branches.cutter.all.above.size
}

// Also, just what has been stored has been forgotten.
spec fn TreeBuilder.is_between_batches(self) -> Bool {
  @is_caught_up()
    and @leaves.forgotten() == @loose_twigs.starts[0]
    and @loose_twigs.cutter.forgotten() == @loose_twigs.cutter.all.end()
    and @loose_branches.cutter.forgotten() == @loose_branches.cutter.all.end()
}

spec fn TreeBuilder.has_same_leaves(self, other: TreeBuilder) -> Bool {
  @forks() == other.forks() and @leaves.forks.size == other.leaves.forks.size
}

// These children are the cutter's latest subtree, which has this position among all its subtrees.
spec fn is_last_cut(cutter: Cutter, children: Span, subtree: Int) -> Bool {
  0 <= subtree
    and cutter.all.above.size == subtree + 1
    and cutter.all.starts[subtree] == cutter.forgotten() + children.start
    and cutter.all.starts[subtree + 1] == cutter.forgotten() + children.end
}

spec fn cuts_grow(before: Cuts, after: Cuts) -> Bool {
  before.forks.is_prefix_of(after.forks) and before.starts.is_prefix_of(after.starts)
}

// Building only ever adds to the end of each part.
spec fn Layout.grows_to(self, after: Layout) -> Bool {
  cuts_grow(@leaves, after.leaves)
    and cuts_grow(@twigs, after.twigs)
    and cuts_grow(@branches, after.branches)
    and @branch_headers.is_prefix_of(after.branch_headers)
    and @limb_headers.is_prefix_of(after.limb_headers)
    and @branch_at.is_prefix_of(after.branch_at)
    and @limb_at.is_prefix_of(after.limb_at)
    and @twig_bytes.is_prefix_of(after.twig_bytes)
    and @branch_bytes.is_prefix_of(after.branch_bytes)
    and @limb_bytes.is_prefix_of(after.limb_bytes)
}

proof fn stays_stored(before: Layout, after: Layout) {
  require before.has_nodes(before.branch_headers.size, before.limb_headers.size)
  require before.grows_to(after)
  claim after.has_nodes(before.branch_headers.size, before.limb_headers.size)
}

proof fn adds_branch(before: Layout, after: Layout, header: Header) {
  spec branch = before.branch_headers.size
  spec forks = before.forks_in_branch(branch)
  spec twigs_end = header.children_at + header.packing.size_of(forks.size)

  require before.is_sound(), before.grows_to(after), before.twigs.is_subtree(branch)
  require after.leaves == before.leaves, after.twigs == before.twigs
  require after.branch_headers == before.branch_headers + [header],
    after.branch_at.size == branch + 2
  require header.first_leaf == before.branch_start(branch),
    header.children_at == before.twig_bytes.size
  require has_varint(after.twig_bytes, twigs_end, before.twigs.above[branch])
  require header.packing.unpack(after.twig_bytes[header.children_at..twigs_end], forks.size)
    == forks
  require after.branch_at[branch + 1] == after.branch_bytes.size
  require after.branch_bytes.size == before.branch_bytes.size + header.node_size()
  require is_node(
    after.branch_bytes[before.branch_bytes.size..],
    header,
    before.twigs.inside(branch),
    before.leaves.starts[before.twigs.starts[branch]..before.twigs.starts[branch + 1] + 1],
  )

  claim after.has_nodes(branch + 1, before.limb_headers.size)

  stays_stored(before, after)
  branch_is_real(before, branch)
}

proof fn adds_limb(before: Layout, after: Layout, header: Header) {
  spec limb = before.limb_headers.size
  spec first = before.branches.starts[limb]

  require before.is_sound(), before.grows_to(after), before.branches.is_subtree(limb)
  require after.branches == before.branches, after.branch_at == before.branch_at
  require after.limb_headers == before.limb_headers + [header]
  require after.limb_at.size == limb + 1, after.limb_at[limb] == before.limb_bytes.size
  require header.children_at == before.branch_at[first]
  require header.first_leaf == before.branch_headers[first].first_leaf
  require after.limb_bytes.size == before.limb_bytes.size + header.node_size()
  require is_node(
    after.limb_bytes[before.limb_bytes.size..],
    header,
    before.branches.inside(limb),
    before.branch_at[first..before.branches.starts[limb + 1] + 1],
  )

  claim after.has_nodes(before.branch_headers.size, limb + 1)

  stays_stored(before, after)
}

// A branch has at most 4,096 leaves and takes some bytes, so memory runs out before counts
// overflow.
proof fn counts_fit(layout: Layout) {
  require layout.is_sound()
  claim 0 <= layout.branch_start(layout.branch_headers.size) <= (1 << 56) / 10 * 9

  cuts.starts_rise(layout.twigs, 0, layout.branch_headers.size)
  cuts.starts_rise(layout.leaves, 0, layout.twigs.starts[layout.branch_headers.size])
}

pub proof fn count_fits(builder: TreeBuilder) {
  require builder.is_ready()
  claim builder.forks().size + 2 < 1 << 56

  counts_fit(builder.layout())
}

proof fn branch_is_real(layout: Layout, branch: Int) {
  spec start = layout.branch_start(branch)
  spec end = layout.branch_start(branch + 1)

  require layout.is_sound(), 0 <= branch < layout.twigs.above.size

  claim layout.twigs.is_subtree(branch)
    and 0 <= start < end <= layout.leaves.forks.size
    and layout.twigs.above[branch] == layout.leaves.forks[end - 1]

  claim every bit in layout.forks_in_branch(branch) { bit % 16 >= 7 }
}

// The forks between a branch's twigs are among those between its leaves.
proof fn branch_forks_fit(layout: Layout, branch: Int, packing: Packing) {
  require layout.is_sound(), layout.twigs.is_subtree(branch)
  require every bit in layout.forks_in_branch(branch) { packing.fits(bit) }
  claim every bit in layout.twigs.inside(branch) { bit % 16 >= 7 and packing.fits(bit) }

  (first, end) = (layout.twigs.starts[branch], layout.twigs.starts[branch + 1])
  prove every twig in first..end - 1 {
    layout.twigs.forks[twig] % 16 >= 7 and packing.fits(layout.twigs.forks[twig])
  } by {
    cuts.starts_rise(layout.leaves, first, twig + 1)
    cuts.starts_rise(layout.leaves, twig + 1, end)
  }
}

// A packing that fits a cutter's two-byte forks fits the bits that they stand for.
proof fn forks_fit(cutter: Cutter, leaves: Span, packing: Packing) {
  require leaves.start < leaves.end <= cutter.forks.size
  require every bit in cutter.forks[leaves.start..leaves.end - 1] { packing.fits(bit) }
  claim every at, bit in cutter.forks_between(leaves) { packing.fits(bit) } by {
    prove packing.fits(cutter.forks[leaves.start..leaves.end - 1][at])
  }
}

proof fn all_are_real(layout: Layout) {
  require layout.is_sound()
  claim descent.are_real(layout.twigs.forks) and descent.are_real(layout.branches.forks)
  claim descent.are_real(layout.branches.above)

  cuts.real_above(layout.leaves)
}

proof fn limb_is_real(layout: Layout, limb: Int) {
  require layout.is_sound(), 0 <= limb < layout.branches.above.size
  claim layout.branches.is_subtree(limb)
    and every bit in layout.branches.inside(limb) { bit % 16 >= 7 }

  all_are_real(layout)
}

proof fn branch_starts_with_header(layout: Layout, branch: Int) {
  spec at = layout.branch_at[branch]
  spec header = layout.branch_headers[branch]

  require layout.is_sound(), 0 <= branch < layout.branch_headers.size

  claim 0 <= at <= layout.branch_bytes.size - header_size
    and header.is_in(layout.branch_bytes[at..at + header_size])
}

// Once all that can be cut is stored, few leaves are outside the branches, and none if the tree has
// ended.
proof fn little_is_left(layout: Layout) {
  spec stored = layout.branch_start(layout.branch_headers.size)

  require layout.is_sound(), layout.branch_headers.size == layout.twigs.above.size
  require layout.limb_headers.size == layout.branches.above.size
  require layout.leaves.is_cut_up(), layout.twigs.is_cut_up(), layout.branches.is_cut_up()

  claim stored <= layout.leaves.end(), layout.leaves.forks.size - stored < max_leaves * max_leaves
  claim if layout.leaves.forks.last() == end_of_tree { layout.is_complete() }

  cuts.starts_rise(layout.leaves, layout.twigs.end(), layout.leaves.above.size)
  all_are_real(layout)
}

// Says what a tree's bytes hold, and proves that each step of its builder keeps that true.
part of tree

// Leaves are cut into twigs, the twigs into branches, and the branches into limbs. The branches and
// the limbs that have been stored each have a header, and a position in their bytes.
spec data Layout {
  // How the leaves, the twigs and the branches are each cut.
  leaf_cuts: Cuts,
  twig_cuts: Cuts,
  branch_cuts: Cuts,
  branch_headers: List<Header>,
  limb_headers: List<Header>,
  // This also has where the last branch ends.
  branch_at: List<Int>,
  limb_at: List<Size>,
  twig_bytes: List<u8>,
  branch_bytes: List<u8>,
  limb_bytes: List<u8>,
}

// The node at `at` is for this subtree. `starts` says where each leaf of `cuts` starts.
spec fn has_node(
  bytes: [u8],
  at: Int,
  header: Header,
  cuts: Cuts,
  subtree: Int,
  starts: [Int],
) -> Bool {
  if not 0 <= subtree < cuts.starts.size - 1 { return false }
  (first, end) = (cuts.starts[subtree], cuts.starts[subtree + 1])
  0 <= first < end <= min(cuts.forks.size, starts.size - 1)
    and 0 <= at <= bytes.size - header.node_size()
    and is_node(
      bytes[at..at + header.node_size()],
      header,
      cuts.forks[first..end - 1],
      starts[first..end + 1],
    )
}

// The first leaf of a branch, or where the last branch's leaves end.
spec fn Layout.branch_start(self, branch: Int) -> Int {
  twig = @twig_cuts.starts.get(branch) else 0
  @leaf_cuts.starts.get(twig) else 0
}

spec fn Layout.forks_in_branch(self, branch: Int) -> [Int] {
  (start, end) = (@branch_start(branch), @branch_start(branch + 1))
  if 0 <= start < end <= @leaf_cuts.forks.size { @leaf_cuts.forks[start..end - 1] } else { [] }
}

spec fn Layout.has_branch(self, branch: Int) -> Bool {
  if not 0 <= branch < min(@branch_headers.size, @branch_at.size - 1) { return false }
  (header, forks) = (@branch_headers[branch], @forks_in_branch(branch))
  twigs_end = header.children_at + header.packing.size_of(forks.size)
  has_node(@branch_bytes, @branch_at[branch], header, @twig_cuts, branch, @leaf_cuts.starts)
    and header.first_leaf == @branch_start(branch)
    and @branch_start(branch) < @branch_start(branch + 1) <= @leaf_cuts.forks.size
    and twigs_end <= @twig_bytes.size
    and header.packing.unpack(@twig_bytes[header.children_at..twigs_end], forks.size) == forks
    and has_varint(@twig_bytes, twigs_end, @leaf_cuts.forks[@branch_start(branch + 1) - 1])
    and @branch_at[branch + 1] == @branch_at[branch] + header.node_size()
}

spec fn has_varint(bytes: [u8], at: Int, number: Int) -> Bool {
  number >= 0 and appears_at(bytes, leb128.encoding(number), at)
}

spec fn Layout.has_limb(self, limb: Int) -> Bool {
  if not 0 <= limb < min(@limb_headers.size, @limb_at.size) { return false }
  header = @limb_headers[limb]
  has_node(@limb_bytes, @limb_at[limb], header, @branch_cuts, limb, @branch_at)
    and header.children_at == @branch_at[@branch_cuts.starts[limb]]
    and @branch_cuts.starts[limb] < @branch_headers.size
    and header.first_leaf == @branch_headers[@branch_cuts.starts[limb]].first_leaf
}

spec fn Layout.has_nodes(self, branch_count: Int, limb_count: Int) -> Bool {
  opaque

  (every branch in 0..branch_count { @has_branch(branch) })
    and every limb in 0..limb_count { @has_limb(limb) }
}

// Each level is cut from the forks above the one below, and each node so far is stored.
spec fn Layout.is_sound(self) -> Bool {
  @leaf_cuts.is_valid()
    and @twig_cuts.is_valid()
    and @branch_cuts.is_valid()
    and descent.are_real(@leaf_cuts.forks)
    and @twig_cuts.forks == @leaf_cuts.above
    and @branch_headers.size <= @twig_cuts.above.size
    and @branch_cuts.forks == @twig_cuts.above[..@branch_headers.size]
    and @branch_at.size == @branch_headers.size + 1
    and @branch_at[0] == 0
    and @branch_at[@branch_headers.size] == @branch_bytes.size
    and header_size * @branch_headers.size <= @branch_bytes.size <= max_list_size
    and @limb_headers.size == @limb_at.size
    and @limb_at.size <= @branch_cuts.above.size
    and @has_nodes(@branch_headers.size, @limb_headers.size)
}

// The tree has ended, and all of it is stored.
spec fn Layout.is_complete(self) -> Bool {
  @is_sound()
    and @leaf_cuts.forks.last() == end_of_tree
    and @branch_cuts.above.last() == end_of_tree
    and @leaf_cuts.is_complete()
    and @twig_cuts.is_complete()
    and @branch_cuts.is_complete()
    and @branch_headers.size == @twig_cuts.above.size
    and @limb_headers.size == @branch_cuts.above.size
    and descent.are_real(@branch_cuts.above)
}

// A tree's bytes go on past these, so that a descent can read more than it needs. The branches are
// followed by a header that says where the leaves end.
spec fn Layout.is_padded_in(self, limb_bytes: [u8], branch_bytes: [u8], twig_bytes: [u8]) -> Bool {
  end = @branch_bytes.size
  @limb_bytes.is_prefix_of(limb_bytes)
    and @limb_bytes.size + node_reach <= limb_bytes.size
    and @branch_bytes.is_prefix_of(branch_bytes)
    and end + node_reach <= branch_bytes.size
    and @twig_bytes.is_prefix_of(twig_bytes)
    and @twig_bytes.size + padding <= twig_bytes.size
    and branch_bytes[end] == 0
    and branch_bytes[end..end + header_size].load_le64(0) >> 8 == @leaf_cuts.forks.size
}

spec fn TreeBuilder.layout(self) -> Layout {
  Layout {
    leaf_cuts: @leaves.all,
    twig_cuts: @loose_twigs.cutter.all,
    branch_cuts: @loose_branches.cutter.all,
    branch_headers: @branch_headers,
    limb_headers: @limb_headers,
    branch_at: @loose_branches.all_starts,
    limb_at: @crown.leaves,
    twig_bytes: @twig_bytes,
    branch_bytes: @branch_bytes,
    limb_bytes: @limb_bytes,
  }
}

spec fn TreeBuilder.is_linked(self) -> Bool {
  @layout().is_sound()
    and @loose_twigs.all_starts == @leaves.all.starts
    and @crown.in_order == @loose_branches.cutter.all.above[..@limb_headers.size]
    and (@crown.leaves.size == 0 or @crown.leaves[@crown.leaves.size - 1] < @limb_bytes.size)
}

// Each branch and each limb that has been cut has also been stored.
spec fn TreeBuilder.is_caught_up(self) -> Bool {
  @is_linked()
    and @branch_headers.size == @loose_twigs.cutter.all.above.size
    and @limb_headers.size == @loose_branches.cutter.all.above.size
}

// Also, just what has been stored has been forgotten.
spec fn TreeBuilder.is_between_batches(self) -> Bool {
  @is_caught_up()
    and @leaves.forgotten() == @loose_twigs.starts[0]
    and @loose_twigs.cutter.forgotten() == @loose_twigs.cutter.all.end()
    and @loose_branches.cutter.forgotten() == @loose_branches.cutter.all.end()
}

spec fn TreeBuilder.has_same_leaves(self, other: TreeBuilder) -> Bool {
  @forks() == other.forks() and @leaves.forks.size == other.leaves.forks.size
}

// These children are the cutter's latest subtree, which has this position among all its subtrees.
spec fn is_last_cut(cutter: Cutter, children: Span, subtree: Int) -> Bool {
  0 <= subtree
    and cutter.all.above.size == subtree + 1
    and cutter.all.starts[subtree] == cutter.forgotten() + children.start
    and cutter.all.starts[subtree + 1] == cutter.forgotten() + children.end
}

spec fn cuts_grow(before: Cuts, after: Cuts) -> Bool {
  before.forks.is_prefix_of(after.forks) and before.starts.is_prefix_of(after.starts)
}

// Building only ever adds to the end of each part.
spec fn Layout.grows_to(self, after: Layout) -> Bool {
  cuts_grow(@leaf_cuts, after.leaf_cuts)
    and cuts_grow(@twig_cuts, after.twig_cuts)
    and cuts_grow(@branch_cuts, after.branch_cuts)
    and @branch_headers.is_prefix_of(after.branch_headers)
    and @limb_headers.is_prefix_of(after.limb_headers)
    and @branch_at.is_prefix_of(after.branch_at)
    and @limb_at.is_prefix_of(after.limb_at)
    and @twig_bytes.is_prefix_of(after.twig_bytes)
    and @branch_bytes.is_prefix_of(after.branch_bytes)
    and @limb_bytes.is_prefix_of(after.limb_bytes)
}

proof fn stays_stored(before: Layout, after: Layout) {
  require before.has_nodes(before.branch_headers.size, before.limb_headers.size)
  require before.grows_to(after)
  claim after.has_nodes(before.branch_headers.size, before.limb_headers.size)
}

proof fn adds_branch(before: Layout, after: Layout, header: Header) {
  spec branch = before.branch_headers.size
  spec forks = before.forks_in_branch(branch)
  spec twigs_end = header.children_at + header.packing.size_of(forks.size)

  require before.is_sound(), before.grows_to(after), before.twig_cuts.is_subtree(branch)
  require after.leaf_cuts == before.leaf_cuts, after.twig_cuts == before.twig_cuts
  require after.branch_headers == before.branch_headers + [header],
    after.branch_at.size == branch + 2
  require header.first_leaf == before.branch_start(branch),
    header.children_at == before.twig_bytes.size
  require has_varint(after.twig_bytes, twigs_end, before.twig_cuts.above[branch])
  require header.packing.unpack(after.twig_bytes[header.children_at..twigs_end], forks.size)
    == forks
  require after.branch_at[branch + 1] == after.branch_bytes.size
  require after.branch_bytes.size == before.branch_bytes.size + header.node_size()
  require is_node(
    after.branch_bytes[before.branch_bytes.size..],
    header,
    before.twig_cuts.inside(branch),
    before.leaf_cuts.starts[
      before.twig_cuts.starts[branch]..before.twig_cuts.starts[branch + 1] + 1
    ],
  )

  claim after.has_nodes(branch + 1, before.limb_headers.size)

  stays_stored(before, after)
  branch_is_real(before, branch)
}

proof fn adds_limb(before: Layout, after: Layout, header: Header) {
  spec limb = before.limb_headers.size
  spec first = before.branch_cuts.starts[limb]

  require before.is_sound(), before.grows_to(after), before.branch_cuts.is_subtree(limb)
  require after.branch_cuts == before.branch_cuts, after.branch_at == before.branch_at
  require after.limb_headers == before.limb_headers + [header]
  require after.limb_at.size == limb + 1, after.limb_at[limb] == before.limb_bytes.size
  require header.children_at == before.branch_at[first]
  require header.first_leaf == before.branch_headers[first].first_leaf
  require after.limb_bytes.size == before.limb_bytes.size + header.node_size()
  require is_node(
    after.limb_bytes[before.limb_bytes.size..],
    header,
    before.branch_cuts.inside(limb),
    before.branch_at[first..before.branch_cuts.starts[limb + 1] + 1],
  )

  claim after.has_nodes(before.branch_headers.size, limb + 1)
}

// Memory runs out before a count overflows. A branch has at most 4,096 leaves, and takes at least
// 18 bytes of one list, so the stored leaves come to at most 8/9 of the largest Size.
const max_stored_leaves = max_size / 10 * 9

proof fn stored_leaves_are_bounded(layout: Layout) {
  require layout.is_sound()
  claim 0 <= layout.branch_start(layout.branch_headers.size) <= max_stored_leaves

  cuts.starts_rise(layout.twig_cuts, 0, layout.branch_headers.size)
  cuts.starts_rise(layout.leaf_cuts, 0, layout.twig_cuts.starts[layout.branch_headers.size])
}

// One more leaf still leaves a count that fits in a Size.
pub proof fn has_room_for_a_leaf(builder: TreeBuilder) {
  require builder.is_ready()
  claim builder.forks().size + 2 < max_size

  stored_leaves_are_bounded(builder.layout())
}

proof fn branch_is_real(layout: Layout, branch: Int) {
  spec start = layout.branch_start(branch)
  spec end = layout.branch_start(branch + 1)

  require layout.is_sound(), 0 <= branch < layout.twig_cuts.above.size

  claim layout.twig_cuts.is_subtree(branch)
    and 0 <= start < end <= layout.leaf_cuts.forks.size
    and layout.twig_cuts.above[branch] == layout.leaf_cuts.forks[end - 1]

  claim every bit in layout.forks_in_branch(branch) { bits.can_be_set(bit) }
}

// The forks between a branch's twigs are among those between its leaves.
proof fn branch_forks_fit(layout: Layout, branch: Int, packing: Packing) {
  require layout.is_sound(), layout.twig_cuts.is_subtree(branch)
  require every bit in layout.forks_in_branch(branch) { packing.fits(bit) }
  claim every bit in layout.twig_cuts.inside(branch) { bits.can_be_set(bit) and packing.fits(bit) }

  (first, end) = (layout.twig_cuts.starts[branch], layout.twig_cuts.starts[branch + 1])
  prove every twig in first..end - 1 {
    bits.can_be_set(layout.twig_cuts.forks[twig]) and packing.fits(layout.twig_cuts.forks[twig])
  } by {
    cuts.starts_rise(layout.leaf_cuts, first, twig + 1)
    cuts.starts_rise(layout.leaf_cuts, twig + 1, end)
  }
}

// A packing that fits a cutter's two-byte forks fits the bits that they stand for.
proof fn forks_fit(cutter: Cutter, leaves: Span, packing: Packing) {
  require leaves.start < leaves.end <= cutter.forks.size
  require every bit in cutter.forks[leaves.start..leaves.end - 1] { packing.fits(bit) }
  claim every at, bit in cutter.forks_between(leaves) { packing.fits(bit) } by {
    prove packing.fits(cutter.forks[leaves.start..leaves.end - 1][at])
  }
}

proof fn all_are_real(layout: Layout) {
  require layout.is_sound()
  claim descent.are_real(layout.twig_cuts.forks) and descent.are_real(layout.branch_cuts.forks)
  claim descent.are_real(layout.branch_cuts.above)

  cuts.real_above(layout.leaf_cuts)
}

proof fn limb_is_real(layout: Layout, limb: Int) {
  require layout.is_sound(), 0 <= limb < layout.branch_cuts.above.size
  claim layout.branch_cuts.is_subtree(limb)
    and every bit in layout.branch_cuts.inside(limb) { bits.can_be_set(bit) }

  all_are_real(layout)
}

proof fn branch_starts_with_header(layout: Layout, branch: Int) {
  spec at = layout.branch_at[branch]
  spec header = layout.branch_headers[branch]

  require layout.is_sound(), 0 <= branch < layout.branch_headers.size

  claim 0 <= at <= layout.branch_bytes.size - header_size
    and header.is_in(layout.branch_bytes[at..at + header_size])
}

// Once all that can be cut is stored, few leaves are outside the branches, and none if the tree has
// ended.
proof fn little_is_left(layout: Layout) {
  spec stored = layout.branch_start(layout.branch_headers.size)

  require layout.is_sound(), layout.branch_headers.size == layout.twig_cuts.above.size
  require layout.limb_headers.size == layout.branch_cuts.above.size
  require layout.leaf_cuts.is_cut_up(), layout.twig_cuts.is_cut_up(), layout.branch_cuts.is_cut_up()

  claim stored <= layout.leaf_cuts.end(),
    layout.leaf_cuts.forks.size - stored < max_leaves * max_leaves
  claim if layout.leaf_cuts.forks.last() == end_of_tree { layout.is_complete() }

  cuts.starts_rise(layout.leaf_cuts, layout.twig_cuts.end(), layout.leaf_cuts.above.size)
  all_are_real(layout)
}

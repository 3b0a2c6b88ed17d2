// A blind Patricia tree: its shape and the bit to test at each fork, with no references.
//
// The leaves are the archive's positions, in order. Between each two neighbors there's one fork,
// which tests the first bit where their references differ. The fork with the earliest bit is the
// root, and those on either side of it make its two subtrees in the same way.
//
// So the forks' bits, listed from left to right, already give the shape, and a small subtree is
// stored as just that list. A twig is a subtree of up to 64 leaves, a branch is one of up to 64
// twigs, and a limb is one of up to 64 branches. The forks above the limbs are the crown.
//
// A large tree mostly waits for memory. The crown and the limbs are small enough to stay in the
// cache, so a descent only waits for one branch and one twig.

import leb128
import ./bits { Bit }
import ./crown { Crown, CrownBuilder }
import ./proofs/cuts { Cuts }
import ./cutter { Cutter, end_of_tree, max_leaves }
import ./proofs/descent
import ./packing { Lane, Packing, Query, Window, padding, window_size }

part proofs/tree_nodes, proofs/tree_layout, proofs/tree_reading

pub type Span = cutter.Span

// How many leaves a builder collects before it cuts them up.
const batch_size = 16_384

pub type Tree {
  // Its leaves are where the limbs' nodes are.
  crown: Crown,
  limbs: List<u8>,
  // A node for each branch, and then one that only says where the leaves end.
  branches: List<u8>,
  // The packed forks between each branch's leaves, and then the fork after the branch as a varint.
  // Only a `Walk` reads that one, which it couldn't easily get from the crown's tables.
  twigs: List<u8>,
  layout: ProofOnly<Layout>,
}
  claim @layout.is_complete() and @layout.is_padded_in(@limbs, @branches, @twigs)
  claim @crown.forks() == @layout.branches.above and @crown.leaves() == @layout.limb_at

// Item i is the bit of the fork after leaf i. The last is `end_of_tree`.
pub spec fn Tree.forks(self) -> [Int] { @layout.leaves.forks }

// The forks that are between two leaves.
pub spec fn Tree.inner_forks(self) -> [Int] {
  claim descent.are_real(result) and result.last() != end_of_tree

  @forks()[..@forks().size - 1]
}

pub spec fn Tree.leads_to(self, leaf: Int, partial: [u8]) -> Bool {
  leaf < @forks().size and descent.leads_to(@forks(), leaf, partial)
}

pub spec fn Tree.leads_to_all(self, leaves: Span, partial: [u8]) -> Bool {
  leaves.end <= @forks().size
    and descent.leads_to_all(@forks(), leaves.start, leaves.end - 1, partial)
}

// A limb or a branch, which is stored as bytes so that it's all in one place. The header is
// followed by the forks between the children, and then by two bytes for where each child starts,
// and two for where the last one ends. A limb counts those in bytes of `branches`, and a branch in
// leaves.
type Header {
  first_leaf: Size,
  // Where the first child is stored.
  children_at: Size,
  packing: Packing,
  fork_count: Lane,
}

// Each of the two sizes shares eight bytes with a small field. Then comes the packing's base.
const header_size = 18

// A node is read as this many bytes, which is the largest that one can be. Then its parts seldom
// need guards of their own.
const node_reach = header_size + 8 * (max_leaves - 1) + 2 * (max_leaves + 1)

inline fn Header.write(self, edit out: List<u8>) {
  proved require @first_leaf < 1 << 56 and @children_at < 1 << 56
  claim out.size == old out.size + header_size and out[..old out.size] == old out
  claim @is_in(out[old out.size..])

  out.put_le64((u64(@first_leaf) << 8) | u64(@fork_count))
  out.put_le64((u64(@children_at) << 8) | @packing.width)
  out.put_le16(@packing.base)
}

fn first_leaf_of(nodes: [u8], at: Size) -> Size {
  proved require at + header_size <= nodes.size
  claim result == nodes[at..at + header_size].load_le64(0) >> 8

  Int(nodes.load_le64(at) >> 8)
}

// `rest` starts with what follows the header. `position` says which limb or branch this is.
type Node { header: Header, rest: [u8], position: ProofOnly<Int> }
  where rest.size == node_reach - header_size

inline fn Node.read(nodes: [u8], at: Int, position: ProofOnly<Int>) -> Node {
  proved require 0 <= at <= nodes.size - node_reach and nodes[at] < max_leaves
  claim result.is_read_from(nodes, at) and result.position == position

  bytes = nodes[at..at + node_reach]
  header = Header {
    first_leaf: first_leaf_of(bytes, 0),
    children_at: Int(bytes.load_le64(8) >> 8),
    packing: Packing { base: bytes.load_le16(16), width: bytes[8] },
    fork_count: bytes[0],
  }

  Node { header, rest: bytes[header_size..], position }
}

inline fn Node.child_start(self, child: Size) -> Size {
  proved require @header.packing.is_valid() and child <= @header.fork_count + 1
  claim result == @header.start_in(@rest, child)

  @rest.load_le16(@header.fork_count * Int(@header.packing.width) + 2 * child)
}

inline fn Node.first_child(self, query: Query, window: Window) -> Lane {
  proved require @can_descend() and window.shows(query.partial(), @header.packing.base)
  claim descent.leads_to(@forks(), result, query.partial())

  // A small tree's limb and branch have one child each.
  if @header.fork_count == 0 { return 0 }

  @header.packing.first_leaf(@rest, @header.fork_count, query, window)
}

inline fn Node.last_child(self, first: Lane, query: Query, window: Window) -> Lane {
  proved require @can_descend() and window.shows(query.partial(), @header.packing.base)
  proved require first <= @header.fork_count
  claim descent.runs_to(@forks(), first, result, query.partial())

  @header.packing.last_leaf(@rest, @header.fork_count, first, query, window)
}

// Returns the leaves whose references start with `partial`, if there are any. If there are none it
// still returns some leaves, since it can't see the bits that no fork tests. So either all the
// leaves that it returns match or none do, and reading one of them settles which.
pub fn Tree.descend(self, partial: [u8]) -> Span {
  claim @leads_to_all(result, partial)

  with_query(partial, query => @leaves_for(query))
}

// Returns the first of those leaves, with less work.
pub fn Tree.descend_to_first(self, partial: [u8]) -> Size {
  claim @leads_to(result, partial)

  with_query(partial, query => @first_leaf_for(query))
}

inline fn with_query<T: Plain>(partial: [u8], look_up: fn(Query) -> T) -> T {
  if partial.size >= window_size { return look_up(Query { bytes: partial, size: partial.size }) }

  var padded = [u8(0); window_size]
  padded[..partial.size].copy_from(partial)
  look_up(Query { bytes: padded, size: partial.size })
}

// The shorter this is, the more of the next lookup the processor can run while this one waits for
// its twig. So it leaves the unusual nodes to the other descent.
simd fn Tree.first_leaf_for(self, query: Query) -> Int {
  claim @leads_to(result, query.partial())

  limb = @limb_at(@crown.first_leaf(query))
  if limb.header.packing.width != 1 or limb.header.fork_count == 0 {
    return @first_leaf_slowly(query)
  }

  child = limb.first_child(query, Window.new(query, limb.header.packing.base))
  proof cuts.leads_in_stages(@layout.branches, limb.position, child, query.partial())
  branch = @branch_of(limb, child)
  packing = branch.header.packing
  if packing.width != 1 { return @first_leaf_slowly(query) }

  window = Window.new(query, packing.base)
  first_twig = packing.first_leaf(branch.rest, branch.header.fork_count, query, window)
  proof cuts.leads_in_stages(@layout.twigs, branch.position, first_twig, query.partial())
  twig = @twig_of(branch, first_twig)
  first = packing.first_leaf(twig.forks, twig.fork_count, query, window)
  proof cuts.leads_in_stages(@layout.leaves, twig.position, first, query.partial())
  twig.first_leaf + first
}

fn Tree.first_leaf_slowly(self, query: Query) -> Int {
  claim @leads_to(result, query.partial())

  @leaves_for(query).start
}

simd fn Tree.leaves_for(self, query: Query) -> Span {
  claim @leads_to_all(result, query.partial())

  (first_limb, last_limb) = @crown.first_and_last_leaf(query)
  limb = @limb_at(first_limb)
  if first_limb != last_limb {
    last = @limb_at(last_limb)
    proof leads_to_limbs(@layout, limb.position, last.position, query.partial())
    end = @branch_of(last, last.header.fork_count + 1).header.first_leaf
    return Span { start: limb.header.first_leaf, end }
  }

  window = Window.new(query, limb.header.packing.base)
  first = limb.first_child(query, window)
  last = limb.last_child(first, query, window)
  proof cuts.leads_within_subtree(@layout.branches, limb.position, first, last, query.partial())
  branch = @branch_of(limb, first)
  if first == last { return @leaves_in_branch(branch, query) }
  proof leads_to_branches(@layout, branch.position, branch.position + last - first, query.partial())
  Span { start: branch.header.first_leaf, end: @branch_of(limb, last + 1).header.first_leaf }
}

inline fn Tree.leaves_in_branch(self, branch: Node, query: Query) -> Span {
  proved require @layout.is_branch(branch)
  proved require descent.leads_to_all(
    @layout.twigs.above,
    branch.position,
    branch.position,
    query.partial(),
  )
  claim @leads_to_all(result, query.partial())

  packing = branch.header.packing
  window = Window.new(query, packing.base)
  first_twig = branch.first_child(query, window)
  last_twig = branch.last_child(first_twig, query, window)
  proof cuts.leads_within_subtree(
    @layout.twigs,
    branch.position,
    first_twig,
    last_twig,
    query.partial(),
  )
  twig = @twig_of(branch, first_twig)
  if first_twig != last_twig {
    proof cuts.leads_to_whole_subtrees(
      @layout.leaves,
      twig.position,
      twig.position + last_twig - first_twig,
      query.partial(),
    )

    return Span {
      start: twig.first_leaf,
      end: branch.header.first_leaf + branch.child_start(last_twig + 1),
    }
  }

  first = packing.first_leaf(twig.forks, twig.fork_count, query, window)
  last = packing.last_leaf(twig.forks, twig.fork_count, first, query, window)
  proof cuts.leads_within_subtree(@layout.leaves, twig.position, first, last, query.partial())
  Span { start: twig.first_leaf + first, end: twig.first_leaf + last + 1 }
}

inline fn Tree.limb_at(self, at: Int) -> Node {
  spec position = @crown.position_of(at)

  proved require position < @crown.leaves().size
  claim result.position == position and @layout.is_limb(result)

  limb = Node.read(@limbs, at, proof_only(position))
  proof reads_limb(self, limb)
  limb
}

// The child after a limb's last is the next limb's first, or the header that says where leaves end.
inline fn Tree.branch_of(self, limb: Node, child: Size) -> Node {
  spec position = @layout.branches.starts[limb.position] + child

  proved require @layout.is_limb(limb) and child <= limb.header.fork_count + 1
  claim result.position == position and result.header.first_leaf == @layout.branch_start(position)
  claim child > limb.header.fork_count or @layout.is_branch(result)

  at = limb.header.children_at + limb.child_start(child)

  // The whole node is fetched at once, or reading where a child starts would be another wait.
  for line in 1..4 { @branches.prefetch(at + 64 * line) }
  proof branch_can_be_read(self, position)
  branch = Node.read(@branches, at, proof_only(position))
  proof reads_branch(self, branch)
  branch
}

// A twig is packed as its branch is.
type Twig { first_leaf: Int, forks: [u8], fork_count: Lane, position: ProofOnly<Int> }

inline fn Tree.twig_of(self, branch: Node, child: Lane) -> Twig {
  spec position = @layout.twigs.starts[branch.position] + child
  spec packed_as = branch.header.packing

  proved require @layout.is_branch(branch) and child <= branch.header.fork_count
  claim result.position == position
    and @layout.leaves.is_subtree(position)
    and result.first_leaf == @layout.leaves.starts[position]
    and packed_as.can_descend(result.forks, result.fork_count)
    and packed_as.unpack(result.forks, result.fork_count) == @layout.leaves.inside(position)

  proof twig_can_be_read(self, branch.position, position)
  start = branch.child_start(child)
  Twig {
    first_leaf: branch.header.first_leaf + start,
    forks: @twigs[branch.header.children_at + start * branch.header.packing.width..],
    fork_count: branch.child_start(child + 1) - start - 1,
    position: proof_only(position),
  }
}

// Reads a tree's forks back from left to right. It gives a branch's at a time, since a list of them
// all would be several times the size of the tree.
pub type Walk {
  tree: read Tree,
  // Where the next branch's node is.
  at: Size = 0,
  has_ended: Bool = false,
  branch: ProofOnly<Int> = proof_only(0),
}
  claim 0 <= @branch <= @tree.layout.branch_headers.size and @at == @tree.layout.branch_at[@branch]
  claim @has_ended == (@steps_left() == 0)

// All the forks that it gives.
pub spec fn Walk.forks(self) -> [Int] { @tree.inner_forks() }

// How many of them it has given.
pub spec fn Walk.given(self) -> Int { min(@tree.layout.branch_start(@branch), @forks().size) }

pub spec fn Walk.steps_left(self) -> Int { @tree.layout.branch_headers.size - @branch }

pub fn Tree.walk(self) -> Walk {
  claim result.forks() == @inner_forks() and result.given() == 0

  Walk { tree: self }
}

// Returns the next few forks, or none once it has given all those that are between two leaves.
pub fn Walk.next(edit self) -> List<Bit>? {
  claim @forks() == (old self).forks() and 0 <= (old self).given() <= @given() <= @forks().size
  claim if result is some(forks) {
    forks == @forks()[(old self).given()..@given()] and 0 <= @steps_left() < (old self).steps_left()
  } else {
    (old self).given() == @forks().size
  }

  if @has_ended { return none }

  proof branch_can_be_read(@tree, @branch)
  branch = Node.read(@tree.branches, @at, @branch)
  proof reads_branch(@tree, branch)
  proof branch_can_be_walked(@tree, @branch)
  Header { children_at, packing, fork_count, .. } = branch.header
  count = branch.child_start(fork_count + 1) - 1
  var forks = packing.read_forks(@tree.twigs[children_at..], count)
  var end = children_at + count * packing.width
  fork_after = Int(leb128.read(@tree.twigs, edit end) else panic("a fork follows each branch"))
  @at += header_size + fork_count * Int(packing.width) + 2 * (fork_count + 2)
  @has_ended = fork_after == end_of_tree
  @branch = proof_only(@branch + 1)
  if not @has_ended { forks.push(fork_after) }
  forks
}

// The twigs or the branches that don't have a node above them yet.
type Children {
  cutter: Cutter = Cutter.new(),
  // Where each starts, and then where the last one ends, in the units that their nodes use.
  starts: List<Size> = [0],
  // The same, including those that have been forgotten.
  all_starts: ProofOnly<List<Int>> = proof_only([0]),
}
  claim @all_starts.size == @cutter.all.forks.size + 1 and @starts.size == @cutter.forks.size + 1
  claim every at in 0..@starts.size { @starts[at] == @all_starts[@cutter.forgotten() + at] }
  claim are_near(@all_starts)

inline fn Children.add(edit self, end: Size, fork_after: Bit) {
  proved require 0 < end - @all_starts[@all_starts.size - 1] <= node_reach
  claim @cutter.all == (old @cutter).all.with_fork(fork_after)
  claim @cutter.forgotten() == (old @cutter).forgotten()
  claim @all_starts == old @all_starts + [Int(end)]

  @cutter.add(fork_after)
  @starts.push(end)
  @all_starts = proof_only(@all_starts + [Int(end)])
}

inline fn Children.write_node(self, header: Header, children: Span, edit out: List<u8>) {
  spec forks = @cutter.forks_between(children)
  spec starts =
    @all_starts[@cutter.forgotten() + children.start..@cutter.forgotten() + children.end + 1]

  proved require children.start < children.end <= @cutter.forks.size
  proved require header.first_leaf < 1 << 56 and header.children_at < 1 << 56
  proved require header.packing.is_valid() and header.fork_count == forks.size
  proved require every bit in forks { bit % 16 >= 7 and header.packing.fits(bit) }
  claim out.size == old out.size + header.node_size() and out[..old out.size] == old out
  claim is_node(out[old out.size..], header, forks, starts)

  header.write(edit out)
  header.packing.pack(@cutter, children, edit out)
  first = @starts[children.start]

  out.put_le16s(@starts[children.start..children.end + 1], start => u16(start - first))
  proof makes_node(out[old out.size..], header, forks, starts)
}

fn Children.forget(edit self, count: Size) {
  proved require @cutter.forgotten() + count <= @cutter.all.end()
  claim @cutter.all == (old @cutter).all and @all_starts == old @all_starts
  claim @cutter.forgotten() == (old @cutter).forgotten() + count

  @cutter.forget(count)
  @starts.remove_range(0, count)
}

// Grows a tree from left to right. It starts with one leaf.
pub type TreeBuilder {
  // The leaves that aren't in a branch yet.
  leaves: Cutter = Cutter.new(),
  loose_twigs: Children = Children {},
  loose_branches: Children = Children {},
  crown: CrownBuilder = CrownBuilder.new(),
  limbs: List<u8> = [],
  branches: List<u8> = [],
  twigs: List<u8> = [],
  limb_headers: ProofOnly<List<Header>> = proof_only([]),
  branch_headers: ProofOnly<List<Header>> = proof_only([]),
}

// Item i is the bit of the fork after leaf i. The last leaf has none yet.
pub spec fn TreeBuilder.forks(self) -> [Int] { @leaves.all.forks }

// It can take a leaf, or be finished.
pub spec fn TreeBuilder.is_ready(self) -> Bool {
  opaque

  claim if result {
    descent.are_real(@forks()) and @forks().last() != end_of_tree
  }

  @is_between_batches() and @leaves.forks.size < batch_size and @forks().last() != end_of_tree
}

pub fn TreeBuilder.new() -> TreeBuilder {
  claim result.is_ready() and result.forks().size == 0

  TreeBuilder {}
}

// Returns a builder that has this tree's leaves, and can take more.
pub fn TreeBuilder.from_tree(tree: Tree) -> TreeBuilder {
  claim result.is_ready() and result.forks() == tree.inner_forks()

  var builder = TreeBuilder.new(), walk = tree.walk()
  while walk.next() is some(forks) {
    invariant builder.is_ready() and builder.forks() == walk.forks()[..walk.given()]
    decreases walk.steps_left()

    spec start = builder.forks().size
    for at, bit in forks {
      invariant builder.is_ready() and builder.forks() == walk.forks()[..start + at]

      builder.add_leaf(bit)
    }
  }

  builder
}

// Returns whether `add_leaf` can take this bit. It always can if all the bits are from one archive.
pub fn TreeBuilder.can_add(self, bit: Bit) -> Bool {
  claim result == (bit != end_of_tree and descent.is_real(@forks() + [Int(bit)], @forks().size))

  bits.can_follow(@leaves.last_fork(), bit)
}

// Adds a leaf whose reference first differs from the last leaf's at this bit.
internal inline fn TreeBuilder.add_leaf(edit self, bit: Bit) {
  proved require @is_ready()
    and bit != end_of_tree
    and descent.is_real(@forks() + [Int(bit)], @forks().size)
  claim @is_ready() and @forks() == (old self).forks() + [Int(bit)]

  @add_fork(bit)
  if @leaves.forks.size == batch_size { @store_batch() }
}

inline fn TreeBuilder.add_fork(edit self, bit: Bit) {
  proved require @is_ready() and descent.is_real(@forks() + [Int(bit)], @forks().size)
  claim @is_between_batches() and @forks() == (old self).forks() + [Int(bit)]
  claim @leaves.forks.size <= batch_size

  @leaves.add(bit)
  proof stays_stored((old self).layout(), @layout())
}

internal fn TreeBuilder.finish(take self) -> Tree {
  proved require @is_ready()
  claim result.forks() == @forks() + [end_of_tree]

  var builder = take self
  builder.add_fork(end_of_tree)
  builder.store_batch()
  spec layout = builder.layout()
  proof counts_fit(layout)
  leaf_count = builder.loose_twigs.starts[0]
  end = Header {
    first_leaf: leaf_count,
    children_at: 0,
    packing: Packing.for_forks([]),
    fork_count: 0,
  }

  end.write(edit builder.branches)
  builder.limbs.grow_by(node_reach, 0)
  builder.branches.grow_by(node_reach, 0)
  builder.twigs.grow_by(padding, 0)
  Tree {
    crown: builder.crown.finish(),
    limbs: builder.limbs,
    branches: builder.branches,
    twigs: builder.twigs,
    layout: proof_only(layout),
  }
}

// Stores each branch and limb that can't grow any more.
simd fn TreeBuilder.store_batch(edit self) {
  proved require @is_between_batches() and @leaves.forks.size <= batch_size
  claim @is_between_batches() and @forks() == (old self).forks()
  claim @leaves.forks.size < max_leaves * max_leaves
  claim if @forks().last() == end_of_tree { @layout().is_complete() }

  leaves_before = @loose_twigs.starts[0]
  @cut_twigs(leaves_before)
  twigs_stored = @store_branches(leaves_before)
  branches_stored = @store_limbs()
  proof little_is_left(@layout())

  @leaves.forget(@loose_twigs.starts[twigs_stored] - leaves_before)
  @loose_twigs.forget(twigs_stored)
  @loose_branches.forget(branches_stored)
}

inline fn TreeBuilder.cut_twigs(edit self, leaves_before: Size) {
  proved require @is_between_batches() and @leaves.forks.size <= batch_size
  proved require leaves_before == @leaves.forgotten()
  claim @is_between_batches() and @has_same_leaves(old self) and @leaves.all.is_cut_up()

  proof counts_fit(@layout())
  spec var before = @layout()
  while @leaves.cut() is some(twig) {
    invariant @is_between_batches() and @has_same_leaves(old self) and before == @layout()
    decreases @forks().size - @leaves.all.end()

    proof cuts.subtree_at(@leaves.all, before.leaves.above.size)
    @loose_twigs.add(leaves_before + twig.end, @leaves.fork_after(twig.end - 1))
    proof stays_stored(before, @layout())
    spec before = @layout()
  }
}

// Returns how many twigs are in the new branches.
inline fn TreeBuilder.store_branches(edit self, leaves_before: Size) -> Size {
  proved require @is_between_batches() and leaves_before == @leaves.forgotten()
  claim @is_caught_up() and identical(@leaves, old @leaves) and @loose_twigs.cutter.all.is_cut_up()
  claim @loose_twigs.cutter.forgotten() == (old @loose_twigs).cutter.forgotten()
  claim @loose_twigs.cutter.forgotten() + result == @loose_twigs.cutter.all.end()
  claim @loose_branches.cutter.forgotten() == @loose_branches.cutter.all.end()

  var stored = 0
  spec var before = @layout()
  while @loose_twigs.cutter.cut() is some(twigs) {
    invariant @is_caught_up() and identical(@leaves, old @leaves) and before == @layout()
    decreases @loose_twigs.cutter.forks.size - stored

    proof stays_stored(before, @layout())
    @store_branch(twigs, leaves_before)
    stored = twigs.end
    spec before = @layout()
  }

  stored
}

// Returns how many branches are in the new limbs.
inline fn TreeBuilder.store_limbs(edit self) -> Size {
  proved require @is_caught_up()
    and @loose_branches.cutter.forgotten() == @loose_branches.cutter.all.end()
  claim @is_caught_up() and @loose_branches.cutter.all.is_cut_up()
  claim identical(@leaves, old @leaves) and identical(@loose_twigs, old @loose_twigs)
  claim @loose_branches.cutter.forgotten() + result == @loose_branches.cutter.all.end()

  var stored = 0
  spec var before = @layout()
  while @loose_branches.cutter.cut() is some(branches) {
    invariant @is_caught_up() and before == @layout()
    decreases @loose_branches.cutter.forks.size - stored

    proof stays_stored(before, @layout())
    @store_limb(branches)
    stored = branches.end
    spec before = @layout()
  }

  stored
}

inline fn TreeBuilder.store_branch(edit self, twigs: Span, leaves_before: Size) {
  proved require @is_linked() and is_last_cut(@loose_twigs.cutter, twigs, @branch_headers.size)
  proved require leaves_before == @leaves.forgotten() and leaves_before == @loose_twigs.starts[0]
  claim @is_linked() and @branch_headers.size == old @branch_headers.size + 1
  claim identical(@leaves, old @leaves) and identical(@loose_twigs, old @loose_twigs)
  claim @limb_headers == old @limb_headers
  claim @loose_branches.cutter.all.starts == (old @loose_branches).cutter.all.starts
  claim @loose_branches.cutter.forgotten() == (old @loose_branches).cutter.forgotten()

  spec before = @layout()
  spec branch = @branch_headers.size
  proof branch_is_real(before, branch)
  proof cuts.starts_rise(
    before.leaves,
    @loose_twigs.cutter.forgotten(),
    before.twigs.starts[branch],
  )
  first_leaf = @loose_twigs.starts[twigs.start]
  leaves = Span {
    start: first_leaf - leaves_before,
    end: @loose_twigs.starts[twigs.end] - leaves_before,
  }

  packing = Packing.for_forks(@leaves.forks[leaves.start..leaves.end - 1])
  header = Header {
    first_leaf,
    children_at: @twigs.size,
    packing,
    fork_count: twigs.end - twigs.start - 1,
  }

  prove @leaves.forks_between(leaves) == before.forks_in_branch(branch)
  prove @loose_twigs.cutter.forks_between(twigs) == before.twigs.inside(branch)
  proof branch_forks_fit(before, branch, packing)
  fork_after = @leaves.fork_after(leaves.end - 1)
  packing.pack(@leaves, leaves, edit @twigs)
  leb128.put(edit @twigs, u64(fork_after))
  @loose_twigs.write_node(header, twigs, edit @branches)
  @loose_branches.add(@branches.size, fork_after)
  @branch_headers = proof_only(@branch_headers + [header])
  proof adds_branch(before, @layout(), header)
}

fn TreeBuilder.store_limb(edit self, branches: Span) {
  proved require @is_linked() and is_last_cut(@loose_branches.cutter, branches, @limb_headers.size)
  claim @is_linked() and @limb_headers.size == old @limb_headers.size + 1
  claim identical(@leaves, old @leaves) and identical(@loose_twigs, old @loose_twigs)
  claim identical(@loose_branches, old @loose_branches) and @branch_headers == old @branch_headers

  spec before = @layout()
  spec limb = @limb_headers.size
  proof counts_fit(before)
  proof limb_is_real(before, limb)
  proof branch_starts_with_header(before, before.branches.starts[limb])
  forks = @loose_branches.cutter.forks[branches.start..branches.end - 1]
  children_at = @loose_branches.starts[branches.start]
  first_leaf = first_leaf_of(@branches, children_at)
  header = Header {
    first_leaf,
    children_at,
    packing: Packing.for_forks(forks),
    fork_count: forks.size,
  }

  prove @loose_branches.cutter.forks_between(branches) == before.branches.inside(limb)
  proof forks_fit(@loose_branches.cutter, branches, header.packing)
  @crown.add(@limbs.size, @loose_branches.cutter.fork_after(branches.end - 1))
  @loose_branches.write_node(header, branches, edit @limbs)
  @limb_headers = proof_only(@limb_headers + [header])
  proof adds_limb(before, @layout(), header)
}

// Proves that a descent reads each node and twig as the builder stored it.
part of tree

spec fn Node.is_read_from(self, nodes: [u8], at: Int) -> Bool {
  0 <= at <= nodes.size - node_reach
    and @header.is_in(nodes[at..at + header_size])
    and @rest == nodes[at + header_size..at + node_reach]
}

spec fn Node.forks(self) -> [Int] { @header.packing.unpack(@rest, @header.fork_count) }

spec fn Node.can_descend(self) -> Bool { @header.packing.can_descend(@rest, @header.fork_count) }

// The node has the forks of its subtree of `cuts`. `starts` says where each leaf of `cuts` starts.
spec fn Node.is_for(self, cuts: Cuts, starts: [Int]) -> Bool {
  if not cuts.is_subtree(@position) { return false }
  first = cuts.starts[@position]
  @can_descend()
    and @forks() == cuts.inside(@position)
    and first + @header.fork_count + 1 == cuts.starts[@position + 1] < starts.size
    and every child in 0..@header.fork_count + 2 {
      @header.start_in(@rest, child) == starts[first + child] - starts[first]
    }
}

spec fn Layout.is_limb(self, node: Node) -> Bool {
  node.is_for(@branch_cuts, @branch_at)
    and node.header.children_at == @branch_at[@branch_cuts.starts[node.position]]
    and node.header.first_leaf == @branch_start(@branch_cuts.starts[node.position])
}

spec fn Layout.is_branch(self, node: Node) -> Bool {
  node.is_for(@twig_cuts, @leaf_cuts.starts)
    and node.position < @branch_headers.size
    and node.header == @branch_headers[node.position]
    and node.header.first_leaf == @branch_start(node.position)
}

proof fn reads_node(
  stored: [u8],
  nodes: [u8],
  at: Int,
  header: Header,
  cuts: Cuts,
  starts: [Int],
  node: Node,
) {
  require has_node(stored, at, header, cuts, node.position, starts), stored.is_prefix_of(nodes)
  require cuts.is_subtree(node.position), descent.are_real(cuts.forks), node.is_read_from(nodes, at)
  claim node.header == header and node.is_for(cuts, starts)

  rest = stored[at..at + header.node_size()][header_size..]
  packing.unpacks_part(header.packing, rest, header.fork_count, node.rest, 0, header.fork_count)
}

proof fn reads_limb(tree: Tree, node: Node) {
  spec layout = tree.layout
  spec limb = node.position

  require 0 <= limb < layout.limb_at.size, node.is_read_from(tree.limb_bytes, layout.limb_at[limb])

  claim layout.is_limb(node)

  all_are_real(layout)
  (at, header) = (layout.limb_at[limb], layout.limb_headers[limb])
  reads_node(
    layout.limb_bytes, tree.limb_bytes, at, header, layout.branch_cuts, layout.branch_at, node,
  )
}

proof fn branch_can_be_read(tree: Tree, branch: Int) {
  spec layout = tree.layout
  spec at = layout.branch_at[branch]

  require 0 <= branch <= layout.branch_headers.size

  claim 0 <= at <= tree.branch_bytes.size - node_reach and tree.branch_bytes[at] < max_leaves
}

proof fn reads_branch(tree: Tree, node: Node) {
  spec layout = tree.layout
  spec branch = node.position

  require 0 <= branch <= layout.branch_headers.size
  require node.is_read_from(tree.branch_bytes, layout.branch_at[branch])

  claim node.header.first_leaf == layout.branch_start(branch)
  claim branch == layout.branch_headers.size or layout.is_branch(node)

  if branch < layout.branch_headers.size {
    all_are_real(layout)
    (at, header) = (layout.branch_at[branch], layout.branch_headers[branch])
    reads_node(
      layout.branch_bytes, tree.branch_bytes, at, header, layout.twig_cuts, layout.leaf_cuts.starts,
      node,
    )
  }
}

// A twig's forks are part of those between its branch's leaves.
proof fn twig_can_be_read(tree: Tree, branch: Int, twig: Int) {
  spec layout = tree.layout
  spec header = layout.branch_headers[branch]
  spec skipped = layout.leaf_cuts.starts[twig] - layout.branch_start(branch)
  spec at = header.children_at + header.packing.size_of(skipped)
  spec count = layout.leaf_cuts.starts[twig + 1] - layout.leaf_cuts.starts[twig] - 1

  require 0 <= branch < layout.branch_headers.size, layout.twig_cuts.is_subtree(branch)
  require layout.twig_cuts.starts[branch] <= twig < layout.twig_cuts.starts[branch + 1]
  require header.packing.is_valid()

  claim layout.leaf_cuts.is_subtree(twig)
    and 0 <= skipped
    and at <= tree.twig_bytes.size
    and header.packing.can_descend(tree.twig_bytes[at..], count)
    and header.packing.unpack(tree.twig_bytes[at..], count) == layout.leaf_cuts.inside(twig)

  prove layout.has_branch(branch)
  cuts.subtree_at(layout.leaf_cuts, twig)
  forks = layout.forks_in_branch(branch)
  packed =
    layout.twig_bytes[header.children_at..header.children_at + header.packing.size_of(forks.size)]
  packing.unpacks_part(header.packing, packed, forks.size, tree.twig_bytes[at..], skipped, count)
  prove forks[skipped..skipped + count] == layout.leaf_cuts.inside(twig)
}

// A branch's part of `twig_bytes` has the fork after each of its leaves.
proof fn branch_can_be_walked(tree: Tree, branch: Int) {
  spec layout = tree.layout
  spec header = layout.branch_headers[branch]
  spec start = layout.branch_start(branch)
  spec end = layout.branch_start(branch + 1)
  spec twigs_end = header.children_at + header.packing.size_of(end - start - 1)

  require 0 <= branch < layout.branch_headers.size, header.packing.is_valid()

  claim 0 <= start < end <= tree.forks().size and twigs_end <= tree.twig_bytes.size
  claim header.packing.unpack(tree.twig_bytes[header.children_at..], end - start - 1)
    == tree.forks()[start..end - 1]
  claim leb128.end(tree.twig_bytes[twigs_end..], 0) > 0
  claim leb128.first(tree.twig_bytes[twigs_end..]) == tree.forks()[end - 1]
  claim layout.branch_at[branch + 1] == layout.branch_at[branch] + header.node_size()
  claim (end == tree.forks().size) == (branch + 1 == layout.branch_headers.size)

  prove layout.has_branch(branch)
}

// A query that leads to several branches leads to all of their leaves.
proof fn leads_to_branches(layout: Layout, first: Int, last: Int, query: [u8]) {
  spec end = layout.branch_start(last + 1)

  require layout.is_complete(), first < last < layout.branch_cuts.forks.size
  require descent.leads_to_all(layout.branch_cuts.forks, first, last, query)

  claim end <= layout.leaf_cuts.forks.size
  claim descent.leads_to_all(layout.leaf_cuts.forks, layout.branch_start(first), end - 1, query)

  cuts.leads_to_whole_subtrees(layout.twig_cuts, first, last, query)
  (first_twig, last_twig) = (layout.twig_cuts.starts[first], layout.twig_cuts.starts[last + 1] - 1)
  cuts.leads_to_whole_subtrees(layout.leaf_cuts, first_twig, last_twig, query)
}

proof fn leads_to_limbs(layout: Layout, first: Int, last: Int, query: [u8]) {
  spec start = layout.branch_start(layout.branch_cuts.starts[first])
  spec end = layout.branch_start(layout.branch_cuts.starts[last + 1])

  require layout.is_complete(), first < last < layout.branch_cuts.above.size
  require descent.leads_to_all(layout.branch_cuts.above, first, last, query)

  claim end <= layout.leaf_cuts.forks.size
    and descent.leads_to_all(layout.leaf_cuts.forks, start, end - 1, query)

  cuts.leads_to_whole_subtrees(layout.branch_cuts, first, last, query)
  leads_to_branches(
    layout,
    layout.branch_cuts.starts[first],
    layout.branch_cuts.starts[last + 1] - 1,
    query,
  )
}

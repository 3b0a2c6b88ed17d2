// A blind Patricia tree: its shape and the bit to test at each fork, with no references.
//
// The leaves are the archive's positions, in order. Between each two neighbors there's one fork,
// which tests the first bit where their references differ. The fork with the earliest bit is the
// root, and those on either side of it make its two subtrees in the same way.
//
// So the forks' bits, listed from left to right, already give the shape, and a small subtree is
// stored as just that list. A twig is a subtree of up to 64 leaves, a branch is one of up to 64
// twigs, and a limb is one of up to 64 branches. The forks above the limbs are the crown.
//
// A large tree mostly waits for memory. The crown and the limbs are small enough to stay in the
// cache, so a descent only waits for one branch and one twig.

import leb128
import ./bits { Bit }
import ./bounds { max_list_size, max_size }
import ./crown { Crown, CrownBuilder }
import ./cutter { Cutter, end_of_tree, max_leaves }
import ./packing { Lane, Packing, Query, Window, padding, window_size }
import ./proofs/cuts { Cuts }
import ./proofs/descent

part tree/nodes, tree/lookups, tree/walk, tree/builder
part proofs/tree_nodes, proofs/tree_layout, proofs/tree_reading

pub type Span = cutter.Span

pub type Tree {
  // Its leaves are where the limbs' nodes are.
  crown: Crown,
  limb_bytes: List<u8>,
  // A node for each branch, and then one that only says where the leaves end.
  branch_bytes: List<u8>,
  // The packed forks between each branch's leaves, and then the fork after the branch as a varint.
  // Only a `Walk` reads that one, which it couldn't easily get from the crown's tables.
  twig_bytes: List<u8>,
  layout: ProofOnly<Layout>,
}
  claim @layout.is_complete() and @layout.is_padded_in(@limb_bytes, @branch_bytes, @twig_bytes)
  claim @crown.forks() == @layout.branch_cuts.above and @crown.leaves() == @layout.limb_at

// Item i is the bit of the fork after leaf i. The last is `end_of_tree`.
pub spec fn Tree.forks(self) -> [Int] { @layout.leaf_cuts.forks }

// The forks that are between two leaves.
pub spec fn Tree.inner_forks(self) -> [Int] {
  claim descent.are_real(result) and result.last() != end_of_tree

  @forks()[..@forks().size - 1]
}

pub spec fn Tree.leads_to(self, leaf: Int, partial: [u8]) -> Bool {
  leaf < @forks().size and descent.leads_to(@forks(), leaf, partial)
}

pub spec fn Tree.leads_to_all(self, leaves: Span, partial: [u8]) -> Bool {
  leaves.end <= @forks().size
    and descent.leads_to_all(@forks(), leaves.start, leaves.end - 1, partial)
}

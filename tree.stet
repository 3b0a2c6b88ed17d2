// A blind Patricia tree: its shape and the bit to test at each fork, with no references.
//
// The leaves are the archive's positions, in order. Between each two neighbors there's one fork,
// which tests the first bit where their references differ. The fork with the earliest bit is the
// root, and those on either side of it make its two subtrees in the same way.

import ./bits { Bit }

// The positions from start up to, but not including, end.
pub data Span { start: Size, end: Size }

// The leaves before `split` have the bit clear, and the rest have it set.
type Fork { bit: Bit, split: Size }

// Each fork comes right after its left subtree's forks and then its right subtree's.
pub type Tree { forks: List<Fork> }

// Returns the leaves whose references start with `partial`, if there are any. If there are none it
// still returns some leaves, since it can't see the bits that no fork tests. So either all the
// leaves that it returns match or none do, and reading one of them settles which.
pub fn Tree.descend(self, partial: [u8]) -> Span {
  limit = bits.end_of(partial)
  var start = 0, end = @forks.size + 1, at = @forks.size - 1
  while end - start > 1 {
    fork = @forks[at]
    if fork.bit >= limit { break }
    if bits.is_set(partial, fork.bit) {
      at -= 1
      start = fork.split
    } else {
      at -= end - fork.split
      end = fork.split
    }
  }

  Span { start, end }
}

// Grows a tree from left to right. It starts with one leaf.
pub type TreeBuilder {
  forks: List<Fork> = [],
  // The forks from the root down to the last leaf, whose right subtrees may still grow.
  open_forks: List<Fork> = [],
  leaf_count: Size = 1,
}

pub fn TreeBuilder.new() -> TreeBuilder { TreeBuilder {} }

// Adds a leaf whose reference first differs from the last leaf's at this bit.
pub fn TreeBuilder.add_leaf(edit self, bit: Bit) {
  @close_forks_from(bit)
  @open_forks.push(Fork { bit, split: @leaf_count })
  @leaf_count += 1
}

pub fn TreeBuilder.finish(take self) -> Tree {
  var builder = take self
  builder.close_forks_from(0)
  builder.forks.shrink_to_fit()
  Tree { forks: builder.forks }
}

// Closes the open forks that test this bit or a later one, the deepest first.
fn TreeBuilder.close_forks_from(edit self, bit: Bit) {
  while @open_forks.last() is some(fork) and fork.bit >= bit {
    @forks.push(fork)
    @open_forks.pop()
  }
}

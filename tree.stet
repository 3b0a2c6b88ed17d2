// A blind Patricia tree: its shape and the bit to test at each fork, with no references.
//
// The leaves are the archive's positions, in order. Between each two neighbors there's one fork,
// which tests the first bit where their references differ. The fork with the earliest bit is the
// root, and those on either side of it make its two subtrees in the same way.
//
// So the forks' bits, listed from left to right, already give the shape. A small subtree, called a
// twig, is stored as just that list, at two bytes a leaf, and is searched by scanning it. Only the
// forks above the twigs, about one in twenty, also have a record that locates their subtrees.

import ./bits { Bit }

const max_twig_leaves = 32

// Stands for a bit that's too late to fit in two bytes. Such a fork is never part of a twig.
const late_bit = 0xffff

// The positions from start up to, but not including, end.
pub data Span { start: Size, end: Size }

// The leaves before `split` have the bit clear, and the rest have it set. `fork_split` divides the
// records of the two subtrees in the same way.
type Fork { bit: Bit, split: Size, fork_split: Size }

pub type Tree {
  // Item i is the bit of the fork between leaves i and i + 1.
  fork_bits: List<u16>,
  // The forks above the twigs. Each comes after its left subtree's and then its right subtree's.
  forks: List<Fork>,
}

// Returns the leaves whose references start with `partial`, if there are any. If there are none it
// still returns some leaves, since it can't see the bits that no fork tests. So either all the
// leaves that it returns match or none do, and reading one of them settles which.
pub fn Tree.descend(self, partial: [u8]) -> Span {
  limit = bits.end_of(partial)
  var start = 0, end = @fork_bits.size + 1, forks_start = 0, forks_end = @forks.size
  while forks_start < forks_end {
    fork = @forks[forks_end - 1]
    if fork.bit >= limit { return Span { start, end } }

    // A large tree mostly waits for memory. The right subtree's root is beside this record, but
    // the left one's is far away, as is the twig, which each fork's split gets closer to.
    @forks.prefetch(fork.fork_split - 1)
    @fork_bits.prefetch(fork.split)
    if bits.is_set(partial, fork.bit) {
      (start, forks_start, forks_end) = (fork.split, fork.fork_split, forks_end - 1)
    } else {
      (end, forks_end) = (fork.split, fork.fork_split)
    }
  }

  within = scan_twig(@fork_bits[start..end - 1], partial)
  Span { start: start + within.start, end: start + within.end }
}

// Does what `descend` does, for the twig whose forks have these bits.
fn scan_twig(fork_bits: [u16], partial: [u8]) -> Span {
  // `start` is where a descent would end if the twig had only the leaves seen so far. Once it has
  // turned left at a fork, the later bits that follow are in the right subtree that it passed by.
  // The bits past the end of `partial` are clear, so they lead to the first leaf that could match.
  var start = 0, turned_left_at = late_bit
  for at, bit in fork_bits {
    if bit >= turned_left_at { continue }
    if bits.is_set(partial, bit) {
      (start, turned_left_at) = (at + 1, late_bit)
    } else {
      turned_left_at = bit
    }
  }

  // The span goes on while neighbors only differ after the end of `partial`.
  limit = bits.end_of(partial)
  var last = start
  while last < fork_bits.size and fork_bits[last] >= limit { last += 1 }
  Span { start, end: last + 1 }
}

// Grows a tree from left to right. It starts with one leaf.
pub type TreeBuilder {
  fork_bits: List<u16> = [],
  forks: List<Fork> = [],
  // The forks from the root down to the last leaf, whose right subtrees may still grow.
  open_forks: List<Fork> = [],
}

pub fn TreeBuilder.new() -> TreeBuilder { TreeBuilder {} }

// Adds a leaf whose reference first differs from the last leaf's at this bit.
pub fn TreeBuilder.add_leaf(edit self, bit: Bit) {
  @close_forks_from(bit)
  @open_forks.push(Fork { bit, split: @leaf_count(), fork_split: @forks.size })
  @fork_bits.push(u16(min(bit, late_bit)))
}

pub fn TreeBuilder.finish(take self) -> Tree {
  var builder = take self
  builder.close_forks_from(0)
  Tree { fork_bits: builder.fork_bits, forks: builder.forks }
}

fn TreeBuilder.leaf_count(self) -> Size { @fork_bits.size + 1 }

// Closes the open forks that test this bit or a later one, the deepest first, and keeps a record of
// each one whose subtree isn't a twig.
fn TreeBuilder.close_forks_from(edit self, bit: Bit) {
  while @open_forks.last() is some(fork) and fork.bit >= bit {
    @open_forks.pop()

    // The fork's subtree is all that has been added since the fork above it was opened.
    (start, forks_start) = if @open_forks.last() is some(above) {
      (above.split, above.fork_split)
    } else {
      (0, 0)
    }

    is_twig = @leaf_count() - start <= max_twig_leaves
      and fork.bit < late_bit
      and @forks.size == forks_start
    if not is_twig { @forks.push(fork) }
  }
}

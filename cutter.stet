// Cuts a stream of forks into the largest subtrees that have up to 64 leaves.
//
// A tree is given by its forks' bits, from left to right. The earliest bit is the root's, and those
// on either side of it make its two subtrees in the same way. The forks that are left between the
// subtrees make a smaller tree, whose leaves are those subtrees, and which can be cut in its turn.

import masks
import ./bits { Bit }

pub const max_leaves = 64

// Stands for a bit that's too late to fit in two bytes.
pub const late_bit = 0xffff

// Follows the last leaf. It's earlier than any real fork, so every subtree ends there.
pub const end_of_tree = 0

// The positions from start up to, but not including, end.
pub data Span { start: Size, end: Size }

// Positions count from the first leaf that hasn't been forgotten.
pub type Cutter {
  // Item i is the bit of the fork after leaf i.
  pub readonly forks: List<u16> = [],
  // Where `forks` has `late_bit`, this has the real bit.
  late_forks: List<Bit> = [],
  // The first leaf that isn't in a subtree yet, and the fork before it.
  next_leaf: Size = 0,
  fork_before: Bit = end_of_tree,
}

pub fn Cutter.new() -> Cutter { Cutter {} }

// Adds a leaf and the fork after it.
pub fn Cutter.add(edit self, bit: Bit) {
  if bit >= late_bit {
    @late_forks.grow_to(@forks.size, 0)
    @late_forks.push(bit)
  }

  @forks.push(u16(min(bit, late_bit)))
}

pub fn Cutter.fork_after(self, leaf: Size) -> Bit {
  if @forks[leaf] == late_bit { @late_forks[leaf] } else { @forks[leaf] }
}

// Returns the next subtree's leaves, or none if it could still grow.
//
// The subtree ends at the first fork that's above the one before it. If there's none within reach,
// then whatever is to the right of that fork is too large, and is split at its earliest fork.
pub inline fn Cutter.cut(edit self) -> Span? {
  start = @next_leaf
  reach = @forks.size - start
  if reach < max_leaves and (reach == 0 or @forks[@forks.size - 1] != end_of_tree) { return none }

  last = @last_leaf_quickly() else @last_leaf()
  (@next_leaf, @fork_before) = (last + 1, @fork_after(last))
  Span { start, end: last + 1 }
}

fn Cutter.last_leaf(self) -> Size {
  var last = @next_leaf
  for leaf in @next_leaf..min(@next_leaf + max_leaves, @forks.size) {
    if max(@fork_after(leaf), @fork_before) < max(@fork_after(last), @fork_before) { last = leaf }
  }

  last
}

// Does the same with vectors. Returns none near the end of the tree, or if late bits would decide.
inline fn Cutter.last_leaf_quickly(self) -> Size? {
  if @forks.size - @next_leaf < max_leaves or @fork_before >= late_bit { return none }

  ahead = @forks[@next_leaf..@next_leaf + max_leaves]
  var earliest: u16 = late_bit
  for k in 0..max_leaves { earliest = min(earliest, ahead[k]) }
  if earliest == late_bit { return none }

  ending = max(earliest, u16(@fork_before))
  @next_leaf + masks.first_set_bit(masks.bitmask_x64(k => ahead[k] <= ending))
}

// Forgets this many leaves, which have to be in subtrees already.
pub fn Cutter.forget(edit self, count: Size) {
  @forks.remove_range(0, count)
  @late_forks.remove_range(0, min(count, @late_forks.size))
  @next_leaf -= count
}

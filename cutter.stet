// Cuts a stream of forks into the largest subtrees that have up to 64 leaves.
//
// A tree is given by its forks' bits, from left to right. The earliest bit is the root's, and those
// on either side of it make its two subtrees in the same way. The forks that are left between the
// subtrees make a smaller tree, whose leaves are those subtrees, and which can be cut in its turn.

import masks
import ./bits { Bit, ShortBit }
import ./proofs/cuts { Cuts }
import ./proofs/descent { are_later }

pub const max_leaves = 64

// Stands for a bit that's too late to fit in two bytes.
pub const late_bit = 0xffff

// Follows the last leaf. It's earlier than any real fork, so every subtree ends there.
pub const end_of_tree = 0

// The positions from start up to, but not including, end.
pub data Span { start: Size, end: Size }

// Positions count from the first leaf that hasn't been forgotten.
pub type Cutter {
  // Item i is the bit of the fork after leaf i.
  pub readonly forks: List<ShortBit> = [],
  // Where `forks` has `late_bit`, this has the real bit.
  late_forks: List<Bit> = [],
  // The first leaf that isn't in a subtree yet, and the fork before it.
  next_leaf: Size = 0,
  fork_before: Bit = end_of_tree,
  // All the forks and subtrees so far, including those that have been forgotten.
  pub readonly all: ProofOnly<Cuts> = proof_only(Cuts {}),
}
  claim @all.is_valid()
  claim @next_leaf <= @forks.size <= @all.forks.size and @late_forks.size <= @forks.size
  claim @next_leaf == @all.end() - (@all.forks.size - @forks.size)
  claim @fork_before == (@all.above.last() else end_of_tree)
  claim every leaf in 0..@forks.size {
    is_kept(@forks, @late_forks, leaf, @all.forks[@all.forks.size - @forks.size + leaf])
  }

spec fn is_kept(forks: [ShortBit], late_forks: [Bit], leaf: Int, bit: Int) -> Bool {
  0 <= leaf < forks.size
    and forks[leaf] == min(bit, late_bit)
    and (bit < late_bit or (leaf < late_forks.size and late_forks[leaf] == bit))
}

// How many leaves have been forgotten.
pub spec fn Cutter.forgotten(self) -> Int { @all.forks.size - @forks.size }

pub spec fn Cutter.forks_between(self, leaves: Span) -> [Int] {
  require leaves.start < leaves.end <= @forks.size

  @all.forks[@forgotten() + leaves.start..@forgotten() + leaves.end - 1]
}

pub fn Cutter.new() -> Cutter {
  claim result.all == Cuts {} and result.forks.size == 0

  Cutter {}
}

// Adds a leaf and the fork after it.
pub fn Cutter.add(edit self, bit: Bit) {
  claim @all == (old @all).with_fork(bit) and @forks.size == old @forks.size + 1

  if bit >= late_bit {
    @late_forks.grow_to(@forks.size, 0)
    @late_forks.push(bit)
  }

  @forks.push(u16(min(bit, late_bit)))
  @all = proof_only(@all.with_fork(bit))
}

internal fn Cutter.fork_after(self, leaf: Size) -> Bit {
  proved require leaf < @forks.size
  claim result == @all.forks[@forgotten() + leaf]
  claim @forks[leaf] == min(result, late_bit)

  if @forks[leaf] == late_bit { @late_forks[leaf] } else { @forks[leaf] }
}

// Returns the bit that was added last, or `end_of_tree` if none has been.
pub fn Cutter.last_fork(self) -> Bit {
  claim result == (@all.forks.last() else end_of_tree)

  if @forks.is_empty() { @fork_before } else { @fork_after(@forks.size - 1) }
}

// Returns the next subtree's leaves, or none if it could still grow.
//
// The subtree ends at the first fork that's above the one before it. If there's none within reach,
// then whatever is to the right of that fork is too large, and is split at its earliest fork.
pub inline fn Cutter.cut(edit self) -> Span? {
  claim @forks == old @forks and @all.forks == old @all.forks
  claim if result is none { identical(self, old self) }
  claim if result is some(leaves) {
    leaves.start < leaves.end <= @forks.size
      and @forgotten() + leaves.start == (old @all).end()
      and @all == (old @all).with_cut_after(@forgotten() + leaves.end - 1)
  }

  claim if result is none { @all.is_cut_up() }

  start = @next_leaf
  reach = @forks.size - start
  if reach < max_leaves and (reach == 0 or @forks[@forks.size - 1] != end_of_tree) { return none }

  last = @last_leaf_quickly() else @last_leaf()
  spec cut_after = @forgotten() + last
  (@next_leaf, @fork_before) = (last + 1, @fork_after(last))
  @all = proof_only(@all.with_cut_after(cut_after))
  Span { start, end: last + 1 }
}

// The next subtree can end with this leaf.
spec fn Cutter.may_end_at(self, last: Int) -> Bool {
  @next_leaf <= last < min(@next_leaf + max_leaves, @forks.size)
    and are_later(
      @all.forks,
      @all.end(),
      @forgotten() + last,
      max(@all.forks[@forgotten() + last], @fork_before),
    )
}

fn Cutter.last_leaf(self) -> Size {
  proved require @next_leaf < @forks.size
  claim @may_end_at(result)

  var last = @next_leaf
  for leaf in @next_leaf..min(@next_leaf + max_leaves, @forks.size) {
    invariant every at in @all.end()..@forgotten() + leaf {
      max(@all.forks[at], @fork_before) >= max(@all.forks[@forgotten() + last], @fork_before)
    }

    if max(@fork_after(leaf), @fork_before) < max(@fork_after(last), @fork_before) { last = leaf }
  }

  last
}

// Does the same with vectors. Returns none near the end of the tree, or if late bits would decide.
inline fn Cutter.last_leaf_quickly(self) -> Size? {
  claim if result is some(last) { @may_end_at(last) }

  if @forks.size - @next_leaf < max_leaves or @fork_before >= late_bit { return none }

  ahead = @forks[@next_leaf..@next_leaf + max_leaves]
  var earliest: ShortBit = late_bit
  spec var earliest_at = 0
  for k in 0..max_leaves {
    invariant 0 <= earliest_at < max_leaves
      and (earliest == late_bit or earliest == ahead[earliest_at])

    spec earliest_at = if ahead[k] < earliest { k } else { earliest_at }
    earliest = min(earliest, ahead[k])
  }

  if earliest == late_bit { return none }

  ending = max(earliest, u16(@fork_before))
  @next_leaf + masks.first_set_bit(masks.bitmask_x64(k => ahead[k] <= ending))
}

// Forgets this many leaves, which have to be in subtrees already.
internal fn Cutter.forget(edit self, count: Size) {
  proved require @forgotten() + count <= @all.end()
  claim @all == old @all and @forks.size == old @forks.size - count

  @forks.remove_range(0, count)
  @late_forks.remove_range(0, min(count, @late_forks.size))
  @next_leaf -= count
}

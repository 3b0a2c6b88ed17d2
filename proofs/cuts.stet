// Says what it is to cut a tree into subtrees, and why it can then be descended in two stages:
// first among the subtrees, and then within one. This is all for proofs.

import ../bits
import ./descent { are_later, are_real, leads_to, leads_to_all, runs_to }

// Subtree i has the leaves from `starts[i]` up to `starts[i + 1]`, and `above[i]` is the fork after
// it. The leaves after the last subtree haven't been cut yet.
pub spec data Cuts { forks: List<Int> = [], starts: List<Int> = [0], above: List<Int> = [] }

pub spec fn Cuts.is_valid(self) -> Bool {
  opaque

  claim if result { @starts.size == @above.size + 1 and @starts[0] == 0 }
  claim if result { 0 <= @starts[@above.size] <= @forks.size }

  @starts.size == @above.size + 1
    and @starts[0] == 0
    and 0 <= @starts[@above.size] <= @forks.size
    and every at in 0..@above.size { @is_subtree(at) }
}

// A subtree has up to 64 leaves, and its forks are later than those on either side of it.
pub spec fn Cuts.is_subtree(self, at: Int) -> Bool {
  0 <= at < @above.size
    and at + 1 < @starts.size
    and 0 <= @starts[at] < @starts[at + 1] <= min(@starts[at] + 64, @forks.size)
    and @above[at] == @forks[@starts[at + 1] - 1]
    and are_later(@forks, @starts[at], @starts[at + 1] - 1, @above[at])
    and (at == 0 or are_later(@forks, @starts[at], @starts[at + 1] - 1, @above[at - 1]))
}

// The number of leaves that are in subtrees.
pub spec fn Cuts.end(self) -> Int { @starts.last() else 0 }

// The forks within a subtree.
pub spec fn Cuts.inside(self, at: Int) -> [Int] {
  require @is_subtree(at)

  @forks[@starts[at]..@starts[at + 1] - 1]
}

pub spec fn Cuts.with_fork(self, bit: Int) -> Cuts { Cuts { ..self, forks: @forks + [bit] } }

pub spec fn Cuts.with_cut_after(self, leaf: Int) -> Cuts {
  require 0 <= leaf < @forks.size

  Cuts { ..self, starts: @starts + [leaf + 1], above: @above + [@forks[leaf]] }
}

pub proof fn subtree_at(cuts: Cuts, at: Int) {
  require cuts.is_valid(), 0 <= at < cuts.above.size
  claim cuts.is_subtree(at)
}

pub proof fn starts_rise(cuts: Cuts, first: Int, end: Int) {
  require cuts.is_valid(), 0 <= first <= end <= cuts.above.size
  decreases end - first
  claim end - first <= cuts.starts[end] - cuts.starts[first] <= 64 * (end - first)

  if first < end { starts_rise(cuts, first, end - 1) }
}

// Returns the subtree that has this leaf, among those from `first` up to `end`.
spec fn subtree_of(cuts: Cuts, first: Int, end: Int, leaf: Int) -> Int {
  require cuts.is_valid(), 0 <= first <= end <= cuts.above.size
  require cuts.starts[first] <= leaf < cuts.starts[end]
  decreases end - first
  claim first <= result < end and cuts.starts[result] <= leaf < cuts.starts[result + 1]

  if cuts.starts[end - 1] <= leaf { end - 1 } else { subtree_of(cuts, first, end - 1, leaf) }
}

// If the forks between two or more subtrees are later than some bit, so are those within them.
pub proof fn later_within(cuts: Cuts, first: Int, last: Int, bit: Int) {
  require cuts.is_valid(), 0 <= first < last < cuts.above.size
  require are_later(cuts.above, first, last, bit)
  claim are_later(cuts.forks, cuts.starts[first], cuts.starts[last + 1] - 1, bit)
}

// A test for a reference's end has only one leaf on its left, among the subtrees too.
pub proof fn real_above(cuts: Cuts) {
  require cuts.is_valid(), are_real(cuts.forks)
  claim are_real(cuts.above)
}

// A fork to the left of a subtree can only be above one of its leaves if it's between two subtrees.
proof fn turns_right_in_stages(cuts: Cuts, subtree: Int, leaf: Int, query: [u8], fork: Int) {
  require cuts.is_valid(), 0 <= subtree < cuts.above.size
  require descent.turns_right_before(cuts.above, subtree, query)
  require 0 <= fork < cuts.starts[subtree] <= leaf
  require fork < cuts.forks.size, are_later(cuts.forks, fork + 1, leaf, cuts.forks[fork])
  claim bits.has(query, cuts.forks[fork])

  other = subtree_of(cuts, 0, subtree, fork)
  prove every at in other..subtree {
    cuts.is_subtree(at)
      and cuts.starts[other + 1] <= cuts.starts[at + 1] <= cuts.starts[subtree]
      and (at == other or cuts.starts[other + 1] < cuts.starts[at + 1])
  } by {
    starts_rise(cuts, at + 1, subtree)
  }
}

proof fn turns_left_in_stages(cuts: Cuts, subtree: Int, leaf: Int, query: [u8], fork: Int) {
  require cuts.is_valid(), 0 <= subtree < cuts.above.size
  require descent.turns_left_after(cuts.above, subtree, query)
  require 0 <= leaf <= cuts.starts[subtree + 1] - 1 <= fork < cuts.end()
  require are_later(cuts.forks, leaf, fork, cuts.forks[fork])
  claim not bits.has(query, cuts.forks[fork])

  other = subtree_of(cuts, subtree, cuts.above.size, fork)
  subtree_at(cuts, other)
  prove every at in subtree..other {
    cuts.is_subtree(at) and cuts.starts[subtree + 1] <= cuts.starts[at + 1] <= cuts.starts[other]
  }
}

// Every leaf is in a subtree.
pub spec fn Cuts.is_complete(self) -> Bool { @is_valid() and @end() == @forks.size }

// Too few leaves are left to be sure of another subtree, and none is left once the tree has ended.
pub spec fn Cuts.is_cut_up(self) -> Bool {
  @forks.size - @end() < 64 and (@forks.last() != 0 or @end() == @forks.size)
}

pub proof fn leads_in_stages(cuts: Cuts, subtree: Int, leaf: Int, query: [u8]) {
  require cuts.is_complete(), cuts.is_subtree(subtree)
  require leads_to(cuts.above, subtree, query), leads_to(cuts.inside(subtree), leaf, query)
  claim leads_to(cuts.forks, cuts.starts[subtree] + leaf, query)

  start = cuts.starts[subtree]
  inside = cuts.inside(subtree)
  prove every fork in 0..start + leaf {
    if are_later(cuts.forks, fork + 1, start + leaf, cuts.forks[fork]) {
      bits.has(query, cuts.forks[fork])
    }
  } by {
    if fork < start {
      turns_right_in_stages(cuts, subtree, start + leaf, query, fork)
    }
  }

  prove every fork in start + leaf..cuts.forks.size {
    if are_later(cuts.forks, start + leaf, fork, cuts.forks[fork]) {
      not bits.has(query, cuts.forks[fork])
    }
  } by {
    if fork >= start + inside.size {
      turns_left_in_stages(cuts, subtree, start + leaf, query, fork)
    }
  }
}

// A query that leads to just one subtree leads to the leaves that it finds there.
pub proof fn leads_within_subtree(cuts: Cuts, subtree: Int, first: Int, last: Int, query: [u8]) {
  require cuts.is_complete(), cuts.is_subtree(subtree)
  require leads_to_all(cuts.above, subtree, subtree, query)
  require leads_to_all(cuts.inside(subtree), first, last, query)
  claim leads_to_all(cuts.forks, cuts.starts[subtree] + first, cuts.starts[subtree] + last, query)

  leads_in_stages(cuts, subtree, first, query)
}

// A query that leads to several subtrees leads to all of their leaves.
pub proof fn leads_to_whole_subtrees(cuts: Cuts, first: Int, last: Int, query: [u8]) {
  require cuts.is_complete(), 0 <= first < last < cuts.above.size
  require leads_to_all(cuts.above, first, last, query)
  claim leads_to_all(cuts.forks, cuts.starts[first], cuts.starts[last + 1] - 1, query)
  claim 0 <= cuts.starts[first] < cuts.starts[last + 1] - 1 < cuts.forks.size

  later_within(cuts, first, last, bits.end(query))
  leads_in_stages(cuts, first, 0, query)
}

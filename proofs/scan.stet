// Says why one pass over a subtree's forks, from left to right, finds where a descent would end,
// and why the pass can be made in pieces. This is all for proofs.

import ../bits
import ./descent { are_later, are_real }

// The pass compares forks by their ranks. `no_turn` is later than all of those.
pub spec data Scan { ranks: List<Int>, turns_right: List<Bool>, no_turn: Int }

pub spec fn Scan.rank(self, at: Int) -> Int {
  if 0 <= at < @ranks.size { min(@ranks[at], @no_turn - 1) } else { @no_turn - 1 }
}

// What a pass over just this fork would give.
pub spec fn Scan.turn(self, at: Int) -> Int {
  if 0 <= at < @turns_right.size and @turns_right[at] { @no_turn } else { @rank(at) }
}

// The earliest rank among these forks.
pub spec fn Scan.earliest(self, start: Int, end: Int) -> Int {
  decreases end - start

  if end <= start { @no_turn } else { min(@earliest(start, end - 1), @rank(end - 1)) }
}

// The rank of the first fork at which a descent would turn left, if there were only these forks.
pub spec fn Scan.left_turn(self, start: Int, end: Int) -> Int {
  decreases end - start
  claim @earliest(start, end) <= result <= @no_turn

  if end <= start { return @no_turn }
  before = @left_turn(start, end - 1)
  if before <= @rank(end - 1) { before } else { @turn(end - 1) }
}

pub proof fn joins(scan: Scan, start: Int, middle: Int, end: Int) {
  require start <= middle <= end
  decreases end - middle
  claim scan.earliest(start, end) == min(scan.earliest(start, middle), scan.earliest(middle, end))
  claim scan.left_turn(start, end)
    == if scan.left_turn(start, middle) <= scan.earliest(middle, end) {
      scan.left_turn(start, middle)
    } else {
      scan.left_turn(middle, end)
    }

  if middle < end { joins(scan, start, middle, end - 1) }
}

// The scan is of this query over these forks. Ranks may tie where forks don't, but only if the
// earlier fork tests for a reference's end.
pub spec fn Scan.is_of(self, forks: [Int], query: [u8]) -> Bool {
  (every at in 0..forks.size { (@turn(at) == @no_turn) == bits.has(query, forks[at]) })
    and every a in 0..forks.size {
      every b in 0..forks.size {
        if forks[a] < forks[b] {
          @rank(a) < @rank(b) or (@rank(a) == @rank(b) and bits.is_end_test(forks[a]))
        }
      }
    }
}

// `leaf` is the last one that a descent would get to without turning left, if it were the last
// leaf.
pub spec fn Scan.ends_at(self, leaf: Int, count: Int) -> Bool {
  0 <= leaf <= count
    and @left_turn(0, leaf) == @no_turn
    and every end in leaf + 1..count + 1 { @left_turn(0, end) != @no_turn }
}

// A left turn stands until an earlier fork comes.
proof fn left_turn_stands(scan: Scan, at: Int, end: Int) {
  require 0 <= at < end, scan.turn(at) != scan.no_turn
  require every later in at + 1..end { scan.rank(at) <= scan.rank(later) }
  decreases end - at
  claim scan.left_turn(0, end) <= scan.rank(at)

  if at + 1 < end { left_turn_stands(scan, at, end - 1) }
}

proof fn earliest_is_later(scan: Scan, start: Int, end: Int, rank: Int) {
  require rank < scan.no_turn, every at in start..end { rank < scan.rank(at) }
  decreases end - start
  claim rank < scan.earliest(start, end)

  if start < end { earliest_is_later(scan, start, end - 1, rank) }
}

pub proof fn finds_the_leaf(scan: Scan, forks: [Int], query: [u8], leaf: Int) {
  require scan.is_of(forks, query), are_real(forks), scan.ends_at(leaf, forks.size)
  claim descent.leads_to(forks, leaf, query)

  prove every at in 0..leaf {
    if are_later(forks, at + 1, leaf, forks[at]) { bits.has(query, forks[at]) }
  } by {
    left_turn_stands(scan, at, leaf)
  }

  prove every at in leaf..forks.size {
    if are_later(forks, leaf, at, forks[at]) { not bits.has(query, forks[at]) }
  } by {
    earliest_is_later(scan, leaf, at, scan.rank(at))
    joins(scan, 0, leaf, at)
  }
}

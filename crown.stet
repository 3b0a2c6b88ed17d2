// The top of a tree, where a descent takes many forks in one step.
//
// A table stands for all the forks of a subtree that test its earliest few bits. The query's values
// of those bits make a number, and that slot of the table says where the forks would have led. The
// crown's leaves are numbers that its user chooses.

import masks
import ./bits { Bit }
import ./bounds { max_list_size, max_size }
import ./cutter { Span }
import ./packing { Query, Window }
import ./proofs/descent { are_later }

part proofs/crown_forks, proofs/crown_plans, proofs/crown_tables

const max_table_bits = 16

// With a row of only 16 codes, the compiler makes no version of a descent for AVX-512.
const code_lanes = 32

// A table may have as many slots for each child as it has children, up to this many. So a bushy
// subtree gets a large table, and one long branch, where few slots would differ, gets small ones.
const max_slots_per_child = 64

// A leaf's number, or else the complement of a table's position.
type Target = Int

// The first code gives the lowest bit of a slot's number. `mask` has a bit for each code in use.
type Table { codes: [u8; code_lanes], mask: u32, base: Size, first_slot: Size }

pub type Crown {
  root: Target,
  tables: List<Table>,
  slots: List<Target>,
  // The first and the last leaf under each table.
  extents: List<(Size, Size)>,
  source: ProofOnly<Source>,
}
  claim @source.is_whole(@root) and @source.made(@tables, @slots, @extents)
  claim @tables.size == @source.subtrees.size

// The numbers of its leaves, from left to right.
pub spec fn Crown.leaves(self) -> [Size] { @source.leaves }

// Item i is the bit of the fork after leaf i.
pub spec fn Crown.forks(self) -> [Int] { @source.forks }

// Which leaf has this number.
pub spec fn Crown.position_of(self, number: Int) -> Int {
  @leaves().find_where(leaf => leaf == number) else @leaves().size
}

// Returns the first leaf that the query leads to.
pub inline fn Crown.first_leaf(self, query: Query) -> Int {
  claim @position_of(result) < @leaves().size
  claim descent.leads_to(@forks(), @position_of(result), query.partial())

  var target = @root
  spec var leaves = @source.all_leaves()
  while target < 0 {
    invariant @source.stands_for(target, leaves) and reaches(@forks(), leaves, query.partial())
    decreases if target < 0 { @tables.size - ~target } else { 0 }

    table = @tables[~target]
    window = Window.new(query, table.base)
    set = masks.bitmask_x32(k => window.is_set(table.codes[k]))
    slot = set & table.mask
    proof finds_slot(self, ~target, query.partial(), window, set)
    spec leaves = @source.leaves_for(~target, query.partial(), false)
    target = @slots[table.first_slot + slot]
  }

  target
}

// Returns the first and the last leaf that it leads to.
pub inline fn Crown.first_and_last_leaf(self, query: Query) -> (Size, Size) {
  claim @position_of(result.0) <= @position_of(result.1) < @leaves().size
  claim descent.leads_to_all(
    @forks(),
    @position_of(result.0),
    @position_of(result.1),
    query.partial(),
  )

  var target = @root
  spec var leaves = @source.all_leaves()
  while target < 0 {
    invariant @source.stands_for(target, leaves) and reaches(@forks(), leaves, query.partial())
    invariant stops_after(@forks(), leaves, query.partial())
    decreases if target < 0 { @tables.size - ~target } else { 0 }

    table = @tables[~target]
    window = Window.new(query, table.base)
    set = masks.bitmask_x32(k => window.is_set(table.codes[k]))
    within = masks.bitmask_x32(k => window.is_within(table.codes[k]))
    (slot, past_end) = (set & table.mask, ~within & table.mask)
    proof finds_slot(self, ~target, query.partial(), window, set)
    proof finds_last_slot(self, ~target, query.partial(), window, set, within)
    proof takes_slot(self, ~target, query.partial(), false)
    proof takes_slot(self, ~target, query.partial(), true)
    proof takes_both_slots(self, ~target, query.partial())
    spec last_leaves = @source.leaves_for(~target, query.partial(), true)
    spec leaves = @source.leaves_for(~target, query.partial(), false)
    target = @slots[table.first_slot + slot]
    last = @slots[table.first_slot + (slot | past_end)]
    if last != target {
      proof extent_is_of(self, target, leaves)
      proof extent_is_of(self, last, last_leaves)
      return (@extent_of(target).0, @extent_of(last).1)
    }
  }

  (target, target)
}

fn Crown.extent_of(self, target: Target) -> (Size, Size) {
  proved require ~target < @extents.size and target <= max_size

  if target < 0 { @extents[~target] } else { (target, target) }
}

// The leaves before `split` have the bit clear, and the rest have it set. `fork_split` divides the
// forks of the two subtrees in the same way.
type Fork { bit: Bit, split: Size, fork_split: Size }

// Its root is the last of its forks.
type Subtree { leaves: Span, forks: Span }

// Grows a plain binary tree from left to right, and then makes tables of it.
pub type CrownBuilder {
  pub readonly leaves: List<Size> = [],
  // Each fork comes after its left subtree's and then its right subtree's.
  forks: List<Fork> = [],
  // The forks from the root down to the last leaf, whose right subtrees may still grow.
  open_forks: List<Fork> = [],
  // Item i is the bit of the fork after leaf i.
  pub readonly in_order: ProofOnly<List<Int>> = proof_only([]),
}
  claim @in_order.size == @leaves.size and are_rising(@leaves)
  claim are_open(@forks, @in_order, @open_forks)
  claim split_of(@open_forks, @open_forks.size) == (Int(@leaves.size), Int(@forks.size))

pub spec fn are_rising(leaves: [Size]) -> Bool {
  every j in 0..leaves.size {
    every i in 0..j { leaves[i] < leaves[j] }
  }
}

pub fn CrownBuilder.new() -> CrownBuilder {
  claim result.leaves.size == 0

  CrownBuilder {}
}

// Adds a leaf and the fork after it, which is `end_of_tree` for the last one.
internal fn CrownBuilder.add(edit self, leaf: Size, bit: Bit) {
  proved require @leaves.is_empty() or @leaves[@leaves.size - 1] < leaf
  claim @leaves == old @leaves + [leaf] and @in_order == old @in_order + [bit]

  proof open_forks_stay(@forks, @in_order, @open_forks, @forks, @in_order + [bit])
  @leaves.push(leaf)
  @in_order = proof_only(@in_order + [bit])
  while @open_forks.last() is some(fork) and fork.bit >= bit {
    // The newest subtree grows upward, by taking each open fork that belongs below the new one.
    invariant are_open(@forks, @in_order, @open_forks)

    // It stays below the open forks that are left.
    invariant is_last_subtree(@forks, @in_order, @open_forks, bit)

    proof closes_fork(@forks, @in_order, @open_forks, bit)
    @open_forks.pop()
    @forks.push(fork)
  }

  fork = Fork { bit, split: @leaves.size, fork_split: @forks.size }
  @open_forks.push(fork)
}

internal fn CrownBuilder.finish(self) -> Crown {
  proved require @in_order.last() == cutter.end_of_tree and descent.are_real(@in_order)
  claim result.leaves() == @leaves and result.forks() == @in_order

  whole = Subtree {
    leaves: Span { start: 0, end: @leaves.size },
    forks: Span { start: 0, end: @forks.size },
  }

  // Item i is the subtree of table i, which may not have been made yet.
  var subtrees = List<Subtree>()
  proof is_one_tree(self, whole)
  root = @targets_for([whole], edit subtrees)[0]
  var tables = List<Table>(), slots = List<Target>(), extents = List<(Size, Size)>()
  spec var source = Source { leaves: @leaves, forks: @in_order, subtrees, plans: [], targets: [] }
  while tables.size < subtrees.size {
    invariant source.leaves == @leaves and source.forks == @in_order and source.subtrees == subtrees
    invariant source.is_whole(root) and source.made(tables, slots, extents)
    invariant every each in subtrees { @has(each) and each.fork_count() > 0 }
    decreases fork_total(subtrees[tables.size..])

    subtree = subtrees[tables.size]
    plan = @plan_table(subtree)
    spec waiting = subtrees[tables.size + 1..]
    prove subtrees[tables.size..] == [subtree] + waiting
    targets = @targets_for(plan.children, edit subtrees)
    prove subtrees[tables.size + 1..] == waiting + subtrees[source.subtrees.size..]
    prove fork_total(subtrees[tables.size + 1..]) == fork_total(waiting) + fork_total(plan.children)
    prove fork_total(waiting) >= 0
    proof adds_table(source, tables, slots, extents, subtrees, plan, targets)
    spec source = source.with_table(subtrees, plan, targets)
    tables.push(Table { ..plan.table, first_slot: slots.size })
    extents.push((@leaves[subtree.leaves.start], @leaves[subtree.leaves.end - 1]))
    slots.append(plan.slots.map(child => targets[child]))
  }

  Crown { root, tables, slots, extents, source: proof_only(source) }
}

// Returns a target for each child. One that isn't a leaf is added to those that need a table.
fn CrownBuilder.targets_for(
  self,
  children: [Subtree],
  edit subtrees: List<Subtree>,
) -> List<Target> {
  proved require every child in children { @has(child) }
  claim subtrees == old subtrees + children.filter(child => child.fork_count() > 0)
  claim fork_total(subtrees[old subtrees.size..]) == fork_total(children)
  claim are_new_targets(@leaves, subtrees, old subtrees.size, children, result)

  var targets = List<Target>()
  for at, child in children {
    // Each child that has a fork now waits for a table.
    invariant subtrees == old subtrees + children[..at].filter(each => each.fork_count() > 0)
    invariant fork_total(subtrees[old subtrees.size..]) == fork_total(children[..at])

    if @root_of(child) is none {
      targets.push(@leaves[child.leaves.start])
    } else {
      targets.push(~subtrees.size)
      subtrees.push(child)
    }
  }

  targets
}

fn CrownBuilder.root_of(self, subtree: Subtree) -> Fork? {
  proved require @has(subtree)
  claim (result is none) == (subtree.fork_count() == 0)
  claim if result is some(root) { root == @forks[subtree.forks.end - 1] }

  if subtree.forks.start == subtree.forks.end { none } else { @forks[subtree.forks.end - 1] }
}

// A table, the subtrees below it, and which of those each slot leads to.
type Plan {
  table: Table,
  children: List<Subtree>,
  slots: List<Size>,
  // The bits that the table's codes stand for.
  tested: ProofOnly<List<Int>> = proof_only([]),
}

// Gives a table one bit after another, for as long as they fit and are worth their slots.
fn CrownBuilder.plan_table(self, subtree: Subtree) -> Plan {
  proved require @has(subtree) and subtree.fork_count() > 0 and descent.are_real(@in_order)
  claim result.is_for(@in_order, subtree.leaves)
  claim every child in result.children { @has(child) }
  claim fork_total(result.children) < subtree.fork_count()

  proof root_divides(self, subtree)
  base = bits.byte_of(@forks[subtree.forks.end - 1].bit)
  table = Table { codes: [0; code_lanes], mask: 0, base, first_slot: 0 }
  var plan = Plan { table, children: [subtree], slots: [0] }
  proof plan_starts(@in_order, subtree.leaves, plan)
  spec earliest = @forks[subtree.forks.end - 1].bit
  for lane in 0..max_table_bits {
    invariant plan.is_for(@in_order, subtree.leaves) and plan.tested.size == lane
    invariant plan.table.base == base and 0 < plan.children.size <= 1 << lane
    invariant every child in plan.children { @has(child) and subtree.holds(child) }
    invariant fork_total(plan.children) + plan.children.size == subtree.fork_count() + 1
    invariant if lane == 0 { plan.children == [subtree] } else { plan.children.size > 1 }

    root_bits = plan.children.filter_map(child => @root_of(child)?.bit)
    prove every each in root_bits {
      any child in plan.children { @has_root(child, each) }
    }

    prove if lane == 0 { root_bits == [earliest] }
    bit = root_bits.min() else break
    prove every child in plan.children {
      if @has_root(child, bit) { bit >= earliest and bits.can_be_set(bit) }
    } by {
      root_divides(self, child)
    }

    code = packing.code_for(bit, base) else break
    child_count = plan.children.size + root_bits.count(each => each == bit)
    if 2 * plan.slots.size > child_count * min(child_count, max_slots_per_child) { break }

    spec before = plan
    plan.table.codes[lane] = code
    plan.table.mask |= u32(1) << lane
    if_set = @split_children(edit plan.children, bit)
    plan.slots.append(plan.slots.map(child => if_set[child]))
    plan.tested = proof_only(plan.tested + [bit])
    proof plan_grows(@in_order, subtree.leaves, before, plan, if_set, bit, code)
  }

  plan
}

// Replaces each child whose root tests this bit by its left subtree, and appends its right one.
// Returns which child each of the old ones leads to if the bit is set.
fn CrownBuilder.split_children(self, edit children: List<Subtree>, bit: Bit) -> List<Size> {
  proved require every child in children { @has(child) }
  claim result.size == old children.size
    and old children.size <= children.size <= 2 * old children.size
  claim every at in 0..result.size { is_split(@in_order, old children, children, result, bit, at) }
  claim every child in children {
    @has(child) and any parent in old children { parent.holds(child) }
  }

  claim fork_total(children) + children.size == fork_total(old children) + old children.size
  claim if any child in old children { @has_root(child, bit) } { children.size > old children.size }

  var if_set = List.filled_by(children.size, at => Size(at))
  for at in 0..if_set.size {
    invariant if_set.size == old children.size and if_set.size <= children.size <= if_set.size + at
    invariant every i in at..if_set.size { if_set[i] == i and children[i] == (old children)[i] }

    // Each child so far was either split or left alone.
    invariant every i in 0..at { is_split(@in_order, old children, children, if_set, bit, i) }

    invariant fork_total(children) + children.size == fork_total(old children) + old children.size

    Subtree { leaves, forks } = children[at]
    root = @root_of(children[at]) else continue
    if root.bit != bit { continue }

    if_set[at] = children.size
    children[at] = Subtree {
      leaves: Span { ..leaves, end: root.split },
      forks: Span { ..forks, end: root.fork_split },
    }

    children.push(Subtree {
      leaves: Span { ..leaves, start: root.split },
      forks: Span { start: root.fork_split, end: forks.end - 1 },
    })
  }

  if_set
}

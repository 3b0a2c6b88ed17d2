// Says how a crown's tables follow their plans, and proves that a descent reads the right slots.
part of crown

// What a crown was made from. Table i is for `subtrees[i]`, and `targets[i]` are its plan's
// children.
spec data Source {
  leaves: List<Size>,
  forks: List<Int>,
  subtrees: List<Subtree>,
  plans: List<Plan>,
  targets: List<List<Int>>,
}

spec fn is_target(numbers: [Size], subtrees: [Subtree], target: Int, leaves: Span) -> Bool {
  leaves.start < leaves.end <= numbers.size
    and if target >= 0 {
      leaves.end == leaves.start + 1 and numbers[leaves.start] == target
    } else {
      ~target < subtrees.size and subtrees[~target].leaves == leaves
    }
}

// These are the children's targets, and any tables among them are from `first_new` on.
spec fn are_new_targets(
  numbers: [Size],
  subtrees: [Subtree],
  first_new: Int,
  children: [Subtree],
  targets: [Int],
) -> Bool {
  targets.size == children.size and every at in 0..children.size {
    is_target(numbers, subtrees, targets[at], children[at].leaves)
      and (targets[at] >= 0 or ~targets[at] >= first_new)
  }
}

spec fn Source.stands_for(self, target: Int, leaves: Span) -> Bool {
  is_target(@leaves, @subtrees, target, leaves)
}

spec fn Source.all_leaves(self) -> Span { Span { start: 0, end: min(@leaves.size, max_size) } }

spec fn Source.is_whole(self, root: Int) -> Bool {
  @leaves.size == @forks.size < max_size
    and are_rising(@leaves)
    and @forks.last() == cutter.end_of_tree
    and @stands_for(root, @all_leaves())
}

// A table only leads to later ones, so a descent can't go round in a circle.
spec fn Source.made_table(
  self,
  at: Int,
  table: Table,
  slots: [Target],
  extent: (Size, Size),
) -> Bool {
  if not 0 <= at < min(@plans.size, min(@targets.size, @subtrees.size)) { return false }
  (plan, targets, leaves) = (@plans[at], @targets[at], @subtrees[at].leaves)
  plan.is_for(@forks, leaves)
    and table == Table { ..plan.table, first_slot: table.first_slot }
    and are_new_targets(@leaves, @subtrees, at + 1, plan.children, targets)
    and leaves.start < leaves.end <= @leaves.size
    and extent == (@leaves[leaves.start], @leaves[leaves.end - 1])
    and table.first_slot + plan.slots.size <= slots.size
    and every slot, child in plan.slots { slots[table.first_slot + slot] == targets[child] }
}

spec fn Source.made(self, tables: [Table], slots: [Target], extents: [(Size, Size)]) -> Bool {
  opaque

  claim if result {
    tables.size == extents.size == @plans.size == @targets.size and tables.size <= @subtrees.size
  }

  tables.size == extents.size == @plans.size == @targets.size
    and tables.size <= @subtrees.size
    and every at in 0..tables.size { @made_table(at, tables[at], slots, extents[at]) }
}

spec fn Source.with_table(self, subtrees: [Subtree], plan: Plan, targets: [Int]) -> Source {
  Source { ..self, subtrees, plans: @plans + [plan], targets: @targets + [targets] }
}

// Once the tree has ended, the only open fork is the one after its last leaf.
proof fn is_one_tree(builder: CrownBuilder, whole: Subtree) {
  require builder.in_order.last() == cutter.end_of_tree
  require whole.leaves.start == 0, whole.leaves.end == builder.leaves.size
  require whole.forks.start == 0, whole.forks.end == builder.forks.size
  claim builder.has(whole)
}

proof fn adds_table(
  source: Source,
  tables: [Table],
  slots: [Target],
  extents: [(Size, Size)],
  subtrees: [Subtree],
  plan: Plan,
  targets: [Target],
) {
  spec leaves = source.subtrees[tables.size].leaves
  spec table = Table { ..plan.table, first_slot: slots.size }
  spec more_slots = slots + plan.slots.map(child => targets[child])
  spec extent = (source.leaves[leaves.start], source.leaves[leaves.end - 1])
  spec next = source.with_table(subtrees, plan, targets)

  require source.made(tables, slots, extents),
    tables.size < source.subtrees.size,
    slots.size < max_size
  require source.subtrees.is_prefix_of(subtrees), leaves.start < leaves.end <= source.leaves.size
  require plan.is_for(source.forks, leaves)
  require are_new_targets(source.leaves, subtrees, source.subtrees.size, plan.children, targets)

  claim next.made(tables + [table], more_slots, extents + [extent])
}

proof fn table_is_made(crown: Crown, at: Int) {
  require 0 <= at < crown.tables.size
  claim crown.source.made_table(at, crown.tables[at], crown.slots, crown.extents[at])
}

// A mask that has a bit for each of the query's values is their slot's number.
proof fn mask_is_slot(tested: [Int], query: [u8], past_end: Bool, mask: u32) {
  require tested.size <= max_table_bits
  require every lane, bit in tested {
    has_bit(mask, lane) == (bits.has(query, bit) or (past_end and bit > bits.end(query)))
  }

  claim mask & u32((1 << tested.size) - 1) == slot_of(tested, query, past_end)

  if tested.size > 0 {
    mask_is_slot(tested[..tested.size - 1], query, past_end, mask)
    one_more_bit(mask, tested.size - 1)
  }
}

proof fn one_more_bit(mask: u32, lane: Int) {
  require 0 <= lane < max_table_bits
  claim mask & u32((1 << (lane + 1)) - 1)
    == (mask & u32((1 << lane) - 1)) + if has_bit(mask, lane) { 1 << lane } else { 0 } by bits
}

proof fn finds_slot(crown: Crown, at: Int, query: [u8], window: Window, set: u32) {
  spec table = crown.tables[at]

  require 0 <= at < crown.tables.size, window.shows(query, table.base)
  require every k in 0..code_lanes { has_bit(set, k) == window.is_set(table.codes[k]) }

  claim set & table.mask == slot_of(crown.source.plans[at].tested, query, false)

  mask_is_slot(crown.source.plans[at].tested, query, false, set)
}

proof fn finds_last_slot(
  crown: Crown,
  at: Int,
  query: [u8],
  window: Window,
  set: u32,
  within: u32,
) {
  spec table = crown.tables[at]

  require 0 <= at < crown.tables.size, window.shows(query, table.base)
  require every k in 0..code_lanes { has_bit(set, k) == window.is_set(table.codes[k]) }
  require every k in 0..code_lanes { has_bit(within, k) == window.is_within(table.codes[k]) }

  claim (set & table.mask) | (~within & table.mask)
    == slot_of(crown.source.plans[at].tested, query, true)

  table_is_made(crown, at)

  mask_is_slot(crown.source.plans[at].tested, query, true, set | ~within)
}

// The leaves of the child that a table sends this query to.
spec fn Source.leaves_for(self, at: Int, query: [u8], past_end: Bool) -> Span {
  require 0 <= at < @plans.size, @plans[at].is_well_formed()

  @plans[at].children[@plans[at].child_for(query, past_end)].leaves
}

// Where the query's slot of a table is.
spec fn Crown.slot_for(self, at: Int, query: [u8], past_end: Bool) -> Int {
  require 0 <= at < @tables.size

  @tables[at].first_slot + slot_of(@source.plans[at].tested, query, past_end)
}

proof fn takes_slot(crown: Crown, at: Int, query: List<u8>, past_end: Bool) {
  spec source = crown.source
  spec slot = crown.slot_for(at, query, past_end)

  require 0 <= at < crown.tables.size, query.size <= max_list_size
  require reaches(source.forks, source.subtrees[at].leaves, query)

  claim source.plans[at].is_well_formed()
    and slot < crown.slots.size
    and source.stands_for(crown.slots[slot], source.leaves_for(at, query, past_end))
    and (crown.slots[slot] >= 0 or ~crown.slots[slot] > at)
    and reaches(source.forks, source.leaves_for(at, query, false), query)
}

// If the two slots differ, the descent ends among their leaves. Otherwise it goes on.
proof fn takes_both_slots(crown: Crown, at: Int, query: List<u8>) {
  spec source = crown.source
  spec first = source.leaves_for(at, query, false)
  spec last = source.leaves_for(at, query, true)

  require 0 <= at < crown.tables.size,
    query.size <= max_list_size,
    source.plans[at].is_well_formed()
  require crown.slot_for(at, query, false) < crown.slots.size
  require crown.slot_for(at, query, true) < crown.slots.size
  require reaches(source.forks, source.subtrees[at].leaves, query)
  require stops_after(source.forks, source.subtrees[at].leaves, query)

  claim if crown.slots[crown.slot_for(at, query, false)]
      == crown.slots[crown.slot_for(at, query, true)] {
    stops_after(source.forks, first, query)
  } else {
    descent.leads_to_all(source.forks, first.start, last.end - 1, query)
  }

  table_is_made(crown, at)
  takes_slot(crown, at, query, false)
}

proof fn extent_is_of(crown: Crown, target: Target, leaves: Span) {
  require crown.source.stands_for(target, leaves)
  claim crown.position_of(if target < 0 { crown.extents[~target].0 } else { target })
    == leaves.start
  claim crown.position_of(if target < 0 { crown.extents[~target].1 } else { target })
    == leaves.end - 1
}

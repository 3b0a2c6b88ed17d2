// Says what a Plan has to do for every query, and proves that it still does with one more bit.
part of crown

spec fn Subtree.fork_count(self) -> Int { @forks.end - @forks.start }

spec fn fork_total(subtrees: [Subtree]) -> Int { subtrees.sum(each => each.fork_count()) }

spec fn Subtree.holds(self, inner: Subtree) -> Bool {
  @leaves.start <= inner.leaves.start and inner.leaves.end <= @leaves.end
}

spec fn CrownBuilder.has(self, subtree: Subtree) -> Bool {
  is_tree(@forks, @in_order, subtree.leaves.start, subtree.leaves.end, subtree.forks.start)
    and subtree.fork_count() == subtree.leaves.end - subtree.leaves.start - 1
}

spec fn CrownBuilder.has_root(self, subtree: Subtree, bit: Int) -> Bool {
  @has(subtree) and subtree.fork_count() > 0 and @forks[subtree.forks.end - 1].bit == bit
}

// The fork before leaf `split` tests this bit, and no other fork between these leaves is earlier.
spec fn divides(forks: [Int], leaves: Span, split: Int, bit: Int) -> Bool {
  leaves.start < split < leaves.end <= forks.size
    and forks[split - 1] == bit
    and are_later(forks, leaves.start, leaves.end - 1, bit - 1)
}

proof fn root_divides(builder: CrownBuilder, subtree: Subtree) {
  spec leaves = subtree.leaves
  spec forks = subtree.forks
  spec root = builder.forks[forks.end - 1]

  require builder.has(subtree), subtree.fork_count() > 0

  claim divides(builder.in_order, leaves, root.split, root.bit)
  claim if descent.are_real(builder.in_order) {
    bits.can_be_set(root.bit) and bits.is_in_range(root.bit)
  }

  claim root.fork_split == forks.start + root.split - leaves.start - 1
  claim is_tree(builder.forks, builder.in_order, leaves.start, root.split, forks.start)
  claim is_tree(builder.forks, builder.in_order, root.split, leaves.end, root.fork_split)
}

// The child at this position was either left alone, or split at a fork that tests the bit.
spec fn is_split(
  forks: [Int],
  before: [Subtree],
  after: [Subtree],
  if_set: [Size],
  bit: Int,
  at: Int,
) -> Bool {
  if not (0 <= at < before.size <= after.size and at < if_set.size) { return false }
  if if_set[at] == at { return after[at] == before[at] }
  if not before.size <= if_set[at] < after.size { return false }
  (whole, left, right) = (before[at].leaves, after[at].leaves, after[if_set[at]].leaves)
  left.start == whole.start
    and left.end == right.start
    and right.end == whole.end
    and divides(forks, whole, left.end, bit)
}

// A descent gets to this subtree.
spec fn reaches(forks: [Int], leaves: Span, query: [u8]) -> Bool {
  leaves.start < leaves.end <= forks.size
    and descent.turns_right_before(forks, leaves.start, query)
    and descent.turns_left_after(forks, leaves.end - 1, query)
}

// The query doesn't end before the fork after this subtree.
spec fn stops_after(forks: [Int], leaves: Span, query: [u8]) -> Bool {
  leaves.start < leaves.end <= forks.size and forks[leaves.end - 1] <= bits.end(query)
}

// The query ends before every fork from the first of these subtrees to the last.
spec fn spreads_over(forks: [Int], first: Span, last: Span, query: [u8]) -> Bool {
  first.end <= last.start and are_later(forks, first.start, last.end - 1, bits.end(query))
}

// The slot for the query's values of these bits. Those past its end count as `past_end`.
spec fn slot_of(tested: [Int], query: [u8], past_end: Bool) -> Int {
  claim 0 <= result < 1 << tested.size

  bit = tested.last() else return 0
  is_set = bits.has(query, bit) or (past_end and bit > bits.end(query))
  slot_of(tested[..tested.size - 1], query, past_end)
    + if is_set { 1 << (tested.size - 1) } else { 0 }
}

// The table has a code for each bit, and a slot for each of their values.
spec fn Plan.is_well_formed(self) -> Bool {
  @tested.size <= max_table_bits
    and @slots.size == 1 << @tested.size
    and @table.mask == @slots.size - 1
    and (every lane, bit in @tested { packing.bit_of(@table.codes[lane], @table.base) == bit })
    and every child in @slots { child < @children.size }
}

spec fn Plan.child_for(self, query: [u8], past_end: Bool) -> Int {
  require @is_well_formed()
  claim 0 <= result < @children.size

  @slots[slot_of(@tested, query, past_end)]
}

// If a descent gets to these leaves, the table says which child it goes on to, or which children it
// ends among.
spec fn Plan.guides(self, forks: [Int], leaves: Span, query: [u8]) -> Bool {
  if not @is_well_formed() { return false }
  (first, last) = (@child_for(query, false), @child_for(query, true))
  (first_leaves, last_leaves) = (@children[first].leaves, @children[last].leaves)
  if not reaches(forks, leaves, query) { return true }
  if not reaches(forks, first_leaves, query) { return false }
  if not stops_after(forks, leaves, query) { return true }
  stops_after(forks, last_leaves, query)
    and (first == last or spreads_over(forks, first_leaves, last_leaves, query))
}

spec fn Plan.is_for(self, forks: [Int], leaves: Span) -> Bool {
  opaque

  claim if result { @is_well_formed() }

  @is_well_formed() and every query: List<u8> { @guides(forks, leaves, query) }
}

proof fn plan_starts(forks: [Int], leaves: Span, plan: Plan) {
  require plan.tested.size == 0, plan.table.mask == 0, plan.slots == [0]
  require plan.children.size == 1, plan.children[0].leaves == leaves
  claim plan.is_for(forks, leaves)
}

proof fn plan_grows(
  forks: [Int],
  leaves: Span,
  before: Plan,
  after: Plan,
  if_set: [Size],
  bit: Int,
  code: u8,
) {
  spec lane = before.tested.size

  require before.is_for(forks, leaves), lane < max_table_bits
  require after.tested == before.tested + [bit], packing.bit_of(code, before.table.base) == bit
  require after.table.base == before.table.base, after.table.codes[lane] == code
  require every k in 0..lane { after.table.codes[k] == before.table.codes[k] }
  require after.table.mask == before.table.mask | (u32(1) << lane)
  require if_set.size == before.children.size
  require every at in 0..if_set.size {
    is_split(forks, before.children, after.children, if_set, bit, at)
  }

  require after.slots == before.slots + before.slots.map(child => if_set[child])

  claim after.is_for(forks, leaves)

  prove every query: List<u8> { after.guides(forks, leaves, query) } by {
    prove before.guides(forks, leaves, query)
    child_moves(before, after, if_set, bit, query, true)
  }
}

spec fn moves(
  before: Plan,
  after: Plan,
  if_set: [Size],
  bit: Int,
  query: [u8],
  past_end: Bool,
) -> Bool {
  if not (before.is_well_formed() and after.is_well_formed()) { return false }
  child = before.child_for(query, past_end)
  is_set = bits.has(query, bit) or (past_end and bit > bits.end(query))
  child < if_set.size
    and after.child_for(query, past_end) == if is_set { Int(if_set[child]) } else { child }
}

proof fn child_moves(
  before: Plan,
  after: Plan,
  if_set: [Size],
  bit: Int,
  query: [u8],
  past_end: Bool,
) {
  require before.is_well_formed(), after.is_well_formed(), after.tested == before.tested + [bit]
  require if_set.size == before.children.size
  require after.slots == before.slots + before.slots.map(child => if_set[child])
  claim moves(before, after, if_set, bit, query, past_end)
}

// The two descents: to all the leaves that a query leads to, and to just the first of them.
part of tree

// Returns the leaves whose references start with `partial`, if there are any. If there are none it
// still returns some leaves, since it can't see the bits that no fork tests. So either all the
// leaves that it returns match or none do, and reading one of them settles which.
pub fn Tree.descend(self, partial: [u8]) -> Span {
  claim @leads_to_all(result, partial)

  with_query(partial, query => @leaves_for(query))
}

// Returns the first of those leaves, with less work.
pub fn Tree.descend_to_first(self, partial: [u8]) -> Size {
  claim @leads_to(result, partial)

  with_query(partial, query => @first_leaf_for(query))
}

inline fn with_query<T: Plain>(partial: [u8], look_up: fn(Query) -> T) -> T {
  if partial.size >= window_size { return look_up(Query { bytes: partial, size: partial.size }) }

  var padded = [u8(0); window_size]
  padded[..partial.size].copy_from(partial)
  look_up(Query { bytes: padded, size: partial.size })
}

// The shorter this is, the more of the next lookup the processor can run while this one waits for
// its twig. So it leaves the unusual nodes to the other descent.
simd fn Tree.first_leaf_for(self, query: Query) -> Int {
  claim @leads_to(result, query.partial())

  limb = @limb_at(@crown.first_leaf(query))
  if limb.header.packing.width != 1 or limb.header.fork_count == 0 {
    return @first_leaf_slowly(query)
  }

  child = limb.first_child(query, Window.new(query, limb.header.packing.base))
  proof cuts.leads_in_stages(@layout.branch_cuts, limb.position, child, query.partial())
  branch = @branch_of(limb, child)
  packing = branch.header.packing
  if packing.width != 1 { return @first_leaf_slowly(query) }

  window = Window.new(query, packing.base)
  first_twig = packing.first_leaf(branch.rest, branch.header.fork_count, query, window)
  proof cuts.leads_in_stages(@layout.twig_cuts, branch.position, first_twig, query.partial())
  twig = @twig_of(branch, first_twig)
  first = packing.first_leaf(twig.forks, twig.fork_count, query, window)
  proof cuts.leads_in_stages(@layout.leaf_cuts, twig.position, first, query.partial())
  twig.first_leaf + first
}

fn Tree.first_leaf_slowly(self, query: Query) -> Int {
  claim @leads_to(result, query.partial())

  @leaves_for(query).start
}

simd fn Tree.leaves_for(self, query: Query) -> Span {
  claim @leads_to_all(result, query.partial())

  (first_limb, last_limb) = @crown.first_and_last_leaf(query)
  limb = @limb_at(first_limb)
  if first_limb != last_limb {
    last = @limb_at(last_limb)
    proof leads_to_limbs(@layout, limb.position, last.position, query.partial())
    end = @branch_of(last, last.header.fork_count + 1).header.first_leaf
    return Span { start: limb.header.first_leaf, end }
  }

  window = Window.new(query, limb.header.packing.base)
  first = limb.first_child(query, window)
  last = limb.last_child(first, query, window)
  proof cuts.leads_within_subtree(@layout.branch_cuts, limb.position, first, last, query.partial())
  branch = @branch_of(limb, first)
  if first == last { return @leaves_in_branch(branch, query) }
  proof leads_to_branches(@layout, branch.position, branch.position + last - first, query.partial())
  Span { start: branch.header.first_leaf, end: @branch_of(limb, last + 1).header.first_leaf }
}

inline fn Tree.leaves_in_branch(self, branch: Node, query: Query) -> Span {
  proved require @layout.is_branch(branch)
  proved require descent.leads_to_all(
    @layout.twig_cuts.above,
    branch.position,
    branch.position,
    query.partial(),
  )
  claim @leads_to_all(result, query.partial())

  packing = branch.header.packing
  window = Window.new(query, packing.base)
  first_twig = branch.first_child(query, window)
  last_twig = branch.last_child(first_twig, query, window)
  proof cuts.leads_within_subtree(
    @layout.twig_cuts,
    branch.position,
    first_twig,
    last_twig,
    query.partial(),
  )
  twig = @twig_of(branch, first_twig)
  if first_twig != last_twig {
    proof cuts.leads_to_whole_subtrees(
      @layout.leaf_cuts,
      twig.position,
      twig.position + last_twig - first_twig,
      query.partial(),
    )

    return Span {
      start: twig.first_leaf,
      end: branch.header.first_leaf + branch.child_start(last_twig + 1),
    }
  }

  first = packing.first_leaf(twig.forks, twig.fork_count, query, window)
  last = packing.last_leaf(twig.forks, twig.fork_count, first, query, window)
  proof cuts.leads_within_subtree(@layout.leaf_cuts, twig.position, first, last, query.partial())
  Span { start: twig.first_leaf + first, end: twig.first_leaf + last + 1 }
}

inline fn Node.first_child(self, query: Query, window: Window) -> Lane {
  proved require @can_descend() and window.shows(query.partial(), @header.packing.base)
  claim descent.leads_to(@forks(), result, query.partial())

  // A small tree's limb and branch have one child each.
  if @header.fork_count == 0 { return 0 }

  @header.packing.first_leaf(@rest, @header.fork_count, query, window)
}

inline fn Node.last_child(self, first: Lane, query: Query, window: Window) -> Lane {
  proved require @can_descend() and window.shows(query.partial(), @header.packing.base)
  proved require first <= @header.fork_count
  claim descent.runs_to(@forks(), first, result, query.partial())

  @header.packing.last_leaf(@rest, @header.fork_count, first, query, window)
}

// Says how a CrownBuilder's `forks` make a binary tree, and proves that adding a leaf keeps them
// so. `in_order` has the same forks' bits, from left to right.
part of crown

// These leaves and forks make a tree, in which no fork is earlier than the one above it.
spec fn is_tree(forks: [Fork], in_order: [Int], start: Int, end: Int, first_fork: Int) -> Bool {
  decreases end - start
  claim if result { 0 <= start < end <= in_order.size }
  claim if result {
    0 <= first_fork and first_fork + end - start - 1 <= forks.size
  }

  forks_end = first_fork + end - start - 1
  if not (0 <= start < end <= in_order.size and 0 <= first_fork and forks_end <= forks.size) {
    return false
  }

  if end == start + 1 { return true }
  root = forks[forks_end - 1]
  start < root.split < end
    and root.fork_split == first_fork + root.split - start - 1
    and root.bit == in_order[root.split - 1]
    and are_later(in_order, start, end - 1, root.bit - 1)
    and is_tree(forks, in_order, start, root.split, first_fork)
    and is_tree(forks, in_order, root.split, end, root.fork_split)
}

proof fn tree_stays(
  forks: [Fork],
  in_order: [Int],
  more_forks: [Fork],
  more_in_order: [Int],
  start: Int,
  end: Int,
  first_fork: Int,
) {
  require forks.is_prefix_of(more_forks), in_order.is_prefix_of(more_in_order)
  require is_tree(forks, in_order, start, end, first_fork)
  decreases end - start
  claim is_tree(more_forks, more_in_order, start, end, first_fork)

  if end > start + 1 {
    root = forks[first_fork + end - start - 2]
    tree_stays(forks, in_order, more_forks, more_in_order, start, root.split, first_fork)
    tree_stays(forks, in_order, more_forks, more_in_order, root.split, end, root.fork_split)
  }
}

// The first leaf and the first fork that come after the first `count` open forks.
spec fn split_of(open: [Fork], count: Int) -> (Int, Int) {
  if 0 < count <= open.size { (open[count - 1].split, open[count - 1].fork_split) } else { (0, 0) }
}

// An open fork has a whole tree on its left, and all of that is below the open fork before it.
spec fn is_open(forks: [Fork], in_order: [Int], open: [Fork], at: Int) -> Bool {
  if not 0 <= at < open.size { return false }
  (start, first_fork) = split_of(open, at)
  fork = open[at]
  is_tree(forks, in_order, start, fork.split, first_fork)
    and fork.fork_split == first_fork + fork.split - start - 1
    and fork.bit == in_order[fork.split - 1]
    and are_later(in_order, start, fork.split, fork.bit - 1)
    and (at == 0 or are_later(in_order, start, fork.split, open[at - 1].bit))
}

spec fn are_open(forks: [Fork], in_order: [Int], open: [Fork]) -> Bool {
  every at in 0..open.size { is_open(forks, in_order, open, at) }
}

proof fn open_forks_stay(
  forks: [Fork],
  in_order: [Int],
  open: [Fork],
  more_forks: [Fork],
  more_in_order: [Int],
) {
  require forks.is_prefix_of(more_forks), in_order.is_prefix_of(more_in_order)
  require are_open(forks, in_order, open)
  claim every at in 0..open.size { is_open(more_forks, more_in_order, open, at) } by {
    (start, first_fork) = split_of(open, at)
    tree_stays(forks, in_order, more_forks, more_in_order, start, open[at].split, first_fork)
  }
}

// What follows the open forks is a tree that's below them, and below a fork that tests `bit`.
spec fn is_last_subtree(forks: [Fork], in_order: [Int], open: [Fork], bit: Int) -> Bool {
  (start, first_fork) = split_of(open, open.size)
  is_tree(forks, in_order, start, in_order.size, first_fork)
    and forks.size == first_fork + in_order.size - start - 1
    and are_later(in_order, start, in_order.size, bit - 1)
    and (open.size == 0 or are_later(in_order, start, in_order.size - 1, open[open.size - 1].bit))
}

proof fn closes_fork(forks: [Fork], in_order: [Int], open: [Fork], bit: Int) {
  spec last = open.size - 1

  require open.size > 0, open[last].bit >= bit
  require are_open(forks, in_order, open), is_last_subtree(forks, in_order, open, bit)

  claim are_open(forks + [open[last]], in_order, open[..last])
  claim is_last_subtree(forks + [open[last]], in_order, open[..last], bit)

  root = open[last]
  open_forks_stay(forks, in_order, open, forks + [root], in_order)

  tree_stays(forks, in_order, forks + [root], in_order, root.split, in_order.size, root.fork_split)
}

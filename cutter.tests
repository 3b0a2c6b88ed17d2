// Returns the sizes of the subtrees of the tree that has these forks.
fn subtree_sizes(forks: [Bit]) -> List<Int> {
  var cutter = Cutter.new(), sizes = List<Int>()
  for bit in forks + [Bit(end_of_tree)] {
    cutter.add(bit)
    while cutter.cut() is some(leaves) {
      sizes.push(leaves.end - leaves.start)
      cutter.forget(leaves.end)
    }
  }

  sizes
}

// Returns the forks between the numbers 0, 1, 2 and so on, whose lowest bit is `last_bit`.
fn counting_forks(leaf_count: Size, last_bit: Bit) -> List<Bit> {
  List.filled_by(leaf_count - 1, n => last_bit - (n + 1).trailing_zeros())
}

test "subtrees are as large as they may be, however late their bits are" {
  last_bit = each(100, late_bit - 1, late_bit + 3, late_bit + 100)
  expect subtree_sizes(counting_forks(1, last_bit)) == [1]
  expect subtree_sizes(counting_forks(64, last_bit)) == [64]
  expect subtree_sizes(counting_forks(65, last_bit)) == [64, 1]
  expect subtree_sizes(counting_forks(300, last_bit)) == [64, 64, 64, 64, 44]
}

test "a leaf whose sibling is too large is a subtree by itself" {
  expect subtree_sizes(List.filled_by(66, n => 100 + n)) == [1, 1, 1, 64]
  expect subtree_sizes(List.filled_by(66, n => 100 - n)) == [64, 1, 1, 1]
}

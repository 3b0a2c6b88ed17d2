fn tree_of(references: [Str]) -> Tree {
  var builder = TreeBuilder.new()
  for at in 1..references.size {
    builder.add_leaf(
      bits.first_difference(references[at - 1], references[at]) else panic("a repeat")
    )
  }

  builder.finish()
}

fn leaves_for(partial: Str) -> (Int, Int) {
  span = tree_of(["ABJ-1", "LAG", "LAG-10", "LAG-11", "LAG-2", "PHC-7"]).descend(partial)
  (span.start, span.end)
}

test leaves_for {
  ""       => (0, 6)
  "A"      => (0, 1)
  "L"      => (1, 5)
  "LAG"    => (1, 5)
  "LAG-"   => (2, 5)
  "LAG-1"  => (2, 4)
  "LAG-11" => (3, 4)
  "PHC-7"  => (5, 6)
}

test "the tree is blind to the bits that no fork tests" {
  expect leaves_for("LOS-1") == leaves_for("LAG-1")
}

test "a tree of one leaf leads everything there" (partial: List<u8>) {
  expect tree_of(["LAG"]).descend(partial) == Span { start: 0, end: 1 }
}

// Returns the tree of the references 0, 1, 2 and so on, each written as four bytes.
fn counting_tree(leaf_count: u32) -> Tree {
  var builder = TreeBuilder.new()
  for n in 1..leaf_count {
    bit = bits.first_difference(u32(n - 1).be_bytes(), u32(n).be_bytes()) else panic("a repeat")
    builder.add_leaf(bit)
  }

  builder.finish()
}

test "a leaf takes little more than a byte" {
  tree = counting_tree(64 * 64 * 5)
  expect tree.twig_bytes.size + tree.branch_bytes.size - node_reach < 64 * 64 * 5 * 106 / 100
}

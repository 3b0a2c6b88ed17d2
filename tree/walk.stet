// Gets the forks out of a finished tree, to save it or to grow another.
part of tree

// Reads a tree's forks back from left to right. It gives a branch's at a time, since a list of them
// all would be several times the size of the tree.
pub type Walk {
  tree: read Tree,
  // Where the next branch's node is.
  at: Size = 0,
  has_ended: Bool = false,
  branch: ProofOnly<Int> = proof_only(0),
}
  claim 0 <= @branch <= @tree.layout.branch_headers.size and @at == @tree.layout.branch_at[@branch]
  claim @has_ended == (@steps_left() == 0)

// All the forks that it gives.
pub spec fn Walk.forks(self) -> [Int] { @tree.inner_forks() }

// How many of them it has given.
pub spec fn Walk.given(self) -> Int { min(@tree.layout.branch_start(@branch), @forks().size) }

pub spec fn Walk.steps_left(self) -> Int { @tree.layout.branch_headers.size - @branch }

pub fn Tree.walk(self) -> Walk {
  claim result.forks() == @inner_forks() and result.given() == 0

  Walk { tree: self }
}

// Returns the next few forks, or none once it has given all those that are between two leaves.
pub fn Walk.next(edit self) -> List<Bit>? {
  claim @forks() == (old self).forks() and 0 <= (old self).given() <= @given() <= @forks().size
  claim if result is some(forks) {
    forks == @forks()[(old self).given()..@given()] and 0 <= @steps_left() < (old self).steps_left()
  } else {
    (old self).given() == @forks().size
  }

  if @has_ended { return none }

  proof branch_can_be_read(@tree, @branch)
  branch = Node.read(@tree.branch_bytes, @at, @branch)
  proof reads_branch(@tree, branch)
  proof branch_can_be_walked(@tree, @branch)
  Header { children_at, packing, fork_count, .. } = branch.header
  count = branch.child_start(fork_count + 1) - 1
  var forks = packing.read_forks(@tree.twig_bytes[children_at..], count)
  var end = children_at + count * packing.width
  fork_after = Int(leb128.read(@tree.twig_bytes, edit end) else panic("a fork follows each branch"))
  @at += header_size + fork_count * Int(packing.width) + 2 * (fork_count + 2)
  @has_ended = fork_after == end_of_tree
  @branch = proof_only(@branch + 1)
  if not @has_ended { forks.push(fork_after) }
  forks
}

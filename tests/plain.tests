// Compares the tree with the plainest way to descend one. They have to agree on every query, even
// on which leaves a query that matches nothing is led to. The tree also has to give its forks back,
// and so do its saved bytes.
import random
import /bits { Bit }
import /saved
import /tree { Span, Tree, TreeBuilder }

// Item i of `forks` is the bit between leaves i and i + 1, so a subtree's root is its earliest.
fn plain_descend(forks: [Bit], partial: [u8]) -> Span {
  var start = 0, end = forks.size + 1
  while end - start > 1 {
    var root = start
    for at in start..end - 1 {
      if forks[at] < forks[root] { root = at }
    }

    if forks[root] >= bits.end_of(partial) { break }
    if bits.is_set(partial, forks[root]) { start = root + 1 } else { end = root + 1 }
  }

  Span { start, end }
}

fn forks_of(tree: Tree) -> List<Bit> {
  var walk = tree.walk(), forks = List<Bit>()
  while walk.next() is some(more) { forks.append(more) }
  forks
}

fn check_against_plain(forks: [Bit], queries: [List<u8>]) {
  var builder = TreeBuilder.new()
  for bit in forks { builder.add_leaf(bit) }
  tree = builder.finish()
  bytes = saved.encode(7, forks.size + 1, tree)
  contents = saved.decode(bytes) else panic("damaged")
  expect forks_of(tree) == forks and forks_of(contents.tree().finish()) == forks
  for query in queries {
    leaves = plain_descend(forks, query)
    expect tree.descend(query) == leaves
    expect tree.descend_to_first(query) == leaves.start
  }
}

// How a generated tree looks. Each `one_in` says how rarely a fork is of that kind.
data Shape {
  first_byte: Size,
  lopsided_one_in: Size,
  // Such a fork comes up to `longest_skip` bytes after the one above it.
  skipping_one_in: Size,
  longest_skip: Size,
}

fn any_shape(edit rng: random.Rng) -> Shape {
  Shape {
    first_byte: [0, 0, 5, 30, 4090, 66_000][rng.below(6)],
    lopsided_one_in: [1, 2, 10, 1000][rng.below(4)],
    skipping_one_in: [3, 30, 3000][rng.below(3)],
    longest_skip: [2, 10, 30, 70, 5000][rng.below(5)],
  }
}

// Returns the forks of a tree with this many leaves. Half of those that can test for the end of a
// reference do, which takes a single leaf on their left.
fn any_forks(leaf_count: Size, shape: Shape, edit rng: random.Rng) -> List<Bit> {
  var forks = List.filled(leaf_count - 1, Bit(0))
  var subtrees: List<(Int, Int, Int)> = [(0, leaf_count, shape.first_byte * 16)]
  while subtrees.pop() is some((start, end, earliest)) {
    if end - start == 1 { continue }
    var left = 1 + rng.below(end - start - 1), bit = earliest + rng.below(2)
    if rng.below(shape.lopsided_one_in) == 0 {
      few = 1 + rng.below(min(end - start - 1, 3))
      left = if rng.below(2) == 0 { few } else { end - start - few }
    }

    if rng.below(shape.skipping_one_in) == 0 { bit += rng.below(shape.longest_skip * 16) }
    if bit % 16 < 8 {
      bit = bit / 16 * 16 + if left == 1 and rng.below(2) == 0 { 7 } else { 8 }
    }

    forks[start + left - 1] = bit
    subtrees.push((start, start + left, bit + 1))
    subtrees.push((start + left, end, bit + 1))
  }

  forks
}

// Returns a query that leads to some leaf, and a few starts of it. Its untested bits are random.
fn queries_for(forks: [Bit], edit rng: random.Rng) -> List<List<u8>> {
  leaf = rng.below(forks.size + 1)
  var path = List<(Bit, Bool)>(), earliest = Int.max_value()
  for bit in reverse forks[..leaf] {
    if bit < earliest { path.push((bit, true)) }
    earliest = min(earliest, bit)
  }

  earliest = Int.max_value()
  for bit in forks[leaf..] {
    if bit < earliest { path.push((bit, false)) }
    earliest = min(earliest, bit)
  }

  var query = List<u8>()
  for (bit, is_set) in path {
    while query.size <= bit / 16 { query.push(u8(rng.below(256))) }
    if bit % 16 < 8 { continue }
    mask = u8(1) << (15 - bit % 16)
    query[bit / 16] = if is_set { query[bit / 16] | mask } else { query[bit / 16] & ~mask }
  }

  var queries: List<List<u8>> = [query, query + List.filled(rng.below(80), u8(0xff))]
  for _ in 0..min(path.size, 4) {
    (bit, _) = path[rng.below(path.size)]
    queries.push(query[..bit / 16 + rng.below(2)])
  }

  queries
}

fn check_any_tree(leaf_count: Size, shape: Shape, leaves_sought: Size, edit rng: random.Rng) {
  forks = any_forks(leaf_count, shape, edit rng)
  var queries: List<List<u8>> = [[]]
  for _ in 0..leaves_sought { queries.append(queries_for(forks, edit rng)) }
  check_against_plain(forks, queries)
}

test "small trees of any shape" (seed: u32) {
  var rng = random.new(seed)
  check_any_tree(1 + rng.below(400), any_shape(edit rng), 3, edit rng)
}

test "large trees" {
  set_time_limit(120s)
  var rng = random.new(1)
  shape = Shape {
    first_byte: each(0, 20, 4090),
    lopsided_one_in: each(2, 1000),
    skipping_one_in: 30,
    longest_skip: each(3, 70),
  }

  check_any_tree(150_000, shape, 8, edit rng)
}

test "real references" {
  var references = List<Text>(), rng = random.new(1)
  for _ in 0..20_000 {
    merchant = rng.below(1 + rng.below(300))
    reference = "NGPAY-RCPT-2024-03-1{rng.below(10)}-M{merchant}-{rng.below(1 << 60).hex(16)}"
    references.push(reference)
    if rng.below(50) == 0 { references.push("{reference}-REFUND") }
  }

  references.sort()
  forks = List.filled_by(references.size - 1, at => {
    bits.first_difference(references[at], references[at + 1]) else panic("a repeat")
  })

  var queries = List<List<u8>>()
  for _ in 0..300 {
    reference = references[rng.below(references.size)].bytes
    queries.push(reference)
    queries.push(reference[..rng.below(reference.size)])
  }

  check_against_plain(forks, queries)
}

// Says where a descent ends, in terms of a tree's forks alone. This is all for proofs.
//
// Item i of `forks` is the bit of the fork after leaf i. A fork is above a leaf if it's earlier
// than all the forks between them. So a query leads to a leaf if it turns right at each fork that's
// above the leaf and to its left, and turns left at each one that's above it and to its right.

import ../bits
import ../bounds { max_size }

// The forks from start up to, but not including, end are all later than this bit.
pub spec fn are_later(forks: [Int], start: Int, end: Int, bit: Int) -> Bool {
  every at in start..end { 0 <= at < forks.size and forks[at] > bit }
}

pub spec fn turns_right_before(forks: [Int], leaf: Int, query: [u8]) -> Bool {
  0 <= leaf <= forks.size and every at in 0..leaf {
    if are_later(forks, at + 1, leaf, forks[at]) { bits.has(query, forks[at]) }
  }
}

pub spec fn turns_left_after(forks: [Int], leaf: Int, query: [u8]) -> Bool {
  0 <= leaf <= forks.size and every at in leaf..forks.size {
    if are_later(forks, leaf, at, forks[at]) { not bits.has(query, forks[at]) }
  }
}

pub spec fn leads_to(forks: [Int], leaf: Int, query: [u8]) -> Bool {
  turns_right_before(forks, leaf, query) and turns_left_after(forks, leaf, query)
}

// The forks between `first` and `last` come after the query's end, and any fork after `last`
// doesn't.
pub spec fn runs_to(forks: [Int], first: Int, last: Int, query: [u8]) -> Bool {
  0 <= first <= last <= forks.size
    and are_later(forks, first, last, bits.end(query))
    and (last == forks.size or forks[last] <= bits.end(query))
}

// The query leads to the leaves from `first` to `last`, and ends before it can choose among them.
pub spec fn leads_to_all(forks: [Int], first: Int, last: Int, query: [u8]) -> Bool {
  leads_to(forks, first, query) and runs_to(forks, first, last, query)
}

// A fork tests a bit that a reference can have, or else it's the 0 that follows the last leaf. One
// that tests for a reference's end has only that reference on its left, so it's later than the fork
// before it.
pub spec fn is_real(forks: [Int], at: Int) -> Bool {
  0 <= at < forks.size
    and bits.is_in_range(forks[at])
    and (bits.can_be_set(forks[at]) or (forks[at] == 0 and at == forks.size - 1))
    and (at == 0 or not bits.is_end_test(forks[at]) or forks[at - 1] < forks[at])
}

pub spec fn are_real(forks: [Int]) -> Bool {
  every at in 0..forks.size { is_real(forks, at) }
}

// These are the forks between each two neighbors of an archive.
pub spec fn are_forks_of(forks: [Int], references: [List<u8>]) -> Bool {
  references.size == forks.size + 1
    and every at in 0..forks.size { bits.fork_at(references[at], references[at + 1], forks[at]) }
}

pub proof fn adds_fork(forks: [Int], references: [List<u8>], next: List<u8>, bit: Int) {
  require are_forks_of(forks, references), bits.fork_at(references[forks.size], next, bit)
  require next.size <= max_size
  claim are_forks_of(forks + [bit], references + [next])
  claim bit != 0 and is_real(forks + [bit], forks.size)
}

// Two references agree on each bit that's earlier than all the forks between them.
proof fn agree_before_forks(forks: [Int], references: [List<u8>], first: Int, last: Int, bit: Int) {
  require are_forks_of(forks, references), 0 <= first <= last <= forks.size
  require are_later(forks, first, last, bit)
  decreases last - first
  claim bits.has(references[first], bit) == bits.has(references[last], bit)

  if first < last { agree_before_forks(forks, references, first, last - 1, bit) }
}

// The position of the earliest of these forks. With a tie, it's the first.
spec fn root_of(forks: [Int], start: Int, end: Int) -> Int {
  require 0 <= start < end <= forks.size
  decreases end - start
  claim start <= result < end
  claim are_later(forks, start, result, forks[result])
  claim are_later(forks, result, end, forks[result] - 1)

  if end == start + 1 { return start }
  root = root_of(forks, start, end - 1)
  if forks[end - 1] < forks[root] { end - 1 } else { root }
}

// A fork's bit is clear in the leaves just before it and set in those just after it, so it can't
// come again until there has been an earlier one.
proof fn root_has_no_tie(forks: [Int], references: [List<u8>], root: Int, end: Int) {
  require are_forks_of(forks, references), 0 <= root < end <= forks.size
  require are_later(forks, root, end, forks[root] - 1)
  decreases end - root
  claim are_later(forks, root + 1, end, forks[root])

  if root + 1 < end {
    root_has_no_tie(forks, references, root, end - 1)

    // The leaf before the last fork still has the root's bit, so that fork can't test it.
    agree_before_forks(forks, references, root + 1, end - 1, forks[root])
  }
}

// Returns the fork at which the paths to two leaves part.
spec fn parting(forks: [Int], references: [List<u8>], first: Int, last: Int) -> Int {
  require are_forks_of(forks, references), 0 <= first < last <= forks.size
  claim first <= result < last
  claim are_later(forks, first, result, forks[result])
  claim are_later(forks, result + 1, last, forks[result])
  claim not bits.has(references[first], forks[result]), bits.has(references[last], forks[result])

  root = root_of(forks, first, last)
  proof root_has_no_tie(forks, references, root, last)
  proof agree_before_forks(forks, references, first, root, forks[root])
  proof agree_before_forks(forks, references, root + 1, last, forks[root])
  root
}

// If any reference starts with the query, the descent ends at the first that does.
proof fn leads_to_first_match(
  forks: [Int],
  references: [List<u8>],
  leaf: Int,
  query: [u8],
  matching: Int,
) {
  require are_forks_of(forks, references), leads_to(forks, leaf, query)
  require 0 <= matching < references.size, references[matching].starts_with(query)
  claim leaf <= matching
  claim references[leaf].starts_with(query)
  claim are_later(forks, leaf, matching, bits.end(query))
  claim if references[matching] == query { leaf == matching }

  bits.prefix_by_bits(references[matching], query)
  bits.prefix_by_bits(references[leaf], query)
  if matching < leaf {
    root = parting(forks, references, matching, leaf)
    prove bits.has(query, forks[root])
  } else if leaf < matching {
    root = parting(forks, references, leaf, matching)
    prove not bits.has(query, forks[root])
    prove forks[root] > bits.end(query)
    prove every bit in 0..bits.end(query) {
      bits.has(references[leaf], bit) == bits.has(references[matching], bit)
    } by {
      agree_before_forks(forks, references, leaf, matching, bit)
    }
  }
}

// The archive has this reference nowhere else, if it has it at all.
pub spec fn is_only_place(references: [List<u8>], position: Int, query: [u8]) -> Bool {
  every at, reference in references { reference != query or at == position }
}

pub proof fn leads_to_the_reference(forks: [Int], references: [List<u8>], leaf: Int, query: [u8]) {
  require are_forks_of(forks, references), leads_to(forks, leaf, query)
  claim is_only_place(references, leaf, query)

  prove every at in 0..references.size {
    if references[at] == query { at == leaf }
  } by {
    leads_to_first_match(forks, references, leaf, query, at)
  }
}

// If the first of these references matches the query, they're all its matches. Otherwise it has
// none.
pub spec fn settles(references: [List<u8>], first: Int, last: Int, query: [u8]) -> Bool {
  0 <= first <= last < references.size and every at in 0..references.size {
    references[at].starts_with(query)
      == (first <= at <= last and references[first].starts_with(query))
  }
}

pub proof fn leads_to_the_matches(
  forks: [Int],
  references: [List<u8>],
  first: Int,
  last: Int,
  query: [u8],
) {
  require are_forks_of(forks, references), leads_to_all(forks, first, last, query)
  claim settles(references, first, last, query)

  prove every at in 0..references.size {
    references[at].starts_with(query)
      == (first <= at <= last and references[first].starts_with(query))
  } by {
    if references[at].starts_with(query) {
      leads_to_first_match(forks, references, first, query, at)
    } else if first <= at <= last {
      bits.prefix_by_bits(references[at], query)
    }
  }
}

// The fork that follows the last leaf makes no difference.
pub proof fn leads_without_last(forks: [Int], leaf: Int, query: [u8]) {
  spec between = forks[..forks.size - 1]

  require leads_to(forks, leaf, query), leaf < forks.size

  claim leads_to(between, leaf, query)
}

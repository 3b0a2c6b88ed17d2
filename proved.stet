// This file is only here for its proofs, and the package's users can't import it. Each function
// calls the package as a user would, and its claims say what that user gets.
import ./bits
import ./receipts { Builder, Index, Matches, Record, Refusal }

pub data Receipt { reference: List<u8>, contents: List<u8> }

Receipt is Record {
  fn reference(self) -> [u8] { @reference }
}

pub data ReadFailed {}

// Nothing is assumed about what a read returns, so the claims hold even for the wrong archive.
pub port Storage {
  read(position: Size) -> Receipt fails ReadFailed
}

spec fn is_in_order(references: [List<u8>]) -> Bool {
  every at in 1..references.size { references[at - 1] < references[at] }
}

// A refusal names the first reference that's at fault, and says what's wrong with it.
spec fn is_first_fault(references: [List<u8>], refusal: Refusal) -> Bool {
  match refusal {
    :repeated(at) => 0 < at < references.size
      and is_in_order(references[..at])
      and references[at] == references[at - 1]
    :unsorted(at) => 0 < at < references.size
      and is_in_order(references[..at])
      and references[at] < references[at - 1]
  }
}

pub fn build(references: [List<u8>]) -> Index fails Refusal {
  claim never panics
  claim terminates
  claim succeeds == is_in_order(references)
  claim if fails refusal { is_first_fault(references, refusal) }
  claim if succeeds { result.size == references.size and result.is_for(references) }

  var builder = Builder.new()
  for at, reference in references {
    invariant builder.accepted == references[..at] and not builder.has_refused()

    builder.add(reference)
  }

  builder.finish()
}

// A caller that ignores each refusal still gets no index, and is told of the first fault.
pub fn build_regardless(references: [List<u8>]) -> Index fails Refusal {
  claim never panics
  claim terminates
  claim succeeds == is_in_order(references)
  claim if fails refusal { is_first_fault(references, refusal) }

  var builder = Builder.new()
  for at, reference in references {
    invariant builder.has_refused() != is_in_order(references[..at])
    invariant builder.has_refused() or builder.size == at
    invariant builder.has_refused() or at == 0 or builder.ends_with(references[at - 1])
    invariant every refusal: Refusal {
      if builder.has_refused_for(refusal) { is_first_fault(references, refusal) }
    }

    builder.add(reference) catch _ {}
  }

  builder.finish()
}

// Each two neighbors first differ at the same bit in one archive as in the other.
spec fn differ_alike(some_references: [List<u8>], others: [List<u8>]) -> Bool {
  some_references.size == others.size and every at in 1..others.size {
    bits.first_difference(some_references[at - 1], some_references[at])
      == bits.first_difference(others[at - 1], others[at])
  }
}

// An index knows nothing about the references but where neighbors differ. So two archives that are
// alike in that get the very same index, whatever else their references hold.
pub fn build_both(references: [List<u8>], others: [List<u8>]) -> (Index, Index) fails Refusal {
  require references.size == others.size
  claim succeeds == (is_in_order(references) and is_in_order(others))
  claim if succeeds and differ_alike(references, others) { identical(result.0, result.1) }

  var builder = Builder.new(), other_builder = Builder.new()
  for at in 0..references.size {
    invariant builder.accepted == references[..at] and other_builder.accepted == others[..at]
    invariant is_in_order(references[..at]) and is_in_order(others[..at])
    invariant if differ_alike(references, others) { builder.has_same_tree(other_builder) }

    builder.add(references[at])
    other_builder.add(others[at])
  }

  (builder.finish(), other_builder.finish())
}

// Each read so far brought back a receipt with the reference that the archive has at that position.
spec fn storage_holds(references: [List<u8>]) -> Bool {
  every Storage.read(at) returned stored {
    at < references.size and stored.reference == references[at]
  }
}

pub fn find(index: Index, reference: [u8]) -> Receipt? {
  claim never panics
  claim terminates
  claim Storage.read.calls.size <= 1
  claim before Storage.read(at) { at < index.size }
  claim fails == (Storage.read failed _)

  // What's handed out came from storage, and is nobody else's.
  claim if succeeds and result is some(found) {
    found.reference == reference and any Storage.read(_) returned stored { stored == found }
  }

  // If the read brought back the right receipt, it's handed out.
  claim if succeeds {
    every Storage.read(_) returned stored { stored.reference != reference or result == stored }
  }

  // If the index is for the archive that's stored, it finds every receipt that's there.
  claim every references: List<List<u8>> {
    if succeeds and index.is_for(references) and storage_holds(references) {
      (result is not none) == references.has(reference)
    }
  }

  index.find(reference, at => Storage.read(at))
}

pub fn find_partial(index: Index, partial: [u8]) -> Matches<Receipt> {
  claim never panics
  claim terminates
  claim Storage.read.calls.size <= 1
  claim before Storage.read(at) { at < index.size }
  claim if succeeds { result.start + result.count <= index.size }
  claim fails == (Storage.read failed _)
  claim if succeeds and result.first is some(first) { first.reference.starts_with(partial) }

  // If the read brought back a match, it's handed out. Otherwise nothing is counted.
  claim if succeeds {
    every Storage.read(_) returned stored {
      if stored.reference.starts_with(partial) { result.first == stored } else { result.count == 0 }
    }
  }

  // `first` is what was read at `start`. With no matches there's no `first`, and `start` is 0.
  claim if succeeds {
    if result.first is some(first) {
      result.count > 0
        and any Storage.read(at) returned stored { at == result.start and stored == first }
    } else {
      result.count == 0 and result.start == 0
    }
  }

  // If the index is for the archive that's stored, the range has every match and nothing else.
  claim every references: List<List<u8>> {
    if succeeds and index.is_for(references) and storage_holds(references) {
      every at, reference in references {
        reference.starts_with(partial) == (result.start <= at < result.start + result.count)
      }
    }
  }

  index.find_partial(partial, at => Storage.read(at))
}

// The same from end to end, with nothing supposed about the index or the storage.
pub fn build_and_look_up(references: [List<u8>], query: [u8]) -> (Receipt?, Matches<Receipt>) {
  claim succeeds == is_in_order(references)
  claim if succeeds {
    (result.0 is not none) == references.any(each => each == query)
  }

  claim if succeeds {
    result.1.count == references.count(each => each.starts_with(query))
  }

  claim if succeeds and result.1.first is some(first) {
    first.reference == references[result.1.start]
      and references.find_where(each => each.starts_with(query)) == result.1.start
  }

  index = build(references)
  found = index.find(query, at => Receipt { reference: references[at], contents: [] })
  matches = index.find_partial(query, at => Receipt { reference: references[at], contents: [] })
  proof counts_a_range(references, query, matches.start, matches.start + matches.count)
  (found, matches)
}

proof fn counts_a_range(references: [List<u8>], partial: [u8], start: Int, end: Int) {
  require 0 <= start <= end <= references.size
  require every at, reference in references {
    reference.starts_with(partial) == (start <= at < end)
  }

  claim references.count(each => each.starts_with(partial)) == end - start
}

// This file is only here for its proofs, and the package's users can't import it. Each function
// calls the package as a user would, and its claims say what that user gets.
import ./receipts { Builder, Index, Matches, Record, Refusal }

pub data Receipt { reference: List<u8>, contents: List<u8> }

Receipt is Record {
  fn reference(self) -> [u8] { @reference }
}

pub data ReadFailed {}

// Nothing is assumed about what a read returns, so the claims hold even for the wrong archive.
pub port Storage {
  read(position: Size) -> Receipt fails ReadFailed
}

spec fn is_in_order(references: [List<u8>]) -> Bool {
  every at in 1..references.size { references[at - 1] < references[at] }
}

// A refusal names the first reference that's at fault, and says what's wrong with it.
spec fn is_first_fault(references: [List<u8>], refusal: Refusal) -> Bool {
  match refusal {
    :repeated(at) => 0 < at < references.size
      and is_in_order(references[..at])
      and references[at] == references[at - 1]
    :unsorted(at) => 0 < at < references.size
      and is_in_order(references[..at])
      and references[at] < references[at - 1]
  }
}

pub fn build(references: [List<u8>]) -> Index fails Refusal {
  claim succeeds == is_in_order(references)
  claim if fails refusal { is_first_fault(references, refusal) }
  claim if succeeds { result.size == references.size }

  var builder = Builder.new()
  for at, reference in references {
    invariant builder.size == at and not builder.has_refused()
    invariant at == 0 or builder.ends_with(references[at - 1])

    builder.add(reference)
  }

  builder.finish()
}

// A caller that ignores each refusal still gets no index, and is told of the first fault.
pub fn build_regardless(references: [List<u8>]) -> Index fails Refusal {
  claim succeeds == is_in_order(references)
  claim if fails refusal { is_first_fault(references, refusal) }

  var builder = Builder.new()
  for at, reference in references {
    invariant builder.has_refused() != is_in_order(references[..at])
    invariant builder.has_refused() or builder.size == at
    invariant builder.has_refused() or at == 0 or builder.ends_with(references[at - 1])
    invariant every refusal: Refusal {
      if builder.has_refused_for(refusal) { is_first_fault(references, refusal) }
    }

    builder.add(reference) catch _ {}
  }

  builder.finish()
}

pub fn find(index: Index, reference: [u8]) -> Receipt? {
  claim Storage.read.calls.size <= 1
  claim fails == (Storage.read failed _)

  // What's handed out came from storage, and is nobody else's.
  claim if succeeds and result is some(found) {
    found.reference == reference and any Storage.read(_) returned stored { stored == found }
  }

  // If the read brought back the right receipt, it's handed out.
  claim if succeeds {
    every Storage.read(_) returned stored { stored.reference != reference or result == stored }
  }

  index.find(reference, at => Storage.read(at))
}

pub fn find_partial(index: Index, partial: [u8]) -> Matches<Receipt> {
  claim Storage.read.calls.size <= 1
  claim fails == (Storage.read failed _)
  claim if succeeds and result.first is some(first) { first.reference.starts_with(partial) }

  // If the read brought back a match, it's handed out. Otherwise nothing is counted.
  claim if succeeds {
    every Storage.read(_) returned stored {
      if stored.reference.starts_with(partial) { result.first == stored } else { result.count == 0 }
    }
  }

  index.find_partial(partial, at => Storage.read(at))
}

// That the tree leads to the right records isn't proved yet. This says what that proof has to show.
pub fn build_and_look_up(references: [List<u8>], query: [u8]) -> (Receipt?, Matches<Receipt>) {
  tested claim if succeeds {
    (result.0 is not none) == references.any(each => each == query)
  }

  tested claim if succeeds {
    result.1.count == references.count(each => each.starts_with(query))
  }

  index = build(references)
  found = index.find(query, at => Receipt { reference: references[at], contents: [] })
  (found, index.find_partial(query, at => Receipt { reference: references[at], contents: [] }))
}

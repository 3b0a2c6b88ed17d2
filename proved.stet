// This file is only here for its proofs, and the package's users can't import it. Each function
// calls the package as a user would, and its claims say what that user gets. The groups are those
// under "What's proved" in README.md, in the same order.
import ./bits
import ./blanks { ends_with_blank }
import ./bounds { max_list_size }
import ./proofs/faults { is_faultless, is_first_fault }
import ./receipts { Builder, Index, Matches, Record, Refusal }
import ./saved

pub data Receipt { reference: List<u8>, contents: List<u8> }

Receipt is Record {
  fn reference(self) -> [u8] { @reference }
}

pub data ReadFailed {}

// Nothing is assumed about what a read returns, so the claims hold even for the wrong archive.
pub port Storage {
  read(position: Size) -> Receipt fails ReadFailed
}

// ---- Building ----

pub fn build(edition: u64, references: [List<u8>]) -> Index fails Refusal {
  claim never panics
  claim terminates
  claim succeeds == is_faultless(references)
  claim if fails refusal { is_first_fault(references, refusal) }
  claim if succeeds { result.size == references.size and result.is_for(references) }
  claim if succeeds { result.edition == edition }

  var builder = Builder.new(edition)
  for at, reference in references {
    invariant builder.accepted == references[..at] and not builder.has_refused()

    builder.add(reference)
  }

  builder.finish()
}

// A caller that ignores each refusal still gets no index, and is told of the first fault.
pub fn build_ignoring_refusals(edition: u64, references: [List<u8>]) -> Index fails Refusal {
  claim never panics
  claim terminates
  claim succeeds == is_faultless(references)
  claim if fails refusal { is_first_fault(references, refusal) }

  var builder = Builder.new(edition)
  for at, reference in references {
    invariant builder.has_refused() != is_faultless(references[..at])
    invariant builder.has_refused() or builder.size == at
    invariant builder.has_refused() or at == 0 or builder.ends_with(references[at - 1])
    invariant every refusal: Refusal {
      if builder.has_refused_for(refusal) { is_first_fault(references, refusal) }
    }

    builder.add(reference) catch _ {}
  }

  builder.finish()
}

// Each two neighbors first differ at the same bit in one archive as in the other.
spec fn differ_alike(some_references: [List<u8>], others: [List<u8>]) -> Bool {
  some_references.size == others.size and every at in 1..others.size {
    bits.first_difference(some_references[at - 1], some_references[at])
      == bits.first_difference(others[at - 1], others[at])
  }
}

// An index knows nothing about the references but where neighbors differ. So two archives that are
// alike in that would get the very same index under one edition, whatever else they hold.
pub fn build_two_alike(edition: u64, references: [List<u8>], others: [List<u8>]) -> (Index, Index)
    fails Refusal {
  require references.size == others.size
  claim succeeds == (is_faultless(references) and is_faultless(others))
  claim if succeeds and differ_alike(references, others) { identical(result.0, result.1) }

  var builder = Builder.new(edition), other_builder = Builder.new(edition)
  for at in 0..references.size {
    invariant builder.accepted == references[..at] and other_builder.accepted == others[..at]
    invariant is_faultless(references[..at]) and is_faultless(others[..at])
    invariant if differ_alike(references, others) { builder.has_same_tree(other_builder) }

    builder.add(references[at])
    other_builder.add(others[at])
  }

  (builder.finish(), other_builder.finish())
}

// ---- Lookups in any index ----

pub fn find_in_any_index(index: Index, reference: [u8]) -> Receipt? {
  claim never panics
  claim terminates

  // There's at most one read, of a covered record, and nothing else can fail.
  claim Storage.read.calls.size <= 1
  claim before Storage.read(at) { at < index.size }
  claim fails == (Storage.read failed _)

  // What's handed out came from storage, and is nobody else's. Only blanks at the end are forgiven.
  claim if succeeds and result is some(found) {
    blanks.trims_to(reference, found.reference)
      and any Storage.read(_) returned stored { stored == found }
  }

  // If the read brought back the right receipt, it's handed out.
  claim if succeeds {
    every Storage.read(_) returned stored {
      if blanks.trims_to(reference, stored.reference) { result == stored }
    }
  }

  index.find(reference, at => Storage.read(at))
}

pub fn find_partial_in_any_index(index: Index, partial: [u8]) -> Matches<Receipt> {
  claim never panics
  claim terminates

  // There's at most one read, of a covered record, and nothing else can fail.
  claim Storage.read.calls.size <= 1
  claim before Storage.read(at) { at < index.size }
  claim if succeeds { result.start + result.count <= index.size }
  claim fails == (Storage.read failed _)
  claim if succeeds and result.first is some(first) { first.reference.starts_with(partial) }

  // If the read brought back a match, it's handed out. Otherwise nothing is counted.
  claim if succeeds {
    every Storage.read(_) returned stored {
      if stored.reference.starts_with(partial) { result.first == stored } else { result.count == 0 }
    }
  }

  // `first` is what was read at `start`. With no matches there's no `first`, and `start` is 0.
  claim if succeeds {
    if result.first is some(first) {
      result.count > 0
        and any Storage.read(at) returned stored { at == result.start and stored == first }
    } else {
      result.count == 0 and result.start == 0
    }
  }

  index.find_partial(partial, at => Storage.read(at))
}

// ---- Lookups in the archive's own index ----

// Each read so far brought back a receipt with the reference that the archive has at that position.
spec fn storage_holds(references: [List<u8>]) -> Bool {
  every Storage.read(at) returned stored {
    at < references.size and stored.reference == references[at]
  }
}

pub fn find_in_own_archive(index: Index, reference: [u8]) -> Receipt? {
  // If the index is for the archive that's stored, it finds every receipt that's there.
  claim every references: List<List<u8>> {
    if succeeds and index.is_for(references) and storage_holds(references) {
      if not ends_with_blank(reference) { (result is not none) == references.has(reference) }
    }
  }

  // It also finds one with blanks after its reference, whatever its neighbors are.
  claim every references: List<List<u8>> {
    if succeeds and index.is_for(references) and storage_holds(references) {
      every stored in references {
        if blanks.trims_to(reference, stored) {
          result is some(found) and found.reference == stored
        }
      }
    }
  }

  index.find(reference, at => Storage.read(at))
}

pub fn find_partial_in_own_archive(index: Index, partial: [u8]) -> Matches<Receipt> {
  // If the index is for the archive that's stored, the range has every match and nothing else.
  claim every references: List<List<u8>> {
    if succeeds and index.is_for(references) and storage_holds(references) {
      every at, reference in references {
        reference.starts_with(partial) == (result.start <= at < result.start + result.count)
      }
    }
  }

  index.find_partial(partial, at => Storage.read(at))
}

// The same from end to end, with nothing supposed about the index or the storage.
pub fn build_and_look_up(
  edition: u64,
  references: [List<u8>],
  query: [u8],
) -> (Receipt?, Matches<Receipt>) {
  claim succeeds == is_faultless(references)
  claim if succeeds {
    (result.0 is some(found) and found.reference == query) == references.any(each => each == query)
  }

  claim if succeeds and not ends_with_blank(query) {
    (result.0 is not none) == references.any(each => each == query)
  }

  claim if succeeds {
    result.1.count == references.count(each => each.starts_with(query))
  }

  claim if succeeds and result.1.first is some(first) {
    first.reference == references[result.1.start]
      and references.find_where(each => each.starts_with(query)) == result.1.start
  }

  index = build(edition, references)
  found = index.find(query, at => Receipt { reference: references[at], contents: [] })
  matches = index.find_partial(query, at => Receipt { reference: references[at], contents: [] })
  proof counts_a_range(references, query, matches.start, matches.start + matches.count)
  (found, matches)
}

proof fn counts_a_range(references: [List<u8>], partial: [u8], start: Int, end: Int) {
  require 0 <= start <= end <= references.size
  require every at, reference in references {
    reference.starts_with(partial) == (start <= at < end)
  }

  claim references.count(each => each.starts_with(partial)) == end - start
}

// `longer` is this reference and then any number of blanks, or none.
spec fn adds_blanks(reference: [u8], longer: [u8]) -> Bool {
  longer.starts_with(reference)
    and every at in reference.size..longer.size { blanks.is_blank(longer[at]) }
}

// A customer can't see the blanks after a pasted reference, so those never change the answer.
pub fn build_and_paste(edition: u64, references: [List<u8>], pasted: [u8]) -> Receipt? {
  // They get their own receipt, and never a neighbor's or none.
  claim if succeeds {
    every own in references {
      if adds_blanks(own, pasted) { result is some(found) and found.reference == own }
    }
  }

  index = build(edition, references)
  index.find(pasted, at => Receipt { reference: references[at], contents: [] })
}

// ---- Saving ----

pub fn save(index: Index) -> List<u8> {
  claim never panics
  claim terminates

  index.save()
}

// Saved bytes are whole until they're cut short, added to, or have one byte changed.
pub proof fn damage_shows(index: Index, other: [u8], at: Size, byte: u8) {
  spec bytes = index.save()

  claim saved.is_whole(bytes)
  claim saved.edition_in(bytes) == index.edition and saved.size_in(bytes) == index.size
  claim if other != bytes and (other.is_prefix_of(bytes) or bytes.is_prefix_of(other)) {
    not saved.is_whole(other)
  }

  claim if at < bytes.size and byte != bytes[at] {
    not saved.is_whole(bytes.with_item_at(at, byte))
  }

  if at < bytes.size and byte != bytes[at] { saved.one_change_damages(bytes, at, byte) }
  if other != bytes and other.is_prefix_of(bytes) {
    saved.no_whole_one_starts_another(other, bytes)
  }

  if other != bytes and bytes.is_prefix_of(other) {
    saved.no_whole_one_starts_another(bytes, other)
  }
}

// Saved bytes hold nothing about the references but where neighbors differ, and nothing about how
// the index was made.
pub proof fn saved_alike(index: Index, references: [List<u8>], other: Index, others: [List<u8>]) {
  require index.edition == other.edition
  require index.is_for(references), other.is_for(others), differ_alike(references, others)
  claim index.save() == other.save()

  prove every at in 0..index.size - 1 { index.forks()[at] == other.forks()[at] } by {
    // Each index's fork is the first difference in its own archive, and those are alike.
    bits.fork_is_first_difference(references[at], references[at + 1], index.forks()[at])
    bits.fork_is_first_difference(others[at], others[at + 1], other.forks()[at])
  }
}

// ---- Opening and catching up, with any storage ----

// An index that covers this many records reads its last and then each new one, once and in order.
spec fn is_next_read(at: Int, covered: Int, size: Int) -> Bool {
  covered < size and at < size and at == max(covered - 1, 0) + Storage.read.calls.size
}

spec fn has_read_all(covered: Int, size: Int) -> Bool {
  covered == size or Storage.read.calls.size == size - max(covered - 1, 0)
}

pub fn catch_up_with_any_storage(index: Index, edition: u64, size: Size) -> Index {
  claim never panics
  claim terminates

  // It's refused for the first reason that applies.
  claim (fails :another_edition) == (edition != index.edition)
  claim if edition == index.edition and size < index.size { fails :shrunk }

  // Nothing is read then. Otherwise the reads go in order, and stop at one that fails.
  claim before Storage.read(at) {
    edition == index.edition and is_next_read(at, index.size, size) and Storage.read never failed
  }

  // The new index covers the whole archive, and keeps the edition.
  claim if succeeds { result.size == size and has_read_all(index.size, size) }
  claim if succeeds { result.edition == index.edition }

  // A failed read is passed on, and a reference that ends with a blank is refused.
  claim (fails ReadFailed) == (Storage.read failed _)
  claim every Storage.read(at) returned stored {
    if ends_with_blank(stored.reference) { fails :ends_with_blank(position) and position == at }
  }

  index.catch_up(edition, size, at => Storage.read(at))
}

spec fn is_of_edition(bytes: [u8], edition: u64) -> Bool {
  saved.is_whole(bytes) and saved.edition_in(bytes) == edition
}

// These hold even for forged bytes, and so do the claims on lookups in any index.
pub fn open_any_bytes(bytes: [u8], edition: u64, size: Size) -> Index {
  claim never panics
  claim terminates

  // It's refused for the first reason that applies.
  claim if not saved.is_whole(bytes) { fails :damaged }
  claim if saved.is_whole(bytes) and saved.edition_in(bytes) != edition { fails :another_edition }
  claim if is_of_edition(bytes, edition) and size < saved.size_in(bytes) { fails :shrunk }

  // Nothing is read then. Otherwise the reads go in order, and stop at one that fails.
  claim before Storage.read(at) {
    is_of_edition(bytes, edition)
      and is_next_read(at, saved.size_in(bytes), size)
      and Storage.read never failed
  }

  // The new index covers the whole archive, and keeps the edition.
  claim if succeeds {
    result.size == size and has_read_all(saved.size_in(bytes), size)
  }

  claim if succeeds { result.edition == edition and is_of_edition(bytes, edition) }

  // A failed read is passed on, and a reference that ends with a blank is refused.
  claim (fails ReadFailed) == (Storage.read failed _)
  claim every Storage.read(at) returned stored {
    if ends_with_blank(stored.reference) { fails :ends_with_blank(position) and position == at }
  }

  Index.open(bytes, edition, size, at => Storage.read(at))
}

// An index never passes to another edition by a restart, whatever the storage returns.
pub fn reopen_under_any_edition(index: Index, edition: u64, size: Size) -> Index {
  claim if edition != index.edition { fails :another_edition and Storage.read never called }
  claim if succeeds { result.edition == index.edition }

  Index.open(index.save(), edition, size, at => Storage.read(at))
}

// ---- Opening and catching up, with an archive that has only grown ----

// The index is for the start of this archive. It covers no reference that ends with a blank, as one
// that an older version saved might.
spec fn is_behind(index: Index, references: [List<u8>]) -> Bool {
  index.size <= references.size
    and index.is_for(references[..index.size])
    and every at in 0..index.size { not ends_with_blank(references[at]) }
}

proof fn is_in_order_so_far(index: Index, references: [List<u8>]) {
  require is_behind(index, references), every each in references { each.size <= max_list_size }
  claim every at in 1..index.size { references[at - 1] < references[at] } by {
    bits.fork_is_first_difference(references[at - 1], references[at], index.forks()[at - 1])
  }
}

// Catching up ends as building does. `is_for` is all that the claims on lookups need.
pub fn catch_up_with_grown_archive(index: Index, references: [List<u8>]) -> Index {
  proved require is_behind(index, references)
  claim succeeds == is_faultless(references)
  claim if succeeds { result.is_for(references) } else { fails Refusal }
  claim if fails Refusal(refusal) { is_first_fault(references, refusal) }

  proof is_in_order_so_far(index, references)
  index.catch_up(index.edition, references.size, at => Receipt {
    reference: references[at],
    contents: [],
  })
}

// So does opening what was saved.
pub fn reopen_with_grown_archive(index: Index, references: [List<u8>]) -> Index {
  proved require is_behind(index, references)
  claim succeeds == is_faultless(references)
  claim if succeeds { result.is_for(references) } else { fails Refusal }
  claim if fails Refusal(refusal) { is_first_fault(references, refusal) }

  proof is_in_order_so_far(index, references)
  bytes = index.save()
  Index.open(bytes, index.edition, references.size, at => {
    Receipt { reference: references[at], contents: [] }
  })
}

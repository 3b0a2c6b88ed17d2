// Finds a receipt in a sorted archive with one read from slow storage.
//
// Give a Builder the archive's references in order, and it makes an Index that keeps none of them.
// An Index can be saved as bytes and opened again, and can catch up with records that were added.
// A position counts the archive's records from 0. A reference is any string of bytes that doesn't
// end with a blank, which is a space, a tab, a carriage return or a line feed.

pub module

// A release has to prove each index and sum. `must not panic` would ask that of a caller's `read`
// too.
must only panic explicitly

import ./bits { Bit }
import ./blanks
import ./latest { Latest }
import ./proofs/descent
import ./proofs/faults { is_faultless, is_first_fault }
import ./saved
import ./tree { Tree, TreeBuilder }

// Why an archive can't be indexed. It holds the position of the first reference that's at fault,
// which is the same as the one before it, sorts before it, or ends with a blank. If it's out of
// order and has a blank too, the blank is the reason.
pub type Refusal = repeated(Size) | unsorted(Size) | ends_with_blank(Size)

Refusal is Shown {
  fn text(self) -> Text {
    match self {
      :repeated(at) => "the reference at position {at} repeats the one before it"
      :unsorted(at) => "the reference at position {at} sorts before the one before it"
      :ends_with_blank(at) => "the reference at position {at} ends with a blank"
    }
  }
}

// Builds an index in one pass over the archive, holding only the latest reference.
pub type Builder {
  pub readonly edition: u64,
  draft: Draft,
  pub readonly size: Size,
  refusal: Refusal?,
  // The references that it has accepted. Only proofs see these, and they take no memory.
  pub readonly accepted: ProofOnly<List<List<u8>>>,
}
  claim @accepted.size == @size and @draft.next_position() == @size
  claim @size == 0 or descent.are_forks_of(@draft.tree.forks(), @accepted)
  claim @size == 0 or @draft.ends_with(@accepted[@size - 1])

// `edition` is the one that the archive has before any of its references is read. It has to change
// whenever a record is removed, inserted, reordered or given another reference. No two archives may
// share an edition, so draw each at random.
pub fn Builder.new(edition: u64) -> Builder {
  claim result.edition == edition and result.size == 0 and not result.has_refused()

  Builder {
    edition,
    draft: Draft { tree: TreeBuilder.new() },
    size: 0,
    refusal: none,
    accepted: proof_only([]),
  }
}

// Adds the archive's next reference, which has to sort after the last one, byte by byte, and can't
// end with a blank. A lookup ignores those, so it couldn't tell "LAG-2 " from LAG-2.
//
// A refusal is final, and every later call fails with it too. The refused record still has its
// place in the archive, so an index that skipped it would point every later lookup one place off.
pub simd fn Builder.add(edit self, reference: [u8]) fails Refusal {
  claim succeeds == (old self).accepts(reference)
  claim succeeds == not @has_refused()
  claim if succeeds { @size == old @size + 1 and @ends_with(reference) }
  claim if succeeds { @accepted == old @accepted + [reference] }
  claim if fails refusal { @has_refused_for(refusal) }
  claim if (old self).has_refused() { identical(self, old self) }
  claim if not (old self).has_refused() {
    (fails :ends_with_blank(_)) == blanks.ends_with_blank(reference)
      and if fails :ends_with_blank(at) { at == old @size }
  }

  claim if fails :repeated(at) and not (old self).has_refused() {
    at == old @size and (old self).ends_with(reference)
  }

  claim if fails :unsorted(at) and not (old self).has_refused() {
    at == old @size and not (old self).ends_with(reference)
  }

  if @refusal is some(refusal) { fail refusal }

  // This tree has only this archive's forks, so the next one is proved to fit.
  @draft.add(reference, @size, (_tree, _bit) => {
    proof descent.adds_fork(_tree.forks(), @accepted, reference, _bit)
  }) catch refusal {
    @refusal = refusal
    fail refusal
  }

  proof tree.has_room_for_a_leaf(@draft.tree)
  @size += 1
  @accepted = proof_only(@accepted + [reference])
}

pub fn Builder.finish(take self) -> Index fails Refusal {
  claim fails == (old self).has_refused()
  claim if fails refusal { (old self).has_refused_for(refusal) }
  claim if succeeds { result.size == old @size and result.is_for(old @accepted) }
  claim if succeeds { result.edition == old @edition }

  if @refusal is some(refusal) { fail refusal }
  Index { edition: @edition, tree: @draft.tree.finish(), size: @size }
}

pub spec fn Builder.has_refused(self) -> Bool { @refusal is not none }

pub spec fn Builder.has_refused_for(self, refusal: Refusal) -> Bool { @refusal == refusal }

pub spec fn Builder.ends_with(self, reference: [u8]) -> Bool { @draft.ends_with(reference) }

pub spec fn Builder.has_same_tree(self, other: Builder) -> Bool {
  identical(@draft.tree, other.draft.tree)
}

pub spec fn Builder.accepts(self, reference: [u8]) -> Bool {
  not @has_refused()
    and not blanks.ends_with_blank(reference)
    and (@size == 0 or @draft.latest.reference().less(reference))
}

// An index of the archive's first `size` records. It knows nothing of any that were added since.
// It belongs to the edition that it was built or opened under, and can't pass to another.
pub type Index { pub readonly edition: u64, tree: Tree, pub readonly size: Size }
  claim @tree.forks().size == max(@size, 1)

// The index was built from these references, or from others that differ at the same bits.
pub spec fn Index.is_for(self, references: [List<u8>]) -> Bool {
  references.size == @size
    and (@size == 0 or descent.are_forks_of(@tree.forks()[..@size - 1], references))
}

// The bits at which neighbors first differ.
internal spec fn Index.forks(self) -> [Int] { @tree.inner_forks() }

// What the archive stores. Your own receipt type opts in by saying what its reference is.
pub trait Record: Owned { reference(self) -> [u8] }

// Returns the record that has this reference, or none. Blanks at the end of what's given are
// ignored.
//
// `read` returns the archive's record at a position. It's called once, or not at all if the archive
// is empty, and its failure is passed on.
pub fn Index.find<R: Record, E>(self, reference: [u8], read: fn(Size) -> R fails E) -> R? fails E {
  claim if succeeds and result is some(found) { blanks.trims_to(reference, found.reference()) }

  if @size == 0 { return none }
  trimmed = blanks.trim_end(reference)
  record = read(@position_for(trimmed))
  if record.reference() == trimmed { record } else { none }
}

// Returns the only position at which the archive could have this reference.
inline fn Index.position_for(self, reference: [u8]) -> Size {
  proved require @size > 0
  claim result < @size
  claim every references: List<List<u8>> {
    if @is_for(references) { descent.is_only_place(references, result, reference) }
  }

  // A reference sorts before all the longer ones that start with it.
  position = @tree.descend_to_first(reference)
  spec forks = @tree.forks()[..@size - 1]
  prove every references: List<List<u8>> {
    if @is_for(references) { descent.is_only_place(references, position, reference) }
  } by {
    descent.leads_to_the_reference(forks, references, position, reference)
  }

  position
}

// The records that match a partial reference are the `count` that begin at position `start`.
// `first` is the one at `start`, which was read anyway. With no matches it's none, and start is 0.
//
// Only `first` was checked. If the archive has changed, the rest may be somebody else's.
pub data Matches<R: Record> { start: Size, count: Size, first: R? }

// Finds all the records whose references start with `partial`, and counts them without reading
// more than the first. `read` is called as it is by `find`.
pub fn Index.find_partial<R: Record, E>(
  self,
  partial: [u8],
  read: fn(Size) -> R fails E,
) -> Matches<R> fails E {
  if @size > 0 {
    (start, count) = @range_for(partial)
    first = read(start)
    if first.reference().starts_with(partial) { return Matches { start, count, first } }
  }

  Matches { start: 0, count: 0, first: none }
}

// Returns the start and the count of some positions. If the first of them matches, they're all the
// matches. Otherwise there are none.
//
// The count is worked out here because `find_partial` is generic. An importer would have to prove a
// guard there again, without this package's claims.
fn Index.range_for(self, partial: [u8]) -> (Size, Size) {
  proved require @size > 0
  claim result.1 > 0 and result.0 + result.1 <= @size
  claim every references: List<List<u8>> {
    if @is_for(references) {
      descent.settles(references, result.0, result.0 + result.1 - 1, partial)
    }
  }

  span = @tree.descend(partial)
  spec forks = @tree.forks()[..@size - 1]

  // The tree's last fork only marks its end, and isn't one of the archive's.
  proof descent.leads_without_last(@tree.forks(), span.start, partial)
  prove every references: List<List<u8>> {
    if @is_for(references) {
      descent.settles(references, span.start, span.end - 1, partial)
    }
  } by {
    descent.leads_to_the_matches(forks, references, span.start, span.end - 1, partial)
  }

  (span.start, span.end - span.start)
}

// Returns bytes for you to store, which hold the index's edition and none of the references.
pub fn Index.save(self) -> List<u8> {
  claim result == saved.bytes_for(@edition, @size, @forks())
  claim saved.is_whole(result) and saved.edition_in(result) == @edition
  claim saved.size_in(result) == @size and saved.forks_in(result) == @forks()

  proof saved.reads_back(@edition, @size, @forks())
  saved.encode(@edition, @size, @tree)
}

// Why an index can't be used for the archive as it is now. Build a new one instead.
pub type Unusable =
  // The bytes aren't one whole saved index.
  | damaged
  // The index belongs to another edition of the archive.
  | another_edition
  // The archive has fewer records than the index covers.
  | shrunk
  // The records that were read can't be those of the index's archive.
  | mismatched

Unusable is Shown {
  fn text(self) -> Text {
    match self {
      :damaged => "the saved index is damaged"
      :another_edition => "the index belongs to another edition of the archive"
      :shrunk => "the archive has fewer records than the index covers"
      :mismatched => "the index doesn't match the archive's records"
    }
  }
}

// Opens what `save` returned, and catches up with the archive, which now has this edition and
// `size` records. Bytes that are damaged, of another edition or for more records are refused before
// any read.
pub fn Index.open<R: Record, E>(
  bytes: [u8],
  edition: u64,
  size: Size,
  read: fn(Size) -> R fails E,
) -> Index fails Refusal | Unusable | E {
  contents = saved.decode(bytes) else fail Unusable.damaged
  check_usable(contents.edition, contents.size, edition, size)
  Draft { tree: contents.tree() }.catch_up(contents.size, edition, size, read)
}

// Returns an index of the whole archive, which now has this edition and `size` records. Another
// edition than the index's is refused first, since the records that it covers may have changed.
//
// If there are new records, `read` is called for the last covered one and then for each new one, in
// order. Its failure is passed on.
pub fn Index.catch_up<R: Record, E>(
  self,
  edition: u64,
  size: Size,
  read: fn(Size) -> R fails E,
) -> Index fails Refusal | Unusable | E {
  check_usable(@edition, @size, edition, size)
  if size == @size { return self }
  Draft { tree: TreeBuilder.from_tree(@tree) }.catch_up(@size, edition, size, read)
}

// Fails unless an index of `own_edition` that covers this many records can serve the archive.
fn check_usable(own_edition: u64, covered: Size, edition: u64, size: Size) fails Unusable {
  if edition != own_edition { fail :another_edition }
  if size < covered { fail :shrunk }
}

// The tree of an index that's being built, opened or caught up, which takes references in order.
//
// A tree always has a last leaf, but doesn't keep its reference. So that's the first one that a
// draft has to be given: the archive's first for a new tree, and otherwise the last covered one.
type Draft { tree: TreeBuilder, has_started: Bool = false, latest: Latest = Latest.new() }
  claim @tree.is_ready()

spec fn Draft.next_position(self) -> Int {
  @tree.forks().size + if @has_started { 1 } else { 0 }
}

spec fn Draft.ends_with(self, reference: [u8]) -> Bool { @latest.reference() == reference }

// Takes the reference at this position, or refuses it. Every refusal is decided here. `check_fit`
// is shown each new fork before it's added, and has to fail if the tree can't take it.
inline fn Draft.add<E>(
  edit self,
  reference: [u8],
  position: Size,
  check_fit: fn(TreeBuilder, Bit) fails E,
) fails Refusal | E {
  if blanks.are_at_end(reference) { fail Refusal.ends_with_blank(position) }
  if not @has_started {
    @latest.set(reference)
    @has_started = true
  } else if @latest.advance(reference) is some(bit) {
    check_fit(@tree, bit)
    @tree.add_leaf(bit)
  } else if @latest.reference() == reference {
    fail Refusal.repeated(position)
  } else {
    fail Refusal.unsorted(position)
  }
}

// Reads the records that an index of this many doesn't cover, and returns an index of them all.
fn Draft.catch_up<R: Record, E>(
  take self,
  covered: Size,
  edition: u64,
  size: Size,
  read: fn(Size) -> R fails E,
) -> Index fails Refusal | Unusable | E {
  proved require not @has_started and @next_position() == max(covered - 1, 0) and covered <= size
  claim if succeeds { result.edition == edition and result.size == size }
  claim if covered == size { succeeds and result.forks() == @tree.forks() }
  claim every references: List<List<u8>> {
    if covered < size == references.size and @is_for(references) and reads_from(references, read) {
      succeeds == is_faultless(references)
        and (if succeeds { result.is_for(references) } else { fails Refusal })
        and if fails Refusal(refusal) { is_first_fault(references, refusal) }
    }
  }

  var draft = take self
  if covered < size {
    for at in max(covered - 1, 0)..size {
      invariant draft.next_position() == at and (draft.has_started or at == max(covered - 1, 0))
      invariant every references: List<List<u8>> {
        if references.size == size
            and (old self).is_for(references)
            and reads_from(references, read) {
          draft.is_for(references)
        }
      }

      draft.add_checked(read(at).reference(), at)
    }
  }

  Index { edition, tree: draft.tree.finish(), size }
}

// Adds a reference to a tree that may have been forged, or made from another archive.
simd fn Draft.add_checked(edit self, reference: [u8], at: Size) fails Refusal | Unusable {
  claim if succeeds {
    @has_started and @next_position() == (old self).next_position() + 1
  }

  claim (fails :ends_with_blank(_)) == blanks.ends_with_blank(reference)
  claim if fails :ends_with_blank(position) { position == at }
  claim if fails Unusable(reason) { reason == :mismatched }
  claim every references: List<List<u8>> {
    if (old self).is_for(references)
        and at == (old self).next_position() < references.size
        and reference == references[at] {
      (if succeeds { @is_for(references) } else { fails Refusal })
        and (if fails :repeated(position) {
          position == at > 0 and reference == references[at - 1]
        })
        and (if fails :unsorted(position) { position == at > 0 and reference < references[at - 1] })
    }
  }

  @add(reference, at, (so_far, bit) => {
    if not so_far.can_add(bit) { fail Unusable.mismatched }
  })
}

// Its tree, and the references before its next position, are right for this archive.
spec fn Draft.is_for(self, references: [List<u8>]) -> Bool {
  opaque

  last = @tree.forks().size
  last < references.size
    and descent.are_forks_of(@tree.forks(), references[..last + 1])
    and (every at in 0..@next_position() { not blanks.ends_with_blank(references[at]) })
    and (every at in 1..last + 1 { references[at - 1] < references[at] })
    and if @has_started { @ends_with(references[last]) }
}

// `read` has no effects, and returns a record with this archive's reference at each position.
spec fn reads_from<R: Record, E>(references: [List<u8>], read: fn(Size) -> R fails E) -> Bool {
  opaque

  every at in 0..references.size {
    read(at) returns record and record.reference() == references[at]
  }
}

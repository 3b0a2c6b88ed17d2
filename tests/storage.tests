// The archive that the tests index and read. It notes each read, and panics at one past its end.
import receipts { Builder, Index, Record }

pub data Receipt { reference: List<u8>, position: Size }

pub Receipt is Record {
  fn reference(self) -> [u8] { @reference }
}

pub data Offline { position: Size }

pub data Storage {
  references: List<List<u8>>,
  edition: u64 = 7,
  failing_at: Size? = none,
  reads: List<Size> = [],
}

// Returns the usual three receipts, which most tests start from.
pub fn Storage.usual() -> Storage { Storage.usual_and([]) }

// Returns the usual three receipts, and these after them.
pub fn Storage.usual_and(added: [Str]) -> Storage {
  Storage.of(["ABJ-1", "LAG-1", "LAG-2"] + added)
}

pub fn Storage.of(references: [Str]) -> Storage {
  Storage { references: references.map(reference => copy reference.bytes) }
}

pub fn Storage.filled_by(count: Size, reference_at: fn(Size) -> Text) -> Storage {
  Storage { references: List.filled_by(count, at => reference_at(at).into_bytes()) }
}

pub fn Storage.insert(edit self, position: Size, reference: [u8]) {
  @references.insert(position, reference)
  @edition += 1
}

pub fn Storage.read(edit self, position: Size) -> Receipt {
  @reads.push(position)
  if position == @failing_at { fail Offline { position } }
  Receipt { reference: @references[position], position }
}

// Returns the positions that were read since this was last called.
pub fn Storage.take_reads(edit self) -> List<Size> { replace(edit @reads, []) }

// Builds an index of the first few records, which doesn't count as reading them.
pub fn Storage.index_of_first(self, count: Size) -> Index {
  var builder = Builder.new(@edition)
  for reference in @references[..count] { builder.add(reference) }
  builder.finish()
}

pub fn Storage.index(self) -> Index { @index_of_first(@references.size) }

pub fn Storage.catch_up(edit self, index: Index) -> Index {
  index.catch_up(@edition, @references.size, at => @read(at))
}

pub fn Storage.open(edit self, saved: [u8], edition: u64) -> Index {
  Index.open(saved, edition, @references.size, at => @read(at))
}

// The two ways to bring an index up to date, which have the same rules.
pub type Update = by_catching_up | by_saving_and_opening

pub fn Storage.update(edit self, index: Index, how: Update) -> Index {
  match how {
    :by_catching_up => @catch_up(index)
    :by_saving_and_opening => @open(index.save(), @edition)
  }
}

pub fn Storage.position_of(edit self, index: Index, reference: [u8]) -> Size? {
  index.find(reference, at => @read(at))?.position
}

pub fn Storage.start_and_count(edit self, index: Index, partial: [u8]) -> (Size, Size) {
  matches = index.find_partial(partial, at => @read(at))
  (matches.start, matches.count)
}

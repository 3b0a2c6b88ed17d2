// Times building and each kind of lookup on the demo's archive, and checks each answer. The times
// leave out the storage, and the work of simulating it. timing.stet says why there are two
// benchmarks.
import random
import receipts { Builder, Index, Record }
import ./archive { Archive }
import ./timing { WrongAnswer, report, requested_size }

const chunk_size = 4096
const lookup_count = 1_000_000

// A record that costs almost nothing to read, since it's held inline. Unlike load.stet's, its
// reference has a fixed size. Sharing that type would add 17 instructions to each timed lookup.
data FixedStub { reference: [u8; 51], position: Size }

FixedStub is Record {
  fn reference(self) -> [u8] { @reference }
}

fn main() -> u8 {
  size = requested_size() else {
    Log.line("usage: bench RECEIPT_COUNT")
    return 2
  }

  archive = Archive.new(size)
  index = time_building(archive)

  var rng = random.new(1)
  wanted = List.filled_by(lookup_count, _ => stub_at(archive, rng.below(size)))
  time_full_lookups(index, wanted)
  time_partial_lookups(index, wanted, archive)
  0
}

fn stub_at(archive: Archive, position: Size) -> FixedStub {
  var stub = FixedStub { reference: [0; 51], position }
  stub.reference.copy_from(archive.receipt_at(position).reference)
  stub
}

fn time_building(archive: Archive) -> Index {
  var builder = Builder.new(archive.edition), spent = 0s
  for start in 0..archive.size by chunk_size {
    chunk = List.filled_by(min(chunk_size, archive.size - start), i => stub_at(archive, start + i))
    began = Clock.monotonic()
    for stub in chunk { builder.add(stub.reference) }
    spent += Clock.monotonic() - began
  }

  report("build", spent, archive.size)
  builder.finish()
}

fn time_full_lookups(index: Index, wanted: [FixedStub]) {
  began = Clock.monotonic()
  for stub in wanted {
    found = index.find(stub.reference, position => FixedStub { ..stub, position })
    if found?.position != stub.position { fail WrongAnswer { query: stub.reference.utf8_lossy() } }
  }

  report("full lookup", Clock.monotonic() - began, wanted.size)
}

fn time_partial_lookups(index: Index, wanted: [FixedStub], archive: Archive) {
  partial_size = "NGPAY-20240312-LAG-0a".size
  began = Clock.monotonic()
  ranges = wanted.map(stub => {
    matches = index.find_partial(stub.reference[..partial_size], _ => stub)
    (matches.start, matches.start + matches.count)
  })

  report("partial lookup", Clock.monotonic() - began, wanted.size)

  // The archive is sorted, so a range is exact if its ends match and their neighbors don't.
  for i, (start, end) in ranges {
    partial = wanted[i].reference[..partial_size]
    edges = [start - 1, start, end - 1, end].map(at => {
      0 <= at < archive.size and archive.receipt_at(at).reference.bytes.starts_with(partial)
    })

    if edges != [false, true, true, false] { fail WrongAnswer { query: partial.utf8_lossy() } }
  }
}

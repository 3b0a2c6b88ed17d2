// Times the index on an archive of the size that's given, and checks each answer. The times leave
// out the storage, and the work of simulating it.
import random
import receipts { Builder, Index, Record }
import ./archive { Archive }

const chunk_size = 4096
const lookup_count = 1_000_000

data WrongAnswer { position: Size }

// A record that costs almost nothing to read, since it's held inline.
data Stub { reference: [u8; 51], position: Size }

Stub is Record {
  fn reference(self) -> [u8] { @reference }
}

fn main() -> u8 {
  size = Size.of(Env.args().first()?.to_int() else 0) else 0
  if size == 0 {
    Log.line("usage: bench RECEIPT_COUNT")
    return 2
  }

  archive = Archive.new(size)
  index = time_building(archive)

  var rng = random.new(1)
  wanted = List.filled_by(lookup_count, _ => stub_at(archive, rng.below(size)))
  time_full_lookups(index, wanted)
  time_partial_lookups(index, wanted, archive)
  0
}

fn stub_at(archive: Archive, position: Size) -> Stub {
  var stub = Stub { reference: [0; 51], position }
  stub.reference.copy_from(archive.receipt_at(position).reference)
  stub
}

fn time_building(archive: Archive) -> Index {
  var builder = Builder.new(archive.edition), spent = 0s
  for start in 0..archive.size by chunk_size {
    chunk = List.filled_by(min(chunk_size, archive.size - start), i => stub_at(archive, start + i))
    began = Clock.monotonic()
    for stub in chunk { builder.add(stub.reference) }
    spent += Clock.monotonic() - began
  }

  report("build", spent, archive.size)
  builder.finish()
}

fn time_full_lookups(index: Index, wanted: [Stub]) {
  began = Clock.monotonic()
  for stub in wanted {
    found = index.find(stub.reference, position => Stub { ..stub, position })
    if found?.position != stub.position { fail WrongAnswer { position: stub.position } }
  }

  report("full lookup", Clock.monotonic() - began, wanted.size)
}

fn time_partial_lookups(index: Index, wanted: [Stub], archive: Archive) {
  partial_size = "NGPAY-20240312-LAG-0a".size
  began = Clock.monotonic()
  ranges = wanted.map(stub => {
    matches = index.find_partial(stub.reference[..partial_size], _ => stub)
    (matches.start, matches.start + matches.count)
  })

  report("partial lookup", Clock.monotonic() - began, wanted.size)

  // The archive is sorted, so a range is exact if its ends match and their neighbors don't.
  for i, (start, end) in ranges {
    partial = wanted[i].reference[..partial_size]
    edges = [start - 1, start, end - 1, end].map(at => {
      0 <= at < archive.size and archive.receipt_at(at).reference.bytes.starts_with(partial)
    })

    if edges != [false, true, true, false] { fail WrongAnswer { position: wanted[i].position } }
  }
}

fn report(job: Str, spent: Duration, count: Size) {
  Console.print("{job}: {spent.micros() * 1000 / count} ns each")
}

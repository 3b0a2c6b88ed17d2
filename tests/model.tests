// Compares the package, as a user sees it, with looking through the whole archive.
import random
import receipts { Index, Refusal, Unusable }
import ./storage { Offline, Receipt, Storage }

fn without_end_blanks(reference: [u8]) -> List<u8> {
  var trimmed = copy reference
  while trimmed.last() is some(32 | 9 | 13 | 10) { _ = trimmed.pop() }
  trimmed
}

// Makes an archive that can be indexed.
fn archive_of(references: [List<u8>]) -> List<List<u8>> {
  Set.of(references.map(reference => without_end_blanks(reference))).keys().sorted()
}

// Makes both kinds of lookup, and checks their answers and how often they read.
fn check_lookups(index: Index, edit storage: Storage, query: [u8]) {
  var matching = List<Size>()
  for position, reference in storage.references {
    if reference.starts_with(query) { matching.push(position) }
  }

  storage.reads.clear()
  found = index.find(query, at => storage.read(at))
  expect found == receipt_with(storage.references, without_end_blanks(query))
  expect storage.take_reads().size == min(storage.references.size, 1)

  matches = index.find_partial(query, at => storage.read(at))
  expect List.filled_by(matches.count, i => matches.start + i) == matching
  expect matches.first?.position == matching.first()
  expect storage.take_reads().size == min(storage.references.size, 1)
}

fn receipt_with(references: [List<u8>], reference: [u8]) -> Receipt? {
  Receipt { reference, position: try references.find_where(other => other == reference) }
}

// Returns every string of up to `longest` of these bytes, in order.
fn all_strings(alphabet: [u8], longest: Size) -> List<List<u8>> {
  var strings: List<List<u8>> = [[]]
  if longest == 0 { return strings }
  for byte in alphabet {
    for rest in all_strings(alphabet, longest - 1) { strings.push(concat([[byte], rest])) }
  }

  strings
}

test "every archive of short references answers every short query" {
  check_every_archive(all_strings([0, 0xff], 2), all_strings([0, 1, 0x80, 0xff], 3))
}

test "every archive of short references with blanks answers every short query" {
  check_every_archive(archive_of(all_strings(" A", 3)), all_strings("\n A", 4))
}

fn check_every_archive(possible: [List<u8>], queries: [List<u8>]) {
  for chosen in 0..1 << possible.size {
    var references = List<List<u8>>()
    for i, reference in possible {
      if ((chosen >> i) & 1) == 1 { references.push(reference) }
    }

    var storage = Storage { references }
    index = storage.index()
    for query in queries { check_lookups(index, edit storage, query) }
  }
}

test "any bytes can be references" (some_references: List<List<u8>>, query: List<u8>) {
  references = archive_of(some_references)
  var storage = Storage { references }
  index = storage.index()
  check_lookups(index, edit storage, query)
  for reference in references { check_lookups(index, edit storage, reference) }
}

const few_bytes: [u8] = [0, '\n', ' ', '0', '1', '7', 'A', 0xff]

// Returns the start of a reference with a few more bytes after it. Since there are few different
// bytes, references that grow from each other overlap in every way.
fn grown_from(reference: [u8], edit rng: random.Rng) -> List<u8> {
  var grown = copy reference[..rng.below(reference.size + 1)]
  for _ in 0..rng.below(8) { grown.push(few_bytes[rng.below(few_bytes.size)]) }
  grown
}

test "larger archives of overlapping references" (seed: u32) {
  var rng = random.new(seed), grown: List<List<u8>> = [[]]
  for _ in 0..rng.below(600) {
    grown.push(grown_from(grown[rng.below(grown.size)], edit rng))
  }

  references = archive_of(grown[1..])
  var storage = Storage { references }
  index = storage.index()
  for _ in 0..40 {
    reference = grown[rng.below(grown.size)]
    check_lookups(index, edit storage, reference)
    check_lookups(index, edit storage, grown_from(reference, edit rng))
  }
}

test "an index that's opened or caught up in steps is just like a new one" (seed: u32) {
  var rng = random.new(seed), grown: List<List<u8>> = [[]]
  for _ in 0..rng.below(300) {
    grown.push(grown_from(grown[rng.below(grown.size)], edit rng))
  }

  references = archive_of(grown[1..])
  var storage = Storage.of([]), index = storage.index()
  while index.size < references.size {
    storage.references = references[..index.size + 1 + rng.below(references.size - index.size)]
    index = if rng.below(2) == 0 { storage.catch_up(index) } else { storage.open(index.save(), 7) }
    expect index.save() == storage.index().save()
    for _ in 0..10 {
      reference = grown[rng.below(grown.size)]
      check_lookups(index, edit storage, reference)
      check_lookups(index, edit storage, grown_from(reference, edit rng))
    }
  }
}

test "a tree that's one long branch, to the left or the right" {
  ending: List<u8> = each([], ['b'])
  references = List.filled_by(200, n => List.filled(n, u8('a')) + ending).sorted()
  var storage = Storage { references }
  index = storage.index()
  for reference in references {
    check_lookups(index, edit storage, reference)
    check_lookups(index, edit storage, reference + ['c'])
  }
}

// A fork only fits in two bytes if it's within a reference's first 4,096.
test "references that only differ after thousands of bytes" {
  shared_size = each(4093, 4094, 4095, 4096, 70_000)
  long = List.filled(shared_size, u8('x'))
  endings = all_strings([0, 1, 0xff], 3)
  references = archive_of(endings + endings.map(ending => long + ending))
  var storage = Storage { references }
  index = storage.index()
  for ending in all_strings([0, 1, 2, 0xff], 3) {
    check_lookups(index, edit storage, ending)
    check_lookups(index, edit storage, long + ending)
  }
}

// A fork only fits in one byte if it's near enough to its subtree's root.
test "references that differ in their first byte, and then not for a while" {
  shared = List.filled(each(0..70), u8('x'))
  endings: List<List<u8>> = each([[], [0]], [[0], [1]], [[0], [0x80]])
  var references = List<List<u8>>()
  for first in [u8('a'), 'b'] {
    for ending in endings { references.push(concat([[first], shared, ending])) }
  }

  var storage = Storage { references }
  index = storage.index()
  for reference in references {
    check_lookups(index, edit storage, reference)
    check_lookups(index, edit storage, reference[..reference.size - 1])
  }
}

type Byte = u8 where it <= 2 or it == ' '
type Short = List<Byte> where it.size <= 2

fn first_fault(references: [List<u8>]) -> Refusal? {
  for at, reference in references {
    if reference != without_end_blanks(reference) { return :ends_with_blank(at) }
    if at > 0 and reference == references[at - 1] { return :repeated(at) }
    if at > 0 and reference < references[at - 1] { return :unsorted(at) }
  }

  none
}

fn check_refusal(
  references: [List<u8>],
  make_index: fn() -> Index fails Refusal | Unusable | Offline,
) {
  index = make_index() catch Refusal(refusal) {
    expect refusal == first_fault(references)
    return
  }

  expect first_fault(references) is none and index.size == references.size
}

test "an archive is refused at its first fault, however it's indexed" (given: List<Short>) {
  references = given.map(short => short.map(byte => u8(byte)))
  var storage = Storage { references }
  check_refusal(references, () => storage.index())

  for covered in 0..references.size {
    if first_fault(references[..covered]) is not none { break }
    index = storage.index_of_first(covered)
    check_refusal(references, () => storage.catch_up(index))
    check_refusal(references, () => storage.open(index.save(), 7))
  }
}

// The builder compares references of 32 to 96 bytes in another way than the rest.
test "a repeat or a swap is refused among references of any size" (seed: u32) {
  var rng = random.new(seed)
  long = List.filled(130, u8('1'))
  references = archive_of(List.filled_by(40, _ => grown_from(long, edit rng)))
  for at in 1..references.size {
    var repeated = copy references, swapped = copy references
    repeated.insert(at, references[at - 1])
    swapped.swap(at - 1, at)
    expect Storage { references: repeated }.index() fails :repeated(at)
    expect Storage { references: swapped }.index() fails :unsorted(at)
  }
}

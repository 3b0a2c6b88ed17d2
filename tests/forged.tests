// Opens bytes that no index was saved as, but that have the right checksum. Storage panics if it's
// read outside the archive.
import crc
import leb128
import random
import sim
import ./storage { Storage }

fn with_checksum(bytes: [u8]) -> List<u8> { concat([bytes, crc.crc64(0, bytes).le_bytes()]) }

fn forged(size: u64, forks: [u8]) -> List<u8> {
  with_checksum(concat(["RCPTIDX\u{1}", u64(7).le_bytes(), size.le_bytes(), forks]))
}

fn forged_with(forks: [Int]) -> List<u8> {
  var bytes = List<u8>(), previous = 0
  for bit in forks {
    leb128.put_zigzag(edit bytes, bit -% previous)
    previous = bit
  }

  forged(u64(forks.size + 1), bytes)
}

fn is_damaged(saved: [u8]) -> Bool {
  var storage = Storage.usual()
  _ = storage.open(saved, 7) catch :damaged { return true }
  false
}

test "forks that no tree can have are damaged" {
  expect not is_damaged(forged_with([8, 23]))
  expect not is_damaged(forged_with([(1 << 60) - 1, 8]))
  expect is_damaged(forged_with([8, each(0, 6, 16, -1, -8, (1 << 60) + 8, Int.min_value())]))
  expect is_damaged(forged_with([each(23, 24), 23]))
}

test "a count that isn't the number of forks is damaged" {
  expect not is_damaged(forged(3, [16, 2]))
  expect is_damaged(forged(each(0, 1, 2, 4, 1 << 56, 1 << 63, u64.max_value()), [16, 2]))
}

test "a varint that's cut short or too long is damaged" {
  expect is_damaged(forged(2, [0x90]))
  expect is_damaged(forged(2, List.filled(10, u8(0x90)) + [0]))
}

test "an unknown format is damaged" {
  var saved = forged(3, [16, 2])
  saved[each(0..8)] += 1
  expect is_damaged(with_checksum(saved[..saved.size - 8]))
}

test "bytes for more records than the archive has take no memory to refuse" {
  var storage = Storage.usual()
  saved = forged_with(List.filled(100_000, 8))
  expect storage.open(saved, 7) fails :shrunk
  expect sim.bytes_allocated(() => {
    _ = storage.open(saved, 7) catch :shrunk { return }
  }) == 0
}

// The answers may be wrong, but they can't be somebody else's receipt or outside the archive.
fn check_harmless(edit storage: Storage, saved: [u8], queries: [List<u8>]) {
  index = storage.open(saved, 7) catch :mismatched { return }
  expect index.size == storage.references.size
  for query in queries {
    storage.reads.clear()
    if storage.position_of(index, query) is some(at) {
      expect storage.references[at] == query.trim_end_chars(ascii_set(" \t\r\n"))
    }

    (start, count) = storage.start_and_count(index, query)
    expect start + count <= index.size and storage.reads.size == 2
  }
}

test "any one byte can be forged" {
  var storage = Storage.usual_and(["LAG-2-R", "PHC-1"])
  saved = storage.index_of_first(3).save()
  queries = copy storage.references
  for at in 16..saved.size - 8 {
    for byte in 0..256 {
      var changed = copy saved[..saved.size - 8]
      changed[at] = u8(byte)
      bytes = with_checksum(changed)
      if not is_damaged(bytes) { check_harmless(edit storage, bytes, queries) }
    }
  }
}

// These forks often tie, which those of a real archive never do.
fn check_any_forks(count: Size, spread: Int, edit rng: random.Rng) {
  var forks = List<Int>()
  while forks.size < count {
    bit = rng.below(spread) * 16 + 7 + rng.below(9)
    if bit % 16 != 7 or (forks.last() else 0) < bit { forks.push(bit) }
  }

  references = List.filled_by(count + 1 + rng.below(3), n => {
    concat([u32(n / 2).be_bytes(), "x".repeat(1 + n % 2)])
  })

  var queries: List<List<u8>> = [[]]
  for _ in 0..20 {
    reference = references[rng.below(references.size)]
    queries.push(reference)
    queries.push(concat([reference, " "]))
    queries.push(List.filled_by(rng.below(100), _ => u8(rng.below(256))))
  }

  var storage = Storage { references }
  check_harmless(edit storage, forged_with(forks), queries)
}

const spreads = [1, 3, 30, 100, 5000, 1 << 55]

test "small trees of any forks do no harm" (seed: u32) {
  var rng = random.new(seed)
  check_any_forks(rng.below(300), spreads[rng.below(spreads.size)], edit rng)
}

test "large trees of any forks do no harm" {
  set_time_limit(120s)
  var rng = random.new(1)
  check_any_forks(40_000, each(spreads), edit rng)
}

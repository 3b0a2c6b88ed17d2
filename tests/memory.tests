// Checks that neither a builder nor an index keeps the references, and the sizes in README.md.
import random
import receipts { Builder, Index }
import sim
import ./storage { Storage }

// Returns how many bytes a copy of the index takes, which leaves out its lists' spare room.
fn size_of(index: Index) -> Int {
  var copies = List<Index>()
  copies.reserve(1)
  size = sim.bytes_allocated(() => copies.push(copy index))
  expect copies[0].size == index.size
  size
}

fn bytes_each(count: Size, reference_at: fn(Size) -> Text) -> F64 {
  F64(size_of(Storage.filled_by(count, reference_at).index())) / F64(count)
}

fn allocated_by_building(references: [Text]) -> Int {
  sim.bytes_allocated(() => {
    var builder = Builder.new(7)
    for reference in references { builder.add(reference) }
    expect builder.finish().size == references.size
  })
}

// It has room for the latest reference, and that's all that their size may change.
test "building takes a few bytes a receipt, however long the references are" {
  count = 20_000
  ending = "x".repeat(each(30, 60, 1000))
  for_short = allocated_by_building(List.filled_by(count, n => n.zero_pad(5)))
  for_long = allocated_by_building(List.filled_by(count, n => "{n.zero_pad(5)}{ending}"))
  expect for_short < 4 * count
  expect for_long <= for_short + ending.size
}

test "a tiny index takes about 1.4 KB" {
  expect 1350 <= size_of(Storage.filled_by(each(0, 1, 6), n => "NG-{n}").index()) < 1450
}

test "usual references take about 1.1 bytes each, and no more when they're saved" {
  var rng = random.new(1)
  storage = Storage.filled_by(100_000, n => {
    id = n % 500 * 1_000_000 + rng.below(1_000_000)
    "NGPAY-2024-{(n / 500).zero_pad(3)}-LAG-{id.hex(12)}{rng.below(1 << 60).hex(16)}"
  })

  index = storage.index()
  expect 105_000 <= size_of(index) < 115_000
  expect index.save().size < 115_000
}

test "a refund that adds an ending to a long reference takes no more" {
  middle = "x".repeat(55)
  size = bytes_each(100_000, n => "{(n / 2).zero_pad(5)}{middle}{"-REFUND".repeat(n % 2)}")
  expect 1.05 <= size < 1.15
}

test "references that differ at places far apart take about 2 bytes each" {
  middle = "x".repeat(30)
  expect 2.0 <= bytes_each(50_000, n => "{(n / 10).zero_pad(5)}{middle}{n % 10}") < 2.25
}

test "references that differ after 4,096 bytes take about 8 bytes each" {
  start = "x".repeat(4096)
  expect 8.0 <= bytes_each(10_000, n => "{start}{n.zero_pad(5)}") < 8.5
}

test "one long branch takes about 110 bytes a receipt" {
  expect 100.0 <= bytes_each(10_000, n => "a".repeat(n)) < 115.0
}

test "one long branch whose forks are far apart takes about 130 bytes a receipt" {
  expect 120.0 <= bytes_each(4000, n => "{"a".repeat(25 * (4000 - n))}b") < 135.0
}

// Each reference sets one bit of 64 bytes, so every 512 of them make a long branch. The byte after
// those keeps it from ending with a space.
test "long branches of short references take more than the references do" {
  var builder = Builder.new(7)
  for group in 0..20 {
    for bit in reverse 0..512 {
      var reference = [u8(0); 66]
      reference[0] = u8(group)
      reference[1 + bit / 8] = u8(0x80) >> (bit % 8)
      builder.add(reference)
    }
  }

  index = builder.finish()
  expect 75 <= size_of(index) / index.size < 80
}

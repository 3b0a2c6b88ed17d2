// Times the index on a payment company's load, and checks each answer. It indexes about as many
// receipts as it's asked to, and then makes a lookup for one in ten of them, in no order. The times
// leave out the storage, and the work of making up the receipts. timing.stet says why there are two
// benchmarks.
//
// With `restart`, it makes far fewer lookups, and times saving, opening and catching up.
import random
import receipts { Builder, Index, Record }
import ./timing { WrongAnswer, report, requested_size }

const edition: u64 = 7
const merchant_count = 3000
const years = [2022, 2023, 2024, 2025, 2026]
const day_count = 1826
const chunk_size = 1024
const longest = 70
const month_size = u8("NGPAY-RCPT-2024-03".size)
const day_size = u8("NGPAY-RCPT-2024-03-12".size)
const hex_digits = "0123456789abcdef"
const code_characters = "0123456789ABCDEFGHIJKLMNOPQRSTUVWXYZ"

// The digits that every id has. Some have up to 20 more.
const id_digits = 12

// How many receipts are added before a restart.
const added_count = 100_000

// A record that costs almost nothing to read, since it's held inline.
data Stub { bytes: [u8; longest] = [0; longest], size: u8 = 0, position: Size = 0 }

Stub is Record {
  fn reference(self) -> [u8] { @bytes[..@size] }
}

fn Stub.add(edit self, more: [u8]) {
  @bytes[@size..@size + more.size].copy_from(more)
  @size += u8(more.size)
}

fn Stub.add_hex(edit self, number: Int, digits: Size) {
  for i in 0..digits {
    @bytes[@size + i] = hex_digits[(number >> (4 * (digits - 1 - i))) & 15]
  }

  @size += u8(digits)
}

type Kind = full | mistyped | month | day | merchant | part_of_id

// `stored` is the receipt that the query was made from, which stands for what the storage returns.
data Lookup { kind: Kind, query: Stub, stored: Stub, start: Size, count: Size }

// `share` is the merchant's fraction of all the payments.
data Merchant { code: Text, share: F64 }

type Job = look_up | only_build | restart

type Run {
  rng: random.Rng,
  builder: Builder,
  chunk: List<Stub> = [],
  size: Size = 0,
  building: Duration = 0s,
  job: Job,
  last: Stub = Stub {},
  lookups: List<Lookup> = [],
}

fn main() -> u8 {
  size = requested_size() else {
    Log.line("usage: load RECEIPT_COUNT [only-build | restart]")
    return 2
  }

  job: Job = match Env.args().get(1) {
    none => :look_up
    some(word) => if word == "restart" { :restart } else { :only_build }
  }

  var run = Run { rng: random.new(1), builder: Builder.new(edition), job }
  run.add_archive(size)
  began = Clock.monotonic()
  index = (take run.builder).finish()
  report("build", run.building + (Clock.monotonic() - began), index.size)

  run.rng.shuffle(edit run.lookups)
  if job is :restart {
    time_restart(index, run.last, run.lookups)
  } else {
    time_lookups(index, run.lookups)
  }

  0
}

// The nth most popular merchant gets 1/n as many payments as the first.
fn any_merchants(edit rng: random.Rng) -> List<Merchant> {
  var codes = Set<Text>(), total = 0.0
  while codes.size < merchant_count {
    var code = ""
    for _ in 0..5 + rng.below(4) { code.add("{Char(code_characters[rng.below(36)])}") }
    codes.add(code)
  }

  for n in 1..=merchant_count { total += 1.0 / F64(n) }
  var merchants = List<Merchant>()
  for code in codes {
    merchants.push(Merchant { code, share: 1.0 / F64(merchants.size + 1) / total })
  }

  merchants.sorted_by(merchant => merchant.code[..])
}

fn days_in(year: Int, month: Int) -> Int {
  [31, 28 + Int(year % 4 == 0), 31, 30, 31, 30, 31, 31, 30, 31, 30, 31][month - 1]
}

fn Run.add_archive(edit self, size: Size) {
  merchants = any_merchants(edit @rng)
  daily_payments = F64(size) / day_count / 1.02
  for year in years {
    for month in 1..=12 {
      month_began = @mark()
      for day in 1..=days_in(year, month) {
        day_began = @mark()
        date = "NGPAY-RCPT-{year}-{month.zero_pad(2)}-{day.zero_pad(2)}-"
        for merchant in merchants {
          count = (daily_payments * merchant.share + @rng.float()).floor().to_int_clamped(0, size)
          if count > 0 { @add_payments("{date}{merchant.code}-", count) }
        }

        @settle(:day, day_began)
      }

      @settle(:month, month_began)
    }
  }

  @index_chunk()
}

// Adds one merchant's receipts for one day.
fn Run.add_payments(edit self, prefix: Str, count: Size) {
  var ids = List.filled_by(count, _ => @rng.below(1 << (4 * id_digits)))
  ids.sort()
  ids.dedup()

  began = @mark()
  var positions = List<Size>()
  for id in ids {
    positions.push(@size)
    var stub = Stub {}
    stub.add(prefix)
    stub.add_hex(id, id_digits)
    for _ in 0..2 { stub.add_hex(@rng.below(1 << 40), @rng.below(11)) }
    @add_receipt(stub, prefix.size)
    if @rng.below(50) == 0 {
      stub.add("-REFUND")
      @add_receipt(stub, prefix.size)
    }
  }

  positions.push(@size)
  @settle(:merchant, began)
  for edit lookup in @lookups[began.lookups..] {
    if lookup.kind is not :part_of_id { continue }
    digits = lookup.query.reference()[prefix.size..]
    wanted = digits.parse_digits(16) else panic("an id is in hex")
    shift = 4 * (id_digits - digits.size)
    lookup.start = positions[ids.partition_point(id => (id >> shift) < wanted)]
    lookup.count = positions[ids.partition_point(id => (id >> shift) <= wanted)] - lookup.start
  }
}

fn Run.add_receipt(edit self, stub: Stub, id_start: Size) {
  @chunk.push(stub)
  if @chunk.size == chunk_size { @index_chunk() }
  if @rng.below(10) == 0 {
    lookup = any_lookup(Stub { ..stub, position: @size }, id_start, edit @rng)
    if @job is :look_up or (@job is :restart and @size % 100 == 0) { @lookups.push(lookup) }
  }

  @size += 1
}

fn Run.index_chunk(edit self) {
  began = Clock.monotonic()
  for stub in @chunk { @builder.add(stub.reference()) }
  @building += Clock.monotonic() - began
  if @chunk.last() is some(stub) { @last = Stub { ..stub, position: @builder.size - 1 } }
  @chunk.clear()
}

fn any_lookup(stored: Stub, id_start: Size, edit rng: random.Rng) -> Lookup {
  kind: Kind = match rng.below(20) {
    0 => :month
    1 => :day
    2 => :merchant
    3 => :part_of_id
    4 | 5 => :mistyped
    else => :full
  }

  var query = stored
  match kind {
    :full => {}
    :mistyped => query.bytes[rng.below(query.size)] = 'x'  // No reference has an x.
    :month => query.size = month_size
    :day => query.size = day_size
    :merchant => query.size = u8(id_start)
    :part_of_id => query.size = u8(id_start + 1 + rng.below(8))
  }

  Lookup { kind, query, stored, start: stored.position, count: Int(kind is :full) }
}

// How many receipts and lookups there were when a month, a day or a merchant began.
data Mark { receipts: Size, lookups: Size }

fn Run.mark(self) -> Mark { Mark { receipts: @size, lookups: @lookups.size } }

// Gives the lookups of a month, a day or a merchant their answers, now that it has ended.
fn Run.settle(edit self, kind: Kind, began: Mark) {
  for edit lookup in @lookups[began.lookups..] {
    if lookup.kind == kind {
      (lookup.start, lookup.count) = (began.receipts, @size - began.receipts)
    }
  }
}

fn time_lookups(index: Index, lookups: [Lookup]) {
  began = Clock.monotonic()
  check_lookups(index, lookups)
  report("lookup", Clock.monotonic() - began, lookups.size)
}

fn check_lookups(index: Index, lookups: [Lookup]) {
  for lookup in lookups {
    if not is_answered(index, lookup) {
      fail WrongAnswer { query: lookup.query.reference().utf8_lossy() }
    }
  }
}

data SavedTooLarge { bytes: Size }

// The old index, its saved bytes and both new indexes are all in memory at once.
fn time_restart(index: Index, last: Stub, lookups: [Lookup]) {
  var began = Clock.monotonic()
  saved = index.save()
  report("save", Clock.monotonic() - began, index.size)
  Console.print("saved: {saved.size.with_commas()} bytes")
  if saved.size > 2 * index.size { fail SavedTooLarge { bytes: saved.size } }

  size = index.size + added_count
  began = Clock.monotonic()
  opened = Index.open(saved, edition, size, at => stub_from(last, at))
  report("open", Clock.monotonic() - began, size)

  began = Clock.monotonic()
  caught_up = index.catch_up(edition, size, at => stub_from(last, at))
  report("catch up", Clock.monotonic() - began, size)

  all_lookups = lookups + List.filled_by(added_count, n => {
    stub = stub_from(last, index.size + n)
    Lookup { kind: :full, query: stub, stored: stub, start: stub.position, count: 1 }
  })

  check_lookups(opened, all_lookups)
  check_lookups(caught_up, all_lookups)
}

// Returns the archive's last receipt, or one of those that were added after it.
fn stub_from(last: Stub, position: Size) -> Stub {
  if position == last.position { return last }

  var stub = Stub { position }
  stub.add("NGPAY-RCPT-2027-01-01-NEWCO-")
  stub.add_hex((position - last.position) * 7919, id_digits)
  stub
}

fn is_answered(index: Index, lookup: Lookup) -> Bool {
  query = lookup.query.reference()
  if lookup.kind is :full | :mistyped {
    found = index.find(query, position => Stub { ..lookup.stored, position })
    return if found is some(stub) { stub.position == lookup.start } else { lookup.count == 0 }
  }

  matches = index.find_partial(query, position => Stub { ..lookup.stored, position })
  matches.start == lookup.start and matches.count == lookup.count
}

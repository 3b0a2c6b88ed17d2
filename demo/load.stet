// Times the index on a payment company's load, and checks each answer. It indexes about as many
// receipts as it's asked to, and then makes a lookup for one in ten of them, in no order. The times
// leave out the storage, and the work of making up the receipts. timing.stet says why there are two
// benchmarks.
//
// With `restart`, it makes far fewer lookups, and times saving, opening and catching up.
import random
import receipts { Builder, Index }
import ./payments { Stub, id_digits }
import ./timing { WrongAnswer, report, requested_size }
import ./workload { Keeping, Lookup, Workload }

const edition: u64 = 7
const chunk_size = 1024

// How many receipts are added before a restart.
const added_count = 100_000

table Job    | keeping: Keeping {
  look_up    | :every_one
  only_build | :nothing
  restart    | :one_in_100
}

fn main() -> u8 {
  size = requested_size() else {
    Log.line("usage: load RECEIPT_COUNT [only-build | restart]")
    return 2
  }

  job: Job = match Env.args().get(1) {
    none => :look_up
    some(word) => if word == "restart" { :restart } else { :only_build }
  }

  var rng = random.new(1), builder = TimedBuilder {}, planned = Workload.new(job.keeping)
  payments.make_up(size, edit rng, (event, edit lent_rng) => match event {
    :receipt(receipt) => {
      builder.add(receipt.stub)
      planned.add(receipt, edit lent_rng)
    }
    :end_of(group) => planned.end_group(group)
  })

  (index, last) = builder.finish()
  lookups = planned.finish(edit rng)
  if job is :restart { time_restart(index, last, lookups) } else { time_lookups(index, lookups) }

  0
}

// Indexes receipts a chunk at a time, so that reading the clock adds little to their time.
type TimedBuilder {
  builder: Builder = Builder.new(edition),
  chunk: List<Stub> = [],
  spent: Duration = 0s,
  last: Stub = Stub {},
}

// Marking this `inline` would put the timed loop among the vector code that makes up receipts,
// where each call of the builder costs more.
fn TimedBuilder.add(edit self, stub: Stub) {
  @chunk.push(stub)
  if @chunk.size == chunk_size { @index_chunk() }
}

fn TimedBuilder.index_chunk(edit self) {
  began = Clock.monotonic()
  for stub in @chunk { @builder.add(stub.reference()) }
  @spent += Clock.monotonic() - began
  if @chunk.last() is some(stub) { @last = Stub { ..stub, position: @builder.size - 1 } }
  @chunk.clear()
}

// Reports the time, and returns the index and its last receipt.
fn TimedBuilder.finish(take self) -> (Index, Stub) {
  @index_chunk()
  began = Clock.monotonic()
  index = (take @builder).finish()
  report("build", @spent + (Clock.monotonic() - began), index.size)
  (index, @last)
}

fn time_lookups(index: Index, lookups: [Lookup]) {
  began = Clock.monotonic()
  check_lookups(index, lookups)
  report("lookup", Clock.monotonic() - began, lookups.size)
}

fn check_lookups(index: Index, lookups: [Lookup]) {
  for lookup in lookups {
    if not is_answered(index, lookup) {
      fail WrongAnswer { query: lookup.query.reference().utf8_lossy() }
    }
  }
}

// test/restart.sh relies on this to check that saving takes at most 2 bytes a receipt. It doesn't
// allow for the 32 bytes that every saved index has, so a restart needs more than a few dozen.
const max_saved_bytes_each = 2

data SavedTooLarge { bytes: Size }

// The old index, its saved bytes and both new indexes are all in memory at once.
fn time_restart(index: Index, last: Stub, lookups: [Lookup]) {
  var began = Clock.monotonic()
  saved = index.save()
  report("save", Clock.monotonic() - began, index.size)
  Console.print("saved: {saved.size.with_commas()} bytes")
  if saved.size > max_saved_bytes_each * index.size { fail SavedTooLarge { bytes: saved.size } }

  size = index.size + added_count
  began = Clock.monotonic()
  opened = Index.open(saved, edition, size, at => stub_from(last, at))
  report("open", Clock.monotonic() - began, size)

  began = Clock.monotonic()
  caught_up = index.catch_up(edition, size, at => stub_from(last, at))
  report("catch up", Clock.monotonic() - began, size)

  all_lookups = lookups + List.filled_by(added_count, n => {
    stub = stub_from(last, index.size + n)
    Lookup { kind: :full, query: stub, stored: stub, start: stub.position, count: 1 }
  })

  check_lookups(opened, all_lookups)
  check_lookups(caught_up, all_lookups)
}

// Returns the archive's last receipt, or one of those that were added after it.
fn stub_from(last: Stub, position: Size) -> Stub {
  if position == last.position { return last }

  var stub = Stub { position }
  stub.add("NGPAY-RCPT-2027-01-01-NEWCO-")
  stub.add_hex((position - last.position) * 7919, id_digits)
  stub
}

fn is_answered(index: Index, lookup: Lookup) -> Bool {
  query = lookup.query.reference()
  if lookup.kind is :full | :mistyped {
    found = index.find(query, position => Stub { ..lookup.stored, position })
    return if found is some(stub) { stub.position == lookup.start } else { lookup.count == 0 }
  }

  matches = index.find_partial(query, position => Stub { ..lookup.stored, position })
  matches.start == lookup.start and matches.count == lookup.count
}

// Chooses load.stet's lookups as the receipts go by, and works out their answers with no index.
import random
import ./payments { Group, Receipt, Stub, day_size, id_digits, month_size }

const receipts_per_lookup = 10

pub type Kind = full | mistyped | month | day | merchant | part_of_id

// `stored` is the receipt that the query was made from, which stands for what the storage returns.
pub data Lookup { kind: Kind, query: Stub, stored: Stub, start: Size, count: Size }

// How many of the lookups are kept. They're all drawn, so that the receipts are the same for each.
pub type Keeping = every_one | one_in_100 | nothing

// How many receipts and lookups there were when a group began.
data Mark { receipts: Size = 0, lookups: Size = 0 }

pub type Workload {
  keeping: Keeping,
  lookups: List<Lookup> = [],
  receipt_count: Size = 0,
  // Where the latest group of each kind began.
  marks: [Mark; 3] = [Mark {}; 3],
  // The id of each receipt in the latest merchant's group.
  ids: List<Int> = [],
}

pub fn Workload.new(keeping: Keeping) -> Workload { Workload { keeping } }

pub inline fn Workload.add(edit self, receipt: Receipt, edit rng: random.Rng) {
  position = @receipt_count
  if rng.below(receipts_per_lookup) == 0 {
    lookup = any_lookup(Stub { ..receipt.stub, position }, receipt.id_start, edit rng)
    if @keeping is :every_one or (@keeping is :one_in_100 and position % 100 == 0) {
      @lookups.push(lookup)
    }
  }

  @ids.push(receipt.id)
  @receipt_count += 1
}

fn any_lookup(stored: Stub, id_start: Size, edit rng: random.Rng) -> Lookup {
  kind: Kind = match rng.below(20) {
    0 => :month
    1 => :day
    2 => :merchant
    3 => :part_of_id
    4 | 5 => :mistyped
    else => :full
  }

  var query = stored
  match kind {
    :full => {}
    :mistyped => query.bytes[rng.below(query.size)] = 'x'  // No reference has an x.
    :month => query.size = month_size
    :day => query.size = day_size
    :merchant => query.size = u8(id_start)
    :part_of_id => query.size = u8(id_start + 1 + rng.below(8))
  }

  Lookup { kind, query, stored, start: stored.position, count: Int(kind is :full) }
}

// Gives the lookups of a group their answers, now that it has ended.
pub fn Workload.end_group(edit self, group: Group) {
  now = Mark { receipts: @receipt_count, lookups: @lookups.size }
  began = replace(edit @marks[Int(group)], now)
  for edit lookup in @lookups[began.lookups..] {
    match (lookup.kind, group) {
      (:month, :month) | (:day, :day) | (:merchant, :merchant) =>
        (lookup.start, lookup.count) = (began.receipts, now.receipts - began.receipts)
      (:part_of_id, :merchant) => {
        (start, end) = matching_ids(@ids, lookup.query.reference())
        (lookup.start, lookup.count) = (began.receipts + start, end - start)
      }
      else => {}
    }
  }

  if group is :merchant { @ids.clear() }
}

// Returns the start and the end of the ids that begin with the digits at the end of this query.
fn matching_ids(ids: [Int], query: [u8]) -> (Size, Size) {
  digits = query.cut_last('-').1 else panic("an id follows a dash")
  wanted = digits.parse_digits(16) else panic("an id is in hex")
  shift = 4 * (id_digits - digits.size)
  (
    ids.partition_point(id => (id >> shift) < wanted),
    ids.partition_point(id => (id >> shift) <= wanted),
  )
}

// Returns the lookups in no order.
pub fn Workload.finish(take self, edit rng: random.Rng) -> List<Lookup> {
  var lookups = take @lookups
  rng.shuffle(edit lookups)
  lookups
}

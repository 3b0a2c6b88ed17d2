// An index belongs to the edition that it was built or opened under.
import receipts { Index }
import /demo/archive { Archive }
import ./samples
import ./storage { Storage, Update }

test "an index that's caught up or opened keeps its edition" {
  var storage = Storage.usual_and(["PHC-1"])
  index = storage.update(storage.index_of_first(3), each(Update.all))
  expect storage.reads == [2, 3]
  expect storage.position_of(index, "PHC-1") == 3
  expect index.save() == samples.four_records

  storage.edition = 8
  expect storage.catch_up(index) fails :another_edition
}

test "any edition can be saved and opened" (edition: u64) {
  var storage = Storage { ..Storage.usual(), edition }
  expect storage.open(storage.index_of_first(3).save(), edition).size == 3
}

test "the largest edition is kept whole" {
  largest: u64 = 18_446_744_073_709_551_615
  var storage = Storage { ..Storage.usual_and(["PHC-1"]), edition: largest }
  first = storage.index_of_first(3)
  storage.edition = 9_223_372_036_854_775_807
  expect storage.catch_up(first) fails :another_edition
  expect storage.reads == []

  storage.edition = largest
  caught_up = storage.catch_up(first)
  opened = storage.open(first.save(), largest)
  expect caught_up.edition == largest and caught_up.size == 4
  expect opened.edition == largest and opened.size == 4
  expect caught_up.save() == opened.save()
}

test "another edition is refused, whatever the archive's size" {
  var storage = Storage.usual_and(["LAG-2-R", "PHC-1"])
  first = storage.index_of_first(3)
  storage.references.truncate(each(2, 3, 5))
  storage.edition = each(8, 7 + (1 << 32), 7 + (1 << 63))
  expect storage.update(first, each(Update.all)) fails :another_edition
  expect storage.reads == []
}

test "another archive's bytes are refused for their edition" {
  var storage = Storage.of(["KAN-1", "LAG-7", "PHC-1"])
  expect storage.open(samples.with_blank, 9) fails :another_edition
  expect storage.reads == []
}

test "catching up after an insertion is refused, whatever the archive's size" {
  var storage = Storage.usual()
  first = storage.index_of_first(3)
  storage.insert(1, "ABJ-2")
  storage.references.truncate(each(4, 3, 2))
  expect storage.catch_up(first) fails :another_edition
  expect storage.reads == []
}

test "an index that's saved after an insertion doesn't open, and a new one is right" {
  var storage = Storage.usual()
  first = storage.index_of_first(3)
  storage.insert(1, "ABJ-2")
  expect storage.open(first.save(), 8) fails :another_edition
  expect storage.reads == []

  index = storage.index_of_first(4)
  expect storage.position_of(index, "LAG-1") == 2
  expect storage.start_and_count(index, "LAG-") == (2, 2)
}

test "catching up is refused after a late payment is inserted among the demo's receipts" {
  demo = Archive.new(168_000)
  var storage = Storage.filled_by(demo.size, at => demo.receipt_at(at).reference)
  first = storage.index()
  late = "NGPAY-20220101-ABJ-80000000000000000000000000000000".bytes
  storage.insert(storage.references.partition_point(reference => reference.less(late)), late)
  expect storage.catch_up(first) fails :another_edition
}

test "two of the demo's archives don't share an edition" {
  expect Archive.new(100).edition != Archive.new(100).edition
}

type Place = Size where it < 8
type Change = insert(Place) | remove(Place) | rename(Place)
type Step = append | change(Change) | build | catch_up | save | open

// Each change keeps the archive sorted, so that only its edition can give it away.
fn Storage.apply(edit self, change: Change) {
  last = @references.size - 1
  match change {
    :insert(at) => @references.insert(min(at, last) + 1, @references[min(at, last)] + [0])
    :remove(at) => if last > 0 { _ = @references.remove(min(at, last)) }
    :rename(at) => @references[min(at, last)].push(0)
  }

  @references.sort()
  @references.dedup()
  @edition += 1
}

fn Storage.finds_all(edit self, index: Index) -> Bool {
  (copy @references).all(reference => @position_of(index, reference) is not none)
}

test "whatever happens to an archive, an index is refused or finds it all" (steps: List<Step>) {
  var storage = Storage.usual()
  var index = storage.index_of_first(3), saved = index.save()

  // Whether the archive has only been added to since their records were read.
  var index_is_good = true, saved_is_good = true
  for number, step in steps {
    storage.reads.clear()
    match step {
      :append => storage.references.push(concat(["PHC-{number.zero_pad(6)}"]))
      :change(change) => {
        storage.apply(change)
        (index_is_good, saved_is_good) = (false, false)
      }
      :build => (index, index_is_good) = (storage.index_of_first(storage.references.size), true)
      :save => (saved, saved_is_good) = (index.save(), index_is_good)
      :catch_up if index_is_good => {
        index = storage.catch_up(index)
        expect storage.finds_all(index)
      }
      :open if saved_is_good => {
        (index, index_is_good) = (storage.open(saved, storage.edition), true)
        expect storage.finds_all(index)
      }
      :catch_up => {
        expect storage.catch_up(index) fails :another_edition
        expect storage.reads == []
      }
      :open => {
        expect storage.open(saved, storage.edition) fails :another_edition
        expect storage.reads == []
      }
    }
  }
}

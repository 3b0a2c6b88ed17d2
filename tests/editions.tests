// An index belongs to the edition that it was built or opened under.
import /demo/archive { Archive }
import ./storage { Storage }

test "catching up after an insertion is refused, whatever the archive's size" {
  var storage = Storage.with_added([])
  first = storage.index_of_first(3)
  storage.insert(1, "ABJ-2")
  storage.references.truncate(each(4, 3, 2))
  expect storage.catch_up(first) fails :another_edition
  expect storage.reads == []
}

test "an index that's saved after an insertion doesn't open, and a new one is right" {
  var storage = Storage.with_added([])
  first = storage.index_of_first(3)
  storage.insert(1, "ABJ-2")
  expect storage.open(first.save(storage.edition), 8) fails :another_edition
  expect storage.reads == []

  index = storage.index_of_first(4)
  expect storage.position_of(index, "LAG-1") == 2
  expect storage.start_and_count(index, "LAG-") == (2, 2)
}

test "catching up is refused after a late payment is inserted among the demo's receipts" {
  demo = Archive.new(168_000)
  references = List.filled_by(demo.size, at => demo.receipt_at(at).reference.into_bytes())
  var storage = Storage { references }
  first = storage.index_of_first(demo.size)
  late = "NGPAY-20220101-ABJ-80000000000000000000000000000000".bytes
  storage.insert(storage.references.partition_point(reference => reference.less(late)), late)
  expect storage.catch_up(first) fails :another_edition
}

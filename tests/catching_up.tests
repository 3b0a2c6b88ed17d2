// The numbered cases are the ticket's.
import receipts { Index, Unusable }
import ./storage { Offline, Storage }

fn first_index() -> Index { Storage.usual().index() }

test "with no new records, nothing is read" {
  var storage = Storage.usual()
  index = storage.catch_up(first_index())
  expect storage.reads == [] and index.size == 3
  expect storage.position_of(index, "LAG-2") == 2
}

fn check_both_were_added(edit storage: Storage, index: Index) {
  expect storage.take_reads() == [2, 3, 4] and index.size == 5
  expect storage.position_of(index, "PHC-1") == 4
  expect storage.start_and_count(index, "LAG-") == (1, 3)
  expect storage.start_and_count(index, "LAG-2") == (2, 2)
}

test "case 2: new records are read after the last old one, and the old index answers as before" {
  var storage = Storage.usual_and(["LAG-2-R", "PHC-1"])
  first = first_index()
  index = storage.catch_up(first)
  check_both_were_added(edit storage, index)
  expect storage.start_and_count(first, "LAG-") == (1, 2)
  expect storage.position_of(first, "PHC-1") is none
}

test "case 3: a repeated reference is refused" {
  var storage = Storage.usual_and(["LAG-2"])
  expect storage.catch_up(first_index()) fails :repeated(3)
  expect storage.reads == [2, 3]
}

test "case 3: an unsorted reference is refused, and ends the reading" {
  var storage = Storage.usual_and(["PHC-1", "KAN-1", "PHC-2"])
  expect storage.catch_up(first_index()) fails :unsorted(4)
  expect storage.reads == [2, 3, 4]
}

test "case 4: a failed read is passed on, and a second try works" {
  var storage = Storage.usual_and(["LAG-2-R", "PHC-1"])
  first = first_index()
  position = each(2, 3, 4)
  storage.failing_at = position
  expect storage.catch_up(first) fails Offline { position }
  expect storage.take_reads() == [2, 3, 4].filter(at => at <= position)

  storage.failing_at = none
  expect storage.position_of(first, "LAG-2") == 2
  storage.reads.clear()
  index = storage.catch_up(first)
  check_both_were_added(edit storage, index)
}

test "case 5: a smaller archive is refused, and isn't read" {
  var storage = Storage.of(["ABJ-1", "LAG-1"])
  expect storage.catch_up(first_index()) fails :shrunk
  expect storage.reads == []
}

test "an index of no records or one reads from the start" {
  var storage = Storage.of(["ABJ-1", "LAG-1"])
  index = storage.catch_up(storage.index_of_first(each(0, 1)))
  expect storage.reads == [0, 1]
  expect storage.start_and_count(index, "") == (0, 2)
}

// The index tests the fifth byte of the last record, and the first new fork tests for a second.
test "an index that can't be this archive's is refused" {
  var storage = Storage.of(["A", "B", "C", "CD", "E"])
  expect storage.catch_up(first_index()) fails :mismatched
  expect storage.reads == [2, 3]
}

test "each reason that an index is unusable has plain wording" {
  expect Unusable.all.map(reason => "{reason}") == [
    "the saved index is damaged",
    "the index belongs to another edition of the archive",
    "the archive has fewer records than the index covers",
    "the index doesn't match the archive's records",
  ]
}

// Catching up with new records, and opening, which catches up in the same way.
import receipts { Index, Unusable }
import ./storage { Offline, Storage, Update }

fn usual_index() -> Index { Storage.usual().index() }

test "with no new records, nothing is read" {
  var storage = Storage.usual()
  index = storage.update(usual_index(), each(Update.all))
  expect storage.reads == [] and index.size == 3
  expect storage.position_of(index, "LAG-2") == 2 and storage.reads == [2]
  expect storage.position_of(index, "KAN-1") is none
  expect storage.start_and_count(index, "LAG-") == (1, 2)
}

fn check_both_were_added(edit storage: Storage, index: Index) {
  expect storage.take_reads() == [2, 3, 4] and index.size == 5
  expect storage.position_of(index, "PHC-1") == 4
  expect storage.start_and_count(index, "LAG-") == (1, 3)
  expect storage.start_and_count(index, "LAG-2") == (2, 2)
}

test "new records are read after the last old one, and the old index answers as before" {
  var storage = Storage.usual_and(["LAG-2-R", "PHC-1"])
  first = usual_index()
  index = storage.update(first, each(Update.all))
  check_both_were_added(edit storage, index)
  expect storage.start_and_count(first, "LAG-") == (1, 2)
  expect storage.position_of(first, "PHC-1") is none
}

test "an index that has caught up goes on from there the next time" {
  var storage = Storage.usual_and(["LAG-2-R"])
  how = each(Update.all)
  second = storage.update(usual_index(), how)
  expect storage.reads == [2, 3]

  storage.references.push("PHC-1".bytes)
  expect storage.position_of(second, "PHC-1") is none
  storage.reads.clear()
  third = storage.update(second, how)
  expect storage.reads == [3, 4]
  expect storage.position_of(third, "PHC-1") == 4

  storage.reads.clear()
  expect storage.update(third, how).size == 5 and storage.reads == []
}

test "an index of no records or one reads from the start" {
  var storage = Storage { ..Storage.of(["ABJ-1", "LAG-1"]), edition: each(0, 7) }
  index = storage.update(storage.index_of_first(each(0, 1)), each(Update.all))
  expect storage.reads == [0, 1]
  expect storage.start_and_count(index, "") == (0, 2)
}

test "an archive that's still empty isn't read" {
  var storage = Storage { references: [], edition: 0 }
  expect storage.update(storage.index(), each(Update.all)).size == 0
  expect storage.reads == []
}

test "an empty index takes the empty reference as its first" {
  var storage = Storage.of(["", "A"])
  index = storage.update(storage.index_of_first(0), each(Update.all))
  expect storage.reads == [0, 1]
  expect storage.position_of(index, " ") == 0
  expect storage.position_of(index, "A") == 1
}

test "an empty index doesn't take the empty reference twice" {
  var storage = Storage.of(["", ""])
  expect storage.update(storage.index_of_first(0), each(Update.all)) fails :repeated(1)
  expect storage.reads == [0, 1]
}

test "a repeated reference is refused" {
  var storage = Storage.usual_and(["LAG-2"])
  expect storage.update(usual_index(), each(Update.all)) fails :repeated(3)
  expect storage.reads == [2, 3]
}

test "an unsorted reference is refused, and ends the reading" {
  var storage = Storage.usual_and(["PHC-1", "KAN-1", "PHC-2"])
  expect storage.update(usual_index(), each(Update.all)) fails :unsorted(4)
  expect storage.reads == [2, 3, 4]
}

test "a failed read is passed on and ends the reading, and a second try works" {
  var storage = Storage.usual_and(["LAG-2-R", "PHC-1"])
  first = usual_index()
  how = each(Update.all)
  position = each(2, 3, 4)
  storage.failing_at = position
  expect storage.update(first, how) fails Offline { position }
  expect storage.take_reads() == [2, 3, 4].filter(at => at <= position)

  storage.failing_at = none
  expect storage.position_of(first, "LAG-2") == 2
  storage.reads.clear()
  index = storage.update(first, how)
  check_both_were_added(edit storage, index)
}

test "a smaller archive is refused, and isn't read" {
  var storage = Storage.of(["ABJ-1", "LAG-1"])
  expect storage.update(usual_index(), each(Update.all)) fails :shrunk
  expect storage.reads == []
}

// The index tests the fifth byte of the last record, and the first new fork tests for a second.
test "an index that can't be this archive's is refused" {
  var storage = Storage.of(["A", "B", "C", "CD", "E"])
  expect storage.update(usual_index(), each(Update.all)) fails :mismatched
  expect storage.reads == [2, 3]
}

test "each reason that an index is unusable has plain wording" {
  expect Unusable.all.map(reason => "{reason}") == [
    "the saved index is damaged",
    "the index belongs to another edition of the archive",
    "the archive has fewer records than the index covers",
    "the index doesn't match the archive's records",
  ]
}

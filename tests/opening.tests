// The numbered cases are the ticket's.
import ./storage { Offline, Storage }

fn first_saved() -> List<u8> { Storage.usual().index().save() }

test "case 1: with no new records, nothing is read" {
  var storage = Storage.usual()
  index = storage.open(first_saved(), 7)
  expect storage.reads == [] and index.size == 3
  expect storage.position_of(index, "LAG-2") == 2 and storage.reads == [2]
  expect storage.position_of(index, "KAN-1") is none
  expect storage.start_and_count(index, "LAG-") == (1, 2)
}

test "case 2: opening catches up with new records" {
  var storage = Storage.usual_and(["LAG-2-R", "PHC-1"])
  index = storage.open(first_saved(), 7)
  expect storage.reads == [2, 3, 4]
  expect storage.position_of(index, "PHC-1") == 4
  expect storage.start_and_count(index, "LAG-") == (1, 3)
  expect storage.start_and_count(index, "LAG-2") == (2, 2)
  expect index.save() == storage.index_of_first(5).save()
}

test "case 3: a repeated reference is refused" {
  var storage = Storage.usual_and(["LAG-2"])
  expect storage.open(first_saved(), 7) fails :repeated(3)
  expect storage.reads == [2, 3]
}

test "case 3: an unsorted reference is refused, and ends the reading" {
  var storage = Storage.usual_and(["PHC-1", "KAN-1", "PHC-2"])
  expect storage.open(first_saved(), 7) fails :unsorted(4)
  expect storage.reads == [2, 3, 4]
}

test "a failed read is passed on, and ends the reading" {
  var storage = Storage { ..Storage.usual_and(["LAG-2-R", "PHC-1"]), failing_at: 3 }
  expect storage.open(first_saved(), 7) fails Offline { position: 3 }
  expect storage.reads == [2, 3]
}

test "case 5: another edition is refused, whatever the archive's size" {
  var storage = Storage.usual_and(["LAG-2-R", "PHC-1"])
  storage.references.truncate(each(2, 3, 5))
  expect storage.open(first_saved(), each(8, 7 + (1 << 32), 7 + (1 << 63))) fails :another_edition
  expect storage.reads == []
}

test "case 5: a smaller archive is refused" {
  var storage = Storage.of(["ABJ-1", "LAG-1"])
  expect storage.open(first_saved(), 7) fails :shrunk
  expect storage.reads == []
}

test "case 6: bytes that are cut short, added to or changed are refused as damaged" {
  var storage = Storage.usual_and(["LAG-2-R", "PHC-1"])
  storage.references.truncate(each(2, 3, 5))
  saved = first_saved()
  edition: u64 = each(7, 8)
  for size in 0..saved.size { expect storage.open(saved[..size], edition) fails :damaged }
  expect storage.open(saved + [0], edition) fails :damaged
  for at in 0..saved.size {
    for change in 1..256 {
      var changed = copy saved
      changed[at] ^= u8(change)
      expect storage.open(changed, edition) fails :damaged
    }
  }

  expect storage.reads == []
}

test "case 7: an empty archive's index is opened, and then catches up from the start" {
  var empty = Storage { references: [], edition: 0 }
  var storage = Storage { ..Storage.of(["ABJ-1", "LAG-1"]), edition: 0 }
  saved = empty.index_of_first(0).save()
  expect empty.open(saved, 0).size == 0 and empty.reads == []

  index = storage.open(saved, 0)
  expect storage.reads == [0, 1]
  expect storage.start_and_count(index, "") == (0, 2)
}

test "any edition can be saved and opened" (edition: u64) {
  var storage = Storage { ..Storage.usual(), edition }
  expect storage.open(storage.index_of_first(3).save(), edition).size == 3
}

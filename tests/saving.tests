// What saved bytes hold, and that damage to them shows. Forgeries are tested in forged.tests.
import ./samples
import ./storage { Storage, Update }

test "an index is saved in format 1" {
  storage = Storage { ..Storage.usual_and(["LAG-2-R", "PHC-1"]), edition: 0x0102_0304_0506_0708 }
  expect storage.index_of_first(5).save() == samples.five_records
  expect Storage { ..storage, edition: 0 }.index_of_first(0).save() == samples.no_records
}

test "format 1 can be opened" {
  var storage = Storage.usual_and(["LAG-2-R", "PHC-1"]), empty = Storage.of([])
  index = storage.open(samples.five_records, 0x0102_0304_0506_0708)
  expect storage.reads == []
  for at, reference in copy storage.references {
    expect storage.position_of(index, reference) == at
  }

  expect empty.open(samples.no_records, 0).size == 0
}

test "an index can still be used once it's saved" {
  var storage = Storage.usual()
  index = storage.index_of_first(3)
  expect index.save() == index.save()
  expect storage.position_of(index, "LAG-2") == 2
}

test "an index that's caught up or opened is saved as a new one is" {
  var storage = Storage.usual_and(["LAG-2-R", "PHC-1"])
  index = storage.update(storage.index_of_first(3), each(Update.all))
  expect index.save() == storage.index().save()
}

test "archives that differ at the same bits are saved as the same bytes" {
  expect Storage.of(["A1x", "A2x"]).index_of_first(2).save()
    == Storage.of(["B1yy", "B2zz"]).index_of_first(2).save()
}

test "bytes that are cut short, added to or changed are refused as damaged" {
  var storage = Storage.usual_and(["LAG-2-R", "PHC-1"])
  storage.references.truncate(each(2, 3, 5))
  saved = Storage.usual().index().save()
  edition: u64 = each(7, 8)
  for size in 0..saved.size { expect storage.open(saved[..size], edition) fails :damaged }
  expect storage.open(saved + [0], edition) fails :damaged
  for at in 0..saved.size {
    for change in 1..256 {
      var changed = copy saved
      changed[at] ^= u8(change)
      expect storage.open(changed, edition) fails :damaged
    }
  }

  expect storage.reads == []
}

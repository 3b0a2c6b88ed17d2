// The numbered cases are the ticket's.
import codec
import ./storage { Storage }

fn bytes_of(hex: Str) -> List<u8> { codec.from_hex(hex.replace(" ", "")) else panic("not hex") }

// These were worked out from the format's description, by another program. Never change them.
const five_records =
  "5243505449445801 0807060504030201 0500000000000000 18 8401 12 9701 d199d50b28ae6e90"

const no_records = "5243505449445801 0000000000000000 0000000000000000 2c7d2134e9b36f06"

test "an index is saved in format 1" {
  storage = Storage.with_added(["LAG-2-R", "PHC-1"])
  expect storage.index_of_first(5).save(0x0102_0304_0506_0708) == bytes_of(five_records)
  expect storage.index_of_first(0).save(0) == bytes_of(no_records)
}

test "format 1 can be opened" {
  var storage = Storage.with_added(["LAG-2-R", "PHC-1"]), empty = Storage.of([])
  index = storage.open(bytes_of(five_records), 0x0102_0304_0506_0708)
  expect storage.reads == []
  for at, reference in copy storage.references {
    expect storage.position_of(index, reference) == at
  }

  expect empty.open(bytes_of(no_records), 0).size == 0
}

test "an index can still be used once it's saved" {
  var storage = Storage.with_added([])
  index = storage.index_of_first(3)
  expect index.save(7) == index.save(7)
  expect storage.position_of(index, "LAG-2") == 2
}

test "case 2: an index that has caught up is saved as a new one is" {
  var storage = Storage.with_added(["LAG-2-R", "PHC-1"])
  expect storage.catch_up(storage.index_of_first(3)).save(7) == storage.index_of_first(5).save(7)
}

test "case 8: archives that differ at the same bits are saved as the same bytes" {
  expect Storage.of(["A1x", "A2x"]).index_of_first(2).save(7)
    == Storage.of(["B1yy", "B2zz"]).index_of_first(2).save(7)
}

// The numbered cases are the ticket's.
import codec
import ./storage { Storage }

fn bytes_of(hex: Str) -> List<u8> { codec.from_hex(hex.replace(" ", "")) else panic("not hex") }

// These were worked out from the format's description, by another program. Never change them.
const five_records =
  "5243505449445801 0807060504030201 0500000000000000 18 8401 12 9701 d199d50b28ae6e90"

const no_records = "5243505449445801 0000000000000000 0000000000000000 2c7d2134e9b36f06"

test "an index is saved in format 1" {
  storage = Storage { ..Storage.usual_and(["LAG-2-R", "PHC-1"]), edition: 0x0102_0304_0506_0708 }
  expect storage.index_of_first(5).save() == bytes_of(five_records)
  expect Storage { ..storage, edition: 0 }.index_of_first(0).save() == bytes_of(no_records)
}

// The version whose `save` took an edition wrote these.
const four_records =
  "5243505449445801 0700000000000000 0400000000000000 18 8401 8501 7c89e733eebed479"

test "an index that's caught up or opened keeps its edition" {
  var storage = Storage.usual_and(["PHC-1"])
  first = storage.index_of_first(3)
  index = if each(true, false) { storage.catch_up(first) } else { storage.open(first.save(), 7) }
  expect storage.reads == [2, 3]
  expect storage.position_of(index, "PHC-1") == 3
  expect index.save() == bytes_of(four_records)

  storage.edition = 8
  expect storage.catch_up(index) fails :another_edition
}

test "format 1 can be opened" {
  var storage = Storage.usual_and(["LAG-2-R", "PHC-1"]), empty = Storage.of([])
  index = storage.open(bytes_of(five_records), 0x0102_0304_0506_0708)
  expect storage.reads == []
  for at, reference in copy storage.references {
    expect storage.position_of(index, reference) == at
  }

  expect empty.open(bytes_of(no_records), 0).size == 0
}

// A version that accepted a blank at the end wrote these, for ABJ-1, LAG-1 and "LAG-2 ".
const with_blank = "5243505449445801 0700000000000000 0300000000000000 18 8401 ea396f2e2ef0ce5f"

test "old bytes that cover a blank still open, until that reference is read" {
  var storage = Storage.of(["ABJ-1", "LAG-1", "LAG-2 "])
  index = storage.open(bytes_of(with_blank), 7)
  expect index.size == 3 and storage.reads == []

  storage.references.push("PHC-1".bytes)
  expect storage.open(bytes_of(with_blank), 7) fails :ends_with_blank(2)
  expect storage.take_reads() == [2]
  expect storage.catch_up(index) fails :ends_with_blank(2)
  expect storage.take_reads() == [2]
}

test "another archive's bytes are refused for their edition" {
  var storage = Storage.of(["KAN-1", "LAG-7", "PHC-1"])
  expect storage.open(bytes_of(with_blank), 9) fails :another_edition
  expect storage.reads == []
}

test "a lookup ignores blanks even where old bytes cover one" {
  var storage = Storage.of(["ABJ-1", "LAG-1", "LAG-2 "])
  index = storage.open(bytes_of(with_blank), 7)
  expect storage.position_of(index, "LAG-1 ") == 1
  expect storage.position_of(index, each("LAG-2", "LAG-2 ")) is none
}

test "an index can still be used once it's saved" {
  var storage = Storage.usual()
  index = storage.index_of_first(3)
  expect index.save() == index.save()
  expect storage.position_of(index, "LAG-2") == 2
}

test "case 2: an index that has caught up is saved as a new one is" {
  var storage = Storage.usual_and(["LAG-2-R", "PHC-1"])
  expect storage.catch_up(storage.index_of_first(3)).save() == storage.index_of_first(5).save()
}

test "case 8: archives that differ at the same bits are saved as the same bytes" {
  expect Storage.of(["A1x", "A2x"]).index_of_first(2).save()
    == Storage.of(["B1yy", "B2zz"]).index_of_first(2).save()
}

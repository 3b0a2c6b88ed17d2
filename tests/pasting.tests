// Looks up full references that have blanks after them.
import ./storage { Offline, Receipt, Storage, Update }

// It also checks that there's one read, and that the receipt comes back as it's stored.
fn position_in(take storage: Storage, given: [u8]) -> Size? {
  found = storage.index().find(given, at => storage.read(at))
  expect storage.reads.size == 1

  Receipt { reference, position } = try found
  expect reference == storage.references[position]
  position
}

test "a reference is found with or without a space after it" {
  expect position_in(Storage.usual(), each("LAG-2 ", "LAG-2")) == 2
}

test "there may be any number of blanks, in any mix" {
  expect position_in(Storage.usual(), each("ABJ-1\n", "ABJ-1\r\n", "ABJ-1\t", "ABJ-1 \t \r\n")) == 0
  expect position_in(Storage.usual(), "LAG-1" + " ".repeat(100_000)) == 1
}

test "a wrong reference is still wrong with blanks after it" {
  expect position_in(Storage.usual(), each("KAN-1 ", "LAG-3\n", "LAG- ", "lag-2 ", " \r\n")) is none
}

test "blanks elsewhere still count, and so does every other byte" {
  expect position_in(Storage.usual(), each(" LAG-2", "LAG -2", "LAG-2 x", "LAG-2. ")) is none
  expect position_in(Storage.usual(), concat(["LAG-2", [194, 160]])) is none
  for byte in 0..256 {
    found = position_in(Storage.usual(), concat(["LAG-2", [u8(byte)]]))
    if [32, 9, 13, 10].has(byte) { expect found == 2 } else { expect found is none }
  }
}

test "blanks still count in a partial reference" {
  var storage = Storage.usual()
  index = storage.index_of_first(3)
  expect storage.start_and_count(index, "LAG-") == (1, 2)
  expect storage.start_and_count(index, each("LAG- ", "LAG-2\n")) == (0, 0)
}

test "an index that's opened or caught up ignores blanks too" {
  var storage = Storage.usual_and(["LAG-2-R", "PHC-1"])
  first = storage.index_of_first(3)
  index = storage.update(first, each(Update.all))
  expect storage.position_of(index, "PHC-1\r\n") == 4
  expect storage.position_of(index, "LAG-2-R ") == 3
  expect storage.position_of(first, "PHC-1\r\n") is none
}

test "an empty archive isn't read" {
  var storage = Storage.of([])
  expect storage.position_of(storage.index_of_first(0), each("LAG-2 ", " ")) is none
  expect storage.reads == []
}

test "blanks alone find the empty reference" { expect position_in(Storage.of([""]), " \r\n") == 0 }

test "a failed read is passed on, and isn't tried again" {
  var storage = Storage { ..Storage.usual(), failing_at: 2 }
  expect storage.position_of(storage.index_of_first(3), "LAG-2 ") fails Offline { position: 2 }
  expect storage.reads == [2]
}

test "a reference is found with blanks after it, though it starts another" {
  var storage = Storage.of(["ABJ-1", "LAG-1", "LAG-2", "LAG-2-R", "PHC-1"])
  expect position_in(storage, each("LAG-2 ", "LAG-2\r\n")) == 2
  expect position_in(storage, "LAG-2-R\t") == 3
  expect position_in(storage, "LAG-2- ") is none
  expect position_in(Storage.of(["LAG-2", "LAG-2-R1", "LAG-2-R2"]), each("LAG-2 ", "LAG-2\r\n"))
    == 0

  expect storage.start_and_count(storage.index_of_first(5), "LAG-2 ") == (0, 0)
  expect storage.reads.size == 1
}

test "blanks at the start or in the middle of a stored reference are part of it" {
  var storage = Storage.of(["", " LAG-1", "LAG-2", "LAG-2 -R1"])
  expect position_in(storage, " \r\n") == 0
  expect position_in(storage, "LAG-2 ") == 2
  expect position_in(storage, "LAG-2 -R1\n") == 3
  expect position_in(storage, "LAG-1") is none

  expect storage.start_and_count(storage.index_of_first(4), "LAG-2 ") == (3, 1)
}

test "each of a million counters is found with a space after it" {
  set_time_limit(120s)
  references = List.filled_by(1_000_000, n => concat(["LAG-{n + 1}"])).sorted()
  var storage = Storage { references }, missed = 0
  index = storage.index_of_first(references.size)
  for position, reference in references {
    if storage.position_of(index, concat([reference, " "])) != position { missed += 1 }
  }

  expect missed == 0 and storage.reads.size == references.size
}

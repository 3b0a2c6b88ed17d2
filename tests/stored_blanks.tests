// A stored reference may not end with a blank.
import receipts { Builder }
import ./samples
import ./storage { Offline, Storage, Update }

test "an archive in which a pasted reference could be its neighbor's is refused" {
  expect Storage.of(["LAG-2", "LAG-2 ", "LAG-2 -R1", "LAG-2 -R2"]).index() fails :ends_with_blank(1)
}

test "a padded column is refused" {
  expect Storage.of(["ABJ-1   ", "LAG-1   ", "LAG-2   "]).index() fails :ends_with_blank(0)
}

test "the four blanks are refused at the end, even alone, and no other byte is" {
  byte = each(0..256)
  storage = Storage { references: [concat([each("", "LAG-2"), [u8(byte)]])] }
  if [32, 9, 13, 10].has(byte) {
    expect storage.index_of_first(1) fails :ends_with_blank(0)
  } else {
    expect storage.index_of_first(1).size == 1
  }
}

test "the first fault is reported, and a blank comes before being out of order" {
  expect Storage.of(["LAG-2", "ABJ-1\n"]).index() fails :ends_with_blank(1)
  expect Storage.of(["LAG-2", "ABJ-1", "PHC-1\t"]).index() fails :unsorted(1)
}

test "a caller that ignores the refusal still gets no index" {
  var builder = Builder.new(7)
  builder.add("LAG-2")
  for reference in ["LAG-2 ", "LAG-2 -R1", "LAG-2 -R2"] {
    expect builder.add(reference) fails :ends_with_blank(1)
  }

  expect builder.finish() fails :ends_with_blank(1)
}

test "catching up and opening refuse a new one, and read no further" {
  var storage = Storage.usual_and(["LAG-2\r", "PHC-1"])
  first = storage.index_of_first(3)
  expect storage.update(first, each(Update.all)) fails :ends_with_blank(3)
  expect storage.reads == [2, 3]
  expect storage.position_of(first, "LAG-2") == 2
}

test "of a blank and a failed read, the one that comes first is reported" {
  var storage = Storage { ..Storage.usual_and(["ABJ-2\t", "PHC-1"]), failing_at: 4 }
  first = storage.index_of_first(3)
  how = each(Update.all)
  expect storage.update(first, how) fails :ends_with_blank(3)
  expect storage.take_reads() == [2, 3]

  storage.failing_at = 3
  expect storage.update(first, how) fails Offline { position: 3 }
  expect storage.take_reads() == [2, 3]
}

// Without the blank, this archive is refused as mismatched.
test "a blank is reported before an index that can't be this archive's" {
  var storage = Storage.of(["A", "B", "C", "CD "])
  expect storage.update(Storage.usual().index(), each(Update.all)) fails :ends_with_blank(3)
  expect storage.reads == [2, 3]
}

test "catching up and opening refuse an archive's very first reference" {
  var storage = Storage.of(["ABJ-1 "])
  expect storage.update(Storage.of([]).index(), each(Update.all)) fails :ends_with_blank(0)
}

test "old bytes that cover a blank still open, until that reference is read" {
  var storage = Storage.of(["ABJ-1", "LAG-1", "LAG-2 "])
  index = storage.open(samples.with_blank, 7)
  expect index.size == 3 and storage.reads == []

  storage.references.push("PHC-1".bytes)
  expect storage.open(samples.with_blank, 7) fails :ends_with_blank(2)
  expect storage.take_reads() == [2]
  expect storage.catch_up(index) fails :ends_with_blank(2)
  expect storage.take_reads() == [2]
}

test "a lookup ignores blanks even where old bytes cover one" {
  var storage = Storage.of(["ABJ-1", "LAG-1", "LAG-2 "])
  index = storage.open(samples.with_blank, 7)
  expect storage.position_of(index, "LAG-1 ") == 1
  expect storage.position_of(index, each("LAG-2", "LAG-2 ")) is none
}

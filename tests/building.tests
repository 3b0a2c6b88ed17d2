// An archive only gets an index if its references are in order. The other reason to refuse one is
// tested in stored_blanks.tests.
import receipts { Builder, Refusal }
import ./storage { Storage }

test "sorted references of all kinds are accepted" {
  expect Storage.of([]).index().size == 0
  expect Storage.of([""]).index().size == 1
  expect Storage.of(["", "\0", "\0\0", "NG", "NG-1", "NG-10", "NG-2", "ng", "₦"]).index().size == 9
}

test "a repeated reference is refused" {
  expect Storage.of(["", ""]).index() fails :repeated(1)
  expect Storage.of(["NG-1", "NG-2", "NG-2", "NG-3"]).index() fails :repeated(2)
}

test "an unsorted reference is refused" {
  expect Storage.of(["NG-2", "NG-10"]).index() fails :unsorted(1)
  expect Storage.of(["NG-10", "NG-1"]).index() fails :unsorted(1)
  expect Storage.of(["NG-1", "NG-2", "NG-1"]).index() fails :unsorted(2)
  expect Storage.of(["a", "B"]).index() fails :unsorted(1)
}

test "a caller that ignores a refusal still gets no index" {
  var builder = Builder.new(7)
  builder.add("NG-1")
  expect builder.add("NG-1") fails :repeated(1)
  expect builder.add("NG-2") fails :repeated(1)
  expect builder.finish() fails :repeated(1)
}

test "after a refusal, every call gives that one, even for a reference with another fault" {
  var builder = Builder.new(7)
  builder.add("LAG-2")
  for reference in ["ABJ-1", "PHC-1 ", "LAG-2"] { expect builder.add(reference) fails :unsorted(1) }
  expect builder.finish() fails :unsorted(1)
}

test "a refusal says where the fault is" {
  expect "{Refusal.repeated(7)}" == "the reference at position 7 repeats the one before it"
  expect "{Refusal.unsorted(7)}" == "the reference at position 7 sorts before the one before it"
  expect "{Refusal.ends_with_blank(7)}" == "the reference at position 7 ends with a blank"
}

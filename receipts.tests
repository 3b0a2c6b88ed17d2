fn index_of(references: [Str]) -> Index {
  var builder = Builder.new()
  for reference in references { builder.add(reference) }
  builder.finish()
}

test "sorted references are accepted, whatever bytes they hold" {
  expect index_of([]).size == 0
  expect index_of([""]).size == 1
  expect index_of(["", "\0", "\0\0", "NG", "NG-1", "NG-10", "NG-2", "ng", "₦"]).size == 9
}

test "a repeated reference is refused" {
  expect index_of(["", ""]) fails :repeated(1)
  expect index_of(["NG-1", "NG-2", "NG-2", "NG-3"]) fails :repeated(2)
}

test "an unsorted reference is refused" {
  expect index_of(["NG-2", "NG-10"]) fails :unsorted(1)
  expect index_of(["NG-10", "NG-1"]) fails :unsorted(1)
  expect index_of(["NG-1", "NG-2", "NG-1"]) fails :unsorted(2)
  expect index_of(["a", "B"]) fails :unsorted(1)
}

test "a caller that ignores a refusal still gets no index" {
  var builder = Builder.new()
  builder.add("NG-1")
  expect builder.add("NG-1") fails :repeated(1)
  expect builder.add("NG-2") fails :repeated(1)
  expect builder.finish() fails :repeated(1)
}

test "a refusal says where the fault is" {
  expect "{Refusal.repeated(7)}" == "the reference at position 7 repeats the one before it"
  expect "{Refusal.unsorted(7)}" == "the reference at position 7 sorts before the one before it"
}

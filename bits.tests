test first_difference {
  "", ""       => none
  "NG1", "NG1" => none
  "", "A"      => 7  // This is the first symbol's marker.
  "A", "A\0"   => 23
  "A", "a"     => 10
  "NG2", "NG3" => 47
  "NG3", "NG2" => 47
}

test "the bits are each byte's marker and then its own bits, from the top" {
  set_bits = List.filled_by(64, bit => bit).filter(bit => is_set([0x81, 0x00], bit))
  expect set_bits == [7, 8, 15, 23]
}

test "a reference agrees with a longer one that starts with it, up to its own end" (
  start: List<u8>,
  next: u8,
) {
  expect first_difference(start, start + [next]) is some(bit) and bit >= end_of(start)
}

// Returns the crown that has these forks, and whose leaves are 0, 10, 20 and so on.
fn crown_of(forks: [Bit]) -> Crown {
  var builder = CrownBuilder.new()
  for at, bit in forks { builder.add(10 * at, bit) }
  builder.add(10 * forks.size, cutter.end_of_tree)
  builder.finish()
}

// The 1,000 references from "000" to "999".
fn counting_crown() -> Crown {
  crown_of(List.filled_by(999, n => {
    bits.first_difference(n.zero_pad(3), (n + 1).zero_pad(3)) else panic("a repeat")
  }))
}

fn leaves_for(partial: Str) -> (Int, Int) {
  query = Query { bytes: partial.pad_end(packing.window_size), size: partial.size }
  crown = counting_crown()
  (first, last) = crown.first_and_last_leaf(query)
  expect crown.first_leaf(query) == first
  (first, last)
}

test leaves_for {
  ""     => (0, 9990)
  "4"    => (4000, 4990)
  "98"   => (9800, 9890)
  "123"  => (1230, 1230)
  "1234" => (1230, 1230)
}

test "a bushy tree takes one table" { expect counting_crown().tables.size == 1 }

test "one long branch takes a few slots for each leaf" {
  expect crown_of(List.filled_by(1000, n => n / 8 * 16 + 8 + n % 8)).slots.size < 7 * 1000
}

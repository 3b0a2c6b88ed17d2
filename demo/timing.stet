// What the two benchmarks share.
//
// bench.stet times each kind of lookup by itself, on the demo's evenly spread references, which it
// works out as it needs them. So it suits comparing one call before and after an edit, at any size.
// load.stet times a mix of lookups on uneven references, as a payment company would have them.
// Changing what either one does would make its earlier timings useless.

pub data WrongAnswer { query: Text }

// Returns the number of receipts that the first argument asks for, if it's at least 1.
pub fn requested_size() -> Size? {
  size = try Env.args().first()?.to_int()
  if size > 0 { Size.of(size) } else { none }
}

pub fn report(job: Str, spent: Duration, count: Size) {
  if count == 0 { return }
  each_ns = (F64(spent.micros()) * 1000.0 / F64(count)).to_fixed(1)
  Console.print("{job}: {count.with_commas()} in {spent.ms()} ms, {each_ns} ns each")
}

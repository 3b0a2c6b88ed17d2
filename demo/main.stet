// A support desk. It indexes a simulated archive, and looks up each reference on its command line,
// where one that ends with * is partial. With none, it shows a few examples and then a restart.
import receipts { Builder, Index }
import ./archive { Archive, Receipt }

fn main() {
  var archive = Archive.new(168_000)
  var builder = Builder.new(archive.edition)
  for position in 0..archive.size { builder.add(archive.receipt_at(position).reference) }
  index = builder.finish()
  Console.print("Indexed {index.size.with_commas()} receipts.")

  var queries = Env.args().map(argument => "{argument}")
  if queries.is_empty() { queries = examples(archive) }
  for query in queries { show_lookup(index, edit archive, query) }
  if Env.args().is_empty() { restart_next_day(index.save(), edit archive) }
}

// The saved bytes and the archive are all that a restart has.
fn restart_next_day(saved: [u8], edit archive: Archive) {
  Console.print("\nSaved the index as {saved.size.with_commas()} bytes.")
  archive.add_day()

  reads_before = archive.reads
  index = Index.open(saved, archive.edition, archive.size, at => archive.read(at))
  Console.print("\nRestarted the next day, and opened it for {index.size.with_commas()} receipts.")
  Console.print("  {reads_since(reads_before, archive)}")
  show_lookup(index, edit archive, "NGPAY-20270101*")
}

fn show_lookup(index: Index, edit archive: Archive, query: Str) {
  reads_before = archive.reads
  answer = look_up(index, edit archive, query)
  Console.print("\n{query}\n  {answer}\n  {reads_since(reads_before, archive)}")
}

fn reads_since(before: Int, archive: Archive) -> Text {
  (archive.reads - before).with_noun("read", "reads")
}

fn look_up(index: Index, edit archive: Archive, query: Str) -> Text {
  if query.strip_suffix("*") is some(partial) {
    matches = index.find_partial(partial, at => archive.read(at))
    first = matches.first else return "no matches"
    return "{matches.count.with_noun("match", "matches")}, starting with {describe(first)}"
  }

  receipt = index.find(query, at => archive.read(at)) else return "no such receipt"
  describe(receipt)
}

fn describe(receipt: Receipt) -> Text { "{receipt.reference} for ₦{receipt.naira.with_commas()}" }

fn examples(archive: Archive) -> List<Text> {
  reference = archive.receipt_at(archive.size / 2).reference
  mistyped = "{reference.first_bytes(reference.size - 1)}x"
  [reference, mistyped, "NGPAY-2024*", "NGPAY-20240312-LAG*", "NGPAY-2034*"]
}

// A support desk. It indexes a simulated archive, and looks up each reference on its command line,
// or a few examples if there are none. A reference that ends with * is partial.
import receipts { Builder, Index }
import ./archive { Archive, Receipt }

fn main() {
  var archive = Archive.new(168_000), builder = Builder.new()
  for position in 0..archive.size { builder.add(archive.receipt_at(position).reference) }
  index = builder.finish()
  Console.print("Indexed {index.size.with_commas()} receipts.")

  var queries = Env.args().map(argument => "{argument}")
  if queries.is_empty() { queries = examples(archive) }
  for query in queries {
    reads_before = archive.reads
    answer = look_up(index, edit archive, query)
    reads = (archive.reads - reads_before).with_noun("read", "reads")
    Console.print("\n{query}\n  {answer}\n  {reads}")
  }
}

fn look_up(index: Index, edit archive: Archive, query: Str) -> Text {
  if query.strip_suffix("*") is some(partial) {
    matches = index.find_partial(partial, at => archive.read(at))
    first = matches.first else return "no matches"
    return "{matches.count.with_noun("match", "matches")}, starting with {describe(first)}"
  }

  receipt = index.find(query, at => archive.read(at)) else return "no such receipt"
  describe(receipt)
}

fn describe(receipt: Receipt) -> Text { "{receipt.reference} for ₦{receipt.naira.with_commas()}" }

fn examples(archive: Archive) -> List<Text> {
  reference = archive.receipt_at(archive.size / 2).reference
  mistyped = "{reference.first_bytes(reference.size - 1)}x"
  [reference, mistyped, "NGPAY-2024*", "NGPAY-20240312-LAG*", "NGPAY-2034*"]
}

// A stored reference may not end with a blank.
import receipts { Index, Refusal }
import ./storage { Storage }

fn index_of(references: [Str]) -> Index { Storage.of(references).index_of_first(references.size) }

test "an archive in which a pasted reference could be its neighbor's is refused" {
  expect index_of(["LAG-2", "LAG-2 ", "LAG-2 -R1", "LAG-2 -R2"]) fails Refusal
}

test "a padded column is refused" {
  expect index_of(["ABJ-1   ", "LAG-1   ", "LAG-2   "]) fails Refusal
}

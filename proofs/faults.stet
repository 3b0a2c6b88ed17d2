// Says which archives get an index, and what the others are refused for. This is all for proofs.

import ../blanks { ends_with_blank }
import ../receipts { Refusal }

// Each reference sorts after the one before it, and none ends with a blank.
pub spec fn is_faultless(references: [List<u8>]) -> Bool {
  (every at in 1..references.size { references[at - 1] < references[at] })
    and every at in 0..references.size { not ends_with_blank(references[at]) }
}

// A refusal names the first reference that's at fault, and says what's wrong with it. A blank is
// the reason even if the reference is out of order too.
pub spec fn is_first_fault(references: [List<u8>], refusal: Refusal) -> Bool {
  match refusal {
    :ends_with_blank(at) =>
      at < references.size and is_faultless(references[..at]) and ends_with_blank(references[at])
    :repeated(at) => 0 < at < references.size
      and is_faultless(references[..at])
      and references[at] == references[at - 1]
    :unsorted(at) => 0 < at < references.size
      and is_faultless(references[..at])
      and references[at] < references[at - 1]
      and not ends_with_blank(references[at])
  }
}

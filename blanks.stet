// The blanks that often come along at the end of a pasted reference. A lookup ignores them, so a
// stored reference may not end with one.

const blanks = ascii_set(" \t\r\n")

// What a blank is, for claims. It's written apart from `blanks`, so that a slip in one shows.
pub spec fn is_blank(byte: u8) -> Bool { byte is 32 | 9 | 13 | 10 }

pub spec fn ends_with_blank(reference: [u8]) -> Bool {
  reference.size > 0 and is_blank(reference[reference.size - 1])
}

// `trimmed` is `given` without all the blanks at its end, and with nothing else left out.
pub spec fn trims_to(given: [u8], trimmed: [u8]) -> Bool {
  given.starts_with(trimmed)
    and (every at in trimmed.size..given.size { is_blank(given[at]) })
    and not ends_with_blank(trimmed)
}

pub inline fn are_at_end(given: [u8]) -> Bool {
  claim result == ends_with_blank(given)

  // Building asks this of every reference, and one comparison settles nearly all of them.
  given.last() is some(byte) and byte <= ' ' and blanks.has(byte)
}

pub fn trim_end(given: [u8]) -> [u8] {
  claim trims_to(given, result)

  given.trim_end_chars(blanks)
}

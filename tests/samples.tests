// Saved bytes that every later version has to open. Never change them.
import codec

fn bytes_of(hex: Str) -> List<u8> { codec.from_hex(hex.replace(" ", "")) else panic("not hex") }

// These were worked out from the format's description, by another program.
pub const five_records =
  bytes_of("5243505449445801 0807060504030201 0500000000000000 18 8401 12 9701 d199d50b28ae6e90")

pub const no_records =
  bytes_of("5243505449445801 0000000000000000 0000000000000000 2c7d2134e9b36f06")

// The version whose `save` took an edition wrote these.
pub const four_records =
  bytes_of("5243505449445801 0700000000000000 0400000000000000 18 8401 8501 7c89e733eebed479")

// A version that accepted a blank at the end wrote these, for ABJ-1, LAG-1 and "LAG-2 ".
pub const with_blank =
  bytes_of("5243505449445801 0700000000000000 0300000000000000 18 8401 ea396f2e2ef0ce5f")

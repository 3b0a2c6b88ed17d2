// What a full and a partial reference find. Blanks after one are tested in pasting.tests.
import ./storage { Offline, Receipt, Storage }

fn six_receipts() -> Storage {
  Storage.of([
    "ABJ-2024-0007",
    "LAG-2023-0412",
    "LAG-2024-0001",
    "LAG-2024-0001-REFUND",
    "LAG-2024-0950",
    "PHC-2022-0031",
  ])
}

fn position_of(reference: Str) -> Size? {
  var storage = six_receipts()
  storage.position_of(storage.index(), reference)
}

test position_of {
  "ABJ-2024-0007"        => 0
  "LAG-2024-0001"        => 2
  "LAG-2024-0001-REFUND" => 3
  "PHC-2022-0031"        => 5
  "PHC-2022-0032"        => none  // No fork tests its last digit, so only the read tells.
  "PHC-2022-003"         => none
  "PHC-2022-00310"       => none
  "phc-2022-0031"        => none
  ""                     => none
}

fn read_offline(position: Size) -> Receipt { fail Offline { position } }

test "a failed read isn't mistaken for a missing receipt" {
  expect six_receipts().index().find("ABJ-2024-0007", read_offline) fails Offline { position: 0 }
}

test "an empty archive is never read" {
  expect Storage.of([]).index().find("", read_offline) is none
}

test "storage that returns the wrong record doesn't get it handed out" {
  var storage = six_receipts()
  expect storage.index().find("ABJ-2024-0007", at => storage.read(at + 1)) is none
}

fn start_and_count(partial: Str) -> (Size, Size) {
  var storage = six_receipts()
  storage.start_and_count(storage.index(), partial)
}

test start_and_count {
  ""                      => (0, 6)
  "LAG"                   => (1, 4)
  "LAG-2024"              => (2, 3)
  "LAG-2024-0001"         => (2, 2)
  "LAG-2024-0001-"        => (3, 1)
  "P"                     => (5, 1)
  "LAG-2024-0001-REFUNDS" => (0, 0)
  "LOS-2024"              => (0, 0)  // The tree leads this to the same leaves as LAG-2024.
  "2024"                  => (0, 0)
}

test "a reference is bytes, so a partial one may end inside a character" {
  var storage = Storage.of(["LAG-1", "₦1", "₦2", "€1"])
  index = storage.index()
  start_of_both_signs: List<u8> = [226, 130]
  expect storage.start_and_count(index, "₦") == (1, 2)
  expect storage.start_and_count(index, start_of_both_signs) == (1, 3)
  expect storage.position_of(index, start_of_both_signs) is none
  expect storage.position_of(index, "€1\r\n") == 3
}

test "the first match comes with the count" {
  var storage = six_receipts()
  index = storage.index()
  expect index.find_partial("LAG-2024", at => storage.read(at)).first == storage.read(2)
  expect index.find_partial("LOS-2024", at => storage.read(at)).first is none
}

test "a failed read isn't mistaken for a count of 0" {
  expect six_receipts().index().find_partial("LAG", read_offline) fails Offline { position: 1 }
}

test "an empty archive has no matches, and isn't read for them" {
  expect Storage.of([]).index().find_partial("", read_offline).count == 0
}

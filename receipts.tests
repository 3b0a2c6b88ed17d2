data Receipt { reference: Text, kobo: Int }

Receipt is Record {
  fn reference(self) -> [u8] { @reference }
}

const archive = [
  Receipt { reference: "ABJ-2024-0007", kobo: 100 },
  Receipt { reference: "LAG-2023-0412", kobo: 200 },
  Receipt { reference: "LAG-2024-0001", kobo: 300 },
  Receipt { reference: "LAG-2024-0001-REFUND", kobo: -300 },
  Receipt { reference: "LAG-2024-0950", kobo: 500 },
  Receipt { reference: "PHC-2022-0031", kobo: 600 },
]

fn index_of(references: [Str]) -> Index {
  var builder = Builder.new(7)
  for reference in references { builder.add(reference) }
  builder.finish()
}

fn archive_index() -> Index { index_of(archive.map(receipt => receipt.reference[..])) }

test "sorted references of all kinds are accepted" {
  expect index_of([]).size == 0
  expect index_of([""]).size == 1
  expect index_of(["", "\0", "\0\0", "NG", "NG-1", "NG-10", "NG-2", "ng", "₦"]).size == 9
}

test "a repeated reference is refused" {
  expect index_of(["", ""]) fails :repeated(1)
  expect index_of(["NG-1", "NG-2", "NG-2", "NG-3"]) fails :repeated(2)
}

test "an unsorted reference is refused" {
  expect index_of(["NG-2", "NG-10"]) fails :unsorted(1)
  expect index_of(["NG-10", "NG-1"]) fails :unsorted(1)
  expect index_of(["NG-1", "NG-2", "NG-1"]) fails :unsorted(2)
  expect index_of(["a", "B"]) fails :unsorted(1)
}

test "a caller that ignores a refusal still gets no index" {
  var builder = Builder.new(7)
  builder.add("NG-1")
  expect builder.add("NG-1") fails :repeated(1)
  expect builder.add("NG-2") fails :repeated(1)
  expect builder.finish() fails :repeated(1)
}

test "a refusal says where the fault is" {
  expect "{Refusal.repeated(7)}" == "the reference at position 7 repeats the one before it"
  expect "{Refusal.unsorted(7)}" == "the reference at position 7 sorts before the one before it"
  expect "{Refusal.ends_with_blank(7)}" == "the reference at position 7 ends with a blank"
}

fn kobo_of(reference: Str) -> Int? { archive_index().find(reference, at => archive[at])?.kobo }

test kobo_of {
  "ABJ-2024-0007"        => 100
  "LAG-2024-0001"        => 300
  "LAG-2024-0001-REFUND" => -300
  "PHC-2022-0031"        => 600
  "PHC-2022-0032"        => none  // No fork tests its last digit, so only the read tells.
  "PHC-2022-003"         => none
  "PHC-2022-00310"       => none
  "phc-2022-0031"        => none
  ""                     => none
}

data Offline {}

fn read_offline(_position: Size) -> Receipt { fail Offline {} }

test "a failed read isn't mistaken for a missing receipt" {
  expect archive_index().find("ABJ-2024-0007", read_offline) fails Offline {}
}

test "an empty archive is never read" { expect index_of([]).find("", read_offline) is none }

test "storage that returns the wrong record doesn't get it handed out" {
  expect archive_index().find("ABJ-2024-0007", at => archive[at + 1]) is none
}

fn start_and_count(partial: Str) -> (Int, Int) {
  matches = archive_index().find_partial(partial, at => archive[at])
  (matches.start, matches.count)
}

test start_and_count {
  ""                      => (0, 6)
  "LAG"                   => (1, 4)
  "LAG-2024"              => (2, 3)
  "LAG-2024-0001"         => (2, 2)
  "LAG-2024-0001-"        => (3, 1)
  "P"                     => (5, 1)
  "LAG-2024-0001-REFUNDS" => (0, 0)
  "LOS-2024"              => (0, 0)  // The tree leads this to the same leaves as LAG-2024.
  "2024"                  => (0, 0)
}

test "the first match comes with the count" {
  expect archive_index().find_partial("LAG-2024", at => archive[at]).first == archive[2]
  expect archive_index().find_partial("LOS-2024", at => archive[at]).first is none
}

test "a failed read isn't mistaken for a count of 0" {
  expect archive_index().find_partial("LAG", read_offline) fails Offline {}
}

test "an empty archive has no matches, and isn't read for them" {
  expect index_of([]).find_partial("", read_offline).count == 0
}

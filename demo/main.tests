import system { FakeEnv, FakeStdout }

test "each example is answered with one read, and a restart only reads a day's receipts" {
  var stdout = FakeStdout.new()
  _ = with Console = edit stdout, Env = FakeEnv.new() { main() }
  expect stdout.out.utf8_lossy() == """
    Indexed 168,000 receipts.

    NGPAY-20240701-ABJ-0b240a7ff98eb08f6ca5886f6607ffce
      NGPAY-20240701-ABJ-0b240a7ff98eb08f6ca5886f6607ffce for ₦14,099
      1 read

    NGPAY-20240701-ABJ-0b240a7ff98eb08f6ca5886f6607ffcx
      no such receipt
      1 read

    NGPAY-2024*
      33,600 matches, starting with NGPAY-20240101-ABJ-0a0ea2877967b82ae7c7cc2e9ec63efd for ₦17,506
      1 read

    NGPAY-20240312-LAG*
      20 matches, starting with NGPAY-20240312-LAG-00514287d224424b367108016106ccaf for ₦26,419
      1 read

    NGPAY-2034*
      no matches
      1 read

    Saved the index as 183,573 bytes.

    Restarted the next day, and opened it for 168,100 receipts.
      101 reads

    NGPAY-20270101*
      100 matches, starting with NGPAY-20270101-ABJ-03d25315bd38104b1f42d02f125b5311 for ₦16,843
      1 read

    """
}

fn check_answer(query: Str, answer: Str) {
  var stdout = FakeStdout.new()
  _ = with Console = edit stdout, Env = FakeEnv { arguments: [query] } { main() }
  expect stdout.out.utf8_lossy() == """
    Indexed 168,000 receipts.

    {query}
      {answer}
      1 read

    """
}

test "a reference with a blank after it shows its receipt" {
  reference = "NGPAY-20240701-ABJ-0b240a7ff98eb08f6ca5886f6607ffce"
  check_answer(reference + each(" ", "\r\n"), "{reference} for ₦14,099")
}

test "a star alone matches every receipt" {
  first = "NGPAY-20220101-ABJ-0b2ebd21bd6470f8f734da78f69a83b5"
  check_answer("*", "168,000 matches, starting with {first} for ₦21,928")
}

test "a blank before the star counts" { check_answer("NGPAY-2024 *", "no matches") }

test "a query that doesn't end with a star is a full reference" {
  check_answer(each("NGPAY-2024* ", ""), "no such receipt")
}

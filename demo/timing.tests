import system { FakeEnv, FakeStdout }

fn size_for(argument: Str) -> Size? {
  with Env = FakeEnv { arguments: [argument] } { requested_size() }
}

test size_for {
  "1"    => 1
  "0"    => none
  "-5"   => none
  "many" => none
}

test "a report gives the time for each, unless there were none" {
  var stdout = FakeStdout.new()
  with Console = edit stdout {
    report("build", 13ms, 2_000_000)
    report("lookup", 1ms, 0)
  }

  expect stdout.out.utf8_lossy() == "build: 2,000,000 in 13 ms, 6.5 ns each\n"
}

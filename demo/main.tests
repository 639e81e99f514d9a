import system { FakeLog, FakeStdout }

test "the demo finds the records that match both searches" {
  var stdout = FakeStdout.new()
  code = with Console = edit stdout, Log = FakeLog.new() { main() }
  expect code == 0
  output = stdout.out.utf8_lossy()
  expect output.lines().filter(line => not line.ends_with(" bytes")) == [
    "the first record from byte 50000000 on is 628922, at byte 50000059",
    "record 0, at byte 0, is a login with an error",
    "record 600000, at byte 47700000, is a login with an error",
    "record 640000, at byte 50880000, is a login with an error",
    "record 680000, at byte 54060000, is a login with an error",
    "refused: the value at position 2 is 15, which is below the 20 before it",
  ]
}

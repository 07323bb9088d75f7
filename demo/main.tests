import system { FakeLog, FakeStdout }

test "the demo spreads two writes, and shows one being refused" {
  var stdout = FakeStdout.new()
  code = with Console = edit stdout, Log = FakeLog.new() { main() }
  printed = stdout.out.utf8_lossy()
  expect code == 0
  expect printed.contains("Refused, because there is no unlocked cell under this total.\n")
  expect printed.ends_with("Half     33      77     110      40     150\n")
}

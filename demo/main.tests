import system { FakeLog, FakeStdout }

test "the desk accepts the printed ticket, and none of the slips" {
  var stdout = FakeStdout.new()
  code = with Console = edit stdout, Log = FakeLog.new() { main() }
  expect code == 0
  expect stdout.out.utf8_lossy().lines() == [
    "Printed ticket 407213",
    "407213: ok",
    "407913: please type it again",
    "470213: please type it again",
    "407231: please type it again",
    "4O7213: please type it again",
    "ABCDEF: no table exists for 6 symbols, so add or remove one",
  ]
}

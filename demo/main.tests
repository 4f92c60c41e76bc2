import system { FakeLog, FakeStdout }

test "the desk reads the printed ticket, confirms short text, and says what each slip may have meant" {
  var stdout = FakeStdout.new()
  code = with Console = edit stdout, Log = FakeLog.new() { main() }
  expect code == 0
  expect stdout.out.utf8_lossy().lines() == [
    "Printed ticket 407-213, one of 100000",
    "407-213: serial 40721",
    " 40 72 13: serial 40721",
    "470-213: the check character doesn't match. Did you mean 407-213?",
    "407-214: the check character doesn't match. Did you mean 407-213 or 407-254 or 407-714?",
    "4072130: a ticket has 6 characters, and this one has 7. Did you mean 407-130 or 407-213?",
    "4O7-213: the character at position 1, counting from 0, isn't in the alphabet. "
      + "Did you mean 407-213?",
    "555-555: the check character doesn't match. Please type it again.",
    "507: Does the ticket say 000-507?",
    "000-507: serial 50",
    "ABCDEF: no table exists for 6 symbols, so add or remove one",
  ]
}

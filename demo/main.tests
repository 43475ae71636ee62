import system { FakeLog, FakeStdout }

test "the demo merges spellings of one number, and lists the ones to check" {
  var stdout = FakeStdout.new()
  code = with Console = edit stdout, Log = FakeLog.new() { main() }
  expect code == 0
  expect stdout.out.utf8_lossy().lines() == [
    "Check Sam: the number is too short",
    "Check Tom: the number is too long",
    "Check Volha: the number could be +3758291234567 or +375291234567",
    "+442079460958 in GB: Ada, Ada (work)",
    "+442079460958;ext=12 in GB: Front desk",
    "+390612345678 in IT: Giulia, Giulia R.",
    "+14165550123 in CA: Marc",
  ]
}

import system { FakeLog, FakeStdout }

test "the demo merges spellings of one number, and lists the ones to check" {
  var stdout = FakeStdout.new()
  code = with Console = edit stdout, Log = FakeLog.new() { main() }
  expect code == 0
  expect stdout.out.utf8_lossy().lines() == [
    "Check Sam's 020 7946 09 x58: the number is too short",
    "Check Tom's 020 7946 09588: the number is too long",
    "Check Volha's +375 (8) 291 234 567: the number could be +3758291234567 or +375291234567",
    "+442079460958 in GB: Ada, Ada (work)",
    "+447700900123 in GB: Ada, A. Byron",
    "+442079460959 in GB: A. Byron, Front desk",
    "+442079460958;ext=12 in GB: Front desk",
    "+390612345678 in IT: Giulia, Giulia R.",
    "+14165550123 in CA: Marc",
    "+447700900456 in GB: Tom",
  ]
}

import system { FakeLog, FakeStdout }

test "the demo lists its misplaced rule, and checks four connections" {
  var stdout = FakeStdout.new()
  code = with Console = edit stdout, Log = FakeLog.new() { main() }
  expect code == 0
  expect stdout.out.utf8_lossy().lines() == [
    "The tables take 25,411 bytes.",
    "Rule 2 can never win.",
    "BA 117 to AA 51 on 2027-05-14, with 89 minutes: too short, as rule 1 needs 90.",
    "BA 117 to AA 51 on 2027-05-14, with 90 minutes: allowed by rule 1.",
    "BA 117 to AA 51 on 2027-07-14, with 90 minutes: too short, as rule 0 needs 120.",
    "BA 117 to AA 51 on 2027-07-14, with 120 minutes: allowed by rule 0.",
  ]
}

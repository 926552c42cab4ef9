import system { FakeLog, FakeStdout }

test "the demo ranks its words, and won't call a tie" {
  var stdout = FakeStdout.new()
  code = with Console = edit stdout, Log = FakeLog.new() { main() }
  expect code == 0
  expect stdout.out.utf8_lossy().lines() == [
    "Skipped yeet at 2062-12-30T00:00:00Z, which is in the future.",
    "rizz: 49.574248 to 49.574249, ahead of all below",
    "aura: 37.655150 to 37.655151, ahead of all below",
    "mid: 4.999999 to 5.000001, too close to call",
    "slay: 4.999999 to 5.000001, ahead of all below",
    "A month on, rizz will be at 24.787124 to 24.787125.",
  ]
}

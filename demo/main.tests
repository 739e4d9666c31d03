import system { FakeLog, FakeStdout }

test "the demo halves the peak, and a new job doesn't raise it" {
  var stdout = FakeStdout.new()
  code = with Console = edit stdout, Log = FakeLog.new() { main() }
  expect code == 0
  expect stdout.out.utf8_lossy().lines() == [
    "metrics starts at minute 4",
    "mail starts at minute 5",
    "reindex starts at minute 25",
    "billing starts at minute 45",
    "backup starts at minute 0",
    "The peak is 12, at minute 5: backup 8 + mail 4",
    "Starting them all together would take 25",
    "No offsets keep metrics and reindex apart",
    "No offsets keep metrics and backup apart",
    "No offsets keep mail and backup apart",
    "reports joins at minute 25",
    "The peak is 12, at minute 5: backup 8 + mail 4",
  ]
}

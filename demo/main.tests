import system { FakeLog, FakeStdout }

test "the village meets its totals" {
  var stdout = FakeStdout.new()
  code = with Console = edit stdout, Log = FakeLog.new() { main() }
  expect code == 0
  expect stdout.out.utf8_lossy().lines() == [
    "rented homes: 380 of 380, gap 0",
    "living alone: 300 of 300, gap 0",
    "children: 520 of 520, gap 0",
    "aged 18-64: 1290 of 1290, gap 0",
    "aged 65+: 410 of 410, gap 0",
    "rented, ages [81]",
    "rented, ages [36, 35, 12, 10, 1]",
    "owned, ages [52, 49]",
  ]
}

import system { FakeLog, FakeStdout }

test "the village meets its totals to within one child" {
  var stdout = FakeStdout.new()
  code = with Console = edit stdout, Log = FakeLog.new() { main() }
  expect code == 0
  expect stdout.out.utf8_lossy().lines() == [
    "rented homes: 380 of 380, gap 0",
    "living alone: 300 of 300, gap 0",
    "children: 521 of 520, gap 1",
    "aged 18-64: 1290 of 1290, gap 0",
    "aged 65+: 410 of 410, gap 0",
    "owned, ages [52, 49]",
    "rented, ages [24]",
    "owned, ages [52, 49]",
  ]
}

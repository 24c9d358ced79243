import system { FakeLog, FakeStdout }

test "the demo finds three segments, and doesn't try more than the limits allow" {
  var stdout = FakeStdout.new()
  code = with Console = edit stdout, Log = FakeLog.new() { main() }
  printed = stdout.out.utf8_lossy()
  expect code == 0
  expect printed.starts_with(
    "2 segments score 0.52\n3 segments score 0.80\n4 segments score 0.48\n\n"
  )
  expect printed.contains("1.5 visits a month, $20 a basket\n  tourists     0.87\n")
}

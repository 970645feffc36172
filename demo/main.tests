import system { FakeLog, FakeStdout }

test "Ann and Bob are each told their reason" {
  var stdout = FakeStdout.new()
  code = with Console = edit stdout, Log = FakeLog.new() { main() }
  printed = stdout.out.utf8_lossy()
  expect code == 0
  expect printed.contains("yes, because income is at least 30001 and debt is at most 15000 and")
  expect printed.contains("no, because debt is at least 15001 and late payments is at least 3.\n")
}

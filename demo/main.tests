import system { FakeLog, FakeStdout }

test "the last hour's report leaves out the first hour, and shows the slowdown" {
  var stdout = FakeStdout.new()
  code = with Console = edit stdout, Log = FakeLog.new() { main() }
  expect code == 0

  printed = stdout.out.utf8_lossy()
  expect printed.contains(
    "First hour: 30000 requests in 198 buckets\n  p50 is 8.1 ms\n  p99 is 104.5 ms\n"
  )
  expect printed.contains(
    "Last hour: 30000 requests in 190 buckets\n  p50 is 8.1 ms\n  p99 is 1928.0 ms\n"
  )
}

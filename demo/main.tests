import system { FakeLog, FakeStdout }

test "the demo shows each copy going by its deadline, and the audit finding the leak" {
  var stdout = FakeStdout.new()
  code = with Console = edit stdout, Log = FakeLog.new() { main() }
  expect code == 0
  expect stdout.out.utf8_lossy().lines() == [
    "  0s  both forms are filled in         copies in memory: Ann 1, Bo 2",
    " 10s  a collection moves everything    copies in memory: Ann 1, Bo 2",
    " 10s  both forms are finished          copies in memory: Ann 1, Bo 2",
    " 12s  the delay has run out            copies in memory: Ann 0, Bo 1",
    "audit: cache[5] holds a secret of 25 bytes, 12s overdue",
    " 74s  the cache has been cleared       copies in memory: Ann 0, Bo 0",
  ]
}

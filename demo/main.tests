import system { FakeLog, FakeStdout }

test "the demo undoes its edits, and splices a genome without changing the original" {
  var stdout = FakeStdout.new()
  code = with Console = edit stdout, Log = FakeLog.new() { main() }
  expect code == 0
  expect stdout.out.utf8_lossy().lines() == [
    "The brown fox.",
    "the brown fox",
    "the quick brown fox",
    "the quick fox",
    "before: 3,145,728,000 bases, [g, t, a, c, g, t, a]",
    "after:  3,144,728,003 bases, [g, t, t, t, t, a, c]",
  ]
}

import system { FakeLog, FakeStdout }

test "the demo picks the two heuristics that are known to pack best" {
  var stdout = FakeStdout.new()
  code = with Console = edit stdout, Log = FakeLog.new() { main() }
  expect code == 0
  lines = stdout.out.utf8_lossy()
  expect lines.starts_with("Decided after ")
  expect lines.contains("won: first_fit_decreasing\n") and lines.contains("won: best_fit\n")
}

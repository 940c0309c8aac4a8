import system { FakeLog, FakeStdout }

test "the demo finds aspirin's groups, the one square, and the sum that it asks about" {
  var stdout = FakeStdout.new()
  code = with Console = edit stdout, Log = FakeLog.new() { main() }
  expect code == 0
  expect stdout.out.utf8_lossy().lines() == [
    "C(=O)O at atoms [6, 7, 8]",
    "C(=O)O at atoms [10, 11, 9]",
    "C(=O)O occurs 2 times",
    "benzene ring at atoms [0, 1, 2, 3, 4, 5]",
    "benzene ring occurs 1 time",
    "node 3 squares node 0",
    "paused after 7 steps",
    "node 4 adds the products at nodes 2 and 3",
  ]
}

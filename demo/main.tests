import system { FakeLog, FakeStdout }

test "the demo says what's wrong with each proof" {
  var stdout = FakeStdout.new()
  with Console = edit stdout, Log = FakeLog.new() { main() }
  expect stdout.out.utf8_lossy().lines() == [
    "ok   proof 0: included",
    "ok   proof 1: included",
    "FAIL proof 2: sibling 1 disagrees with a node that proof 0 confirmed",
    "FAIL proof 3: the path doesn't lead to the known root",
    "FAIL proof 4: the path should have 2 siblings",
    "FAIL proof 5: no root is known for the tree size",
  ]
}

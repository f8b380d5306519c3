import system { FakeLog, FakeStdout }

test "the demo reads a clear code back, and asks about the others" {
  var stdout = FakeStdout.new()
  code = with Console = edit stdout, Log = FakeLog.new() { main() }
  printed = stdout.out.utf8_lossy()
  expect code == 0
  expect printed.contains(
    "I have BO77023: B as in bravo, O as in oscar, seven, seven, zero, two, three."
  )
  expect printed.contains(`Please say it again from "banana".`)
  expect printed.contains(`Is character 2 "0" or "O"?`)
  expect printed.contains("That could be m.smith@example.com or mike.smith@example.com.")
}

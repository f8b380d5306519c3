import system { FakeLog, FakeStdout }

test "the demo reads a clear code back, and asks about the others" {
  var stdout = FakeStdout.new()
  code = with Console = edit stdout, Log = FakeLog.new() { main() }
  printed = stdout.out.utf8_lossy()
  expect code == 0
  expect printed.contains(
    "I have BO77023: B as in bravo, O as in oscar, seven, seven, zero, two, three."
  )
  expect printed.contains(`Please say it again from "banana".`)
  expect printed.contains(`Is character 2 "0" or "O"?`)
  expect printed.contains("That could be m.smith@example.com or mike.smith@example.com.")
}

test "the demo sees a whole call through" {
  var stdout = FakeStdout.new()
  _ = with Console = edit stdout, Log = FakeLog.new() { main() }
  expect stdout.out.utf8_lossy().trim_end().ends_with("""
    Caller: K, oh, twenty three
    Agent:  After K as in kilo, is it zero, or O as in oscar?
    Caller: um, the letter
    Agent:  After K as in kilo, O as in oscar, two, is it zero, or three?
    Caller: pardon?
    Agent:  Sorry, I didn't follow "pardon".
    Agent:  After K as in kilo, O as in oscar, two, is it zero, or three?
    Caller: three
    Agent:  I have K as in kilo, O as in oscar, two, three. Is that right?
    Caller: no, the first letter is A as in apple
    Agent:  I have A as in alpha, O as in oscar, two, three. Is that right?
      A  from "A as in apple" in turn 3
      O  from "oh" in turn 0
      2  from "twenty three" in turn 0
      3  from "twenty three" in turn 0
    """)
}

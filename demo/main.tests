import system { FakeLog, FakeStdout }

test "the demo tells a locked door from a bolt on the frame" {
  var stdout = FakeStdout.new()
  code = with Console = edit stdout, Log = FakeLog.new() { main() }
  expect code == 0

  printed = stdout.out.utf8_lossy()
  expect printed.lines()[1..].map(line => line.cut_text("ms  ").1 else "") == [
    "unlocked: the door is open",
    "locked",
    "unlocked",
    "uncertain: the bolt met something before its end",
    "locked",
    "locked",
    "uncertain: the bolt met something before its end",
    "unlocked",
  ]
}

import system { FakeLog, FakeStdout }

test "the wire settles, in a tenth of the rounds or fewer" {
  var stdout = FakeStdout.new()
  code = with Console = edit stdout, Log = FakeLog.new() { main() }
  expect code == 0

  printed = stdout.out.utf8_lossy()
  lines = printed.lines()
  expect lines[0] == "The middle of the wire settles at 925.5 K, with 14.00 mA flowing."
  expect lines[1].words().get(2)?.to_int() is some(rounds) and rounds <= 293
  expect lines[2] == "Plain feedback: 2935 rounds"
}

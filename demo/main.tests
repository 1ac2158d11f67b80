import system { FakeLog, FakeStdout }

test "the demo finds the bad return, with or without bytes lost before it" {
  var stdout = FakeStdout.new()
  code = with Console = edit stdout, Log = FakeLog.new() { main() }
  printed = stdout.out.utf8_lossy()
  expect code == 0
  expect printed.count("step 82643: a return to 0xbad, instead of 0x104") == 2
  expect printed.count("step 82644: stopped at 0xbad") == 3
  expect printed.contains("lost to damage") and printed.contains("lost to overflow")
}

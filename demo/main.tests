import branchtrace { Options, RecordedReturn }
import system { FakeLog, FakeStdout }

test "the demo finds the bad return, with or without bytes lost before it" {
  var stdout = FakeStdout.new()
  code = with Console = edit stdout, Log = FakeLog.new() { main() }
  printed = stdout.out.utf8_lossy()
  expect code == 0
  expect printed.count("step 82643: a return to 0xbad, instead of 0x104") == 2
  expect printed.count("step 82644: stopped at 0xbad") == 3
  expect printed.contains("lost to damage") and printed.contains("lost to overflow")
}

test "only the bad return has a predicted address, wherever the markers fall" {
  var machine = Machine.new(Program.new(0x100, firmware), 256)
  options = Options { marker_interval: each(1, 64, 1024) }
  trace = record(edit machine, 1_000_000, Rig { options })
  [:ran(stretch), :end(_)] = decode(machine.program, trace) else panic("there's a gap")
  expect stretch.returns.filter(listed => listed.predicted is not none)
    == [RecordedReturn { step: 82_611, predicted: 0x104, to: 0xbad }]
}

import branchtrace { Firing, Gap, Position, SmashedReturn }
import system { FakeLog, FakeStdout }

test "the example says which return went wrong, and how the firmware got there" {
  var stdout = FakeStdout.new()
  code = with Console = edit stdout, Log = FakeLog.new() { main() }
  expect code == 0
  expect stdout.out.utf8_lossy().lines() == [
    "Step 82611 returned to 0xbad, not 0x104.",
    "step 0: a gap (overwritten)",
    "step 75466: a path that ends 0x108 0x109 0x10a 0x10b 0x10c",
    "step 82612: stopped at 0xbad",
  ]
}

test "the snapshot lists the smashed return" {
  var machine = Machine.new(Program.new(0x100, firmware), 256)
  history = record_history(edit machine, 1_000_000, 512, Triggers { smashed_return: true })
  smash = SmashedReturn { expected: 0x104, to: 0xbad }
  expect history.firing == Firing { step: 82_611, cause: :smashed_return(smash) }
  [:gap(gap), :ran(stretch), :end(end)] =
    decode(machine.program, history.snapshot()) else panic("there's one gap, and then one stretch")
  expect gap == Gap { first_step: 0, steps: stretch.first_step, cause: :overwritten }
  expect stretch.addresses.last() == 0x10c and end == Position { step: 82_612, address: 0xbad }
  expect stretch.returns.any(
    listed => listed.step == 82_611 and listed.predicted == 0x104 and listed.to == 0xbad
  )
}

test "an instruction that faults doesn't fire a trigger" {
  var machine = Machine.new(Program.new(0x100, firmware), 256)
  history = record_history(edit machine, 1_000_000, 512, Triggers { address: 0xbad })
  expect machine.stop == :no_instruction and machine.address == 0xbad
  expect history.firing is none
}

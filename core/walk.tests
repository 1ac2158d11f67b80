import ./packets { Detour, DetourKind }
import ./program { Instruction }

fn segment_of(steps: SegmentStep) -> Segment {
  Segment {
    start: Position { step: 50, address: 0 },
    fingerprint: 0,
    number: 0,
    steps,
    ending: :continued,
  }
}

test "bits, targets and predictions each steer the walk" {
  program = Program.new(0, [:call_indirect(0), :jump(0), :branch(:less, 0, 0, 2), :ret])
  segment = Segment { ..segment_of(7), branches: [0b011], targets: [2] }
  (stretch, end) = walk(program, Segment { ..segment, steps: 6 }) else panic("it fits")
  expect stretch == Stretch { first_step: 50, addresses: [0, 2, 2, 2, 3, 1] }
  expect end == Position { step: 56, address: 0 }
  expect walk(program, segment) is none  // A seventh step would need another target.
}

test "an interrupt can land anywhere in a long block" {
  program = Program.new(0, List.filled(20, Instruction.set(0, 0)) + [:ret])
  after = each(0..=20)
  segment = Segment { ..segment_of(21), detours: [Detour { kind: :interrupt, after, to: 20 }] }
  (stretch, end) = walk(program, segment) else panic("it fits")
  var expected = List.filled_by(20, at => u32(at))
  expected.insert(after, 20)
  expect stretch.addresses == expected and end.address == 20
  expect stretch.interrupts == [Interrupt { step: 50 + after, from: u32(after), handler: 20 }]
}

test "a recorded return says where it was predicted to go" {
  program = Program.new(0, [:call(2), :halt, :ret])
  detours: List<Detour> = [
    Detour { kind: :unpredicted_return, after: 1, to: 2 },
    Detour { kind: :unpredicted_return, after: 2, to: 99 },
  ]

  (stretch, end) = walk(program, Segment { ..segment_of(3), detours }) else panic("it fits")
  expect stretch.addresses == [0, 2, 2] and end.address == 99
  expect stretch.returns == [
    RecordedReturn { step: 51, predicted: 1, to: 2 },
    RecordedReturn { step: 52, predicted: none, to: 99 },
  ]
}

test "packets that don't fit the code give no path at all" {
  halt = Program.new(0, [:halt])
  ret = Program.new(0, [:ret])
  expect walk(halt, segment_of(1)) is not none
  expect walk(halt, segment_of(2)) is none
  expect walk(halt, Segment { ..segment_of(1), branches: [0] }) is none
  expect walk(halt, Segment { ..segment_of(1), targets: [0] }) is none
  expect walk(Program.new(0, [:branch(:less, 0, 0, 0)]), segment_of(1)) is none
  expect walk(ret, segment_of(1)) is none

  detour = Detour { kind: :unpredicted_return, after: 0, to: 0 }
  expect walk(ret, Segment { ..segment_of(1), detours: [detour] }) is not none
  expect walk(halt, Segment { ..segment_of(1), detours: [detour] }) is none
  expect walk(ret, Segment { ..segment_of(0), detours: [detour] }) is none
  expect walk(ret, Segment { ..segment_of(2), detours: [detour, detour] }) is none
}

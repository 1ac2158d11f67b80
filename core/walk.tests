import random
import ./packets { Detour, DetourKind }
import ./program { Instruction }

fn segment_of(steps: SegmentStep) -> Segment {
  Segment {
    start: Position { step: 50, address: 0 },
    fingerprint: 0,
    number: 0,
    steps,
    ending: :continued,
  }
}

test "bits, targets and predictions each steer the walk" {
  program = Program.new(0, [:call_indirect(0), :jump(0), :branch(:less, 0, 0, 2), :ret])
  segment = Segment { ..segment_of(7), branches: [0b011], targets: [2] }
  (stretch, end) = walk(program, Segment { ..segment, steps: 6 }) else panic("it fits")
  expect stretch == Stretch { first_step: 50, addresses: [0, 2, 2, 2, 3, 1] }
  expect end == Position { step: 56, address: 0 }
  expect walk(program, segment) is none  // A seventh step would need another target.
}

test "an interrupt can land anywhere in a long block" {
  program = Program.new(0, List.filled(20, Instruction.set(0, 0)) + [:ret])
  after = each(0..=20)
  segment = Segment { ..segment_of(21), detours: [Detour { kind: :interrupt, after, to: 20 }] }
  (stretch, end) = walk(program, segment) else panic("it fits")
  var expected = List.filled_by(20, at => u32(at))
  expected.insert(after, 20)
  expect stretch.addresses == expected and end.address == 20
  expect stretch.interrupts == [Interrupt { step: 50 + after, from: u32(after), handler: 20 }]
}

test "a recorded return says where it was predicted to go" {
  program = Program.new(0, [:call(2), :halt, :ret])
  detours: List<Detour> = [
    Detour { kind: :unpredicted_return, after: 1, to: 2 },
    Detour { kind: :unpredicted_return, after: 2, to: 99 },
  ]

  (stretch, end) = walk(program, Segment { ..segment_of(3), detours }) else panic("it fits")
  expect stretch.addresses == [0, 2, 2] and end.address == 99
  expect stretch.returns == [
    RecordedReturn { step: 51, predicted: 1, to: 2 },
    RecordedReturn { step: 52, predicted: none, to: 99 },
  ]
}

test "a smash says where a return should have gone, when its call isn't in the segment" {
  detours: List<Detour> = [Detour { kind: :smash(7), after: 0, to: 99 }]
  segment = Segment { ..segment_of(1), detours }
  (stretch, end) = walk(Program.new(0, [:ret]), segment) else panic("it fits")
  expect stretch.returns == [RecordedReturn { step: 50, predicted: 7, to: 99 }]
    and end.address == 99
  expect walk(Program.new(0, [:halt]), segment) is none
}

test "packets that don't fit the code give no path at all" {
  halt = Program.new(0, [:halt])
  ret = Program.new(0, [:ret])
  expect walk(halt, segment_of(1)) is not none
  expect walk(halt, segment_of(2)) is none
  expect walk(halt, Segment { ..segment_of(1), branches: [0] }) is none
  expect walk(halt, Segment { ..segment_of(1), targets: [0] }) is none
  expect walk(Program.new(0, [:branch(:less, 0, 0, 0)]), segment_of(1)) is none
  expect walk(ret, segment_of(1)) is none

  detour = Detour { kind: :unpredicted_return, after: 0, to: 0 }
  expect walk(ret, Segment { ..segment_of(1), detours: [detour] }) is not none
  expect walk(halt, Segment { ..segment_of(1), detours: [detour] }) is none
  expect walk(ret, Segment { ..segment_of(0), detours: [detour] }) is none
  expect walk(ret, Segment { ..segment_of(2), detours: [detour, detour] }) is none
}

// What the plain walk found, and how many bits and targets it used.
data PlainPath { stretch: Stretch, end: Position, bits: Int, targets: Int }

// The plain version goes an instruction at a time, with no blocks, and keeps its callers in a list.
fn plain_walk(program: Program, segment: Segment) -> PlainPath? {
  var stretch = Stretch { first_step: segment.start.step, addresses: [] }
  var address = segment.start.address, callers = List<Address>()
  var bits = 0, targets = 0, detours = 0
  loop {
    if callers.size > 32 { callers.remove(0) }
    step = stretch.first_step + stretch.addresses.size
    detour = segment.detours[detours..].first_items(1)
      .first_where(next => next.after == stretch.addresses.size)
    if detour is some(Detour { kind: :interrupt, to, .. }) {
      stretch.interrupts.push(Interrupt { step, from: address, handler: to })
      callers.push(address)
      (address, detours) = (to, detours + 1)
      continue
    }

    if stretch.addresses.size == segment.steps { break }
    instruction = try program.instruction_at(address)
    stretch.addresses.push(address)
    if detour is some(Detour { kind, to, .. }) {
      if instruction is not :ret { return none }
      if callers.is_empty() and kind is :smash(expected) { callers.push(expected) }
      stretch.returns.push(RecordedReturn { step, predicted: callers.pop(), to })
      (address, detours) = (to, detours + 1)
      continue
    }

    if instruction is :call(_) | :call_indirect(_) { callers.push(address + 1) }
    address = match instruction {
      :branch(_, _, _, target) => {
        is_taken = (try segment.branches.get(bits / 7) >> (bits % 7)) & 1 == 1
        bits += 1
        if is_taken { target } else { address + 1 }
      }
      :jump_indirect(_) | :call_indirect(_) => {
        targets += 1
        try segment.targets.get(targets - 1)
      }
      :jump(target) | :call(target) => target
      :ret => try callers.pop()
      else => address + 1
    }
  }

  if detours < segment.detours.size { return none }
  end = Position { step: stretch.first_step + segment.steps, address }
  PlainPath { stretch, end, bits, targets }
}

test "both walks refuse an interrupt that's listed after a return that it came before" {
  program = Program.new(0, [:ret, :jump(1)])
  detours: List<Detour> = [
    Detour { kind: :unpredicted_return, after: 0, to: 1 },
    Detour { kind: :interrupt, after: 0, to: 1 },
    Detour { kind: :interrupt, after: 2, to: 1 },
  ]

  segment = Segment { ..segment_of(3), detours }
  expect walk(program, segment) is none and plain_walk(program, segment) is none
}

// The packets are arbitrary, as a forged segment's could be, so both walks often refuse them.
test "the walk agrees with a plain version" (seed: u32) {
  var rng = random.new(seed)
  for _ in 0..20 {
    size = 1 + rng.below(30)
    anywhere = List.filled_by(200, _ => u32(rng.below(size)))
    program = Program.new(0, anywhere[..size].map(target => match rng.below(9) {
      0 => Instruction.branch(:less, 0, 0, target)
      1 => :jump(target)
      2 => :jump_indirect(0)
      3 => :call(target)
      4 => :call_indirect(0)
      5 => :ret
      else => :halt
    }))

    steps = rng.below(100)
    var segment = Segment { ..segment_of(steps), targets: copy anywhere[100..] }
    segment.branches = rng.bytes(15).map(byte => byte & 0x7f)
    var after = rng.below(60)
    while after <= steps {
      kind: DetourKind = match rng.below(10) {
        0 => :unpredicted_return
        1 => :smash(u32(rng.below(size)))
        else => :interrupt
      }

      segment.detours.push(Detour { kind, after, to: u32(rng.below(size)) })
      after += rng.below(30)
    }

    if plain_walk(program, segment) is some(plain) {
      segment.branches.truncate(plain.bits.ceil_div(7))
      segment.targets.truncate(plain.targets)
      expect walk(program, segment) == (plain.stretch, plain.end)
    } else {
      expect walk(program, segment) is none
    }
  }
}

// Nine branches, with a target and both kinds of detour among them.
fn sample() -> List<u8> {
  var bytes = List<u8>()
  var writer = Writer.start(edit bytes, Position { step: 130, address: 0x1000 }, 0xffff_ffff, 3, 0)
  for is_taken in [true, true, false, true] { writer.branch(edit bytes, is_taken) }
  writer.target(edit bytes, 0x1003)
  for is_taken in [false, false, false, false, true] { writer.branch(edit bytes, is_taken) }
  writer.detour(edit bytes, Detour { kind: :interrupt, after: 20, to: 0x1023 })
  writer.detour(edit bytes, Detour { kind: :unpredicted_return, after: 22, to: 0x1022 })
  writer.end(edit bytes, 129, :finished)
  bytes
}

test "the format, worked by hand" {
  expect sample() == concat([
    [0xff, 0, 0x20, 0, 0, 0, 2, 1, 0, 0, 0, 0, 0, 0, 0, 0x7f, 0x7f, 0x7f, 0x7f, 0x0f, 3, 0],
    [0x83],
    [0b000_1011],
    [0xc0, 0x94, 0x01, 0x90, 0x02],
    [0xc1, 0x82, 0x81],
    [0b10],
    [1, 1, 0, 2],
    [0x4c, 0x36, 0x04, 0x1d, 0x04],  // The checksum is from Python's zlib.
    [0xfe],
  ])
}

test "a smash, worked by hand, has four bytes that don't count towards the interval" {
  var bytes = List<u8>()
  var writer = Writer.start(edit bytes, Position { step: 0, address: 0x1000 }, 0, 0, 10)
  writer.detour(edit bytes, Detour { kind: :smash(0x8000_0815), after: 2, to: 0x1003 })
  expect bytes[marker_size..] == [0xd5, 0x82, 0x83, 0x01, 0x01, 0x00, 0x40]
  expect writer.bytes_wanted == 7
}

type Packet = branch(Bool) | target(Address) | detour(DetourKind, u8, Address)

test "a segment reads back as it was written" (
  start: Position,
  fingerprint: u32,
  number: SegmentNumber,
  packets: List<Packet>,
  ending: Ending,
) {
  var bytes = List<u8>(), branch_count = 0
  var writer = Writer.start(edit bytes, start, fingerprint, number, 0)
  var expected = Segment { start, fingerprint, number, steps: 0, ending }
  for packet in packets {
    match packet {
      :branch(is_taken) => {
        writer.branch(edit bytes, is_taken)
        if branch_count % 7 == 0 { expected.branches.push(0) }
        if is_taken {
          expected.branches[branch_count / 7] += u8(1) << (branch_count % 7)
        }

        branch_count += 1
      }
      :target(address) => {
        writer.target(edit bytes, address)
        expected.targets.push(address)
      }
      :detour(kind, count, to) => {
        expected.steps += count
        writer.detour(edit bytes, Detour { kind, after: expected.steps, to })
        expected.detours.push(Detour { kind, after: expected.steps, to })
      }
    }
  }

  writer.end(edit bytes, expected.steps, ending)
  expect bytes[1..bytes.size - 1].all(byte => byte != marker_byte and byte != seal_byte)
  if start.step.checked_add(expected.steps) is none {
    expect read_segment(bytes) is none
  } else {
    expect read_segment(bytes) == expected
  }
}

test "a segment with any run of bytes missing, or any bit flipped, is refused" {
  whole = sample()
  expect read_segment(whole) is not none
  for from in 0..whole.size {
    for to in from + 1..=whole.size { expect read_segment(whole[..from] + whole[to..]) is none }
    for bit in 0..8 {
      var damaged = copy whole
      damaged[from] ^= u8(1) << bit
      expect read_segment(damaged) is none
    }
  }
}

test "renumbering a segment changes nothing else that it says" (number: SegmentNumber) {
  var bytes: List<u8> = [7]
  put_renumbered(edit bytes, sample(), number)
  original = read_segment(sample()) else panic("it's sound")
  expect bytes[0] == 7 and read_segment(bytes[1..]) == Segment { ..original, number }
}

// Gives any packets a marker, and a seal with the right checksum.
fn sealed(packets: [u8], steps_and_ending: [u8]) -> List<u8> {
  var bytes = concat([sample()[..marker_size], packets, steps_and_ending])
  put_wide(edit bytes, crc32(0, bytes), 5)
  bytes + [seal_byte]
}

test "a right checksum doesn't excuse a segment that no recorder would write" {
  expect read_segment(sealed([0xc0, 0x85, 0x80], [5, 0, 0, 0])) is not none
  expect read_segment(sealed([0xc0, 0x86, 0x80], [5, 0, 0, 0])) is none  // A detour after the end.
  expect read_segment(sealed([0xc0, 0x85], [5, 0, 0, 0])) is none        // Half of a packet.
  expect read_segment(sealed([0xc2], [5, 0, 0, 0])) is none              // No such packet.
  expect read_segment(sealed([], [5, 0, 0, 5])) is none                  // No such ending.
  expect read_segment(sealed([], [1, 0, 0x40, 0])) is none               // Too many instructions.
}

test "a smash is refused unless all of its address is there" {
  expect read_segment(sealed([0xdf, 0x80, 0x80, 0x7f, 0x7f, 0x7f, 0x7f], [5, 0, 0, 0]))?.detours
    == [Detour { kind: :smash(0xffff_ffff), after: 0, to: 0x1000 }]
  expect read_segment(sealed([0xd0, 0x80, 0x80, 0, 0, 0], [5, 0, 0, 0])) is none
  expect read_segment(sealed([0xd0, 0x80, 0x80, 0, 0, 0, 0x80], [5, 0, 0, 0])) is none
  expect read_segment(sealed([each(u8(0xcf), 0xe0), 0x80, 0x80, 0, 0, 0, 0], [5, 0, 0, 0])) is none
}

import ./packets { Detour, Segment, max_segment_steps, read_segment, seal_byte, seal_size }
import ./program { Instruction }

fn recorder_for(instructions: [Instruction], options: Options = Options {}) -> Recorder {
  Recorder.new(Program.new(0x1000, instructions), 0x1000, options)
}

fn Recorder.follow(edit self, path: [Address]) {
  for next in path { @ran(next) }
}

fn Recorder.trace(take self) -> List<u8> {
  var trace = List<u8>()
  @finish(edit trace)
  trace
}

// The packets of a trace that has just one segment.
fn Recorder.packets(take self) -> List<u8> {
  trace = @trace()
  copy trace[marker_size..trace.size - seal_size]
}

fn segments_of(trace: [u8]) -> List<Segment> {
  trace.split_inclusive(seal_byte).map(bytes => read_segment(bytes) else panic("it's damaged"))
}

test "straight code, direct jumps and calls, and predicted returns send nothing" {
  var recorder = recorder_for([:set(0, 0), :call(0x1003), :jump(0x1000), :ret])
  for _ in 0..100 { recorder.follow([0x1001, 0x1003, 0x1002, 0x1000]) }
  expect recorder.position == Position { step: 400, address: 0x1000 }
  expect recorder.packets() == []
}

test "each conditional branch sends one bit" {
  var recorder = recorder_for([:branch(:less, 0, 1, 0x1000), :jump(0x1000)])
  for _ in 0..3 { recorder.follow([0x1000, 0x1000, 0x1001, 0x1000]) }
  expect recorder.packets() == [0b1_011_011, 0b01]
}

test "an indirect jump sends only the low part of its address, where it differs from the last" {
  var recorder = recorder_for([:jump_indirect(0), :call_indirect(0), :ret])
  recorder.follow([0x1001, 0x1002, 0x1002, 0x1012])
  expect recorder.packets() == [0x81, 0x83, 0xc1, 0x83, 0x90, 0x01]
}

test "a return to an unexpected address is recorded, and the outer one is still predicted" {
  var recorder = recorder_for([:call(0x1002), :halt, :call(0x1004), :halt, :ret, :ret])
  recorder.follow([0x1002, 0x1004, 0x1005, 0x1001])
  expect recorder.packets() == [0xc1, 0x82, 0x85]
}

test "an interrupt has a packet, and the return from it doesn't" {
  var recorder = recorder_for([:set(0, 0), :halt, :ret])
  recorder.ran(0x1001)
  recorder.interrupted(0x1002)
  recorder.follow([0x1001, 0x1002])
  expect recorder.packets() == [0xc0, 0x81, 0x82]
}

test "a step that the code can't take is refused, and changes nothing" {
  instruction = each(Instruction.halt, :branch(:less, 0, 0, 7), :jump(7), :call(7))
  var recorder = recorder_for([instruction])
  expect recorder.ran(8) fails ImpossibleStep { from: 0x1000, to: 8 }
  expect recorder.trace() == recorder_for([instruction]).trace()
}

test "nothing can run outside the code" {
  var recorder = recorder_for([:halt])
  recorder.ran(0x1001)
  expect recorder.ran(0x1002) fails ImpossibleStep { from: 0x1001, to: 0x1002 }
}

test "markers come at the interval, with the full position" {
  var recorder = recorder_for([:branch(:less, 0, 1, 0x1000)], Options { marker_interval: 2 })
  for _ in 0..30 { recorder.ran(0x1000) }
  segments = segments_of(recorder.trace())
  expect segments.map(segment => segment.start.step) == [0, 14, 28]
  expect segments.map(segment => segment.ending) == [:continued, :continued, :finished]
  expect segments.all(segment => segment.start.address == 0x1000)
}

test "a loop that sends no packets still gets markers" {
  var recorder = recorder_for([:jump(0x1000)])
  for _ in 0..max_segment_steps + 5 { recorder.ran(0x1000) }
  expect segments_of(recorder.trace()).map(segment => segment.steps) == [max_segment_steps, 5]
}

test "predictions don't outlast a marker" {
  var recorder = recorder_for([:call(0x1002), :halt, :ret])
  recorder.ran(0x1002)
  recorder.mark()
  recorder.ran(0x1001)
  expect segments_of(recorder.trace())[1].detours
    == [Detour { kind: :unpredicted_return, after: 0, to: 0x1001 }]
}

test "a smashed return has its address in the packet, if a marker came after its call" {
  var recorder = recorder_for([:call(0x1002), :halt, :ret])
  recorder.ran(0x1002)
  recorder.mark()
  recorder.ran(0xbad)
  expect segments_of(recorder.trace())[1].detours
    == [Detour { kind: :smash(0x1001), after: 0, to: 0xbad }]
}

test "smashes have markers where other returns would" {
  to = each(u32(0x1000), 0x1001)  // The first is where they should go.
  var recorder = recorder_for([:ret, :ret], Options { buffer_size: 1000, marker_interval: 30 })
  for _ in 0..32 { recorder.interrupted(0x1000) }
  recorder.mark()
  for _ in 0..32 { recorder.ran(to) }
  segments = segments_of(recorder.trace()).filter(segment => segment.steps > 0)
  expect segments.map(segment => segment.steps) == [10, 10, 10, 2]
}

// It has this much room, and is about to return to a call from before its marker. That was 16
// instructions ago, so the return's count takes two bytes.
fn returning_recorder(room: Size) -> Recorder {
  var recorder = recorder_for([:call(0x1001), :jump_indirect(0), :ret], Options { buffer_size: 91 })
  var sent = List<u8>()
  recorder.ran(0x1001)
  recorder.mark()
  recorder.follow([u32(0x1001)].repeat(15) + [0x1002])
  recorder.drain(edit sent, room - recorder.room())
  expect recorder.room() == room and not recorder.has_overflowed()
  recorder
}

test "only a smash that's longer than any other packet needs more room than they do" {
  (to, room) = (each(u32(0x1001), 0xbad, 0x8000_0000), each(21, 22, 23))
  var recorder = returning_recorder(room)
  recorder.ran(to)
  expect recorder.has_overflowed() == (room < if to == 0x8000_0000 { 23 } else { 22 })
}

// Each step sends a target of one byte.
fn jumping_recorder() -> Recorder {
  recorder_for([:jump_indirect(0)], Options { buffer_size: 64 })
}

test "a full buffer seals what it has, and tracing resumes once it's empty" {
  var recorder = jumping_recorder(), trace = List<u8>()
  for _ in 0..21 { recorder.ran(0x1000) }
  expect not recorder.has_overflowed()
  for _ in 21..30 { recorder.ran(0x1000) }
  expect recorder.has_overflowed() and recorder.pending() == marker_size + 21 + seal_size

  recorder.drain(edit trace, recorder.pending() - 1)
  recorder.ran(0x1000)
  expect recorder.has_overflowed() and not recorder.mark()

  recorder.drain(edit trace)
  recorder.ran(0x1000)
  recorder.finish(edit trace)
  expect segments_of(trace).map(segment => (segment.start.step, segment.steps, segment.ending))
    == [(0, 21, :overflowed), (31, 1, :finished)]
}

test "a run that ends in an overflow still says where it ended" {
  var recorder = jumping_recorder()
  for _ in 0..99 { recorder.ran(0x1000) }
  recorder.ran(0xbad)
  [_, last] = segments_of(recorder.trace()) else panic("there are two")
  expect last.start == Position { step: 100, address: 0xbad } and last.ending == :finished
}

test "asking for a marker that doesn't fit loses nothing" {
  var recorder = jumping_recorder()
  expect not recorder.mark()
  expect recorder.trace() == jumping_recorder().trace()
}

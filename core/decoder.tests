import ./packets { Writer, max_segment_steps }
import ./recorder { Options, Recorder }
import ./walk { Interrupt }

fn short_loop() -> Program {
  Program.new(100, [:add_constant(1, -1), :branch(:less, 0, 1, 100), :halt]) catch _ {
    panic("it fits")
  }
}

fn trace_of(take recorder: Recorder) -> List<u8> {
  var trace = List<u8>()
  recorder.finish(edit trace)
  trace
}

// Three segments, of which the first two go around the loop once, and the last leaves it.
fn three_segments() -> List<List<u8>> {
  var recorder = Recorder.new(short_loop(), 100)
  for at, next in [u32(101), 100, 101, 100, 101, 102, 103] {
    if at == 2 or at == 4 { recorder.mark() }
    recorder.ran(next) catch _ { panic("it's the program's path") }
  }

  trace_of(recorder).split_inclusive(0xfe).map(bytes => copy bytes)
}

fn Decoder.ready(edit self) -> List<Piece> {
  var pieces = List<Piece>()
  while @next() is some(piece) { pieces.push(piece) }
  pieces
}

fn pieces_of(trace: [u8]) -> List<Piece> {
  var decoder = Decoder.new(short_loop())
  decoder.push(trace)
  decoder.close()
  decoder.ready()
}

fn ran(first_step: Step, addresses: [Address]) -> Piece {
  :ran(Stretch { first_step, addresses: copy addresses })
}

fn only_interrupt(from: Address, handler: Address) -> Piece {
  :ran(Stretch { first_step: 0, addresses: [], interrupts: [Interrupt { step: 0, from, handler }] })
}

fn damage(first_step: Step, steps: Step?) -> Piece {
  :gap(Gap { first_step, steps, cause: :damage })
}

const first = ran(0, [100, 101])
const second = ran(2, [100, 101])
const third = ran(4, [100, 101, 102])
const end = Piece.end(Position { step: 7, address: 103 })

test "an unbroken trace has no gaps, however it's cut into chunks" {
  trace = three_segments().flatten()
  var decoder = Decoder.new(short_loop()), pieces = List<Piece>()
  for chunk in trace.chunks(each(1, 2, 7, 31, 32, 1000)) {
    decoder.push(chunk)
    pieces.append(decoder.ready())
  }

  expect pieces == [first, second, third, end]
  decoder.close()
  expect decoder.next() is none
}

test "a segment that's missing is a gap, of a known length if the trace resumes" {
  [a, b, c] = three_segments() else panic("there are three")
  expect pieces_of(b + c) == [damage(0, 2), second, third, end]
  expect pieces_of(a + c) == [first, damage(2, 2), third, end]
  expect pieces_of(a + b) == [first, second, damage(4, none)]
  expect pieces_of([]) == [damage(0, none)]
}

test "whichever bytes of a segment are lost, decoding resumes at the next marker" {
  [a, b, c] = three_segments() else panic("there are three")
  for from in 0..b.size {
    for to in from + 1..=b.size {
      expect pieces_of(concat([a, b[..from], b[to..], c])) == [first, damage(2, 2), third, end]
    }
  }
}

test "the start of one segment isn't joined to the end of the next" {
  [a, b, c] = three_segments() else panic("there are three")
  for cut in 8..a.size - 6 {
    expect pieces_of(concat([a[..cut], b[cut..], c])) == [damage(0, 4), third, end]
  }
}

test "stray bytes between segments lose nothing" {
  [a, b, c] = three_segments() else panic("there are three")
  stray = each(u8(0), 0xfe, 0xff)
  expect pieces_of(concat([a, [stray], b, c, [stray]])) == [first, second, third, end]
}

test "a lost segment is a gap, even if all it had was an interrupt that led nowhere new" {
  var recorder = Recorder.new(short_loop(), 100)
  for _ in 0..2 {
    recorder.interrupted(100)
    recorder.mark()
  }

  trace = trace_of(recorder)
  [a, b, c] = trace.split_inclusive(0xfe) else panic("there are three")
  interrupted = only_interrupt(100, 100)
  still_there = Piece.end(Position { step: 0, address: 100 })
  expect pieces_of(concat([b, c])) == [damage(0, 0), interrupted, still_there]
  expect pieces_of(concat([a, c])) == [interrupted, damage(0, 0), still_there]
}

test "a segment with only an interrupt isn't shown twice, or after a later one" {
  var recorder = Recorder.new(short_loop(), 100)
  for handler in [u32(101), 102] {
    recorder.interrupted(handler)
    recorder.mark()
  }

  trace = trace_of(recorder)
  [a, b, c] = trace.split_inclusive(0xfe) else panic("there are three")
  (outer, inner) = (only_interrupt(100, 101), only_interrupt(101, 102))
  in_handler = Piece.end(Position { step: 0, address: 102 })
  expect pieces_of(concat([a, a, b, c])) == [outer, damage(0, 0), inner, in_handler]
  expect pieces_of(concat([b, a, c])) == [damage(0, 0), inner, damage(0, 0), in_handler]
}

test "segment numbers wrap without a gap" {
  var recorder = Recorder.new(short_loop(), 100, Options { buffer_size: 1 << 20 })
  for _ in 0..1 << 14 { expect recorder.mark() }
  expect pieces_of(trace_of(recorder)) == [:end(Position { step: 0, address: 100 })]
}

test "after a loss of so many segments that the numbers seem to go back, the path still resumes" {
  var recorder = Recorder.new(short_loop(), 100, Options { buffer_size: 1 << 20 })
  for _ in 0..9000 {
    recorder.interrupted(100)
    recorder.mark()
  }

  recorder.ran(101)
  recorder.mark()
  trace = trace_of(recorder)
  segments = trace.split_inclusive(0xfe)
  (again, lost) = (only_interrupt(100, 100), damage(0, 0))
  rest: List<Piece> = [ran(0, [100]), :end(Position { step: 1, address: 101 })]
  resumed = each(8192, 8193)
  between: List<Piece> = if resumed == 8192 { [lost, again] } else { [lost] }
  expect pieces_of(concat([segments[0], segments[resumed], segments[9000], segments[9001]]))
    == [again] + between + [lost] + rest
}

fn empty_segment(step: Step, number: SegmentNumber, ending: Ending) -> List<u8> {
  var bytes = List<u8>()
  start = Position { step, address: 103 }
  var writer = Writer.start(edit bytes, start, short_loop().fingerprint, number, 0)
  writer.end(edit bytes, 0, ending)
  bytes
}

test "a gap's cause comes from the seal before it, whether or not the trace resumes" {
  (ending, cause) = each(
    (Ending.continued, GapCause.damage),
    (:overflowed, :overflow),
    (:overwritten, :overwritten),
    (:frozen, :frozen),
  )
  before = empty_segment(0, 0, ending)
  expect pieces_of(before) == [:gap(Gap { first_step: 0, steps: none, cause })]
  expect pieces_of(before + empty_segment(7, 1, :finished))
    == [:gap(Gap { first_step: 0, steps: 7, cause }), end]
}

test "a gap of known length is from damage if a number is skipped, as far as wrapping shows" {
  (ending, cause) =
    each((Ending.overflowed, GapCause.overflow), (:overwritten, :overwritten), (:frozen, :frozen))
  (number, skipped) = (each(0, 16_383), each(0, 1, 8192, 16_383, 16_384))
  resumed = empty_segment(7, (number + 1 + skipped) % 16_384, :finished)
  between = Gap {
    first_step: 0,
    steps: 7,
    cause: if skipped % 16_384 == 0 { cause } else { :damage },
  }

  expect pieces_of(empty_segment(0, number, ending) + resumed).last_items(2) == [:gap(between), end]
}

test "an empty segment that seems to be behind is a gap from damage, whatever came before it" {
  before = empty_segment(0, 0, :overflowed)
  expect pieces_of(before + empty_segment(0, each(0, 9000), :continued))
    == [damage(0, 0), :gap(Gap { first_step: 0, steps: none, cause: :overflow })]
}

test "a trace of other code is refused" {
  var decoder = Decoder.new(Program.new(100, [:halt, :halt, :halt]))
  decoder.push(concat(["noise", three_segments().flatten()]))
  expect decoder.next() fails :wrong_program(5)
}

// Its checksum is right, but only a walk to its very end finds that its branch is never used.
fn forged_segment(program: Program) -> List<u8> {
  var bytes = List<u8>()
  start = Position { step: 0, address: program.base }
  var writer = Writer.start(edit bytes, start, program.fingerprint, 0, 0)
  writer.branch(edit bytes, true)
  writer.end(edit bytes, max_segment_steps, :continued)
  bytes
}

test "decoding stops at the first forged segment that doesn't fit the code" {
  spin = Program.new(0, [:jump(0)])
  trace = concat(["noise", forged_segment(spin).repeat(100)])
  expect decode(spin, trace, 10) fails DecodeError.wrong_program(5)
}

test "a Decoder can carry on past a segment that it refuses, and marks what's missing" {
  [a, _, c] = three_segments() else panic("there are three")
  var decoder = Decoder.new(short_loop())
  decoder.push(concat([forged_segment(short_loop()), a, c]))
  expect decoder.next() fails :wrong_program(0)
  expect decoder.ready() == [first, damage(2, 2), third, end]
}

test "a second run is refused, with the offset at which it starts" {
  [a, b, c] = three_segments() else panic("there are three")
  earlier = each(a + b, a + b + c)
  var decoder = Decoder.new(short_loop())
  decoder.push(earlier)
  _ = decoder.ready()
  decoder.push(a)
  _ = decoder.next() catch error {
    expect error == :another_run(earlier.size)
    return
  }

  expect false
}

test "decoding a whole trace joins its stretches, up to a limit on their instructions" {
  [a, b, c] = three_segments() else panic("there are three")
  expect decode(short_loop(), a + b + c, 7) == [ran(0, [100, 101, 100, 101, 100, 101, 102]), end]
  expect decode(short_loop(), a + b + c, 6) fails PathTooLong { max_steps: 6 }
  expect decode(short_loop(), a + c, 5) == [first, damage(2, 2), third, end]
}

test "a failure says where the problem is, or which limit was reached" {
  expect "{DecodeError.wrong_program(5)}" == "the trace at byte 5 was recorded from different code"
  expect "{DecodeError.another_run(5)}"
    == "the trace at byte 5 doesn't come after what was before it"
  expect "{PathTooLong { max_steps: 6 }}"
    == "the path has more instructions than max_steps, which is 6"
}

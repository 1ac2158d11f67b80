// Turns a trace back into the path that the machine took, with a gap wherever part of it was lost.

must only panic explicitly

import ./packets { Ending, Position, Segment, SegmentNumber, Step, max_segment_size, number_after }
import ./program { Address, Program }
import ./scanner { Found, Scanner, trace_is_too_long }
import ./walk { Stretch, walk }

// A path is a series of these, each of which starts at the step where the one before it stopped.
// The last is an `end`, which says where the machine was when recording finished, or else a gap of
// unknown length.
pub type Piece = ran(Stretch) | gap(Gap) | end(Position)

// `steps` is how many instructions are missing. It's none if the trace doesn't resume.
pub data Gap { first_step: Step, steps: Step?, cause: GapCause }

// Why a gap began. Either the recorder's buffer was full, or bytes that it sent didn't arrive
// intact.
pub type GapCause = overflow | damage

// A case's number is the offset in the trace of the marker that showed the problem.
pub type DecodeError = wrong_program(Int) | another_run(Int)

DecodeError is Shown {
  fn text(self) -> Text {
    match self {
      :wrong_program(offset) => "the trace at byte {offset} was recorded from different code"
      :another_run(offset) => "the trace at byte {offset} doesn't come after what was before it"
    }
  }
}

// The path has more than `max_steps` instructions.
pub data PathTooLong { max_steps: Size }

PathTooLong is Shown {
  fn text(self) -> Text {
    "the path has more instructions than max_steps, which is {@max_steps}"
  }
}

// Decodes a whole trace, and joins the stretches that have no gap between them.
pub fn decode(program: Program, trace: [u8], max_steps: Size) -> List<Piece>
    fails DecodeError | PathTooLong {
  claim terminates
  claim never panics

  var decoder = Decoder.new(program), pieces = List<Piece>(), steps_left = max_steps
  decoder.push(trace)
  decoder.close()
  while decoder.next() is some(piece) {
    decreases decoder.work_left()

    if piece is :ran(stretch) {
      if stretch.addresses.size > steps_left { fail PathTooLong { max_steps } }
      steps_left -= stretch.addresses.size
      if edit pieces.last() is some(:ran(earlier)) {
        earlier.addresses.extend(stretch.addresses)
        earlier.interrupts.extend(stretch.interrupts)
        earlier.returns.extend(stretch.returns)
        continue
      }
    }

    pieces.push(piece)
  }

  pieces
}

// Decodes a trace as it arrives, so that neither it nor the path has to fit in memory.
pub type Decoder {
  program: Program,
  scanner: Scanner,
  pub readonly step: Step = 0,  // Where the next piece starts.
  waiting: Stretch? = none,     // One that has been walked, and not yet returned.
  last: LastSegment? = none,
  is_closed: Bool = false,
  has_ended: Bool = false,
} where if waiting is some(stretch) { step <= Int.max_value() - stretch.addresses.size }
  claim if @waiting is some(stretch) { stretch.first_step == @step }

type LastSegment { number: SegmentNumber, next_address: Address, ending: Ending }

pub fn Decoder.new(program: Program) -> Decoder {
  claim never panics

  Decoder { program, scanner: Scanner.new() }
}

// Adds the trace's next bytes, which can be cut anywhere.
pub fn Decoder.push(edit self, chunk: [u8]) {
  claim terminates
  claim never panics except [trace_is_too_long]
  claim @scanner.held() <= 2 * (old @scanner).needed() + chunk.size

  @scanner.push(chunk)
}

// Says that no more bytes will come, so that `next` can tell if the trace was cut off.
pub fn Decoder.close(edit self) {
  claim never panics

  @is_closed = true
}

// Returns the path's next piece, or none if that needs more bytes or the path is over. A stretch is
// only returned once its seal has arrived, and has at most 2^20 addresses.
pub fn Decoder.next(edit self) -> Piece? fails DecodeError {
  claim terminates
  claim never panics

  // Every step is in just one stretch or one gap, in order.
  claim if succeeds { spans(result, old @step, @step) } else { @step == old @step }

  // A loop that asks for pieces until there are none comes to an end.
  claim if succeeds and result is not none { 0 <= @work_left() < (old self).work_left() }

  // With the claim on `push`, this limits the bytes that are held, however many stray ones come.
  claim if succeeds and result is none { @scanner.needed() < max_segment_size }

  loop {
    decreases @scanner.unsearched()

    if @waiting.take() is some(stretch) {
      @step += stretch.addresses.size
      return :ran(stretch)
    }

    if @last is some(last) and last.ending is :finished and not @has_ended {
      @has_ended = true
      return :end(Position { step: @step, address: last.next_address })
    }

    found = @scanner.next() else break
    if @accept(found) is some(gap) { return :gap(gap) }
  }

  if @has_ended or not @is_closed { return none }
  @has_ended = true
  :gap(Gap { first_step: @step, steps: none, cause: @gap_cause() })
}

// A limit on the pieces still to come. A segment gives at most a gap and a stretch.
pub spec fn Decoder.work_left(self) -> Int {
  2 * @scanner.unsearched() + Int(@waiting is not none) + Int(not @has_ended)
}

// Whether a piece accounts for exactly the steps from one up to another.
pub spec fn spans(piece: Piece?, from: Int, to: Int) -> Bool {
  match piece {
    some(:ran(stretch)) => stretch.first_step == from and stretch.addresses.size == to - from
    some(:gap(gap)) => gap.first_step == from and (gap.steps else 0) == to - from
    some(:end(position)) => position.step == from and to == from
    none => to == from
  }
}

// Walks a segment, and leaves its path waiting. Returns the gap before it, if there is one.
fn Decoder.accept(edit self, found: Found) -> Gap? fails DecodeError {
  require @waiting is none

  segment = found.segment
  if segment.fingerprint != @program.fingerprint { fail :wrong_program(found.offset) }

  // Going on would join two runs into a path that neither took.
  if @has_ended or segment.start.step < @step { fail :another_run(found.offset) }

  // A segment that doesn't fit the code is damaged despite its checksum, so it's left out too.
  (stretch, end) = try walk(@program, segment)
  is_unbroken = @continues_with(segment)
  gap = Gap { first_step: @step, steps: segment.start.step - @step, cause: @gap_cause() }
  @step = segment.start.step
  @last = LastSegment { number: segment.number, next_address: end.address, ending: segment.ending }
  if not (stretch.addresses.is_empty() and stretch.interrupts.is_empty()) { @waiting = stretch }
  if is_unbroken { none } else { gap }
}

fn Decoder.continues_with(self, segment: Segment) -> Bool {
  last = @last else return segment.number == 0 and segment.start.step == 0
  last.ending is :continued
    and segment.number == number_after(last.number)
    and segment.start == Position { step: @step, address: last.next_address }
}

fn Decoder.gap_cause(self) -> GapCause {
  if @last?.ending == :overflowed { :overflow } else { :damage }
}

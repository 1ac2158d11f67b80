// Turns a trace back into the path that the machine took, with a gap wherever part of it was lost.

must only panic explicitly

import ../model/decoding { Decoding, Part, decoding, decoding_of, joined, later_segments_only_add }
import ../model/finding { segments_in, total_steps }
import ./packets {
  Ending, Position, Segment, SegmentNumber, Step, is_later, max_segment_size, max_segment_steps,
  number_after,
}
import ./program { Address, Program }
import ./scanner { Found, Scanner, found_come_first, trace_is_too_long }
import ./walk { Stretch, path_of, walk }

// A path is a series of these, each of which starts at the step where the one before it stopped.
// The last is an `end`, which says where the machine was when recording finished, or else a gap of
// unknown length.
pub type Piece = ran(Stretch) | gap(Gap) | end(Position)

pub spec fn part_of(piece: Piece) -> Part {
  match piece {
    :ran(stretch) => :ran(path_of(stretch))
    :gap(gap) => :gap(gap)
    :end(position) => :end(position)
  }
}

pub spec fn parts_of(pieces: [Piece]) -> [Part] { pieces.map(piece => part_of(piece)) }

// `steps` is how many instructions are missing. It's none if the trace doesn't resume.
pub data Gap { first_step: Step, steps: Step?, cause: GapCause }

// Why a gap began. But one of known length is from `damage` if any of its segments didn't arrive
// intact, whatever began it.
pub type GapCause =
  | overflow     // The recorder's buffer was full.
  | damage       // Bytes of the trace didn't arrive intact.
  | overwritten  // A history needed the space for a newer part of the path.
  | frozen       // A history had stopped recording, after its trigger fired.

// A case's number is the offset in the trace of the marker that showed the problem.
pub type DecodeError = wrong_program(Int) | another_run(Int)

DecodeError is Shown {
  fn text(self) -> Text {
    match self {
      :wrong_program(offset) => "the trace at byte {offset} was recorded from different code"
      :another_run(offset) => "the trace at byte {offset} doesn't come after what was before it"
    }
  }
}

// The path has more than `max_steps` instructions.
pub data PathTooLong { max_steps: Size }

PathTooLong is Shown {
  fn text(self) -> Text {
    "the path has more instructions than max_steps, which is {@max_steps}"
  }
}

// Decodes a whole trace, and joins the stretches that have no gap between them.
pub fn decode(program: Program, trace: [u8], max_steps: Size) -> List<Piece>
    fails DecodeError | PathTooLong {
  spec whole = decoding_of(program, trace)

  claim terminates
  claim never panics

  // It keeps every piece that the bytes stand for, and only fails if it has cause to.
  claim if succeeds {
    parts_of(result) == joined(whole.closed()) and whole.refusals == 0
  }

  claim if fails DecodeError(_) { whole.refusals > 0 }
  claim if fails PathTooLong(_) { whole.step > max_steps }

  // Every instruction that the trace asks for counts, so `max_steps` limits the work too.
  claim if succeeds { total_steps(segments_in(trace)) <= max_steps }

  var decoder = Decoder.new(program), pieces = List<Piece>(), steps_left = max_steps
  decoder.push(trace)
  decoder.close()
  while decoder.next() is some(piece) {
    // The decoder has the whole trace, so its pieces are those that the bytes stand for.
    invariant decoder.is_sound() and decoder.is_closed and identical(decoder.program, program)
    invariant decoder.scanner.received() == trace and decoder.read().refusals == 0
    invariant parts_of(pieces) == joined(decoder.given) and steps_left >= max_steps - decoder.step
    invariant decoder.steps_spent() == max_steps - steps_left and steps_left >= 0
    decreases decoder.work_left()

    if piece is :ran(stretch) {
      if stretch.addresses.size > steps_left { fail PathTooLong { max_steps } }
      steps_left -= stretch.addresses.size
      if edit pieces.last() is some(:ran(earlier)) {
        earlier.addresses.extend(stretch.addresses)
        earlier.interrupts.extend(stretch.interrupts)
        earlier.returns.extend(stretch.returns)
        continue
      }
    }

    pieces.push(piece)
  }

  pieces
}

// Decodes a trace as it arrives, so that neither it nor the path has to fit in memory.
pub type Decoder {
  program: Program,
  scanner: Scanner,
  pub readonly step: Step = 0,  // Where the next piece starts.
  waiting: Stretch? = none,     // One that has been walked, and not yet returned.
  last: LastSegment? = none,
  stage: Stage = :following,
  is_closed: Bool = false,  // Whether the caller has said that no more bytes will come.
  given: ProofOnly<List<Part>> = proof_only([]),  // Every piece that `next` has returned.
} where if waiting is some(stretch) { step <= Int.max_value() - stretch.addresses.size }
  claim if @waiting is some(stretch) { stretch.first_step == @step }
  claim if @stage is :end_is_due(end) { end.step == @step + (@waiting?.addresses.size else 0) }

// How far the path has got. Only the first stage takes any more segments.
type Stage =
  | following
  | end_is_due(Position)  // It has the run's last segment, and has yet to return the end.
  | finished              // It has returned the end.
  | met_another_run       // It stopped short of the end, and will be cut off once it's closed.
  | cut_off               // It has returned the gap of unknown length.

pub data LastSegment { number: SegmentNumber, next_address: Address, ending: Ending }

// What the segments that it has read stand for, and what all that it has been pushed does.
spec fn Decoder.read(self) -> Decoding { decoding(@program, @scanner.found()) }
spec fn Decoder.whole(self) -> Decoding { decoding_of(@program, @scanner.received()) }

// The instructions of every segment that it has read, and of those that aren't waiting.
spec fn Decoder.steps_read(self) -> Int { total_steps(@scanner.found()) }
spec fn Decoder.steps_spent(self) -> Int { @steps_read() - (@waiting?.addresses.size else 0) }

// Each call keeps this true, unless bytes are pushed after `close`.
spec fn Decoder.is_sound(self) -> Bool {
  @holds(@read())
    and (@stage is not :cut_off
      or (@is_closed and @scanner.found() == segments_in(@scanner.received())))
}

// The pieces that it has given, and those that it's about to, are just those of `read`.
spec fn Decoder.holds(self, read: Decoding) -> Bool {
  stretch: List<Part> = if @waiting is some(next) { [:ran(path_of(next))] } else { [] }
  @last == read.last
    and @step + (if @waiting is some(next) { next.addresses.size } else { 0 }) == read.step
    and read.is_finished() == (@stage is :end_is_due(_) | :finished)
    and match @stage {
      :following => not read.has_another_run and @given + stretch == read.parts
      :end_is_due(end) => not read.has_another_run and @given + stretch + [:end(end)] == read.parts
      :met_another_run => read.has_another_run and @waiting is none and @given == read.parts
      :finished | :cut_off => @waiting is none and @given == read.closed()
    }
}

pub fn Decoder.new(program: Program) -> Decoder {
  claim never panics
  claim result.is_sound() and result.given == [] and result.scanner.received() == []
  claim identical(result.program, program) and not result.is_closed

  Decoder { program, scanner: Scanner.new() }
}

// Adds the trace's next bytes, which can be cut anywhere.
pub fn Decoder.push(edit self, chunk: [u8]) {
  claim terminates
  claim never panics except [trace_is_too_long]
  claim @scanner.held() <= 2 * (old @scanner).needed() + chunk.size
  claim @scanner.received() == (old @scanner).received() + chunk and @given == old @given
  claim identical(@program, old @program) and @is_closed == old @is_closed
  claim if (old self).is_sound() and not @is_closed { @is_sound() }

  @scanner.push(chunk)
}

// Says that no more bytes will come, so that `next` can tell if the trace was cut off.
pub fn Decoder.close(edit self) {
  claim never panics
  claim if (old self).is_sound() { @is_sound() }
  claim identical(self, Decoder { ..old self, is_closed: true })

  @is_closed = true
}

// Returns the path's next piece, or none if that needs more bytes or the path is over. A stretch is
// only returned once its seal has arrived, and has at most 2^20 addresses. A failure for other code
// skips just the segment that caused it. After one for another run, every later segment fails too.
pub fn Decoder.next(edit self) -> Piece? fails DecodeError {
  claim terminates
  claim never panics

  // Every step is in just one stretch or one gap, in order.
  claim if succeeds { spans(result, old @step, @step) } else { @step == old @step }

  // A loop that asks for pieces until there are none comes to an end.
  claim if succeeds and result is not none { 0 <= @work_left() < (old self).work_left() }

  // A call reads at most a segment's worth of instructions, and none in vain unless it fails.
  claim @steps_read() <= (old self).steps_read() + max_segment_steps
  claim if succeeds {
    @steps_spent()
      == (old self).steps_spent() + if result is some(:ran(next)) { next.addresses.size } else { 0 }
  }

  // With the claim on `push`, this limits the bytes that are held, however many stray ones come.
  claim if succeeds and result is none { @scanner.needed() < max_segment_size }

  // The pieces are just those that the bytes stand for, in order, however those were cut up.
  claim @given
    == old @given + if succeeds and result is some(piece) { [part_of(piece)] } else { [] }
  claim @scanner.received() == (old @scanner).received() and @is_closed == old @is_closed
  claim identical(@program, old @program)
  claim if (old self).is_sound() { @is_sound() and @given.is_prefix_of(@whole().closed()) }

  claim if (old self).is_sound() and succeeds and result is none {
    @read() == @whole() and @given == if @is_closed { @whole().closed() } else { @whole().parts }
  }

  // It fails just at a segment of another program or another run.
  claim if (old self).is_sound() { @read().refusals == (old self).read().refusals + Int(fails) }
  claim @read().refusals <= @whole().refusals and @read().step <= @whole().step by {
    @read_comes_first()
  }

  // Once it has seen another run, no later bytes add anything to the path.
  claim if (old self).is_sound() and fails :another_run(_) {
    @read().has_another_run and @whole().closed() == @read().closed()
  } by {
    @read_comes_first()
  }

  loop {
    invariant @given == old @given and @work_left() <= (old self).work_left()
    invariant if (old self).is_sound() {
      @is_sound() and @read().refusals == (old self).read().refusals
    }

    invariant @steps_spent() == (old self).steps_spent()
    invariant @steps_read() <= (old self).steps_read() + max_segment_steps
    decreases @scanner.unsearched()

    if @waiting.take() is some(stretch) {
      @step += stretch.addresses.size
      return @give(:ran(stretch))
    }

    if @stage is :end_is_due(end) {
      @stage = :finished
      return @give(:end(end))
    }

    spec earlier = @read()
    found = @scanner.next() else break
    proof found_come_first(@scanner)
    prove @read() == earlier.after(@program, found.segment.contents())
    if @accept(found) is some(gap) { return @give(:gap(gap)) }
  }

  if @has_given_last_piece() or not @is_closed { return none }
  @stage = :cut_off
  @give(:gap(Gap { first_step: @step, steps: none, cause: @cause_in_seal() }))
}

fn Decoder.has_given_last_piece(self) -> Bool { @stage is :finished | :cut_off }

// Notes a piece for the proofs, on its way to the caller.
inline fn Decoder.give(edit self, take piece: Piece) -> Piece {
  @given = proof_only(@given + [part_of(piece)])
  piece
}

proof fn Decoder.read_comes_first(self) {
  claim @read().parts.is_prefix_of(@whole().parts)
  claim @read().step <= @whole().step and @read().refusals <= @whole().refusals
  claim if @read().has_another_run { @whole().closed() == @read().closed() }

  found_come_first(@scanner)
  later_segments_only_add(@program, @scanner.found(), segments_in(@scanner.received()))
}

// A limit on the pieces still to come. A segment gives at most a gap and a stretch.
pub spec fn Decoder.work_left(self) -> Int {
  2 * @scanner.unsearched() + Int(@waiting is not none) + Int(not @has_given_last_piece())
}

// Whether a piece accounts for exactly the steps from one up to another.
pub spec fn spans(piece: Piece?, from: Int, to: Int) -> Bool {
  match piece {
    some(:ran(stretch)) => stretch.first_step == from and stretch.addresses.size == to - from
    some(:gap(gap)) => gap.first_step == from and (gap.steps else 0) == to - from
    some(:end(position)) => position.step == from and to == from
    none => to == from
  }
}

// Takes in the next segment, and returns the gap before it, if there is one.
fn Decoder.accept(edit self, found: Found) -> Gap? fails DecodeError {
  require @waiting is none

  @refuse_if_foreign(found)
  gap = @gap_before(found.segment)

  // Numbers wrap, so a segment that seems to be behind may really be far ahead. Its number always
  // gives it a gap, and with just that in its place, nothing is shown twice and no loss is hidden.
  if not @seems_behind(found.segment) { @follow(found) }
  gap
}

// Fails if the segment is of other code, or of another run.
fn Decoder.refuse_if_foreign(edit self, found: Found) fails DecodeError {
  if found.segment.fingerprint != @program.fingerprint { fail :wrong_program(found.offset) }

  // Going on would join two runs into a path that neither took. So would any later segment, once
  // the other run had caught up with this one.
  if @stage is :following and found.segment.start.step < @step { @stage = :met_another_run }
  if @stage is not :following { fail :another_run(found.offset) }
}

// What's missing between the path so far and this segment, if anything is.
fn Decoder.gap_before(self, segment: Segment) -> Gap? {
  require segment.start.step >= @step

  // An overflow, overwriting and a freeze skip no numbers, so only damage can.
  is_in_turn = segment.number == @next_number()
  if is_in_turn and @leads_to(segment.start) { return none }
  cause: GapCause = if is_in_turn { @cause_in_seal() } else { :damage }
  Gap { first_step: @step, steps: segment.start.step - @step, cause }
}

// Walks a segment, leaves its path waiting, and moves on to where it starts.
fn Decoder.follow(edit self, found: Found) fails DecodeError {
  require @waiting is none and @stage is :following

  // Its checksum is right, so if it doesn't fit this code, it wasn't recorded from it. Going on
  // would let a few forged bytes cost a long walk each, which nothing would count.
  segment = found.segment
  (stretch, end) = walk(@program, segment) else fail :wrong_program(found.offset)
  @step = segment.start.step
  @last = LastSegment { number: segment.number, next_address: end.address, ending: segment.ending }
  if segment.ending is :finished { @stage = :end_is_due(end) }
  if not (stretch.addresses.is_empty() and stretch.interrupts.is_empty()) { @waiting = stretch }
}

// Only its number can show that a segment with no instructions has come again, or too late. The
// one that finishes a run is behind no other.
fn Decoder.seems_behind(self, segment: Segment) -> Bool {
  last = @last else return false
  segment.steps == 0
    and segment.start.step == @step
    and segment.ending is not :finished
    and not is_later(segment.number, last.number)
}

fn Decoder.next_number(self) -> SegmentNumber {
  if @last is some(last) { number_after(last.number) } else { 0 }
}

// Whether the path so far goes straight on at this position.
fn Decoder.leads_to(self, start: Position) -> Bool {
  last = @last else return start.step == 0
  last.ending is :continued and start == Position { step: @step, address: last.next_address }
}

// Why the last seal says that the path stopped. If it gives no reason, bytes must have been lost.
fn Decoder.cause_in_seal(self) -> GapCause {
  match @last?.ending {
    some(:overflowed) => :overflow
    some(:overwritten) => :overwritten
    some(:frozen) => :frozen
    some(:continued | :finished) | none => :damage
  }
}

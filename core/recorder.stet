// Watches a machine run, and turns what it sees into a trace.

must only panic explicitly

import ../model/draft { Draft }
import ../model/finding { intact_segment_is_found, segments_in }
import ../model/format { is_segment }
import ../model/recording {
  Recording, ends_validly, interrupts_validly, opens_validly, runs_validly, starts_valid,
}
import ../model/run { Run, is_possible }
import ./open_segment { OpenSegment, room_for_event }
import ./packets {
  Ending, Position, SegmentNumber, Writer, marker_size, max_ending_size, max_marker_interval,
  number_after,
}
import ./predictor { Predictor, SmashedReturn }
import ./program { Address, ImpossibleStep, Program }

// An empty buffer has to hold the end of one segment, a marker, and the room for an event.
pub type BufferSize = Size where it >= 64
pub type MarkerInterval = Size where it > 0

pub data Options {
  // How many bytes can wait for the trace port. When they run out, the recorder drops the path.
  buffer_size: BufferSize = 256,

  // How many bytes of packets go between markers. Fewer make the trace longer, but mean that less
  // of the path is lost along with a damaged byte. More than 2^24 counts as 2^24.
  marker_interval: MarkerInterval = 1024,
}

pub type Recorder {
  program: Program,
  options: Options,
  pub readonly position: Position,
  segment: OpenSegment? = none,  // It's none from an overflow until the next marker.
  // The segment keeps this up to date. During an overflow the recorder stands in for it.
  run_predictor: Predictor = Predictor.new(),
  next_number: SegmentNumber = 0,
  buffer: List<u8> = [],
  sent: Size = 0,  // How many bytes at the front of the buffer have been drained.
  recording: ProofOnly<Recording>,
  sealed: ProofOnly<List<u8>> = proof_only([]),  // The bytes of every segment that has been sealed.
  drained: ProofOnly<List<u8>> = proof_only([]),
} where sent <= buffer.size
  // The buffer is never overfull, and always has room to seal what has been recorded.
  claim @pending() + (if @segment is none { 0 } else { max_ending_size }) <= @options.buffer_size
  // What it has written is a true record of all that it has been told.
  claim @recording.is_valid(@program) and segments_in(@sealed) == @recording.sealed
  claim @recording.run.addresses.size == @position.step
    and @recording.run.address == @position.address
  claim @recording.next_number == @next_number
  claim @run_predictor.callers() == @recording.run.newest_callers()
  claim match @segment {
    some(segment) => segment.is_sound(@run_predictor) and @recording.draft == segment.draft()
    none => @recording.draft is none
  }
  claim @drained + @buffer[@sent..] == @sealed + (@segment?.writer.written else [])

// For other modules' claims. As methods, these would be part of the package's interface.
pub spec fn recording_of(recorder: Recorder) -> Recording { recorder.recording }
pub spec fn drained_from(recorder: Recorder) -> [u8] { recorder.drained }
pub spec fn program_of(recorder: Recorder) -> Program { recorder.program }

// The run has gone on to `run`, and the recorder has noted whether it's dropping the path.
spec fn Recorder.has_noted(self, earlier: Recorder, run: Run) -> Bool {
  @recording.run == run
    and @recording.has_ever_overflowed
      == (earlier.recording.has_ever_overflowed or @has_overflowed())
    and @drained == earlier.drained
}

// Starts a trace of a machine that's about to run the instruction at `address`.
pub fn Recorder.new(program: Program, address: Address, options: Options = Options {}) -> Recorder {
  claim result.recording.run == Run { address } and not result.recording.has_ever_overflowed
  claim result.recording.dropped == []
    and result.drained == []
    and identical(result.program, program)

  // A run in which nothing has happened needs no segments.
  proof starts_valid(program, address)
  var recorder = Recorder {
    program,
    options,
    position: Position { step: 0, address },
    recording: proof_only(Recording { run: Run { address } }),
  }

  recorder.start_segment()
  recorder
}

// How many bytes are waiting to be drained.
pub inline fn Recorder.pending(self) -> Size { @buffer.size - @sent }

// Whether the path is being dropped now. That lasts from when the buffer fills until the first
// instruction, interrupt or `mark` after it has been emptied, and then this is false again.
pub fn Recorder.has_overflowed(self) -> Bool { @segment is none }

// Where the latest call or interrupt that hasn't returned would go back to, if that's remembered.
pub spec fn Recorder.predicted_return(self) -> Address? {
  if @segment is some(segment) { segment.predictor.callers().first() } else { none }
}

// Counts seven for each byte in the buffer, and one for each branch that's waiting for a byte.
spec fn Recorder.bits_used(self) -> Int { 7 * @pending() + (@segment?.writer.branch_count else 0) }

// Records that the next instruction ran, and that the machine goes on from `next`.
pub inline fn Recorder.ran(edit self, next: Address) fails ImpossibleStep {
  spec start = old @position
  spec is_return = (old @program).instruction_at(start.address) == :ret
  spec was_predicted = (old self).predicted_return() == next

  claim if succeeds {
    @position == Position { step: start.step + 1, address: next }
  } else {
    identical(self, old self)
  }

  // It takes any step that the code can, and adds it to the run that the trace is true to.
  claim succeeds == is_possible(old @program, start.address, next)
  claim if succeeds {
    @has_noted(old self, (old @recording).run.ran(@program, next))
      and @recording.dropped
        == old @recording.dropped + if @has_overflowed() { [start.step] } else { [] }
  }

  // A return always can be recorded, and an unexpected one is, unless it falls in an overflow's
  // gap.
  claim if is_return { succeeds }
  claim if is_return and not was_predicted and not @has_overflowed() { Writer.detour returned _ }

  claim before Writer.detour(_, _, detour) {
    detour.kind is :unpredicted_return | :smash(_) and detour.to == next
  }

  // A predicted return sends nothing, if no marker is due.
  claim if is_return and was_predicted and (old self).is_ready() { @buffer == old @buffer }

  // A conditional branch costs one of a byte's seven bits, and code with only one way to go, none.
  claim if succeeds and (old self).is_ready() and not @has_overflowed() {
    match @program.flow(start.address) {
      some(:branch(_)) => @bits_used() == (old self).bits_used() + 1
      some(:onward | :jump(_) | :call(_)) => @bits_used() == (old self).bits_used()
      else => true
    }
  }

  // Nothing is dropped while the port keeps up.
  claim if succeeds and (old self).pending() == 0 { not @has_overflowed() }

  from = @position.address
  flow = @program.checked_flow(from, next)
  if not @is_ready() { @get_ready() }
  if @run_predictor.judge(flow, next) is some(smash) { @overflow_unless_it_fits(smash) }
  if edit @segment is some(segment) {
    spec (before, earlier, newest) = (@buffer, segment, @run_predictor.callers())
    spec smash = @run_predictor.judge(flow, next)
    segment.ran(edit @buffer, edit @run_predictor, flow, from + 1, next)
    prove segment.carries_on(earlier, before, @buffer, smash)
    prove segment.draft() == earlier.draft().ran(@program, from, next, newest)
  } else {
    @run_predictor.follow(flow, from + 1)
  }

  @position.step = @position.step.checked_add(1) else panic("no run has 2^63 instructions")
  @position.address = next
  proof runs_validly(@recording, @program, next)
  @recording = proof_only(@recording.ran(@program, next))
}

// Records that an interrupt came before the next instruction, and moved the machine to `handler`.
pub fn Recorder.interrupted(edit self, handler: Address) {
  claim if (old self).pending() == 0 { not @has_overflowed() }
  claim @has_noted(old self, (old @recording).run.interrupted(handler))
  claim @recording.dropped == old @recording.dropped

  if not @is_ready() { @get_ready() }
  if edit @segment is some(segment) {
    segment.interrupted(edit @buffer, edit @run_predictor, @position.address, handler)
  } else {
    @run_predictor.push(@position.address)
  }

  @position.address = handler
  proof interrupts_validly(@recording, @program, handler)
  @recording = proof_only(@recording.interrupted(handler))
}

// Writes a marker now, without waiting for the interval, and returns whether it did. A decoder only
// trusts the path up to its last marker, so call this before something that might cut the trace
// off. It always works with an empty buffer, and that ends an overflow. Otherwise it's refused
// during an overflow, or if fewer than 55 bytes are free.
pub fn Recorder.mark(edit self) -> ignorable Bool {
  claim @recording.is_like(old @recording) and @drained == old @drained

  // With an empty buffer there's always room. During an overflow, there's none until then.
  claim if (old self).pending() == 0 { result }
  claim if (old self).has_overflowed() and (old self).pending() > 0 { not result }

  // The answer is true. It has written a new marker for this position, or else changed nothing.
  claim if result {
    @recording.draft is some(draft)
      and draft == Draft { marker: draft.marker }
      and draft.marker.start == old @position
      and draft.marker.number == old @next_number
      and @pending() >= (old self).pending() + marker_size
  } else {
    identical(self, old self)
  }

  if @segment is none {
    if @pending() > 0 { return false }
  } else {
    if @room() < max_ending_size + marker_size + room_for_event { return false }
    @end_segment(:continued)
  }

  @start_segment()
  true
}

// Plays the trace port's part: moves up to `max_bytes` of the oldest bytes from the buffer to
// `out`.
pub fn Recorder.drain(edit self, edit out: List<u8>, max_bytes: Size = Size.largest()) {
  spec waiting = (old @buffer)[old @sent..]
  spec moved = min(max_bytes, waiting.size)

  claim out == old out + waiting[..moved] and @buffer[@sent..] == waiting[moved..]
  claim @drained == old @drained + waiting[..moved] and @recording == old @recording

  count = min(max_bytes, @pending())
  out.extend(@buffer[@sent..@sent + count])
  @drained = proof_only(@drained + @buffer[@sent..@sent + count])
  @sent += count

  // Waiting until half of the bytes can go keeps the cost of moving the others linear.
  if @sent >= @buffer.size / 2 {
    @buffer.remove_range(0, @sent)
    @sent = 0
  }
}

// Ends the trace, and adds the rest of it to `out`. Nothing is running now, so there's time to send
// the machine's last position even after an overflow.
pub fn Recorder.finish(take self, edit out: List<u8>) {
  // With what was drained earlier, the bytes are a whole and true trace of the run.
  claim out.starts_with(old out)
  claim @recording.finished(@program).has_trace(@program, @drained + out[old out.size..])

  @drain(edit out)
  if @segment is none { @start_segment() }
  @drain(edit out)
  spec from = out.size
  spec open = self
  if edit @segment is some(segment) { segment.writer.end(edit out, segment.steps, :finished) }
  proof open.seals(:finished, out[from..])
}

// Sealing the open segment with these bytes adds it to those that a decoder will find.
proof fn Recorder.seals(self, ending: Ending, seal: [u8]) {
  spec later = @recording.ended(@program, ending)
  claim if @segment is some(segment) {
    segment.writer.can_end(segment.steps)
      and (if ending is :finished { later.is_complete(@program) } else { later.is_valid(@program) })
      and (not is_segment(segment.writer.written + seal, segment.draft().sealed(ending))
        or segments_in(@sealed + (segment.writer.written + seal)) == later.sealed)
  }

  if @segment is some(segment) {
    ends_validly(@recording, @program, ending)
    if is_segment(segment.writer.written + seal, segment.draft().sealed(ending)) {
      intact_segment_is_found(
        @sealed,
        segment.writer.written + seal,
        segment.draft().sealed(ending),
      )
    }
  }
}

inline fn Recorder.room(self) -> Int { @options.buffer_size - @pending() }

// Whether the next instruction or interrupt can be recorded, or dropped, with nothing done first.
// Tracing only resumes once the buffer is empty, or a busy port would carry little but markers.
inline fn Recorder.is_ready(self) -> Bool {
  segment = @segment else return @pending() > 0
  not segment.is_long_enough() and @room() >= room_for_event
}

// Resumes tracing, writes the marker that's due, or overflows.
fn Recorder.get_ready(edit self) {
  proved require not @is_ready()
  claim @is_ready() and @has_noted(old self, (old @recording).run)
  claim @recording.dropped == old @recording.dropped and @position == old @position
  claim if (old self).pending() == 0 { not @has_overflowed() }

  if not @mark() { @end_segment(:overflowed) }
}

fn Recorder.overflow_unless_it_fits(edit self, smash: SmashedReturn) {
  if @segment is some(segment) and @room() < segment.room_for(smash) { @end_segment(:overflowed) }
}

fn Recorder.start_segment(edit self) {
  proved require @segment is none and @room() >= marker_size + room_for_event

  writer = Writer.start(
    edit @buffer,
    @position,
    @program.fingerprint,
    @next_number,
    min(@options.marker_interval, max_marker_interval),
  )
  @segment = OpenSegment { writer }
  @next_number = number_after(@next_number)
  proof opens_validly(@recording, @program)
  @recording = proof_only(@recording.opened(@program))
}

fn Recorder.end_segment(edit self, ending: Ending) {
  proved require @segment is not none and ending is not :finished

  spec open = self
  if edit @segment is some(segment) { segment.writer.end(edit @buffer, segment.steps, ending) }
  spec seal = @buffer[open.buffer.size..]
  proof open.seals(ending, seal)
  @sealed = proof_only(@sealed + ((open.segment?.writer.written else []) + seal))
  @recording = proof_only(@recording.ended(@program, ending))
  @segment = none
}

// Keeps the newest segments of a path in a fixed space, and writes them out as a trace.

must only panic explicitly

import ../model/finding { intact_segment_is_found, segments_in }
import ../model/format { contents_of, is_segment, number_modulus }
import ../model/run { Run, is_possible }
import ../model/spans { appended, empty_at, end_of, segments_for }
import ../model/window {
  Window, interrupts_validly, marks_validly, overwrites_validly, runs_validly, starts_valid,
}
import ./open_segment { OpenSegment, room_for_event }
import ./packets {
  Ending, Position, SegmentNumber, Step, Writer, expected_size, marker_size, max_detour_size,
  max_ending_size, number_after, put_renumbered, seal_size,
}
import ./predictor { Predictor, SmashedReturn }
import ./program { Address, Flow, Program }

// The most bytes that a snapshot may have.
pub type Capacity = Size where it >= 512

// A snapshot has an empty segment for each of its two gaps.
const room_for_gaps = 2 * (marker_size + seal_size)

// A segment is overwritten whole, so it has to be a small part of the space.
fn marker_interval(capacity: Capacity) -> Size { min(capacity / 8, 1024) }

// The most that has to be free before an instruction or interrupt.
const room_for_marked_event = max_ending_size + marker_size + room_for_event

// `end_step` is the step after its last instruction.
type SealedSegment { bytes: List<u8>, end_step: Step }

pub type Ring {
  pub readonly program: Program,
  pub readonly capacity: Capacity,
  pub readonly first_address: Address,
  pub readonly position: Position,         // Where the path that it has been given ends.
  sealed: Deque<SealedSegment> = Deque(),  // The oldest is first.
  sealed_size: Size = 0,
  open: OpenSegment,
  open_bytes: List<u8>,
  // The open segment keeps this up to date. Unlike the segment's own, it outlasts a marker.
  pub readonly run_predictor: Predictor = Predictor.new(),
  pub readonly has_overwritten: Bool = false,
  pub readonly window: ProofOnly<Window>,
}
  // There's always room to seal the open segment.
  claim @room() >= max_ending_size
  claim @sealed_size == size_of(@sealed.items())
  claim every segment in @sealed.items() {
    marker_size + seal_size <= segment.bytes.size <= longest_segment(@capacity)
  }
  claim @open.is_sound(@run_predictor) and @open_bytes == @open.writer.written
  claim @open_bytes.size + max_ending_size <= longest_segment(@capacity)
  claim if @open.writer.bytes_wanted > 0 {
    counted = marker_interval(@capacity) - @open.writer.bytes_wanted
    counted <= @open_bytes.size - marker_size <= with_smashes(counted)
  }
  // Its segments are a true record of the newest part of all that it has been given.
  claim @window.is_valid(@program) and @window.draft == @open.draft()
  claim @window.run.addresses.size == @position.step and @window.run.address == @position.address
  claim @run_predictor.callers() == @window.run.newest_callers()
  claim @sealed.items().size == @window.sealed.size and every at, segment in @sealed.items() {
    is_segment(segment.bytes, @window.sealed[at].segment)
      and segment.end_step == @window.sealed[at].to.position.step
  }
  claim @has_overwritten == (@window.start().events() > 0)
  claim if @open.is_long_enough() { end_of(@window.run).events() > 0 }

spec fn size_of(segments: [SealedSegment]) -> Int { segments.sum(segment => segment.bytes.size) }

// The most bytes that packets can have, if this many of them count. A smash counts at least three.
spec fn with_smashes(counted: Int) -> Int { counted + counted * expected_size / 3 }

spec fn longest_segment(capacity: Capacity) -> Int {
  marker_size + with_smashes(marker_interval(capacity)) + room_for_event + expected_size
}

// Nothing is overwritten until space is short. This can lapse between overwriting for a marker and
// writing it, so it isn't one of the type's claims.
pub spec fn Ring.is_well_filled(self) -> Bool {
  not @has_overwritten or @room() < room_for_event + expected_size + longest_segment(@capacity)
}

pub fn Ring.new(program: Program, address: Address, capacity: Capacity) -> Ring {
  claim result.window == Window.after(program, Run { address })
  claim identical(result.program, program) and result.capacity == capacity

  position = Position { step: 0, address }
  var open_bytes = List<u8>()
  open = start_segment(edit open_bytes, program, position, capacity)
  proof starts_valid(program, address)
  Ring {
    program,
    capacity,
    first_address: address,
    position,
    open,
    open_bytes,
    window: proof_only(Window.after(program, Run { address })),
  }
}

// A segment only gets its number in a snapshot.
fn start_segment(
  edit out: List<u8>,
  program: Program,
  position: Position,
  capacity: Capacity,
) -> OpenSegment {
  writer = Writer.start(edit out, position, program.fingerprint, 0, marker_interval(capacity))
  OpenSegment { writer }
}

// Adds an instruction, once there's room for it.
internal inline fn Ring.ran(edit self, flow: Flow, next: Address) {
  proved require @is_ready_for(@run_predictor.judge(flow, next))
    and @position.step < Int.max_value()
  proved require @program.flow(@position.address) == flow
  proved require is_possible(@program, @position.address, next)
  claim @window == (old @window).ran(@program, next)
  claim if (old self).is_well_filled() { @is_well_filled() }

  @open.ran(edit @open_bytes, edit @run_predictor, flow, @position.address + 1, next)
  @position = Position { step: @position.step + 1, address: next }
  proof runs_validly(@window, @program, next)
  @window = proof_only(@window.ran(@program, next))
}

// Adds an interrupt, once there's room for it.
internal fn Ring.interrupted(edit self, handler: Address) {
  proved require @is_ready()
  claim @window == (old @window).interrupted(handler)
  claim if (old self).is_well_filled() { @is_well_filled() }

  @open.interrupted(edit @open_bytes, edit @run_predictor, @position.address, handler)
  @position.address = handler
  proof interrupts_validly(@window, @program, handler)
  @window = proof_only(@window.interrupted(handler))
}

// Whether the next instruction or interrupt can be added with nothing done first.
pub inline fn Ring.is_ready(self) -> Bool {
  not @open.is_long_enough() and @room() >= room_for_event
}

pub spec fn Ring.is_ready_for(self, smash: SmashedReturn?) -> Bool {
  not @open.is_long_enough() and @room() >= @open.room_for(smash)
}

inline fn Ring.room(self) -> Int { @capacity - room_for_gaps - @sealed_size - @open_bytes.size }

pub spec fn Ring.is_nearly_full(self) -> Bool { @room() < room_for_marked_event }

// The instruction of this step, if there's one, hasn't been overwritten.
pub spec fn Ring.holds(self, keep: Step?) -> Bool {
  if keep is some(step) { @window.start().position.step <= step } else { true }
}

// Makes room for the next instruction or interrupt. If that would lose the instruction of step
// `keep`, it changes nothing and returns false.
pub inline fn Ring.make_room(edit self, keep: Step?, smash: SmashedReturn? = none) -> Bool {
  (smash is none and @is_ready()) or @get_ready(keep, smash)
}

// Overwrites as few segments as it can, and writes any marker that's due.
fn Ring.get_ready(edit self, keep: Step?, smash: SmashedReturn?) -> Bool {
  claim if result { @is_ready_for(smash) } else { identical(self, old self) and @is_nearly_full() }
  claim result or keep is not none
  claim @window.run == (old @window).run
  claim if (old self).holds(keep) { @holds(keep) }
  claim if (old self).is_well_filled() { @is_well_filled() }

  is_marker_due = @open.is_long_enough()
  needed = if is_marker_due { room_for_marked_event } else { @open.room_for(smash) }
  var count = 0, room = @room()
  spec all = @sealed.items()
  while room < needed {
    invariant 0 <= count <= all.size and room == @room() + size_of(all[..count])
    invariant every fewer in 0..count { @room() + size_of(all[..fewer]) < needed }
    invariant if keep is some(step) {
      every at in 0..count { all[at].end_step <= step }
    }

    if keep is some(step) and step < @sealed[count].end_step { return false }
    room += @sealed[count].bytes.size
    count += 1
  }

  for done in 0..count {
    invariant @sealed.items() == all[done..]
    invariant if done == 0 {
      identical(self, old self)
    } else {
      @room() < needed + longest_segment(@capacity)
    }

    // The first loop checked each of these segments, so none has the step that's to be kept.
    invariant if (old self).holds(keep) { @holds(keep) }

    @overwrite_oldest()
  }

  if is_marker_due { @mark() }
  true
}

fn Ring.overwrite_oldest(edit self) {
  proved require @is_nearly_full()
  claim never panics
  claim @window.run == (old @window).run
  claim (old @sealed).items().first()?.end_step == @window.start().position.step

  oldest = @sealed.pop_front() else panic("one segment can't fill the ring")
  @sealed_size -= oldest.bytes.size
  @has_overwritten = true
  proof overwrites_validly(@window, @program)
  @window = proof_only(@window.without_oldest())
}

fn Ring.mark(edit self) {
  proved require @open.is_long_enough() and @room() >= room_for_marked_event
  claim @is_ready() and @window.run == (old @window).run
  claim @window.start() == (old @window).start()
  claim @open.steps == 0 and @room() <= (old self).room() - marker_size - seal_size

  bytes = @sealed_copy(:continued)
  @sealed_size += bytes.size
  @sealed.push_back(SealedSegment { bytes, end_step: @position.step })
  @open_bytes.clear()
  @open = start_segment(edit @open_bytes, @program, @position, @capacity)
  proof marks_validly(@window, @program)
  @window = proof_only(@window.marked(@program))
}

// The open segment's bytes, as they would be if it ended now.
fn Ring.sealed_copy(self, ending: Ending) -> List<u8> {
  claim is_segment(result, @window.draft.sealed(ending))
  claim seal_size <= result.size - @open_bytes.size <= max_ending_size

  var bytes = copy @open_bytes, writer = copy @open.writer
  writer.end(edit bytes, @open.steps, ending)
  bytes
}

// Returns what it holds, as a whole trace. If more has happened than it was given, `ran_on_to` is
// where the machine is now.
pub fn Ring.snapshot(self, ran_on_to: Position?) -> List<u8> {
  proved require @is_well_filled()
  spec spans = @window.spans(@program, if ran_on_to is none { :finished } else { :frozen })
  spec chain = segments_for(@program, @first_address, @window.start(), spans)

  claim segments_in(result) == match ran_on_to {
    some(end) => appended(chain, empty_at(@program, end, :finished))
    none => chain
  }

  claim result.size <= @capacity
  claim if @has_overwritten or @is_nearly_full() { 2 * result.size >= @capacity }

  var trace = Snapshot {}
  if @has_overwritten {
    trace.add(empty_segment(@program, Position { step: 0, address: @first_address }, :overwritten))
  }

  spec lead = trace.bytes.size
  for count, segment in @sealed {
    invariant trace.bytes.size == lead + size_of(@sealed.items()[..count])
    invariant segments_in(trace.bytes)
      == segments_for(@program, @first_address, @window.start(), @window.sealed[..count])

    trace.add(segment.bytes)
  }

  trace.add(@sealed_copy(if ran_on_to is none { :finished } else { :frozen }))
  if ran_on_to is some(end) { trace.add(empty_segment(@program, end, :finished)) }
  trace.bytes
}

// Each snapshot numbers its segments from 0. Numbers from the whole run would wrap, and then the
// first could seem to be behind the one before it, or to be the start of the run.
type Snapshot { bytes: List<u8> = [], next_number: SegmentNumber = 0 }
  claim @next_number == segments_in(@bytes).size % number_modulus

fn Snapshot.add(edit self, segment: [u8]) {
  proved require contents_of(segment) is some(contents) and is_segment(segment, contents)
  claim @bytes.size == old @bytes.size + segment.size
  claim if contents_of(segment) is some(contents) {
    segments_in(@bytes) == appended(segments_in(old @bytes), contents)
  }

  put_renumbered(edit @bytes, segment, @next_number)
  proof if contents_of(segment) is some(contents) {
    intact_segment_is_found(
      old @bytes,
      @bytes[old @bytes.size..],
      contents.renumbered(@next_number),
    )
  }

  @next_number = number_after(@next_number)
}

fn empty_segment(program: Program, position: Position, ending: Ending) -> List<u8> {
  claim is_segment(result, empty_at(program, position, ending))
  claim result.size == marker_size + seal_size

  var bytes = List<u8>()
  var writer = Writer.start(edit bytes, position, program.fingerprint, 0, 0)
  writer.end(edit bytes, 0, ending)
  bytes
}

// How a recorder cuts a run into segments, and what is then true of them.

import ../core/packets { Ending, SegmentNumber, max_segment_steps }
import ../core/program { Address, Program }
import ./decoding { Part, decoding, joined, joins_on, parts_for }
import ./draft { Draft, tracks_from_marker, tracks_instruction, tracks_interrupt, walks_on }
import ./finding { segments_in }
import ./format { Contents, Marker, number_modulus }
import ./path { Path, walk_of }
import ./run { Run, is_possible, joins_truly, stays_true }

// The segment is of this program, and its path is what really happened at those steps.
pub spec fn is_true_to(segment: Contents, program: Program, run: Run) -> Bool {
  end = walk_of(program, segment) else return false
  segment.marker.fingerprint == program.fingerprint
    and run.bears_out(end.path())
    and (segment.ending is not :finished
      or (end.step() == run.addresses.size and end.place.address == run.address))
}

// No segment overlaps a later one, and none comes after the end.
pub spec fn are_in_order(segments: [Contents]) -> Bool {
  every later in 0..segments.size {
    every at in 0..later {
      segments[at].end_step() <= segments[later].marker.start.step
        and segments[at].ending is not :finished
    }
  }
}

// The segments decode with no gap, to one path, and then to `after`.
pub spec fn decode_to(program: Program, segments: [Contents], path: Path, after: [Part]) -> Bool {
  read = decoding(program, segments)
  read.refusals == 0
    and read.step == path.addresses.size
    and path.first_step == 0
    and joined(read.parts) == parts_for(path) + after
}

pub spec data Recording {
  run: Run,
  sealed: List<Contents> = [],
  shown: Path = Path { first_step: 0 },  // The sealed segments' paths, end to end.
  draft: Draft? = none,
  next_number: SegmentNumber = 0,
  has_ever_overflowed: Bool = false,
  dropped: List<Int> = [],  // The steps that ran during an overflow.
}

// The marker of the segment that's open, or else the one that would open next.
pub spec fn Recording.marker(self, program: Program) -> Marker {
  @draft?.marker
    else Marker { start: @run.position(), fingerprint: program.fingerprint, number: @next_number }
}

// Each step before this one is in a sealed segment, unless it was dropped.
pub spec fn Recording.covers(self, end: Int) -> Bool {
  every step in 0..end {
    @dropped.has(step) or any segment in @sealed { segment.has_step(step) }
  }
}

pub spec fn Recording.is_valid(self, program: Program) -> Bool {
  opaque

  marker = @marker(program)
  @run.addresses.size <= Int.max_value()
    and marker.fingerprint == program.fingerprint
    and (if @draft is some(draft) {
      draft.tracks(program, @run) and @next_number == (marker.number + 1) % number_modulus
    } else {
      true
    })
    and @has_true_past(program, marker.start.step)
    and @covers(marker.start.step)
    and (@has_ever_overflowed or @is_unbroken(program))
}

spec fn Recording.has_true_past(self, program: Program, step: Int) -> Bool {
  are_in_order(@sealed) and every segment in @sealed {
    is_true_to(segment, program, @run)
      and segment.ending is not :finished
      and segment.end_step() <= step
  }
}

spec fn Recording.is_unbroken(self, program: Program) -> Bool {
  open_interrupts = if @draft?.walk(program) is some(progress) { progress.interrupts } else { [] }
  decode_to(program, @sealed, @shown, [])
    and decoding(program, @sealed).leads_to(@marker(program))
    and @run.bears_out(@shown)
    and @run.interrupts == @shown.interrupts + open_interrupts
}

// The segments of a whole trace. Each is true, none is missing, and with no overflow they decode to
// the whole run.
pub spec fn Recording.is_complete(self, program: Program) -> Bool {
  are_in_order(@sealed)
    and (every segment in @sealed { is_true_to(segment, program, @run) })
    and @sealed.last()?.ending == :finished
    and @covers(@run.addresses.size)
    and (@has_ever_overflowed
      or (decode_to(program, @sealed, @shown, [:end(@run.position())])
        and decoding(program, @sealed).is_finished()
        and @shown.addresses == @run.addresses
        and @shown.interrupts == @run.interrupts
        and @run.bears_out(@shown)))
}

pub proof fn starts_valid(program: Program, address: Address) {
  claim Recording { run: Run { address } }.is_valid(program)
}

pub spec fn Recording.opened(self, program: Program) -> Recording {
  Recording {
    ..self,
    draft: Draft { marker: @marker(program) },
    next_number: (@next_number + 1) % number_modulus,
  }
}

pub proof fn opens_validly(recording: Recording, program: Program) {
  require recording.is_valid(program), recording.draft is none
  claim recording.opened(program).is_valid(program)

  // The marker has the full position, so a walk from it starts in the right place.
  tracks_from_marker(program, recording.run, recording.marker(program))
}

pub spec fn Recording.ran(self, program: Program, next: Address) -> Recording {
  require if @draft is some(draft) { draft.steps < max_segment_steps }

  run = @run.ran(program, next)
  if @draft is some(draft) {
    Recording { ..self, run, draft: draft.ran(program, @run.address, next, @run.newest_callers()) }
  } else {
    Recording { ..self, run, has_ever_overflowed: true, dropped: @dropped + [@run.addresses.size] }
  }
}

pub proof fn runs_validly(recording: Recording, program: Program, next: Address) {
  require recording.is_valid(program), is_possible(program, recording.run.address, next)
  require if recording.draft is some(draft) { draft.steps < max_segment_steps }
  require recording.run.addresses.size < Int.max_value()

  spec later = recording.ran(program, next)
  claim later.is_valid(program)

  past_stays_true(recording, program, later.run)
  if recording.draft is some(draft) { tracks_instruction(program, recording.run, draft, next) }
}

pub spec fn Recording.interrupted(self, handler: Address) -> Recording {
  run = @run.interrupted(handler)
  if @draft is some(draft) {
    Recording { ..self, run, draft: draft.interrupted(@run.address, handler) }
  } else {
    Recording { ..self, run, has_ever_overflowed: true }
  }
}

pub proof fn interrupts_validly(recording: Recording, program: Program, handler: Address) {
  require recording.is_valid(program)

  spec later = recording.interrupted(handler)
  claim later.is_valid(program)

  past_stays_true(recording, program, later.run)
  if recording.draft is some(draft) { tracks_interrupt(program, recording.run, draft, handler) }
}

// What was true of the run is still true when more has happened.
proof fn past_stays_true(recording: Recording, program: Program, run: Run) {
  require recording.is_valid(program), run.follows(recording.run)
  claim every segment in recording.sealed { is_true_to(segment, program, run) }

  claim recording.has_ever_overflowed or run.bears_out(recording.shown)
}

pub spec fn Recording.ended(self, program: Program, ending: Ending) -> Recording {
  draft = @draft else return self
  Recording {
    ..self,
    sealed: @sealed + [draft.sealed(ending)],
    shown: if draft.walk(program) is some(progress) {
      @shown.then(progress.path())
    } else {
      @shown
    },
    draft: none,
    has_ever_overflowed: @has_ever_overflowed or ending is :overflowed | :overwritten | :frozen,
  }
}

pub spec fn Recording.finished(self, program: Program) -> Recording {
  claim result.is_like(self)

  (if @draft is none { @opened(program) } else { self }).ended(program, :finished)
}

// They differ only in where the segments begin and end.
pub spec fn Recording.is_like(self, other: Recording) -> Bool {
  @run == other.run
    and @has_ever_overflowed == other.has_ever_overflowed
    and @dropped == other.dropped
}

pub proof fn ends_validly(recording: Recording, program: Program, ending: Ending) {
  require recording.is_valid(program), recording.draft is not none

  spec later = recording.ended(program, ending)
  claim if ending is :finished { later.is_complete(program) } else { later.is_valid(program) }

  unfold recording.is_valid(program)
  unfold later.is_valid(program)
  if recording.draft is some(draft) and draft.walk(program) is some(end) {
    segment = draft.sealed(ending)
    unfold draft.tracks(program, recording.run)
    walks_on(program, draft, segment.packets)
    prove walk_of(program, segment) == end by { unfold walk_of(program, segment) }
    prove is_true_to(segment, program, recording.run)
    prove are_in_order(later.sealed)
    prove later.covers(recording.run.addresses.size) by {
      prove every step in segment.marker.start.step..segment.end_step() {
        later.sealed[recording.sealed.size].has_step(step)
      }
    }

    if not recording.has_ever_overflowed {
      read = decoding(program, recording.sealed)
      prove decoding(program, later.sealed) == read.after(program, segment)
      unfold read.after(program, segment)
      joins_truly(recording.run, recording.shown, end.path())
      joins_on(read.parts, [], recording.shown, end.path(), recording.run, recording.run.position())
      prove later.shown.addresses == recording.run.addresses by {
        unfold recording.run.bears_out(later.shown)
      }
    }
  }
}

// The bytes are a whole trace of this recording.
pub spec fn Recording.has_trace(self, program: Program, trace: [u8]) -> Bool {
  @is_complete(program) and segments_in(trace) == @sealed
}

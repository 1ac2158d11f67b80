// What a trace of a run decodes to, whether it arrives whole or not.

import ../core/program { Program }
import ../core/walk { RecordedReturn }
import ./decoding { Part, decoding, decoding_of, joined }
import ./finding { segments_in }
import ./format { Contents, number_modulus }
import ./recording { Recording, are_in_order, is_true_to }
import ./run { Run, joins_truly }

// The parts are exactly the run's instructions and interrupts, with no gap, and then its end.
pub spec fn is_whole_run(parts: [Part], run: Run) -> Bool {
  match parts {
    [:end(position)] => position == run.position() and run.addresses == [] and run.interrupts == []
    [:ran(path), :end(position)] => position == run.position()
      and path.addresses == run.addresses
      and path.interrupts == run.interrupts
      and run.bears_out(path)
    else => false
  }
}

// No part says anything that didn't happen, and each return that went astray in one is listed.
pub spec fn invents_nothing(parts: [Part], run: Run) -> Bool {
  every part in parts {
    match part {
      :ran(path) => run.bears_out(path)
      :gap(_) => true
      :end(position) => position == run.position()
    }
  }
}

pub spec fn are_true_to(segments: [Contents], program: Program, run: Run) -> Bool {
  every segment in segments { is_true_to(segment, program, run) }
}

// The step after the last part, if the first starts at 0 and each other where the one before it
// stopped.
pub spec fn steps_in(parts: [Part]) -> Int? {
  last = parts.last() else return 0
  (from, size) = match last {
    :ran(path) => (path.first_step, path.addresses.size)
    :gap(gap) => (gap.first_step, gap.steps else 0)
    :end(position) => (position.step, 0)
  }

  if steps_in(parts[..parts.size - 1]) == from { from + size } else { none }
}

// No step is skipped or given twice, and the last part is the end, or says that the rest is
// missing.
pub spec fn accounts_for_every_step(parts: [Part]) -> Bool {
  steps_in(parts) is not none
    and (parts.last() is some(:end(_)) or parts.last() is some(:gap(gap)) and gap.steps is none)
}

spec fn shows_damage(parts: [Part]) -> Bool {
  any part in parts { part is :gap(gap) and gap.cause is :damage }
}

// Nothing in the parts says that the trace is worth sending again.
pub spec fn looks_intact(parts: [Part]) -> Bool {
  parts.last() is some(:end(_)) and not shows_damage(parts)
}

spec fn are_numbered_from_zero(segments: [Contents]) -> Bool {
  every at in 0..segments.size { segments[at].marker.number == at % number_modulus }
}

// No number is left out, from the first segment of a run to the one that finishes it.
pub spec fn has_every_segment(segments: [Contents]) -> Bool {
  are_numbered_from_zero(segments) and segments.last()?.ending == :finished
}

pub spec fn shows_step(parts: [Part], step: Int) -> Bool {
  any part in parts { part is :ran(path) and path.has_step(step) }
}

pub spec fn lists_return(parts: [Part], listed: RecordedReturn) -> Bool {
  any part in parts { part is :ran(path) and path.returns.has(listed) }
}

// Whether `kept` is `all` with any of its items left out.
pub spec fn is_left_of(kept: [Contents], all: [Contents]) -> Bool {
  last = kept.last() else return true
  if all.is_empty() { return false }
  is_left_of(kept, all[..all.size - 1])
    or (last == all[all.size - 1] and is_left_of(kept[..kept.size - 1], all[..all.size - 1]))
}

// Each of the trace's segments is true to the run, and they're in order.
pub spec fn is_true_trace(trace: [u8], program: Program, run: Run) -> Bool {
  are_true_to(segments_in(trace), program, run) and are_in_order(segments_in(trace))
}

// Each of the run's other steps is in one of the trace's segments.
pub spec fn lacks_only(trace: [u8], dropped: [Int], run: Run) -> Bool {
  every step in 0..run.addresses.size {
    dropped.has(step) or any segment in segments_in(trace) { segment.has_step(step) }
  }
}

// The trace decodes to the whole run.
pub spec fn is_whole_trace(trace: [u8], program: Program, run: Run) -> Bool {
  whole = decoding_of(program, trace)
  whole.refusals == 0
    and whole.step == run.addresses.size
    and is_whole_run(joined(whole.closed()), run)
}

pub proof fn recorded_trace(recording: Recording, program: Program, trace: [u8]) {
  require recording.has_trace(program, trace)
  claim is_true_trace(trace, program, recording.run)
  claim lacks_only(trace, recording.dropped, recording.run)
  claim recording.has_ever_overflowed or is_whole_trace(trace, program, recording.run)
}

// In any order, and however many are lost or repeated, true segments decode to nothing false.
pub proof fn true_segments_invent_nothing(segments: [Contents], program: Program, run: Run) {
  require are_true_to(segments, program, run)

  spec parts = decoding(program, segments).closed()
  claim invents_nothing(parts, run) and invents_nothing(joined(parts), run)

  decodes_truly(segments, program, run)
  joins_all_truly(parts, run)
}

pub proof fn losing_some_keeps_order(kept: [Contents], all: [Contents]) {
  require is_left_of(kept, all), are_in_order(all)
  decreases all.size
  claim are_in_order(kept) and every segment in kept { all.has(segment) }

  if kept.size > 0 {
    earlier = all[..all.size - 1]
    losing_some_keeps_order(
      if is_left_of(kept, earlier) { kept } else { kept[..kept.size - 1] },
      earlier,
    )
  }
}

// True segments that come in order are all accepted, and each of their steps is shown.
pub proof fn true_segments_are_shown(segments: [Contents], program: Program, run: Run) {
  require are_true_to(segments, program, run), are_in_order(segments)

  spec read = decoding(program, segments)
  claim read.refusals == 0 and read.step <= run.addresses.size

  claim every step in 0..run.addresses.size {
    if any segment in segments { segment.has_step(step) } {
      shows_step(joined(read.closed()), step)
    }
  } by {
    decodes_in_order(segments, program, run, step)
    decodes_truly(segments, program, run)
    joining_shows_step(read.closed(), run, step)
  }
}

proof fn decodes_in_order(segments: [Contents], program: Program, run: Run, step: Int) {
  require are_true_to(segments, program, run), are_in_order(segments)

  spec read = decoding(program, segments)
  claim read.refusals == 0 and read.step <= run.addresses.size
  claim read.step == (segments.last()?.end_step() else 0)
    and read.is_finished() == (segments.last()?.ending == :finished)
  claim if any segment in segments { segment.has_step(step) } { shows_step(read.parts, step) }

  if segments.last() is some(last) {
    decodes_in_order(segments[..segments.size - 1], program, run, step)
  }
}

proof fn joining_shows_step(parts: [Part], run: Run, step: Int) {
  require invents_nothing(parts, run), paths_meet(parts)
  claim if shows_step(parts, step) { shows_step(joined(parts), step) }

  if parts.size > 0 {
    joining_shows_step(parts[..parts.size - 1], run, step)
    joins_all_truly(parts[..parts.size - 1], run)
  }
}

pub proof fn any_segments_are_accounted_for(segments: [Contents], program: Program) {
  claim accounts_for_every_step(joined(decoding(program, segments).closed()))

  decodes_consecutively(segments, program)
  joining_keeps_steps(decoding(program, segments).closed())
}

proof fn decodes_consecutively(segments: [Contents], program: Program) {
  spec read = decoding(program, segments)
  claim steps_in(read.parts) == read.step
  claim if read.is_finished() { read.parts.last() is some(:end(_)) }

  if segments.last() is some(last) {
    decodes_consecutively(segments[..segments.size - 1], program)
  }
}

proof fn joining_keeps_steps(parts: [Part]) {
  claim if steps_in(parts) is some(steps) { steps_in(joined(parts)) == steps }

  if parts.size > 0 { joining_keeps_steps(parts[..parts.size - 1]) }
}

pub proof fn only_whole_traces_look_intact(segments: [Contents], program: Program) {
  spec read = decoding(program, segments)
  claim if read.refusals == 0 and looks_intact(joined(read.closed())) {
    has_every_segment(segments)
  }

  skipped_numbers_show(segments, program)
  joining_shows_damage(read.closed())
}

proof fn skipped_numbers_show(segments: [Contents], program: Program) {
  spec read = decoding(program, segments)
  claim if read.refusals == 0 and not shows_damage(read.parts) {
    are_numbered_from_zero(segments)
      and read.last?.number == segments.last()?.marker.number
      and read.last?.ending == segments.last()?.ending
  }

  if segments.last() is some(last) {
    earlier = segments[..segments.size - 1]
    skipped_numbers_show(earlier, program)
  }
}

proof fn joining_shows_damage(parts: [Part]) {
  claim if shows_damage(parts) { shows_damage(joined(parts)) }

  if parts.size > 0 { joining_shows_damage(parts[..parts.size - 1]) }
}

// A path that comes straight after another starts where that one stopped.
spec fn paths_meet(parts: [Part]) -> Bool {
  every at in 1..parts.size {
    if parts[at - 1] is :ran(path) and parts[at] is :ran(more) {
      more.first_step == path.end_step()
    }
  }
}

proof fn decodes_truly(segments: [Contents], program: Program, run: Run) {
  require are_true_to(segments, program, run)

  spec read = decoding(program, segments)
  claim invents_nothing(read.parts, run) and paths_meet(read.parts)
  claim if read.parts.last() is some(:ran(path)) { path.end_step() == read.step }

  if segments.last() is some(last) { decodes_truly(segments[..segments.size - 1], program, run) }
}

proof fn joins_all_truly(parts: [Part], run: Run) {
  require invents_nothing(parts, run), paths_meet(parts)
  claim invents_nothing(joined(parts), run)
  claim if joined(parts).last() is some(:ran(path)) {
    parts.last() is some(:ran(last)) and last.end_step() == path.end_step()
  }

  if parts.last() is some(last) {
    earlier = parts[..parts.size - 1]
    joins_all_truly(earlier, run)

    // Two true paths that meet make one.
    if last is :ran(more) and joined(earlier).last() is some(:ran(path)) {
      joins_truly(run, path, more)
    }
  }
}

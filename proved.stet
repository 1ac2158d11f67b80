// The package's promises from end to end, as claims on functions that make the real calls. This
// file has no `pub module` line, so users can't import it.

import ./branchtrace {
  Address, DecodeError, History, Machine, Options, PathTooLong, Piece, Program, Recorder, Rig,
  Timer, decode, record,
}
import ./core/decoder { parts_of }
import ./core/history { kept_by, run_of, setup_of, start_of }
import ./core/recorder { drained_from, program_of, recording_of }
import ./core/rig { run_since }
import ./core/walk { RecordedReturn }
import ./model/decoding { decoding_of }
import ./model/finding { is_found_anywhere, segments_in, total_steps }
import ./model/format { Contents, is_segment }
import ./model/promises {
  accounts_for_every_step, any_segments_are_accounted_for, has_every_segment, invents_nothing,
  is_left_of, is_true_trace, is_whole_run, is_whole_trace, lacks_only, lists_return, looks_intact,
  losing_some_keeps_order, only_whole_traces_look_intact, recorded_trace, shows_step,
  true_segments_are_shown, true_segments_invent_nothing,
}
import ./model/run { Event, Run, run_after }
import ./model/snapshot { shows_newest }

// A machine's trace, through a port that keeps up, decodes to exactly what the machine did.
pub fn record_and_decode(
  edit machine: Machine,
  max_steps: Size,
  timer: Timer?,
  options: Options,
) -> List<Piece> fails DecodeError | PathTooLong {
  claim succeeds and is_whole_run(parts_of(result), run_since(old machine, machine))

  program = machine.program
  decode(program, record(edit machine, max_steps, Rig { timer, options }), max_steps)
}

// The port takes up to `early_bytes`, the caller may ask for a marker, the port takes up to
// `port_bytes`, and then the event happens.
pub data Turn { early_bytes: Size = 0, asks_for_marker: Bool, port_bytes: Size, event: Event }

// Any way to drive a Recorder.
pub data Session { program: Program, address: Address, options: Options, turns: List<Turn> }

// What really happened.
spec fn Session.run(self) -> Run { @run_before(@turns.size) }

spec fn Session.run_before(self, count: Int) -> Run {
  require 0 <= count <= @turns.size

  run_after(@program, @address, @turns[..count].map(turn => turn.event))
}

spec fn Session.keeps_up(self) -> Bool {
  every turn in @turns { turn.port_bytes >= @options.buffer_size }
}

// `dropped` has the steps that ran during an overflow.
pub data Recorded { trace: List<u8>, has_ever_overflowed: Bool, dropped: List<Int> }

pub fn Session.record(self) -> Recorded {
  spec run = @run()

  claim is_true_trace(result.trace, @program, run) and run.addresses.size <= @turns.size
  claim result.has_ever_overflowed or is_whole_trace(result.trace, @program, run)
  claim lacks_only(result.trace, result.dropped, run)

  // There's no overflow if the port keeps up.
  claim if @keeps_up() { not result.has_ever_overflowed }

  var recorder = Recorder.new(@program, @address, @options), trace = List<u8>()
  var has_ever_overflowed = false, dropped = List<Int>()
  for count, turn in @turns {
    invariant recording_of(recorder).run == @run_before(count)
      and @run_before(count).addresses.size <= count
    invariant recording_of(recorder).has_ever_overflowed == has_ever_overflowed
    invariant recording_of(recorder).dropped == dropped
    invariant drained_from(recorder) == trace and identical(program_of(recorder), @program)
    invariant if @keeps_up() { not has_ever_overflowed }

    recorder.drain(edit trace, turn.early_bytes)
    if turn.asks_for_marker { recorder.mark() }
    recorder.drain(edit trace, turn.port_bytes)
    prove @run_before(count + 1) == @run_before(count).after(@program, turn.event)
    match turn.event {
      :ran(next) => {
        recorder.ran(next) catch _ { continue }
        if recorder.has_overflowed() { dropped.push(recorder.position.step - 1) }
      }
      :interrupted(handler) => recorder.interrupted(handler)
    }

    has_ever_overflowed = has_ever_overflowed or recorder.has_overflowed()
  }

  spec recording = recording_of(recorder).finished(@program)
  recorder.finish(edit trace)
  proof recorded_trace(recording, @program, trace)
  Recorded { trace, has_ever_overflowed, dropped }
}

// An unbroken trace decodes to exactly what ran. It returns none after an overflow.
pub fn decode_unbroken(session: Session) -> List<Piece>? fails DecodeError | PathTooLong {
  claim succeeds
  claim if succeeds and result is some(pieces) { is_whole_run(parts_of(pieces), session.run()) }

  recorded = session.record()
  if recorded.has_ever_overflowed { return none }
  decode(session.program, recorded.trace, max_steps: session.turns.size)
}

// Whatever bytes arrive, nothing is shown that didn't happen, as long as each segment among them
// that passes its checksum is one that the recorder wrote. That covers each return that's listed,
// and its predicted address (`Run.bears_out`).
pub proof fn nothing_is_invented(session: Session, arrived: [u8], max_steps: Size) {
  claim if session.record() returns sent
      and (every segment in segments_in(arrived) { segments_in(sent.trace).has(segment) })
      and decode(session.program, arrived, max_steps) returns pieces {
    invents_nothing(parts_of(pieces), session.run())
  } by {
    true_segments_invent_nothing(segments_in(arrived), session.program, session.run())
  }
}

// Whatever bytes arrive, each step that isn't shown is inside a gap.
pub proof fn missing_steps_are_marked(program: Program, arrived: [u8], max_steps: Size) {
  claim if decode(program, arrived, max_steps) returns pieces {
    accounts_for_every_step(parts_of(pieces))
  }

  any_segments_are_accounted_for(segments_in(arrived), program)
}

// Whatever bytes arrive, a trace or a snapshot that has lost a segment never looks intact, as far
// as the segments' numbers can tell.
pub proof fn no_loss_is_hidden(program: Program, arrived: [u8], max_steps: Size) {
  claim if decode(program, arrived, max_steps) returns pieces and looks_intact(parts_of(pieces)) {
    has_every_segment(segments_in(arrived))
  }

  only_whole_traces_look_intact(segments_in(arrived), program)
}

// Whatever bytes arrive, a caller who gives no limit gets at most 100,000,000 instructions, and is
// only told that a path is too long if it goes beyond that.
pub fn decode_by_default(program: Program, arrived: [u8]) -> List<Piece>
    fails DecodeError | PathTooLong {
  claim if succeeds { total_steps(segments_in(arrived)) <= 100_000_000 }
  claim if fails PathTooLong(_) { decoding_of(program, arrived).step > 100_000_000 }

  decode(program, arrived)
}

// If the trace arrives as it was sent, all that's missing is what ran during an overflow.
pub fn decode_overflowed(session: Session) -> (List<Piece>, List<Int>)
    fails DecodeError | PathTooLong {
  claim succeeds
  claim if succeeds and result is (pieces, dropped) {
    invents_nothing(parts_of(pieces), session.run())
      and every step in 0..session.run().addresses.size {
        dropped.has(step) or shows_step(parts_of(pieces), step)
      }
  }

  recorded = session.record()
  proof true_segments_invent_nothing(segments_in(recorded.trace), session.program, session.run())
  proof true_segments_are_shown(segments_in(recorded.trace), session.program, session.run())
  (decode(session.program, recorded.trace, max_steps: session.turns.size), recorded.dropped)
}

// Decoding resumes at the next marker. Whatever was lost or garbled around it, a segment that
// arrives intact has each of its steps shown, unless segments were forged, repeated or reordered.
pub proof fn intact_segment_is_shown(
  session: Session,
  arrived: [u8],
  from: Size,
  to: Size,
  segment: Contents,
) {
  require from <= to <= arrived.size, is_segment(arrived[from..to], segment)
  claim if session.record() returns sent
      and is_left_of(segments_in(arrived), segments_in(sent.trace)) {
    decode(session.program, arrived, max_steps: session.turns.size) returns pieces
      and every step in segment.marker.start.step..segment.end_step() {
        shows_step(parts_of(pieces), step)
      }
  } by {
    is_found_anywhere(arrived, from, to, segment)
    losing_some_keeps_order(segments_in(arrived), segments_in(session.record().trace))
    true_segments_are_shown(segments_in(arrived), session.program, session.run())
  }
}

// These hold of any History, at any moment, however it has been driven.
pub fn decode_snapshot(history: History, program: Program) -> List<Piece>
    fails DecodeError | PathTooLong {
  require history.position.step <= Size.largest()
  proved require identical(program, setup_of(history).program)

  // It shows exactly what ran, with no hole, up to the freeze, and all else is in a gap.
  claim succeeds
    and shows_newest(parts_of(result), start_of(history), kept_by(history), run_of(history))

  // The evidence is never lost.
  claim if succeeds and history.firing is some(firing) { shows_step(parts_of(result), firing.step) }

  // The snapshot alone says all that the firing does about a smashed return.
  claim if succeeds and history.firing is some(firing) and firing.cause is :smashed_return(smash) {
    lists_return(parts_of(result), RecordedReturn {
      step: firing.step,
      predicted: smash.expected,
      to: smash.to,
    })
  }

  decode(program, history.snapshot(), max_steps: history.position.step)
}

// A snapshot fits. It leaves out an older step, or one of the further steps that were asked for,
// only once it fills half of the capacity.
pub proof fn space_is_put_to_use(history: History) {
  spec setup = setup_of(history)
  spec (kept, run) = (kept_by(history), run_of(history))

  claim history.snapshot().size <= setup.capacity
  claim if start_of(history).events() > 0 { 2 * history.snapshot().size >= setup.capacity }
  claim if history.firing is some(firing) {
    wanted = firing.step + 1 + setup.triggers.further_steps
    kept.addresses.size <= wanted
      and (kept.addresses.size == wanted
        or kept == run
        or 2 * history.snapshot().size >= setup.capacity)
  } else {
    kept == run
  }
}

// A damaged snapshot invents nothing, on the same condition as any other trace.
pub proof fn snapshot_invents_nothing(history: History, arrived: [u8], max_steps: Size) {
  spec program = setup_of(history).program
  claim if history.snapshot() returns sent
      and (every segment in segments_in(arrived) { segments_in(sent).has(segment) })
      and decode(program, arrived, max_steps) returns pieces {
    invents_nothing(parts_of(pieces), run_of(history))
  } by {
    true_segments_invent_nothing(segments_in(arrived), program, run_of(history))
  }
}

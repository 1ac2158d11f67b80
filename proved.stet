// The package's promises from end to end, as claims on functions that make the real calls. This
// file has no `pub module` line, so users can't import it.

import ./branchtrace {
  Address, DecodeError, Options, PathTooLong, Piece, Program, Recorder, decode,
}
import ./core/decoder { parts_of }
import ./core/recorder { drained_from, options_of, program_of, recording_of }
import ./model/finding { segments_in }
import ./model/promises {
  invents_nothing, is_true_trace, is_whole_run, is_whole_trace, recorded_trace,
  true_segments_invent_nothing,
}
import ./model/run { Event, Run, run_after }

// The port takes up to `port_bytes`, the caller may ask for a marker, and then the event happens.
pub data Turn { port_bytes: Size, asks_for_marker: Bool, event: Event }

// Any way to drive a Recorder.
pub data Session { program: Program, address: Address, options: Options, turns: List<Turn> }

// What really happened.
spec fn Session.run(self) -> Run { @run_before(@turns.size) }

spec fn Session.run_before(self, count: Int) -> Run {
  require 0 <= count <= @turns.size

  run_after(@program, @address, @turns[..count].map(turn => turn.event))
}

spec fn Session.keeps_up(self) -> Bool {
  every turn in @turns { turn.port_bytes >= @options.buffer_size }
}

pub data Recorded { trace: List<u8>, has_overflowed: Bool }

pub fn Session.record(self) -> Recorded {
  spec run = @run()

  claim is_true_trace(result.trace, @program, run) and run.addresses.size <= @turns.size
  claim result.has_overflowed or is_whole_trace(result.trace, @program, run)

  // There's no overflow if the port keeps up.
  claim if @keeps_up() { not result.has_overflowed }

  var recorder = Recorder.new(@program, @address, @options), trace = List<u8>()
  var has_overflowed = false
  for count, turn in @turns {
    invariant recording_of(recorder).run == @run_before(count)
      and @run_before(count).addresses.size <= count
    invariant recording_of(recorder).has_overflowed == has_overflowed
    invariant drained_from(recorder) == trace and identical(program_of(recorder), @program)
    invariant options_of(recorder) == @options
    invariant if @keeps_up() { not has_overflowed }

    if turn.asks_for_marker { recorder.mark() }
    recorder.drain(edit trace, turn.port_bytes)
    prove @run_before(count + 1) == @run_before(count).after(@program, turn.event)
    match turn.event {
      :ran(next) => recorder.ran(next) catch _ { continue }
      :interrupted(handler) => recorder.interrupted(handler)
    }

    has_overflowed = has_overflowed or recorder.has_overflowed()
  }

  spec recording = recording_of(recorder).finished(@program)
  recorder.finish(edit trace)
  proof recorded_trace(recording, @program, trace)
  Recorded { trace, has_overflowed }
}

// An unbroken trace decodes to exactly what ran. It returns none after an overflow.
pub fn decode_unbroken(session: Session) -> List<Piece>? fails DecodeError | PathTooLong {
  claim succeeds
  claim if succeeds and result is some(pieces) { is_whole_run(parts_of(pieces), session.run()) }

  recorded = session.record()
  if recorded.has_overflowed { return none }
  decode(session.program, recorded.trace, max_steps: session.turns.size)
}

// Whatever bytes arrive, nothing is shown that didn't happen, as long as each segment among them
// that passes its checksum is one that the recorder wrote.
pub proof fn nothing_is_invented(session: Session, arrived: [u8], max_steps: Size) {
  claim if session.record() returns sent
      and (every segment in segments_in(arrived) { segments_in(sent.trace).has(segment) })
      and decode(session.program, arrived, max_steps) returns pieces {
    invents_nothing(parts_of(pieces), session.run())
  } by {
    true_segments_invent_nothing(segments_in(arrived), session.program, session.run())
  }
}

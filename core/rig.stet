// Wires a machine to a timer, and to a recorder with its trace port, or else to a history.

must only panic explicitly

import ../model/promises { is_true_trace, is_whole_trace, recorded_trace }
import ../model/run { Run, run_after }
import ./history { History, Setup, Triggers, run_of, setup_of }
import ./machine { Machine, events_of }
import ./packets { Position }
import ./program { Address }
import ./recorder { Options, Recorder, drained_from, program_of, recording_of }
import ./ring { Capacity }

// A number of instructions.
pub type Period = Size where it > 0

pub data Timer { period: Period, handler: Address }

pub data Rig {
  timer: Timer? = none,
  // The port carries a byte in the time that this many instructions take. With none, it always
  // keeps up, so nothing is lost.
  steps_per_byte: Period? = none,
  options: Options = Options {},
}

// What a machine has done since it was `earlier`.
pub spec fn run_since(earlier: Machine, machine: Machine) -> Run {
  events = events_of(machine)
  run_after(earlier.program, earlier.address, events[min(events_of(earlier).size, events.size)..])
}

// Runs the machine until it stops, or for `max_steps` instructions, and returns the trace.
pub fn record(edit machine: Machine, max_steps: Size, rig: Rig) -> List<u8> {
  claim is_true_trace(result, (old machine).program, run_since(old machine, machine))
    and run_since(old machine, machine).address == machine.address
  claim if rig.steps_per_byte is none {
    is_whole_trace(result, (old machine).program, run_since(old machine, machine))
  }

  claim run_since(old machine, machine).addresses.size == max_steps
    or (run_since(old machine, machine).addresses.size < max_steps and machine.stop is not none)

  var recorder = Recorder.new(machine.program, machine.address, rig.options), trace = List<u8>()
  var since_interrupt = 0, since_byte = 0
  for steps in 0..max_steps {
    invariant recording_of(recorder).run == run_since(old machine, machine)
    invariant recorder.position == Position { step: steps, address: machine.address }
    invariant drained_from(recorder) == trace
    invariant rig.steps_per_byte is not none or not recording_of(recorder).has_ever_overflowed

    if rig.timer is some(timer) and since_interrupt == timer.period {
      if not machine.interrupt(timer.handler) { break }
      rig.keep_up(edit recorder, edit trace)
      recorder.interrupted(timer.handler)
      since_interrupt = 0
    }

    rig.keep_up(edit recorder, edit trace)
    if since_byte == rig.steps_per_byte {
      recorder.drain(edit trace, 1)
      since_byte = 0
    }

    if not machine.step() { break }
    recorder.ran(machine.address) catch _ { panic("the machine only goes where its code leads") }
    since_interrupt += 1
    since_byte += 1
  }

  spec recording = recording_of(recorder).finished(machine.program)
  recorder.finish(edit trace)
  proof recorded_trace(recording, machine.program, trace)
  trace
}

// A port that always keeps up has emptied the buffer before each instruction and each interrupt.
inline fn Rig.keep_up(self, edit recorder: Recorder, edit trace: List<u8>) {
  if @steps_per_byte is none and recorder.pending() > 0 { recorder.drain(edit trace) }
}

// Runs the machine until it stops, or for `max_steps` instructions, and returns its history.
pub fn record_history(
  edit machine: Machine,
  max_steps: Size,
  capacity: Capacity,
  triggers: Triggers,
  timer: Timer?,
) -> History {
  claim run_of(result) == run_since(old machine, machine)
    and result.position.address == machine.address
  claim identical(setup_of(result), Setup { program: (old machine).program, capacity, triggers })
  claim result.position.step == max_steps
    or (result.position.step < max_steps and machine.stop is not none)

  var history = History.new(machine.program, machine.address, capacity, triggers)
  var since_interrupt = 0
  for steps in 0..max_steps {
    invariant run_of(history) == run_since(old machine, machine)
    invariant history.position == Position { step: steps, address: machine.address }
    invariant identical(setup_of(history), Setup { program: machine.program, capacity, triggers })

    if timer is some(Timer { period, handler }) and since_interrupt == period {
      if not machine.interrupt(handler) { break }
      history.interrupted(handler)
      since_interrupt = 0
    }

    if not machine.step() { break }
    history.ran(machine.address) catch _ { panic("the machine only goes where its code leads") }
    since_interrupt += 1
  }

  history
}

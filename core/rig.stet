// Wires a machine to a recorder, a timer and a trace port.

must only panic explicitly

import ./machine { Machine }
import ./program { Address }
import ./recorder { Options, Recorder }

// A number of instructions.
pub type Period = Size where it > 0

pub data Timer { period: Period, handler: Address }

pub data Rig {
  timer: Timer? = none,
  // The port carries a byte in the time that this many instructions take. With none, it always
  // keeps up, so nothing is lost.
  steps_per_byte: Period? = none,
  options: Options = Options {},
}

// Runs the machine until it stops, or for `max_steps` instructions, and returns the trace.
pub fn record(edit machine: Machine, max_steps: Size, rig: Rig) -> List<u8> {
  var recorder = Recorder.new(machine.program, machine.address, rig.options), trace = List<u8>()
  var since_interrupt = 0, since_byte = 0
  for _ in 0..max_steps {
    if rig.timer is some(timer) and since_interrupt == timer.period {
      if not machine.interrupt(timer.handler) { break }
      rig.keep_up(edit recorder, edit trace)
      recorder.interrupted(timer.handler)
      since_interrupt = 0
    }

    rig.keep_up(edit recorder, edit trace)
    if since_byte == rig.steps_per_byte {
      recorder.drain(edit trace, 1)
      since_byte = 0
    }

    if not machine.step() { break }
    recorder.ran(machine.address) catch _ { panic("the machine only goes where its code leads") }
    since_interrupt += 1
    since_byte += 1
  }

  recorder.finish(edit trace)
  trace
}

// A port that always keeps up has emptied the buffer before each instruction and each interrupt.
inline fn Rig.keep_up(self, edit recorder: Recorder, edit trace: List<u8>) {
  if @steps_per_byte is none and recorder.pending() > 0 { recorder.drain(edit trace) }
}

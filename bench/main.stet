// Times the recorder and the decoder on a long run, and checks every address that's decoded.
// Its argument is how many million instructions to run.

import branchtrace { Address, Decoder, Instruction, Machine, Program, Recorder }

// Each pass makes a random number, branches on it twice, and calls one of two functions by it.
const firmware: List<Instruction> = [
  :set(2, 1_664_525),
  :set(3, 0x8000_0000),
  :set(5, 20),
  :set(6, 2),
  :compute(:multiply, 1, 1, 2),  // 4
  :add_constant(1, 1_013_904_223),
  :branch(:less, 1, 3, 8),
  :add_constant(4, 1),
  :set(8, 5),            // 8
  :add_constant(8, -1),  // 9
  :compute(:add, 9, 9, 8),
  :compute(:bit_xor, 9, 9, 1),
  :branch(:not_equal, 8, 0, 9),
  :compute(:shift_right, 7, 1, 5),
  :compute(:bit_and, 7, 7, 6),
  :add_constant(7, 18),
  :call_indirect(7),
  :jump(4),
  :add_constant(10, 1),  // 18
  :ret,
  :add_constant(11, 1),  // 20, which also handles the timer.
  :ret,
]

const batch_size = 1_000_000
const handler: Address = 20

data Mismatch { step: Int }

fn main() -> u8 {
  [argument] = Env.args() else return usage()
  batches = argument.to_int() else return usage()
  if batches < 1 { return usage() }

  program = Program.new(0, firmware)
  var machine = Machine.new(program, 64), recorder = Recorder.new(program, 0)
  var decoder = Decoder.new(program)
  var path = List<Address>(), trace = List<u8>(), trace_size = 0, recording = 0s, decoding = 0s
  for _ in 0..batches {
    // The path has each instruction's address, and then the one that the machine goes on from.
    first_step = recorder.position.step
    if not machine.interrupt(handler) { panic("the stack has room") }
    path.clear()
    path.push(machine.address)
    while path.size <= batch_size and machine.step() { path.push(machine.address) }

    started = Clock.monotonic()
    trace.clear()
    record_batch(edit recorder, path[1..], edit trace)
    recorded = Clock.monotonic()
    decoder.push(trace)
    while decoder.next() is some(piece) {
      :ran(stretch) = piece else fail Mismatch { step: decoder.step }
      if stretch.addresses != path[stretch.first_step - first_step..decoder.step - first_step] {
        fail Mismatch { step: stretch.first_step }
      }
    }

    if decoder.step != first_step + batch_size { fail Mismatch { step: decoder.step } }
    recording += recorded - started
    decoding += Clock.monotonic() - recorded
    trace_size += trace.size
  }

  steps = F64(decoder.step)
  Console.print("{decoder.step} instructions decoded exactly")
  Console.print("{(F64(trace_size) * 8.0 / steps).to_fixed(2)} bits an instruction")
  Console.print(
    "recording: {(recording.float_seconds() * 1e9 / steps).to_fixed(2)} ns an instruction"
  )
  Console.print(
    "decoding:  {(decoding.float_seconds() * 1e9 / steps).to_fixed(2)} ns an instruction"
  )
  0
}

fn record_batch(edit recorder: Recorder, nexts: [Address], edit trace: List<u8>) {
  recorder.interrupted(handler)
  for next in nexts {
    recorder.ran(next)
    if recorder.pending() >= 128 { recorder.drain(edit trace) }
  }

  recorder.mark()
  recorder.drain(edit trace)
}

fn usage() -> u8 {
  Log.line("usage: bench MILLIONS_OF_INSTRUCTIONS")
  2
}

// Runs that are too long for an ordinary test.

import branchtrace { Decoder, Options, Position, Program, Recorder, decode }

data Wrong { what: Text }

fn main() {
  program = Program.new(0, [:branch(:less, 0, 1, 0), :jump(0)])
  long_backlog(program)
  endless_noise(program)
  interrupt_storm(program)
  Console.print("ok")
}

// The whole trace waits in the buffer, and then trickles to the decoder a byte at a time.
fn long_backlog(program: Program) {
  steps = 20_000_000
  var recorder = Recorder.new(program, 0, Options { buffer_size: 1 << 30 })
  for _ in 0..steps { recorder.ran(0) }
  recorder.mark()

  var decoder = Decoder.new(program), byte = List<u8>()
  while recorder.pending() > 0 {
    byte.clear()
    recorder.drain(edit byte, 1)
    decoder.push(byte)
    while decoder.next() is some(piece) {
      if not (piece is :ran(stretch) and stretch.addresses.all(address => address == 0)) {
        fail Wrong { what: "a piece before step {decoder.step}" }
      }
    }
  }

  if decoder.step != steps { fail Wrong { what: "the number of steps, {decoder.step}" } }
}

// Megabytes of false markers, false seals or neither mustn't be searched again for each one.
fn endless_noise(program: Program) {
  for byte in [u8(0), 0xfe, 0xff] {
    var trace = List.filled(20_000_000, byte)
    Recorder.new(program, 1).finish(edit trace)
    if decode(program, trace) != [:end(Position { step: 0, address: 1 })] {
      fail Wrong { what: "the path after a run of {byte}" }
    }
  }
}

// Interrupts alone fill the longest segment that there can be, and the decoder has to wait for it.
fn interrupt_storm(program: Program) {
  count = 3_000_000
  var recorder = Recorder.new(program, 0, Options { marker_interval: 1 << 40 }), trace = List<u8>()
  for at in 0..count {
    recorder.interrupted(u32(at % 2) << 31)
    recorder.drain(edit trace)
  }

  recorder.finish(edit trace)
  var decoder = Decoder.new(program), sizes = List<Int>()
  for chunk in trace.chunks(4096) {
    decoder.push(chunk)
    while decoder.next() is some(piece) {
      if piece is :gap(_) { fail Wrong { what: "a gap among the interrupts" } }
      if piece is :ran(stretch) { sizes.push(stretch.interrupts.size) }
    }
  }

  if sizes.size != 2 or sizes.sum() != count { fail Wrong { what: "the interrupts, {sizes}" } }
}

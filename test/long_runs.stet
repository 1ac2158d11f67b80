// Runs that are too long for an ordinary test.

import branchtrace { Decoder, Gap, History, Options, Position, Program, Recorder, Triggers, decode }

data Wrong { what: Text }

fn main() {
  program = Program.new(0, [:branch(:less, 0, 1, 0), :jump(0)])
  long_backlog(program)
  endless_noise(program)
  interrupt_storm(program)
  storm_after_smashes()
  large_history(program)
  quiet_history()
  Console.print("ok")
}

// The whole trace waits in the buffer, and then trickles to the decoder a byte at a time.
fn long_backlog(program: Program) {
  steps = 20_000_000
  var recorder = Recorder.new(program, 0, Options { buffer_size: 1 << 30 })
  for _ in 0..steps { recorder.ran(0) }
  recorder.mark()

  var decoder = Decoder.new(program), byte = List<u8>()
  while recorder.pending() > 0 {
    byte.clear()
    recorder.drain(edit byte, 1)
    decoder.push(byte)
    while decoder.next() is some(piece) {
      if not (piece is :ran(stretch) and stretch.addresses.all(address => address == 0)) {
        fail Wrong { what: "a piece before step {decoder.step}" }
      }
    }
  }

  if decoder.step != steps { fail Wrong { what: "the number of steps, {decoder.step}" } }
}

// Megabytes of false markers, false seals or neither mustn't be searched again for each one.
fn endless_noise(program: Program) {
  for byte in [u8(0), 0xfe, 0xff] {
    var trace = List.filled(20_000_000, byte)
    Recorder.new(program, 1).finish(edit trace)
    if decode(program, trace) != [:end(Position { step: 0, address: 1 })] {
      fail Wrong { what: "the path after a run of {byte}" }
    }
  }
}

// Interrupts alone fill the longest segment that there can be, and the decoder has to wait for it.
fn interrupt_storm(program: Program) {
  count = 3_000_000
  var recorder = Recorder.new(program, 0, Options { marker_interval: 1 << 40 }), trace = List<u8>()
  for at in 0..count {
    recorder.interrupted(u32(at % 2) << 31)
    recorder.drain(edit trace)
  }

  recorder.finish(edit trace)
  var decoder = Decoder.new(program), sizes = List<Int>()
  for chunk in trace.chunks(4096) {
    decoder.push(chunk)
    while decoder.next() is some(piece) {
      if piece is :gap(_) { fail Wrong { what: "a gap among the interrupts" } }
      if piece is :ran(stretch) { sizes.push(stretch.interrupts.size) }
    }
  }

  if sizes.size != 2 or sizes.sum() != count { fail Wrong { what: "the interrupts, {sizes}" } }
}

// The longest segment is longer still if it has a smash for each call that's remembered.
fn storm_after_smashes() {
  program = Program.new(0, [:ret, :ret])
  var recorder =
    Recorder.new(program, 0, Options { buffer_size: 1 << 30, marker_interval: 1 << 40 })
  for _ in 0..32 { recorder.interrupted(0) }
  recorder.mark()
  for _ in 0..32 { recorder.ran(1) }
  for at in 0..3_000_000 { recorder.interrupted(u32(at % 2) << 31) }
  var trace = List<u8>()
  recorder.finish(edit trace)
  if not (decode(program, trace) is [:ran(stretch), :end(_)]
      and stretch.returns.count(listed => listed.predicted == 0) == 32) {
    fail Wrong { what: "the smashes in the longest segment" }
  }
}

// The snapshot has so many segments that their numbers wrap, and no steps to put them in order.
fn large_history(program: Program) {
  capacity = 20_000_000
  var history = History.new(program, 0, capacity)
  for at in 0..4_000_000 { history.interrupted(u32(at % 2) << 31) }
  snapshot = history.snapshot()
  if snapshot.size > capacity or snapshot.count(byte => byte == 0xff) <= 1 << 14 {
    fail Wrong { what: "the large snapshot's size, {snapshot.size}" }
  }

  if not (decode(program, snapshot) is [:gap(gap), :ran(_), :end(_)]
      and gap == Gap { first_step: 0, steps: 0, cause: :overwritten }) {
    fail Wrong { what: "the large snapshot's pieces" }
  }
}

// A loop that sends no packets fills a history with markers alone, both before and after it fires.
fn quiet_history() {
  program = Program.new(0, [:jump(0), :jump(1)])
  steps = 20_000_000
  var history = History.new(program, 0, 512, Triggers { address: 1, further_steps: steps })
  for _ in 0..steps { history.ran(0) }
  history.interrupted(1)
  for _ in 0..steps { history.ran(1) }
  snapshot = history.snapshot()
  if not (256 <= snapshot.size <= 512) {
    fail Wrong { what: "the quiet snapshot's size, {snapshot.size}" }
  }

  if not (decode(program, snapshot) is [:gap(before), :ran(stretch), :gap(after), :end(_)]
      and before.cause is :overwritten
      and after.cause is :frozen
      and stretch.addresses.get(steps - stretch.first_step) == 1) {
    fail Wrong { what: "the quiet snapshot's pieces" }
  }
}

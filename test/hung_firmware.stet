// Small traces that stand for very long paths, at and beyond `decode`'s default limit.

import branchtrace { Decoder, PathTooLong, Piece, Position, Program, Recorder, decode }

data Wrong { what: Text }

const limit = 100_000_000

fn main() {
  program = Program.new(0, [:jump(0)])
  check_whole(decode(program, trace_of(program, limit)), limit)

  one_more = trace_of(program, limit + 1)
  check_too_long(program, one_more)
  check_whole(decode(program, one_more, max_steps: limit + 1), limit + 1)

  billion = trace_of(program, 1_000_000_000)
  if billion.size != 30_528 {
    fail Wrong { what: "the size of a billion steps, {billion.size}" }
  }

  check_too_long(program, billion)
  check_streams(program, billion, 1_000_000_000)
  Console.print("ok")
}

fn trace_of(program: Program, steps: Size) -> List<u8> {
  var recorder = Recorder.new(program, 0), trace = List<u8>()
  for step in 0..steps {
    recorder.ran(0)
    if step % 100_000 == 0 { recorder.drain(edit trace) }
  }

  recorder.finish(edit trace)
  trace
}

fn check_whole(pieces: [Piece], steps: Size) {
  if not (pieces is [:ran(stretch), :end(end)]
      and stretch.addresses.size == steps
      and stretch.addresses.all(address => address == 0)
      and end == Position { step: steps, address: 0 }) {
    fail Wrong { what: "the path of {steps} steps" }
  }
}

fn check_too_long(program: Program, trace: [u8]) {
  _ = decode(program, trace) catch PathTooLong(error) {
    if error.max_steps == limit { return }
    fail Wrong { what: "the limit that's named, {error.max_steps}" }
  }

  fail Wrong { what: "a path beyond the default limit was decoded" }
}

fn check_streams(program: Program, trace: [u8], steps: Size) {
  var decoder = Decoder.new(program), shown = 0
  decoder.push(trace)
  while decoder.next() is some(piece) {
    if piece is :ran(stretch) { shown += stretch.addresses.size }
  }

  if shown != steps {
    fail Wrong { what: "the number of steps that were streamed, {shown}" }
  }
}

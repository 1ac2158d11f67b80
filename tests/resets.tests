// Captures that go on while the firmware resets, and so hold more than one run.

import branchtrace { DecodeError, Decoder, Piece, Program, Recorder, decode }
import ./samples { code, end, gap, listed, ran, spins }

type Answer = piece(Piece) | refused(DecodeError)

// Adds what a Decoder gives a caller who carries on after each failure.
fn ask(edit decoder: Decoder, edit answers: List<Answer>) {
  loop {
    piece = decoder.next() catch error {
      answers.push(:refused(error))
      continue
    }

    answers.push(:piece(piece else return))
  }
}

fn streamed(program: Program, capture: [u8], chunk_size: Size) -> List<Answer> {
  var decoder = Decoder.new(program), answers = List<Answer>()
  for chunk in capture.chunks(chunk_size) {
    decoder.push(chunk)
    ask(edit decoder, edit answers)
  }

  decoder.close()
  ask(edit decoder, edit answers)
  answers
}

// The first run is cut off just after a marker. The second gets further, and smashes its return.
fn two_runs() -> List<u8> {
  var first = Recorder.new(code(), 0), second = Recorder.new(code(), 0), capture = List<u8>()
  for next in spins(10) {
    first.ran(next)
    second.ran(next)
  }

  expect first.mark() and second.mark()
  first.drain(edit capture)
  expect capture.size == 56
  for next in spins(10) + [4, 2] { second.ran(next) }
  second.finish(edit capture)
  expect capture.size == 56 + 75
  capture
}

test "after a reset, a Decoder refuses each segment of the second run" {
  expect streamed(code(), two_runs(), each(1..132)) == [
    :piece(ran(0, [0] + spins(9))),
    :refused(:another_run(56)),
    :refused(:another_run(90)),
    :piece(gap(:damage, 10, none)),
  ]
}

test "cutting a capture at the first failure's offset gives each run" {
  capture = two_runs()
  expect decode(code(), capture) fails DecodeError.another_run(56)
  expect decode(code(), capture[..56]) == [ran(0, [0] + spins(9)), gap(:damage, 10, none)]
  expect decode(code(), capture[56..])
    == [ran(0, [0] + spins(20) + [4], [listed(21, 1, 2)]), end(22, 2)]
}

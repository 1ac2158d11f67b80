// Captures that go on while the firmware resets, and so hold more than one run.

import branchtrace { DecodeError, Options, Program, Recorder, decode }
import random { Rng }
import ./runs { Run }
import ./samples { code, end, gap, listed, ran, spins }
import ./streams { Answer, streamed }

// The first run is cut off just after a marker. The second gets further, and smashes its return.
fn two_runs() -> List<u8> {
  var first = Recorder.new(code(), 0), second = Recorder.new(code(), 0), capture = List<u8>()
  for next in spins(10) {
    first.ran(next)
    second.ran(next)
  }

  expect first.mark() and second.mark()
  first.drain(edit capture)
  expect capture.size == 56
  for next in spins(10) + [4, 2] { second.ran(next) }
  second.finish(edit capture)
  expect capture.size == 56 + 75
  capture
}

test "after a reset, a Decoder refuses each segment of the second run" {
  expect streamed(code(), two_runs(), each(1..132)) == [
    :piece(ran(0, [0] + spins(9))),
    :refused(:another_run(56)),
    :refused(:another_run(90)),
    :piece(gap(:damage, 10, none)),
  ]
}

test "cutting a capture at the first failure's offset gives each run" {
  capture = two_runs()
  expect decode(code(), capture) fails DecodeError.another_run(56)
  expect decode(code(), capture[..56]) == [ran(0, [0] + spins(9)), gap(:damage, 10, none)]
  expect decode(code(), capture[56..])
    == [ran(0, [0] + spins(20) + [4], [listed(21, 1, 2)]), end(22, 2)]
}

fn finished(program: Program) -> List<u8> {
  var trace = List<u8>()
  Recorder.new(program, 0).finish(edit trace)
  trace
}

test "other code is still refused as that, and doesn't make a Decoder forget a second run" {
  (runs, other) = (two_runs(), finished(Program.new(0, [:halt])))
  expect streamed(code(), concat([other, runs[..90], other, runs[90..]]), 1) == [
    :refused(:wrong_program(0)),
    :piece(ran(0, [0] + spins(9))),
    :refused(:another_run(other.size + 56)),
    :refused(:wrong_program(other.size + 90)),
    :refused(:another_run(2 * other.size + 90)),
    :piece(gap(:damage, 10, none)),
  ]
}

test "a second run is taken for more of the first if the wire loses every sign of the reset" {
  runs = two_runs()
  expect decode(code(), concat([runs[..56], runs[90..]])) == decode(code(), runs[56..])
}

// Starts the program again, and returns a trace with an instruction in it, which may be cut off.
fn next_trace(edit run: Run, edit rng: Rng) -> List<u8> {
  run.reset()
  options = Options { marker_interval: 1 + rng.below(20) }
  var recorder = Recorder.new(run.program, run.program.base, options), trace = List<u8>()
  steps = 1 + rng.below(200)
  while recorder.position.step < steps {
    run.advance(edit recorder)
    recorder.drain(edit trace)
  }

  if rng.chance(0.3) {
    recorder.finish(edit trace)
  } else {
    expect recorder.mark()
    recorder.drain(edit trace, rng.between(11, 33))
  }

  trace
}

// The answers are those for the bytes before `cut`, with a failure for each segment after it. Only
// the gap that `close` gives comes after those.
fn expect_stops_at(program: Program, capture: [u8], cut: Size, answers: [Answer]) {
  var expected = streamed(program, capture[..cut], 1), offset = cut
  closing = if expected.last() is some(:piece(:end(_))) { none } else { expected.pop() }
  for bytes in capture[cut..].split_inclusive(0xfe) {
    if bytes.last() == 0xfe and bytes.find_last(0xff) is some(marker) {
      expected.push(:refused(:another_run(offset + marker)))
    }

    offset += bytes.size
  }

  if closing is some(last) { expected.push(last) }
  expect answers == expected
}

test "a Decoder shows just the first of several runs, and the cuts give each of them" (seed: u32) {
  var run = Run.new(seed), rng = random.stream(seed, 1), capture = List<u8>()
  for _ in 0..4 {
    // Each trace goes in front, so that what follows the cut has been checked already.
    trace = next_trace(edit run, edit rng)
    capture = trace + capture
    run.truth.expect_agrees_with(decode(run.program, trace))
    if capture.size > trace.size {
      expect decode(run.program, capture) fails DecodeError.another_run(trace.size)
    }

    answers = streamed(run.program, capture, 1 + rng.below(100))
    expect_stops_at(run.program, capture, trace.size, answers)
  }
}

test "whatever is lost, repeated or reordered, nothing is shown after a failure for another run" (
  seed: u32,
) {
  var run = Run.new(seed), rng = random.stream(seed, 1), capture = List<u8>()
  for _ in 0..1 + rng.below(3) {
    trace = next_trace(edit run, edit rng)
    segments = trace.split_inclusive(0xfe).filter(bytes => bytes.last() == 0xfe)
    for at, segment in segments {
      match rng.below(10) {
        0 | 1 => {}
        2 => capture.extend(segments[rng.below(at + 1)])
        else => capture.extend(segment)
      }
    }
  }

  answers = streamed(run.program, capture, 1 + rng.below(100))
  if answers.first_where(answer => answer is :refused(_)) is some(:refused(:another_run(cut))) {
    expect_stops_at(run.program, capture, cut, answers)
  }
}

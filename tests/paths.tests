// The package's promises, tried through its public names on random runs.

import branchtrace { Gap, Options, Piece, Program, Recorder, decode }
import random
import ./runs { Run }
import ./streams { pieces_in, streamed }

type Interval = Int where 1 <= it <= 200
type ShortInterval = Int where 1 <= it <= 8  // Many segments then have nothing but interrupts.

// Returns a run of 1,000 events, and its trace. The buffer is the smallest, but the port keeps up.
fn recorded(seed: u32, marker_interval: Interval) -> (Run, List<u8>) {
  var run = Run.new(seed)
  var recorder =
    Recorder.new(run.program, run.program.base, Options { marker_interval, buffer_size: 64 })
  var trace = List<u8>()
  for _ in 0..1000 {
    recorder.drain(edit trace)
    run.advance(edit recorder)
  }

  recorder.finish(edit trace)
  (run, trace)
}

test "an unbroken trace decodes to exactly what ran" (seed: u32, marker_interval: Interval) {
  (run, trace) = recorded(seed, marker_interval)
  pieces = decode(run.program, trace)
  run.truth.expect_agrees_with(pieces)
  [:ran(stretch), :end(end)] = pieces else panic("there's a gap")
  expect stretch.addresses == run.truth.addresses and stretch.interrupts == run.truth.interrupts
  expect end == run.truth.end
}

// How many instructions have run before a segment. It's in the marker's bytes 6 to 14.
fn first_step_of(segment: [u8]) -> Int {
  var step = 0
  for byte in reverse segment[6..15] { step = step * 128 + byte }
  step
}

fn has_step(pieces: [Piece], step: Int) -> Bool {
  pieces.any(
    piece => piece is :ran(stretch) and 0 <= step - stretch.first_step < stretch.addresses.size
  )
}

test "damage costs just the segments that it touches, and nothing is invented" (
  seed: u32,
  marker_interval: Interval,
) {
  (run, trace) = recorded(seed, marker_interval)
  segments = trace.split_inclusive(0xfe)
  var rng = random.stream(seed, 1), damaged = List<u8>(), is_intact = List<Bool>()
  for segment in segments {
    var bytes = copy segment
    at = rng.between(1, bytes.size - 2)
    match rng.below(12) {
      0 => bytes.clear()
      1 => bytes.truncate(at)
      2 => bytes.remove_range(0, at)
      3 => bytes.remove_range(at, min(at + 1 + rng.below(4), bytes.size - 1))
      4 => bytes[at] ^= u8(1 + rng.below(255))
      5 => bytes.insert(at, u8(rng.below(0xfe)))
      else => {}
    }

    damaged.extend(bytes)
    is_intact.push(bytes == segment)
  }

  pieces = decode(run.program, damaged)
  run.truth.expect_agrees_with(pieces)
  starts = segments.map(first_step_of) + [run.truth.end.step]
  for at in 0..segments.size {
    if is_intact[at] {
      for step in starts[at]..starts[at + 1] { expect has_step(pieces, step) }
    }
  }
}

// The pieces that a Decoder shows. It may refuse segments, but only as being of another run.
fn accepted(program: Program, trace: [u8]) -> List<Piece> {
  pieces_in(streamed(program, trace).filter(answer => answer is not :refused(:another_run(_))))
}

// A segment that goes back in steps ends the path, so some captures let few of those through.
fn chance_of_going_back(seed: u32) -> F64 { [1.0, 0.01, 0.0][random.stream(seed, 2).below(3)] }

test "nothing is invented when segments are lost, repeated and reordered" (
  seed: u32,
  marker_interval: ShortInterval,
) {
  (run, trace) = recorded(seed, marker_interval)
  segments = trace.split_inclusive(0xfe)
  starts = segments.map(first_step_of) + [run.truth.end.step]
  var rng = random.stream(seed, 1), arrived = List<u8>(), reached = 0
  for at in 0..segments.size {
    for _ in 0..rng.below(3) {
      next = max(at - rng.below(4), 0)
      if starts[next] < reached and not rng.chance(chance_of_going_back(seed)) { continue }
      arrived.extend(segments[next])
      reached = max(reached, starts[next + 1])
    }
  }

  run.truth.expect_agrees_with(accepted(run.program, arrived))
}

test "segments that come again add nothing to the path, and end it just if they go back in steps" (
  seed: u32,
  marker_interval: ShortInterval,
) {
  (run, trace) = recorded(seed, marker_interval)
  segments = trace.split_inclusive(0xfe)
  starts = segments.map(first_step_of) + [run.truth.end.step]
  var rng = random.stream(seed, 1), arrived = List<u8>(), kept = segments.size
  for at, segment in segments {
    arrived.extend(segment)
    if rng.chance(0.5) { continue }
    again = max(at - rng.below(4), 0)
    if starts[again] < starts[at + 1] {
      if not rng.chance(chance_of_going_back(seed)) { continue }
      kept = min(kept, at + 1)
    }

    arrived.extend(segments[again])
  }

  expect accepted(run.program, arrived).filter(piece => piece is not :gap(Gap { steps: 0, .. }))
    == accepted(run.program, concat(segments[..kept]))
}

test "a slow port loses just what ran during an overflow, and says so" (
  seed: u32,
  marker_interval: Interval,
  spare: u8,
) {
  buffer_size = 64 + Int(spare)
  var run = Run.new(seed), rng = random.stream(seed, 1), trace = List<u8>(), dropped = List<Int>()
  var recorder =
    Recorder.new(run.program, run.program.base, Options { marker_interval, buffer_size })
  burst = 1 + rng.below(40)
  for _ in 0..1000 {
    step = recorder.position.step
    run.advance(edit recorder)
    if recorder.has_overflowed() and recorder.position.step > step { dropped.push(step) }
    expect recorder.pending() <= buffer_size
    if rng.chance(0.05) { recorder.drain(edit trace, burst) }
    if rng.chance(0.005) { recorder.mark() }
  }

  recorder.finish(edit trace)
  pieces = decode(run.program, trace)
  run.truth.expect_agrees_with(pieces)
  expect pieces.last() is some(:end(_))
  expect pieces.all(piece => piece is not :gap(Gap { cause: :damage, .. }))
  for step in 0..run.truth.end.step { expect has_step(pieces, step) != dropped.has(step) }
}

test "returns from deeper than the predictions reach are recorded, and decode exactly" {
  program = Program.new(0, [:branch(:less, 0, 1, 2), :call(0), :ret])
  depth = each(31, 32, 33, 100)
  path = [u32(0), 1].repeat(depth) + [0] + [u32(2)].repeat(depth)
  var recorder = Recorder.new(program, 0, Options { buffer_size: 1000 }), trace = List<u8>()
  for next in path[1..] + [2] { recorder.ran(next) }
  recorder.finish(edit trace)
  [:ran(stretch), :end(_)] = decode(program, trace) else panic("there's a gap")
  expect stretch.addresses == path and stretch.returns.size == max(depth - 32, 0)
}

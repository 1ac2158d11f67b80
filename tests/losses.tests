// Segments that are lost or broken next to a gap that the recorder or the history made itself.

import branchtrace { Decoder, GapCause, History, Options, Program, Recorder, Triggers, decode }
import random { Rng }
import ./runs { Run, tell }
import ./samples { code, end, gap, listed, ran, spins }
import ./streams { fed, pieces_in }

// Its smashed return is in the first segment that wasn't overwritten.
fn crash_snapshot() -> List<u8> {
  triggers = Triggers { smashed_return: true, further_steps: 100_000 }
  var history = History.new(code(), 0, 512, triggers)
  for next in spins(1 + 5500) + [4] + spins(1 + 10_000) { history.ran(next) }
  history.snapshot()
}

fn flipped(bytes: [u8], at: Size) -> List<u8> {
  var changed = copy bytes
  changed[at] ^= 1
  changed
}

test "an intact snapshot's gaps are from overwriting and freezing" {
  expect crash_snapshot().size == 501
  expect decode(code(), crash_snapshot()) == [
    gap(:overwritten, 0, 5377),
    ran(5377, spins(125) + [4] + spins(1758), [listed(5502, 1, 3)]),
    gap(:frozen, 7261, 8242),
    end(15_503, 3),
  ]
}

test "a snapshot whose oldest segment is broken starts with a gap from damage" {
  expect decode(code(), flipped(crash_snapshot(), 60))
    == [gap(:damage, 0, 5798), ran(5798, spins(1463)), gap(:frozen, 7261, 8242), end(15_503, 3)]
}

test "a snapshot whose last segment is broken has a frozen gap of unknown length" {
  intact = decode(code(), crash_snapshot())
  expect decode(code(), flipped(crash_snapshot(), 480)) == intact[..2] + [gap(:frozen, 7261, none)]
}

// It has a short segment just after its overflow, in bytes 245 to 278.
fn overflowed_trace() -> List<u8> {
  var recorder = Recorder.new(code(), 0), trace = List<u8>()
  for next in spins(1 + 3000) { recorder.ran(next) }
  recorder.drain(edit trace)
  for next in spins(10) { recorder.ran(next) }
  expect recorder.mark()
  for next in [u32(4), 2] { recorder.ran(next) }
  recorder.finish(edit trace)
  trace
}

test "an overflow's gap is from damage if the segment after it is lost, and the trace resumes" {
  trace = overflowed_trace()
  (first, smash) = (ran(0, [0] + spins(1491)), listed(3012, 1, 2))
  expect trace.size == 319
  expect decode(code(), trace)
    == [first, gap(:overflow, 1492, 1509), ran(3001, spins(11) + [4], [smash]), end(3013, 2)]
  expect decode(code(), trace[..245]) == [first, gap(:overflow, 1492, none)]
  expect decode(code(), concat([trace[..245], trace[279..]]))
    == [first, gap(:damage, 1492, 1519), ran(3011, [3, 4], [smash]), end(3013, 2)]
}

// Loses or breaks some of the segments. Each of the others has to give what it does in the intact
// trace, but with one gap from damage before it, if the segment before it didn't arrive.
fn expect_losses_show(program: Program, trace: [u8], edit rng: Rng) {
  var intact = Decoder.new(program), damaged = Decoder.new(program)
  var reached = 0, first_cause: GapCause? = none  // What began the loss that it's in, if any.
  for segment in trace.split_inclusive(0xfe) {
    var start = intact.step, cause = GapCause.damage, pieces = pieces_in(fed(edit intact, segment))
    own_gaps = pieces.filter(piece => piece is :gap(_))
    if own_gaps is [:gap(own)] {
      expect own.cause is not :damage
      (start, cause) = (start + (own.steps else panic("it resumes")), own.cause)
    }

    if rng.chance(0.3) {
      broken = flipped(segment, rng.below(segment.size))
      expect fed(edit damaged, if rng.chance(0.5) { broken } else { [] }) == []
      if first_cause is none { first_cause = cause }
      continue
    }

    if first_cause is not none {
      pieces = [gap(:damage, reached, start - reached)] + pieces[own_gaps.size..]
    }

    expect pieces_in(fed(edit damaged, segment)) == pieces
    (reached, first_cause) = (intact.step, none)
  }

  damaged.close()
  expect damaged.next() == first_cause.map(cause => gap(cause, reached, none))
}

test "each loss from a slow port's trace is a gap from damage, and no other gap is" (seed: u32) {
  var run = Run.new(seed), rng = random.stream(seed, 1), trace = List<u8>()
  options = Options { buffer_size: 64 + rng.below(100), marker_interval: 1 + rng.below(50) }
  var recorder = Recorder.new(run.program, run.program.base, options)
  for _ in 0..1000 {
    run.advance(edit recorder)
    if rng.chance(0.03) { recorder.drain(edit trace) }
    if rng.chance(0.02) { recorder.mark() }
  }

  recorder.finish(edit trace)
  expect_losses_show(run.program, trace, edit rng)
}

test "each loss from a snapshot is a gap from damage, and no other gap is" (seed: u32) {
  var run = Run.new(seed), rng = random.stream(seed, 1)
  triggers = Triggers { smashed_return: rng.chance(0.5), further_steps: rng.below(500) }
  var history = History.new(run.program, run.program.base, 512 + rng.below(200), triggers)
  for _ in 0..2000 { tell(edit history, run.next_event()) }
  for _ in 0..5 {
    expect_losses_show(run.program, history.snapshot(), edit rng)
  }
}

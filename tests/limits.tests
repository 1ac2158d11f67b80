// Ways in which a caller can lose part of a path, though the package keeps its rules.

import branchtrace {
  DecodeError, History, Machine, Piece, Program, Recorder, Rig, Timer, Triggers, decode, record,
  record_history, stack_pointer,
}
import ./samples { code, end, gap, listed, ran, spins }

test "recording in slices restarts the timer" {
  (calls, steps, ticks) = each((1, 100_000, 99), (50, 2000, 50), (100, 1000, 0))
  program = Program.new(0, [:jump(0), :add_constant(10, 1), :ret])
  timer = Timer { period: 1000, handler: 1 }
  var machine = Machine.new(program, 64), twin = Machine.new(program, 64)
  for _ in 0..calls {
    _ = record(edit machine, steps, Rig { timer })
    _ = record_history(edit twin, steps, 512, timer: timer)
  }

  expect machine.registers[10] == ticks and twin.registers[10] == ticks
}

test "recording in slices forgets the open calls" {
  program = Program.new(0, [:call(3), :halt, :jump(2), :set(1, 2), :store(1, stack_pointer), :ret])
  var machine = Machine.new(program, 64)
  expect decode(program, record(edit machine, 2)) == [ran(0, [0, 3]), end(2, 4)]
  history = record_history(edit machine, 4, 512, Triggers { smashed_return: true })
  expect history.firing is none
  expect decode(program, history.snapshot())
    == [ran(0, [4, 5, 2, 2], [listed(1, none, 2)]), end(4, 2)]
}

test "a snapshot that's saved over an older one needs its length, or a cleared area" {
  var history = History.new(code(), 0, 512)
  for next in spins(1 + 1900) { history.ran(next) }
  older = history.snapshot()
  for next in spins(100) { history.ran(next) }
  newer = history.snapshot()
  expect older.size == 432 and newer.size == 382

  path: List<Piece> = [gap(:overwritten, 0, 449), ran(449, spins(1552)), end(2001, 3)]
  expect decode(code(), newer) == path
  expect decode(code(), newer + List.filled(130, u8(0))) == path
  expect decode(code(), concat([newer, older[382..]])) fails DecodeError.another_run(384)
}

// The return at step 5,377 is smashed, and 10,000 instructions follow it.
fn crash_with(further_steps: Size) -> List<Piece> {
  var history = History.new(code(), 0, 512, Triggers { smashed_return: true, further_steps })
  for next in spins(1 + 5375) + [4] + spins(1 + 10_000) { history.ran(next) }
  decode(code(), history.snapshot())
}

test "many further steps can overwrite all of the path before the instruction that fired" {
  expect crash_with(further_steps: 0) == [
    gap(:overwritten, 0, 3585),
    ran(3585, spins(1792) + [4], [listed(5377, 1, 3)]),
    gap(:frozen, 5378, 10_000),
    end(15_378, 3),
  ]

  expect crash_with(further_steps: 100_000) == [
    gap(:overwritten, 0, 5377),
    ran(5377, [4] + spins(1890), [listed(5377, 1, 3)]),
    gap(:frozen, 7268, 8110),
    end(15_378, 3),
  ]
}

test "a trace that's cut off loses its path, unless there was room for a marker after it" {
  var recorder = Recorder.new(code(), 0), trace = List<u8>()
  for next in spins(1 + 1300) + [4, 2] { recorder.ran(next) }
  expect recorder.pending() == 211 and not recorder.has_overflowed()
  expect not recorder.mark()
  recorder.drain(edit trace)
  expect decode(code(), trace) == [gap(:damage, 0, none)]

  expect recorder.mark()
  recorder.drain(edit trace)
  expect decode(code(), trace)
    == [ran(0, [0] + spins(1301) + [4], [listed(1302, 1, 2)]), gap(:damage, 1303, none)]
}

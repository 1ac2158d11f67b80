// Histories of small programs, whose snapshots were worked out by hand.

import branchtrace {
  Capacity, Firing, History, ImpossibleStep, Interrupt, Machine, Piece, Program, Timer, Triggers,
  decode, record_history,
}
import ./samples { code, countdown, countdown_path, end, gap, ran, smashed, spins }

test "a capacity under 512 is refused" {
  expect Capacity.of(511) is none and Capacity.of(512) == 512
}

test "a snapshot shows the run so far, and changes nothing that's recorded later" {
  var history = History.new(countdown(), 100, 512), unwatched = History.new(countdown(), 100, 512)
  nexts = countdown_path[1..] + [104]
  expect decode(countdown(), history.snapshot()) == [end(0, 100)]
  for next in nexts[..5] { history.ran(next) }
  expect decode(countdown(), history.snapshot()) == [ran(0, countdown_path[..5]), end(5, 101)]
  for next in nexts[5..] { history.ran(next) }
  expect decode(countdown(), history.snapshot()) == [ran(0, countdown_path), end(14, 104)]

  for next in nexts { unwatched.ran(next) }
  expect history.snapshot() == unwatched.snapshot()
}

fn spin() -> Program {
  Program.new(0, [:branch(:equal, 0, 0, 0)]) catch _ { panic("it fits") }
}

fn snapshot_of_a_million_branches() -> List<u8> {
  var history = History.new(spin(), 0, 4096)
  for _ in 0..1_000_000 { history.ran(0) }
  history.snapshot()
}

test "a full history keeps the newest path, at about a bit per branch" {
  snapshot = snapshot_of_a_million_branches()
  expect 2048 <= snapshot.size <= 4096
  [first, :ran(stretch), last] = decode(spin(), snapshot) else panic("there's one stretch")
  expect stretch.addresses.size >= 14_000
  expect first == gap(:overwritten, 0, 1_000_000 - stretch.addresses.size)
  expect last == end(1_000_000, 0)
}

test "a snapshot with any one byte removed has each step in a stretch or a gap" {
  snapshot = snapshot_of_a_million_branches()
  for at in 0..snapshot.size {
    pieces = decode(spin(), snapshot[..at] + snapshot[at + 1..])
    var step = 0
    for piece in pieces[..pieces.size - 1] {
      (first_step, steps) = match piece {
        :ran(stretch) => (stretch.first_step, stretch.addresses.size)
        :gap(missing) => (missing.first_step, missing.steps else panic("the trace resumes"))
        :end(_) => panic("the end comes last")
      }

      expect first_step == step
      step += steps
    }

    is_end_damaged = not snapshot[at + 1..].has(0xff)
    expect pieces.last() == if is_end_damaged { gap(:damage, step, none) } else { end(step, 0) }
    expect (step < 1_000_000) == is_end_damaged and step <= 1_000_000
  }
}

test "overwritten interrupts leave a gap of 0 steps, even if the snapshot's start is damaged" {
  var history = History.new(countdown(), 100, 512)
  for _ in 0..each(1000, 300_000, 1_000_000) { history.interrupted(104) }
  snapshot = history.snapshot()
  [first, :ran(stretch), last] = decode(countdown(), snapshot) else panic("there's one stretch")
  expect first == gap(:overwritten, 0, 0) and last == end(0, 104)
  expect stretch.addresses == [] and not stretch.interrupts.is_empty()
  expect stretch.interrupts.all(taken => taken == Interrupt { step: 0, from: 104, handler: 104 })
  expect decode(countdown(), snapshot[1..]) == [gap(:damage, 0, 0), :ran(stretch), last]
}

test "a return is judged by its call, even one that was overwritten long ago" {
  to = each(u32(1), 2)
  var history = History.new(code(), 0, 512, Triggers { smashed_return: true })
  for next in spins(100_000) + [4] + [to].repeat(51) { history.ran(next) }
  pieces = decode(code(), history.snapshot())
  [first, :ran(stretch), ..] = pieces else panic("there's a stretch after the gap")
  expect first == gap(:overwritten, 0, stretch.first_step)
  if to == 1 {
    expect history.firing is none and pieces[2..] == [end(100_052, 1)]
  } else {
    expect history.firing == smashed(100_001, 1, 2) and stretch.addresses.last() == 4
    expect pieces[2..] == [gap(:frozen, 100_002, 50), end(100_052, 2)]
  }
}

test "only the newest 32 calls and interrupts are remembered" {
  program = Program.new(0, [:call(2), :halt, :ret])
  nested = each(31, 32)
  var history = History.new(program, 0, 512, Triggers { smashed_return: true })
  history.ran(2)
  for _ in 0..nested { history.interrupted(2) }
  for _ in 0..nested { history.ran(2) }
  history.ran(7)
  expect history.firing == if nested == 31 { smashed(32, 1, 7) } else { none }
}

test "a step that fires both triggers is a smashed return, and only the first firing counts" {
  smashed_return = each(true, false)
  triggers = Triggers { address: 1, smashed_return, further_steps: 9 }
  var history = History.new(Program.new(0, [:call(1), :ret]), 0, 512, triggers)
  for next in [u32(1), 0, 1, 5] { history.ran(next) }
  expect history.firing
    == if smashed_return { smashed(1, 1, 0) } else { Firing { step: 1, cause: :address } }
}

fn interrupted_after_firing(further_steps: Size) -> History {
  var history = History.new(countdown(), 100, 512, Triggers { address: 101, further_steps })
  for next in [u32(101), 104] { history.ran(next) }
  history.interrupted(105)
  history
}

test "an interrupt after the freeze leaves a gap of 0 steps" {
  expect decode(countdown(), interrupted_after_firing(0).snapshot())
    == [ran(0, [100, 101]), gap(:frozen, 2, 0), end(2, 105)]
}

test "a further instruction comes with its interrupts, and a frozen history still refuses steps" {
  var history = interrupted_after_firing(1)
  expect not history.is_frozen()
  history.ran(104)
  snapshot = history.snapshot()
  interrupts: List<Interrupt> = [Interrupt { step: 2, from: 104, handler: 105 }]
  expect decode(countdown(), snapshot)
    == [ran(0, [100, 101, 105], interrupts: interrupts), end(3, 104)]

  expect history.is_frozen()
  expect history.ran(100) fails ImpossibleStep { from: 104, to: 100 }
  expect history.snapshot() == snapshot
}

test "an address trigger is followed by its further instructions, as far as the run goes" {
  whole: List<Piece> = [ran(0, countdown_path)]
  cut_short: List<Piece> = [ran(0, countdown_path[..5]), gap(:frozen, 5, 9)]
  (address, further_steps, step, path) =
    each((104, 2, 2, cut_short), (104, 100, 2, whole), (103, 0, 13, whole))
  var machine = Machine.new(countdown(), 64)
  history =
    record_history(edit machine, 1000, 512, Triggers { address: u32(address), further_steps })
  expect history.firing == Firing { step, cause: :address }
  expect decode(countdown(), history.snapshot()) == path + [end(14, 104)]
}

test "a history freezes early, and doesn't overwrite the instruction that fired" {
  var machine = Machine.new(Program.new(0, [:set(0, 0), :branch(:equal, 0, 0, 1)]), 0)
  triggers = Triggers { address: 0, further_steps: 1_000_000 }
  history = record_history(edit machine, 100_000, 512, triggers)
  expect history.firing == Firing { step: 0, cause: :address } and history.is_frozen()
  snapshot = history.snapshot()
  expect 256 <= snapshot.size <= 512
  [:ran(stretch), rest, last] = decode(machine.program, snapshot) else panic("there's one stretch")
  shown = stretch.addresses.size
  expect stretch.first_step == 0 and stretch.addresses == [0] + [u32(1)].repeat(shown - 1)
  expect rest == gap(:frozen, shown, 100_000 - shown) and last == end(100_000, 1)
}

test "a timer's interrupts are in a machine's history" {
  var machine = Machine.new(Program.new(0, [:set(0, 0), :set(0, 0), :halt, :ret]), 4)
  history = record_history(edit machine, 100, 512, timer: Timer { period: 2, handler: 3 })
  interrupts: List<Interrupt> = [Interrupt { step: 2, from: 2, handler: 3 }]
  expect decode(machine.program, history.snapshot())
    == [ran(0, [0, 1, 3, 2], interrupts: interrupts), end(4, 3)]
}

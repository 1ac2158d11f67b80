// Histories of small programs, whose snapshots were worked out by hand.

import branchtrace {
  Address, Capacity, Gap, GapCause, History, Interrupt, Piece, Position, Program, Stretch, decode,
}

fn countdown() -> Program {
  Program.new(100, [
    :set(1, 3),
    :call(104),
    :branch(:less, 0, 1, 101),
    :halt,
    :add_constant(1, -1),
    :ret,
  ]) catch _ {
    panic("it fits")
  }
}

const countdown_path: List<Address> = [
  100, 101, 104, 105, 102, 101, 104, 105, 102, 101, 104, 105, 102, 103,
]

fn from_start(addresses: [Address]) -> Piece {
  :ran(Stretch { first_step: 0, addresses: copy addresses })
}

fn gap(cause: GapCause, first_step: Int, steps: Int?) -> Piece {
  :gap(Gap { first_step, steps, cause })
}

fn end(step: Int, address: Address) -> Piece { :end(Position { step, address }) }

test "a capacity under 512 is refused" {
  expect Capacity.of(511) is none and Capacity.of(512) == 512
}

test "a snapshot shows the run so far, and changes nothing that's recorded later" {
  var history = History.new(countdown(), 100, 512), unwatched = History.new(countdown(), 100, 512)
  nexts = countdown_path[1..] + [104]
  expect decode(countdown(), history.snapshot()) == [end(0, 100)]
  for next in nexts[..5] { history.ran(next) }
  expect decode(countdown(), history.snapshot()) == [from_start(countdown_path[..5]), end(5, 101)]
  for next in nexts[5..] { history.ran(next) }
  expect decode(countdown(), history.snapshot()) == [from_start(countdown_path), end(14, 104)]

  for next in nexts { unwatched.ran(next) }
  expect history.snapshot() == unwatched.snapshot()
}

fn spin() -> Program {
  Program.new(0, [:branch(:equal, 0, 0, 0)]) catch _ { panic("it fits") }
}

fn snapshot_of_a_million_branches() -> List<u8> {
  var history = History.new(spin(), 0, 4096)
  for _ in 0..1_000_000 { history.ran(0) }
  history.snapshot()
}

test "a full history keeps the newest path, at about a bit per branch" {
  snapshot = snapshot_of_a_million_branches()
  expect 2048 <= snapshot.size <= 4096
  [first, :ran(stretch), last] = decode(spin(), snapshot) else panic("there's one stretch")
  expect stretch.addresses.size >= 14_000
  expect first == gap(:overwritten, 0, 1_000_000 - stretch.addresses.size)
  expect last == end(1_000_000, 0)
}

test "a snapshot with any one byte removed has each step in a stretch or a gap" {
  snapshot = snapshot_of_a_million_branches()
  for at in 0..snapshot.size {
    pieces = decode(spin(), snapshot[..at] + snapshot[at + 1..])
    var step = 0
    for piece in pieces[..pieces.size - 1] {
      (first_step, steps) = match piece {
        :ran(stretch) => (stretch.first_step, stretch.addresses.size)
        :gap(missing) => (missing.first_step, missing.steps else panic("the trace resumes"))
        :end(_) => panic("the end comes last")
      }

      expect first_step == step
      step += steps
    }

    is_end_damaged = not snapshot[at + 1..].has(0xff)
    expect pieces.last() == if is_end_damaged { gap(:damage, step, none) } else { end(step, 0) }
    expect (step < 1_000_000) == is_end_damaged and step <= 1_000_000
  }
}

test "overwritten interrupts leave a gap of 0 steps, even if the snapshot's start is damaged" {
  var history = History.new(countdown(), 100, 512)
  for _ in 0..each(1000, 300_000, 1_000_000) { history.interrupted(104) }
  snapshot = history.snapshot()
  [first, :ran(stretch), last] = decode(countdown(), snapshot) else panic("there's one stretch")
  expect first == gap(:overwritten, 0, 0) and last == end(0, 104)
  expect stretch.addresses == [] and not stretch.interrupts.is_empty()
  expect stretch.interrupts.all(taken => taken == Interrupt { step: 0, from: 104, handler: 104 })
  expect decode(countdown(), snapshot[1..]) == [gap(:damage, 0, 0), :ran(stretch), last]
}

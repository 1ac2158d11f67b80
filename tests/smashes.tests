// Where smashed returns should have gone, in small programs that were worked out by hand.

import branchtrace {
  Address, History, Interrupt, Machine, Options, Piece, Program, RecordedReturn, Recorder, Triggers,
  decode, record, record_history, stack_pointer,
}
import codec
import ./samples { code, end, gap, listed, ran, smashed, spins }

type Action = ran(Address) | interrupted(Address) | mark

// The port keeps up.
fn decoded(address: Address, actions: [Action]) -> List<Piece> {
  var recorder = Recorder.new(code(), address), trace = List<u8>()
  for action in actions {
    match action {
      :ran(next) => recorder.ran(next)
      :interrupted(handler) => recorder.interrupted(handler)
      :mark => expect recorder.mark()
    }

    recorder.drain(edit trace)
  }

  recorder.finish(edit trace)
  decode(code(), trace)
}

fn one_call(returns: [RecordedReturn], to: Address) -> List<Piece> {
  [ran(0, [0, 3, 4], returns), end(3, to)]
}

test "a smashed return says where it should have gone, with or without a marker after its call" {
  expected = one_call([listed(2, 1, 2)], 2)
  expect decoded(0, [:ran(3), :mark, :ran(4), :ran(2)]) == expected
  expect decoded(0, [:ran(3), :ran(4), :ran(2)]) == expected
}

test "a return to its own call has no predicted address, and is only listed after a marker" {
  expect decoded(0, [:ran(3), :mark, :ran(4), :ran(1)]) == one_call([listed(2, none, 1)], 1)
  expect decoded(0, [:ran(3), :ran(4), :ran(1)]) == one_call([], 1)
}

test "a return from an interrupt is judged across a marker too" {
  interrupts: List<Interrupt> = [Interrupt { step: 1, from: 2, handler: 3 }]
  expect decoded(2, [:ran(2), :interrupted(3), :ran(3), :mark, :ran(4), :ran(1)])
    == [ran(0, [2, 3, 3, 4], [listed(3, 2, 1)], interrupts), end(4, 1)]
}

test "a call that's abandoned by unwinding the stack counts as the next return's own" {
  program = Program.new(0, [
    :call(4),
    :call(10),
    :halt,
    :halt,
    :compute(:add, 1, stack_pointer, 0),  // 4: saves the stack pointer
    :call(7),                             // 5: never gets a return
    :ret,                                 // 6: soundly, to the call at 0
    :compute(:add, stack_pointer, 1, 0),  // 7: restores the stack pointer
    :jump(6),
    :halt,
    :store(0, stack_pointer),  // 10: overwrites the return address
    :ret,
  ])

  var machine = Machine.new(program, 64), twin = Machine.new(program, 64)
  expect decode(program, record(edit machine, 10))
    == [ran(0, [0, 4, 5, 7, 8, 6, 1, 10, 11, 0], [listed(5, 6, 1), listed(8, 2, 0)]), end(10, 4)]
  expect record_history(edit twin, 10, 512, Triggers { smashed_return: true }).firing
    == smashed(5, 6, 1)
}

test "only returns to the newest 32 calls and interrupts have a predicted address" {
  actions = List.filled(33, Action.interrupted(4)) + [:mark] + [Action.ran(3), :ran(4)].repeat(33)
  [:ran(stretch), last] = decoded(4, actions) else panic("there's one stretch")
  expect stretch.returns == List.filled_by(32, at => listed(2 * at, 4, 3)) + [listed(64, none, 3)]
  expect last == end(66, 4)
}

test "a return is judged by a call that ran during an overflow" {
  var recorder = Recorder.new(code(), 4, Options { buffer_size: 64 }), trace = List<u8>()
  while not recorder.has_overflowed() { recorder.ran(4) }
  for next in [u32(0), 3] { recorder.ran(next) }
  recorder.drain(edit trace)
  for next in [u32(4), 2] { recorder.ran(next) }
  recorder.finish(edit trace)
  [:ran(_), :gap(_), :ran(stretch), :end(_)] = decode(code(), trace) else panic("there's one gap")
  expect stretch.addresses == [3, 4] and stretch.returns == [listed(stretch.first_step + 1, 1, 2)]
}

test "a snapshot has the address with no trigger, though the call was overwritten long ago" {
  var history = History.new(code(), 0, 512)
  for next in spins(100_000) + [4] + [u32(2)].repeat(51) { history.ran(next) }
  expect history.firing is none
  [first, :ran(stretch), last] =
    decode(code(), history.snapshot()) else panic("there's one gap, and then one stretch")
  expect first == gap(:overwritten, 0, stretch.first_step)
  expect stretch.returns == [listed(100_001, 1, 2)] and last == end(100_052, 2)
}

test "a snapshot has the address for a smashed return after the one that fired" {
  triggers = Triggers { smashed_return: true, further_steps: 10_000 }
  var history = History.new(code(), 0, 4096, triggers)
  for to in [u32(0), 2] {
    for next in spins(5000) + [4, to] { history.ran(next) }
  }

  expect history.firing == smashed(5001, 1, 0)
  [:ran(stretch), last] = decode(code(), history.snapshot()) else panic("there's a gap")
  expect stretch.returns == [listed(5001, 1, 0), listed(10_003, 1, 2)] and last == end(10_004, 2)
}

test "a small history stays between half full and full, among segments of nothing but smashes" {
  capacity = each(512, 513, 535, 600)
  for count in 0..70 {
    var history = History.new(code(), 4, capacity)
    for _ in 0..3 {
      for next in spins(1 + 7 * count) + [4] { history.ran(next) }
      for _ in 0..60 { history.interrupted(4) }
      for next in [u32(3), 4].repeat(32) {
        history.ran(next)
        snapshot = history.snapshot()
        expect snapshot.size <= capacity
        if decode(code(), snapshot)[0] is :gap(_) { expect 2 * snapshot.size >= capacity }
      }
    }
  }
}

test "a history makes room for the longest smash, or freezes before it if it can't" {
  triggers = Triggers { address: each(u32(0), 1), further_steps: Size.largest() }
  for count in 1900..2400 {
    var history = History.new(code(), 0, 512, triggers)
    for next in spins(count) + [4, 0x8000_0000] { history.ran(next) }
    snapshot = history.snapshot()
    pieces = decode(code(), snapshot)
    expect snapshot.size <= 512 and pieces.last() == end(count + 2, 0x8000_0000)
    [:ran(stretch)] = pieces.filter(piece => piece is :ran(_)) else panic("there's one stretch")
    expect stretch.returns
      == if history.is_frozen() { [] } else { [listed(count + 1, 1, 0x8000_0000)] }
    expect if history.firing is none { not history.is_frozen() } else { stretch.first_step == 0 }
  }
}

test "a trace that was saved before packets had the address decodes as it did" {
  saved = codec.from_hex(
    "ff0000000000000000000000000000460e70290a000001000000591b735f0bfe"
      + "ff0300000000010000000000000000460e70290a0100c181810002000002770a594800fe"
  ) else panic("it's hexadecimal")

  expect decode(code(), saved) == one_call([listed(2, none, 2)], 2)
}

// The call ran, the branch was taken 449 times, and the smashed return froze it before one jump.
test "a snapshot that was saved before packets had the address decodes as it did" {
  saved = codec.from_hex(
    "ff0000000000000000000000000000460e70290a00007f7f7f7f7f7f7f7f7f7f7f7f7f7f7f7f7f7f7f7f7f7f"
      + "7f7f7f7f7f7f7f7f7f7f7f7f7f7f7f7f7f7f7f7f7f7f7f7f7f7f7f7f7f7f7f7f7f7f7f7f7f7f7f7f7f7f4103"
      + "000044440a0a09feff0300000000410300000000000000460e70290a0100c182810103000004026f612300fe"
      + "ff0200000000450300000000000000460e70290a0200000000026674126e08fe"
  ) else panic("it's hexadecimal")

  expect decode(code(), saved)
    == [ran(0, [0] + spins(450) + [4], [listed(451, none, 2)]), gap(:frozen, 452, 1), end(453, 2)]
}

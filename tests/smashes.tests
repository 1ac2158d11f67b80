// Where smashed returns should have gone, in small programs that were worked out by hand.

import branchtrace {
  Address, Interrupt, Options, Piece, Position, Program, RecordedReturn, Recorder, Stretch, decode,
}
import codec

fn code() -> Program {
  Program.new(0, [:call(3), :jump(1), :jump(2), :branch(:equal, 0, 0, 3), :ret]) catch _ {
    panic("it fits")
  }
}

fn listed(step: Int, predicted: Address?, to: Address) -> RecordedReturn {
  RecordedReturn { step, predicted, to }
}

fn end(step: Int, address: Address) -> Piece { :end(Position { step, address }) }

type Action = ran(Address) | interrupted(Address) | mark

// The port keeps up.
fn decoded(address: Address, actions: [Action]) -> List<Piece> {
  var recorder = Recorder.new(code(), address), trace = List<u8>()
  for action in actions {
    match action {
      :ran(next) => recorder.ran(next)
      :interrupted(handler) => recorder.interrupted(handler)
      :mark => expect recorder.mark()
    }

    recorder.drain(edit trace)
  }

  recorder.finish(edit trace)
  decode(code(), trace)
}

fn one_call(returns: [RecordedReturn], to: Address) -> List<Piece> {
  [:ran(Stretch { first_step: 0, addresses: [0, 3, 4], returns: copy returns }), end(3, to)]
}

test "a smashed return says where it should have gone, with or without a marker after its call" {
  expected = one_call([listed(2, 1, 2)], 2)
  expect decoded(0, [:ran(3), :mark, :ran(4), :ran(2)]) == expected
  expect decoded(0, [:ran(3), :ran(4), :ran(2)]) == expected
}

test "a return to its own call has no predicted address, and is only listed after a marker" {
  expect decoded(0, [:ran(3), :mark, :ran(4), :ran(1)]) == one_call([listed(2, none, 1)], 1)
  expect decoded(0, [:ran(3), :ran(4), :ran(1)]) == one_call([], 1)
}

test "a return from an interrupt is judged across a marker too" {
  stretch = Stretch {
    first_step: 0,
    addresses: [2, 3, 3, 4],
    interrupts: [Interrupt { step: 1, from: 2, handler: 3 }],
    returns: [listed(3, 2, 1)],
  }

  expect decoded(2, [:ran(2), :interrupted(3), :ran(3), :mark, :ran(4), :ran(1)])
    == [:ran(stretch), end(4, 1)]
}

test "only returns to the newest 32 calls and interrupts have a predicted address" {
  actions = List.filled(33, Action.interrupted(4)) + [:mark] + [Action.ran(3), :ran(4)].repeat(33)
  [:ran(stretch), last] = decoded(4, actions) else panic("there's one stretch")
  expect stretch.returns == List.filled_by(32, at => listed(2 * at, 4, 3)) + [listed(64, none, 3)]
  expect last == end(66, 4)
}

test "a return is judged by a call that ran during an overflow" {
  var recorder = Recorder.new(code(), 4, Options { buffer_size: 64 }), trace = List<u8>()
  while not recorder.has_overflowed() { recorder.ran(4) }
  for next in [u32(0), 3] { recorder.ran(next) }
  recorder.drain(edit trace)
  for next in [u32(4), 2] { recorder.ran(next) }
  recorder.finish(edit trace)
  [:ran(_), :gap(_), :ran(stretch), :end(_)] = decode(code(), trace) else panic("there's one gap")
  expect stretch.addresses == [3, 4] and stretch.returns == [listed(stretch.first_step + 1, 1, 2)]
}

test "a trace that was saved before packets had the address decodes as it did" {
  saved = codec.from_hex(
    "ff0000000000000000000000000000460e70290a000001000000591b735f0bfe"
      + "ff0300000000010000000000000000460e70290a0100c181810002000002770a594800fe"
  ) else panic("it's hexadecimal")

  expect decode(code(), saved) == one_call([listed(2, none, 2)], 2)
}

// A claim with a condition that no real trace met would say nothing, so these run the real calls.

import ./branchtrace { Triggers }

fn jumps(port_bytes: Size) -> Session {
  program = Program.new(0, [:jump_indirect(0), :halt]) catch _ { panic("it fits") }
  events = List.filled(40, Event.ran(0)) + [:ran(1), :ran(7), :ran(2)]  // The halt can't lead to 7.
  turns = events.map(event => Turn { port_bytes, asks_for_marker: false, event })
  Session { program, address: 0, options: Options { buffer_size: 64 }, turns }
}

test "a session whose port keeps up decodes to its whole path" {
  some([:ran(stretch), :end(end)]) = decode_unbroken(jumps(64)) else panic("there's a gap")
  expect stretch.addresses == List.filled(41, u32(0)) + [1] and end.address == 2
}

test "a session whose port carries nothing keeps the steps from before its overflow" {
  expect decode_unbroken(jumps(0)) is none
  (pieces, dropped) = decode_overflowed(jumps(0))
  [:ran(stretch), :gap(gap), :end(_)] = pieces else panic("there's one gap")
  expect stretch.addresses.size == 21 and gap.steps == 21
  expect dropped == List.filled_by(21, at => 21 + at)
}

test "a session that ends its overflow with a marker keeps the steps after that too" {
  var session = jumps(0)
  session.turns[30] = Turn { ..session.turns[30], early_bytes: 64, asks_for_marker: true }
  (pieces, dropped) = decode_overflowed(session)
  expect pieces is [:ran(_), :gap(_), :ran(_), :end(_)]
  expect dropped == List.filled_by(9, at => 21 + at)
}

test "a machine's run is recorded and decoded, interrupts and all" {
  var machine = Machine.new(Program.new(0, [:set(0, 0), :set(0, 0), :halt, :ret]), 4)
  pieces = record_and_decode(edit machine, 100, Timer { period: 2, handler: 3 }, Options {})
  [:ran(stretch), :end(end)] = pieces else panic("there's a gap")
  expect stretch.addresses == [0, 1, 3, 2] and stretch.interrupts.size == 1 and end.address == 3
}

test "a history's snapshot is decoded, with a gap on each side of its path" {
  program = Program.new(0, [:jump_indirect(0), :jump(1)])
  var history = History.new(program, 0, 512, Triggers { address: 1 })
  for next in [u32(0)].repeat(1000) + [1, 1, 1] { history.ran(next) }
  [:gap(_), :ran(stretch), :gap(rest), :end(_)] =
    decode_snapshot(history, program) else panic("there are two gaps")
  expect stretch.addresses.last_items(2) == [0, 1] and rest.steps == 1
}

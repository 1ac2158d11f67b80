// Two small programs, and short ways to write their pieces, for the tests that were worked out by
// hand.

import branchtrace {
  Address, Firing, Gap, GapCause, Interrupt, Piece, Position, Program, RecordedReturn,
  SmashedReturn, Stretch,
}

// Calls a function that spins on a branch at 3, and then returns from 4. That should lead to 1.
pub fn code() -> Program {
  Program.new(0, [:call(3), :jump(1), :jump(2), :branch(:equal, 0, 0, 3), :ret]) catch _ {
    panic("it fits")
  }
}

// The addresses of a path that stays at the branch.
pub fn spins(count: Size) -> List<Address> { List.filled(count, u32(3)) }

// README.md's first program, which calls a function three times and halts.
pub fn countdown() -> Program {
  Program.new(100, [
    :set(1, 3),
    :call(104),
    :branch(:less, 0, 1, 101),
    :halt,
    :add_constant(1, -1),
    :ret,
  ]) catch _ {
    panic("it fits")
  }
}

pub const countdown_path: List<Address> = [
  100, 101, 104, 105, 102, 101, 104, 105, 102, 101, 104, 105, 102, 103,
]

pub fn smashed(step: Int, expected: Address, to: Address) -> Firing {
  Firing { step, cause: :smashed_return(SmashedReturn { expected, to }) }
}

pub fn listed(step: Int, predicted: Address?, to: Address) -> RecordedReturn {
  RecordedReturn { step, predicted, to }
}

pub fn ran(
  first_step: Int,
  addresses: [Address],
  returns: [RecordedReturn] = [],
  interrupts: [Interrupt] = [],
) -> Piece {
  :ran(Stretch {
    first_step,
    addresses: copy addresses,
    interrupts: copy interrupts,
    returns: copy returns,
  })
}

pub fn gap(cause: GapCause, first_step: Int, steps: Int?) -> Piece {
  :gap(Gap { first_step, steps, cause })
}

pub fn end(step: Int, address: Address) -> Piece { :end(Position { step, address }) }

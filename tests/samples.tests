// A small program, and short ways to write its pieces, for the tests that were worked out by hand.

import branchtrace { Address, Gap, GapCause, Piece, Position, Program, RecordedReturn, Stretch }

pub fn code() -> Program {
  Program.new(0, [:call(3), :jump(1), :jump(2), :branch(:equal, 0, 0, 3), :ret]) catch _ {
    panic("it fits")
  }
}

// The addresses of a path that stays at the branch.
pub fn spins(count: Size) -> List<Address> { List.filled(count, u32(3)) }

pub fn listed(step: Int, predicted: Address?, to: Address) -> RecordedReturn {
  RecordedReturn { step, predicted, to }
}

pub fn ran(first_step: Int, addresses: [Address], returns: [RecordedReturn] = []) -> Piece {
  :ran(Stretch { first_step, addresses: copy addresses, returns: copy returns })
}

pub fn gap(cause: GapCause, first_step: Int, steps: Int?) -> Piece {
  :gap(Gap { first_step, steps, cause })
}

pub fn end(step: Int, address: Address) -> Piece { :end(Position { step, address }) }

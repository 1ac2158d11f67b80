// What really happened, with no thought of traces, and what it means for a path to be true to it.

import ../core/packets { Position }
import ../core/program { Address, Program }
import ../core/walk { Interrupt, RecordedReturn }
import ./path { Path }

// `caller` is where the latest call or interrupt that hadn't returned would have gone back to. It's
// remembered if it had always been among the newest 32.
pub spec data Return { step: Int, caller: Address?, is_remembered: Bool, to: Address }

// Where it should have gone, if it was smashed.
pub spec fn Return.missed(self) -> Address? {
  if @is_remembered and @caller != @to { @caller } else { none }
}

pub spec fn Return.is_listed_as(self, listed: RecordedReturn) -> Bool {
  listed.step == @step and listed.to == @to and listed.predicted == @missed()
}

// `address` is where the machine is now. `callers` has the newest first, and forgets none. The
// first `remembered` of them have always been among the newest 32.
pub spec data Run {
  address: Address,
  addresses: List<Address> = [],
  interrupts: List<Interrupt> = [],
  returns: List<Return> = [],
  callers: List<Address> = [],
  remembered: Int = 0,
}
  where 0 <= remembered <= min(callers.size, 32)
    and every taken in returns { taken.step < addresses.size }

pub spec fn Run.newest_callers(self) -> [Address] { @callers[..@remembered] }

spec fn Run.called_from(self, caller: Address) -> Run {
  Run { ..self, callers: [caller] + @callers, remembered: min(@remembered + 1, 32) }
}

// A recorder would panic before the limit mattered.
pub spec fn Run.position(self) -> Position {
  Position { step: min(@addresses.size, Int.max_value()), address: @address }
}

// Whether there's an instruction at `from`, which can lead to `to`.
pub spec fn is_possible(program: Program, from: Address, to: Address) -> Bool {
  instruction = program.instruction_at(from) else return false
  match instruction {
    :branch(_, _, _, target) => to == target or to == from + 1
    :jump(target) | :call(target) => to == target
    :jump_indirect(_) | :call_indirect(_) | :ret => true
    else => to == from + 1
  }
}

// The next instruction ran, and the machine went on to `next`.
pub spec fn Run.ran(self, program: Program, next: Address) -> Run {
  moved = Run { ..self, address: next, addresses: @addresses + [@address] }
  match program.instruction_at(@address) {
    some(:call(_) | :call_indirect(_)) => moved.called_from(u32(@address + 1))
    some(:ret) => Run {
      ..moved,
      returns: @returns + [
        Return {
          step: @addresses.size,
          caller: @callers.first(),
          is_remembered: @remembered > 0,
          to: next,
        },
      ],
      callers: @callers[min(@callers.size, 1)..],
      remembered: max(@remembered - 1, 0),
    }
    else => moved
  }
}

pub spec fn Run.interrupted(self, handler: Address) -> Run {
  Run {
    ..@called_from(@address),
    address: handler,
    interrupts: @interrupts + [Interrupt { step: @position().step, from: @address, handler }],
  }
}

// An instruction ran and the machine went on to an address, or an interrupt took it to one.
pub type Event = ran(Address) | interrupted(Address)

// A step that the code can't take is left out.
pub spec fn Run.after(self, program: Program, event: Event) -> Run {
  match event {
    :ran(next) => if is_possible(program, @address, next) { @ran(program, next) } else { self }
    :interrupted(handler) => @interrupted(handler)
  }
}

pub spec fn run_after(program: Program, address: Address, events: [Event]) -> Run {
  last = events.last() else return Run { address }
  run_after(program, address, events[..events.size - 1]).after(program, last)
}

// The path says nothing that didn't happen, and lists each of its returns that went astray. Just
// the smashed ones have a predicted address, which is where they should have gone.
pub spec fn Run.bears_out(self, path: Path) -> Bool {
  opaque

  claim if result { 0 <= path.first_step and path.end_step() <= @addresses.size }

  0 <= path.first_step
    and path.end_step() <= @addresses.size
    and path.addresses == @addresses[path.first_step..path.end_step()]
    and (every interrupt in path.interrupts { @interrupts.has(interrupt) })
    and (every listed in path.returns {
      path.has_step(listed.step) and any taken in @returns { taken.is_listed_as(listed) }
    })
    and (every taken in @returns {
      if path.has_step(taken.step) and taken.caller != taken.to {
        any listed in path.returns { taken.is_listed_as(listed) }
      }
    })
}

// Whether a run is an earlier one, with more after it.
pub spec fn Run.follows(self, earlier: Run) -> Bool {
  earlier.addresses.is_prefix_of(@addresses)
    and earlier.interrupts.is_prefix_of(@interrupts)
    and earlier.returns.is_prefix_of(@returns)
    and every at in earlier.returns.size..@returns.size {
      @returns[at].step >= earlier.addresses.size
    }
}

pub proof fn stays_true(earlier: Run, later: Run, path: Path) {
  require later.follows(earlier), earlier.bears_out(path)
  claim later.bears_out(path)
}

pub proof fn joins_truly(run: Run, path: Path, more: Path) {
  require run.bears_out(path), run.bears_out(more), more.first_step == path.end_step()
  claim run.bears_out(path.then(more))
}

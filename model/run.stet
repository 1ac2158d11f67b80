// What really happened, with no thought of traces, and what it means for a path to be true to it.

import ../core/packets { Position }
import ../core/program { Address, Program }
import ../core/walk { Interrupt }
import ./path { Path }

// `caller` is where the latest call or interrupt that hadn't returned would have gone back to.
pub spec data Return { step: Int, caller: Address?, to: Address }

// `address` is where the machine is now. `callers` has the newest first, and forgets none.
pub spec data Run {
  address: Address,
  addresses: List<Address> = [],
  interrupts: List<Interrupt> = [],
  returns: List<Return> = [],
  callers: List<Address> = [],
} where every taken in returns { taken.step < addresses.size }

// A recorder would panic before the limit mattered.
pub spec fn Run.position(self) -> Position {
  Position { step: min(@addresses.size, Int.max_value()), address: @address }
}

// Whether there's an instruction at `from`, which can lead to `to`.
pub spec fn is_possible(program: Program, from: Address, to: Address) -> Bool {
  instruction = program.instruction_at(from) else return false
  match instruction {
    :branch(_, _, _, target) => to == target or to == from + 1
    :jump(target) | :call(target) => to == target
    :jump_indirect(_) | :call_indirect(_) | :ret => true
    else => to == from + 1
  }
}

// The next instruction ran, and the machine went on to `next`.
pub spec fn Run.ran(self, program: Program, next: Address) -> Run {
  moved = Run { ..self, address: next, addresses: @addresses + [@address] }
  match program.instruction_at(@address) {
    some(:call(_) | :call_indirect(_)) => Run { ..moved, callers: [u32(@address + 1)] + @callers }
    some(:ret) => Run {
      ..moved,
      returns: @returns + [Return { step: @addresses.size, caller: @callers.first(), to: next }],
      callers: @callers[min(@callers.size, 1)..],
    }
    else => moved
  }
}

pub spec fn Run.interrupted(self, handler: Address) -> Run {
  Run {
    ..self,
    address: handler,
    interrupts: @interrupts + [Interrupt { step: @position().step, from: @address, handler }],
    callers: [@address] + @callers,
  }
}

// An instruction ran and the machine went on to an address, or an interrupt took it to one.
pub type Event = ran(Address) | interrupted(Address)

// A step that the code can't take is left out.
pub spec fn Run.after(self, program: Program, event: Event) -> Run {
  match event {
    :ran(next) => if is_possible(program, @address, next) { @ran(program, next) } else { self }
    :interrupted(handler) => @interrupted(handler)
  }
}

pub spec fn run_after(program: Program, address: Address, events: [Event]) -> Run {
  last = events.last() else return Run { address }
  run_after(program, address, events[..events.size - 1]).after(program, last)
}

// The path says nothing that didn't happen, and lists each of its returns that went astray.
pub spec fn Run.bears_out(self, path: Path) -> Bool {
  opaque

  claim if result { 0 <= path.first_step and path.end_step() <= @addresses.size }

  0 <= path.first_step
    and path.end_step() <= @addresses.size
    and path.addresses == @addresses[path.first_step..path.end_step()]
    and (every interrupt in path.interrupts { @interrupts.has(interrupt) })
    and (every listed in path.returns {
      path.has_step(listed.step) and any taken in @returns {
        taken.step == listed.step
          and taken.to == listed.to
          and (listed.predicted is none or listed.predicted == taken.caller)
      }
    })
    and (every taken in @returns {
      if path.has_step(taken.step) and taken.caller != taken.to {
        any listed in path.returns { listed.step == taken.step and listed.to == taken.to }
      }
    })
}

// Whether a run is an earlier one, with more after it.
pub spec fn Run.follows(self, earlier: Run) -> Bool {
  earlier.addresses.is_prefix_of(@addresses)
    and earlier.interrupts.is_prefix_of(@interrupts)
    and earlier.returns.is_prefix_of(@returns)
    and every at in earlier.returns.size..@returns.size {
      @returns[at].step >= earlier.addresses.size
    }
}

pub proof fn stays_true(earlier: Run, later: Run, path: Path) {
  require later.follows(earlier), earlier.bears_out(path)
  claim later.bears_out(path)
}

pub proof fn joins_truly(run: Run, path: Path, more: Path) {
  require run.bears_out(path), run.bears_out(more), more.first_step == path.end_step()
  claim run.bears_out(path.then(more))
}

// Which packets a segment gets for each instruction and interrupt, and why they lead a walk along
// the path that really ran.

import ../core/packets { Detour, DetourKind, Ending, Position, SegmentStep, max_segment_steps }
import ../core/predictor { with_caller, without_caller }
import ../core/program { Address, Program }
import ../core/walk { Interrupt, RecordedReturn }
import ./format { Contents, Marker, Packets }
import ./path { Path, Place, Progress, through_detours, walked }
import ./run { Run, is_possible, joins_truly, stays_true }

// A segment that's being recorded.
pub spec data Draft {
  marker: Marker,
  packets: Packets = Packets {},
  steps: SegmentStep = 0,
  callers: List<Address> = [],
}

// The packet for a return that it doesn't predict. `newest` has the run's newest callers.
spec fn Draft.detour_to(self, next: Address, newest: [Address]) -> Detour {
  kind: DetourKind = if @callers.is_empty() and newest.first() is some(caller) and caller != next {
    :smash(caller)
  } else {
    :unpredicted_return
  }

  Detour { kind, after: @steps, to: next }
}

// The instruction at `from` ran, and the machine went on to `next`.
pub spec fn Draft.ran(
  self,
  program: Program,
  from: Address,
  next: Address,
  newest: [Address],
) -> Draft {
  require @steps < max_segment_steps

  Packets { bits, targets, detours } = @packets
  instruction = program.instruction_at(from)
  packets = match instruction {
    some(:branch(_, _, _, target)) => Packets { ..@packets, bits: bits + [next == target] }
    some(:jump_indirect(_) | :call_indirect(_)) => Packets { ..@packets, targets: targets + [next] }
    some(:ret) if @callers.first() != next => Packets {
      ..@packets,
      detours: detours + [@detour_to(next, newest)],
    }
    else => @packets
  }

  callers = match instruction {
    some(:call(_) | :call_indirect(_)) => with_caller(@callers, u32(from + 1))
    some(:ret) => without_caller(@callers)
    else => @callers
  }

  Draft { ..self, packets, steps: @steps + 1, callers }
}

pub spec fn Draft.interrupted(self, from: Address, handler: Address) -> Draft {
  detour = Detour { kind: :interrupt, after: @steps, to: handler }
  packets = Packets { ..@packets, detours: @packets.detours + [detour] }
  Draft { ..self, packets, callers: with_caller(@callers, from) }
}

pub spec fn Draft.sealed(self, ending: Ending) -> Contents {
  Contents { marker: @marker, packets: @packets.padded(), steps: @steps, ending }
}

pub spec fn Draft.walk(self, program: Program) -> Progress? {
  walked(program, @marker.start, @packets, @steps)
}

// A walk uses up the packets, and arrives where the run is now, by the way that it really went.
pub spec fn Draft.tracks(self, program: Program, run: Run) -> Bool {
  opaque

  claim if result {
    @marker.start.step + @steps == run.addresses.size and @walk(program) is not none
  }

  progress = @walk(program) else return false
  progress.place.bits == @packets.bits.size
    and progress.place.targets == @packets.targets.size
    and progress.place.callers == @callers
    and progress.place.address == run.address
    and progress.step() == run.addresses.size
    and @callers.is_prefix_of(run.newest_callers())
    and run.bears_out(progress.path())
}

pub proof fn tracks_from_marker(program: Program, run: Run, marker: Marker) {
  require marker.start.step == run.addresses.size, marker.start.address == run.address
  claim Draft { marker }.tracks(program, run)
  claim Draft { marker }.walk(program) == Progress.at(marker.start)
}

pub proof fn tracks_instruction(program: Program, run: Run, draft: Draft, next: Address) {
  require draft.tracks(program, run), draft.steps < max_segment_steps
  require is_possible(program, run.address, next), run.addresses.size <= Int.max_value()

  spec later = draft.ran(program, run.address, next, run.newest_callers())
  claim later.tracks(program, run.ran(program, next))
  claim later.walk(program)?.interrupts == draft.walk(program)?.interrupts

  if draft.walk(program) is some(before) {
    step = Path { first_step: before.step(), addresses: [run.address] }
    stays_true(run, run.ran(program, next), before.path())
    if program.instruction_at(run.address) == :ret and draft.callers.first() != next {
      walks_detour(program, draft, draft.detour_to(next, run.newest_callers()))
      caller = run.newest_callers().first()
      predicted = if caller == next { none } else { caller }
      listed = Path {
        ..step,
        returns: [RecordedReturn { step: before.step(), predicted, to: next }],
      }

      // The walk lists this return, and has its caller from the segment's calls or else its packet.
      prove run.ran(program, next).bears_out(listed)
      prove later.walk(program) is some(after) and after.path() == before.path().then(listed)
    } else {
      walks_on(program, draft, later.packets)
      joins_truly(run.ran(program, next), before.path(), step)
    }
  }
}

pub proof fn tracks_interrupt(program: Program, run: Run, draft: Draft, handler: Address) {
  require draft.tracks(program, run), run.addresses.size <= Int.max_value()

  spec later = draft.interrupted(run.address, handler)
  spec interrupt = Interrupt { step: run.position().step, from: run.address, handler }
  claim later.tracks(program, run.interrupted(handler))
  claim draft.walk(program) is some(before)
    and later.walk(program) is some(after)
    and after.interrupts == before.interrupts + [interrupt]

  unfold draft.tracks(program, run)
  walks_detour(program, draft, Detour { kind: :interrupt, after: draft.steps, to: handler })
}

// More bits and targets leave the walk so far as it was, and steer its next instruction.
pub proof fn walks_on(program: Program, draft: Draft, packets: Packets) {
  require begins(draft.packets, packets), packets.detours == draft.packets.detours
  claim if draft.walk(program) is some(before) {
    walked(program, draft.marker.start, packets, draft.steps) == before
      and walked(program, draft.marker.start, packets, draft.steps + 1)
        == if before.place.next(program, packets) is some(place) {
          Progress { ..before, place }
        } else {
          none
        }
  }

  count = packets.detours.size
  same_detours(program, draft.marker.start, draft.packets, packets, count)
  if through_detours(program, draft.marker.start, packets, count) is some(from) {
    same_run(program, from.place, draft.packets, packets, draft.steps)
  }
}

proof fn walks_detour(program: Program, draft: Draft, detour: Detour) {
  require detour.after == draft.steps

  spec packets = Packets { ..draft.packets, detours: draft.packets.detours + [detour] }
  spec steps = draft.steps + Int(detour.kind is not :interrupt)
  claim if draft.walk(program) is some(before) {
    walked(program, draft.marker.start, packets, steps) == before.detoured(program, detour)
  }
}

pub spec fn begins(early: Packets, late: Packets) -> Bool {
  early.bits.is_prefix_of(late.bits)
    and early.targets.is_prefix_of(late.targets)
    and early.detours.is_prefix_of(late.detours)
}

proof fn same_run(program: Program, from: Place, early: Packets, late: Packets, steps: Int) {
  require begins(early, late)
  claim if from.run_to(program, early, steps) is some(place) {
    from.run_to(program, late, steps) == place
  }

  if steps > from.addresses.size { same_run(program, from, early, late, steps - 1) }
}

proof fn same_detours(
  program: Program,
  start: Position,
  early: Packets,
  late: Packets,
  count: Int,
) {
  require begins(early, late), 0 <= count <= early.detours.size
  claim if through_detours(program, start, early, count) is some(progress) {
    through_detours(program, start, late, count) == progress
  }

  if count > 0 {
    same_detours(program, start, early, late, count - 1)
    if through_detours(program, start, early, count - 1) is some(from) {
      same_run(program, from.place, early, late, early.detours[count - 1].after)
    }
  }
}

// Random programs and random paths through them, for the tests beside this file. The path is chosen
// here and not by a Machine, which would soon fault on code like this.

import branchtrace {
  Address, History, Instruction, Interrupt, Piece, Position, Program, RecordedReturn, Recorder,
}
import random { Rng }

// What really happened.
pub data Truth {
  addresses: List<Address> = [],
  interrupts: List<Interrupt> = [],
  stray_returns: List<Int> = [],       // The steps of those that didn't go back to their caller.
  smashes: List<RecordedReturn> = [],  // Those of them whose caller was among the newest 32.
  end: Position,
}

// The calls and interrupts that haven't returned, oldest first. The first `forgotten` of them have
// had 32 others on top of them.
pub data Callers { addresses: List<Address> = [], forgotten: Int = 0 }

pub fn Callers.push(edit self, address: Address) {
  @addresses.push(address)
  @forgotten = max(@forgotten, @addresses.size - 32)
}

// Takes a return, and says how it has to be listed if it's smashed.
pub fn Callers.returned(edit self, step: Int, to: Address) -> RecordedReturn? {
  is_remembered = @addresses.size > @forgotten
  predicted = @addresses.pop()
  @forgotten = min(@forgotten, @addresses.size)
  if is_remembered and predicted != to { RecordedReturn { step, predicted, to } } else { none }
}

pub type Run {
  pub readonly program: Program,
  pub readonly truth: Truth,
  size: Int,
  interrupt_chance: F64,
  callers: Callers = Callers {},
  rng: Rng,
}

// The seed also picks the run's character: how long its blocks are, where its code is, whether its
// calls nest deeply, and how often it's interrupted.
pub fn Run.new(seed: u32) -> Run {
  var rng = random.new(seed)
  size = [4, 30, 300, 5000][rng.below(4)]
  base = [0, 0x3_ff00, 0x7fff_fff0, 0xffff_ffff - size][rng.below(4)]
  weights = [[0.0, 5.0, 60.0][rng.below(3)], 4.0, 0.3, 0.5, 1.0, 0.5, [0.5, 2.0, 4.0][rng.below(3)]]
  var instructions = List<Instruction>()
  for _ in 1..size {
    target = u32(base + rng.below(size))
    instructions.push(match rng.weighted(weights) else panic("the weights are positive") {
      0 => :set(0, 0)
      1 => :branch(:equal, 0, 1, target)
      2 => :jump(target)
      3 => :jump_indirect(0)
      4 => :call(target)
      5 => :call_indirect(0)
      else => :ret
    })
  }

  instructions.push(:jump_indirect(0))
  Run {
    program: Program.new(u32(base), instructions) catch _ { panic("it fits") },
    truth: Truth { end: Position { step: 0, address: u32(base) } },
    size,
    interrupt_chance: [0.0, 0.01, 0.3][rng.below(3)],
    rng,
  }
}

// Starts the same program again, on a path of its own.
pub fn Run.reset(edit self) {
  @truth = Truth { end: Position { step: 0, address: @program.base } }
  @callers = Callers {}
}

pub type Event = ran(Address) | interrupted(Address)

// Runs one instruction or takes one interrupt, and tells the recorder.
pub fn Run.advance(edit self, edit recorder: Recorder) {
  match @next_event() {
    :ran(next) => recorder.ran(next) catch error { panic("{error}") }
    :interrupted(handler) => recorder.interrupted(handler)
  }
}

pub fn tell(edit history: History, event: Event) {
  match event {
    :ran(next) => history.ran(next)
    :interrupted(handler) => history.interrupted(handler)
  }
}

pub fn Run.next_event(edit self) -> Event {
  Position { step, address } = @truth.end
  anywhere = u32(Int(@program.base) + @rng.below(@size))
  if @rng.chance(@interrupt_chance) {
    @callers.push(address)
    @truth.interrupts.push(Interrupt { step, from: address, handler: anywhere })
    @truth.end.address = anywhere
    return :interrupted(anywhere)
  }

  instruction = @program.instruction_at(address) else panic("the path stays in the code")
  if instruction is :call(_) | :call_indirect(_) { @callers.push(address + 1) }
  next = match instruction {
    :branch(_, _, _, target) => if @rng.chance(0.5) { target } else { address + 1 }
    :jump(target) | :call(target) => target
    :jump_indirect(_) | :call_indirect(_) => anywhere
    :ret => {
      caller = @callers.addresses.last()
      to = if caller is some(back) and @rng.chance(0.9) { back } else { anywhere }
      if caller != to { @truth.stray_returns.push(step) }
      if @callers.returned(step, to) is some(smash) { @truth.smashes.push(smash) }
      to
    }
    else => address + 1
  }

  @truth.addresses.push(address)
  @truth.end = Position { step: step + 1, address: next }
  :ran(next)
}

// Expects the pieces to account for every step in order, and to say nothing that didn't happen. The
// interrupts have to be the real ones, in their order, with at most some left out. Just the smashed
// returns have a predicted address.
pub fn Truth.expect_agrees_with(self, pieces: [Piece]) {
  var step = 0, interrupts_passed = 0
  for at, piece in pieces {
    expect (at == pieces.size - 1) == (piece is :end(_) or piece is :gap(gap) and gap.steps is none)
    match piece {
      :ran(stretch) => {
        end = step + stretch.addresses.size
        expect stretch.first_step == step and stretch.addresses == @addresses[step..end]
        for interrupt in stretch.interrupts {
          skipped = @interrupts[interrupts_passed..].find(interrupt)
            else panic("an interrupt is shown twice or out of order, or never happened")
          interrupts_passed += skipped + 1
        }

        expect stretch.interrupts.filter(interrupt => step < interrupt.step < end)
          == @interrupts.filter(interrupt => step < interrupt.step < end)
        expect @stray_returns.all(stray => {
          not (step <= stray < end) or stretch.returns.any(recorded => recorded.step == stray)
        })

        expect stretch.returns.filter(listed => listed.predicted is not none)
          == @smashes.filter(smash => step <= smash.step < end)
        step = end
      }
      :gap(gap) => {
        expect gap.first_step == step
        if gap.steps is some(steps) { step += steps }
      }
      :end(position) => expect position == @end and position.step == step
    }
  }

  expect not pieces.is_empty()
}

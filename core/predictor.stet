// Predicts where a return will go. The recorder and the decoder each keep a Predictor, and give it
// the same calls, interrupts and returns, so a return that it gets right needs no packet. Those
// start again at each marker, so the recorder has another for the whole run, to judge returns by.

must not panic

import ./program { Address, Flow }

// This is part of the trace's format, since both sides have to forget the same addresses.
pub const max_depth = 32

// The newest return addresses, in a ring. A call that's any deeper overwrites the oldest.
pub type Predictor { ring: [Address; max_depth] = [0; max_depth], top: Int = 0, depth: Int = 0 }
  where 0 <= top < max_depth and 0 <= depth <= max_depth

// The return should have gone to `expected`.
pub data SmashedReturn { expected: Address, to: Address }

// Where the returns to come are predicted to go, with the next one first.
pub spec fn Predictor.callers(self) -> [Address] {
  opaque

  claim result.size == @depth

  range_list(0, @depth).map(earlier => @ring[(@top - earlier + max_depth) % max_depth])
}

pub spec fn with_caller(callers: [Address], address: Address) -> [Address] {
  [address] + callers[..min(callers.size, max_depth - 1)]
}

pub spec fn without_caller(callers: [Address]) -> [Address] { callers[min(callers.size, 1)..] }

pub fn Predictor.new() -> Predictor {
  claim result.callers() == []

  Predictor {}
}

pub inline fn Predictor.push(edit self, address: Address) {
  claim @callers() == with_caller((old self).callers(), address)

  @top = (@top + 1) % max_depth
  @ring[@top] = address
  @depth = min(@depth + 1, max_depth)
}

pub inline fn Predictor.pop(edit self) -> Address? {
  claim result == (old self).callers().first()
    and @callers() == without_caller((old self).callers())

  if @depth == 0 { return none }
  address = @ring[@top]
  @top = (@top + max_depth - 1) % max_depth
  @depth -= 1
  address
}

pub inline fn Predictor.is_empty(self) -> Bool {
  claim result == @callers().is_empty()

  @depth == 0
}

// Whether the next instruction, which leads to `to`, is a return that's predicted to go elsewhere.
internal inline fn Predictor.judge(self, flow: Flow, to: Address) -> SmashedReturn? {
  claim result
    == if flow is :ret and @callers().first() is some(expected) and expected != to {
      SmashedReturn { expected, to }
    } else {
      none
    }

  if flow is not :ret or @depth == 0 or @ring[@top] == to { return none }
  SmashedReturn { expected: @ring[@top], to }
}

// Takes in an instruction. `following` is the address after it.
internal inline fn Predictor.follow(edit self, flow: Flow, following: Address) {
  if flow is :call(_) | :call_indirect { @push(following) }
  if flow is :ret { _ = @pop() }
}

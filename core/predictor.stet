// Predicts where a return will go. The recorder and the decoder each keep a Predictor, and give it
// the same calls, interrupts and returns, so a return that it gets right needs no packet.

must not panic

import ./program { Address }

// This is part of the trace's format, since both sides have to forget the same addresses.
pub const max_depth = 32

// The newest return addresses, in a ring. A call that's any deeper overwrites the oldest.
pub type Predictor { ring: [Address; max_depth] = [0; max_depth], top: Int = 0, depth: Int = 0 }
  where 0 <= top < max_depth and 0 <= depth <= max_depth

// What's predicted for a return, after `earlier` other returns.
pub spec fn Predictor.prediction(self, earlier: Int) -> Address? {
  if 0 <= earlier < @depth { @ring[(@top - earlier + max_depth) % max_depth] } else { none }
}

pub fn Predictor.new() -> Predictor {
  claim every earlier: Int { result.prediction(earlier) is none }

  Predictor {}
}

pub inline fn Predictor.push(edit self, address: Address) {
  claim @prediction(0) == address
  claim every earlier in 1..max_depth { @prediction(earlier) == (old self).prediction(earlier - 1) }

  @top = (@top + 1) % max_depth
  @ring[@top] = address
  @depth = min(@depth + 1, max_depth)
}

pub inline fn Predictor.pop(edit self) -> Address? {
  claim result == (old self).prediction(0)
  claim every earlier in 0..max_depth { @prediction(earlier) == (old self).prediction(earlier + 1) }

  if @depth == 0 { return none }
  address = @ring[@top]
  @top = (@top + max_depth - 1) % max_depth
  @depth -= 1
  address
}

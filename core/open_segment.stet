// The segment that's being recorded, by a Recorder or a Ring, and the packets that it gets for each
// instruction and interrupt.
//
// Its owner keeps a predictor for the whole run, and lends it with each instruction and interrupt.
// The segment moves that on along with its own. So an owner never does, except for a Recorder in an
// overflow, which has no segment. Leaving it to the owners would take a second `match` on each
// instruction, which makes recording about a tenth slower.

must only panic explicitly

import ../model/draft { Draft }
import ./packets {
  Detour, DetourKind, SegmentStep, Writer, expected_size, marker_size, max_detour_size,
  max_ending_size, max_marker_interval, max_segment_steps,
}
import ./predictor { Predictor, SmashedReturn, max_depth }
import ./program { Address, Flow }

// The most that one instruction or interrupt sends, apart from a smash, and the most that it takes
// to stop after it.
pub const room_for_event = max_detour_size + max_ending_size

// Predictions start again with each segment, so that it can be decoded without the earlier ones.
pub data OpenSegment {
  writer: Writer,
  predictor: Predictor = Predictor.new(),
  steps: SegmentStep = 0,
} where writer.last_detour <= steps

pub spec fn OpenSegment.draft(self) -> Draft {
  Draft {
    marker: @writer.marker,
    packets: @writer.packets(),
    steps: @steps,
    callers: @predictor.callers(),
  }
}

// Only the packet that makes a segment long enough can take it past the interval, apart from a
// smash's extra bytes. Each smash uses up one of the run's callers from before the marker.
pub spec fn OpenSegment.is_sound(self, run_predictor: Predictor) -> Bool {
  overrun = if @writer.bytes_wanted == 0 { max_detour_size } else { 0 }
  earlier_callers = run_predictor.callers().size - @predictor.callers().size
  uncounted = (max_depth - earlier_callers) * expected_size
  @writer.is_sound()
    and earlier_callers >= 0
    and @writer.written.size + @writer.bytes_wanted
      <= marker_size + max_marker_interval + overrun + uncounted
}

// It has added at most one packet to `out`, which fits in the room that it asked for.
pub spec fn OpenSegment.carries_on(
  self,
  earlier: OpenSegment,
  before: [u8],
  out: [u8],
  smash: SmashedReturn?,
) -> Bool {
  uncounted = earlier.kind_of_return(smash).uncounted()
  counted = out.size - before.size - uncounted
  @writer.carries_on(earlier.writer, before, out, uncounted)
    and (if uncounted > 0 { 3 } else { 0 }) <= counted <= max_detour_size
    and out.size - before.size + max_ending_size <= earlier.room_for(smash)
}

// The room that the next event needs, given whether it's a smashed return. Just after a marker
// that's only `room_for_event` even so, since a count then takes one byte.
pub fn OpenSegment.room_for(self, smash: SmashedReturn?) -> Size {
  claim room_for_event <= result <= room_for_event + expected_size
  claim if @steps == 0 { result == room_for_event }

  to = smash?.to else return room_for_event
  size = @writer.size_of(Detour { kind: @kind_of_return(smash), after: @steps, to })
  max(size + max_ending_size, room_for_event)
}

// The packet only has to say where a return should have gone if a decoder won't see its call.
inline fn OpenSegment.kind_of_return(self, smash: SmashedReturn?) -> DetourKind {
  if smash is some(found) and @predictor.is_empty() { return :smash(found.expected) }
  :unpredicted_return
}

// Adds an instruction, and moves both predictors on. `following` is the address after it.
internal inline fn OpenSegment.ran(
  edit self,
  edit out: List<u8>,
  edit run_predictor: Predictor,
  flow: Flow,
  following: Address,
  next: Address,
) {
  require @steps < max_segment_steps
  claim if (old self).is_sound(old run_predictor) and old @writer.bytes_wanted > 0 {
    @is_sound(run_predictor)
      and @carries_on(old self, old out, out, (old run_predictor).judge(flow, next))
  }

  match flow {
    :onward | :jump(_) => {}
    :branch(target) => @writer.branch(edit out, next == target)
    :jump_indirect => @writer.target(edit out, next)
    :call(_) => @called(edit run_predictor, following)
    :call_indirect => {
      @called(edit run_predictor, following)
      @writer.target(edit out, next)
    }
    :ret => @returned(edit out, edit run_predictor, next)
  }

  @steps += 1
}

// Adds an interrupt that came before the instruction at `from`, and moves both predictors on.
pub fn OpenSegment.interrupted(
  edit self,
  edit out: List<u8>,
  edit run_predictor: Predictor,
  from: Address,
  handler: Address,
) {
  @called(edit run_predictor, from)
  @detour(edit out, :interrupt, handler)
}

// A call or an interrupt should come back to `caller`.
inline fn OpenSegment.called(edit self, edit run_predictor: Predictor, caller: Address) {
  @predictor.push(caller)
  run_predictor.push(caller)
}

inline fn OpenSegment.returned(
  edit self,
  edit out: List<u8>,
  edit run_predictor: Predictor,
  to: Address,
) {
  kind = @kind_of_return(run_predictor.judge(:ret, to))
  _ = run_predictor.pop()
  if @predictor.pop() != to { @detour(edit out, kind, to) }
}

fn OpenSegment.detour(edit self, edit out: List<u8>, kind: DetourKind, to: Address) {
  @writer.detour(edit out, Detour { kind, after: @steps, to })
}

pub inline fn OpenSegment.is_long_enough(self) -> Bool {
  @writer.bytes_wanted == 0 or @steps == max_segment_steps
}

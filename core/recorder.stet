// Watches a machine run, and turns what it sees into a trace.

must only panic explicitly

import ./packets {
  Detour, DetourKind, Ending, Position, SegmentNumber, SegmentStep, Writer, max_segment_steps,
  number_after,
}
import ./predictor { Predictor }
import ./program { Address, Flow, Program }

pub type MarkerInterval = Size where it > 0

pub data Options {
  // How many bytes of packets go between markers. Fewer make the trace longer, but mean that less
  // of the path is lost along with a damaged byte.
  marker_interval: MarkerInterval = 1024,
}

// There's no instruction at `from`, or it can't lead to `to`.
pub data ImpossibleStep { from: Address, to: Address }

ImpossibleStep is Shown {
  fn text(self) -> Text { "the code can't go from 0x{@from.hex(1)} to 0x{@to.hex(1)}" }
}

// Predictions start again with each segment, so that it can be decoded without the earlier ones.
type OpenSegment { writer: Writer, predictor: Predictor = Predictor.new(), steps: SegmentStep = 0 }
  where writer.last_detour <= steps

pub type Recorder {
  program: Program,
  options: Options,
  pub readonly position: Position,
  segment: OpenSegment,
  segment_number: SegmentNumber = 0,
  buffer: List<u8>,
}

// Starts a trace of a machine that's about to run the instruction at `address`.
pub fn Recorder.new(program: Program, address: Address, options: Options = Options {}) -> Recorder {
  position = Position { step: 0, address }
  var buffer = List<u8>()
  writer = Writer.start(edit buffer, position, program.fingerprint, 0, options.marker_interval)
  Recorder { program, options, position, segment: OpenSegment { writer }, buffer }
}

// Records that the next instruction ran, and that the machine goes on from `next`.
pub inline fn Recorder.ran(edit self, next: Address) fails ImpossibleStep {
  from = @position.address
  flow = @program.flow_at(from) else fail ImpossibleStep { from, to: next }
  if not can_lead(flow, from + 1, next) { fail ImpossibleStep { from, to: next } }
  if @segment.is_long_enough() { @mark() }
  @segment.ran(edit @buffer, flow, from + 1, next)
  @position.step = @position.step.checked_add(1) else panic("no run has 2^63 instructions")
  @position.address = next
}

// Records that an interrupt came before the next instruction, and moved the machine to `handler`.
pub fn Recorder.interrupted(edit self, handler: Address) {
  if @segment.is_long_enough() { @mark() }
  @segment.predictor.push(@position.address)
  @segment.detour(edit @buffer, :interrupt, handler)
  @position.address = handler
}

// Writes a marker now, without waiting for the interval. A decoder only trusts the path up to its
// last marker, so call this before something that might cut the trace off.
pub fn Recorder.mark(edit self) {
  @segment.end(edit @buffer, :continued)
  @segment_number = number_after(@segment_number)
  writer = Writer.start(
    edit @buffer,
    @position,
    @program.fingerprint,
    @segment_number,
    @options.marker_interval,
  )
  @segment = OpenSegment { writer }
}

// Ends the trace, and returns its bytes.
pub fn Recorder.finish(take self) -> List<u8> {
  @segment.end(edit @buffer, :finished)
  @buffer
}

inline fn can_lead(flow: Flow, following: Address, next: Address) -> Bool {
  match flow {
    :onward => next == following
    :branch(target) => (next == target) | (next == following)
    :jump(target) | :call(target) => next == target
    :jump_indirect | :call_indirect | :ret => true
  }
}

inline fn OpenSegment.ran(
  edit self,
  edit out: List<u8>,
  flow: Flow,
  following: Address,
  next: Address,
) {
  require @steps < max_segment_steps

  match flow {
    :onward | :jump(_) => {}
    :branch(target) => @writer.branch(edit out, next == target)
    :jump_indirect => @writer.target(edit out, next)
    :call(_) => @predictor.push(following)
    :call_indirect => {
      @predictor.push(following)
      @writer.target(edit out, next)
    }
    :ret => if @predictor.pop() != next { @detour(edit out, :unpredicted_return, next) }
  }

  @steps += 1
}

fn OpenSegment.detour(edit self, edit out: List<u8>, kind: DetourKind, to: Address) {
  @writer.detour(edit out, Detour { kind, after: @steps, to })
}

fn OpenSegment.end(edit self, edit out: List<u8>, ending: Ending) {
  @writer.end(edit out, @steps, ending)
}

inline fn OpenSegment.is_long_enough(self) -> Bool {
  @writer.bytes_wanted == 0 or @steps == max_segment_steps
}

// The path that a series of segments stands for, with its gaps.

import ../core/decoder { Gap, GapCause, LastSegment }
import ../core/packets { Position }
import ../core/program { Program }
import ./finding { segments_in }
import ./format { Contents, Marker, number_modulus }
import ./path { Path, walk_of }
import ./run { Run }

// A Piece, of any length.
pub spec type Part = ran(Path) | gap(Gap) | end(Position)

// What some segments have given, and how many were refused as being of another program or run.
pub spec data Decoding {
  parts: List<Part> = [],
  step: Int = 0,
  last: LastSegment? = none,
  refusals: Int = 0,
  has_another_run: Bool = false,  // Whether one was refused for that. All later ones are too.
} where 0 <= step <= Int.max_value() and refusals >= Int(has_another_run)

pub spec fn Decoding.is_finished(self) -> Bool { @last?.ending == :finished }

// Whether nothing is missing between the segments so far and this marker.
pub spec fn Decoding.leads_to(self, marker: Marker) -> Bool {
  marker.start.step == @step
    and if @last is some(last) {
      last.ending is :continued
        and marker.number == (last.number + 1) % number_modulus
        and marker.start.address == last.next_address
    } else {
      marker.number == 0 and @step == 0
    }
}

// Whether the segment has no instructions, and may belong before the latest one, or be it again.
pub spec fn Decoding.may_be_past(self, segment: Contents) -> Bool {
  @last is some(last)
    and segment.marker.start.step == @step
    and segment.end_step() == @step
    and segment.ending is not :finished
    and (last.number + number_modulus - segment.marker.number) % number_modulus < number_modulus / 2
}

// Whether the numbers show that a segment is missing between the latest one and this marker.
pub spec fn Decoding.has_lost_one_before(self, marker: Marker) -> Bool {
  marker.number != if @last is some(last) { (last.number + 1) % number_modulus } else { 0 }
}

pub spec fn Decoding.cause_in_seal(self) -> GapCause {
  match @last?.ending {
    some(:overflowed) => :overflow
    some(:overwritten) => :overwritten
    some(:frozen) => :frozen
    some(:continued | :finished) | none => :damage
  }
}

// A path with nothing in it isn't shown.
pub spec fn parts_for(path: Path) -> [Part] {
  if path.addresses.is_empty() and path.interrupts.is_empty() { [] } else { [:ran(path)] }
}

// Takes in one more segment.
pub spec fn Decoding.after(self, program: Program, segment: Contents) -> Decoding {
  opaque

  claim @parts.is_prefix_of(result.parts) and @step <= result.step and @refusals <= result.refusals
  claim if @has_another_run { result == Decoding { ..self, refusals: @refusals + 1 } }

  Marker { start, fingerprint, number } = segment.marker
  refused = Decoding { ..self, refusals: @refusals + 1 }
  if @has_another_run or fingerprint != program.fingerprint { return refused }
  if @is_finished() or start.step < @step { return Decoding { ..refused, has_another_run: true } }

  cause: GapCause = if @has_lost_one_before(segment.marker) { :damage } else { @cause_in_seal() }
  missing = Gap { first_step: @step, steps: start.step - @step, cause }
  if @may_be_past(segment) { return Decoding { ..self, parts: @parts + [:gap(missing)] } }

  end = walk_of(program, segment) else return refused
  gap: List<Part> = if @leads_to(segment.marker) { [] } else { [:gap(missing)] }
  stop = Position { step: end.step(), address: end.place.address }
  finish: List<Part> = if segment.ending is :finished { [:end(stop)] } else { [] }
  Decoding {
    ..self,
    parts: @parts + gap + parts_for(end.path()) + finish,
    step: stop.step,
    last: LastSegment { number, next_address: stop.address, ending: segment.ending },
  }
}

pub spec fn decoding(program: Program, segments: [Contents]) -> Decoding {
  last = segments.last() else return Decoding {}
  decoding(program, segments[..segments.size - 1]).after(program, last)
}

// All of the parts, if no more segments will come.
pub spec fn Decoding.closed(self) -> [Part] {
  if @is_finished() { return @parts }
  @parts + [:gap(Gap { first_step: @step, steps: none, cause: @cause_in_seal() })]
}

pub spec fn decoding_of(program: Program, trace: [u8]) -> Decoding {
  decoding(program, segments_in(trace))
}

// Joins the paths that have nothing between them.
pub spec fn joined(parts: [Part]) -> [Part] {
  last = parts.last() else return []
  earlier = joined(parts[..parts.size - 1])
  if last is :ran(more) and earlier.last() is some(:ran(path)) {
    earlier[..earlier.size - 1] + [:ran(path.then(more))]
  } else {
    earlier + [last]
  }
}

// A path that carries on from the only one so far is joined to it. `gaps` are what came first.
pub proof fn joins_on(
  parts: [Part],
  gaps: [Part],
  shown: Path,
  more: Path,
  run: Run,
  end: Position,
) {
  require joined(parts) == gaps + parts_for(shown), every part in gaps { part is :gap(_) }
  require more.first_step == shown.end_step(), run.bears_out(shown), run.bears_out(more)

  spec longer = parts + parts_for(more)
  claim joined(longer) == gaps + parts_for(shown.then(more))
  claim joined(longer + [:end(end)]) == joined(longer) + [:end(end)]
}

pub proof fn later_segments_only_add(program: Program, some_of: [Contents], all: [Contents]) {
  require some_of.is_prefix_of(all)
  decreases all.size

  spec (early, late) = (decoding(program, some_of), decoding(program, all))
  claim early.parts.is_prefix_of(late.parts)
    and early.step <= late.step
    and early.refusals <= late.refusals

  // After another run has been seen, each of them is refused.
  claim if early.has_another_run {
    late == Decoding { ..early, refusals: early.refusals + all.size - some_of.size }
  }

  if some_of.size < all.size {
    later_segments_only_add(program, some_of, all[..all.size - 1])
  }
}

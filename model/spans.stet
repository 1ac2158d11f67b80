// What a snapshot decodes to, if its segments cover the newest part of a run.

import ../core/decoder { Gap }
import ../core/packets { Ending, Position }
import ../core/program { Address, Program }
import ./decoding { Part, decoding, joined, joins_on, parts_for }
import ./format { Contents, Marker, Packets, number_modulus }
import ./path { Path, Progress, walk_of }
import ./run { Run, joins_truly }

// A point in a run, and how many interrupts came before it.
pub spec data Point { position: Position, interrupts: Int } where interrupts >= 0

pub spec fn Point.events(self) -> Int { @position.step + @interrupts }

pub spec fn end_of(run: Run) -> Point {
  Point { position: run.position(), interrupts: run.interrupts.size }
}

// The path has every instruction and interrupt between the two points, and no others.
pub spec fn is_between(path: Path, run: Run, from: Point, to: Point) -> Bool {
  run.bears_out(path)
    and path.first_step == from.position.step
    and path.end_step() == to.position.step
    and from.interrupts <= to.interrupts <= run.interrupts.size
    and path.interrupts == run.interrupts[from.interrupts..to.interrupts]
}

// A segment, and the part of a run that it stands for.
pub spec data Span { segment: Contents, path: Path, from: Point, to: Point }

pub spec fn Span.is_true_to(self, program: Program, run: Run) -> Bool {
  end = walk_of(program, @segment) else return false
  @segment.marker.fingerprint == program.fingerprint
    and @segment.marker.start == @from.position
    and end.path() == @path
    and end.place.address == @to.position.address
    and is_between(@path, run, @from, @to)
}

spec fn Span.finish(self) -> [Part] {
  if @segment.ending is :finished { [:end(@to.position)] } else { [] }
}

// Each span is true, and starts where the one before it stopped.
pub spec fn is_chain(spans: [Span], program: Program, run: Run) -> Bool {
  (every span in spans { span.is_true_to(program, run) }) and every at in 1..spans.size {
    spans[at - 1].to == spans[at].from and spans[at - 1].segment.ending is :continued
  }
}

pub spec fn path_through(spans: [Span]) -> Path {
  require not spans.is_empty()

  last = spans[spans.size - 1].path
  if spans.size == 1 { last } else { path_through(spans[..spans.size - 1]).then(last) }
}

pub spec fn empty_at(program: Program, start: Position, ending: Ending) -> Contents {
  marker = Marker { start, fingerprint: program.fingerprint, number: 0 }
  Contents { marker, packets: Packets {}, steps: 0, ending }
}

// Adds a segment, with the next number.
pub spec fn appended(segments: [Contents], segment: Contents) -> [Contents] {
  segments + [segment.renumbered(segments.size % number_modulus)]
}

// A snapshot's segments, up to the end of these spans. Its path starts at `from`.
pub spec fn segments_for(
  program: Program,
  first_address: Address,
  from: Point,
  spans: [Span],
) -> [Contents] {
  if spans.last() is some(last) {
    appended(segments_for(program, first_address, from, spans[..spans.size - 1]), last.segment)
  } else if from.events() > 0 {
    [empty_at(program, Position { step: 0, address: first_address }, :overwritten)]
  } else {
    []
  }
}

pub spec fn gap_before(from: Point) -> [Part] {
  if from.events() == 0 { return [] }
  [:gap(Gap { first_step: 0, steps: from.position.step, cause: :overwritten })]
}

pub proof fn empty_goes_nowhere(program: Program, start: Position, ending: Ending) {
  claim walk_of(program, empty_at(program, start, ending)) == Progress.at(start)
}

pub proof fn numbers_change_no_walk(program: Program, segment: Contents, number: Int) {
  require 0 <= number < number_modulus
  claim walk_of(program, segment.renumbered(number)) == walk_of(program, segment)
}

pub proof fn chain_has_no_hole(spans: [Span], program: Program, run: Run) {
  require not spans.is_empty(), is_chain(spans, program, run)
  claim is_between(path_through(spans), run, spans[0].from, spans[spans.size - 1].to)

  if spans.size > 1 {
    earlier = spans[..spans.size - 1]
    chain_has_no_hole(earlier, program, run)
    joins_truly(run, path_through(earlier), spans[spans.size - 1].path)
  }
}

// A chain decodes to one path, after a gap for anything that came before it.
pub proof fn chain_decodes(spans: [Span], program: Program, run: Run, first_address: Address) {
  require not spans.is_empty(), is_chain(spans, program, run)

  spec (from, last) = (spans[0].from, spans[spans.size - 1])
  spec segments = segments_for(program, first_address, from, spans)
  spec read = decoding(program, segments)
  claim read.refusals == 0 and read.step == last.to.position.step
  claim read.last is some(latest)
    and latest.number == (segments.size - 1) % number_modulus
    and latest.next_address == last.to.position.address
    and latest.ending == last.segment.ending
  claim joined(read.parts) == gap_before(from) + parts_for(path_through(spans)) + last.finish()

  earlier = spans[..spans.size - 1]
  before = segments_for(program, first_address, from, earlier)
  segment = last.segment.renumbered(before.size % number_modulus)
  so_far = decoding(program, before)
  numbers_change_no_walk(program, last.segment, before.size % number_modulus)
  prove last.is_true_to(program, run)
  prove read == so_far.after(program, segment)
  unfold so_far.after(program, segment)
  if not earlier.is_empty() {
    chain_decodes(earlier, program, run, first_address)
    chain_has_no_hole(earlier, program, run)
    prove so_far.leads_to(segment.marker) and not so_far.may_be_past(segment)
    prove read.parts == so_far.parts + parts_for(last.path) + last.finish()
    joins_on(
      so_far.parts,
      gap_before(from),
      path_through(earlier),
      last.path,
      run,
      last.to.position,
    )
  } else {
    if before is [lead] {
      empty_goes_nowhere(program, lead.marker.start, :overwritten)
      unfold decoding(program, []).after(program, lead)
    }

    prove read.parts == gap_before(from) + parts_for(last.path) + last.finish()
  }
}

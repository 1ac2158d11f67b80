// What a snapshot has to show, and why a chain of spans that reaches the freeze does.

import ../core/decoder { Gap }
import ../core/program { Address, Program }
import ./decoding { Part, decoding, joined, parts_for }
import ./format { Contents, number_modulus }
import ./path { Path }
import ./promises { are_true_to }
import ./recording { are_in_order, is_true_to }
import ./run { Run, stays_true }
import ./spans {
  Point, Span, appended, chain_decodes, chain_has_no_hole, empty_at, empty_goes_nowhere, end_of,
  gap_before, is_between, is_chain, numbers_change_no_walk, path_through, segments_for,
}

// `kept` is the run up to the freeze, or else all of it. The parts are exactly its path from a
// point on, with a gap on each side where anything else happened, and then the run's end.
pub spec fn shows_newest(parts: [Part], from: Point, kept: Run, run: Run) -> Bool {
  rest = gap_after(kept, run) + [:end(run.position())]
  if end_of(kept).events() == 0 { return parts == rest }
  parts.get(gap_before(from).size) is some(:ran(path))
    and is_between(path, kept, from, end_of(kept))
    and from.events() < end_of(kept).events()
    and parts == gap_before(from) + [:ran(path)] + rest
}

spec fn gap_after(kept: Run, run: Run) -> [Part] {
  if kept == run { return [] }
  first_step = kept.position().step
  [:gap(Gap { first_step, steps: max(run.position().step - first_step, 0), cause: :frozen })]
}

// The segments decode as they should. Each is true by itself too, in case others are lost.
pub spec fn is_snapshot(
  segments: [Contents],
  program: Program,
  from: Point,
  kept: Run,
  run: Run,
) -> Bool {
  whole = decoding(program, segments)
  whole.refusals == 0
    and whole.step == run.addresses.size
    and shows_newest(joined(whole.closed()), from, kept, run)
    and are_true_to(segments, program, run)
    and are_in_order(segments)
}

pub proof fn chain_is_snapshot(
  spans: [Span],
  program: Program,
  first_address: Address,
  kept: Run,
  run: Run,
) {
  require not spans.is_empty(), is_chain(spans, program, kept)
  require run.follows(kept), run.addresses.size <= Int.max_value()
  require spans[spans.size - 1].to == end_of(kept)
  require spans[spans.size - 1].segment.ending == if kept == run { :finished } else { :frozen }
  require spans[0].from.events() < max(end_of(kept).events(), 1)

  spec from = spans[0].from
  spec chain = segments_for(program, first_address, from, spans)
  spec ending = empty_at(program, run.position(), :finished)
  spec segments = if kept == run { chain } else { appended(chain, ending) }
  claim is_snapshot(segments, program, from, kept, run)

  chain_decodes(spans, program, kept, first_address)
  chain_has_no_hole(spans, program, kept)
  chain_is_true(spans, program, first_address, from, kept, run)
  whole = decoding(program, segments)
  if kept != run {
    last = ending.renumbered(chain.size % number_modulus)
    empty_goes_nowhere(program, run.position(), :finished)
    numbers_change_no_walk(program, ending, chain.size % number_modulus)
    unfold run.bears_out(Path { first_step: run.addresses.size })
    prove is_true_to(last, program, run)
    read = decoding(program, chain)
    prove whole == read.after(program, last)
    unfold read.after(program, last)
    prove whole.parts == read.parts + gap_after(kept, run) + [:end(run.position())]
    prove joined(read.parts + gap_after(kept, run)) == joined(read.parts) + gap_after(kept, run)
  }

  prove joined(whole.closed())
    == gap_before(from)
      + parts_for(path_through(spans))
      + gap_after(kept, run)
      + [:end(run.position())]
  accepted_segments_are_in_order(segments, program)
}

proof fn chain_is_true(
  spans: [Span],
  program: Program,
  first_address: Address,
  from: Point,
  kept: Run,
  run: Run,
) {
  require is_chain(spans, program, kept), run.follows(kept)
  require if spans.last() is some(last) and last.segment.ending is :finished {
    last.to == end_of(run)
  }

  require run.addresses.size <= Int.max_value()
  claim are_true_to(segments_for(program, first_address, from, spans), program, run)

  if spans.last() is some(last) {
    earlier = spans[..spans.size - 1]
    chain_is_true(earlier, program, first_address, from, kept, run)

    // What was true at the freeze is still true after it.
    stays_true(kept, run, last.path)
  }
}

proof fn accepted_segments_are_in_order(segments: [Contents], program: Program) {
  require decoding(program, segments).refusals == 0

  spec read = decoding(program, segments)
  claim are_in_order(segments)
  claim every segment in segments {
    segment.end_step() <= read.step and (segment.ending is not :finished or read.is_finished())
  }

  if segments.last() is some(last) {
    earlier = segments[..segments.size - 1]
    accepted_segments_are_in_order(earlier, program)
  }
}

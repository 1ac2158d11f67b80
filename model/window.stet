// How a ring keeps the newest part of a run, and what is then true of its segments.

import ../core/packets { Ending, max_segment_steps }
import ../core/program { Address, Program }
import ./draft { Draft, tracks_from_marker, tracks_instruction, tracks_interrupt, walks_on }
import ./format { Marker }
import ./path { Path, walk_of }
import ./run { Run, is_possible, stays_true }
import ./spans { Point, Span, end_of, is_chain }

// The draft has all that has happened since `opened`.
pub spec data Window { run: Run, sealed: List<Span> = [], opened: Point, draft: Draft }

// A window whose only segment starts at the end of this run.
pub spec fn Window.after(program: Program, run: Run) -> Window {
  marker = Marker { start: run.position(), fingerprint: program.fingerprint, number: 0 }
  Window { run, opened: end_of(run), draft: Draft { marker } }
}

// All that came before this has been overwritten.
pub spec fn Window.start(self) -> Point { @sealed.first()?.from else @opened }

// Its spans, if the draft were sealed now.
pub spec fn Window.spans(self, program: Program, ending: Ending) -> [Span] {
  path = @draft.walk(program)?.path() else Path { first_step: 0 }
  @sealed + [Span { segment: @draft.sealed(ending), path, from: @opened, to: end_of(@run) }]
}

pub spec fn Window.is_valid(self, program: Program) -> Bool {
  opaque

  claim if result {
    @run.addresses.size <= Int.max_value()
      and @draft.marker.start.step + @draft.steps == @run.addresses.size
      and @start().events() <= @opened.events() <= end_of(@run).events()
      and @start().position.step <= @run.addresses.size
  }

  @run.addresses.size <= Int.max_value() and @has_true_draft(program) and @has_true_past(program)
}

spec fn Window.has_true_draft(self, program: Program) -> Bool {
  @draft.tracks(program, @run)
    and @draft.marker.start == @opened.position
    and @draft.marker.fingerprint == program.fingerprint
    and @opened.interrupts <= @run.interrupts.size
    and @draft.walk(program)?.interrupts == @run.interrupts[@opened.interrupts..]
}

spec fn Window.has_true_past(self, program: Program) -> Bool {
  is_chain(@sealed, program, @run)
    and (@sealed.last()?.to else @opened) == @opened
    and every span in @sealed {
      span.segment.ending is :continued
        and span.to.events() > 0
        and span.from.events() <= @opened.events()
    }
}

pub proof fn starts_valid(program: Program, address: Address) {
  spec window = Window.after(program, Run { address })
  claim window.is_valid(program)
}

pub spec fn Window.ran(self, program: Program, next: Address) -> Window {
  require @draft.steps < max_segment_steps

  draft = @draft.ran(program, @run.address, next, @run.newest_callers())
  Window { ..self, run: @run.ran(program, next), draft }
}

pub proof fn runs_validly(window: Window, program: Program, next: Address) {
  require window.is_valid(program), is_possible(program, window.run.address, next)
  require window.draft.steps < max_segment_steps, window.run.addresses.size < Int.max_value()

  spec later = window.ran(program, next)
  claim later.is_valid(program)

  chain_stays_true(window.sealed, program, window.run, later.run)
  tracks_instruction(program, window.run, window.draft, next)
}

pub spec fn Window.interrupted(self, handler: Address) -> Window {
  Window {
    ..self,
    run: @run.interrupted(handler),
    draft: @draft.interrupted(@run.address, handler),
  }
}

pub proof fn interrupts_validly(window: Window, program: Program, handler: Address) {
  require window.is_valid(program)

  spec later = window.interrupted(handler)
  claim later.is_valid(program)

  chain_stays_true(window.sealed, program, window.run, later.run)
  tracks_interrupt(program, window.run, window.draft, handler)
}

proof fn chain_stays_true(spans: [Span], program: Program, earlier: Run, later: Run) {
  require is_chain(spans, program, earlier), later.follows(earlier)
  claim is_chain(spans, program, later)
}

pub spec fn Window.marked(self, program: Program) -> Window {
  Window { ..Window.after(program, @run), sealed: @spans(program, :continued) }
}

pub proof fn seals_to_chain(window: Window, program: Program, ending: Ending) {
  require window.is_valid(program)
  claim is_chain(window.spans(program, ending), program, window.run)

  segment = window.draft.sealed(ending)
  unfold window.is_valid(program)
  walks_on(program, window.draft, segment.packets)
}

pub proof fn marks_validly(window: Window, program: Program) {
  require window.is_valid(program), end_of(window.run).events() > 0

  spec later = window.marked(program)
  claim later.is_valid(program) and later.start() == window.start()

  seals_to_chain(window, program, :continued)

  // The new marker has the full position, so a walk from it starts in the right place.
  tracks_from_marker(program, window.run, later.draft.marker)
}

pub spec fn Window.without_oldest(self) -> Window {
  require not @sealed.is_empty()

  Window { ..self, sealed: @sealed[1..] }
}

pub proof fn overwrites_validly(window: Window, program: Program) {
  require window.is_valid(program), not window.sealed.is_empty()

  spec later = window.without_oldest()
  claim later.is_valid(program)
  claim later.start() == window.sealed[0].to and later.start().events() > 0
}

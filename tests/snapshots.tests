// Histories of random runs, compared after every instruction and interrupt with a plain model.

import branchtrace { Address, Firing, Gap, History, Instruction, Piece, Triggers, decode }
import random
import ./runs { Event, Run, Truth, tell }
import ./samples { gap, smashed }
import ./streams { pieces_in, streamed }

type SmallCapacity = Int where 512 <= it <= 900

// When triggers fire and a history freezes, with no thought of space.
type Model { triggers: Triggers, callers: List<Address> = [], firing: Firing? = none }

fn Model.follow(edit self, step: Int, from: Address, instruction: Instruction?, event: Event) {
  match event {
    :interrupted(_) => @callers.push(from)
    :ran(to) => {
      if instruction is some(:call(_) | :call_indirect(_)) { @callers.push(from + 1) }
      caller = if instruction == :ret { @callers.pop() } else { none }
      if @triggers.smashed_return and caller is some(expected) and expected != to {
        @firing = @firing else smashed(step, expected, to)
      }

      if @triggers.address == from { @firing = @firing else Firing { step, cause: :address } }
    }
  }

  if @callers.size > 32 { _ = @callers.remove(0) }
}

// Whether it should have frozen by the time that this many instructions have run.
fn Model.is_done(self, steps: Int) -> Bool {
  @firing is some(firing) and steps > firing.step + @triggers.further_steps
}

// The address is one that the run reaches, unless it takes nothing but interrupts.
fn triggers_for(seed: u32) -> Triggers {
  var rng = random.stream(seed, 1), run = Run.new(seed)
  for _ in 0..rng.below(1000) { _ = run.next_event() }
  Triggers {
    address: if rng.chance(0.6) { run.truth.addresses.last() } else { none },
    smashed_return: rng.chance(0.4),
    further_steps: [0, 1, 20, 200, Size.largest()][rng.below(5)],
  }
}

// `kept` is the run up to the freeze.
fn expect_shows_newest(pieces: [Piece], kept: Truth, whole: Truth) {
  whole.expect_agrees_with(pieces)
  [:ran(stretch)] = pieces.filter(piece => piece is :ran(_)) else panic("there's one stretch")
  expect stretch.addresses == kept.addresses[stretch.first_step..]
  expect stretch.interrupts == kept.interrupts.last_items(stretch.interrupts.size)

  var expected = List<Piece>()
  if stretch.first_step > 0 or stretch.interrupts.size < kept.interrupts.size {
    expected.push(gap(:overwritten, 0, stretch.first_step))
  }

  expected.push(:ran(stretch))
  if kept != whole {
    expected.push(gap(:frozen, kept.end.step, whole.end.step - kept.end.step))
  }

  expect pieces == expected + [:end(whole.end)]
}

test "every snapshot fits, uses its space, and shows the newest path and what fired" (
  seed: u32,
  capacity: SmallCapacity,
) {
  var run = Run.new(seed), model = Model { triggers: triggers_for(seed) }, kept = run.truth
  var history = History.new(run.program, run.program.base, capacity, model.triggers)
  var is_early = false, stretches = List<Piece>()
  for _ in 0..1000 {
    (start, was_frozen) = (run.truth.end, history.is_frozen())
    event = run.next_event()
    model.follow(start.step, start.address, run.program.instruction_at(start.address), event)
    tell(edit history, event)
    expect history.firing == model.firing and history.position == run.truth.end

    snapshot = history.snapshot()
    pieces = decode(run.program, snapshot)
    if not was_frozen and pieces.any(piece => piece is :gap(Gap { cause: :frozen, .. })) {
      expect model.firing is some(firing) and firing.step < start.step
      is_early = true
    }

    expect history.is_frozen() == (is_early or model.is_done(run.truth.end.step))
    if was_frozen or is_early {
      expect pieces.filter(piece => piece is :ran(_)) == stretches
    } else {
      (kept, stretches) = (run.truth, pieces.filter(piece => piece is :ran(_)))
    }

    expect_shows_newest(pieces, kept, run.truth)
    expect snapshot.size <= capacity
    if is_early or pieces[0] is :gap(_) { expect 2 * snapshot.size >= capacity }
    if model.firing is some(firing) {
      expect stretches[0] is :ran(stretch) and stretch.first_step <= firing.step < kept.end.step
    }
  }
}

test "a Decoder reads a snapshot, and a damaged byte costs at most one stretch" (
  seed: u32,
  capacity: SmallCapacity,
) {
  var run = Run.new(seed), rng = random.stream(seed, 2)
  var history = History.new(run.program, run.program.base, capacity, triggers_for(seed))
  for _ in 0..2000 { tell(edit history, run.next_event()) }
  intact = pieces_in(streamed(run.program, history.snapshot(), 1))
  run.truth.expect_agrees_with(intact)
  expect intact.all(piece => piece is not :gap(Gap { cause: :damage, .. }))

  for _ in 0..10 {
    var damaged = history.snapshot()
    at = rng.below(damaged.size)
    if rng.chance(0.5) { _ = damaged.remove(at) } else { damaged[at] ^= u8(1 + rng.below(255)) }
    pieces = pieces_in(streamed(run.program, damaged, 1))
    run.truth.expect_agrees_with(pieces)
    expect pieces.any(piece => piece is :gap(_))
    expect intact.count(piece => piece is :ran(_) and not pieces.has(piece)) <= 1
  }
}

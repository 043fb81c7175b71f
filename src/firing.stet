// Plans a whole firing, shelves and all. Nothing that it finds is kept until
// harm.keeps_placed_pots has passed it.
import cores
import tasks
import ./changes
import ./harm
import ./load { Load }
import ./packing
import ./plan { Plan }
import ./rules { may_be_planned }
import ./shelves { Span }
import ./stars { best_of, rank }
import ./suggest

// In each round, this many of the best stacks get a further shelf. On studio loads, raising either
// of these took much longer, and seldom placed another pot.
const stacks_kept = 2
const max_rounds_without_gain = 2

// The caller's task was canceled.
pub data Stopped {}

// Returns the best plan that it finds, which is this one unless it finds a better. All the long
// work is on helper threads, so other tasks keep running, and a cancel stops it at once.
pub fn plan(load: Load) -> Load {
  claim if succeeds { may_be_planned(load.plan, result.plan) }

  best = search(load)
  if not harm.keeps_placed_pots(load.plan, best.plan) { panic("planning moved or harmed a pot") }
  best
}

// The stars' own search has no unstarred pot waiting, so it needs no such start itself.
fn search(load: Load) -> Load {
  if not stars.are_competing(load.plan) { return try_stacks(load, () => none) }
  try_stacks(load, () => stars.place_alone(load, alone => try_stacks(alone, () => none)))
}

// These are all the stacks that A tries. It starts from three loads:
// - The present one. Filling that as it stands makes A no worse than S.
// - That load, cleared of the shelves that it can spare.
// - The plan for the starred pots alone, if others are waiting too. Starting from there means that
//   no unstarred pot costs a starred one its place. The half shelves needn't wait for that plan, so
//   it's given as a function.
//
// On each of those it adds full shelves alone, and shelves of any kind. The second keeps no
// promise, but finds the stacks that pack best. If no pot is placed, the cleared kiln is bare, and
// also gets left halves alone and right halves alone. With the full ones, that makes A no worse
// than S on any number of shelves of one kind.
//
// Whichever wins goes through `finish`, which leaves no shelf to spare and no pot that an empty
// shelf or a further one would take.
fn try_stacks<E>(load: Load, plan_stars: fn() -> Load? fails E) -> Load {
  cleared = on_helper(() => clear(load))
  halves: List<Span> = if has_placed_pot(load) { [] } else { [:left_half, :right_half] }
  (built, on_halves) = tasks.all(
    () => {
      var starts: List<Load> = [load, cleared]
      if plan_stars() is some(with_stars) { starts.push(with_stars) }
      starts.dedup()

      (on_full, on_any) = tasks.all(
        () => tasks.map(starts, start => best_on_one_kind(start, :full)),
        () => tasks.map(starts, start => best_on_any_shelves(start)),
      )

      // The present stack is first, so that it wins a tie.
      on_helper(() => finish(best_of(on_full + on_any)))
    },
    () => tasks.map(halves, span => best_on_one_kind(cleared, span)),
  )

  // Finishing may add many pots, so half shelves alone only win if they beat the finished plan.
  better = on_halves.filter(tried => rank(tried.plan) < rank(built.plan))
  if better.is_empty() { built } else { on_helper(() => finish(best_of(better))) }
}

fn has_placed_pot(load: Load) -> Bool { load.plan.pots.any(pot => pot.spot is not none) }

fn on_helper<R: Copy + Owned>(work: pure fn() -> R) -> R {
  cores.compute(work) else fail Stopped {}
}

// The load without the shelves that it can spare. With no pot placed that's all of them, even if
// they couldn't be taken out one at a time.
fn clear(load: Load) -> Load {
  if has_placed_pot(load) { return without_spare_shelves(load) }
  Load.of(Plan { ..load.plan, shelves: [] }) catch _ { panic("a bare kiln is safe") }
}

// Tries S on the start as it is, and then with one more such shelf after another, until it places
// every pot or no more stand.
fn best_on_one_kind(start: Load, span: Span) -> Load {
  var stack = start, best = on_helper(() => fill(start))
  while not best.plan.waiting().is_empty() {
    stack = on_helper(() => with_shelf(stack, span)) else break
    best = best_of([best, on_helper(() => fill(stack))])
  }

  best
}

// A stack, and how it filled. Its shelves are all there before the pots are, so that no pot takes
// the place of a post.
data Trial { stack: Load, filled: Load }

// Builds up mixed stacks a shelf at a time. One that gains nothing may still lead somewhere, as
// when a half shelf needs its pair, or an empty one lifts the next into another tier.
fn best_on_any_shelves(start: Load) -> Load {
  var best = on_helper(() => trial(start)), kept: List<Load> = [start], rounds_without_gain = 0
  while rounds_without_gain < max_rounds_without_gain
      and not best.filled.plan.waiting().is_empty() {
    trials = tasks
      .map(
        next_stacks(kept),
        ((stack, span)) => on_helper(() => with_shelf(stack, span).map(trial)),
      )
      .filter_map(tried => tried)
      .sorted_by(tried => rank(tried.filled.plan))
    first = trials.first() else break
    rounds_without_gain += 1
    if rank(first.filled.plan) < rank(best.filled.plan) { (best, rounds_without_gain) = (first, 0) }
    kept = trials.first_items(stacks_kept).map(tried => tried.stack)
  }

  best_of([best.filled, on_helper(() => fill(best.stack))])
}

fn trial(stack: Load) -> Trial {
  Trial { stack, filled: without_spare_shelves(suggest.for_all_roughly(stack)) }
}

// It's none if the shelf would be refused, or if the new posts would put a pot out of range.
fn with_shelf(below: Load, span: Span) -> Load? {
  stack = changes.add_shelf(below, span) catch _ { return none }
  if harm.does_no_harm(below.plan, stack.plan) { stack } else { none }
}

// Each way to put one more shelf on one of these stacks.
fn next_stacks(stacks: [Load]) -> List<(Load, Span)> {
  var seen = Set<List<(Int, Int)>>(), ways = List<(Load, Span)>()
  for stack in stacks {
    for span in Span.all {
      if seen.add(outline(stack.plan.shelves.map(shelf => shelf.span) + [span])) {
        ways.push((stack, span))
      }
    }
  }

  ways
}

// It's the same for stacks that differ only in whether a left or a right half went in first.
fn outline(spans: [Span]) -> List<(Int, Int)> {
  List
    .filled_by(spans.size, at => (spans[..at].count(span => span is :full), Int(spans[at])))
    .sorted()
}

// Goes on until S places no more, no shelf can be spared and no further one would take a pot. Each
// step gives a better plan, so it ends.
fn finish(take load: Load) -> Load {
  loop {
    var next = fill(load)
    if rank(next.plan) == rank(load.plan) { next = with_one_more_shelf(load) else return load }
    load = next
  }
}

fn fill(stack: Load) -> Load { without_spare_shelves(suggest.for_all_on_one_core(stack)) }

fn without_spare_shelves(take load: Load) -> Load {
  while without_a_spare_shelf(load) is some(fewer) { load = fewer }
  load
}

fn without_a_spare_shelf(load: Load) -> Load? {
  for shelf in reverse 0..load.plan.shelves.size {
    if not load.plan.is_shelf_empty(shelf) { continue }
    fewer = changes.remove_shelf(load, shelf) catch _ { continue }
    if harm.keeps_placed_pots(load.plan, fewer.plan) { return fewer }
  }

  none
}

// The load with a further shelf on top, filled, if one would take a waiting pot.
fn with_one_more_shelf(load: Load) -> Load? {
  options = Span.all.filter_map(
    span => packing.place_overlooked(try draft_with_shelf(load, span)).map(fill)
  )
  if options.is_empty() { none } else { best_of(options) }
}

// A plan with a further shelf on top, to put a pot on. It's none if that shelf would be refused.
//
// The posts for the taller stack may move a pot out of range, and yet those that are picked once
// the new pot is in may not. In that case the lower shelves keep their present posts here, so that
// harm is judged from where the pots are now, and the new shelf may not stand on them. That's safe
// because this is a Plan and not a Load. packing.place_overlooked picks the posts again, and gives
// back only what Load.of has passed.
fn draft_with_shelf(load: Load, span: Span) -> Plan? {
  taller = (changes.add_shelf(load, span) catch _ { return none }).plan
  if harm.does_no_harm(load.plan, taller) { return taller }
  Plan { ..taller, shelves: load.plan.shelves + taller.shelves.last_items(1) }
}

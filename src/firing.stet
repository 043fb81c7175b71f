// Plans a whole firing, shelves and all. Nothing that it finds is kept until
// harm.keeps_placed_pots has passed it.
import cores
import tasks
import ./changes
import ./harm
import ./load { Load }
import ./packing
import ./plan { Plan }
import ./rules { may_be_planned }
import ./shelves { Span }
import ./stars { best_of, rank }
import ./suggest

// In each round, this many of the best stacks get a further shelf. On studio loads, raising either
// of these took much longer, and seldom placed another pot.
const stacks_kept = 2
const max_rounds_without_gain = 2

// The caller's task was canceled.
pub data Stopped {}

// Returns the best plan that it finds, which is this one unless it finds a better. All the long
// work is on helper threads, so other tasks keep running, and a cancel stops it at once.
pub fn plan(load: Load) -> Load {
  claim if succeeds { may_be_planned(load.plan, result.plan) }

  best = search(load)
  if not harm.keeps_placed_pots(load.plan, best.plan) { panic("planning moved or harmed a pot") }
  best
}

// A plan on half shelves alone has to beat the other once that's finished, which may add many pots.
fn search(load: Load) -> Load {
  if has_placed_pot(load) { return build_up(load) }
  (built, on_halves) = tasks.all(() => build_up(load), () => best_on_halves_alone(load))
  if rank(on_halves.plan) < rank(built.plan) { on_helper(() => finish(on_halves)) } else { built }
}

fn has_placed_pot(load: Load) -> Bool { load.plan.pots.any(pot => pot.spot is not none) }

// It builds on the present stack, on what's left of that without its spare shelves, and on the
// plan that it would make if no unstarred pot were waiting.
fn build_up(load: Load) -> Load {
  var roots = [load, on_helper(() => cleared(load))].list()
  if stars.are_competing(load.plan) { roots.push(stars.place_alone(load, search)) }
  roots.dedup()

  (plain, mixed) = tasks.all(
    () => tasks.map(roots, root => best_on_one_kind(root, :full)),
    () => tasks.map(roots, root => best_on_any_shelves(root)),
  )

  // The present stack is first, so that it wins a tie.
  best = best_of(plain + mixed)
  on_helper(() => finish(best))
}

fn on_helper<R: Copy + Owned>(work: pure fn() -> R) -> R {
  cores.compute(work) else fail Stopped {}
}

// The load without the shelves that it can spare. With no pot placed that's all of them, even if
// they couldn't be taken out one at a time.
fn cleared(load: Load) -> Load {
  if has_placed_pot(load) { return without_spare_shelves(load) }
  Load.of(Plan { ..load.plan, shelves: [] }) catch _ { panic("a bare kiln is safe") }
}

fn best_on_halves_alone(load: Load) -> Load {
  bare = on_helper(() => cleared(load))
  best_of(tasks.map([Span.left_half, Span.right_half], span => best_on_one_kind(bare, span)))
}

// Tries S on one more such shelf after another, until it places every pot or no more stand.
fn best_on_one_kind(root: Load, span: Span) -> Load {
  var stack = root, best = on_helper(() => fill(root))
  while not best.plan.waiting().is_empty() {
    stack = on_helper(() => with_shelf(stack, span)) else break
    best = best_of([best, on_helper(() => fill(stack))])
  }

  best
}

// A stack, and how it filled. Its shelves are all there before the pots are, so that no pot takes
// the place of a post.
data Trial { stack: Load, filled: Load }

// Builds up mixed stacks a shelf at a time. One that gains nothing may still lead somewhere, as
// when a half shelf needs its pair, or an empty one lifts the next into another tier.
fn best_on_any_shelves(root: Load) -> Load {
  var best = on_helper(() => trial(root)), kept: List<Load> = [root], rounds_without_gain = 0
  while rounds_without_gain < max_rounds_without_gain
      and not best.filled.plan.waiting().is_empty() {
    trials = tasks
      .map(
        next_stacks(kept),
        ((stack, span)) => on_helper(() => with_shelf(stack, span).map(trial)),
      )
      .filter_map(tried => tried)
      .sorted_by(tried => rank(tried.filled.plan))
    first = trials.first() else break
    rounds_without_gain += 1
    if rank(first.filled.plan) < rank(best.filled.plan) { (best, rounds_without_gain) = (first, 0) }
    kept = trials.first_items(stacks_kept).map(tried => tried.stack)
  }

  best_of([best.filled, on_helper(() => fill(best.stack))])
}

fn trial(stack: Load) -> Trial {
  Trial { stack, filled: without_spare_shelves(suggest.for_all_roughly(stack)) }
}

// It's none if the shelf would be refused, or if the new posts would put a pot out of range.
fn with_shelf(below: Load, span: Span) -> Load? {
  stack = changes.add_shelf(below, span) catch _ { return none }
  if harm.does_no_harm(below.plan, stack.plan) { stack } else { none }
}

// Each way to put one more shelf on one of these stacks.
fn next_stacks(stacks: [Load]) -> List<(Load, Span)> {
  var seen = Set<List<(Int, Int)>>(), ways = List<(Load, Span)>()
  for stack in stacks {
    for span in Span.all {
      if seen.add(outline(stack.plan.shelves.map(shelf => shelf.span) + [span])) {
        ways.push((stack, span))
      }
    }
  }

  ways
}

// It's the same for stacks that differ only in whether a left or a right half went in first.
fn outline(spans: [Span]) -> List<(Int, Int)> {
  List
    .filled_by(spans.size, at => (spans[..at].count(span => span is :full), Int(spans[at])))
    .sorted()
}

// Goes on until S places no more, no shelf can be spared and no further one would take a pot. Each
// step gives a better plan, so it ends.
fn finish(take load: Load) -> Load {
  loop {
    var next = fill(load)
    if rank(next.plan) == rank(load.plan) { next = with_one_more_shelf(load) else return load }
    load = next
  }
}

fn fill(stack: Load) -> Load { without_spare_shelves(suggest.for_all_on_one_core(stack)) }

fn without_spare_shelves(take load: Load) -> Load {
  while without_a_spare_shelf(load) is some(fewer) { load = fewer }
  load
}

fn without_a_spare_shelf(load: Load) -> Load? {
  for shelf in reverse 0..load.plan.shelves.size {
    if not load.plan.is_shelf_empty(shelf) { continue }
    fewer = changes.remove_shelf(load, shelf) catch _ { continue }
    if harm.keeps_placed_pots(load.plan, fewer.plan) { return fewer }
  }

  none
}

// The load with a further shelf on top, filled, if one would take a waiting pot.
fn with_one_more_shelf(load: Load) -> Load? {
  options = Span.all.filter_map(span => {
    var taller = (changes.add_shelf(load, span) catch _ { return none }).plan

    // If the new posts harm a pot, harm still has to be judged from where the pots are now.
    if not harm.does_no_harm(load.plan, taller) {
      taller.shelves = load.plan.shelves + taller.shelves.last_items(1)
    }

    packing.place_overlooked(taller).map(fill)
  })

  if options.is_empty() { none } else { best_of(options) }
}

// Plans a whole firing, shelves and all. Nothing that it finds is kept until
// `keeps_placed_pots` has passed it.
import ./changes
import ./load { Load }
import ./plan { Plan, Pot, Spot }
import ./rules { may_be_planned }
import ./shelves { Span }
import ./stars { best_of, rank }
import ./suggest

// Like suggest.does_no_harm, but shelves may have come and gone, which renumbers the others.
pub fn keeps_placed_pots(before: Plan, after: Plan) -> Bool {
  claim result == may_be_planned(before, after)

  before.shop == after.shop
    and before.zones == after.zones
    and before.glazes == after.glazes
    and before.pots.size == after.pots.size
    and every index in 0..before.pots.size { keeps_pot(before, after, index) }
}

fn keeps_pot(before: Plan, after: Plan, index: Size) -> Bool {
  require index < before.pots.size, before.pots.size == after.pots.size
  claim result == rules.is_pot_planned(before, after, index)

  (was, now) = (before.pots[index], after.pots[index])
  if now != (Pot { ..was, spot: now.spot }) { return false }
  if after.solid(now) != before.solid(was) and not after.is_in_range(now) { return false }

  from = was.spot else return true
  to = now.spot else return false
  to == Spot { ..from, shelf: to.shelf }
    and after.shelves.get(to.shelf)?.span == before.shelves.get(from.shelf)?.span
    and every other in 0..before.pots.size {
      is_before(before.pots[other], from.shelf) == is_before(after.pots[other], to.shelf)
        or before.pots[other].spot is none
    }
}

fn is_before(pot: Pot, shelf: Size) -> Bool { pot.spot is some(spot) and spot.shelf < shelf }

// Returns the best plan that it finds, which is this one unless it finds a better.
pub fn plan(load: Load) -> Load {
  claim may_be_planned(load.plan, result.plan)

  best = finish(load)
  if not keeps_placed_pots(load.plan, best.plan) { panic("planning moved or harmed a pot") }
  best
}

// Goes on until S places no more, no shelf can be spared and no further one would take a pot. Each
// step gives a better plan, so it ends.
fn finish(take load: Load) -> Load {
  loop {
    var next = fill(load)
    if rank(next.plan) == rank(load.plan) { next = with_one_more_shelf(load) else return load }
    load = next
  }
}

fn fill(stack: Load) -> Load { without_spare_shelves(suggest.for_all_on_one_core(stack)) }

fn without_spare_shelves(take load: Load) -> Load {
  while without_a_spare_shelf(load) is some(fewer) { load = fewer }
  load
}

fn without_a_spare_shelf(load: Load) -> Load? {
  for shelf in reverse 0..load.plan.shelves.size {
    if not suggest.is_empty(load.plan, shelf) { continue }
    fewer = changes.remove_shelf(load, shelf) catch _ { continue }
    if keeps_placed_pots(load.plan, fewer.plan) { return fewer }
  }

  none
}

// The load with a further shelf on top, filled, if one would take a waiting pot.
fn with_one_more_shelf(load: Load) -> Load? {
  options = Span.all.filter_map(span => {
    var taller = (changes.add_shelf(load, span) catch _ { return none }).plan

    // If the new posts harm a pot, harm still has to be judged from where the pots are now.
    if not suggest.does_no_harm(load.plan, taller) {
      taller.shelves = load.plan.shelves + taller.shelves.last_items(1)
    }

    suggest.for_overlooked(taller).map(fill)
  })

  if options.is_empty() { none } else { best_of(options) }
}

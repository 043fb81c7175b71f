// What `s` and `S` suggest for waiting pots. grid.stet and empty_shelf.stet find one pot's spot,
// and packing.stet places many. Nothing that they find is offered until harm.does_no_harm has
// passed it.
import ./empty_shelf { PostsByHeight }
import ./grid { LowestRefused }
import ./harm
import ./load { Load }
import ./packing
import ./rules { may_be_suggested }
import ./stars

// Returns the load with this waiting pot in it, once for each shelf that has a spot, best first.
pub fn for_pot(load: Load, index: Size) -> List<Load> {
  require index < load.plan.pots.size and load.plan.pots[index].spot is none
  claim every after in result { may_be_suggested(load.plan, after.plan) }

  var refused = LowestRefused(), picked = PostsByHeight()
  var all = grid.find_on_each_shelf(load.plan, index, edit refused)
  for shelf in 0..load.plan.shelves.size {
    if not load.plan.is_shelf_empty(shelf) or all.any(found => found.spot.shelf == shelf) {
      continue
    }

    if empty_shelf.find(load.plan, index, shelf, edit picked) is some(found) { all.push(found) }
  }

  all
    .sorted_by(found => found.cost())
    .map(found => found.load)
    .filter(after => harm.does_no_harm(load.plan, after.plan))
}

// Places as many of the starred pots as it can, and then as many of the others.
pub fn for_all(load: Load) -> Load {
  claim may_be_suggested(load.plan, result.plan)

  place_all(load, packing.on_all_cores)
}

// Gives the same plan, for a caller that's on a helper thread already.
pub fn for_all_on_one_core(load: Load) -> Load { place_all(load, packing.on_one_core) }

// Tries only the quickest ways of packing, which is enough to compare one stack with another.
pub fn for_all_roughly(load: Load) -> Load { place_all(load, packing.roughly) }

fn place_all(load: Load, pack: fn(Load) -> Load) -> Load {
  claim may_be_suggested(load.plan, result.plan)

  var best = pack(load)
  if stars.are_competing(load.plan) and not best.plan.waiting().is_empty() {
    // Packing them all together only stands if it cost no starred pot its place.
    with_stars = stars.place_alone(load, pack)
    best = stars.best_of([best, pack(with_stars)])
  }

  if not harm.does_no_harm(load.plan, best.plan) { panic("packing put a pot out of its range") }
  best
}

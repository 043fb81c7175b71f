// What the potter can do to a load. Each change returns a new load, or fails with a Problem.
import ./load { Load, Problem, check_stock }
import ./plan { Glaze, Plan, Pot, Spot }
import ./posts
import ./shelves { Shelf, Span }
import ./solids { Level }
import ./workshop { Workshop }
import ./zones { Zones }

// Picks posts afresh, and checks the result. The search for posts can give up, so if it does, the
// ones that are already in the plan get their chance.
pub fn settle(take plan: Plan) -> Load {
  claim if succeeds {
    identical(result.plan, Plan { ..old plan, shelves: result.plan.shelves })
  }

  shelves = posts.pick(plan) catch problem {
    return Load.of(plan) catch _ { fail problem }
  }

  Load.of(Plan { ..plan, shelves })
}

pub fn add_pots(load: Load, pots: [Pot]) -> Load {
  Load.of(Plan { ..load.plan, pots: load.plan.pots + pots })
}

pub fn replace_pot(load: Load, index: Size, take pot: Pot) -> Load {
  var plan = load.plan
  plan.pots[index] = pot
  settle(plan)
}

// With no spot, the pot goes back to wait.
pub fn move_pot(load: Load, index: Size, spot: Spot?) -> Load {
  replace_pot(load, index, Pot { ..load.plan.pots[index], spot })
}

// The posts aren't picked again, since that could move a shelf.
pub fn toggle_star(load: Load, index: Size) -> Load {
  require index < load.plan.pots.size
  claim if succeeds {
    identical(result.plan, Plan { ..load.plan, pots: result.plan.pots })
      and result.plan.pots.size == load.plan.pots.size
      and every at, was in load.plan.pots {
        result.plan.pots[at] == Pot { ..was, is_starred: was.is_starred != (at == index) }
      }
  }

  var plan = load.plan
  plan.pots[index].is_starred = not plan.pots[index].is_starred
  Load.of(plan)
}

pub fn remove_pot(load: Load, index: Size) -> Load {
  var plan = load.plan
  _ = plan.pots.remove(index)
  settle(plan)
}

// Sends every pot back to wait.
pub fn unload(load: Load) -> Load {
  with_shelves_down(Plan {
    ..load.plan,
    pots: load.plan.pots.map(pot => Pot { ..pot, spot: none }),
  })
}

// Forgets the pots that have been fired, and keeps those that are waiting.
pub fn finish_firing(load: Load) -> Load {
  with_shelves_down(Plan { ..load.plan, pots: load.plan.pots.filter(pot => pot.spot is none) })
}

fn with_shelves_down(take plan: Plan) -> Load {
  for edit shelf in plan.shelves { shelf.raised_to = 0 }
  settle(plan)
}

pub fn add_shelf(load: Load, span: Span) -> Load {
  var plan = load.plan
  plan.shelves.push(Shelf { span })

  // Having no such shelf is a better reason to give than having no posts for it.
  check_stock(plan)
  settle(plan)
}

// The shelf's pots go back to wait.
pub fn remove_shelf(load: Load, index: Size) -> Load {
  var plan = load.plan
  _ = plan.shelves.remove(index)
  for edit pot in plan.pots {
    spot = pot.spot else continue
    if spot.shelf == index {
      pot.spot = none
    } else if spot.shelf > index {
      pot.spot = Spot { ..spot, shelf: spot.shelf - 1 }
    }
  }

  settle(plan)
}

// The shelf is held at the level that it comes to, which is the one that the potter sees.
pub fn raise_shelf(load: Load, index: Size) -> Load {
  higher = Level.of(load.plan.shelves[index].top + 1) else fail Problem.too_tall
  var plan = hold_shelf_at(load, index, higher).plan
  plan.shelves[index].raised_to = plan.shelves[index].top
  Load.of(plan)
}

// A level of 0 lets the shelf sit as low as the pots allow.
pub fn hold_shelf_at(load: Load, index: Size, level: Level) -> Load {
  var plan = load.plan
  plan.shelves[index].raised_to = level
  Load.of(Plan { ..plan, shelves: posts.pick(plan) })
}

pub fn set_workshop(load: Load, take shop: Workshop) -> Load { settle(Plan { ..load.plan, shop }) }

pub fn set_zones(load: Load, zones: Zones) -> Load { Load.of(Plan { ..load.plan, zones }) }

// With no index, it adds the glaze.
pub fn set_glaze(load: Load, index: Size?, take glaze: Glaze) -> Load {
  var plan = load.plan
  if index is some(at) { plan.glazes[at] = glaze } else { plan.glazes.push(glaze) }
  Load.of(plan)
}

pub fn remove_glaze(load: Load, index: Size) -> Load {
  var plan = load.plan
  _ = plan.glazes.remove(index)
  for at, edit pot in plan.pots {
    if pot.glaze == index { fail Problem.glaze_in_use(at) }
    if pot.glaze > index { pot.glaze -= 1 }
  }

  Load.of(plan)
}

import random
import ./drawn { draw_load }
import ./load { Load }
import ./solids { are_apart }
import ./suggest

test "the free spots are just those on the grid that are on the shelf and clear of its pots" (
  seed: u64,
) {
  var rng = random.new(seed)
  plan = draw_load(edit rng, 8).plan
  (pot, shelf) = (plan.pots[rng.below(8)], rng.below(plan.shelves.size))
  others = plan.pots.filter(on => on.spot?.shelf == shelf).filter_map(on => plan.solid(on))
  step = plan.shop.radius() / steps_to_edge
  steps = plan.shop.radius() / step

  var expected = Set<Spot>()
  for row in -steps..=steps {
    for column in -steps..=steps {
      spot = Spot { shelf, x: column * step, y: row * step }
      solid = pot.solid_at(spot, plan.shelves[shelf])
      if plan.shelves[shelf].span.holds(plan.shop, solid)
          and others.all(other => are_apart(solid, other, plan.shop.gap)) {
        expected.add(spot)
      }
    }
  }

  expect Set.of(free_spots(plan, pot, shelf).values().flatten()) == expected
}

// A search that offered nothing would keep every rule.
test "a shelf is offered if a spot on the grid would do without moving any shelf" (seed: u64) {
  set_time_limit(120s)
  var rng = random.new(seed)
  load = draw_load(edit rng, 5)
  index = load.plan.waiting().first() else return
  offered = suggest.for_pot(load, index).filter_map(after => after.plan.pots[index].spot?.shelf)
  step = load.plan.shop.radius() / steps_to_edge
  for _ in 0..40 {
    shelf = rng.below(load.plan.shelves.size)
    var plan = load.plan
    plan.pots[index].spot = Spot {
      shelf,
      x: step * rng.between(-45, 45),
      y: step * rng.between(-45, 45),
    }

    if not plan.is_in_range(plan.pots[index]) { continue }
    _ = Load.of(plan) catch _ { continue }
    expect offered.has(shelf)
  }
}

import random
import ./drawn { draw_load }
import ./shelves { Span }
import ./solids { Offset }

// The same search, a millimetre at a time, by the functions that check a plan.
fn scan(plan: Plan, pot: Pot, shelf: Size, left: Offset, right: Offset) -> Spot? {
  for y in -plan.shop.radius()..=plan.shop.radius() {
    for x in left..=right {
      spot = Spot { shelf, x, y }
      solid = pot.solid_at(spot, plan.shelves[shelf])
      if Span.full.holds(plan.shop, solid)
          and plan.zones.suit(plan.shop, solid, plan.glazes[pot.glaze].range)
          and plan.shelves.all(other => other.has_posts_clear_of(plan.shop, solid)) {
        return spot
      }
    }
  }

  none
}

test "it finds the same spot as trying every millimetre" (seed: u64) {
  set_time_limit(120s)
  var rng = random.new(seed)
  plan = draw_load(edit rng, 6).plan
  for pot in plan.pots {
    shelf = rng.below(plan.shelves.size)
    left = rng.between(-plan.shop.radius(), plan.shop.radius())
    right = left + rng.below(60)
    expect first_spot(plan, pot, Spot { shelf, x: left, y: 0 }, Spot { shelf, x: right, y: 0 })
      == scan(plan, pot, shelf, left, right)
  }
}

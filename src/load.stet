// A Load is a plan that's safe to fire. Whatever proposes a change, this module decides.
import ./plan { Plan, Pot }
import ./rules { lies_over, pots_are_on_shelves, shelves_stand, uses_only_owned }
import ./shelves { Column, Shelf, Side, is_held_up, posts_used }
import ./solids { Solid, are_apart, never_near }
import ./workshop { Length }

// Pots and shelves are named by their positions in the plan's lists.
pub type Problem =
  | too_few_full_shelves
  | too_few_half_shelves
  | too_few_posts(height: Length)
  | not_level(shelf: Size)
  | wrong_wadding(shelf: Size)
  | too_tall
  | no_posts_found
  | unknown_glaze(pot: Size)
  | glaze_in_use(pot: Size)
  | off_shelf(pot: Size)
  | near_pot(pot: Size, other: Size)
  | near_post(pot: Size)
  | near_shelf(pot: Size)
  | near_lid(pot: Size)

pub type Load { pub readonly plan: Plan }
  claim uses_only_owned(@plan)
  claim shelves_stand(@plan)
  claim pots_are_on_shelves(@plan)
  claim pots_fit(@plan)

pub fn Load.of(take plan: Plan) -> Load {
  claim succeeds == (uses_only_owned(old plan) and shelves_stand(old plan) and pots_fit(old plan))
  claim if succeeds { identical(result.plan, old plan) }

  check_stock(plan)
  check_shelves(plan)
  check_pots(plan)
  Load { plan }
}

pub fn check_stock(plan: Plan) {
  claim succeeds == uses_only_owned(plan)

  if plan.shelves.count(shelf => shelf.span is :full) > plan.shop.full_shelves {
    fail Problem.too_few_full_shelves
  }

  if plan.shelves.count(shelf => shelf.span is not :full) > plan.shop.half_shelves {
    fail Problem.too_few_half_shelves
  }

  for height in 1..=workshop.max_length {
    if posts_used(plan.shelves, height) > plan.shop.posts_owned(height) {
      fail Problem.too_few_posts(height)
    }
  }
}

fn check_shelves(plan: Plan) {
  claim succeeds == shelves_stand(plan)

  for index, shelf in plan.shelves {
    below = plan.shelves[..index]
    if not is_held_up(plan.shop, below, shelf, :left)
        or not is_held_up(plan.shop, below, shelf, :right) {
      fail Problem.not_level(index)
    }

    if not shelf.has_allowed_pads(plan.shop) { fail Problem.wrong_wadding(index) }
    if shelf.top > plan.shop.kiln_height { fail Problem.too_tall }
  }
}

// Just what the check asks of the pots. This calls the check's own functions, so it's the lemmas
// below that show that it keeps the gap.
pub spec fn pots_fit(plan: Plan) -> Bool {
  every index in 0..plan.pots.size { pot_fits(plan, index) }
}

spec fn pot_fits(plan: Plan, index: Int) -> Bool {
  pot = plan.pots.get(index) else return true
  if pot.glaze >= plan.glazes.size { return false }
  spot = pot.spot else return true
  solid = plan.solid(pot) else return false
  plan.shelves[spot.shelf].span.holds(plan.shop, solid)
    and solid.top() + plan.shop.gap <= plan.shop.kiln_height
    and (every other in 0..index { keeps_gap(plan, solid, plan.pots[other]) })
    and every shelf in plan.shelves {
      shelf.is_clear_of(plan.shop, solid) and shelf.has_posts_clear_of(plan.shop, solid)
    }
}

fn keeps_gap(plan: Plan, solid: Solid, other: Pot) -> Bool {
  are_apart(solid, plan.solid(other) else return true, plan.shop.gap)
}

fn check_pots(plan: Plan) {
  claim succeeds == pots_fit(plan)

  for index in 0..plan.pots.size { check_pot(plan, index) }
}

fn check_pot(plan: Plan, index: Size) {
  require index < plan.pots.size
  claim succeeds == pot_fits(plan, index)

  pot = plan.pots[index]
  if pot.glaze >= plan.glazes.size { fail Problem.unknown_glaze(index) }
  spot = pot.spot else return
  solid = plan.solid(pot) else fail Problem.off_shelf(index)
  if not plan.shelves[spot.shelf].span.holds(plan.shop, solid) { fail Problem.off_shelf(index) }
  if solid.top() + plan.shop.gap > plan.shop.kiln_height { fail Problem.near_lid(index) }

  for other in 0..index {
    if not keeps_gap(plan, solid, plan.pots[other]) { fail Problem.near_pot(index, other) }
  }

  for shelf in plan.shelves {
    if not shelf.is_clear_of(plan.shop, solid) { fail Problem.near_shelf(index) }
    if not shelf.has_posts_clear_of(plan.shop, solid) { fail Problem.near_post(index) }
  }
}

// The lemmas below say what the rules are for, in terms of the space that things take up.

// Of two shelves at one side, the later is wholly above the earlier, and so are its posts.
pub proof fn no_shelf_runs_into_another(load: Load, earlier: Size, later: Size, side: Side) {
  require earlier < later < load.plan.shelves.size

  spec lower = load.plan.shelves[earlier]
  spec upper = load.plan.shelves[later]
  claim if lies_over(lower.span, side) and lies_over(upper.span, side) {
    (if side is :left { upper.left } else { upper.right }) is some(leg)
      and lower.top <= leg.base < upper.top - load.plan.shop.shelf_thickness
  }

  stacks_only_rise(load.plan, earlier, later, side)
}

proof fn stacks_only_rise(plan: Plan, earlier: Size, count: Size, side: Side) {
  require shelves_stand(plan), earlier < count <= plan.shelves.size
  claim if lies_over(plan.shelves[earlier].span, side) {
    plan.shelves[earlier].top <= rules.last_top(plan.shelves[..count], side)
  }

  if earlier < count - 1 { stacks_only_rise(plan, earlier, count - 1, side) }
}

pub proof fn no_pot_nears_another(load: Load, first: Size, second: Size) {
  require first < load.plan.pots.size, second < load.plan.pots.size, first != second
  claim if load.plan.solid(load.plan.pots[first]) is some(a)
      and load.plan.solid(load.plan.pots[second]) is some(b) {
    never_near(a, b, load.plan.shop.gap)
  }

  prove pot_fits(load.plan, first) and pot_fits(load.plan, second)

  if load.plan.solid(load.plan.pots[first]) is some(a)
      and load.plan.solid(load.plan.pots[second]) is some(b) {
    solids.apart_solids_are_never_near(a, b, load.plan.shop.gap)
  }
}

pub proof fn no_pot_nears_a_post(load: Load, pot: Size, shelf: Size, column: Column) {
  require pot < load.plan.pots.size, shelf < load.plan.shelves.size
  claim if load.plan.solid(load.plan.pots[pot]) is some(solid)
      and load.plan.shelves[shelf].post(load.plan.shop, column) is some(post)
      and post.base + post.height > solid.base {
    never_near(solid, post, load.plan.shop.gap)
  }

  prove pot_fits(load.plan, pot)

  if load.plan.solid(load.plan.pots[pot]) is some(solid)
      and load.plan.shelves[shelf].post(load.plan.shop, column) is some(post) {
    solids.apart_solids_are_never_near(solid, post, load.plan.shop.gap)
  }
}

// Every slice of a pot is a gap below the lid, and a gap below or beside each higher shelf.
pub proof fn no_pot_nears_a_shelf(load: Load, pot: Size, shelf: Size, level: Int, radius: Int) {
  require pot < load.plan.pots.size, shelf < load.plan.shelves.size

  spec shop = load.plan.shop
  spec higher = load.plan.shelves[shelf]
  claim if load.plan.solid(load.plan.pots[pot]) is some(solid)
      and solids.has_slice(solid, level, radius) {
    level + shop.gap <= shop.kiln_height
      and (higher.top <= solid.base
        or level + shop.gap <= higher.top - shop.shelf_thickness
        or (higher.span is :left_half and solid.x - radius >= shop.gap)
        or (higher.span is :right_half and solid.x + radius <= -shop.gap))
  }

  // The check goes by the pot's widest slice.
  if load.plan.solid(load.plan.pots[pot]) is some(solid) {
    solids.no_slice_is_wider_than_radius(solid, level, radius)
  }
}

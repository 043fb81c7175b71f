// What the two searches for a pot's spot on one shelf have in common. grid.stet and
// empty_shelf.stet each say how the shelf is divided up, which posts to use and which spots to try.
import ./harm
import ./load { Load }
import ./plan { Plan, Pot, Spot }
import ./shelves { Column, Leg, Shelf, Span }
import ./solids { Level, Solid, are_apart }
import ./workshop { Workshop }
import ./zones { Tier }

// A part of a shelf. Wherever a pot stands in it, the same shelves have to clear the pot, so the
// posts are chosen once.
pub trait Area {
  any_spot(self) -> Spot

  // The first spot that's clear of this plan's posts, and in the glaze's range.
  first_fit(self, plan: Plan, pot: Pot) -> Spot?
}

// A plan with the pot somewhere in an area, and its shelf's `raised_to` set. It's still on the
// posts that it had before.
pub data Draft { plan: Plan, pot: Pot, spot: Spot, raised_to: Level }

// Returns the cheapest spot at the first of these levels that has one. `choose_posts` leaves the
// draft's plan on the posts to use, or returns false if there are none.
pub fn cheapest<A: Area>(
  before: Plan,
  index: Size,
  levels: [Level],
  areas: [A],
  choose_posts: fn(edit Draft, A) -> Bool,
) -> Found? {
  for raised_to in levels {
    all = areas.filter_map(area => {
      var draft = Draft.new(before, index, area.any_spot(), raised_to)
      if not choose_posts(edit draft, area) { return none }
      spot = try area.first_fit(draft.plan, draft.pot)
      Found.of(before, take draft.plan, index, spot)
    })

    if all.min_by(found => found.cost()) is some(best) { return best }
  }

  none
}

// Values for the shelf's `raised_to`: as it is, and then the start of each higher tier.
pub fn levels_to_try(plan: Plan, pot: Pot, shelf: Shelf) -> List<Level> {
  var levels: List<Level> = [shelf.raised_to]
  if plan.glazes[pot.glaze].range is :any_heat { return levels }
  for tier in Tier.all {
    if tier.start(plan.shop) > shelf.top { levels.push(tier.start(plan.shop)) }
  }

  levels
}

fn Draft.new(before: Plan, index: Size, spot: Spot, raised_to: Level) -> Draft {
  var plan = before
  plan.shelves[spot.shelf].raised_to = raised_to
  plan.pots[index].spot = spot
  Draft { plan, pot: before.pots[index], spot, raised_to }
}

// Whether the posts can stay as they are.
pub fn Draft.has_headroom(self) -> Bool {
  shelf = @plan.shelves[@spot.shelf]
  solid = @pot.solid_at(@spot, shelf)
  shelf.top >= shelf.raised_to
    and solid.top() + @plan.shop.gap <= @plan.shop.kiln_height
    and @plan.shelves.all(other => other.is_clear_of(@plan.shop, solid))
}

pub data Found {
  load: Load,
  spot: Spot,
  // The shelf had to be raised into another tier to suit the glaze.
  is_raised: Bool,
  // The pot is where a further shelf's post would go.
  blocks_posts: Bool,
}

// Puts the pot on this spot in `plan`, which has the posts for it, unless that's unsafe or harmful.
fn Found.of(before: Plan, take plan: Plan, index: Size, spot: Spot) -> Found? {
  plan.pots[index].spot = spot
  if not harm.does_no_harm(before, plan) { return none }

  (pot, shelf) = (plan.pots[index], plan.shelves[spot.shelf])
  solid = pot.solid_at(spot, shelf)
  Found {
    spot,
    is_raised: shelf.raised_to != before.shelves[spot.shelf].raised_to,
    blocks_posts: not future_posts(plan, pot, spot.shelf)
      .all(post => are_apart(solid, post, plan.shop.gap)),
    load: Load.of(plan) catch _ { return none },
  }
}

// The best spot leaves the most room for what comes later.
pub fn Found.cost(self) -> (Bool, Bool, Int, Int, Int, Int) {
  plan = @load.plan
  shelf_top = plan.shelves.map(shelf => Int(shelf.top)).max() else panic("the pot has a shelf")
  pot_top = plan.pots.filter_map(pot => plan.solid(pot)?.top()).max() else panic("it has a spot")
  total_lift = plan.shelves.sum(shelf => Int(shelf.top))
  (@is_raised, @blocks_posts, max(shelf_top, pot_top), total_lift, @spot.y, @spot.x)
}

// Where a further shelf's posts would stand beside the pot.
pub fn future_posts(plan: Plan, pot: Pot, shelf: Size) -> List<Solid> {
  above = plan.shelves[shelf + 1..]
  Column.all
    .filter(column => not above.any(other => other.span.covers(column.side)))
    .map(
      column => Leg { base: plan.shelves[shelf].top, lower: pot.height }.solid(plan.shop, column)
    )
}

// The sides at which there's a half shelf above something.
pub data HalvesAbove { left: Bool, right: Bool }

pub fn HalvesAbove.shelf(plan: Plan, shelf: Size) -> HalvesAbove {
  above = plan.shelves[shelf + 1..]
  HalvesAbove {
    left: above.any(other => other.span is :left_half),
    right: above.any(other => other.span is :right_half),
  }
}

// Those of a shelf's halves above that have to clear this pot on it.
pub fn HalvesAbove.over(self, shop: Workshop, pot: Solid) -> HalvesAbove {
  HalvesAbove {
    left: @left and Span.left_half.shadows(shop, pot),
    right: @right and Span.right_half.shadows(shop, pot),
  }
}

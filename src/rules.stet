// The rules in NOTES.md, in terms that claims can use. Nothing here calls the program's functions
// or reads its tables, and it has to stay that way: a slip in one of those would then change the
// check and the rule together, and the proofs would still pass.
import ./plan { Plan, Pot, Spot }
import ./shelves { Column, Leg, Shelf, Side, Span }
import ./solids { Solid, has_slice }
import ./workshop { Length, Workshop }
import ./zones { Cell, Heat, HeatRange, Zones }

// The plan never calls for a shelf or a post that the workshop doesn't own.
pub spec fn uses_only_owned(plan: Plan) -> Bool {
  plan.shelves.count(shelf => shelf.span is :full) <= plan.shop.full_shelves
    and plan.shelves.count(shelf => shelf.span is not :full) <= plan.shop.half_shelves
    and every height: Length {
      plan.shelves.sum(shelf => posts_under(shelf, height)) <= (plan.shop.posts.get(height) else 0)
    }
}

// A full shelf stands on four legs, two at each side, and a half shelf on three.
pub spec fn posts_under(shelf: Shelf, height: Int) -> Int {
  match shelf.span {
    :full => 2 * posts_in(shelf.left).count_of(height) + 2 * posts_in(shelf.right).count_of(height)
    :left_half => 3 * posts_in(shelf.left).count_of(height)
    :right_half => 3 * posts_in(shelf.right).count_of(height)
  }
}

// The heights of the posts that make up a leg.
pub spec fn posts_in(leg: Leg?) -> [Int] {
  Leg { lower, upper, .. } = leg else return []
  if upper is some(stacked) { [Int(lower), Int(stacked)] } else { [Int(lower)] }
}

// The thickness of the wadding on top of a leg's posts.
pub spec fn pad_on(leg: Leg?) -> Int {
  Leg { pad, .. } = leg else return 0
  pad
}

// Every shelf stands level on its posts and pads, below the lid.
pub spec fn shelves_stand(plan: Plan) -> Bool {
  every index, shelf in plan.shelves {
    is_level(plan.shop, plan.shelves[..index], shelf, :left)
      and is_level(plan.shop, plan.shelves[..index], shelf, :right)
      and is_wadding_allowed(plan.shop, shelf)
      and shelf.top <= plan.shop.kiln_height
  }
}

// A shelf has legs at just the sides that it covers. They start on what's below, and end exactly at
// its underside.
pub spec fn is_level(shop: Workshop, below: [Shelf], shelf: Shelf, side: Side) -> Bool {
  leg = (if side is :left { shelf.left } else { shelf.right })
    else return not lies_over(shelf.span, side)
  lies_over(shelf.span, side)
    and leg.base == last_top(below, side)
    and leg.base + posts_in(leg).sum() + leg.pad == shelf.top - shop.shelf_thickness
}

// A pad is no thicker than the potter allows. It's under a full shelf, whose other side has none.
pub spec fn is_wadding_allowed(shop: Workshop, shelf: Shelf) -> Bool {
  (left, right) = (pad_on(shelf.left), pad_on(shelf.right))
  left <= shop.max_wadding
    and right <= shop.max_wadding
    and (left == 0 or (shelf.span is :full and right == 0))
    and (right == 0 or (shelf.span is :full and left == 0))
}

pub spec fn lies_over(span: Span, side: Side) -> Bool {
  match span {
    :full => true
    :left_half => side is :left
    :right_half => side is :right
  }
}

// The top of the last shelf to go in at this side, or else the floor.
pub spec fn last_top(shelves: [Shelf], side: Side) -> Int {
  last = shelves.last() else return 0
  if lies_over(last.span, side) { last.top } else { last_top(shelves[..shelves.size - 1], side) }
}

// The space that a pot takes up, if it's on a shelf.
pub spec fn space_of(plan: Plan, pot: Pot) -> Solid? {
  Spot { shelf, x, y } = try pot.spot
  base = (try plan.shelves.get(shelf)).top
  Solid { x, y, base, height: pot.height, foot: pot.foot, rim: pot.rim }
}

// Every pot that has a spot is wholly on a shelf that exists.
pub spec fn pots_are_on_shelves(plan: Plan) -> Bool {
  every pot in plan.pots {
    if pot.spot is some(spot) {
      space_of(plan, pot) is some(solid)
        and is_wholly_on(plan.shop, plan.shelves[spot.shelf].span, solid)
    }
  }
}

pub spec fn is_wholly_on(shop: Workshop, span: Span, pot: Solid) -> Bool {
  every level: Int, radius: Int {
    if has_slice(pot, level, radius) { is_circle_on(shop, span, pot.x, pot.y, radius) }
  }
}

// A circle is inside the shelf's round edge, and a gap in from a half shelf's straight one.
pub spec fn is_circle_on(shop: Workshop, span: Span, x: Int, y: Int, radius: Int) -> Bool {
  room = shop.shelf_diameter / 2 - radius
  room >= 0 and x * x + y * y <= room * room and match span {
    :full => true
    :left_half => x + radius <= -shop.gap
    :right_half => x - radius >= shop.gap
  }
}

// Of two things on one shelf, the piece is the lower, and their middles are closer than half of the
// one's widest width plus half of the other's.
pub spec fn is_under_rim(piece: Solid, pot: Solid) -> Bool {
  (across, along) = (2 * (piece.x - pot.x), 2 * (piece.y - pot.y))
  widths = max(piece.foot, piece.rim) + max(pot.foot, pot.rim)
  piece.height < pot.height and across * across + along * along < widths * widths
}

// The shelf's leg in one of the six columns. A full shelf leaves out two of those.
pub spec fn leg_in(shelf: Shelf, column: Column) -> Leg? {
  match (shelf.span, column) {
    (:full, :left_back | :left_outer) => shelf.left
    (:full, :right_outer | :right_front) => shelf.right
    (:left_half, :left_back | :left_outer | :left_front) => shelf.left
    (:right_half, :right_back | :right_outer | :right_front) => shelf.right
    else => none
  }
}

// Whether this is the space that the leg takes up, pad and all, wherever it stands.
pub spec fn is_space_of_leg(shop: Workshop, leg: Leg, solid: Solid) -> Bool {
  solid.base == leg.base
    and solid.height == posts_in(leg).sum() + leg.pad
    and solid.foot == shop.post_width
    and solid.rim == shop.post_width
}

// A post at this place is wholly under the half shelf at its column's side.
pub spec fn is_under_its_half(shop: Workshop, column: Column, x: Int, y: Int) -> Bool {
  room = shop.shelf_diameter - shop.post_width
  inward = if column is :left_back | :left_outer | :left_front { -x } else { x }
  4 * (x * x + y * y) <= room * room and 2 * inward >= shop.post_width
}

// No part of the pot is in a zone outside its glaze's range. A waiting pot is in no zone.
pub spec fn is_in_range(plan: Plan, pot: Pot) -> Bool {
  solid = space_of(plan, pot) else return true
  plan.glazes.get(pot.glaze) is some(glaze)
    and is_all_in_range(plan.zones, plan.shop, solid, glaze.range)
}

pub spec fn is_all_in_range(zones: Zones, shop: Workshop, pot: Solid, range: HeatRange) -> Bool {
  every cell: Cell, x: Int, y: Int, level: Int {
    if pot_holds(pot, x, y, level) and cell_holds(shop, cell, x, y, level) {
      allows(range, zones.tiers[Int(cell.tier)][cell.row][cell.column])
    }
  }
}

pub spec fn allows(range: HeatRange, heat: Heat) -> Bool {
  match heat {
    :cool => range is :any_heat | :cool_only | :cool_to_even
    :even => range is :any_heat | :cool_to_even | :even_only | :even_to_hot
    :hot => range is :any_heat | :even_to_hot | :hot_only
  }
}

// For zones, a pot counts as its widest all the way up.
pub spec fn pot_holds(pot: Solid, x: Int, y: Int, level: Int) -> Bool {
  radius = (max(pot.foot, pot.rim) + 1) / 2
  (x - pot.x) * (x - pot.x) + (y - pot.y) * (y - pot.y) < radius * radius
    and pot.base <= level < pot.base + pot.height
}

// A point on the edge between two squares is in both.
pub spec fn cell_holds(shop: Workshop, cell: Cell, x: Int, y: Int, level: Int) -> Bool {
  tier = Int(cell.tier)
  edge(shop, cell.column) <= x <= edge(shop, cell.column + 1)
    and edge(shop, cell.row) <= y <= edge(shop, cell.row + 1)
    and tier * shop.kiln_height / 3 <= level < (tier + 1) * shop.kiln_height / 3
}

// So many eighths of the way across a shelf, from the left or the back, rounded down.
pub spec fn edge(shop: Workshop, eighths: Int) -> Int {
  radius = shop.shelf_diameter / 2
  eighths * radius / 4 - radius
}

// Only the shelves and the spots of waiting pots differ, and every pot that has been placed, lifted
// or lowered is wholly in its glaze's range.
pub spec fn may_be_suggested(before: Plan, after: Plan) -> Bool {
  before.shop == after.shop
    and before.zones == after.zones
    and before.glazes == after.glazes
    and before.pots.size == after.pots.size
    and every index, was in before.pots {
      now = after.pots[index]
      was == Pot { ..now, spot: was.spot }
        and (was.spot is none or now.spot == was.spot)
        and (space_of(after, now) == space_of(before, was) or is_in_range(after, now))
    }
}

// The same for a whole firing, in which shelves may also have been added or removed.
pub spec fn may_be_planned(before: Plan, after: Plan) -> Bool {
  before.shop == after.shop
    and before.zones == after.zones
    and before.glazes == after.glazes
    and before.pots.size == after.pots.size
    and every index in 0..before.pots.size { is_pot_planned(before, after, index) }
}

// Removing a shelf renumbers those after it, so a pot's shelf is known by its kind, and by which
// placed pots are on earlier ones. Pots that shared a shelf still do, then, and no others.
pub spec fn is_pot_planned(before: Plan, after: Plan, index: Int) -> Bool {
  was = before.pots.get(index) else return false
  now = after.pots.get(index) else return false
  was == Pot { ..now, spot: was.spot }
    and (space_of(after, now) == space_of(before, was) or is_in_range(after, now))
    and if was.spot is some(from) {
      now.spot is some(to)
        and (to.x, to.y) == (from.x, from.y)
        and after.shelves.get(to.shelf)?.span == before.shelves.get(from.shelf)?.span
        and every other in 0..before.pots.size {
          if before.pots[other].spot is some(spot) {
            (spot.shelf < from.shelf)
              == (after.pots.get(other)?.spot is some(moved) and moved.shelf < to.shelf)
          }
        }
    }
}

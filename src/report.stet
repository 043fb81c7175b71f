// The loading plan as text, for someone standing at the kiln.
import ./load { Load, Problem }
import ./plan { Plan }
import ./rims { Turn }
import ./shelves { Column, Leg, Side, posts_used }
import ./solids { Offset }

// The positions of the shelves, from the lowest up. The list's own order can differ, since one side
// may have been stacked ahead of the other.
pub fn bottom_up(plan: Plan) -> List<Size> {
  claim result.size == plan.shelves.size
  claim every index in 0..plan.shelves.size { result.has(index) }
  claim every at in 1..result.size {
    plan.shelves[result[at - 1]].top <= plan.shelves[result[at]].top
  }

  List
    .filled_by(plan.shelves.size, index => Size(index))
    .sorted_by(index => plan.shelves[index].top)
}

// Shelves are numbered from 1, in the order that they're loaded.
pub fn shelf_number(plan: Plan, shelf: Size) -> Int {
  1 + (bottom_up(plan).find(shelf) else panic("every shelf is listed"))
}

pub fn lines(load: Load) -> List<Text> {
  plan = load.plan
  orders = List.filled_by(plan.shelves.size, shelf => rims.loading_order(plan, shelf))
  has_piece_under_rim = orders.any(order => order.any(turn => turn.under is not none))
  var out = heading(plan, has_piece_under_rim)
  for shelf in bottom_up(plan) { out.append(shelf_lines(plan, shelf, orders[shelf])) }

  if not plan.waiting().is_empty() { out.append(["", "Still waiting"]) }
  for index in plan.waiting() {
    star = if plan.pots[index].is_starred { " (MUST GO IN)" } else { "" }
    out.push("  {pot_title(plan, index)}, {pot_details(plan, index)}{star}")
  }

  out
}

fn heading(plan: Plan, has_piece_under_rim: Bool) -> List<Text> {
  loaded = plan.pots.size - plan.waiting().size
  var out: List<Text> = [
    "Loading plan, from the bottom shelf up",
    "{loaded.with_noun("pot", "pots")}, {shelves_text(plan)}. Keep a gap of {plan.shop.gap} mm.",
    "Pots are foot/rim/height in mm.",
    "Places are in mm from the kiln's middle to a pot's or a post's middle.",
  ]

  if has_piece_under_rim {
    out.push("Walls are taken as straight. Check the gap under each round bowl's rim.")
  }

  var posts = List<Text>()
  for height in plan.shop.posts.keys().sorted() {
    used = posts_used(plan.shelves, height)
    if used > 0 { posts.push("{used} x {height}") }
  }

  if not posts.is_empty() { out.push("Posts to fetch: {posts.join(", ")} mm") }
  out
}

pub fn shelves_text(plan: Plan) -> Text {
  full = plan.shelves.count(shelf => shelf.span is :full)
  "{full} full and {plan.shelves.size - full} half shelves"
}

fn shelf_lines(plan: Plan, index: Size, order: [Turn]) -> List<Text> {
  shelf = plan.shelves[index]
  var out: List<Text> = [
    "",
    "Shelf {shelf_number(plan, index)}: {shelf.span.title}, its top {shelf.top} mm above the floor",
  ]

  for side in Side.all {
    leg = shelf.leg(side) else continue
    places = Column.all
      .filter(column => column.side == side)
      .filter_map(column => shelf.post(plan.shop, column))
      .map(post => position_text(post.x, post.y))
    support = plan.shelves[..index].find_last_where(below => below.span.covers(side))
    base = if support is some(below) { "shelf {shelf_number(plan, below)}" } else { "the floor" }
    wadding = if leg.pad > 0 { " and {leg.pad} mm of wadding" } else { "" }
    out.push("  Posts of {leg_text(leg)} mm{wadding} on {base}: {places.join("; ")}")
  }

  for turn in order {
    pot = turn.pot
    place = position_text(turn.solid.x, turn.solid.y)
    under = if turn.under is some(cover) { " (under #{cover + 1})" } else { "" }
    warning = if plan.is_in_range(plan.pots[pot]) { "" } else { " (OUTSIDE ITS GLAZE'S RANGE)" }
    out.push("  {pot_title(plan, pot)}, {pot_details(plan, pot)}: {place}{under}{warning}")
  }

  out
}

pub fn leg_text(leg: Leg) -> Text {
  if leg.upper is some(upper) { "{leg.lower}+{upper}" } else { "{leg.lower}" }
}

pub fn pot_title(plan: Plan, index: Size) -> Text { "#{index + 1} {plan.pots[index].name}" }

pub fn pot_details(plan: Plan, index: Size) -> Text {
  pot = plan.pots[index]
  "{plan.glazes[pot.glaze].name}, {pot.foot}/{pot.rim}/{pot.height}"
}

pub fn position_text(x: Offset, y: Offset) -> Text {
  var parts = List<Text>()
  if x != 0 {
    parts.push("{x.abs()} {if x < 0 { "left" } else { "right" }}")
  }

  if y != 0 {
    parts.push("{y.abs()} {if y < 0 { "back" } else { "front" }}")
  }

  if parts.is_empty() { "in the middle" } else { parts.join(", ") }
}

// Says why a plan was refused. `plan` is that one, or any with the same pots.
pub fn problem_text(plan: Plan, problem: Problem) -> Text {
  match problem {
    :too_few_full_shelves => "That takes more full shelves than the workshop owns."
    :too_few_half_shelves => "That takes more half shelves than the workshop owns."
    :too_few_posts(height) => "That takes more {height} mm posts than the workshop owns."
    :not_level(_) => "A shelf doesn't stand level on its posts."
    :wrong_wadding(_) => "A shelf has wadding that isn't allowed."
    :too_tall => "The stack would be too tall for the kiln."
    :no_posts_found => "Found no way to stand every shelf on the workshop's posts."
    :unknown_glaze(pot) => "{pot_title(plan, pot)} has a glaze that isn't listed."
    :glaze_in_use(pot) => "{pot_title(plan, pot)} has that glaze."
    :off_shelf(pot) => "{pot_title(plan, pot)} would be too far out on its shelf."
    :near_pot(pot, other) =>
      "{pot_title(plan, pot)} would be too close to {pot_title(plan, other)}."
    :near_post(pot) => "{pot_title(plan, pot)} would be too close to a post."
    :near_shelf(pot) => "{pot_title(plan, pot)} would be too close to a shelf."
    :near_lid(pot) => "{pot_title(plan, pot)} would be too close to the lid."
  }
}

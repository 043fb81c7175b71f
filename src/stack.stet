// A stack of shelves that's being stood on posts from the bottom up: what each shelf has to clear,
// and the ways to stand the next one. It takes no account of posts running out.
import ./load { Problem }
import ./plan { Plan }
import ./shelves { Leg, Shelf, Side, Span, surface }
import ./solids { Level }
import ./workshop { Wadding, Workshop, max_length }

// The pots on shelf `below` need this much room.
pub data Need { below: Size, room: Int }

// What the legs of one shelf have to achieve.
pub data Demand {
  shelf: Shelf,
  needs: List<Need>,
  // No legs shorter than these can do, whatever the other shelves are given.
  least_left: Int,
  least_right: Int,
}

// The legs that the workshop's posts can make, by height.
pub type Legs = Map<Int, List<Leg>>

pub data Stack {
  shop: Workshop,
  half_legs: Legs,
  // Only these may have pads.
  full_legs: Legs,
  demands: List<Demand>,
  lid_needs: List<Need>,
  // The shelves that have their legs so far.
  chosen: List<Shelf> = [],
}

pub fn Stack.new(plan: Plan, max_pad: Wadding) -> Stack {
  half_legs = possible_legs(plan.shop)
  full_legs = with_pads(half_legs, max_pad)
  Stack {
    shop: plan.shop,
    half_legs,
    full_legs,
    demands: List.filled_by(plan.shelves.size, index => {
      demand(plan, index, if plan.shelves[index].span is :full { full_legs } else { half_legs })
    }),
    lid_needs: needs_under(plan, :full, plan.shelves.size),
  }
}

fn possible_legs(shop: Workshop) -> Legs {
  heights = shop.posts.keys().filter(height => shop.posts_owned(height) > 0).sorted()
  var legs = Legs()
  for index, lower in heights {
    legs.get_or_insert(lower, []).push(Leg { base: 0, lower })
    for upper in heights[..index + 1] {
      if lower + upper > max_length { break }
      legs.get_or_insert(lower + upper, []).push(Leg { base: 0, lower, upper })
    }
  }

  legs
}

// These legs, bare and with each pad.
fn with_pads(bare: Legs, max_pad: Wadding) -> Legs {
  var padded = Legs()
  for pad in 0..=max_pad {
    for height, legs in bare {
      if height + pad > max_length { continue }
      padded.get_or_insert(height + pad, []).append(legs.map(leg => Leg { ..leg, pad }))
    }
  }

  padded
}

// The room that pots on the first `count` shelves need under a later shelf with this span.
fn needs_under(plan: Plan, span: Span, count: Size) -> List<Need> {
  var rooms = Map<Size, Int>()
  for pot in plan.pots {
    spot = pot.spot else continue
    solid = plan.solid(pot) else panic("a pot's shelf exists")
    if spot.shelf < count and span.shadows(plan.shop, solid) {
      edit room = rooms.get_or_insert(spot.shelf, 0)
      room = max(room, pot.height + plan.shop.gap)
    }
  }

  rooms.map((below, room) => Need { below, room })
}

fn demand(plan: Plan, index: Size, legs: Legs) -> Demand {
  shelf = plan.shelves[index]
  needs = needs_under(plan, shelf.span, index)
  Demand {
    shelf,
    needs,
    least_left: least_leg(plan.shelves[..index], needs, shelf.span, :left, legs),
    least_right: least_leg(plan.shelves[..index], needs, shelf.span, :right, legs),
  }
}

fn least_leg(below: [Shelf], needs: [Need], span: Span, side: Side, legs: Legs) -> Int {
  if not span.covers(side) { return 0 }
  support = below.find_last_where(shelf => shelf.span.covers(side))
  room = needs.first_where(need => need.below == support)?.room else 0
  legs.keys().filter(height => height >= room).min() else fail Problem.no_posts_found
}

// The demands of the shelves that have no legs yet.
pub fn Stack.remaining(self) -> [Demand] { @demands[@chosen.size..] }

pub fn Stack.tops(self) -> List<Int> { @chosen.map(shelf => Int(shelf.top)) }

// The lowest level that gives the pots their room, if the shelves are at these levels.
pub fn clearing_level(needs: [Need], tops: [Int]) -> Int {
  var level = 0
  for need in needs { level = max(level, tops[need.below] + need.room) }
  level
}

// The ways to stand the next shelf clear of the pots, best first.
pub fn Stack.choices(self) -> List<Shelf> {
  wanted = @remaining()[0]
  left_base = surface(@chosen, :left)
  right_base = surface(@chosen, :right)
  base = if wanted.shelf.span.covers(:left) { left_base } else { right_base }
  clear = clearing_level(wanted.needs, @tops())

  var choices = List<Shelf>()
  for height, legs in if wanted.shelf.span is :full { @full_legs } else { @half_legs } {
    underside = base + height
    top = Level.of(underside + @shop.shelf_thickness) else continue
    if underside < clear or top < wanted.shelf.raised_to or top > @shop.kiln_height { continue }

    shelf = Shelf { ..wanted.shelf, top, left: none, right: none }
    for leg in legs {
      standing = Leg { ..leg, base }
      match shelf.span {
        :left_half => choices.push(Shelf { ..shelf, left: standing })
        :right_half => choices.push(Shelf { ..shelf, right: standing })
        :full => for other in @full_legs.get(underside - right_base) else continue {
          if leg.pad > 0 and other.pad > 0 { continue }
          choices.push(Shelf { ..shelf, left: standing, right: Leg { ..other, base: right_base } })
        }
      }
    }
  }

  choices.sort_by(shelf => (stacked_sides(shelf), shelf.top, shelf.pad(:left) + shelf.pad(:right)))
  choices
}

fn stacked_sides(shelf: Shelf) -> Int {
  Side.all.count(side => shelf.leg(side) is some(leg) and leg.upper is not none)
}

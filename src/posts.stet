// Picks the posts for a stack of shelves. This only proposes, and Load.of checks the answer.
import bitset { BitSet }
import ./load { Problem }
import ./plan { Plan }
import ./shelves { Leg, Shelf, Side, Span, surface }
import ./solids { Level }
import ./tally { Tally }
import ./workshop { Wadding, Workshop, max_length }

// Sharing out scarce posts can take exponential time, so the search gives up after trying this many
// legs, unless it's an exhaustive one.
const max_tries = 50_000

// Most searches end sooner than this. An exhaustive one that doesn't starts to count the posts that
// the shelves above will take, which costs more at first, but rules out nearly every dead end.
const tries_before_counting = 2_000

// Finding out whether the shelves that remain can stand at all takes about as long as this many
// tries, so the search only asks once it has spent that many on them.
const tries_before_doubt = 100

// The pots on shelf `below` need this much room.
data Need { below: Size, room: Int }

// What the legs of one shelf have to achieve.
data Demand {
  shelf: Shelf,
  needs: List<Need>,
  // No legs shorter than these can do, whatever the other shelves are given.
  least_left: Int,
  least_right: Int,
}

// The legs that the workshop's posts can make, by height.
type Legs = Map<Int, List<Leg>>

type Search {
  shop: Workshop,
  max_pad: Wadding,
  half_legs: Legs,
  // Only these may have pads.
  full_legs: Legs,
  demands: List<Demand>,
  lid_needs: List<Need>,
  chosen: List<Shelf> = [],
  spare: Tally,
  tries: Int = 0,
  is_exhaustive: Bool,
  // What `fewest_posts` has found, by the number of shelves chosen and the levels at the two sides.
  known_fewest: Map<(Size, Level, Level), Tally?> = Map(),
}

// Returns the plan's shelves on new posts. From the bottom up, each shelf gets the shortest single
// posts that clear its pots, or else stacked ones, so long as the shelves above can still stand.
// Wadding is only tried once no way is found to stand the whole stack without it.
pub fn pick(plan: Plan) -> List<Shelf> {
  pick_with(plan, max_pad: 0) catch problem {
    if plan.shop.max_wadding == 0 { fail problem }
    pick_with(plan, plan.shop.max_wadding)
  }
}

fn pick_with(plan: Plan, max_pad: Wadding) -> List<Shelf> {
  var search = Search.new(plan, max_pad)
  if not search.may_fit_under_lid() { fail Problem.too_tall }
  if not search.finish() { fail Problem.no_posts_found }
  search.chosen
}

fn Search.new(plan: Plan, max_pad: Wadding) -> Search {
  half_legs = possible_legs(plan.shop)
  full_legs = with_pads(half_legs, max_pad)
  Search {
    shop: plan.shop,
    max_pad,
    half_legs,
    full_legs,
    demands: List.filled_by(plan.shelves.size, index => {
      demand(plan, index, if plan.shelves[index].span is :full { full_legs } else { half_legs })
    }),
    lid_needs: needs_under(plan, :full, plan.shelves.size),
    spare: Tally.owned_by(plan.shop),
    is_exhaustive: max_pad == 0 and is_within_typical(plan),
  }
}

// A new file's posts bring its few shelves to few enough levels that the search needs no limit.
fn is_within_typical(plan: Plan) -> Bool {
  typical = Workshop.typical()
  plan.shop.posts == typical.posts
    and plan.shop.kiln_height <= typical.kiln_height
    and plan.shelves.size <= typical.full_shelves + typical.half_shelves
}

fn possible_legs(shop: Workshop) -> Legs {
  heights = shop.posts.keys().filter(height => shop.posts_owned(height) > 0).sorted()
  var legs = Legs()
  for index, lower in heights {
    legs.get_or_insert(lower, []).push(Leg { base: 0, lower })
    for upper in heights[..index + 1] {
      if lower + upper > max_length { break }
      legs.get_or_insert(lower + upper, []).push(Leg { base: 0, lower, upper })
    }
  }

  legs
}

// These legs, bare and with each pad.
fn with_pads(bare: Legs, max_pad: Wadding) -> Legs {
  var padded = Legs()
  for pad in 0..=max_pad {
    for height, legs in bare {
      if height + pad > max_length { continue }
      padded.get_or_insert(height + pad, []).append(legs.map(leg => Leg { ..leg, pad }))
    }
  }

  padded
}

// The room that pots on the first `count` shelves need under a later shelf with this span.
fn needs_under(plan: Plan, span: Span, count: Size) -> List<Need> {
  var rooms = Map<Size, Int>()
  for pot in plan.pots {
    spot = pot.spot else continue
    solid = plan.solid(pot) else panic("a pot's shelf exists")
    if spot.shelf < count and span.shadows(plan.shop, solid) {
      edit room = rooms.get_or_insert(spot.shelf, 0)
      room = max(room, pot.height + plan.shop.gap)
    }
  }

  rooms.map((below, room) => Need { below, room })
}

fn demand(plan: Plan, index: Size, legs: Legs) -> Demand {
  shelf = plan.shelves[index]
  needs = needs_under(plan, shelf.span, index)
  Demand {
    shelf,
    needs,
    least_left: least_leg(plan.shelves[..index], needs, shelf.span, :left, legs),
    least_right: least_leg(plan.shelves[..index], needs, shelf.span, :right, legs),
  }
}

fn least_leg(below: [Shelf], needs: [Need], span: Span, side: Side, legs: Legs) -> Int {
  if not span.covers(side) { return 0 }
  support = below.find_last_where(shelf => shelf.span.covers(side))
  room = needs.first_where(need => need.below == support)?.room else 0
  legs.keys().filter(height => height >= room).min() else fail Problem.no_posts_found
}

fn clearing_level(needs: [Need], tops: [Int]) -> Int {
  var level = 0
  for need in needs { level = max(level, tops[need.below] + need.room) }
  level
}

// Whether the shelves that remain would fit if there were no end of posts.
fn Search.may_fit_under_lid(self) -> Bool {
  var tops = @chosen.map(shelf => Int(shelf.top))
  var left = Int(surface(@chosen, :left)), right = Int(surface(@chosen, :right))
  for wanted in @demands[@chosen.size..] {
    span = wanted.shelf.span
    var underside = clearing_level(wanted.needs, tops)
    if span.covers(:left) { underside = max(underside, left + wanted.least_left) }
    if span.covers(:right) { underside = max(underside, right + wanted.least_right) }

    top = max(underside + @shop.shelf_thickness, wanted.shelf.raised_to)
    tops.push(top)
    if span.covers(:left) { left = top }
    if span.covers(:right) { right = top }
  }

  max(max(left, right), clearing_level(@lid_needs, tops)) <= @shop.kiln_height
}

// Whether the shelves that remain could stand level under the lid, if each had its pick of all the
// spare posts, and of pads at both sides. It follows every level that each side could come to.
//
// That forgets that both sides of a full shelf are at one level, which matters once pads let it
// come to almost any. So `by_stretch` ignores how high things are, and starts each side from the
// floor again after each full shelf.
fn Search.may_stand_level(self, by_stretch: Bool = false) -> Bool {
  full_legs = @spare_legs(@full_legs, Span.full.left_legs)
  half_legs = @spare_legs(@half_legs, Span.left_half.left_legs)
  var tops = @chosen.map(shelf => Int(shelf.top))
  var left = BitSet.of([surface(@chosen, :left)]), right = BitSet.of([surface(@chosen, :right)])
  for wanted in @demands[@chosen.size..] {
    span = wanted.shelf.span
    legs = if span is :full { full_legs } else { half_legs }
    clear = clearing_level(wanted.needs, tops) + @shop.shelf_thickness
    lowest = if by_stretch { 0 } else { max(clear, wanted.shelf.raised_to) }
    if span.covers(:left) {
      left = @levels_over(left, legs.filter(leg => leg >= wanted.least_left), lowest)
    }

    if span.covers(:right) {
      right = @levels_over(right, legs.filter(leg => leg >= wanted.least_right), lowest)
    }

    if span is :full {
      left.retain_all(right)
      right = left
    }

    tops.push(
      (if span.covers(:left) { left.first_from(0) } else { right.first_from(0) }) else return false
    )

    if by_stretch and span is :full { (left, right) = (BitSet.of([0]), BitSet.of([0])) }
  }

  clearing_level(@lid_needs, tops) <= @shop.kiln_height
}

// The heights at which the spare posts can make `count` legs that are alike.
fn Search.spare_legs(self, possible: Legs, count: Int) -> List<Int> {
  var heights = List<Int>()
  for height, legs in possible {
    if legs.any(leg => @can_make(leg, count)) { heights.push(height) }
  }

  heights
}

fn Search.can_make(self, leg: Leg, count: Int) -> Bool {
  [leg.lower, leg.upper else leg.lower].all(
    post => @spare.count(post) >= count * leg.post_count(post)
  )
}

// The levels, from `lowest` to the lid, that a shelf comes to on any of these bases and legs. Pads
// make for hundreds of each, so the bases are shifted up 64 at a time.
fn Search.levels_over(self, bases: BitSet, legs: [Int], lowest: Int) -> BitSet {
  var words = List.filled(@shop.kiln_height / 64 + 2, u64(0))
  for leg in legs {
    rise = leg + @shop.shelf_thickness
    for at, word in bases.key() {
      to = at + rise / 64
      if to + 1 >= words.size { break }
      words[to] |= word <<% (rise % 64)
      if rise % 64 > 0 { words[to + 1] |= word >> (64 - rise % 64) }
    }
  }

  var levels = BitSet.new()
  if lowest <= @shop.kiln_height { _ = levels.add_range(lowest, @shop.kiln_height + 1) }
  levels.retain_all(BitSet.of_words(words))
  levels
}

// For each height, the fewest posts that any way to stand the remaining shelves takes. It's none if
// there'd be no way with any number. Each height's fewest may come from a different way.
//
// The chosen shelves clear the pots that they cover, so all that matters of them is their levels.
fn Search.fewest_posts(edit self) -> Tally? {
  if @chosen.size == @demands.size { return Tally.empty() }
  stage = (@chosen.size, surface(@chosen, :left), surface(@chosen, :right))
  if @known_fewest.get(stage) is some(known) { return known }

  var fewest: Tally? = none
  for shelf in @choices() {
    @chosen.push(shelf)
    above = if @may_fit_under_lid() { @fewest_posts() } else { none }
    _ = @chosen.pop()

    var tally = above else continue
    tally.add_posts_of(shelf)
    if fewest is some(other) { tally.keep_lower(other) }
    fewest = tally
  }

  @known_fewest[stage] = fewest
  fewest
}

fn Search.may_have_enough_posts(edit self) -> Bool {
  fewest = @fewest_posts() else return false
  @spare.has_all(fewest)
}

// Chooses legs for the shelves that remain. If it can't, it leaves `chosen` as it was.
fn Search.finish(edit self) -> Bool {
  if @chosen.size == @demands.size { return true }
  start = @tries
  var has_doubted = false
  for shelf in @choices() {
    if @is_exhaustive {
      if @tries > tries_before_counting and not @may_have_enough_posts() { return false }
    } else if @tries > max_tries {
      return false
    }

    // A lower shelf may have taken the only posts that could level the two sides.
    if not has_doubted and @tries - start > tries_before_doubt {
      has_doubted = true
      if not @may_stand_level() { return false }
      if @max_pad > 0 and not @may_stand_level(by_stretch: true) { return false }
    }

    @tries += 1
    if not @spare.has_posts_for(shelf) { continue }
    @chosen.push(shelf)
    @spare.remove_posts_of(shelf)
    if @may_fit_under_lid() and @finish() { return true }
    @spare.add_posts_of(shelf)
    _ = @chosen.pop()
  }

  false
}

// The ways to stand the next shelf clear of the pots, best first.
fn Search.choices(self) -> List<Shelf> {
  wanted = @demands[@chosen.size]
  left_base = surface(@chosen, :left)
  right_base = surface(@chosen, :right)
  base = if wanted.shelf.span.covers(:left) { left_base } else { right_base }
  clear = clearing_level(wanted.needs, @chosen.map(shelf => Int(shelf.top)))

  var choices = List<Shelf>()
  for height, legs in if wanted.shelf.span is :full { @full_legs } else { @half_legs } {
    underside = base + height
    top = Level.of(underside + @shop.shelf_thickness) else continue
    if underside < clear or top < wanted.shelf.raised_to or top > @shop.kiln_height { continue }

    shelf = Shelf { ..wanted.shelf, top, left: none, right: none }
    for leg in legs {
      standing = Leg { ..leg, base }
      match shelf.span {
        :left_half => choices.push(Shelf { ..shelf, left: standing })
        :right_half => choices.push(Shelf { ..shelf, right: standing })
        :full => for other in @full_legs.get(underside - right_base) else continue {
          if leg.pad > 0 and other.pad > 0 { continue }
          choices.push(Shelf { ..shelf, left: standing, right: Leg { ..other, base: right_base } })
        }
      }
    }
  }

  choices.sort_by(shelf => (stacked_sides(shelf), shelf.top, shelf.pad(:left) + shelf.pad(:right)))
  choices
}

fn stacked_sides(shelf: Shelf) -> Int {
  Side.all.count(side => shelf.leg(side) is some(leg) and leg.upper is not none)
}

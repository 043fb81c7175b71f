// Tells the search for posts when a stack can't be finished, so that it can turn back early. Each
// check allows the remaining shelves more than they really have, so false is certain, and true
// only means that they may stand.
import bitset { BitSet }
import ./shelves { Leg, Span, surface }
import ./solids { Level }
import ./stack { Demand, Legs, Stack, clearing_level }
import ./tally { Tally }
import ./workshop { Workshop }

// Whether the shelves that remain would fit if there were no end of posts.
pub fn may_fit_under_lid(stack: Stack) -> Bool {
  var tops = stack.tops()
  var left = Int(surface(stack.chosen, :left)), right = Int(surface(stack.chosen, :right))
  for wanted in stack.remaining() {
    span = wanted.shelf.span
    var underside = clearing_level(wanted.needs, tops)
    if span.covers(:left) { underside = max(underside, left + wanted.least_left) }
    if span.covers(:right) { underside = max(underside, right + wanted.least_right) }

    top = max(underside + stack.shop.shelf_thickness, wanted.shelf.raised_to)
    tops.push(top)
    if span.covers(:left) { left = top }
    if span.covers(:right) { right = top }
  }

  max(max(left, right), clearing_level(stack.lid_needs, tops)) <= stack.shop.kiln_height
}

// Whether the shelves that remain could stand level under the lid, if each had its pick of all the
// spare posts, and of pads at both sides.
pub fn may_stand_level(stack: Stack, spare: Tally) -> Bool {
  var reach = Reach.new(stack, spare)
  for wanted in stack.remaining() {
    clear = clearing_level(wanted.needs, reach.lowest_tops) + stack.shop.shelf_thickness
    if not reach.climb(stack.shop, wanted, max(clear, wanted.shelf.raised_to)) { return false }
  }

  reach.clears_lid(stack)
}

// Whether the two sides could be brought level from each full shelf to the next, however high that
// stretch is. `may_stand_level` forgets that both sides of a full shelf are at one level, which
// matters once pads let it come to almost any.
pub fn may_level_each_stretch(stack: Stack, spare: Tally) -> Bool {
  var reach = Reach.new(stack, spare)
  for wanted in stack.remaining() {
    if not reach.climb(stack.shop, wanted, lowest: 0) { return false }
    if wanted.shelf.span is :full { (reach.left, reach.right) = (BitSet.of([0]), BitSet.of([0])) }
  }

  reach.clears_lid(stack)
}

// Every level that each side of a stack could have come to so far.
type Reach {
  left: BitSet,
  right: BitSet,
  // The lowest level that each shelf so far could be at.
  lowest_tops: List<Int>,
  // The heights of the legs that the spare posts can make.
  full_legs: List<Int>,
  half_legs: List<Int>,
}

fn Reach.new(stack: Stack, spare: Tally) -> Reach {
  Reach {
    left: BitSet.of([surface(stack.chosen, :left)]),
    right: BitSet.of([surface(stack.chosen, :right)]),
    lowest_tops: stack.tops(),
    full_legs: spare_legs(spare, stack.full_legs, Span.full.left_legs),
    half_legs: spare_legs(spare, stack.half_legs, Span.left_half.left_legs),
  }
}

// Adds a shelf, with its top at `lowest` or above. It's false if there's no level for it.
fn Reach.climb(edit self, shop: Workshop, wanted: Demand, lowest: Int) -> Bool {
  span = wanted.shelf.span
  legs = if span is :full { @full_legs } else { @half_legs }
  if span.covers(:left) {
    @left = levels_over(shop, @left, legs.filter(leg => leg >= wanted.least_left), lowest)
  }

  if span.covers(:right) {
    @right = levels_over(shop, @right, legs.filter(leg => leg >= wanted.least_right), lowest)
  }

  if span is :full {
    @left.retain_all(@right)
    @right = @left
  }

  top = if span.covers(:left) { @left.first_from(0) } else { @right.first_from(0) }
  @lowest_tops.push(top else return false)
  true
}

fn Reach.clears_lid(self, stack: Stack) -> Bool {
  clearing_level(stack.lid_needs, @lowest_tops) <= stack.shop.kiln_height
}

// The heights at which the spare posts can make `count` legs that are alike.
fn spare_legs(spare: Tally, possible: Legs, count: Int) -> List<Int> {
  var heights = List<Int>()
  for height, legs in possible {
    if legs.any(leg => can_make(spare, leg, count)) { heights.push(height) }
  }

  heights
}

fn can_make(spare: Tally, leg: Leg, count: Int) -> Bool {
  [leg.lower, leg.upper else leg.lower].all(
    post => spare.count(post) >= count * leg.post_count(post)
  )
}

// The levels, from `lowest` to the lid, that a shelf comes to on any of these bases and legs. Pads
// make for hundreds of each, so the bases are shifted up 64 at a time.
fn levels_over(shop: Workshop, bases: BitSet, legs: [Int], lowest: Int) -> BitSet {
  var words = List.filled(shop.kiln_height / 64 + 2, u64(0))
  for leg in legs {
    rise = leg + shop.shelf_thickness
    for at, word in bases.key() {
      to = at + rise / 64
      if to + 1 >= words.size { break }
      words[to] |= word <<% (rise % 64)
      if rise % 64 > 0 { words[to + 1] |= word >> (64 - rise % 64) }
    }
  }

  var levels = BitSet.new()
  if lowest <= shop.kiln_height { _ = levels.add_range(lowest, shop.kiln_height + 1) }
  levels.retain_all(BitSet.of_words(words))
  levels
}

// What `fewest_posts` has found for one stack, by the number of shelves chosen and the levels at
// the two sides. The chosen shelves clear the pots under them, so nothing else about them matters.
pub type FewestPosts = Map<(Size, Level, Level), Frozen<Tally>?>

// Whether there are as many spare posts of each height as the shelves that remain must take. It
// visits every pair of levels that the sides can come to, and leaves the stack as it was.
pub fn may_have_enough_posts(edit stack: Stack, spare: Tally, edit known: FewestPosts) -> Bool {
  fewest = fewest_posts(edit stack, edit known) else return false
  spare.has_all(fewest.value)
}

// For each height, the fewest posts that any way to stand the remaining shelves takes. It's none if
// there'd be no way with any number. Each height's fewest may come from a different way.
fn fewest_posts(edit stack: Stack, edit known: FewestPosts) -> Frozen<Tally>? {
  stage = (stack.chosen.size, surface(stack.chosen, :left), surface(stack.chosen, :right))
  if known.get(stage) is some(found) { return found }

  fewest = if may_fit_under_lid(stack) { count_fewest(edit stack, edit known) } else { none }
  known[stage] = fewest
  fewest
}

fn count_fewest(edit stack: Stack, edit known: FewestPosts) -> Frozen<Tally>? {
  if stack.remaining().is_empty() { return Frozen.of(Tally.empty()) }

  var fewest: Tally? = none
  for shelf in stack.choices() {
    stack.chosen.push(shelf)
    above = fewest_posts(edit stack, edit known)
    _ = stack.chosen.pop()

    rest = above else continue
    if edit fewest is some(tally) {
      tally.lower_to(rest.value, plus: shelf)
    } else {
      var tally = copy rest.value
      tally.add_posts_of(shelf)
      fewest = tally
    }
  }

  Frozen.of(try fewest)
}

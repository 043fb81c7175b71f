// Shelves, and the posts under them. A list of shelves is in the order that they go into the kiln,
// so each stands on the latest one before it that covers the same side.
import ./rules
import ./solids { Level, Offset, Solid, are_apart, has_slice, squared_length }
import ./workshop { Length, Wadding, Workshop, max_length }

pub type Side = left | right

// A full shelf stands on two legs at each side, and a half shelf on three at its own.
pub table Span | left_legs: Int | right_legs: Int | title: Str {
  full         | 2              | 2               | "full shelf"
  left_half    | 3              | 0               | "left half shelf"
  right_half   | 0              | 3               | "right half shelf"
}

pub fn Span.leg_count(self, side: Side) -> Int {
  if side is :left { @left_legs } else { @right_legs }
}

pub fn Span.covers(self, side: Side) -> Bool { @leg_count(side) > 0 }

// Legs stand only in these columns, so that the weight goes straight down through the stack.
pub table Column | side: Side | is_under_full: Bool {
  left_back      | :left      | true
  left_outer     | :left      | true
  left_front     | :left      | false
  right_back     | :right     | false
  right_outer    | :right     | true
  right_front    | :right     | true
}

pub fn Span.stands_on(self, column: Column) -> Bool {
  @covers(column.side) and (self is not :full or column.is_under_full)
}

// How far a post stands in from the edges of a shelf.
const post_margin = 5

pub fn Column.position(self, shop: Workshop) -> (Offset, Offset) {
  claim rules.is_under_its_half(shop, self, result.0, result.1)

  inset = shop.post_width.ceil_div(2) + post_margin
  outer = shop.radius() - inset
  depth = (outer * outer - inset * inset).isqrt()
  match self {
    :left_back => (-inset, -depth)
    :left_outer => (-outer, 0)
    :left_front => (-inset, depth)
    :right_back => (inset, -depth)
    :right_outer => (outer, 0)
    :right_front => (inset, depth)
  }
}

pub proof fn posts_never_overlap(shop: Workshop, first: Column, second: Column) {
  spec across = first.position(shop).0 - second.position(shop).0
  spec along = first.position(shop).1 - second.position(shop).1
  claim first == second or across * across + along * along >= shop.post_width * shop.post_width
}

// One post, or one on top of another, standing at the level `base`. Any pad of wadding goes on top,
// and is as wide as the posts.
pub data Leg { base: Level, lower: Length, upper: Length? = none, pad: Wadding = 0 }
  where lower + (upper else 0) + pad <= max_length

pub fn Leg.height(self) -> Length { @lower + (@upper else 0) + @pad }

pub fn Leg.post_count(self, height: Length) -> Int {
  (if @lower == height { 1 } else { 0 }) + (if @upper == height { 1 } else { 0 })
}

pub fn Leg.solid(self, shop: Workshop, column: Column) -> Solid {
  (x, y) = column.position(shop)
  Solid { x, y, base: @base, height: @height(), foot: shop.post_width, rim: shop.post_width }
}

pub data Shelf {
  span: Span,
  // The level of the face that pots stand on.
  top: Level = 0,
  // Posts are picked to bring `top` at least this high.
  raised_to: Level = 0,
  // All the legs at one side are alike.
  left: Leg? = none,
  right: Leg? = none,
}

pub fn Shelf.leg(self, side: Side) -> Leg? {
  if side is :left { @left } else { @right }
}

pub fn Shelf.pad(self, side: Side) -> Wadding { @leg(side)?.pad else 0 }

// Only a full shelf may have pads, and only at one side.
pub fn Shelf.has_allowed_pads(self, shop: Workshop) -> Bool {
  claim result == rules.is_wadding_allowed(shop, self)

  (left, right) = (@pad(:left), @pad(:right))
  min(left, right) == 0 and max(left, right) <= if @span is :full { shop.max_wadding } else { 0 }
}

pub fn Shelf.post(self, shop: Workshop, column: Column) -> Solid? {
  claim (result is none) == (rules.leg_in(self, column) is none)
  claim if result is some(post) and rules.leg_in(self, column) is some(leg) {
    rules.is_space_of_leg(shop, leg, post) and (post.x, post.y) == column.position(shop)
  }

  if not @span.stands_on(column) { return none }
  (try @leg(column.side)).solid(shop, column)
}

pub fn Shelf.post_count(self, height: Length) -> Int {
  claim result == rules.posts_under(self, height)

  left = if @left is some(leg) { @span.left_legs * leg.post_count(height) } else { 0 }
  right = if @right is some(leg) { @span.right_legs * leg.post_count(height) } else { 0 }
  left + right
}

pub fn posts_used(shelves: [Shelf], height: Length) -> Int {
  claim result == shelves.sum(shelf => rules.posts_under(shelf, height))

  shelves.sum(shelf => shelf.post_count(height))
}

// The level of the last shelf that covers this side, or of the floor.
pub fn surface(shelves: [Shelf], side: Side) -> Level {
  claim result == rules.last_top(shelves, side)

  shelves.last_where(shelf => shelf.span.covers(side))?.top else 0
}

// Whether the shelf's legs at this side reach exactly from what's below it to its underside.
pub fn is_held_up(shop: Workshop, below: [Shelf], shelf: Shelf, side: Side) -> Bool {
  claim result == rules.is_level(shop, below, shelf, side)

  leg = shelf.leg(side) else return not shelf.span.covers(side)
  shelf.span.covers(side)
    and leg.base == surface(below, side)
    and leg.base + leg.height() + shop.shelf_thickness == shelf.top
}

// Whether the pot keeps the gap from the line between the halves, on the other side from `side`.
pub fn stays_off(shop: Workshop, pot: Solid, side: Side) -> Bool {
  reach = pot.radius() + shop.gap
  if side is :left { pot.x - reach >= 0 } else { pot.x + reach <= 0 }
}

// Whether a shelf with this span would be over the pot, or too close beside it.
pub fn Span.shadows(self, shop: Workshop, pot: Solid) -> Bool {
  match self {
    :full => true
    :left_half => not stays_off(shop, pot, :left)
    :right_half => not stays_off(shop, pot, :right)
  }
}

// No rim hangs over an edge. A pot on a half shelf also keeps the gap from the straight edge, so
// that the other side can be stacked to any height.
pub fn Span.holds(self, shop: Workshop, pot: Solid) -> Bool {
  claim result == rules.is_wholly_on(shop, self, pot)

  // The widest slice, at the foot or the rim, decides for all the others.
  prove has_slice(pot, if pot.rim > pot.foot { pot.top() } else { pot.base }, pot.radius())

  room = shop.radius() - pot.radius()
  room >= 0 and squared_length(pot.x, pot.y) <= room * room and match self {
    :full => true
    :left_half => stays_off(shop, pot, :right)
    :right_half => stays_off(shop, pot, :left)
  }
}

pub fn Shelf.is_clear_of(self, shop: Workshop, pot: Solid) -> Bool {
  @top <= pot.base
    or pot.top() + shop.gap <= @top - shop.shelf_thickness
    or not @span.shadows(shop, pot)
}

// The posts of the pot's own shelf, and of lower ones, are behind a shelf and don't count.
pub fn Shelf.has_post_clear_of(self, shop: Workshop, column: Column, pot: Solid) -> Bool {
  post = @post(shop, column) else return true
  @top <= pot.base or are_apart(pot, post, shop.gap)
}

pub fn Shelf.has_posts_clear_of(self, shop: Workshop, pot: Solid) -> Bool {
  claim result == every column: Column { @has_post_clear_of(shop, column, pot) }

  Column.all.all(column => @has_post_clear_of(shop, column, pot))
}

test "a shelf stands in as many columns as it has legs" {
  span = each(Span.all)
  side = each(Side.all)
  expect Column.all.count(column => column.side == side and span.stands_on(column))
    == span.leg_count(side)
}

test "posts stand apart, each wholly under its own half" (shop: Workshop, a: Column, b: Column) {
  (x, y) = a.position(shop)
  radius = shop.post_width.ceil_div(2)
  expect squared_length(x, y) <= (shop.radius() - radius).pow(2)
  expect if a.side is :left { x <= -radius } else { x >= radius }

  (other_x, other_y) = b.position(shop)
  expect a == b or squared_length(x - other_x, y - other_y) >= shop.post_width.pow(2)
}

// A half shelf's weight is at 4/(3 pi) of its radius from the straight edge.
test "a shelf's own weight falls between its legs, so it can't tip" (shop: Workshop) {
  span = each(Span.all)
  middle = match span {
    :full => 0
    :left_half => -shop.radius() * 424 / 1000
    :right_half => shop.radius() * 424 / 1000
  }

  // Whichever way it might tip, there's a leg at that side of the weight.
  legs = Column.all.filter(column => span.stands_on(column)).map(column => column.position(shop))
  for degrees in 0..360 {
    angle = F64(degrees).to_radians()
    expect legs.any(((x, y)) => F64(x - middle) * angle.cos() + F64(y) * angle.sin() > 1.0)
  }
}

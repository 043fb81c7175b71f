// The geometry of pots and posts. Seen from above, x runs to the right and y toward the front, from
// the middle of the kiln. Levels are measured up from its floor.
import ./workshop { Gap, Length, max_length }

pub type Offset = Int where -max_length <= it <= max_length
pub type Level = Int where 0 <= it <= max_length

// Something round that stands upright, with a straight wall. `foot` and `rim` are diameters.
pub data Solid { x: Offset, y: Offset, base: Level, height: Length, foot: Length, rim: Length }

pub fn Solid.top(self) -> Int { @base + @height }

// Radii are rounded up, so that rounding never narrows a gap.
pub fn Solid.radius(self) -> Length {
  claim 2 * result >= @foot and 2 * result >= @rim

  max(@foot, @rim).ceil_div(2)
}

// The radius of the widest part at or below `level`. It's the foot's if the solid starts higher.
pub fn Solid.reach(self, level: Int) -> Int {
  claim 0 < result <= max_length

  if @rim <= @foot or level >= @top() { return @radius() }
  risen = max(level, @base) - @base
  (@foot * @height + (@rim - @foot) * risen).ceil_div(2 * @height)
}

// How far apart their middles have to be. Each solid counts only up to a gap above the other's top,
// which lets a low piece stand under a flaring rim.
pub fn distance_needed(a: Solid, b: Solid, gap: Gap) -> Int {
  if a.top() + gap <= b.base or b.top() + gap <= a.base { return 0 }
  a.reach(b.top() + gap) + b.reach(a.top() + gap) + gap
}

pub fn are_apart(a: Solid, b: Solid, gap: Gap) -> Bool {
  needed = distance_needed(a, b, gap)
  squared_length(a.x - b.x, a.y - b.y) >= needed * needed
}

pub fn squared_length(across: Int, along: Int) -> Int { across * across + along * along }

// The solid is at least `radius` wide at `level`, counting a started millimetre as a whole one.
pub spec fn has_slice(solid: Solid, level: Int, radius: Int) -> Bool {
  risen = level - solid.base
  0 <= risen <= solid.height
    and radius >= 0
    and 2 * (radius - 1) * solid.height < solid.foot * (solid.height - risen) + solid.rim * risen
}

// Any slice of one solid is a gap above, below or beside any slice of the other.
pub spec fn never_near(a: Solid, b: Solid, gap: Int) -> Bool {
  every level_a: Int, radius_a: Int, level_b: Int, radius_b: Int {
    if has_slice(a, level_a, radius_a) and has_slice(b, level_b, radius_b) {
      slices_are_apart(a, level_a, radius_a, b, level_b, radius_b, gap)
    }
  }
}

spec fn slices_are_apart(
  a: Solid,
  level_a: Int,
  radius_a: Int,
  b: Solid,
  level_b: Int,
  radius_b: Int,
  gap: Int,
) -> Bool {
  needed = radius_a + radius_b + gap
  (level_a - level_b).abs() >= gap
    or (a.x - b.x) * (a.x - b.x) + (a.y - b.y) * (a.y - b.y) >= needed * needed
}

pub proof fn apart_solids_are_never_near(a: Solid, b: Solid, gap: Gap) {
  claim if are_apart(a, b, gap) { never_near(a, b, gap) }

  prove every level_a: Int, radius_a: Int, level_b: Int, radius_b: Int {
    if are_apart(a, b, gap)
        and has_slice(a, level_a, radius_a)
        and has_slice(b, level_b, radius_b) {
      slices_are_apart(a, level_a, radius_a, b, level_b, radius_b, gap)
    }
  } by {
    if are_apart(a, b, gap)
        and has_slice(a, level_a, radius_a)
        and has_slice(b, level_b, radius_b)
        and (level_a - level_b).abs() < gap {
      // Slices that are less than a gap apart in height are each within their solid's reach.
      reach_covers(a, level_a, radius_a, b.top() + gap)

      // The same goes for the other solid.
      reach_covers(b, level_b, radius_b, a.top() + gap)

      // So a distance that's enough for the reaches is enough for the slices.
      square_grows(radius_a + radius_b + gap, a.reach(b.top() + gap) + b.reach(a.top() + gap) + gap)
    }
  }
}

pub proof fn no_slice_is_wider_than_radius(solid: Solid, level: Int, radius: Int) {
  claim if has_slice(solid, level, radius) { radius <= solid.radius() }
}

proof fn reach_covers(solid: Solid, level: Int, radius: Int, limit: Int) {
  require has_slice(solid, level, radius), level <= limit <= 3 * max_length
  claim radius <= solid.reach(limit)
}

pub proof fn square_grows(small: Int, large: Int) {
  require 0 <= small <= large
  claim small * small <= large * large
}

// Searches an empty shelf to the millimetre. It goes a row at a time, and jumps over whatever is in
// the way, so that even the widest shelf is quick.
import ./plan { Plan, Pot, Spot }
import ./shelves { Column }
import ./solids { Solid, distance_needed, squared_length }
import ./workshop { Gap }
import ./zones { Cell, HeatRange, Tier, grid_line, grid_size, reaches_tier }

// A pot's middle has to be at least `distance` from this rectangle, which may be just a point.
pub data Obstacle { left: Int, right: Int, back: Int, front: Int, distance: Int }

// What keeps the pot the gap away from another solid. It doesn't depend on where the pot is.
pub fn Obstacle.around(other: Solid, pot: Solid, gap: Gap) -> Obstacle {
  distance = distance_needed(pot, other, gap)
  Obstacle { left: other.x, right: other.x, back: other.y, front: other.y, distance }
}

pub fn Obstacle.is_near(self, x: Int, y: Int) -> Bool {
  squared_length(distance_outside(x, @left, @right), distance_outside(y, @back, @front))
    < @distance * @distance
}

// The first x to its right that's far enough from it, in a row where some aren't.
pub fn Obstacle.first_clear(self, y: Int) -> Int {
  along = distance_outside(y, @back, @front)
  @right + (@distance * @distance - along * along - 1).isqrt() + 1
}

fn distance_outside(offset: Int, low: Int, high: Int) -> Int {
  max(max(low - offset, offset - high), 0)
}

fn posts_in_the_way(plan: Plan, pot: Solid) -> List<Obstacle> {
  var posts = List<Obstacle>()
  for shelf in plan.shelves {
    if shelf.top <= pot.base { continue }
    for column in Column.all {
      post = shelf.post(plan.shop, column) else continue
      posts.push_unique(Obstacle.around(post, pot, plan.shop.gap))
    }
  }

  posts
}

// Each run of squares, side by side, that are outside `range` in some tier that the pot reaches.
fn wrong_zones(plan: Plan, pot: Solid, range: HeatRange) -> List<Obstacle> {
  tiers = Tier.all.filter(tier => reaches_tier(plan.shop, pot, tier))
  var runs = List<Obstacle>()
  for row in 0..grid_size {
    (back, front) = (grid_line(plan.shop, row), grid_line(plan.shop, row + 1))
    for column in 0..grid_size {
      if tiers.all(tier => range.has(plan.zones.heat(Cell { tier, row, column }))) { continue }
      (left, right) = (grid_line(plan.shop, column), grid_line(plan.shop, column + 1))
      if edit runs.last() is some(run) and run.back == back and run.right == left {
        run.right = right
      } else {
        runs.push(Obstacle { left, right, back, front, distance: pot.radius() })
      }
    }
  }

  runs
}

// The first spot, from back to front, where the pot is inside the shelf's round edge, clear of the
// posts and in its glaze's range. Its x is between those of the two spots that it's given.
pub fn first_spot(plan: Plan, pot: Pot, leftmost: Spot, rightmost: Spot) -> Spot? {
  solid = pot.solid_at(leftmost, plan.shelves[leftmost.shelf])
  obstacles = posts_in_the_way(plan, solid) + wrong_zones(plan, solid, plan.glazes[pot.glaze].range)
  room = plan.shop.radius() - solid.radius()
  for y in -room..=room {
    edge = (room * room - y * y).isqrt()
    var x = max(leftmost.x, -edge)
    while obstacles.first_where(obstacle => obstacle.is_near(x, y)) is some(obstacle) {
      x = obstacle.first_clear(y)
    }

    if x <= min(rightmost.x, edge) { return Spot { ..leftmost, x, y } }
  }

  none
}

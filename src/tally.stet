// Counts posts by their height.
import ./shelves { Shelf, Side }
import ./workshop { Length, Workshop }

pub type Tally { by_height: Map<Length, Int> }

pub fn Tally.empty() -> Tally { Tally { by_height: Map() } }

pub fn Tally.owned_by(shop: Workshop) -> Tally {
  Tally { by_height: Map.of_pairs(shop.posts.map((height, count) => (height, Int(count)))) }
}

pub fn Tally.count(self, height: Length) -> Int { @by_height.get(height) else 0 }

pub fn Tally.has_all(self, other: Tally) -> Bool {
  other.by_height.all((height, count) => count <= @count(height))
}

pub fn Tally.has_posts_for(self, shelf: Shelf) -> Bool {
  Side.all.all(side => {
    leg = shelf.leg(side) else return true
    [leg.lower, leg.upper else leg.lower].all(post => shelf.post_count(post) <= @count(post))
  })
}

pub fn Tally.add_posts_of(edit self, shelf: Shelf) {
  for_each_post(shelf, (height, count) => @by_height.get_or_insert(height, 0) += count)
}

pub fn Tally.remove_posts_of(edit self, shelf: Shelf) {
  for_each_post(shelf, (height, count) => @by_height.get_or_insert(height, 0) -= count)
}

// Lowers each count that's above the other tally's with this shelf's posts added.
pub fn Tally.lower_to(edit self, other: Tally, plus: Shelf) {
  for height, edit count in @by_height {
    if count > 0 {
      count = min(count, other.count(height) + plus.post_count(height))
    }
  }
}

// Gives the height of each post in a leg, and how many such legs there are.
fn for_each_post(shelf: Shelf, visit: fn(Length, Int)) {
  for side in Side.all {
    leg = shelf.leg(side) else continue
    visit(leg.lower, shelf.span.leg_count(side))
    if leg.upper is some(upper) { visit(upper, shelf.span.leg_count(side)) }
  }
}

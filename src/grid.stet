// The quick search for a spot, on any shelf. It tries spots on a grid, so it may miss a tight one,
// and it keeps the present posts if they'll do.
import ./plan { Plan, Pot, Spot }
import ./posts
import ./solids { Level, Solid }
import ./spots { Area, Draft, Found, HalvesAbove }
import ./sweep { Obstacle }

// Spots are tried on a grid with about this many steps from the middle of a shelf to its edge.
const steps_to_edge = 50

// Spots where a further shelf's post would go are kept apart, since they cost more.
data Kind { halves: HalvesAbove, blocks_posts: Bool }

// The free spots of one kind, from back to front.
type Patch { kind: Kind, spots: [Spot] }

Patch is Area {
  fn any_spot(self) -> Spot { @spots[0] }

  fn first_fit(self, plan: Plan, pot: Pot) -> Spot? {
    @spots.first_where(spot => {
      solid = pot.solid_at(spot, plan.shelves[spot.shelf])
      plan.zones.suit(plan.shop, solid, plan.glazes[pot.glaze].range)
        and plan.shelves.all(other => other.has_posts_clear_of(plan.shop, solid))
    })
  }
}

// The height of the lowest pot for which no posts were found, by shelf, kind of spot and
// `raised_to`. It lasts for a whole packing, which only adds to what the posts have to clear, so a
// pot that's as tall isn't tried. That's a guess, since the search for posts may have given up.
pub type LowestRefused = Map<(Size, Kind, Level), Int>

// Returns the best spot on each shelf that has one.
pub fn find_on_each_shelf(plan: Plan, index: Size, edit refused: LowestRefused) -> List<Found> {
  var all = List<Found>()
  for shelf in 0..plan.shelves.size {
    if find(plan, index, shelf, edit refused) is some(found) { all.push(found) }
  }

  all
}

pub fn find(
  plan: Plan,
  index: Size,
  shelf: Size,
  edit refused: LowestRefused,
  may_raise: Bool = true,
) -> Found? {
  free = free_spots(plan, plan.pots[index], shelf)
  var patches = List<Patch>()
  for kind, of_kind in free { patches.push(Patch { kind, spots: of_kind }) }

  var levels = spots.levels_to_try(plan, plan.pots[index], plan.shelves[shelf])
  if not may_raise { levels.truncate(1) }

  spots.cheapest(plan, index, levels, patches, (edit draft, patch) => {
    draft.has_headroom() or pick_posts(edit draft, patch.kind, edit refused)
  })
}

fn pick_posts(edit draft: Draft, kind: Kind, edit refused: LowestRefused) -> Bool {
  key = (draft.spot.shelf, kind, draft.raised_to)
  if refused.get(key) is some(height) and draft.pot.height >= height { return false }
  draft.plan.shelves = posts.pick(draft.plan) catch _ {
    refused[key] = draft.pot.height
    return false
  }

  true
}

// The spots on the grid that are clear of the shelf's other pots, from back to front. That doesn't
// depend on the posts.
fn free_spots(plan: Plan, pot: Pot, shelf: Size) -> Map<Kind, List<Spot>> {
  shop = plan.shop
  halves = HalvesAbove.shelf(plan, shelf)
  middle = pot.solid_at(Spot { shelf, x: 0, y: 0 }, plan.shelves[shelf])
  neighbors = plan.pots
    .filter(other => other.spot?.shelf == shelf)
    .filter_map(other => plan.solid(other))
    .map(other => Obstacle.around(other, middle, shop.gap))
  further =
    spots.future_posts(plan, pot, shelf).map(post => Obstacle.around(post, middle, shop.gap))

  step = shop.radius() / steps_to_edge
  room = shop.radius() - middle.radius()
  var by_kind = Map<Kind, List<Spot>>()
  if room < 0 { return by_kind }

  for row in -(room / step)..=room / step {
    // A pot that clears this one straight behind it, or in front, clears it all along the row.
    y = row * step
    in_the_way = neighbors.filter(other => other.is_near(other.left, y))

    var clear_from = -shop.radius()
    columns = (room * room - y * y).isqrt() / step
    for column in -columns..=columns {
      x = column * step
      if x < clear_from { continue }
      solid = Solid { ..middle, x, y }
      if not plan.shelves[shelf].span.holds(shop, solid) { continue }
      if in_the_way.first_where(other => other.is_near(x, y)) is some(other) {
        clear_from = other.first_clear(y)
        continue
      }

      kind = Kind {
        halves: halves.over(shop, solid),
        blocks_posts: further.any(post => post.is_near(x, y)),
      }

      by_kind.get_or_insert(kind, []).push(Spot { shelf, x, y })
    }
  }

  by_kind
}

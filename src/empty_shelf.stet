// The exact search for a spot, on an empty shelf. It finds one whenever one would do by hand. So it
// tries every millimetre, and it keeps the present posts only if it can pick none, as
// changes.settle does.
import ./plan { Plan, Pot, Spot }
import ./posts
import ./shelves { Shelf }
import ./solids { Level }
import ./spots { Area, Draft, Found, HalvesAbove }
import ./sweep
import ./workshop { Length }

// The part of the shelf that's under these halves, from back to front. Its ends are in the middle
// row, where a shelf is widest.
data Strip { halves: HalvesAbove, leftmost: Spot, rightmost: Spot }

Strip is Area {
  fn any_spot(self) -> Spot { @leftmost }

  fn first_fit(self, plan: Plan, pot: Pot) -> Spot? {
    sweep.first_spot(plan, pot, @leftmost, @rightmost)
  }
}

// The posts that were picked for one more pot, by shelf, strip, `raised_to` and the pot's height.
// It's good for just one plan. It answers only for the very same height, since the search for posts
// can give up for one pot and not for a taller one.
pub type PostsByHeight = Map<(Size, HalvesAbove, Level, Length), List<Shelf>?>

pub fn find(plan: Plan, index: Size, shelf: Size, edit picked: PostsByHeight) -> Found? {
  pot = plan.pots[index]
  levels = spots.levels_to_try(plan, pot, plan.shelves[shelf])
  spots.cheapest(plan, index, levels, strips(plan, pot, shelf), (edit draft, strip) => {
    pick_posts(edit draft, strip.halves, edit picked) or draft.has_headroom()
  })
}

fn pick_posts(edit draft: Draft, halves: HalvesAbove, edit picked: PostsByHeight) -> Bool {
  key = (draft.spot.shelf, halves, draft.raised_to, draft.pot.height)
  shelves = picked.get_or_insert_by(key, () => posts.pick(draft.plan) catch _ { none })
  draft.plan.shelves = shelves else return false
  true
}

fn strips(plan: Plan, pot: Pot, shelf: Size) -> List<Strip> {
  above = HalvesAbove.shelf(plan, shelf)
  var by_halves = Map<HalvesAbove, Strip>()
  for x in -plan.shop.radius()..=plan.shop.radius() {
    spot = Spot { shelf, x, y: 0 }
    solid = pot.solid_at(spot, plan.shelves[shelf])
    if not plan.shelves[shelf].span.holds(plan.shop, solid) { continue }
    halves = above.over(plan.shop, solid)
    by_halves.get_or_insert(halves, Strip { halves, leftmost: spot, rightmost: spot }).rightmost =
      spot
  }

  by_halves.values()
}

// Finds spots for waiting pots. The search is free to be clever, since nothing that it finds is
// offered until harm.stet and Load.of have passed it.
import cores
import ./harm
import ./load { Load }
import ./plan { Plan, Pot, Spot }
import ./posts
import ./rules { may_be_suggested }
import ./shelves { Column, Leg, Shelf, Span }
import ./solids { Level, Solid, are_apart }
import ./stars
import ./sweep { Obstacle }
import ./workshop { Length, Workshop }
import ./zones { Heat, Tier }

// Spots are tried on a grid with about this many steps from the middle of a shelf to its edge.
const steps_to_edge = 50

// Returns the load with this waiting pot in it, once for each shelf that has a spot, best first.
pub fn for_pot(load: Load, index: Size) -> List<Load> {
  require index < load.plan.pots.size and load.plan.pots[index].spot is none
  claim every after in result { may_be_suggested(load.plan, after.plan) }

  var no_posts = DeadEnds(), picks = Picks()
  var all = find_on_each_shelf(load.plan, index, edit no_posts)
  for shelf in 0..load.plan.shelves.size {
    if not load.plan.is_shelf_empty(shelf) or all.any(found => found.spot.shelf == shelf) {
      continue
    }

    if find_on_empty_shelf(load.plan, index, shelf, edit picks) is some(found) { all.push(found) }
  }

  all
    .sorted_by(found => found.cost())
    .map(found => found.load)
    .filter(after => harm.does_no_harm(load.plan, after.plan))
}

// Which pots get the first pick of the room.
type Order = tallest | widest | fussiest | shortest

// How a packing begins. Raising a shelf that nothing suits where it is may open up a tier, or may
// waste one.
type Start = shelf_by_shelf | raising_empty_shelves | pot_by_pot

// Places as many of the starred pots as it can, and then as many of the others.
pub fn for_all(load: Load) -> Load {
  claim may_be_suggested(load.plan, result.plan)

  place_all(load, Start.all, packings => cores.map(packings, packing => (copy packing).finish()))
}

// Gives the same plan, for a caller that's on a helper thread already.
pub fn for_all_on_one_core(load: Load) -> Load { place_all(load, Start.all, finish_in_turn) }

// Tries only the quickest ways of packing, which is enough to compare one stack with another.
pub fn for_all_roughly(load: Load) -> Load { place_all(load, [:shelf_by_shelf], finish_in_turn) }

fn finish_in_turn(packings: [Packing]) -> List<Load> {
  packings.map(packing => (copy packing).finish())
}

fn place_all(load: Load, starts: [Start], finish_each: fn([Packing]) -> List<Load>) -> Load {
  claim may_be_suggested(load.plan, result.plan)

  var best = pack(load, starts, finish_each)
  if stars.are_competing(load.plan) and not best.plan.waiting().is_empty() {
    // Packing them all together only stands if it cost no starred pot its place.
    with_stars = stars.place_alone(load, alone => pack(alone, starts, finish_each))
    best = stars.best_of([best, pack(with_stars, starts, finish_each)])
  }

  if not harm.does_no_harm(load.plan, best.plan) { panic("packing put a pot out of its range") }
  best
}

// No one way of packing is always best, so it tries several, until one leaves no pot waiting.
fn pack(load: Load, starts: [Start], finish_each: fn([Packing]) -> List<Load>) -> Load {
  var packed = List<Load>()
  for start in starts {
    packings = Order.all.map(order => Packing { order, start, load })
    packed.append(finish_each(packings[..]))
    if packed.any(after => after.plan.waiting().is_empty()) { break }
  }

  var best = stars.best_of(packed)
  while for_overlooked(best.plan) is some(more) {
    // Other pots may fit beside that one, or suit a shelf that it has lifted.
    best = Packing { order: :tallest, start: :pot_by_pot, load: more }.finish()
  }

  best
}

// Places a waiting pot that an empty shelf would take after all. Starred pots get the first try.
pub fn for_overlooked(plan: Plan) -> Load? {
  var picks = Picks()
  waiting = plan.waiting().sorted_by(index => not plan.pots[index].is_starred)
  for shelf in 0..plan.shelves.size {
    if not plan.is_shelf_empty(shelf) { continue }
    for index in waiting {
      if find_on_empty_shelf(plan, index, shelf, edit picks) is some(found) { return found.load }
    }
  }

  none
}

// One way of packing, and how far it has got.
data Packing { order: Order, start: Start, load: Load, no_posts: DeadEnds = Map() }

fn Packing.finish(take self) -> Load {
  if @start is not :pot_by_pot { @fill_each_shelf() }

  // Shelves that have risen may now be in a tier that suits a pot that was passed over.
  while @place_each_pot() {}

  @load
}

// Fills one shelf before the next, so that each is in its final tier by the time it gets its pots.
fn Packing.fill_each_shelf(edit self) {
  for shelf in 0..@load.plan.shelves.size {
    @fill_shelf(shelf, may_raise: false)
    if @start is :raising_empty_shelves and @load.plan.is_shelf_empty(shelf) {
      @fill_shelf(shelf, may_raise: true)
    }
  }
}

fn Packing.fill_shelf(edit self, shelf: Size, may_raise: Bool) {
  _ = @place_in_order((plan, index, edit no_posts) => {
    find_on_shelf(plan, index, shelf, edit no_posts, may_raise)
  })
}

// Gives each pot the spot that `for_pot` would offer first. It's false if none had one.
fn Packing.place_each_pot(edit self) -> Bool {
  @place_in_order((plan, index, edit no_posts) => {
    find_on_each_shelf(plan, index, edit no_posts).min_by(found => found.cost())
  })
}

// Puts each waiting pot where `find` says. It's false if that placed none.
fn Packing.place_in_order(edit self, find: fn(Plan, Size, edit DeadEnds) -> Found?) -> Bool {
  waiting = queue(@load.plan, @order)
  var has_missed = false
  for at, index in waiting {
    // A pot that's just like the last would miss too.
    if has_missed and @load.plan.pots[index] == @load.plan.pots[waiting[at - 1]] { continue }
    found = find(@load.plan, index, edit @no_posts)
    has_missed = found is none
    if found is some(placed) { @load = placed.load }
  }

  @load.plan.waiting().size < waiting.size
}

fn queue(plan: Plan, order: Order) -> List<Size> {
  plan.waiting().sorted_by(index => priority(plan, plan.pots[index], order))
}

// The lowest goes first.
fn priority(plan: Plan, pot: Pot, order: Order) -> (Int, Int, Int) {
  width = max(pot.foot, pot.rim)
  range = plan.glazes[pot.glaze].range
  match order {
    :tallest => (0, -pot.height, -width)
    :shortest => (0, pot.height, -width)
    :widest => (0, -width, -pot.height)
    :fussiest => (Heat.all.count(heat => range.has(heat)), -pot.height, -width)
  }
}

data Found {
  load: Load,
  spot: Spot,
  // The shelf had to be raised into another tier to suit the glaze.
  is_raised: Bool,
  // The pot is where a further shelf's post would go.
  blocks_posts: Bool,
}

// Puts the pot on this spot in `plan`, which has the posts for it, unless that's unsafe or harmful.
fn Found.of(before: Plan, take plan: Plan, index: Size, spot: Spot) -> Found? {
  plan.pots[index].spot = spot
  if not harm.does_no_harm(before, plan) { return none }

  (pot, shelf) = (plan.pots[index], plan.shelves[spot.shelf])
  solid = pot.solid_at(spot, shelf)
  Found {
    spot,
    is_raised: shelf.raised_to != before.shelves[spot.shelf].raised_to,
    blocks_posts: not future_posts(plan, pot, spot.shelf)
      .all(post => are_apart(solid, post, plan.shop.gap)),
    load: Load.of(plan) catch _ { return none },
  }
}

// The best spot leaves the most room for what comes later.
fn Found.cost(self) -> (Bool, Bool, Int, Int, Int, Int) {
  plan = @load.plan
  shelf_top = plan.shelves.map(shelf => Int(shelf.top)).max() else panic("the pot has a shelf")
  pot_top = plan.pots.filter_map(pot => plan.solid(pot)?.top()).max() else panic("it has a spot")
  total_lift = plan.shelves.sum(shelf => Int(shelf.top))
  (@is_raised, @blocks_posts, max(shelf_top, pot_top), total_lift, @spot.y, @spot.x)
}

fn find_on_each_shelf(plan: Plan, index: Size, edit no_posts: DeadEnds) -> List<Found> {
  var all = List<Found>()
  for shelf in 0..plan.shelves.size {
    if find_on_shelf(plan, index, shelf, edit no_posts) is some(found) { all.push(found) }
  }

  all
}

fn find_on_shelf(
  plan: Plan,
  index: Size,
  shelf: Size,
  edit no_posts: DeadEnds,
  may_raise: Bool = true,
) -> Found? {
  areas = free_spots(plan, plan.pots[index], shelf)
  for level in levels_to_try(plan, plan.pots[index], plan.shelves[shelf]) {
    if level != plan.shelves[shelf].raised_to and not may_raise { break }

    all = areas.filter_map(
      (area, spots) => first_fit(plan, index, area, spots, level, edit no_posts)
    )
    if all.min_by(found => found.cost()) is some(best) { return best }
  }

  none
}

// Values for the shelf's `raised_to`: as it is, and then the start of each higher tier.
fn levels_to_try(plan: Plan, pot: Pot, shelf: Shelf) -> List<Level> {
  var levels: List<Level> = [shelf.raised_to]
  if plan.glazes[pot.glaze].range is :any_heat { return levels }
  for tier in Tier.all {
    if tier.start(plan.shop) > shelf.top { levels.push(tier.start(plan.shop)) }
  }

  levels
}

// The sides at which a half shelf is over something.
data Cover { left: Bool, right: Bool }

fn cover_of_shelf(plan: Plan, shelf: Size) -> Cover {
  above = plan.shelves[shelf + 1..]
  Cover {
    left: above.any(other => other.span is :left_half),
    right: above.any(other => other.span is :right_half),
  }
}

// The part of a shelf's cover that has to clear this pot.
fn Cover.over(self, shop: Workshop, pot: Solid) -> Cover {
  Cover {
    left: @left and Span.left_half.shadows(shop, pot),
    right: @right and Span.right_half.shadows(shop, pot),
  }
}

// Wherever a pot stands in one area, the same shelves have to clear it, so posts are picked once.
data Area { cover: Cover, blocks_posts: Bool }

// The lowest pot for which no posts were found, by shelf, area and `raised_to`. Packing only adds
// to what the posts have to clear, so there's no point in searching again for a pot as tall.
type DeadEnds = Map<(Size, Area, Level), Int>

// Where a further shelf's posts would stand beside the pot.
fn future_posts(plan: Plan, pot: Pot, shelf: Size) -> List<Solid> {
  above = plan.shelves[shelf + 1..]
  Column.all
    .filter(column => not above.any(other => other.span.covers(column.side)))
    .map(
      column => Leg { base: plan.shelves[shelf].top, lower: pot.height }.solid(plan.shop, column)
    )
}

// The spots on the grid that are clear of the shelf's other pots, from back to front. That doesn't
// depend on the posts.
fn free_spots(plan: Plan, pot: Pot, shelf: Size) -> Map<Area, List<Spot>> {
  shop = plan.shop
  cover = cover_of_shelf(plan, shelf)
  middle = pot.solid_at(Spot { shelf, x: 0, y: 0 }, plan.shelves[shelf])
  neighbors = plan.pots
    .filter(other => other.spot?.shelf == shelf)
    .filter_map(other => plan.solid(other))
    .map(other => Obstacle.around(other, middle, shop.gap))
  further = future_posts(plan, pot, shelf).map(post => Obstacle.around(post, middle, shop.gap))

  step = shop.radius() / steps_to_edge
  room = shop.radius() - middle.radius()
  var areas = Map<Area, List<Spot>>()
  if room < 0 { return areas }

  for row in -(room / step)..=room / step {
    // A pot that clears this one straight behind it, or in front, clears it all along the row.
    y = row * step
    in_the_way = neighbors.filter(other => other.is_near(other.left, y))

    var clear_from = -shop.radius()
    columns = (room * room - y * y).isqrt() / step
    for column in -columns..=columns {
      x = column * step
      if x < clear_from { continue }
      solid = Solid { ..middle, x, y }
      if not plan.shelves[shelf].span.holds(shop, solid) { continue }
      if in_the_way.first_where(other => other.is_near(x, y)) is some(other) {
        clear_from = other.first_clear(y)
        continue
      }

      area = Area {
        cover: cover.over(shop, solid),
        blocks_posts: further.any(post => post.is_near(x, y)),
      }

      areas.get_or_insert(area, []).push(Spot { shelf, x, y })
    }
  }

  areas
}

// Picks posts for the pot in this area, and puts it on the first spot that then suits it.
fn first_fit(
  before: Plan,
  index: Size,
  area: Area,
  spots: [Spot],
  raised_to: Level,
  edit no_posts: DeadEnds,
) -> Found? {
  pot = before.pots[index]
  shelf = spots[0].shelf
  var plan = before
  plan.shelves[shelf].raised_to = raised_to
  plan.pots[index].spot = spots[0]
  if not has_headroom(plan, pot, spots[0]) {
    attempt = (shelf, area, raised_to)
    if no_posts.get(attempt) is some(height) and pot.height >= height { return none }
    plan.shelves = posts.pick(plan) catch _ {
      no_posts[attempt] = pot.height
      return none
    }
  }

  spot = try spots.first_where(spot => {
    solid = pot.solid_at(spot, plan.shelves[shelf])
    plan.zones.suit(plan.shop, solid, plan.glazes[pot.glaze].range)
      and plan.shelves.all(other => other.has_posts_clear_of(plan.shop, solid))
  })

  Found.of(before, plan, index, spot)
}

// The posts for one more pot in one plan, by shelf, cover, `raised_to` and the pot's height. Unlike
// DeadEnds it's exact, since the search can give up for one pot and not for a taller one.
type Picks = Map<(Size, Cover, Level, Length), List<Shelf>?>

// Finds a spot whenever one would do by hand. So it looks between the grid's lines, and it keeps
// the present posts only if it can pick none, as changes.settle does.
fn find_on_empty_shelf(before: Plan, index: Size, shelf: Size, edit picks: Picks) -> Found? {
  pot = before.pots[index]
  strips = strips_by_cover(before, pot, shelf)
  for level in levels_to_try(before, pot, before.shelves[shelf]) {
    var all = List<Found>()
    for cover, (leftmost, rightmost) in strips {
      var plan = before
      plan.shelves[shelf].raised_to = level
      plan.pots[index].spot = leftmost
      picked = picks.get_or_insert_by(
        (shelf, cover, level, pot.height),
        () => posts.pick(plan) catch _ { none },
      )
      if picked is some(shelves) {
        plan.shelves = shelves
      } else if not has_headroom(plan, pot, leftmost) {
        continue
      }

      spot = sweep.first_spot(plan, pot, leftmost, rightmost) else continue
      if Found.of(before, plan, index, spot) is some(found) { all.push(found) }
    }

    if all.min_by(found => found.cost()) is some(best) { return best }
  }

  none
}

// The leftmost and the rightmost spot with each cover, in the middle row, where a shelf is widest.
fn strips_by_cover(plan: Plan, pot: Pot, shelf: Size) -> Map<Cover, (Spot, Spot)> {
  cover = cover_of_shelf(plan, shelf)
  var ends = Map<Cover, (Spot, Spot)>()
  for x in -plan.shop.radius()..=plan.shop.radius() {
    spot = Spot { shelf, x, y: 0 }
    solid = pot.solid_at(spot, plan.shelves[shelf])
    if plan.shelves[shelf].span.holds(plan.shop, solid) {
      ends.get_or_insert(cover.over(plan.shop, solid), (spot, spot)).1 = spot
    }
  }

  ends
}

// Whether the posts can stay as they are.
fn has_headroom(plan: Plan, pot: Pot, spot: Spot) -> Bool {
  shelf = plan.shelves[spot.shelf]
  solid = pot.solid_at(spot, shelf)
  shelf.top >= shelf.raised_to
    and solid.top() + plan.shop.gap <= plan.shop.kiln_height
    and plan.shelves.all(other => other.is_clear_of(plan.shop, solid))
}

import random { Rng }
import ./changes
import ./drawn { draw_load, loaded, with_only_stars_waiting, with_rivals }
import ./plan { Plan, Pot, Spot }
import ./samples { blue, bowl, copper, dish, jar, load_of, placed, stand_shelf, tops, with_tier }
import ./shelves { Shelf, Span }
import ./workshop { Workshop }
import ./zones { Cell, Heat, Tier, Zones }

fn spots(load: Load, index: Size) -> List<Spot> {
  for_pot(load, index).map(after => after.plan.pots[index].spot else panic("it has no spot"))
}

test "a pot is offered each shelf, first the one that keeps the load lowest" {
  load = load_of([:full, :full, :full], [placed(jar(), 1), jar()])
  expect spots(load, 1).map(spot => spot.shelf) == [1, 2, 0]
  expect for_pot(load_of([], [jar()]), 0).is_empty()
}

test "a blue pot is offered only the hot corner" {
  load = load_of([:full], [jar(blue)])
  expect spots(load, 0).is_empty()

  // These cells run from 65 to 195 mm, to the right and to the front.
  var zones = Zones.all_even()
  for row in 5..7 {
    for column in 5..7 { zones.paint(Cell { tier: :bottom, row, column }, :hot) }
  }

  expect spots(changes.set_zones(load, zones), 0) == [Spot { shelf: 0, x: 115, y: 115 }]
}

test "a shelf is raised to reach the tier that a glaze needs" {
  load = with_tier(load_of([:full, :full], [jar(blue)]), :middle, :hot)
  expect tops(for_pot(load, 0)[0]) == [30, 245]
}

test "a spot isn't offered if it would lift another pot out of its range" {
  upper = placed(jar(copper), 1)
  load = load_of([:full, :full], [upper, jar()])
  expect spots(load, 1).size == 2
  expect spots(with_tier(load, :middle, :hot), 1).map(spot => spot.shelf) == [1]
}

test "a pot that's a little out of range isn't lifted into a tier that's wrong for all of it" {
  upper = placed(jar(copper), 1)
  tall = jar(height: 180)
  var zones = Zones.all_even()
  zones.paint(Cell { tier: :bottom, row: 4, column: 4 }, :hot)
  load = changes.set_zones(load_of([:full, :full], [upper, tall]), zones)
  expect not load.plan.is_in_range(upper)

  // It may be lifted into its range, or stay where it is.
  expect spots(load, 1).map(spot => spot.shelf).sorted() == [0, 1]
  expect spots(with_tier(load, :middle, :hot), 1).map(spot => spot.shelf) == [1]
  expect tops(for_all(with_tier(load, :middle, :hot))) == [30, 60]
}

test "a dish is tucked under a rim that covers the whole shelf" {
  platter = placed(Pot { ..bowl(), rim: 520 }, 0)
  load = load_of([:full], [platter, dish(), jar()])
  expect spots(load, 1).size == 1 and spots(load, 2).is_empty()
}

test "a tall pot goes beside a half shelf rather than lifting it" {
  load = load_of([:full, :left_half], [jar(height: 300)])
  best = for_pot(load, 0)[0]
  expect tops(best) == [30, 60] and best.plan.pots[0].spot?.shelf == 0
}

test "a pot on the top shelf leaves room for another shelf's posts" {
  best = for_pot(load_of([:full], [jar()]), 0)[0]
  _ = changes.add_shelf(best, each(Span.all))
}

test "an empty shelf is offered if new posts would bring the pot into range" {
  var plan = changes.hold_shelf_at(load_of([:full], [jar(blue)]), 0, 200).plan
  plan.shelves[0].raised_to = 0
  load = with_tier(Load.of(plan), :bottom, :hot)
  expect tops(load) == [215] and for_pot(load, 0).map(tops) == [[30]]
}

test "all the pots are placed from the bottom up, each in its own tier" {
  pots = List.filled(3, jar(blue)) + List.filled(4, jar(copper)) + List.filled(5, dish())
  packed = for_all(with_tier(load_of([:full, :full], pots), :middle, :hot))
  expect packed.plan.pots.map(pot => pot.spot?.shelf else 9) == [1, 1, 1, 0, 0, 0, 0, 0, 0, 0, 0, 0]
  expect tops(packed) == [30, 245]
}

test "a pot that fits nowhere keeps waiting, and doesn't hold up the rest" {
  load = load_of([:full], [Pot { ..bowl(), rim: 600 }, jar(blue), jar()])
  expect for_all(load).plan.waiting() == [0, 1]
}

test "a hot middle doesn't stop the top of the kiln from being filled" {
  pots = List.filled(10, jar(blue)) + List.filled(20, jar(copper))
  packed = for_all(with_tier(load_of([:full, :full, :full], pots), :middle, :hot))
  expect packed.plan.waiting().is_empty() and tops(packed)[2] >= 453
}

type Measure = Int where 20 <= it <= 220
type GlazeIndex = Int where 0 <= it <= 2
data Thrown { foot: Measure, rim: Measure, height: Measure, glaze: GlazeIndex }

// The heat at a point, worked out from NOTES.md, for the typical kiln.
fn heat_at(plan: Plan, x: F64, y: F64, level: F64) -> Heat {
  tier = if level < 226.0 { 0 } else if level < 453.0 { 1 } else { 2 }
  row = ((y + 260.0) / 65.0).floor().to_int(0, 7) else panic("it's outside the kiln")
  column = ((x + 260.0) / 65.0).floor().to_int(0, 7) else panic("it's outside the kiln")
  plan.zones.tiers[tier][row][column]
}

test "no point on the wall of a suggested pot is too hot or too cool" (
  spans: [Span; 3],
  thrown: [Thrown; 5],
  tiers: [Heat; 3],
  patches: List<(Cell, Heat)>,
) {
  set_time_limit(120s)
  pots =
    thrown.map(t => Pot { name: "Pot", foot: t.foot, rim: t.rim, height: t.height, glaze: t.glaze })
  var zones = Zones.all_even()
  for tier in Tier.all { zones.paint_tier(tier, tiers[Int(tier)]) }
  for (cell, heat) in patches { zones.paint(cell, heat) }

  plan = for_all(changes.set_zones(load_of(spans, pots), zones)).plan
  for pot in plan.pots {
    spot = pot.spot else continue
    for share in [0.001, 0.5, 0.999] {
      radius = (F64(pot.foot) + F64(pot.rim - pot.foot) * share) / 2.0 - 0.001
      for turn in 0..24 {
        angle = F64(turn * 15).to_radians()
        heat = heat_at(
          plan,
          F64(spot.x) + radius * angle.cos(),
          F64(spot.y) + radius * angle.sin(),
          F64(plan.shelves[spot.shelf].top) + F64(pot.height) * share,
        )
        expect pot.glaze != blue or heat is :hot
        expect pot.glaze != copper or heat is not :hot
      }
    }
  }
}

// The load with this waiting pot put down by hand, if that's a change that may be suggested.
fn by_hand(load: Load, index: Size, spot: Spot) -> Load? {
  after = changes.move_pot(load, index, spot) catch _ { return none }
  if harm.does_no_harm(load.plan, after.plan) { after } else { none }
}

// Widens a waiting pot for as long as it can be nudged to a spot on the shelf by hand. That leaves
// it only a few, wedged among edges, posts and zones, and one of those is returned.
fn wedge(edit rng: Rng, edit load: Load, index: Size, shelf: Size) -> Spot? {
  middle = Spot { shelf, x: 0, y: 0 }
  starts = List.filled_by(40, _ => nudged(edit rng, middle, load.plan.shop.radius()))
  var spot = try starts.first_where(start => by_hand(load, index, start) is not none)
  for step in [32, 16, 8, 4, 2, 1] {
    var misses = 0
    while misses < 30 {
      var plan = load.plan
      edit pot = plan.pots[index]
      if pot.rim > pot.foot { pot.rim += step } else { pot.foot += step }
      (wider, near) = (Load.of(plan), nudged(edit rng, spot, 2 * step))
      misses += 1
      if by_hand(wider, index, near) is not none { (load, spot, misses) = (wider, near, 0) }
    }
  }

  spot
}

fn nudged(edit rng: Rng, spot: Spot, most: Int) -> Spot {
  Spot { ..spot, x: spot.x + rng.between(-most, most), y: spot.y + rng.between(-most, most) }
}

fn holds_a_pot(load: Load, shelf: Size) -> Bool {
  load.plan.pots.any(pot => pot.spot?.shelf == shelf)
}

// A file may have any posts that stand, and not just those that would be picked.
fn with_odd_posts(load: Load) -> Load {
  shelves = load.plan.shelves.map(shelf => Shelf { ..shelf, raised_to: 0 })
  Load.of(Plan { ..load.plan, shelves })
}

test "s offers an empty shelf to any pot that can be put on it by hand, however tightly" (
  seed: u64,
  has_odd_posts: Bool,
) {
  set_time_limit(120s)
  var rng = random.new(seed)
  var drawn = draw_load(edit rng, 4)
  if has_odd_posts { drawn = with_odd_posts(drawn) }

  for pot in drawn.plan.pots {
    for shelf in 0..drawn.plan.shelves.size {
      if holds_a_pot(drawn, shelf) { continue }
      var load = changes.add_pots(drawn, [Pot { ..pot, spot: none }])
      _ = wedge(edit rng, edit load, 4, shelf) else continue
      expect spots(load, 4).any(spot => spot.shelf == shelf)
    }
  }
}

test "S never ends with a shelf empty, and a pot waiting that can be put on it by hand" (
  seed: u64,
) {
  set_time_limit(120s)
  var rng = random.new(seed)
  var load = changes.unload(draw_load(edit rng, 4))
  wedged = List.filled_by(4, index => {
    wedge(edit rng, edit load, index, rng.below(load.plan.shelves.size))
  })

  packed = for_all(load)
  for index in packed.plan.waiting() {
    spot = wedged[index] else continue
    expect holds_a_pot(packed, spot.shelf) or by_hand(packed, index, spot) is none
  }
}

test "no unstarred pot costs a starred one its place with S" (seed: u64) {
  set_time_limit(120s)
  var rng = random.new(seed)
  drawn = draw_load(edit rng, 2)
  load = with_rivals(edit rng, drawn, 8)
  expect loaded(for_all(load)).0 >= loaded(for_all(with_only_stars_waiting(load))).0
}

test "stars on pots that are already placed make no difference to S" (seed: u64) {
  set_time_limit(120s)
  var rng = random.new(seed)
  load = draw_load(edit rng, 6)
  pots = load.plan.pots.map(pot => Pot { ..pot, is_starred: pot.spot is not none })
  (plain, with_stars) = (for_all(load).plan, for_all(Load.of(Plan { ..load.plan, pots })).plan)
  expect with_stars.shelves == plain.shelves
  expect with_stars.pots.map(pot => pot.spot) == plain.pots.map(pot => pot.spot)
}

// Ten shelves that stand, with so few posts to spare that the search gives up on them.
fn short_of_posts(take waiting: List<Pot>) -> Load {
  var plan = Plan { ..Plan.starter(), pots: waiting }
  plan.shop = Workshop {
    ..plan.shop,
    kiln_height: 542,
    full_shelves: 4,
    half_shelves: 6,
    posts: Map.of_pairs([(10, 8), (20, 13), (50, 4), (100, 8), (150, 12), (200, 6)]),
  }

  stand_shelf(edit plan, :full, 10)
  for span in [Span.left_half, Span.right_half] {
    for post in [20, 150, 150] { stand_shelf(edit plan, span, post) }
  }

  for post in [20, 10, 50] { stand_shelf(edit plan, :full, post) }

  plan.pots.push(placed(Pot { ..dish(), height: 105 }, 4, 100))
  plan.pots.push(placed(Pot { ..dish(), height: 15 }, 8, -100))
  Load.of(plan)
}

test "an empty shelf takes a tall pot though the search for posts gave up on a lower one" {
  set_time_limit(120s)
  load = short_of_posts([Pot { ..dish(), height: 80 }, Pot { ..dish(), height: 120 }])
  spot = Spot { shelf: 7, x: 0, y: 0 }
  expect by_hand(load, 0, spot) is none and by_hand(load, 1, spot) is not none

  var picked = PostsByHeight()
  expect empty_shelf.find(load.plan, 0, 7, edit picked) is none
  expect empty_shelf.find(load.plan, 1, 7, edit picked) is not none
}

// Pots with different names are each searched for.
test "skipping pots that are alike makes no difference to S" (seed: u64) {
  set_time_limit(120s)
  var rng = random.new(seed)
  drawn = draw_load(edit rng, 1)
  kinds = with_rivals(edit rng, drawn, 2).plan.pots[1..]
  alike = changes.add_pots(drawn, kinds.flat_map(pot => List.filled(4, pot)))
  var named = alike.plan
  for index, edit pot in named.pots { pot.name = "Pot {index}" }

  expect for_all(alike).plan.pots.map(pot => pot.spot)
    == for_all(Load.of(named)).plan.pots.map(pot => pot.spot)
}

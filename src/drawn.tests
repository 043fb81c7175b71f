// Workshops and loads that are drawn at random, for other modules' tests. Few generated Plans would
// be loads, so these are built by the changes that a potter could make.
import random { Rng }
import ./changes
import ./load { Load }
import ./plan { Glaze, Plan, Pot, Spot }
import ./shelves { Span }
import ./workshop { Count, Length, Workshop }
import ./zones { Cell, Heat, HeatRange, Tier, Zones }

// There's a glaze for each range, whose name lists the heats that suit it.
fn glazes() -> List<Glaze> {
  [
    Glaze { name: "cool-even-hot", range: :any_heat, swatch: :white },
    Glaze { name: "cool", range: :cool_only, swatch: :blue },
    Glaze { name: "cool-even", range: :cool_to_even, swatch: :green },
    Glaze { name: "even", range: :even_only, swatch: :grey },
    Glaze { name: "even-hot", range: :even_to_hot, swatch: :yellow },
    Glaze { name: "hot", range: :hot_only, swatch: :red },
  ]
}

fn glaze_for(range: HeatRange) -> Size {
  glazes().find_where(glaze => glaze.range == range) else panic("each range has a glaze")
}

fn draw_glaze(edit rng: Rng) -> Size { rng.below(glazes().size) }

fn one_of<T: Copy>(edit rng: Rng, items: [T]) -> T { items[rng.below(items.size)] }

// Most posts come in steps of one size, as they're sold, so that a full shelf can be levelled over
// a half shelf, though it may take wadding. There are few enough that they often run out.
fn draw_workshop(edit rng: Rng) -> Workshop {
  step = rng.between(10, 25)
  var posts = Map<Length, Count>()
  for _ in 0..3 { posts[step * rng.between(1, 8)] = rng.between(4, 18) }
  posts[rng.between(5, 200)] = rng.between(0, 9)
  Workshop {
    shelf_diameter: rng.between(200, 700),
    shelf_thickness: if rng.chance(0.6) { step } else { rng.between(1, 30) },
    kiln_height: rng.between(250, 900),
    gap: if rng.chance(0.9) { rng.between(1, 20) } else { rng.between(21, 100) },
    full_shelves: rng.between(1, 3),
    half_shelves: rng.between(1, 3),
    post_width: rng.between(10, 60),
    posts,
    max_wadding: if rng.chance(0.5) { rng.between(1, 10) } else { 0 },
  }
}

// Each tier has one heat, with a block of another and a few odd squares.
fn draw_zones(edit rng: Rng) -> Zones {
  var painted = Zones.all_even()
  for tier in Tier.all {
    painted.paint_tier(tier, one_of(edit rng, Heat.all))
    heat = one_of(edit rng, Heat.all)
    (back, left) = (rng.between(-3, 6), rng.between(-3, 6))
    for row in 0..8 {
      for column in 0..8 {
        is_in_block = back <= row < back + 5 and left <= column < left + 5
        if is_in_block or rng.chance(0.02) { painted.paint(Cell { tier, row, column }, heat) }
      }
    }
  }

  painted
}

fn draw_pot(edit rng: Rng, shop: Workshop) -> Pot {
  Pot {
    name: "Pot",
    foot: rng.between(10, shop.shelf_diameter / 5),
    rim: rng.between(10, shop.shelf_diameter * 2 / 5),
    height: rng.between(5, one_of(edit rng, [30, 90, 180])),
    glaze: draw_glaze(edit rng),
  }
}

// Puts the pot down by hand, whatever the zones, unless each spot that's tried is refused.
fn place(edit rng: Rng, load: Load, index: Size) -> Load {
  reach = load.plan.shop.shelf_diameter * 2 / 5
  shelf = rng.below(load.plan.shelves.size)
  for _ in 0..8 {
    spot = Spot { shelf, x: rng.between(-reach, reach), y: rng.between(-reach, reach) }
    placed = changes.move_pot(load, index, spot) catch _ { continue }
    return if rng.chance(0.5) { push(edit rng, placed, index) } else { placed }
  }

  load
}

// Moves the pot up against whatever stops it, since that's where a slip would show.
fn push(edit rng: Rng, take load: Load, index: Size) -> Load {
  (across, along) = one_of(edit rng, [(1, 0), (-1, 0), (0, 1), (0, -1)])
  for step in [128, 64, 32, 16, 8, 4, 2, 1] {
    spot = load.plan.pots[index].spot else panic("it's on a shelf")
    further = Spot { ..spot, x: spot.x + across * step, y: spot.y + along * step }
    load = changes.move_pot(load, index, further) catch _ { continue }
  }

  load
}

// A load with up to six shelves, some of them raised, and `pot_count` pots, some of them waiting.
pub fn draw_load(edit rng: Rng, pot_count: Size) -> Load {
  var load = Load.of(Plan.starter())
  while load.plan.shelves.is_empty() {
    shop = draw_workshop(edit rng)
    pots = List.filled_by(pot_count, _ => draw_pot(edit rng, shop))
    load = Load.of(Plan { shop, zones: draw_zones(edit rng), glazes: glazes(), shelves: [], pots })
    for _ in 0..rng.between(3, 6) {
      load = changes.add_shelf(load, one_of(edit rng, Span.all)) catch _ { continue }
    }
  }

  for index in 0..pot_count {
    if rng.chance(0.8) { load = place(edit rng, load, index) }
  }

  for shelf in 0..load.plan.shelves.size {
    if rng.chance(0.3) {
      load = changes.raise_shelf(load, shelf) catch _ { continue }
    }
  }

  load
}

// A few waiting pots in a kiln where it takes three shelves or more to reach the heat that most of
// them need, which may be at just one side. They're wide, so that there are few spots to try.
pub fn draw_climb(edit rng: Rng) -> Load {
  tallest_post = rng.between(50, 100)
  shop = Workshop {
    ..Workshop.typical(),
    kiln_height: rng.between(7, 9) * tallest_post,
    full_shelves: rng.between(0, 1),
    half_shelves: rng.between(3, 4),
    posts: Map.of_pairs([(tallest_post / 2, 12), (tallest_post, rng.between(12, 24))]),
  }

  var painted = Zones.all_even()
  (from, to) = one_of(edit rng, [(0, 8), (0, 4), (4, 8)])
  for column in from..to {
    for row in 0..8 { painted.paint(Cell { tier: :top, row, column }, :hot) }
  }

  pots = List.filled_by(rng.between(1, 2), _ => Pot {
    ..draw_pot(edit rng, shop),
    foot: rng.between(220, 240),
    glaze: if rng.chance(0.7) { glaze_for(:hot_only) } else { draw_glaze(edit rng) },
    is_starred: rng.chance(0.4),
  })

  bare = Load.of(Plan { shop, zones: painted, glazes: glazes(), shelves: [], pots })
  changes.add_shelf(bare, one_of(edit rng, Span.all)) catch _ { bare }
}

// Adds starred pots and others to wait, so wide that they compete for room.
pub fn with_rivals(edit rng: Rng, load: Load, count: Size) -> Load {
  across = load.plan.shop.shelf_diameter
  changes.add_pots(load, List.filled_by(count, _ => Pot {
    ..draw_pot(edit rng, load.plan.shop),
    foot: rng.between(across / 4, across * 3 / 4),
    glaze: if rng.chance(0.6) { glaze_for(:any_heat) } else { draw_glaze(edit rng) },
    is_starred: rng.chance(0.4),
  }))
}

// The load as it would be if no unstarred pot were waiting.
pub fn with_only_stars_waiting(take load: Load) -> Load {
  for index in load.plan.waiting().reversed() {
    if load.plan.pots[index].is_starred { continue }
    var plan = load.plan
    _ = plan.pots.remove(index)
    load = Load.of(plan)
  }

  load
}

// How many starred pots are in the kiln, and how many in all.
pub fn loaded(load: Load) -> (Int, Int) {
  placed = load.plan.pots.filter(pot => pot.spot is not none)
  (placed.count(pot => pot.is_starred), placed.size)
}

test "drawn loads have the things that the tests which use them are about" {
  var rng = random.new(1)
  plans = List.filled_by(40, _ => draw_load(edit rng, 8).plan)
  shelves = plans.flat_map(plan => plan.shelves)
  expect plans.count(plan => plan.shop.shelf_diameter % 8 != 0) >= 20
  expect plans.count(plan => plan.shop.kiln_height % 3 != 0) >= 20
  expect plans.count(plan => plan.shelves.size >= 3) >= 10
  expect plans.count(plan => 0 < plan.waiting().size <= 4) >= 20
  expect plans.sum(plan => plan.pots.count(pot => not plan.is_in_range(pot))) >= 40
  expect shelves.count(shelf => shelf.raised_to > 0) >= 10
  expect shelves.count(shelf => shelf.left?.upper is not none) >= 5
  expect shelves.count(shelf => shelf.span is :full and shelf.left != shelf.right) >= 5
  expect shelves.count(shelf => shelf.pad(:left) + shelf.pad(:right) > 0) >= 5
}

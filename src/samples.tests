// Pots and loads for other modules' tests.
import ./changes
import ./load { Load }
import ./plan { Glaze, Plan, Pot, Spot }
import ./shelves { Leg, Shelf, Span }
import ./solids { Offset }
import ./workshop { Length, Workshop }
import ./zones { Heat, Tier }

// Positions in a sample load's glazes.
pub const clear = 0
pub const blue = 1
pub const copper = 2

pub fn bowl(foot: Length = 80, rim: Length = 260, height: Length = 90) -> Pot {
  Pot { name: "Bowl", foot, rim, height, glaze: clear }
}

pub fn deep_bowl(rim: Length = 260) -> Pot { bowl(rim: rim, height: 100) }

pub fn dish() -> Pot {
  Pot { name: "Dish", foot: 50, rim: 60, height: 20, glaze: clear }
}

pub fn narrow_dish(glaze: Size = clear) -> Pot { Pot { ..dish(), foot: 45, glaze } }

pub fn jar(glaze: Size = clear, height: Length = 130) -> Pot {
  Pot { name: "Jar", foot: 100, rim: 100, height, glaze }
}

pub fn beaker(height: Length) -> Pot {
  Pot { name: "Beaker", foot: 80, rim: 80, height, glaze: clear }
}

pub fn plate(rim: Length) -> Pot {
  Pot { name: "Plate", foot: 150, rim, height: 25, glaze: clear }
}

pub fn mug() -> Pot {
  Pot { name: "Mug", foot: 80, rim: 85, height: 100, glaze: clear }
}

pub fn platter() -> Pot {
  Pot { name: "Platter", foot: 300, rim: 400, height: 30, glaze: clear }
}

pub fn starred(take pot: Pot) -> Pot { Pot { ..pot, is_starred: true } }

pub fn spot_on(shelf: Size, x: Offset = 0, y: Offset = 0) -> Spot { Spot { shelf, x, y } }

pub fn placed(take pot: Pot, shelf: Size, x: Offset = 0, y: Offset = 0) -> Pot {
  Pot { ..pot, spot: spot_on(shelf, x, y) }
}

// A 21 inch kiln, with posts that are sold by the inch.
pub fn inch_workshop() -> Workshop {
  Workshop {
    ..Workshop.typical(),
    shelf_diameter: 533,
    shelf_thickness: 16,
    kiln_height: 686,
    posts: Map.of_pairs([
      (13, 8),
      (25, 8),
      (51, 8),
      (76, 8),
      (102, 8),
      (127, 8),
      (152, 8),
      (203, 8),
    ]),
  }
}

pub fn one_shelf_workshop() -> Workshop {
  Workshop { ..Workshop.typical(), full_shelves: 1, half_shelves: 0 }
}

pub fn empty_kiln(take shop: Workshop, take pots: List<Pot> = []) -> Load {
  Load.of(Plan { ..Plan.starter(), shop, pots })
}

// Puts a shelf on top of its side, on single posts of this height. All of a full shelf's legs start
// at the level of its left side. Nothing is checked.
pub fn stand_shelf(edit plan: Plan, span: Span, post: Length) {
  other_half = if span is :right_half { Span.left_half } else { Span.right_half }
  base = plan.shelves.last_where(shelf => shelf.span != other_half)?.top else 0
  leg = Leg { base, lower: post }
  plan.shelves.push(Shelf {
    span,
    top: base + post + plan.shop.shelf_thickness,
    left: if span is :right_half { none } else { leg },
    right: if span is :left_half { none } else { leg },
  })
}

// A new file with these shelves, each on the posts that are given. Its shelves are 15 mm thick.
pub fn stood_on(posts: [(Span, Length)]) -> Plan {
  var plan = Plan.starter()
  for (span, post) in posts { stand_shelf(edit plan, span, post) }
  plan
}

pub fn load_of(spans: [Span], take pots: List<Pot>) -> Load {
  var plan = Plan { ..Plan.starter(), shelves: spans.map(span => Shelf { span }), pots }
  plan.glazes.push(Glaze { name: "Blue", range: :hot_only, swatch: :blue })
  plan.glazes.push(Glaze { name: "Copper", range: :cool_to_even, swatch: :green })
  changes.settle(plan) catch e { panic("the sample isn't a load: {e}") }
}

pub fn with_tier(load: Load, tier: Tier, heat: Heat) -> Load {
  var zones = load.plan.zones
  zones.paint_tier(tier, heat)
  changes.set_zones(load, zones)
}

// A bowl, a mug that's clear of it, and then two dishes under its rim.
pub fn dishes_under_a_bowl() -> Load {
  load_of(
    [:full],
    [
      placed(deep_bowl(), 0),
      placed(mug(), 0, -200),
      placed(narrow_dish(), 0, 120),
      placed(narrow_dish(), 0, 0, 120),
    ],
  )
}

pub fn tops(load: Load) -> List<Int> { load.plan.shelves.map(shelf => Int(shelf.top)) }

// Pots and loads for other modules' tests.
import ./load { Load }
import ./changes
import ./plan { Glaze, Plan, Pot, Spot }
import ./shelves { Shelf, Span }
import ./workshop { Length, Workshop }

// Positions in a sample load's glazes.
pub const clear = 0
pub const blue = 1
pub const copper = 2

pub fn bowl() -> Pot {
  Pot { name: "Bowl", foot: 80, rim: 260, height: 90, glaze: clear }
}

pub fn dish() -> Pot {
  Pot { name: "Dish", foot: 50, rim: 60, height: 20, glaze: clear }
}

pub fn jar(glaze: Size = clear) -> Pot {
  Pot { name: "Jar", foot: 100, rim: 100, height: 130, glaze }
}

pub fn plate(rim: Length) -> Pot {
  Pot { name: "Plate", foot: 150, rim, height: 25, glaze: clear }
}

pub fn mug() -> Pot {
  Pot { name: "Mug", foot: 80, rim: 85, height: 100, glaze: clear }
}

pub fn platter() -> Pot {
  Pot { name: "Platter", foot: 300, rim: 400, height: 30, glaze: clear }
}

pub fn starred(take pot: Pot) -> Pot { Pot { ..pot, is_starred: true } }

// A 21 inch kiln, with posts that are sold by the inch.
pub fn inch_workshop() -> Workshop {
  Workshop {
    ..Workshop.typical(),
    shelf_diameter: 533,
    shelf_thickness: 16,
    kiln_height: 686,
    posts: Map.of_pairs([
      (13, 8),
      (25, 8),
      (51, 8),
      (76, 8),
      (102, 8),
      (127, 8),
      (152, 8),
      (203, 8),
    ]),
  }
}

pub fn one_shelf_workshop() -> Workshop {
  Workshop { ..Workshop.typical(), full_shelves: 1, half_shelves: 0 }
}

pub fn empty_kiln(take shop: Workshop, take pots: List<Pot> = []) -> Load {
  Load.of(Plan { ..Plan.starter(), shop, pots })
}

pub fn load_of(spans: [Span], take pots: List<Pot>) -> Load {
  var plan = Plan { ..Plan.starter(), shelves: spans.map(span => Shelf { span }), pots }
  plan.glazes.push(Glaze { name: "Blue", range: :hot_only, swatch: :blue })
  plan.glazes.push(Glaze { name: "Copper", range: :cool_to_even, swatch: :green })
  changes.settle(plan) catch e { panic("the sample isn't a load: {e}") }
}

// A bowl, a mug that's clear of it, and then two dishes under its rim.
pub fn dishes_under_a_bowl() -> Load {
  low = Pot { ..dish(), foot: 45 }
  load_of(
    [:full],
    [
      Pot { ..bowl(), height: 100, spot: Spot { shelf: 0, x: 0, y: 0 } },
      Pot { ..mug(), spot: Spot { shelf: 0, x: -200, y: 0 } },
      Pot { ..low, spot: Spot { shelf: 0, x: 120, y: 0 } },
      Pot { ..low, spot: Spot { shelf: 0, x: 0, y: 120 } },
    ],
  )
}

pub fn tops(load: Load) -> List<Int> { load.plan.shelves.map(shelf => Int(shelf.top)) }

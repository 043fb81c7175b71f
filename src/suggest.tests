import random
import ./changes
import ./drawn { draw_load }
import ./samples { blue, bowl, copper, dish, jar, load_of, tops }
import ./zones { Cell, Zones }

fn with_tier(load: Load, tier: Tier, heat: Heat) -> Load {
  var zones = load.plan.zones
  zones.paint_tier(tier, heat)
  changes.set_zones(load, zones)
}

fn spots(load: Load, index: Size) -> List<Spot> {
  for_pot(load, index).map(after => after.plan.pots[index].spot else panic("it has no spot"))
}

test "a pot is offered each shelf, first the one that keeps the load lowest" {
  load =
    load_of([:full, :full, :full], [Pot { ..jar(), spot: Spot { shelf: 1, x: 0, y: 0 } }, jar()])
  expect spots(load, 1).map(spot => spot.shelf) == [1, 2, 0]
  expect for_pot(load_of([], [jar()]), 0).is_empty()
}

test "a blue pot is offered only the hot corner" {
  load = load_of([:full], [jar(blue)])
  expect spots(load, 0).is_empty()

  // These cells run from 65 to 195 mm, to the right and to the front.
  var zones = Zones.all_even()
  for row in 5..7 {
    for column in 5..7 { zones.paint(Cell { tier: :bottom, row, column }, :hot) }
  }

  expect spots(changes.set_zones(load, zones), 0) == [Spot { shelf: 0, x: 115, y: 115 }]
}

test "a shelf is raised to reach the tier that a glaze needs" {
  load = with_tier(load_of([:full, :full], [jar(blue)]), :middle, :hot)
  expect tops(for_pot(load, 0)[0]) == [30, 245]
}

test "a spot isn't offered if it would lift another pot out of its range" {
  placed = Pot { ..jar(copper), spot: Spot { shelf: 1, x: 0, y: 0 } }
  load = load_of([:full, :full], [placed, jar()])
  expect spots(load, 1).size == 2
  expect spots(with_tier(load, :middle, :hot), 1).map(spot => spot.shelf) == [1]
}

test "a pot that's a little out of range isn't lifted into a tier that's wrong for all of it" {
  placed = Pot { ..jar(copper), spot: Spot { shelf: 1, x: 0, y: 0 } }
  tall = Pot { ..jar(), height: 180 }
  var zones = Zones.all_even()
  zones.paint(Cell { tier: :bottom, row: 4, column: 4 }, :hot)
  load = changes.set_zones(load_of([:full, :full], [placed, tall]), zones)
  expect not load.plan.is_in_range(placed)

  // It may be lifted into its range, or stay where it is.
  expect spots(load, 1).map(spot => spot.shelf).sorted() == [0, 1]
  expect spots(with_tier(load, :middle, :hot), 1).map(spot => spot.shelf) == [1]
  expect tops(for_all(with_tier(load, :middle, :hot))) == [30, 60]
}

test "a dish is tucked under a rim that covers the whole shelf" {
  platter = Pot { ..bowl(), rim: 520, spot: Spot { shelf: 0, x: 0, y: 0 } }
  load = load_of([:full], [platter, dish(), jar()])
  expect spots(load, 1).size == 1 and spots(load, 2).is_empty()
}

test "a tall pot goes beside a half shelf rather than lifting it" {
  load = load_of([:full, :left_half], [Pot { ..jar(), height: 300 }])
  best = for_pot(load, 0)[0]
  expect tops(best) == [30, 60] and best.plan.pots[0].spot?.shelf == 0
}

test "a pot on the top shelf leaves room for another shelf's posts" {
  best = for_pot(load_of([:full], [jar()]), 0)[0]
  _ = changes.add_shelf(best, each(Span.all))
}

test "harm is noticed" {
  spot = Spot { shelf: 0, x: 0, y: 0 }
  before = load_of([:full], [Pot { ..jar(), spot }, jar(blue)]).plan
  expect does_no_harm(before, before)
  expect not does_no_harm(before, Plan { ..before, pots: [before.pots[0]] })
  expect not does_no_harm(before, Plan { ..before, pots: [jar(), jar(blue)] })
  expect not does_no_harm(before, Plan {
    ..before,
    pots: [before.pots[0], Pot { ..jar(blue), spot }],
  })
}

test "all the pots are placed from the bottom up, each in its own tier" {
  pots = List.filled(3, jar(blue)) + List.filled(4, jar(copper)) + List.filled(5, dish())
  packed = for_all(with_tier(load_of([:full, :full], pots), :middle, :hot))
  expect packed.plan.pots.map(pot => pot.spot?.shelf else 9) == [1, 1, 1, 0, 0, 0, 0, 0, 0, 0, 0, 0]
  expect tops(packed) == [30, 245]
}

test "a pot that fits nowhere keeps waiting, and doesn't hold up the rest" {
  load = load_of([:full], [Pot { ..bowl(), rim: 600 }, jar(blue), jar()])
  expect for_all(load).plan.waiting() == [0, 1]
}

test "a hot middle doesn't stop the top of the kiln from being filled" {
  pots = List.filled(10, jar(blue)) + List.filled(20, jar(copper))
  packed = for_all(with_tier(load_of([:full, :full, :full], pots), :middle, :hot))
  expect packed.plan.waiting().is_empty() and tops(packed)[2] >= 453
}

type Measure = Int where 20 <= it <= 220
type GlazeIndex = Int where 0 <= it <= 2
data Thrown { foot: Measure, rim: Measure, height: Measure, glaze: GlazeIndex }

// The heat at a point, worked out from NOTES.md, for the typical kiln.
fn heat_at(plan: Plan, x: F64, y: F64, level: F64) -> Heat {
  tier = if level < 226.0 { 0 } else if level < 453.0 { 1 } else { 2 }
  row = ((y + 260.0) / 65.0).floor().to_int(0, 7) else panic("it's outside the kiln")
  column = ((x + 260.0) / 65.0).floor().to_int(0, 7) else panic("it's outside the kiln")
  plan.zones.tiers[tier][row][column]
}

test "no point on the wall of a suggested pot is too hot or too cool" (
  spans: [Span; 3],
  thrown: [Thrown; 5],
  tiers: [Heat; 3],
  patches: List<(Cell, Heat)>,
) {
  set_time_limit(120s)
  pots =
    thrown.map(t => Pot { name: "Pot", foot: t.foot, rim: t.rim, height: t.height, glaze: t.glaze })
  var zones = Zones.all_even()
  for tier in Tier.all { zones.paint_tier(tier, tiers[Int(tier)]) }
  for (cell, heat) in patches { zones.paint(cell, heat) }

  plan = for_all(changes.set_zones(load_of(spans, pots), zones)).plan
  for pot in plan.pots {
    spot = pot.spot else continue
    for share in [0.001, 0.5, 0.999] {
      radius = (F64(pot.foot) + F64(pot.rim - pot.foot) * share) / 2.0 - 0.001
      for turn in 0..24 {
        angle = F64(turn * 15).to_radians()
        heat = heat_at(
          plan,
          F64(spot.x) + radius * angle.cos(),
          F64(spot.y) + radius * angle.sin(),
          F64(plan.shelves[spot.shelf].top) + F64(pot.height) * share,
        )
        expect pot.glaze != blue or heat is :hot
        expect pot.glaze != copper or heat is not :hot
      }
    }
  }
}

// A search that offered nothing would keep every rule.
test "a shelf is offered if a spot on the grid would do without moving any shelf" (seed: u64) {
  set_time_limit(120s)
  var rng = random.new(seed)
  load = draw_load(edit rng, 5)
  index = load.plan.waiting().first() else return
  offered = spots(load, index).map(spot => spot.shelf)
  step = load.plan.shop.radius() / steps_to_edge
  for _ in 0..40 {
    shelf = rng.below(load.plan.shelves.size)
    var plan = load.plan
    plan.pots[index].spot = Spot {
      shelf,
      x: step * rng.between(-45, 45),
      y: step * rng.between(-45, 45),
    }

    if not plan.is_in_range(plan.pots[index]) { continue }
    _ = Load.of(plan) catch _ { continue }
    expect offered.has(shelf)
  }
}

import ./changes
import ./samples { blue, bowl, copper, dish, jar, load_of, tops }
import ./zones { Cell, Heat, Zones }

fn with_tier(load: Load, tier: Tier, heat: Heat) -> Load {
  var zones = load.plan.zones
  zones.paint_tier(tier, heat)
  changes.set_zones(load, zones)
}

fn spots(load: Load, index: Size) -> List<Spot> {
  for_pot(load, index).map(after => after.plan.pots[index].spot else panic("it has no spot"))
}

test "a pot is offered each shelf, first the one that keeps the load lowest" {
  load =
    load_of([:full, :full, :full], [Pot { ..jar(), spot: Spot { shelf: 1, x: 0, y: 0 } }, jar()])
  expect spots(load, 1).map(spot => spot.shelf) == [1, 2, 0]
  expect for_pot(load_of([], [jar()]), 0).is_empty()
}

test "a blue pot is offered only the hot corner" {
  load = load_of([:full], [jar(blue)])
  expect spots(load, 0).is_empty()

  // These cells run from 65 to 195 mm, to the right and to the front.
  var zones = Zones.all_even()
  for row in 5..7 {
    for column in 5..7 { zones.paint(Cell { tier: :bottom, row, column }, :hot) }
  }

  expect spots(changes.set_zones(load, zones), 0) == [Spot { shelf: 0, x: 115, y: 115 }]
}

test "a shelf is raised to reach the tier that a glaze needs" {
  load = with_tier(load_of([:full, :full], [jar(blue)]), :middle, :hot)
  expect tops(for_pot(load, 0)[0]) == [30, 245]
}

test "a spot isn't offered if it would lift another pot out of its range" {
  placed = Pot { ..jar(copper), spot: Spot { shelf: 1, x: 0, y: 0 } }
  load = load_of([:full, :full], [placed, jar()])
  expect spots(load, 1).size == 2
  expect spots(with_tier(load, :middle, :hot), 1).map(spot => spot.shelf) == [1]
}

test "a dish is tucked under a rim that covers the whole shelf" {
  platter = Pot { ..bowl(), rim: 520, spot: Spot { shelf: 0, x: 0, y: 0 } }
  load = load_of([:full], [platter, dish(), jar()])
  expect spots(load, 1).size == 1 and spots(load, 2).is_empty()
}

test "a tall pot goes beside a half shelf rather than lifting it" {
  load = load_of([:full, :left_half], [Pot { ..jar(), height: 300 }])
  best = for_pot(load, 0)[0]
  expect tops(best) == [30, 60] and best.plan.pots[0].spot?.shelf == 0
}

test "a pot on the top shelf leaves room for another shelf's posts" {
  best = for_pot(load_of([:full], [jar()]), 0)[0]
  _ = changes.add_shelf(best, each(Span.all))
}

test "harm is noticed" {
  spot = Spot { shelf: 0, x: 0, y: 0 }
  before = load_of([:full], [Pot { ..jar(), spot }, jar(blue)]).plan
  expect does_no_harm(before, before)
  expect not does_no_harm(before, Plan { ..before, pots: [before.pots[0]] })
  expect not does_no_harm(before, Plan { ..before, pots: [jar(), jar(blue)] })
  expect not does_no_harm(before, Plan {
    ..before,
    pots: [before.pots[0], Pot { ..jar(blue), spot }],
  })
}

import ./samples { bowl, dish, jar, load_of, placed, spot_on, tops }

test "the shelf above rises for a pot, and comes down when it leaves" {
  loaded = move_pot(load_of([:full, :full], [jar()]), 0, spot_on(0))
  expect tops(loaded) == [30, 195]
  expect tops(move_pot(loaded, 0, none)) == [30, 60]
  expect tops(remove_pot(loaded, 0)) == [30, 60]
}

test "a dish goes under a bowl's rim, where a jar doesn't" {
  load = move_pot(load_of([:full], [bowl(), dish(), jar()]), 0, spot_on(0))
  _ = move_pot(load, 1, spot_on(0, 110))
  expect move_pot(load, 2, spot_on(0, 189)) fails :near_pot(2, 0)
}

test "a shelf is refused if it isn't owned, or if a pot is where its post goes" {
  expect add_shelf(load_of([:full, :full, :full], []), :full) fails :too_few_full_shelves

  load = move_pot(load_of([:full], [jar()]), 0, spot_on(0, 200))
  expect add_shelf(load, :full) fails :near_post(0)
  expect tops(add_shelf(load, :left_half)) == [30, 60]
}

test "removing a shelf sends its pots to wait, and the others stay on theirs" {
  pots = List.filled_by(3, shelf => placed(dish(), shelf))
  load = remove_shelf(load_of([:full, :full, :full], pots), 1)
  expect load.plan.pots.map(pot => pot.spot) == [some(spot_on(0)), none, some(spot_on(1))]
}

test "a shelf is raised one post at a time, and stays up until it's let down" {
  raised = raise_shelf(raise_shelf(load_of([:full], [jar()]), 0), 0)
  expect tops(raised) == [65] and tops(move_pot(raised, 0, spot_on(0))) == [65]
  expect tops(hold_shelf_at(raised, 0, 0)) == [30]
  expect tops(unload(raised)) == [30]
  expect hold_shelf_at(raised, 0, 500) fails :no_posts_found
}

test "a raised shelf doesn't sink when the one below it rises" {
  raised = raise_shelf(load_of([:full, :full], [placed(jar(), 0)]), 1)
  expect tops(raised) == [30, 245]

  // Posts of 150 mm would still clear the jar, but bring the shelf down into the bottom tier.
  expect tops(raise_shelf(raised, 0)) == [40, 255]
}

test "a wider gap is refused until the pots are moved apart" {
  load = load_of([:full], [placed(jar(), 0), placed(jar(), 0, 110)])
  wider = Workshop { ..load.plan.shop, gap: 11 }
  expect set_workshop(load, wider) fails :near_pot(1, 0)
  expect set_workshop(unload(load), wider).plan.pots == [jar(), jar()]
}

test "after a firing, only the waiting pots are left" {
  load = load_of([:full], [placed(jar(), 0), bowl()])
  expect finish_firing(load).plan.pots == [bowl()]
}

test "pots keep their glazes when another is removed, and one in use can't be" {
  load = remove_glaze(load_of([], [jar(samples.copper), jar()]), samples.blue)
  expect load.plan.pots.map(pot => load.plan.glazes[pot.glaze].name) == ["Copper", "Clear"]
  expect remove_glaze(load, samples.clear) fails :glaze_in_use(1)
}

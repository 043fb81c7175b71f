// Its cells are 50 mm across, and its tiers 200 mm high.
const shop = Workshop { ..Workshop.typical(), shelf_diameter: 400, kiln_height: 600 }

// It's 100 mm across and 100 mm high.
fn pot_at(x: solids.Offset, y: solids.Offset, base: solids.Level = 40) -> Solid {
  Solid { x, y, base, height: 100, foot: 100, rim: 100 }
}

test "each range has just the heats that its title names" {
  expect HeatRange.all.map(range => Heat.all.filter(heat => range.has(heat)))
    == [[:cool, :even, :hot], [:cool], [:cool, :even], [:even], [:even, :hot], [:hot]]
}

test "a pot may touch a wrong cell, but not reach into it" {
  var zones = Zones.all_even()
  zones.paint(Cell { tier: :bottom, row: 4, column: 6 }, :hot)  // x is 100 to 150, and y 0 to 50.
  expect zones.suit(shop, pot_at(50, 25), :even_only)
  expect not zones.suit(shop, pot_at(51, 25), :even_only)
  expect zones.suit(shop, pot_at(51, 25), :even_to_hot)
  expect zones.suit(shop, pot_at(25, 100), :even_only)

  // A round pot passes the cell's corner.
  expect zones.suit(shop, pot_at(70, -40), :even_only)
  expect not zones.suit(shop, pot_at(70, -39), :even_only)
}

test "a tall pot has to suit both tiers that it's in" {
  var zones = Zones.all_even()
  zones.paint_tier(:middle, :hot)
  expect zones.suit(shop, pot_at(0, 0, 100), :even_only)
  expect not zones.suit(shop, pot_at(0, 0, 101), :even_only)
  expect not zones.suit(shop, pot_at(0, 0, 199), :hot_only)
  expect zones.suit(shop, pot_at(0, 0, 200), :hot_only)
}

test "the cells fill the kiln" (any_shop: Workshop) {
  expect grid_line(any_shop, 0) == -any_shop.radius()
  expect grid_line(any_shop, grid_size) == any_shop.radius()
  expect Tier.bottom.start(any_shop) == 0 and Tier.top.end(any_shop) == any_shop.kiln_height
}

test "the cursor can reach every square that's in the kiln" (kiln: Workshop, x: Int, y: Int) {
  (row, column) = square_at(kiln, x % kiln.radius(), y % kiln.radius()) else return
  expect Cell { tier: :top, row: 3, column: 3 }.moved(column - 3, row - 3) is not none
}

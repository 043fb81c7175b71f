// Where the kiln runs hot or cool. Heat belongs to the kiln and not to a shelf, so its space is cut
// into three tiers, each a grid of cells, and a shelf that's raised moves through them.
import ./rules { cell_holds, is_all_in_range, pot_holds }
import ./solids { Solid, squared_length }
import ./workshop { Workshop }

pub const grid_size = 8

pub type Heat = cool | even | hot
pub type Tier = bottom | middle | top

// The heats at which a glaze comes out well.
pub table HeatRange | coolest: Heat | hottest: Heat | title: Str {
  any_heat          | :cool         | :hot          | "any heat"
  cool_only         | :cool         | :cool         | "cool only"
  cool_to_even      | :cool         | :even         | "cool to even"
  even_only         | :even         | :even         | "even only"
  even_to_hot       | :even         | :hot          | "even to hot"
  hot_only          | :hot          | :hot          | "hot only"
}

pub fn HeatRange.has(self, heat: Heat) -> Bool { Int(@coolest) <= Int(heat) <= Int(@hottest) }

pub type GridIndex = Int where 0 <= it < grid_size
pub type GridLine = Int where 0 <= it <= grid_size
pub data Cell { tier: Tier, row: GridIndex, column: GridIndex }

// The cell that's so many squares away, unless that's off the grid or one of its corners, which lie
// outside a round kiln.
pub fn Cell.moved(self, across: Int, along: Int) -> Cell? {
  row = try GridIndex.of(@row + along)
  column = try GridIndex.of(@column + across)
  if row % (grid_size - 1) == 0 and column % (grid_size - 1) == 0 { return none }
  Cell { ..self, row, column }
}

pub data Zones { tiers: [[[Heat; grid_size]; grid_size]; 3] }

pub fn Zones.all_even() -> Zones { Zones { tiers: [[[Heat.even; grid_size]; grid_size]; 3] } }

pub fn Zones.heat(self, cell: Cell) -> Heat { @tiers[Int(cell.tier)][cell.row][cell.column] }

pub fn Zones.paint(edit self, cell: Cell, heat: Heat) {
  @tiers[Int(cell.tier)][cell.row][cell.column] = heat
}

pub fn Zones.paint_tier(edit self, tier: Tier, heat: Heat) {
  @tiers[Int(tier)] = [[heat; grid_size]; grid_size]
}

// Where the line before a row or a column is, as an x or a y.
pub fn grid_line(shop: Workshop, line: GridLine) -> Int {
  claim result == rules.edge(shop, line)

  line * 2 * shop.radius() / grid_size - shop.radius()
}

pub fn Tier.start(self, shop: Workshop) -> Int { Int(self) * shop.kiln_height / 3 }

pub fn Tier.end(self, shop: Workshop) -> Int { (Int(self) + 1) * shop.kiln_height / 3 }

pub fn tier_at(shop: Workshop, level: Int) -> Tier {
  if level < Tier.bottom.end(shop) {
    :bottom
  } else if level < Tier.middle.end(shop) {
    :middle
  } else {
    :top
  }
}

// The row and the column at a point, if a full shelf reaches it.
pub fn square_at(shop: Workshop, x: Int, y: Int) -> (GridIndex, GridIndex)? {
  if squared_length(x, y) > shop.radius() * shop.radius() { return none }
  (strip_at(shop, y), strip_at(shop, x))
}

fn strip_at(shop: Workshop, offset: Int) -> GridIndex {
  for strip in 0..grid_size - 1 {
    if offset < grid_line(shop, strip + 1) { return strip }
  }

  grid_size - 1
}

// How far an x or a y is from a column or a row. It's 0 inside.
fn distance_to_strip(shop: Workshop, offset: Int, strip: GridIndex) -> Int {
  max(max(grid_line(shop, strip) - offset, offset - grid_line(shop, strip + 1)), 0)
}

pub fn reaches_tier(shop: Workshop, pot: Solid, tier: Tier) -> Bool {
  pot.base < tier.end(shop) and tier.start(shop) < pot.top()
}

fn reaches_square(shop: Workshop, pot: Solid, row: GridIndex, column: GridIndex) -> Bool {
  across = distance_to_strip(shop, pot.x, column)
  along = distance_to_strip(shop, pot.y, row)
  squared_length(across, along) < pot.radius() * pot.radius()
}

fn Zones.suit_in_tier(self, shop: Workshop, pot: Solid, range: HeatRange, tier: Tier) -> Bool {
  claim if is_all_in_range(self, shop, pot, range) { result }
  claim every cell: Cell, x: Int, y: Int, level: Int {
    if result
        and cell.tier == tier
        and pot_holds(pot, x, y, level)
        and cell_holds(shop, cell, x, y, level) {
      rules.allows(range, @tiers[Int(cell.tier)][cell.row][cell.column])
    }
  }

  // A pot reaches into just the cells that it shares a point with.
  prove every cell: Cell, x: Int, y: Int, level: Int {
    if pot_holds(pot, x, y, level) and cell_holds(shop, cell, x, y, level) {
      reaches_square(shop, pot, cell.row, cell.column)
    }
  } by {
    shared_point_is_reached(shop, pot, cell, x, y, level)
  }

  prove every row: GridIndex, column: GridIndex {
    if is_all_in_range(self, shop, pot, range)
        and reaches_tier(shop, pot, tier)
        and reaches_square(shop, pot, row, column) {
      range.has(@heat(Cell { tier, row, column }))
    }
  } by {
    reached_cell_is_in_range(self, shop, pot, range, Cell { tier, row, column })
  }

  not reaches_tier(shop, pot, tier) or every row in 0..grid_size {
    every column in 0..grid_size {
      range.has(@heat(Cell { tier, row, column })) or not reaches_square(shop, pot, row, column)
    }
  }
}

// Whether every cell that the pot reaches into is in `range`. The pot counts as its widest all the
// way from its foot to its rim.
pub fn Zones.suit(self, shop: Workshop, pot: Solid, range: HeatRange) -> Bool {
  claim result == is_all_in_range(self, shop, pot, range)

  @suit_in_tier(shop, pot, range, :bottom)
    and @suit_in_tier(shop, pot, range, :middle)
    and @suit_in_tier(shop, pot, range, :top)
}

proof fn shared_point_is_reached(
  shop: Workshop,
  pot: Solid,
  cell: Cell,
  x: Int,
  y: Int,
  level: Int,
) {
  require pot_holds(pot, x, y, level), cell_holds(shop, cell, x, y, level)
  claim reaches_square(shop, pot, cell.row, cell.column)

  solids.square_grows(distance_to_strip(shop, pot.x, cell.column), (x - pot.x).abs())
  solids.square_grows(distance_to_strip(shop, pot.y, cell.row), (y - pot.y).abs())
}

proof fn reached_cell_is_in_range(
  zones: Zones,
  shop: Workshop,
  pot: Solid,
  range: HeatRange,
  cell: Cell,
) {
  spec is_reached =
    reaches_tier(shop, pot, cell.tier) and reaches_square(shop, pot, cell.row, cell.column)
  claim if is_reached and is_all_in_range(zones, shop, pot, range) { range.has(zones.heat(cell)) }

  // The pot has the point of the cell that's nearest to the middle of its foot.
  spec x = min(max(Int(pot.x), rules.edge(shop, cell.column)), rules.edge(shop, cell.column + 1))
  spec y = min(max(Int(pot.y), rules.edge(shop, cell.row)), rules.edge(shop, cell.row + 1))
  spec level = max(Int(pot.base), cell.tier.start(shop))
  prove (x - pot.x).abs() == distance_to_strip(shop, pot.x, cell.column)
  prove (y - pot.y).abs() == distance_to_strip(shop, pot.y, cell.row)
  prove if is_reached {
    pot_holds(pot, x, y, level) and cell_holds(shop, cell, x, y, level)
  }
}

// No part of a pot can escape the rule by lying between the cells.
pub proof fn cells_fill_the_kiln(shop: Workshop, x: Int, y: Int, level: Int) {
  require 2 * x.abs() <= shop.shelf_diameter, 2 * y.abs() <= shop.shelf_diameter
  require 0 <= level < shop.kiln_height
  claim any cell: Cell { cell_holds(shop, cell, x, y, level) }

  // It's the cell that the screen draws there.
  spec cell = Cell { tier: tier_at(shop, level), row: strip_at(shop, y), column: strip_at(shop, x) }
  prove cell_holds(shop, cell, x, y, level)
}

// Everything that's known about a firing. Nothing here is checked: see load.stet for that.
import json { Json }
import ./rules
import ./shelves { Shelf }
import ./solids { Offset, Solid }
import ./workshop { Length, Workshop }
import ./zones { HeatRange, Zones }

pub type Name = Text where is_name(it), "must be one line of text, and not blank"

fn is_name(text: Str) -> Bool {
  not text.is_blank() and not text.chars.any(char => char.is_unsafe_to_print())
}

// How a glaze is drawn.
pub type Swatch = blue | green | white | brown | yellow | red | purple | grey

pub data Glaze { name: Name, range: HeatRange, swatch: Swatch }

// `shelf` is a position in the plan's shelves, and x and y are where the pot's middle is.
pub data Spot { shelf: Size, x: Offset, y: Offset }

pub data Pot {
  name: Name,
  // Diameters.
  foot: Length,
  rim: Length,
  height: Length,
  // A position in the plan's glazes.
  glaze: Size,
  // It's none while the pot is waiting.
  spot: Spot? = none,
  // It must go in, so it's placed ahead of the others.
  is_starred: Bool = false,
}

pub fn Pot.solid_at(self, spot: Spot, shelf: Shelf) -> Solid {
  Solid { x: spot.x, y: spot.y, base: shelf.top, height: @height, foot: @foot, rim: @rim }
}

pub data Plan {
  shop: Workshop,
  zones: Zones,
  glazes: List<Glaze>,
  shelves: List<Shelf>,
  pots: List<Pot>,
}

pub Plan is Json { is_saved = true }

pub fn Plan.starter() -> Plan {
  Plan {
    shop: Workshop.typical(),
    zones: Zones.all_even(),
    glazes: [Glaze { name: "Clear", range: :any_heat, swatch: :white }],
    shelves: [],
    pots: [],
  }
}

// The space that a pot takes up in the kiln, if it's on a shelf.
pub fn Plan.solid(self, pot: Pot) -> Solid? {
  claim result == rules.space_of(self, pot)

  spot = try pot.spot
  pot.solid_at(spot, try @shelves.get(spot.shelf))
}

// A waiting pot is never out of range.
pub fn Plan.is_in_range(self, pot: Pot) -> Bool {
  claim result == rules.is_in_range(self, pot)

  solid = @solid(pot) else return true
  @zones.suit(@shop, solid, @glazes[pot.glaze].range)
}

pub fn Plan.is_shelf_empty(self, shelf: Size) -> Bool {
  not @pots.any(pot => pot.spot?.shelf == shelf)
}

// The positions of the pots that are on no shelf.
pub fn Plan.waiting(self) -> List<Size> {
  var positions = List<Size>()
  for index, pot in @pots {
    if pot.spot is none { positions.push(index) }
  }

  positions
}

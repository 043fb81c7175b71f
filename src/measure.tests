// Measures a printed plan by the words of NOTES.md, with geometry that the program doesn't share.
import ./printed { Deck, Piece, Printed }
import ./workshop { Workshop }
import ./zones { Zones }

// A pot or a leg, where the printed plan puts it.
pub data Body { x: Int, y: Int, base: Int, height: Int, foot: Int, rim: Int }

pub fn body_of(shelf: Deck, pot: Piece) -> Body {
  place = pot.place else panic("a pot on a shelf has a place")
  Body { x: place.x, y: place.y, base: shelf.top, height: pot.height, foot: pot.foot, rim: pot.rim }
}

fn posts_of(shop: Workshop, printed: Printed) -> List<Body> {
  width = shop.post_width
  printed.shelves.flat_map(shelf => shelf.legs).flat_map(legs => {
    base = if legs.support == 0 { 0 } else { printed.shelves[legs.support - 1].top }
    height = legs.heights.sum() + legs.pad
    legs.places.map(at => Body { x: at.x, y: at.y, base, height, foot: width, rim: width })
  })
}

// Whether the pot reaches into a square whose heat isn't in its glaze's name. It takes the pot's
// outline a millimetre at a time, from back to front.
pub fn is_out_of_range(shop: Workshop, zones: Zones, pot: Body, glaze: Str) -> Bool {
  shelf_radius = F64(shop.shelf_diameter / 2)
  edges = List.filled_by(9, eighths => (shelf_radius * (F64(eighths) / 4.0 - 1.0)).floor())
  starts = [0, shop.kiln_height / 3, shop.kiln_height * 2 / 3, shop.kiln_height]
  radius = (F64(max(pot.foot, pot.rim)) / 2.0).ceil()
  for tier, rows in zones.tiers {
    if pot.base >= starts[tier + 1] or pot.base + pot.height <= starts[tier] { continue }
    for y in -shop.shelf_diameter / 2..=shop.shelf_diameter / 2 {
      off_middle = F64(y - pot.y)
      if off_middle.abs() >= radius { continue }
      half_chord = (radius * radius - off_middle * off_middle).sqrt()
      for row, heats in rows {
        if not edges[row] <= F64(y) <= edges[row + 1] { continue }
        for column, heat in heats {
          is_reached =
            F64(pot.x) - half_chord < edges[column + 1] and F64(pot.x) + half_chord > edges[column]
          if is_reached and not glaze.contains(heat.name) { return true }
        }
      }
    }
  }

  false
}

const slack = 0.000001

fn Body.widest(self) -> F64 { F64(max(@foot, @rim)) / 2.0 }

fn Body.radius_at(self, level: Int) -> F64 {
  (F64(@foot) + F64(@rim - @foot) * F64(level - @base) / F64(@height)) / 2.0
}

fn length(across: F64, along: F64) -> F64 { (across * across + along * along).sqrt() }

// It measures in a straight line between the walls, at every millimetre of their heights.
fn keep_gap(a: Body, b: Body, gap: Int) -> Bool {
  apart = length(F64(a.x - b.x), F64(a.y - b.y))
  if apart - a.widest() - b.widest() >= F64(gap) { return true }
  for level in a.base..=a.base + a.height {
    for other in max(b.base, level - gap)..=min(b.base + b.height, level + gap) {
      across = max(apart - a.radius_at(level) - b.radius_at(other), 0.0)
      if length(across, F64(level - other)) < F64(gap) - slack { return false }
    }
  }

  true
}

// How far the pot is from the side of the kiln that a shelf of this kind covers.
fn distance_beside(pot: Body, kind: Str) -> F64 {
  match kind {
    "left" => F64(pot.x) - pot.widest()
    "right" => F64(-pot.x) - pot.widest()
    else => 0.0
  }
}

pub fn expect_pots_on_shelves(shop: Workshop, printed: Printed) {
  for shelf in printed.shelves {
    for pot in shelf.pots.map(piece => body_of(shelf, piece)) {
      expect length(F64(pot.x), F64(pot.y)) + pot.widest() <= F64(shop.shelf_diameter) / 2.0
      expect shelf.kind != "left" or distance_beside(pot, "right") >= F64(shop.gap)
      expect shelf.kind != "right" or distance_beside(pot, "left") >= F64(shop.gap)
    }
  }
}

pub fn expect_gaps_kept(shop: Workshop, printed: Printed) {
  pots = printed.shelves.flat_map(shelf => shelf.pots.map(piece => body_of(shelf, piece)))
  for index, pot in pots {
    expect pot.base + pot.height + shop.gap <= shop.kiln_height
    for other in pots[..index] { expect keep_gap(pot, other, shop.gap) }

    for post in posts_of(shop, printed) {
      expect post.base + post.height < pot.base or keep_gap(pot, post, shop.gap)
    }

    for shelf in printed.shelves.filter(shelf => shelf.top > pot.base) {
      headroom = shelf.top - shop.shelf_thickness - pot.base - pot.height
      expect headroom >= shop.gap or distance_beside(pot, shelf.kind) >= F64(shop.gap)
    }
  }
}

fn Printed.body(self, number: Int) -> Body? {
  for shelf in @shelves {
    if shelf.pots.first_where(pot => pot.number == number) is some(pot) {
      return body_of(shelf, pot)
    }
  }

  none
}

// Every pot that's somewhere new, even if it was only lifted, is in its glaze's range.
fn expect_moved_pots_in_range(shop: Workshop, zones: Zones, before: Printed, after: Printed) {
  for shelf in after.shelves {
    for piece in shelf.pots {
      pot = body_of(shelf, piece)
      expect before.body(piece.number) == pot or not is_out_of_range(shop, zones, pot, piece.glaze)
    }
  }
}

// The numbers of the pots whose rims are over this piece, in the order that they're printed.
pub fn rims_over(shelf: Deck, piece: Piece) -> List<Int> {
  low = body_of(shelf, piece)
  shelf.pots.filter_map(pot => {
    high = body_of(shelf, pot)
    apart = length(F64(low.x - high.x), F64(low.y - high.y))
    if low.height < high.height and apart < low.widest() + high.widest() {
      pot.number
    } else {
      none
    }
  })
}

// The pieces that name this pot, or no pot, by number, each with those that name it just before it.
fn numbers_under(shelf: Deck, cover: Int?) -> List<Int> {
  shelf.pots
    .filter(piece => piece.under == cover)
    .map(piece => piece.number)
    .sorted()
    .flat_map(number => numbers_under(shelf, number) + [number])
}

pub fn expect_low_pieces_first(printed: Printed) {
  for shelf in printed.shelves {
    var loaded = List<Int>()
    for piece in shelf.pots {
      rims = rims_over(shelf, piece)
      expect not rims.any(number => loaded.has(number))
      expect piece.under == rims.first()
      loaded.push(piece.number)
    }

    expect loaded == numbers_under(shelf, none)
  }
}

pub fn expect_warning_just_if_under_a_rim(printed: Printed) {
  expect printed.warns_of_walls
    == printed.shelves.any(shelf => shelf.pots.any(piece => not rims_over(shelf, piece).is_empty()))
}

// All that can be measured of what `s`, `S` or `A` has made of a plan.
pub fn expect_sound_suggestion(shop: Workshop, zones: Zones, before: Printed, after: Printed) {
  expect_moved_pots_in_range(shop, zones, before, after)
  expect_pots_on_shelves(shop, after)
  expect_gaps_kept(shop, after)
  expect_low_pieces_first(after)
  expect_warning_just_if_under_a_rim(after)
}

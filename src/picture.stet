// Draws the kiln from above and from the front. A character cell is about twice as tall as it's
// wide, so each holds two square pixels.
import extra/tui { Color, Frame, Style }
import ./plan { Plan, Swatch }
import ./shelves { Column }
import ./solids { Solid, squared_length }
import ./zones { Cell, Heat, Tier, grid_line, square_at, tier_at }

// A cell whose two pixels are alike shows their mark, so that it can be read without color.
pub data Ink { color: Color, mark: Str = " ", mark_color: Color = :numbered(16) }

fn Ink.put(self, edit frame: Frame, column: Int, row: Int) {
  frame.put(column, row, @mark, Style { color: @mark_color, background: @color })
}

const chosen_style = Style { color: :numbered(231), background: :numbered(16), bold: true }

const outside = Ink { color: :usual }
const post_ink = Ink { color: :numbered(180), mark: "#", mark_color: :numbered(94) }
const shelf_ink = Ink { color: :numbered(244), mark: "=" }
const current_shelf_ink = Ink { color: :numbered(222), mark: "=" }
const refused_ink = Ink { color: :numbered(196), mark: "x" }

pub table heat_ink(heat: Heat) -> Ink {
  :cool => Ink { color: :numbered(17), mark: "-", mark_color: :numbered(31) }
  :even => Ink { color: :numbered(236), mark: ".", mark_color: :numbered(240) }
  :hot  => Ink { color: :numbered(52), mark: "+", mark_color: :numbered(166) }
}

// A dark shade for what a pot stands on, and a light one for what overhangs that.
pub table shades(swatch: Swatch) -> (u8, u8) {
  :blue   => (33, 75)
  :green  => (71, 114)
  :white  => (251, 255)
  :brown  => (130, 173)
  :yellow => (178, 221)
  :red    => (167, 210)
  :purple => (134, 177)
  :grey   => (102, 247)
}

// The pot that the potter has chosen, and whether it can't stand where it's drawn.
pub data Focus { pot: Size, is_refused: Bool = false }

// Where the kiln is in a frame. `middle` is the pixel at which x and y are 0.
data Scale { millimetres: F64, middle: (F64, F64) }

fn Scale.point(self, column: Int, pixel_row: Int) -> (Int, Int) {
  (
    nearest((F64(column) + 0.5 - @middle.0) * @millimetres),
    nearest((F64(pixel_row) + 0.5 - @middle.1) * @millimetres),
  )
}

// The column and the row of the cell that shows a point.
fn Scale.cell(self, x: Int, y: Int) -> (Int, Int) {
  (
    nearest(F64(x) / @millimetres + @middle.0 - 0.5),
    nearest(F64(y) / @millimetres + @middle.1 - 0.5).floor_div(2),
  )
}

fn nearest(number: F64) -> Int { number.round().to_int() else panic("a scale is never 0") }

fn fit(frame: Frame, width: Int, height: Int) -> Scale? {
  // The middle falls between two pixels each way, so that a circle has no stray one at its top.
  half = frame.columns / 2
  if half == 0 or frame.rows == 0 { return none }
  Scale {
    millimetres: max(F64(width) / F64(2 * half), F64(height) / F64(2 * frame.rows)),
    middle: (F64(half), F64(frame.rows)),
  }
}

fn paint(edit frame: Frame, scale: Scale, ink_at: fn(Int, Int) -> Ink) {
  for row in 0..frame.rows {
    for column in 0..frame.columns {
      (x, upper_y) = scale.point(column, 2 * row)
      upper = ink_at(x, upper_y)
      lower = ink_at(x, scale.point(column, 2 * row + 1).1)
      if upper == lower {
        upper.put(edit frame, column, row)
      } else if upper == outside {
        frame.put(column, row, "▄", Style { color: lower.color })
      } else {
        frame.put(column, row, "▀", Style { color: upper.color, background: lower.color })
      }
    }
  }
}

fn zone_ink(plan: Plan, tier: Tier, x: Int, y: Int) -> Ink {
  (row, column) = square_at(plan.shop, x, y) else return outside
  heat_ink(plan.zones.heat(Cell { tier, row, column }))
}

// One tier's zones from above, with the cursor if it's in that tier.
pub fn draw_tier(edit frame: Frame, plan: Plan, tier: Tier, cursor: Cell) {
  shop = plan.shop
  scale = fit(frame, shop.shelf_diameter, shop.shelf_diameter) else return
  paint(edit frame, scale, (x, y) => zone_ink(plan, tier, x, y))
  if cursor.tier != tier { return }

  (column, row) = scale.cell(
    (grid_line(shop, cursor.column) + grid_line(shop, cursor.column + 1)) / 2,
    (grid_line(shop, cursor.row) + grid_line(shop, cursor.row + 1)) / 2,
  )
  frame.put(column - 1, row, "[{heat_ink(plan.zones.heat(cursor)).mark}]", chosen_style)
}

data Figure { index: Size, solid: Solid, foot: Ink, flare: Ink, is_chosen: Bool, label: Text }

fn figure(plan: Plan, index: Size, focus: Focus?) -> Figure? {
  pot = plan.pots[index]
  (dark, light) = shades(plan.glazes[pot.glaze].swatch)
  is_chosen = focus?.pot == index
  is_refused = is_chosen and focus?.is_refused == true
  Figure {
    index,
    solid: try plan.solid(pot),
    foot: if is_refused {
      refused_ink
    } else {
      Ink { color: :numbered(dark), mark: "o", mark_color: :numbered(dark) }
    },
    flare: if is_refused {
      refused_ink
    } else {
      Ink { color: :numbered(light), mark: ":", mark_color: :numbered(dark) }
    },
    is_chosen,
    label: "{index + 1}{if plan.is_in_range(pot) { "" } else { "!" }}",
  }
}

fn figures(plan: Plan, focus: Focus?) -> List<Figure> {
  var all = List<Figure>()
  for index in 0..plan.pots.size {
    if figure(plan, index, focus) is some(found) { all.push(found) }
  }

  all
}

fn is_within(solid: Solid, diameter: Int, x: Int, y: Int) -> Bool {
  4 * squared_length(x - solid.x, y - solid.y) <= diameter * diameter
}

fn put_label(edit frame: Frame, at: (Int, Int), figure: Figure) {
  text = if figure.is_chosen { "[{figure.label}]" } else { figure.label }
  style = if figure.is_chosen {
    chosen_style
  } else {
    Style { color: :numbered(16), background: figure.foot.color }
  }

  frame.put(at.0 - (text.size - 1) / 2, at.1, text, style)
}

// One shelf from above, with its zones, its pots and the posts that stand on it.
pub fn draw_shelf(edit frame: Frame, plan: Plan, index: Size, focus: Focus?) {
  shop = plan.shop
  shelf = plan.shelves[index]
  scale = fit(frame, shop.shelf_diameter, shop.shelf_diameter) else return

  // Low pots come first, so that they show through the rims over them. Tall ones that rise past
  // this shelf from below are drawn too.
  pots = figures(plan, focus)
    .filter(pot => {
      plan.pots[pot.index].spot?.shelf == index or pot.solid.base < shelf.top < pot.solid.top()
    })
    .sorted_by(pot => (pot.foot != refused_ink, pot.solid.top()))
  posts = plan.shelves
    .flat_map(other => Column.all.filter_map(column => other.post(shop, column)))
    .filter(post => post.base <= shelf.top < post.top())

  paint(edit frame, scale, (x, y) => {
    if pots.first_where(pot => is_within(pot.solid, max(pot.solid.foot, pot.solid.rim), x, y))
        is some(pot) {
      return if is_within(pot.solid, min(pot.solid.foot, pot.solid.rim), x, y) {
        pot.foot
      } else {
        pot.flare
      }
    }

    if posts.any(post => is_within(post, post.foot, x, y)) { return post_ink }
    if not shelf.span.covers(if x < 0 { :left } else { :right }) { return outside }
    zone_ink(plan, tier_at(shop, shelf.top), x, y)
  })

  // A post can be smaller than a cell.
  for post in posts {
    (column, row) = scale.cell(post.x, post.y)
    post_ink.put(edit frame, column, row)
  }

  for pot in pots.sorted_by(pot => pot.is_chosen) {
    put_label(edit frame, scale.cell(pot.solid.x, pot.solid.y), pot)
  }
}

// The whole stack from the front. Behind it is each tier's heat along the middle of the kiln.
pub fn draw_stack(edit frame: Frame, plan: Plan, current: Size?, focus: Focus?) {
  shop = plan.shop
  scale = fit(frame, shop.shelf_diameter, shop.kiln_height) else return
  half_pixel = nearest(scale.millimetres / 2.0) + 1
  pots = figures(plan, focus).sorted_by(pot => (not pot.is_chosen, -pot.solid.y))
  posts = plan.shelves.flat_map(
    shelf => [Column.left_outer, Column.right_outer].filter_map(column => shelf.post(shop, column))
  )

  paint(edit frame, scale, (x, y) => {
    level = shop.kiln_height / 2 - y
    if level < 0 or level > shop.kiln_height or x.abs() > shop.radius() { return outside }

    // However thin a shelf is, it gets a row of pixels.
    thickness = max(shop.shelf_thickness, 2 * half_pixel - 1)
    for index, shelf in plan.shelves {
      if shelf.top - thickness <= level < shelf.top
          and shelf.span.covers(if x < 0 { :left } else { :right }) {
        return if current == index { current_shelf_ink } else { shelf_ink }
      }
    }

    if pots.first_where(pot => is_in_outline(pot.solid, x, level, 0)) is some(pot) {
      return if pot.is_chosen or pot.index % 2 == 0 { pot.flare } else { pot.foot }
    }

    if posts.any(post => is_in_outline(post, x, level, half_pixel)) { return post_ink }
    zone_ink(plan, tier_at(shop, level), x, 0)
  })

  for pot in pots {
    if pot.is_chosen {
      middle = pot.solid.base + pot.solid.height / 2
      put_label(edit frame, scale.cell(pot.solid.x, shop.kiln_height / 2 - middle), pot)
    }
  }
}

fn is_in_outline(solid: Solid, x: Int, level: Int, least_radius: Int) -> Bool {
  if level < solid.base or level >= solid.top() { return false }
  diameter = solid.foot + (solid.rim - solid.foot) * (level - solid.base) / solid.height
  (x - solid.x).abs() <= max(diameter / 2, least_radius)
}

import random
import ./changes
import ./drawn { draw_load }
import ./measure
import ./plan { Spot }
import ./printed { Place, Printed, read_plan }
import ./samples { blue, bowl, deep_bowl, dish, jar, load_of, narrow_dish, placed }
import ./shelves { Shelf }

test "the plan runs from the bottom shelf up, whatever order the shelves were added in" {
  load = load_of(
    [:full, :left_half, :right_half, :full],
    [placed(jar(blue), 0, -100, 40), bowl(), placed(dish(), 2, 90, -5), placed(bowl(), 3)],
  )
  expect lines(load).join("\n") == """
    Loading plan, from the bottom shelf up
    3 pots, 2 full and 2 half shelves. Keep a gap of 10 mm.
    Pots are foot/rim/height in mm.
    Places are in mm from the kiln's middle to a pot's or a post's middle.
    Posts to fetch: 4 x 15, 5 x 25, 5 x 150 mm

    Shelf 1: full shelf, its top 30 mm above the floor
      Posts of 15 mm on the floor: 25 left, 233 back; 235 left
      Posts of 15 mm on the floor: 235 right; 25 right, 233 front
      #1 Jar, Blue, 100/100/130: 100 left, 40 front (OUTSIDE ITS GLAZE'S RANGE)

    Shelf 2: right half shelf, its top 70 mm above the floor
      Posts of 25 mm on shelf 1: 25 right, 233 back; 235 right; 25 right, 233 front
      #3 Dish, Clear, 50/60/20: 90 right, 5 back

    Shelf 3: left half shelf, its top 195 mm above the floor
      Posts of 150 mm on shelf 1: 25 left, 233 back; 235 left; 25 left, 233 front

    Shelf 4: full shelf, its top 235 mm above the floor
      Posts of 25 mm on shelf 3: 25 left, 233 back; 235 left
      Posts of 150 mm on shelf 2: 235 right; 25 right, 233 front
      #4 Bowl, Clear, 80/260/90: in the middle

    Still waiting
      #2 Bowl, Clear, 80/260/90
    """
}

test "a side's wadding is printed with its posts, and isn't a post to fetch" {
  var plan = load_of([:full], []).plan
  plan.shop.max_wadding = 10
  plan.shelves[0] = Shelf {
    span: :full,
    top: 40,
    left: Leg { base: 0, lower: 15, pad: 10 },
    right: Leg { base: 0, lower: 25 },
  }

  expect lines(Load.of(plan))[4..].join("\n") == """
    Posts to fetch: 2 x 15, 2 x 25 mm

    Shelf 1: full shelf, its top 40 mm above the floor
      Posts of 15 mm and 10 mm of wadding on the floor: 25 left, 233 back; 235 left
      Posts of 25 mm on the floor: 235 right; 25 right, 233 front
    """
}

test "the plan warns of round bowls just when a piece is under a rim" {
  load = load_of([:full], [placed(deep_bowl(), 0), narrow_dish()])
  expect lines(changes.move_pot(load, 1, Spot { shelf: 0, x: 159, y: 0 }))[4..6] == [
    "Walls are taken as straight. Check the gap under each round bowl's rim.",
    "Posts to fetch: 4 x 15 mm",
  ]

  for other in [load, changes.move_pot(load, 1, Spot { shelf: 0, x: 160, y: 0 })] {
    expect not lines(other).any(line => line.contains("Walls"))
  }
}

fn draw_and_print(seed: u64) -> (Plan, Printed) {
  var rng = random.new(seed)
  load = draw_load(edit rng, 8)
  (load.plan, read_plan(lines(load)))
}

test "the posts to fetch are just those under the shelves, and all of it is owned" (seed: u64) {
  (plan, printed) = draw_and_print(seed)
  var listed = Map<Int, Int>()
  for shelf in printed.shelves {
    expect shelf.legs.sum(legs => legs.places.size) == if shelf.kind == "full" { 4 } else { 3 }
    for legs in shelf.legs {
      for height in legs.heights { listed.get_or_insert(height, 0) += legs.places.size }
    }
  }

  expect printed.to_fetch == listed.keys().sorted().map(height => (listed[height], height))
  for (count, height) in printed.to_fetch { expect count <= plan.shop.posts[height] }

  full = printed.shelves.count(shelf => shelf.kind == "full")
  half = printed.shelves.size - full
  expect printed.summary.contains(", {full} full and {half} half shelves.")
  expect full <= plan.shop.full_shelves and half <= plan.shop.half_shelves
}

test "loaded in the printed order, each shelf's posts stand on what's last at their side" (
  seed: u64,
) {
  (plan, printed) = draw_and_print(seed)
  expect printed.shelves.size == plan.shelves.size
  expect printed.shelves.map(shelf => shelf.top).is_sorted()
  for at, shelf in printed.shelves {
    for legs in shelf.legs {
      for place in legs.places {
        side = if place.x < 0 { "left" } else { "right" }
        expect shelf.kind == "full" or shelf.kind == side

        below = printed.shelves[..at].find_last_where(it => it.kind == "full" or it.kind == side)
        base = below.map(index => printed.shelves[index].top) else 0
        expect legs.support == (below else -1) + 1
        expect base + legs.heights.sum() + legs.pad + plan.shop.shelf_thickness == shelf.top
      }
    }
  }
}

test "printed wadding is within the limit, and only at one side of a full shelf" (seed: u64) {
  (plan, printed) = draw_and_print(seed)
  for shelf in printed.shelves {
    expect shelf.legs.all(legs => legs.pad <= plan.shop.max_wadding)
    expect shelf.legs.count(legs => legs.pad > 0) <= if shelf.kind == "full" { 1 } else { 0 }
  }
}

test "every pot is printed once, with its own glaze, size, shelf and place" (seed: u64) {
  (plan, printed) = draw_and_print(seed)
  loaded = printed.shelves.flat_map(shelf => shelf.pots)
  expect printed.summary.starts_with("{loaded.size} pot")
  expect (loaded + printed.waiting).map(piece => piece.number).sorted() == [1, 2, 3, 4, 5, 6, 7, 8]
  for piece in loaded + printed.waiting {
    pot = plan.pots[piece.number - 1]
    expect piece.glaze == plan.glazes[pot.glaze].name
    expect piece.foot == pot.foot and piece.rim == pot.rim and piece.height == pot.height
    expect piece.place == pot.spot.map(spot => Place { x: spot.x, y: spot.y })
  }

  expect printed.waiting.all(piece => plan.pots[piece.number - 1].spot is none)
  for shelf in printed.shelves {
    for piece in shelf.pots {
      own = plan.shelves[plan.pots[piece.number - 1].spot?.shelf else panic("it's waiting")]
      expect own.top == shelf.top and own.span.name.starts_with(shelf.kind)
    }
  }
}

test "just the pots that are outside their glaze's range are marked" (seed: u64) {
  (plan, printed) = draw_and_print(seed)
  expect not printed.waiting.any(piece => piece.is_marked)
  for shelf in printed.shelves {
    for piece in shelf.pots {
      pot = measure.body_of(shelf, piece)
      expect piece.is_marked == measure.is_out_of_range(plan.shop, plan.zones, pot, piece.glaze)
    }
  }
}

test "pots that are put where the plan says are on their shelves, and keep the gap" (seed: u64) {
  (plan, printed) = draw_and_print(seed)
  expect printed.summary.ends_with("Keep a gap of {plan.shop.gap} mm.")
  measure.expect_pots_on_shelves(plan.shop, printed)
  measure.expect_gaps_kept(plan.shop, printed)
}

import ./changes
import ./plan { Pot, Spot }
import ./samples { blue, bowl, dish, jar, load_of }
import ./shelves { Span }

test "the plan runs from the bottom shelf up, whatever order the shelves were added in" {
  load = load_of(
    [:full, :left_half, :right_half, :full],
    [
      Pot { ..jar(blue), spot: Spot { shelf: 0, x: -100, y: 40 } },
      bowl(),
      Pot { ..dish(), spot: Spot { shelf: 2, x: 90, y: -5 } },
      Pot { ..bowl(), spot: Spot { shelf: 3, x: 0, y: 0 } },
    ],
  )
  expect lines(load).join("\n") == """
    Loading plan, from the bottom shelf up
    3 pots, 2 full and 2 half shelves. Keep a gap of 10 mm.
    Pots are foot/rim/height in mm.
    Places are in mm from the kiln's middle to a pot's or a post's middle.
    Posts to fetch: 4 x 15, 5 x 25, 5 x 150 mm

    Shelf 1: full shelf, its top 30 mm above the floor
      Posts of 15 mm on the floor: 25 left, 233 back; 235 left
      Posts of 15 mm on the floor: 235 right; 25 right, 233 front
      #1 Jar, Blue, 100/100/130: 100 left, 40 front (OUTSIDE ITS GLAZE'S RANGE)

    Shelf 2: right half shelf, its top 70 mm above the floor
      Posts of 25 mm on shelf 1: 25 right, 233 back; 235 right; 25 right, 233 front
      #3 Dish, Clear, 50/60/20: 90 right, 5 back

    Shelf 3: left half shelf, its top 195 mm above the floor
      Posts of 150 mm on shelf 1: 25 left, 233 back; 235 left; 25 left, 233 front

    Shelf 4: full shelf, its top 235 mm above the floor
      Posts of 25 mm on shelf 3: 25 left, 233 back; 235 left
      Posts of 150 mm on shelf 2: 235 right; 25 right, 233 front
      #4 Bowl, Clear, 80/260/90: in the middle

    Still waiting
      #2 Bowl, Clear, 80/260/90
    """
}

test "each pot is printed once, under its own shelf" (spans: [Span; 3], shelves: [u8?; 4]) {
  var load = load_of(spans, List.filled(4, dish()))
  for index, choice in shelves {
    shelf = Int(choice else continue) % 3
    x = if spans[shelf] is :left_half { -100 } else { 100 }
    load = changes.move_pot(load, index, Spot { shelf, x, y: index * 70 - 105 })
  }

  printed = lines(load)
  for index, pot in load.plan.pots {
    expect printed.count(line => line.starts_with("  #{index + 1} ")) == 1
    at = printed.find_where(line => line.starts_with("  #{index + 1} ")) else panic("it's counted")
    title = printed[..at].last_where(line => line.starts_with("S")) else panic("it has no title")
    if pot.spot is some(spot) {
      shelf = load.plan.shelves[spot.shelf]
      expect title.contains(": {shelf.span.title}, its top {shelf.top} mm")
    } else {
      expect title == "Still waiting"
    }
  }
}

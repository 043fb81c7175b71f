// What `s` and `S` do at the keyboard. suggest.tests has the tests of the searches themselves.
import random
import ./changes
import ./drawn { draw_load }
import ./load { Load }
import ./measure
import ./plan { Plan, Spot }
import ./planner { Desk, Planner }
import ./potter { Potter, down, escape, up }
import ./printed { read_plan }
import ./report
import ./samples {
  blue, bowl, copper, dish, empty_kiln, inch_workshop, jar, load_of, placed, plate,
}
import ./workshop { Workshop }
import ./zones { Cell, Tier }

with Planner = Desk {}

test "suggestions are shown one by one, and only in the glaze's range" {
  load = load_of([:left_half, :right_half, :full], [jar(copper), dish()])
  var painted = copy load.plan.zones
  for tier in Tier.all {
    for row in 0..8 {
      for column in 0..4 { painted.paint(Cell { tier, row, column }, :hot) }
    }
  }

  var potter = Potter(changes.set_zones(load, painted))
  for number in [1, 2, 1, 2] {
    expect potter.press("s").contains("Suggestion {number} of 2")
    expect potter.app.shown_plan().pots[0].spot is some(spot) and spot.x >= 50
  }

  shown = copy potter.app.shown_plan()
  expect potter.spots() == [none, none]
  expect potter.press("\r").contains("#2 Dish") and potter.app.load.plan == shown
  _ = potter.press("s{escape}")
  expect potter.app.load.plan == shown
}

test "taking a suggestion chooses the next waiting pot, or else the first, or else stays" {
  var potter = Potter(empty_kiln(Workshop.typical()))
  _ = potter.press("fj\rj\rj\r")
  expect potter.app.pot == 2
  _ = potter.press("s\r")
  expect potter.app.load.plan.waiting() == [0, 1] and potter.app.pot == 0
  _ = potter.press("s\r")
  expect potter.app.load.plan.waiting() == [1] and potter.app.pot == 1
  _ = potter.press("s\r")
  expect potter.app.load.plan.waiting().is_empty() and potter.app.pot == 1
}

test "it says so when there's nothing to suggest" {
  var potter = Potter(load_of([:full], [jar(blue), placed(dish(), 0)]))
  expect potter.press("s").contains("Found no spot")
  expect potter.press("{down}s").contains("has a spot already")
}

test "S puts a dinner plate on each half shelf of a 21 inch kiln" {
  var potter = Potter(empty_kiln(inch_workshop(), [plate(254), plate(254)]))
  expect potter.press_and_wait("lrS").contains("Placed 2 pots.")
  expect potter.spots().filter_map(spot => spot?.shelf).sorted() == [0, 1]
}

test "s offers a plate its only spot, and nothing to one that's a millimetre wider" {
  var potter = Potter(empty_kiln(inch_workshop(), [plate(256), plate(257)]))
  expect potter.press("l{down}s").contains("Found no spot")
  _ = potter.press("{up}s\r")
  expect potter.spots() == [Spot { shelf: 0, x: -138, y: 0 }, none]
}

test "S finds a plate's only spot in the usual kiln" {
  var potter = Potter(empty_kiln(Workshop { ..Workshop.typical(), gap: 8 }, [plate(252)]))
  expect potter.press_and_wait("lS").contains("Placed 1 pot.")
  expect potter.spots() == [Spot { shelf: 0, x: -134, y: 0 }]
}

test "placing all the pots is one change" {
  var potter = Potter(load_of([:full], [bowl(), jar(blue), dish()]))
  expect potter.press("S").contains("Placing the waiting pots")
  expect potter.press_and_wait("").contains("Placed 2 pots. Found no spot for 1.")
  expect potter.press("u").contains("3 waiting")
  expect potter.press("SF").contains("1 waiting") and potter.app.load.plan.pots == [jar(blue)]
}

// Checks all that NOTES.md says of a suggestion, measuring it in the plan that would be printed.
fn expect_fair_suggestion(before: Plan, after: Plan) {
  expect after.shop == before.shop and after.zones == before.zones and after.glazes == before.glazes
  expect after.shelves.map(shelf => shelf.span) == before.shelves.map(shelf => shelf.span)
  for index, shelf in before.shelves { expect after.shelves[index].top >= shelf.raised_to }
  for index, pot in before.pots {
    expect pot.spot is none or after.pots[index].spot == pot.spot
  }

  was = read_plan(report.lines(Load.of(before)))
  now = read_plan(report.lines(Load.of(after)))
  measure.expect_sound_suggestion(before.shop, before.zones, was, now)
}

test "in any kiln that's partly loaded, s offers only fair spots, and Enter takes the one shown" (
  seed: u64,
) {
  set_time_limit(120s)
  var rng = random.new(seed)
  var potter = Potter(draw_load(edit rng, 6))
  for index in potter.app.load.plan.waiting() {
    before = copy potter.app.load.plan
    _ = potter.press("{up.repeat(6)}{down.repeat(index)}s")
    :choosing_spot(offered) = copy potter.app.mode else {
      expect potter.press("").contains("Found no spot") and potter.app.load.plan == before
      continue
    }

    var shelves = Set<Size>()
    for _ in offered.options {
      shown = copy potter.app.shown_plan()
      expect_fair_suggestion(before, shown)
      expect shown.waiting() == before.waiting().filter(other => other != index)
      shelves.add(shown.pots[index].spot?.shelf else panic("it isn't waiting"))
      _ = potter.press("s")
    }

    expect shelves.size == offered.options.size and potter.app.load.plan == before
    _ = potter.press("s".repeat(rng.below(shelves.size)))
    chosen = copy potter.app.shown_plan()
    _ = potter.press("\r")
    expect potter.app.load.plan == chosen and potter.app.mode is :browsing
  }
}

test "in any kiln that's partly loaded, S is fair too, and the list marks just the strays" (
  seed: u64,
) {
  set_time_limit(120s)
  var rng = random.new(seed)
  before = draw_load(edit rng, 5)
  var potter = Potter(before)
  screen = potter.press_and_wait("S")
  plan = copy potter.app.load.plan
  expect_fair_suggestion(before.plan, plan)

  for number, shelf in read_plan(report.lines(potter.app.load.value)).shelves {
    for piece in shelf.pots {
      pot = measure.body_of(shelf, piece)
      mark = if measure.is_out_of_range(plan.shop, plan.zones, pot, piece.glaze) {
        "!"
      } else {
        " "
      }

      row = screen.lines().first_where(line => line.contains(" {piece.number} ● Pot "))
      expect row is some(text) and text.contains("{mark}s{number + 1}")
    }
  }
}

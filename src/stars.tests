// Starring pots at the keyboard, and how `S` puts them first.
import ./changes
import ./planner { Desk, Planner }
import ./potter { Potter, clear_field, down, left, right, up }
import ./samples {
  blue, dish, empty_kiln, jar, load_of, mug, one_shelf_workshop, placed, platter, starred,
}
import ./workshop { Workshop }

with Planner = Desk {}

fn Potter.stars(self) -> List<Bool> { @app.load.plan.pots.map(pot => pot.is_starred) }

test "m stars or unstars the chosen pot, and doesn't pick the posts again" {
  // The shelf is higher than it would be on new posts.
  var plan = changes.hold_shelf_at(load_of([:full], [placed(jar(), 0), dish()]), 0, 200).plan
  plan.shelves[0].raised_to = 0
  var potter = Potter(Load.of(plan))
  expect not potter.press("").contains("*")
  expect potter.press("m").contains("1 ● * Jar") and potter.stars() == [true, false]
  expect potter.press("{down}m").contains("2 ● * Dish") and potter.tops() == [215]
  expect not potter.press("m{up}m").contains("*") and potter.app.load.plan == plan
  expect Potter(load_of([], [])).press("m").contains("Add a pot first")
}

test "the pot form's last field stars every pot that it adds or edits, and starts at no" {
  var potter = Potter(load_of([], [starred(dish())]))
  expect potter.press("j").contains("Must go in       < no >")
  _ = potter.press("{down.repeat(5)}{clear_field}2{down}{right}\r")
  expect potter.stars() == [true, true, true]
  expect potter.press("e").contains("Must go in       < yes >")
  _ = potter.press("{down.repeat(5)}{left}\r")
  expect potter.stars() == [true, false, true]
}

test "a star stays with its pot" {
  var potter = Potter(load_of([:full], [starred(placed(jar(), 0)), starred(dish())]))
  (keys, count) = each(("es\r", 2), ("x", 2), ("X", 2), ("U", 2), ("F", 1), ("\r{left}\r", 2))
  _ = potter.press(keys)
  expect potter.app.past.size == 1 and potter.stars() == List.filled(count, true)
}

fn platter_and_mugs() -> Potter {
  Potter(empty_kiln(one_shelf_workshop(), [platter()] + List.filled(30, mug())))
}

test "S leaves a platter out for more mugs, unless it's starred" {
  var potter = platter_and_mugs()
  expect potter.press_and_wait("fS").contains("Placed 19 pots. Found no spot for 12.")
  expect potter.spots()[0] is none and not potter.press("").contains("Must go in")

  expect not potter.press_and_wait("umS").contains("Must go in")
  expect potter.spots()[0] is not none
}

test "S fills up with other pots once the starred ones are in" {
  pots = [starred(platter())] + List.filled(30, mug()) + [dish()]
  var potter = Potter(empty_kiln(Workshop { ..one_shelf_workshop(), full_shelves: 2 }, pots))
  _ = potter.press_and_wait("ffS")
  expect potter.spots()[0] is not none and potter.spots().count(spot => spot is not none) >= 20
}

test "S names the starred pots that it leaves waiting, even if there's no shelf" {
  tall = starred(jar(height: 700))
  var potter = Potter(load_of([], [tall, jar(blue), starred(dish()), tall]))
  (keys, text, numbers) = each(
    ("S", "Add a shelf first, with f, l or r.", "#1, #3, #4."),
    ("fS", "Placed 1 pot. Found no spot for 3.", "#1, #4."),
  )
  lines = potter.press_and_wait(keys).lines().map(line => "{line.trim()}")
  expect lines[20..22] == ["{text}", "Must go in, but waiting: {numbers}"]
}

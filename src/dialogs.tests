// The forms for pots, glazes and the workshop, at the keyboard.
import ./plan { Pot }
import ./planner { Desk, Planner }
import ./potter { Potter, clear_field, down, escape, left, right, up }
import ./samples { blue, copper, dish, jar, load_of, placed }

with Planner = Desk {}

test "pots are entered by foot, rim, height and glaze" {
  var potter = Potter(load_of([], [dish()]))
  expect potter.press("j").contains("New pot")
  _ = potter.press(" q{down}{clear_field}85{down}{down}0{down}{right}{down}{clear_field}2\r")
  entered = Pot { name: "Jar q", foot: 85, rim: 90, height: 1500, glaze: blue }
  expect potter.app.load.plan.pots == [dish(), entered, entered]
  expect potter.app.pot == 1 and potter.app.mode is :browsing
}

test "a form that's refused stays open and says why, and Esc drops it" {
  start = load_of([:full], [placed(jar(), 0, 200)])
  var potter = Potter(start)
  expect potter.press("e{down}x\r").contains("The foot must be a whole number")
  screen = potter.press("{clear_field}200\r")
  expect screen.contains("Edit pot") and screen.contains("too far out")
  expect not potter.press(escape).contains("Edit pot") and potter.app.load.plan == start.plan
}

test "making a pot taller picks taller posts" {
  var potter = Potter(load_of([:full, :full], [placed(jar(), 0)]))
  expect potter.tops() == [30, 195]
  _ = potter.press("e{down}{down}{down}{clear_field}141\r")
  expect potter.tops() == [30, 245]
}

test "the workshop's gap and stock decide the posts" {
  var potter = Potter(load_of([:full, :full], [placed(jar(), 0)]))
  expect potter.press("w").contains("8x15, 8x25")
  expect potter.press("{clear_field}30{down.repeat(7)}{clear_field}4x20, 4x159\r")
    .contains("Found no way to stand every shelf")
  expect potter.app.load.plan.shop.gap == 10

  _ = potter.press(", 4x160\r")
  expect potter.tops() == [35, 210] and potter.app.mode is :browsing
}

test "glazes are added, edited and deleted, but not while a pot has one" {
  var potter = Potter(load_of([], [jar(copper)]))
  expect potter.press("gaShino{down}{left}{left}{down}{right}\r").contains("even to hot")
  expect potter.app.load.plan.glazes[3]
    == Glaze { name: "Shino", range: :even_to_hot, swatch: :green }
  expect potter.press("{up}d").contains("#1 Jar has that glaze")
  _ = potter.press("e red\r{up}d")
  expect potter.press(escape).contains("Copper red (cool to even)")
  expect potter.app.load.plan.glazes.map(glaze => "{glaze.name}")
    == ["Clear", "Copper red", "Shino"]
}

test "with no glazes, there's none to edit or to give a pot" {
  var potter = Potter(load_of([], []))
  expect potter.press("gddd{each("d", "e", "qb")}").contains("no glazes yet")
}

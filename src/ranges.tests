// Painting the zones at the keyboard, and the warnings for pots that are out of range.
import random
import ./drawn { draw_load }
import ./load { Load }
import ./measure
import ./planner { Desk, Planner }
import ./potter { Potter, down, escape, left, up }
import ./printed { read_plan }
import ./report
import ./samples { blue, copper, empty_kiln, jar, load_of, placed, with_tier }
import ./workshop { Workshop }
import ./zones { Cell, Zones }

with Planner = Desk {}

test "zones are painted by the square or by the tier" {
  var potter = Potter(load_of([:full], [placed(jar(copper), 0)]))
  expect potter.press("zh").contains("[+]") and potter.press("").contains("Pots marked !")
  _ = potter.press("u{up.repeat(9)}{left.repeat(9)}c[He{escape}")

  // The cursor stops short of the corner.
  var painted = Zones.all_even()
  painted.paint(Cell { tier: :bottom, row: 0, column: 1 }, :cool)
  painted.paint_tier(:top, :hot)
  painted.paint(Cell { tier: :top, row: 0, column: 1 }, :even)
  expect potter.app.load.plan.zones == painted and potter.app.mode is :browsing
}

test "raising a shelf warns of the pots that it lifts out of range" {
  load = load_of([:full], [placed(jar(copper), 0)])
  var potter = Potter(with_tier(load, :middle, :hot))
  expect not potter.press("+++").contains("!")
  expect potter.press("+").contains("Pots marked ! are outside")
    and potter.press("").contains("!s1")
  expect not potter.press("-").contains("!") and potter.tops() == [30]
}

test "taking off a marked pot warns of another that then sinks out of range" {
  tall = jar(blue, height: 180)
  load = load_of([:full, :full], [placed(tall, 0), placed(jar(blue), 1)])
  var potter = Potter(with_tier(load, :middle, :hot))
  expect potter.press("").contains("!s1") and not potter.press("").contains("!s2")

  screen = potter.press(each("x", "d"))
  expect screen.contains("!s2") and screen.contains("Pots marked ! are outside")
}

test "narrowing a glaze's range marks its pot, until that's undone in the glaze list" {
  var potter = Potter(empty_kiln(Workshop.typical()))
  expect potter.press("fj\r\r\rge{down}{left}\r")
    .contains("Pots marked ! are outside their glaze's range.")
  expect potter.press("").contains("hot only")
  expect potter.printed()
    .contains("#1 Jar, Clear, 110/90/150: in the middle (OUTSIDE ITS GLAZE'S RANGE)")
  expect potter.press("u").contains("any heat") and not potter.printed().contains("OUTSIDE")
  expect not potter.press(escape).contains("!")
}

// The names of the pots that are out of range, as measured in the printed plan.
fn stray_names(load: Load) -> Set<Text> {
  var names = Set<Text>()
  for shelf in read_plan(report.lines(load)).shelves {
    for piece in shelf.pots {
      pot = measure.body_of(shelf, piece)
      if measure.is_out_of_range(load.plan.shop, load.plan.zones, pot, piece.glaze) {
        names.add(load.plan.pots[piece.number - 1].name)
      }
    }
  }

  names
}

test "a change warns just when it puts out of range a pot that wasn't" (seed: u64) {
  set_time_limit(120s)
  var rng = random.new(seed)
  var plan = draw_load(edit rng, 8).plan

  // Deleting a pot renumbers the others, so each is known by a letter.
  for index, edit pot in plan.pots { pot.name = "{Char(u8(65 + index))}" }

  var potter = Potter(Load.of(plan))
  for _ in 0..8 {
    before = stray_names(potter.app.load.value)
    _ = potter.press("{up.repeat(8)}{down.repeat(rng.below(8))}")
    keys = ["x", "d", "+", "+", "-", "X", "zH", "zC", "zE", "z]H", "z]C"]
    screen = potter.press(keys[rng.below(keys.size)])
    has_new_stray = not before.has_all(stray_names(potter.app.load.value))
    expect screen.contains("Pots marked ! are outside") == has_new_stray
    _ = potter.press(escape)
  }
}

// Pads of wadding, as the potter allows them and sees them.
import ./plan { Pot, Spot }
import ./planner { Desk, Planner }
import ./potter { Potter, clear_field, down, right }
import ./samples { empty_kiln, inch_workshop, jar }
import ./shelves { Leg }
import ./workshop { Workshop }

with Planner = Desk {}

// The keys that set the limit on wadding.
fn allow_wadding(limit: Int) -> Text { "w{down.repeat(8)}{clear_field}{limit}\r" }

fn wadded_kiln(take pots: List<Pot> = []) -> Potter {
  var potter = Potter(empty_kiln(inch_workshop(), pots))
  _ = potter.press("{allow_wadding(3)}flf")
  potter
}

test "a full shelf is levelled over a half shelf with wadding, if that's allowed" {
  var potter = Potter(empty_kiln(inch_workshop()))
  expect potter.press("flf").contains("Found no way to stand") and potter.tops() == [29, 58]
  expect potter.press("w").contains("Wadding up to    0")

  potter = wadded_kiln()
  expect potter.tops() == [29, 58, 99]
  expect potter.printed().contains("Posts to fetch: 7 x 13, 2 x 25, 2 x 51 mm\n")
  expect potter.printed().ends_with("""
    Shelf 3: full shelf, its top 99 mm above the floor
      Posts of 25 mm on shelf 2: 25 left, 239 back; 241 left
      Posts of 51 mm and 3 mm of wadding on shelf 1: 241 right; 25 right, 239 front
    """)
  expect potter.press("").contains("on 25 and 51 mm posts")
  expect potter.press("").contains("3 mm of wadding at the right")
  expect not potter.press("[").contains("wadding")
}

test "a pad counts toward a pot's headroom" {
  var potter = wadded_kiln([Pot { name: "Cup", foot: 60, rim: 100, height: 44, glaze: 0 }])
  before = copy potter.app.load.plan.shelves
  _ = potter.press("[[\r{right.repeat(13)}\r")
  expect potter.spots() == [Spot { shelf: 0, x: 130, y: 0 }]
  expect potter.app.load.plan.shelves == before

  _ = potter.press("e{down.repeat(3)}{clear_field}45\r")
  expect potter.tops() == [29, 58, 150] and potter.printed().contains("Posts of 76 mm on shelf 2")
  expect potter.printed().contains("Posts of 102 mm and 3 mm of wadding on shelf 1")
}

test "a suggestion may pick new pads" {
  var potter = wadded_kiln([jar(height: 45)])
  _ = potter.press("s")
  :choosing_spot(offered) = copy potter.app.mode else panic("nothing was offered")
  lowest = offered.options.first_where(load => load.plan.pots[0].spot?.shelf == 0)
  expect lowest is some(load) and load.plan.shelves[2].right == Leg { base: 29, lower: 102, pad: 3 }
}

test "a lower limit on wadding picks the posts again" {
  var potter = wadded_kiln()
  before = copy potter.app.load.plan
  _ = potter.press(allow_wadding(2))
  expect potter.tops() == [29, 58, 251]
    and potter.printed().contains("Posts of 152+25 mm on shelf 2")
  expect potter.printed().contains("Posts of 102+102 mm and 2 mm of wadding on shelf 1")
  _ = potter.press("u")
  expect potter.app.load.plan == before and before.shop.max_wadding == 3
}

test "a limit on wadding is refused if the stack can't stand with it, or it's over 10 mm" {
  var potter = wadded_kiln()
  (before, changes_made) = (copy potter.app.load.plan, potter.app.past.size)
  (limit, reason) = each((0, "Found no way"), (1, "Found no way"), (11, "from 0 to 10"))
  expect potter.press(allow_wadding(limit)).contains(reason)
  expect potter.app.load.plan == before and potter.app.past.size == changes_made
}

test "a stack that stands without wadding gets none" {
  var potter = Potter(empty_kiln(inch_workshop()))
  _ = potter.press("{allow_wadding(10)}flrf")
  expect potter.tops() == [29, 70, 70, 99] and not potter.printed().contains("wadding")
}

test "wadding may be at the left" {
  var potter = Potter(empty_kiln(Workshop { ..inch_workshop(), shelf_thickness: 19 }))
  expect potter.press("{allow_wadding(6)}frf").contains("6 mm of wadding at the left")
  expect potter.tops() == [32, 64, 108] and potter.printed().contains("Posts of 25 mm on shelf 2")
  expect potter.printed().contains("Posts of 51 mm and 6 mm of wadding on shelf 1: 25 left")
}

import json
import random
import ./drawn { draw_load }
import ./load { Load }
import ./measure
import ./plan { Pot, Spot }
import ./planner { Desk, Planner }
import ./potter { Potter, clear_field, down, escape, left, right, shift_left, up }
import ./printed { read_plan }
import ./samples { blue, bowl, dish, empty_kiln, jar, load_of, placed, platter, starred, with_tier }
import ./store
import ./workshop { Workshop }

with Planner = Desk {}

test "raising a shelf warns of the pots that it lifts out of range" {
  load = load_of([:full], [placed(jar(samples.copper), 0)])
  var potter = Potter(with_tier(load, :middle, :hot))
  expect not potter.press("+++").contains("!")
  expect potter.press("+").contains("Pots marked ! are outside")
    and potter.press("").contains("!s1")
  expect not potter.press("-").contains("!") and potter.tops() == [30]
}

test "taking off a marked pot warns of another that then sinks out of range" {
  tall = jar(blue, height: 180)
  load = load_of([:full, :full], [placed(tall, 0), placed(jar(blue), 1)])
  var potter = Potter(with_tier(load, :middle, :hot))
  expect potter.press("").contains("!s1") and not potter.press("").contains("!s2")

  screen = potter.press(each("x", "d"))
  expect screen.contains("!s2") and screen.contains("Pots marked ! are outside")
}

test "narrowing a glaze's range marks its pot, until that's undone in the glaze list" {
  var potter = Potter(empty_kiln(Workshop.typical()))
  expect potter.press("fj\r\r\rge{down}{left}\r")
    .contains("Pots marked ! are outside their glaze's range.")
  expect potter.press("").contains("hot only")
  expect potter.printed()
    .contains("#1 Jar, Clear, 110/90/150: in the middle (OUTSIDE ITS GLAZE'S RANGE)")
  expect potter.press("u").contains("any heat") and not potter.printed().contains("OUTSIDE")
  expect not potter.press(escape).contains("!")
}

test "choosing a pot shows its shelf" {
  var potter = Potter(load_of([:full, :full], [bowl(), placed(jar(), 1, -40)]))
  expect potter.press("").contains("#1 Bowl, 80/260/90 mm, Clear (any heat): waiting")
  screen = potter.press(down)
  expect screen.contains("2 of 2") and screen.contains("[2]") and screen.contains("40 left")
}

test "every change can be undone" {
  start = load_of([:full, :full], [placed(jar(), 0), placed(dish(), 1), bowl()])
  var potter = Potter(start)
  _ = potter.press(each("x", "d", "U", "F", "X", "+", "l", "m"))
  expect potter.app.load.plan != start.plan
  expect potter.press("uu").contains("nothing to undo") and potter.app.load.plan == start.plan
}

const no_more_undo = "There's nothing more to undo here."

test "in the glaze list, u takes back a glaze, and not the bowl that was added before" {
  var potter = Potter(empty_kiln(Workshop.typical()))
  expect potter.press("b\rgaShino\r").contains("Shino")
  expect not potter.press("u").contains("Shino")
  expect potter.press("u").contains(no_more_undo) and potter.app.load.plan.pots.size == 1
}

test "on the zones screen, u doesn't take back what was painted on an earlier visit" {
  var potter = Potter(empty_kiln(Workshop.typical()))
  expect potter.press("zu").contains(no_more_undo)
  expect potter.press("h{escape}zu").contains(no_more_undo) and potter.press("").contains("[+]")
  expect potter.press("{escape}u").contains("Undone.") and potter.app.load.plan == Plan.starter()
}

test "deleting pots says so, since F is easily typed for f" {
  var potter = Potter(load_of([:full], [placed(jar(), 0), placed(dish(), 0, 120), bowl()]))
  expect potter.press("F").contains("Deleted 2 pots. Press u")
  expect potter.press("d").contains("Deleted 1 pot.")
}

test "F lets a raised shelf down, and u brings back both the pot and the height" {
  var potter = Potter(empty_kiln(Workshop.typical()))
  _ = potter.press("fj\r\r\r++")
  expect potter.spots() == [Spot { shelf: 0, x: 0, y: 0 }] and potter.tops() == [65]
  expect potter.press_and_wait("S").contains("No pots are waiting.")
  expect potter.press("F").contains("Deleted 1 pot. Press u to undo that.")
    and potter.tops() == [30]
  expect potter.press("u").contains("65 mm up, bottom tier, raised")
  expect potter.spots() == [Spot { shelf: 0, x: 0, y: 0 }]
}

test "the help opens and closes" {
  var potter = Potter(load_of([], []))
  expect potter.press("").contains("m star") and potter.press("").contains("A plan firing")
  expect potter.press("?").contains("choose a pot")
  expect potter.press("").contains("star it") and potter.press("").contains("plan the whole firing")
  expect potter.press("q").contains("Empty kiln") and not potter.session.has_quit()
}

test "pots are entered by foot, rim, height and glaze" {
  var potter = Potter(load_of([], [dish()]))
  expect potter.press("j").contains("New pot")
  _ = potter.press(" q{down}{clear_field}85{down}{down}0{down}{right}{down}{clear_field}2\r")
  entered = Pot { name: "Jar q", foot: 85, rim: 90, height: 1500, glaze: blue }
  expect potter.app.load.plan.pots == [dish(), entered, entered]
  expect potter.app.pot == 1 and potter.app.mode is :browsing
}

test "a form that's refused stays open and says why, and Esc drops it" {
  start = load_of([:full], [placed(jar(), 0, 200)])
  var potter = Potter(start)
  expect potter.press("e{down}x\r").contains("The foot must be a whole number")
  screen = potter.press("{clear_field}200\r")
  expect screen.contains("Edit pot") and screen.contains("too far out")
  expect not potter.press(escape).contains("Edit pot") and potter.app.load.plan == start.plan
}

test "making a pot taller picks taller posts" {
  var potter = Potter(load_of([:full, :full], [placed(jar(), 0)]))
  expect potter.tops() == [30, 195]
  _ = potter.press("e{down}{down}{down}{clear_field}141\r")
  expect potter.tops() == [30, 245]
}

test "a pot is carried to its place by hand" {
  var potter = Potter(load_of([:full, :right_half], [jar()]))
  expect potter.press("\r{up}{up}{shift_left}").contains("1 left, 20 back")
  expect potter.press("]").contains("too far out") and potter.spots() == [none]
  _ = potter.press("{right.repeat(7)}\r")
  expect potter.spots() == [Spot { shelf: 1, x: 69, y: -20 }] and potter.app.mode is :browsing
}

test "a low dish can be put down under a rim, but not against the wall" {
  var potter = Potter(load_of([:full], [dish(), placed(bowl(), 0)]))
  expect potter.press("\r{right.repeat(10)}\r").contains("#2 Bowl would be too close to #1 Dish")
  expect potter.spots()[0] is none and potter.app.mode is :holding(_)

  // The bowl's rim reaches 130 mm from its middle.
  _ = potter.press("{right}\r")
  expect potter.spots()[0] == Spot { shelf: 0, x: 110, y: 0 }
}

test "a pot in hand stays in the kiln, and Esc leaves it where it was" {
  var potter = Potter(load_of([:full], [placed(jar(), 0, 30)]))
  _ = potter.press("\r{left.repeat(400)}")
  expect potter.app.shown_plan().pots[0].spot?.x == -260
  expect potter.press(escape).contains("30 right") and potter.app.past.is_empty()
}

// The names of the pots that are out of range, as measured in the printed plan.
fn stray_names(load: Load) -> Set<Text> {
  var names = Set<Text>()
  for shelf in read_plan(report.lines(load)).shelves {
    for piece in shelf.pots {
      pot = measure.body_of(shelf, piece)
      if measure.is_out_of_range(load.plan.shop, load.plan.zones, pot, piece.glaze) {
        names.add(load.plan.pots[piece.number - 1].name)
      }
    }
  }

  names
}

test "a change warns just when it puts out of range a pot that wasn't" (seed: u64) {
  set_time_limit(120s)
  var rng = random.new(seed)
  var plan = draw_load(edit rng, 8).plan

  // Deleting a pot renumbers the others, so each is known by a letter.
  for index, edit pot in plan.pots { pot.name = "{Char(u8(65 + index))}" }

  var potter = Potter(Load.of(plan))
  for _ in 0..8 {
    before = stray_names(potter.app.load.value)
    _ = potter.press("{up.repeat(8)}{down.repeat(rng.below(8))}")
    keys = ["x", "d", "+", "+", "-", "X", "zH", "zC", "zE", "z]H", "z]C"]
    screen = potter.press(keys[rng.below(keys.size)])
    has_new_stray = not before.has_all(stray_names(potter.app.load.value))
    expect screen.contains("Pots marked ! are outside") == has_new_stray
    _ = potter.press(escape)
  }
}

test "zones are painted by the square or by the tier" {
  var potter = Potter(load_of([:full], [placed(jar(samples.copper), 0)]))
  expect potter.press("zh").contains("[+]") and potter.press("").contains("Pots marked !")
  _ = potter.press("u{up.repeat(9)}{left.repeat(9)}c[He{escape}")

  // The cursor stops short of the corner.
  var painted = zones.Zones.all_even()
  painted.paint(zones.Cell { tier: :bottom, row: 0, column: 1 }, :cool)
  painted.paint_tier(:top, :hot)
  painted.paint(zones.Cell { tier: :top, row: 0, column: 1 }, :even)
  expect potter.app.load.plan.zones == painted and potter.app.mode is :browsing
}

test "the workshop's gap and stock decide the posts" {
  var potter = Potter(load_of([:full, :full], [placed(jar(), 0)]))
  expect potter.press("w").contains("8x15, 8x25")
  expect potter.press("{clear_field}30{down.repeat(7)}{clear_field}4x20, 4x159\r")
    .contains("Found no way to stand every shelf")
  expect potter.app.load.plan.shop.gap == 10

  _ = potter.press(", 4x160\r")
  expect potter.tops() == [35, 210] and potter.app.mode is :browsing
}

test "glazes are added, edited and deleted, but not while a pot has one" {
  var potter = Potter(load_of([], [jar(samples.copper)]))
  expect potter.press("gaShino{down}{left}{left}{down}{right}\r").contains("even to hot")
  expect potter.app.load.plan.glazes[3]
    == Glaze { name: "Shino", range: :even_to_hot, swatch: :green }
  expect potter.press("{up}d").contains("#1 Jar has that glaze")
  _ = potter.press("e red\r{up}d")
  expect potter.press(escape).contains("Copper red (cool to even)")
  expect potter.app.load.plan.glazes.map(glaze => "{glaze.name}")
    == ["Clear", "Copper red", "Shino"]
}

test "the printed plan marks the starred pots that are waiting" {
  potter = Potter(load_of([:full], [starred(placed(jar(), 0)), starred(dish()), bowl()]))
  expect potter.printed().ends_with("""
      #1 Jar, Clear, 100/100/130: in the middle

    Still waiting
      #2 Dish, Clear, 50/60/20 (MUST GO IN)
      #3 Bowl, Clear, 80/260/90
    """)
}

test "the warning has as many numbers as fit on the screen" {
  var potter = Potter(load_of([], List.filled(40, starred(dish()))))
  expect potter.press_and_wait("S")
    .contains("waiting: #1, #2, #3, #4, #5, #6, #7, #8, #9, #10, #11, #12, …")
  potter.session.resize((38, 24))
  expect potter.press("").contains("Must go in, but waiting: #1, #2, #3, …")

  expect left_out_text([0, 3, 9], 37) == "Must go in, but waiting: #1, #4, #10."
  expect left_out_text([0, 3, 9], 36) == "Must go in, but waiting: #1, #4, …"
  expect left_out_text([0, 3, 9], 33) == "Must go in, but waiting: #1, …"
}

test "with no glazes, there's none to edit or to give a pot" {
  var potter = Potter(load_of([], []))
  expect potter.press("gddd{each("d", "e", "qb")}").contains("no glazes yet")
}

// The pots' lines on the page that p opens.
fn Potter.read_pots(edit self) -> List<Text> {
  lines = @press("p").lines().map(line => "{line.replace("│", "").trim()}")
  _ = @press(escape)
  lines.filter(line => line.starts_with("#") and line.contains(", Clear, "))
}

test "p shows low pieces first, for as long as the pot that covers them is on the shelf" {
  var potter = Potter(samples.dishes_under_a_bowl())
  covered = potter.read_pots()
  expect covered == [
    "#3 Dish, Clear, 45/60/20: 120 right (under #1)",
    "#4 Dish, Clear, 45/60/20: 120 front (under #1)",
    "#1 Bowl, Clear, 80/260/100: in the middle",
    "#2 Mug, Clear, 80/85/100: 200 left",
  ]

  _ = potter.press("x")
  expect potter.read_pots() == [
    "#2 Mug, Clear, 80/85/100: 200 left",
    "#3 Dish, Clear, 45/60/20: 120 right",
    "#4 Dish, Clear, 45/60/20: 120 front",
    "#1 Bowl, Clear, 80/260/100",
  ]

  _ = potter.press("u")
  expect potter.read_pots() == covered
}

test "p warns of round bowls for as long as a piece is under a rim" {
  var potter = Potter(samples.dishes_under_a_bowl())
  expect potter.press("p").contains(printed.wall_warning)
  expect not potter.press("qxp").contains("Walls")
}

test "p wraps a line that its marks make too long, and cuts nothing off" {
  tucked = placed(Pot { ..dish(), glaze: blue }, 0, 100, 100)
  var potter = Potter(load_of([:full], [placed(bowl(), 0), tucked]))
  screen = potter.press("p")
  expect screen.contains("100 front (under #1) (OUTSIDE") and screen.contains("RANGE)")
}

test "a long plan scrolls" {
  var potter = Potter(load_of([:full], List.filled(40, dish())))
  expect potter.press("p").contains("Shelf 1: full shelf") and not potter.press("").contains("#40 ")
  expect potter.press(down.repeat(40)).contains("#40 Dish")
}

// Every key, and some runs of them that get further than chance would.
const phrases: List<Text> = "bjemsSAxdUF[]flrX+-gzwpu?ahcHCE05".chars.map(key => "{key}")
  + [up, down, left, right, shift_left, escape, clear_field, "\r", "\t", "\x1b[5~", "\x1b[6~"]
  + ["b\r", "j{down.repeat(4)}{right}\r", "s\r", "zH]C{escape}", "\r{right.repeat(9)}\r", "é\r"]

type Phrase = Int where 0 <= it < phrases.size

fn busy_kiln() -> Load {
  load_of([:full, :left_half], [placed(bowl(), 0), jar(blue), jar(samples.copper), dish()])
}

test "no keys break the screen or the file, and undo goes back to the start" (
  choices: [Phrase; 30],
) {
  set_time_limit(120s)
  var potter = Potter(busy_kiln())
  for choice in choices {
    _ = potter.press(phrases[choice])
    plan = copy potter.app.load.plan
    expect (potter.app.pot is none) == plan.pots.is_empty()
    expect (potter.app.shelf is none) == plan.shelves.is_empty()
  }

  expect json.decode_saved<Plan>(store.encode(potter.app.load.value)) == potter.app.load.plan
  _ = potter.press("{escape}{escape}")
  _ = potter.press("u".repeat(potter.app.past.size))
  expect potter.app.load.plan == busy_kiln().plan
}

// Keys that change things, undo them, and go between the main screen, the zones and the glazes.
fn keys_for_wandering(mode: app.Mode) -> List<Text> {
  match mode {
    :browsing => ["z", "z", "g", "g", "b", "f", "m", "d", "u", "Sz", "Sg"]
    :painting(_) => ["h", "c", "E", "]", "u", "u", "u", escape, "q"]
    :listing_glazes(_) => ["a", "e", "d", down, "u", "u", "u", escape, "q"]
    else => ["!\r", "!\r", escape]
  }
}

test "u takes back the last change, but away from the main screen only one made on that visit" (
  seed: u64,
) {
  set_time_limit(120s)
  var rng = random.new(seed), potter = Potter(load_of([:full], [platter()]))
  var earlier = List<Plan>(), changes_on_visit = 0
  for _ in 0..30 {
    (before, is_on_main_screen) = (copy potter.app.load.plan, potter.app.mode is :browsing)
    keys = keys_for_wandering(potter.app.mode)
    key = keys[rng.below(keys.size)]
    screen = potter.press(key)
    if key != "u" {
      if potter.app.load.plan != before {
        earlier.push(before)
        changes_on_visit += 1
      }
    } else if is_on_main_screen or changes_on_visit > 0 {
      expect potter.app.load.plan == (earlier.pop() else before)
      changes_on_visit -= 1
    } else {
      expect potter.app.load.plan == before and screen.contains(no_more_undo)
    }

    if is_on_main_screen { changes_on_visit = 0 }
  }
}

test "every screen can be drawn at any size" (columns: u8, rows: u8, choice: Phrase) {
  var potter = Potter {
    app: App.new(busy_kiln()),
    session: ui.Session.new((Int(columns) % 100 + 1, Int(rows) % 40 + 1)),
  }

  _ = potter.press(phrases[choice])
}

import json
import random
import ./load { Load }
import ./plan { Pot, Spot }
import ./planner { Desk, Planner }
import ./potter { Potter, clear_field, down, escape, left, right, shift_left, up }
import ./printed
import ./samples { blue, bowl, dish, empty_kiln, jar, load_of, placed, platter, starred }
import ./store
import ./workshop { Workshop }

with Planner = Desk {}

test "choosing a pot shows its shelf" {
  var potter = Potter(load_of([:full, :full], [bowl(), placed(jar(), 1, -40)]))
  expect potter.press("").contains("#1 Bowl, 80/260/90 mm, Clear (any heat): waiting")
  screen = potter.press(down)
  expect screen.contains("2 of 2") and screen.contains("[2]") and screen.contains("40 left")
}

test "every change can be undone" {
  start = load_of([:full, :full], [placed(jar(), 0), placed(dish(), 1), bowl()])
  var potter = Potter(start)
  _ = potter.press(each("x", "d", "U", "F", "X", "+", "l", "m"))
  expect potter.app.load.plan != start.plan
  expect potter.press("uu").contains("nothing to undo") and potter.app.load.plan == start.plan
}

const no_more_undo = "There's nothing more to undo here."

test "in the glaze list, u takes back a glaze, and not the bowl that was added before" {
  var potter = Potter(empty_kiln(Workshop.typical()))
  expect potter.press("b\rgaShino\r").contains("Shino")
  expect not potter.press("u").contains("Shino")
  expect potter.press("u").contains(no_more_undo) and potter.app.load.plan.pots.size == 1
}

test "on the zones screen, u doesn't take back what was painted on an earlier visit" {
  var potter = Potter(empty_kiln(Workshop.typical()))
  expect potter.press("zu").contains(no_more_undo)
  expect potter.press("h{escape}zu").contains(no_more_undo) and potter.press("").contains("[+]")
  expect potter.press("{escape}u").contains("Undone.") and potter.app.load.plan == Plan.starter()
}

test "deleting pots says so, since F is easily typed for f" {
  var potter = Potter(load_of([:full], [placed(jar(), 0), placed(dish(), 0, 120), bowl()]))
  expect potter.press("F").contains("Deleted 2 pots. Press u")
  expect potter.press("d").contains("Deleted 1 pot.")
}

test "F lets a raised shelf down, and u brings back both the pot and the height" {
  var potter = Potter(empty_kiln(Workshop.typical()))
  _ = potter.press("fj\r\r\r++")
  expect potter.spots() == [Spot { shelf: 0, x: 0, y: 0 }] and potter.tops() == [65]
  expect potter.press_and_wait("S").contains("No pots are waiting.")
  expect potter.press("F").contains("Deleted 1 pot. Press u to undo that.")
    and potter.tops() == [30]
  expect potter.press("u").contains("65 mm up, bottom tier, raised")
  expect potter.spots() == [Spot { shelf: 0, x: 0, y: 0 }]
}

test "the help opens and closes" {
  var potter = Potter(load_of([], []))
  expect potter.press("").contains("m star") and potter.press("").contains("A plan firing")
  expect potter.press("?").contains("choose a pot")
  expect potter.press("").contains("star it") and potter.press("").contains("plan the whole firing")
  expect potter.press("q").contains("Empty kiln") and not potter.session.has_quit()
}

test "the printed plan marks the starred pots that are waiting" {
  potter = Potter(load_of([:full], [starred(placed(jar(), 0)), starred(dish()), bowl()]))
  expect potter.printed().ends_with("""
      #1 Jar, Clear, 100/100/130: in the middle

    Still waiting
      #2 Dish, Clear, 50/60/20 (MUST GO IN)
      #3 Bowl, Clear, 80/260/90
    """)
}

test "the warning has as many numbers as fit on the screen" {
  var potter = Potter(load_of([], List.filled(40, starred(dish()))))
  expect potter.press_and_wait("S")
    .contains("waiting: #1, #2, #3, #4, #5, #6, #7, #8, #9, #10, #11, #12, …")
  potter.session.resize((38, 24))
  expect potter.press("").contains("Must go in, but waiting: #1, #2, #3, …")

  expect left_out_text([0, 3, 9], 37) == "Must go in, but waiting: #1, #4, #10."
  expect left_out_text([0, 3, 9], 36) == "Must go in, but waiting: #1, #4, …"
  expect left_out_text([0, 3, 9], 33) == "Must go in, but waiting: #1, …"
}

// The pots' lines on the page that p opens.
fn Potter.read_pots(edit self) -> List<Text> {
  lines = @press("p").lines().map(line => "{line.replace("│", "").trim()}")
  _ = @press(escape)
  lines.filter(line => line.starts_with("#") and line.contains(", Clear, "))
}

test "p shows low pieces first, for as long as the pot that covers them is on the shelf" {
  var potter = Potter(samples.dishes_under_a_bowl())
  covered = potter.read_pots()
  expect covered == [
    "#3 Dish, Clear, 45/60/20: 120 right (under #1)",
    "#4 Dish, Clear, 45/60/20: 120 front (under #1)",
    "#1 Bowl, Clear, 80/260/100: in the middle",
    "#2 Mug, Clear, 80/85/100: 200 left",
  ]

  _ = potter.press("x")
  expect potter.read_pots() == [
    "#2 Mug, Clear, 80/85/100: 200 left",
    "#3 Dish, Clear, 45/60/20: 120 right",
    "#4 Dish, Clear, 45/60/20: 120 front",
    "#1 Bowl, Clear, 80/260/100",
  ]

  _ = potter.press("u")
  expect potter.read_pots() == covered
}

test "p warns of round bowls for as long as a piece is under a rim" {
  var potter = Potter(samples.dishes_under_a_bowl())
  expect potter.press("p").contains(printed.wall_warning)
  expect not potter.press("qxp").contains("Walls")
}

test "p wraps a line that its marks make too long, and cuts nothing off" {
  tucked = placed(Pot { ..dish(), glaze: blue }, 0, 100, 100)
  var potter = Potter(load_of([:full], [placed(bowl(), 0), tucked]))
  screen = potter.press("p")
  expect screen.contains("100 front (under #1) (OUTSIDE") and screen.contains("RANGE)")
}

test "a long plan scrolls" {
  var potter = Potter(load_of([:full], List.filled(40, dish())))
  expect potter.press("p").contains("Shelf 1: full shelf") and not potter.press("").contains("#40 ")
  expect potter.press(down.repeat(40)).contains("#40 Dish")
}

// Every key, and some runs of them that get further than chance would.
const phrases: List<Text> = "bjemsSAxdUF[]flrX+-gzwpu?ahcHCE05".chars.map(key => "{key}")
  + [up, down, left, right, shift_left, escape, clear_field, "\r", "\t", "\x1b[5~", "\x1b[6~"]
  + ["b\r", "j{down.repeat(4)}{right}\r", "s\r", "zH]C{escape}", "\r{right.repeat(9)}\r", "é\r"]

type Phrase = Int where 0 <= it < phrases.size

fn busy_kiln() -> Load {
  load_of([:full, :left_half], [placed(bowl(), 0), jar(blue), jar(samples.copper), dish()])
}

test "no keys break the screen or the file, and undo goes back to the start" (
  choices: [Phrase; 30],
) {
  set_time_limit(120s)
  var potter = Potter(busy_kiln())
  for choice in choices {
    _ = potter.press(phrases[choice])
    plan = copy potter.app.load.plan
    expect (potter.app.pot is none) == plan.pots.is_empty()
    expect (potter.app.shelf is none) == plan.shelves.is_empty()
  }

  expect json.decode_saved<Plan>(store.encode(potter.app.load.value)) == potter.app.load.plan
  _ = potter.press("{escape}{escape}")
  _ = potter.press("u".repeat(potter.app.past.size))
  expect potter.app.load.plan == busy_kiln().plan
}

// Keys that change things, undo them, and go between the main screen, the zones and the glazes.
fn keys_for_wandering(mode: app.Mode) -> List<Text> {
  match mode {
    :browsing => ["z", "z", "g", "g", "b", "f", "m", "d", "u", "Sz", "Sg"]
    :painting(_) => ["h", "c", "E", "]", "u", "u", "u", escape, "q"]
    :listing_glazes(_) => ["a", "e", "d", down, "u", "u", "u", escape, "q"]
    else => ["!\r", "!\r", escape]
  }
}

test "u takes back the last change, but away from the main screen only one made on that visit" (
  seed: u64,
) {
  set_time_limit(120s)
  var rng = random.new(seed), potter = Potter(load_of([:full], [platter()]))
  var earlier = List<Plan>(), changes_on_visit = 0
  for _ in 0..30 {
    (before, is_on_main_screen) = (copy potter.app.load.plan, potter.app.mode is :browsing)
    keys = keys_for_wandering(potter.app.mode)
    key = keys[rng.below(keys.size)]
    screen = potter.press(key)
    if key != "u" {
      if potter.app.load.plan != before {
        earlier.push(before)
        changes_on_visit += 1
      }
    } else if is_on_main_screen or changes_on_visit > 0 {
      expect potter.app.load.plan == (earlier.pop() else before)
      changes_on_visit -= 1
    } else {
      expect potter.app.load.plan == before and screen.contains(no_more_undo)
    }

    if is_on_main_screen { changes_on_visit = 0 }
  }
}

test "every screen can be drawn at any size" (columns: u8, rows: u8, choice: Phrase) {
  var potter = Potter {
    app: App.new(busy_kiln()),
    session: ui.Session.new((Int(columns) % 100 + 1, Int(rows) % 40 + 1)),
  }

  _ = potter.press(phrases[choice])
}

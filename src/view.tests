// What the screen shows, and that no keys or sizes break it. Most keys are tested by subject, as in
// stacking.tests, suggesting.tests and undo.tests.
import json
import ./load { Load }
import ./planner { Desk, Planner }
import ./potter { Potter, clear_field, down, escape, left, right, shift_left, up }
import ./samples { blue, bowl, dish, jar, load_of, placed, starred }
import ./store

with Planner = Desk {}

test "choosing a pot shows its shelf" {
  var potter = Potter(load_of([:full, :full], [bowl(), placed(jar(), 1, -40)]))
  expect potter.press("").contains("#1 Bowl, 80/260/90 mm, Clear (any heat): waiting")
  screen = potter.press(down)
  expect screen.contains("2 of 2") and screen.contains("[2]") and screen.contains("40 left")
}

test "deleting pots says so, since F is easily typed for f" {
  var potter = Potter(load_of([:full], [placed(jar(), 0), placed(dish(), 0, 120), bowl()]))
  expect potter.press("F").contains("Deleted 2 pots. Press u")
  expect potter.press("d").contains("Deleted 1 pot.")
}

test "the help opens and closes" {
  var potter = Potter(load_of([], []))
  expect potter.press("").contains("m star") and potter.press("").contains("A plan firing")
  expect potter.press("?").contains("choose a pot")
  expect potter.press("").contains("star it") and potter.press("").contains("plan the whole firing")
  expect potter.press("q").contains("Empty kiln") and not potter.session.has_quit()
}

test "the warning has as many numbers as fit on the screen" {
  var potter = Potter(load_of([], List.filled(40, starred(dish()))))
  expect potter.press_and_wait("S")
    .contains("waiting: #1, #2, #3, #4, #5, #6, #7, #8, #9, #10, #11, #12, …")
  potter.session.resize((38, 24))
  expect potter.press("").contains("Must go in, but waiting: #1, #2, #3, …")

  expect left_out_text([0, 3, 9], 37) == "Must go in, but waiting: #1, #4, #10."
  expect left_out_text([0, 3, 9], 36) == "Must go in, but waiting: #1, #4, …"
  expect left_out_text([0, 3, 9], 33) == "Must go in, but waiting: #1, …"
}

// Every key, and some runs of them that get further than chance would.
const phrases: List<Text> = "bjemsSAxdUF[]flrX+-gzwpu?ahcHCE05".chars.map(key => "{key}")
  + [up, down, left, right, shift_left, escape, clear_field, "\r", "\t", "\x1b[5~", "\x1b[6~"]
  + ["b\r", "j{down.repeat(4)}{right}\r", "s\r", "zH]C{escape}", "\r{right.repeat(9)}\r", "é\r"]

type Phrase = Int where 0 <= it < phrases.size

fn busy_kiln() -> Load {
  load_of([:full, :left_half], [placed(bowl(), 0), jar(blue), jar(samples.copper), dish()])
}

test "no keys break the screen or the file, and undo goes back to the start" (
  choices: [Phrase; 30],
) {
  set_time_limit(120s)
  var potter = Potter(busy_kiln())
  for choice in choices {
    _ = potter.press(phrases[choice])
    plan = copy potter.app.load.plan
    expect (potter.app.pot is none) == plan.pots.is_empty()
    expect (potter.app.shelf is none) == plan.shelves.is_empty()
  }

  expect json.decode_saved<Plan>(store.encode(potter.app.load.value)) == potter.app.load.plan
  _ = potter.press("{escape}{escape}")
  _ = potter.press("u".repeat(potter.app.past.size))
  expect potter.app.load.plan == busy_kiln().plan
}

test "every screen can be drawn at any size" (columns: u8, rows: u8, choice: Phrase) {
  var potter = Potter {
    app: App.new(busy_kiln()),
    session: ui.Session.new((Int(columns) % 100 + 1, Int(rows) % 40 + 1)),
  }

  _ = potter.press(phrases[choice])
}

// What `u` takes back, on each screen.
import random
import server/scenarios { read_file, wait, write_file }
import ./app { Mode }
import ./commands { sample_file, saved_plan, start_potter }
import ./main
import ./plan { Plan, Spot }
import ./planner { Desk, Planner }
import ./potter { Potter, down, escape }
import ./samples { bowl, dish, empty_kiln, jar, load_of, placed, platter }
import ./workshop { Workshop }

with Planner = Desk {}

const no_more_undo = "There's nothing more to undo here."

test "every change can be undone" {
  start = load_of([:full, :full], [placed(jar(), 0), placed(dish(), 1), bowl()])
  var potter = Potter(start)
  _ = potter.press(each("x", "d", "U", "F", "X", "+", "l", "m"))
  expect potter.app.load.plan != start.plan
  expect potter.press("uu").contains("nothing to undo") and potter.app.load.plan == start.plan
}

test "F lets a raised shelf down, and u brings back both the pot and the height" {
  var potter = Potter(empty_kiln(Workshop.typical()))
  _ = potter.press("fj\r\r\r++")
  expect potter.spots() == [Spot { shelf: 0, x: 0, y: 0 }] and potter.tops() == [65]
  expect potter.press_and_wait("S").contains("No pots are waiting.")
  expect potter.press("F").contains("Deleted 1 pot. Press u to undo that.")
    and potter.tops() == [30]
  expect potter.press("u").contains("65 mm up, bottom tier, raised")
  expect potter.spots() == [Spot { shelf: 0, x: 0, y: 0 }]
}

test "in the glaze list, u takes back a glaze, and not the bowl that was added before" {
  var potter = Potter(empty_kiln(Workshop.typical()))
  expect potter.press("b\rgaShino\r").contains("Shino")
  expect not potter.press("u").contains("Shino")
  expect potter.press("u").contains(no_more_undo) and potter.app.load.plan.pots.size == 1
}

test "on the zones screen, u doesn't take back what was painted on an earlier visit" {
  var potter = Potter(empty_kiln(Workshop.typical()))
  expect potter.press("zu").contains(no_more_undo)
  expect potter.press("h{escape}zu").contains(no_more_undo) and potter.press("").contains("[+]")
  expect potter.press("{escape}u").contains("Undone.") and potter.app.load.plan == Plan.starter()
}

test "one u too many on the zones screen leaves a planned firing in the file" with scenarios {
  set_time_limit(120s)
  scenarios.run(main.main, autostart: false, () => {
    write_file("glost.json", sample_file)
    before = saved_plan()
    potter = start_potter("A")
    wait(5s)
    planned = read_file("glost.json")
    potter.type_text("zh")
    wait(1s)
    expect read_file("glost.json") != planned

    potter.type_text("uu")
    wait(1s)
    expect read_file("glost.json") == planned and saved_plan().contains("22 pots, ")

    potter.type_text(escape)
    wait(1s)
    potter.type_text("uq")
    expect potter.wait_for_exit(1m) == 0 and saved_plan() == before
  })
}

// Keys that change things, undo them, and go between the main screen, the zones and the glazes.
fn keys_for_wandering(mode: Mode) -> List<Text> {
  match mode {
    :browsing => ["z", "z", "g", "g", "b", "f", "m", "d", "u", "Sz", "Sg"]
    :painting(_, _) => ["h", "c", "E", "]", "u", "u", "u", escape, "q"]
    :listing_glazes(_, _) => ["a", "e", "d", down, "u", "u", "u", escape, "q"]
    else => ["!\r", "!\r", escape]
  }
}

test "u takes back the last change, but away from the main screen only one made on that visit" (
  seed: u64,
) {
  set_time_limit(120s)
  var rng = random.new(seed), potter = Potter(load_of([:full], [platter()]))
  var earlier = List<Plan>(), changes_on_visit = 0
  for _ in 0..30 {
    (before, is_on_main_screen) = (copy potter.app.load.plan, potter.app.mode is :browsing)
    keys = keys_for_wandering(potter.app.mode)
    key = keys[rng.below(keys.size)]
    screen = potter.press(key)
    if key != "u" {
      if potter.app.load.plan != before {
        earlier.push(before)
        changes_on_visit += 1
      }
    } else if is_on_main_screen or changes_on_visit > 0 {
      expect potter.app.load.plan == (earlier.pop() else before)
      changes_on_visit -= 1
    } else {
      expect potter.app.load.plan == before and screen.contains(no_more_undo)
    }

    if is_on_main_screen { changes_on_visit = 0 }

    // main.autosave notices a change by this length.
    expect potter.app.past.size == earlier.size
  }
}

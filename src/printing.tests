// The plan as `p`, `q` and --print show it. report.tests and rims.tests have the tests of its text.
import server/scenarios { read_file, write_file }
import ./commands { saved_plan, start_potter }
import ./main
import ./plan { Pot }
import ./planner { Desk, Planner }
import ./potter { Potter, down, escape }
import ./printed { wall_warning }
import ./samples { blue, bowl, dish, dishes_under_a_bowl, jar, load_of, placed, starred }
import ./store

with Planner = Desk {}

test "the printed plan marks the starred pots that are waiting" {
  potter = Potter(load_of([:full], [starred(placed(jar(), 0)), starred(dish()), bowl()]))
  expect potter.printed().ends_with("""
      #1 Jar, Clear, 100/100/130: in the middle

    Still waiting
      #2 Dish, Clear, 50/60/20 (MUST GO IN)
      #3 Bowl, Clear, 80/260/90
    """)
}

// The pots' lines on the page that p opens.
fn Potter.read_pots(edit self) -> List<Text> {
  lines = @press("p").lines().map(line => "{line.replace("│", "").trim()}")
  _ = @press(escape)
  lines.filter(line => line.starts_with("#") and line.contains(", Clear, "))
}

test "p shows low pieces first, for as long as the pot that covers them is on the shelf" {
  var potter = Potter(dishes_under_a_bowl())
  covered = potter.read_pots()
  expect covered == [
    "#3 Dish, Clear, 45/60/20: 120 right (under #1)",
    "#4 Dish, Clear, 45/60/20: 120 front (under #1)",
    "#1 Bowl, Clear, 80/260/100: in the middle",
    "#2 Mug, Clear, 80/85/100: 200 left",
  ]

  _ = potter.press("x")
  expect potter.read_pots() == [
    "#2 Mug, Clear, 80/85/100: 200 left",
    "#3 Dish, Clear, 45/60/20: 120 right",
    "#4 Dish, Clear, 45/60/20: 120 front",
    "#1 Bowl, Clear, 80/260/100",
  ]

  _ = potter.press("u")
  expect potter.read_pots() == covered
}

test "p warns of round bowls for as long as a piece is under a rim" {
  var potter = Potter(dishes_under_a_bowl())
  expect potter.press("p").contains(wall_warning)
  expect not potter.press("qxp").contains("Walls")
}

test "p wraps a line that its marks make too long, and cuts nothing off" {
  tucked = placed(Pot { ..dish(), glaze: blue }, 0, 100, 100)
  var potter = Potter(load_of([:full], [placed(bowl(), 0), tucked]))
  screen = potter.press("p")
  expect screen.contains("100 front (under #1) (OUTSIDE") and screen.contains("RANGE)")
}

test "a long plan scrolls" {
  var potter = Potter(load_of([:full], List.filled(40, dish())))
  expect potter.press("p").contains("Shelf 1: full shelf") and not potter.press("").contains("#40 ")
  expect potter.press(down.repeat(40)).contains("#40 Dish")
}

test "quitting and --print put low pieces first, warn of round bowls, and leave the file as it was"
    with scenarios {
  expected = """
      #3 Dish, Clear, 45/60/20: 120 right (under #1)
      #4 Dish, Clear, 45/60/20: 120 front (under #1)
      #1 Bowl, Clear, 80/260/100: in the middle
      #2 Mug, Clear, 80/85/100: 200 left
    """
  file = store.encode(dishes_under_a_bowl())
  scenarios.run(main.main, autostart: false, () => {
    write_file("glost.json", file)
    potter = start_potter("q")
    expect potter.wait_for_exit(1m) == 0
    expect potter.terminal_output().replace("\r", "").ends_with("{expected}\n")
    expect saved_plan().ends_with("{expected}\n")
    expect potter.terminal_output().contains(wall_warning) and saved_plan().contains(wall_warning)
    expect read_file("glost.json") == file
  })
}

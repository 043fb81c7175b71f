// These tests run the view and the search side by side, as main does.
import server/scenarios { wait, write_file }
import ./commands { sample_file, saved_plan, start_potter }
import ./main
import ./plan { Pot, Spot }
import ./potter { Potter, clear_field, down, escape, right }
import ./samples {
  deep_bowl, empty_kiln, load_of, mug, one_shelf_workshop, placed, platter, starred,
}
import ./workshop { Workshop }

with Planner = Desk {}

fn at_the_kiln(take load: Load, work: fn(edit Potter)) {
  var potter = Potter(load)
  tasks.cancel_when(() => work(edit potter), serve)
}

test "A places a starred platter ahead of thirty mugs, and reports as S does" {
  pots = [starred(platter())] + List.filled(30, mug())
  at_the_kiln(empty_kiln(one_shelf_workshop(), pots), (edit potter) => {
    expect potter.press("A").contains("Planning the firing…")
    expect potter.press_and_wait("")
      .contains("Found no spot for 30. Now 1 full and 0 half shelves.")
    expect potter.app.load.plan.pots[0].spot is not none
  })
}

test "a second A changes nothing and says so, and one u undoes the first" {
  start = load_of([:full, :full, :full], [placed(mug(), 1)])
  at_the_kiln(start, (edit potter) => {
    expect potter.press_and_wait("]]A").contains("Placed 0 pots. Now 1 full and 0 half shelves.")
    expect potter.tops() == [30]
    expect potter.app.load.plan.pots[0].spot == Spot { shelf: 0, x: 0, y: 0 }
    expect potter.press_and_wait("A").contains("Found no better plan, so nothing changed.")
    _ = potter.press("u")
    expect potter.app.load.plan == start.plan and potter.app.past.is_empty()
  })
}

test "A warns of a starred pot that it leaves waiting, even if it changes nothing" {
  vase = starred(Pot { ..mug(), name: "Vase", foot: 100, rim: 120, height: 700 })
  at_the_kiln(empty_kiln(Workshop.typical(), [vase, mug(), mug(), mug()]), (edit potter) => {
    for report in ["Placed 3 pots. Found no spot for 1. Now 1 full", "Found no better plan"] {
      lines = potter.press_and_wait("A").lines().map(line => "{line.trim()}")
      expect lines[20].starts_with(report) and lines[21] == "Must go in, but waiting: #1."
    }
  })
}

test "no bowl stands across two level halves, so A takes out the one that's empty" {
  shop = Workshop { ..Workshop.typical(), full_shelves: 0 }
  at_the_kiln(empty_kiln(shop, [deep_bowl(250), deep_bowl(251)]), (edit potter) => {
    expect potter.press_and_wait("lrS").contains("Placed 1 pot. Found no spot for 1.")
    expect potter.tops() == [30, 30]
    expect potter.app.load.plan.pots[0].spot is some(spot) and (spot.x.abs(), spot.y) == (135, 0)
    expect potter.press_and_wait("A")
      .contains("Placed 0 pots. Found no spot for 1. Now 0 full and 1 half shelves.")
  })
}

test "other keys are ignored while A works" {
  at_the_kiln(empty_kiln(one_shelf_workshop(), [mug(), mug()]), (edit potter) => {
    expect potter.press("Admfu{down}SAq\r").contains("Planning the firing…")
    expect potter.app.past.is_empty() and potter.app.pot == 0 and not potter.session.has_quit()
    expect potter.press_and_wait("").contains("Placed 2 pots.") and potter.app.past.size == 1
  })
}

test "Esc changes nothing, whether the search has yet to start, is running or has just ended" {
  start = empty_kiln(one_shelf_workshop(), [platter()])
  at_the_kiln(start, (edit potter) => {
    _ = potter.press("A")
    wait_for_stage(each(0..3))
    expect potter.press(escape).contains("Stopped. Nothing has changed.")
    potter.wait(1s)
    expect potter.press("u").contains("nothing to undo") and potter.app.load.plan == start.plan
  })
}

fn wait_for_stage(stage: Int) {
  while stage >= 1 and Planner.current() is :asked(_) { _ = tasks.yield_now() }
  expect stage != 1 or Planner.current() is :running
  while stage == 2 and Planner.current() is :running { _ = tasks.sleep(1ms) }
}

test "the answer to a search that was stopped isn't taken for the next one's" {
  at_the_kiln(empty_kiln(one_shelf_workshop(), [platter(), platter()]), (edit potter) => {
    _ = potter.press("A")
    wait_for_stage(each(0..3))
    expect potter.press_and_wait("{escape}dA").contains("Placed 1 pot. Now 1 full")
    expect potter.app.load.plan.pots.size == 1
  })
}

test "a search that panics changes nothing" {
  var app = App { ..App.new(load_of([], [mug()])), mode: :planning }
  app.accept_firing(none)
  expect app.mode is :browsing and app.past.is_empty() and app.notice?.is_warning == true
}

test "in the sample, A places all 22 pots on three shelves at most, and u undoes it"
    with scenarios {
  set_time_limit(120s)
  scenarios.run(main.main, autostart: false, () => {
    write_file("glost.json", sample_file)
    before = saved_plan()
    potter = start_potter("A")
    wait(5s)
    expect saved_plan().contains("22 pots, ") and not saved_plan().contains("Shelf 4")

    potter.type_text("uq")
    expect potter.wait_for_exit(1m) == 0 and saved_plan() == before
  })
}

test "a starred vase that A can't place is still starred after the firing" with scenarios {
  vase = "j{down}{clear_field}100{down}{clear_field}120{down}{clear_field}700"
    + "{down.repeat(3)}{right}\r"
  mugs = "j{down}{clear_field}80{down}{clear_field}85{down}{clear_field}100"
    + "{down.repeat(2)}{clear_field}3\r"
  scenarios.run(main.main, autostart: false, () => {
    potter = start_potter("{vase}{mugs}A")
    wait(5s)
    expect saved_plan().contains("3 pots, 1 full and 0 half shelves")
    expect saved_plan().ends_with("#1 Jar, Clear, 100/120/700 (MUST GO IN)\n")

    potter.type_text("Fq")
    expect potter.wait_for_exit(1m) == 0 and not saved_plan().contains("#2")
    expect saved_plan().ends_with("#1 Jar, Clear, 100/120/700 (MUST GO IN)\n")
  })
}

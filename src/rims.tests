import random
import ./changes
import ./load { Load }
import ./measure
import ./plan { Pot }
import ./printed { read_plan }
import ./report
import ./samples { blue, bowl, clear, deep_bowl, load_of, mug, narrow_dish, placed }

fn pot_lines(load: Load) -> List<Text> {
  report.lines(load).filter(line => line.starts_with("  #"))
}

// Each line's number and mark, as in "#3 (under #1), #1".
fn order_of(load: Load) -> Text {
  pot_lines(load)
    .map(line => {
      number = line.words().list()[0]
      if line.cut('(').1 is some(mark) { "{number} ({mark}" } else { "{number}" }
    })
    .join(", ")
}

fn order_on_one_shelf(take pots: List<Pot>) -> Text { order_of(load_of([:full], pots)) }

test "the pieces under a rim come just before its pot, and name it" {
  expect pot_lines(samples.dishes_under_a_bowl()) == [
    "  #3 Dish, Clear, 45/60/20: 120 right (under #1)",
    "  #4 Dish, Clear, 45/60/20: 120 front (under #1)",
    "  #1 Bowl, Clear, 80/260/100: in the middle",
    "  #2 Mug, Clear, 80/85/100: 200 left",
  ]
}

test "a piece moves down to a pot with a higher number" {
  expect order_on_one_shelf([
    placed(narrow_dish(), 0, 120),
    placed(mug(), 0, -200),
    placed(deep_bowl(), 0),
  ]) == "#2, #1 (under #3), #3"
}

test "a piece that's exactly half of both widths away isn't under, and nothing is rounded" {
  load = load_of(
    [:full],
    [placed(deep_bowl(), 0), placed(narrow_dish(), 0, 160), placed(narrow_dish(), 0, 0, 159)],
  )
  expect order_of(load) == "#3 (under #1), #1, #2"
  expect order_of(changes.replace_pot(load, 0, placed(deep_bowl(rim: 261), 0)))
    == "#2 (under #1), #3 (under #1), #1"

  // They're 160.6 mm apart, which would be under if the rim's half were rounded up.
  expect order_on_one_shelf([placed(deep_bowl(rim: 261), 0), placed(narrow_dish(), 0, 160, 14)])
    == "#1, #2"
}

test "a piece is under a rim if only its foot is" {
  inkwell = Pot { name: "Inkwell", foot: 100, rim: 60, height: 30, glaze: clear }
  expect order_on_one_shelf([placed(deep_bowl(), 0), placed(inkwell, 0, 175)])
    == "#2 (under #1), #1"
}

test "a piece under a rim has its own lower pieces just before it" {
  expect order_on_one_shelf([
    placed(bowl(height: 150), 0, -100),
    placed(bowl(50, 150, 60), 0, 80),
    placed(narrow_dish(), 0, 175),
  ]) == "#3 (under #2), #2 (under #1), #1"
}

test "a piece isn't under a rim on another shelf" {
  expect order_of(load_of([:full, :full], [placed(deep_bowl(), 1), placed(narrow_dish(), 0, 120)]))
    == "#2, #1"
}

test "the warning about a glaze's range comes after the rim that a piece is under" {
  expect pot_lines(load_of([:full], [placed(deep_bowl(), 0), placed(narrow_dish(blue), 0, 120)]))
    == [
      "  #2 Dish, Blue, 45/60/20: 120 right (under #1) (OUTSIDE ITS GLAZE'S RANGE)",
      "  #1 Bowl, Clear, 80/260/100: in the middle",
    ]
}

test "a piece under two rims is printed once, with the first of them, whichever is taller" {
  (left, right) = (deep_bowl(rim: 200), bowl(rim: 200, height: each(90, 100, 110)))
  expect order_on_one_shelf([
    placed(left, 0, -110),
    placed(right, 0, 110),
    placed(narrow_dish(), 0),
  ]) == "#3 (under #1), #1, #2"
}

test "the first of two rims is the first to be printed, and not the lower number" {
  pots = [
    placed(bowl(50, 150, 60), 0, 40),
    placed(bowl(40, 100, 60), 0, 175),
    placed(Pot { ..narrow_dish(), foot: 20, rim: 20 }, 0, 120),
    placed(bowl(height: 150), 0, -128),
  ]
  expect order_on_one_shelf(pots) == "#3 (under #2), #2, #1 (under #4), #4"
}

test "a piece under a rim and a lower one beneath it goes with the lower, whatever their numbers" {
  (large, small, piece) = (
    placed(bowl(height: 150), 0, -100),
    placed(bowl(50, 150, 60), 0, 80),
    placed(narrow_dish(), 0, 25, 75),
  )
  expect order_on_one_shelf([large, small, piece]) == "#3 (under #2), #2 (under #1), #1"
  expect order_on_one_shelf([large, piece, small]) == "#2 (under #3), #3 (under #1), #1"
}

// Tall pots and then lower ones are dropped on two shelves, and those that keep the gap stay.
fn draw_crowded(seed: u64) -> Load {
  var rng = random.new(seed), plan = load_of([:full, :full], []).plan
  plan.shop.gap = rng.between(1, 5)
  plan = changes.hold_shelf_at(Load.of(plan), 1, 250).plan
  for tried in 0..120 {
    tallest = if tried < 10 { 200 } else if tried < 50 { 70 } else { 20 }
    height = rng.between(tallest / 2, tallest)
    pot = bowl(rng.between(1, 30), rng.between(height, 2 * height), height)
    (x, y) = (rng.between(-150, 150), rng.between(-150, 150))
    plan.pots.push(placed(pot, rng.below(2), x, y))
    _ = Load.of(plan) catch _ {
      _ = plan.pots.pop()
      continue
    }
  }

  rng.shuffle(edit plan.pots)
  Load.of(plan)
}

test "a crowded shelf is printed with every pot once, and no piece after a rim that covers it" (
  seed: u64,
) {
  load = draw_crowded(seed)
  printed = read_plan(report.lines(load))
  numbers = printed.shelves.flat_map(shelf => shelf.pots).map(piece => piece.number)
  expect numbers.sorted() == List.filled_by(load.plan.pots.size, index => index + 1)
  measure.expect_low_pieces_first(printed)
}

test "as a crowded kiln is emptied, the plan warns of round bowls until no piece is under a rim" (
  seed: u64,
) {
  var plan = draw_crowded(seed).plan
  for index in 0..plan.pots.size {
    measure.expect_warning_just_if_under_a_rim(read_plan(report.lines(Load.of(plan))))
    plan.pots[index].spot = none
  }
}

test "crowded shelves have pieces under several rims, and rims under rims" {
  var shared = 0, nested = 0
  for seed in 0..10 {
    for shelf in read_plan(report.lines(draw_crowded(u64(seed)))).shelves {
      shared += shelf.pots.count(piece => measure.rims_over(shelf, piece).size >= 2)
      nested += shelf.pots.count(pot => {
        pot.under is not none and shelf.pots.any(piece => piece.under == pot.number)
      })
    }
  }

  expect shared >= 20 and nested >= 20
}

import ./changes
import ./load { Load }
import ./samples { blue, dish, jar, load_of, placed }

test "harm is noticed" {
  before = load_of([:full], [placed(jar(), 0), jar(blue)]).plan
  expect does_no_harm(before, before)
  expect not does_no_harm(before, Plan { ..before, pots: [before.pots[0]] })
  expect not does_no_harm(before, Plan { ..before, pots: [jar(), jar(blue)] })
  expect not does_no_harm(before, Plan { ..before, pots: [before.pots[0], placed(jar(blue), 0)] })
}

test "moving a placed pot, or changing its shelf, is noticed" {
  before =
    load_of([:full, :full, :full], [placed(dish(), 1), placed(dish(), 2, 99), jar(blue)]).plan
  expect keeps_placed_pots(before, changes.remove_shelf(Load.of(before), 0).plan)

  var after = copy before
  match each(0..7) {
    0 => after.pots[0].spot = none
    1 => after.pots[0] = placed(dish(), 1, 1)
    2 => after.pots[0] = placed(dish(), 2)
    3 => (after.pots[0], after.pots[1]) = (placed(dish(), 2), placed(dish(), 1, 99))
    4 => after.shelves[2].span = :right_half
    5 => after.pots[2] = placed(jar(blue), 0)
    else => after.pots[2].is_starred = true
  }

  expect not keeps_placed_pots(before, after)
}

// Moving a pot by hand, at the keyboard.
import ./planner { Desk, Planner }
import ./potter { Potter, escape, left, right, shift_left, up }
import ./samples { bowl, dish, jar, load_of, placed }

with Planner = Desk {}

test "a pot is carried to its place by hand" {
  var potter = Potter(load_of([:full, :right_half], [jar()]))
  expect potter.press("\r{up}{up}{shift_left}").contains("1 left, 20 back")
  expect potter.press("]").contains("too far out") and potter.spots() == [none]
  _ = potter.press("{right.repeat(7)}\r")
  expect potter.spots() == [Spot { shelf: 1, x: 69, y: -20 }] and potter.app.mode is :browsing
}

test "a low dish can be put down under a rim, but not against the wall" {
  var potter = Potter(load_of([:full], [dish(), placed(bowl(), 0)]))
  expect potter.press("\r{right.repeat(10)}\r").contains("#2 Bowl would be too close to #1 Dish")
  expect potter.spots()[0] is none and potter.app.mode is :holding(_)

  // The bowl's rim reaches 130 mm from its middle.
  _ = potter.press("{right}\r")
  expect potter.spots()[0] == Spot { shelf: 0, x: 110, y: 0 }
}

test "a pot in hand stays in the kiln, and Esc leaves it where it was" {
  var potter = Potter(load_of([:full], [placed(jar(), 0, 30)]))
  _ = potter.press("\r{left.repeat(400)}")
  expect potter.app.shown_plan().pots[0].spot?.x == -260
  expect potter.press(escape).contains("30 right") and potter.app.past.is_empty()
}

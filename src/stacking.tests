// Adding and removing shelves at the keyboard, and the posts that they get.
import ./plan { Spot }
import ./planner { Desk, Planner }
import ./potter { Potter, escape }
import ./samples { empty_kiln, load_of, mug }
import ./workshop { Workshop }

with Planner = Desk {}

// Each shelf's posts, as its own screen gives them, in the order that the shelves were added.
fn Potter.posts(self) -> Text {
  var reader = Potter(@app.load.value), posts = List<Text>()
  for shelf in 0..@app.load.plan.shelves.size {
    reader.app.shelf = shelf
    screen = reader.press("")
    (_, some(rest)) = screen.cut_text(" on ") else panic("it shows no posts: {screen}")
    posts.push(rest.cut_text(" mm posts").0)
  }

  posts.join("; ")
}

test "shelves are added on top, and the screen says what each stands on" {
  var potter = Potter(load_of([], []))
  expect potter.press("").contains("Empty kiln") and potter.press("X").contains("Add a shelf first")
  expect potter.press("f").contains("on 15 mm posts")
  expect potter.press("lr").contains("3 of 3: right half shelf")
  expect potter.press("[[[").contains("1 of 3: full shelf")
  expect potter.press("X").contains("full 0/3 half 2/4")
}

test "a refused change says why, and alters nothing" {
  var potter = Potter(load_of([:full, :full, :full], []))
  before = potter.app.load.plan
  expect potter.press("f").contains("more full shelves than the workshop owns")
  expect potter.app.load.plan == before and potter.app.past.is_empty()
}

test "a new file's scarce 15 mm posts are kept for the shelves that need them" {
  (keys, posts, levels) = each(
    ("ffllf", "25; 25; 15; 15; 15 and 75", [40, 80, 110, 140, 170].list()),
    ("lrlfrf", "25; 15; 25; 25 and 75; 50; 100+15 and 50", [40, 30, 80, 120, 185, 250].list()),
  )
  var potter = Potter(empty_kiln(Workshop.typical()))
  _ = potter.press(keys)
  expect potter.posts() == posts and potter.tops() == levels
}

test "a shelf that a new file's posts can't stand is still refused" {
  var potter = Potter(empty_kiln(Workshop.typical()))
  _ = potter.press("lfll")
  before = copy potter.app.load.plan
  expect potter.press("f").contains("Found no way to stand every shelf on the workshop's posts.")
  expect potter.app.load.plan == before and before.shelves.size == 4
}

test "five shelves that only just fit under the lid stand without wadding" {
  shop = Workshop { ..Workshop.typical(), kiln_height: 170, max_wadding: 5 }
  var potter = Potter(empty_kiln(shop))
  _ = potter.press("ffllf")
  expect potter.tops() == [40, 80, 110, 140, 170] and not potter.printed().contains("wadding")

  potter = Potter(empty_kiln(Workshop { ..shop, kiln_height: 169, max_wadding: 0 }))
  expect potter.press("ffllf").contains("Found no way to stand") and potter.tops().size == 4
}

test "a mug may go on an empty shelf that takes new posts for the whole stack" {
  var potter = Potter(empty_kiln(Workshop.typical(), [mug()]))
  expect potter.press("fllrlfs").contains("Suggestion 1 of 6")
  _ = potter.press(escape)
  potter.app.shelf = 3
  _ = potter.press("\r\r")
  expect potter.spots() == [Spot { shelf: 3, x: 130, y: 0 }]
  expect potter.posts() == "25; 15; 15; 25; 50; 50+15 and 150"
  expect potter.tops() == [40, 70, 100, 80, 165, 245]
}

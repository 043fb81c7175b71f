import ./samples { bowl }

test "a pot's form reads back as that pot" (pot: Pot) {
  expect PotForm.of(pot).pot() == Pot { ..pot, name: "{unicode.trim(pot.name)}", spot: none }
}

test "a measure has to be a whole number of millimetres" {
  form = PotForm { ..PotForm.of(bowl()), rim: each("", "0", "-5", "3001", "12.5", "9".repeat(30)) }
  expect form.pots() fails Invalid { message: "The rim must be a whole number from 1 to 3000." }
}

test "a pot needs a name" {
  form = PotForm { ..PotForm.of(bowl()), name: each("", "  ", "\u{a0}") }
  expect form.pots() fails Invalid { message: "Give it a name." }
}

test "a workshop's form reads back as that workshop" (shop: Workshop) {
  expect WorkshopForm.of(shop).workshop() == shop
}

test "wadding goes up to 10 mm" {
  form = WorkshopForm {
    ..WorkshopForm.of(Workshop.typical()),
    max_wadding: each("", "-1", "11", "2.5"),
  }

  expect form.workshop() fails Invalid {
    message: "The wadding must be a whole number from 0 to 10.",
  }
}

test "posts are listed by count and height" {
  expect read_posts(" 8 x 25,4x100, ") == Map.of_pairs([(25, 8), (100, 4)])
  expect read_posts("").is_empty()
  expect read_posts(
    each("25", "8x25 4x100", "8x25, 2x25", "x25", "8x0", "-1x25", "1000x25")
  ) fails Invalid { .. }
}

// Pasted text often has one of these, and the last can't be seen.
test "a name with a tab or a direction mark in it isn't called missing" {
  form = PotForm { ..PotForm.of(bowl()), name: each("Tea\tbowl", "Tea bowl\u{200e}") }
  expect form.pot().name == "Tea bowl"
}

test "whatever is typed around a word, it's read as a name with that word" (
  before: Text,
  after: Text,
) {
  expect read_name("{before}bowl{after}").contains("bowl")
}

import ./shelves { Leg }

// It takes six posts of 50 mm and two of 25.
const stacked = Shelf {
  span: :full,
  left: Leg { base: 0, lower: 50, upper: 50 },
  right: Leg { base: 25, lower: 50, upper: 25 },
}

test "a shelf's posts are counted over both sides, and can be put back" {
  var spare = Tally.owned_by(Workshop.typical())
  expect spare.has_posts_for(stacked)
  spare.remove_posts_of(stacked)
  expect (spare.count(50), spare.count(25)) == (2, 6) and not spare.has_posts_for(stacked)
  spare.add_posts_of(stacked)
  expect spare == Tally.owned_by(Workshop.typical())
}

test "a height that a tally lacks counts as none" {
  var used = Tally.empty(), other = Tally { by_height: Map.of_pairs([(50, 1), (75, 1)]) }
  used.add_posts_of(stacked)
  expect used.has_all(Tally.empty()) and not used.has_all(other)
  used.lower_to(other, plus: Shelf { span: :left_half, left: Leg { base: 0, lower: 50 } })
  expect [25, 50, 75].map(height => used.count(height)) == [0, 4, 0]
}

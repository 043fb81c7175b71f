import ./shelves { Leg, Span }
import ./solids { Level }

// Shelves are 15 mm thick.
fn shelf(span: Span, base: Level, post: Length) -> Shelf {
  leg = Leg { base, lower: post }
  Shelf {
    span,
    top: base + post + 15,
    left: if span.covers(:left) { leg } else { none },
    right: if span.covers(:right) { leg } else { none },
  }
}

fn stacked(take shelves: List<Shelf>) -> Plan { Plan { ..Plan.starter(), shelves } }

test "no more shelves are used than the workshop owns" {
  var plan = stacked([shelf(:full, 0, 25), shelf(:left_half, 40, 50), shelf(:right_half, 40, 75)])
  (plan.shop.full_shelves, plan.shop.half_shelves) = (1, 2)
  _ = Load.of(plan)
  plan.shop.half_shelves = 1
  expect Load.of(plan) fails :too_few_half_shelves
  plan.shop.full_shelves = 0
  expect Load.of(plan) fails :too_few_full_shelves
}

test "a full shelf takes four posts, and a half shelf three" {
  var plan = stacked([shelf(:full, 0, 25), shelf(:left_half, 40, 25)])
  plan.shop.posts[25] = 7
  _ = Load.of(plan)
  plan.shop.posts[25] = 6
  expect Load.of(plan) fails :too_few_posts(25)
  expect Load.of(stacked([shelf(:full, 0, 26)])) fails :too_few_posts(26)
}

test "both posts of a stacked leg are counted" {
  leg = Leg { base: 0, lower: 50, upper: 50 }
  var plan = stacked([Shelf { span: :full, top: 115, left: leg, right: leg }])
  _ = Load.of(plan)
  plan.shop.posts[50] = 7
  expect Load.of(plan) fails :too_few_posts(50)
}

test "a full shelf over one half shelf needs longer legs at the other side" {
  var plan = stacked([shelf(:left_half, 0, 50), shelf(:full, 65, 100)])
  expect Load.of(plan) fails :not_level(1)
  plan.shelves[1].right = Leg { base: 0, lower: 150 }
  expect Load.of(plan) fails :not_level(1)
  plan.shelves[1].right = Leg { base: 0, lower: 150, upper: 15 }
  _ = Load.of(plan)
  plan.shelves[1].right = none
  expect Load.of(plan) fails :not_level(1)
}

test "a shelf is below the lid" {
  var plan = stacked([shelf(:full, 0, 200)])
  plan.shop.kiln_height = 214
  expect Load.of(plan) fails :too_tall
}

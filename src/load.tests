import ./samples { bowl, jar, placed, spot_on, stood_on }
import ./shelves { Leg, Span }

test "no more shelves are used than the workshop owns" {
  var plan = stood_on([(:full, 25), (:left_half, 50), (:right_half, 75)])
  (plan.shop.full_shelves, plan.shop.half_shelves) = (1, 2)
  _ = Load.of(plan)
  plan.shop.half_shelves = 1
  expect Load.of(plan) fails :too_few_half_shelves
  plan.shop.full_shelves = 0
  expect Load.of(plan) fails :too_few_full_shelves
}

test "a full shelf takes four posts, and a half shelf three" {
  var plan = stood_on([(:full, 25), (:left_half, 25)])
  plan.shop.posts[25] = 7
  _ = Load.of(plan)
  plan.shop.posts[25] = 6
  expect Load.of(plan) fails :too_few_posts(25)
  expect Load.of(stood_on([(:full, 26)])) fails :too_few_posts(26)
}

test "both posts of a stacked leg are counted" {
  leg = Leg { base: 0, lower: 50, upper: 50 }
  var plan = Plan.starter()
  plan.shelves.push(Shelf { span: :full, top: 115, left: leg, right: leg })
  _ = Load.of(plan)
  plan.shop.posts[50] = 7
  expect Load.of(plan) fails :too_few_posts(50)
}

test "a full shelf over one half shelf needs longer legs at the other side" {
  var plan = stood_on([(:left_half, 50), (:full, 100)])
  expect Load.of(plan) fails :not_level(1)
  plan.shelves[1].right = Leg { base: 0, lower: 150 }
  expect Load.of(plan) fails :not_level(1)
  plan.shelves[1].right = Leg { base: 0, lower: 150, upper: 15 }
  _ = Load.of(plan)
  plan.shelves[1].right = none
  expect Load.of(plan) fails :not_level(1)
}

// The full shelf's right legs have 65 mm to make up, and do it with 60 mm posts.
fn wadded() -> Plan {
  var plan = stood_on([(:left_half, 25), (:full, 25)])
  plan.shelves[1].right = Leg { base: 0, lower: 60, pad: 5 }
  plan.shop.posts[60] = 2
  plan.shop.max_wadding = 5
  plan
}

test "posts and pad reach the underside exactly, and no pad is thicker than allowed" {
  var plan = wadded()
  _ = Load.of(plan)
  plan.shop.max_wadding = each(0, 4)
  expect Load.of(plan) fails :wrong_wadding(1)

  plan.shop.max_wadding = 10
  plan.shelves[1].right = Leg { base: 0, lower: 60, pad: each(0, 4, 6) }
  expect Load.of(plan) fails :not_level(1)
}

test "there's no wadding under a half shelf, or at both sides of a full one" {
  var plan = stood_on([(each(Span.all), 25)])
  plan.shop.max_wadding = 10
  edit only = plan.shelves[0]
  only.top += 1
  if edit only.left is some(leg) { leg.pad = 1 }
  if edit only.right is some(leg) { leg.pad = 1 }
  expect Load.of(plan) fails :wrong_wadding(0)
}

test "a shelf is below the lid" {
  var plan = stood_on([(:full, 200)])
  plan.shop.kiln_height = 214
  expect Load.of(plan) fails :too_tall
}

const low_jar = jar(height: 90)

fn problem(stack: Plan, take pots: List<Pot>) -> Problem? {
  _ = Load.of(Plan { ..stack, pots }) catch e { return e }
  none
}

test "pots keep the gap from each other" {
  full = stood_on([(:full, 25)])
  expect problem(full, [placed(low_jar, 0), placed(low_jar, 0, 66, 88)]) is none
  expect problem(full, [placed(low_jar, 0), placed(low_jar, 0, 66, 87)]) == :near_pot(1, 0)
}

test "a pot keeps the gap from the shelf above and from the lid" {
  two = stood_on([(:full, 25), (:full, 100)])
  expect problem(two, [placed(jar(height: 90), 0), placed(jar(height: 515), 1)]) is none
  expect problem(two, [placed(jar(height: 91), 0)]) == :near_shelf(0)
  expect problem(two, [placed(jar(height: 516), 1)]) == :near_lid(0)
}

test "a pot keeps the gap from the posts beside it, but may stand over those under its shelf" {
  two = stood_on([(:full, 25), (:full, 100)])
  expect problem(two, [placed(low_jar, 0, 155)]) is none  // The far right post's middle is at 235.
  expect problem(two, [placed(low_jar, 0, 156)]) == :near_post(0)

  var plan = Plan { ..two, pots: [placed(low_jar, 1, 210)] }
  plan.shop.gap = 50
  _ = Load.of(plan)
}

test "a flaring rim keeps the gap from a pad, as from its post" {
  var plan = stood_on([(:full, 25), (:full, 25)])
  plan.shelves[1].right = Leg { base: 40, lower: 15, pad: 10 }
  (plan.shop.max_wadding, plan.shop.gap) = (10, 1)

  // Without the pad, it could stand 40 mm closer.
  plan.pots = [placed(bowl(20, 260, 24), 0, 84)]
  _ = Load.of(plan)
  plan.pots[0].spot = spot_on(0, 85)
  expect Load.of(plan) fails :near_post(0)
}

test "a tall pot may rise past a half shelf" {
  stepped = stood_on([(:full, 25), (:right_half, 100)])
  expect problem(stepped, [placed(jar(height: 300), 0, -60), placed(low_jar, 1, 60)]) is none
  expect problem(stepped, [placed(jar(height: 300), 0, -59)]) == :near_shelf(0)
}

test "a pot is wholly on a shelf that exists" {
  full = stood_on([(:full, 25)])
  (left, right) = (stood_on([(:left_half, 25)]), stood_on([(:right_half, 25)]))
  expect problem(full, [placed(low_jar, 0, 0, 210)]) is none
  expect problem(full, [placed(low_jar, 0, 0, 211)]) == :off_shelf(0)
  expect problem(left, [placed(low_jar, 0, -60)]) is none
  expect problem(left, [placed(low_jar, 0, -59)]) == :off_shelf(0)
  expect problem(right, [placed(low_jar, 0, -100)]) == :off_shelf(0)
  expect problem(full, [placed(Pot { ..low_jar, rim: 900 }, 0)]) == :off_shelf(0)
  expect problem(Plan.starter(), [placed(low_jar, 0)]) == :off_shelf(0)
}

test "even a waiting pot has a glaze that exists" {
  expect problem(Plan.starter(), [Pot { ..low_jar, glaze: 1 }]) == :unknown_glaze(0)
}

import random { Rng }
import ./changes
import ./drawn { draw_load }
import ./load { Load }
import ./plan { Pot }
import ./samples { beaker, placed, stand_shelf }
import ./shelves { Leg, Side, Span, posts_used, surface }
import ./suggest
import ./workshop { Count, Length }

fn stack(spans: [Span], take pots: List<Pot>) -> Plan {
  Plan { ..Plan.starter(), shelves: spans.map(span => Shelf { span }), pots }
}

// Shelves are 15 mm thick, and the gap is 10 mm.
fn tops(plan: Plan) -> List<Int> {
  Load.of(Plan { ..plan, shelves: pick(plan) }).plan.shelves.map(shelf => Int(shelf.top))
}

test "a shelf gets the shortest single posts that clear the pots" {
  expect tops(stack([:full, :full], [placed(beaker(90), 0)])) == [30, 145]
  expect tops(stack([:full, :full], [placed(beaker(91), 0)])) == [30, 195]
}

test "posts are stacked if none is tall enough, or if single ones would reach the lid" {
  expect tops(stack([:full, :full], [placed(beaker(210), 0)])) == [30, 270]
  expect tops(stack([:full, :full], [placed(beaker(91), 0), placed(beaker(500), 1)])) == [30, 160]
}

test "a half shelf ignores a tall pot at the other side" {
  expect tops(
    stack([:full, :right_half], [placed(beaker(300), 0, -100), placed(beaker(60), 0, 100)])
  ) == [30, 120]
  expect tops(stack([:full, :right_half], [placed(beaker(300), 0, -49)])) == [30, 395]
}

test "a full shelf is levelled over a half shelf and a tall pot" {
  plan = stack(
    [:full, :right_half, :full],
    [placed(beaker(200), 0, -100), placed(beaker(90), 0, 100), placed(beaker(60), 1, 100)],
  )
  expect tops(plan) == [30, 145, 260]
}

test "a full shelf is stacked at one side rather than both, even if that's higher" {
  var plan = stack([:left_half, :full], [placed(beaker(30), 0, -100)])
  plan.shop.posts = Map.of_pairs([(15, 3), (20, 4), (35, 4), (100, 2)])
  expect tops(plan) == [30, 115]
  plan.shop.posts[100] = 0
  expect tops(plan) == [30, 85]
}

test "of two ways to one height, the thinner pad wins" {
  var plan = stack([:left_half, :full], [])
  plan.shop.max_wadding = 10
  plan.shop.posts = Map.of_pairs([(20, 5), (47, 2), (53, 2), (50, 2)])
  expect pick(plan)[1].right == Leg { base: 0, lower: 53, pad: 2 }
}

test "a lower shelf gives up its shortest posts to spare a higher one its wadding" {
  var plan = stack([:left_half, :full], [])
  plan.shop.max_wadding = 10
  plan.shop.posts = Map.of_pairs([(20, 3), (25, 2), (57, 2), (70, 3), (110, 2)])
  expect tops(plan) == [85, 125]
  plan.shop.posts[110] = 0
  expect tops(plan) == [35, 75]
}

test "a pad may be what clears a pot, where taller posts would reach the lid" {
  var plan = stack([:left_half, :right_half, :full], [placed(beaker(45), 1, 100)])
  plan.shop.posts = Map.of_pairs([(10, 3), (15, 3), (50, 4), (200, 4)])
  plan.shop.kiln_height = 95
  expect pick(plan) fails :too_tall
  plan.shop.max_wadding = 5
  expect tops(plan) == [30, 25, 95]
}

test "a raised shelf goes up to the next posts" {
  var plan = stack([:full], [])
  plan.shelves[0].raised_to = 41
  expect tops(plan) == [65]
}

test "a lower shelf gives up posts that a higher one needs" {
  var plan = stack([:full, :left_half], [placed(beaker(90), 0, -100)])
  plan.shop.posts = Map.of_pairs([(100, 4), (40, 2), (45, 2), (5, 2)])
  expect tops(plan) == [60, 175]
}

test "it says whether height or posts ran out" {
  expect pick(
    stack([:full, :full], [placed(beaker(300), 0), placed(beaker(330), 1)])
  ) fails :too_tall
  expect pick(stack([:full, :full], [placed(beaker(400), 0)])) fails :no_posts_found

  var plan = stack([:full, :full], [])
  plan.shop.posts = Map.of_pairs([(50, 7)])
  expect pick(plan) fails :no_posts_found
}

// With 15 mm posts under the first half shelf, no later posts can bring the two sides level.
test "a full shelf is levelled over a long run of half shelves" {
  halves: List<Span> = [:left_half, :right_half, :left_half, :right_half, :left_half, :right_half]
  var plan = stack([Span.full] + halves + [Span.full], [])
  plan.shop.half_shelves = 6
  expect tops(plan) == [30, 70, 70, 135, 135, 225, 225, 255]
}

// Each single half shelf takes some 25 mm posts to level, and the lowest shelves would use them up.
test "posts are kept back for a high shelf that takes wadding" {
  stepped: List<Span> = [:left_half, :full, :left_half, :right_half, :full, :right_half, :full]
  var plan = stack([Span.full, Span.full] + stepped, [])
  plan.shop = Workshop {
    ..plan.shop,
    shelf_thickness: 18,
    kiln_height: 1500,
    full_shelves: 5,
    posts: Map.of_pairs([(25, 12), (50, 12), (100, 16), (150, 16), (200, 12)]),
    max_wadding: 10,
  }

  expect tops(plan).size == 9
}

// Every way to stand shelf `index` level on the shelves before it, as high as it's been raised. A
// full shelf's lower side may be made up with wadding.
fn ways_to_stand(plan: Plan, index: Size) -> List<Shelf> {
  var legs = List<Leg?>()
  for lower in plan.shop.posts.keys() {
    legs.push(Leg { base: 0, lower })
    for upper in plan.shop.posts.keys() {
      if upper <= lower { legs.push(Leg { base: 0, lower, upper }) }
    }
  }

  span = plan.shelves[index].span
  absent: List<Leg?> = [none]
  var ways = List<Shelf>()
  for left in if span.covers(:left) { legs } else { absent } {
    for right in if span.covers(:right) { legs } else { absent } {
      var shelf = Shelf { ..plan.shelves[index], left, right }, ends = Set<Int>()
      if edit shelf.left is some(leg) { leg.base = surface(plan.shelves[..index], :left) }
      if edit shelf.right is some(leg) { leg.base = surface(plan.shelves[..index], :right) }
      for side in Side.all {
        if shelf.leg(side) is some(leg) { ends.add(leg.base + leg.height()) }
      }

      end = ends.keys().max() else panic("a shelf has legs")
      if ends.any(other => end - other > plan.shop.max_wadding) { continue }
      if edit shelf.left is some(leg) { leg.pad = end - leg.base - leg.height() }
      if edit shelf.right is some(leg) { leg.pad = end - leg.base - leg.height() }

      shelf.top = end + plan.shop.shelf_thickness
      if shelf.top >= shelf.raised_to { ways.push(shelf) }
    }
  }

  ways
}

// Whether any legs at all make the plan a Load, from shelf `index` up.
fn can_stand(take plan: Plan, index: Size) -> Bool {
  pots = plan.pots.filter(pot => pot.spot is some(spot) and spot.shelf < index)
  _ = Load.of(Plan { ..plan, shelves: plan.shelves[..index], pots }) catch _ { return false }
  if index == plan.shelves.size { return true }

  for shelf in ways_to_stand(plan, index) {
    plan.shelves[index] = shelf
    if can_stand(plan, index + 1) { return true }
  }

  false
}

// Single posts come before stacked ones, then short ones before tall, and then thin pads before
// thick.
fn is_better(shelf: Shelf, other: Shelf) -> Bool {
  (stacked, other_stacked) = (upper_posts(shelf).size, upper_posts(other).size)
  if stacked != other_stacked { return stacked < other_stacked }
  shelf.top < other.top or (shelf.top == other.top and wadding(shelf) < wadding(other))
}

fn wadding(shelf: Shelf) -> Int { max(shelf.left?.pad else 0, shelf.right?.pad else 0) }

fn upper_posts(shelf: Shelf) -> List<Length> {
  [shelf.left, shelf.right].filter_map(leg => leg?.upper)
}

// There's wadding only if the stack can't stand without it, and no shelf could have had better
// posts and left a way for the later ones to stand.
fn expect_best_posts(take plan: Plan) {
  bare = Plan { ..plan, shop: Workshop { ..plan.shop, max_wadding: 0 } }
  if plan.shelves.any(shelf => wadding(shelf) > 0) {
    expect not can_stand(bare, 0)
  } else {
    plan = bare
  }

  for index, picked in plan.shelves {
    expect picked.top >= picked.raised_to
    for shelf in ways_to_stand(plan, index).filter(way => is_better(way, picked)) {
      var other = plan
      other.shelves[index] = shelf
      expect not can_stand(other, index + 1)
    }
  }
}

type Owned = Int where 2 <= it <= 9
type Tallness = Int where 1 <= it <= 110

test "posts are found for a small stack whenever any would do" (
  spans: [Span; 3],
  heights: [Tallness; 3],
  are_left: [Bool; 3],
  owned: [Owned; 3],
  spare_height: u8,
  max_wadding: Wadding,
) {
  set_time_limit(120s)
  var plan = stack(spans, List.filled_by(3, index => {
    is_left = spans[index] is :left_half or (spans[index] is :full and are_left[index])
    placed(beaker(heights[index]), index, if is_left { -100 } else { 100 })
  }))

  plan.shop.posts = Map.of_pairs([(15, owned[0]), (50, owned[1]), (100, owned[2])])
  plan.shop.kiln_height = 200 + spare_height
  plan.shop.max_wadding = max_wadding

  shelves = pick(plan) catch _ {
    expect not can_stand(plan, 0)
    return
  }

  expect_best_posts(Load.of(Plan { ..plan, shelves }).plan)
}

test "with a shelf held at any level, the best posts are found whenever any would do" (seed: u64) {
  set_time_limit(120s)
  var rng = random.new(seed)
  var plan = draw_load(edit rng, 5).plan
  plan.shelves[rng.below(plan.shelves.size)].raised_to = rng.below(plan.shop.kiln_height * 2 / 3)

  shelves = pick(plan) catch _ {
    expect not can_stand(plan, 0)
    return
  }

  expect_best_posts(Load.of(Plan { ..plan, shelves }).plan)
}

type Change =
  | raise
  | let_down
  | add_shelf
  | remove_shelf
  | resize_pot
  | take_off
  | delete_pot
  | suggest
  | restock
  | limit_wadding
  | unload
  | fire

// `shelf` and `pot` are the ones that the potter has chosen.
fn make(edit rng: Rng, load: Load, change: Change, shelf: Size, pot: Size) -> Load {
  match change {
    :raise => changes.raise_shelf(load, shelf)
    :let_down => changes.hold_shelf_at(load, shelf, 0)
    :add_shelf => changes.add_shelf(load, Span.all[rng.below(3)])
    :remove_shelf => changes.remove_shelf(load, shelf)
    :resize_pot =>
      changes.replace_pot(load, pot, Pot { ..load.plan.pots[pot], height: rng.between(5, 180) })
    :take_off => changes.move_pot(load, pot, none)
    :delete_pot => changes.remove_pot(load, pot)
    :suggest => {
      options = suggest.for_pot(load, load.plan.waiting().first() else return load)
      rng.choice(options) else load
    }
    :restock => {
      var shop = load.plan.shop
      shop.posts[shop.posts.keys()[rng.below(shop.posts.size)]] = rng.between(0, 18)
      changes.set_workshop(load, shop)
    }
    :limit_wadding =>
      changes.set_workshop(load, Workshop { ..load.plan.shop, max_wadding: rng.between(0, 10) })
    :unload => changes.unload(load)
    :fire => changes.finish_firing(load)
  }
}

test "after every change, each shelf has the best posts" (seed: u64, steps: [Change; 6]) {
  set_time_limit(120s)
  var rng = random.new(seed)
  var load = draw_load(edit rng, 6)
  for change in steps {
    if load.plan.shelves.is_empty() or load.plan.pots.is_empty() { return }
    (shelf, pot) = (rng.below(load.plan.shelves.size), rng.below(load.plan.pots.size))
    load = make(edit rng, load, change, shelf, pot) catch _ { continue }
    expect_best_posts(load.plan)
  }
}

test "a shelf stays as high as it was raised, until it's let down or the kiln is emptied" (
  seed: u64,
  steps: [Change; 8],
) {
  set_time_limit(120s)
  var rng = random.new(seed)
  var load = draw_load(edit rng, 6)
  held = rng.below(load.plan.shelves.size)
  load = changes.raise_shelf(load, held) catch _ { return }
  level = load.plan.shelves[held].top

  for change in steps {
    if load.plan.pots.is_empty() { return }
    (shelf, pot) = (rng.below(load.plan.shelves.size), rng.below(load.plan.pots.size))
    if change is :unload | :fire or (change is :let_down and shelf == held) { continue }
    if change is :remove_shelf and shelf <= held { continue }
    load = make(edit rng, load, change, shelf, pot) catch _ { continue }
    expect load.plan.shelves[held].top >= level
  }
}

// Posts as they're sold, in steps of 25 mm or of an inch, with a short one for the lowest shelf.
const post_sets: List<List<Length>> = [
  [15, 25, 50, 75, 100, 150, 200],
  [10, 20, 50, 100, 150, 200],
  [13, 25, 51, 76, 102, 127, 152, 203],
]

// Adds a shelf on single posts, and often a pot under it that it clears.
fn build_up(edit rng: Rng, edit plan: Plan, span: Span, height: Length) {
  for side in Side.all.filter(side => span.covers(side)) {
    below = plan.shelves.find_last_where(other => other.span.covers(side)) else continue
    if height > 20 and rng.chance(0.6) {
      x = if side is :left { -100 } else { 100 }
      plan.pots.push(placed(beaker(rng.between(10, height - plan.shop.gap)), below, x))
    }
  }

  stand_shelf(edit plan, span, height)
}

// Up to twelve shelves that are known to stand: runs of half shelves, between full ones. The
// workshop has the posts for that, and a few more.
fn draw_tall_stack(edit rng: Rng) -> Load {
  heights = post_sets[rng.below(post_sets.size)]
  var plan = stack([], [])
  plan.shop = Workshop { ..plan.shop, kiln_height: 3000, full_shelves: 4, half_shelves: 8 }
  build_up(edit rng, edit plan, :full, heights[0])
  for pairs in [rng.between(1, 3), rng.between(0, 1), 0] {
    var legs = List.filled_by(pairs, _ => heights[rng.below(heights.size)])
    for span in [Span.left_half, Span.right_half] {
      rng.shuffle(edit legs)
      for height in legs { build_up(edit rng, edit plan, span, height) }
    }

    build_up(edit rng, edit plan, :full, heights[rng.below(heights.size)])
  }

  with_few_posts_to_spare(edit rng, plan, heights)
}

fn with_few_posts_to_spare(edit rng: Rng, take plan: Plan, heights: [Length]) -> Load {
  plan.shop.kiln_height = surface(plan.shelves, :left) + rng.between(20, 200)
  plan.shop.posts = Map.of(heights, height => {
    (height, Count(max(posts_used(plan.shelves, height), 4) + rng.between(0, 4)))
  })

  Load.of(plan)
}

// These are too tall to try every leg. The search may still give up on one of the very tallest, so
// the seed is fixed.
test "posts are found for tall stacks that are known to stand" {
  set_time_limit(120s)
  var rng = random.new(1)
  loads = List.filled_by(500, _ => draw_tall_stack(edit rng))
  refused = loads.filter(load => {
    shelves = pick(load.plan) catch _ { return true }
    _ = Load.of(Plan { ..load.plan, shelves })
    false
  })

  expect refused.size <= 1 and refused.all(load => load.plan.shelves.size >= 10)
}

// Up to ten shelves that are known to stand with wadding: full ones, each over a single half shelf
// or a pair. The workshop has the inch posts for that, and a few more.
fn draw_wadded_stack(edit rng: Rng) -> Load {
  heights = post_sets[2]
  var plan = stack([], [])
  plan.shop = Workshop {
    ..plan.shop,
    kiln_height: 3000,
    shelf_thickness: 19,
    full_shelves: 4,
    half_shelves: 6,
    posts: Map.of(heights, height => (height, Count(1))),
    max_wadding: rng.between(7, 10),
  }

  build_up(edit rng, edit plan, :full, heights[0])
  for _ in 0..3 {
    height = heights[rng.between(1, 3)]
    for span in rng.sample([Span.left_half, Span.right_half], rng.between(1, 2)) {
      build_up(edit rng, edit plan, span, height)
    }

    plan.shelves.push(Shelf { span: :full })
    last = plan.shelves.size - 1
    ways = ways_to_stand(plan, last).filter(way => upper_posts(way).is_empty())
    plan.shelves[last] = rng.choice(ways) else panic("inch posts are within a pad of level")
  }

  with_few_posts_to_spare(edit rng, plan, heights)
}

test "posts and pads are found for tall stacks that are known to stand with wadding" {
  set_time_limit(120s)
  var rng = random.new(1)
  for _ in 0..200 {
    plan = draw_wadded_stack(edit rng).plan
    expect tops(plan).size == plan.shelves.size
  }
}

// Stands the shelves on drawn posts, unless it comes to one that those left over can't stand.
fn stand_anyhow(edit rng: Rng, take plan: Plan) -> Plan? {
  for index in 0..plan.shelves.size {
    ways = ways_to_stand(plan, index).filter(way => {
      shelves = plan.shelves[..index] + [way]
      way.top <= plan.shop.kiln_height
        and plan.shop.posts.all((height, owned) => posts_used(shelves, height) <= owned)
    })

    // Tall legs soon reach the lid, so low ones are likelier.
    low = ways.sorted_by(way => way.top).first_items(rng.between(1, 20))
    plan.shelves[index] = try rng.choice(low)
  }

  plan
}

// All of a new file's shelves, in any order that's been found to stand.
fn draw_new_file_shelves(edit rng: Rng) -> Plan {
  loop {
    var spans = List.filled(3, Span.full)
    for _ in 0..4 {
      spans.push(if rng.chance(0.5) { :left_half } else { :right_half })
    }

    rng.shuffle(edit spans)
    for _ in 0..30 {
      if stand_anyhow(edit rng, stack(spans, [])) is some(plan) { return plan }
    }
  }
}

// Such a stack, with some shelves held where they are, and pots that often only just fit.
fn draw_new_file_stack(edit rng: Rng) -> Load {
  var plan = draw_new_file_shelves(edit rng)
  share_with_pots = rng.float()
  for index, shelf in copy plan.shelves {
    if rng.chance(0.1) { plan.shelves[index].raised_to = shelf.top }
    for side in Side.all.filter(side => shelf.span.covers(side)) {
      above = plan.shelves[index + 1..].first_where(other => other.span.covers(side))
      ceiling = above.map(it => it.top - plan.shop.shelf_thickness) else plan.shop.kiln_height
      tallest = ceiling - shelf.top - plan.shop.gap
      if tallest < 1 or not rng.chance(share_with_pots) { continue }
      height = if rng.chance(0.5) { tallest } else { rng.between(1, tallest) }
      plan.pots.push(placed(beaker(height), index, if side is :left { -100 } else { 100 }))
    }
  }

  Load.of(plan)
}

// These are too tall to try every leg, so the picked posts are compared with the drawn ones.
test "a new file's posts are found for any stack that they stand, and are no worse" (seed: u64) {
  set_time_limit(120s)
  var rng = random.new(seed)
  for _ in 0..5 {
    drawn = draw_new_file_stack(edit rng).plan
    picked = Load.of(Plan { ..drawn, shelves: pick(drawn) }).plan
    for index, shelf in picked.shelves {
      expect shelf.top >= shelf.raised_to and not is_better(drawn.shelves[index], shelf)
      if drawn.shelves[index] != shelf { break }
    }
  }
}

// How many times a shelf is refused for want of posts, over every way to go on from this load.
fn count_refusals(load: Load) -> Int {
  Span.all.sum(span => {
    taller = changes.add_shelf(load, span) catch problem {
      return if problem is :no_posts_found { 1 } else { 0 }
    }

    count_refusals(taller)
  })
}

// That's how many can't stand, by a search of every leg that takes too long to repeat here.
test "of all the orders of adding a new file's shelves, just 44 end in a refusal" {
  set_time_limit(120s)
  expect count_refusals(Load.of(Plan.starter())) == 44
}

type Drawn = small | tall | wadded | new_file

test "the search never turns back from the lower shelves of a stack that stands" (
  seed: u64,
  kind: Drawn,
) {
  set_time_limit(120s)
  var rng = random.new(seed)
  load = match kind {
    :small => draw_load(edit rng, 6)
    :tall => draw_tall_stack(edit rng)
    :wadded => draw_wadded_stack(edit rng)
    :new_file => draw_new_file_stack(edit rng)
  }

  plan = load.plan
  var search = Search.new(plan, plan.shop.max_wadding)
  for shelf in plan.shelves {
    expect lookahead.may_fit_under_lid(search.stack)
    expect lookahead.may_stand_level(search.stack, search.spare)
    expect lookahead.may_level_each_stretch(search.stack, search.spare)
    if edit search.effort is :exhaustive(known) {
      expect lookahead.may_have_enough_posts(edit search.stack, search.spare, edit known)
    }

    expect search.spare.has_posts_for(shelf)
    search.stack.chosen.push(shelf)
    search.spare.remove_posts_of(shelf)
  }
}

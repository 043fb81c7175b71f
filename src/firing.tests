import random
import ./drawn { draw_climb, draw_load, loaded, with_only_stars_waiting, with_rivals }
import ./measure
import ./plan { Pot }
import ./printed { read_plan }
import ./report
import ./samples {
  blue, dish, empty_kiln, jar, load_of, mug, narrow_dish, placed, plate, starred, tops, with_tier,
}
import ./workshop { Length, Workshop }
import ./zones { Cell }

fn empty_shelves(load: Load) -> List<Size> {
  used = load.plan.pots.filter_map(pot => pot.spot?.shelf)
  List.filled_by(load.plan.shelves.size, shelf => Size(shelf)).filter(shelf => not used.has(shelf))
}

test "a bare kiln gets a shelf for a pot, and a half shelf if that's all there is" {
  (full_shelves, span) = each((3, Span.full), (0, Span.left_half))
  planned = plan(empty_kiln(Workshop { ..Workshop.typical(), full_shelves }, [plate(240)]))
  expect planned.plan.waiting().is_empty()
    and planned.plan.shelves.map(shelf => shelf.span) == [span]
}

test "twelve plates get shelves of their own, and none is left empty" {
  planned = plan(empty_kiln(Workshop.typical(), List.filled(12, plate(240))))
  expect loaded(planned).1 >= 8 and empty_shelves(planned).is_empty()
  expect loaded(plan(planned)).1 >= loaded(planned).1
}

test "an empty shelf is added if only that lifts a dish into the hot tier" {
  var start = load_of([], [narrow_dish(blue)]).plan
  start.shop = Workshop { ..start.shop, half_shelves: 0, posts: Map.of_pairs([(150, 16)]) }
  planned = plan(with_tier(Load.of(start), :top, :hot))
  expect planned.plan.shelves.map(shelf => shelf.span) == [:full, :full]
  expect empty_shelves(planned) == [0] and 453 <= tops(planned)[1] <= 660
}

// No two shelves reach its top tier.
fn short_post_workshop() -> Workshop {
  Workshop {
    ..Workshop.typical(),
    full_shelves: 1,
    half_shelves: 6,
    posts: Map.of_pairs([(25, 12), (50, 12), (75, 12), (100, 12)]),
  }
}

test "three half shelves lift a starred cup into the hot tier, even if just its right is hot" {
  cup = starred(Pot { name: "Cup", foot: 50, rim: 80, height: 65, glaze: blue })
  var start = load_of([], [cup]).plan
  start.shop = short_post_workshop()
  for column in each(0, 4)..8 {
    for row in 0..8 { start.zones.paint(Cell { tier: :top, row, column }, :hot) }
  }

  planned = plan(Load.of(start)).plan
  expect planned.waiting().is_empty() and planned.is_in_range(planned.pots[0])
  expect planned.shelves.size == 3
}

fn batch(count: Size, foot: Length, rim: Length, height: Length) -> List<Pot> {
  List.filled(count, Pot { ..dish(), foot, rim, height })
}

fn studio_load(are_plates_starred: Bool) -> Load {
  var shop = Workshop { ..Workshop.typical(), full_shelves: 4, max_wadding: 5 }
  for height in shop.posts.keys() { shop.posts[height] = 12 }
  empty_kiln(
    shop,
    [
      batch(16, 80, 85, 100),
      batch(12, 60, 150, 70),
      batch(6, 150, 250, 25).map(pot => Pot { ..pot, is_starred: are_plates_starred }),
      batch(2, 90, 280, 100),
      batch(4, 120, 100, 170),
      batch(2, 100, 70, 260),
      batch(14, 45, 60, 20),
      batch(8, 50, 110, 75),
    ].flatten(),
  )
}

test "at least 52 of a studio's 64 pots go in" {
  set_time_limit(120s)
  expect loaded(plan(studio_load(are_plates_starred: false))).1 >= 52
}

test "with its plates starred, all six go in, and at least 44 pots in all" {
  set_time_limit(120s)
  (plates, pots) = loaded(plan(studio_load(are_plates_starred: true)))
  expect plates == 6 and pots >= 44
}

test "empty shelves go, raised or not, even when no pot is waiting" {
  var load = load_of([:full, :full, :full], [placed(mug(), 1)])
  if each(false, true) { load = changes.raise_shelf(load, 0) }
  planned = plan(load)
  expect tops(planned) == [30] and planned.plan.pots == [placed(mug(), 0)]
  expect plan(load_of([:full, :left_half], [])).plan.shelves.is_empty()
}

test "an empty shelf stays if a pot would sink out of range without it" {
  low = changes.hold_shelf_at(load_of([:full, :full], [placed(jar(blue), 1)]), 0, 215)
  load = with_tier(low, :middle, :hot)
  expect tops(load) == [215, 245] and plan(load).plan == load.plan

  // Nor may a pot that's out of range already be moved to where it still is.
  expect plan(low).plan == low.plan
}

test "no shelf is added if its posts would let a pot sink out of range" {
  var start =
    changes.hold_shelf_at(load_of([:full], [placed(jar(blue), 0), plate(500)]), 0, 240).plan
  start.shelves[0].raised_to = 0
  load = with_tier(Load.of(start), :middle, :hot)
  expect load.plan.is_in_range(load.plan.pots[0]) and plan(load).plan == load.plan
}

// A partly loaded kiln or an empty one, with too many pots for its shelves. It has few shelves to
// spare, and the pots that wait are wide ones, since A tries so many stacks and spots.
fn draw_start(seed: u64) -> Load {
  var rng = random.new(seed)
  var load = draw_load(edit rng, 2)
  if rng.chance(0.4) {
    load = changes.unload(load) catch _ { load }
  }

  for index in load.plan.waiting().reversed() {
    load = changes.remove_pot(load, index) catch _ { continue }
  }

  for shelf in reverse 0..load.plan.shelves.size {
    if rng.chance(0.4) {
      load = changes.remove_shelf(load, shelf) catch _ { continue }
    }
  }

  var start = load.plan
  full = start.shelves.count(shelf => shelf.span is :full)
  start.shop.full_shelves = max(full, rng.between(1, 2))
  start.shop.half_shelves = max(start.shelves.size - full, rng.between(0, 2))

  // A file may have any posts that stand, and picking them again may then put a pot out of range.
  if rng.chance(0.3) {
    for edit shelf in start.shelves { shelf.raised_to = 0 }
  }

  with_rivals(edit rng, Load.of(start), 5)
}

// Whether every pot that's somewhere new is in range. It doesn't use the check that A does.
fn moves_only_into_range(before: Load, after: Load) -> Bool {
  every index, now in after.plan.pots {
    after.plan.solid(now) == before.plan.solid(before.plan.pots[index])
      or after.plan.is_in_range(now)
  }
}

// Checks what NOTES.md says must hold of A, measuring it in the plan that would be printed.
fn expect_fair(before: Load, after: Load) {
  (was, now) = (read_plan(report.lines(before)), read_plan(report.lines(after)))
  measure.expect_sound_suggestion(before.plan.shop, before.plan.zones, was, now)

  for index, pot in before.plan.pots {
    from = pot.spot else continue
    to = after.plan.pots[index].spot else panic("it was taken off")
    (shelf, kept) = (before.plan.shelves[from.shelf], after.plan.shelves[to.shelf])
    expect (to.x, to.y) == (from.x, from.y) and to.shelf <= from.shelf
    expect kept.span == shelf.span and kept.top >= shelf.raised_to
  }
}

fn expect_nothing_left_to_do(load: Load) {
  for shelf in empty_shelves(load) {
    for index in load.plan.waiting() {
      offers = suggest.for_pot(load, index)
      expect not offers.any(after => after.plan.pots[index].spot?.shelf == shelf)
    }

    fewer = changes.remove_shelf(load, shelf) catch _ { continue }
    expect not moves_only_into_range(load, fewer)
  }

  for span in Span.all {
    taller = changes.add_shelf(load, span) catch _ { continue }
    for index in load.plan.waiting() {
      for after in suggest.for_pot(taller, index) {
        is_on_top = after.plan.pots[index].spot?.shelf == load.plan.shelves.size
        expect not is_on_top or not moves_only_into_range(load, after)
      }
    }
  }
}

// Of two plans, the better has more starred pots in the kiln, then more pots, then fewer shelves.
// It's the higher here. This doesn't use stars.rank, which is what A goes by.
fn merit(load: Load) -> (Int, Int, Int) {
  (loaded(load).0, loaded(load).1, -load.plan.shelves.size)
}

fn expect_no_worse_than_one_kind_of_shelf(load: Load, planned: Load) {
  for span in Span.all {
    var stack = Load.of(Plan { ..load.plan, shelves: [] })
    loop {
      expect merit(planned) >= merit(suggest.for_all(stack))
      stack = changes.add_shelf(stack, span) catch _ { break }
    }
  }
}

// One test checks all of this, since planning takes most of its time.
test "in any kiln, A is fair, puts stars first, is no worse than S and leaves nothing to do" (
  seed: u64,
) {
  set_time_limit(120s)
  load = draw_start(seed)
  planned = plan(load)
  expect_fair(load, planned)
  expect_nothing_left_to_do(planned)
  expect loaded(planned).0 >= loaded(plan(with_only_stars_waiting(load))).0
  expect merit(planned) > merit(load) or planned.plan == load.plan
  expect merit(planned) >= merit(suggest.for_all(load))
  if loaded(load).1 == 0 { expect_no_worse_than_one_kind_of_shelf(load, planned) }
}

test "where it takes several shelves to reach a glaze's heat, A is no worse than S on one kind" (
  seed: u64,
) {
  set_time_limit(120s)
  var rng = random.new(seed)
  load = draw_climb(edit rng)
  planned = plan(load)
  expect_no_worse_than_one_kind_of_shelf(load, planned)
  expect_fair(load, planned)
  expect_nothing_left_to_do(planned)
  expect loaded(planned).0 >= loaded(plan(with_only_stars_waiting(load))).0
}

test "the same start gives the same plan, in whatever order the stacks are tried" {
  shop = Workshop { ..Workshop.typical(), full_shelves: 0, half_shelves: 1 }

  // The left half and the right are as good as each other.
  load = empty_kiln(shop, [plate(240)])
  expect simulate(only: [], () => plan(load)).plan == plan(load).plan
}

import random { Rng }
import ./drawn { draw_load, loaded, with_rivals }
import ./measure
import ./printed { read_plan }
import ./report
import ./samples { blue, copper, dish, empty_kiln, jar, load_of, mug, plate, tops }
import ./workshop { Workshop }
import ./zones { Heat, Tier }

fn on(shelf: Size, take pot: Pot, x: Int = 0) -> Pot {
  Pot { ..pot, spot: Spot { shelf, x, y: 0 } }
}

fn with_tier(load: Load, tier: Tier, heat: Heat) -> Load {
  var zones = load.plan.zones
  zones.paint_tier(tier, heat)
  changes.set_zones(load, zones)
}

fn empty_shelves(load: Load) -> List<Size> {
  used = load.plan.pots.filter_map(pot => pot.spot?.shelf)
  List.filled_by(load.plan.shelves.size, shelf => Size(shelf)).filter(shelf => not used.has(shelf))
}

test "a bare kiln gets a shelf for a pot, and a half shelf if that's all there is" {
  (full_shelves, span) = each((3, Span.full), (0, Span.left_half))
  planned = plan(empty_kiln(Workshop { ..Workshop.typical(), full_shelves }, [plate(240)]))
  expect planned.plan.waiting().is_empty()
    and planned.plan.shelves.map(shelf => shelf.span) == [span]
}

test "empty shelves go, raised or not, even when no pot is waiting" {
  var load = load_of([:full, :full, :full], [on(1, mug())])
  if each(false, true) { load = changes.raise_shelf(load, 0) }
  planned = plan(load)
  expect tops(planned) == [30] and planned.plan.pots == [on(0, mug())]
  expect plan(load_of([:full, :left_half], [])).plan.shelves.is_empty()
}

test "an empty shelf stays if a pot would sink out of range without it" {
  low = changes.hold_shelf_at(load_of([:full, :full], [on(1, jar(blue))]), 0, 215)
  load = with_tier(low, :middle, :hot)
  expect tops(load) == [215, 245] and plan(load).plan == load.plan

  // Nor may a pot that's out of range already be moved to where it still is.
  expect plan(low).plan == low.plan
}

test "moving a placed pot, or changing its shelf, is noticed" {
  before = load_of([:full, :full, :full], [on(1, dish()), on(2, dish(), 99), jar(blue)]).plan
  expect keeps_placed_pots(before, changes.remove_shelf(Load.of(before), 0).plan)

  var after = copy before
  match each(0..7) {
    0 => after.pots[0].spot = none
    1 => after.pots[0] = on(1, dish(), 1)
    2 => after.pots[0] = on(2, dish())
    3 => (after.pots[0], after.pots[1]) = (on(2, dish()), on(1, dish(), 99))
    4 => after.shelves[2].span = :right_half
    5 => after.pots[2] = on(0, jar(blue))
    else => after.pots[2].is_starred = true
  }

  expect not keeps_placed_pots(before, after)
}

// A partly loaded kiln or an empty one, with shelves to spare and too many pots for them.
fn draw_start(seed: u64) -> Load {
  var rng = random.new(seed)
  var load = draw_load(edit rng, 2)
  if rng.chance(0.4) {
    load = changes.unload(load) catch _ { load }
  }

  for shelf in reverse 0..load.plan.shelves.size {
    if rng.chance(0.4) {
      load = changes.remove_shelf(load, shelf) catch _ { continue }
    }
  }

  with_rivals(edit rng, load, 5)
}

// Whether every pot that's somewhere new is in range. It doesn't use the check that A does.
fn moves_only_into_range(before: Load, after: Load) -> Bool {
  every index, now in after.plan.pots {
    after.plan.solid(now) == before.plan.solid(before.plan.pots[index])
      or after.plan.is_in_range(now)
  }
}

// Checks what NOTES.md says must hold of A, measuring it in the plan that would be printed.
fn expect_fair(before: Load, after: Load) {
  shop = before.plan.shop
  (was, now) = (read_plan(report.lines(before)), read_plan(report.lines(after)))
  measure.expect_moved_pots_in_range(shop, before.plan.zones, was, now)
  measure.expect_pots_on_shelves(shop, now)
  measure.expect_gaps_kept(shop, now)

  for index, pot in before.plan.pots {
    from = pot.spot else continue
    to = after.plan.pots[index].spot else panic("it was taken off")
    (shelf, kept) = (before.plan.shelves[from.shelf], after.plan.shelves[to.shelf])
    expect (to.x, to.y) == (from.x, from.y) and to.shelf <= from.shelf
    expect kept.span == shelf.span and kept.top >= shelf.raised_to
  }
}

fn expect_nothing_left_to_do(load: Load) {
  for shelf in empty_shelves(load) {
    for index in load.plan.waiting() {
      offers = suggest.for_pot(load, index)
      expect not offers.any(after => after.plan.pots[index].spot?.shelf == shelf)
    }

    fewer = changes.remove_shelf(load, shelf) catch _ { continue }
    expect not moves_only_into_range(load, fewer)
  }

  for span in Span.all {
    taller = changes.add_shelf(load, span) catch _ { continue }
    for index in load.plan.waiting() {
      for after in suggest.for_pot(taller, index) {
        is_on_top = after.plan.pots[index].spot?.shelf == load.plan.shelves.size
        expect not is_on_top or not moves_only_into_range(load, after)
      }
    }
  }
}

// Higher is better, by the ticket's words.
fn merit(load: Load) -> (Int, Int, Int) {
  (loaded(load).0, loaded(load).1, -load.plan.shelves.size)
}

test "in any kiln, A is fair, no worse than S, and leaves nothing that a key would mend" (
  seed: u64,
) {
  set_time_limit(120s)
  load = draw_start(seed)
  planned = plan(load)
  expect_fair(load, planned)
  expect_nothing_left_to_do(planned)
  expect merit(planned) >= merit(suggest.for_all(load))
  expect merit(planned) > merit(load) or planned.plan == load.plan
}

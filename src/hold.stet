// A pot in the potter's hand. It can be moved through places where it can't be put down.
import ./changes
import ./load { Load }
import ./plan { Plan, Spot }
import ./report
import ./zones

pub data Hold {
  pot: Size,
  spot: Spot,
  // The plan with the pot at `spot`. Unless that's refused, its posts have been picked again.
  preview: Frozen<Plan>,
  refusal: Text?,
}

pub fn Hold.at(load: Load, pot: Size, spot: Spot) -> Hold {
  moved = changes.move_pot(load, pot, spot) catch problem {
    var plan = load.plan
    plan.pots[pot].spot = spot
    refusal = report.problem_text(load.plan, problem)
    return Hold { pot, spot, preview: Frozen.of(plan), refusal }
  }

  Hold { pot, spot, preview: Frozen.of(moved.plan), refusal: none }
}

// A waiting pot starts in the middle of `shelf`.
pub fn Hold.pick_up(load: Load, pot: Size, shelf: Size) -> Hold {
  x = match load.plan.shelves[shelf].span {
    :full => 0
    :left_half => -load.plan.shop.radius() / 2
    :right_half => load.plan.shop.radius() / 2
  }

  Hold.at(load, pot, load.plan.pots[pot].spot else Spot { shelf, x, y: 0 })
}

// The pot's middle stops at the kiln's wall, so that it stays in sight.
pub fn Hold.moved(self, load: Load, across: Int, along: Int) -> Hold {
  (x, y) = (@spot.x + across, @spot.y + along)
  if zones.square_at(load.plan.shop, x, y) is none { return self }
  Hold.at(load, @pot, Spot { ..@spot, x, y })
}

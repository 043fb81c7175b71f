// The order in which a shelf is loaded, so that a low piece goes in before the rim that covers it.
import ./plan { Plan }
import ./rules
import ./solids { Solid, squared_length }

// A pot's turn to go in. Pots are named by their positions in the plan.
pub data Turn {
  pot: Size,
  solid: Solid,
  // The first pot to go in whose rim covers this one.
  under: Size? = none,
  // It's 0 if no rim covers this pot, and otherwise one more than that pot's.
  depth: Size = 0,
}

// The two have to be on one shelf. Distances are doubled, so that half a width isn't rounded.
fn is_under(piece: Solid, pot: Solid) -> Bool {
  claim result == rules.is_under_rim(piece, pot)

  widths = max(piece.foot, piece.rim) + max(pot.foot, pot.rim)
  piece.height < pot.height
    and 4 * squared_length(piece.x - pot.x, piece.y - pot.y) < widths * widths
}

pub fn loading_order(plan: Plan, shelf: Size) -> List<Turn> {
  claim has_each_pot_once(plan, shelf, result)
  claim has_true_spaces(plan, result)
  claim is_never_blocked(result)

  // The tallest are taken first, so all the rims that cover a piece are there when it's added.
  turns = pots_on(plan, shelf).sorted_by(turn => -turn.solid.height)
  var order = List<Turn>()
  for at, turn in turns {
    invariant every pot: Int { times_in(order, pot) == times_in(turns[..at], pot) }

    add(edit order, turn)
  }

  order
}

fn pots_on(plan: Plan, shelf: Size) -> List<Turn> {
  claim has_each_pot_once(plan, shelf, result)
  claim has_true_spaces(plan, result)

  var turns = List<Turn>()
  for index, pot in plan.pots {
    spot = pot.spot else continue
    if spot.shelf != shelf { continue }
    turns.push(Turn { pot: index, solid: pot.solid_at(spot, plan.shelves[shelf]) })
  }

  turns
}

// Puts a piece ahead of the first pot that covers it, among the others there by number.
fn add(edit order: List<Turn>, take turn: Turn) {
  proved require is_never_blocked(order)
  proved require every other in order { other.solid.height >= turn.solid.height }
  claim is_never_blocked(order)
  claim every pot: Int {
    times_in(order, pot) == times_in(old order, pot) + if pot == old turn.pot { 1 } else { 0 }
  }

  claim every now in order {
    (old order).has(now) or (now.pot == old turn.pot and now.solid == old turn.solid)
  }

  cover = order.find_where(other => is_under(turn.solid, other.solid))
  if cover is some(at) {
    turn.under = order[at].pot
    turn.depth = order[at].depth + 1
  }

  // Going back, it passes each higher number at its own depth, along with what's under that pot.
  previous = order[..cover else order.size].find_last_where(
    other => (other.depth, other.pot) < (turn.depth, turn.pot)
  )
  order.insert(if previous is some(at) { at + 1 } else { 0 }, turn)
}

// No piece has to go under a rim that's already there.
spec fn is_never_blocked(order: [Turn]) -> Bool {
  every later in 0..order.size, earlier in 0..later {
    not rules.is_under_rim(order[later].solid, order[earlier].solid)
  }
}

// The shelf's pots are each there once, and no others are.
spec fn has_each_pot_once(plan: Plan, shelf: Size, order: [Turn]) -> Bool {
  every pot: Int {
    times_in(order, pot) == if is_on(plan, pot, shelf) { 1 } else { 0 }
  }
}

spec fn times_in(order: [Turn], pot: Int) -> Int { order.count(turn => turn.pot == pot) }

spec fn is_on(plan: Plan, pot: Int, shelf: Size) -> Bool {
  plan.pots.get(pot)?.spot?.shelf == shelf
}

// Each pot has the size and the spot that the plan gives it.
spec fn has_true_spaces(plan: Plan, order: [Turn]) -> Bool {
  every turn in order {
    plan.pots.get(turn.pot) is some(pot) and rules.space_of(plan, pot) == turn.solid
  }
}

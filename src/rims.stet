// The order in which a shelf is loaded, so that a low piece goes in before the rim that covers it.
import ./plan { Plan }
import ./solids { Solid, squared_length }

// A pot's turn to go in. Pots are named by their positions in the plan.
pub data Turn {
  pot: Size,
  solid: Solid,
  // The first pot to go in whose rim covers this one.
  under: Size? = none,
  // It's 0 if no rim covers this pot, and otherwise one more than that pot's.
  depth: Size = 0,
}

// The two have to be on one shelf. Distances are doubled, so that half a width isn't rounded.
fn is_under(piece: Solid, pot: Solid) -> Bool {
  widths = max(piece.foot, piece.rim) + max(pot.foot, pot.rim)
  piece.height < pot.height
    and 4 * squared_length(piece.x - pot.x, piece.y - pot.y) < widths * widths
}

pub fn loading_order(plan: Plan, shelf: Size) -> List<Turn> {
  var turns = List<Turn>()
  for index, pot in plan.pots {
    spot = pot.spot else continue
    if spot.shelf != shelf { continue }
    turns.push(Turn { pot: index, solid: pot.solid_at(spot, plan.shelves[shelf]) })
  }

  // The tallest are taken first, so all the rims that cover a piece are there when it's added.
  var order = List<Turn>()
  for turn in turns.sorted_by(turn => -turn.solid.height) { add(edit order, turn) }
  order
}

// Puts a piece ahead of the first pot that covers it, among the others there by number.
fn add(edit order: List<Turn>, take turn: Turn) {
  cover = order.find_where(other => is_under(turn.solid, other.solid))
  if cover is some(at) {
    turn.under = order[at].pot
    turn.depth = order[at].depth + 1
  }

  // Going back, it passes each higher number at its own depth, along with what's under that pot.
  previous = order[..cover else order.size].find_last_where(
    other => (other.depth, other.pot) < (turn.depth, turn.pot)
  )
  order.insert(if previous is some(at) { at + 1 } else { 0 }, turn)
}

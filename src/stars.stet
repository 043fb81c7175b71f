// Puts starred pots first, for anything that places many pots at once.
import ./load { Load }
import ./plan { Plan, Pot }

// Of two plans for the same pots, the better has the lower rank.
pub fn rank(plan: Plan) -> (Int, Int, Int) {
  (
    plan.pots.count(pot => pot.spot is none and pot.is_starred),
    plan.pots.count(pot => pot.spot is none),
    plan.shelves.size,
  )
}

// The first wins a tie.
pub fn best_of(loads: [Load]) -> Load {
  require not loads.is_empty()

  loads.min_by(load => rank(load.plan)) else panic("there's a load")
}

// The positions of the starred pots that are on no shelf.
pub fn waiting(plan: Plan) -> List<Size> {
  plan.waiting().filter(index => plan.pots[index].is_starred)
}

// Whether starred pots and others are both waiting.
pub fn are_competing(plan: Plan) -> Bool { 0 < waiting(plan).size < plan.waiting().size }

fn can_wait(pot: Pot) -> Bool { pot.spot is none and not pot.is_starred }

// Gives `place` the load as if no unstarred pot were waiting, and then puts those back in the list.
pub fn place_alone<E>(load: Load, place: fn(Load) -> Load fails E) -> Load fails E {
  alone = place(with_pots(load, load.plan.pots.filter(pot => not can_wait(pot))))
  var pots = load.plan.pots, next = 0
  for edit pot in pots {
    if can_wait(pot) { continue }
    pot = alone.plan.pots[next]
    next += 1
  }

  with_pots(alone, pots)
}

fn with_pots(load: Load, take pots: List<Pot>) -> Load {
  Load.of(Plan { ..load.plan, pots }) catch _ { panic("only waiting pots differ") }
}

// The checks that the proofs about `s`, `S` and `A` rest on. The searches are free to be clever,
// since nothing that they find is offered until Load.of and one of these have passed it.
import ./plan { Plan, Pot, Spot }
import ./rules { may_be_planned, may_be_suggested }

// Nothing has changed but the shelves and the spots of waiting pots, and every pot that has been
// placed or moved is in its glaze's range. So one that was left out of range by hand either stays
// where it is or comes into range.
pub fn does_no_harm(before: Plan, after: Plan) -> Bool {
  claim result == may_be_suggested(before, after)

  before.shop == after.shop
    and before.zones == after.zones
    and before.glazes == after.glazes
    and before.pots.size == after.pots.size
    and every index in 0..before.pots.size {
      was = before.pots[index]
      now = after.pots[index]
      now == Pot { ..was, spot: was.spot else now.spot }
        and (after.solid(now) == before.solid(was) or after.is_in_range(now))
    }
}

// A pot that was waiting, or in range, ends up with no point outside its glaze's range.
pub proof fn suggestions_keep_pots_in_range(before: Plan, after: Plan, index: Size) {
  require may_be_suggested(before, after), index < before.pots.size
  claim if rules.is_in_range(before, before.pots[index]) {
    rules.is_in_range(after, after.pots[index])
  }
}

// Like does_no_harm, but shelves may have come and gone, which renumbers the others.
pub fn keeps_placed_pots(before: Plan, after: Plan) -> Bool {
  claim result == may_be_planned(before, after)

  before.shop == after.shop
    and before.zones == after.zones
    and before.glazes == after.glazes
    and before.pots.size == after.pots.size
    and every index in 0..before.pots.size { keeps_pot(before, after, index) }
}

fn keeps_pot(before: Plan, after: Plan, index: Size) -> Bool {
  require index < before.pots.size, before.pots.size == after.pots.size
  claim result == rules.is_pot_planned(before, after, index)

  (was, now) = (before.pots[index], after.pots[index])
  if now != (Pot { ..was, spot: now.spot }) { return false }
  if after.solid(now) != before.solid(was) and not after.is_in_range(now) { return false }

  from = was.spot else return true
  to = now.spot else return false
  to == Spot { ..from, shelf: to.shelf }
    and after.shelves.get(to.shelf)?.span == before.shelves.get(from.shelf)?.span
    and every other in 0..before.pots.size {
      is_before(before.pots[other], from.shelf) == is_before(after.pots[other], to.shelf)
        or before.pots[other].spot is none
    }
}

fn is_before(pot: Pot, shelf: Size) -> Bool { pot.spot is some(spot) and spot.shelf < shelf }

// A pot that was waiting, or in range, ends up with no point outside its glaze's range. Two placed
// pots share a shelf just if they did before.
pub proof fn planning_harms_no_pot(before: Plan, after: Plan, index: Size, other: Size) {
  require may_be_planned(before, after), index < before.pots.size, other < before.pots.size
  claim if rules.is_in_range(before, before.pots[index]) {
    rules.is_in_range(after, after.pots[index])
  }

  claim if before.pots[index].spot is some(first) and before.pots[other].spot is some(second) {
    (first.shelf == second.shelf)
      == (after.pots[index].spot?.shelf == after.pots[other].spot?.shelf)
  }
}

// The rules in NOTES.md, in terms that claims can use. Nothing here calls the program's functions
// or reads its tables, and it has to stay that way: a slip in one of those would then change the
// check and the rule together, and the proofs would still pass.
import ./plan { Plan }
import ./shelves { Leg, Shelf, Span }
import ./workshop { Length }

// The plan never calls for a shelf or a post that the workshop doesn't own.
pub spec fn uses_only_owned(plan: Plan) -> Bool {
  plan.shelves.count(shelf => shelf.span is :full) <= plan.shop.full_shelves
    and plan.shelves.count(shelf => shelf.span is not :full) <= plan.shop.half_shelves
    and every height: Length {
      plan.shelves.sum(shelf => posts_under(shelf, height)) <= (plan.shop.posts.get(height) else 0)
    }
}

// A full shelf stands on four legs, two at each side, and a half shelf on three.
pub spec fn posts_under(shelf: Shelf, height: Int) -> Int {
  match shelf.span {
    :full => 2 * posts_in(shelf.left).count_of(height) + 2 * posts_in(shelf.right).count_of(height)
    :left_half => 3 * posts_in(shelf.left).count_of(height)
    :right_half => 3 * posts_in(shelf.right).count_of(height)
  }
}

// The heights of the posts that make up a leg.
pub spec fn posts_in(leg: Leg?) -> [Int] {
  Leg { lower, upper, .. } = leg else return []
  if upper is some(stacked) { [Int(lower), Int(stacked)] } else { [Int(lower)] }
}

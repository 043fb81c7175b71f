// A Load is a plan that's safe to fire. Whatever proposes a change, this module decides.
import ./plan { Plan }
import ./shelves { Shelf, is_held_up, posts_used }
import ./workshop { Length }

// Shelves are named by their positions in the plan's list.
pub type Problem =
  | too_few_full_shelves
  | too_few_half_shelves
  | too_few_posts(height: Length)
  | not_level(shelf: Size)
  | too_tall

pub type Load { pub readonly plan: Plan }
  claim uses_only_owned(@plan)
  claim shelves_stand(@plan)

pub fn Load.of(take plan: Plan) -> Load {
  claim succeeds == (uses_only_owned(old plan) and shelves_stand(old plan))
  claim if succeeds { identical(result.plan, old plan) }

  check_stock(plan)
  check_shelves(plan)
  Load { plan }
}

pub spec fn uses_only_owned(plan: Plan) -> Bool {
  plan.shelves.count(shelf => shelf.span is :full) <= plan.shop.full_shelves
    and plan.shelves.count(shelf => shelf.span is not :full) <= plan.shop.half_shelves
    and every height: Length {
      plan.shelves.sum(shelf => shelf.post_count(height)) <= (plan.shop.posts.get(height) else 0)
    }
}

fn check_stock(plan: Plan) {
  claim succeeds == uses_only_owned(plan)

  if plan.shelves.count(shelf => shelf.span is :full) > plan.shop.full_shelves {
    fail Problem.too_few_full_shelves
  }

  if plan.shelves.count(shelf => shelf.span is not :full) > plan.shop.half_shelves {
    fail Problem.too_few_half_shelves
  }

  for height in 1..=workshop.max_length {
    if posts_used(plan.shelves, height) > plan.shop.posts_owned(height) {
      fail Problem.too_few_posts(height)
    }
  }
}

pub spec fn shelves_stand(plan: Plan) -> Bool {
  every index, shelf in plan.shelves {
    is_held_up(plan.shop, plan.shelves[..index], shelf, :left)
      and is_held_up(plan.shop, plan.shelves[..index], shelf, :right)
      and shelf.top <= plan.shop.kiln_height
  }
}

fn check_shelves(plan: Plan) {
  claim succeeds == shelves_stand(plan)

  for index, shelf in plan.shelves {
    below = plan.shelves[..index]
    if not is_held_up(plan.shop, below, shelf, :left)
        or not is_held_up(plan.shop, below, shelf, :right) {
      fail Problem.not_level(index)
    }

    if shelf.top > plan.shop.kiln_height { fail Problem.too_tall }
  }
}

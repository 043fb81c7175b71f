// Picks the posts for a stack of shelves. This only proposes, and Load.of checks the answer.
import ./load { Problem }
import ./lookahead { FewestPosts }
import ./plan { Plan }
import ./shelves { Shelf }
import ./stack { Stack }
import ./tally { Tally }
import ./workshop { Wadding, Workshop }

// Sharing out scarce posts can take exponential time, so the search gives up after trying this many
// legs, unless it's an exhaustive one.
const max_tries = 50_000

// Most searches end sooner than this. An exhaustive one that doesn't starts to count the posts that
// the shelves above will take, which costs more at first, but rules out nearly every dead end.
const tries_before_counting = 2_000

// Finding out whether the shelves that remain can stand at all takes about as long as this many
// tries, so the search only asks once it has spent that many on them.
const tries_before_doubt = 100

type Search {
  stack: Stack,
  max_pad: Wadding,
  spare: Tally,
  tries: Int = 0,
  is_exhaustive: Bool,
  known_fewest: FewestPosts = Map(),
}

// Returns the plan's shelves on new posts. From the bottom up, each shelf gets the shortest single
// posts that clear its pots, or else stacked ones, so long as the shelves above can still stand.
// Wadding is only tried once no way is found to stand the whole stack without it.
pub fn pick(plan: Plan) -> List<Shelf> {
  pick_with(plan, max_pad: 0) catch problem {
    if plan.shop.max_wadding == 0 { fail problem }
    pick_with(plan, plan.shop.max_wadding)
  }
}

fn pick_with(plan: Plan, max_pad: Wadding) -> List<Shelf> {
  var search = Search.new(plan, max_pad)
  if not lookahead.may_fit_under_lid(search.stack) { fail Problem.too_tall }
  if not search.finish() { fail Problem.no_posts_found }
  search.stack.chosen
}

fn Search.new(plan: Plan, max_pad: Wadding) -> Search {
  Search {
    stack: Stack.new(plan, max_pad),
    max_pad,
    spare: Tally.owned_by(plan.shop),
    is_exhaustive: max_pad == 0 and is_within_typical(plan),
  }
}

// A new file's posts bring its few shelves to few enough levels that the search needs no limit.
fn is_within_typical(plan: Plan) -> Bool {
  typical = Workshop.typical()
  plan.shop.posts == typical.posts
    and plan.shop.kiln_height <= typical.kiln_height
    and plan.shelves.size <= typical.full_shelves + typical.half_shelves
}

// Chooses legs for the shelves that remain. If it can't, it leaves `chosen` as it was.
fn Search.finish(edit self) -> Bool {
  if @stack.remaining().is_empty() { return true }
  start = @tries
  var has_doubted = false
  for shelf in @stack.choices() {
    if @is_exhaustive {
      if @tries > tries_before_counting
          and not lookahead.may_have_enough_posts(edit @stack, @spare, edit @known_fewest) {
        return false
      }
    } else if @tries > max_tries {
      return false
    }

    // A lower shelf may have taken the only posts that could level the two sides.
    if not has_doubted and @tries - start > tries_before_doubt {
      has_doubted = true
      if not lookahead.may_stand_level(@stack, @spare) { return false }
      if @max_pad > 0 and not lookahead.may_level_each_stretch(@stack, @spare) { return false }
    }

    @tries += 1
    if not @spare.has_posts_for(shelf) { continue }
    @stack.chosen.push(shelf)
    @spare.remove_posts_of(shelf)
    if lookahead.may_fit_under_lid(@stack) and @finish() { return true }
    @spare.add_posts_of(shelf)
    _ = @stack.chosen.pop()
  }

  false
}

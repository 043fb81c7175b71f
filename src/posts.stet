// Picks the posts for a stack of shelves. This only proposes, and Load.of checks the answer.
//
// The search tries each shelf's choices in order, from the bottom up, and turns back when the
// shelves above can't stand. The checks in lookahead.stet let it turn back sooner, and never cost
// it an answer. Only `has_given_up` can do that.
import ./load { Problem }
import ./lookahead { FewestPosts }
import ./plan { Plan }
import ./shelves { Shelf }
import ./stack { Stack }
import ./tally { Tally }
import ./workshop { Wadding, Workshop }

// Returns the plan's shelves on new posts. From the bottom up, each shelf gets the shortest single
// posts that clear its pots, or else stacked ones, so long as the shelves above can still stand.
// Wadding is only tried once no way is found to stand the whole stack without it.
pub fn pick(plan: Plan) -> List<Shelf> {
  pick_with(plan, max_pad: 0) catch problem {
    if plan.shop.max_wadding == 0 { fail problem }
    pick_with(plan, plan.shop.max_wadding)
  }
}

fn pick_with(plan: Plan, max_pad: Wadding) -> List<Shelf> {
  var search = Search.new(plan, max_pad)
  if not lookahead.may_fit_under_lid(search.stack) { fail Problem.too_tall }
  if not search.finish() { fail Problem.no_posts_found }
  search.stack.chosen
}

// A try is one way to stand one shelf.
type Search { stack: Stack, spare: Tally, max_pad: Wadding, effort: Effort, tries: Int = 0 }

fn Search.new(plan: Plan, max_pad: Wadding) -> Search {
  Search {
    stack: Stack.new(plan, max_pad),
    spare: Tally.owned_by(plan.shop),
    max_pad,
    effort: effort_for(plan, max_pad),
  }
}

// Chooses legs for the shelves that remain. If it can't, it leaves the stack as it was.
fn Search.finish(edit self) -> Bool {
  if @stack.remaining().is_empty() { return true }
  var visit = Visit { tries_at_start: @tries }
  for shelf in @stack.choices() {
    if @has_given_up() or @is_short_of_posts() or @cannot_be_level(edit visit) { return false }
    if @finish_with(shelf) { return true }
  }

  false
}

// The same, with the next shelf standing this way.
fn Search.finish_with(edit self, shelf: Shelf) -> Bool {
  @tries += 1
  if not @spare.has_posts_for(shelf) { return false }

  @stack.chosen.push(shelf)
  @spare.remove_posts_of(shelf)
  if lookahead.may_fit_under_lid(@stack) and @finish() { return true }

  @spare.add_posts_of(shelf)
  _ = @stack.chosen.pop()
  false
}

// Sharing out scarce posts can take exponential time, so a search has to be limited, unless it can
// afford to count the posts that the shelves above will take.
type Effort = limited | exhaustive(FewestPosts)

// Counting visits every level that a shelf can come to. There are few enough of those with a new
// file's posts, no more than its height and its number of shelves, and no pads.
fn effort_for(plan: Plan, max_pad: Wadding) -> Effort {
  typical = Workshop.typical()
  has_few_levels = max_pad == 0
    and plan.shop.posts == typical.posts
    and plan.shop.kiln_height <= typical.kiln_height
    and plan.shelves.size <= typical.full_shelves + typical.half_shelves
  if has_few_levels { :exhaustive(FewestPosts()) } else { :limited }
}

const max_tries = 50_000

fn Search.has_given_up(self) -> Bool { @effort is :limited and @tries > max_tries }

// Counting posts rules out nearly every dead end, but it costs more at first, and most searches end
// sooner than this.
const tries_before_counting = 2_000

fn Search.is_short_of_posts(edit self) -> Bool {
  if @tries <= tries_before_counting { return false }
  match edit @effort {
    :limited => false
    :exhaustive(known) => not lookahead.may_have_enough_posts(edit @stack, @spare, edit known)
  }
}

// One pass through a shelf's choices, with the shelves below it as they are.
data Visit { tries_at_start: Int, has_checked_levels: Bool = false }

// Checking the levels takes about as long as this many tries, so a visit does it only once it has
// spent that many.
const tries_before_checking_levels = 100

// A lower shelf may have taken the only posts that could level the two sides.
fn Search.cannot_be_level(self, edit visit: Visit) -> Bool {
  is_due = @tries - visit.tries_at_start > tries_before_checking_levels
  if visit.has_checked_levels or not is_due { return false }

  visit.has_checked_levels = true
  not lookahead.may_stand_level(@stack, @spare)
    or (@max_pad > 0 and not lookahead.may_level_each_stretch(@stack, @spare))
}

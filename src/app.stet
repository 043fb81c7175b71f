// The state of the interface, and what the potter can do to it. Nothing here knows about keys or
// the screen.
import ./changes
import ./forms { GlazeForm, Invalid, PotForm, WorkshopForm }
import ./hold { Hold }
import ./load { Load, Problem }
import ./plan { Plan, Pot, Spot }
import ./report
import ./shelves { Span }
import ./stars
import ./suggest
import ./zones { Cell, Zones }

pub type Mode =
  | browsing
  | reading_help
  | reading_plan
  | listing_glazes(Visit, chosen: Size)
  | editing_glaze(Visit, GlazeForm)
  | editing_pot(PotForm)
  | editing_workshop(WorkshopForm)
  | holding(Hold)
  | painting(Visit, cursor: Cell)
  | choosing_spot(Suggestions)
  // The screen says so before the work starts, since a large load can take seconds.
  | placing_all
  // A's search is running beside the screen, in planner.stet.
  | planning

// A stay on the zones or the glazes screen, from the main screen and back to it. Those screens
// wouldn't show what an earlier change was, so `u` there goes back only to where the visit began.
pub type Visit { changes_before: Size }

// Each option is the whole load with the pot in it, and `at` is the one on the screen.
pub data Suggestions { pot: Size, options: List<Frozen<Load>>, at: Size = 0 }

// `left_out` has the positions of starred pots to name after the text.
pub data Notice { text: Text, is_warning: Bool = false, left_out: List<Size> = [] }

pub data App {
  // The state is copied for every key, so loads are shared.
  load: Frozen<Load>,
  // The loads that undo goes back to. main.autosave notices a change by this list's length.
  past: List<Frozen<Load>> = [],
  // The chosen pot and shelf. Each is none only if there are none to choose.
  pot: Size? = none,
  shelf: Size? = none,
  mode: Mode = :browsing,
  notice: Notice? = none,
  // Unlike a notice, this stays on the screen until a save works.
  save_error: Text? = none,
}

pub fn App.new(take load: Load) -> App {
  var app = App { load: Frozen.of(load) }
  app.keep_choices_valid()
  app
}

// The plan on the screen, which may be one that the potter hasn't accepted yet.
pub fn App.shown_plan(self) -> read Plan {
  match @mode {
    :holding(hold) => hold.preview.value
    :choosing_spot(suggestions) => suggestions.options[suggestions.at].plan
    else => @load.plan
  }
}

pub fn App.tell(edit self, text: Str) { @notice = Notice { text } }

pub fn App.warn(edit self, text: Str) { @notice = Notice { text, is_warning: true } }

fn App.keep_choices_valid(edit self) {
  @pot = nearest_position(@pot, @load.plan.pots.size)
  @shelf = nearest_position(@shelf, @load.plan.shelves.size)
}

fn nearest_position(position: Size?, count: Size) -> Size? {
  if count == 0 { none } else { min(position else 0, count - 1) }
}

// Every change to the load comes through here, so that it can be undone.
pub fn App.commit(edit self, take load: Load) {
  claim @load.plan == (old load).plan
  claim if @load.plan != (old @load).plan { identical(@past, old @past + [old @load]) }

  if load.plan == @load.plan { return }
  has_strayed = has_new_stray(@load.plan, load.plan)
  deleted = @load.plan.pots.size - load.plan.pots.size
  if deleted > 0 {
    @tell("Deleted {deleted.with_noun("pot", "pots")}. Press u to undo that.")
  }

  @past.push(replace(edit @load, Frozen.of(load)))
  @keep_choices_valid()
  if has_strayed { @warn("Pots marked ! are outside their glaze's range.") }
}

// Whether a pot is out of range that wasn't before, whatever has become of the others.
fn has_new_stray(before: Plan, after: Plan) -> Bool {
  for index, pot in after.pots {
    // Adding or deleting pots renumbers the others, but changes nothing else about them.
    was = if before.pots.size == after.pots.size { before.pots[index] } else { pot }
    if before.is_in_range(was) and not after.is_in_range(pot) { return true }
  }

  false
}

// Makes a change, or says why it's refused and returns false.
pub fn App.attempt(edit self, change: fn(Load) -> Load fails Problem) -> Bool {
  claim result or identical(self, App { ..old self, notice: @notice })

  load = change(@load.value) catch problem {
    @warn(report.problem_text(@load.plan, problem))
    return false
  }

  @commit(load)
  true
}

pub fn App.undo(edit self) {
  claim if (old @past).size > 0 { identical(@past + [@load], old @past) }

  @load = @past.pop() else return @warn("There's nothing to undo.")
  @keep_choices_valid()
  @tell("Undone.")
}

fn App.new_visit(self) -> Visit { Visit { changes_before: @past.size } }

pub fn App.undo_within(edit self, visit: Visit) {
  if @past.size <= visit.changes_before { return @warn("There's nothing more to undo here.") }
  @undo()
}

// The view follows the pot to its shelf.
pub fn App.choose_pot(edit self, index: Size) {
  @pot = index
  if @load.plan.pots[index].spot is some(spot) { @shelf = spot.shelf }
}

// Goes to the next shelf up, for 1, or down, for -1.
pub fn App.step_shelf(edit self, step: Int) {
  order = report.bottom_up(@load.plan)
  at = order.find(@shelf else return) else panic("every shelf is listed")
  if order.get(at + step) is some(next) { @shelf = next }
}

pub fn App.add_shelf(edit self, span: Span) {
  if @attempt(load => changes.add_shelf(load, span)) { @shelf = @load.plan.shelves.size - 1 }
}

// Changes the chosen shelf, if there is one.
pub fn App.change_shelf(edit self, change: fn(Load, Size) -> Load fails Problem) {
  shelf = @shelf else return @warn(no_shelf)
  _ = @attempt(load => change(load, shelf))
}

// Changes the chosen pot, if there is one.
pub fn App.change_pot(edit self, change: fn(Load, Size) -> Load fails Problem) {
  pot = @pot else return @warn(no_pot)
  _ = @attempt(load => change(load, pot))
}

pub fn App.pick_up(edit self) {
  pot = @pot else return @warn(no_pot)
  shelf = @shelf else return @warn(no_shelf)
  @hold(Hold.pick_up(@load.value, pot, shelf))
}

pub fn App.hold(edit self, take hold: Hold) {
  @shelf = hold.spot.shelf
  @mode = :holding(hold)
}

// Carries the pot to the next shelf up, for 1, or down, for -1.
pub fn App.carry(edit self, hold: Hold, step: Int) {
  @step_shelf(step)
  shelf = @shelf else panic("the pot was over a shelf")
  @hold(Hold.at(@load.value, hold.pot, Spot { ..hold.spot, shelf }))
}

pub fn App.put_down(edit self, hold: Hold) {
  if @attempt(load => changes.move_pot(load, hold.pot, hold.spot)) { @mode = :browsing }
}

pub fn App.suggest_spots(edit self) {
  pot = @pot else return @warn(no_pot)
  if @shelf is none { return @warn(no_shelf) }
  if @load.plan.pots[pot].spot is not none {
    return @warn("That pot has a spot already. Press x to take it off.")
  }

  options = suggest.for_pot(@load.value, pot).map(load => Frozen.of(load))
  if options.is_empty() {
    return @warn("Found no spot with room for it, in its glaze's range.")
  }

  @show_suggestion(Suggestions { pot, options })
}

// Shows the next suggestion, for 1, or the one before, for -1.
pub fn App.step_suggestion(edit self, suggestions: Suggestions, step: Int) {
  at = (suggestions.at + step).floor_mod(suggestions.options.size)
  @show_suggestion(Suggestions { ..suggestions, at })
}

fn App.show_suggestion(edit self, take suggestions: Suggestions) {
  @shelf = suggestions.options[suggestions.at].plan.pots[suggestions.pot].spot?.shelf
  @mode = :choosing_spot(suggestions)
}

// The next waiting pot is chosen, ready for its own suggestion.
pub fn App.accept_suggestion(edit self, suggestions: Suggestions) {
  @commit(suggestions.options[suggestions.at].value)
  @mode = :browsing
  waiting = @load.plan.waiting()
  if (waiting.first_where(pot => pot > suggestions.pot) else waiting.first()) is some(next) {
    @choose_pot(next)
  }
}

pub fn App.place_all(edit self) {
  @mode = :browsing
  before = @load.plan.waiting().size
  if before == 0 { return @warn("No pots are waiting.") }
  if @shelf is none { return @report_on_waiting(no_shelf) }

  @commit(suggest.for_all(@load.value))
  @report_on_waiting(placed_text(before, @load.plan))
}

// Takes the plan that A's search found. There's none if it panicked.
pub fn App.accept_firing(edit self, planned: Frozen<Load>?) {
  @mode = :browsing
  load = planned else return @warn("Planning went wrong, so nothing has changed.")
  shelves = report.shelves_text(load.plan)
  if load.plan == @load.plan {
    return @report_on_waiting("Found no better plan, so nothing changed. Still {shelves}.")
  }

  before = @load.plan.waiting().size
  @commit(load.value)
  @report_on_waiting("{placed_text(before, load.plan)} Now {shelves}.")
}

pub fn App.stop_planning(edit self) {
  claim identical(self, App { ..old self, mode: :browsing, notice: @notice })

  @mode = :browsing
  @tell("Stopped. Nothing has changed.")
}

fn placed_text(waiting_before: Size, after: Plan) -> Text {
  left = after.waiting().size
  placed = "Placed {(waiting_before - left).with_noun("pot", "pots")}."
  if left == 0 { placed } else { "{placed} Found no spot for {left}." }
}

// It's a warning if any pot is still waiting, and names those that are starred.
fn App.report_on_waiting(edit self, text: Str) {
  is_warning = not @load.plan.waiting().is_empty()
  @notice = Notice { text, is_warning, left_out: stars.waiting(@load.plan) }
}

// The cursor starts in the chosen shelf's tier.
pub fn App.visit_zones(edit self) {
  level = @shelf.map(shelf => @load.plan.shelves[shelf].top) else 0
  cursor = Cell { tier: zones.tier_at(@load.plan.shop, level), row: 3, column: 3 }
  @mode = :painting(@new_visit(), cursor)
}

pub fn App.change_zones(edit self, change: fn(edit Zones)) {
  var painted = copy @load.plan.zones
  change(edit painted)
  _ = @attempt(load => changes.set_zones(load, painted))
}

// A new pot starts from this shape, in the chosen pot's glaze.
pub fn App.open_new_pot(edit self, take shape: Pot) {
  if @load.plan.glazes.is_empty() { return @warn(no_glaze) }
  glaze = @pot.map(index => @load.plan.pots[index].glaze) else 0
  @mode = :editing_pot(PotForm.of(Pot { ..shape, glaze }))
}

pub fn App.open_pot(edit self) {
  index = @pot else return @warn(no_pot)
  @mode = :editing_pot(PotForm.of(@load.plan.pots[index], index))
}

pub fn App.visit_glazes(edit self) { @mode = :listing_glazes(@new_visit(), 0) }

// The list may have changed, so it chooses the glaze that's nearest to this position.
pub fn App.return_to_glazes(edit self, visit: Visit, position: Size) {
  @mode = :listing_glazes(visit, nearest_position(position, @load.plan.glazes.size) else 0)
}

pub fn App.open_glaze(edit self, visit: Visit, index: Size) {
  glaze = @load.plan.glazes.get(index) else return @warn(no_glaze)
  @mode = :editing_glaze(visit, GlazeForm.of(glaze, index))
}

pub fn App.remove_glaze(edit self, visit: Visit, index: Size) {
  if @load.plan.glazes.is_empty() { return @warn(no_glaze) }
  if @attempt(load => changes.remove_glaze(load, index)) { @return_to_glazes(visit, index) }
}

// A form that's refused stays open.
pub fn App.accept_form(edit self) {
  @notice = none
  is_accepted = match copy @mode {
    :editing_pot(form) => @accept_pot(form)
    :editing_glaze(_, form) => @accept_glaze(form)
    :editing_workshop(form) => @accept_workshop(form)
    else => panic("no form is open")
  } catch Invalid(invalid) {
    return @warn(invalid.message)
  }

  if is_accepted { @leave_form() }
}

pub fn App.cancel_form(edit self) {
  @notice = none
  @leave_form()
}

fn App.leave_form(edit self) {
  if @mode is :editing_glaze(visit, form) {
    @return_to_glazes(visit, form.index else @load.plan.glazes.size)
  } else {
    @mode = :browsing
  }
}

fn App.accept_pot(edit self, form: PotForm) -> Bool {
  if form.index is some(index) {
    pot = Pot { ..form.pot(), spot: @load.plan.pots[index].spot }
    return @attempt(load => changes.replace_pot(load, index, pot))
  }

  pots = form.pots()
  first = @load.plan.pots.size
  if not @attempt(load => changes.add_pots(load, pots)) { return false }
  @choose_pot(first)
  true
}

fn App.accept_workshop(edit self, form: WorkshopForm) -> Bool {
  shop = form.workshop()
  @attempt(load => changes.set_workshop(load, shop))
}

fn App.accept_glaze(edit self, form: GlazeForm) -> Bool {
  glaze = form.glaze()
  @attempt(load => changes.set_glaze(load, form.index, glaze))
}

const no_glaze = "There are no glazes yet. Add one to the list that g opens."
const no_shelf = "Add a shelf first, with f, l or r."
const no_pot = "Add a pot first, with b or j."

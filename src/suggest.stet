// Finds spots for waiting pots. The search is free to be clever, since nothing that it finds is
// offered until harm.stet and Load.of have passed it.
import cores
import ./empty_shelf { PostsByHeight }
import ./grid { LowestRefused }
import ./harm
import ./load { Load }
import ./plan { Plan, Pot }
import ./rules { may_be_suggested }
import ./spots { Found }
import ./stars
import ./zones { Heat }

// Returns the load with this waiting pot in it, once for each shelf that has a spot, best first.
pub fn for_pot(load: Load, index: Size) -> List<Load> {
  require index < load.plan.pots.size and load.plan.pots[index].spot is none
  claim every after in result { may_be_suggested(load.plan, after.plan) }

  var refused = LowestRefused(), picked = PostsByHeight()
  var all = grid.find_on_each_shelf(load.plan, index, edit refused)
  for shelf in 0..load.plan.shelves.size {
    if not load.plan.is_shelf_empty(shelf) or all.any(found => found.spot.shelf == shelf) {
      continue
    }

    if empty_shelf.find(load.plan, index, shelf, edit picked) is some(found) { all.push(found) }
  }

  all
    .sorted_by(found => found.cost())
    .map(found => found.load)
    .filter(after => harm.does_no_harm(load.plan, after.plan))
}

// Which pots get the first pick of the room.
type Order = tallest | widest | fussiest | shortest

// How a packing begins. Raising a shelf that nothing suits where it is may open up a tier, or may
// waste one.
type Start = shelf_by_shelf | raising_empty_shelves | pot_by_pot

// Places as many of the starred pots as it can, and then as many of the others.
pub fn for_all(load: Load) -> Load {
  claim may_be_suggested(load.plan, result.plan)

  place_all(load, Start.all, packings => cores.map(packings, packing => (copy packing).finish()))
}

// Gives the same plan, for a caller that's on a helper thread already.
pub fn for_all_on_one_core(load: Load) -> Load { place_all(load, Start.all, finish_in_turn) }

// Tries only the quickest ways of packing, which is enough to compare one stack with another.
pub fn for_all_roughly(load: Load) -> Load { place_all(load, [:shelf_by_shelf], finish_in_turn) }

fn finish_in_turn(packings: [Packing]) -> List<Load> {
  packings.map(packing => (copy packing).finish())
}

fn place_all(load: Load, starts: [Start], finish_each: fn([Packing]) -> List<Load>) -> Load {
  claim may_be_suggested(load.plan, result.plan)

  var best = pack(load, starts, finish_each)
  if stars.are_competing(load.plan) and not best.plan.waiting().is_empty() {
    // Packing them all together only stands if it cost no starred pot its place.
    with_stars = stars.place_alone(load, alone => pack(alone, starts, finish_each))
    best = stars.best_of([best, pack(with_stars, starts, finish_each)])
  }

  if not harm.does_no_harm(load.plan, best.plan) { panic("packing put a pot out of its range") }
  best
}

// No one way of packing is always best, so it tries several, until one leaves no pot waiting.
fn pack(load: Load, starts: [Start], finish_each: fn([Packing]) -> List<Load>) -> Load {
  var packed = List<Load>()
  for start in starts {
    packings = Order.all.map(order => Packing { order, start, load })
    packed.append(finish_each(packings[..]))
    if packed.any(after => after.plan.waiting().is_empty()) { break }
  }

  var best = stars.best_of(packed)
  while for_overlooked(best.plan) is some(more) {
    // Other pots may fit beside that one, or suit a shelf that it has lifted.
    best = Packing { order: :tallest, start: :pot_by_pot, load: more }.finish()
  }

  best
}

// Places a waiting pot that an empty shelf would take after all. Starred pots get the first try.
pub fn for_overlooked(plan: Plan) -> Load? {
  var picked = PostsByHeight()
  waiting = plan.waiting().sorted_by(index => not plan.pots[index].is_starred)
  for shelf in 0..plan.shelves.size {
    if not plan.is_shelf_empty(shelf) { continue }
    for index in waiting {
      if empty_shelf.find(plan, index, shelf, edit picked) is some(found) { return found.load }
    }
  }

  none
}

// One way of packing, and how far it has got.
data Packing { order: Order, start: Start, load: Load, refused: LowestRefused = Map() }

fn Packing.finish(take self) -> Load {
  if @start is not :pot_by_pot { @fill_each_shelf() }

  // Shelves that have risen may now be in a tier that suits a pot that was passed over.
  while @place_each_pot() {}

  @load
}

// Fills one shelf before the next, so that each is in its final tier by the time it gets its pots.
fn Packing.fill_each_shelf(edit self) {
  for shelf in 0..@load.plan.shelves.size {
    @fill_shelf(shelf, may_raise: false)
    if @start is :raising_empty_shelves and @load.plan.is_shelf_empty(shelf) {
      @fill_shelf(shelf, may_raise: true)
    }
  }
}

fn Packing.fill_shelf(edit self, shelf: Size, may_raise: Bool) {
  _ = @place_in_order((plan, index, edit refused) => {
    grid.find(plan, index, shelf, edit refused, may_raise)
  })
}

// Gives each pot the spot that `for_pot` would offer first. It's false if none had one.
fn Packing.place_each_pot(edit self) -> Bool {
  @place_in_order((plan, index, edit refused) => {
    grid.find_on_each_shelf(plan, index, edit refused).min_by(found => found.cost())
  })
}

// Puts each waiting pot where `find` says. It's false if that placed none.
fn Packing.place_in_order(edit self, find: fn(Plan, Size, edit LowestRefused) -> Found?) -> Bool {
  waiting = queue(@load.plan, @order)
  var has_missed = false
  for at, index in waiting {
    // A pot that's just like the last would miss too.
    if has_missed and @load.plan.pots[index] == @load.plan.pots[waiting[at - 1]] { continue }
    found = find(@load.plan, index, edit @refused)
    has_missed = found is none
    if found is some(placed) { @load = placed.load }
  }

  @load.plan.waiting().size < waiting.size
}

fn queue(plan: Plan, order: Order) -> List<Size> {
  plan.waiting().sorted_by(index => priority(plan, plan.pots[index], order))
}

// The lowest goes first.
fn priority(plan: Plan, pot: Pot, order: Order) -> (Int, Int, Int) {
  width = max(pot.foot, pot.rim)
  range = plan.glazes[pot.glaze].range
  match order {
    :tallest => (0, -pot.height, -width)
    :shortest => (0, pot.height, -width)
    :widest => (0, -width, -pot.height)
    :fussiest => (Heat.all.count(heat => range.has(heat)), -pot.height, -width)
  }
}

// Packs as many waiting pots as it can onto the shelves that are there. suggest.stet puts the
// starred ones first, and checks the result.
import cores
import ./empty_shelf { PostsByHeight }
import ./grid { LowestRefused }
import ./load { Load }
import ./plan { Plan, Pot }
import ./spots { Found }
import ./stars
import ./zones { Heat }

// Which pots get the first pick of the room.
type Order = tallest | widest | fussiest | shortest

// How a packing begins. Raising a shelf that nothing suits where it is may open up a tier, or may
// waste one.
type Start = shelf_by_shelf | raising_empty_shelves | pot_by_pot

pub fn on_all_cores(load: Load) -> Load {
  pack(load, Start.all, packings => cores.map(packings, packing => (copy packing).finish()))
}

pub fn on_one_core(load: Load) -> Load { pack(load, Start.all, finish_in_turn) }

pub fn roughly(load: Load) -> Load { pack(load, [:shelf_by_shelf], finish_in_turn) }

fn finish_in_turn(packings: [Packing]) -> List<Load> {
  packings.map(packing => (copy packing).finish())
}

// No one way of packing is always best, so it tries several, until one leaves no pot waiting.
fn pack(load: Load, starts: [Start], finish_each: fn([Packing]) -> List<Load>) -> Load {
  var packed = List<Load>()
  for start in starts {
    packings = Order.all.map(order => Packing { order, start, load })
    packed.append(finish_each(packings[..]))
    if packed.any(after => after.plan.waiting().is_empty()) { break }
  }

  var best = stars.best_of(packed)
  while place_overlooked(best.plan) is some(more) {
    // Other pots may fit beside that one, or suit a shelf that it has lifted.
    best = Packing { order: :tallest, start: :pot_by_pot, load: more }.finish()
  }

  best
}

// Places a waiting pot that an empty shelf would take after all. Starred pots get the first try.
pub fn place_overlooked(plan: Plan) -> Load? {
  var picked = PostsByHeight()
  waiting = plan.waiting().sorted_by(index => not plan.pots[index].is_starred)
  for shelf in 0..plan.shelves.size {
    if not plan.is_shelf_empty(shelf) { continue }
    for index in waiting {
      if empty_shelf.find(plan, index, shelf, edit picked) is some(found) { return found.load }
    }
  }

  none
}

// One way of packing, and how far it has got.
data Packing { order: Order, start: Start, load: Load, refused: LowestRefused = Map() }

fn Packing.finish(take self) -> Load {
  if @start is not :pot_by_pot { @fill_each_shelf() }

  // Shelves that have risen may now be in a tier that suits a pot that was passed over.
  while @place_each_pot() {}

  @load
}

// Fills one shelf before the next, so that each is in its final tier by the time it gets its pots.
fn Packing.fill_each_shelf(edit self) {
  for shelf in 0..@load.plan.shelves.size {
    @fill_shelf(shelf, may_raise: false)
    if @start is :raising_empty_shelves and @load.plan.is_shelf_empty(shelf) {
      @fill_shelf(shelf, may_raise: true)
    }
  }
}

fn Packing.fill_shelf(edit self, shelf: Size, may_raise: Bool) {
  _ = @place_in_order((plan, index, edit refused) => {
    grid.find(plan, index, shelf, edit refused, may_raise)
  })
}

// Gives each pot the spot that `s` would offer first. It's false if none had one.
fn Packing.place_each_pot(edit self) -> Bool {
  @place_in_order((plan, index, edit refused) => {
    grid.find_on_each_shelf(plan, index, edit refused).min_by(found => found.cost())
  })
}

// Puts each waiting pot where `find` says. It's false if that placed none.
fn Packing.place_in_order(edit self, find: fn(Plan, Size, edit LowestRefused) -> Found?) -> Bool {
  waiting = queue(@load.plan, @order)
  var has_missed = false
  for at, index in waiting {
    // A pot that's just like the last would miss too.
    if has_missed and @load.plan.pots[index] == @load.plan.pots[waiting[at - 1]] { continue }
    found = find(@load.plan, index, edit @refused)
    has_missed = found is none
    if found is some(placed) { @load = placed.load }
  }

  @load.plan.waiting().size < waiting.size
}

fn queue(plan: Plan, order: Order) -> List<Size> {
  plan.waiting().sorted_by(index => priority(plan, plan.pots[index], order))
}

// The lowest goes first.
fn priority(plan: Plan, pot: Pot, order: Order) -> (Int, Int, Int) {
  width = max(pot.foot, pot.rim)
  range = plan.glazes[pot.glaze].range
  match order {
    :tallest => (0, -pot.height, -width)
    :shortest => (0, pot.height, -width)
    :widest => (0, -width, -pot.height)
    :fussiest => (Heat.all.count(heat => range.has(heat)), -pot.height, -width)
  }
}

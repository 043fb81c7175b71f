// What each key does, outside the forms.
import extra/term_ui as ui
import extra/tui { Key, Mods }
import ./app { App, Mode, Suggestions, Visit }
import ./changes
import ./forms { GlazeForm, WorkshopForm }
import ./hold { Hold }
import ./plan { Pot }
import ./zones { Cell, Tier }

const bowl = Pot { name: "Bowl", foot: 70, rim: 180, height: 80, glaze: 0 }
const jar = Pot { name: "Jar", foot: 110, rim: 90, height: 150, glaze: 0 }

pub const help = """
  Pots
    b j          add bowls or jars
    Up Down      choose a pot
    e            edit it
    m            star it, as a pot that must go in, or take its star off
    Enter        pick it up, to place it by hand
    s            suggest spots for it, in its glaze's range
    S            place all the waiting pots, starred ones first
    A            plan the whole firing: choose the shelves as well as the spots
    x            send it back to wait
    d            delete it
    U            send every pot back to wait
    F            fired: delete the pots that are in the kiln
  Shelves
    [ ]          go down or up a shelf (also Left Right, PgDn PgUp)
    f l r        add a full, a left half or a right half shelf on top
    X            remove this shelf
    + -          raise it to the next posts, or let it back down
  Other
    g            list the glazes, and the heat that each needs
    z            paint zones hot or cool
    w            set the gap, and list the workshop's shelves and posts
    p            read the loading plan
    u            undo
    q            quit, and print the loading plan
  """

// The reminders at the bottom of the screen.
pub fn hints(mode: Mode) -> [Text; 2] {
  match mode {
    :browsing => [
      "b bowl  j jar  e edit  m star  Enter move  s suggest  S place all  A plan firing",
      "f l r [ ] shelves  g glazes  z zones  w workshop  p plan  ? all keys  q quit",
    ]
    :reading_help | :reading_plan => ["↑↓ scroll  Esc back", ""]
    :listing_glazes(_, _) => ["↑↓ glaze  a add  e edit  d delete  u undo  Esc back", ""]
    :editing_glaze(_, _) | :editing_pot(_) | :editing_workshop(_) => [
      "↑↓ field  ←→ choose  Ctrl-U clear  Enter accept  Esc cancel",
      "",
    ]
    :holding(_) => ["←↑↓→ 10 mm, or 1 mm with Shift  [ ] shelf  Enter put down  Esc cancel", ""]
    :choosing_spot(suggestions) => [
      "Suggestion {suggestions.at + 1} of {suggestions.options.size}",
      "s or ←→ another  Enter accept  Esc cancel",
    ]
    :painting(_, _) => [
      "h hot  c cool  e even  H C E the whole tier",
      "←↑↓→ square  [ ] tier  u undo  Esc back",
    ]
    :placing_all => ["Placing the waiting pots…", ""]
    :planning => ["Planning the firing…", "Esc stop"]
  }
}

// Returns false to leave the key to the widgets.
pub fn press(edit app: App, key: Key, mods: Mods) -> Bool {
  if mods.has_ctrl or mods.has_alt { return false }
  app.notice = none
  match copy app.mode {
    :browsing => browse(edit app, key)
    :reading_help | :reading_plan => close_page(edit app, key)
    :listing_glazes(visit, chosen) => choose_glaze(edit app, visit, chosen, key)
    :editing_glaze(_, _) | :editing_pot(_) | :editing_workshop(_) => false
    :holding(hold) => move(edit app, hold, key, if mods.has_shift { 1 } else { 10 })
    :choosing_spot(suggestions) => choose_spot(edit app, suggestions, key)
    :painting(visit, cursor) => paint(edit app, visit, cursor, key)
    :placing_all => {
      // A key that's typed ahead waits its turn.
      app.place_all()
      browse(edit app, key)
    }
    :planning => {
      if key is :escape { app.stop_planning() }
      true
    }
  }
}

fn browse(edit app: App, key: Key) -> Bool {
  match key {
    :char('b') => app.open_new_pot(bowl)
    :char('j') => app.open_new_pot(jar)
    :char('e') => app.open_pot()
    :char('m') => app.change_pot(changes.toggle_star)
    :enter => app.pick_up()
    :char('s') => app.suggest_spots()
    :char('S') => app.mode = :placing_all
    :char('A') => app.mode = :planning
    :char('x') => app.change_pot((load, pot) => changes.move_pot(load, pot, none))
    :char('d') => app.change_pot(changes.remove_pot)
    :char('U') => _ = app.attempt(changes.unload)
    :char('F') => _ = app.attempt(changes.finish_firing)
    :char('[') | :left | :page_down => app.step_shelf(-1)
    :char(']') | :right | :page_up => app.step_shelf(1)
    :char('f') => app.add_shelf(:full)
    :char('l') => app.add_shelf(:left_half)
    :char('r') => app.add_shelf(:right_half)
    :char('X') => app.change_shelf(changes.remove_shelf)
    :char('+') => app.change_shelf(changes.raise_shelf)
    :char('-') => app.change_shelf((load, shelf) => changes.hold_shelf_at(load, shelf, 0))
    :char('w') => app.mode = :editing_workshop(WorkshopForm.of(app.load.plan.shop))
    :char('g') => app.visit_glazes()
    :char('z') => app.visit_zones()
    :char('u') => app.undo()
    :char('p') => app.mode = :reading_plan
    :char('?') => app.mode = :reading_help
    :char('q') => ui.quit()
    else => return false
  }

  true
}

fn move(edit app: App, hold: Hold, key: Key, step: Int) -> Bool {
  match key {
    :left => app.hold(hold.moved(app.load.value, -step, 0))
    :right => app.hold(hold.moved(app.load.value, step, 0))
    :up => app.hold(hold.moved(app.load.value, 0, -step))
    :down => app.hold(hold.moved(app.load.value, 0, step))
    :char('[') | :page_down => app.carry(hold, -1)
    :char(']') | :page_up => app.carry(hold, 1)
    :enter => app.put_down(hold)
    :escape => app.mode = :browsing
    else => {}
  }

  true
}

fn choose_spot(edit app: App, suggestions: Suggestions, key: Key) -> Bool {
  match key {
    :char('s') | :right | :down => app.step_suggestion(suggestions, 1)
    :left | :up => app.step_suggestion(suggestions, -1)
    :enter => app.accept_suggestion(suggestions)
    :escape => app.mode = :browsing
    else => {}
  }

  true
}

fn choose_glaze(edit app: App, visit: Visit, chosen: Size, key: Key) -> Bool {
  match key {
    :char('a') => app.mode = :editing_glaze(visit, GlazeForm { index: none })
    :char('e') | :enter => app.open_glaze(visit, chosen)
    :char('d') => app.remove_glaze(visit, chosen)
    :char('u') => {
      app.undo_within(visit)
      app.return_to_glazes(visit, chosen)
    }
    else => return close_page(edit app, key)
  }

  true
}

fn paint(edit app: App, visit: Visit, cursor: Cell, key: Key) -> Bool {
  match key {
    :left => app.mode = :painting(visit, cursor.moved(-1, 0) else cursor)
    :right => app.mode = :painting(visit, cursor.moved(1, 0) else cursor)
    :up => app.mode = :painting(visit, cursor.moved(0, -1) else cursor)
    :down => app.mode = :painting(visit, cursor.moved(0, 1) else cursor)
    :char('[') | :page_down => app.mode = :painting(visit, in_next_tier(cursor, -1))
    :char(']') | :page_up | :tab => app.mode = :painting(visit, in_next_tier(cursor, 1))
    :char('h') => app.change_zones((edit zones) => zones.paint(cursor, :hot))
    :char('c') => app.change_zones((edit zones) => zones.paint(cursor, :cool))
    :char('e') => app.change_zones((edit zones) => zones.paint(cursor, :even))
    :char('H') => app.change_zones((edit zones) => zones.paint_tier(cursor.tier, :hot))
    :char('C') => app.change_zones((edit zones) => zones.paint_tier(cursor.tier, :cool))
    :char('E') => app.change_zones((edit zones) => zones.paint_tier(cursor.tier, :even))
    :char('u') => app.undo_within(visit)
    else => return close_page(edit app, key)
  }

  true
}

fn in_next_tier(cursor: Cell, step: Int) -> Cell {
  Cell { ..cursor, tier: Tier.all[(Int(cursor.tier) + step).floor_mod(Tier.all.size)] }
}

fn close_page(edit app: App, key: Key) -> Bool {
  if key is not (:escape | :enter | :char('q')) { return false }
  app.mode = :browsing
  true
}

// What the screen shows.
import extra/term_ui as ui
import extra/tui { Run, Style }
import ./app { App }
import ./dialogs
import ./keys
import ./picture { Focus }
import ./plan { Glaze, Plan }
import ./report
import ./shelves { Shelf, Side }
import ./zones { Cell, Heat, Tier }

const muted = Style { dim: true }
const warning = Style { color: :red, bold: true }

// This runs again after every key, so it changes the state only inside a handler.
pub fn show(edit app: App) {
  ui.intercept_keys(event => event is :key(key, mods) and keys.press(edit app, key, mods))
  if app.mode is :placing_all and ui.after("place all", 10ms) { app.place_all() }

  match app.mode {
    :reading_help => page("Keys", keys.help.lines().map(line => "{line}"))
    :reading_plan => page("Plan", report.lines(app.load.value))
    :painting(_, cursor) => tiers(app.load.plan, cursor)
    :listing_glazes(visit, chosen) =>
      app.mode = :listing_glazes(visit, glaze_list(app.load.plan, chosen))
    :editing_glaze(_, form) => _ = glaze_list(app.load.plan, form.index else 0)
    else => kiln(edit app)
  }

  if app.save_error is some(error) { ui.label(error, style: warning) }
  if app.notice is some(notice) {
    ui.label(notice.text, style: if notice.is_warning { warning } else { Style { color: :green } })
    if not notice.left_out.is_empty() {
      ui.with_size(height: :fixed(1), (columns, _) => {
        ui.label(left_out_text(notice.left_out, columns), style: warning)
      })
    }
  } else if refusal(app) is some(reason) {
    ui.label(reason, style: warning)
  } else {
    ui.label(chosen_pot_text(app.shown_plan(), app.pot))
  }

  for hint in keys.hints(app.mode) { ui.label(hint, style: muted) }
  dialogs.show(edit app)
}

// Names as many of these pots as fit in so many columns.
fn left_out_text(pots: [Size], columns: Size) -> Text {
  var text = "Must go in, but waiting:"
  for at, pot in pots {
    is_last = at == pots.size - 1
    entry = if is_last { " #{pot + 1}." } else { " #{pot + 1}," }
    room_for_dots = if is_last { 0 } else { " …".char_count() }
    if text.size + entry.size + room_for_dots > columns { return "{text} …" }
    text.add(entry)
  }

  text
}

// Why the pot in the potter's hand can't be put down.
fn refusal(app: App) -> Text? {
  if app.mode is :holding(hold) { hold.refusal } else { none }
}

fn page(title: Str, lines: [Text]) {
  ui.panel(title, height: :fill, padding: (1, 0), () => {
    ui.scroll_list(
      title,
      lines.size,
      index => ui.text(if lines[index].is_empty() { " " } else { lines[index] }),
    )
  })
}

// Returns the glaze that's chosen after any key or click.
fn glaze_list(plan: Plan, before: Size) -> Size {
  var after = before
  ui.panel("Glazes", height: :fill, padding: (1, 0), () => {
    after = ui.list("glazes", plan.glazes.size, before, index => glaze_row(plan, index))
  })

  after
}

fn glaze_row(plan: Plan, index: Size) {
  glaze = plan.glazes[index]
  ui.row(gap: 1, () => {
    dot(glaze)
    ui.label(glaze.name, width: :fixed(30))
    ui.label(glaze.range.title, width: :fixed(15))
    ui.label(plan.pots.count(pot => pot.glaze == index).with_noun("pot", "pots"))
  })
}

fn dot(glaze: Glaze) {
  ui.label("●", style: Style { color: :numbered(picture.shades(glaze.swatch).0) })
}

fn tiers(plan: Plan, cursor: Cell) {
  ui.row(height: :fill, () => {
    for tier in Tier.all {
      title = "{tier}: {tier.start(plan.shop)}-{tier.end(plan.shop)} mm"
      ui.panel(title, width: :fill, () => {
        ui.canvas((edit frame) => picture.draw_tier(edit frame, plan, tier, cursor))
        ui.label("front", style: muted, align: :center)
      })
    }
  })

  ui.styled_text(Heat.all.map(heat_key), wraps: false, align: :center)
}

fn kiln(edit app: App) {
  focus = app.pot.map(pot => Focus { pot, is_refused: refusal(app) is not none })
  ui.row(height: :fill, () => {
    shelf_panel(app.shown_plan(), app.shelf, focus)
    stack_panel(app.shown_plan(), app.shelf, focus)
    clicked = pot_list(app.shown_plan(), app.pot)
    if app.mode is :browsing and clicked is some(pot) and pot != app.pot { app.choose_pot(pot) }
  })
}

fn shelf_panel(plan: Plan, current: Size?, focus: Focus?) {
  index = current else return ui.panel("Empty kiln", width: :weighted(5), padding: (1, 1), () => {
    ui.text("Press f to add a full shelf, or l or r for a half one. Posts are picked for you.")
    ui.text(" ")
    ui.text("Or add your pots, and press A to have the shelves chosen too.")
    ui.text(" ")
    ui.text("Press w to list the shelves and posts that your workshop owns.")
  })

  shelf = plan.shelves[index]
  title = "{report.shelf_number(plan, index)} of {plan.shelves.size}: {shelf.span.title}"
  ui.panel(title, width: :weighted(5), () => {
    ui.canvas((edit frame) => picture.draw_shelf(edit frame, plan, index, focus))
    raised = if shelf.raised_to > 0 { ", raised" } else { "" }
    ui.label(
      "{shelf.top} mm up, {zones.tier_at(plan.shop, shelf.top)} tier{raised}",
      align: :center,
    )
    ui.label("on {posts_text(shelf)} mm posts", align: :center)
    for side in Side.all {
      if shelf.pad(side) > 0 {
        ui.label("{shelf.pad(side)} mm of wadding at the {side}", align: :center)
      }
    }
  })
}

fn posts_text(shelf: Shelf) -> Text {
  var legs = Side.all.filter_map(side => shelf.leg(side).map(report.leg_text))
  legs.dedup()
  legs.join(" and ")
}

fn stack_panel(plan: Plan, current: Size?, focus: Focus?) {
  ui.panel("From the front", width: :weighted(3), () => {
    ui.canvas((edit frame) => picture.draw_stack(edit frame, plan, current, focus))
    ui.styled_text(Heat.all.map(heat_key), wraps: false, align: :center)
    full = plan.shelves.count(shelf => shelf.span is :full)
    half = plan.shelves.size - full
    ui.label(
      "full {full}/{plan.shop.full_shelves} half {half}/{plan.shop.half_shelves}",
      align: :center,
    )
  })
}

fn heat_key(heat: Heat) -> Run {
  ink = picture.heat_ink(heat)
  Run { text: "{ink.mark}{heat} ", style: Style { color: :numbered(252), background: ink.color } }
}

// Returns the pot that's chosen after any key or click.
fn pot_list(plan: Plan, before: Size?) -> Size? {
  var after = before
  ui.panel("Pots: {plan.waiting().size} waiting", width: :fixed(26), () => {
    chosen = before else return ui.text("Press b to add a bowl, or j for a jar.")
    after = ui.list("pots", plan.pots.size, chosen, index => pot_row(plan, index))
  })

  after
}

fn pot_row(plan: Plan, index: Size) {
  pot = plan.pots[index]
  ui.row(gap: 1, () => {
    ui.label("{index + 1}".pad_start(2))
    dot(plan.glazes[pot.glaze])
    if pot.is_starred { ui.label("*") }
    ui.label(pot.name, width: :fill)
    spot = pot.spot else return ui.label("wait", style: muted)
    shelf = "s{report.shelf_number(plan, spot.shelf)}"
    if plan.is_in_range(pot) { ui.label(shelf) } else { ui.label("!{shelf}", style: warning) }
  })
}

fn chosen_pot_text(plan: Plan, chosen: Size?) -> Text {
  index = chosen else return " "
  pot = plan.pots[index]
  glaze = plan.glazes[pot.glaze]
  place = if pot.spot is some(spot) { report.position_text(spot.x, spot.y) } else { "waiting" }
  size = "{pot.foot}/{pot.rim}/{pot.height} mm"
  "{report.pot_title(plan, index)}, {size}, {glaze.name} ({glaze.range.title}): {place}"
}

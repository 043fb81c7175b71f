// Draws the forms.
import extra/term_ui as ui
import extra/tui { Style }
import ./app { App }
import ./forms { GlazeForm, PotForm, WorkshopForm }
import ./plan { Glaze, Swatch }
import ./zones { HeatRange }

type Answer = accepted | canceled

// Draws the form that's open, if one is.
pub fn show(edit app: App) {
  answer = match edit app.mode {
    :editing_pot(form) => pot_dialog(edit form, app.load.plan.glazes)
    :editing_glaze(_, form) => glaze_dialog(edit form)
    :editing_workshop(form) => workshop_dialog(edit form)
    else => return
  }

  if answer is :accepted { app.accept_form() }
  if answer is :canceled { app.cancel_form() }
}

fn pot_dialog(edit form: PotForm, glazes: [Glaze]) -> Answer? {
  note = "The wall is taken to run straight from foot to rim. If the pot bulges past that line, "
    + "enter a wider foot."
  dialog(if form.index is none { "New pot" } else { "Edit pot" }, note, () => {
    field("Name", edit form.name)
    field("Foot across", edit form.foot, "mm")
    field("Rim across", edit form.rim, "mm")
    field("Height", edit form.height, "mm")
    choice("Glaze", glazes.map(glaze => "{glaze.name} ({glaze.range.title})"), edit form.glaze)
    if form.index is none { field("How many", edit form.count) }
    choice("Must go in", ["no", "yes"], edit form.must_go_in)
  })
}

fn glaze_dialog(edit form: GlazeForm) -> Answer? {
  note = "A pot in this glaze is only suggested for zones in this range."
  dialog(if form.index is none { "New glaze" } else { "Edit glaze" }, note, () => {
    field("Name", edit form.name)
    choice("Range", HeatRange.all.map(range => "{range.title}"), edit form.range)
    choice("Drawn in", Swatch.all.map(swatch => "{swatch}"), edit form.swatch)
  })
}

fn workshop_dialog(edit form: WorkshopForm) -> Answer? {
  note = "Posts are count x height. If the load wouldn't fit any more, first take off its pots "
    + "with U or its shelves with X."
  dialog("Workshop", note, () => {
    field("Gap to keep", edit form.gap, "mm")
    field("Floor to lid", edit form.kiln_height, "mm")
    field("Shelf across", edit form.shelf_diameter, "mm")
    field("Shelf thickness", edit form.shelf_thickness, "mm")
    field("Full shelves", edit form.full_shelves)
    field("Half shelves", edit form.half_shelves)
    field("Post across", edit form.post_width, "mm")
    field("Posts", edit form.posts)
    field("Wadding up to", edit form.max_wadding, "mm")
  })
}

fn dialog(title: Str, note: Str, fields: fn()) -> Answer? {
  var answer: Answer? = none

  // Enter accepts the whole form, whichever field has the focus.
  ui.intercept_keys(event => {
    match event {
      :key(:enter, _) => answer = :accepted
      :key(:escape, _) => answer = :canceled
      else => return false
    }

    true
  })

  ui.dialog(title, title, width: :fixed(72), gap: 1, () => {
    ui.column(() => fields())
    ui.text(note, style: Style { dim: true })
  })

  answer
}

fn labeled(label: Str, control: fn()) {
  ui.row(gap: 1, () => {
    ui.label(label, style: Style { bold: ui.has_focus(label) }, width: :fixed(16))
    control()
  })
}

fn field(label: Str, edit text: Text, unit: Str = "") {
  labeled(label, () => {
    _ = ui.text_input(label, edit text, width: if unit.is_empty() { :fill } else { :fixed(6) })
    if not unit.is_empty() { ui.label(unit) }
  })
}

fn choice(label: Str, options: [Text], edit chosen: Size) {
  labeled(label, () => ui.control(label, has_focus => {
    ui.label("< {options[chosen]} >", style: Style { reverse: has_focus })
    if ui.is_pressed(:left) { chosen = (chosen - 1).floor_mod(options.size) }
    if ui.is_pressed(:right) { chosen = (chosen + 1) % options.size }
  }))
}

import ./changes
import ./samples { blue, bowl, dish, jar, load_of, placed }

fn sample() -> Plan {
  load = load_of(
    [:full, :right_half],
    [placed(bowl(), 0, 60), placed(dish(), 0, 60, 110), placed(jar(blue, height: 300), 0, -150)],
  )
  var zones = copy load.plan.zones
  zones.paint_tier(:top, :hot)
  zones.paint(Cell { tier: :bottom, row: 1, column: 2 }, :cool)
  changes.set_zones(load, zones).plan
}

fn shelf_text(index: Size, focus: Focus? = none) -> Text {
  var frame = Frame.new((36, 18))
  draw_shelf(edit frame, sample(), index, focus)
  frame.text()
}

test "a shelf shows its pots, even under a rim, with its posts and zones" {
  text = shelf_text(0, Focus { pot: 1 })
  expect text.contains("o1o") and text.contains("[2]") and text.contains("3!")
  expect text.contains("#") and text.contains("---") and not text.contains("+")
  expect not text.contains("x") and shelf_text(0, Focus { pot: 1, is_refused: true }).contains("x")
}

test "a half shelf shows the pot that rises past it, and not those under it" {
  expect shelf_text(1).contains("3!") and not shelf_text(1).contains("1")
}

test "the stack is drawn with the top tier uppermost" {
  var frame = Frame.new((26, 17))
  draw_stack(edit frame, sample(), 0, Focus { pot: 2 })
  expect frame.text().lines()[0] == "+".repeat(26) and frame.text().contains("[3!]")
}

test "a frame of any size can be drawn on" (columns: u8, rows: u8) {
  var frame = Frame.new((Int(columns) % 60, Int(rows) % 30))
  draw_shelf(edit frame, sample(), 1, Focus { pot: 0 })
  draw_stack(edit frame, sample(), 1, Focus { pot: 0 })
}

test "every row of a shelf has two halves, even in an odd number of columns" {
  var frame = Frame.new((31, 17))
  draw_shelf(edit frame, load_of([:full], []).plan, 0, none)
  for line in frame.text().lines() { expect line.trim().char_count() % 2 == 0 }
}
